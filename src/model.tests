// Compares the grades with slow models that try every fingering and every choice of flute.
//
// The models work on plain numbers, and call nothing of the library's.
import random
import ./grading { grade_part }
import ./player { Grade }
import ./samples { dizi_player, music, player_with }

const note_names: List<Text> = ["C", "C#", "D", "Eb", "E", "F", "F#", "G", "G#", "A", "Bb", "B"]

pub fn name_of(height: Int) -> Text { "{note_names[height % 12]}{height / 12 - 1}" }

// `stopped` is the most strings that may be stopped at once, and then the most in comfort.
pub data Lute {
  style: Text,
  tuning: List<Int>,
  frets: Int,
  span: Int,
  easy_span: Int,
  chord: Int,
  stopped: (Int, Int)? = none,
}

// A note that sounds from beat `from` until just before beat `to`.
pub data Held { height: Int, from: Int, to: Int }

const beats = 4

pub fn end_of(notes: [Held]) -> Int { notes.map(note => note.to).max() else 0 }

pub fn draw_lute(edit rng: random.Rng) -> Lute {
  easy_span = rng.below(3)
  Lute {
    style: if rng.below(2) == 0 { "plucked" } else { "bowed" },
    tuning: [48, 48 + rng.below(5), 51 + rng.below(4)],
    frets: 5 + rng.below(5),
    span: easy_span + rng.below(3),
    easy_span,
    chord: 2 + rng.below(3),
  }
}

pub fn draw_zither(edit rng: random.Rng) -> Lute {
  Lute { ..draw_lute(edit rng), style: "zither", tuning: [48, 50, 52, 55, 57], frets: 2 }
}

pub fn with_stopping(lute: Lute, edit rng: random.Rng) -> Lute {
  easy = 1 + rng.below(2)
  Lute { ..lute, stopped: (easy + rng.below(2), easy) }
}

pub fn draw_notes(edit rng: random.Rng) -> List<Held> {
  var notes = List<Held>()
  for _ in 0..2 + rng.below(4) {
    from = rng.below(beats)
    notes.push(Held { height: 48 + rng.below(12), from, to: min(from + 1 + rng.below(2), beats) })
  }

  notes.sorted_by(note => note.from)
}

pub fn lute_text(lute: Lute, name: Str = "lute") -> Text {
  """
    {lute.style} {name}
    tuning {lute.tuning.map(height => name_of(height)).join(" ")}
    {if lute.style == "zither" { "press" } else { "frets" }} {lute.frets}
    span {lute.span} comfortable {lute.easy_span}
    chord {lute.chord}
    {if lute.stopped is some((most, easy)) { "stopped {most} comfortable {easy}" } else { "" }}
    """
}

pub fn notes_text(notes: [Held]) -> Text {
  var text = ""
  for beat in 0..max(beats, end_of(notes)) {
    names = notes
      .filter(note => note.from <= beat < note.to)
      .map(note => name_of(note.height) + if note.to > beat + 1 { "~" } else { "" })
    text.add(if names.is_empty() { "r " } else { "[{names.join(" ")}] " })
  }

  text
}

// Returns every list of `length` numbers that are below `choices`.
pub fn all_lists(length: Int, choices: Int) -> List<List<Int>> {
  var lists: List<List<Int>> = [[]]
  for _ in 0..length {
    lists = lists.flat_map(list => List.filled_by(choices, choice => list + [Int(choice)]))
  }

  lists
}

pub fn fingering_works(lute: Lute, notes: [Held], strings: [Int], in_comfort: Bool) -> Bool {
  span = if in_comfort { lute.easy_span } else { lute.span }
  frets = frets_of(lute, notes, strings)
  if frets.any(fret => fret < 0 or fret > lute.frets) { return false }

  for beat in 0..end_of(notes) {
    if not beat_works(lute, notes, strings, span, beat) { return false }
    if stops_too_many(lute, notes, strings, in_comfort, beat) { return false }
  }

  true
}

fn frets_of(lute: Lute, notes: [Held], strings: [Int]) -> List<Int> {
  List.filled_by(notes.size, i => notes[i].height - lute.tuning[strings[i]])
}

fn stops_too_many(lute: Lute, notes: [Held], strings: [Int], in_comfort: Bool, beat: Int) -> Bool {
  (most, easy) = lute.stopped else return false
  frets = frets_of(lute, notes, strings)
  stopped = List
    .filled_by(notes.size, i => i)
    .count(i => notes[i].from <= beat < notes[i].to and frets[i] > 0)
  stopped > if in_comfort { easy } else { most }
}

fn beat_works(lute: Lute, notes: [Held], strings: [Int], span: Int, beat: Int) -> Bool {
  frets = frets_of(lute, notes, strings)
  sounding = List.filled_by(notes.size, i => i).filter(i => notes[i].from <= beat < notes[i].to)
  if sounding.size > lute.chord { return false }
  for a in sounding {
    for b in sounding {
      if a != b and strings[a] == strings[b] { return false }
      apart = if lute.style == "zither" { strings[a] - strings[b] } else { frets[a] - frets[b] }
      if frets[a] > 0 and frets[b] > 0 and apart > span { return false }
      skips_one =
        strings[a] + 1 < strings[b] and not sounding.any(c => strings[c] == strings[a] + 1)
      if lute.style == "bowed" and skips_one { return false }
    }
  }

  struck = sounding.filter(i => notes[i].from == beat).map(i => strings[i])
  free_hands = if sounding.any(i => frets[i] > 0) { 1 } else { 2 }
  lute.style != "zither" or can_pluck(struck, free_hands, span)
}

fn can_pluck(strings: [Int], hands: Int, span: Int) -> Bool {
  notes = List.filled_by(strings.size, i => i)
  all_lists(notes.size, hands).any(hand => {
    notes.all(a => notes.all(b => hand[a] != hand[b] or strings[a] - strings[b] <= span))
  })
}

pub fn model_grade(lute: Lute, notes: [Held]) -> Grade {
  fingerings = all_lists(notes.size, lute.tuning.size)
  if fingerings.any(strings => fingering_works(lute, notes, strings, in_comfort: true)) {
    return :comfortable
  }

  is_playable = fingerings.any(strings => fingering_works(lute, notes, strings, in_comfort: false))
  if is_playable { :demanding } else { :unplayable }
}

test "string music gets the grade of the best of all fingerings" {
  (is_zither, limits_stopping) = (each(false, true), each(false, true))
  var rng = random.new(1), seen = Map<Grade, Int>()
  for _ in 0..3000 {
    var lute = if is_zither { draw_zither(edit rng) } else { draw_lute(edit rng) }
    if limits_stopping { lute = with_stopping(lute, edit rng) }
    notes = draw_notes(edit rng)
    (limits, text) = (lute_text(lute), notes_text(notes))
    grades = grade_part(player_with(limits), music(text)).map(verdict => verdict.grade)
    expected = model_grade(lute, notes)
    expect (limits, text, grades.max_by(grade => Int(grade)) else :comfortable)
      == (limits, text, expected)
    seen.increment(expected)
  }

  expect Grade.all.all(grade => (seen.get(grade) else 0) >= 100)
}

// How many times a beat is past a comfortable limit, and then how high the notes lie on the
// strings.
fn effort(lute: Lute, notes: [Held], strings: [Int]) -> (Int, Int) {
  var strained = 0, height = 0
  for beat in 0..beats {
    if not beat_works(lute, notes, strings, lute.easy_span, beat) { strained += 1 }
    if stops_too_many(lute, notes, strings, true, beat) { strained += 1 }
  }

  for at, fret in frets_of(lute, notes, strings) {
    height += fret * (notes[at].to - notes[at].from)
  }

  (strained, height)
}

test "the fingering that's shown has the fewest demanding spots, and then lies lowest" {
  limits_stopping = each(false, true)
  var rng = random.new(8), with_several = 0
  for _ in 0..4000 {
    var drawn = if rng.below(3) == 0 { draw_zither(edit rng) } else { draw_lute(edit rng) }
    if limits_stopping { drawn = with_stopping(drawn, edit rng) }

    // A wide gap between the two spans leaves many demanding fingerings to choose from.
    (lute, notes) = (Lute { ..drawn, span: drawn.span + 4 }, draw_notes(edit rng))
    (limits, text) = (lute_text(lute), notes_text(notes))
    verdicts = grade_part(player_with(limits), music(text))
    if verdicts.any(verdict => verdict.grade == :unplayable) { continue }

    stops = verdicts.flat_map(verdict => verdict.stops.flat_map(in_group => in_group))
    least = try all_lists(notes.size, lute.tuning.size)
      .filter(strings => fingering_works(lute, notes, strings, in_comfort: false))
      .map(strings => effort(lute, notes, strings))
      .min()
    expect (limits, text, effort(lute, notes, stops.map(stop => Int(stop.string))))
      == (limits, text, least)
    if least.0 > 1 { with_several += 1 }
  }

  expect with_several >= 50
}

// The sample dizi player's notes. A flute's column is 0 if the note is comfortable on it, 1 if it's
// demanding and 2 if it's unplayable.
table Tone | text: Str | on_d: Int | on_c: Int {
  either   | "D5"      | 0         | 0
  only_d   | "F#5"     | 0         | 2
  only_c   | "F5"      | 2         | 0
  rather_d | "E6"      | 0         | 1
  rather_c | "C5"      | 1         | 0
  neither  | "C4"      | 2         | 2
}

// Times are in quarters of a second.
data Blown { tone: Tone, length: Int, has_mark: Bool, rest: Int }
data Breath { tones: List<Tone>, from: Int, to: Int }

fn draw_melody(edit rng: random.Rng) -> List<Blown> {
  var melody = List<Blown>()
  for _ in 0..1 + rng.below(6) {
    melody.push(Blown {
      tone: Tone.all[rng.below(Tone.all.size)],
      length: [1, 2, 3, 4, 16, 32, 33][rng.below(7)],
      has_mark: rng.below(4) == 0,
      rest: [0, 0, 1, 2, 7, 8, 15, 16][rng.below(8)],
    })
  }

  melody
}

fn melody_text(melody: [Blown]) -> Text {
  var text = ""
  for note in melody {
    text.add("{note.tone.text}:{note.length}/4 ")
    if note.has_mark { text.add("' ") }
    if note.rest > 0 { text.add("r:{note.rest}/4 ") }
  }

  text
}

fn model_breaths(melody: [Blown]) -> List<Breath> {
  var breaths = List<Breath>(), now = 0, has_breathed = true
  for note in melody {
    if has_breathed { breaths.push(Breath { tones: [], from: now, to: now }) }
    edit breath = breaths[breaths.size - 1]
    breath.tones.push(note.tone)
    breath.to = now + note.length
    now += note.length + note.rest
    has_breathed = 2 * note.rest + (if note.has_mark { note.length } else { 0 }) >= 4
  }

  breaths
}

// Flute 0 is in D, flute 1 is in C, and 2 leaves the breath out. Returns each breath's grade, or
// none if the player can't follow these choices.
fn model_performance(breaths: [Breath], flutes: [Int]) -> List<Grade>? {
  var grades = List<Grade>(), held = -1, free_from = 0
  for at, breath in breaths {
    if flutes[at] == 2 {
      grades.push(:unplayable)
      continue
    }

    var levels = breath.tones.map(tone => if flutes[at] == 0 { tone.on_d } else { tone.on_c })
    (length, rest) = (breath.to - breath.from, breath.from - free_from)
    levels.push(if length > 48 { 2 } else if length > 32 { 1 } else { 0 })
    if held >= 0 and held != flutes[at] {
      levels.push(if rest < 8 { 2 } else if rest < 16 { 1 } else { 0 })
    }

    if levels.has(2) { return none }
    grades.push(if levels.has(1) { :demanding } else { :comfortable })
    held = flutes[at]
    free_from = breath.to
  }

  grades
}

test "a flute part gets the grades of a real performance, and none leaves out less" {
  var rng = random.new(2)
  player = dizi_player()
  for _ in 0..2000 {
    melody = draw_melody(edit rng)
    (text, breaths) = (melody_text(melody), model_breaths(melody))
    verdicts = grade_part(player, music(text))
    grades = verdicts.map(verdict => verdict.grade)
    flutes = verdicts.map(verdict => if verdict.grade == :unplayable {
      2
    } else {
      Int(verdict.instrument)
    })

    expect (text, verdicts.size) == (text, breaths.size)
    expect (text, model_performance(breaths, flutes) else []) == (text, grades)

    performances = all_lists(breaths.size, 3).filter_map(other => model_performance(breaths, other))
    fewest = try performances.map(other => other.count(grade => grade == :unplayable)).min()
    expect (text, grades.count(grade => grade == :unplayable)) == (text, fewest)
    if performances.any(other => other.all(grade => grade == :comfortable)) {
      expect (text, grades.all(grade => grade == :comfortable)) == (text, true)
    }
  }
}
