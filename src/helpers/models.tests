// Slow models of what can be played on one instrument, which try every fingering.
//
// They work on plain numbers, and call nothing of the library's. Keep it that way, or one slip
// could fool both.
import ../player { Grade }
import ./drawn_music { Held, end_of }
import ./drawn_players { Carried, Flute, Lute }

// Returns every list of `length` numbers that are below `choices`.
pub fn all_lists(length: Int, choices: Int) -> List<List<Int>> {
  var lists: List<List<Int>> = [[]]
  for _ in 0..length {
    lists = lists.flat_map(list => List.filled_by(choices, choice => list + [Int(choice)]))
  }

  lists
}

pub fn fingering_works(lute: Lute, notes: [Held], strings: [Int], in_comfort: Bool) -> Bool {
  span = if in_comfort { lute.easy_span } else { lute.span }
  frets = frets_of(lute, notes, strings)
  if frets.any(fret => fret < 0 or fret > lute.frets) { return false }

  for beat in 0..end_of(notes) {
    if not beat_works(lute, notes, strings, span, beat) { return false }
    if stops_too_many(lute, notes, strings, in_comfort, beat) { return false }
  }

  true
}

pub fn frets_of(lute: Lute, notes: [Held], strings: [Int]) -> List<Int> {
  List.filled_by(notes.size, i => notes[i].height - lute.tuning[strings[i]])
}

pub fn stops_too_many(
  lute: Lute,
  notes: [Held],
  strings: [Int],
  in_comfort: Bool,
  beat: Int,
) -> Bool {
  (most, easy) = lute.stopped else return false
  frets = frets_of(lute, notes, strings)
  stopped = List
    .filled_by(notes.size, i => i)
    .count(i => notes[i].from <= beat < notes[i].to and frets[i] > 0)
  stopped > if in_comfort { easy } else { most }
}

pub fn beat_works(lute: Lute, notes: [Held], strings: [Int], span: Int, beat: Int) -> Bool {
  frets = frets_of(lute, notes, strings)
  sounding = List.filled_by(notes.size, i => i).filter(i => notes[i].from <= beat < notes[i].to)
  if sounding.size > lute.chord { return false }
  for a in sounding {
    for b in sounding {
      if a != b and strings[a] == strings[b] { return false }
      apart = if lute.style == "zither" { strings[a] - strings[b] } else { frets[a] - frets[b] }
      if frets[a] > 0 and frets[b] > 0 and apart > span { return false }
      skips_one =
        strings[a] + 1 < strings[b] and not sounding.any(c => strings[c] == strings[a] + 1)
      if lute.style == "bowed" and skips_one { return false }
    }
  }

  struck = sounding.filter(i => notes[i].from == beat).map(i => strings[i])
  free_hands = if sounding.any(i => frets[i] > 0) { 1 } else { 2 }
  lute.style != "zither" or can_pluck(struck, free_hands, span)
}

fn can_pluck(strings: [Int], hands: Int, span: Int) -> Bool {
  notes = List.filled_by(strings.size, i => i)
  all_lists(notes.size, hands).any(hand => {
    notes.all(a => notes.all(b => hand[a] != hand[b] or strings[a] - strings[b] <= span))
  })
}

pub fn model_grade(lute: Lute, notes: [Held]) -> Grade {
  fingerings = all_lists(notes.size, lute.tuning.size)
  if fingerings.any(strings => fingering_works(lute, notes, strings, in_comfort: true)) {
    return :comfortable
  }

  is_playable = fingerings.any(strings => fingering_works(lute, notes, strings, in_comfort: false))
  if is_playable { :demanding } else { :unplayable }
}

pub fn worst_of(grades: [Grade]) -> Grade {
  Grade.all.last_where(grade => grades.has(grade)) else :comfortable
}

pub fn within(amount: Int, easy_limit: Int, limit: Int) -> Grade {
  if amount > limit { :unplayable } else if amount > easy_limit { :demanding } else { :comfortable }
}

fn flute_grade(flute: Flute, notes: [Held]) -> Grade {
  worst_of(notes.map(note => {
    class = note.height % 12
    at_once = notes.count(other => other.from <= note.from < other.to)
    if note.height < flute.low or class == flute.missing or at_once > flute.chord {
      return :unplayable
    }

    is_in_key = [0, 2, 4, 5, 7, 9, 11].any(step => (flute.key + step) % 12 == class)
    fingers: Grade = if is_in_key or class == flute.easy { :comfortable } else { :demanding }
    worst_of([fingers, within(note.height, flute.high - 2, flute.high)])
  }))
}

// Grades the notes alone, with no thought of breaths or changes.
pub fn grade_on(instrument: Carried, notes: [Held]) -> Grade {
  match instrument {
    :flute(flute) => flute_grade(flute, notes)
    :lute(lute) => model_grade(lute, notes)
  }
}
