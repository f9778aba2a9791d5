// Compares the grades with a slow model, for players who carry any mix of wind and strings.
//
// As in model.tests, the model works on plain numbers. A beat is a second.
import random
import ./fraction { Fraction }
import ./grading { grade_part }
import ./model { Held, Lute, all_lists, end_of, fingering_works, model_grade, name_of, notes_text }
import ./player { Grade, Player }
import ./problem { Finding }
import ./samples { music, player_with }
import ./score { Sound }
import ./verdict { Verdict }

// `key`, `easy` and `missing` are semitones above C. The top two semitones aren't comfortable.
pub data Flute { low: Int, high: Int, key: Int, easy: Int, missing: Int, chord: Int }

pub type Carried = flute(Flute) | lute(Lute)

// One breath lasts `breath` seconds, or one less in comfort. With none, it's circular.
pub data Doubler {
  carried: List<Carried>,
  breath: Int?,
  inhale: Int,
  change: Int,
  easy_change: Int,
}

fn draw_flute(edit rng: random.Rng) -> Flute {
  Flute {
    low: 51 + rng.below(8),
    high: 62 + rng.below(6),
    key: rng.below(12),
    easy: rng.below(12),
    missing: rng.below(12),
    chord: 1 + rng.below(2),
  }
}

// There's always a wind instrument and a string one, in either order, and at times a third.
pub fn draw_doubler(edit rng: random.Rng) -> Doubler {
  var carried: List<Carried> = [:flute(draw_flute(edit rng))]
  for _ in 0..1 + rng.below(2) {
    lute = if rng.below(3) == 0 { model.draw_zither(edit rng) } else { model.draw_lute(edit rng) }
    carried.push(:lute(if rng.below(2) == 0 { model.with_stopping(lute, edit rng) } else { lute }))
  }

  rng.shuffle(edit carried)
  change = 2 + rng.below(3)
  Doubler {
    carried,
    breath: if rng.below(3) == 0 { none } else { 3 + rng.below(4) },
    inhale: 1 + rng.below(2),
    change,
    easy_change: change + rng.below(2),
  }
}

// Up to four figures, each a note or a few that may overlap, with rests of any length between.
pub fn draw_part(edit rng: random.Rng) -> List<Held> {
  var notes = List<Held>()
  for _ in 0..2 + rng.below(3) {
    start = end_of(notes) + 1 + rng.below(4)
    for _ in 0..[1, 1, 2, 3][rng.below(4)] {
      from = start + rng.below(2)
      notes.push(Held { height: 47 + rng.below(19), from, to: from + 1 + rng.below(2) })
    }
  }

  notes.sorted_by(note => note.from)
}

fn class_name(semitones: Int) -> Text { name_of(60 + semitones).trim_suffix("4") }

fn flute_text(flute: Flute, name: Str) -> Text {
  (low, high) = (name_of(flute.low), name_of(flute.high))
  """
    wind {name}
    range {low}..{high} comfortable {low}..{name_of(flute.high - 2)}
    key {class_name(flute.key)}
    easy {class_name(flute.easy)}
    missing {class_name(flute.missing)}
    chord {flute.chord}
    """
}

pub fn doubler_text(doubler: Doubler) -> Text {
  var lines: List<Text> = ["change {doubler.change} comfortable {doubler.easy_change}"]
  lines.push(match doubler.breath {
    some(breath) => "breath {breath} comfortable {breath - 1}\ninhale {doubler.inhale}"
    none => "breath circular"
  })

  for index, instrument in doubler.carried {
    lines.push(match instrument {
      :flute(flute) => flute_text(flute, "number {index}")
      :lute(lute) => model.lute_text(lute, "number {index}")
    })
  }

  lines.join("\n")
}

fn model_passages(doubler: Doubler, notes: [Held]) -> List<List<Held>> {
  least_rest = if doubler.breath is none { 1 } else { doubler.inhale }
  var passages = List<List<Held>>()
  for at, note in notes {
    if at == 0 or note.from - end_of(notes[..at]) >= least_rest { passages.push([]) }
    passages[passages.size - 1].push(note)
  }

  passages
}

fn worst_of(grades: [Grade]) -> Grade {
  Grade.all.last_where(grade => grades.has(grade)) else :comfortable
}

fn within(amount: Int, easy_limit: Int, limit: Int) -> Grade {
  if amount > limit { :unplayable } else if amount > easy_limit { :demanding } else { :comfortable }
}

fn flute_grade(flute: Flute, notes: [Held]) -> Grade {
  worst_of(notes.map(note => {
    class = note.height % 12
    at_once = notes.count(other => other.from <= note.from < other.to)
    if note.height < flute.low or class == flute.missing or at_once > flute.chord {
      return :unplayable
    }

    is_in_key = [0, 2, 4, 5, 7, 9, 11].any(step => (flute.key + step) % 12 == class)
    fingers: Grade = if is_in_key or class == flute.easy { :comfortable } else { :demanding }
    worst_of([fingers, within(note.height, flute.high - 2, flute.high)])
  }))
}

// Grades the notes alone, with no thought of breaths or changes.
pub fn grade_on(instrument: Carried, notes: [Held]) -> Grade {
  match instrument {
    :flute(flute) => flute_grade(flute, notes)
    :lute(lute) => model_grade(lute, notes)
  }
}

// Nobody blows a string instrument.
fn grade_with_breath(doubler: Doubler, instrument: Carried, notes: [Held]) -> Grade {
  grade = grade_on(instrument, notes)
  breath = doubler.breath else return grade
  if instrument is :lute(_) { return grade }
  worst_of([grade, within(end_of(notes) - notes[0].from, breath - 1, breath)])
}

// `grades` has one for each instrument.
data Phrase { from: Int, to: Int, grades: List<Grade> }

fn Phrase.new(doubler: Doubler, notes: [Held]) -> Phrase {
  grades = doubler.carried.map(instrument => grade_with_breath(doubler, instrument, notes))
  Phrase { from: notes[0].from, to: end_of(notes), grades }
}

// A choice past the last instrument leaves its phrase out. Returns each phrase's grade, or none if
// the player can't follow these choices.
fn performance(doubler: Doubler, phrases: [Phrase], choices: [Int]) -> List<Grade>? {
  var grades = List<Grade>(), last_played: Int? = none
  for at, phrase in phrases {
    if choices[at] == doubler.carried.size {
      grades.push(:unplayable)
      continue
    }

    var demands: List<Grade> = [phrase.grades[choices[at]]]
    if last_played is some(earlier) and choices[earlier] != choices[at] {
      rest = phrase.from - phrases[earlier].to
      if rest < doubler.easy_change { demands.push(:demanding) }
      if rest < doubler.change { demands.push(:unplayable) }
    }

    if demands.has(:unplayable) { return none }
    grades.push(worst_of(demands))
    last_played = at
  }

  grades
}

// Sounds start and end on whole beats here.
pub fn held_of(sounds: [Sound]) -> List<Held> {
  sounds.map(sound => {
    Held { height: sound.pitch.height(), from: whole(sound.start), to: whole(sound.end) }
  })
}

fn whole(seconds: Fraction) -> Int { "{seconds}".to_int() else panic("not a whole number") }

data Trial { doubler: Doubler, notes: List<Held>, text: Text, verdicts: List<Verdict> }

fn draw_trial(edit rng: random.Rng) -> Trial { Trial(draw_doubler(edit rng), draw_part(edit rng)) }

fn Trial.new(doubler: Doubler, take notes: List<Held>) -> Trial {
  (limits, score) = (doubler_text(doubler), notes_text(notes))
  verdicts = grade_part(player_with(limits), music(score))
  Trial { doubler, notes, text: "{limits}\n{score}", verdicts }
}

test "a player of wind and strings gets the grades of a real performance, and none leaves out less" {
  var rng = random.new(4), crossings = 0, squeezed_out = 0
  for _ in 0..5000 {
    Trial { doubler, notes, text, verdicts } = draw_trial(edit rng)
    passages = model_passages(doubler, notes)
    expect (text, verdicts.map(verdict => held_of(verdict.passage.sounds()))) == (text, passages)

    phrases = passages.map(passage => Phrase(doubler, passage))
    left_out = doubler.carried.size
    grades = verdicts.map(verdict => verdict.grade)
    choices = verdicts.map(v => Int(if v.grade == :unplayable { left_out } else { v.instrument }))
    expect (text, performance(doubler, phrases, choices) else []) == (text, grades)

    others = all_lists(phrases.size, left_out + 1).filter_map(c => performance(doubler, phrases, c))
    fewest = try others.map(other => other.count(grade => grade == :unplayable)).min()
    expect (text, grades.count(grade => grade == :unplayable)) == (text, fewest)
    if others.any(other => worst_of(other) == :comfortable) {
      expect (text, worst_of(grades)) == (text, :comfortable)
    }

    kinds = choices.filter_map(choice => doubler.carried.get(choice).map(c => c is :flute(_)))
    if kinds.has(true) and kinds.has(false) { crossings += 1 }
    if verdicts.any(v => v.grade == :unplayable and v.findings[0].problem is :quick_change(_)) {
      squeezed_out += 1
    }
  }

  expect crossings >= 100 and squeezed_out >= 50
}

test "the fingering that's shown works, and the notes that are blamed are at fault" {
  var rng = random.new(5), fingered = 0, blamed = 0
  for _ in 0..3000 {
    Trial { doubler, text, verdicts, .. } = draw_trial(edit rng)
    for verdict in verdicts {
      (instrument, notes) = (doubler.carried[verdict.instrument], held_of(verdict.passage.sounds()))
      if verdict.grade != :unplayable and instrument is :lute(lute) {
        strings = verdict.stops.flat_map(stops => stops.map(stop => Int(stop.string)))
        in_comfort = verdict.grade == :comfortable
        expect (text, fingering_works(lute, notes, strings, in_comfort)) == (text, true)
        fingered += 1
      }

      // A note that's hard by itself is always named.
      for note in notes {
        alone = grade_on(instrument, [note])
        is_named = verdict.findings.any(f => f.grade == alone and held_of(f.sounds) == [note])
        expect (text, note, is_named or alone == :comfortable) == (text, note, true)
      }

      for finding in verdict.findings {
        culprits = held_of(finding.sounds)
        is_at_fault = match finding.problem {
          :outside_range(_)
            | :missing_note
            | :half_hole
            | :no_string
            | :too_many_notes(_)
            | :shared_string
            | :strings_apart => grade_on(instrument, culprits) == finding.grade
          // A stretch that's only demanding may be forced on these notes by the others.
          :wide_stretch(_, _) if finding.grade == :demanding =>
            grade_on(instrument, notes) == :demanding or verdict.grade == :unplayable
          // The other notes may be what keeps these off their open strings.
          :too_many_stopped(limit) =>
            culprits.size > limit and not grade_on(instrument, notes).is_better_than(finding.grade)
          :wide_stretch(_, _) => grade_on(instrument, culprits) == :unplayable
          :blocked_by_tie | :change_without_rest(_) => grade_on(instrument, notes) == :unplayable
          :long_breath(_, limit) => instrument is :flute(_)
            and culprits == notes.filter(note => note.to - notes[0].from > whole(limit))
          // The test above holds changes to the model.
          :quick_change(_) => continue
          :leap(_, _, _) => false  // These players have no limit on travel.
        }

        expect (text, finding, is_at_fault) == (text, finding, true)
        blamed += 1
      }
    }
  }

  expect fingered >= 500 and blamed >= 2000
}

// Says that the player can change in one of the rests between these passages, and go on from there
// on the new instrument.
fn can_take_up(doubler: Doubler, instrument: Carried, passages: [List<Held>], needed: Int) -> Bool {
  List.filled_by(passages.size - 1, gap => gap + 1).any(next => {
    passages[next][0].from - end_of(passages[next - 1]) >= needed
      and passages[next..].all(notes => is_fit_for(doubler, instrument, notes))
  })
}

// If a passage can't be played as it's written, having its notes is enough.
fn is_fit_for(doubler: Doubler, instrument: Carried, notes: [Held]) -> Bool {
  if doubler.carried.all(other => grade_with_breath(doubler, other, notes) == :unplayable) {
    return grade_on(instrument, notes) != :unplayable
  }

  grade_with_breath(doubler, instrument, notes) != :unplayable
}

// Eight single notes, of which some are too long for any breath.
fn draw_long_notes(edit rng: random.Rng) -> List<Held> {
  var notes = List<Held>()
  for _ in 0..8 {
    from = end_of(notes) + 1 + rng.below(5)
    notes.push(Held { height: 48 + rng.below(19), from, to: from + [1, 1, 7][rng.below(3)] })
  }

  notes
}

test "a change is marked exactly when it relies on music being left out" {
  var rng = random.new(10), seen = Map<Bool, Int>()
  for _ in 0..3000 {
    (doubler, notes) = (draw_doubler(edit rng), draw_long_notes(edit rng))
    Trial { text, verdicts, .. } = Trial(doubler, notes)
    passages = model_passages(doubler, notes)
    for at, verdict in verdicts {
      before = verdicts[..at].find_last_where(other => other.grade != :unplayable) else at
      if verdict.grade == :unplayable or verdicts[before].instrument == verdict.instrument {
        expect (text, verdict.borrows_time) == (text, false)
        continue
      }

      // The model can't say which instrument comes closest to notes that none can play.
      between = passages[before + 1..at]
      if between.any(held => doubler.carried.all(c => grade_on(c, held) == :unplayable)) {
        continue
      }

      is_hurried = verdict.findings.any(finding => finding.problem is :quick_change(_))
      needed = if is_hurried { doubler.change } else { doubler.easy_change }
      fits =
        can_take_up(doubler, doubler.carried[verdict.instrument], passages[before..=at], needed)
      expect (text, verdict.borrows_time) == (text, not fits)
      if not between.is_empty() { seen.increment(fits) }
    }
  }

  expect [false, true].all(fits => (seen.get(fits) else 0) >= 100)
}

test "a breath mark ends a passage exactly when every note can keep half its length" {
  var rng = random.new(11), seen = Map<Bool, Int>()
  for _ in 0..2000 {
    drone = Held { height: 43, from: 0, to: 1 + rng.below(6) }
    (notes, quarters) = (model.draw_notes(edit rng) + [drone], 1 + rng.below(12))
    limits = "breath 99\ninhale {quarters}/4\nwind sheng\nrange C2..C7\nchord 6"
    text = "{notes_text(notes)} ' C6"
    verdicts = grade_part(player_with(limits), music(text))

    last = try verdicts.last()
    next_start = (try held_of(last.passage.sounds()).last()).from
    fits = notes.all(note => 2 * (note.from + note.to) + quarters <= 4 * next_start)
    expect (limits, text, last.passage.sounds().size == 1) == (limits, text, fits)
    seen.increment(fits)
  }

  expect [false, true].all(fits => (seen.get(fits) else 0) >= 100)
}

// Of two chords, keeps all of the first and only these notes in the second.
fn thinned(notes: [Held], kept: [Held]) -> List<Held> {
  notes.filter_map(note => {
    if kept.has(note) { note } else if note.from == 0 { Held { ..note, to: 1 } } else { none }
  })
}

test "the notes that a tie is said to block are enough for that, and each is needed" {
  var rng = random.new(12), with_bystanders = 0
  for _ in 0..10000 {
    drawn = if rng.below(3) == 0 { model.draw_zither(edit rng) } else { model.draw_lute(edit rng) }
    lute = Lute { ..drawn, chord: 4 }
    var heights = List.filled_by(12, step => 48 + step), notes = List<Held>()
    rng.shuffle(edit heights)
    for at, (from, to) in [(0, 1), (0, 2), (rng.below(2), 2), (1, 2)] {
      notes.push(Held { height: heights[at], from, to })
    }

    (limits, text) = (model.lute_text(lute), notes_text(notes))
    finding = grade_part(player_with(limits), music(text))[0].findings
        .first_where(f => f.problem is :blocked_by_tie)
      else continue
    culprits = held_of(finding.sounds)
    expect (limits, text, model_grade(lute, thinned(notes, culprits)))
      == (limits, text, :unplayable)
    if culprits.size < 3 { with_bystanders += 1 }

    // Under a bow, leaving a note out can leave a gap between the others' strings.
    if lute.style == "bowed" { continue }
    for culprit in culprits {
      without = thinned(notes, culprits.filter(other => other != culprit))
      expect (limits, text, model_grade(lute, without) == :unplayable) == (limits, text, false)
    }
  }

  expect with_bystanders >= 50
}

// The most phrases that can be played, if the one at `at` is rewritten.
fn most_played_with(doubler: Doubler, phrases: [Phrase], at: Size, rewritten: Phrase) -> Int {
  part = phrases[..at] + [rewritten] + phrases[at + 1..]
  all_lists(part.size, doubler.carried.size + 1)
      .filter_map(choices => performance(doubler, part, choices))
      .map(grades => grades.count(grade => grade != :unplayable))
      .max()
    else 0
}

// The player has no need to breathe, or else so little breath that it often runs out.
fn draw_shift_trial(edit rng: random.Rng, breath: Int?) -> Trial {
  Trial(Doubler { ..draw_doubler(edit rng), breath }, draw_part(edit rng))
}

pub fn is_out_of_breath(verdict: Verdict) -> Bool {
  verdict.findings.any(f => f.grade == :unplayable and f.problem is :long_breath(_, _))
}

test "a shift for an unplayable passage is on an instrument that there's time to take up" {
  set_time_limit(120s)
  breath: Int? = each(none, 2)
  var rng = random.new(13), partial = 0
  for _ in 0..6000 {
    Trial { doubler, notes, text, verdicts } = draw_shift_trial(edit rng, breath)
    phrases = model_passages(doubler, notes).map(passage => Phrase(doubler, passage))
    played = verdicts.count(verdict => verdict.grade != :unplayable)
    for at, verdict in verdicts {
      if verdict.grade != :unplayable { continue }
      for shift in verdict.shifts {
        // This is the best that could come of mending the passage for that instrument.
        var grades = List.filled(doubler.carried.size, Grade.unplayable)
        grades[shift.instrument] = :comfortable
        mended = Phrase { ..phrases[at], grades }
        expect (text, most_played_with(doubler, phrases, at, mended) > played) == (text, true)
        if shift.grade == :unplayable { partial += 1 }

        // No shift leads to a flute that has no breath for it, unless it starts from one.
        is_too_long = breath is some(most) and phrases[at].to - phrases[at].from > most
        if is_too_long and doubler.carried[shift.instrument] is :flute(_) {
          expect (text, is_out_of_breath(verdict)) == (text, true)
        }
      }
    }
  }

  expect partial >= 100
}

test "a whole passage gets a shift if some octave lets more of the part be played" {
  set_time_limit(120s)
  breath: Int? = each(none, 2)
  var rng = random.new(14), for_a_neighbor = 0
  for _ in 0..3000 {
    Trial { doubler, notes, text, verdicts } = draw_shift_trial(edit rng, breath)
    played = verdicts.count(verdict => verdict.grade != :unplayable)
    if played == verdicts.size { continue }

    passages = model_passages(doubler, notes)
    phrases = passages.map(passage => Phrase(doubler, passage))
    for at, verdict in verdicts {
      helps = [-24, -12, 12, 24].any(semitones => {
        shifted = passages[at].map(note => Held { ..note, height: note.height + semitones })
        most_played_with(doubler, phrases, at, Phrase(doubler, shifted)) > played
      })

      is_offered = verdict.shifts.any(shift => shift.moved is :whole_passage(_))
      expect (text, is_offered or not helps) == (text, true)
      if helps and verdict.grade == :comfortable { for_a_neighbor += 1 }
    }
  }

  expect for_a_neighbor >= 10
}

fn hard_findings(lute: Lute, text: Str) -> List<Finding> {
  grade_part(player_with(model.lute_text(lute)), music(text))
    .flat_map(verdict => verdict.findings.filter(finding => finding.grade == :unplayable))
}

test "a limit on stopped strings adds only its own findings, which name just the stopped notes" {
  var rng = random.new(16), named = 0, beside_others = 0
  for _ in 0..8000 {
    drawn = if rng.below(3) == 0 { model.draw_zither(edit rng) } else { model.draw_lute(edit rng) }
    (lute, notes) = (model.with_stopping(drawn, edit rng), model.draw_notes(edit rng))
    (limits, text) = (model.lute_text(lute), notes_text(notes))
    findings = hard_findings(lute, text)
    others = findings.filter(finding => finding.problem is not :too_many_stopped(_))
    expect (limits, text, others) == (limits, text, hard_findings(drawn, text))

    for finding in findings {
      :too_many_stopped(limit) = finding.problem else continue
      culprits = held_of(finding.sounds)
      beat = try culprits.map(note => note.from).max()
      expect (limits, text, culprits.size > limit and culprits.all(note => beat < note.to))
        == (limits, text, true)
      named += 1
      if not others.is_empty() { beside_others += 1 }

      // In a chord by itself, the notes that aren't named have open strings.
      chord = notes.filter(note => note.from <= beat < note.to)
      if chord.all(note => note.from == beat and note.to == beat + 1) {
        unnamed = chord.filter(note => not culprits.has(note))
        expect (limits, text, unnamed.all(note => lute.tuning.has(note.height)))
          == (limits, text, true)
        enough = Lute { ..lute, stopped: (culprits.size, 1) }
        too_few = Lute { ..lute, stopped: (culprits.size - 1, 1) }
        expect (limits, text, [enough, too_few].map(l => model_grade(l, chord) == :unplayable))
          == (limits, text, [false, true])
      }
    }
  }

  expect named >= 500 and beside_others >= 50
}
