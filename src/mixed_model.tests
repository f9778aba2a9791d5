// Compares the grades with a slow model, for players who carry any mix of wind and strings.
//
// The model works on plain numbers. A beat is a second.
import random
import ./grading { grade_part }
import ./helpers/drawn_music { Held, draw_part, end_of, notes_text }
import ./helpers/drawn_players { Carried, Doubler, doubler_text, draw_doubler }
import ./helpers/models { all_lists, fingering_works, grade_on, within, worst_of }
import ./helpers/samples { music, player_with }
import ./helpers/verdicts { held_of, is_out_of_breath, strings_shown, whole_seconds }
import ./player { Grade }
import ./verdict { Verdict }

fn model_passages(doubler: Doubler, notes: [Held]) -> List<List<Held>> {
  least_rest = if doubler.breath is none { 1 } else { doubler.inhale }
  var passages = List<List<Held>>()
  for at, note in notes {
    if at == 0 or note.from - end_of(notes[..at]) >= least_rest { passages.push([]) }
    passages[passages.size - 1].push(note)
  }

  passages
}

// Nobody blows a string instrument.
fn grade_with_breath(doubler: Doubler, instrument: Carried, notes: [Held]) -> Grade {
  grade = grade_on(instrument, notes)
  breath = doubler.breath else return grade
  if instrument is :lute(_) { return grade }
  worst_of([grade, within(end_of(notes) - notes[0].from, breath - 1, breath)])
}

// `grades` has one for each instrument.
data Phrase { from: Int, to: Int, grades: List<Grade> }

fn Phrase.new(doubler: Doubler, notes: [Held]) -> Phrase {
  grades = doubler.carried.map(instrument => grade_with_breath(doubler, instrument, notes))
  Phrase { from: notes[0].from, to: end_of(notes), grades }
}

// A choice past the last instrument leaves its phrase out. Returns each phrase's grade, or none if
// the player can't follow these choices.
fn performance(doubler: Doubler, phrases: [Phrase], choices: [Int]) -> List<Grade>? {
  var grades = List<Grade>(), last_played: Int? = none
  for at, phrase in phrases {
    if choices[at] == doubler.carried.size {
      grades.push(:unplayable)
      continue
    }

    var demands: List<Grade> = [phrase.grades[choices[at]]]
    if last_played is some(earlier) and choices[earlier] != choices[at] {
      rest = phrase.from - phrases[earlier].to
      if rest < doubler.easy_change { demands.push(:demanding) }
      if rest < doubler.change { demands.push(:unplayable) }
    }

    if demands.has(:unplayable) { return none }
    grades.push(worst_of(demands))
    last_played = at
  }

  grades
}

data Trial { doubler: Doubler, notes: List<Held>, text: Text, verdicts: List<Verdict> }

fn draw_trial(edit rng: random.Rng) -> Trial { Trial(draw_doubler(edit rng), draw_part(edit rng)) }

fn Trial.new(doubler: Doubler, take notes: List<Held>) -> Trial {
  (limits, score) = (doubler_text(doubler), notes_text(notes))
  verdicts = grade_part(player_with(limits), music(score))
  Trial { doubler, notes, text: "{limits}\n{score}", verdicts }
}

test "a player of wind and strings gets the grades of a real performance, and none leaves out less" {
  var rng = random.new(4), crossings = 0, squeezed_out = 0
  for _ in 0..5000 {
    Trial { doubler, notes, text, verdicts } = draw_trial(edit rng)
    passages = model_passages(doubler, notes)
    expect (text, verdicts.map(verdict => held_of(verdict.passage.sounds()))) == (text, passages)

    phrases = passages.map(passage => Phrase(doubler, passage))
    left_out = doubler.carried.size
    grades = verdicts.map(verdict => verdict.grade)
    choices = verdicts.map(v => Int(if v.grade == :unplayable { left_out } else { v.instrument }))
    expect (text, performance(doubler, phrases, choices) else []) == (text, grades)

    others = all_lists(phrases.size, left_out + 1).filter_map(c => performance(doubler, phrases, c))
    fewest = try others.map(other => other.count(grade => grade == :unplayable)).min()
    expect (text, grades.count(grade => grade == :unplayable)) == (text, fewest)
    if others.any(other => worst_of(other) == :comfortable) {
      expect (text, worst_of(grades)) == (text, :comfortable)
    }

    kinds = choices.filter_map(choice => doubler.carried.get(choice).map(c => c is :flute(_)))
    if kinds.has(true) and kinds.has(false) { crossings += 1 }
    if verdicts.any(v => v.grade == :unplayable and v.findings[0].problem is :quick_change(_)) {
      squeezed_out += 1
    }
  }

  expect crossings >= 100 and squeezed_out >= 50
}

test "the fingering that's shown works, and the notes that are blamed are at fault" {
  var rng = random.new(5), fingered = 0, blamed = 0
  for _ in 0..3000 {
    Trial { doubler, text, verdicts, .. } = draw_trial(edit rng)
    for verdict in verdicts {
      (instrument, notes) = (doubler.carried[verdict.instrument], held_of(verdict.passage.sounds()))
      if verdict.grade != :unplayable and instrument is :lute(lute) {
        strings = strings_shown(verdict)
        in_comfort = verdict.grade == :comfortable
        expect (text, fingering_works(lute, notes, strings, in_comfort)) == (text, true)
        fingered += 1
      }

      // A note that's hard by itself is always named.
      for note in notes {
        alone = grade_on(instrument, [note])
        is_named = verdict.findings.any(f => f.grade == alone and held_of(f.sounds) == [note])
        expect (text, note, is_named or alone == :comfortable) == (text, note, true)
      }

      for finding in verdict.findings {
        culprits = held_of(finding.sounds)
        is_at_fault = match finding.problem {
          :outside_range(_)
            | :missing_note
            | :half_hole
            | :no_string
            | :too_many_notes(_)
            | :shared_string
            | :strings_apart => grade_on(instrument, culprits) == finding.grade
          // A stretch that's only demanding may be forced on these notes by the others.
          :wide_stretch(_, _) if finding.grade == :demanding =>
            grade_on(instrument, notes) == :demanding or verdict.grade == :unplayable
          // The other notes may be what keeps these off their open strings.
          :too_many_stopped(limit) =>
            culprits.size > limit and not grade_on(instrument, notes).is_better_than(finding.grade)
          :wide_stretch(_, _) => grade_on(instrument, culprits) == :unplayable
          :blocked_by_tie | :change_without_rest(_) => grade_on(instrument, notes) == :unplayable
          :long_breath(_, limit) => instrument is :flute(_)
            and culprits == notes.filter(note => note.to - notes[0].from > whole_seconds(limit))
          // The test above holds changes to the model.
          :quick_change(_) => continue
          :leap(_, _, _) => false  // These players have no limit on travel.
        }

        expect (text, finding, is_at_fault) == (text, finding, true)
        blamed += 1
      }
    }
  }

  expect fingered >= 500 and blamed >= 2000
}

// Says that the player can change in one of the rests between these passages, and go on from there
// on the new instrument.
fn can_take_up(doubler: Doubler, instrument: Carried, passages: [List<Held>], needed: Int) -> Bool {
  List.filled_by(passages.size - 1, gap => gap + 1).any(next => {
    passages[next][0].from - end_of(passages[next - 1]) >= needed
      and passages[next..].all(notes => is_fit_for(doubler, instrument, notes))
  })
}

// If a passage can't be played as it's written, having its notes is enough.
fn is_fit_for(doubler: Doubler, instrument: Carried, notes: [Held]) -> Bool {
  if doubler.carried.all(other => grade_with_breath(doubler, other, notes) == :unplayable) {
    return grade_on(instrument, notes) != :unplayable
  }

  grade_with_breath(doubler, instrument, notes) != :unplayable
}

// Eight single notes, of which some are too long for any breath.
fn draw_long_notes(edit rng: random.Rng) -> List<Held> {
  var notes = List<Held>()
  for _ in 0..8 {
    from = end_of(notes) + 1 + rng.below(5)
    notes.push(Held { height: 48 + rng.below(19), from, to: from + [1, 1, 7][rng.below(3)] })
  }

  notes
}

test "a change is marked exactly when it relies on music being left out" {
  var rng = random.new(10), seen = Map<Bool, Int>()
  for _ in 0..3000 {
    (doubler, notes) = (draw_doubler(edit rng), draw_long_notes(edit rng))
    Trial { text, verdicts, .. } = Trial(doubler, notes)
    passages = model_passages(doubler, notes)
    for at, verdict in verdicts {
      before = verdicts[..at].find_last_where(other => other.grade != :unplayable) else at
      if verdict.grade == :unplayable or verdicts[before].instrument == verdict.instrument {
        expect (text, verdict.borrows_time) == (text, false)
        continue
      }

      // The model can't say which instrument comes closest to notes that none can play.
      between = passages[before + 1..at]
      if between.any(held => doubler.carried.all(c => grade_on(c, held) == :unplayable)) {
        continue
      }

      is_hurried = verdict.findings.any(finding => finding.problem is :quick_change(_))
      needed = if is_hurried { doubler.change } else { doubler.easy_change }
      fits =
        can_take_up(doubler, doubler.carried[verdict.instrument], passages[before..=at], needed)
      expect (text, verdict.borrows_time) == (text, not fits)
      if not between.is_empty() { seen.increment(fits) }
    }
  }

  expect [false, true].all(fits => (seen.get(fits) else 0) >= 100)
}

// The most phrases that can be played, if the one at `at` is rewritten.
fn most_played_with(doubler: Doubler, phrases: [Phrase], at: Size, rewritten: Phrase) -> Int {
  part = phrases[..at] + [rewritten] + phrases[at + 1..]
  all_lists(part.size, doubler.carried.size + 1)
      .filter_map(choices => performance(doubler, part, choices))
      .map(grades => grades.count(grade => grade != :unplayable))
      .max()
    else 0
}

// The player has no need to breathe, or else so little breath that it often runs out.
fn draw_shift_trial(edit rng: random.Rng, breath: Int?) -> Trial {
  Trial(Doubler { ..draw_doubler(edit rng), breath }, draw_part(edit rng))
}

test "a shift for an unplayable passage is on an instrument that there's time to take up" {
  set_time_limit(120s)
  breath: Int? = each(none, 2)
  var rng = random.new(13), partial = 0
  for _ in 0..6000 {
    Trial { doubler, notes, text, verdicts } = draw_shift_trial(edit rng, breath)
    phrases = model_passages(doubler, notes).map(passage => Phrase(doubler, passage))
    played = verdicts.count(verdict => verdict.grade != :unplayable)
    for at, verdict in verdicts {
      if verdict.grade != :unplayable { continue }
      for shift in verdict.shifts {
        // This is the best that could come of mending the passage for that instrument.
        var grades = List.filled(doubler.carried.size, Grade.unplayable)
        grades[shift.instrument] = :comfortable
        mended = Phrase { ..phrases[at], grades }
        expect (text, most_played_with(doubler, phrases, at, mended) > played) == (text, true)
        if shift.grade == :unplayable { partial += 1 }

        // No shift leads to a flute that has no breath for it, unless it starts from one.
        is_too_long = breath is some(most) and phrases[at].to - phrases[at].from > most
        if is_too_long and doubler.carried[shift.instrument] is :flute(_) {
          expect (text, is_out_of_breath(verdict)) == (text, true)
        }
      }
    }
  }

  expect partial >= 100
}

test "a whole passage gets a shift if some octave lets more of the part be played" {
  set_time_limit(120s)
  breath: Int? = each(none, 2)
  var rng = random.new(14), for_a_neighbor = 0
  for _ in 0..3000 {
    Trial { doubler, notes, text, verdicts } = draw_shift_trial(edit rng, breath)
    played = verdicts.count(verdict => verdict.grade != :unplayable)
    if played == verdicts.size { continue }

    passages = model_passages(doubler, notes)
    phrases = passages.map(passage => Phrase(doubler, passage))
    for at, verdict in verdicts {
      helps = [-24, -12, 12, 24].any(semitones => {
        shifted = passages[at].map(note => Held { ..note, height: note.height + semitones })
        most_played_with(doubler, phrases, at, Phrase(doubler, shifted)) > played
      })

      is_offered = verdict.shifts.any(shift => shift.moved is :whole_passage(_))
      expect (text, is_offered or not helps) == (text, true)
      if helps and verdict.grade == :comfortable { for_a_neighbor += 1 }
    }
  }

  expect for_a_neighbor >= 10
}
