// Looks for octave shifts that would help a passage, or let another be played.
//
// A shift is judged by how the whole part would fare, so none is offered that needs an instrument
// which the player has no time to pick up, or a move that the hand has no time for, or that takes a
// passage to a flute which has no breath for it.
import ./fingering { Fingering, trouble_in }
import ./fit { Fit, easiest_fingerings }
import ./leaps { Sides }
import ./mending { Mend, mends_for }
import ./passage { Passage }
import ./performance { Performance }
import ./plan { Outlook, Plan, Tally }
import ./player { Grade, Instrument }
import ./revoice { NoteShift, distances, revoice, with_shifts }
import ./score { Group }
import ./study { Study }

pub type Transposition = whole_passage(octaves: Int) | notes(Mend)

// Another package can't print a variant that holds a list unless it's told how.
pub Transposition is Shown {
  fn text(self) -> Text {
    match self {
      :whole_passage(octaves) => "whole_passage({octaves})"
      :notes(mend) => "notes({mend})"
    }
  }
}

// `grade` is for the notes and the hand's moves to them, on this instrument, once they've shifted.
// It's unplayable for a shift that mends only some of the unplayable notes. Callers rely on the
// name `moved`, though anywhere else in src/ a move is the hand's.
pub data Shift { moved: Transposition, instrument: Size, grade: Grade }

// A passage, its grade, and where it stands in its part's plan.
pub data Situation {
  instruments: [Instrument],
  plan: read Plan,
  performance: read Performance,
  index: Size,
  study: read Study,
  grade: Grade,
  // The instrument that it's played or explained on.
  instrument: Size,
  aim: Aim = :notes_and_breath,
}

// What a shift is judged by.
pub type Aim =
  | notes_and_breath
  // For a passage that's out of breath already, and that no shift to strings can save. `as_written`
  // is how the part would fare if it weren't for that breath.
  | notes_alone(as_written: Tally)

// Returns the best shift of just the notes responsible, and then the best of the whole passage.
pub fn shifts_for(situation: Situation) -> List<Shift> {
  shifts = situation.best_shifts()
  is_saved = shifts.any(shift => shift.grade != :unplayable)
  if is_saved or not situation.study.is_breathless_on(situation.instrument) { return shifts }
  Situation { ..situation, aim: :notes_alone(situation.tally_but_for_breath()) }.best_shifts()
}

fn Situation.tally_but_for_breath(self) -> Tally {
  var best = @plan.tally()
  for instrument, attempt in @study.attempts {
    if @study.is_breathless_on(instrument) and attempt.trouble().strain() is some(strain) {
      best = min(best, @plan.tally_with(@index, instrument, strain))
    }
  }

  best
}

// How the part fares with no shift.
fn Situation.as_written(self) -> Tally {
  match @aim {
    :notes_and_breath => @plan.tally()
    :notes_alone(as_written) => as_written
  }
}

// What the breath adds to a shifted passage's strain, or none if it rules the instrument out.
fn Situation.breath_strain(self, instrument: Size) -> Int? {
  match @aim {
    :notes_and_breath => @study.breath_strain_if_shifted(instrument, @plan.is_contested[@index])
    :notes_alone(_) => 0
  }
}

fn Situation.best_shifts(self) -> List<Shift> {
  // Nothing is gained on an instrument where even a flawless passage wouldn't help.
  var instruments = List<Size>()
  for instrument in 0..@instruments.size {
    if @is_improved_by(@tally_on(instrument, 0)) { instruments.push(instrument) }
  }

  if instruments.is_empty() { return [] }

  var shifts = List<Shift>()
  if @note_shift(instruments) is some(shift) { shifts.push(shift) }
  if @whole_shift(instruments) is some(shift) {
    // The notes responsible may be the whole passage.
    shifted = shift.moved.applied_to(@study.passage)
    shifts.retain(other => other.moved.applied_to(@study.passage) != shifted)
    shifts.push(shift)
  }

  shifts
}

// Only a demanding passage is shifted for comfort. Any other has to let more of the part be played.
fn Situation.seeks_comfort(self) -> Bool { @grade == :demanding }

fn Situation.is_improved_by(self, tally: Tally) -> Bool {
  if @seeks_comfort() { tally < @as_written() } else { tally.left_out < @as_written().left_out }
}

// Returns how the part would fare if the passage could also be played on this instrument, with this
// strain in its notes and no trouble with its moves.
fn Situation.tally_on(self, instrument: Size, strain: Int) -> Tally {
  breath = @breath_strain(instrument) else return @plan.tally()
  @plan.tally_with(@index, instrument, strain + breath)
}

// A shift to be tried, and the fit of the shifted passage.
type Trial { transposition: Transposition, instrument: Size, fit: Fit }

fn Trial.offered(self, grade: Grade) -> Shift {
  Shift { moved: @transposition, instrument: @instrument, grade }
}

fn Situation.trial(
  self,
  take transposition: Transposition,
  instrument: Size,
  shifted: Passage,
  take easiest: List<Fingering>,
) -> Trial {
  fit = @study.fits[instrument].rewritten(@instruments[instrument], shifted, easiest)
  Trial { transposition, instrument, fit }
}

fn Situation.shifted(self, transposition: Transposition) -> Passage {
  transposition.applied_to(@study.passage) else panic("a shift that's tried can be written")
}

// Returns none if the shifted passage can't be played.
fn Situation.outlook(self, trial: Trial) -> Outlook? {
  if trial.fit.trouble_in_notes().unplayable > 0 { return none }
  @plan.outlook(@index, trial.instrument, trial.fit.course, try @breath_strain(trial.instrument))
}

type Candidate { shift: Shift, tally: Tally }

// Returns the shift as a candidate, if it helps.
fn Situation.candidate(self, trial: Trial) -> Candidate? {
  Outlook { tally, grade } = try @outlook(trial)
  if not @is_improved_by(tally) { return none }
  Candidate { shift: trial.offered(grade), tally }
}

fn Situation.whole_shift(self, instruments: [Size]) -> Shift? {
  var candidates = List<Candidate>()
  for octaves in distances {
    shifted = Transposition.whole_passage(octaves).applied_to(@study.passage) else continue
    for instrument in instruments {
      easiest = easiest_fingerings(@instruments[instrument], shifted)
      if trouble_in(easiest).unplayable > 0 { continue }
      candidates.push(
        @candidate(@trial(:whole_passage(octaves), instrument, shifted, easiest)) else continue
      )
    }
  }

  candidates.min_by(candidate => candidate.tally)?.shift
}

// Unless it seeks comfort, this shifts only what's needed to play the passage, and as few notes as
// it can.
fn Situation.note_shift(self, instruments: [Size]) -> Shift? {
  var trials = List<Trial>()
  for instrument in instruments {
    revoiced = @revoiced_on(instrument)
    if @is_hampered_by_moves(revoiced) { trials.append(@leaps_mended_on(instrument)) }
    trials.push(revoiced)
  }

  candidates = trials.filter_map(trial => @candidate(trial))
  best = candidates.min_by(candidate => {
    (tally, count) = (candidate.tally, candidate.shift.moved.note_count(@study.passage))
    if @seeks_comfort() { (0, tally, count) } else { (count, tally, 0) }
  })

  best?.shift else @partial_shift(trials)
}

// Returns the trial that leaves the fewest unplayable spots, if it mends some and not all.
fn Situation.partial_shift(self, trials: [Trial]) -> Shift? {
  fewest_own = try @study.attempts.map(attempt => attempt.trouble().unplayable).min()
  if fewest_own == 0 { return none }

  var partial: Shift? = none
  var fewest_left =
    try List.filled_by(@instruments.size, at => @spots_in_place(@study.fits[at], at)).min()
  for trial in trials {
    // A passage that's playable by itself might only take the place of a neighbor. And another
    // instrument has to come closer to the notes, and not just be spared the neighbors' moves.
    own = trial.fit.unplayable_spots(Sides {})
    if own == 0 or own > fewest_own { continue }
    if own == fewest_own and trial.instrument != @instrument { continue }

    left = @spots_in_place(trial.fit, trial.instrument)
    if left < fewest_left {
      fewest_left = left
      partial = trial.offered(:unplayable)
    }
  }

  partial
}

// Counts a fit's unplayable spots between the passage's neighbors.
fn Situation.spots_in_place(self, fit: Fit, instrument: Size) -> Size {
  fit.unplayable_spots(@performance.sides(@index, instrument))
}

// Mends each group by itself.
fn Situation.revoiced_on(self, instrument: Size) -> Trial {
  mildest: Grade = if @seeks_comfort() { :demanding } else { :unplayable }
  (own, written) = (@instruments[instrument], @study.fits[instrument].easiest)
  var mend: Mend = [], easiest = List<Fingering>()
  for index, group in @study.passage.groups {
    revoicing = revoice(own, group, written[index], mildest)
    mend.push(revoicing.shifts.sorted_by(note => note.sound))
    easiest.push(revoicing.fingering)
  }

  transposition: Transposition = :notes(mend)
  shifted = @shifted(transposition)
  @trial(transposition, instrument, shifted, easiest)
}

// Says that a shift would do better if the hand's travel weren't limited.
fn Situation.is_hampered_by_moves(self, trial: Trial) -> Bool {
  trouble = trial.fit.trouble_in_notes()
  strain =
    trouble.strain() else return @spots_in_place(trial.fit, trial.instrument) > trouble.unplayable
  outlook = @outlook(trial) else return true
  @tally_on(trial.instrument, strain) < min(outlook.tally, @as_written())
}

fn Situation.leaps_mended_on(self, instrument: Size) -> List<Trial> {
  (own, passage, fit) = (@instruments[instrument], @study.passage, @study.fits[instrument])
  most_left_out = @as_written().left_out - if @seeks_comfort() { 0 } else { 1 }
  openings = @plan.openings(@index, instrument, most_left_out)
  mends_for(own, passage, fit, openings, @seeks_comfort()).map(mend => {
    transposition: Transposition = :notes(mend)
    shifted = @shifted(transposition)
    @trial(transposition, instrument, shifted, easiest_fingerings(own, shifted))
  })
}

fn Transposition.note_count(self, passage: Passage) -> Int {
  match self {
    :whole_passage(_) => passage.groups.sum(group => group.sounds.size)
    :notes(mend) => mend.sum(in_group => in_group.size)
  }
}

// Returns none if a note would go past the octaves that can be written.
pub fn Transposition.applied_to(self, passage: Passage) -> Passage? {
  var groups = List<Group>()
  for index, group in passage.groups {
    groups.push(try with_shifts(group, match self {
      :whole_passage(octaves) =>
        List.filled_by(group.sounds.size, sound => NoteShift { sound, octaves })
      :notes(mend) => mend[index]
    }))
  }

  Passage { groups }
}
