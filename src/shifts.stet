// Looks for octave shifts that would help a passage, or let another be played.
//
// A shift is judged by how the whole part would fare, so none is offered that needs an instrument
// which the player has no time to pick up, or a move that the hand has no time for, or that takes a
// passage to a flute which has no breath for it.
import ./attempt { Attempt }
import ./course { Course }
import ./leaps { Sides }
import ./mending { mends_for }
import ./passage { Passage }
import ./performance { Performance }
import ./plan { Outlook, Plan, Strains, Tally }
import ./player { Grade, Instrument }
import ./revoice { Move, distances, revoice, with_moves }
import ./score { Group }

// `notes` has a list of moves for each of the passage's groups.
pub type Moved = whole_passage(octaves: Int) | notes(List<List<Move>>)

// Another package can't print a variant that holds a list unless it's told how.
pub Moved is Shown {
  fn text(self) -> Text {
    match self {
      :whole_passage(octaves) => "whole_passage({octaves})"
      :notes(moves) => "notes({moves})"
    }
  }
}

// `grade` is for the notes and the hand's moves to them, on this instrument, once they've shifted.
// It's unplayable for a shift that mends only some of the unplayable notes.
pub data Shift { moved: Moved, instrument: Size, grade: Grade }

// A passage, its grade, and where it stands in its part's plan.
pub data Situation {
  instruments: [Instrument],
  plan: read Plan,
  performance: read Performance,
  index: Size,
  passage: read Passage,
  grade: Grade,
  // The instrument that it's played or explained on.
  instrument: Size,
  // How the passage lies on each instrument as it's written, and how the part then fares.
  attempts: [Attempt],
  courses: read Map<Size, Course>,
  as_written: Tally,
  // What the breath adds to a shifted passage's strain on each instrument, or none if it runs out.
  breaths: Strains,
}

// Returns the best shift of just the notes responsible, and then the best of the whole passage.
pub fn shifts_for(situation: Situation) -> List<Shift> {
  shifts = situation.best_shifts()
  is_breathless = situation.breaths[situation.instrument] is none
  if not is_breathless or shifts.any(shift => shift.grade != :unplayable) { return shifts }

  // It's out of breath already, and no shift to strings mends that. Its notes can still be mended.
  // A course takes no breath, so the plan has weighed it already.
  strains: Strains = List.filled_by(situation.attempts.size, at => {
    if situation.courses.has(at) { none } else { situation.attempts[at].trouble().strain() }
  })

  as_written = situation.plan.tally_with(situation.index, strains)
  Situation { ..situation, as_written, breaths: strains.map(_ => some(0)) }.best_shifts()
}

fn Situation.best_shifts(self) -> List<Shift> {
  flawless = @plan.tally_with(@index, @breaths)
  if not @is_improved_by(flawless) { return [] }

  var shifts = List<Shift>()
  if @note_shift() is some(shift) { shifts.push(shift) }
  if @whole_shift() is some(shift) {
    // The notes responsible may be the whole passage.
    shifted = shift.moved.applied_to(@passage)
    shifts.retain(other => other.moved.applied_to(@passage) != shifted)
    shifts.push(shift)
  }

  shifts
}

// Only a demanding passage is shifted for comfort. Any other has to let more of the part be played.
fn Situation.seeks_comfort(self) -> Bool { @grade == :demanding }

fn Situation.is_improved_by(self, tally: Tally) -> Bool {
  if @seeks_comfort() { tally < @as_written } else { tally.left_out < @as_written.left_out }
}

// Returns how the part would fare if the passage could also be played on this instrument, with this
// strain in its notes and no trouble with its moves.
fn Situation.tally_on(self, instrument: Size, strain: Int?) -> Tally {
  strains: Strains = List.filled_by(@instruments.size, i => {
    if i == instrument { (try strain) + (try @breaths[i]) } else { none }
  })

  @plan.tally_with(@index, strains)
}

// A shift to be tried. `attempt` is of the shifted passage, and leaves out the hand's moves.
type Trial { moved: Moved, instrument: Size, attempt: Attempt }

fn Situation.shifted(self, moved: Moved) -> Passage {
  moved.applied_to(@passage) else panic("a shift that's tried can be written")
}

// Returns none if the shifted passage can't be played.
fn Situation.outlook(self, trial: Trial) -> Outlook? {
  strain = try trial.attempt.trouble().strain()
  course = @courses.get(trial.instrument)
    else return Outlook { tally: @tally_on(trial.instrument, strain), grade: trial.attempt.grade() }

  rewritten = course.rewritten(@instruments[trial.instrument], @shifted(trial.moved))
  @plan.outlook(@index, trial.instrument, rewritten, try @breaths[trial.instrument])
}

type Candidate { shift: Shift, tally: Tally }

// Returns the shift as a candidate, if it helps.
fn Situation.candidate(self, trial: Trial) -> Candidate? {
  Outlook { tally, grade } = try @outlook(trial)
  if not @is_improved_by(tally) { return none }
  Candidate { shift: Shift { moved: trial.moved, instrument: trial.instrument, grade }, tally }
}

fn Situation.whole_shift(self) -> Shift? {
  var candidates = List<Candidate>()
  for octaves in distances {
    passage = Moved.whole_passage(octaves).applied_to(@passage) else continue
    for instrument, own in @instruments {
      trial = Trial { moved: :whole_passage(octaves), instrument, attempt: Attempt(own, passage) }
      candidates.push(@candidate(trial) else continue)
    }
  }

  candidates.min_by(candidate => candidate.tally)?.shift
}

// Unless it seeks comfort, this moves only what's needed to play the passage, and as few notes as
// it can.
fn Situation.note_shift(self) -> Shift? {
  var trials = List<Trial>()
  for instrument in 0..@instruments.size {
    // Nothing is gained on an instrument where even a flawless passage wouldn't help.
    if not @is_improved_by(@tally_on(instrument, 0)) { continue }

    revoiced = @revoiced_on(instrument)
    if @courses.get(instrument) is some(course) and @is_hampered_by_moves(revoiced) {
      trials.append(@leaps_mended_on(instrument, course))
    }

    trials.push(revoiced)
  }

  candidates = trials.filter_map(trial => @candidate(trial))
  best = candidates.min_by(candidate => {
    (tally, count) = (candidate.tally, candidate.shift.moved.note_count(@passage))
    if @seeks_comfort() { (0, tally, count) } else { (count, tally, 0) }
  })

  best?.shift else @partial_shift(trials)
}

// Returns the trial that leaves the fewest unplayable spots, if it mends some and not all.
fn Situation.partial_shift(self, trials: [Trial]) -> Shift? {
  fewest_own = try @attempts.map(attempt => attempt.trouble().unplayable).min()
  if fewest_own == 0 { return none }

  var partial: Shift? = none
  var fewest_left = try List
    .filled_by(@attempts.size, instrument => {
      as_it_is = Trial { moved: :whole_passage(0), instrument, attempt: @attempts[instrument] }
      @spots_left(as_it_is, @performance.sides(@index, instrument))
    })
    .min()
  for trial in trials {
    // A passage that's playable by itself might only take the place of a neighbor. And another
    // instrument has to come closer to the notes, and not just be spared the neighbors' moves.
    own = @spots_left(trial, Sides {})
    if own == 0 or own > fewest_own { continue }
    if own == fewest_own and trial.instrument != @instrument { continue }

    left = @spots_left(trial, @performance.sides(@index, trial.instrument))
    if left < fewest_left {
      fewest_left = left
      partial = Shift { moved: trial.moved, instrument: trial.instrument, grade: :unplayable }
    }
  }

  partial
}

// Counts the unplayable spots in a shifted passage, with its moves, between these grips.
fn Situation.spots_left(self, trial: Trial, sides: Sides) -> Size {
  course = @courses.get(trial.instrument) else return trial.attempt.trouble().unplayable
  (own, passage) = (@instruments[trial.instrument], @shifted(trial.moved))
  Attempt.between(own, passage, course.rewritten(own, passage), sides).trouble().unplayable
}

// Mends each group by itself.
fn Situation.revoiced_on(self, instrument: Size) -> Trial {
  mildest: Grade = if @seeks_comfort() { :demanding } else { :unplayable }
  own = @instruments[instrument]
  var moves = List<List<Move>>()
  var attempt = if @courses.has(instrument) {
    Attempt(own, @passage)
  } else {
    copy @attempts[instrument]
  }

  for index, group in @passage.groups {
    revoicing = revoice(own, group, attempt.fingerings[index], mildest)
    moves.push(revoicing.moves.sorted_by(move => move.sound))
    attempt.fingerings[index] = revoicing.fingering
  }

  Trial { moved: :notes(moves), instrument, attempt }
}

// Says that a shift would do better if the hand's travel weren't limited.
fn Situation.is_hampered_by_moves(self, trial: Trial) -> Bool {
  strain = trial.attempt.trouble().strain() else {
    sides = @performance.sides(@index, trial.instrument)
    return @spots_left(trial, sides) > trial.attempt.trouble().unplayable
  }

  outlook = @outlook(trial) else return true
  @tally_on(trial.instrument, strain) < min(outlook.tally, @as_written)
}

fn Situation.leaps_mended_on(self, instrument: Size, course: Course) -> List<Trial> {
  own = @instruments[instrument]
  most_left_out = @as_written.left_out - if @seeks_comfort() { 0 } else { 1 }
  openings = @plan.openings(@index, instrument, most_left_out)
  mends_for(@passage, course.in_any_octave(own, @passage), openings, @seeks_comfort())
    .map(moves => {
      moved: Moved = :notes(moves)
      Trial { attempt: Attempt(own, @shifted(moved)), moved, instrument }
    })
}

fn Moved.note_count(self, passage: Passage) -> Int {
  match self {
    :whole_passage(_) => passage.groups.sum(group => group.sounds.size)
    :notes(moves) => moves.sum(in_group => in_group.size)
  }
}

// Returns none if a note would move past the octaves that can be written.
pub fn Moved.applied_to(self, passage: Passage) -> Passage? {
  var groups = List<Group>()
  for index, group in passage.groups {
    groups.push(try with_moves(group, match self {
      :whole_passage(octaves) => List.filled_by(group.sounds.size, sound => Move { sound, octaves })
      :notes(moves) => moves[index]
    }))
  }

  Passage { groups }
}
