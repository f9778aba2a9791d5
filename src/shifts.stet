// Looks for octave shifts that would help a passage, or let another be played.
//
// A shift is judged by how the whole part would fare, so none is offered that needs an instrument
// which the player has no time to pick up, or that takes a passage to a flute which has no breath
// for it.
import ./attempt { Attempt }
import ./passage { Passage }
import ./plan { Plan, Strains, Tally }
import ./player { Grade, Instrument }
import ./revoice { Move, distances, revoice, with_moves }
import ./score { Group }

// `notes` has a list of moves for each of the passage's groups.
pub type Moved = whole_passage(octaves: Int) | notes(List<List<Move>>)

// `grade` is for the notes alone, on this instrument, once they've moved. It's unplayable
// for a shift that mends only some of the unplayable notes.
pub data Shift { moved: Moved, instrument: Size, grade: Grade }

// A passage, its grade, and where it stands in its part's plan.
pub data Situation {
  instruments: [Instrument],
  plan: read Plan,
  index: Size,
  passage: read Passage,
  grade: Grade,
  // The instrument that it's played or explained on.
  instrument: Size,
  // How the passage lies on each instrument as it's written, and the strains that the plan has.
  attempts: [Attempt],
  strains: Strains,
  // What the breath adds to a shifted passage's strain on each instrument, or none if it runs out.
  breaths: Strains,
}

// Returns the best shift of just the notes responsible, and then the best of the whole passage.
pub fn shifts_for(situation: Situation) -> List<Shift> {
  shifts = situation.best_shifts()
  is_breathless = situation.breaths[situation.instrument] is none
  if not is_breathless or shifts.any(shift => shift.grade != :unplayable) { return shifts }

  // It's out of breath already, and no shift to strings mends that. Its notes can still be mended.
  strains: Strains = situation.attempts.map(attempt => attempt.strain())
  Situation { ..situation, strains, breaths: strains.map(_ => some(0)) }.best_shifts()
}

fn Situation.best_shifts(self) -> List<Shift> {
  flawless = @plan.tally_with(@index, @breaths)
  if not @is_improved_by(flawless) { return [] }

  var shifts = List<Shift>()
  if @note_shift() is some(shift) { shifts.push(shift) }
  if @whole_shift() is some(shift) {
    // The notes responsible may be the whole passage.
    shifted = shift.moved.applied_to(@passage)
    shifts.retain(other => other.moved.applied_to(@passage) != shifted)
    shifts.push(shift)
  }

  shifts
}

// Only a demanding passage is shifted for comfort. Any other has to let more of the part be played.
fn Situation.seeks_comfort(self) -> Bool { @grade == :demanding }

fn Situation.is_improved_by(self, tally: Tally) -> Bool {
  as_written = @plan.tally_with(@index, @strains)
  if @seeks_comfort() { tally < as_written } else { tally.left_out < as_written.left_out }
}

// Returns how the part would fare if the passage could also be played on this instrument, with this
// strain in its notes.
fn Situation.tally_on(self, instrument: Size, strain: Int?) -> Tally {
  strains: Strains = List.filled_by(@instruments.size, i => {
    if i == instrument { (try strain) + (try @breaths[i]) } else { none }
  })

  @plan.tally_with(@index, strains)
}

type Candidate { shift: Shift, tally: Tally }

// Returns the shift as a candidate, if it helps. `attempt` is of the shifted passage.
fn Situation.candidate(self, moved: Moved, instrument: Size, attempt: Attempt) -> Candidate? {
  tally = @tally_on(instrument, attempt.strain())
  if not @is_improved_by(tally) { return none }
  Candidate { shift: Shift { moved, instrument, grade: attempt.grade() }, tally }
}

fn Situation.whole_shift(self) -> Shift? {
  var candidates = List<Candidate>()
  for octaves in distances {
    moved: Moved = :whole_passage(octaves)
    passage = moved.applied_to(@passage) else continue
    for index, instrument in @instruments {
      candidates.push(@candidate(moved, index, Attempt(instrument, passage)) else continue)
    }
  }

  candidates.min_by(candidate => candidate.tally)?.shift
}

// Unless it seeks comfort, this moves only notes that are unplayable, and as few as it can.
fn Situation.note_shift(self) -> Shift? {
  var candidates = List<Candidate>(), partial: Shift? = none
  var fewest_left = try @attempts.map(attempt => attempt.count(:unplayable)).min()
  for instrument in 0..@instruments.size {
    // Nothing is gained on an instrument where even a flawless passage wouldn't help.
    if not @is_improved_by(@tally_on(instrument, 0)) { continue }

    (moved, attempt) = @revoiced_on(instrument)
    if @candidate(moved, instrument, attempt) is some(candidate) { candidates.push(candidate) }
    if 0 < attempt.count(:unplayable) < fewest_left {
      fewest_left = attempt.count(:unplayable)
      partial = Shift { moved, instrument, grade: :unplayable }
    }
  }

  best = candidates.min_by(candidate => {
    (tally, count) = (candidate.tally, candidate.shift.moved.note_count(@passage))
    if @seeks_comfort() { (0, tally, count) } else { (count, tally, 0) }
  })

  best?.shift else partial
}

fn Situation.revoiced_on(self, instrument: Size) -> (Moved, Attempt) {
  mildest: Grade = if @seeks_comfort() { :demanding } else { :unplayable }
  var moves = List<List<Move>>(), attempt = copy @attempts[instrument]
  for index, group in @passage.groups {
    revoicing = revoice(@instruments[instrument], group, attempt.fingerings[index], mildest)
    moves.push(revoicing.moves.sorted_by(move => move.sound))
    attempt.fingerings[index] = revoicing.fingering
  }

  (:notes(moves), attempt)
}

fn Moved.note_count(self, passage: Passage) -> Int {
  match self {
    :whole_passage(_) => passage.groups.sum(group => group.sounds.size)
    :notes(moves) => moves.sum(in_group => in_group.size)
  }
}

// Returns none if a note would move past the octaves that can be written.
pub fn Moved.applied_to(self, passage: Passage) -> Passage? {
  var groups = List<Group>()
  for index, group in passage.groups {
    groups.push(try with_moves(group, match self {
      :whole_passage(octaves) => List.filled_by(group.sounds.size, sound => Move { sound, octaves })
      :notes(moves) => moves[index]
    }))
  }

  Passage { groups }
}
