// Looks for octave shifts that would help a passage.
//
// A shift is judged by how the whole part would fare, so none is offered that needs an instrument
// which the player has no time to pick up. No shift changes a breath, so breathing is left aside.
import ./attempt { Attempt }
import ./passage { Passage }
import ./plan { Plan, Tally }
import ./player { Grade, Instrument }
import ./revoice { distances }
import ./score { Group }

pub type Moved = whole_passage(octaves: Int)

// `grade` is for the notes alone, on this instrument, once they've moved.
pub data Shift { moved: Moved, instrument: Size, grade: Grade }

// A passage that isn't comfortable, and where it stands in its part's plan.
pub data Setting {
  instruments: [Instrument],
  plan: read Plan,
  index: Size,
  passage: read Passage,
  // How the passage lies on each instrument as it's written.
  attempts: [Attempt],
}

pub fn shifts_for(setting: Setting) -> List<Shift> {
  flawless = setting.plan.tally_with(setting.index, setting.attempts.map(_ => some(Size(0))))
  if not setting.is_improved_by(flawless) { return [] }
  if setting.whole_shift() is some(shift) { [shift] } else { [] }
}

fn Setting.is_left_out(self) -> Bool { @plan.choices[@index] is none }

// A passage that's left out has to get in without pushing another one out.
fn Setting.is_improved_by(self, tally: Tally) -> Bool {
  as_written = @plan.tally_with(@index, @attempts.map(attempt => attempt.strain()))
  if @is_left_out() { tally.left_out < as_written.left_out } else { tally < as_written }
}

type Candidate { shift: Shift, tally: Tally }

// Returns the shift as a candidate, if it helps. `attempt` is of the shifted passage.
fn Setting.candidate(self, moved: Moved, instrument: Size, attempt: Attempt) -> Candidate? {
  strains =
    List.filled_by(@instruments.size, i => if i == instrument { attempt.strain() } else { none })
  tally = @plan.tally_with(@index, strains)
  if not @is_improved_by(tally) { return none }
  Candidate { shift: Shift { moved, instrument, grade: attempt.grade() }, tally }
}

fn Setting.whole_shift(self) -> Shift? {
  var candidates = List<Candidate>()
  for octaves in distances {
    moved: Moved = :whole_passage(octaves)
    passage = moved.applied_to(@passage) else continue
    for index, instrument in @instruments {
      candidates.push(@candidate(moved, index, Attempt(instrument, passage)) else continue)
    }
  }

  candidates.min_by(candidate => candidate.tally)?.shift
}

// Returns none if a note would move past the octaves that can be written.
pub fn Moved.applied_to(self, passage: Passage) -> Passage? {
  var groups = List<Group>()
  match self {
    :whole_passage(octaves) => for group in passage.groups {
      var moved = copy group
      for edit sound in moved.sounds { sound.pitch = try sound.pitch.shifted(octaves) }
      groups.push(moved)
    }
  }

  Passage { groups }
}
