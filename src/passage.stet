// Divides a part into passages, and finds the ones that are too long for a breath.
import ./fraction { Fraction }
import ./player { Breathing }
import ./problem { Finding }
import ./score { Group, Sound }

// The music from one breath to the next, which is played on one instrument.
pub data Passage { groups: List<Group> } where groups.size > 0

pub fn Passage.start(self) -> Fraction { @groups[0].start }
pub fn Passage.end(self) -> Fraction { @groups[@groups.size - 1].end }
pub fn Passage.seconds(self) -> Fraction { @end().minus(@start()) }
pub fn Passage.sounds(self) -> List<Sound> { @groups.flat_map(group => group.sounds) }

pub fn passages_of(groups: [Group], breathing: Breathing?) -> List<Passage> {
  claim result.flat_map(passage => passage.groups) == groups

  var passages = List<Passage>(), first = 0
  for index, group in groups {
    invariant passages.flat_map(passage => passage.groups) == groups[..first]

    if groups.get(index + 1) is some(next) and not is_break(group, next, breathing) { continue }
    passages.push(Passage { groups: copy groups[first..index + 1] })
    first = index + 1
  }

  passages
}

fn is_break(before: Group, after: Group, breathing: Breathing?) -> Bool {
  limits = breathing else return before.has_breath_mark or before.end.is_less_than(after.start)
  has_time_to_inhale(before, after, limits, is_marked: before.has_breath_mark)
}

// `is_marked` says whether to take it that there's a breath mark between the two groups.
pub fn has_time_to_inhale(
  before: Group,
  after: Group,
  breathing: Breathing,
  is_marked: Bool,
) -> Bool {
  before.sounds.all(sound => {
    breathing.inhale.is_at_most(after.start.minus(sound.end).plus(time_given_up(sound, is_marked)))
  })
}

// A breath mark lets the player cut each of the group's sounds short, by up to half.
fn time_given_up(sound: Sound, is_marked: Bool) -> Fraction {
  if not is_marked { return Fraction(0) }
  sound.end.minus(sound.start).times(Fraction(1, 2))
}

// If the passage is too long for a comfortable breath, names the notes that run past the limit.
pub fn Passage.breath_finding(self, breathing: Breathing) -> Finding? {
  seconds = @seconds()
  grade = breathing.grade(seconds)
  if grade == :comfortable { return none }

  limit = if grade == :unplayable { breathing.most } else { breathing.comfortable }
  runs_out = @start().plus(limit)
  sounds = @sounds().filter(sound => runs_out.is_less_than(sound.end))
  Finding { grade, problem: :long_breath(seconds, limit), sounds }
}
