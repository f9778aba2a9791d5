// How a passage lies on one instrument, leaving aside breaths and changes.
import ./course { Course }
import ./fingering { Fingering, Trouble, finger, trouble_in }
import ./leaps { Lead, Sides, best_path, leads_along }
import ./passage { Passage }
import ./player { Grade, Instrument, worst }
import ./problem { Finding }
import ./score { Group, Sound }

// There's a fingering for each of the passage's groups.
pub data Attempt { fingerings: List<Fingering> }

pub spec fn Attempt.is_honest(self, instrument: Instrument, passage: Passage) -> Bool {
  @fingerings.size == passage.groups.size
    and every at, group in passage.groups { @fingerings[at].is_honest(instrument, group) }
}

// Says that no fault is left out of these findings.
pub spec fn Attempt.is_told_in(self, findings: [Finding]) -> Bool {
  every fingering in @fingerings {
    every fault in fingering.faults {
      any finding in findings { finding.grade == fault.grade }
    }
  }
}

// This takes each group by itself, so it knows nothing of the hand's travel.
pub fn Attempt.new(instrument: Instrument, passage: Passage) -> Attempt {
  claim result.is_honest(instrument, passage)

  Attempt { fingerings: passage.groups.map(group => finger(instrument, group)) }
}

// Takes the passage's best way along its course, between these grips.
pub fn Attempt.between(
  instrument: Instrument,
  passage: Passage,
  course: Course,
  sides: Sides,
) -> Attempt {
  claim result.is_honest(instrument, passage)

  Attempt.along(
    instrument,
    passage,
    leads_along(best_path(course, sides), course.neck.value, sides),
  )
}

// Follows a lead for each group, on an instrument that limits the hand's travel.
pub fn Attempt.along(instrument: Instrument, passage: Passage, leads: [Lead]) -> Attempt {
  claim result.is_honest(instrument, passage)

  fingerings =
    List.filled_by(passage.groups.size, at => follow(instrument, passage.groups[at], leads[at]))
  Attempt { fingerings }
}

fn follow(instrument: Instrument, group: Group, lead: Lead) -> Fingering {
  claim result.is_honest(instrument, group)

  var fingering = finger(instrument, group, lead.stops)
  fingering.faults.extend(lead.leaps)
  fingering
}

pub fn Attempt.grade(self) -> Grade { worst(@fingerings.map(fingering => fingering.grade())) }

pub fn Attempt.trouble(self) -> Trouble { trouble_in(@fingerings) }

pub fn Attempt.without_leaps(self) -> Attempt {
  var attempt = copy self
  for edit fingering in attempt.fingerings {
    fingering.faults.retain(fault => fault.problem is not :leap(_, _, _))
  }

  attempt
}

pub fn Attempt.findings(self, passage: Passage) -> List<Finding> {
  claim if @fingerings.size == passage.groups.size { @is_told_in(result) }

  var findings = List<Finding>()
  for index, group in passage.groups {
    for fault in @fingerings[index].faults {
      sounds = fault.sounds.map(sound => group.sounds[sound])
      findings.push(Finding { grade: fault.grade, problem: fault.problem, sounds })
    }
  }

  findings
}

// Returns the notes that have this grade here, and a better one in the other attempt.
pub fn Attempt.sounds_better_in(
  self,
  other: Attempt,
  grade: Grade,
  passage: Passage,
) -> List<Sound> {
  var sounds = List<Sound>()
  for index, group in passage.groups {
    if not other.fingerings[index].grade().is_better_than(grade) { continue }
    faults = @fingerings[index].faults.filter(fault => fault.grade == grade)
    blamed = faults.flat_map(fault => fault.sounds).sorted()
    for sound in Set.of(blamed) { sounds.push(group.sounds[sound]) }
  }

  sounds
}
