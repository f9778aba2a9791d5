// One way to play a passage on one instrument, with the hand's moves, but no breaths or changes.
import ./course { Step }
import ./fingering { Fingering, Trouble, finger, trouble_in }
import ./fit { Fit, are_honest }
import ./leaps { Lead, Sides, best_path, leads_along }
import ./passage { Passage }
import ./player { Grade, Instrument, worst }
import ./problem { Finding }
import ./score { Group, Sound }

// There's a fingering for each of the passage's groups.
pub data Attempt { fingerings: List<Fingering> }

pub spec fn Attempt.is_honest(self, instrument: Instrument, passage: Passage) -> Bool {
  are_honest(@fingerings, instrument, passage)
}

// Says that no fault is left out of these findings.
pub spec fn Attempt.is_told_in(self, findings: [Finding]) -> Bool {
  every fingering in @fingerings {
    every fault in fingering.faults {
      any finding in findings { finding.grade == fault.grade }
    }
  }
}

// Takes the best path along the fit's course, between these grips.
pub fn Attempt.between(
  instrument: Instrument,
  passage: Passage,
  fit: Fit,
  sides: Sides,
) -> Attempt {
  claim if are_honest(fit.easiest, instrument, passage) { result.is_honest(instrument, passage) }

  Attempt.along(instrument, passage, fit, best_path(fit.course, sides), sides)
}

pub fn Attempt.along(
  instrument: Instrument,
  passage: Passage,
  fit: Fit,
  path: [Step],
  sides: Sides,
) -> Attempt {
  claim if are_honest(fit.easiest, instrument, passage) { result.is_honest(instrument, passage) }

  var fingerings = copy fit.easiest
  for lead in leads_along(path, fit.course, sides) {
    follow(edit fingerings[lead.group], instrument, passage.groups[lead.group], lead)
  }

  Attempt { fingerings }
}

fn follow(edit fingering: Fingering, instrument: Instrument, group: Group, lead: Lead) {
  claim if (old fingering).is_honest(instrument, group) { fingering.is_honest(instrument, group) }

  if not lead.stops.is_empty() and lead.stops != fingering.stops {
    fingering = finger(instrument, group, lead.stops)
  }

  fingering.faults.extend(lead.leaps)
}

pub fn Attempt.grade(self) -> Grade { worst(@fingerings.map(fingering => fingering.grade())) }

pub fn Attempt.trouble(self) -> Trouble { trouble_in(@fingerings) }

pub fn Attempt.without_leaps(self) -> Attempt {
  var attempt = copy self
  for edit fingering in attempt.fingerings {
    fingering.faults.retain(fault => fault.problem is not :leap(_, _, _))
  }

  attempt
}

pub fn Attempt.findings(self, passage: Passage) -> List<Finding> {
  claim if @fingerings.size == passage.groups.size { @is_told_in(result) }

  var findings = List<Finding>()
  for index, group in passage.groups {
    for fault in @fingerings[index].faults {
      sounds = fault.sounds.map(sound => group.sounds[sound])
      findings.push(Finding { grade: fault.grade, problem: fault.problem, sounds })
    }
  }

  findings
}

// Returns the notes that have this grade here, and a better one in the other attempt.
pub fn Attempt.sounds_better_in(
  self,
  other: Attempt,
  grade: Grade,
  passage: Passage,
) -> List<Sound> {
  var sounds = List<Sound>()
  for index, group in passage.groups {
    if not other.fingerings[index].grade().is_better_than(grade) { continue }
    faults = @fingerings[index].faults.filter(fault => fault.grade == grade)
    blamed = faults.flat_map(fault => fault.sounds).sorted()
    for sound in Set.of(blamed) { sounds.push(group.sounds[sound]) }
  }

  sounds
}
