// Grades a part for its player.
//
// Each passage is studied by itself, a plan chooses the instruments, and a performance settles the
// fingerings. Each passage then gets its verdict and its advice, and the audit checks them all.
import ./attempt { Attempt }
import ./audit { passes_audit }
import ./changes { Changes }
import ./passage { passages_of }
import ./performance { Performance }
import ./plan { Plan }
import ./player { Player, worst }
import ./score { Group, are_in_order }
import ./shifts { Situation, shifts_for }
import ./study { Study, studies_of }
import ./verdict { Verdict }

// The group at this index starts before the one before it has ended.
pub data OutOfOrder { group: Size }

// Returns a verdict for each passage, in order. The groups come from one call of
// `score.groups_of`, since each call counts time from 0. To join two pieces, join their items.
pub fn grade_part(player: Player, groups: [Group]) -> List<Verdict> {
  claim succeeds == are_in_order(groups)
  claim if succeeds { passes_audit(player, groups, result) }
  claim if succeeds { result.flat_map(verdict => verdict.passage.groups) == groups }
  claim if succeeds {
    every verdict in result { verdict.is_honest(player) }
  }

  for group in 1..groups.size {
    if groups[group].start.is_less_than(groups[group - 1].end) { fail OutOfOrder { group } }
  }

  verdicts = find_verdicts(player, groups)
  if not passes_audit(player, groups, verdicts) { panic("a verdict breaks the player's limits") }
  verdicts
}

fn find_verdicts(player: Player, groups: [Group]) -> List<Verdict> {
  claim result.flat_map(verdict => verdict.passage.groups) == groups
  claim every verdict in result { verdict.is_honest(player) }

  passages = passages_of(groups, player.breathing)
  studies = studies_of(player, passages)
  stages = studies.map(study => study.stage())
  plan = Plan(stages, player.changing)
  choices = plan.choices
  performance = Performance(stages, choices)
  changes = Changes { player, studies, choices }
  part = PlannedPart { player, studies, choices, performance, changes }

  var played = List<Size>(), verdicts = List<Verdict>()
  for index, choice in choices {
    if choice is not none { played.push(index) }
  }

  for index, study in studies {
    invariant verdicts.flat_map(verdict => verdict.passage.groups)
      == passages[..index].flat_map(passage => passage.groups)

    // Shifts and advice are added to each verdict, but leave its grade and fingering alone.
    invariant every verdict in verdicts { verdict.is_honest(player) }

    before = played[..played.partition_point(other => other < index)].last()
    after = played.get(played.partition_point(other => other <= index))
    var verdict = match choices[index] {
      some(instrument) => part.played_verdict(index, instrument, before)
      none => part.unplayable_verdict(index, before, after)
    }

    verdict.shifts = shifts_for(Situation {
      instruments: player.instruments,
      plan,
      performance,
      index,
      study,
      grade: verdict.grade,
      instrument: verdict.instrument,
    })

    verdict.add_breath_advice(player)
    verdicts.push(verdict)
  }

  verdicts
}

// In the methods, `before` and `after` are the nearest passages that are played.
type PlannedPart {
  player: read Player,
  studies: [Study],
  choices: [Size?],
  performance: read Performance,
  changes: Changes,
}

// Returns how a passage lies among those that are played.
fn PlannedPart.attempt_on(self, index: Size, instrument: Size) -> Attempt {
  claim if @studies[index].is_honest(@player) {
    result.is_honest(@player.instruments[instrument], @studies[index].passage)
  }

  (study, own) = (@studies[index], @player.instruments[instrument])
  (fit, sides) = (study.fits[instrument], @performance.sides(index, instrument))
  if @choices[index] != instrument { return Attempt.between(own, study.passage, fit, sides) }
  Attempt.along(own, study.passage, fit, @performance.paths[index], sides)
}

fn PlannedPart.played_verdict(self, index: Size, instrument: Size, before: Size?) -> Verdict {
  claim result.passage == @studies[index].passage
  claim if @studies[index].is_honest(@player) { result.is_honest(@player) }

  study = @studies[index]
  attempt = @attempt_on(index, instrument)
  var findings = study.findings_on(instrument, attempt), borrows_time = false
  if before is some(earlier) {
    if @changes.finding_beside(index, instrument, earlier) is some(change) {
      findings.insert(0, change)
    }

    borrows_time = @changes.borrows_time(earlier, index, instrument)
  }

  grade = worst(findings.map(finding => finding.grade))
  prove if study.is_honest(@player) { attempt.is_told_in(findings) }
  prove if study.is_honest(@player) and grade == :comfortable {
    every fingering in attempt.fingerings { fingering.faults.is_empty() }
  } by {
    prove every fingering in attempt.fingerings {
      if not fingering.faults.is_empty() { fingering.faults[0].grade != :comfortable }
    }
  }

  Verdict {
    passage: study.passage,
    grade,
    instrument,
    stops: attempt.fingerings.map(fingering => fingering.stops),
    findings,
    borrows_time,
  }
}

fn PlannedPart.unplayable_verdict(self, index: Size, before: Size?, after: Size?) -> Verdict {
  claim result.passage == @studies[index].passage and result.grade == :unplayable

  study = @studies[index]
  neighbors = [before, after].filter_map(neighbor => neighbor)
  held = if neighbors.first() is some(neighbor) { @choices[neighbor] } else { none }
  instrument = study.closest_instrument(held)
  var findings = study.findings_on(instrument, @attempt_on(index, instrument))
  findings.append(@changes.obstacles(index, instrument, neighbors))

  Verdict {
    passage: study.passage,
    grade: :unplayable,
    instrument,
    stops: [],
    findings,
    borrows_time: false,
  }
}
