// Grades a part for its player. This is the library's main entry.
import ./attempt { Attempt }
import ./audit { passes_audit }
import ./breaths { BreathAdvice, breath_advice_for }
import ./course { Course }
import ./fraction { Fraction }
import ./grips { Stop }
import ./leaps { Sides, leads_along }
import ./limits { is_true_to_strings, meets_comfortable_limits, meets_limits }
import ./neck { Neck }
import ./passage { Passage, passages_of }
import ./performance { Performance }
import ./plan { Plan, Stage, Strains }
import ./player { Grade, Player, worst }
import ./problem { Change, Finding, Problem }
import ./score { Group, are_in_order }
import ./shifts { Situation, Shift, shifts_for }

pub data Verdict {
  passage: Passage,
  grade: Grade,
  // An index into the player's instruments. For an unplayable passage, it's the one that comes
  // closest.
  instrument: Size,
  // For a playable passage on strings, a stop for each sound of each group.
  stops: List<List<Stop>>,
  findings: List<Finding>,
  shifts: List<Shift> = [],
  // Where to breathe, if the passage is short of breath and marks would help.
  breath_advice: BreathAdvice? = none,
  // The change to this instrument would be harder if the unplayable music before it were played.
  borrows_time: Bool,
}

// Says that, unless it's unplayable, the instrument and fingering that are shown meet the limits on
// notes and hands. Breaths, changes and moves are left to the audit.
pub spec fn Verdict.is_honest(self, player: Player) -> Bool {
  if @grade == :unplayable { return true }
  instrument = player.instruments.get(@instrument) else return false
  @stops.size == @passage.groups.size and every at, group in @passage.groups {
    meets_limits(instrument, group, @stops[at])
      and (if @grade == :comfortable { meets_comfortable_limits(instrument, group, @stops[at]) })
      and if instrument.body is :strings(strings) {
        is_true_to_strings(strings, group.sounds, @stops[at])
      }
  }
}

// The group at this index starts before the one before it has ended.
pub data OutOfOrder { group: Size }

// Returns a verdict for each passage, in order. The groups come from one call of
// `score.groups_of`, since each call counts time from 0. To join two pieces, join their items.
pub fn grade_part(player: Player, groups: [Group]) -> List<Verdict> {
  claim succeeds == are_in_order(groups)
  claim if succeeds { passes_audit(player, groups, result) }
  claim if succeeds { result.flat_map(verdict => verdict.passage.groups) == groups }
  claim if succeeds {
    every verdict in result { verdict.is_honest(player) }
  }

  for group in 1..groups.size {
    if groups[group].start.is_less_than(groups[group - 1].end) { fail OutOfOrder { group } }
  }

  verdicts = find_verdicts(player, groups)
  if not passes_audit(player, groups, verdicts) { panic("a verdict breaks the player's limits") }
  verdicts
}

fn find_verdicts(player: Player, groups: [Group]) -> List<Verdict> {
  claim result.flat_map(verdict => verdict.passage.groups) == groups
  claim every verdict in result { verdict.is_honest(player) }

  passages = passages_of(groups, player.breathing)
  studies = studies_of(player, passages)
  stages = studies.map(study => study.stage())
  plan = Plan(stages, player.changing)
  choices = plan.choices
  performance = Performance(stages, choices)
  part = PlannedPart { player, studies, choices, performance }

  var played = List<Size>(), verdicts = List<Verdict>()
  for index, choice in choices {
    if choice is not none { played.push(index) }
  }

  for index, study in studies {
    invariant verdicts.flat_map(verdict => verdict.passage.groups)
      == passages[..index].flat_map(passage => passage.groups)

    // Shifts and advice are added to each verdict, but leave its grade and fingering alone.
    invariant every verdict in verdicts { verdict.is_honest(player) }

    before = played[..played.partition_point(other => other < index)].last()
    after = played.get(played.partition_point(other => other <= index))
    var verdict = match choices[index] {
      some(instrument) => part.played_verdict(index, instrument, before)
      none => part.unplayable_verdict(index, before, after)
    }

    verdict.shifts = shifts_for(Situation {
      instruments: player.instruments,
      plan,
      performance,
      index,
      passage: study.passage,
      grade: verdict.grade,
      instrument: verdict.instrument,
      attempts: study.attempts,
      courses: study.courses,
      as_written: plan.tally(),
      breaths: study.breath_strains_if_shifted(plan.is_contested[index]),
    })

    verdict.add_breath_advice(player)
    verdicts.push(verdict)
  }

  verdicts
}

fn Verdict.add_breath_advice(edit self, player: Player) {
  claim identical(self, Verdict { ..old self, breath_advice: @breath_advice })

  if not @findings.any(finding => finding.problem is :long_breath(_, _)) { return }
  breathing = player.breathing else panic("only a player with a breathing limit is short of breath")
  @breath_advice = breath_advice_for(@passage, breathing)
}

fn studies_of(player: Player, passages: [Passage]) -> List<Study> {
  claim result.size == passages.size
  claim every at, study in result { study.passage == passages[at] and study.is_honest(player) }

  necks = necks_of(player, passages)
  var studies = List<Study>(), moment = 0
  for passage in passages {
    var courses = Map<Size, Course>()
    for at, neck in necks {
      courses[at] = Course(player.instruments[at], passage, neck, moment)
    }

    studies.push(Study(player, passage, courses))
    moment += passage.groups.sum(group => group.sounds.size)
  }

  studies
}

// Returns a neck for each instrument that limits the hand's travel.
fn necks_of(player: Player, passages: [Passage]) -> Map<Size, Frozen<Neck>> {
  var necks = Map<Size, Frozen<Neck>>()
  for at, instrument in player.instruments {
    :strings(strings) = instrument.body else continue
    if strings.travel is none { continue }
    starts = passages.flat_map(passage => passage.sounds().map(sound => sound.start))
    necks[at] = Frozen.of(Neck(strings, starts))
  }

  necks
}

// What's known of a passage by itself. The lists have an item for each of the player's instruments.
type Study {
  passage: Passage,
  attempts: List<Attempt>,
  breaths: List<Finding?>,
  courses: Map<Size, Course>,
}

spec fn Study.is_honest(self, player: Player) -> Bool {
  @attempts.size == player.instruments.size
    and every at, attempt in @attempts { attempt.is_honest(player.instruments[at], @passage) }
}

fn Study.new(player: Player, passage: Passage, take courses: Map<Size, Course>) -> Study {
  claim result.passage == passage and result.is_honest(player)

  breath = if player.breathing is some(limits) { passage.breath_finding(limits) } else { none }
  Study {
    passage,
    attempts: List.filled_by(player.instruments.size, at => match courses.get(at) {
      some(course) => Attempt.between(player.instruments[at], passage, course, Sides {})
      none => Attempt(player.instruments[at], passage)
    }),
    breaths: player.instruments.map(instrument => if instrument.body is :wind(_) {
      breath
    } else {
      none
    }),
    courses,
  }
}

fn Study.is_breathless_on(self, instrument: Size) -> Bool {
  @breaths[instrument]?.grade == :unplayable
}

// What the breath adds to the strain on each instrument, or none where it runs out.
fn Study.breath_strains(self) -> Strains {
  @breaths.map(breath => strain_for(breath?.grade else :comfortable))
}

table strain_for(grade: Grade) -> Int? {
  :comfortable => 0
  :demanding   => 1
  :unplayable  => none
}

// Returns the least that the breath adds on an instrument that can play the passage, if one can.
fn Study.least_breath_strain(self) -> Int? {
  strains = @breath_strains()
  List
    .filled_by(strains.size, at => at)
    .filter_map(at => if @attempts[at].strain() is none { none } else { strains[at] })
    .min()
}

// A hard breath that no instrument avoids isn't counted. It has no bearing on the choice of
// instrument, and would only get the passage left out in favor of a neighbor.
fn Study.stage(self) -> Stage {
  (breaths, unavoidable) = (@breath_strains(), @least_breath_strain() else 0)
  strains: Strains = List.filled_by(@attempts.size, at => {
    spots = try @attempts[at].strain()
    (if @courses.has(at) { 0 } else { spots }) + (try breaths[at]) - unavoidable
  })

  Stage { start: @passage.start(), end: @passage.end(), strains, courses: @courses }
}

// A shift is spared what the stage is spared, so it gains by moving a hard breath to strings. But
// one that brings the passage within reach of strings also makes its breath count. Where passages
// compete, that could get it left out, so there it has to help without the allowance.
fn Study.breath_strains_if_shifted(self, is_contested: Bool) -> Strains {
  could_count = @breaths.any(breath => breath is none)
  allowance = if is_contested and could_count { 0 } else { @least_breath_strain() else 0 }
  @breath_strains().map(strain => strain.map(spots => spots - allowance))
}

// Of instruments that come equally close, this prefers the one that the player is holding.
fn Study.closest_instrument(self, held: Size?) -> Size {
  troubles = @attempts.map(attempt => attempt.trouble())
  if held is some(instrument) and troubles[instrument] == troubles.min() { return instrument }
  troubles.find_min_by(trouble => trouble) else panic("a player has an instrument")
}

// Says that no other instrument has fewer unplayable spots, or could play what this one has no
// breath for.
fn Study.suits(self, instrument: Size) -> Bool {
  if @is_breathless_on(instrument) and @least_breath_strain() is not none { return false }
  spots = @attempts[instrument].count(:unplayable)
  @attempts.all(attempt => spots <= attempt.count(:unplayable))
}

fn Study.findings_on(self, instrument: Size, attempt: Attempt) -> List<Finding> {
  var findings = attempt.findings(@passage)
  if @breaths[instrument] is some(finding) { findings.push(finding) }
  findings
}

// In the methods, `before` and `after` are the nearest passages that are played.
type PlannedPart {
  player: read Player,
  studies: [Study],
  choices: [Size?],
  performance: read Performance,
}

// Returns how a passage lies among those that are played.
fn PlannedPart.attempt_on(self, index: Size, instrument: Size) -> Attempt {
  claim if @studies[index].is_honest(@player) {
    result.is_honest(@player.instruments[instrument], @studies[index].passage)
  }

  (study, own) = (@studies[index], @player.instruments[instrument])
  course = study.courses.get(instrument) else return study.attempts[instrument]
  sides = @performance.sides(index, instrument)
  if @choices[index] != instrument { return Attempt.between(own, study.passage, course, sides) }

  leads = leads_along(@performance.paths[index], study.passage, course.neck.value, sides)
  Attempt.along(own, study.passage, leads)
}

fn PlannedPart.played_verdict(self, index: Size, instrument: Size, before: Size?) -> Verdict {
  claim result.passage == @studies[index].passage
  claim if @studies[index].is_honest(@player) { result.is_honest(@player) }

  study = @studies[index]
  attempt = @attempt_on(index, instrument)
  var findings = study.findings_on(instrument, attempt), borrows_time = false
  if before is some(earlier) and @choices[earlier] != instrument {
    if @change_finding(index, instrument, earlier) is some(finding) { findings.insert(0, finding) }
    borrows_time = not @can_change_in_a_rest(earlier, index, instrument)
  }

  grade = worst(findings.map(finding => finding.grade))
  prove if study.is_honest(@player) { attempt.is_told_in(findings) }
  prove if study.is_honest(@player) and grade == :comfortable {
    every fingering in attempt.fingerings { fingering.faults.is_empty() }
  } by {
    prove every fingering in attempt.fingerings {
      if not fingering.faults.is_empty() { fingering.faults[0].grade != :comfortable }
    }
  }

  Verdict {
    passage: study.passage,
    grade,
    instrument,
    stops: attempt.fingerings.map(fingering => fingering.stops),
    findings,
    borrows_time,
  }
}

fn PlannedPart.unplayable_verdict(self, index: Size, before: Size?, after: Size?) -> Verdict {
  claim result.passage == @studies[index].passage and result.grade == :unplayable

  study = @studies[index]
  held = if (before else after) is some(neighbor) { @choices[neighbor] } else { none }
  instrument = study.closest_instrument(held)
  var findings = study.findings_on(instrument, @attempt_on(index, instrument))
  if study.attempts[instrument].grade() == :unplayable {
    findings.append(@changes_without_rest(study, instrument))
  } else if not study.is_breathless_on(instrument) {
    for neighbor in [before, after] {
      finding = @change_finding(index, instrument, neighbor else continue) else continue
      if finding.grade == :unplayable { findings.push(finding) }
    }
  }

  Verdict {
    passage: study.passage,
    grade: :unplayable,
    instrument,
    stops: [],
    findings,
    borrows_time: false,
  }
}

fn PlannedPart.time_between(self, earlier: Size, later: Size) -> Fraction {
  @studies[later].passage.start().minus(@studies[earlier].passage.end())
}

// Says that a change between two played passages would be just as easy if those between them were
// played too. That takes one rest that's long enough, with only music for the new instrument after.
fn PlannedPart.can_change_in_a_rest(self, earlier: Size, later: Size, instrument: Size) -> Bool {
  as_planned = @player.changing.grade(@time_between(earlier, later))
  for gap in reverse earlier..later {
    if @player.changing.grade(@time_between(gap, gap + 1)) == as_planned { return true }
    if not @studies[gap].suits(instrument) { return false }
  }

  false
}

// Says what's wrong, if anything, with changing between this instrument and a neighbor's.
fn PlannedPart.change_finding(self, index: Size, instrument: Size, neighbor: Size) -> Finding? {
  other = @choices[neighbor] else panic("a neighbor is played")
  seconds = @time_between(min(index, neighbor), max(index, neighbor))
  grade = @player.changing.grade(seconds)
  if other == instrument or grade == :comfortable { return none }

  // The notes that call for the change are blamed. Failing that, the note beside it is.
  study = @studies[index]
  unchanged = study.attempts[other]
  var sounds =
    unchanged.sounds_better_in(study.attempts[instrument], unchanged.grade(), study.passage)
  if sounds.is_empty() {
    all = study.passage.sounds()
    sounds.push(if neighbor < index { all[0] } else { all[all.size - 1] })
  }

  (from, to) = if neighbor < index { (other, instrument) } else { (instrument, other) }
  change = Change {
    from: @player.instruments[from].name,
    to: @player.instruments[to].name,
    seconds,
    limit: if grade == :unplayable { @player.changing.least } else { @player.changing.comfortable },
  }

  Finding { grade, problem: :quick_change(change), sounds }
}

// A leap is left out, since it isn't its note that the instrument lacks.
fn PlannedPart.changes_without_rest(self, study: Study, instrument: Size) -> List<Finding> {
  attempts = study.attempts.map(attempt => attempt.without_leaps())
  var findings = List<Finding>()
  for other, attempt in attempts {
    sounds = attempts[instrument].sounds_better_in(attempt, :unplayable, study.passage)
    if sounds.is_empty() { continue }
    problem: Problem = :change_without_rest(@player.instruments[other].name)
    findings.push(Finding { grade: :unplayable, problem, sounds })
  }

  findings
}
