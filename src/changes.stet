// Explains the changes of instrument that a plan makes, and those that it has no time for.
import ./fraction { Fraction }
import ./player { Player }
import ./problem { Change, Finding, Problem }
import ./study { Study }

// The lists have an item for each passage. A choice is its instrument, or none if it's left out.
pub data Changes { player: read Player, studies: [Study], choices: [Size?] }

// Says how changes stand in the way of a passage that's left out, on the instrument that it's
// explained on. `neighbors` are the nearest passages that are played.
pub fn Changes.obstacles(self, index: Size, instrument: Size, neighbors: [Size]) -> List<Finding> {
  study = @studies[index]
  if study.attempts[instrument].grade() == :unplayable { return @without_rest(study, instrument) }
  if study.is_breathless_on(instrument) { return [] }
  neighbors
    .filter_map(neighbor => @finding_beside(index, instrument, neighbor))
    .filter(finding => finding.grade == :unplayable)
}

fn Changes.time_between(self, earlier: Size, later: Size) -> Fraction {
  @studies[later].passage.start().minus(@studies[earlier].passage.end())
}

// Says that a change between two played passages would be harder if those between them were played
// too. It's no harder if one rest is long enough, with only music for the new instrument after.
pub fn Changes.borrows_time(self, earlier: Size, later: Size, instrument: Size) -> Bool {
  if @choices[earlier] == instrument { return false }

  as_planned = @player.changing.grade(@time_between(earlier, later))
  for gap in reverse earlier..later {
    if @player.changing.grade(@time_between(gap, gap + 1)) == as_planned { return false }
    if not @studies[gap].suits(instrument) { return true }
  }

  true
}

// Says what's wrong, if anything, with changing between this instrument and a neighbor's.
pub fn Changes.finding_beside(self, index: Size, instrument: Size, neighbor: Size) -> Finding? {
  other = @choices[neighbor] else panic("a neighbor is played")
  if other == instrument { return none }

  seconds = @time_between(min(index, neighbor), max(index, neighbor))
  grade = @player.changing.grade(seconds)
  if grade == :comfortable { return none }

  // The notes that call for the change are blamed. Failing that, the note beside it is.
  study = @studies[index]
  unchanged = study.attempts[other]
  var sounds =
    unchanged.sounds_better_in(study.attempts[instrument], unchanged.grade(), study.passage)
  if sounds.is_empty() {
    all = study.passage.sounds()
    sounds.push(if neighbor < index { all[0] } else { all[all.size - 1] })
  }

  (from, to) = if neighbor < index { (other, instrument) } else { (instrument, other) }
  change = Change {
    from: @player.instruments[from].name,
    to: @player.instruments[to].name,
    seconds,
    limit: if grade == :unplayable { @player.changing.least } else { @player.changing.comfortable },
  }

  Finding { grade, problem: :quick_change(change), sounds }
}

// Names the notes that this instrument lacks and another has. A leap is left out, since it isn't
// its note that the instrument lacks.
fn Changes.without_rest(self, study: Study, instrument: Size) -> List<Finding> {
  attempts = study.attempts.map(attempt => attempt.without_leaps())
  var findings = List<Finding>()
  for other, attempt in attempts {
    sounds = attempts[instrument].sounds_better_in(attempt, :unplayable, study.passage)
    if sounds.is_empty() { continue }
    problem: Problem = :change_without_rest(@player.instruments[other].name)
    findings.push(Finding { grade: :unplayable, problem, sounds })
  }

  findings
}
