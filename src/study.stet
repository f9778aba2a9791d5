// Studies each passage by itself, on each of the player's instruments.
import ./attempt { Attempt }
import ./course { Course }
import ./leaps { Sides }
import ./neck { Neck }
import ./passage { Passage }
import ./plan { Stage, Strains }
import ./player { Grade, Player }
import ./problem { Finding }

// What's known of a passage by itself. The lists have an item for each of the player's instruments.
pub data Study {
  passage: Passage,
  attempts: List<Attempt>,
  breaths: List<Finding?>,
  courses: Map<Size, Course>,
}

pub spec fn Study.is_honest(self, player: Player) -> Bool {
  @attempts.size == player.instruments.size
    and every at, attempt in @attempts { attempt.is_honest(player.instruments[at], @passage) }
}

pub fn studies_of(player: Player, passages: [Passage]) -> List<Study> {
  claim result.size == passages.size
  claim every at, study in result { study.passage == passages[at] and study.is_honest(player) }

  necks = necks_of(player, passages)
  var studies = List<Study>(), moment = 0
  for passage in passages {
    var courses = Map<Size, Course>()
    for at, neck in necks {
      courses[at] = Course(player.instruments[at], passage, neck, moment)
    }

    studies.push(Study(player, passage, courses))
    moment += passage.groups.sum(group => group.sounds.size)
  }

  studies
}

// Returns a neck for each instrument that limits the hand's travel.
fn necks_of(player: Player, passages: [Passage]) -> Map<Size, Frozen<Neck>> {
  var necks = Map<Size, Frozen<Neck>>()
  for at, instrument in player.instruments {
    :strings(strings) = instrument.body else continue
    if strings.travel is none { continue }
    starts = passages.flat_map(passage => passage.sounds().map(sound => sound.start))
    necks[at] = Frozen.of(Neck(strings, starts))
  }

  necks
}

fn Study.new(player: Player, passage: Passage, take courses: Map<Size, Course>) -> Study {
  claim result.passage == passage and result.is_honest(player)

  breath = if player.breathing is some(limits) { passage.breath_finding(limits) } else { none }
  Study {
    passage,
    attempts: List.filled_by(player.instruments.size, at => match courses.get(at) {
      some(course) => Attempt.between(player.instruments[at], passage, course, Sides {})
      none => Attempt(player.instruments[at], passage)
    }),
    breaths: player.instruments.map(instrument => if instrument.body is :wind(_) {
      breath
    } else {
      none
    }),
    courses,
  }
}

pub fn Study.is_breathless_on(self, instrument: Size) -> Bool {
  @breaths[instrument]?.grade == :unplayable
}

// What the breath adds to the strain on each instrument, or none where it runs out.
fn Study.breath_strains(self) -> Strains {
  @breaths.map(breath => strain_for(breath?.grade else :comfortable))
}

table strain_for(grade: Grade) -> Int? {
  :comfortable => 0
  :demanding   => 1
  :unplayable  => none
}

// Returns the least that the breath adds on an instrument that can play the passage, if one can.
fn Study.least_breath_strain(self) -> Int? {
  strains = @breath_strains()
  List
    .filled_by(strains.size, at => at)
    .filter_map(at => if @attempts[at].trouble().strain() is none { none } else { strains[at] })
    .min()
}

// A hard breath that no instrument avoids isn't counted. It has no bearing on the choice of
// instrument, and would only get the passage left out in favor of a neighbor.
pub fn Study.stage(self) -> Stage {
  (breaths, unavoidable) = (@breath_strains(), @least_breath_strain() else 0)
  strains: Strains = List.filled_by(@attempts.size, at => {
    spots = try @attempts[at].trouble().strain()
    (if @courses.has(at) { 0 } else { spots }) + (try breaths[at]) - unavoidable
  })

  Stage { start: @passage.start(), end: @passage.end(), strains, courses: @courses }
}

// A shift is spared what the stage is spared, so it gains by moving a hard breath to strings. But
// one that brings the passage within reach of strings also makes its breath count. Where passages
// compete, that could get it left out, so there it has to help without the allowance.
pub fn Study.breath_strains_if_shifted(self, is_contested: Bool) -> Strains {
  could_count = @breaths.any(breath => breath is none)
  allowance = if is_contested and could_count { 0 } else { @least_breath_strain() else 0 }
  @breath_strains().map(strain => strain.map(spots => spots - allowance))
}

// Of instruments that come equally close, this prefers the one that the player is holding.
pub fn Study.closest_instrument(self, held: Size?) -> Size {
  troubles = @attempts.map(attempt => attempt.trouble())
  if held is some(instrument) and troubles[instrument] == troubles.min() { return instrument }
  troubles.find_min_by(trouble => trouble) else panic("a player has an instrument")
}

// Says that no other instrument has fewer unplayable spots, or could play what this one has no
// breath for.
pub fn Study.suits(self, instrument: Size) -> Bool {
  if @is_breathless_on(instrument) and @least_breath_strain() is not none { return false }
  spots = @attempts[instrument].trouble().unplayable
  @attempts.all(attempt => spots <= attempt.trouble().unplayable)
}

pub fn Study.findings_on(self, instrument: Size, attempt: Attempt) -> List<Finding> {
  var findings = attempt.findings(@passage)
  if @breaths[instrument] is some(finding) { findings.push(finding) }
  findings
}
