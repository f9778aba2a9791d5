// Studies each passage by itself, on each of the player's instruments.
import ./attempt { Attempt }
import ./fit { Fit, are_honest }
import ./leaps { Sides }
import ./neck { Neck }
import ./passage { Passage }
import ./plan { Lane, Stage }
import ./player { Grade, Player }
import ./problem { Finding }

// The lists have an item for each of the player's instruments. An attempt is the best that there is
// with no neighbors.
pub data Study {
  passage: read Passage,
  fits: List<Fit>,
  attempts: List<Attempt>,
  breaths: List<Finding?>,
  // The least that the breath adds on an instrument that can play the passage, if one can.
  least_breath_strain: Int? = none,
}

pub spec fn Study.is_honest(self, player: Player) -> Bool {
  @fits.size == player.instruments.size
    and every at, fit in @fits { are_honest(fit.easiest, player.instruments[at], @passage) }
}

// The passages are the whole part's.
pub fn studies_of(player: Player, passages: [Passage]) -> List<Study> {
  claim result.size == passages.size
  claim every at, study in result { study.passage == passages[at] and study.is_honest(player) }

  necks = player.instruments.map(own => Neck.of(own, passages).map(neck => Frozen.of(neck)))
  var studies = List<Study>(), moment = 0
  for passage in passages {
    studies.push(Study(player, passage, necks, moment))
    moment += passage.groups.sum(group => group.sounds.size)
  }

  studies
}

fn Study.new(player: Player, passage: Passage, necks: [Frozen<Neck>?], moment: Size) -> Study {
  from passage
  claim result.passage == passage and result.is_honest(player)

  instruments = player.instruments
  fits = List.filled_by(instruments.size, at => Fit(instruments[at], passage, necks[at], moment))
  attempts =
    List.filled_by(fits.size, at => Attempt.between(instruments[at], passage, fits[at], Sides {}))
  breath = if player.breathing is some(limits) { passage.breath_finding(limits) } else { none }
  breaths = instruments.map(own => if own.body is :wind(_) { breath } else { none })
  var study = Study { passage, fits, attempts, breaths }
  for instrument in 0..instruments.size {
    strain = study.breath_strain_if_played(instrument) else continue
    study.least_breath_strain = min(strain, study.least_breath_strain else strain)
  }

  study
}

pub fn Study.is_breathless_on(self, instrument: Size) -> Bool {
  @breaths[instrument]?.grade == :unplayable
}

// What the breath adds to the strain on an instrument, or none if it runs out.
fn Study.breath_strain(self, instrument: Size) -> Int? {
  strain_for(@breaths[instrument]?.grade else :comfortable)
}

table strain_for(grade: Grade) -> Int? {
  :comfortable => 0
  :demanding   => 1
  :unplayable  => none
}

// Like `breath_strain`, but it's also none if the instrument can't play the notes.
fn Study.breath_strain_if_played(self, instrument: Size) -> Int? {
  if @attempts[instrument].trouble().unplayable > 0 { none } else { @breath_strain(instrument) }
}

// A hard breath that no instrument avoids isn't counted. It has no bearing on the choice of
// instrument, and would only get the passage left out in favor of a neighbor.
pub fn Study.stage(self) -> Stage {
  unavoidable = @least_breath_strain else 0
  lanes = List.filled_by(@fits.size, at => {
    strain = @breath_strain_if_played(at)
      else return Lane { course: @fits[at].course, is_open: false }
    Lane { course: @fits[at].course, is_open: true, breath_strain: strain - unavoidable }
  })

  Stage { start: @passage.start(), end: @passage.end(), lanes }
}

// A shift is spared what the stage is spared, so it gains by taking a hard breath to strings. But
// one that brings the passage within reach of strings also makes its breath count. Where passages
// compete, that could get it left out, so there it has to help without the allowance.
pub fn Study.breath_strain_if_shifted(self, instrument: Size, is_contested: Bool) -> Int? {
  strain = try @breath_strain(instrument)
  if is_contested and @breaths.any(breath => breath is none) { return strain }
  strain - (@least_breath_strain else 0)
}

// Of instruments that come equally close, this prefers the one that the player is holding.
pub fn Study.closest_instrument(self, held: Size?) -> Size {
  troubles = @attempts.map(attempt => attempt.trouble())
  if held is some(instrument) and troubles[instrument] == troubles.min() { return instrument }
  troubles.find_min_by(trouble => trouble) else panic("a player has an instrument")
}

// Says that no other instrument has fewer unplayable spots, or could play what this one has no
// breath for.
pub fn Study.suits(self, instrument: Size) -> Bool {
  if @is_breathless_on(instrument) and @least_breath_strain is not none { return false }
  spots = @attempts[instrument].trouble().unplayable
  @attempts.all(attempt => spots <= attempt.trouble().unplayable)
}

pub fn Study.findings_on(self, instrument: Size, attempt: Attempt) -> List<Finding> {
  var findings = attempt.findings(@passage)
  if @breaths[instrument] is some(finding) { findings.push(finding) }
  findings
}
