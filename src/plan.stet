// Chooses an instrument for each passage of a part.
//
// A choice for one passage can leave too little time to change for another, so the whole part is
// planned at once. A passage that can't be fitted in is left out, and its time is free for a
// change. A fingering can leave too little time to move, so those are weighed here too.
import ./course { Course, Lie, Step }
import ./fraction { Fraction }
import ./player { Changing, Grade }
import ./ways { Reach, Way, cross, keep, settle }

// A passage, as far as planning goes. It has a lane for each instrument.
pub data Stage { start: Fraction, end: Fraction, lanes: List<Lane> }

// The demanding spots on an instrument are those along the course, and those that the breath adds.
// The lane is closed if the passage can't be played there, whatever its neighbors do.
pub data Lane { course: Course, is_open: Bool, breath_strain: Int = 0 }

// What a route adds up to. Plans are compared by these fields, in order.
type Cost {
  // The part's passages that it doesn't play, counting those that it hasn't come to.
  left_out: Int,
  // Demanding spots and hurried changes.
  strain: Int = 0,
  // The sum of the played passages' indexes. Of two passages that conflict, the later is then the
  // one left out.
  lateness: Int = 0,
  changes: Int = 0,
  // The sum of their instruments' indexes, since a player lists their favorite first.
  dislike: Int = 0,
  lie: Lie = Lie {},
}

Cost is Ordered

// Joins two routes through different stages of a part that has `stage_count` in all.
fn Cost.plus(self, other: Cost, stage_count: Size) -> Cost {
  Cost {
    left_out: @left_out + other.left_out - stage_count,
    strain: @strain + other.strain,
    lateness: @lateness + other.lateness,
    changes: @changes + other.changes,
    dislike: @dislike + other.dislike,
    lie: @lie.plus(other.lie),
  }
}

fn Cost.changing(self, strain: Int) -> Cost {
  Cost { ..self, strain: @strain + strain, changes: @changes + 1 }
}

// `position` is the stage's index in the part.
fn Cost.playing(self, position: Size, instrument: Size, strain: Int) -> Cost {
  Cost {
    ..self,
    left_out: @left_out - 1,
    strain: @strain + strain,
    lateness: @lateness + position,
    dislike: @dislike + instrument,
  }
}

// Returns none if the hand can't get there in time.
fn Cost.moving(self, reach: Reach) -> Cost? {
  if reach.grade == :unplayable { return none }
  Cost { ..self, strain: @strain + reach.count(:demanding) }
}

fn Cost.stepping(self, step: Step, reach: Reach) -> Cost? {
  if step.is_unplayable { return none }
  Cost { ..self, strain: @strain + step.spots, lie: @lie.plus(step.lie) }.moving(reach)
}

// A way through some of the stages. Its turn is 0 if it plays none of them, and otherwise counts
// from 1 to the choice for the last one that it plays.
type Route = Way<Cost>

// `previous` is the turn before.
type Choice { stage: Size, instrument: Size, previous: Size }

// For each stage and instrument, the best routes that arrive there. It takes more than one only
// where they leave the hand in different places.
type Arrivals = List<List<List<Route>>>

pub type Plan {
  // An instrument for each stage, or none for one that's left out.
  pub readonly choices: List<Size?>,
  // For each stage, whether it competes with others to be played.
  pub readonly is_contested: List<Bool>,
  cost: Cost,
  // The routes through the stages before each one, and back through those after it.
  before: Arrivals,
  after: Arrivals,
}

// The stages are in order of time.
pub fn Plan.new(stages: [Stage], changing: Changing) -> Plan {
  Sweep { arrivals, turns, best } = sweep(stages, changing, is_backward: false)
  var choices: List<Size?> = stages.map(_ => none), turn = best.turn
  while turn > 0 {
    choice = turns[turn - 1]
    choices[choice.stage] = choice.instrument
    turn = choice.previous
  }

  is_contested = contests(stages, choices, changing)
  var after = sweep(backward(stages), changing, is_backward: true).arrivals
  after.reverse()
  Plan { choices, is_contested, cost: best.cost, before: arrivals, after }
}

// Stages compete in a run that has no time for a change, if one of them is left out for that.
fn contests(stages: [Stage], choices: [Size?], changing: Changing) -> List<Bool> {
  var is_contested = List<Bool>(), has_loser = false
  for index, stage in stages {
    if choices[index] is none and stage.lanes.any(lane => lane.is_open) { has_loser = true }

    rest = stages.get(index + 1)?.start.minus(stage.end)
    if rest is some(seconds) and seconds.is_less_than(changing.least) { continue }

    is_contested.grow_to(index + 1, has_loser)
    has_loser = false
  }

  is_contested
}

// How a whole part fares. Less is better.
pub data Tally { left_out: Int, strain: Int }

Tally is Ordered

pub fn Plan.tally(self) -> Tally { @cost.tally() }

fn Cost.tally(self) -> Tally { Tally { left_out: @left_out, strain: @strain } }

// Returns how the part would fare if this stage could also be played on this instrument, with this
// strain and no trouble with its moves. The other stages are free to take other instruments.
pub fn Plan.tally_with(self, stage: Size, instrument: Size, strain: Int) -> Tally {
  before = cheapest(@before[stage][instrument]).cost
  after = cheapest(@after[stage][instrument]).cost
  min(@tally(), before.playing(stage, instrument, strain).plus(after, @choices.size).tally())
}

// How the part would fare with a stage rewritten, and how that stage would.
pub data Outlook { tally: Tally, grade: Grade }

// False comes before true. So if the best routes differ in whether the stage is comfortable, the
// grade that's promised is the worse one.
type Forecast { cost: Cost, is_comfortable: Bool }

Forecast is Ordered

// Returns what would come of playing this stage along another course, with this much more strain,
// or none if that can't be done. The other stages are free to take other fingerings too.
pub fn Plan.outlook(self, stage: Size, instrument: Size, course: Course, strain: Int) -> Outlook? {
  starts = @before[stage][instrument].map(route => {
    cost = route.cost.playing(stage, instrument, strain + course.settled_spots)
    Way { hand: route.hand, cost: Forecast { cost, is_comfortable: course.settled_spots == 0 } }
  })

  crossing = cross(course, starts, (forecast, step, reach) => {
    cost = try forecast.cost.stepping(step, reach)
    is_easy = step.spots == 0 and reach.grade == :comfortable
    Forecast { cost, is_comfortable: forecast.is_comfortable and is_easy }
  })

  best = try crossing.ends
    .flat_map(end => @after[stage][instrument].filter_map(rest => {
      whole = end.cost.cost.plus(rest.cost, @choices.size)
      Forecast { ..end.cost, cost: try whole.moving(Reach(course, end.hand, rest.hand)) }
    }))
    .min()
  Outlook {
    tally: best.cost.tally(),
    grade: if best.is_comfortable { :comfortable } else { :demanding },
  }
}

// Routes that lead up to a stage and back to it, each with its strain. Those on one side all play
// as many stages, so the stage is worth the same between any two of them.
pub data Opening { before: List<Way<Int>>, after: List<Way<Int>> }

// Returns the openings in which playing this stage would leave out no more than `most_left_out`.
pub fn Plan.openings(self, stage: Size, instrument: Size, most_left_out: Int) -> List<Opening> {
  (before, after) =
    (by_left_out(@before[stage][instrument]), by_left_out(@after[stage][instrument]))
  var openings = List<Opening>()
  for earlier_left_out, earlier in before {
    for later_left_out, later in after {
      // Each side leaves out the stage itself, and all that the other side plays.
      if earlier_left_out + later_left_out - @choices.size - 1 <= most_left_out {
        openings.push(Opening { before: copy earlier, after: copy later })
      }
    }
  }

  openings
}

fn by_left_out(routes: [Route]) -> Map<Int, List<Way<Int>>> {
  var ways = Map<Int, List<Way<Int>>>()
  for route in routes {
    ways.get_or_insert(route.cost.left_out, [])
      .push(Way { hand: route.hand, cost: route.cost.strain })
  }

  ways
}

fn cheapest(routes: [Route]) -> Route {
  routes.min_by(route => route.cost) else panic("a route can always leave a stage out")
}

// Runs time the other way. A change or a move takes as long in either direction.
fn backward(stages: [Stage]) -> List<Stage> {
  finish = stages.last()?.end else return []
  var mirrored = stages.map(stage => Stage {
    start: finish.minus(stage.end),
    end: finish.minus(stage.start),
    lanes: stage.lanes.map(lane => Lane { ..lane, course: lane.course.reversed() }),
  })

  mirrored.reverse()
  mirrored
}

// `best` is the best route through all the stages.
type Sweep { arrivals: Arrivals = [], turns: List<Choice> = [], best: Route }

fn sweep(stages: [Stage], changing: Changing, is_backward: Bool) -> Sweep {
  var swept = Sweep { best: Way { cost: Cost { left_out: stages.size } } }
  first = stages.first() else return swept

  // routes[i] are the best routes so far that play instrument i last, if any, and bests[n][i] was
  // the cheapest of them after n stages.
  var routes: List<List<Route>> = first.lanes.map(_ => [swept.best])
  var bests: List<List<Route>> = [routes.map(own => cheapest(own))]

  // How many stages end early enough for a comfortable change, and for any change at all.
  var calm = 0, hurried = 0
  for index, stage in stages {
    while calm < index and changing.comfortable.is_at_most(stage.start.minus(stages[calm].end)) {
      calm += 1
    }

    while hurried < index and changing.least.is_at_most(stage.start.minus(stages[hurried].end)) {
      hurried += 1
    }

    position = if is_backward { stages.size - 1 - index } else { index }
    var ways_in = List<List<Route>>()
    for instrument, lane in stage.lanes {
      course = lane.course
      settle(edit routes[instrument], course, course.start())
      arrivals = arrive(routes[instrument], instrument, bests[calm], bests[hurried])
      if lane.is_open {
        strain = lane.breath_strain + course.settled_spots
        for end in cross(course, arrivals, (cost, step, reach) => cost.stepping(step, reach)).ends {
          swept.turns.push(Choice { stage: index, instrument, previous: arrivals[end.origin].turn })
          cost = end.cost.playing(position, instrument, strain)
          keep(edit routes[instrument], Way { ..end, cost, turn: swept.turns.size }, course.end())
        }
      }

      ways_in.push(arrivals)
    }

    swept.arrivals.push(ways_in)
    bests.push(routes.map(own => cheapest(own)))
  }

  swept.best = cheapest(bests[stages.size])
  swept
}

// The player may have the instrument in hand already, or change to it from another, calmly or in a
// hurry. The hand then starts anywhere.
fn arrive(staying: [Route], instrument: Size, calm: [Route], hurried: [Route]) -> List<Route> {
  var best: Route? = none
  for strain, routes in [calm, hurried] {
    for other, route in routes {
      cost = route.cost.changing(strain)
      if other == instrument or (best is some(rival) and rival.cost <= cost) { continue }
      best = Way { ..route, hand: none, cost }
    }
  }

  var arrivals = copy staying
  if best is some(changed) { keep(edit arrivals, changed, 0) }
  arrivals
}
