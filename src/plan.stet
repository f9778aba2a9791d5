// Chooses an instrument for each passage of a part.
//
// A choice for one passage can leave too little time to change for another, so the whole part is
// planned at once. A passage that can't be fitted in is left out, and its time is free for a
// change.
import ./fraction { Fraction }
import ./player { Changing }

// For each instrument, how many demanding spots a passage has on it, or none if it's unplayable.
pub type Strains = List<Int?>

// A passage, as far as planning goes.
pub data Stage { start: Fraction, end: Fraction, strains: Strains }

// What the played passages add up to. Plans are compared by these fields, in order.
type Cost {
  // Minus the number of passages played.
  loss: Int = 0,
  // Demanding spots and hurried changes.
  strain: Int = 0,
  // The sum of their indexes. Of two passages that conflict, the later is then the one left out.
  lateness: Int = 0,
  changes: Int = 0,
  // The sum of their instruments' indexes, since a player lists their favorite first.
  dislike: Int = 0,
}

Cost is Ordered

type Choice { stage: Size, instrument: Size }

// The best way through some of the stages, and the last one that it plays.
type Route { cost: Cost = Cost {}, last: Choice? = none }

pub type Plan {
  // An instrument for each stage, or none for one that's left out.
  pub readonly choices: List<Size?>,
  // For each stage, whether it competes with others to be played.
  pub readonly is_contested: List<Bool>,
  cost: Cost,
  // For each stage and instrument, the best routes through the stages before and after it.
  before: List<List<Route>>,
  after: List<List<Route>>,
}

// The stages are in order of time.
pub fn Plan.new(stages: [Stage], changing: Changing) -> Plan {
  (before, best) = sweep(stages, changing)
  var choices: List<Size?> = stages.map(_ => none), last = best.last
  while last is some(choice) {
    choices[choice.stage] = choice.instrument
    last = before[choice.stage][choice.instrument].last
  }

  is_contested = contests(stages, choices, changing)
  after = sweep(backward(stages), changing).0.reversed()
  Plan { choices, is_contested, cost: best.cost, before, after }
}

// Stages compete in a run that has no time for a change, if one of them is left out for that.
fn contests(stages: [Stage], choices: [Size?], changing: Changing) -> List<Bool> {
  var is_contested = List<Bool>(), has_loser = false
  for index, stage in stages {
    if choices[index] is none and stage.strains.any(strain => strain is not none) {
      has_loser = true
    }

    rest = stages.get(index + 1)?.start.minus(stage.end)
    if rest is some(seconds) and seconds.is_less_than(changing.least) { continue }

    is_contested.grow_to(index + 1, has_loser)
    has_loser = false
  }

  is_contested
}

// How a whole part fares. Less is better.
pub data Tally { left_out: Int, strain: Int }

Tally is Ordered

// Returns how the part would fare if this stage could also be played with these strains, with the
// other stages free to take other instruments.
pub fn Plan.tally_with(self, stage: Size, strains: Strains) -> Tally {
  var best = Tally { left_out: @choices.size + @cost.loss, strain: @cost.strain }
  for instrument, strain in strains {
    spots = strain else continue
    (before, after) = (@before[stage][instrument].cost, @after[stage][instrument].cost)
    tally = Tally {
      left_out: @choices.size + before.loss - 1 + after.loss,
      strain: before.strain + spots + after.strain,
    }

    if tally < best { best = tally }
  }

  best
}

// Runs time the other way. A change takes as long in either direction.
fn backward(stages: [Stage]) -> List<Stage> {
  finish = stages.last()?.end else return []
  stages.reversed()
    .map(stage => Stage { ..stage, start: finish.minus(stage.end), end: finish.minus(stage.start) })
}

// Returns the best route that arrives at each stage with each instrument in hand, and the best
// route through them all.
fn sweep(stages: [Stage], changing: Changing) -> (List<List<Route>>, Route) {
  first = stages.first() else return ([], Route {})

  // routes[n][i] is the best route through the first n stages that plays instrument i last, if any.
  var routes: List<List<Route>> = [first.strains.map(_ => Route {})]
  var arrivals = List<List<Route>>()

  // How many stages end early enough for a comfortable change, and for any change at all.
  var calm = 0, hurried = 0
  for index, stage in stages {
    while calm < index and changing.comfortable.is_at_most(stage.start.minus(stages[calm].end)) {
      calm += 1
    }

    while hurried < index and changing.least.is_at_most(stage.start.minus(stages[hurried].end)) {
      hurried += 1
    }

    var ways_in = List<Route>(), ways_on = copy routes[index]
    for instrument, strain in stage.strains {
      arrival = arrive(routes[index][instrument], routes[calm], routes[hurried])
      if strain is some(spots) {
        played = arrival.playing(Choice { stage: index, instrument }, spots)
        ways_on[instrument] = cheaper(ways_on[instrument], played)
      }

      ways_in.push(arrival)
    }

    arrivals.push(ways_in)
    routes.push(ways_on)
  }

  (arrivals, routes[stages.size].min_by(route => route.cost) else Route {})
}

// The player may have the instrument in hand already, or change to it calmly or in a hurry.
// Changing to the same instrument isn't ruled out, since staying on it always costs less.
fn arrive(staying: Route, calm: [Route], hurried: [Route]) -> Route {
  var best = staying
  for route in calm { best = cheaper(best, route.changing(strain: 0)) }
  for route in hurried { best = cheaper(best, route.changing(strain: 1)) }
  best
}

fn cheaper(a: Route, b: Route) -> Route {
  if b.cost < a.cost { b } else { a }
}

fn Route.changing(self, strain: Int) -> Route {
  Route {
    ..self,
    cost: Cost { ..@cost, strain: @cost.strain + strain, changes: @cost.changes + 1 },
  }
}

fn Route.playing(self, choice: Choice, strain: Int) -> Route {
  cost = Cost {
    loss: @cost.loss - 1,
    strain: @cost.strain + strain,
    lateness: @cost.lateness + choice.stage,
    changes: @cost.changes,
    dislike: @cost.dislike + choice.instrument,
  }

  Route { cost, last: choice }
}
