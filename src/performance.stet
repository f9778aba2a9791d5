// Chooses a path for each passage that a plan plays, following the hand from one to the next.
import ./course { Course, Step }
import ./leaps { Sides, best_path }
import ./neck { Hand }
import ./plan { Stage }

// The instrument that's in hand, and the nearest grip on it.
type Holding { instrument: Size, hand: Hand? }

// The lists have an item for each stage. A path is empty if its stage is left out.
pub type Performance {
  pub readonly paths: List<List<Step>>,
  before: List<Holding?>,
  after: List<Holding?>,
}

pub fn Performance.new(stages: [Stage], choices: [Size?]) -> Performance {
  var paths = stages.map(_ => List<Step>())
  played = List.filled_by(stages.size, index => index).filter(index => choices[index] is not none)

  // The hand is followed from one change of instrument to the next.
  for run in played.chunks_by(index => choices[index]) {
    courses = run.filter_map(index => stages[index].lanes[try choices[index]].course)
    var path = best_path(Course.joined(courses))
    for at, index in reverse run {
      paths[index] = path.split_off(path.size - courses[at].layers.size)
    }
  }

  var before = List<Holding?>(), after = List<Holding?>(), holding: Holding? = none
  for index, path in paths {
    before.push(holding)
    holding =
      held_past(holding, choices[index], path.last_where(step => step.hand is not none)?.hand)
  }

  holding = none
  for index, path in reverse paths {
    after.push(holding)
    holding =
      held_past(holding, choices[index], path.first_where(step => step.hand is not none)?.hand)
  }

  Performance { paths, before, after: after.reversed() }
}

// Passes a stage, whose furthest grip is `hand`.
fn held_past(holding: Holding?, choice: Size?, hand: Hand?) -> Holding? {
  instrument = choice else return holding
  Holding { instrument, hand: hand else hand_on(instrument, holding) }
}

fn hand_on(instrument: Size, holding: Holding?) -> Hand? {
  if holding is some(held) and held.instrument == instrument { held.hand } else { none }
}

// Returns the grips that a stage would lie between, on this instrument.
pub fn Performance.sides(self, stage: Size, instrument: Size) -> Sides {
  Sides { before: hand_on(instrument, @before[stage]), after: hand_on(instrument, @after[stage]) }
}
