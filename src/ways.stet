// Searches a course, following the hand from grip to grip.
//
// Open strings leave the hand where it was, so a way is known by its last grip, however long ago
// that was. Only ways that no other beats are kept, which are few, since a hand is soon free to go
// anywhere. Each caller has its own kind of cost.
import ./course { Course, Step }
import ./neck { Hand }
import ./player { Grade }

// `hand` is none if it's free to go anywhere. `origin` is the index of the way that this one set
// out from, and `turn` leads back through the steps since then.
pub data Way<C> { hand: Hand? = none, cost: C, origin: Size = 0, turn: Size = 0 }

fn Way.beats<C: Ordered>(self, other: Way<C>, now: Size) -> Bool {
  if other.cost < @cost { return false }
  hand = @hand else return true
  other.hand is some(rival) and hand.is_as_ready_as(rival, now)
}

// Adds a way unless another beats it, and drops those that it beats.
pub fn keep<C: Ordered + Plain>(edit ways: List<Way<C>>, way: Way<C>, now: Size) {
  if ways.any(rival => rival.beats(way, now)) { return }
  ways.retain(rival => not way.beats(rival, now))
  ways.push(way)
}

// Lets go of the hands that are free by now.
pub fn settle<C: Ordered + Plain>(edit ways: List<Way<C>>, course: Course, now: Size) {
  freed = ways.filter(way => way.is_freed(course, now)).min_by(way => way.cost) else return
  keep(edit ways, Way { ..freed, hand: none }, now)
  ways.retain(way => not way.is_freed(course, now))
}

fn Way.is_freed<C>(self, course: Course, now: Size) -> Bool {
  @hand is some(hand) and course.neck().is_free(hand, now)
}

// The hand's move to a step.
pub data Reach { grade: Grade = :comfortable, frets: Size = 0 }

pub fn Reach.new(course: Course, from: Hand?, to: Hand?) -> Reach {
  (some(a), some(b)) = (from, to) else return Reach {}
  neck = course.neck()
  Reach { grade: neck.grade(a, b), frets: neck.frets_between(a, b) }
}

// Returns 1 if the move has this grade, and otherwise 0.
pub fn Reach.count(self, grade: Grade) -> Int {
  if @grade == grade { 1 } else { 0 }
}

// A step's index in its layer, and the turn before it.
type Turn { step: Size, previous: Size }

pub type Crossing<C> { pub readonly ends: List<Way<C>>, turns: List<Turn> }

// `price` adds a step to a cost, or returns none to rule the step out.
pub fn cross<C: Ordered + Plain>(
  course: Course,
  starts: [Way<C>],
  price: fn(C, Step, Reach) -> C?,
) -> Crossing<C> {
  setting_out = List.filled_by(starts.size, origin => Way { ..starts[origin], origin })
  if course.layers.is_empty() { return Crossing { ends: setting_out, turns: [] } }

  var at_knots: List<List<Way<C>>> = [setting_out], turns = List<Turn>()
  for layer in course.layers {
    var onward = List<List<Way<C>>>()
    for index, step in layer.steps {
      ways = at_knots.get(step.from) else continue
      onward.grow_to(step.to + 1, [])
      for way in ways {
        cost = price(way.cost, step, Reach(course, way.hand, step.hand)) else continue
        next = Way { hand: step.leaves(way.hand), cost, origin: way.origin, turn: turns.size }
        if onward[step.to].any(rival => rival.beats(next, layer.moment)) { continue }
        keep(edit onward[step.to], next, layer.moment)
        turns.push(Turn { step: index, previous: way.turn })
      }
    }

    for edit ways in onward { settle(edit ways, course, layer.moment) }
    at_knots = onward
  }

  Crossing { ends: at_knots.pop() else [], turns }
}

// Returns the step that one of the ends takes for each chord.
pub fn Crossing.path_to<C>(self, end: Way<C>, course: Course) -> List<Step> {
  var path = List<Step>(), turn = end.turn
  for layer in reverse course.layers {
    path.push(layer.steps[@turns[turn].step])
    turn = @turns[turn].previous
  }

  path.reverse()
  path
}
