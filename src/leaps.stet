// Chooses a path along a passage's course, and finds the moves in it that are too fast.
import ./course { Course, Lie, Step }
import ./grips { Grip, Stop }
import ./neck { Hand }
import ./problem { Fault }
import ./ways { Reach, Way, cross }

// The last grip before a passage, and the first after it.
pub data Sides { before: Hand? = none, after: Hand? = none }

// Fingerings are compared by these fields, in order. `frets` are those of the impossible moves.
type Blame { impossible: Int = 0, frets: Int = 0, spots: Int = 0, lie: Lie = Lie {} }

Blame is Ordered

fn Blame.with_impossible(self, reach: Reach) -> Blame {
  if reach.grade != :unplayable { return self }
  Blame { ..self, impossible: @impossible + 1, frets: @frets + reach.frets }
}

// Returns the best step for each chord, even if some moves have to be impossible.
pub fn best_path(course: Course, sides: Sides = Sides {}) -> List<Step> {
  crossing = cross(course, [Way { hand: sides.before, cost: Blame {} }], (blame, step, reach) => {
    spots = blame.spots + step.spots + reach.count(:demanding)
    Blame { ..blame.with_impossible(reach), spots, lie: blame.lie.plus(step.lie) }
  })

  end = crossing.ends.min_by(way => way.cost.with_impossible(Reach(course, way.hand, sides.after)))
    else panic("no step is ruled out")
  crossing.path_to(end, course)
}

// What a path makes of one group. It has no stops if it leaves the group's fingering as it is,
// which it does if one of the chords is unplayable.
pub data Lead { group: Size, stops: List<Stop>, leaps: List<Fault> }
  where leaps.all(leap => leap.grade != :comfortable)

// Returns a lead for each group that the path has steps in. A move out of the passage is its fault
// only if it's impossible.
pub fn leads_along(path: [Step], course: Course, sides: Sides) -> List<Lead> {
  last_placed = path.find_last_where(step => step.hand is not none or step.is_unplayable)
  var leads = List<Lead>(), hand = sides.before, first = 0
  for steps in path.chunks_by(step => step.group) {
    var stops = List<Stop>(), leaps = List<Fault>()
    for at, step in steps {
      struck = step.grip.filter(touch => not touch.voice.is_held)
      for touch in struck { stops.push(touch.stop) }
      if leap(course, hand, step.hand, struck) is some(fault) { leaps.push(fault) }

      if first + at == last_placed
          and leap(course, step.hand, sides.after, step.grip) is some(out) {
        if out.grade == :unplayable { leaps.push(out) }
      }

      hand = step.leaves(hand)
    }

    if steps.any(step => step.is_unplayable) { stops.clear() }
    leads.push(Lead { group: steps[0].group, stops, leaps })
    first += steps.size
  }

  leads
}

// If a move is too fast, blames those of the notes that are stopped.
fn leap(course: Course, from: Hand?, to: Hand?, notes: Grip) -> Fault? {
  (some(a), some(b)) = (from, to) else return none
  (grade, problem) = try course.neck().problem(a, b)
  stopped = notes.filter(touch => touch.stop.fret > 0)
  Fault { grade, problem, sounds: stopped.map(touch => touch.voice.sound).sorted() }
}
