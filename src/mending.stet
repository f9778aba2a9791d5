// Mends a passage's leaps by moving notes to other octaves.
//
// Moving one note changes the moves on both sides of it, and may free its neighbors to take other
// strings. So this searches a course that has every note in every octave.
import ./course { Course, Step }
import ./passage { Passage }
import ./plan { Opening }
import ./revoice { Move }
import ./ways { Reach, Way, cross }

// Mends are compared by these fields, in order.
type Upset {
  impossible: Int = 0,
  // The demanding spots come first if they're what is being mended, and otherwise this stays 0.
  discomfort: Int = 0,
  notes: Int = 0,
  spots: Int = 0,
  octaves: Int = 0,
  raised: Int = 0,
}

Upset is Ordered

fn Upset.with_spots(self, spots: Int, seeks_comfort: Bool) -> Upset {
  Upset {
    ..self,
    spots: @spots + spots,
    discomfort: if seeks_comfort { @spots + spots } else { 0 },
  }
}

fn Upset.moving(self, reach: Reach, spots: Int, seeks_comfort: Bool) -> Upset {
  Upset { ..self, impossible: @impossible + reach.count(:unplayable) }.with_spots(
    spots + reach.count(:demanding),
    seeks_comfort,
  )
}

fn Upset.shifting(self, step: Step) -> Upset {
  Upset {
    ..self,
    notes: @notes + step.shifting.notes,
    octaves: @octaves + step.shifting.octaves,
    raised: @raised + step.shifting.raised,
  }
}

// Returns the best mend for each opening, nearest first. A mend has a list of moves for each group,
// and may leave some faults. The course is the passage's, in any octave.
pub fn mends_for(
  passage: Passage,
  course: Course,
  openings: [Opening],
  seeks_comfort: Bool,
) -> List<List<List<Move>>> {
  var mends =
    openings.map(opening => moves_along(best_path(course, opening, seeks_comfort), passage))
  mends.sort_by(mend => mend.sum(moves => moves.sum(move => move.octaves.abs())))
  mends.dedup()
  mends
}

fn best_path(course: Course, opening: Opening, seeks_comfort: Bool) -> List<Step> {
  starts = opening.before.map(way => {
    Way { hand: way.hand, cost: Upset {}.with_spots(way.cost, seeks_comfort) }
  })

  crossing = cross(course, starts, (upset, step, reach) => {
    upset.shifting(step).moving(reach, step.spots, seeks_comfort)
  })

  ends = crossing.ends.flat_map(end => opening.after.map(rest => {
    reach = Reach(course, end.hand, rest.hand)
    Way { ..end, cost: end.cost.moving(reach, rest.cost, seeks_comfort) }
  }))

  crossing.path_to(ends.min_by(end => end.cost) else panic("no step is ruled out"), course)
}

fn moves_along(path: [Step], passage: Passage) -> List<List<Move>> {
  var mend = List<List<Move>>(), first = 0
  for group in passage.groups {
    var moves = List<Move>()
    for step in path[first..first + group.chords.size] {
      for touch in step.grip {
        voice = touch.voice
        octaves = voice.pitch.octave - group.sounds[voice.sound].pitch.octave
        if octaves != 0 and not voice.is_held { moves.push(Move { sound: voice.sound, octaves }) }
      }
    }

    mend.push(moves)
    first += group.chords.size
  }

  mend
}
