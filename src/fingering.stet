// Finds how to play one group of tied chords on one instrument.
//
// A tied note stays on its string, so the grip for one chord limits the next. The search keeps the
// best way to reach each grip of each chord, which finds a fingering whenever there is one.
import ./grips { Grip, Stop, Voice, grade_of, grips_for, stops_for, strain_of, why_no_grip }
import ./pitch { Pitch }
import ./player { Grade, Instrument, Strings, worst }
import ./problem { Problem }
import ./score { Chord, Group }

// `sounds` are the indexes of the sounds responsible.
pub data Fault { grade: Grade, problem: Problem, sounds: List<Size> }

// On strings, `stops` has one stop for each sound, unless the group is unplayable.
pub data Fingering { faults: List<Fault>, stops: List<Stop> = [] }

pub fn Fingering.grade(self) -> Grade { worst(@faults.map(fault => fault.grade)) }

pub fn Fingering.count(self, grade: Grade) -> Size { @faults.count(fault => fault.grade == grade) }

// How many unplayable spots there are, and how many demanding ones. Less is better.
pub fn Fingering.trouble(self) -> (Int, Int) { (@count(:unplayable), @count(:demanding)) }

pub fn finger(instrument: Instrument, group: Group) -> Fingering {
  // A fault in held notes comes up again in each chord that they last through.
  var faults = Set<Fault>(), is_impossible = List.filled(group.sounds.size, false)
  for index, sound in group.sounds {
    if note_problem(instrument, sound.pitch) is some((grade, problem)) {
      _ = faults.add(Fault { grade, problem, sounds: [index] })
      is_impossible[index] = grade == :unplayable
    }
  }

  // After an unplayable chord the search starts afresh, so that later faults are named too.
  var search = Search {}
  for chord in group.chords {
    if chord.sounds.size > instrument.most_notes {
      _ = faults.add(unplayable(:too_many_notes(instrument.most_notes), chord.sounds))
      search = Search {}
    } else if chord.sounds.any(sound => is_impossible[sound]) {
      search = Search {}
    } else if instrument.body is :strings(strings) {
      if search.add(strings, group, chord) is some(fault) { _ = faults.add(fault) }
    }
  }

  var stops = List<Stop>()
  if instrument.body is :strings(strings) and faults.all(fault => fault.grade != :unplayable) {
    for grip in search.best_grips() {
      // Sounds are numbered in the order that they start.
      for touch in grip {
        if touch.voice.sound == stops.size { stops.push(touch.stop) }
      }

      if strain_of(strings, grip) is some((problem, sounds)) {
        _ = faults.add(Fault { grade: :demanding, problem, sounds: sounds.sorted() })
      }
    }
  }

  Fingering { faults: faults.keys(), stops }
}

fn unplayable(problem: Problem, sounds: [Size]) -> Fault {
  Fault { grade: :unplayable, problem, sounds: sounds.sorted() }
}

// Returns the worst thing about a note by itself, or none if it's comfortable.
fn note_problem(instrument: Instrument, pitch: Pitch) -> (Grade, Problem)? {
  if instrument.range is some(range) and range.grade(pitch) == :unplayable {
    return (:unplayable, :outside_range(range.most))
  }

  match instrument.body {
    :wind(wind) => match wind.grade(pitch.class) {
      :unplayable => return (:unplayable, :missing_note)
      :demanding => return (:demanding, :half_hole)
      :comfortable => {}
    }
    :strings(strings) => if stops_for(strings, pitch).is_empty() {
      return (:unplayable, :no_string)
    }
  }

  range = try instrument.range
  if range.grade(pitch) == :comfortable { return none }
  (:demanding, :outside_range(range.comfortable))
}

// For each chord so far, the grips that can be reached.
type Search { layers: List<List<Step>> = [] }

// `previous` is an index into the layer before, if there is one.
type Step { grip: Grip, effort: Effort = Effort {}, previous: Size = 0 }

// The best fingering has the fewest demanding chords, and then stays lowest on the strings.
type Effort { demanding_chords: Int = 0, frets: Int = 0 }

Effort is Ordered

// Adds the next chord, or returns what's wrong with it.
fn Search.add(edit self, strings: Strings, group: Group, chord: Chord) -> Fault? {
  var voices = List<Voice>()
  for at, sound in chord.sounds {
    voices.push(Voice { sound, pitch: group.sounds[sound].pitch, is_held: at < chord.held_count })
  }

  grips = grips_for(strings, voices)
  if grips.is_empty() {
    @layers.clear()
    (problem, sounds) = why_no_grip(strings, voices)
    return unplayable(problem, sounds)
  }

  var steps = @steps_to(chord, grips), fault: Fault? = none
  if steps.is_empty() {
    @layers.clear()
    steps = @steps_to(chord, grips)
    fault = unplayable(:blocked_by_tie, chord.sounds)
  }

  for edit step in steps {
    if grade_of(strings, step.grip) == :demanding { step.effort.demanding_chords += 1 }
    step.effort.frets += step.grip.sum(touch => touch.stop.fret)
  }

  @layers.push(steps)
  fault
}

// Joins each grip to the best step before it that has the held notes in the same places.
fn Search.steps_to(self, chord: Chord, grips: [Grip]) -> List<Step> {
  layer = @layers.last() else return grips.map(grip => Step { grip })
  held = chord.sounds[..chord.held_count]

  var best = Map<List<Stop>, Size>()
  for index, step in layer {
    edit rival = best.get_or_insert(stops_of(step.grip, held), index)
    if step.effort < layer[rival].effort { rival = index }
  }

  grips.filter_map(grip => {
    previous = try best.get(stops_of(grip, held))
    Step { grip, effort: layer[previous].effort, previous }
  })
}

fn stops_of(grip: Grip, sounds: [Size]) -> List<Stop> {
  sounds.map(sound => {
    grip.first_where(touch => touch.voice.sound == sound)?.stop
      else panic("a held note is in the chord before")
  })
}

// Follows the best way back from the last chord.
fn Search.best_grips(self) -> List<Grip> {
  var grips = List<Grip>()
  var at = @layers.last()?.find_min_by(step => step.effort) else panic("a group has a chord")
  for _, layer in reverse @layers {
    grips.push(layer[at].grip)
    at = layer[at].previous
  }

  grips.reversed()
}
