// The ways to put one chord on an instrument's strings.
import ./pitch { Pitch }
import ./player { Grade, Strings, Style }
import ./problem { Problem }

// `string` is an index into the tuning, and fret 0 is the open string.
pub data Stop { string: Size, fret: Size }

// A note of a chord. `sound` is its index in its group. A held note was struck in an earlier chord.
pub data Voice { sound: Size, pitch: Pitch, is_held: Bool = false }

pub data Touch { voice: Voice, stop: Stop }

// A string for each note of a chord, in the chord's order.
pub type Grip = List<Touch>

pub spec fn gives(strings: Strings, stop: Stop, pitch: Pitch) -> Bool {
  stop.string < strings.tuning.size
    and stop.fret <= strings.frets
    and strings.tuning[stop.string].height() + stop.fret == pitch.height()
}

spec fn plays(strings: Strings, grip: [Touch], voices: [Voice]) -> Bool {
  grip.size == voices.size and every i, touch in grip {
    touch.voice == voices[i] and gives(strings, touch.stop, voices[i].pitch)
  }
}

spec fn shares_no_string(grip: [Touch]) -> Bool {
  every i in 0..grip.size {
    every j in 0..i { grip[i].stop.string != grip[j].stop.string }
  }
}

spec fn frets_are_within(grip: [Touch], limit: Int) -> Bool {
  every high in grip {
    every low in grip {
      if low.stop.fret > 0 { high.stop.fret - low.stop.fret <= limit }
    }
  }
}

// A zither's plucking hands each cover `limit` strings from where they're put. There's only one if
// the other is pressing. A held note needs no plucking, but one that's pressed still needs
// pressing.
spec fn zither_is_within(grip: [Touch], limit: Int) -> Bool {
  if every touch in grip { touch.stop.fret == 0 } {
    return any left: Size {
      any right: Size {
        every touch in grip {
          touch.voice.is_held
            or covers(left, limit, touch.stop.string)
            or covers(right, limit, touch.stop.string)
        }
      }
    }
  }

  every high in grip {
    every low in grip {
      are_plucked = not high.voice.is_held and not low.voice.is_held
      are_pressed = high.stop.fret > 0 and low.stop.fret > 0
      if are_plucked or are_pressed { high.stop.string - low.stop.string <= limit }
    }
  }
}

spec fn covers(hand: Int, limit: Int, string: Int) -> Bool { hand <= string <= hand + limit }

// Says that no hand has to stretch further than `limit`.
pub spec fn is_within(strings: Strings, grip: [Touch], limit: Int) -> Bool {
  if strings.style == :zither {
    zither_is_within(grip, limit)
  } else {
    frets_are_within(grip, limit)
  }
}

// Notes on separate strings skip none if they lie within as many strings as there are notes.
spec fn skips_no_string(grip: [Touch]) -> Bool {
  every high in grip {
    every low in grip { high.stop.string - low.stop.string < grip.size }
  }
}

// Says that the grip gives these notes, and meets every hard limit but that on stopped strings.
pub spec fn is_workable(strings: Strings, grip: [Touch], voices: [Voice]) -> Bool {
  plays(strings, grip, voices)
    and shares_no_string(grip)
    and (if strings.span is some(span) { is_within(strings, grip, span.most) })
    and (if strings.style == :bowed { skips_no_string(grip) })
}

pub spec fn stopped_count(grip: [Touch]) -> Int { grip.count(touch => touch.stop.fret > 0) }

pub spec fn stops_few_enough(strings: Strings, grip: [Touch]) -> Bool {
  if strings.stopping is some(stopping) { stopped_count(grip) <= stopping.most }
}

pub spec fn stops_in_comfort(strings: Strings, grip: [Touch]) -> Bool {
  if strings.stopping is some(stopping) { stopped_count(grip) <= stopping.comfortable }
}

pub spec fn is_comfortable(strings: Strings, grip: [Touch]) -> Bool {
  if strings.span is some(span) { is_within(strings, grip, span.comfortable) }
}

pub fn stops_for(strings: Strings, pitch: Pitch) -> List<Stop> {
  claim every stop: Stop { result.has(stop) == gives(strings, stop, pitch) }

  var stops = List<Stop>()
  for string, open in strings.tuning {
    fret = pitch.height() - open.height()
    if 0 <= fret <= strings.frets { stops.push(Stop { string, fret }) }
  }

  stops
}

// Returns every grip that the player can manage, however many strings it stops.
pub fn grips_for(strings: Strings, voices: [Voice]) -> List<Grip> {
  claim every grip in result { is_workable(strings, grip, voices) }
  claim every grip: Grip {
    if is_workable(strings, grip, voices) { result.has(grip) }
  }

  on_separate_strings(strings, voices, strings.span?.most)
    .filter(grip => grade_of(strings, grip) != :unplayable and suits_bow(strings, grip))
}

// Says that two stops are on separate strings and, unless one is open, within `reach` for the hand
// that stops them. With no `reach`, they can be any distance apart.
fn go_together(style: Style, reach: Size?, a: Stop, b: Stop) -> Bool {
  if a.string == b.string { return false }
  limit = reach else return true
  apart = if style == :zither { a.string - b.string } else { a.fret - b.fret }
  a.fret == 0 or b.fret == 0 or apart.abs() <= limit
}

spec fn all_go_together(style: Style, reach: Size?, grip: [Touch]) -> Bool {
  every i in 0..grip.size {
    every j in 0..i { go_together(style, reach, grip[j].stop, grip[i].stop) }
  }
}

// Returns every way to give each note its own string, with the stopped ones within `reach`. Without
// that limit, the ways multiply with each note.
fn on_separate_strings(strings: Strings, voices: [Voice], reach: Size?) -> List<Grip> {
  claim every grip in result { plays(strings, grip, voices) and shares_no_string(grip) }
  claim every grip: Grip {
    if plays(strings, grip, voices) and all_go_together(strings.style, reach, grip) {
      result.has(grip)
    }
  }

  var grips: List<Grip> = [[]]
  for at, voice in voices {
    // Each pass gives one more voice a string.
    invariant every grip in grips {
      plays(strings, grip, voices[..at]) and shares_no_string(grip)
    }

    invariant every whole: Grip {
      if plays(strings, whole, voices) and all_go_together(strings.style, reach, whole) {
        grips.has(whole[..at])
      }
    }

    grips = lengthened(strings.style, reach, grips, voice, stops_for(strings, voice.pitch))
  }

  grips
}

spec fn can_join(style: Style, reach: Size?, grip: [Touch], stop: Stop) -> Bool {
  every touch in grip { go_together(style, reach, touch.stop, stop) }
}

// Adds a note to each grip, at each of its stops that goes with the rest.
fn lengthened(
  style: Style,
  reach: Size?,
  grips: [Grip],
  voice: Voice,
  stops: [Stop],
) -> List<Grip> {
  claim every done in result {
    any grip in grips {
      any stop in stops {
        can_join(style, reach, grip, stop) and done == grip + [Touch { voice, stop }]
      }
    }
  }

  claim every grip in grips {
    every stop in stops {
      if can_join(style, reach, grip, stop) { result.has(grip + [Touch { voice, stop }]) }
    }
  }

  var longer = List<Grip>()
  for grip in grips {
    for stop in stops {
      if grip.all(touch => go_together(style, reach, touch.stop, stop)) {
        longer.push(grip + [Touch { voice, stop }])
      }
    }
  }

  longer
}

// Like `grips_for`, but each note takes one of the touches that are listed for it. It's for a neck.
pub fn grips_among(strings: Strings, held: [List<Touch>], struck: [List<Touch>]) -> List<Grip> {
  var grips: List<Grip> = [[]]
  for at in 0..held.size + struck.size {
    touches = held.get(at) else struck[at - held.size]
    grips = touches.flat_map(touch => {
      lengthened(strings.style, strings.span?.most, grips, touch.voice, [touch.stop])
    })
  }

  grips.retain(grip => suits_bow(strings, grip))
  grips
}

pub fn grade_of(strings: Strings, grip: [Touch]) -> Grade {
  strings.span?.grade(stretch_of(strings, grip)) else :comfortable
}

// Returns how far a hand has to stretch, in the units of a Span.
fn stretch_of(strings: Strings, grip: [Touch]) -> Int {
  claim every limit: Size { (result <= limit) == is_within(strings, grip, limit) }

  // An open string takes no finger to hold.
  stopped = grip.filter(touch => touch.stop.fret > 0)
  if strings.style != :zither { return width(stopped.map(touch => touch.stop.fret)) }

  struck = grip.filter(touch => not touch.voice.is_held).map(touch => touch.stop.string)
  if stopped.is_empty() { return width_in_two_hands(struck) }
  max(width(struck), width(stopped.map(touch => touch.stop.string)))
}

spec fn hands_cover(left: Int, right: Int, limit: Int, positions: [Size]) -> Bool {
  every at in positions { covers(left, limit, at) or covers(right, limit, at) }
}

// One hand reaches up from the lowest position and the other down from the highest, and each
// position goes to the nearer.
fn width_in_two_hands(positions: [Size]) -> Int {
  claim every limit: Size {
    (result <= limit) == any left: Size {
      any right: Size { hands_cover(left, right, limit, positions) }
    }
  }

  (lowest, highest) = (positions.min() else 0, positions.max() else 0)
  least = positions.map(at => min(at - lowest, highest - at)).max() else 0
  prove every limit: Size {
    if least <= limit {
      hands_cover(lowest, max(highest - limit, 0), limit, positions)
    }
  }

  least
}

fn width(positions: [Size]) -> Int {
  claim every limit: Size {
    (result <= limit) == every high in positions {
      every low in positions { high - low <= limit }
    }
  }

  (positions.max() else 0) - (positions.min() else 0)
}

pub fn suits_bow(strings: Strings, grip: [Touch]) -> Bool {
  claim result == if strings.style == :bowed { skips_no_string(grip) }

  strings.style != :bowed or width(grip.map(touch => touch.stop.string)) < max(grip.size, 1)
}

// Says why a chord has no grip, and which of its notes are enough to cause that.
pub fn why_no_grip(strings: Strings, voices: [Voice]) -> (Problem, List<Size>) {
  if not have_own_strings(strings, voices) {
    clashing = essential(voices, fewer => not have_own_strings(strings, fewer))
    return (:shared_string, clashing.map(voice => voice.sound))
  }

  if strings.span is some(span) and is_too_wide(strings, voices, span.most) {
    spread = essential(voices, fewer => is_too_wide(strings, fewer, span.most))
    needed = stretch_of(strings, narrowest_grips(strings, spread)[0])
    return (:wide_stretch(needed, span.most), spread.map(voice => voice.sound))
  }

  (:strings_apart, voices.map(voice => voice.sound))
}

// If a grip is demanding, says why, and which of its notes the hand is stretched between.
pub fn strain_of(strings: Strings, grip: [Touch]) -> (Problem, List<Size>)? {
  claim (result is none) == is_comfortable(strings, grip)

  span = try strings.span
  needed = stretch_of(strings, grip)
  if span.grade(needed) == :comfortable { return none }
  spread = essential(grip, fewer => stretch_of(strings, fewer) == needed)
  (:wide_stretch(needed, span.comfortable), spread.map(touch => touch.voice.sound))
}

// Says that each note can have its own string. Every string reaches as far up, so it's enough to go
// from the lowest note, and give each the lowest free string that has it.
fn have_own_strings(strings: Strings, voices: [Voice]) -> Bool {
  var taken = List<Size>()
  for voice in voices.sorted_by(each => each.pitch.height()) {
    stop = stops_for(strings, voice.pitch)
        .filter(free => not taken.has(free.string))
        .max_by(free => free.fret)
      else return false
    taken.push(stop.string)
  }

  true
}

// Returns the ways to give each note its own string that take the least stretch, however wide.
pub fn narrowest_grips(strings: Strings, voices: [Voice]) -> List<Grip> {
  grips = on_separate_strings(strings, voices, reach: none)
  least = grips.map(grip => stretch_of(strings, grip)).min()
  grips.filter(grip => stretch_of(strings, grip) == least)
}

fn is_too_wide(strings: Strings, voices: [Voice], limit: Size) -> Bool {
  have_own_strings(strings, voices)
    and on_separate_strings(strings, voices, limit).all(grip => stretch_of(strings, grip) > limit)
}

// Leaves out each note that the problem remains without.
pub fn essential<T: Copy + Owned>(notes: [T], has_problem: fn([T]) -> Bool) -> List<T> {
  var kept = copy notes
  for at in reverse 0..notes.size {
    note = kept.remove(at)
    if not has_problem(kept) { kept.insert(at, note) }
  }

  kept
}
