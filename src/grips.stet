// The ways to put one chord on an instrument's strings.
import ./pitch { Pitch }
import ./player { Grade, Strings }
import ./problem { Problem }

// `string` is an index into the tuning, and fret 0 is the open string.
pub data Stop { string: Size, fret: Size }

// A note of a chord. `sound` is its index in its group. A held note was struck in an earlier chord.
pub data Voice { sound: Size, pitch: Pitch, is_held: Bool = false }

pub data Touch { voice: Voice, stop: Stop }

// A string for each note of a chord, in the chord's order.
pub type Grip = List<Touch>

spec fn gives(strings: Strings, stop: Stop, pitch: Pitch) -> Bool {
  stop.string < strings.tuning.size
    and stop.fret <= strings.frets
    and strings.tuning[stop.string].height() + stop.fret == pitch.height()
}

spec fn plays(strings: Strings, grip: [Touch], voices: [Voice]) -> Bool {
  grip.size == voices.size and every i, touch in grip {
    touch.voice == voices[i] and gives(strings, touch.stop, voices[i].pitch)
  }
}

spec fn shares_no_string(grip: [Touch]) -> Bool {
  every i in 0..grip.size {
    every j in 0..i { grip[i].stop.string != grip[j].stop.string }
  }
}

spec fn frets_are_within(grip: [Touch], limit: Int) -> Bool {
  every high in grip {
    every low in grip {
      if low.stop.fret > 0 { high.stop.fret - low.stop.fret <= limit }
    }
  }
}

pub fn stops_for(strings: Strings, pitch: Pitch) -> List<Stop> {
  claim every stop: Stop { result.has(stop) == gives(strings, stop, pitch) }

  var stops = List<Stop>()
  for string, open in strings.tuning {
    fret = pitch.height() - open.height()
    if 0 <= fret <= strings.frets { stops.push(Stop { string, fret }) }
  }

  stops
}

// Returns every grip that the player can manage.
pub fn grips_for(strings: Strings, voices: [Voice]) -> List<Grip> {
  claim every grip in result { plays(strings, grip, voices) and shares_no_string(grip) }
  claim if strings.style != :zither and strings.span is some(span) {
    every grip in result { frets_are_within(grip, span.most) }
  }

  on_separate_strings(strings, voices)
    .filter(grip => grade_of(strings, grip) != :unplayable and suits_bow(strings, grip))
}

// Returns every way to give each note its own string, whether or not a hand can reach it.
fn on_separate_strings(strings: Strings, voices: [Voice]) -> List<Grip> {
  claim every grip in result { plays(strings, grip, voices) and shares_no_string(grip) }

  var grips: List<Grip> = [[]]
  for at, voice in voices {
    // Each pass gives one more voice a string.
    invariant every grip in grips {
      plays(strings, grip, voices[..at]) and shares_no_string(grip)
    }

    stops = stops_for(strings, voice.pitch)
    var longer = List<Grip>()
    for grip in grips {
      invariant every done in longer {
        plays(strings, done, voices[..at + 1]) and shares_no_string(done)
      }

      for stop in stops {
        is_free = grip.all(touch => touch.stop.string != stop.string)
        if is_free { longer.push(grip + [Touch { voice, stop }]) }
      }
    }

    grips = longer
  }

  grips
}

pub fn grade_of(strings: Strings, grip: [Touch]) -> Grade {
  strings.span?.grade(stretch_of(strings, grip)) else :comfortable
}

// Returns how far a hand has to stretch, in the units of a Span.
fn stretch_of(strings: Strings, grip: [Touch]) -> Int {
  claim if strings.style != :zither { frets_are_within(grip, result) }

  // An open string takes no finger to hold.
  stopped = grip.filter(touch => touch.stop.fret > 0)
  if strings.style != :zither { return width(stopped.map(touch => touch.stop.fret)) }

  struck = grip.filter(touch => not touch.voice.is_held).map(touch => touch.stop.string)
  if stopped.is_empty() { return width_in_two_hands(struck) }
  max(width(struck), width(stopped.map(touch => touch.stop.string)))
}

fn width_in_two_hands(positions: [Size]) -> Int {
  sorted = positions.sorted()
  var least = width(sorted)
  for split in 1..sorted.size {
    least = min(least, max(width(sorted[..split]), width(sorted[split..])))
  }

  least
}

fn width(positions: [Size]) -> Int { (positions.max() else 0) - (positions.min() else 0) }

fn suits_bow(strings: Strings, grip: [Touch]) -> Bool {
  strings.style != :bowed or width(grip.map(touch => touch.stop.string)) < grip.size
}

// Says why a chord has no grip, and which of its notes are enough to cause that.
pub fn why_no_grip(strings: Strings, voices: [Voice]) -> (Problem, List<Size>) {
  if least_stretch(strings, voices) is none {
    clashing = essential(voices, fewer => least_stretch(strings, fewer) is none)
    return (:shared_string, clashing.map(voice => voice.sound))
  }

  if strings.span is some(span) and is_too_wide(strings, voices, span.most) {
    spread = essential(voices, fewer => is_too_wide(strings, fewer, span.most))
    needed = least_stretch(strings, spread) else panic("notes that are too wide have a stretch")
    return (:wide_stretch(needed, span.most), spread.map(voice => voice.sound))
  }

  (:strings_apart, voices.map(voice => voice.sound))
}

// If a grip is demanding, says why, and which of its notes the hand is stretched between.
pub fn strain_of(strings: Strings, grip: [Touch]) -> (Problem, List<Size>)? {
  span = try strings.span
  needed = stretch_of(strings, grip)
  if span.grade(needed) == :comfortable { return none }
  spread = essential(grip, fewer => stretch_of(strings, fewer) == needed)
  (:wide_stretch(needed, span.comfortable), spread.map(touch => touch.voice.sound))
}

// Returns none if the notes can't all have their own string.
fn least_stretch(strings: Strings, voices: [Voice]) -> Int? {
  on_separate_strings(strings, voices).map(grip => stretch_of(strings, grip)).min()
}

fn is_too_wide(strings: Strings, voices: [Voice], limit: Size) -> Bool {
  least_stretch(strings, voices) is some(needed) and needed > limit
}

// Leaves out each note that the problem remains without.
fn essential<T: Copy + Owned>(notes: [T], has_problem: fn([T]) -> Bool) -> List<T> {
  var kept = copy notes
  for at in reverse 0..notes.size {
    note = kept.remove(at)
    if not has_problem(kept) { kept.insert(at, note) }
  }

  kept
}
