// Follows a stretch through tied chords on a neck, so that it counts once for as long as it's held.
//
// A stretch is known by its frets. The notes that are named for it won't do, since two notes can
// share a fret, and the order of the chord then decides between them.
import ./grips { Touch, Voice, narrowest_grips }
import ./player { Strings }

// The lowest and highest frets of a grip.
pub data Stretch { low: Size, high: Size }

// Returns none on a zither, whose hands reach across strings and not frets.
pub fn Stretch.of(strings: Strings, grip: [Touch]) -> Stretch? {
  if strings.style == :zither { return none }
  frets = grip.map(touch => touch.stop.fret).filter(fret => fret > 0)
  Stretch { low: try frets.min(), high: try frets.max() }
}

// `tied` are the notes that are tied over from one chord to the next.
pub fn Stretch.is_held_by(self, tied: [Touch]) -> Bool {
  tied.any(touch => touch.stop.fret == @low) and tied.any(touch => touch.stop.fret == @high)
}

// Chords that are too wide to play have no fingering, so they're judged by their narrowest grips.
pub fn share_a_stretch(strings: Strings, chord: [Voice], next: [Voice]) -> Bool {
  if strings.style == :zither { return false }

  onward = narrowest_grips(strings, next)
  narrowest_grips(strings, chord).any(grip => {
    stretch = Stretch.of(strings, grip) else return false
    onward.any(later => {
      Stretch.of(strings, later) == stretch
        and stretch.is_held_by(later.filter(touch => stays_from(grip, touch)))
    })
  })
}

fn stays_from(grip: [Touch], touch: Touch) -> Bool {
  grip.any(earlier => earlier.voice.sound == touch.voice.sound and earlier.stop == touch.stop)
}
