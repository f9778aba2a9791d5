// Follows a stretch through tied chords, so that it counts once for as long as it's held.
//
// On a neck, a stretch is known by its lowest and highest frets, and is held while a note on each
// of them is tied over. That lasts through a wider stretch. The notes that are named for it won't
// do, since two notes can share a fret, and the order of the chord then decides between them.
//
// A zither's hands reach across strings and not frets, so there each chord gives its own fault. A
// group lists a fault only once, which makes one finding of a stretch between the same notes.
import ./grips { Touch, Voice, is_comfortable, narrowest_grips, strain_of }
import ./player { Strings }
import ./problem { Fault }

// The lowest and highest frets of a grip's stopped notes.
pub data Stretch { low: Size, high: Size }

pub fn Stretch.of(grip: [Touch]) -> Stretch? {
  frets = grip.map(touch => touch.stop.fret).filter(fret => fret > 0)
  Stretch { low: try frets.min(), high: try frets.max() }
}

fn Stretch.is_held_by(self, grip: [Touch], is_tied: fn(Touch) -> Bool) -> Bool {
  [@low, @high].all(fret => grip.any(touch => touch.stop.fret == fret and is_tied(touch)))
}

// The demanding stretches that have been counted, and that ties still keep up.
pub type HeldStretches { stretches: List<Stretch> }

pub fn HeldStretches.new() -> HeldStretches { HeldStretches { stretches: [] } }

pub spec fn HeldStretches.is_empty(self) -> Bool { @stretches.is_empty() }

// Plays a group's next grip, and then lets go of all but the sounds that are `tied_on` from it.
// Returns a fault if a demanding stretch begins with this grip.
pub fn HeldStretches.play(edit self, strings: Strings, grip: [Touch], tied_on: [Size]) -> Fault? {
  claim match result {
    none => if (old self).is_empty() { @is_empty() and is_comfortable(strings, grip) }
    some(fault) => fault.grade == :demanding
  }

  fault = @take_up(strings, grip)
  @stretches.retain(held => held.is_held_by(grip, touch => tied_on.has(touch.voice.sound)))
  fault
}

fn HeldStretches.take_up(edit self, strings: Strings, grip: [Touch]) -> Fault? {
  (problem, sounds) = try strain_of(strings, grip)
  if strings.style != :zither and Stretch.of(grip) is some(stretch) {
    if @stretches.has(stretch) { return none }
    @stretches.push(stretch)
  }

  Fault { grade: :demanding, problem, sounds: sounds.sorted() }
}

// A chord that's too wide to play. `index` is its place in its group, and `fault` is from the chord
// where its stretch began.
pub type WideChord { index: Size, voices: List<Voice>, pub readonly fault: Fault }
  claim @fault.grade == :unplayable

// `last` is the group's last such chord. If this one holds its stretch, it keeps its fault too.
pub fn WideChord.after(
  last: WideChord?,
  strings: Strings,
  index: Size,
  voices: [Voice],
  fault: Fault,
) -> WideChord {
  proved require fault.grade == :unplayable

  if last is some(before) and before.index + 1 == index and before.is_held_into(strings, voices) {
    return WideChord { index, voices: copy voices, fault: before.fault }
  }

  WideChord { index, voices: copy voices, fault }
}

// These chords have no fingering, so they're judged by their narrowest grips.
fn WideChord.is_held_into(self, strings: Strings, next: [Voice]) -> Bool {
  if strings.style == :zither { return false }

  onward = narrowest_grips(strings, next)
  narrowest_grips(strings, @voices).any(grip => {
    stretch = Stretch.of(grip) else return false
    onward.any(later => {
      Stretch.of(later) == stretch and stretch.is_held_by(later, touch => stays_from(grip, touch))
    })
  })
}

fn stays_from(grip: [Touch], touch: Touch) -> Bool {
  grip.any(earlier => earlier.voice.sound == touch.voice.sound and earlier.stop == touch.stop)
}
