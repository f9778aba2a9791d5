// The ways to finger a passage on one instrument, laid out for a search to cross.
//
// Where the hand's travel is limited, a step is one grip for a chord. Steps meet at knots, which
// hold what the next chord inherits from this one's ties. Between groups there's just knot 0.
//
// Anywhere else, no group's fingering bears on another's, so each is settled on its easiest. That
// leaves nothing to choose, and the course has no steps. It's crossed like any other.
import ./fingering { Fingering, departures, stopping_fault, trouble_in }
import ./grips { Grip, Stop, Touch, Voice, grade_of, grips_among, stops_for }
import ./neck { Hand, Neck }
import ./passage { Passage }
import ./pitch { Pitch }
import ./player { Grade, Instrument, Strings }
import ./problem { Fault }
import ./revoice { distances }
import ./score { Group }
import ./shortlist { Choice, Option, Shifting, shortlist }
import ./stretches { HeldStretches }

// What decides between fingerings with as many demanding spots. Less is better.
pub data Lie {
  // A stretch that's held is one spot, but is counted here for each chord that it lasts.
  strained: Int = 0,
  frets: Int = 0,
  // Notes that aren't where they'd be with no limit on travel.
  departures: Int = 0,
}

pub Lie is Ordered

pub fn Lie.plus(self, other: Lie) -> Lie {
  Lie {
    strained: @strained + other.strained,
    frets: @frets + other.frets,
    departures: @departures + other.departures,
  }
}

pub data Step {
  // The knots that it joins.
  from: Size,
  to: Size,
  // The index of its chord's group in the passage.
  group: Size,
  // It passes over a chord that can't be played however the hand gets there, and has no grip.
  is_unplayable: Bool = false,
  grip: Grip = [],
  hand: Hand? = none,
  // The demanding spots that it adds, apart from any move.
  spots: Int = 0,
  lie: Lie = Lie {},
  shifting: Shifting = Shifting {},
}

// Returns where the hand was last placed, once this step is taken.
pub fn Step.leaves(self, hand: Hand?) -> Hand? {
  if @is_unplayable { none } else { @hand else hand }
}

// One chord's steps. `moment` is the last at which a note was struck.
pub data Layer { moment: Size, steps: List<Step> }

pub type Course {
  on_neck: Frozen<Neck>? = none,
  pub readonly layers: List<Layer> = [],
  // The demanding spots of the fingerings that are settled. Every path has these besides its own.
  pub readonly settled_spots: Size = 0,
  // The number of sounds in the part before this passage.
  first_moment: Size = 0,
}

// `easiest` has each group's easiest fingering. Besides its own octave, a note may be played at
// each of the `shifts` from it. If there are any, the course is for a mend, and has only the grips
// that one could want.
pub fn Course.new(
  instrument: Instrument,
  passage: Passage,
  easiest: [Fingering],
  neck: Frozen<Neck>?,
  first_moment: Size,
  shifts: [Int] = [],
) -> Course {
  if neck is none { return Course.settled(trouble_in(easiest).demanding) }

  :strings(strings) = instrument.body else panic("a neck has strings")
  var layers = List<Layer>(), moment = first_moment
  for group_index, group in passage.groups {
    usual = easiest[group_index].stops
    layout = Layout { instrument, strings, group, group_index, usual, shifts, first_moment: moment }
    layout.add_layers(edit layers)
    moment += group.sounds.size
  }

  Course { on_neck: neck, layers, first_moment }
}

pub fn Course.settled(settled_spots: Size) -> Course { Course { settled_spots } }

// The moments of the first chord and the last, in the order that they're crossed.
pub fn Course.start(self) -> Size { @layers.first()?.moment else @first_moment }
pub fn Course.end(self) -> Size { @layers.last()?.moment else @first_moment }

// Returns the neck that this course's hands are on. One that places no hand may have none.
pub fn Course.neck(self) -> read Neck {
  (@on_neck else panic("a hand is only placed on a neck")).value
}

// Returns the course of the same passage, with some of its notes in other octaves.
pub fn Course.rewritten(
  self,
  instrument: Instrument,
  shifted: Passage,
  easiest: [Fingering],
) -> Course {
  Course(instrument, shifted, easiest, @on_neck, @first_moment)
}

// Returns the course of the same passage, with each note in every octave that the instrument has.
pub fn Course.in_any_octave(
  self,
  instrument: Instrument,
  passage: Passage,
  easiest: [Fingering],
) -> Course {
  Course(instrument, passage, easiest, @on_neck, @first_moment, distances)
}

// Joins the courses of passages that are played one after another, on one instrument.
pub fn Course.joined(courses: [Course]) -> Course {
  Course {
    on_neck: courses[0].on_neck,
    layers: courses.flat_map(course => course.layers),
    settled_spots: courses.sum(course => course.settled_spots),
    first_moment: courses[0].first_moment,
  }
}

// Returns the same course, to be crossed from its last chord to its first.
pub fn Course.reversed(self) -> Course {
  var course = copy self
  course.layers.reverse()
  for edit layer in course.layers {
    for edit step in layer.steps { swap(edit step.from, edit step.to) }
  }

  course
}

// A note that's tied on. It has no stop after an unplayable chord, and may then take any string.
type Tie { voice: Voice, stop: Stop? }

// The ties keep up some demanding spots that have been counted already. Those are the `stretches`,
// and in `told`, any fault for the number of stopped strings.
type Knot {
  ties: List<Tie> = [],
  stretches: HeldStretches = HeldStretches(),
  told: List<Fault> = [],
}

// `usual` are the group's stops with no limit on travel, if it has any.
type Layout {
  instrument: read Instrument,
  strings: read Strings,
  group: read Group,
  group_index: Size,
  usual: [Stop],
  shifts: [Int],
  first_moment: Size,
}

fn Layout.add_layers(self, edit layers: List<Layer>) {
  var knots: List<Knot> = [Knot {}], moment = @first_moment
  for index, chord in @group.chords {
    if chord.sounds[chord.held_count..].last() is some(sound) { moment = @first_moment + sound }

    var next = Map<Knot, Size>()
    var steps = @playable_steps(index, moment, knots, edit next)
    if steps.is_empty() { steps = @steps_afresh(index, knots, edit next) }
    layers.push(Layer { moment, steps })
    knots = next.keys()
  }
}

fn number_of(take knot: Knot, edit knots: Map<Knot, Size>) -> Size {
  count = knots.size
  knots.get_or_insert(knot, count)
}

fn Layout.playable_steps(
  self,
  index: Size,
  moment: Size,
  knots: [Knot],
  edit next: Map<Knot, Size>,
) -> List<Step> {
  chord = @group.chords[index]
  if chord.sounds.size > @instrument.most_notes { return [] }

  tied_on = @group.tied_on(index)
  struck = chord.sounds[chord.held_count..].map(sound => @touches_to_strike(sound))
  var steps = List<Step>()
  for from, knot in knots {
    held = knot.ties.map(tie => @touches_for_tie(tie))
    for grip in take @grips_to_try(index, held, struck) {
      stopping = stopping_fault(@strings, grip)
      if stopping?.grade == :unplayable { continue }

      var onward = Knot { ..knot, ties: tied_on.map(sound => tie_in(grip, sound)) }
      var spots = grip.count(touch => @is_demanding(touch.voice))
      if onward.stretches.play(@strings, grip, tied_on) is not none { spots += 1 }
      if stopping is some(fault) and not knot.told.has(fault) {
        onward.told.push(fault)
        spots += 1
      }

      onward.told.retain(fault => fault.sounds.all(sound => tied_on.has(sound)))

      strained =
        [grade_of(@strings, grip) == :demanding, stopping is not none].count(is_so => is_so)
      frets = grip.sum(touch => touch.stop.fret)
      lie = Lie { strained, frets, departures: departures(grip, @usual) }
      (hand, shifting) = (Hand.of(grip, moment), @shifting_of(grip))
      to = number_of(onward, edit next)
      steps.push(Step { from, to, group: @group_index, grip, hand, spots, lie, shifting })
    }
  }

  steps
}

fn Layout.grips_to_try(
  self,
  index: Size,
  held: [List<Touch>],
  struck: [List<Touch>],
) -> List<Grip> {
  if @shifts.is_empty() or struck.is_empty() { return grips_among(@strings, held, struck) }

  // A chord that's only this one, tied on whole, is as easy as this one wherever its notes are.
  sounds = @group.chords[index].sounds
  next = @group.chords[index + 1..].first_where(
    later => later.held_count < sounds.size or later.sounds.size > sounds.size
  )
  shortlist(@strings, List.filled_by(sounds.size, at => {
    touches = held.get(at) else struck[at - held.size]
    options = touches.map(touch => {
      Option { touch, shifting: @shifting_of([touch]), is_demanding: @is_demanding(touch.voice) }
    })

    Choice { options, lasts: next is some(later) and later.sounds.has(sounds[at]) }
  }))
}

// Passes over an unplayable chord, so that later leaps are found too.
fn Layout.steps_afresh(self, index: Size, knots: [Knot], edit next: Map<Knot, Size>) -> List<Step> {
  var steps = List<Step>()
  for from, knot in knots {
    ties = @group.tied_on(index).map(sound => {
      voice = knot.ties.first_where(tie => tie.voice.sound == sound)?.voice else @written(sound)
      Tie { voice: Voice { ..voice, is_held: true }, stop: none }
    })

    to = number_of(Knot { ties }, edit next)
    steps.push(Step { from, to, group: @group_index, is_unplayable: true })
  }

  steps
}

fn tie_in(grip: Grip, sound: Size) -> Tie {
  touch = grip.first_where(held => held.voice.sound == sound)
    else panic("a held note is in the chord before")
  Tie { voice: Voice { ..touch.voice, is_held: true }, stop: touch.stop }
}

fn Layout.written(self, sound: Size) -> Voice { Voice { sound, pitch: @group.sounds[sound].pitch } }

fn Layout.grade_of(self, pitch: Pitch) -> Grade {
  @instrument.range?.grade(pitch) else :comfortable
}

// A note outside the comfortable range counts once, where it's struck.
fn Layout.is_demanding(self, voice: Voice) -> Bool {
  not voice.is_held and @grade_of(voice.pitch) == :demanding
}

fn Layout.touches_for(self, voice: Voice) -> List<Touch> {
  if @grade_of(voice.pitch) == :unplayable { return [] }
  stops_for(@strings, voice.pitch).map(stop => Touch { voice, stop })
}

fn Layout.touches_to_strike(self, sound: Size) -> List<Touch> {
  voice = @written(sound)
  var touches = @touches_for(voice)
  for octaves in @shifts {
    touches.append(@touches_for(Voice {
      ..voice,
      pitch: voice.pitch.shifted(octaves) else continue,
    }))
  }

  touches
}

fn Layout.shifting_of(self, grip: [Touch]) -> Shifting {
  var shifting = Shifting {}
  for touch in grip {
    octaves = touch.voice.pitch.octave - @written(touch.voice.sound).pitch.octave
    if octaves == 0 or touch.voice.is_held { continue }
    shifting.notes += 1
    shifting.octaves += octaves.abs()
    if octaves > 0 { shifting.raised += 1 }
  }

  shifting
}

fn Layout.touches_for_tie(self, tie: Tie) -> List<Touch> {
  if tie.stop is some(stop) { [Touch { voice: tie.voice, stop }] } else { @touches_for(tie.voice) }
}
