// The ways to finger a passage on one instrument, laid out for a search to cross.
//
// Where the hand's travel is limited, a step is one grip for a chord. Steps meet at knots, which
// hold what the next chord inherits from this one's ties. Between groups there's just knot 0.
//
// Anywhere else, no group's fingering bears on another's, so each is settled on its easiest. That
// leaves nothing to choose, and the course has no steps. It's crossed like any other.
import ./fingering { Fingering, departures, stopping_fault, trouble_in }
import ./grips { Grip, Stop, Touch, Voice, grade_of, grips_among, stops_for }
import ./neck { Hand, Neck }
import ./passage { Passage }
import ./player { Instrument, Strings }
import ./problem { Fault }
import ./score { Group }
import ./stretches { HeldStretches }

// What decides between fingerings with as many demanding spots. Less is better.
pub data Lie {
  // A stretch that's held is one spot, but is counted here for each chord that it lasts.
  strained: Int = 0,
  frets: Int = 0,
  // Notes that aren't where they'd be with no limit on travel.
  departures: Int = 0,
}

pub Lie is Ordered

pub fn Lie.plus(self, other: Lie) -> Lie {
  Lie {
    strained: @strained + other.strained,
    frets: @frets + other.frets,
    departures: @departures + other.departures,
  }
}

pub data Step {
  // The knots that it joins.
  from: Size,
  to: Size,
  // The index of its chord's group in the passage.
  group: Size,
  // It passes over a chord that can't be played however the hand gets there, and has no grip.
  is_unplayable: Bool = false,
  grip: Grip = [],
  hand: Hand? = none,
  // The demanding spots that it adds, apart from any move.
  spots: Int = 0,
  lie: Lie = Lie {},
}

// Returns where the hand was last placed, once this step is taken.
pub fn Step.leaves(self, hand: Hand?) -> Hand? {
  if @is_unplayable { none } else { @hand else hand }
}

// One chord's steps. `moment` is the last at which a note was struck.
pub data Layer { moment: Size, steps: List<Step> }

pub type Course {
  on_neck: Frozen<Neck>? = none,
  pub readonly layers: List<Layer> = [],
  // The demanding spots of the fingerings that are settled. Every path has these besides its own.
  pub readonly settled_spots: Size = 0,
  // The number of sounds in the part before this passage.
  first_moment: Size = 0,
}

// `easiest` has each group's easiest fingering.
pub fn Course.new(
  instrument: Instrument,
  passage: Passage,
  easiest: [Fingering],
  neck: Frozen<Neck>?,
  first_moment: Size,
) -> Course {
  if neck is none { return Course.settled(trouble_in(easiest).demanding) }

  empty = Course { on_neck: neck, first_moment }
  empty.with_grips(instrument, passage, easiest, (group, index, at_knots) => {
    struck = group.struck_at(index).map(sound => touches_for(instrument, written(group, sound)))
    at_knots.map(held => grips_among(strings_of(instrument), held, struck))
  })
}

// The touches that each of a chord's held notes can have, at one knot.
pub type HeldNotes = List<List<Touch>>

// Lays the passage out anew, on the same neck. `grips_for` takes a group, the index of one of its
// chords and the held notes at each knot before that, and returns the grips to try from each knot.
pub fn Course.with_grips(
  self,
  instrument: Instrument,
  passage: Passage,
  easiest: [Fingering],
  grips_for: fn(Group, Size, [HeldNotes]) -> List<List<Grip>>,
) -> Course {
  var layers = List<Layer>(), first_moment = @first_moment
  for group_index, group in passage.groups {
    builder = LayerBuilder { instrument, group, group_index, usual: easiest[group_index].stops }
    builder.add_layers(
      edit layers,
      first_moment,
      (index, at_knots) => grips_for(group, index, at_knots),
    )
    first_moment += group.sounds.size
  }

  Course { on_neck: @on_neck, layers, first_moment: @first_moment }
}

pub fn Course.settled(settled_spots: Size) -> Course { Course { settled_spots } }

// The moments of the first chord and the last, in the order that they're crossed.
pub fn Course.start(self) -> Size { @layers.first()?.moment else @first_moment }
pub fn Course.end(self) -> Size { @layers.last()?.moment else @first_moment }

// Returns the neck that this course's hands are on. One that places no hand may have none.
pub fn Course.neck(self) -> read Neck {
  (@on_neck else panic("a hand is only placed on a neck")).value
}

// Returns the course of the same passage, with some of its notes in other octaves.
pub fn Course.rewritten(
  self,
  instrument: Instrument,
  shifted: Passage,
  easiest: [Fingering],
) -> Course {
  Course(instrument, shifted, easiest, @on_neck, @first_moment)
}

// Joins the courses of passages that are played one after another, on one instrument.
pub fn Course.joined(courses: [Course]) -> Course {
  Course {
    on_neck: courses[0].on_neck,
    layers: courses.flat_map(course => course.layers),
    settled_spots: courses.sum(course => course.settled_spots),
    first_moment: courses[0].first_moment,
  }
}

// Returns the same course, to be crossed from its last chord to its first.
pub fn Course.reversed(self) -> Course {
  var course = copy self
  course.layers.reverse()
  for edit layer in course.layers {
    for edit step in layer.steps { swap(edit step.from, edit step.to) }
  }

  course
}

// A note that's tied on. It has no stop after an unplayable chord, and may then take any string.
type Tie { voice: Voice, stop: Stop? }

// The ties keep up some demanding spots that have been counted already. Those are the `stretches`,
// and in `told`, any fault for the number of stopped strings.
type Knot {
  ties: List<Tie> = [],
  stretches: HeldStretches = HeldStretches(),
  told: List<Fault> = [],
}

// Lays out one group. `usual` are its stops with no limit on travel, if it has any.
type LayerBuilder {
  instrument: read Instrument,
  group: read Group,
  group_index: Size,
  usual: [Stop],
}

fn LayerBuilder.add_layers(
  self,
  edit layers: List<Layer>,
  first_moment: Size,
  grips_for: fn(Size, [HeldNotes]) -> List<List<Grip>>,
) {
  var knots: List<Knot> = [Knot {}], moment = first_moment
  for index, chord in @group.chords {
    if @group.struck_at(index).last() is some(sound) { moment = first_moment + sound }

    var steps = List<Step>(), next = Map<Knot, Size>()
    if chord.sounds.size <= @instrument.most_notes {
      grips = grips_for(index, knots.map(knot => knot.ties.map(tie => @touches_for_tie(tie))))
      steps = @playable_steps(index, moment, knots, grips, edit next)
    }

    if steps.is_empty() { steps = @steps_afresh(index, knots, edit next) }
    layers.push(Layer { moment, steps })
    knots = next.keys()
  }
}

fn number_of(take knot: Knot, edit knots: Map<Knot, Size>) -> Size {
  count = knots.size
  knots.get_or_insert(knot, count)
}

// `grips` has those to try from each knot.
fn LayerBuilder.playable_steps(
  self,
  index: Size,
  moment: Size,
  knots: [Knot],
  take grips: List<List<Grip>>,
  edit next: Map<Knot, Size>,
) -> List<Step> {
  (strings, tied_on) = (strings_of(@instrument), @group.tied_on(index))
  var steps = List<Step>()
  for from, from_knot in take grips {
    knot = knots[from]
    for grip in take from_knot {
      stopping = stopping_fault(strings, grip)
      if stopping?.grade == :unplayable { continue }

      var onward = Knot { ..knot, ties: tied_on.map(sound => tie_in(grip, sound)) }
      var spots = grip.count(touch => is_demanding(@instrument, touch.voice))
      if onward.stretches.play(strings, grip, tied_on) is not none { spots += 1 }
      if stopping is some(fault) and not knot.told.has(fault) {
        onward.told.push(fault)
        spots += 1
      }

      onward.told.retain(fault => fault.sounds.all(sound => tied_on.has(sound)))

      strained = [grade_of(strings, grip) == :demanding, stopping is not none].count(is_so => is_so)
      frets = grip.sum(touch => touch.stop.fret)
      lie = Lie { strained, frets, departures: departures(grip, @usual) }
      (to, hand) = (number_of(onward, edit next), Hand.of(grip, moment))
      steps.push(Step { from, to, group: @group_index, grip, hand, spots, lie })
    }
  }

  steps
}

// Passes over an unplayable chord, so that later leaps are found too.
fn LayerBuilder.steps_afresh(
  self,
  index: Size,
  knots: [Knot],
  edit next: Map<Knot, Size>,
) -> List<Step> {
  var steps = List<Step>()
  for from, knot in knots {
    ties = @group.tied_on(index).map(sound => {
      voice =
        knot.ties.first_where(tie => tie.voice.sound == sound)?.voice else written(@group, sound)
      Tie { voice: Voice { ..voice, is_held: true }, stop: none }
    })

    to = number_of(Knot { ties }, edit next)
    steps.push(Step { from, to, group: @group_index, is_unplayable: true })
  }

  steps
}

fn tie_in(grip: Grip, sound: Size) -> Tie {
  touch = grip.first_where(held => held.voice.sound == sound)
    else panic("a held note is in the chord before")
  Tie { voice: Voice { ..touch.voice, is_held: true }, stop: touch.stop }
}

fn LayerBuilder.touches_for_tie(self, tie: Tie) -> List<Touch> {
  stop = tie.stop else return touches_for(@instrument, tie.voice)
  [Touch { voice: tie.voice, stop }]
}

pub fn written(group: Group, sound: Size) -> Voice {
  Voice { sound, pitch: group.sounds[sound].pitch }
}

pub fn strings_of(instrument: Instrument) -> read Strings {
  :strings(strings) = instrument.body else panic("a neck has strings")
  strings
}

// Returns each place for a note, or none at all if it's out of the player's range.
pub fn touches_for(instrument: Instrument, voice: Voice) -> List<Touch> {
  if instrument.range?.grade(voice.pitch) == :unplayable { return [] }
  stops_for(strings_of(instrument), voice.pitch).map(stop => Touch { voice, stop })
}

// A note outside the comfortable range counts once, where it's struck.
pub fn is_demanding(instrument: Instrument, voice: Voice) -> Bool {
  not voice.is_held and instrument.range?.grade(voice.pitch) == :demanding
}
