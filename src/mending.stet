// Mends a passage's leaps by shifting notes to other octaves.
//
// Shifting one note changes the moves on both sides of it, and may free its neighbors to take other
// strings. So this searches a course that has every note in every octave.
//
// Seven strings give thousands of such grips for one chord. But a grip is no use if another leaves
// the ties in the same places, lies within its frets and shifts no more notes. That's often plain
// from a few of its notes, so the course has only a shortlist, and most grips are never built.
import ./course { Course, HeldNotes, is_demanding, strings_of, touches_for, written }
import ./fit { Fit }
import ./grips { Grip, Touch, Voice, grips_among, suits_bow }
import ./passage { Passage }
import ./plan { Opening }
import ./player { Instrument, Strings }
import ./revoice { NoteShift, distances }
import ./score { Group }
import ./ways { Reach, Way, cross }

// For each of a passage's groups, the notes that go to other octaves.
pub type Mend = List<List<NoteShift>>

// Mends are compared by these fields, in order.
type Upset {
  impossible: Int = 0,
  // The demanding spots come first if they're what is being mended, and otherwise this stays 0.
  discomfort: Int = 0,
  // How many notes are shifted.
  notes: Int = 0,
  spots: Int = 0,
  // By how many octaves in all, and how many of the notes go up.
  octaves: Int = 0,
  raised: Int = 0,
}

Upset is Ordered

fn Upset.with_spots(self, spots: Int, seeks_comfort: Bool) -> Upset {
  Upset {
    ..self,
    spots: @spots + spots,
    discomfort: if seeks_comfort { @spots + spots } else { 0 },
  }
}

fn Upset.moving(self, reach: Reach, spots: Int, seeks_comfort: Bool) -> Upset {
  upset = Upset { ..self, impossible: @impossible + reach.count(:unplayable) }
  upset.with_spots(spots + reach.count(:demanding), seeks_comfort)
}

fn Upset.with_shift(self, octaves: Int) -> Upset {
  if octaves == 0 { return self }
  raised = @raised + if octaves > 0 { 1 } else { 0 }
  Upset { ..self, notes: @notes + 1, octaves: @octaves + octaves.abs(), raised }
}

// Returns how far a note is shifted from where it's written. That counts once, where it's struck.
fn octaves_of(voice: Voice, group: Group) -> Int {
  if voice.is_held { 0 } else { voice.pitch.octave - group.sounds[voice.sound].pitch.octave }
}

// Returns the best mend for each opening, nearest first. A mend may leave some faults.
pub fn mends_for(
  instrument: Instrument,
  passage: Passage,
  fit: Fit,
  openings: [Opening],
  seeks_comfort: Bool,
) -> List<Mend> {
  course = fit.course.with_grips(instrument, passage, fit.easiest, (group, index, at_knots) => {
    grips_in_any_octave(instrument, group, index, at_knots)
  })

  var mends = openings.map(opening => best_mend(passage, course, opening, seeks_comfort))
  mends.sort_by(mend => mend.sum(in_group => in_group.sum(note => note.octaves.abs())))
  mends.dedup()
  mends
}

fn best_mend(passage: Passage, course: Course, opening: Opening, seeks_comfort: Bool) -> Mend {
  starts = opening.before.map(way => {
    Way { hand: way.hand, cost: Upset {}.with_spots(way.cost, seeks_comfort) }
  })

  crossing = cross(course, starts, (before, step, reach) => {
    var upset = before.moving(reach, step.spots, seeks_comfort)
    group = passage.groups[step.group]
    for touch in step.grip { upset = upset.with_shift(octaves_of(touch.voice, group)) }
    upset
  })

  ends = crossing.ends.flat_map(end => opening.after.map(rest => {
    reach = Reach(course, end.hand, rest.hand)
    Way { ..end, cost: end.cost.moving(reach, rest.cost, seeks_comfort) }
  }))

  best = ends.min_by(end => end.cost) else panic("no step is ruled out")
  var mend: Mend = List.filled(passage.groups.size, [])
  for step in crossing.path_to(best, course) {
    for touch in step.grip {
      octaves = octaves_of(touch.voice, passage.groups[step.group])
      if octaves != 0 {
        mend[step.group].push(NoteShift { sound: touch.voice.sound, octaves })
      }
    }
  }

  mend
}

// Returns the grips that a mend could want for the chord at this index, from each knot.
fn grips_in_any_octave(
  instrument: Instrument,
  group: Group,
  index: Size,
  at_knots: [HeldNotes],
) -> List<List<Grip>> {
  strings = strings_of(instrument)
  struck = group.struck_at(index).map(sound => touches_in_any_octave(instrument, group, sound))
  if struck.is_empty() { return at_knots.map(held => grips_among(strings, held, [])) }

  // A chord that's only this one, tied on whole, is as easy as this one wherever its notes are.
  sounds = group.chords[index].sounds
  next = group.chords[index + 1..].first_where(
    later => later.held_count < sounds.size or later.sounds.size > sounds.size
  )
  at_knots.map(held => shortlist(strings, List.filled_by(sounds.size, at => {
    touches = held.get(at) else struck[at - held.size]
    options = touches.map(touch => Option {
      touch,
      octaves: octaves_of(touch.voice, group),
      is_demanding: is_demanding(instrument, touch.voice),
    })

    NoteOptions { options, lasts: next is some(later) and later.sounds.has(sounds[at]) }
  })))
}

// The written octave comes first, and then the nearest.
fn touches_in_any_octave(instrument: Instrument, group: Group, sound: Size) -> List<Touch> {
  voice = written(group, sound)
  var touches = touches_for(instrument, voice)
  for octaves in distances {
    pitch = voice.pitch.shifted(octaves) else continue
    touches.append(touches_for(instrument, Voice { ..voice, pitch }))
  }

  touches
}

// One way to play a note. It's demanding if it's struck outside the comfortable range.
type Option { touch: Touch, octaves: Int, is_demanding: Bool }

// A note of the chord. It lasts if its place has a bearing on a later chord.
type NoteOptions { options: List<Option>, lasts: Bool }

// Returns the grips in the order of `grips_among`. One is left out only for the sake of an earlier
// one, so the first of several equal mends is always among them.
fn shortlist(strings: Strings, notes: [NoteOptions]) -> List<Grip> {
  // In that order the last note's option changes least often, so the notes are placed from the last
  // to the first. But one that has a single option goes before them all, since it narrows the
  // others and changes no order.
  order = List
    .filled_by(notes.size, at => Size(at))
    .reversed()
    .sorted_by(at => notes[at].options.size > 1)

  var list = Shortlist {
    strings,
    notes,
    order,
    lasting_depth: order.find_last_where(at => notes[at].lasts).map(depth => depth + 1) else 0,
    picks: List.filled(notes.size, 0),
    is_taken: List.filled(strings.tuning.size, false),
  }

  var rivals = Map<List<Size>, List<Outline>>()
  list.place_lasting(0, Outline {}, edit rivals)
  list.grips
}

// All that a mend sees of a grip, apart from its ties. `low` and `high` are its frets, and it
// places the hand if a stopped note is struck. The upset is just that of its shifts.
type Outline {
  low: Int = Int.max_value(),
  high: Int = 0,
  stopped: Int = 0,
  places_hand: Bool = false,
  demanding: Int = 0,
  upset: Upset = Upset {},
}

// Returns none if the hand can't take the note as well.
fn Outline.with_note(self, option: Option, strings: Strings) -> Outline? {
  var outline = self
  fret = option.touch.stop.fret
  if fret > 0 {
    (outline.low, outline.high) = (min(@low, fret), max(@high, fret))
    outline.stopped += 1
    if strings.span?.grade(outline.high - outline.low) == :unplayable { return none }
    if strings.stopping?.grade(outline.stopped) == :unplayable { return none }
    if not option.touch.voice.is_held { outline.places_hand = true }
  }

  if option.is_demanding { outline.demanding += 1 }
  outline.upset = @upset.with_shift(option.octaves)
  outline
}

// Once the other places the hand, this stays true whatever notes are added to it.
fn Outline.is_as_good_as(self, other: Outline, strings: Strings) -> Bool {
  other.low <= @low
    and @high <= other.high
    and @upset <= other.upset
    and @demanding <= other.demanding
    and @places_hand == other.places_hand
    and (strings.stopping is none or @stopped <= other.stopped)
}

// Notes are placed in `order`, and the first `lasting_depth` of them include all that last. `picks`
// has the option that each note has taken, and `is_taken` marks their strings.
type Shortlist {
  strings: read Strings,
  notes: [NoteOptions],
  order: List<Size>,
  lasting_depth: Size,
  picks: List<Size>,
  is_taken: List<Bool>,
  grips: List<Grip> = [],
}

// Takes each option that the note at this depth has left, and goes on from there.
fn Shortlist.each_option(
  edit self,
  depth: Size,
  outline: Outline,
  go_on: fn(edit Shortlist, Outline),
) {
  at = @order[depth]
  for pick, option in @notes[at].options {
    string = option.touch.stop.string
    if @is_taken[string] { continue }
    longer = outline.with_note(option, @strings) else continue

    @picks[at] = pick
    @is_taken[string] = true
    go_on(edit self, longer)
    @is_taken[string] = false
  }
}

// `rivals` has the grips so far, by the picks of the notes that last.
fn Shortlist.place_lasting(
  edit self,
  depth: Size,
  outline: Outline,
  edit rivals: Map<List<Size>, List<Outline>>,
) {
  if depth < @lasting_depth {
    // allow(may-not-terminate): each call places one more of the chord's notes.
    return @each_option(
      depth,
      outline,
      (edit list, longer) => list.place_lasting(depth + 1, longer, edit rivals),
    )
  }

  lasting = @order.filter(at => @notes[at].lasts).map(at => @picks[at])
  @place_rest(depth, outline, edit rivals.get_or_insert(lasting, []))
}

fn Shortlist.place_rest(edit self, depth: Size, outline: Outline, edit rivals: List<Outline>) {
  is_whole = depth == @order.size
  if (is_whole or outline.places_hand)
      and rivals.any(rival => rival.is_as_good_as(outline, @strings)) {
    return
  }

  if not is_whole {
    // allow(may-not-terminate): each call places one more of the chord's notes.
    return @each_option(
      depth,
      outline,
      (edit list, longer) => list.place_rest(depth + 1, longer, edit rivals),
    )
  }

  grip = List.filled_by(@notes.size, at => @notes[at].options[@picks[at]].touch)
  if not suits_bow(@strings, grip) { return }
  rivals.retain(rival => not outline.is_as_good_as(rival, @strings))
  rivals.push(outline)
  @grips.push(grip)
}
