// A part as the composer writes it, and the sounds that it makes once its ties are joined.
import ./fraction { Fraction, Positive }
import ./pitch { Pitch }

// A tied note goes on into the note of the same pitch in the next chord.
pub data Note { pitch: Pitch, is_tied: Bool = false }

pub type Notes = List<Note> where it.size > 0

pub type Item =
  | chord(notes: Notes, beats: Positive)  // A single note is a chord of one.
  | rest(beats: Positive)
  | tempo(beats_per_minute: Positive)
  | breath_mark
  | bar_line
  | bar_number(u32)  // Starts a bar with this number, as after a rest of many bars.

// Bars and beats both count from 1.
pub data Place { bar: Int, beat: Fraction }

pub Place is Shown {
  fn text(self) -> Text { "bar {@bar} beat {@beat}" }
}

// One continuous sound: a note and all that it's tied to. Times are seconds from the part's start.
pub data Sound { pitch: Pitch, place: Place, start: Fraction, end: Fraction }

pub Sound is Shown {
  fn text(self) -> Text { "{@pitch} at {@place}" }
}

// All that sounds at one time, as indexes into a group's sounds. The first `held_count` of them are
// held from the chord before.
pub data Chord { place: Place, sounds: List<Size>, held_count: Size }

// A run of chords that ties join together. Most groups are one note. Nothing sounds from one group
// into the next, so a player only ever breathes or changes instruments between groups.
pub data Group {
  sounds: List<Sound>,
  chords: List<Chord>,
  start: Fraction,
  end: Fraction,
  has_breath_mark: Bool = false,
}

// Says that each group has ended by the time that the next one starts.
pub spec fn are_in_order(groups: [Group]) -> Bool {
  every at in 1..groups.size { groups[at - 1].end.at_most(groups[at].start) }
}

pub table Mistake | message: Str {
  no_tempo        | "a tempo has to come before the first note or rest"
  loose_tie       | "a tie has to lead straight to a note of the same pitch"
  breath_in_tie   | "a breath mark can't come inside a tie"
}

// `item` is the index of the item at fault.
pub data InvalidPart { item: Size, mistake: Mistake }

// Works out when each note of a part sounds.
pub fn groups_of(items: [Item]) -> List<Group> {
  var timeline = Timeline {}
  for index, item in items { timeline.add(index, item) }
  timeline.refuse_ties(:loose_tie)
  timeline.groups
}

type Timeline {
  groups: List<Group> = [],
  now: Fraction = Fraction(0),
  place: Place = Place { bar: 1, beat: Fraction(1) },
  seconds_per_beat: Fraction? = none,
  // The sounds in the last group that are tied to a chord that's yet to come.
  tied: List<Size> = [],
  last_chord_item: Size = 0,
}

fn Timeline.add(edit self, index: Size, item: Item) {
  match item {
    :chord(notes, beats) => @add_chord(index, notes, beats)
    :rest(beats) => {
      @refuse_ties(:loose_tie)
      @advance(index, beats)
    }
    :tempo(beats_per_minute) => @seconds_per_beat = Fraction(60).over(beats_per_minute)
    :breath_mark => {
      @refuse_ties(:breath_in_tie)
      if edit @groups.last() is some(group) { group.has_breath_mark = true }
    }
    // A bar line is often written twice, at the end of one line and the start of the next.
    :bar_line => if @place.beat != Fraction(1) { @start_bar(@place.bar + 1) }
    :bar_number(number) => @start_bar(number)
  }
}

fn Timeline.refuse_ties(self, mistake: Mistake) {
  if not @tied.is_empty() { fail InvalidPart { item: @last_chord_item, mistake } }
}

fn Timeline.start_bar(edit self, bar: Int) { @place = Place { bar, beat: Fraction(1) } }

fn Timeline.advance(edit self, index: Size, beats: Fraction) {
  seconds_per_beat = @seconds_per_beat else fail InvalidPart { item: index, mistake: :no_tempo }
  @now = @now.plus(beats.times(seconds_per_beat))
  @place.beat = @place.beat.plus(beats)
}

fn Timeline.add_chord(edit self, index: Size, notes: [Note], beats: Fraction) {
  (start, place) = (@now, @place)
  @advance(index, beats)
  if @tied.is_empty() {
    @groups.push(Group { sounds: [], chords: [], start, end: start })
  }

  edit group = @groups[@groups.size - 1]
  var held = List<Size>(), struck = List<Size>(), tied_on = List<Size>()
  for note in notes {
    var sound: Size = group.sounds.size
    if @tied.find_where(tied => group.sounds[tied].pitch.height() == note.pitch.height())
        is some(at) {
      sound = @tied.remove(at)
      group.sounds[sound].end = @now
      held.push(sound)
    } else {
      group.sounds.push(Sound { pitch: note.pitch, place, start, end: @now })
      struck.push(sound)
    }

    if note.is_tied { tied_on.push(sound) }
  }

  group.chords.push(Chord { place, held_count: held.size, sounds: held + struck })
  group.end = @now
  @refuse_ties(:loose_tie)
  @tied = tied_on
  @last_chord_item = index
}
