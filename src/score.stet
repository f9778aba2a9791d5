// A part as the composer writes it, and the sounds that it makes once its ties are joined.
part meaning, ties, proofs/score

import ./fraction { Fraction, Positive, Ratio }
import ./pitch { Pitch }

// A tied note goes on into the note of the same pitch in the next chord.
pub data Note { pitch: Pitch, is_tied: Bool = false }

pub type Notes = List<Note> where it.size > 0

pub type Item =
  | chord(notes: Notes, beats: Positive)  // A single note is a chord of one.
  | rest(beats: Positive)
  | tempo(beats_per_minute: Positive)
  | breath_mark
  | bar_line
  | bar_number(u32)  // Starts a bar with this number, as after a rest of many bars.

// Bars and beats both count from 1.
pub data Place { bar: Int, beat: Fraction }

pub Place is Shown {
  fn text(self) -> Text { "bar {@bar} beat {@beat}" }
}

// One continuous sound: a note and all that it's tied to. Times are seconds from the part's start.
pub type Sound {
  pub pitch: Pitch,
  pub readonly place: Place,
  pub readonly start: Fraction,
  pub readonly end: Fraction,
}
  claim @start.less_than(@end)

pub Sound is Shown {
  fn text(self) -> Text { "{@pitch} at {@place}" }
}

// All that sounds at one time, as indexes into a group's sounds. The first `held_count` of them are
// held from the chord before. `item` is the index of the item that it's written as.
pub data Chord { item: Size, place: Place, sounds: List<Size>, held_count: Size }

// A run of chords that ties join together. Most groups are one note. Nothing sounds from one group
// into the next, so a player only ever breathes or changes instruments between groups.
pub type Group {
  pub readonly sounds: List<Sound>,
  pub readonly chords: List<Chord>,
  pub readonly start: Fraction,
  pub readonly end: Fraction,
  pub readonly has_breath_mark: Bool = false,
}
  claim are_chained(@chords, @sounds.size)
  claim lasts(@sounds, @chords, @start, @end)
  claim overlaps_are_chords(@sounds, @chords)

// How many sounds are struck in these chords.
pub spec fn struck_in(chords: [Chord]) -> Int {
  chords.sum(chord => chord.sounds.size - chord.held_count)
}

// Says that each chord after the first holds some sounds of the one before, and that the others are
// numbered in the order that they're struck.
pub spec fn are_chained(chords: [Chord], sound_count: Int) -> Bool {
  chords.size > 0 and struck_in(chords) == sound_count and every at, chord in chords {
    follows(chords[..at], chord) and every sound in chord.sounds { sound < sound_count }
  }
}

pub spec fn follows(earlier: [Chord], chord: Chord) -> Bool {
  first_new = struck_in(earlier)
  chord.sounds.size > 0
    and chord.held_count <= chord.sounds.size
    and (chord.held_count > 0) == (earlier.size > 0)
    and are_distinct(chord.sounds)
    and every at, sound in chord.sounds {
      if at < chord.held_count {
        sound < first_new and earlier[earlier.size - 1].sounds.has(sound)
      } else {
        sound == first_new + at - chord.held_count
      }
    }
}

pub spec fn are_distinct(sounds: [Size]) -> Bool {
  every i in 0..sounds.size {
    every j in 0..i { sounds[i] != sounds[j] }
  }
}

// Says that the sounds start in order from `start`, and that the last chord's go on to `end`.
pub spec fn lasts(sounds: [Sound], chords: [Chord], start: Fraction, end: Fraction) -> Bool {
  sounds.size > 0 and chords.size > 0 and sounds[0].start == start and every at, sound in sounds {
    sound.end.at_most(end)
      and (if chords[chords.size - 1].sounds.has(at) { sound.end == end })
      and every earlier in 0..at { sounds[earlier].start.at_most(sound.start) }
  }
}

// Says that two sounds are heard at once only if some chord has them both. So a rule that holds for
// each chord holds at every moment.
pub spec fn overlaps_are_chords(sounds: [Sound], chords: [Chord]) -> Bool {
  every later in 0..sounds.size {
    every earlier in 0..later {
      sounds[earlier].end.at_most(sounds[later].start)
        or any chord in chords { chord.sounds.has(earlier) and chord.sounds.has(later) }
    }
  }
}

pub fn Group.set_pitch(edit self, sound: Size, pitch: Pitch) { @sounds[sound].pitch = pitch }

// Returns the sounds that start with the chord at this index.
internal fn Group.struck_at(self, index: Size) -> [Size] {
  @chords[index].sounds[@chords[index].held_count..]
}

// Returns the sounds that are tied from the chord at this index into the next.
internal fn Group.tied_on(self, index: Size) -> [Size] {
  next = @chords.get(index + 1) else return []
  next.sounds[..next.held_count]
}

// Says that each group has ended by the time that the next one starts.
pub spec fn are_in_order(groups: [Group]) -> Bool {
  every at in 1..groups.size { groups[at - 1].end.at_most(groups[at].start) }
}

// Nothing sounds from one group into a later one, so strings can only clash within a group.
pub proof fn groups_never_overlap(groups: [Group], earlier: Size, later: Size) {
  require are_in_order(groups), earlier < later < groups.size
  claim every first in groups[earlier].sounds {
    every second in groups[later].sounds { first.end.at_most(second.start) }
  }

  if earlier + 1 < later { groups_never_overlap(groups, earlier, later - 1) }
  prove groups[later - 1].sounds[0].start.at_most(groups[later - 1].end)
}

pub table Mistake | message: Str {
  no_tempo        | "a tempo has to come before the first note or rest"
  loose_tie       | "a tie has to lead straight to a note of the same pitch"
  breath_in_tie   | "a breath mark can't come inside a tie"
}

// `item` is the index of the item at fault.
pub data InvalidPart { item: Size, mistake: Mistake }

// Works out when each note of a part sounds.
pub fn groups_of(items: [Item]) -> List<Group> {
  claim if succeeds { are_in_order(result) }
  claim if succeeds { has_every_chord(items, items.size, result) }
  claim if succeeds {
    every group in result { is_as_written(items, group, []) }
  }

  var timeline = Timeline {}
  for index in 0..items.size {
    // The claims above hold of the items so far, apart from ties that are still open.
    invariant timeline.has_read(items, index)

    timeline.add(items, index)
  }

  timeline.refuse_ties(:loose_tie)
  timeline.groups
}

type Timeline {
  groups: List<Group> = [],
  now: Fraction = Fraction(0),
  place: Place = Place { bar: 1, beat: Fraction(1) },
  seconds_per_beat: Positive? = none,
  // The sounds in the last group that are tied to a chord that's yet to come.
  tied: List<Size> = [],
  last_chord_item: Size = 0,
}

fn Timeline.add(edit self, items: [Item], index: Size) {
  proved require index < items.size and @has_read(items, index)
  claim if succeeds { @has_read(items, index + 1) }

  match items[index] {
    :chord(notes, beats) => @add_chord(items, index, notes, beats)
    :rest(beats) => {
      @refuse_ties(:loose_tie)
      @advance(items, index, beats)
    }
    :tempo(beats_per_minute) => @seconds_per_beat = seconds_per_beat_at(beats_per_minute)
    :breath_mark => {
      @refuse_ties(:breath_in_tie)
      if edit @groups.last() is some(group) { group.has_breath_mark = true }
    }
    // A bar line is often written twice, at the end of one line and the start of the next.
    :bar_line => if @place.beat != Fraction(1) { @start_bar(@place.bar + 1) }
    :bar_number(number) => @start_bar(number)
  }
}

fn seconds_per_beat_at(tempo: Positive) -> Positive {
  claim result.has_value(beat_length(tempo))

  minute = Fraction(60)
  seconds = minute.over(tempo)
  proof fraction.quotients_agree(minute, tempo, seconds, 60)
  seconds
}

fn Timeline.refuse_ties(self, mistake: Mistake) {
  if not @tied.is_empty() { fail InvalidPart { item: @last_chord_item, mistake } }
}

fn Timeline.start_bar(edit self, bar: Int) { @place = Place { bar, beat: Fraction(1) } }

fn Timeline.advance(edit self, items: [Item], index: Size, beats: Positive) {
  proved require keeps_time(@now, @seconds_per_beat, items, index)
  proved require items.get(index) is some(:chord(_, written) | :rest(written)) and written == beats
  claim if succeeds { keeps_time(@now, @seconds_per_beat, items, index + 1) }
  claim if succeeds { (old @now).less_than(@now) }

  seconds_per_beat = @seconds_per_beat else fail InvalidPart { item: index, mistake: :no_tempo }
  seconds = beats.times(seconds_per_beat)
  later = @now.plus(seconds)
  spec beat = beat_length(tempo_after(items, index) else Fraction(1))
  proof fraction.products_agree(beats, seconds_per_beat, seconds, beats.ratio(), beat)
  proof fraction.sums_agree(
    @now,
    seconds,
    later,
    seconds_of(items, index),
    beats.ratio().times(beat),
  )
  @now = later
  @place.beat = @place.beat.plus(beats)
}

fn Timeline.add_chord(edit self, items: [Item], index: Size, notes: Notes, beats: Positive) {
  proved require items.get(index) == some(:chord(notes, beats)) and @has_read(items, index)
  claim if succeeds { @has_read(items, index + 1) }

  (start, place) = (@now, @place)
  @advance(items, index, beats)
  if @tied.is_empty() {
    joining = Joining([], [], index, notes) else panic("with no ties, none is loose")
    group = Group(joining, place, start, @now)
    proof starts_as_written(items, notes, joining, group)
    @groups.push(group)
    @tied = joining.tied_on
  } else {
    spec earlier = @groups
    edit group = @groups[@groups.size - 1]
    joining = Joining(group.sounds, @tied, index, notes)
      else fail InvalidPart { item: @last_chord_item, mistake: :loose_tie }
    spec before = group
    group.carry_on(joining, place, @now)
    proof goes_on_as_written(items, notes, @tied, joining, before, group)
    proof gains_chord(items, index, earlier, @groups)
    @tied = joining.tied_on
  }

  @last_chord_item = index
}
