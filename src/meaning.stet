// What a written part means, in the terms that `groups_of` is proved against. None of it runs.
part of score

// For each written note of a chord, the index of its sound in the group.
pub spec data Pairing { sounds: List<Size> }

// The tempo that's in force after the first `count` items.
pub spec fn tempo_after(items: [Item], count: Int) -> Positive? {
  if count <= 0 or count > items.size { return none }
  if items[count - 1] is :tempo(tempo) { tempo } else { tempo_after(items, count - 1) }
}

pub spec fn beat_length(tempo: Fraction) -> Ratio {
  Ratio { top: 60 * tempo.bottom(), bottom: tempo.top() }
}

// The seconds that the first `count` items take.
pub spec fn seconds_of(items: [Item], count: Int) -> Ratio {
  if count <= 0 or count > items.size { return Ratio { top: 0, bottom: 1 } }
  before = seconds_of(items, count - 1)
  tempo = tempo_after(items, count - 1) else return before
  match items[count - 1] {
    :chord(_, beats) | :rest(beats) => before.plus(beats.ratio().times(beat_length(tempo)))
    else => before
  }
}

pub spec fn items_in(group: Group) -> [Size] { group.chords.map(chord => chord.item) }

// Says that the groups have each written chord, and nothing else, in the order that it's written.
pub spec fn has_every_chord(items: [Item], count: Int, groups: [Group]) -> Bool {
  groups.flat_map(group => items_in(group))
    == range_list(0, count).filter(at => items.get(at) is some(:chord(_, _)))
}

// Says that the group sounds as its chords are written. `tied_on` are the sounds that go on after
// its last chord, and a finished group has none.
pub spec fn is_as_written(items: [Item], group: Group, tied_on: [Size]) -> Bool {
  (every at in 1..group.chords.size {
    (before, chord) = (group.chords[at - 1], group.chords[at])
    chord_is_as_written(items, group.sounds, before, chord.sounds[..chord.held_count])
      and is_seamless(items, before.item + 1, chord.item)
  }) and chord_is_as_written(items, group.sounds, group.chords[group.chords.size - 1], tied_on)
}

pub spec fn chord_is_as_written(
  items: [Item],
  sounds: [Sound],
  chord: Chord,
  going_on: [Size],
) -> Bool {
  any pairing: Pairing { pairs_off(pairing, items, sounds, chord, going_on) }
}

// Says that a chord has one sound for each of its written notes, at that note's pitch. Unless it's
// held from before, the sound starts exactly when the note does. If the note is tied, the same
// sound goes on into the next chord, and otherwise it ends exactly when the note does.
pub spec fn pairs_off(
  pairing: Pairing,
  items: [Item],
  sounds: [Sound],
  chord: Chord,
  going_on: [Size],
) -> Bool {
  some(:chord(notes, _)) = items.get(chord.item) else return false
  pairing.sounds.size == notes.size
    and chord.sounds.size == notes.size
    and are_distinct(pairing.sounds)
    and chord.held_count <= notes.size
    and every at, note in notes {
      index = pairing.sounds[at]
      is_held = chord.sounds[..chord.held_count].has(index)
      chord.sounds.has(index)
        and index < sounds.size
        and sounds[index].pitch.height() == note.pitch.height()
        and (is_held or sounds[index].start.has_value(seconds_of(items, chord.item)))
        and going_on.has(index) == note.is_tied
        and (note.is_tied or sounds[index].end.has_value(seconds_of(items, chord.item + 1)))
    }
}

// Says that no note, rest or breath is written among these items.
pub spec fn is_seamless(items: [Item], from: Int, to: Int) -> Bool {
  0 <= from <= to <= items.size
    and every at in from..to { items[at] is :tempo(_) | :bar_line | :bar_number(_) }
}
