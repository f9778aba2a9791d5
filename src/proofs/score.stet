// Why a timeline stays true to the items that it has read.
part of score

// Says that the timeline is right for the first `count` items.
spec fn Timeline.has_read(self, items: [Item], count: Int) -> Bool {
  keeps_time(@now, @seconds_per_beat, items, count)
    and has_every_chord(items, count, @groups)
    and are_in_order(@groups)
    and (every at in 0..@groups.size - 1 { is_as_written(items, @groups[at], []) })
    and match @groups.last() {
      none => @tied.is_empty()
      some(last) => last.end.at_most(@now)
        and is_as_written(items, last, @tied)
        and (@tied.is_empty() or (last.end == @now and last.awaits(items, count, @tied)))
    }
}

spec fn keeps_time(now: Fraction, seconds_per_beat: Fraction?, items: [Item], count: Int) -> Bool {
  now.has_value(seconds_of(items, count)) and match tempo_after(items, count) {
    none => seconds_per_beat is none
    some(tempo) => seconds_per_beat is some(seconds) and seconds.has_value(beat_length(tempo))
  }
}

// Says that these sounds can be tied into a chord that's written at `index`.
spec fn Group.awaits(self, items: [Item], index: Int, tied: [Size]) -> Bool {
  @can_hold(tied) and is_seamless(items, @chords[@chords.size - 1].item + 1, index)
}

spec fn Group.can_hold(self, held: [Size]) -> Bool {
  are_distinct(held) and every sound in held { @chords[@chords.size - 1].sounds.has(sound) }
}

spec fn is_timed(items: [Item], item: Int, notes: [Note], start: Fraction, end: Fraction) -> Bool {
  items.get(item) is some(:chord(written, _))
    and written == notes
    and start.has_value(seconds_of(items, item))
    and end.has_value(seconds_of(items, item + 1))
}

proof fn starts_as_written(items: [Item], notes: [Note], joining: Joining, group: Group) {
  require is_timed(items, joining.item, notes, group.start, group.end)
  require joining.accounts_for([], notes), group.chords.size == 1
  require joining.leads_to([], group.sounds, group.chords[0], group.start, group.end)
  claim is_as_written(items, group, joining.tied_on)

  prove pairs_off(joining.pairing, items, group.sounds, group.chords[0], joining.tied_on)
}

proof fn goes_on_as_written(
  items: [Item],
  notes: [Note],
  tied: [Size],
  joining: Joining,
  before: Group,
  group: Group,
) {
  require is_timed(items, joining.item, notes, before.end, group.end)
  require joining.accounts_for(before.sounds, notes), joining.holds(tied)
  require is_as_written(items, before, tied), before.awaits(items, joining.item, tied)
  require group.is_carried_on(before, joining)
  claim is_as_written(items, group, joining.tied_on)

  count = before.chords.size
  prove pairs_off(joining.pairing, items, group.sounds, group.chords[count], joining.tied_on)
  prove group.chords[count].sounds[..group.chords[count].held_count] == joining.held
  prove every pairing: Pairing {
    if pairs_off(pairing, items, before.sounds, before.chords[count - 1], tied) {
      pairs_off(pairing, items, group.sounds, before.chords[count - 1], joining.held)
    }
  }

  prove every at in 1..count {
    (chord, next) = (before.chords[at - 1], before.chords[at])
    every pairing: Pairing {
      if pairs_off(pairing, items, before.sounds, chord, next.sounds[..next.held_count]) {
        pairs_off(pairing, items, group.sounds, chord, next.sounds[..next.held_count])
      }
    }
  } by {
    (chord, next) = (before.chords[at - 1], before.chords[at])
    prove every sound in chord.sounds {
      if joining.held.has(sound) { next.sounds[..next.held_count].has(sound) }
    } by {
      is_held_throughout(before, sound, at - 1, count - 1)
    }
  }
}

// A sound that's in two chords is held through all those between.
proof fn is_held_throughout(group: Group, sound: Size, first: Int, last: Int) {
  require 0 <= first < last < group.chords.size
  require group.chords[first].sounds.has(sound), group.chords[last].sounds.has(sound)
  claim group.chords[first + 1].sounds[..group.chords[first + 1].held_count].has(sound)
  decreases last

  if first + 1 < last { is_held_throughout(group, sound, first, last - 1) }
}

proof fn gains_chord(items: [Item], item: Size, before: [Group], after: [Group]) {
  require has_every_chord(items, item, before), items.get(item) is some(:chord(_, _))
  require before.size > 0, after.size == before.size

  spec last = before.size - 1

  require identical(after[..last], before[..last])

  spec chord = after[last].chords[after[last].chords.size - 1]

  require identical(after[last].chords, before[last].chords + [chord]), chord.item == item

  claim has_every_chord(items, item + 1, after)

  prove identical(before, before[..last] + [before[last]])
  prove identical(after, before[..last] + [after[last]])
  prove items_in(after[last]) == items_in(before[last]) + [item]
}

pub proof fn is_in_a_chord(group: Group, count: Size, sound: Size) {
  require count <= group.chords.size, sound < struck_in(group.chords[..count])
  claim any chord in group.chords { chord.sounds.has(sound) }

  if count == 0 { return }
  (first_new, chord) = (struck_in(group.chords[..count - 1]), group.chords[count - 1])
  if sound < first_new {
    is_in_a_chord(group, count - 1, sound)
  } else {
    prove chord.sounds[chord.held_count + sound - first_new] == sound
  }
}
