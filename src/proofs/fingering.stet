// Why the search keeps each tied note on one stop, and misses no fingering.
part of fingering

spec fn is_in_reach(instrument: Instrument, pitch: Pitch) -> Bool {
  has_note(instrument, pitch)
    and if instrument.body is :strings(strings) {
      any stop: Stop { grips.gives(strings, stop, pitch) }
    }
}

spec fn tells_of_notes(faults: [Fault], instrument: Instrument, sounds: [Sound]) -> Bool {
  (every fault in faults { fault.grade != :comfortable })
    and are_playable(faults) == (every sound in sounds { is_in_reach(instrument, sound.pitch) })
    and if faults.is_empty() {
      every sound in sounds { is_easy_note(instrument, sound.pitch) }
    }
}

spec fn gains_only_unplayable(before: Set<Fault>, after: Set<Fault>) -> Bool {
  (every fault in before { after.has(fault) })
    and every fault in after { before.has(fault) or fault.grade == :unplayable }
}

proof fn notes_are_in_reach(instrument: Instrument, group: Group) {
  claim every stops: List<Stop> {
    if meets_limits(instrument, group, stops) {
      every sound in group.sounds { is_in_reach(instrument, sound.pitch) }
    }
  }
}

spec fn stop_in(grip: [Touch], sound: Size) -> Stop {
  grip.first_where(touch => touch.voice.sound == sound)?.stop else Stop { string: 0, fret: 0 }
}

spec fn stops_in(grip: [Touch], sounds: [Size]) -> [Stop] {
  sounds.map(sound => stop_in(grip, sound))
}

// Says that the chord's held notes are in the same places in both grips.
spec fn holds_on(before: [Touch], grip: [Touch], chord: Chord) -> Bool {
  held = chord.sounds[..min(chord.held_count, chord.sounds.size)]
  stops_in(before, held) == stops_in(grip, held)
}

spec fn Node.follows(self, layer: [Node], chord: Chord) -> Bool {
  @previous < layer.size and holds_on(layer[@previous].grip, @grip, chord)
}

// Says that no chord on the way to this node stops too many strings.
spec fn Node.is_clear(self) -> Bool { @effort.overstopped == 0 }

spec fn Search.has_a_clear_way(self) -> Bool {
  if @layers.last() is some(layer) {
    any node in layer { node.is_clear() }
  }
}

// Says that each node's effort tells whether there's a fault on the way to it.
spec fn Search.is_counted(self) -> Bool {
  every at, layer in @layers {
    layer.size > 0 and every node in layer {
      (if at > 0 { node.previous < @layers[at - 1].size })
        and node.is_clear()
          == (node.fault is none and if at > 0 { @layers[at - 1][node.previous].is_clear() })
    }
  }
}

// Says that there's a layer for each of the first `count` chords, with a way back from each node.
spec fn Search.has_reached(self, strings: Strings, group: Group, count: Int) -> Bool {
  @layers.size == count
    and count <= group.chords.size
    and @is_counted()
    and every at, layer in @layers {
      every node in layer {
        is_workable(strings, node.grip, voices_of(group, group.chords[at]))
          and (node.fault is none) == stops_few_enough(strings, node.grip)
          and if at > 0 { node.follows(@layers[at - 1], group.chords[at]) }
      }
    }
}

spec fn Search.has_met(self, instrument: Instrument, group: Group, count: Int) -> Bool {
  count <= group.chords.size
    and (every at in 0..count { group.chords[at].sounds.size <= instrument.most_notes })
    and match instrument.body {
      :strings(strings) => @has_reached(strings, group, count)
      :wind(_) => @layers.is_empty()
    }
}

// Says that, after `count` chords, the search has a node where this fingering has got to.
spec fn Search.includes(self, group: Group, count: Int, stops: [Stop]) -> Bool {
  layer = @layers.last() else return count == 0
  0 < count <= group.chords.size and any node in layer {
    node.grip == grip_of(group, group.chords[count - 1], stops) and node.is_clear()
  }
}

spec fn Search.can_reach(self, chord: Chord, grip: [Touch]) -> Bool {
  if @layers.last() is some(layer) {
    any node in layer { holds_on(node.grip, grip, chord) and node.is_clear() }
  }
}

// Says that there's a grip for each chord, and that no held note moves.
spec fn is_path(group: Group, grips: [Grip]) -> Bool {
  grips.size == group.chords.size and every at, chord in group.chords {
    has_voices(grips[at], voices_of(group, chord))
      and if at > 0 { holds_on(grips[at - 1], grips[at], chord) }
  }
}

spec fn has_voices(grip: [Touch], voices: [Voice]) -> Bool {
  grip.size == voices.size and every at, touch in grip { touch.voice == voices[at] }
}

spec fn are_on(grip: [Touch], stops: [Stop]) -> Bool {
  every touch in grip { stops.get(touch.voice.sound) == touch.stop }
}

proof fn held_notes_stay(group: Group, grips: [Grip], index: Size, stops: [Stop]) {
  require is_path(group, grips), index < grips.size
  require if index > 0 { are_on(grips[index - 1], stops) }

  spec chord = group.chords[index]
  claim every at in 0..chord.held_count { stops.get(chord.sounds[at]) == grips[index][at].stop }

  if index == 0 { return }
  (before, grip, held) = (grips[index - 1], grips[index], chord.sounds[..chord.held_count])
  prove every at in 0..chord.held_count { stops.get(held[at]) == grip[at].stop } by {
    has_each_sound(group, index, grip)
    has_each_sound(group, index - 1, before)
    prove group.chords[index - 1].sounds.has(held[at])
    prove stops_in(before, held)[at] == stops_in(grip, held)[at]
  }
}

proof fn has_each_sound(group: Group, index: Size, grip: [Touch]) {
  require index < group.chords.size, has_voices(grip, voices_of(group, group.chords[index]))

  spec sounds = group.chords[index].sounds
  claim grip.size == sounds.size
  claim every at, sound in sounds { grip[at].voice.sound == sound }
  claim every at, sound in sounds { stop_in(grip, sound) == grip[at].stop }
}

proof fn fingering_holds_on(group: Group, index: Size, stops: [Stop]) {
  claim if 0 < index < group.chords.size {
    (earlier, chord) = (group.chords[index - 1], group.chords[index])
    holds_on(grip_of(group, earlier, stops), grip_of(group, chord, stops), chord)
  }

  if index == 0 or index >= group.chords.size { return }
  (earlier, chord) = (group.chords[index - 1], group.chords[index])
  (before, grip) = (grip_of(group, earlier, stops), grip_of(group, chord, stops))
  has_each_sound(group, index - 1, before)
  has_each_sound(group, index, grip)
  held = chord.sounds[..chord.held_count]
  prove every at, sound in held { stop_in(before, sound) == stop_in(grip, sound) } by {
    prove stop_in(grip, sound) == grip[at].stop
  }
}
