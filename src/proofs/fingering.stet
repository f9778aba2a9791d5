// Why the search keeps each tied note on one stop.
part of fingering

spec fn stop_in(grip: [Touch], sound: Size) -> Stop {
  grip.first_where(touch => touch.voice.sound == sound)?.stop else Stop { string: 0, fret: 0 }
}

spec fn stops_in(grip: [Touch], sounds: [Size]) -> [Stop] {
  sounds.map(sound => stop_in(grip, sound))
}

// Says that the chord's held notes are in the same places in both grips.
spec fn holds_on(before: [Touch], grip: [Touch], chord: Chord) -> Bool {
  held = chord.sounds[..min(chord.held_count, chord.sounds.size)]
  stops_in(before, held) == stops_in(grip, held)
}

spec fn Step.follows(self, layer: [Step], chord: Chord) -> Bool {
  @previous < layer.size and holds_on(layer[@previous].grip, @grip, chord)
}

// Says that there's a layer for each of the first `count` chords, with a way back from each step.
spec fn Search.has_reached(self, strings: Strings, group: Group, count: Int) -> Bool {
  @layers.size == count and count <= group.chords.size and every at, layer in @layers {
    every step in layer {
      is_workable(strings, step.grip, voices_of(group, group.chords[at]))
        and if at > 0 { step.follows(@layers[at - 1], group.chords[at]) }
    }
  }
}

// Says that there's a grip for each chord, and that no held note moves.
spec fn is_path(group: Group, grips: [Grip]) -> Bool {
  grips.size == group.chords.size and every at, chord in group.chords {
    has_voices(grips[at], voices_of(group, chord))
      and if at > 0 { holds_on(grips[at - 1], grips[at], chord) }
  }
}

spec fn has_voices(grip: [Touch], voices: [Voice]) -> Bool {
  grip.size == voices.size and every at, touch in grip { touch.voice == voices[at] }
}

spec fn are_on(grip: [Touch], stops: [Stop]) -> Bool {
  every touch in grip { stops.get(touch.voice.sound) == touch.stop }
}

proof fn held_notes_stay(group: Group, grips: [Grip], index: Size, stops: [Stop]) {
  require is_path(group, grips), index < grips.size
  require if index > 0 { are_on(grips[index - 1], stops) }

  spec chord = group.chords[index]
  claim every at in 0..chord.held_count { stops.get(chord.sounds[at]) == grips[index][at].stop }

  if index == 0 { return }
  (before, grip, held) = (grips[index - 1], grips[index], chord.sounds[..chord.held_count])
  prove has_voices(before, voices_of(group, group.chords[index - 1]))
  prove has_voices(grip, voices_of(group, chord))
  prove every at in 0..chord.held_count { stops.get(held[at]) == grip[at].stop } by {
    has_each_sound(group, index, grip)
    has_each_sound(group, index - 1, before)
    prove stop_in(grip, held[at]) == grip[at].stop
    prove group.chords[index - 1].sounds.has(held[at])
    prove stops.get(held[at]) == stop_in(before, held[at])
    prove stops_in(before, held)[at] == stops_in(grip, held)[at]
  }
}

proof fn has_each_sound(group: Group, index: Size, grip: [Touch]) {
  require index < group.chords.size, has_voices(grip, voices_of(group, group.chords[index]))

  spec sounds = group.chords[index].sounds
  claim grip.size == sounds.size
  claim every at, sound in sounds { grip[at].voice.sound == sound }
  claim every at, sound in sounds { stop_in(grip, sound) == grip[at].stop }

  prove score.are_distinct(sounds)
  prove every at, sound in sounds { grip[at].voice.sound == sound }
}
