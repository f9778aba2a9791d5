// What it takes to play a group on an instrument, in the terms that the search is proved against.
// None of it runs.
import ./grips { Stop, Touch, Voice, is_comfortable, is_workable }
import ./pitch { Pitch }
import ./player { Instrument, Strings, Wind }
import ./score { Chord, Group }

// Says that the group can be played within the hard limits. On strings, each sound keeps its one
// stop through every chord that it's tied into.
pub spec fn meets_limits(instrument: Instrument, group: Group, stops: [Stop]) -> Bool {
  (every sound in group.sounds { has_note(instrument, sound.pitch) })
    and (every chord in group.chords { chord.sounds.size <= instrument.most_notes })
    and if instrument.body is :strings(strings) { is_fingering(strings, group, stops) }
}

// Says what's needed as well for the group to be comfortable.
pub spec fn meets_comfortable_limits(instrument: Instrument, group: Group, stops: [Stop]) -> Bool {
  (every sound in group.sounds { is_easy_note(instrument, sound.pitch) })
    and if instrument.body is :strings(strings) {
      every chord in group.chords { is_comfortable(strings, grip_of(group, chord, stops)) }
    }
}

pub spec fn has_note(instrument: Instrument, pitch: Pitch) -> Bool {
  (if instrument.range is some(range) {
    range.most.low.height() <= pitch.height() <= range.most.high.height()
  })
    and if instrument.body is :wind(wind) {
      every class in wind.missing { pitch.class.above(class) != 0 }
    }
}

pub spec fn is_easy_note(instrument: Instrument, pitch: Pitch) -> Bool {
  (if instrument.range is some(range) {
    range.comfortable.low.height() <= pitch.height() <= range.comfortable.high.height()
  })
    and if instrument.body is :wind(wind) and wind.key is some(key) {
      [0, 2, 4, 5, 7, 9, 11].has(pitch.class.above(key))
        or any class in wind.easy { pitch.class.above(class) == 0 }
    }
}

pub spec fn is_fingering(strings: Strings, group: Group, stops: [Stop]) -> Bool {
  stops.size == group.sounds.size and every chord in group.chords {
    is_workable(strings, grip_of(group, chord, stops), voices_of(group, chord))
  }
}

// The defaults here are never used for a group's own chord, with a stop for each sound.
pub spec fn voices_of(group: Group, chord: Chord) -> [Voice] {
  range_list(0, chord.sounds.size).map(at => {
    sound = chord.sounds.get(at) else 0
    pitch = (group.sounds.get(sound) else group.sounds[0]).pitch
    Voice { sound, pitch, is_held: at < chord.held_count }
  })
}

pub spec fn grip_of(group: Group, chord: Chord, stops: [Stop]) -> [Touch] {
  voices_of(group, chord)
    .map(voice => Touch { voice, stop: stops.get(voice.sound) else Stop { string: 0, fret: 0 } })
}
