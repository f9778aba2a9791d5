// What it takes to play a group on an instrument, in the terms that the search is proved against.
// None of it runs.
import ./grips {
  Stop, Touch, Voice, gives, is_comfortable, is_workable, stops_few_enough, stops_in_comfort,
}
import ./pitch { Pitch }
import ./player { Instrument, Strings }
import ./score { Chord, Group, Sound }

// Says that the group can be played within the hard limits. On strings, each sound keeps its one
// stop through every chord that it's tied into.
pub spec fn meets_limits(instrument: Instrument, group: Group, stops: [Stop]) -> Bool {
  (every sound in group.sounds { has_note(instrument, sound.pitch) })
    and (every chord in group.chords { chord.sounds.size <= instrument.most_notes })
    and if instrument.body is :strings(strings) { is_fingering(strings, group, stops) }
}

// Says what's needed as well for the group to be comfortable.
pub spec fn meets_comfortable_limits(instrument: Instrument, group: Group, stops: [Stop]) -> Bool {
  (every sound in group.sounds { is_easy_note(instrument, sound.pitch) })
    and if instrument.body is :strings(strings) {
      every chord in group.chords {
        is_comfortable(strings, grip_of(group, chord, stops))
          and stops_in_comfort(strings, grip_of(group, chord, stops))
      }
    }
}

pub spec fn has_note(instrument: Instrument, pitch: Pitch) -> Bool {
  (if instrument.range is some(range) {
    range.most.low.height() <= pitch.height() <= range.most.high.height()
  })
    and if instrument.body is :wind(wind) {
      every class in wind.missing { pitch.class.above(class) != 0 }
    }
}

pub spec fn is_easy_note(instrument: Instrument, pitch: Pitch) -> Bool {
  (if instrument.range is some(range) {
    range.comfortable.low.height() <= pitch.height() <= range.comfortable.high.height()
  })
    and if instrument.body is :wind(wind) and wind.key is some(key) {
      [0, 2, 4, 5, 7, 9, 11].has(pitch.class.above(key))
        or any class in wind.easy { pitch.class.above(class) == 0 }
    }
}

pub spec fn is_fingering(strings: Strings, group: Group, stops: [Stop]) -> Bool {
  stops.size == group.sounds.size and every chord in group.chords {
    is_workable(strings, grip_of(group, chord, stops), voices_of(group, chord))
      and stops_few_enough(strings, grip_of(group, chord, stops))
  }
}

// The defaults here are never used for a group's own chord, with a stop for each sound.
pub spec fn voices_of(group: Group, chord: Chord) -> [Voice] {
  range_list(0, chord.sounds.size).map(at => {
    sound = chord.sounds.get(at) else 0
    pitch = (group.sounds.get(sound) else group.sounds[0]).pitch
    Voice { sound, pitch, is_held: at < chord.held_count }
  })
}

pub spec fn grip_of(group: Group, chord: Chord, stops: [Stop]) -> [Touch] {
  voices_of(group, chord)
    .map(voice => Touch { voice, stop: stops.get(voice.sound) else Stop { string: 0, fret: 0 } })
}

// Says that a string is given a note only once its earlier ones have ended, however long they're
// tied, and that each stop gives its note's pitch. This is about times, and not chords.
pub spec fn is_true_to_strings(strings: Strings, sounds: [Sound], stops: [Stop]) -> Bool {
  stops.size == sounds.size and every at, stop in stops {
    gives(strings, stop, sounds[at].pitch) and every earlier in 0..at {
      if stops[earlier].string == stop.string { sounds[earlier].end.at_most(sounds[at].start) }
    }
  }
}

pub proof fn no_string_sounds_two_notes(strings: Strings, group: Group, stops: [Stop]) {
  about is_fingering(strings, group, stops)
  claim if is_fingering(strings, group, stops) { is_true_to_strings(strings, group.sounds, stops) }

  if not is_fingering(strings, group, stops) { return }
  prove every chord in group.chords {
    every i, a in chord.sounds {
      gives(strings, stops[a], group.sounds[a].pitch) and every j, b in chord.sounds {
        if i != j { stops[a].string != stops[b].string }
      }
    }
  } by {
    grip = grip_of(group, chord, stops)
    prove every at, sound in chord.sounds {
      grip[at].stop == stops[sound]
        and voices_of(group, chord)[at].pitch == group.sounds[sound].pitch
    }
  }

  prove every at in 0..stops.size { gives(strings, stops[at], group.sounds[at].pitch) } by {
    score.is_in_a_chord(group, group.chords.size, at)
  }
}
