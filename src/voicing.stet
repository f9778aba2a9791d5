// Joins one written chord to the sounds that are tied into it, and adds it to a group.
part of score

// Which sounds a written chord's notes belong to. Those in `struck` are new to the group.
type Voicing { held: List<Size>, struck: List<Pitch>, tied_on: List<Size> }

// `tied` are the sounds that have to go on into this chord. Returns none if one of them can't.
fn Voicing.new(sounds: [Sound], tied: [Size], notes: [Note]) -> Voicing? {
  proved require are_distinct(tied) and every sound in tied { sound < sounds.size }
  claim if result is some(voicing) {
    voicing.held.size == tied.size
      and voicing.held.size + voicing.struck.size == notes.size
      and are_distinct(voicing.held)
      and (every sound in voicing.held { tied.has(sound) })
      and are_distinct(voicing.tied_on)
      and every sound in voicing.tied_on { voicing.has(sound, sounds.size) }
  }

  var voicing = Voicing { held: [], struck: [], tied_on: [] }, waiting = copy tied
  for at, note in notes {
    invariant voicing.held.size + waiting.size == tied.size
    invariant voicing.held.size + voicing.struck.size == at
    invariant are_distinct(voicing.held) and are_distinct(waiting) and are_distinct(voicing.tied_on)
    invariant every sound in waiting { tied.has(sound) and not voicing.held.has(sound) }
    invariant every sound in voicing.held { tied.has(sound) }
    invariant every sound in voicing.tied_on { voicing.has(sound, sounds.size) }

    var sound: Size = sounds.size + voicing.struck.size
    if waiting.find_where(held => sounds[held].pitch.height() == note.pitch.height())
        is some(found) {
      sound = waiting.remove(found)
      voicing.held.push(sound)
    } else {
      voicing.struck.push(note.pitch)
    }

    if note.is_tied { voicing.tied_on.push(sound) }
  }

  if waiting.is_empty() { voicing } else { none }
}

spec fn Voicing.has(self, sound: Size, first_new: Int) -> Bool {
  @held.has(sound) or first_new <= sound < first_new + @struck.size
}

fn Group.new(voicing: Voicing, place: Place, start: Fraction, end: Fraction) -> Group {
  proved require start.less_than(end) and voicing.held.is_empty() and voicing.struck.size > 0
  claim result.start == start and result.end == end
  claim every sound: Size {
    result.chords[result.chords.size - 1].sounds.has(sound) == voicing.has(sound, 0)
  }

  var sounds = List<Sound>()
  chord = voicing.play(edit sounds, place, start, end)
  Group { sounds, chords: [chord], start, end }
}

// Adds a chord that some of the last chord's sounds are tied into.
fn Group.carry_on(edit self, voicing: Voicing, place: Place, end: Fraction) {
  proved require @end.less_than(end) and voicing.held.size > 0 and @can_hold(voicing.held)
  claim @start == old @start and @end == end
  claim every sound: Size {
    @chords[@chords.size - 1].sounds.has(sound) == voicing.has(sound, (old @sounds).size)
  }

  chord = voicing.play(edit @sounds, place, @end, end)
  @chords.push(chord)
  @end = end
}

// Lengthens the sounds that are held, and starts those that are struck.
fn Voicing.play(
  self,
  edit sounds: List<Sound>,
  place: Place,
  start: Fraction,
  end: Fraction,
) -> Chord {
  proved require start.less_than(end)
  proved require every sound in @held { sound < sounds.size and sounds[sound].end == start }
  spec before = old sounds

  claim sounds.size == before.size + @struck.size
  claim every at, sound in sounds {
    if at < before.size {
      sound.pitch == before[at].pitch
        and sound.start == before[at].start
        and sound.end == if @held.has(at) { end } else { before[at].end }
    } else {
      sound.pitch == @struck[at - before.size] and sound.start == start and sound.end == end
    }
  }

  claim result.held_count == @held.size and result.sounds.size == @held.size + @struck.size
  claim every at, sound in result.sounds {
    sound == if at < @held.size { @held[at] } else { before.size + at - @held.size }
  }

  claim every sound: Size { result.sounds.has(sound) == @has(sound, before.size) }

  for sound in @held { sounds[sound].end = end }

  var chord = Chord { place, sounds: @held, held_count: @held.size }
  for pitch in @struck {
    chord.sounds.push(sounds.size)
    sounds.push(Sound { pitch, place, start, end })
  }

  chord
}
