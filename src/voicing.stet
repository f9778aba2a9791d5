// Joins one written chord to the sounds that are tied into it, and adds it to a group.
part of score

// Which sounds a written chord's notes belong to. Those in `struck` are new to the group.
type Voicing {
  item: Size,
  held: List<Size> = [],
  struck: List<Pitch> = [],
  tied_on: List<Size> = [],
  pairing: ProofOnly<Pairing> = proof_only(Pairing { sounds: [] }),
}

// `tied` are the sounds that have to go on into the chord that's written at `item`. Returns none if
// one of them can't.
fn Voicing.new(sounds: [Sound], tied: [Size], item: Size, notes: [Note]) -> Voicing? {
  proved require are_distinct(tied) and every sound in tied { sound < sounds.size }
  claim if result is some(voicing) {
    voicing.item == item and voicing.holds(tied) and voicing.voices(sounds, notes)
  }

  var voicing = Voicing { item }, waiting = copy tied
  for at, note in notes {
    invariant voicing.item == item and voicing.voices(sounds, notes[..at])
    invariant voicing.held.size + waiting.size == tied.size
    invariant are_distinct(voicing.held) and are_distinct(waiting)
    invariant every sound in waiting { tied.has(sound) and not voicing.held.has(sound) }
    invariant every sound in voicing.held { tied.has(sound) }
    invariant every sound in tied { voicing.held.has(sound) or waiting.has(sound) }

    var sound: Size = sounds.size + voicing.struck.size
    if waiting.find_where(held => sounds[held].pitch.height() == note.pitch.height())
        is some(found) {
      sound = waiting.remove(found)
      voicing.held.push(sound)
    } else {
      voicing.struck.push(note.pitch)
    }

    if note.is_tied { voicing.tied_on.push(sound) }
    voicing.pairing = proof_only(Pairing { sounds: voicing.pairing.sounds + [sound] })
  }

  if waiting.is_empty() { voicing } else { none }
}

spec fn Voicing.has(self, sound: Int, first_new: Int) -> Bool {
  (any held in @held { held == sound }) or first_new <= sound < first_new + @struck.size
}

spec fn Voicing.holds(self, tied: [Size]) -> Bool {
  @held.size == tied.size
    and are_distinct(@held)
    and every sound: Size { @held.has(sound) == tied.has(sound) }
}

// Says that each note has its own sound, at its pitch, which is tied on if the note is.
spec fn Voicing.voices(self, sounds: [Sound], notes: [Note]) -> Bool {
  @pairing.sounds.size == notes.size
    and @held.size + @struck.size == notes.size
    and are_distinct(@pairing.sounds)
    and are_distinct(@tied_on)
    and (every sound in @held { sound < sounds.size })
    and (every sound in @tied_on { @has(sound, sounds.size) })
    and every at, note in notes {
      sound = @pairing.sounds[at]
      @has(sound, sounds.size)
        and @tied_on.has(sound) == note.is_tied
        and note.pitch.height()
          == if sound < sounds.size {
            sounds[sound].pitch.height()
          } else {
            @struck[sound - sounds.size].height()
          }
    }
}

fn Group.new(voicing: Voicing, place: Place, start: Fraction, end: Fraction) -> Group {
  proved require start.less_than(end) and voicing.held.is_empty() and voicing.struck.size > 0
  claim result.start == start and result.end == end and result.chords.size == 1
  claim voicing.leads_to([], result.sounds, result.chords[0], start, end)

  var sounds = List<Sound>()
  chord = voicing.play(edit sounds, place, start, end)
  Group { sounds, chords: [chord], start, end }
}

// Adds a chord that some of the last chord's sounds are tied into.
fn Group.carry_on(edit self, voicing: Voicing, place: Place, end: Fraction) {
  proved require @end.less_than(end) and voicing.held.size > 0 and @can_hold(voicing.held)
  claim @start == old @start and @end == end and @is_carried_on(old self, voicing)

  chord = voicing.play(edit @sounds, place, @end, end)
  @chords.push(chord)
  @end = end
}

spec fn Group.is_carried_on(self, before: Group, voicing: Voicing) -> Bool {
  last = @chords[@chords.size - 1]
  identical(@chords, before.chords + [last])
    and voicing.leads_to(before.sounds, @sounds, last, before.end, @end)
}

// Lengthens the sounds that are held, and starts those that are struck.
fn Voicing.play(
  self,
  edit sounds: List<Sound>,
  place: Place,
  start: Fraction,
  end: Fraction,
) -> Chord {
  proved require start.less_than(end)
  proved require every sound in @held { sound < sounds.size and sounds[sound].end == start }
  claim @leads_to(old sounds, sounds, result, start, end)

  for sound in @held { sounds[sound].end = end }

  var chord = Chord { item: @item, place, sounds: @held, held_count: @held.size }
  for pitch in @struck {
    chord.sounds.push(sounds.size)
    sounds.push(Sound { pitch, place, start, end })
  }

  chord
}

// Says what playing the voicing from `start` to `end` makes of the sounds, and which chord it is.
spec fn Voicing.leads_to(
  self,
  before: [Sound],
  after: [Sound],
  chord: Chord,
  start: Fraction,
  end: Fraction,
) -> Bool {
  after.size == before.size + @struck.size
    and (every at, sound in after {
      if at < before.size {
        sound.pitch == before[at].pitch
          and sound.start == before[at].start
          and sound.end == if @held.has(at) { end } else { before[at].end }
      } else {
        sound.pitch == @struck[at - before.size] and sound.start == start and sound.end == end
      }
    })
    and chord.item == @item
    and chord.held_count == @held.size
    and chord.sounds.size == @held.size + @struck.size
    and (every at, sound in chord.sounds {
      sound == if at < @held.size { @held[at] } else { before.size + at - @held.size }
    })
    and every sound: Size { chord.sounds.has(sound) == @has(sound, before.size) }
}
