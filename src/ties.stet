// Joins one written chord to the sounds that are tied into it, and adds it to a group.
part of score

// Which sounds a written chord's notes belong to. Those in `struck` are new to the group.
type Joining {
  item: Size,
  held: List<Size> = [],
  struck: List<Pitch> = [],
  tied_on: List<Size> = [],
  pairing: ProofOnly<Pairing> = proof_only(Pairing { sounds: [] }),
}

// `tied` are the sounds that have to go on into the chord that's written at `item`. Returns none if
// one of them can't.
fn Joining.new(sounds: [Sound], tied: [Size], item: Size, notes: [Note]) -> Joining? {
  proved require are_distinct(tied) and every sound in tied { sound < sounds.size }
  claim if result is some(joining) {
    joining.item == item and joining.holds(tied) and joining.accounts_for(sounds, notes)
  }

  var joining = Joining { item }, waiting = copy tied
  for at, note in notes {
    invariant joining.item == item and joining.accounts_for(sounds, notes[..at])
    invariant joining.held.size + waiting.size == tied.size
    invariant are_distinct(joining.held) and are_distinct(waiting)
    invariant every sound in waiting { tied.has(sound) and not joining.held.has(sound) }
    invariant every sound in joining.held { tied.has(sound) }
    invariant every sound in tied { joining.held.has(sound) or waiting.has(sound) }

    var sound: Size = sounds.size + joining.struck.size
    if waiting.find_where(held => sounds[held].pitch.height() == note.pitch.height())
        is some(found) {
      sound = waiting.remove(found)
      joining.held.push(sound)
    } else {
      joining.struck.push(note.pitch)
    }

    if note.is_tied { joining.tied_on.push(sound) }
    joining.pairing = proof_only(Pairing { sounds: joining.pairing.sounds + [sound] })
  }

  if waiting.is_empty() { joining } else { none }
}

spec fn Joining.has(self, sound: Int, first_new: Int) -> Bool {
  (any held in @held { held == sound }) or first_new <= sound < first_new + @struck.size
}

spec fn Joining.holds(self, tied: [Size]) -> Bool {
  @held.size == tied.size
    and are_distinct(@held)
    and every sound: Size { @held.has(sound) == tied.has(sound) }
}

// Says that each note has its own sound, at its pitch, which is tied on if the note is.
spec fn Joining.accounts_for(self, sounds: [Sound], notes: [Note]) -> Bool {
  @pairing.sounds.size == notes.size
    and @held.size + @struck.size == notes.size
    and are_distinct(@pairing.sounds)
    and are_distinct(@tied_on)
    and (every sound in @held { sound < sounds.size })
    and (every sound in @tied_on { @has(sound, sounds.size) })
    and every at, note in notes {
      sound = @pairing.sounds[at]
      @has(sound, sounds.size)
        and @tied_on.has(sound) == note.is_tied
        and note.pitch.height()
          == if sound < sounds.size {
            sounds[sound].pitch.height()
          } else {
            @struck[sound - sounds.size].height()
          }
    }
}

fn Group.new(joining: Joining, place: Place, start: Fraction, end: Fraction) -> Group {
  proved require start.less_than(end) and joining.held.is_empty() and joining.struck.size > 0
  claim result.start == start and result.end == end and result.chords.size == 1
  claim joining.leads_to([], result.sounds, result.chords[0], start, end)

  var sounds = List<Sound>()
  chord = joining.play(edit sounds, place, start, end)
  Group { sounds, chords: [chord], start, end }
}

// Adds a chord that some of the last chord's sounds are tied into.
fn Group.carry_on(edit self, joining: Joining, place: Place, end: Fraction) {
  proved require @end.less_than(end) and joining.held.size > 0 and @can_hold(joining.held)
  claim @start == old @start and @end == end and @is_carried_on(old self, joining)

  chord = joining.play(edit @sounds, place, @end, end)
  @chords.push(chord)
  @end = end
}

spec fn Group.is_carried_on(self, before: Group, joining: Joining) -> Bool {
  last = @chords[@chords.size - 1]
  identical(@chords, before.chords + [last])
    and joining.leads_to(before.sounds, @sounds, last, before.end, @end)
}

// Lengthens the sounds that are held, and starts those that are struck.
fn Joining.play(
  self,
  edit sounds: List<Sound>,
  place: Place,
  start: Fraction,
  end: Fraction,
) -> Chord {
  proved require start.less_than(end)
  proved require every sound in @held { sound < sounds.size and sounds[sound].end == start }
  claim @leads_to(old sounds, sounds, result, start, end)

  for sound in @held { sounds[sound].end = end }

  var chord = Chord { item: @item, place, sounds: @held, held_count: @held.size }
  for pitch in @struck {
    chord.sounds.push(sounds.size)
    sounds.push(Sound { pitch, place, start, end })
  }

  chord
}

// Says what playing the joining from `start` to `end` makes of the sounds, and which chord it is.
spec fn Joining.leads_to(
  self,
  before: [Sound],
  after: [Sound],
  chord: Chord,
  start: Fraction,
  end: Fraction,
) -> Bool {
  after.size == before.size + @struck.size
    and (every at, sound in after {
      if at < before.size {
        sound.pitch == before[at].pitch
          and sound.start == before[at].start
          and sound.end == if @held.has(at) { end } else { before[at].end }
      } else {
        sound.pitch == @struck[at - before.size] and sound.start == start and sound.end == end
      }
    })
    and chord.item == @item
    and chord.held_count == @held.size
    and chord.sounds.size == @held.size + @struck.size
    and (every at, sound in chord.sounds {
      sound == if at < @held.size { @held[at] } else { before.size + at - @held.size }
    })
    and every sound: Size { chord.sounds.has(sound) == @has(sound, before.size) }
}
