// Mends a group's faults by shifting the notes responsible to other octaves.
//
// It takes one fault at a time, and shifts as few of its notes as it can. It doesn't try every
// combination, so it can miss a mend that needs many notes shifted at once.
import ./fingering { Fingering, finger }
import ./player { Grade, Instrument }
import ./problem { Fault }
import ./score { Group }

// `sound` is an index into a group's sounds, so tied notes shift together.
pub data NoteShift { sound: Size, octaves: Int }

// It prints under the name that playable.stet gives it.
pub NoteShift is Shown {
  fn text(self) -> Text { "Move \{ sound: {@sound}, octaves: {@octaves} }" }
}

// Nearest first. Ten octaves can be written, so no note can shift further than this.
pub const distances = [-1, 1, -2, 2, -3, 3, -4, 4, -5, 5, -6, 6, -7, 7, -8, 8, -9, 9]

// Returns none if a note would shift past the octaves that can be written.
pub fn with_shifts(group: Group, shifts: [NoteShift]) -> Group? {
  // About half of the shifts that are tried can't be written, so that's seen before the copy.
  if shifts.any(shift => group.sounds[shift.sound].pitch.shifted(shift.octaves) is none) {
    return none
  }

  var shifted = copy group
  for shift in shifts {
    shifted.set_pitch(shift.sound, try shifted.sounds[shift.sound].pitch.shifted(shift.octaves))
  }

  shifted
}

// Some shifts, and the fingering of the group once they're made.
pub data Revoicing { shifts: List<NoteShift>, fingering: Fingering }

// Faults that are better than `mildest` are left alone. `fingering` is of the group as it's
// written.
pub fn revoice(
  instrument: Instrument,
  group: Group,
  fingering: Fingering,
  mildest: Grade,
) -> Revoicing {
  var best = Revoicing { shifts: [], fingering }, tried = Set<Fault>()
  loop {
    fault = best.fingering.faults.first_where(
      f => not f.grade.is_better_than(mildest) and not tried.has(f)
    ) else return best
    _ = tried.add(fault)
    if best.mending(instrument, group, fault) is some(better) { best = better }
  }
}

fn Revoicing.mending(self, instrument: Instrument, group: Group, fault: Fault) -> Revoicing? {
  // No octave changes how many notes there are, or what they're called.
  if fault.problem is :too_many_notes(_) | :missing_note | :half_hole { return none }

  sounds =
    worth_shifting(group, fault).filter(sound => not @shifts.any(shift => shift.sound == sound))
  @best_of(instrument, group, fault.grade, single_shifts(sounds))
    else @best_of(instrument, group, fault.grade, joint_shifts(sounds))
}

// A note that isn't blamed may be what blocks a tie, forces a stretch or keeps another off its open
// string. An unplayable stretch is different, since its notes are too wide whatever the others do.
fn worth_shifting(group: Group, fault: Fault) -> List<Size> {
  is_strained = fault.problem is :wide_stretch(_, _) and fault.grade == :demanding
  if not is_strained and fault.problem is not :blocked_by_tie | :too_many_stopped(_) {
    return fault.sounds
  }

  chord = group.chords.first_where(c => fault.sounds.all(sound => c.sounds.has(sound)))
    else panic("a fault's notes sound together")
  chord.sounds.sorted()
}

// Returns the first option that leaves the least trouble, if that's fewer faults of this grade.
fn Revoicing.best_of(
  self,
  instrument: Instrument,
  group: Group,
  grade: Grade,
  options: [List<NoteShift>],
) -> Revoicing? {
  var best: Revoicing? = none
  for option in options {
    shifts = @shifts + option
    fingering = finger(instrument, with_shifts(group, shifts) else continue)
    if option.any(shift => is_out_of_range(fingering, shift.sound)) { continue }
    if hides_stopped_strings(fingering, @fingering) { continue }

    trouble = fingering.trouble()
    is_progress =
      trouble < @fingering.trouble() and fingering.count(grade) < @fingering.count(grade)
    if not is_progress or (best is some(rival) and rival.fingering.trouble() <= trouble) {
      continue
    }

    best = Revoicing { shifts, fingering }
    if fingering.faults.is_empty() { break }
  }

  best
}

// A note that's shifted out of range hides the faults of all its chords, which would pass for
// progress.
fn is_out_of_range(fingering: Fingering, sound: Size) -> Bool {
  fingering.faults.any(fault => fault.grade == :unplayable and fault.sounds == [sound])
}

// So would a new clash, since a chord that's unplayable anyway isn't blamed for its stopped
// strings.
fn hides_stopped_strings(after: Fingering, before: Fingering) -> Bool {
  if after.faults.count(is_overstopped) >= before.faults.count(is_overstopped) { return false }
  after.faults.any(fault => {
    fault.grade == :unplayable and not is_overstopped(fault) and not before.faults.has(fault)
  })
}

fn is_overstopped(fault: Fault) -> Bool {
  fault.grade == :unplayable and fault.problem is :too_many_stopped(_)
}

fn single_shifts(sounds: [Size]) -> List<List<NoteShift>> {
  var options = List<List<NoteShift>>()
  for octaves in distances {
    for sound in sounds { options.push([NoteShift { sound, octaves }]) }
  }

  options
}

// Shifts any two of the notes by up to two octaves each, or else all of them together.
fn joint_shifts(sounds: [Size]) -> List<List<NoteShift>> {
  var options = List<List<NoteShift>>()
  for first_by in distances[..4] {
    for second_by in distances[..4] {
      for at, first in sounds {
        for second in sounds[at + 1..] {
          options.push([
            NoteShift { sound: first, octaves: first_by },
            NoteShift { sound: second, octaves: second_by },
          ])
        }
      }
    }
  }

  if sounds.size > 2 {
    for octaves in distances {
      options.push(sounds.map(sound => NoteShift { sound, octaves }))
    }
  }

  options
}
