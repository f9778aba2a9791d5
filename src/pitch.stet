// Pitches, as they're spelled in scientific notation. C4 is middle C.

pub table Letter | symbol: Str | semitones: Int {
  c              | "C"         | 0
  d              | "D"         | 2
  e              | "E"         | 4
  f              | "F"         | 5
  g              | "G"         | 7
  a              | "A"         | 9
  b              | "B"         | 11
}

pub table Accidental | symbol: Str | semitones: Int {
  natural            | ""          | 0
  sharp              | "#"         | 1
  flat               | "b"         | -1
  double_sharp       | "##"        | 2
  double_flat        | "bb"        | -2
}

// A note's name without an octave, such as F#.
pub data PitchClass { letter: Letter, accidental: Accidental = :natural }

pub type Octave = Int where 0 <= it <= 9

// The semitones from Cbb0 up to B##9.
pub const widest_interval = 123

// The spelling is kept, so that a report names a note as the composer wrote it.
pub data Pitch { class: PitchClass, octave: Octave }

pub fn PitchClass.parse(text: Str) -> PitchClass? {
  letter = try Letter.all.first_where(candidate => text.starts_with(candidate.symbol))
  sign = try text.strip_prefix(letter.symbol)
  PitchClass { letter, accidental: try Accidental.all.first_where(known => known.symbol == sign) }
}

fn PitchClass.semitones(self) -> Int { @letter.semitones + @accidental.semitones }

// Returns how many semitones it is from `other` up to the next note of this name, from 0 to 11.
pub fn PitchClass.above(self, other: PitchClass) -> Int {
  (@semitones() - other.semitones()).floor_mod(12)
}

pub PitchClass is Shown {
  fn text(self) -> Text { "{@letter.symbol}{@accidental.symbol}" }
}

pub fn Pitch.parse(text: Str) -> Pitch? {
  octave = try Octave.of(try (try text.bytes.last()).to_digit(10))
  Pitch { class: try PitchClass.parse(text.first_bytes(text.size - 1)), octave }
}

// The pitch in semitones, as MIDI counts them. Two spellings of one pitch have the same height.
pub fn Pitch.height(self) -> Int { 12 * (@octave + 1) + @class.semitones() }

// Returns none past the octaves that can be written.
pub fn Pitch.shifted(self, octaves: Int) -> Pitch? {
  claim if result is some(pitch) { pitch.height() == @height() + 12 * octaves }

  Pitch { ..self, octave: try Octave.of(try @octave.checked_add(octaves)) }
}

pub Pitch is Shown {
  fn text(self) -> Text { "{@class}{@octave}" }
}

// The pitches from `low` to `high`, including both.
pub data Range { low: Pitch, high: Pitch } where low.height() <= high.height()

// Reads a range such as A4..B6.
pub fn Range.parse(text: Str) -> Range? {
  (from, to) = text.cut_text("..")
  (low, high) = (try Pitch.parse(from), try Pitch.parse(try to))
  if low.height() <= high.height() { Range { low, high } } else { none }
}

pub fn Range.has(self, pitch: Pitch) -> Bool { @low.height() <= pitch.height() <= @high.height() }

pub Range is Shown {
  fn text(self) -> Text { "{@low}..{@high}" }
}
