// What a player can do: their own limits, and the instruments that they carry.
//
// A limit has a hard value and a comfortable one, which may be the same. Times are in seconds.
import ./fraction { Fraction, Positive }
import ./pitch { Pitch, PitchClass, Range }

// From best to worst.
pub type Grade = comfortable | demanding | unplayable

pub fn Grade.is_better_than(self, other: Grade) -> Bool { Int(self) < Int(other) }

pub fn worst(grades: [Grade]) -> Grade {
  claim every grade in grades { Int(grade) <= Int(result) }
  claim result == :comfortable or grades.has(result)

  grades.max_by(grade => Int(grade)) else :comfortable
}

fn grade_by(is_comfortable: Bool, is_possible: Bool) -> Grade {
  if is_comfortable { :comfortable } else if is_possible { :demanding } else { :unplayable }
}

pub data Player {
  name: Text,
  instruments: List<Instrument>,
  breathing: Breathing? = none,  // None for a string player, or with circular breathing.
  // Left out, a change of instrument takes no time.
  changing: Changing = Changing { least: Fraction(0), comfortable: Fraction(0) },
} where instruments.size > 0

// How long one breath lasts on a wind instrument, and how long it takes to draw the next.
pub data Breathing { most: Fraction, comfortable: Fraction, inhale: Positive }
  where comfortable.is_at_most(most)

pub fn Breathing.grade(self, seconds: Fraction) -> Grade {
  grade_by(seconds.is_at_most(@comfortable), seconds.is_at_most(@most))
}

// How long it takes to put one instrument down and be ready on another.
pub data Changing { least: Fraction, comfortable: Fraction } where least.is_at_most(comfortable)

pub fn Changing.grade(self, seconds: Fraction) -> Grade {
  grade_by(@comfortable.is_at_most(seconds), @least.is_at_most(seconds))
}

pub data Instrument {
  name: Text,
  body: Body,
  range: Compass? = none,
  most_notes: Size = 1,  // How many notes can sound at once.
}

pub type Body = wind(Wind) | strings(Strings)

// The range that the player has on an instrument.
pub data Compass { most: Range, comfortable: Range }
  where most.has(comfortable.low) and most.has(comfortable.high)

pub fn Compass.grade(self, pitch: Pitch) -> Grade {
  grade_by(@comfortable.has(pitch), @most.has(pitch))
}

// A flute plays the major scale of its key on open holes, and other notes by half covering one.
// `easy` and `missing` are the player's exceptions. With no key, every note is as easy as the next.
pub data Wind {
  key: PitchClass? = none,
  easy: List<PitchClass> = [],
  missing: List<PitchClass> = [],
}

pub fn Wind.grade(self, note: PitchClass) -> Grade {
  if @missing.any(class => note.above(class) == 0) { return :unplayable }
  key = @key else return :comfortable
  is_in_key = note.above(key) is 0 | 2 | 4 | 5 | 7 | 9 | 11
  if is_in_key or @easy.any(class => note.above(class) == 0) { :comfortable } else { :demanding }
}

// A fret is a semitone above the open string, even on an instrument that has no frets.
pub data Strings {
  style: Style,
  tuning: List<Pitch>,
  frets: Size,
  span: Span? = none,
  stopping: Stopping? = none,
  travel: Travel? = none,
} where travel is none or (span is not none and style != :zither)

pub type Style =
  | plucked  // One hand stops the strings on a neck.
  | bowed    // The same, but the bow can only sound strings that are next to each other.
  | zither   // Both hands pluck, unless one is pressing strings to raise their pitch.

// How far one hand stretches. On a neck, that's in frets from the lowest stopped note to the
// highest. On a zither, it's in strings, and a hand on two neighbors has a stretch of 1.
pub data Span { most: Size, comfortable: Size } where comfortable <= most

pub fn Span.grade(self, stretch: Int) -> Grade {
  grade_by(stretch <= @comfortable, stretch <= @most)
}

// How many strings can be stopped or pressed at once.
pub data Stopping { most: Size, comfortable: Size } where 1 <= comfortable <= most

pub fn Stopping.grade(self, strings: Int) -> Grade {
  grade_by(strings <= @comfortable, strings <= @most)
}

// How many frets a second the hand can move along a neck.
pub data Travel { most: Positive, comfortable: Positive } where comfortable.is_at_most(most)
