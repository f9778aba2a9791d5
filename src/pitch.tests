fn height_of(name: Str) -> Int? { Pitch.parse(name)?.height() }

test "heights are MIDI numbers, however a pitch is spelled" {
  expect height_of("C4") == 60 and height_of("A4") == 69
  expect height_of("F#5") == 78 and height_of("Gb5") == 78 and height_of("E##5") == 78
  expect height_of("B#3") == 60 and height_of("Cb4") == 59 and height_of("Bbb4") == 69
}

// The proofs and the audit both take these heights on trust.
test "every name has the height that a keyboard gives it" {
  (letter, octave) = (each("C", "D", "E", "F", "G", "A", "B"), each(0..=9))
  (sign, step) = each(("bb", -2), ("b", -1), ("", 0), ("#", 1), ("##", 2))
  key = try "C.D.EF.G.A.B".find_bytes(letter)
  pitch = try Pitch.parse("{letter}{sign}{octave}")
  expect pitch.height() == 12 + 12 * octave + key + step
  expect pitch.class.above(try PitchClass.parse("D")) == (pitch.height() + 10) % 12
}

test "a pitch reads back as it was spelled" (pitch: Pitch) {
  expect Pitch.parse("{pitch}") == pitch
}

test "anything else isn't a pitch" {
  expect Pitch.parse(each("", "4", "C", "H4", "c4", "C#b4", "C10", "C-1", "宫4")) is none
}

test "a range includes both of its ends" {
  range = try Range.parse("A4..B6")
  expect range.has(try Pitch.parse(each("A4", "C5", "B6", "Cb7")))
  expect not range.has(try Pitch.parse(each("Ab4", "C7")))
}

test "a range goes upward" {
  expect Range.parse(each("B6..A4", "A4", "A4..", "A4-B6")) is none
}

test "no two pitches are further apart than the widest interval" {
  expect (try Pitch.parse("B##9")).height() - (try Pitch.parse("Cbb0")).height() == widest_interval
}
