fn class(name: Str) -> PitchClass { PitchClass.parse(name) else panic("not a note's name") }

test "a limit that's just met is met" {
  breathing = Breathing { most: Fraction(12), comfortable: Fraction(8), inhale: Fraction(1) }
  expect [8000, 8001, 12000, 12001].map(ms => breathing.grade(Fraction(ms, 1000)))
    == [:comfortable, :demanding, :demanding, :unplayable]

  changing = Changing { least: Fraction(3), comfortable: Fraction(6) }
  expect [6000, 5999, 3000, 2999].map(ms => changing.grade(Fraction(ms, 1000)))
    == [:comfortable, :demanding, :demanding, :unplayable]

  span = Span { most: 5, comfortable: 3 }
  expect [3, 4, 5, 6].map(frets => span.grade(frets))
    == [:comfortable, :demanding, :demanding, :unplayable]
}

test "a flute in D is comfortable in D major" {
  flute = Wind { key: class("D") }
  expect flute.grade(class(each("D", "E", "F#", "Gb", "G", "A", "B", "C#"))) == :comfortable
  expect flute.grade(class(each("Eb", "F", "G#", "Bb", "C"))) == :demanding
}

test "the player's own list of notes comes before the key" {
  flute = Wind {
    key: class("D"),
    easy: [class("C"), class("F")],
    missing: [class("F"), class("Db")],
  }

  expect flute.grade(class("C")) == :comfortable
  expect flute.grade(class(each("F", "E#", "C#"))) == :unplayable
}

test "a wind instrument with no key has every note" (note: PitchClass) {
  expect Wind {}.grade(note) == :comfortable
}

expect worst([]) == :comfortable
expect worst([:demanding, :unplayable, :comfortable]) == :unplayable
