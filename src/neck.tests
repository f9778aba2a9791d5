import ./grips { Stop, Voice }
import ./pitch { Pitch }
import ./player { Span, Travel }

fn neck(most: Fraction, comfortable: Fraction, starts: [Fraction]) -> Neck {
  strings = Strings {
    style: :plucked,
    tuning: [],
    frets: 20,
    span: Span { most: 4, comfortable: 2 },
    travel: Travel { most, comfortable },
  }

  Neck(strings, starts)
}

fn at(fret: Size, moment: Size) -> Hand { Hand { low: fret, high: fret, moment } }

fn touch(fret: Size, is_held: Bool = false) -> Touch {
  pitch = Pitch.parse("A4") else panic("it's a pitch")
  Touch { voice: Voice { sound: 0, pitch, is_held }, stop: Stop { string: 0, fret } }
}

test "a grip has all the stopped notes that sound, and is made only when one is struck" {
  expect Hand.of([touch(9, is_held: true), touch(0), touch(6)], 3)
    == Hand { low: 6, high: 9, moment: 3 }
  expect Hand.of([touch(9, is_held: true), touch(0)], 3) is none
}

test "the hand moves across both grips, less its hard span" {
  limits = neck(Fraction(1), Fraction(1), [])
  expect [2, 6, 7, 19].map(fret => limits.frets_between(at(2, 0), at(fret, 1))) == [0, 0, 1, 13]
  (lower, upper) = (Hand { low: 2, high: 5, moment: 0 }, Hand { low: 4, high: 8, moment: 1 })
  expect limits.frets_between(lower, upper) == 2 and limits.frets_between(upper, lower) == 2
}

test "a move that just meets a limit passes, even where the times are too large to mark" {
  start = try Fraction.parse(each("0", "1/7", "99999999999999999999999"))
  limits = neck(Fraction(52), Fraction(20), [start, start.plus(Fraction(1, 4))])
  expect [11, 12, 19, 20].map(fret => limits.grade(at(2, 0), at(fret, 1)))
    == [:comfortable, :demanding, :demanding, :unplayable]
}

type Few = u8 where 0 < it <= 24

test "the marks never change an answer" (start: u8, gap: Few, unit: Few, speed: Few) {
  starts = [Fraction(start, unit), Fraction(Int(start) + gap, unit)]
  limits = neck(Fraction(speed, 3), Fraction(speed, 3), starts)
  for frets in 0..200 {
    fits = 3 * frets * unit <= Int(speed) * gap
    expect (limits.grade(at(1, 0), at(5 + frets, 1)) == :comfortable) == fits
    expect (limits.grade(at(1, 1), at(5 + frets, 0)) == :comfortable) == fits
  }
}

test "a hand is free once every fret is in comfortable reach" {
  (low, width, time) = (each(1..18), each(0..4), each(0..20))
  limits = neck(Fraction(9), Fraction(1), [Fraction(0), Fraction(time)])
  hand = Hand { low, high: low + width, moment: 0 }
  expect limits.is_free(hand, 1)
    == [1, 20].all(fret => limits.grade(hand, at(fret, 1)) == :comfortable)
}
