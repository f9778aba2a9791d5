test "three triplets make exactly one beat" {
  third = Fraction(1, 3)
  expect third.plus(third).plus(third) == Fraction(1)
}

test "whole numbers, fractions and decimals are read exactly" {
  expect Fraction.parse("3") == Fraction(3)
  expect Fraction.parse("6/4") == Fraction(3, 2)
  expect Fraction.parse("0.10") == Fraction(1, 10)
  expect Fraction.parse("0/7") == Fraction(0)
}

test "anything else isn't a fraction" {
  expect Fraction.parse(each("", "1/0", "-1", "+1", "1/", "/2", ".5", "1.", "1.5/2", "1/2/3", "x"))
    is none
}

expect "{Fraction(3)}, {Fraction(1, 2)}, {Fraction(7, 2)}, {Fraction(0)}" == "3, 1/2, 3 1/2, 0"

type Denominator = u8 where it > 0

test "results are in lowest terms" (a: u8, b: Denominator, c: u8, d: Denominator) {
  (left, right) = (Fraction(a, b), Fraction(c, d))
  expect left.plus(right) == Fraction(Int(a) * d + Int(c) * b, Int(b) * d)
  expect left.times(right) == Fraction(Int(a) * c, Int(b) * d)
  expect left.plus(right).minus(right) == left
  expect left.is_less_than(right) == (Int(a) * d < Int(c) * b)
  if c > 0 { expect left.times(right).over(right) == left }
}

test "a sum stays exact when its denominator outgrows 64 bits" {
  var total = Fraction(0)
  for tempo in 40..=208 { total = total.plus(Fraction(60, tempo)) }
  expect total.denominator.bit_length() > 200

  for tempo in 40..208 { total = total.minus(Fraction(60, tempo)) }
  expect total == Fraction(60, 208)
}
