// Exact fractions, for beats and seconds.
//
// They're built on big numbers, because every new tempo multiplies the denominator of the time
// since the start. A few dozen tempos would overflow 64 bits.
part proofs/fraction

import big { Nat }

// A fraction that's 0 or more. It's kept in lowest terms, so `==` compares values.
pub type Fraction { numerator: Nat, denominator: Nat } where not denominator.is_zero()

Fraction is Equal

pub type Positive = Fraction where not it.is_zero()

pub spec fn Fraction.top(self) -> Int { @numerator.value() }
pub spec fn Fraction.bottom(self) -> Int { @denominator.value() }

// Says that the fraction has the value top / bottom.
pub spec fn Fraction.equals(self, top: Int, bottom: Int) -> Bool {
  @top() * bottom == top * @bottom()
}

// A fraction as claims work it out, with no reducing and no limit on its size.
pub spec data Ratio { top: Int, bottom: Int }

pub spec fn Fraction.ratio(self) -> Ratio { Ratio { top: @top(), bottom: @bottom() } }

pub spec fn Fraction.has_value(self, ratio: Ratio) -> Bool {
  opaque
  ratio.bottom > 0 and @equals(ratio.top, ratio.bottom)
}

pub spec fn Ratio.plus(self, other: Ratio) -> Ratio {
  opaque
  Ratio { top: @top * other.bottom + other.top * @bottom, bottom: @bottom * other.bottom }
}

pub spec fn Ratio.times(self, other: Ratio) -> Ratio {
  opaque
  Ratio { top: @top * other.top, bottom: @bottom * other.bottom }
}

pub spec fn Fraction.at_most(self, other: Fraction) -> Bool {
  opaque
  @top() * other.bottom() <= other.top() * @bottom()
}

pub spec fn Fraction.less_than(self, other: Fraction) -> Bool { not other.at_most(self) }

pub fn Fraction.new(numerator: Size, denominator: Size = 1) -> Fraction {
  require denominator > 0
  claim result.equals(numerator, denominator)

  lowest_terms(Nat.from_u64(u64(numerator)), Nat.from_u64(u64(denominator)))
}

fn lowest_terms(numerator: Nat, denominator: Nat) -> Fraction {
  require not denominator.is_zero()
  claim result.equals(numerator.value(), denominator.value())

  divisor = numerator.gcd(denominator)
  Fraction { numerator: divide(numerator, divisor), denominator: divide(denominator, divisor) }
}

// The library's gcd isn't proved, so this checks that nothing is left over.
fn divide(multiple: Nat, divisor: Nat) -> Nat {
  claim divisor.value() > 0 and result.value() * divisor.value() == multiple.value()

  division = multiple.div_rem(divisor) else panic("a common divisor is never 0")
  if not division.remainder.is_zero() { panic("a common divisor leaves no remainder") }
  division.quotient
}

pub fn Fraction.is_zero(self) -> Bool { @numerator.is_zero() }

// Rounds down. Returns none if that's too large for a Size.
pub fn Fraction.whole_part(self) -> Size? {
  division = @numerator.div_rem(@denominator) else panic("a denominator is never 0")
  Size.of(try division.quotient.to_u64())
}

pub fn Fraction.is_at_most(self, other: Fraction) -> Bool {
  claim result == @at_most(other)

  @numerator.mul(other.denominator).compare(other.numerator.mul(@denominator)) <= 0
}

pub fn Fraction.is_less_than(self, other: Fraction) -> Bool {
  claim result == @less_than(other)

  not other.is_at_most(self)
}

pub fn Fraction.plus(self, other: Fraction) -> Fraction {
  claim result.equals(@top() * other.bottom() + other.top() * @bottom(), @bottom() * other.bottom())
  claim if other.top() > 0 { @less_than(result) }

  sum = @numerator.mul(other.denominator).add(other.numerator.mul(@denominator))
  lowest_terms(sum, @denominator.mul(other.denominator))
}

// `other` must not be the larger.
pub fn Fraction.minus(self, other: Fraction) -> Fraction {
  claim result.equals(@top() * other.bottom() - other.top() * @bottom(), @bottom() * other.bottom())

  difference = @numerator.mul(other.denominator).checked_sub(other.numerator.mul(@denominator))
    else panic("a fraction is never negative")
  lowest_terms(difference, @denominator.mul(other.denominator))
}

pub fn Fraction.times(self, other: Fraction) -> Fraction {
  claim result.equals(@top() * other.top(), @bottom() * other.bottom())
  claim if @top() > 0 and other.top() > 0 { result.top() > 0 }

  lowest_terms(@numerator.mul(other.numerator), @denominator.mul(other.denominator))
}

pub fn Fraction.over(self, other: Positive) -> Fraction {
  claim result.equals(@top() * other.bottom(), @bottom() * other.top())
  claim if @top() > 0 { result.top() > 0 }

  lowest_terms(@numerator.mul(other.denominator), @denominator.mul(other.numerator))
}

// Reads a whole number, a fraction or a decimal: 3, 3/2 or 1.5.
pub fn Fraction.parse(text: Str) -> Fraction? {
  if text.cut('.') is (whole, some(places)) {
    scale = Nat.from_u64(10).pow(places.size)
    return lowest_terms((try digits(whole)).mul(scale).add(try digits(places)), scale)
  }

  (top, bottom) = text.cut('/')
  denominator = try digits(bottom else "1")
  if denominator.is_zero() { return none }
  lowest_terms(try digits(top), denominator)
}

fn digits(text: Str) -> Nat? { Nat.parse_decimal(text, max_digits: text.size) }

// A fraction prints as a mixed number: 3, 1/2 or 3 1/2.
pub Fraction is Shown {
  fn text(self) -> Text {
    division = @numerator.div_rem(@denominator) else panic("a denominator is never 0")
    if division.remainder.is_zero() { return "{division.quotient}" }
    part = "{division.remainder}/{@denominator}"
    if division.quotient.is_zero() { part } else { "{division.quotient} {part}" }
  }
}
