// The algebra that other modules' proofs need, so that they never multiply anything out.
part of fraction

pub proof fn order_is_total(a: Fraction, b: Fraction) {
  about a.at_most(b)
  claim a.at_most(b) or b.at_most(a)
}

pub proof fn order_is_transitive(a: Fraction, b: Fraction, c: Fraction) {
  about a.at_most(b), b.at_most(c)
  claim if a.at_most(b) and b.at_most(c) { a.at_most(c) }
}

pub proof fn sums_agree(a: Fraction, b: Fraction, sum: Fraction, x: Ratio, y: Ratio) {
  require a.has_value(x), b.has_value(y)
  require sum.equals(a.top() * b.bottom() + b.top() * a.bottom(), a.bottom() * b.bottom())
  claim sum.has_value(x.plus(y))

  scale(a.top() * x.bottom, x.top * a.bottom(), b.bottom() * y.bottom)
  scale(b.top() * y.bottom, y.top * b.bottom(), a.bottom() * x.bottom)
  value_is_transitive(sum, a.ratio().plus(b.ratio()), x.plus(y))
}

pub proof fn products_agree(a: Fraction, b: Fraction, product: Fraction, x: Ratio, y: Ratio) {
  require a.has_value(x), b.has_value(y)
  require product.equals(a.top() * b.top(), a.bottom() * b.bottom())
  claim product.has_value(x.times(y))

  scale(a.top() * x.bottom, x.top * a.bottom(), b.top() * y.bottom)
  scale(b.top() * y.bottom, y.top * b.bottom(), x.top * a.bottom())
  value_is_transitive(product, a.ratio().times(b.ratio()), x.times(y))
}

pub proof fn quotients_agree(a: Fraction, b: Fraction, quotient: Fraction, whole: Int) {
  require a.equals(whole, 1), b.top() > 0
  require quotient.equals(a.top() * b.bottom(), a.bottom() * b.top())

  spec exact = Ratio { top: whole * b.bottom(), bottom: b.top() }
  claim quotient.has_value(exact)

  unreduced = Ratio { top: a.top() * b.bottom(), bottom: a.bottom() * b.top() }
  value_is_transitive(quotient, unreduced, exact)
}

proof fn value_is_transitive(a: Fraction, x: Ratio, y: Ratio) {
  require a.has_value(x), y.bottom > 0, x.top * y.bottom == y.top * x.bottom
  claim a.has_value(y)
}

proof fn scale(a: Int, b: Int, factor: Int) {
  require a == b
  claim a * factor == b * factor
}
