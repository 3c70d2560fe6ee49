// The rational numbers as mathematics, for claims to talk about. None of this is ever compiled.

// Each number has one spelling, so `==` compares values.
pub spec data Fraction { top: Int, bottom: Int }
  where bottom > 0 and is_in_lowest_terms(top, bottom)

spec fn is_in_lowest_terms(top: Int, bottom: Int) -> Bool {
  opaque
  bottom > 0 and lowest_terms(top, bottom) == (top, bottom)
}

pub spec fn ratio(top: Int, bottom: Int) -> Fraction {
  opaque

  require bottom > 0

  (p, q) = lowest_terms(top, bottom)
  lowest_terms_are_unique(p, q, top, bottom)
  Fraction { top: p, bottom: q }
}

pub inline spec fn whole(n: Int) -> Fraction { ratio(n, 1) }

pub spec fn Fraction.plus(self, other: Fraction) -> Fraction {
  opaque
  ratio(@top * other.bottom + other.top * @bottom, @bottom * other.bottom)
}

pub spec fn Fraction.times(self, other: Fraction) -> Fraction {
  opaque
  ratio(@top * other.top, @bottom * other.bottom)
}

// This rebuilds the number from its continued fraction, which doesn't depend on how it was written.
spec fn lowest_terms(top: Int, bottom: Int) -> (Int, Int) {
  opaque

  require bottom > 0
  decreases bottom
  claim result.1 > 0 and result.0 * bottom == top * result.1

  (quotient, rest) = (top.floor_div(bottom), top.floor_mod(bottom))
  if rest == 0 { return (quotient, 1) }
  (p, q) = lowest_terms(bottom, rest)
  (quotient * p + q, p)
}

proof fn lowest_terms_are_unique(a: Int, b: Int, c: Int, d: Int) {
  require b > 0, d > 0, a * d == c * b
  decreases b
  claim lowest_terms(a, b) == lowest_terms(c, d)

  prove a.floor_mod(b) * d == c.floor_mod(d) * b

  if a.floor_mod(b) > 0 {
    lowest_terms_are_unique(b, a.floor_mod(b), d, c.floor_mod(d))
  }
}

// How fractions are worked out by hand.

proof fn ratio_keeps_value(top: Int, bottom: Int) {
  require bottom > 0
  claim ratio(top, bottom).top * bottom == top * ratio(top, bottom).bottom
}

pub proof fn equal_ratios(a: Int, b: Int, c: Int, d: Int) {
  require b > 0, d > 0, a * d == c * b
  claim ratio(a, b) == ratio(c, d)

  lowest_terms_are_unique(a, b, c, d)
}

pub proof fn sum_of_ratios(a: Int, b: Int, c: Int, d: Int) {
  require b > 0, d > 0
  claim ratio(a, b).plus(ratio(c, d)) == ratio(a * d + c * b, b * d)

  ratio_keeps_value(a, b)
  ratio_keeps_value(c, d)
  (x, y) = (ratio(a, b), ratio(c, d))
  equal_ratios(x.top * y.bottom + y.top * x.bottom, x.bottom * y.bottom, a * d + c * b, b * d)
}

pub proof fn product_of_ratios(a: Int, b: Int, c: Int, d: Int) {
  require b > 0, d > 0
  claim ratio(a, b).times(ratio(c, d)) == ratio(a * c, b * d)

  ratio_keeps_value(a, b)
  ratio_keeps_value(c, d)
  (x, y) = (ratio(a, b), ratio(c, d))
  equal_ratios(x.top * y.top, x.bottom * y.bottom, a * c, b * d)
}

pub proof fn negated_ratio(top: Int, bottom: Int) {
  require bottom > 0
  claim whole(-1).times(ratio(top, bottom)) == ratio(-top, bottom)

  ratio_keeps_value(-1, 1)
  ratio_keeps_value(top, bottom)
  (x, y) = (whole(-1), ratio(top, bottom))
  equal_ratios(x.top * y.top, x.bottom * y.bottom, -top, bottom)
}

pub proof fn product_of_wholes(a: Int, b: Int) {
  claim whole(a).times(whole(b)) == whole(a * b)

  product_of_ratios(a, 1, b, 1)
}

// The laws of arithmetic, which the prover applies by itself.

proof fn zero_sums(a: Fraction) {
  about a.plus(whole(0))
  claim a.plus(whole(0)) == a
}

proof fn zero_products(a: Fraction) {
  about a.times(whole(0))
  claim a.times(whole(0)) == whole(0)

  equal_ratios(0, a.bottom * whole(0).bottom, 0, 1)
}
