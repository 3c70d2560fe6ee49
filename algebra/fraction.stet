// The rational numbers as mathematics, for claims to talk about. None of this is ever compiled.

// Each number has one spelling, so `==` compares values.
pub spec data Fraction { top: Int, bottom: Int }
  where bottom > 0 and is_in_lowest_terms(top, bottom)

spec fn is_in_lowest_terms(top: Int, bottom: Int) -> Bool {
  opaque
  bottom > 0 and lowest_terms(top, bottom) == (top, bottom)
}

pub spec fn ratio(top: Int, bottom: Int) -> Fraction {
  opaque

  require bottom > 0

  (p, q) = lowest_terms(top, bottom)
  lowest_terms_are_unique(p, q, top, bottom)
  Fraction { top: p, bottom: q }
}

pub inline spec fn whole(n: Int) -> Fraction { ratio(n, 1) }

pub spec fn Fraction.plus(self, other: Fraction) -> Fraction {
  opaque
  ratio(@top * other.bottom + other.top * @bottom, @bottom * other.bottom)
}

pub spec fn Fraction.times(self, other: Fraction) -> Fraction {
  opaque
  ratio(@top * other.top, @bottom * other.bottom)
}

pub spec fn Fraction.to_the(self, exponent: Int) -> Fraction {
  if exponent <= 0 { whole(1) } else { @to_the(exponent - 1).times(self) }
}

// Zero has no inverse, and gives zero.
pub spec fn Fraction.inverse(self) -> Fraction {
  opaque

  claim self == whole(0) or @times(result) == whole(1)

  is_a_ratio(self)
  zero_ratio(@top, @bottom)
  if @top == 0 { return self }
  (top, bottom) = if @top > 0 { (@bottom, @top) } else { (-@bottom, -@top) }
  product_of_ratios(@top, @bottom, top, bottom)
  equal_ratios(@top * top, @bottom * bottom, 1, 1)
  ratio(top, bottom)
}

// This rebuilds the number from its continued fraction, which doesn't depend on how it was written.
spec fn lowest_terms(top: Int, bottom: Int) -> (Int, Int) {
  opaque

  require bottom > 0
  decreases bottom
  claim result.1 > 0 and result.0 * bottom == top * result.1

  (quotient, rest) = (top.floor_div(bottom), top.floor_mod(bottom))
  if rest == 0 { return (quotient, 1) }
  (p, q) = lowest_terms(bottom, rest)
  (quotient * p + q, p)
}

proof fn lowest_terms_are_unique(a: Int, b: Int, c: Int, d: Int) {
  require b > 0, d > 0, a * d == c * b
  decreases b
  claim lowest_terms(a, b) == lowest_terms(c, d)

  prove a.floor_mod(b) * d == c.floor_mod(d) * b

  if a.floor_mod(b) > 0 {
    lowest_terms_are_unique(b, a.floor_mod(b), d, c.floor_mod(d))
  }
}

// How fractions are worked out by hand.

proof fn is_a_ratio(a: Fraction) { claim a == ratio(a.top, a.bottom) }

pub proof fn equal_ratios(a: Int, b: Int, c: Int, d: Int) {
  require b > 0, d > 0, a * d == c * b
  claim ratio(a, b) == ratio(c, d)

  lowest_terms_are_unique(a, b, c, d)
}

pub proof fn zero_ratio(top: Int, bottom: Int) {
  require bottom > 0
  claim (ratio(top, bottom) == whole(0)) == (top == 0)
}

pub proof fn sum_of_ratios(a: Int, b: Int, c: Int, d: Int) {
  require b > 0, d > 0
  claim ratio(a, b).plus(ratio(c, d)) == ratio(a * d + c * b, b * d)

  (x, y) = (ratio(a, b), ratio(c, d))
  equal_ratios(x.top * y.bottom + y.top * x.bottom, x.bottom * y.bottom, a * d + c * b, b * d)
}

pub proof fn product_of_ratios(a: Int, b: Int, c: Int, d: Int) {
  require b > 0, d > 0
  claim ratio(a, b).times(ratio(c, d)) == ratio(a * c, b * d)

  (x, y) = (ratio(a, b), ratio(c, d))
  equal_ratios(x.top * y.top, x.bottom * y.bottom, a * c, b * d)
}

pub proof fn negated_ratio(top: Int, bottom: Int) {
  require bottom > 0
  claim whole(-1).times(ratio(top, bottom)) == ratio(-top, bottom)
}

pub proof fn product_of_wholes(a: Int, b: Int) { claim whole(a).times(whole(b)) == whole(a * b) }

// The laws of 0 and 1, which the prover applies by itself.

proof fn zero_sums(a: Fraction) {
  about a.plus(whole(0))
  about whole(0).plus(a)
  claim a.plus(whole(0)) == a and whole(0).plus(a) == a
}

proof fn zero_products(a: Fraction) {
  about a.times(whole(0))
  about whole(0).times(a)
  claim a.times(whole(0)) == whole(0) and whole(0).times(a) == whole(0)
}

pub proof fn one_products(a: Fraction) {
  about a.times(whole(1))
  about whole(1).times(a)
  claim a.times(whole(1)) == a and whole(1).times(a) == a

  product_of_ratios(a.top, a.bottom, 1, 1)
}

// The other laws have to be cited, since together they'd give the prover too much to try.

pub proof fn opposites_cancel(a: Fraction) {
  claim a.plus(whole(-1).times(a)) == whole(0)

  is_a_ratio(a)
  negated_ratio(a.top, a.bottom)
  sum_of_ratios(a.top, a.bottom, -a.top, a.bottom)
}

pub proof fn zero_has_no_factors(a: Fraction, b: Fraction) {
  claim (a.times(b) == whole(0)) == (a == whole(0) or b == whole(0))

  zero_ratio(a.top, a.bottom)
}

pub proof fn products_distribute(a: Fraction, b: Fraction, c: Fraction) {
  claim a.times(b.plus(c)) == a.times(b).plus(a.times(c))

  is_a_ratio(a)
  (top, bottom) = (b.top * c.bottom + c.top * b.bottom, b.bottom * c.bottom)
  product_of_ratios(a.top, a.bottom, top, bottom)
  (p, q, r, s) = (a.top * b.top, a.bottom * b.bottom, a.top * c.top, a.bottom * c.bottom)
  sum_of_ratios(p, q, r, s)
  equal_ratios(a.top * top, a.bottom * bottom, p * s + r * q, q * s)
}

pub proof fn sums_regroup(a: Fraction, b: Fraction, c: Fraction) {
  claim a.plus(b).plus(c) == a.plus(b.plus(c))

  is_a_ratio(c)
  sum_of_ratios(a.top * b.bottom + b.top * a.bottom, a.bottom * b.bottom, c.top, c.bottom)
  sum_of_ratios(a.top, a.bottom, b.top * c.bottom + c.top * b.bottom, b.bottom * c.bottom)
}

pub proof fn products_regroup(a: Fraction, b: Fraction, c: Fraction) {
  claim a.times(b).times(c) == a.times(b.times(c))

  is_a_ratio(a)
  product_of_ratios(a.top * b.top, a.bottom * b.bottom, c.top, c.bottom)
  product_of_ratios(a.top, a.bottom, b.top * c.top, b.bottom * c.bottom)
}

pub proof fn sums_commute(a: Fraction, b: Fraction) { claim a.plus(b) == b.plus(a) }

pub proof fn products_commute(a: Fraction, b: Fraction) { claim a.times(b) == b.times(a) }

pub proof fn factors_add(a: Fraction, b: Fraction, c: Fraction) {
  claim a.plus(b).times(c) == a.times(c).plus(b.times(c))

  products_distribute(c, a, b)
}

pub proof fn multiples_add(start: Fraction, factor: Fraction, a: Fraction, b: Fraction) {
  claim start.plus(factor.times(a)).plus(factor.times(b)) == start.plus(factor.times(a.plus(b)))

  products_distribute(factor, a, b)
  sums_regroup(start, factor.times(a), factor.times(b))
}

pub proof fn no_difference(a: Fraction, b: Fraction) {
  claim if a.plus(whole(-1).times(b)) == whole(0) { a == b }

  sums_swap(a, whole(-1).times(b), b)
  sums_regroup(a, b, whole(-1).times(b))
  opposites_cancel(b)
}

pub proof fn difference_restores(a: Fraction, b: Fraction) {
  claim a.plus(whole(-1).times(b)).plus(b) == a

  sums_swap(a, whole(-1).times(b), b)
  sums_regroup(a, b, whole(-1).times(b))
  opposites_cancel(b)
}

pub proof fn only_zero_adds_nothing(a: Fraction, b: Fraction) {
  claim if a.plus(b) == b { a == whole(0) }

  sums_regroup(a, b, whole(-1).times(b))
  opposites_cancel(b)
}

pub proof fn summands_cancel(start: Fraction, a: Fraction, b: Fraction) {
  require start.plus(a) == start.plus(b)
  claim a == b

  sums_swap(start, a, whole(-1).times(start))
  sums_swap(start, b, whole(-1).times(start))
  opposites_cancel(start)
}

pub proof fn sums_swap(a: Fraction, b: Fraction, c: Fraction) {
  claim a.plus(b).plus(c) == a.plus(c).plus(b)

  sums_regroup(a, b, c)
  sums_commute(b, c)
}

pub proof fn products_swap(a: Fraction, b: Fraction, c: Fraction) {
  claim a.times(b).times(c) == a.times(c).times(b)

  products_regroup(a, b, c)

  // Swap b and c.
  products_commute(b, c)

  // Part them again, now that they're swapped.
  products_regroup(a, c, b)
}

pub proof fn factors_cancel(a: Fraction, b: Fraction, factor: Fraction) {
  require factor != whole(0), a.times(factor) == b.times(factor)
  claim a == b

  factors_add(a, whole(-1).times(b), factor)
  products_regroup(whole(-1), b, factor)
  opposites_cancel(b.times(factor))
  zero_has_no_factors(a.plus(whole(-1).times(b)), factor)
  no_difference(a, b)
}

pub proof fn sums_interchange(a: Fraction, b: Fraction, c: Fraction, d: Fraction) {
  claim a.plus(b).plus(c.plus(d)) == a.plus(c).plus(b.plus(d))

  // Bring b and c together.
  sums_regroup(a, b, c.plus(d))
  sums_regroup(b, c, d)

  // Swap them.
  sums_commute(b, c)
  sums_regroup(c, b, d)

  // Part them again.
  sums_regroup(a, c, b.plus(d))
}

pub proof fn products_interchange(a: Fraction, b: Fraction, c: Fraction, d: Fraction) {
  claim a.times(b).times(c.times(d)) == a.times(c).times(b.times(d))

  // Bring b and c together.
  products_regroup(a, b, c.times(d))
  products_regroup(b, c, d)

  // Swap them.
  products_commute(b, c)

  // Part them again.
  products_regroup(c, b, d)
  products_regroup(a, c, b.times(d))
}

pub proof fn exponents_add(base: Fraction, m: Int, n: Int) {
  require m >= 0, n >= 0
  decreases n
  claim base.to_the(m + n) == base.to_the(m).times(base.to_the(n))

  if n > 0 {
    exponents_add(base, m, n - 1)
    products_regroup(base.to_the(m), base.to_the(n - 1), base)
  }
}

pub spec fn is_power_by_squaring(base: Fraction, exponent: Int) -> Bool {
  even_part = base.times(base).to_the(exponent / 2)
  base.to_the(exponent) == if exponent % 2 == 0 { even_part } else { even_part.times(base) }
}

pub proof fn power_by_squaring(base: Fraction, exponent: Int) {
  require exponent >= 0
  decreases exponent
  claim is_power_by_squaring(base, exponent)

  if exponent > 0 {
    power_by_squaring(base, exponent - 1)
    products_regroup(base.times(base).to_the(exponent / 2 - 1), base, base)
  }
}

pub proof fn exponents_multiply(base: Fraction, m: Int, n: Int) {
  require m >= 0, n >= 0
  decreases n
  claim base.to_the(m).to_the(n) == base.to_the(m * n)

  if n > 0 {
    exponents_multiply(base, m, n - 1)
    exponents_add(base, m * (n - 1), m)
  }
}
