// Why `combine` multiplies and divides monomials' values.

part of monomial

spec fn combines<V: Variable>(
  operation: Operation,
  left: [Power<V>],
  right: [Power<V>],
  out: [Power<V>],
) -> Bool {
  every point: Point<V> {
    is_result_of(
      operation,
      product_at(left, point),
      product_at(right, point),
      product_at(out, point),
    )
  }
}

spec fn is_result_of(operation: Operation, left: Fraction, right: Fraction, out: Fraction) -> Bool {
  match operation {
    :product => out == left.times(right)
    :quotient => out.times(right) == left
    :lcm | :gcd => true
  }
}

internal spec fn grew_by<V: Variable>(
  before: [Power<V>],
  after: [Power<V>],
  variable: V,
  exponent: Int,
) -> Bool {
  if exponent == 0 { return identical(after, before) }
  after.last() is some(last)
    and last.variable == variable
    and last.exponent == exponent
    and identical(after[..after.size - 1], before)
}

proof fn growth_multiplies<V: Variable>(
  before: [Power<V>],
  after: [Power<V>],
  variable: V,
  exponent: Int,
  point: Point<V>,
) {
  require grew_by(before, after, variable, exponent)
  claim product_at(after, point)
    == product_at(before, point).times(power_at(variable, exponent, point))
}

// Each triple has the left side, the right side and the result.
proof fn column_combines<V: Variable>(
  operation: Operation,
  before: ([Power<V>], [Power<V>], [Power<V>]),
  after: ([Power<V>], [Power<V>], [Power<V>]),
  variable: V,
  exponents: (Int, Int, Int),
) {
  require combines(operation, before.0, before.1, before.2)
  require grew_by(before.0, after.0, variable, exponents.0)
  require grew_by(before.1, after.1, variable, exponents.1)
  require grew_by(before.2, after.2, variable, exponents.2)
  require operation is not :product or exponents.2 == exponents.0 + exponents.1
  require operation is not :quotient or exponents.2 == exponents.0 - exponents.1
  claim combines(operation, after.0, after.1, after.2)

  prove every point: Point<V> {
    is_result_of(
      operation,
      product_at(after.0, point),
      product_at(after.1, point),
      product_at(after.2, point),
    )
  } by {
    // Each side gains a power of the same base.
    growth_multiplies(before.0, after.0, variable, exponents.0, point)
    growth_multiplies(before.1, after.1, variable, exponents.1, point)

    // So does the result.
    growth_multiplies(before.2, after.2, variable, exponents.2, point)
    base = value_at(variable, point)
    (right, right_power) = (product_at(before.1, point), base.to_the(exponents.1))
    if operation is :product {
      exponents_add(base, exponents.0, exponents.1)
      products_interchange(
        product_at(before.0, point),
        base.to_the(exponents.0),
        right,
        right_power,
      )
    } else {
      exponents_add(base, exponents.2, exponents.1)
      products_interchange(
        product_at(before.2, point),
        base.to_the(exponents.2),
        right,
        right_power,
      )
    }
  }
}

internal proof fn last_power_multiplies<V: Variable>(factor: Fraction, powers: [Power<V>]) {
  require powers.size > 0

  spec (earlier, last) = (powers[..powers.size - 1], powers[powers.size - 1])
  claim every point: Point<V> {
    factor.times(product_at(powers, point)) == factor
      .times(product_at(earlier, point))
      .times(power_at(last.variable, last.exponent, point))
  } by {
    fraction.products_regroup(
      factor,
      product_at(earlier, point),
      power_at(last.variable, last.exponent, point),
    )
  }
}
