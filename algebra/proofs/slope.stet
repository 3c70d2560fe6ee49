// Why lowering an exponent, and multiplying by what it was, gives the slope.

part of monomial

proof fn flat_without<V: Variable>(powers: [Power<V>], variable: V, point: Point<V>) {
  require every power in powers { power.place() != place_of(variable) }
  decreases powers.size
  claim slope_at(powers, variable, point) == whole(0)

  if powers.size > 0 { flat_without(powers[..powers.size - 1], variable, point) }
}

internal proof fn absent_is_flat<V: Variable>(monomial: Monomial<V>, variable: V) {
  spec is_absent =
    has_places<V>() and not Vector.single(place_of(variable), 1).divides(monomial.exponents())
  claim every point: Point<V> {
    if is_absent { slope_at(monomial.powers, variable, point) == whole(0) }
  } by {
    flat_without(monomial.powers, variable, point)
  }
}

spec fn lowered<V: Variable>(powers: [Power<V>], variable: V) -> [Power<V>] {
  claim every each in result {
    any power in powers { each.place() == power.place() }
  }

  claim if is_ascending(powers) { is_ascending(result) }

  last = powers.last() else return []
  earlier = powers[..powers.size - 1]
  if last.variable != variable { return lowered(earlier, variable) + [last] }
  if last.exponent == 1 {
    earlier
  } else {
    earlier + [Power { ..last, exponent: last.exponent - 1 }]
  }
}

proof fn lowering_divides<V: Variable>(powers: [Power<V>], variable: V) {
  require has_places<V>(), exponents_of(powers).get(place_of(variable)) > 0
  decreases powers.size
  claim every place: Place {
    exponents_of(lowered(powers, variable)).get(place)
      == exponents_of(powers).get(place) - if place == place_of(variable) { 1 } else { 0 }
  }

  if powers.last() is some(last) and last.variable != variable {
    lowering_divides(powers[..powers.size - 1], variable)
  }
}

proof fn slope_of_lowered<V: Variable>(powers: [Power<V>], variable: V, point: Point<V>) {
  spec exponent = exponents_of(powers).get(place_of(variable))

  require has_places<V>(), is_ascending(powers), exponent > 0
  decreases powers.size

  claim slope_at(powers, variable, point)
    == whole(exponent).times(product_at(lowered(powers, variable), point))

  (earlier, last) = (powers[..powers.size - 1], powers[powers.size - 1])
  unfold slope_at(powers, variable, point)
  (others, own) = (product_at(earlier, point), power_at(last.variable, last.exponent, point))
  (others_slope, own_slope) = (slope_at(earlier, variable, point), last.slope(variable, point))
  if last.variable == variable {
    flat_without(earlier, variable, point)
    rest = power_at(variable, exponent - 1, point)
    prove last.exponent == exponent
    prove product_at(lowered(powers, variable), point) == others.times(rest)
    one_side_slopes(others, own, others_slope, own_slope, whole(exponent), rest)
  } else {
    prove exponents_of(earlier).get(place_of(variable)) == exponent
    slope_of_lowered(earlier, variable, point)
    rest = product_at(lowered(earlier, variable), point)
    prove product_at(lowered(powers, variable), point) == rest.times(own)
    one_side_slopes(others, own, others_slope, own_slope, whole(exponent), rest)
  }
}

// The product rule, where one side is flat and the other's slope is n times the rest.
proof fn one_side_slopes(
  a: Fraction,
  b: Fraction,
  a_slope: Fraction,
  b_slope: Fraction,
  n: Fraction,
  rest: Fraction,
) {
  spec slope = a_slope.times(b).plus(a.times(b_slope))
  claim if a_slope == whole(0) and b_slope == n.times(rest) { slope == n.times(a.times(rest)) }
  claim if b_slope == whole(0) and a_slope == n.times(rest) { slope == n.times(rest.times(b)) }

  fraction.products_regroup(a, n, rest)
  fraction.products_commute(a, n)
  fraction.products_regroup(n, a, rest)
}

internal proof fn power_rule<V: Variable>(
  monomial: Monomial<V>,
  quotient: Monomial<V>,
  variable: V,
  point: Point<V>,
) {
  require has_places<V>()
  require quotient.exponents().times(Vector.single(place_of(variable), 1)) == monomial.exponents()
  claim slope_at(monomial.powers, variable, point)
    == whole(monomial.exponents().get(place_of(variable))).times(quotient.at(point))

  lowering_divides(monomial.powers, variable)
  vectors.equal_by_places(quotient.exponents(), exponents_of(lowered(monomial.powers, variable)))
  same_powers(quotient.powers, lowered(monomial.powers, variable))
  slope_of_lowered(monomial.powers, variable, point)
}
