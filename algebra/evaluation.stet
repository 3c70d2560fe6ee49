// Working out a polynomial's value.
//
// A high power of a fraction is long, and each sum or product of two long fractions needs a slow
// gcd. So neighboring terms are added before their common factor is multiplied in, as in Horner's
// rule. They're taken in halves, which leaves only a few sums that are long.

part of polynomial

// Up to this degree no power is long enough to repay sorting the terms.
const highest_plain_degree = 8

fn Polynomial.by_halves<V: Variable, C: Ring, E>(self, value_of: fn(V) -> C fails E) -> C fails E {
  claim if succeeds and C.stands_for_numbers() {
    every point: Point<V> {
      if gives_values(value_of, point) { result.number() == @at(point) }
    }
  }

  // Asking in the terms' own order decides which failure comes first.
  var values = Map<V, C>()
  for term in @terms {
    invariant every point: Point<V> {
      if gives_values(value_of, point) { are_values(values, point) }
    }

    for power in term.monomial.powers {
      invariant every point: Point<V> {
        if gives_values(value_of, point) { are_values(values, point) }
      }

      if not values.has(power.variable) { values[power.variable] = value_of(power.variable) }
    }
  }

  single = as_one_term(@terms_in(TermOrder.lex(@variables_by_degree())), values)
  value_of_term(single.coefficient, single.monomial, variable => values[variable])
}

// Returns a term with the same value as all of these. Its monomial is their common factor.
fn as_one_term<V: Variable, C: Ring>(terms: [Term<V, C>], values: Map<V, C>) -> Term<V, C> {
  require not terms.is_empty()
  decreases terms.size
  claim if C.stands_for_numbers() {
    every point: Point<V> {
      if are_values(values, point) { result.at(point) == total(terms, point) }
    }
  }

  proof totals_of_one(terms[0])
  if terms.size == 1 { return terms[0] }
  middle = terms.size / 2
  (upper, lower) = (as_one_term(terms[..middle], values), as_one_term(terms[middle..], values))
  common = upper.monomial.gcd(lower.monomial)
  (first, second) =
    (coefficient_over(upper, common, values), coefficient_over(lower, common, values))
  prove every point: Point<V> {
    first.number().plus(second.number()).times(common.at(point))
      == first.number().times(common.at(point)).plus(second.number().times(common.at(point)))
  } by {
    fraction.factors_add(first.number(), second.number(), common.at(point))
  }

  prove identical(terms, terms[..middle] + terms[middle..])
  proof totals_add(terms[..middle], terms[middle..])
  Term { coefficient: first.add(second), monomial: common }
}

// Returns the value of a term without one of its factors.
fn coefficient_over<V: Variable, C: Ring>(
  term: Term<V, C>,
  factor: Monomial<V>,
  values: Map<V, C>,
) -> C {
  claim if C.stands_for_numbers() {
    every point: Point<V> {
      if are_values(values, point) { result.number().times(factor.at(point)) == term.at(point) }
    }
  }

  rest = term.monomial.div(factor) else panic("a common factor divides each term")
  prove every point: Point<V> {
    term.coefficient.number().times(rest.at(point)).times(factor.at(point)) == term.at(point)
  } by {
    fraction.products_regroup(term.coefficient.number(), rest.at(point), factor.at(point))
  }

  value_of_term(term.coefficient, rest, variable => values[variable])
}

fn value_of_term<V: Variable, C: Ring, E>(
  coefficient: C,
  monomial: Monomial<V>,
  value_of: fn(V) -> C fails E,
) -> C fails E {
  claim if succeeds and C.stands_for_numbers() {
    every point: Point<V> {
      if gives_values(value_of, point) {
        result.number() == coefficient.number().times(monomial.at(point))
      }
    }
  }

  var product = copy coefficient
  for j, power in monomial.powers {
    invariant every point: Point<V> {
      if C.stands_for_numbers() and gives_values(value_of, point) {
        product.number() == coefficient.number().times(product_at(monomial.powers[..j], point))
      }
    }

    product = product.mul(ring.power(value_of(power.variable), power.exponent))
    proof last_power_multiplies(coefficient.number(), monomial.powers[..j + 1])
  }

  product
}

spec fn are_values<V: Variable, C: Ring>(values: Map<V, C>, point: Point<V>) -> Bool {
  every variable, value in values { value.number() == value_at(variable, point) }
}
