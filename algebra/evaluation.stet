// Working out a polynomial's value.
//
// A high power of a fraction is long, and each sum or product of two long fractions needs a slow
// gcd. So neighboring terms are added before their common factor is multiplied in, as in Horner's
// rule. They're taken in halves, which leaves only a few sums that are long.

part of polynomial

// Up to this degree no power is long enough to repay sorting the terms.
const highest_plain_degree = 8

fn Polynomial.by_halves<V: Variable, C: Ring, E>(self, value_of: fn(V) -> C fails E) -> C fails E {
  // Asking in the terms' own order decides which failure comes first.
  var values = Map<V, C>()
  for term in @terms {
    for power in term.monomial.powers {
      if not values.has(power.variable) { values[power.variable] = value_of(power.variable) }
    }
  }

  single = as_one_term(@terms_in(TermOrder.lex(@variables_by_degree())), values)
  value_of_term(single.coefficient, single.monomial, variable => values[variable])
}

// Returns a term with the same value as all of these. Its monomial is their common factor.
fn as_one_term<V: Variable, C: Ring>(terms: [Term<V, C>], values: Map<V, C>) -> Term<V, C> {
  require not terms.is_empty()
  decreases terms.size

  if terms.size == 1 { return terms[0] }
  middle = terms.size / 2
  (upper, lower) = (as_one_term(terms[..middle], values), as_one_term(terms[middle..], values))
  common = upper.monomial.gcd(lower.monomial)
  coefficient = coefficient_over(upper, common, values).add(coefficient_over(lower, common, values))
  Term { coefficient, monomial: common }
}

// Returns the value of a term without one of its factors.
fn coefficient_over<V: Variable, C: Ring>(
  term: Term<V, C>,
  factor: Monomial<V>,
  values: Map<V, C>,
) -> C {
  rest = term.monomial.div(factor) else panic("a common factor divides each term")
  value_of_term(term.coefficient, rest, variable => values[variable])
}

fn value_of_term<V: Variable, C: Ring, E>(
  coefficient: C,
  monomial: Monomial<V>,
  value_of: fn(V) -> C fails E,
) -> C fails E {
  claim if succeeds and C.stands_for_numbers() {
    every point: Point<V> {
      if gives_values(value_of, point) {
        result.number() == coefficient.number().times(monomial.at(point))
      }
    }
  }

  var product = copy coefficient
  for j, power in monomial.powers {
    invariant every point: Point<V> {
      if C.stands_for_numbers() and gives_values(value_of, point) {
        product.number() == coefficient.number().times(product_at(monomial.powers[..j], point))
      }
    }

    product = product.mul(ring.power(value_of(power.variable), power.exponent))
    proof last_power_multiplies(coefficient.number(), monomial.powers[..j + 1])
  }

  product
}
