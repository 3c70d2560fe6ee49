// Ties the claims about polynomials to the proofs about their terms.

part of polynomial

internal proof fn same_combination<V: Variable, C: Field>(
  a: [Polynomial<V, C>],
  b: [Polynomial<V, C>],
  a_runs: [List<Term<V, C>>],
  b_runs: [List<Term<V, C>>],
  point: Point<V>,
) {
  require a.size == b.size, a_runs.size == a.size, b_runs.size == a.size
  require every i in 0..a.size { a[i].at(point) == total(a_runs[i], point) }
  require every i in 0..a.size { b[i].at(point) == total(b_runs[i], point) }
  decreases a.size
  claim sum_of_products(a, b, point) == combination(a_runs, b_runs, point)

  last = a.size - 1
  if last >= 0 {
    same_combination(a[..last], b[..last], a_runs[..last], b_runs[..last], point)
  }
}

proof fn terms_of_parts<V: Variable, C: Ring>(parts: [Polynomial<V, C>], point: Point<V>) {
  decreases parts.size
  claim total(parts.flat_map(part => part.terms), point) == sum_at(parts, point)

  if parts.last() is some(last) {
    earlier = parts[..parts.size - 1]
    terms_of_parts(earlier, point)
    terms.total_of_join(earlier.flat_map(part => part.terms), last.terms, point)
  }
}

spec fn moved_for<V: Variable, C: Ring>(
  variables: [V],
  replacements: Map<V, Polynomial<V, C>>,
  point: Point<V>,
) -> Point<V> {
  claim every variable: V {
    value_at(variable, result)
      == if variables.has(variable) and replacements.get(variable) is some(replacement) {
        replacement.at(point)
      } else {
        value_at(variable, point)
      }
  }

  last = variables.last() else return point
  earlier = moved_for(variables[..variables.size - 1], replacements, point)
  replacement = replacements.get(last) else return earlier
  earlier.with_entry(last, replacement.at(point))
}

spec fn is_replaced_power<V: Variable, C: Ring>(
  replaced: Polynomial<V, C>,
  power: Power<V>,
  replacements: Map<V, Polynomial<V, C>>,
) -> Bool {
  if C.stands_for_numbers() and replacements.get(power.variable) is some(replacement) {
    every point: Point<V> {
      replaced.at(point) == replacement.at(point).to_the(power.exponent)
    }
  } else {
    true
  }
}

spec fn are_replaced_powers<V: Variable, C: Ring>(
  replaced_powers: Map<Power<V>, Polynomial<V, C>>,
  replacements: Map<V, Polynomial<V, C>>,
) -> Bool {
  every power, replaced in replaced_powers { is_replaced_power(replaced, power, replacements) }
}

spec fn is_split_of<V: Variable, C: Ring>(
  kept: Monomial<V>,
  replaced: Polynomial<V, C>,
  powers: [Power<V>],
  replacements: Map<V, Polynomial<V, C>>,
) -> Bool {
  not C.stands_for_numbers() or every point: Point<V> {
    kept.at(point).times(replaced.at(point)) == product_at(powers, moved_by(replacements, point))
  }
}

// Each pair has what's kept and what's replaced.
proof fn split_grows<V: Variable, C: Ring>(
  before: (Monomial<V>, Polynomial<V, C>),
  after: (Monomial<V>, Polynomial<V, C>),
  powers: [Power<V>],
  replacements: Map<V, Polynomial<V, C>>,
) {
  require powers.size > 0, is_split_of(before.0, before.1, powers[..powers.size - 1], replacements)

  spec last = powers[powers.size - 1]

  require not C.stands_for_numbers()
    or if replacements.get(last.variable) is some(replacement) {
      identical(after.0, before.0) and every point: Point<V> {
        after.1.at(point) == before.1.at(point).times(replacement.at(point).to_the(last.exponent))
      }
    } else {
      identical(after.1, before.1) and every point: Point<V> {
        after.0.at(point)
          == before.0.at(point).times(value_at(last.variable, point).to_the(last.exponent))
      }
    }

  claim is_split_of(after.0, after.1, powers, replacements)

  if not C.stands_for_numbers() { return }
  prove every point: Point<V> {
    after.0.at(point).times(after.1.at(point)) == product_at(powers, moved_by(replacements, point))
  } by {
    (kept, replaced) = (before.0.at(point), before.1.at(point))
    gained = value_at(last.variable, moved_by(replacements, point)).to_the(last.exponent)
    fraction.products_regroup(kept, replaced, gained)
    fraction.products_regroup(kept, gained, replaced)
    fraction.products_commute(gained, replaced)
  }
}

spec fn is_substitution<V: Variable, C: Ring>(
  substituted: [Term<V, C>],
  original: [Term<V, C>],
  replacements: Map<V, Polynomial<V, C>>,
) -> Bool {
  not C.stands_for_numbers() or every point: Point<V> {
    total(substituted, point) == total(original, moved_by(replacements, point))
  }
}

proof fn substitution_grows<V: Variable, C: Ring>(
  before: [Term<V, C>],
  after: [Term<V, C>],
  original: [Term<V, C>],
  replacements: Map<V, Polynomial<V, C>>,
  factor: Term<V, C>,
  replaced: Polynomial<V, C>,
) {
  require original.size > 0, is_substitution(before, original[..original.size - 1], replacements)

  spec last = original[original.size - 1]

  require is_split_of(factor.monomial, replaced, last.monomial.powers, replacements)
  require factor.coefficient.number() == last.coefficient.number()
  require terms.is_sum_with_multiple(after, before, factor, replaced.terms)

  claim is_substitution(after, original, replacements)

  if not C.stands_for_numbers() { return }
  prove every point: Point<V> {
    total(after, point) == total(original, moved_by(replacements, point))
  } by {
    fraction.products_regroup(
      last.coefficient.number(),
      factor.monomial.at(point),
      replaced.at(point),
    )
  }
}

internal proof fn leads_come_first<V: Variable, C: Ring>(
  polynomial: Polynomial<V, C>,
  run: [Term<V, C>],
  order: TermOrder<V>,
) {
  require is_modeled<V, C>(), is_run(run, order.weights()), terms.agree(run, polynomial.terms)
  claim run.is_empty() == polynomial.terms.is_empty()
  claim run.is_empty() or polynomial.has_lead(run[0].monomial, order)
  claim every lead: Monomial<V> {
    if polynomial.has_lead(lead, order) { run.size > 0 and run[0].monomial == lead }
  } by {
    term_forms.monomials_carry_over(run, order.weights(), polynomial.terms)
    term_forms.monomials_carry_over(polynomial.terms, default_weights<V>(), run)
    if run.size > 0 { term_order.weights_differ(order, run[0].monomial, lead) }
  }

  term_forms.monomials_carry_over(run, order.weights(), polynomial.terms)
  term_forms.monomials_carry_over(polynomial.terms, default_weights<V>(), run)
  prove polynomial.terms.is_empty()
    or any term in run { term.monomial == polynomial.terms[0].monomial }
}

proof fn nothing_is_left<V: Variable, C: Field>(
  remainder: Polynomial<V, C>,
  settled: [Term<V, C>],
  divisors: [Polynomial<V, C>],
  runs: [List<Term<V, C>>],
  order: TermOrder<V>,
) {
  require is_modeled<V, C>(), terms.agree(remainder.terms, settled), runs.size == divisors.size
  require every at in 0..runs.size {
    is_run(runs[at], order.weights()) and terms.agree(runs[at], divisors[at].terms)
  }

  require every term in settled { reduction.is_irreducible(term.monomial, runs) }
  claim every at in 0..runs.size { not divisors[at].applies_to(remainder, order) } by {
    term_forms.monomials_carry_over(remainder.terms, default_weights<V>(), settled)
    leads_come_first(divisors[at], runs[at], order)
  }
}
