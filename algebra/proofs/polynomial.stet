// Ties the claims about polynomials to the proofs about their terms.

part of polynomial

internal proof fn same_combination<V: Variable, C: Field>(
  a: [Polynomial<V, C>],
  b: [Polynomial<V, C>],
  a_runs: [List<Term<V, C>>],
  b_runs: [List<Term<V, C>>],
  point: Point<V>,
) {
  require a.size == b.size, a_runs.size == a.size, b_runs.size == a.size
  require every i in 0..a.size { a[i].at(point) == total(a_runs[i], point) }
  require every i in 0..a.size { b[i].at(point) == total(b_runs[i], point) }
  decreases a.size
  claim sum_of_products(a, b, point) == combination(a_runs, b_runs, point)

  last = a.size - 1
  if last >= 0 {
    same_combination(a[..last], b[..last], a_runs[..last], b_runs[..last], point)
  }
}

proof fn terms_of_parts<V: Variable, C: Ring>(parts: [Polynomial<V, C>], point: Point<V>) {
  decreases parts.size
  claim total(parts.flat_map(part => part.terms), point) == sum_at(parts, point)

  if parts.last() is some(last) {
    earlier = parts[..parts.size - 1]
    terms_of_parts(earlier, point)
    terms.total_of_join(earlier.flat_map(part => part.terms), last.terms, point)
  }
}

internal proof fn leads_come_first<V: Variable, C: Ring>(
  polynomial: Polynomial<V, C>,
  run: [Term<V, C>],
  order: TermOrder<V>,
) {
  require is_modeled<V, C>(), is_run(run, order.weights()), terms.agree(run, polynomial.terms)
  claim run.is_empty() == polynomial.terms.is_empty()
  claim run.is_empty() or polynomial.has_lead(run[0].monomial, order)
  claim every lead: Monomial<V> {
    if polynomial.has_lead(lead, order) { run.size > 0 and run[0].monomial == lead }
  } by {
    term_forms.monomials_carry_over(run, order.weights(), polynomial.terms)
    term_forms.monomials_carry_over(polynomial.terms, default_weights<V>(), run)
    if run.size > 0 { term_order.weights_differ(order, run[0].monomial, lead) }
  }

  term_forms.monomials_carry_over(run, order.weights(), polynomial.terms)
  term_forms.monomials_carry_over(polynomial.terms, default_weights<V>(), run)
  prove polynomial.terms.is_empty()
    or any term in run { term.monomial == polynomial.terms[0].monomial }
}

proof fn nothing_is_left<V: Variable, C: Field>(
  remainder: Polynomial<V, C>,
  settled: [Term<V, C>],
  divisors: [Polynomial<V, C>],
  runs: [List<Term<V, C>>],
  order: TermOrder<V>,
) {
  require is_modeled<V, C>(), terms.agree(remainder.terms, settled), runs.size == divisors.size
  require every at in 0..runs.size {
    is_run(runs[at], order.weights()) and terms.agree(runs[at], divisors[at].terms)
  }

  require every term in settled { reduction.is_irreducible(term.monomial, runs) }
  claim every at in 0..runs.size { not divisors[at].applies_to(remainder, order) } by {
    term_forms.monomials_carry_over(remainder.terms, default_weights<V>(), settled)
    leads_come_first(divisors[at], runs[at], order)
  }
}
