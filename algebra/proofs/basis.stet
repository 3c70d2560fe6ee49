// Ties the claims about a Basis to the proof about its completion.

part of basis

spec fn are_sorted_copies<V: Variable, C: Field>(
  runs: [List<Term<V, C>>],
  polynomials: [Polynomial<V, C>],
) -> Bool {
  runs.size == polynomials.size
    and every at in 0..runs.size { agree(runs[at], polynomials[at].terms) }
}

// The completion of a basis that has no list. No claim uses what this gives for one that has.
spec fn Basis.plain(self) -> Completion<V, C> {
  if @work is :plain(plain) { plain } else { Completion<V, C>([], TermOrder.lex()) }
}

// No probe that cancels the equations can tell the two apart (see probes.stet).
pub spec fn Basis.are_congruent(self, a: Polynomial<V, C>, b: Polynomial<V, C>) -> Bool {
  not @has_modeled_order() or have_congruent_terms(@plain(), a.terms, b.terms)
}

proof fn combination_is_congruent<V: Variable, C: Field>(
  basis: Basis<V, C>,
  a: Polynomial<V, C>,
  b: Polynomial<V, C>,
) {
  require basis.has_modeled_order(), differ_by_combination(a, b, basis.equations)
  claim basis.are_congruent(a, b)

  prove every factors: List<Polynomial<V, C>> {
    if factors.size == basis.equations.size
        and (every point: Point<V> {
          sum_of_products(factors, basis.equations, point).plus(b.at(point)) == a.at(point)
        }) {
      basis.are_congruent(a, b)
    }
  } by {
    (runs, equations) = (factors.map(factor => factor.terms), basis.plain().equations)
    prove every point: Point<V> {
      reduction.combination(runs, equations, point).plus(b.at(point)) == a.at(point)
    } by {
      polynomial.same_combination(factors, basis.equations, runs, equations, point)
    }

    term_forms.combinations_are_congruent(a.terms, b.terms, runs, equations)
  }
}

proof fn simplified_terms_are_unique<V: Variable, C: Field>(
  basis: Basis<V, C>,
  a: [Term<V, C>],
  b: [Term<V, C>],
) {
  require basis.has_modeled_order()

  spec (divisors, weights) = (basis.plain().divisors, term_order.default_weights<V>())

  require basis.is_complete(), have_congruent_terms(basis.plain(), a, b)
  require is_run(a, weights), every term in a { is_irreducible(term.monomial, divisors) }
  require is_run(b, weights), every term in b { is_irreducible(term.monomial, divisors) }

  claim are_same_terms(a, b)

  completion.sound_completions_have_bases(basis.plain())
  completion.irreducible_is_remainder(a, divisors)

  // b is a remainder too.
  completion.irreducible_is_remainder(b, divisors)
  criterion.remainders_are_unique(
    form_of(a),
    form_of(b),
    forms_of(divisors),
    forms_of(basis.plain().equations),
    basis.order().weights(),
  )
  term_forms.runs_are_sorted(a, weights)

  // b is in order too.
  term_forms.runs_are_sorted(b, weights)
  forms.sorted_forms_are_unique(form_of(a), form_of(b), weights)
  term_forms.same_form_same_terms(a, b)
}

proof fn difference_is_congruent<V: Variable, C: Field>(
  basis: Basis<V, C>,
  a: Polynomial<V, C>,
  b: Polynomial<V, C>,
  difference: Polynomial<V, C>,
) {
  require basis.has_modeled_order()
  require every point: Point<V> {
    difference.at(point) == a.at(point).plus(whole(-1).times(b.at(point)))
  }

  claim basis.are_congruent(a, b) == have_congruent_terms(basis.plain(), difference.terms, [])

  prove every point: Point<V> {
    terms.total(difference.terms + b.terms, point) == a.at(point)
  } by {
    terms.total_of_join(difference.terms, b.terms, point)
    fraction.difference_restores(a.at(point), b.at(point))
  }

  term_forms.agreeing_terms_read_alike(difference.terms + b.terms, a.terms)
  prove form_of(difference.terms + b.terms) == form_of(difference.terms) + form_of(b.terms)
  prove every probe: Probe {
    (probe.read(form_of(a.terms)) == probe.read(form_of(b.terms)))
      == (probe.read(form_of(difference.terms)) == probe.read(form_of<V, C>([])))
  } by {
    probes.readings_add(probe, form_of(difference.terms), form_of(b.terms))
    fraction.only_zero_adds_nothing(
      probe.read(form_of(difference.terms)),
      probe.read(form_of(b.terms)),
    )
  }
}

proof fn divisor_applies_to_lead<V: Variable, C: Field>(
  basis: Basis<V, C>,
  combination: Polynomial<V, C>,
  zero: Polynomial<V, C>,
  lead: Monomial<V>,
) {
  require basis.has_modeled_order(), basis.is_complete(), zero.terms.is_empty()
  require differ_by_combination(combination, zero, basis.equations),
    combination.has_lead(lead, basis.order())
  claim not is_irreducible(lead, basis.plain().divisors)

  (divisors, form, weights) =
    (basis.plain().divisors, form_of(combination.terms), basis.order().weights())
  combination_is_congruent(basis, combination, zero)
  prove form_of(zero.terms) == []
  completion.sound_completions_have_bases(basis.plain())
  term_forms.runs_are_sorted(combination.terms, term_order.default_weights<V>())
  forms.sorted_coefficients(form, term_order.default_weights<V>())
  prove any part in form { part.monomial == lead.exponents() } by {
    if combination.terms.find_where(term => term.monomial == lead) is some(at) {
      prove form[at].monomial == lead.exponents()
    }
  }

  prove every at in 0..form.size {
    form[at].monomial == lead.exponents() or weights.weigh(form[at].monomial) < lead.weight(weights)
  } by {
    term_order.weights_differ(basis.order(), combination.terms[at].monomial, lead)
  }

  criterion.leads_are_divisible(
    form,
    lead.exponents(),
    forms_of(divisors),
    forms_of(basis.plain().equations),
    weights,
  )
  completion.irreducible_is_standard(lead, divisors)
}

proof fn divisors_are_a_basis<V: Variable, C: Field>(
  basis: Basis<V, C>,
  divisors: [Polynomial<V, C>],
) {
  require basis.has_modeled_order()

  spec (runs, order) = (basis.plain().divisors, basis.order())

  require basis.is_complete(), are_sorted_copies(runs, divisors)

  claim is_groebner_basis(divisors, basis.equations, order)

  prove every at in 0..runs.size {
    runs[at].is_empty() or divisors[at].has_lead(runs[at][0].monomial, order)
  } by {
    polynomial.leads_come_first(divisors[at], runs[at], order)
  }

  prove every combination: Polynomial<V, C> {
    every zero: Polynomial<V, C> {
      every lead: Monomial<V> {
        if zero.terms.is_empty()
            and differ_by_combination(combination, zero, basis.equations)
            and combination.has_lead(lead, order) {
          not is_irreducible(lead, runs)
        }
      }
    }
  } by {
    divisor_applies_to_lead(basis, combination, zero, lead)
  }
}

pub spec fn Basis.has_divisors(self, divisors: [Polynomial<V, C>]) -> Bool {
  @nonzero.is_empty() and are_sorted_copies(@plain().divisors, divisors)
}

proof fn equations_match<V: Variable, C: Field>(a: Basis<V, C>, b: Basis<V, C>) {
  require a.has_modeled_order(), b.has_modeled_order()
  require identical(a.equations, b.equations), identical(a.order(), b.order())

  spec (first, second) = (a.plain().equations, b.plain().equations)
  claim forms_of(first) == forms_of(second)

  prove every at in 0..a.equations.size { form_of(first[at]) == form_of(second[at]) } by {
    term_forms.runs_are_unique(first[at], second[at], a.order().weights())
  }
}

proof fn completions_match<V: Variable, C: Field>(a: Basis<V, C>, b: Basis<V, C>) {
  require a.has_modeled_order(), b.has_modeled_order(), a.is_complete(), b.is_complete()
  require identical(a.equations, b.equations), identical(a.order(), b.order())
  claim forms_of(a.plain().divisors) == forms_of(b.plain().divisors)

  (first, second, weights) = (a.plain(), b.plain(), a.order().weights())
  equations_match(a, b)

  // Both are reduced bases, and there's only one of those.
  completion.sound_completions_have_bases(first)
  completion.sound_completions_have_bases(second)
  reduced.reduced_bases_are_unique(
    forms_of(first.divisors),
    forms_of(second.divisors),
    forms_of(first.equations),
    weights,
  )
}

proof fn copies_match<V: Variable, C: Field>(
  a_runs: [List<Term<V, C>>],
  b_runs: [List<Term<V, C>>],
  a: [Polynomial<V, C>],
  b: [Polynomial<V, C>],
  at: Int,
) {
  require is_modeled<V, C>(), forms_of(a_runs) == forms_of(b_runs), 0 <= at < a.size
  require are_sorted_copies(a_runs, a), are_sorted_copies(b_runs, b)
  claim are_same_terms(a[at].terms, b[at].terms)

  (first, second, weights) = (a[at].terms, b[at].terms, term_order.default_weights<V>())
  term_forms.agreeing_forms(a_runs[at], first)

  // The second agrees with its run too.
  term_forms.agreeing_forms(b_runs[at], second)
  forms.values_decide_coefficients(form_of(first), form_of(second))
  forms.sorted_forms_are_unique(form_of(first), form_of(second), weights)
  term_forms.same_form_same_terms(first, second)
}
