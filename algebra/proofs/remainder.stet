// Why a remainder is congruent to its formula (see probes.stet).

part of remainder

internal spec fn have_congruent_terms<V: Variable, C: Field>(
  found: Completion<V, C>,
  a: [Term<V, C>],
  b: [Term<V, C>],
) -> Bool {
  not is_modeled<V, C>() or are_congruent(form_of(a), form_of(b), forms_of(found.equations))
}

internal spec fn is_simplified_by<V: Variable, C: Field>(
  found: Completion<V, C>,
  formula: Polynomial<V, C>,
) -> Bool {
  not is_modeled<V, C>()
    or every term in formula.terms { is_irreducible(term.monomial, found.divisors) }
}

proof fn agreeing_is_congruent<V: Variable, C: Field>(
  found: Completion<V, C>,
  a: [Term<V, C>],
  b: [Term<V, C>],
) {
  require is_modeled<V, C>(), agree(a, b)
  claim have_congruent_terms(found, a, b)

  term_forms.agreeing_terms_read_alike(a, b)
}

proof fn step_is_congruent<V: Variable, C: Field>(
  found: Completion<V, C>,
  before: [Term<V, C>],
  after: [Term<V, C>],
  step: Step<V, C>?,
) {
  spec (divisors, weights) = (found.divisors, found.order.weights())

  require is_modeled<V, C>(), found.is_sound()
  require match step {
    some(taken) => taken.divisor < divisors.size
      and terms.is_sum_with_multiple(before, after, taken.factor, divisors[taken.divisor])
    none => agree(after, before)
  }

  claim have_congruent_terms(found, before, after)

  if step is some(taken) {
    divisor = divisors[taken.divisor]
    limit = taken.factor.weight(weights) + terms.top_of(divisor, weights) + 1

    // The divisor is a combination of the equations, so its multiple is too.
    completion.sound_completions_have_bases(found)
    term_forms.multiple_differs_below(
      before,
      after,
      taken.factor,
      divisor,
      forms_of(divisors),
      weights,
      limit,
    )

    // So taking that multiple away leaves a congruent formula.
    probes.dividing_keeps_congruent(
      form_of(before),
      form_of(after),
      forms_of(divisors),
      weights,
      limit,
      forms_of(found.equations),
    )
  } else {
    agreeing_is_congruent(found, before, after)
  }
}
