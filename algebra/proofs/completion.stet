// Ties the state of a completion to the proof about its search.

part of completion

// The factor has this coefficient, and takes the divisor's lead up to this monomial.
spec fn raises<V: Variable, C: Field>(
  factor: Term<V, C>,
  divisor: [Term<V, C>],
  lead: Vector,
  coefficient: Fraction,
) -> Bool {
  divisor.size > 0
    and factor.coefficient.number() == coefficient
    and factor.monomial.exponents() == lead.over(divisor[0].monomial.exponents())
}

// Each pair has a factor and the divisor that it multiplies.
proof fn multiples_subtract<V: Variable, C: Field>(
  difference: [Term<V, C>],
  raised: [Term<V, C>],
  first: (Term<V, C>, [Term<V, C>]),
  second: (Term<V, C>, [Term<V, C>]),
  lead: Vector,
) {
  require has_places<V>(),
    raises(first.0, first.1, lead, whole(1)),
    raises(second.0, second.1, lead, whole(-1))
  require terms.is_sum_with_multiple(raised, [], first.0, first.1)
  require terms.is_sum_with_multiple(difference, raised, second.0, second.1)
  claim is_s_polynomial(form_of(difference), form_of(first.1), form_of(second.1), lead)

  prove every probe: Probe {
    probe.read(form_of(difference)) == read_at(probe, form_of(first.1), lead)
      .plus(whole(-1).times(read_at(probe, form_of(second.1), lead)))
  } by {
    models.reading_of_sum(probe, raised, [], first.0, first.1)
    models.reading_of_sum(probe, difference, raised, second.0, second.1)
    prove probe.read(form_of<V, C>([])) == whole(0)
    multiple = read_at(probe, form_of(first.1), lead)
    prove whole(1).times(multiple) == multiple
    prove probe.read(form_of(raised)) == multiple
  }
}
