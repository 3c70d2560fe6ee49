// Ties the code's terms, and the claims about their values, to forms. None of this is ever
// compiled.

import ./forms {
  Form, Part, have_same_values, is_sorted, plus_multiple, plus_product, two_to, value_of,
}
import ./fraction { Fraction, whole }
import ./monomial { Point, Power, exponents_of, product_at, value_at }
import ./probes { Probe, are_congruent, differ_below, is_monic }
import ./reduction { combination, rebuilds }
import ./ring { Field, Ring }
import ./terms { Term, agree, is_modeled, is_run, is_sum_with_multiple, top_of, total }
import ./variable { Variable, has_places, place_of }
import ./vectors { Vector }

internal spec fn part_of<V: Variable, C: Ring>(term: Term<V, C>) -> Part {
  Part { coefficient: term.coefficient.number(), monomial: term.monomial.exponents() }
}

internal spec fn form_of<V: Variable, C: Ring>(terms: [Term<V, C>]) -> Form {
  opaque

  claim result.size == terms.size
  claim every at in 0..terms.size { result[at] == part_of(terms[at]) }

  terms.map(term => part_of(term))
}

// Each variable whose place is before the end is 2 to the power that `scale` gives it.
spec fn is_scaled_before<V: Variable>(point: Point<V>, scale: Vector, end: Int) -> Bool {
  every variable: V {
    if place_of(variable).index < end {
      value_at(variable, point) == two_to(scale.get(place_of(variable)))
    }
  }
}

internal spec fn is_scaled<V: Variable>(point: Point<V>, scale: Vector) -> Bool {
  is_scaled_before(point, scale, V.row_size())
}

proof fn point_exists_before<V: Variable>(scale: Vector, end: Int) {
  require has_places<V>()
  decreases end

  spec exists = any point: Point<V> { is_scaled_before(point, scale, end) }
  claim exists

  if end <= 0 {
    prove is_scaled_before(SpecMap<V, Fraction>(), scale, end)
    return
  }

  point_exists_before<V>(scale, end - 1)
  prove every earlier: Point<V> {
    every last: V {
      if is_scaled_before(earlier, scale, end - 1) and place_of(last).index == end - 1 { exists }
    }
  } by {
    prove is_scaled_before(earlier.with_entry(last, two_to(scale.get(place_of(last)))), scale, end)
  }
}

internal proof fn point_exists<V: Variable>(scale: Vector) {
  require has_places<V>()
  claim any point: Point<V> { is_scaled(point, scale) }

  point_exists_before<V>(scale, V.row_size())
}

proof fn product_at_scale<V: Variable>(powers: [Power<V>], point: Point<V>, scale: Vector) {
  require has_places<V>(), is_scaled(point, scale)
  decreases powers.size
  claim product_at(powers, point) == two_to(scale.weigh(exponents_of(powers)))

  vectors.weight_of_one(scale)
  if powers.last() is some(last) {
    (earlier, weight) = (powers[..powers.size - 1], scale.get(last.place()))
    product_at_scale(earlier, point, scale)
    vectors.weights_add(scale, exponents_of(earlier), Vector.single(last.place(), last.exponent))
    vectors.weight_of_single(scale, last.place(), last.exponent)
    prove value_at(last.variable, point).to_the(last.exponent)
        == two_to(weight * last.exponent) by {
      fraction.exponents_multiply(whole(2), weight, last.exponent)
      unfold two_to(weight)
    }

    forms.twos_multiply(scale.weigh(exponents_of(earlier)), weight * last.exponent)
  }
}

internal proof fn term_at_scale<V: Variable, C: Ring>(
  term: Term<V, C>,
  point: Point<V>,
  scale: Vector,
) {
  require has_places<V>(), is_scaled(point, scale)
  claim term.at(point) == part_of(term).value(scale)

  product_at_scale(term.monomial.powers, point, scale)
}

internal proof fn total_at_scale<V: Variable, C: Ring>(
  terms: [Term<V, C>],
  point: Point<V>,
  scale: Vector,
) {
  require has_places<V>(), is_scaled(point, scale)
  decreases terms.size
  claim total(terms, point) == value_of(form_of(terms), scale)

  if terms.last() is some(last) {
    total_at_scale(terms[..terms.size - 1], point, scale)
    term_at_scale(last, point, scale)
  }
}

internal proof fn agreeing_forms<V: Variable, C: Ring>(a: [Term<V, C>], b: [Term<V, C>]) {
  require has_places<V>(), agree(a, b)
  claim have_same_values(form_of(a), form_of(b))

  prove every scale: Vector { value_of(form_of(a), scale) == value_of(form_of(b), scale) } by {
    point_exists<V>(scale)
    prove every point: Point<V> {
      if is_scaled(point, scale) { value_of(form_of(a), scale) == value_of(form_of(b), scale) }
    } by {
      total_at_scale(a, point, scale)

      // The same goes for b.
      total_at_scale(b, point, scale)
    }
  }
}

internal proof fn runs_are_sorted<V: Variable, C: Ring>(run: [Term<V, C>], weights: Vector) {
  require is_modeled<V, C>(), is_run(run, weights)
  claim is_sorted(form_of(run), weights)
}

// The same monomials in the same order, with coefficients that stand for the same numbers.
pub spec fn are_same_terms<V: Variable, C: Ring>(a: [Term<V, C>], b: [Term<V, C>]) -> Bool {
  a.size == b.size and every at in 0..a.size {
    a[at].monomial == b[at].monomial and a[at].coefficient.number() == b[at].coefficient.number()
  }
}

internal proof fn same_form_same_terms<V: Variable, C: Ring>(a: [Term<V, C>], b: [Term<V, C>]) {
  require has_places<V>(), form_of(a) == form_of(b)
  claim are_same_terms(a, b)

  prove every at in 0..a.size {
    a[at].monomial == b[at].monomial and a[at].coefficient.number() == b[at].coefficient.number()
  } by {
    monomial.equal_by_exponents(a[at].monomial, b[at].monomial)
  }
}

internal proof fn runs_are_unique<V: Variable, C: Ring>(
  a: [Term<V, C>],
  b: [Term<V, C>],
  weights: Vector,
) {
  require is_modeled<V, C>(), is_run(a, weights), is_run(b, weights), agree(a, b)
  claim form_of(a) == form_of(b) and are_same_terms(a, b)

  agreeing_forms(a, b)
  forms.values_decide_coefficients(form_of(a), form_of(b))
  forms.sorted_forms_are_unique(form_of(a), form_of(b), weights)
  same_form_same_terms(a, b)
}

internal spec fn forms_of<V: Variable, C: Ring>(runs: [List<Term<V, C>>]) -> [Form] {
  opaque

  claim result.size == runs.size
  claim every at in 0..runs.size { result[at] == form_of(runs[at]) }

  runs.map(run => form_of(run))
}

internal proof fn agreeing_terms_read_alike<V: Variable, C: Ring>(
  a: [Term<V, C>],
  b: [Term<V, C>],
) {
  require has_places<V>(), agree(a, b)
  claim every probe: Probe { probe.read(form_of(a)) == probe.read(form_of(b)) } by {
    agreeing_forms(a, b)
    probes.values_decide_reading(probe, form_of(a), form_of(b))
  }
}

proof fn forms_of_multiple<V: Variable, C: Ring>(
  sum: [Term<V, C>],
  start: [Term<V, C>],
  factor: Term<V, C>,
  run: [Term<V, C>],
) {
  require has_places<V>(), is_sum_with_multiple(sum, start, factor, run)

  spec expected = plus_multiple(form_of(start), part_of(factor), form_of(run))
  claim have_same_values(form_of(sum), expected)

  prove every scale: Vector { value_of(form_of(sum), scale) == value_of(expected, scale) } by {
    point_exists<V>(scale)
    forms.value_of_multiple(form_of(start), part_of(factor), form_of(run), scale)
    prove every point: Point<V> {
      if is_scaled(point, scale) { value_of(form_of(sum), scale) == value_of(expected, scale) }
    } by {
      total_at_scale(sum, point, scale)
      total_at_scale(start, point, scale)
      total_at_scale(run, point, scale)
      term_at_scale(factor, point, scale)
    }
  }
}

internal proof fn reading_of_sum<V: Variable, C: Ring>(
  probe: Probe,
  sum: [Term<V, C>],
  start: [Term<V, C>],
  factor: Term<V, C>,
  run: [Term<V, C>],
) {
  require has_places<V>(), is_sum_with_multiple(sum, start, factor, run)

  spec multiple = probe.shifted(factor.monomial.exponents()).read(form_of(run))
  claim probe.read(form_of(sum))
    == probe.read(form_of(start)).plus(factor.coefficient.number().times(multiple))

  forms_of_multiple(sum, start, factor, run)
  probes.values_decide_reading(
    probe,
    form_of(sum),
    plus_multiple(form_of(start), part_of(factor), form_of(run)),
  )
  probes.reading_of_multiple(probe, form_of(start), part_of(factor), form_of(run))
}

internal proof fn multiple_differs_below<V: Variable, C: Ring>(
  sum: [Term<V, C>],
  start: [Term<V, C>],
  factor: Term<V, C>,
  divisor: [Term<V, C>],
  divisors: [Form],
  weights: Vector,
  limit: Int,
) {
  require is_modeled<V, C>(), is_sum_with_multiple(sum, start, factor, divisor)
  require divisors.has(form_of(divisor)), factor.weight(weights) + top_of(divisor, weights) < limit
  claim differ_below(form_of(sum), form_of(start), divisors, weights, limit)

  prove every probe: Probe {
    if probe.cancels_all_below(divisors, weights, limit) {
      probe.read(form_of(sum)) == probe.read(form_of(start))
    }
  } by {
    reading_of_sum(probe, sum, start, factor, divisor)
    multiple = probe.shifted(factor.monomial.exponents()).read(form_of(divisor))
    prove multiple == whole(0)
    prove factor.coefficient.number().times(multiple) == whole(0)
  }
}

// One form is the other times a number that isn't zero, which makes its leading coefficient 1.
internal spec fn is_monic_multiple(monic: Form, form: Form, weights: Vector) -> Bool {
  is_monic(monic, weights) and leads_alike(monic, form) and every probe: Probe {
    (probe.read(monic) == whole(0)) == (probe.read(form) == whole(0))
  }
}

internal spec fn leads_alike(a: Form, b: Form) -> Bool {
  a.size > 0 and b.size > 0 and a[0].monomial == b[0].monomial
}

internal proof fn scaling_makes_monic<V: Variable, C: Ring>(
  scaled: [Term<V, C>],
  factor: Term<V, C>,
  run: [Term<V, C>],
  weights: Vector,
) {
  require is_modeled<V, C>(), is_run(run, weights), is_run(scaled, weights), run.size > 0
  require is_sum_with_multiple(scaled, [], factor, run), factor.monomial.exponents() == Vector.one()
  require factor.coefficient.number().times(run[0].coefficient.number()) == whole(1)
  claim is_monic_multiple(form_of(scaled), form_of(run), weights)

  (inverse, form) = (factor.coefficient.number(), form_of(run))
  expected = plus_multiple([], part_of(factor), form)
  fraction.zero_ratio(1, 1)
  fraction.zero_has_no_factors(inverse, run[0].coefficient.number())
  runs_are_sorted(run, weights)
  runs_are_sorted(scaled, weights)
  prove every at in 0..form.size {
    expected[at].monomial == form[at].monomial and expected[at].coefficient != whole(0)
  } by {
    prove expected[at] == part_of(factor).times(form[at])
    vectors.one_products(form[at].monomial)
    fraction.zero_has_no_factors(inverse, form[at].coefficient)
  }

  forms_of_multiple(scaled, [], factor, run)
  prove form_of<V, C>([]) == []
  forms.values_decide_coefficients(form_of(scaled), expected)
  forms.sorted_forms_are_unique(form_of(scaled), expected, weights)
  prove expected[0] == part_of(factor).times(form[0])
  prove every probe: Probe {
    (probe.read(expected) == whole(0)) == (probe.read(form) == whole(0))
  } by {
    probes.reading_of_multiple(probe, [], part_of(factor), form)
    probes.no_shift(probe)
    fraction.zero_has_no_factors(inverse, probe.read(form))
    prove probe.read([]) == whole(0)
  }
}

// Runs that agree have the same monomials, whatever order each is in.
internal proof fn monomials_carry_over<V: Variable, C: Ring>(
  run: [Term<V, C>],
  weights: Vector,
  other: [Term<V, C>],
) {
  require is_modeled<V, C>(), is_run(run, weights), agree(run, other)
  claim every term in run {
    any each in other { each.monomial == term.monomial }
  }

  agreeing_forms(run, other)
  forms.values_decide_coefficients(form_of(run), form_of(other))
  runs_are_sorted(run, weights)
  forms.sorted_coefficients(form_of(run), weights)
  prove every at in 0..run.size {
    any each in other { each.monomial == run[at].monomial }
  } by {
    part = form_of(run)[at]
    prove forms.coefficient_in(form_of(other), part.monomial) != whole(0)
    found = form_of(other).find_where(each => each.monomial == part.monomial)
    if found is some(i) {
      monomial.equal_by_exponents(other[i].monomial, run[at].monomial)
    }
  }
}

// Returns `start` plus each factor times its equation.
spec fn plus_combination<V: Variable, C: Ring>(
  start: Form,
  factors: [List<Term<V, C>>],
  equations: [List<Term<V, C>>],
) -> Form {
  if factors.is_empty() or equations.is_empty() { return start }
  (i, j) = (factors.size - 1, equations.size - 1)
  plus_product(
    plus_combination(start, factors[..i], equations[..j]),
    form_of(factors[i]),
    form_of(equations[j]),
  )
}

proof fn combination_at_scale<V: Variable, C: Field>(
  start: Form,
  factors: [List<Term<V, C>>],
  equations: [List<Term<V, C>>],
  point: Point<V>,
  scale: Vector,
) {
  require has_places<V>(), is_scaled(point, scale)
  decreases factors.size
  claim value_of(plus_combination(start, factors, equations), scale)
    == value_of(start, scale).plus(combination(factors, equations, point))

  if factors.is_empty() or equations.is_empty() { return }
  (i, j) = (factors.size - 1, equations.size - 1)
  combination_at_scale(start, factors[..i], equations[..j], point, scale)
  total_at_scale(factors[i], point, scale)

  // The same goes for the factor's equation.
  total_at_scale(equations[j], point, scale)
  forms.value_of_product(
    plus_combination(start, factors[..i], equations[..j]),
    form_of(factors[i]),
    form_of(equations[j]),
    scale,
  )
  fraction.sums_regroup(
    value_of(start, scale),
    combination(factors[..i], equations[..j], point),
    total(factors[i], point).times(total(equations[j], point)),
  )
}

proof fn combination_reads_zero<V: Variable, C: Ring>(
  probe: Probe,
  start: Form,
  factors: [List<Term<V, C>>],
  equations: [List<Term<V, C>>],
) {
  require every equation in equations { probe.cancels(form_of(equation)) }
  decreases factors.size
  claim probe.read(plus_combination(start, factors, equations)) == probe.read(start)

  if factors.is_empty() or equations.is_empty() { return }
  (i, j) = (factors.size - 1, equations.size - 1)
  combination_reads_zero(probe, start, factors[..i], equations[..j])
  earlier = plus_combination(start, factors[..i], equations[..j])
  probes.reading_of_product(probe, earlier, form_of(factors[i]), form_of(equations[j]), 0)
}

// What's a combination of the equations by its values is one to a probe too.
internal proof fn combinations_are_congruent<V: Variable, C: Field>(
  a: [Term<V, C>],
  b: [Term<V, C>],
  factors: [List<Term<V, C>>],
  equations: [List<Term<V, C>>],
) {
  require has_places<V>(), rebuilds(factors, equations, b, a)
  claim are_congruent(form_of(a), form_of(b), forms_of(equations))

  expected = plus_combination(form_of(b), factors, equations)
  prove every scale: Vector { value_of(form_of(a), scale) == value_of(expected, scale) } by {
    point_exists<V>(scale)
    prove every point: Point<V> {
      if is_scaled(point, scale) { value_of(form_of(a), scale) == value_of(expected, scale) }
    } by {
      combination_at_scale(form_of(b), factors, equations, point, scale)

      // Each side's value at the point is its form's value at the scale.
      total_at_scale(a, point, scale)
      total_at_scale(b, point, scale)
    }
  }

  prove every probe: Probe {
    if probe.cancels_all(forms_of(equations)) { probe.read(form_of(a)) == probe.read(form_of(b)) }
  } by {
    combination_reads_zero(probe, form_of(b), factors, equations)
    probes.values_decide_reading(probe, form_of(a), expected)
  }
}
