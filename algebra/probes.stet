// How proofs say that a polynomial is a combination of others. None of this is ever compiled.
//
// A probe gives each monomial a number, and so reads a number from each form. If it reads zero from
// every multiple of some forms, it does from every combination of them too. So proofs needn't keep
// track of the factors in a combination, and one probe can show that there aren't any.

import ./forms {
  Form, Part, coefficient_in, have_same_coefficients, have_same_values, plus_multiple, plus_product,
}
import ./fraction { Fraction, whole }
import ./vectors { Vector }

// Divides by these divisors, and looks for the target's coefficient in the remainder.
internal spec data Divider { divisors: [Form], weights: Vector, target: Vector }

// The weight of the first part, or -1 if there's none.
internal spec fn top_weight(form: Form, weights: Vector) -> Int {
  if form.is_empty() { -1 } else { weights.weigh(form[0].monomial) }
}

// The first part has the coefficient 1, and outweighs the others.
internal spec fn is_monic(form: Form, weights: Vector) -> Bool {
  form.size > 0
    and form[0].coefficient == whole(1)
    and every at in 1..form.size { weights.weigh(form[at].monomial) < top_weight(form, weights) }
}

internal spec fn Divider.divisor_for(self, monomial: Vector) -> Form? {
  opaque

  claim match result {
    some(divisor) => @divisors.has(divisor)
      and is_monic(divisor, @weights)
      and divisor[0].monomial.divides(monomial)
    none => every divisor in @divisors {
      not (is_monic(divisor, @weights) and divisor[0].monomial.divides(monomial))
    }
  }

  @divisors.first_where(each => is_monic(each, @weights) and each[0].monomial.divides(monomial))
}

internal spec fn Divider.read(self, monomial: Vector) -> Fraction {
  opaque

  decreases (2 * @weights.weigh(monomial) + 1, 0)

  divisor = @divisor_for(monomial) else return whole(if monomial == @target { 1 } else { 0 })
  vectors.divisors_weigh_less(@weights, divisor[0].monomial, monomial)
  whole(-1).times(@read_tail(monomial.over(divisor[0].monomial), divisor, divisor.size))
}

// Reads the factor times divisor[1..end].
internal spec fn Divider.read_tail(self, factor: Vector, divisor: Form, end: Int) -> Fraction {
  opaque

  require is_monic(divisor, @weights), 1 <= end <= divisor.size
  decreases (2 * (@weights.weigh(factor) + top_weight(divisor, @weights)), end)

  if end == 1 { return whole(0) }
  last = divisor[end - 1]
  vectors.weights_add(@weights, factor, last.monomial)
  @read_tail(factor, divisor, end - 1)
    .plus(last.coefficient.times(@read(factor.times(last.monomial))))
}

// Multiplies a form by the shift before the divider reads it.
internal spec data Probe { divider: Divider, shift: Vector }

internal spec fn Probe.shifted(self, factor: Vector) -> Probe {
  Probe { divider: @divider, shift: @shift.times(factor) }
}

internal spec fn Probe.read_monomial(self, monomial: Vector) -> Fraction {
  @divider.read(@shift.times(monomial))
}

internal spec fn Probe.read(self, form: Form) -> Fraction {
  last = form.last() else return whole(0)
  @read(form[..form.size - 1]).plus(last.coefficient.times(@read_monomial(last.monomial)))
}

internal proof fn shifts_compose(probe: Probe, a: Vector, b: Vector) {
  claim probe.shifted(a).shifted(b) == probe.shifted(a.times(b))

  vectors.products_regroup(probe.shift, a, b)
}

internal proof fn no_shift(probe: Probe) { claim probe.shifted(Vector.one()) == probe }

spec fn without(form: Form, monomial: Vector) -> Form {
  claim result.size <= form.size
  claim if any part in form { part.monomial == monomial } { result.size < form.size }
  claim every other: Vector {
    coefficient_in(result, other)
      == if other == monomial { whole(0) } else { coefficient_in(form, other) }
  }

  last = form.last() else return []
  earlier = without(form[..form.size - 1], monomial)
  if last.monomial == monomial { earlier } else { earlier + [last] }
}

proof fn reading_splits(probe: Probe, form: Form, monomial: Vector) {
  decreases form.size

  spec unit = probe.read_monomial(monomial)
  claim probe.read(form)
    == probe.read(without(form, monomial)).plus(coefficient_in(form, monomial).times(unit))

  if form.last() is some(last) {
    earlier = form[..form.size - 1]
    reading_splits(probe, earlier, monomial)
    (others, like) = (probe.read(without(earlier, monomial)), coefficient_in(earlier, monomial))
    added = last.coefficient.times(probe.read_monomial(last.monomial))
    if last.monomial == monomial {
      fraction.factors_add(like, last.coefficient, unit)
      fraction.sums_regroup(others, like.times(unit), added)
    } else {
      fraction.sums_swap(others, like.times(unit), added)
    }
  }
}

proof fn coefficients_decide_reading(probe: Probe, a: Form, b: Form) {
  require have_same_coefficients(a, b)
  decreases a.size + b.size
  claim probe.read(a) == probe.read(b)

  if (a + b).first() is some(part) {
    coefficients_decide_reading(probe, without(a, part.monomial), without(b, part.monomial))
    reading_splits(probe, a, part.monomial)
    reading_splits(probe, b, part.monomial)
  }
}

internal proof fn values_decide_reading(probe: Probe, a: Form, b: Form) {
  require have_same_values(a, b)
  claim probe.read(a) == probe.read(b)

  forms.values_decide_coefficients(a, b)
  coefficients_decide_reading(probe, a, b)
}

internal proof fn reading_of_multiple(probe: Probe, start: Form, factor: Part, form: Form) {
  decreases form.size

  spec shifted = probe.shifted(factor.monomial)
  claim probe.read(plus_multiple(start, factor, form))
    == probe.read(start).plus(factor.coefficient.times(shifted.read(form)))

  if form.last() is some(last) {
    (earlier, unit) = (form[..form.size - 1], shifted.read_monomial(last.monomial))
    reading_of_multiple(probe, start, factor, earlier)
    vectors.products_regroup(probe.shift, factor.monomial, last.monomial)
    fraction.products_regroup(factor.coefficient, last.coefficient, unit)
    fraction.multiples_add(
      probe.read(start),
      factor.coefficient,
      shifted.read(earlier),
      last.coefficient.times(unit),
    )
  }
}

// The parts of `a` from this index on add nothing to a product.
internal proof fn reading_of_product(probe: Probe, start: Form, a: Form, b: Form, from: Int) {
  require 0 <= from <= a.size
  require every at in from..a.size { probe.shifted(a[at].monomial).read(b) == whole(0) }
  decreases a.size
  claim probe.read(plus_product(start, a, b)) == probe.read(plus_product(start, a[..from], b))

  if from < a.size {
    (earlier, last) = (a[..a.size - 1], a[a.size - 1])
    reading_of_product(probe, start, earlier, b, from)
    reading_of_multiple(probe, plus_product(start, earlier, b), last, b)
    prove last.coefficient.times(probe.shifted(last.monomial).read(b)) == whole(0)
  }
}

// The probe reads zero from every multiple of the form.
internal spec fn Probe.cancels(self, form: Form) -> Bool {
  every factor: Vector { @shifted(factor).read(form) == whole(0) }
}

internal spec fn Probe.cancels_all(self, list: [Form]) -> Bool {
  every form in list { @cancels(form) }
}

// The same, for just the multiples that weigh less than the limit.
internal spec fn Probe.cancels_below(self, form: Form, weights: Vector, limit: Int) -> Bool {
  every factor: Vector {
    if weights.weigh(factor) + top_weight(form, weights) < limit {
      @shifted(factor).read(form) == whole(0)
    }
  }
}

internal spec fn Probe.cancels_all_below(self, list: [Form], weights: Vector, limit: Int) -> Bool {
  every form in list { @cancels_below(form, weights, limit) }
}

internal proof fn shifting_cancels(probe: Probe, list: [Form], factor: Vector) {
  require probe.cancels_all(list)
  claim probe.shifted(factor).cancels_all(list)

  prove every form in list {
    every more: Vector { probe.shifted(factor).shifted(more).read(form) == whole(0) }
  } by {
    shifts_compose(probe, factor, more)
  }
}

internal proof fn shifting_cancels_below(
  probe: Probe,
  list: [Form],
  weights: Vector,
  limit: Int,
  factor: Vector,
  lower: Int,
) {
  require probe.cancels_all_below(list, weights, limit), lower + weights.weigh(factor) <= limit
  claim probe.shifted(factor).cancels_all_below(list, weights, lower)

  prove every form in list {
    every more: Vector {
      if weights.weigh(more) + top_weight(form, weights) < lower {
        probe.shifted(factor).shifted(more).read(form) == whole(0)
      }
    }
  } by {
    shifts_compose(probe, factor, more)
  }
}

internal proof fn readings_add(probe: Probe, a: Form, b: Form) {
  decreases b.size
  claim probe.read(a + b) == probe.read(a).plus(probe.read(b))

  if b.last() is some(last) {
    earlier = b[..b.size - 1]
    readings_add(probe, a, earlier)
    fraction.sums_regroup(
      probe.read(a),
      probe.read(earlier),
      last.coefficient.times(probe.read_monomial(last.monomial)),
    )
  }
}

internal proof fn only_lead_is_read(probe: Probe, form: Form) {
  require form.size > 0,
    every at in 1..form.size { probe.read_monomial(form[at].monomial) == whole(0) }
  decreases form.size
  claim probe.read(form) == form[0].coefficient.times(probe.read_monomial(form[0].monomial))

  (earlier, last) = (form[..form.size - 1], form[form.size - 1])
  if form.size > 1 {
    only_lead_is_read(probe, earlier)
    prove last.coefficient.times(probe.read_monomial(last.monomial)) == whole(0)
  } else {
    prove probe.read(earlier) == whole(0)
  }
}

// The form is a combination of the equations.
internal spec fn follows_from(form: Form, equations: [Form]) -> Bool {
  every probe: Probe {
    if probe.cancels_all(equations) { probe.cancels(form) }
  }
}

// Two forms differ by multiples of the divisors that weigh less than the limit.
internal spec fn differ_below(
  a: Form,
  b: Form,
  divisors: [Form],
  weights: Vector,
  limit: Int,
) -> Bool {
  every probe: Probe {
    if probe.cancels_all_below(divisors, weights, limit) { probe.read(a) == probe.read(b) }
  }
}

// Two forms differ by a combination of the equations.
internal spec fn are_congruent(a: Form, b: Form, equations: [Form]) -> Bool {
  every probe: Probe {
    if probe.cancels_all(equations) { probe.read(a) == probe.read(b) }
  }
}

internal proof fn dividing_keeps_congruent(
  a: Form,
  b: Form,
  divisors: [Form],
  weights: Vector,
  limit: Int,
  equations: [Form],
) {
  require differ_below(a, b, divisors, weights, limit)
  require every divisor in divisors { follows_from(divisor, equations) }
  claim are_congruent(a, b, equations)
}

internal proof fn congruent_forms_follow(a: Form, b: Form, equations: [Form]) {
  require are_congruent(a, b, equations), follows_from(a, equations)
  claim follows_from(b, equations)

  prove every probe: Probe {
    every factor: Vector {
      if probe.cancels_all(equations) { probe.shifted(factor).read(b) == whole(0) }
    }
  } by {
    shifting_cancels(probe, equations, factor)
  }
}

// Given the divisors, one form can stand in for another, and no heavier multiples are needed.
internal spec fn is_rewrite(before: Form, after: Form, divisors: [Form], weights: Vector) -> Bool {
  top_weight(after, weights) <= top_weight(before, weights) and every probe: Probe {
    if probe.cancels_all_below(divisors, weights, top_weight(before, weights) + 1) {
      (probe.read(before) == whole(0)) == (probe.read(after) == whole(0))
    }
  }
}

internal proof fn rewrite_cancels(
  probe: Probe,
  before: Form,
  after: Form,
  divisors: [Form],
  weights: Vector,
) {
  require is_rewrite(before, after, divisors, weights), probe.cancels_all(divisors)
  claim probe.cancels(before) == probe.cancels(after)

  prove every factor: Vector {
    (probe.shifted(factor).read(before) == whole(0))
      == (probe.shifted(factor).read(after) == whole(0))
  } by {
    shifting_cancels(probe, divisors, factor)
  }
}

internal proof fn rewrite_cancels_below(
  probe: Probe,
  before: Form,
  after: Form,
  divisors: [Form],
  weights: Vector,
  limit: Int,
) {
  require is_rewrite(before, after, divisors, weights)
  require probe.cancels_all_below(divisors, weights, limit),
    probe.cancels_below(after, weights, limit)
  claim probe.cancels_below(before, weights, limit)

  prove every factor: Vector {
    if weights.weigh(factor) + top_weight(before, weights) < limit {
      probe.shifted(factor).read(before) == whole(0)
    }
  } by {
    shifting_cancels_below(probe, divisors, weights, limit, factor, top_weight(before, weights) + 1)
  }
}
