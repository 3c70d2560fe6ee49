// What a Gröbner basis is, and Buchberger's criterion for one. None of this is ever compiled.

import ./forms { Form, coefficient_in, is_sorted, plus_product, value_of }
import ./fraction { Fraction, whole }
import ./probes { Divider, Probe, are_congruent, is_monic, top_weight }
import ./vectors { Vector }

// The form's leading monomial divides this one.
internal spec fn leads_into(form: Form, monomial: Vector) -> Bool {
  form.size > 0 and form[0].monomial.divides(monomial)
}

// No divisor applies to the monomial.
internal spec fn is_standard(monomial: Vector, divisors: [Form]) -> Bool {
  every divisor in divisors { not leads_into(divisor, monomial) }
}

// The probe reads 1 from the target, and 0 from other monomials that are standard or weigh less.
internal spec fn isolates(probe: Probe, target: Vector, divisors: [Form], weights: Vector) -> Bool {
  probe.read_monomial(target) == whole(1) and every other: Vector {
    if other != target
        and (is_standard(other, divisors) or weights.weigh(other) < weights.weigh(target)) {
      probe.read_monomial(other) == whole(0)
    }
  }
}

// The divisors are a Gröbner basis if no combination of the equations has a standard monomial as
// its lead. For each of those, this asks for a probe that shows it.
internal spec fn is_groebner_basis(divisors: [Form], equations: [Form], weights: Vector) -> Bool {
  opaque
  every target: Vector {
    if is_standard(target, divisors) {
      any probe: Probe {
        probe.cancels_all(equations) and isolates(probe, target, divisors, weights)
      }
    }
  }
}

// Reads the multiple of a divisor that has this lead.
internal spec fn read_at(probe: Probe, divisor: Form, lead: Vector) -> Fraction {
  if divisor.is_empty() {
    whole(0)
  } else {
    probe.shifted(lead.over(divisor[0].monomial)).read(divisor)
  }
}

// Whichever divisor is used on a monomial, the results only differ by lighter multiples of
// divisors.
internal spec fn is_confluent(divisors: [Form], weights: Vector) -> Bool {
  opaque
  every probe: Probe {
    every lead: Vector {
      if probe.cancels_all_below(divisors, weights, weights.weigh(lead)) {
        agree_at(probe, divisors, lead)
      }
    }
  }
}

internal spec fn agree_at(probe: Probe, divisors: [Form], lead: Vector) -> Bool {
  every a in divisors {
    every b in divisors {
      if leads_into(a, lead) and leads_into(b, lead) {
        read_at(probe, a, lead) == read_at(probe, b, lead)
      }
    }
  }
}

// A divisor that's been set aside is zero.
internal spec fn are_divisors(divisors: [Form], weights: Vector) -> Bool {
  every divisor in divisors { divisor.is_empty() or is_monic(divisor, weights) }
}

spec fn probe_of(divider: Divider) -> Probe { Probe { divider, shift: Vector.one() } }

proof fn lead_and_tail(divider: Divider, factor: Vector, divisor: Form, end: Int) {
  require is_monic(divisor, divider.weights), 1 <= end <= divisor.size
  decreases end

  spec (probe, lead) =
    (Probe { divider, shift: factor }, divider.read(factor.times(divisor[0].monomial)))
  claim probe.read(divisor[..end]) == lead.plus(divider.read_tail(factor, divisor, end))

  last = divisor[end - 1]
  added = last.coefficient.times(divider.read(factor.times(last.monomial)))
  if end > 1 {
    lead_and_tail(divider, factor, divisor, end - 1)
    fraction.sums_regroup(lead, divider.read_tail(factor, divisor, end - 1), added)
  } else {
    prove added == lead and probe.read(divisor[..0]) == whole(0)
  }
}

proof fn own_choice_cancels(divider: Divider, lead: Vector, divisor: Form) {
  require divider.divisor_for(lead) == divisor
  claim read_at(probe_of(divider), divisor, lead) == whole(0)

  factor = lead.over(divisor[0].monomial)
  tail = divider.read_tail(factor, divisor, divisor.size)
  vectors.one_products(factor)
  vectors.quotient_restores(lead, divisor[0].monomial)
  lead_and_tail(divider, factor, divisor, divisor.size)
  fraction.opposites_cancel(tail)
}

// The divider's own choice cancels, and by confluence so does any other.
proof fn lighter_multiples_cancel(divider: Divider, limit: Int) {
  spec (probe, divisors, weights) = (probe_of(divider), divider.divisors, divider.weights)

  require are_divisors(divisors, weights), is_confluent(divisors, weights)
  decreases limit

  claim probe.cancels_all_below(divisors, weights, limit)

  if limit <= 0 { return }
  lighter_multiples_cancel(divider, limit - 1)
  prove every divisor in divisors {
    every factor: Vector {
      if divisor.size > 0 and weights.weigh(factor) + top_weight(divisor, weights) < limit {
        probe.shifted(factor).read(divisor) == whole(0)
      }
    }
  } by {
    lead = factor.times(divisor[0].monomial)
    vectors.factor_cancels(factor, divisor[0].monomial)
    prove agree_at(probe, divisors, lead)
    if divider.divisor_for(lead) is some(chosen) { own_choice_cancels(divider, lead, chosen) }
  }
}

proof fn lighter_reads_zero(divider: Divider, monomial: Vector) {
  require divider.weights.weigh(monomial) < divider.weights.weigh(divider.target)
  decreases (2 * divider.weights.weigh(monomial) + 1, 0)
  claim divider.read(monomial) == whole(0)

  unfold divider.read(monomial)
  if divider.divisor_for(monomial) is some(divisor) {
    vectors.divisors_weigh_less(divider.weights, divisor[0].monomial, monomial)
    lighter_tail_reads_zero(divider, monomial.over(divisor[0].monomial), divisor, divisor.size)
  }
}

proof fn lighter_tail_reads_zero(divider: Divider, factor: Vector, divisor: Form, end: Int) {
  spec weight = divider.weights.weigh(factor) + top_weight(divisor, divider.weights)

  require is_monic(divisor, divider.weights), 1 <= end <= divisor.size
  require weight < divider.weights.weigh(divider.target)
  decreases (2 * weight, end)

  claim divider.read_tail(factor, divisor, end) == whole(0)

  if end > 1 {
    last = divisor[end - 1]
    lighter_reads_zero(divider, factor.times(last.monomial))
    lighter_tail_reads_zero(divider, factor, divisor, end - 1)
  }
}

// The form is what's left when two divisors are multiplied up to one lead, and one is subtracted.
internal spec fn is_s_polynomial(form: Form, a: Form, b: Form, lead: Vector) -> Bool {
  every probe: Probe {
    probe.read(form) == read_at(probe, a, lead).plus(whole(-1).times(read_at(probe, b, lead)))
  }
}

proof fn reads_only_lead(probe: Probe, divisor: Form, lead: Vector, weights: Vector) {
  require is_monic(divisor, weights), leads_into(divisor, lead)
  require every other: Vector {
    if weights.weigh(other) < weights.weigh(lead) { probe.read_monomial(other) == whole(0) }
  }

  claim read_at(probe, divisor, lead) == probe.read_monomial(lead)

  factor = lead.over(divisor[0].monomial)
  vectors.quotient_restores(lead, divisor[0].monomial)
  prove every at in 0..divisor.size {
    probe.shifted(factor).read_monomial(divisor[at].monomial)
      == if at == 0 { probe.read_monomial(lead) } else { whole(0) }
  } by {
    vectors.products_regroup(probe.shift, factor, divisor[at].monomial)
  }

  probes.only_lead_is_read(probe.shifted(factor), divisor)
}

internal proof fn leads_cancel(form: Form, a: Form, b: Form, lead: Vector, weights: Vector) {
  require is_sorted(form, weights), is_s_polynomial(form, a, b, lead)
  require is_monic(a, weights), is_monic(b, weights), leads_into(a, lead), leads_into(b, lead)
  claim top_weight(form, weights) < weights.weigh(lead)

  // Otherwise a probe for the form's own lead would read the same from both multiples.
  if top_weight(form, weights) >= weights.weigh(lead) {
    divider = Divider { divisors: [], weights, target: form[0].monomial }
    probe = probe_of(divider)
    divider_isolates(divider)
    reads_only_lead(probe, a, lead, weights)
    reads_only_lead(probe, b, lead, weights)
    fraction.opposites_cancel(probe.read_monomial(lead))
    probes.only_lead_is_read(probe, form)
    prove probe.read(form) == form[0].coefficient
  }
}

// The equations are combinations of the divisors.
internal spec fn implies_all(divisors: [Form], equations: [Form]) -> Bool {
  every probe: Probe {
    if probe.cancels_all(divisors) { probe.cancels_all(equations) }
  }
}

internal proof fn buchbergers_criterion(divisors: [Form], equations: [Form], weights: Vector) {
  require are_divisors(divisors, weights),
    is_confluent(divisors, weights),
    implies_all(divisors, equations)
  claim is_groebner_basis(divisors, equations, weights)

  prove every target: Vector {
    if is_standard(target, divisors) {
      any probe: Probe {
        probe.cancels_all(equations) and isolates(probe, target, divisors, weights)
      }
    }
  } by {
    divider = Divider { divisors, weights, target }
    witness = probe_of(divider)
    prove every divisor in divisors {
      every factor: Vector { witness.shifted(factor).read(divisor) == whole(0) }
    } by {
      lighter_multiples_cancel(divider, weights.weigh(factor) + top_weight(divisor, weights) + 1)
    }

    divider_isolates(divider)
  }
}

proof fn divider_isolates(divider: Divider) {
  spec (probe, target, weights) = (probe_of(divider), divider.target, divider.weights)

  require is_standard(target, divider.divisors)

  claim isolates(probe, target, divider.divisors, weights)

  vectors.one_products(target)
  prove every other: Vector {
    if other != target
        and (is_standard(other, divider.divisors) or weights.weigh(other) < weights.weigh(target)) {
      probe.read_monomial(other) == whole(0)
    }
  } by {
    vectors.one_products(other)
    if weights.weigh(other) < weights.weigh(target) { lighter_reads_zero(divider, other) }
  }
}

internal spec fn is_remainder(form: Form, divisors: [Form]) -> Bool {
  every part in form { is_standard(part.monomial, divisors) }
}

proof fn isolating_reads_coefficient(probe: Probe, form: Form, target: Vector) {
  require every part in form {
    probe.read_monomial(part.monomial) == whole(if part.monomial == target { 1 } else { 0 })
  }

  decreases form.size
  claim probe.read(form) == coefficient_in(form, target)

  if form.last() is some(last) {
    isolating_reads_coefficient(probe, form[..form.size - 1], target)
    prove last.coefficient.times(probe.read_monomial(last.monomial))
      == if last.monomial == target { last.coefficient } else { whole(0) }
  }
}

// In a Gröbner basis, some divisor applies to the lead of each combination of the equations.
internal proof fn leads_are_divisible(
  form: Form,
  lead: Vector,
  divisors: [Form],
  equations: [Form],
  weights: Vector,
) {
  require is_groebner_basis(divisors, equations, weights), are_congruent(form, [], equations)
  require coefficient_in(form, lead) != whole(0)
  require every part in form {
    part.monomial == lead or weights.weigh(part.monomial) < weights.weigh(lead)
  }

  claim not is_standard(lead, divisors)

  prove every probe: Probe {
    if isolates(probe, lead, divisors, weights) { not probe.cancels_all(equations) }
  } by {
    isolating_reads_coefficient(probe, form, lead)
  }
}

// Remainders that differ by a combination of the equations don't differ at all.
internal proof fn remainders_are_unique(
  a: Form,
  b: Form,
  divisors: [Form],
  equations: [Form],
  weights: Vector,
) {
  require is_groebner_basis(divisors, equations, weights), are_congruent(a, b, equations)
  require is_remainder(a, divisors), is_remainder(b, divisors)
  claim forms.have_same_coefficients(a, b)

  prove every target: Vector {
    every probe: Probe {
      if probe.cancels_all(equations) and isolates(probe, target, divisors, weights) {
        coefficient_in(a, target) == coefficient_in(b, target)
      }
    }
  } by {
    isolating_reads_coefficient(probe, a, target)
    isolating_reads_coefficient(probe, b, target)
  }
}

// Other divisors will do as well, if they apply to all that these do.
internal proof fn covering_keeps_basis(
  before: [Form],
  after: [Form],
  equations: [Form],
  weights: Vector,
) {
  require is_groebner_basis(before, equations, weights)
  require every form in before { form.is_empty() or not is_standard(form[0].monomial, after) }
  claim is_groebner_basis(after, equations, weights)

  // The new divisors leave no more standard monomials than the old ones did.
  prove every monomial: Vector {
    if is_standard(monomial, after) { is_standard(monomial, before) }
  }

  // So a probe that isolated one still does.
  prove every probe: Probe {
    every target: Vector {
      if isolates(probe, target, before, weights) { isolates(probe, target, after, weights) }
    }
  }
}

// Buchberger's first rule. If two leads share no variable, then both of the multiples that meet at
// their product are the product of the two divisors, less some lighter multiples.
internal proof fn coprime_leads_agree(probe: Probe, a: Form, b: Form, weights: Vector) {
  require is_monic(a, weights), is_monic(b, weights)
  require probe.cancels_all_below([a, b], weights, top_weight(a, weights) + top_weight(b, weights))
  claim probe.shifted(b[0].monomial).read(a) == probe.shifted(a[0].monomial).read(b)

  prove every scale: Vector {
    value_of(plus_product([], a, b), scale) == value_of(plus_product([], b, a), scale)
  } by {
    forms.value_of_product([], a, b, scale)
    forms.value_of_product([], b, a, scale)
  }

  probes.values_decide_reading(probe, plus_product([], a, b), plus_product([], b, a))
  only_lead_counts(probe, a, b, weights)

  // The same goes with the two divisors swapped.
  only_lead_counts(probe, b, a, weights)
}

proof fn only_lead_counts(probe: Probe, a: Form, b: Form, weights: Vector) {
  require is_monic(a, weights)
  require probe.cancels_below(b, weights, top_weight(a, weights) + top_weight(b, weights))
  claim probe.read(plus_product([], a, b)) == probe.shifted(a[0].monomial).read(b)

  probes.reading_of_product(probe, [], a, b, 1)
  prove plus_product([], a[..1], b) == forms.plus_multiple([], a[0], b)
  probes.reading_of_multiple(probe, [], a[0], b)
  prove a[0].coefficient.times(probe.shifted(a[0].monomial).read(b))
    == probe.shifted(a[0].monomial).read(b)
}
