// Why there's only one reduced Gröbner basis. None of this is ever compiled.

import ./criterion { is_groebner_basis, is_remainder, is_standard, leads_into }
import ./forms { Form, is_sorted }
import ./fraction { whole }
import ./probes { Probe, top_weight }
import ./search { are_implied }
import ./vectors { Vector }

// The leads are in ascending order, and none divides a later one.
internal spec fn is_minimal(divisors: [Form], weights: Vector) -> Bool {
  every j in 0..divisors.size {
    divisors[j].size > 0 and every i in 0..j {
      top_weight(divisors[i], weights) < top_weight(divisors[j], weights)
        and not leads_into(divisors[i], divisors[j][0].monomial)
    }
  }
}

// No divisor applies to the tail of any that's before the end.
internal spec fn have_reduced_tails(divisors: [Form], end: Int) -> Bool {
  every at, divisor in divisors {
    at >= end or divisor.is_empty() or is_remainder(divisor[1..], divisors)
  }
}

internal spec fn is_reduced_basis(divisors: [Form], equations: [Form], weights: Vector) -> Bool {
  are_implied(divisors, equations, weights)
    and is_groebner_basis(divisors, equations, weights)
    and is_minimal(divisors, weights)
    and have_reduced_tails(divisors, divisors.size)
    and every divisor in divisors { is_sorted(divisor, weights) }
}

proof fn each_lead_is_divisible(a: [Form], b: [Form], equations: [Form], weights: Vector) {
  require is_reduced_basis(a, equations, weights), is_reduced_basis(b, equations, weights)
  claim every divisor in a { not is_standard(divisor[0].monomial, b) } by {
    prove every probe: Probe {
      if probe.cancels(divisor) { probe.read(divisor) == probe.read([]) }
    } by {
      probes.no_shift(probe)
    }

    forms.sorted_coefficients(divisor, weights)
    criterion.leads_are_divisible(divisor, divisor[0].monomial, b, equations, weights)
  }
}

// The other basis has a lead that divides this one, and this basis has one that divides that. Only
// the same lead can.
proof fn leads_match(a: [Form], weights: Vector, at: Int, other: Form) {
  require is_minimal(a, weights), 0 <= at < a.size, leads_into(other, a[at][0].monomial)
  require not is_standard(other[0].monomial, a)
  claim other[0].monomial == a[at][0].monomial

  if a.find_where(each => leads_into(each, other[0].monomial)) is some(back) {
    vectors.divisors_weigh_less(weights, a[back][0].monomial, a[at][0].monomial)
    vectors.equal_by_places(other[0].monomial, a[at][0].monomial)
  }
}

proof fn tails_match(
  first: Form,
  second: Form,
  divisors: [Form],
  equations: [Form],
  weights: Vector,
) {
  require is_groebner_basis(divisors, equations, weights),
    are_implied([first, second], equations, weights)
  require is_sorted(first, weights),
    is_sorted(second, weights),
    first[0].monomial == second[0].monomial
  require is_remainder(first[1..], divisors), is_remainder(second[1..], divisors)
  claim first == second

  lead = first[..1]
  prove first == lead + first[1..] and second == lead + second[1..]
  prove every probe: Probe {
    if probe.cancels_all(equations) { probe.read(first[1..]) == probe.read(second[1..]) }
  } by {
    probes.no_shift(probe)
    probes.readings_add(probe, lead, first[1..])

    // The second splits into the same lead and its own tail.
    probes.readings_add(probe, lead, second[1..])
    fraction.summands_cancel(probe.read(lead), probe.read(first[1..]), probe.read(second[1..]))
  }

  criterion.remainders_are_unique(first[1..], second[1..], divisors, equations, weights)
  forms.sorted_forms_are_unique(first[1..], second[1..], weights)
}

proof fn each_divisor_is_shared(a: [Form], b: [Form], equations: [Form], weights: Vector) {
  require is_reduced_basis(a, equations, weights), is_reduced_basis(b, equations, weights)
  claim every at in 0..a.size { b.has(a[at]) } by {
    each_lead_is_divisible(a, b, equations, weights)
    each_lead_is_divisible(b, a, equations, weights)
    prove every monomial: Vector {
      if is_standard(monomial, a) { is_standard(monomial, b) }
    }

    if b.find_where(each => leads_into(each, a[at][0].monomial)) is some(other) {
      leads_match(a, weights, at, b[other])
      tails_match(a[at], b[other], b, equations, weights)
    }
  }
}

internal proof fn reduced_bases_are_unique(
  a: [Form],
  b: [Form],
  equations: [Form],
  weights: Vector,
) {
  require is_reduced_basis(a, equations, weights), is_reduced_basis(b, equations, weights)
  claim a == b

  each_divisor_is_shared(a, b, equations, weights)
  each_divisor_is_shared(b, a, equations, weights)
  same_members_sorted(a, b, (x, y) => top_weight(x, weights) < top_weight(y, weights))
}
