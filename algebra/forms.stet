// Polynomials as mathematics, for proofs to talk about. None of this is ever compiled.
//
// The code's claims say what values its answers have. This shows that values decide coefficients,
// so that those claims also say what terms the answers have.

import ./fraction { Fraction, whole }
import ./vectors { Vector }

internal spec data Part { coefficient: Fraction, monomial: Vector }

// A sum of parts, which may be in any order, be alike or be zero.
internal type Form = [Part]

internal spec fn coefficient_in(form: Form, monomial: Vector) -> Fraction {
  claim result == whole(0) or any part in form { part.monomial == monomial }

  last = form.last() else return whole(0)
  earlier = coefficient_in(form[..form.size - 1], monomial)
  if last.monomial == monomial { earlier.plus(last.coefficient) } else { earlier }
}

internal spec fn have_same_coefficients(a: Form, b: Form) -> Bool {
  every monomial: Vector { coefficient_in(a, monomial) == coefficient_in(b, monomial) }
}

// The parts are in strictly descending order, and none is zero.
internal spec fn is_sorted(form: Form, weights: Vector) -> Bool {
  every j in 0..form.size {
    form[j].coefficient != whole(0) and every i in 0..j {
      weights.weigh(form[i].monomial) > weights.weigh(form[j].monomial)
    }
  }
}

internal proof fn sorted_coefficients(form: Form, weights: Vector) {
  require is_sorted(form, weights)
  decreases form.size
  claim every part in form { coefficient_in(form, part.monomial) == part.coefficient }

  if form.last() is some(last) { sorted_coefficients(form[..form.size - 1], weights) }
}

internal proof fn sorted_forms_are_unique(a: Form, b: Form, weights: Vector) {
  require is_sorted(a, weights), is_sorted(b, weights), have_same_coefficients(a, b)
  claim a == b

  sorted_coefficients(a, weights)
  sorted_coefficients(b, weights)
  same_members_sorted(a, b, (x, y) => weights.weigh(x.monomial) > weights.weigh(y.monomial))
}

internal spec fn two_to(exponent: Int) -> Fraction {
  opaque
  whole(2).to_the(exponent)
}

internal proof fn twos_multiply(m: Int, n: Int) {
  require m >= 0, n >= 0
  claim two_to(m + n) == two_to(m).times(two_to(n)) and two_to(0) == whole(1)

  fraction.exponents_add(whole(2), m, n)
}

proof fn twos_are_whole(exponent: Int) {
  require exponent >= 0
  decreases exponent
  claim two_to(exponent) == whole(1 << exponent)

  if exponent > 0 {
    twos_are_whole(exponent - 1)
    fraction.product_of_wholes(1 << (exponent - 1), 2)
  }
}

proof fn twos_differ(m: Int, n: Int) {
  require m >= 0, n >= 0, m != n
  claim two_to(m) != two_to(n)

  // Both powers are whole numbers.
  twos_are_whole(m)
  twos_are_whole(n)
}

// A form's value when each variable is 2 to the power that `scale` gives it. These points are
// enough to tell forms apart.
internal spec fn value_of(form: Form, scale: Vector) -> Fraction {
  last = form.last() else return whole(0)
  value_of(form[..form.size - 1], scale).plus(last.value(scale))
}

internal spec fn Part.value(self, scale: Vector) -> Fraction {
  @coefficient.times(two_to(scale.weigh(@monomial)))
}

internal spec fn have_same_values(a: Form, b: Form) -> Bool {
  every scale: Vector { value_of(a, scale) == value_of(b, scale) }
}

// Dedekind's argument that different monomials are independent. Doubling a variable multiplies each
// part by a power of 2. Subtracting a multiple of the original then cancels any one monomial.
spec fn twisted(form: Form, doubled: Vector, canceled: Vector) -> Form {
  claim result.size <= form.size
  claim if any part in form { part.monomial == canceled } { result.size < form.size }

  last = form.last() else return []
  earlier = twisted(form[..form.size - 1], doubled, canceled)
  if last.monomial == canceled { return earlier }
  earlier + [
    Part { ..last, coefficient: last.coefficient.times(twist(last.monomial, doubled, canceled)) },
  ]
}

spec fn twist(monomial: Vector, doubled: Vector, canceled: Vector) -> Fraction {
  two_to(doubled.weigh(monomial)).plus(whole(-1).times(two_to(doubled.weigh(canceled))))
}

proof fn twisted_coefficient(form: Form, doubled: Vector, canceled: Vector, monomial: Vector) {
  require monomial != canceled
  decreases form.size

  spec factor = twist(monomial, doubled, canceled)
  claim coefficient_in(twisted(form, doubled, canceled), monomial)
    == coefficient_in(form, monomial).times(factor)

  if form.last() is some(last) {
    twisted_coefficient(form[..form.size - 1], doubled, canceled, monomial)
    fraction.factors_add(coefficient_in(form[..form.size - 1], monomial), last.coefficient, factor)
  }
}

proof fn twisted_part(part: Part, doubled: Vector, canceled: Vector, scale: Vector) {
  spec less = whole(-1).times(two_to(doubled.weigh(canceled)))
  claim part.coefficient
      .times(twist(part.monomial, doubled, canceled))
      .times(two_to(scale.weigh(part.monomial)))
    == part.value(scale.times(doubled)).plus(part.value(scale).times(less))

  vectors.weighing_commutes(doubled, part.monomial)
  twos_multiply(scale.weigh(part.monomial), doubled.weigh(part.monomial))
  (value, more) = (two_to(scale.weigh(part.monomial)), two_to(doubled.weigh(part.monomial)))
  fraction.products_swap(part.coefficient, more.plus(less), value)
  fraction.products_distribute(part.value(scale), more, less)
  fraction.products_regroup(part.coefficient, value, more)
}

proof fn twisted_value(form: Form, doubled: Vector, canceled: Vector, scale: Vector) {
  decreases form.size

  spec less = whole(-1).times(two_to(doubled.weigh(canceled)))
  claim value_of(twisted(form, doubled, canceled), scale)
    == value_of(form, scale.times(doubled)).plus(value_of(form, scale).times(less))

  if form.last() is some(last) {
    earlier = form[..form.size - 1]
    twisted_value(earlier, doubled, canceled, scale)
    twisted_part(last, doubled, canceled, scale)
    added = last.coefficient
      .times(twist(last.monomial, doubled, canceled))
      .times(two_to(scale.weigh(last.monomial)))
    prove if last.monomial == canceled { added == whole(0) } by {
      fraction.opposites_cancel(two_to(doubled.weigh(canceled)))
      prove twist(canceled, doubled, canceled) == whole(0)
      prove last.coefficient.times(twist(canceled, doubled, canceled)) == whole(0)
    }

    prove value_of(twisted(form, doubled, canceled), scale)
      == value_of(twisted(earlier, doubled, canceled), scale).plus(added)
    fraction.factors_add(value_of(earlier, scale), last.value(scale), less)
    fraction.sums_interchange(
      value_of(earlier, scale.times(doubled)),
      value_of(earlier, scale).times(less),
      last.value(scale.times(doubled)),
      last.value(scale).times(less),
    )
  }
}

proof fn like_parts_add(form: Form, monomial: Vector) {
  require every part in form { part.monomial == monomial }
  decreases form.size
  claim value_of(form, Vector.one()) == coefficient_in(form, monomial)

  vectors.weighing_commutes(Vector.one(), monomial)
  vectors.weight_of_one(monomial)
  twos_multiply(0, 0)
  if form.last() is some(last) {
    like_parts_add(form[..form.size - 1], monomial)
    prove last.value(Vector.one()) == last.coefficient
  }
}

proof fn values_decide_coefficient(a: Form, b: Form, monomial: Vector) {
  require have_same_values(a, b)
  decreases a.size + b.size
  claim coefficient_in(a, monomial) == coefficient_in(b, monomial)

  other = (a + b).first_where(part => part.monomial != monomial)
  if other is some(part) {
    doubled = vectors.separator(monomial, part.monomial)
    (a_rest, b_rest) = (twisted(a, doubled, part.monomial), twisted(b, doubled, part.monomial))
    prove every scale: Vector { value_of(a_rest, scale) == value_of(b_rest, scale) } by {
      twisted_value(a, doubled, part.monomial, scale)
      twisted_value(b, doubled, part.monomial, scale)
    }

    values_decide_coefficient(a_rest, b_rest, monomial)
    twisted_coefficient(a, doubled, part.monomial, monomial)
    twisted_coefficient(b, doubled, part.monomial, monomial)
    twos_differ(doubled.weigh(monomial), doubled.weigh(part.monomial))
    fraction.no_difference(two_to(doubled.weigh(monomial)), two_to(doubled.weigh(part.monomial)))
    fraction.factors_cancel(
      coefficient_in(a, monomial),
      coefficient_in(b, monomial),
      twist(monomial, doubled, part.monomial),
    )
  } else {
    like_parts_add(a, monomial)

    // The same goes for b.
    like_parts_add(b, monomial)
  }
}

internal proof fn values_decide_coefficients(a: Form, b: Form) {
  require have_same_values(a, b)
  claim have_same_coefficients(a, b)

  prove every monomial: Vector { coefficient_in(a, monomial) == coefficient_in(b, monomial) } by {
    values_decide_coefficient(a, b, monomial)
  }
}

internal spec fn Part.times(self, other: Part) -> Part {
  Part {
    coefficient: @coefficient.times(other.coefficient),
    monomial: @monomial.times(other.monomial),
  }
}

// Returns `start` plus `factor` times `form`.
internal spec fn plus_multiple(start: Form, factor: Part, form: Form) -> Form {
  claim result.size == start.size + form.size
  claim every at in 0..form.size { result[start.size + at] == factor.times(form[at]) }

  last = form.last() else return start
  plus_multiple(start, factor, form[..form.size - 1]) + [factor.times(last)]
}

// Returns `start` plus `a` times `b`.
internal spec fn plus_product(start: Form, a: Form, b: Form) -> Form {
  last = a.last() else return start
  plus_multiple(plus_product(start, a[..a.size - 1], b), last, b)
}

internal proof fn value_of_multiple(start: Form, factor: Part, form: Form, scale: Vector) {
  decreases form.size
  claim value_of(plus_multiple(start, factor, form), scale)
    == value_of(start, scale).plus(factor.value(scale).times(value_of(form, scale)))

  if form.last() is some(last) {
    earlier = form[..form.size - 1]
    value_of_multiple(start, factor, earlier, scale)
    prove factor.times(last).value(scale) == factor.value(scale).times(last.value(scale)) by {
      (m, n) = (scale.weigh(factor.monomial), scale.weigh(last.monomial))
      vectors.weights_add(scale, factor.monomial, last.monomial)
      twos_multiply(m, n)
      fraction.products_interchange(factor.coefficient, last.coefficient, two_to(m), two_to(n))
    }

    fraction.multiples_add(
      value_of(start, scale),
      factor.value(scale),
      value_of(earlier, scale),
      last.value(scale),
    )
  }
}

internal proof fn value_of_product(start: Form, a: Form, b: Form, scale: Vector) {
  decreases a.size
  claim value_of(plus_product(start, a, b), scale)
    == value_of(start, scale).plus(value_of(a, scale).times(value_of(b, scale)))

  if a.last() is some(last) {
    (earlier, other) = (a[..a.size - 1], value_of(b, scale))
    value_of_product(start, earlier, b, scale)
    value_of_multiple(plus_product(start, earlier, b), last, b, scale)
    fraction.factors_add(value_of(earlier, scale), last.value(scale), other)
    fraction.sums_regroup(
      value_of(start, scale),
      value_of(earlier, scale).times(other),
      last.value(scale).times(other),
    )
  }
}
