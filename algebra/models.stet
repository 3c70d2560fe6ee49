// Ties the code's terms, and the claims about their values, to forms. None of this is ever
// compiled.

import ./forms { Form, Part, have_same_values, is_sorted, two_to, value_of }
import ./fraction { Fraction, whole }
import ./monomial { Point, Power, exponents_of, product_at, value_at }
import ./ring { Ring }
import ./terms { Term, agree, is_modeled, is_run, total }
import ./variable { Variable, has_places, place_of }
import ./vectors { Vector }

internal spec fn part_of<V: Variable, C: Ring>(term: Term<V, C>) -> Part {
  Part { coefficient: term.coefficient.number(), monomial: term.monomial.exponents() }
}

internal spec fn form_of<V: Variable, C: Ring>(terms: [Term<V, C>]) -> Form {
  opaque

  claim result.size == terms.size
  claim every at in 0..terms.size { result[at] == part_of(terms[at]) }

  terms.map(term => part_of(term))
}

// Each variable whose place is before the end is 2 to the power that `scale` gives it.
spec fn is_scaled_before<V: Variable>(point: Point<V>, scale: Vector, end: Int) -> Bool {
  every variable: V {
    if place_of(variable).index < end {
      value_at(variable, point) == two_to(scale.get(place_of(variable)))
    }
  }
}

internal spec fn is_scaled<V: Variable>(point: Point<V>, scale: Vector) -> Bool {
  is_scaled_before(point, scale, V.row_size())
}

proof fn point_exists_before<V: Variable>(scale: Vector, end: Int) {
  require has_places<V>()
  decreases end

  spec exists = any point: Point<V> { is_scaled_before(point, scale, end) }
  claim exists

  if end <= 0 {
    prove is_scaled_before(SpecMap<V, Fraction>(), scale, end)
    return
  }

  point_exists_before<V>(scale, end - 1)
  prove every earlier: Point<V> {
    every last: V {
      if is_scaled_before(earlier, scale, end - 1) and place_of(last).index == end - 1 { exists }
    }
  } by {
    prove is_scaled_before(earlier.with_entry(last, two_to(scale.get(place_of(last)))), scale, end)
  }
}

internal proof fn point_exists<V: Variable>(scale: Vector) {
  require has_places<V>()
  claim any point: Point<V> { is_scaled(point, scale) }

  point_exists_before<V>(scale, V.row_size())
}

proof fn product_at_scale<V: Variable>(powers: [Power<V>], point: Point<V>, scale: Vector) {
  require has_places<V>(), is_scaled(point, scale)
  decreases powers.size
  claim product_at(powers, point) == two_to(scale.weigh(exponents_of(powers)))

  vectors.weight_of_one(scale)
  forms.twos_multiply(0, 0)
  if powers.last() is some(last) {
    (earlier, weight) = (powers[..powers.size - 1], scale.get(last.place()))
    product_at_scale(earlier, point, scale)
    vectors.weights_add(scale, exponents_of(earlier), Vector.single(last.place(), last.exponent))
    vectors.weight_of_single(scale, last.place(), last.exponent)
    prove value_at(last.variable, point).to_the(last.exponent)
        == two_to(weight * last.exponent) by {
      fraction.exponents_multiply(whole(2), weight, last.exponent)
      unfold two_to(weight)
      unfold two_to(weight * last.exponent)
    }

    forms.twos_multiply(scale.weigh(exponents_of(earlier)), weight * last.exponent)
  }
}

internal proof fn term_at_scale<V: Variable, C: Ring>(
  term: Term<V, C>,
  point: Point<V>,
  scale: Vector,
) {
  require has_places<V>(), is_scaled(point, scale)
  claim term.at(point) == part_of(term).value(scale)

  product_at_scale(term.monomial.powers, point, scale)
}

internal proof fn total_at_scale<V: Variable, C: Ring>(
  terms: [Term<V, C>],
  point: Point<V>,
  scale: Vector,
) {
  require has_places<V>(), is_scaled(point, scale)
  decreases terms.size
  claim total(terms, point) == value_of(form_of(terms), scale)

  if terms.last() is some(last) {
    total_at_scale(terms[..terms.size - 1], point, scale)
    term_at_scale(last, point, scale)
    prove form_of(terms)[..terms.size - 1] == form_of(terms[..terms.size - 1])
  }
}

internal proof fn agreeing_forms<V: Variable, C: Ring>(a: [Term<V, C>], b: [Term<V, C>]) {
  require has_places<V>(), agree(a, b)
  claim have_same_values(form_of(a), form_of(b))

  prove every scale: Vector { value_of(form_of(a), scale) == value_of(form_of(b), scale) } by {
    point_exists<V>(scale)
    prove every point: Point<V> {
      if is_scaled(point, scale) { value_of(form_of(a), scale) == value_of(form_of(b), scale) }
    } by {
      total_at_scale(a, point, scale)
      total_at_scale(b, point, scale)
    }
  }
}

internal proof fn runs_are_sorted<V: Variable, C: Ring>(run: [Term<V, C>], weights: Vector) {
  require is_modeled<V, C>(), is_run(run, weights)
  claim is_sorted(form_of(run), weights)
}

// The same monomials in the same order, with coefficients that stand for the same numbers.
pub spec fn are_same_terms<V: Variable, C: Ring>(a: [Term<V, C>], b: [Term<V, C>]) -> Bool {
  a.size == b.size and every at in 0..a.size {
    a[at].monomial == b[at].monomial and a[at].coefficient.number() == b[at].coefficient.number()
  }
}

internal proof fn same_form_same_terms<V: Variable, C: Ring>(a: [Term<V, C>], b: [Term<V, C>]) {
  require has_places<V>(), form_of(a) == form_of(b)
  claim are_same_terms(a, b)

  prove every at in 0..a.size {
    a[at].monomial == b[at].monomial and a[at].coefficient.number() == b[at].coefficient.number()
  } by {
    prove form_of(a)[at] == form_of(b)[at]
    monomial.equal_by_exponents(a[at].monomial, b[at].monomial)
  }
}

internal proof fn runs_are_unique<V: Variable, C: Ring>(
  a: [Term<V, C>],
  b: [Term<V, C>],
  weights: Vector,
) {
  require is_modeled<V, C>(), is_run(a, weights), is_run(b, weights), agree(a, b)
  claim form_of(a) == form_of(b) and are_same_terms(a, b)

  agreeing_forms(a, b)
  forms.values_decide_coefficients(form_of(a), form_of(b))
  runs_are_sorted(a, weights)
  runs_are_sorted(b, weights)
  forms.sorted_forms_are_unique(form_of(a), form_of(b), weights)
  same_form_same_terms(a, b)
}
