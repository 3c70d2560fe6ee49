// Monomials as mathematics, for proofs to talk about. None of this is ever compiled. Unlike a
// Monomial, these have no limit on their degree, so they can always be multiplied.

// Where a variable is in the row of all the variables of its type.
internal spec data Place { index: Int }

// A number for each place: a monomial's exponents, or the weights of the variables. Zeros at the
// end are left off, so `==` compares values.
internal spec type Vector { items: [Int] }
  where items.all(item => item >= 0) and (items.is_empty() or items[items.size - 1] > 0)

internal spec fn Vector.get(self, place: Place) -> Int {
  opaque

  claim result >= 0

  @items.get(place.index) else 0
}

internal spec fn Vector.of(items: [Int]) -> Vector {
  opaque

  require every item in items { item >= 0 }
  decreases items.size
  claim every place: Place { result.get(place) == (items.get(place.index) else 0) }

  if items.last() == 0 { Vector.of(items[..items.size - 1]) } else { Vector { items } }
}

// The monomial 1.
internal spec fn Vector.one() -> Vector {
  opaque

  claim every place: Place { result.get(place) == 0 }

  Vector.of([])
}

// A power of one variable.
internal spec fn Vector.single(at: Place, exponent: Int) -> Vector {
  opaque

  require at.index >= 0, exponent >= 0
  claim every place: Place {
    result.get(place) == if place == at { exponent } else { 0 }
  }

  Vector.of(range_list(0, at.index + 1).map(index => if index == at.index { exponent } else { 0 }))
}

spec fn Vector.item(self, index: Int) -> Int { @get(Place { index }) }

spec fn indexes_of(a: Vector, b: Vector) -> [Int] { range_list(0, max(a.items.size, b.items.size)) }

internal spec fn Vector.times(self, other: Vector) -> Vector {
  opaque

  claim every place: Place { result.get(place) == @get(place) + other.get(place) }

  Vector.of(indexes_of(self, other).map(index => @item(index) + other.item(index)))
}

// The quotient, if the divisor divides this monomial.
internal spec fn Vector.over(self, divisor: Vector) -> Vector {
  opaque

  claim every place: Place {
    result.get(place) == max(@get(place) - divisor.get(place), 0)
  }

  Vector.of(indexes_of(self, divisor).map(index => max(@item(index) - divisor.item(index), 0)))
}

internal spec fn Vector.lcm(self, other: Vector) -> Vector {
  opaque

  claim every place: Place { result.get(place) == max(@get(place), other.get(place)) }

  @times(other.over(self))
}

internal spec fn Vector.divides(self, multiple: Vector) -> Bool {
  every place: Place { @get(place) <= multiple.get(place) }
}

internal proof fn equal_by_places(a: Vector, b: Vector) {
  claim a == b or any place: Place { a.get(place) != b.get(place) }

  if every place: Place { a.get(place) == b.get(place) } {
    prove a.item(a.items.size - 1) == b.item(a.items.size - 1)
    prove a.item(b.items.size - 1) == b.item(b.items.size - 1)
    prove every index in 0..a.items.size { a.items[index] == b.items[index] } by {
      prove a.item(index) == b.item(index)
    }
  }
}

internal proof fn is_product(product: Vector, a: Vector, b: Vector) {
  require every place: Place { product.get(place) == a.get(place) + b.get(place) }
  claim product == a.times(b)

  equal_by_places(product, a.times(b))
}

internal proof fn products_commute(a: Vector, b: Vector) { claim a.times(b) == b.times(a) }

internal proof fn products_regroup(a: Vector, b: Vector, c: Vector) {
  claim a.times(b).times(c) == a.times(b.times(c))

  equal_by_places(a.times(b).times(c), a.times(b.times(c)))
}

internal proof fn one_products(a: Vector) {
  about Vector.one().times(a)
  claim Vector.one().times(a) == a
}

internal proof fn quotient_restores(multiple: Vector, divisor: Vector) {
  require divisor.divides(multiple)
  claim multiple.over(divisor).times(divisor) == multiple
}

internal proof fn factor_cancels(a: Vector, factor: Vector) {
  claim a.times(factor).over(factor) == a

  equal_by_places(a.times(factor).over(factor), a)
}

// A monomial's weight, where these are the weights of the variables.
internal spec fn Vector.weigh(self, monomial: Vector) -> Int {
  opaque

  claim result >= 0

  weight_before(self, monomial, @items.size)
}

spec fn weight_before(weights: Vector, monomial: Vector, end: Int) -> Int {
  claim result >= 0

  if end <= 0 { return 0 }
  weight_before(weights, monomial, end - 1) + weights.item(end - 1) * monomial.item(end - 1)
}

proof fn weight_is_settled(a: Vector, b: Vector, end: Int) {
  require end >= a.items.size
  decreases end
  claim weight_before(a, b, end) == a.weigh(b)

  if end > a.items.size { weight_is_settled(a, b, end - 1) }
}

internal proof fn weighing_commutes(a: Vector, b: Vector) {
  claim a.weigh(b) == b.weigh(a)

  end = max(a.items.size, b.items.size)
  prove every n in 0..=end { weight_before(a, b, n) == weight_before(b, a, n) }
  weight_is_settled(a, b, end)

  // The same goes with the two swapped.
  weight_is_settled(b, a, end)
}

internal proof fn weights_add(weights: Vector, a: Vector, b: Vector) {
  about weights.weigh(a.times(b))
  claim weights.weigh(a.times(b)) == weights.weigh(a) + weights.weigh(b)

  prove every n in 0..=weights.items.size {
    weight_before(weights, a.times(b), n)
      == weight_before(weights, a, n) + weight_before(weights, b, n)
  }
}

internal proof fn weight_of_one(weights: Vector) {
  about weights.weigh(Vector.one())
  claim weights.weigh(Vector.one()) == 0
}

internal proof fn weight_of_single(weights: Vector, at: Place, exponent: Int) {
  require at.index >= 0, exponent >= 0
  claim weights.weigh(Vector.single(at, exponent)) == weights.get(at) * exponent

  prove every n in 0..=weights.items.size {
    weight_before(weights, Vector.single(at, exponent), n)
      == if at.index < n { weights.get(at) * exponent } else { 0 }
  }
}

internal proof fn divisors_weigh_less(weights: Vector, divisor: Vector, multiple: Vector) {
  require divisor.divides(multiple)
  claim weights.weigh(multiple) == weights.weigh(multiple.over(divisor)) + weights.weigh(divisor)

  quotient_restores(multiple, divisor)
  weights_add(weights, multiple.over(divisor), divisor)
}

// Weights that tell two different monomials apart.
internal spec fn separator(a: Vector, b: Vector) -> Vector {
  opaque

  require a != b
  claim result.weigh(a) != result.weigh(b)

  equal_by_places(a, b)
  index = indexes_of(a, b).find_where(each => a.item(each) != b.item(each)) else 0
  prove a.item(index) != b.item(index)
  single = Vector.single(Place { index }, 1)
  weighing_commutes(single, a)
  weighing_commutes(single, b)
  weight_of_single(a, Place { index }, 1)
  weight_of_single(b, Place { index }, 1)
  single
}

internal spec fn Vector.degree(self) -> Int {
  opaque

  claim result >= 0

  degree_before(self, @items.size)
}

spec fn degree_before(monomial: Vector, end: Int) -> Int {
  claim result >= 0

  if end <= 0 { 0 } else { degree_before(monomial, end - 1) + monomial.item(end - 1) }
}

proof fn degree_is_settled(a: Vector, end: Int) {
  require end >= a.items.size
  decreases end
  claim degree_before(a, end) == a.degree()

  if end > a.items.size { degree_is_settled(a, end - 1) }
}

internal proof fn degrees_add(a: Vector, b: Vector) {
  about a.times(b).degree()
  claim a.times(b).degree() == a.degree() + b.degree()

  end = a.items.size + b.items.size + a.times(b).items.size
  prove every n in 0..=end {
    degree_before(a.times(b), n) == degree_before(a, n) + degree_before(b, n)
  }

  degree_is_settled(a, end)
}

internal proof fn degree_of_one() { claim Vector.one().degree() == 0 }

internal proof fn degree_of_single(at: Place, exponent: Int) {
  require at.index >= 0, exponent >= 0
  claim Vector.single(at, exponent).degree() == exponent
}

internal proof fn divisors_have_less_degree(divisor: Vector, multiple: Vector) {
  require divisor.divides(multiple)
  claim divisor == multiple or divisor.degree() < multiple.degree()

  quotient = multiple.over(divisor)
  quotient_restores(multiple, divisor)
  degrees_add(quotient, divisor)
  if quotient.items.is_empty() {
    // If the quotient is 1, the two are equal.
    equal_by_places(divisor, multiple)
  } else {
    prove quotient.degree() > 0
  }
}
