// How a monomial's list of powers stands for a Vector of exponents.

part of monomial

internal spec fn Monomial.exponents(self) -> Vector { exponents_of(@powers) }

internal spec fn Monomial.weight(self, weights: Vector) -> Int { weights.weigh(@exponents()) }

internal spec fn Power.place(self) -> Place { place_of(@variable) }

internal spec fn is_ascending<V: Variable>(powers: [Power<V>]) -> Bool {
  not has_places<V>() or every j in 0..powers.size {
    every i in 0..j { powers[i].place().index < powers[j].place().index }
  }
}

internal spec fn all_before<V: Variable>(powers: [Power<V>], place: Place) -> Bool {
  every power in powers { power.place().index < place.index }
}

internal spec fn exponents_of<V: Variable>(powers: [Power<V>]) -> Vector {
  claim every place: Place {
    result.get(place) == 0 or any power in powers { power.place() == place }
  }

  claim if has_places<V>() and is_ascending(powers) {
    every power in powers { result.get(power.place()) == power.exponent }
  }

  last = powers.last() else return Vector.one()
  exponents_of(powers[..powers.size - 1]).times(Vector.single(last.place(), last.exponent))
}

internal proof fn degree_is_sum<V: Variable>(powers: [Power<V>]) {
  decreases powers.size
  claim exponents_of(powers).degree() == powers.sum(each => each.exponent)

  if powers.last() is some(last) {
    degree_is_sum(powers[..powers.size - 1])
    vectors.degree_of_single(last.place(), last.exponent)
    vectors.degrees_add(
      exponents_of(powers[..powers.size - 1]),
      Vector.single(last.place(), last.exponent),
    )
  }
}

// A monomial has only one spelling.
internal proof fn equal_by_exponents<V: Variable>(a: Monomial<V>, b: Monomial<V>) {
  claim if has_places<V>() { (a == b) == (a.exponents() == b.exponents()) }

  if has_places<V>() and a.exponents() == b.exponents() { same_powers(a.powers, b.powers) }
}

proof fn same_powers<V: Variable>(a: [Power<V>], b: [Power<V>]) {
  require has_places<V>(), is_ascending(a), is_ascending(b), exponents_of(a) == exponents_of(b)
  decreases a.size
  claim identical(a, b)

  if a.last() is some(left) and b.last() is some(right) {
    (a_rest, b_rest) = (a[..a.size - 1], b[..b.size - 1])
    vectors.equal_by_places(exponents_of(a_rest), exponents_of(b_rest))
    same_powers(a_rest, b_rest)
  }
}

// The powers that are done all come before the one at this index.
spec fn is_behind<V: Variable>(done: [Power<V>], powers: [Power<V>], at: Int) -> Bool {
  if has_places<V>() and powers.get(at) is some(next) {
    all_before(done, next.place())
  } else {
    true
  }
}

// Two lists are being read side by side, in the order of their variables.
internal spec fn are_in_step<V: Variable>(
  left: [Power<V>],
  right: [Power<V>],
  i: Int,
  j: Int,
) -> Bool {
  0 <= i <= left.size
    and 0 <= j <= right.size
    and is_ascending(left)
    and is_ascending(right)
    and is_behind(left[..i], right, j)
    and is_behind(right[..j], left, i)
}

// The variable comes after those that were read, and is the next one unless its exponent is 0.
internal spec fn is_next<V: Variable>(
  powers: [Power<V>],
  at: Int,
  variable: V,
  exponent: Int,
) -> Bool {
  place = place_of(variable)
  0 <= at <= powers.size
    and exponent >= 0
    and (exponent == 0
      or (powers.get(at) is some(next) and next.variable == variable and next.exponent == exponent))
    and (not has_places<V>()
      or (all_before(powers[..at], place)
        and every later in powers[at + min(exponent, 1)..] { place.index < later.place().index }))
}

spec fn combines_places<V: Variable>(
  operation: Operation,
  left: [Power<V>],
  right: [Power<V>],
  out: [Power<V>],
) -> Bool {
  not has_places<V>() or every place: Place {
    (a, b) = (exponents_of(left).get(place), exponents_of(right).get(place))
    exponents_of(out).get(place) == combined(operation, a, b)
  }
}

spec fn combined(operation: Operation, left: Int, right: Int) -> Int {
  match operation {
    :product => left + right
    :quotient => left - right
    :lcm => max(left, right)
    :gcd => min(left, right)
  }
}

internal proof fn growth_adds<V: Variable>(
  before: [Power<V>],
  after: [Power<V>],
  variable: V,
  exponent: Int,
) {
  require has_places<V>(), grew_by(before, after, variable, exponent)

  spec added = Vector.single(place_of(variable), exponent)
  claim exponents_of(after) == exponents_of(before).times(added)

  // The two are equal because they agree at each place.
  vectors.equal_by_places(exponents_of(after), exponents_of(before).times(added))
}

// Each triple has the left side, the right side and the result.
proof fn column_combines_places<V: Variable>(
  operation: Operation,
  before: ([Power<V>], [Power<V>], [Power<V>]),
  after: ([Power<V>], [Power<V>], [Power<V>]),
  variable: V,
  column: (Int, Int, Int),
) {
  require combines_places(operation, before.0, before.1, before.2)
  require grew_by(before.0, after.0, variable, column.0)
  require grew_by(before.1, after.1, variable, column.1)
  require grew_by(before.2, after.2, variable, column.2)
  require column.2 == combined(operation, column.0, column.1)
  require not has_places<V>()
    or (all_before(before.0, place_of(variable)) and all_before(before.1, place_of(variable)))
  claim combines_places(operation, after.0, after.1, after.2)

  if not has_places<V>() { return }

  // The left side gains its exponent at the variable's place.
  growth_adds(before.0, after.0, variable, column.0)

  // So does the right side.
  growth_adds(before.1, after.1, variable, column.1)

  // So does the result.
  growth_adds(before.2, after.2, variable, column.2)
}
