// Products of variables, such as x^2*y.

part proofs/monomial, proofs/powers, proofs/slope

import ./fraction { Fraction, exponents_add, products_interchange, whole }
import ./variable { Variable, has_places, place_of, position }
import ./vectors { Place, Vector }

pub type Exponent = Int where it >= 0

pub data Power<V: Variable> { variable: V, exponent: Exponent } where exponent > 0

// Only the variables that occur are stored, in their own order, so equal monomials have equal
// fields.
pub type Monomial<V: Variable> {
  pub readonly powers: List<Power<V>>,
  pub readonly degree: Exponent,
}
  claim is_ascending(@powers)
  claim if has_places<V>() { @degree == exponents_of(@powers).degree() }

Monomial is Equal

// A monomial's exponents would add up to more than an Int holds.
pub data DegreeOverflow {}

DegreeOverflow is Shown {
  fn text(self) -> Text { "a term's degree is too large for a 64-bit integer" }
}

pub fn Monomial.one() -> Monomial<V> {
  claim every point: Point<V> { result.at(point) == whole(1) }
  claim result.exponents() == Vector.one()

  // The stored degree is that of its exponents.
  proof vectors.degree_of_one()
  Monomial { powers: [], degree: 0 }
}

// Returns a power of one variable.
pub fn Monomial.new(take variable: V, exponent: Exponent = 1) -> Monomial<V> {
  claim every point: Point<V> {
    result.at(point) == value_at(variable, point).to_the(exponent)
  }

  claim result.exponents() == Vector.single(place_of(variable), exponent)

  proof vectors.equal_by_places(Vector.one(), Vector.single(place_of(variable), 0))
  proof vectors.degree_of_single(place_of(variable), exponent)
  if exponent == 0 { return Monomial.one() }
  Monomial { powers: [Power { variable, exponent }], degree: exponent }
}

// Returns 0 for a variable that doesn't occur.
pub fn Monomial.exponent(self, variable: V) -> Exponent {
  claim if has_places<V>() { result == @exponents().get(place_of(variable)) }

  @powers.first_where(power => power.variable == variable)?.exponent else 0
}

pub fn Monomial.mul(self, other: Monomial<V>) -> Monomial<V> fails DegreeOverflow {
  claim if succeeds {
    every point: Point<V> { result.at(point) == @at(point).times(other.at(point)) }
  }

  claim if succeeds and has_places<V>() {
    result.exponents() == @exponents().times(other.exponents())
  }

  degree = @degree.checked_add(other.degree) else fail DegreeOverflow {}
  powers = combine(@powers, other.powers, :product)
  prove if has_places<V>() {
    exponents_of(powers) == @exponents().times(other.exponents())
  } by {
    vectors.is_product(exponents_of(powers), @exponents(), other.exponents())
  }

  proof vectors.degrees_add(@exponents(), other.exponents())
  Monomial { powers, degree }
}

// Returns none unless the divisor divides this monomial.
pub fn Monomial.div(self, divisor: Monomial<V>) -> Monomial<V>? {
  claim if result is some(quotient) {
    every point: Point<V> { quotient.at(point).times(divisor.at(point)) == @at(point) }
  }

  claim if has_places<V>() {
    (result is not none) == divisor.exponents().divides(@exponents())
  }

  claim if has_places<V>() and result is some(quotient) {
    quotient.exponents().times(divisor.exponents()) == @exponents()
  }

  if not divisor.divides(self) { return none }
  powers = combine(@powers, divisor.powers, :quotient)
  proof if has_places<V>() {
    vectors.is_product(@exponents(), exponents_of(powers), divisor.exponents())
  }

  proof vectors.degrees_add(exponents_of(powers), divisor.exponents())
  Monomial { powers, degree: @degree - divisor.degree }
}

pub fn Monomial.divides(self, multiple: Monomial<V>) -> Bool {
  claim if has_places<V>() { result == @exponents().divides(multiple.exponents()) }

  proof if @exponents().divides(multiple.exponents()) {
    vectors.divisors_have_less_degree(@exponents(), multiple.exponents())
  }

  if @degree > multiple.degree { return false }
  var at: Size = 0
  for done, power in @powers {
    invariant at <= multiple.powers.size
    invariant if has_places<V>() {
      (done == @powers.size or all_before(multiple.powers[..at], @powers[done].place()))
        and every each in @powers[..done] {
          each.exponent <= multiple.exponents().get(each.place())
        }
    }

    while at < multiple.powers.size and multiple.powers[at].variable != power.variable {
      invariant at <= multiple.powers.size
      invariant if has_places<V>() {
        every each in multiple.powers[..at] { each.place() != power.place() }
      }

      at += 1
    }

    prove if has_places<V>() { @exponents().get(power.place()) == power.exponent }
    if at == multiple.powers.size or multiple.powers[at].exponent < power.exponent { return false }
  }

  true
}

// Returns the least common multiple.
pub fn Monomial.lcm(self, other: Monomial<V>) -> Monomial<V> fails DegreeOverflow {
  claim if succeeds and has_places<V>() {
    result.exponents() == @exponents().lcm(other.exponents())
  }

  powers = combine(@powers, other.powers, :lcm)
  proof vectors.equal_by_places(exponents_of(powers), @exponents().lcm(other.exponents()))
  proof degree_is_sum(powers)
  var degree: Exponent = 0
  for at, power in powers {
    invariant degree == powers[..at].sum(each => each.exponent)

    degree = degree.checked_add(power.exponent) else fail DegreeOverflow {}
  }

  Monomial { powers, degree }
}

// Returns the greatest common divisor.
internal fn Monomial.gcd(self, other: Monomial<V>) -> Monomial<V> {
  powers = combine(@powers, other.powers, :gcd)
  proof degree_is_sum(powers)
  Monomial { powers, degree: powers.sum(each => each.exponent) }
}

type Operation = product | quotient | lcm | gcd

table new_exponent(operation: Operation, left: Exponent, right: Exponent) -> Exponent {
  :product  | _ | _ => left + right
  :quotient | _ | _ => left - right
  :lcm      | _ | _ => max(left, right)
  :gcd      | _ | _ => min(left, right)
}

// Gives each variable of either list a new exponent, made from its two old ones.
fn combine<V: Variable>(
  left: [Power<V>],
  right: [Power<V>],
  operation: Operation,
) -> List<Power<V>> {
  proved require is_ascending(left), is_ascending(right)
  claim combines(operation, left, right, result)
  claim is_ascending(result) and combines_places(operation, left, right, result)

  var powers = List<Power<V>>(), i: Size = 0, j: Size = 0
  powers.reserve(left.size + right.size)
  while i < left.size or j < right.size {
    invariant i <= left.size
      and j <= right.size
      and combines(operation, left[..i], right[..j], powers)
    invariant are_in_step(left, right, i, j) and is_ascending(powers)

    // The new powers all come before those that are left to read.
    invariant is_behind(powers, left, i) and is_behind(powers, right, j)

    // They have the right exponents for those that have been read.
    invariant combines_places(operation, left[..i], right[..j], powers)

    spec before = (left[..i], right[..j], powers)
    column = next_column(left, right, i, j)
    exponent = new_exponent(operation, column.left, column.right)
    if exponent > 0 { powers.push(Power { variable: column.variable, exponent }) }
    if column.left > 0 { i += 1 }
    if column.right > 0 { j += 1 }
    proof column_combines(
      operation,
      before,
      (left[..i], right[..j], powers),
      column.variable,
      (column.left, column.right, exponent),
    )
    proof column_combines_places(
      operation,
      before,
      (left[..i], right[..j], powers),
      column.variable,
      (column.left, column.right, exponent),
    )
  }

  powers
}

// A variable with its exponents in two monomials, one of which may be 0.
internal data Column<V: Variable> { variable: read V, left: Exponent, right: Exponent }

// Returns the earliest variable of left[i..] and right[j..], which mustn't both be empty.
internal inline fn next_column<V: Variable>(
  left: [Power<V>],
  right: [Power<V>],
  i: Size,
  j: Size,
) -> Column<V> {
  proved require are_in_step(left, right, i, j), i < left.size or j < right.size
  claim are_in_step(left, right, i + min(result.left, 1), j + min(result.right, 1))
  claim is_next(left, i, result.variable, result.left)
    and is_next(right, j, result.variable, result.right)
  claim result.left > 0 or result.right > 0

  side = if j == right.size {
    :before
  } else if i == left.size {
    :after
  } else {
    position(left[i].variable, right[j].variable)
  }

  match side {
    :before => Column { variable: left[i].variable, left: left[i].exponent, right: 0 }
    :same => Column { variable: left[i].variable, left: left[i].exponent, right: right[j].exponent }
    :after => Column { variable: right[j].variable, left: 0, right: right[j].exponent }
  }
}

Monomial<V: Variable + Shown> is Shown {
  fn text(self) -> Text {
    if @powers.is_empty() { return "1" }
    @powers
      .map(power => {
        name = bracket_unless_plain("{power.variable}")
        if power.exponent == 1 { name } else { "{name}^{power.exponent}" }
      })
      .join("*")
  }
}

// Bytes 9 to 13 are the tab, line feed, vertical tab, form feed and carriage return.
const splits_a_name = ascii_set_where(c => c is 9..=13 | ' ' | '+' | '-' | '*' | '/' | '^')

// Brackets a variable's text if it could be read as a number, as a formula or as nothing at all.
// Any character beyond ASCII counts as a letter.
fn bracket_unless_plain(name: Str) -> Text {
  starts_well = name.get(0) is some(first) and (first.is_letter() or first == '_' or first >= 128)
  if starts_well and name.bytes.find_in(splits_a_name) is none { name } else { "[{name}]" }
}

// A value for each variable. Those that it leaves out are 0.
pub type Point<V: Variable> = SpecMap<V, Fraction>

pub spec fn value_at<V: Variable>(variable: V, point: Point<V>) -> Fraction {
  point.get(variable) else whole(0)
}

pub spec fn Monomial.at(self, point: Point<V>) -> Fraction { product_at(@powers, point) }

pub spec fn product_at<V: Variable>(powers: [Power<V>], point: Point<V>) -> Fraction {
  last = powers.last() else return whole(1)
  product_at(powers[..powers.size - 1], point).times(power_at(last.variable, last.exponent, point))
}

spec fn power_at<V: Variable>(variable: V, exponent: Int, point: Point<V>) -> Fraction {
  value_at(variable, point).to_the(exponent)
}

// How fast a product of powers grows with one variable, by the product rule.
pub spec fn slope_at<V: Variable>(powers: [Power<V>], variable: V, point: Point<V>) -> Fraction {
  last = powers.last() else return whole(0)
  earlier = powers[..powers.size - 1]
  slope_at(earlier, variable, point)
    .times(power_at(last.variable, last.exponent, point))
    .plus(product_at(earlier, point).times(last.slope(variable, point)))
}

spec fn Power.slope(self, variable: V, point: Point<V>) -> Fraction {
  if @variable != variable { return whole(0) }
  whole(@exponent).times(power_at(variable, @exponent - 1, point))
}
