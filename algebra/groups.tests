import random
import ./basis { Basis, CutShort }
import ./monomial { DegreeOverflow }
import ./rational { Rational }
import ./ring { Field }
import ./samples {
  Axis, Formula, Modulo, OrderChoice, Recipe, Side, equations_of, given, order_of, plenty,
  polynomial_of, read, read_all,
}
import ./term_order { TermOrder }

test "formulas are grouped on the circle, in any order" {
  order = each(TermOrder<Text>.graded_reverse_lex(), TermOrder<Text>.lex(["y"]))
  circle = Basis([read("x^2 + y^2 - 1")], plenty, order)
  formulas = read_all(["x^2", "1", "1 - y^2", "x", "x^2 + y^2", "x^4 - y^4", "x^2 - y^2", "x^2"])
  expect circle.groups(formulas) == [[0, 2, 7], [1, 4], [3], [5, 6]]
  expect circle.groups([]) == []
  expect circle.groups([read("x")]) == [[0]]
}

expect given([]).groups(read_all(["x", "2*x", "-x", "0", "x + x", "x - x"]))
  == [[0], [1, 4], [2], [3, 5]]

expect given(["x^2"]).groups(read_all(["x", "0", "x^3"])) == [[0], [1, 2]]

test "what isn't zero joins groups in a collision" {
  collision = ["m1*u1 + m2*u2 - m1*v1 - m2*v2", "m1*u1^2 + m2*u2^2 - m1*v1^2 - m2*v2^2"]
  formulas = read_all(["u1 - u2", "u1 + v1", "v2 - v1", "u2 + v2", "u1"])
  expect given(collision, ["m1", "u1 - v1"]).groups(formulas) == [[0, 2], [1, 3], [4]]
  expect given(collision).groups(formulas) == [[0], [1], [2], [3], [4]]
}

test "the last of a hundred listed formulas counts" {
  (equations, formulas) = (read_all(["m100*u - m100*v"]), read_all(["u", "m100", "v"]))
  masses = List.filled_by(100, at => read("m{at + 1}"))
  expect Basis(equations, plenty, nonzero: masses).groups(formulas) == [[0, 2], [1]]
  expect Basis(equations, plenty, nonzero: masses[..99]).groups(formulas) == [[0], [1], [2]]
}

expect given(["x - 1", "x - 2"]).groups(read_all(["x", "y", "0", "1"])) == [[0, 1, 2, 3]]

test "a basis that's cut short answers if no two formulas would be apart" {
  short = given(["x^2 + y^2 - 1"], budget: 0)
  expect short.groups([read("x + y").pow(2), read("x^2 + 2*x*y + y^2")]) == [[0, 1]]
  expect short.groups([read("x")]) == [[0]]
  expect short.groups([]) == []
}

test "a basis that's cut short never puts formulas apart, whether or not they're the same" {
  // x^2 is a combination of these, though neither divides it.
  short = given(["x^3 - 2*x*y", "x^2*y - 2*y^2 + x"], budget: 2)
  expect short.groups(read_all(["x^3", "2*x*y"])) == [[0, 1]]
  expect short.groups(read_all(["x^2", "0"])) fails CutShort {}
  expect short.groups(read_all(["x^3", "2*x*y", "x"])) fails CutShort {}
  expect short.continued(plenty).groups(read_all(["x^2", "x", "0"])) == [[0, 2], [1]]
}

test "a contradiction makes one group, even before the basis is complete" {
  short = given(["x", "x - 1", "y"], budget: 3)
  expect not short.is_complete() and short.groups(read_all(["x", "w", "1"])) == [[0, 1, 2]]
}

test "a degree that's too large fails as it does when simplifying" {
  (equations, huge) = (read_all(["x - y^9223372036854775807", "z^2"]), read("x*y"))
  budget = each(2, plenty)
  basis = Basis(equations, budget, TermOrder.lex())
  expect basis.is_complete() == (budget == plenty)
  expect basis.reduce_partly(huge) fails DegreeOverflow {}
  expect basis.groups([huge]) fails DegreeOverflow {}
  expect basis.groups([read("y"), read("z"), huge]) fails DegreeOverflow {}
}

// The numbers modulo 2, in a type that can't be hashed, sorted or printed.
type Parity { ones: Set<Int> }

Parity is Ring, Field {
  fn zero() -> Parity { Parity { ones: Set() } }
  fn one() -> Parity { Parity { ones: Set.of([1]) } }

  fn add(self, other: Parity) -> Parity {
    if self == other { Parity.zero() } else { Parity.one() }
  }

  fn neg(self) -> Parity { self }
  fn mul(self, other: Parity) -> Parity { Parity { ones: @ones.intersection(other.ones) } }

  fn div(self, divisor: Parity) -> Parity? {
    if divisor.ones.is_empty() { none } else { self }
  }

  fn is_swollen(self) -> Bool { false }
}

fn groups_in_logic<C: Field>() -> List<List<Size>> {
  (left, right) = (Polynomial<Side, C>.variable(:left), Polynomial<Side, C>.variable(:right))
  Basis([left.pow(2).sub(left), right.pow(2).sub(right)], plenty).groups([
    left.add(right),
    left.mul(right),
    left.add(right).pow(2),
    left.pow(2).mul(right),
    left.pow(2).add(left),
  ])
}

test "the caller's types need nothing new" {
  expect groups_in_logic<Modulo<2>>() == [[0, 2], [1, 3], [4]]
  expect groups_in_logic<Parity>() == [[0, 2], [1, 3], [4]]
}

// A slow model of `groups`, which asks for a verdict on each pair.
fn groups_by_verdicts<C: Field>(
  basis: Basis<Axis, C>,
  formulas: [Polynomial<Axis, C>],
) -> List<List<Size>> {
  positions = List.filled_by(formulas.size, at => Size(at))
  positions.filter_map(at => {
    same = positions.filter(other => basis.compare(formulas[at], formulas[other]) is :same)
    if same[0] == at { some(same) } else { none }
  })
}

// Each formula is the recipe with a term or two changed, so that many begin or end alike. Some also
// get a multiple of one of the disguises.
fn variations_of<C: Field>(
  seed: u64,
  recipe: Recipe,
  disguises: [Polynomial<Axis, C>],
) -> List<Polynomial<Axis, C>> {
  var rng = random.new(seed), formulas = List<Polynomial<Axis, C>>()
  for _ in 0..rng.below(12) {
    var varied = recipe.map(term => term)
    for edit term in varied {
      if rng.below(recipe.size) == 0 { term.0 = rng.below(3) }
    }

    factor = polynomial_of<C>([(rng.below(3), [rng.below(2), rng.below(2), 0])])
    formulas.push(polynomial_of<C>(varied).add(disguises[rng.below(disguises.size)].mul(factor)))
  }

  formulas
}

fn check_against_verdicts<C: Field>(seed: u64, order: OrderChoice, recipe: Recipe, budget: Size) {
  // With a list, each equation has the listed formula as a factor, which has to be canceled.
  (disguises, listed) = (equations_of<C>(seed, 2), equations_of<C>(seed +% 1, 1)[0])
  basis = if seed % 2 == 0 {
    Basis(disguises, budget, order_of(order))
  } else {
    Basis(disguises.map(each => each.mul(listed)), budget, order_of(order), [listed])
  }

  formulas = variations_of(seed, recipe, disguises)
  expected = groups_by_verdicts(basis, formulas)
  if basis.is_complete() or expected.size <= 1 {
    expect basis.groups(formulas) == expected
  } else {
    expect basis.groups(formulas) fails CutShort {}
  }
}

test "the groups match the verdicts on each pair" (seed: u64, order: OrderChoice, recipe: Recipe) {
  check_against_verdicts<Rational>(seed, order, recipe, plenty)
  check_against_verdicts<Modulo<7>>(seed, order, recipe, plenty)
}

test "on any budget they match, or else the call fails" (
  seed: u64,
  order: OrderChoice,
  recipe: Recipe,
  budget: u8,
) {
  check_against_verdicts<Modulo<7>>(seed, order, recipe, budget % 32)
}

test "with no equations, only equal formulas share a group" (seed: u64, recipe: Recipe) {
  basis = Basis<Axis, Rational>([], plenty)
  formulas = variations_of(seed, recipe, [Polynomial<Axis, Rational>.zero()])
  expect basis.groups(formulas) == groups_by_verdicts(basis, formulas)
}
