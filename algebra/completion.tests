import random
import ./basis { Basis }
import ./model { table_of }
import ./polynomial { Polynomial }
import ./rational { Rational }
import ./samples {
  Axis, Formula, Modulo, OrderChoice, cubics_of, equations_of, given, order_of, plenty, read,
}

fn completed(equations: [Str], order: TermOrder<Text>) -> List<Text> {
  basis = given(equations, order: order)
  expect basis.is_complete()
  basis.divisors().map(divisor => divisor.text_in(order))
}

// These three have their answers in Cox, Little and O'Shea.
expect completed(["x^3 - 2*x*y", "x^2*y - 2*y^2 + x"], TermOrder.graded_lex())
  == ["y^2 - 1/2*x", "x*y", "x^2"]

expect completed(["x^2 + y^2 + z^2 - 1", "x^2 + z^2 - y", "x - z"], TermOrder.lex())
  == ["z^4 + 1/2*z^2 - 1/4", "y - 2*z^2", "x - z"]

expect completed(["x^2 + y + z - 1", "x + y^2 + z - 1", "x + y + z^2 - 1"], TermOrder.lex()) == [
  "z^6 - 4*z^4 + 4*z^3 - z^2",
  "y*z^2 + 1/2*z^4 - 1/2*z^2",
  "y^2 - y - z^2 + z",
  "x + y + z^2 - 1",
]

expect completed([], TermOrder.lex()) == []
expect completed(["0", "2*x - 2", "x - 1", "0"], TermOrder.lex()) == ["x - 1"]
expect completed(["x*y - 1", "x^2"], TermOrder.lex()) == ["1"]
expect completed(["x - t^2", "y - t^3"], TermOrder.lex())[0] == "x^3 - y^2"
expect completed(["x - y^9223372036854775807", "x^2"], TermOrder.lex()) fails DegreeOverflow {}

fn check_basis<C: Field>(seed: u64, max_degree: Int, order: OrderChoice) {
  equations = equations_of<C>(seed, max_degree)
  basis = Basis(equations, plenty, order_of(order))
  expect basis.is_complete()
  divisors = basis.divisors().map(divisor => table_of(divisor))

  // It says no less than the equations, and no more.
  tables = equations.map(equation => table_of(equation))
  expect tables.all(equation => model.remainder(equation, divisors, order).is_empty())
  plain = model.groebner_basis(tables, order)
  expect divisors.all(divisor => model.remainder(divisor, plain, order).is_empty())
  check_is_reduced_basis(divisors, order)
}

// The divisors pass Buchberger's test on every pair, and are reduced.
fn check_is_reduced_basis<C: Field>(divisors: [model.Table<C>], order: OrderChoice) {
  leads = divisors.filter_map(divisor => model.leading_row(divisor, order))
  expect leads.size == divisors.size and leads.map(lead => model.sort_key(order, lead)).is_sorted()
  for i, divisor in divisors {
    expect divisor[leads[i]] == C.one()
    for j, other in divisors {
      if i == j { continue }
      expect model.remainder(model.s_polynomial(divisor, other, order), divisors, order).is_empty()
      expect not divisor.any((row, _) => model.divides(leads[j], row))
    }
  }
}

test "a completed basis is the reduced Gröbner basis of its equations" (
  seed: u64,
  order: OrderChoice,
) {
  check_basis<Rational>(seed, 2, order)
  check_basis<Modulo<7>>(seed, 3, order)
}

// The model can't complete cubics in reasonable time, but another order will do to show that a
// divisor follows from the equations.
fn check_hard_basis<C: Field>(equations: [Polynomial<Axis, C>], order: OrderChoice) {
  divisors = Basis(equations, plenty, order_of(order)).divisors()
  tables = divisors.map(divisor => table_of(divisor))
  expect equations.all(equation => model.remainder(table_of(equation), tables, order).is_empty())
  other = Basis(
    equations,
    plenty,
    order_of(if order is :lex(_) { :graded_reverse_lex([]) } else { :lex([]) }),
  )
  expect divisors.all(divisor => other.reduce(divisor).is_zero())
  check_is_reduced_basis(tables, order)
}

// Most of these need padding.
test "a harder basis in lex order is the reduced Gröbner basis too" (seed: u64, first: List<Axis>) {
  check_hard_basis(cubics_of<Modulo<101>>(seed), :lex(first))
}

test "so is a basis of more equations than variables" (seed: u64, first: List<Axis>) {
  for count in 4..=6 {
    check_hard_basis(cubics_of<Modulo<101>>(seed, count), :lex(first))
  }
}

// With more equations than variables, degrees fall, and most of these need padding too.
test "so is one in a graded order" (seed: u64, first: List<Axis>) {
  order = each(OrderChoice.graded_lex(first), OrderChoice.graded_reverse_lex(first))
  check_hard_basis(cubics_of<Modulo<101>>(seed, 4), order)
}

// Makes equations that share no variable with each other, or with any in x, y and z.
fn bystanders(count: Size) -> List<Formula> {
  List.filled_by(count, at => read("a{at.zero_pad(3)}^2 - 2"))
}

test "padding keeps every equation, however many there are" {
  swelling = [
    read("-6*x^3 - 3*x^2*y - 9*x*z + 5*y"),
    read("-6*x*y*z - 9*x*z^2 + 3*x^2 + 2*y"),
    read("-5*x*z^2 - y - 5"),
  ]

  // These have the least leads, so the three that matter are the last to become divisors.
  (others, order) = (bystanders(each(1, 100)), TermOrder<Text>.lex(["x", "y", "z"]))
  var completion = Completion((swelling + others).map(each => each.terms_in(order)), order)
  _ = completion.advance(plenty)
  expect completion.is_done() and completion.pairs.is_padded
  expect Set.of(completion.divisors.map(divisor => "{Polynomial.of(divisor)}"))
    == Set.of((Basis(swelling, plenty, order).divisors() + others).map(each => "{each}"))
}

// With padding, this would take two million steps.
test "a high power that leaves long fractions doesn't set off padding" {
  equations = ["x^2*y - 3*y - 1", "x^2000*z - y + 1", "y^2 - 5*y - 1", "z^2 - x"]
  expect given(equations, budget: 5_000).is_complete()
}

test "two divisors are paired, however many came between them" {
  (first, last) = (read("x^3 - 2*x*y"), read("x^2*y - 2*y^2 + x"))
  others = bystanders(each(0, 50, 300))
  divisors = Basis([first] + others + [last], plenty).divisors()
  expect divisors == ["y^2 - 1/2*x", "x*y", "x^2"].map(each => read(each)) + others.reversed()
}

// Two terms each keep the arithmetic cheap, so these can have far more pairs for the rules to drop.
fn binomials(seed: u64) -> List<Polynomial<Int, Modulo<7>>> {
  var rng = random.new(seed), equations = List<Polynomial<Int, Modulo<7>>>()
  for _ in 0..4 {
    var terms = List<Term<Int, Modulo<7>>>()
    for _ in 0..2 {
      var monomial = Monomial<Int>.one()
      for _ in 0..3 { monomial = monomial.mul(Monomial(rng.below(6))) }
      terms.push(Term { coefficient: Modulo<7> { value: 1 + rng.below(6) }, monomial })
    }

    equations.push(Polynomial.of(terms))
  }

  equations
}

test "no pair that was left out was needed" (seed: u64) {
  equations = binomials(seed)
  for order in [TermOrder<Int>.lex(), TermOrder<Int>.graded_reverse_lex([4, 2])] {
    divisors = Basis(equations, plenty, order).divisors()
    leads = divisors.filter_map(divisor => divisor.leading_term(order)?.monomial)
    expect equations.all(equation => equation.divide(divisors, order).remainder.is_zero())
    for i in 0..divisors.size {
      for j in 0..i {
        lcm = leads[i].lcm(leads[j])
        [first, second] = [i, j].map(at => {
          monomial = lcm.div(leads[at]) else panic("an lcm is a multiple")
          divisors[at].mul(Polynomial.of([Term { coefficient: Modulo<7>.one(), monomial }]))
        }) else panic("there are two")

        expect first.sub(second).divide(divisors, order).remainder.is_zero()
      }
    }
  }
}

test "padding gives the same basis, whenever it starts" (seed: u64, delay: u8) {
  for order in [TermOrder<Int>.lex(), TermOrder<Int>.graded_reverse_lex([4, 2])] {
    var plain = Completion(binomials(seed).map(equation => equation.terms_in(order)), order)
    _ = plain.advance(delay % 64)
    while not plain.waiting.is_empty() { _ = plain.advance(1) }
    if plain.pairs.is_empty() { continue }

    var padded = copy plain
    padded.pairs.start_padding(padded.from_equations)
    _ = padded.advance(plenty)
    _ = plain.advance(plenty)
    expect padded.is_done() and padded.divisors == plain.divisors
  }
}

test "with padding, a split budget takes as many steps as a whole one" (
  seed: u64,
  first: List<Axis>,
) {
  (equations, order) = (cubics_of<Modulo<101>>(seed), TermOrder.lex(first))
  var basis = Basis(equations, 0, order), steps = 0
  while not basis.is_complete() {
    basis = basis.continued(1)
    steps += 1
  }

  whole = Basis(equations, steps, order)
  expect whole.is_complete() and whole.divisors() == basis.divisors()
  expect not Basis(equations, steps - 1, order).is_complete()
}

test "many small budgets reach the same basis as one large one" (seed: u64, order: OrderChoice) {
  equations = equations_of<Modulo<7>>(seed, 4)
  expected = Basis(equations, plenty, order_of(order)).divisors()
  for budget in [1, 7] {
    var basis = Basis(equations, 0, order_of(order))
    while not basis.is_complete() { basis = basis.continued(budget) }
    expect basis.divisors() == expected and basis.continued(budget).divisors() == expected
  }
}

fn forces(count: Size) -> List<Formula> {
  List.filled_by(count, at => read("m*a{at + 1} - f{at + 1}"))
}

test "ten forces complete within 1,360 steps, together or one at a time" {
  whole = Basis(forces(10), 1360)
  expect whole.is_complete() and whole.divisors().size == 55

  var basis = Basis(forces(10), 0)
  for _ in 0..1360 { basis = basis.continued(1) }
  expect basis.is_complete() and basis.divisors() == whole.divisors()
}

test "a budget counts steps exactly" {
  // Each equation takes a step to settle, and x^50 takes 50 to become 1. The one divisor takes a
  // step to find that it needs no pair, and its tail takes another.
  equations = [read("x - 1"), read("x^50 - 1")]
  expect not Basis(equations, 53).is_complete() and Basis(equations, 54).is_complete()
  expect Basis(List<Formula>(), 0).is_complete()
}

test "a pair's steps count" {
  // Each equation takes a step to settle, one for pairing and one for its tail. Their pair gives
  // x*y^49*z - x*z, which takes 49 steps to cancel, and one to settle.
  equations = [read("x*y^50 - x"), read("y*z - z")]
  expect not Basis(equations, 55).is_complete() and Basis(equations, 56).is_complete()
}

test "a tail's steps count" {
  // Each equation takes those three steps again, and y^50 takes 50 to become 1.
  equations = [read("x^60 - y^50"), read("y - 1")]
  expect not Basis(equations, 55).is_complete() and Basis(equations, 56).is_complete()
}

test "each pair that's chosen takes a step, and one that's left out takes none" {
  // Ten equations and their tails take a step each to settle, and the first finds no pair. Each
  // pair takes a step to choose and one to settle. With m*a1 to m*a10, all 45 are needed.
  fan = List.filled_by(10, at => read("m*a{at + 1}"))
  expect not Basis(fan, 110).is_complete() and Basis(fan, 111).is_complete()

  // With y^9, x*y^8 and so on to x^9, only the nine pairs of neighbors are.
  stairs = List.filled_by(10, at => read("x^{at}*y^{9 - at}"))
  expect not Basis(stairs, 38).is_complete() and Basis(stairs, 39).is_complete()
}

test "every equation becomes a divisor before the budget goes on pairs" {
  basis = Basis(forces(200), 200)
  expect forces(200).all(equation => basis.compare(equation, read("0")) == :same)
}

test "the budget stops even a single long division, in each stage" {
  equations = each(
    ["x - 2", "x^1000000 - 1"],
    ["x*y^1000000 - x", "y*z - z"],
    ["x^2000000 - y^1000000", "y - 1"],
  )

  basis = given(equations, budget: 100)
  expect not basis.is_complete() and not basis.continued(100).is_complete()
}

test "a failure leaves the earlier basis as it was" {
  basis = Basis([read("x - y^9223372036854775807"), read("x^2")], 1, TermOrder.lex())
  for _ in 0..2 { expect basis.continued(plenty) fails DegreeOverflow {} }
  expect not basis.is_complete()
}
