import random
import ./basis { Basis }
import ./rational { Rational }
import ./samples { Axis, Modulo, cubics_of, given, plenty, read, read_all }

type Formula = Polynomial<Int, Modulo<101>>

// Draws a sum of three products of variables. In lex order, those with higher numbers are less.
fn draw_sum(edit rng: random.Rng, from: Int, to: Int) -> Formula {
  var sum = Formula.from_int(rng.below(101))
  for _ in 0..3 {
    var term = Formula.from_int(1 + rng.below(100))
    for _ in 0..1 + rng.below(2) {
      term = term.mul(Formula.variable(from + rng.below(to - from)))
    }

    sum = sum.add(term)
  }

  sum
}

// Variables 3 to 5 have two equations, where a formula cancels. Each of variables 0 to 2 may lead
// an equation in the lesser ones, and may be in a listed formula.
fn draw_model(seed: u64) -> (List<Formula>, List<Formula>) {
  var rng = random.new(seed)
  var nonzero: List<Formula> = [draw_sum(edit rng, 3, 6)]
  var equations: List<Formula> = [
    draw_sum(edit rng, 3, 6),
    draw_sum(edit rng, 3, 6).mul(nonzero[0]),
  ]
  for at in 0..3 {
    formula = Formula.variable(at).pow(1 + rng.below(2)).add(draw_sum(edit rng, at + 1, 6))
    match rng.below(4) {
      0 => {}
      1 => nonzero.push(formula)
      else => equations.push(formula)
    }
  }

  (equations, nonzero)
}

// Most of these take the detour, and leave some bystanders behind.
test "a detour ends in the divisors that going straight on does" (seed: u64) {
  (equations, nonzero) = draw_model(seed)
  var straight = inverses.start_completion(equations, nonzero, TermOrder.lex())
  _ = straight.advance(plenty)
  expect straight.is_done()
  expect Basis(equations, plenty, TermOrder.lex(), nonzero).divisors()
    == straight.divisors.filter_map(divisor => inverses.restricted(divisor))
}

test "single steps through a detour claim nothing false, and take as many as one budget" (
  seed: u64,
  first: [Axis; 2],
) {
  (cubics, order) = (cubics_of<Modulo<101>>(seed), TermOrder.lex(first))
  (equations, nonzero) = (cubics[..2], copy cubics[2..])
  whole = Basis(equations, plenty, order, nonzero)
  var basis = Basis(equations, 0, order, nonzero), steps = 0
  while not basis.is_complete() {
    // The checks take far longer than a step.
    if steps % 32 == seed % 32 {
      expect basis.consistency() != :consistent
      expect basis.divisors().all(divisor => whole.reduce(divisor).is_zero())
    }

    basis = basis.continued(1)
    steps += 1
  }

  expect basis.divisors() == whole.divisors()
  expect Basis(equations, steps, order, nonzero).is_complete()
  expect not Basis(equations, steps - 1, order, nonzero).is_complete()
}

const two_cubics: List<Str> = ["8*x^2*z - 7*x*y*z - 3*y^3 - 1", "-7*x^3 + 5*x*y - 6*x*z + 4*z^3"]
const definition = "a - x*y"

// Listing a third cubic sets off the detour, where m cancels and the definition is a bystander.
fn with_detour(budget: Budget, also_listed: [Str] = []) -> Basis<Text, Rational> {
  equations = [read("m").mul(read(two_cubics[0])), read(two_cubics[1]), read(definition)]
  nonzero = read_all(["m", "7*x^2*y + 5*x*y - 8*x*z - 4"]) + read_all(also_listed)
  Basis(equations, budget, TermOrder.lex(), nonzero)
}

test "a detour cancels a factor and keeps a definition, however the budget is split" {
  alone = given(two_cubics, order: TermOrder.lex()).divisors()
  expected = alone + [read(definition)]
  expect alone.size == 6 and with_detour(plenty).divisors() == expected

  var basis = with_detour(0)
  while not basis.is_complete() { basis = basis.continued(100) }
  expect basis.divisors() == expected
}

test "a detour finds that listing a definition is contradictory" {
  basis = with_detour(plenty, [definition])
  expect basis.consistency() == :contradictory and basis.divisors() == [read("1")]
}

fn bystanders_among(divisors: [Str]) -> List<Text> {
  order = TermOrder<Text>.lex()
  (bystanders, _) = split_off_bystanders(divisors.map(each => read(each).terms_in(order)))
  bystanders.map(each => "{each[0].monomial}")
}

expect bystanders_among(["x*y - 1", "x^2 - z", "c^2 - x", "a*b - c*y"]) == ["a*b", "c^2"]
expect bystanders_among(["x*y - 1", "a*x - z", "b - y", "b*x - 1"]) == []
