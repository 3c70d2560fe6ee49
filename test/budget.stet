// Gives modest budgets to models with many short equations. Each run has to end within 10 s.
import polynomials { Basis, TermOrder }
import random
import ./shared { Formula, fix_types_for_prover, plenty, run, within }

fn named(letter: Str, index: Int) -> Formula { Formula.variable("{letter}{index}") }

// Force is mass times acceleration, for each component.
fn forces(count: Size) -> List<Formula> {
  List.filled_by(count, at => Formula.variable("m").mul(named("a", at + 1)).sub(named("f", at + 1)))
}

fn distance(step: Int) -> Formula { named("x", step).sub(named("x", step - 1)) }

// Each step's distance is its velocity times the time h.
fn time_steps(count: Size) -> List<Formula> {
  List.filled_by(count, at => distance(at + 1).sub(Formula.variable("h").mul(named("v", at + 1))))
}

// The two formulas agree, given the equations.
fn never_tells_apart(
  equations: [Formula],
  budget: Size,
  order: TermOrder<Text>,
  formulas: (Formula, Formula),
) -> Bool {
  Basis(equations, budget, order).compare(formulas.0, formulas.1) is not :different
}

fn completes_30_forces() -> Bool {
  var expected = forces(30)
  for j in 1..=30 {
    for i in 1..j {
      expected.push(named("a", i).mul(named("f", j)).sub(named("a", j).mul(named("f", i))))
    }
  }

  basis = Basis(forces(30), plenty)
  divisors = basis.divisors()
  divisors.size == 465
    and basis.reduce(named("a", 1)) == named("a", 1)
    and expected.all(each => divisors.has(each) or divisors.has(each.neg()))
    and basis.compare(named("a", 1).mul(named("f", 2)), named("a", 2).mul(named("f", 1))) is :same
    and basis.compare(named("a", 1), named("a", 2)) is :different
}

// The equations and the formulas that aren't zero.
type Model = (List<Formula>, List<Formula>)

fn moving_steps(count: Size) -> Model {
  (time_steps(count), [Formula.variable("h")] + List.filled_by(count, at => distance(at + 1)))
}

fn separate_masses(count: Size) -> Model {
  masses = List.filled_by(count, at => named("m", at + 1))
  (List.filled_by(count, at => masses[at].mul(named("a", at + 1)).sub(named("f", at + 1))), masses)
}

fn may_hold(model: Model, budget: Size, order: TermOrder<Text>) -> Bool {
  basis = Basis(model.0, budget, order, nonzero: model.1)
  basis.consistency() is not :contradictory
    and basis.compare(model.0[0], Formula.zero()) is not :different
    and not basis.divisors().is_empty()
}

// With no list, these equations' divisors would have millions of terms.
fn cancels_30_distances(order: TermOrder<Text>) -> Bool {
  distances = List.filled_by(30, at => distance(at + 1))
  expected = List.filled_by(30, at => named("u", at + 1).sub(named("v", at + 1)))
  equations = List.filled_by(30, at => distances[at].mul(expected[at]))
  basis = Basis(equations, plenty, order, nonzero: distances)
  divisors = basis.divisors()
  basis.is_complete() and divisors.size == 30 and expected.all(each => divisors.has(each))
}

// Makes up a model in a few parts, each of which repeats one equation for many components. An
// equation has two or three terms, in its own variables, the next component's and some shared ones.
fn draw_model(edit rng: random.Rng) -> List<Formula> {
  var equations = List<Formula>()
  for _ in 0..1 + rng.below(3) {
    count = 10 << rng.below(7)
    var columns = List<List<Formula>>()
    for _ in 0..2 + rng.below(2) {
      var terms = List.filled(count, Formula.from_int(2 * rng.below(2) - 1))
      for _ in 0..1 + rng.below(2) {
        (letter, is_shared, offset) =
          (Char(u8('a' + rng.below(26))), rng.below(3) == 0, rng.below(2))
        for at, edit term in terms {
          term = term.mul(named("{letter}", if is_shared { 0 } else { at + 1 + offset }))
        }
      }

      columns.push(terms)
    }

    for at in 0..count { equations.push(Formula.sum(columns.map(terms => terms[at]))) }
  }

  equations
}

fn run_promptly<E: Copy>(problem: Str, is_right: concurrent fn() -> Bool fails E) {
  run(problem, () => within(10s, problem, is_right))
}

fn order_of(is_lex: Bool) -> TermOrder<Text> {
  if is_lex { TermOrder.lex() } else { TermOrder.graded_reverse_lex() }
}

fn main() {
  fix_types_for_prover()
  var rng = random.new(1)
  for number in 0..40 {
    (equations, order) = (draw_model(edit rng), order_of(number % 2 == 1))
    run_promptly(
      "drawn model {number}, of {equations.size} equations",
      () => never_tells_apart(equations, 10_000, order, (copy equations[0], Formula.zero())),
    )
  }

  ratios = (named("a", 1).mul(named("f", 2)), named("a", 2).mul(named("f", 1)))
  speeds = (named("v", 1).mul(distance(2)), named("v", 2).mul(distance(1)))
  for is_lex in [false, true] {
    order = order_of(is_lex)
    for count in [100, 80, 20, 50, 400, 1600] {
      for budget in [10_000, 1600] {
        setting = "on {budget}{if is_lex { " in lex" } else { "" }}"
        run_promptly(
          "{count} forces {setting}",
          () => never_tells_apart(forces(count), budget, order, ratios),
        )
        run_promptly(
          "{count} steps {setting}",
          () => never_tells_apart(time_steps(count), budget, order, speeds),
        )
        run_promptly(
          "{count} moving steps {setting}",
          () => may_hold(moving_steps(count), budget, order),
        )
        run_promptly(
          "{count} masses {setting}",
          () => may_hold(separate_masses(count), budget, order),
        )
      }
    }

    run_promptly("30 distances, canceled", () => cancels_30_distances(order))
  }

  run_promptly("30 forces, completed", completes_30_forces)
}
