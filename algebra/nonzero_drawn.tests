// Drawn models that list formulas which aren't zero.

import random
import ./basis { Basis }
import ./model { table_of }
import ./polynomial { Polynomial }
import ./rational { Rational }
import ./ring { Field }
import ./samples {
  Axis, Modulo, OrderChoice, Recipe, cubics_of, equations_of, order_of, plenty, polynomial_of,
}
import ./variable { Variable }

data Model<C: Field> { equations: List<Polynomial<Axis, C>>, nonzero: List<Polynomial<Axis, C>> }

// Up to three formulas are listed. Most equations get some as factors, or there would seldom be
// anything to cancel.
fn model_of<C: Field>(seed: u64) -> Model<C> {
  var rng = random.new(seed), equations = equations_of<C>(seed, 2)
  nonzero =
    equations_of<C>(seed +% 1, 1 + rng.below(2)).first_items(1 + rng.below(3)).map(each => each)
  for edit equation in equations {
    for _ in 0..rng.below(3) { equation = equation.mul(nonzero[rng.below(nonzero.size)]) }
  }

  Model { equations, nonzero }
}

fn Model.basis(self, budget: Size, order: OrderChoice) -> Basis<Axis, C> {
  Basis(@equations, budget, order_of(order), @nonzero)
}

fn Model.product(self) -> Polynomial<Axis, C> {
  var product = Polynomial<Axis, C>.from_int(1)
  for formula in @nonzero { product = product.mul(formula) }
  product
}

// The formula, times some power of all that's listed, is a combination of the equations.
fn Model.makes_zero(self, formula: Polynomial<Axis, C>) -> Bool {
  order = OrderChoice.graded_reverse_lex([])
  plain = model.groebner_basis(@equations.map(equation => table_of(equation)), order)
  var rest = table_of(formula)
  for _ in 0..100 {
    rest = model.remainder(model.product(rest, table_of(@product())), plain, order)
    if rest.is_empty() { return true }
  }

  false
}

fn in_variables<V: Variable, W: Variable, C: Field>(
  formula: Polynomial<V, C>,
  name_of: fn(V) -> W,
) -> Polynomial<W, C> {
  Polynomial.sum(formula.terms.map(term => {
    var product = Polynomial<W, C>.constant(term.coefficient)
    for power in term.monomial.powers {
      product = product.mul(Polynomial<W, C>.variable(name_of(power.variable)).pow(power.exponent))
    }

    product
  }))
}

// Pads each term up to the formula's degree with variable 3.
fn homogenized<C: Field>(formula: Polynomial<Int, C>) -> Polynomial<Int, C> {
  (padding, degree) = (Polynomial<Int, C>.variable(3), formula.degree() else return formula)
  Polynomial.sum(
    formula.terms.map(term => Polynomial.of([term]).mul(padding.pow(degree - term.monomial.degree)))
  )
}

// Bayer's method from the textbooks, which needs neither a list nor inverses. Variable 4 stands for
// each listed formula in turn. It's the least, so once the equations are homogeneous, it's enough
// to cancel it from each divisor of their basis in the default order.
fn Model.textbook_basis(self, order: OrderChoice) -> Basis<Axis, C> {
  (stand_in, one) = (Polynomial<Int, C>.variable(4), Polynomial<Int, C>.from_int(1))
  var known = @equations.map(equation => in_variables(equation, axis => Int(axis)))
  for formula in @nonzero {
    listed = in_variables(formula, axis => Int(axis))
    known = Basis(known, plenty).divisors() + [stand_in.sub(listed)]
    homogeneous = Basis(known.map(each => homogenized(each)), plenty)
    expect homogeneous.is_complete()
    known = homogeneous.divisors()
    for edit divisor in known {
      while divisor.terms.all(term => term.monomial.exponent(4) > 0) {
        divisor = divisor.divide([stand_in]).quotients[0]
      }

      divisor = divisor.substitute(Map.of_pairs([(3, one), (4, listed)]))
    }
  }

  simplest = Basis(known, plenty).divisors()
  Basis(simplest.map(divisor => in_variables(divisor, at => Axis.all[at])), plenty, order_of(order))
}

fn check_against_textbook<C: Field>(drawn: Model<C>, order: OrderChoice, recipe: Recipe) {
  (basis, expected) = (drawn.basis(plenty, order), drawn.textbook_basis(order))
  (formula, zero) = (polynomial_of<C>(recipe), Polynomial<Axis, C>.zero())
  expect basis.is_complete() and basis.divisors() == expected.divisors()
  expect basis.reduce(formula) == expected.reduce(formula)
  expect basis.compare(formula, zero) == expected.compare(formula, zero)
  expect basis.consistency() == expected.consistency()
}

test "a complete basis matches the textbook's" (seed: u64, order: OrderChoice, recipe: Recipe) {
  check_against_textbook(model_of<Modulo<7>>(seed), order, recipe)
  check_against_textbook(model_of<Rational>(seed), order, recipe)
}

test "so do two whose inverses would be slow to eliminate in lex order" {
  check_against_textbook(model_of<Rational>(8985206724154832478), :graded_lex([Axis.z]), [])
  check_against_textbook(model_of<Rational>(15734119419439515578), :lex([Axis.y]), [])
}

// Most of these need padding.
test "so does a harder one in lex order" (seed: u64, first: [Axis; 2], recipe: Recipe) {
  drawn = Model {
    equations: cubics_of<Modulo<101>>(seed),
    nonzero: equations_of<Modulo<101>>(seed, 1).split_off(1),
  }

  check_against_textbook(drawn, :lex(first), recipe)
}

test "each divisor is the same as zero, by the definition" (seed: u64, order: OrderChoice) {
  drawn = model_of<Modulo<7>>(seed)
  expect drawn.basis(plenty, order).divisors().all(divisor => drawn.makes_zero(divisor))
}

test "the list's order, repeats and constants make no difference" (seed: u64, order: OrderChoice) {
  drawn = model_of<Modulo<7>>(seed)
  longer = drawn.nonzero.reversed() + [Polynomial<Axis, Modulo<7>>.from_int(3)] + drawn.nonzero
  expected = drawn.basis(plenty, order).divisors()
  expect Model { ..drawn, nonzero: longer }.basis(plenty, order).divisors() == expected
  expect Model { ..drawn, nonzero: [drawn.product()] }.basis(plenty, order).divisors() == expected
}

fn value(formula: Polynomial<Axis, Modulo<7>>, point: [Int; 3]) -> Int {
  formula.evaluate(axis => Modulo<7> { value: point[Int(axis)] }).value
}

test "no budget gives a false answer at any solution" (
  seed: u64,
  order: OrderChoice,
  recipe: Recipe,
  budget: u8,
) {
  (drawn, formula) = (model_of<Modulo<7>>(seed), polynomial_of<Modulo<7>>(recipe))
  basis = drawn.basis(each(Int(budget), plenty), order)
  (simplified, divisors) = (basis.reduce_partly(formula), basis.divisors())
  for n in 0..7 * 7 * 7 {
    point = [n % 7, n / 7 % 7, n / 49]
    if drawn.equations.any(equation => value(equation, point) != 0) { continue }
    if drawn.nonzero.any(listed => value(listed, point) == 0) { continue }
    expect value(simplified, point) == value(formula, point)
    expect divisors.all(divisor => value(divisor, point) == 0)
    expect basis.consistency() != :contradictory
  }
}

test "single steps claim nothing false, and take as many as one whole budget" (
  seed: u64,
  order: OrderChoice,
  recipe: Recipe,
) {
  (drawn, formula) = (model_of<Modulo<7>>(seed), polynomial_of<Modulo<7>>(recipe))
  whole = drawn.basis(plenty, order)
  standard = whole.reduce(formula)
  var basis = drawn.basis(0, order), steps = 0
  while not basis.is_complete() {
    // The checks take far longer than a step.
    if steps % 16 == seed % 16 {
      expect basis.consistency() is :unknown
        or (basis.consistency() is :contradictory and whole.consistency() is :contradictory)
      expect basis.compare(formula, standard) != :different
      expect whole.reduce(basis.reduce_partly(formula)) == standard
      expect basis.divisors().all(divisor => whole.reduce(divisor).is_zero())
    }

    basis = basis.continued(1)
    steps += 1
  }

  expect basis.divisors() == whole.divisors() and basis.reduce(formula) == standard
  expect drawn.basis(steps, order).is_complete() and not drawn.basis(steps - 1, order).is_complete()
}
