// Runs the package on large problems whose answers are known, and prints how long each took.
import polynomials { Basis, TermOrder }
import ./shared { Formula, check_time, fix_types_for_prover, plenty, run }

fn name(index: Int) -> Text { "x{index.zero_pad(6)}" }

fn x(index: Int) -> Formula { Formula.variable(name(index)) }

// Björck's cyclic n-roots.
fn cyclic(n: Size) -> List<Formula> {
  List.filled_by(n, at => {
    products = List.filled_by(n, start => {
      var product = Formula.from_int(1)
      for offset in 0..=at { product = product.mul(x((start + offset) % n)) }
      product
    })

    if at == n - 1 { products[0].sub(Formula.from_int(1)) } else { Formula.sum(products) }
  })
}

// Katsura's model of magnetism, in n + 1 variables.
fn katsura(n: Size) -> List<Formula> {
  indexes = List.filled_by(2 * n + 1, at => at - n)
  var equations = List.filled_by(n, m => {
    Formula.sum(indexes.filter(i => (m - i).abs() <= n).map(i => x(i.abs()).mul(x((m - i).abs()))))
      .sub(x(m))
  })

  equations.push(Formula.sum(indexes.map(i => x(i.abs()))).sub(Formula.from_int(1)))
  equations
}

fn has_basis_of_size(equations: [Formula], order: TermOrder<Text>, size: Size) -> Bool {
  basis = Basis(equations, plenty, order)
  basis.divisors().size == size
    and equations.all(equation => basis.compare(equation, Formula.zero()) is :same)
}

// The roots' product is 1, so it's no news that one of them isn't zero.
fn lists_a_cyclic_root() -> Bool {
  basis = Basis(cyclic(6), plenty, nonzero: [x(0)])
  basis.is_complete() and basis.divisors() == Basis(cyclic(6), plenty).divisors()
}

// Fateman's product, f * (f + 1), and the division that undoes it.
fn multiplies_and_divides() -> Bool {
  one = Formula.from_int(1)
  f = Formula.sum([one, x(0), x(1), x(2), x(3)]).pow(10)
  product = f.mul(f.add(one))
  product.terms.size == 10_626 and product.divide([f]).quotients == [f.add(one)]
}

fn handles_many_variables() -> Bool {
  squares = Formula.sum(List.filled_by(100_000, at => x(at).pow(2)))
  sphere = Basis([squares.sub(Formula.from_int(1))], plenty)
  squares.variables().size == 100_000 and sphere.reduce(squares.mul(x(7))) == x(7)
}

fn handles_many_equations() -> Bool {
  chain = Basis(List.filled_by(1000, at => x(at).sub(x(at + 1))), plenty)
  chain.reduce(x(0)) == x(1000)
}

// The list has `combine(first, k)` for each k below 2,000, and then the same with `second`, which
// agrees with `first` on the circle.
fn groups_in_pairs<E>(
  first: Formula,
  second: Formula,
  combine: fn(Formula, Formula) -> Formula fails E,
) -> Bool {
  start = Clock.monotonic()
  circle = Basis([x(0).pow(2).add(x(1).pow(2)).sub(Formula.from_int(1))], plenty)
  numbers = List.filled_by(2000, k => Formula.from_int(k))
  groups = circle.groups(numbers.map(k => combine(first, k)) + numbers.map(k => combine(second, k)))
  check_time(start, 10s, "4,000 formulas in groups")
  groups.size == 2000 and every k in 0..2000 { groups[k] == [k, 2000 + k] }
}

fn groups_short_formulas() -> Bool {
  one = Formula.from_int(1)
  (power, expanded) = (x(0).pow(20), one.sub(x(1).pow(2)).pow(10))
  groups_in_pairs(power, expanded, (formula, k) => formula.add(k))
    and groups_in_pairs(power, expanded, (formula, k) => formula.mul(k))
}

// Comparing whole formulas would pass over 285 equal terms for each pair.
fn groups_long_formulas() -> Bool {
  one = Formula.from_int(1)
  long = Formula.sum([x(1), x(2), x(3), one]).pow(10)
  groups_in_pairs(
    long.add(x(0).pow(2)),
    long.add(one).sub(x(1).pow(2)),
    (formula, k) => formula.add(k),
  )
}

fn main() {
  fix_types_for_prover()
  run("a product of 1,001 terms by 1,001", multiplies_and_divides)
  run("100,000 variables", handles_many_variables)
  run("1,000 equations", handles_many_equations)
  run("two lists of 4,000 short formulas in groups", groups_short_formulas)
  run("4,000 long formulas in groups", groups_long_formulas)
  run("Katsura 6", () => has_basis_of_size(katsura(6), TermOrder.graded_reverse_lex(), 41))
  run("cyclic 6", () => has_basis_of_size(cyclic(6), TermOrder.graded_reverse_lex(), 45))
  run("cyclic 6 on a budget of 25,966", () => Basis(cyclic(6), 25_966).is_complete())
  run("cyclic 6 with a root listed, and without", lists_a_cyclic_root)
  run("cyclic 5 in lex", () => has_basis_of_size(cyclic(5), TermOrder.lex(), 11))
  run("Katsura 4 in lex", () => has_basis_of_size(katsura(4), TermOrder.lex(), 5))
}
