// Runs the package on large problems whose answers are known, and prints how long each took.
import polynomials { Basis, Polynomial, Rational, TermOrder }

type Formula = Polynomial<Text, Rational>

const plenty = 100_000_000

fn x(index: Int) -> Formula { Formula.variable("x{index.zero_pad(6)}") }

// Björck's cyclic n-roots.
fn cyclic(n: Size) -> List<Formula> {
  List.filled_by(n, at => {
    products = List.filled_by(n, start => {
      var product = Formula.from_int(1)
      for offset in 0..=at { product = product.mul(x((start + offset) % n)) }
      product
    })

    if at == n - 1 { products[0].sub(Formula.from_int(1)) } else { Formula.sum(products) }
  })
}

// Katsura's model of magnetism, in n + 1 variables.
fn katsura(n: Size) -> List<Formula> {
  indexes = List.filled_by(2 * n + 1, at => at - n)
  var equations = List.filled_by(n, m => {
    Formula.sum(indexes.filter(i => (m - i).abs() <= n).map(i => x(i.abs()).mul(x((m - i).abs()))))
      .sub(x(m))
  })

  equations.push(Formula.sum(indexes.map(i => x(i.abs()))).sub(Formula.from_int(1)))
  equations
}

fn has_basis_of_size(equations: [Formula], order: TermOrder<Text>, size: Size) -> Bool {
  basis = Basis(equations, plenty, order)
  basis.divisors().size == size
    and equations.all(equation => basis.compare(equation, Formula.zero()) is :same)
}

// Fateman's product, f * (f + 1), and the division that undoes it.
fn multiplies_and_divides() -> Bool {
  one = Formula.from_int(1)
  f = Formula.sum([one, x(0), x(1), x(2), x(3)]).pow(10)
  product = f.mul(f.add(one))
  product.terms.size == 10_626 and product.divide([f]).quotients == [f.add(one)]
}

fn handles_many_variables() -> Bool {
  squares = Formula.sum(List.filled_by(100_000, at => x(at).pow(2)))
  sphere = Basis([squares.sub(Formula.from_int(1))], plenty)
  squares.variables().size == 100_000 and sphere.reduce(squares.mul(x(7))) == x(7)
}

fn handles_many_equations() -> Bool {
  chain = Basis(List.filled_by(1000, at => x(at).sub(x(at + 1))), plenty)
  chain.reduce(x(0)) == x(1000)
}

data WrongAnswer { problem: Text }

fn run<E>(problem: Str, is_right: fn() -> Bool fails E) {
  start = Clock.monotonic()
  if not is_right() { fail WrongAnswer { problem } }
  Log.line("{problem}: {(Clock.monotonic() - start).ms()} ms")
}

fn main() {
  run("a product of 1,001 terms by 1,001", multiplies_and_divides)
  run("100,000 variables", handles_many_variables)
  run("1,000 equations", handles_many_equations)
  run("Katsura 6", () => has_basis_of_size(katsura(6), TermOrder.graded_reverse_lex(), 41))
  run("cyclic 6", () => has_basis_of_size(cyclic(6), TermOrder.graded_reverse_lex(), 45))
  run("cyclic 5 in lex", () => has_basis_of_size(cyclic(5), TermOrder.lex(), 11))
  run("Katsura 4 in lex", () => has_basis_of_size(katsura(4), TermOrder.lex(), 5))
}
