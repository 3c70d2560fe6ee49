// What the tests share: small values that they can generate, and short ways to write a model.

import random
import ./basis { Basis }
import ./completion { Budget }
import ./monomial { Monomial }
import ./polynomial { Polynomial }
import ./rational { Rational }
import ./ring { Field, Ring }
import ./term_order { TermOrder }
import ./terms { Term }
import ./variable { Variable }

// A variable type such as a caller would bring.
pub type Axis = x | y | z

pub Axis is Variable {
  fn comes_before(self, other: Axis) -> Bool { Int(self) < Int(other) }
}

// One with only two values, so a model can use them all.
pub type Side = left | right

pub Side is Variable {
  fn comes_before(self, other: Side) -> Bool { Int(self) < Int(other) }
}

pub type SmallExponent = Int where 0 <= it <= 3

// The exponents of x, y and z.
pub type Exponents = [SmallExponent; 3]

pub fn monomial_of(exponents: [Int]) -> Monomial<Axis> {
  var product = Monomial<Axis>.one()
  for at, axis in Axis.all { product = product.mul(Monomial(axis, exponents[at])) }
  product
}

pub type OrderChoice = lex(List<Axis>) | graded_lex(List<Axis>) | graded_reverse_lex(List<Axis>)

pub fn order_of(choice: OrderChoice) -> TermOrder<Axis> {
  match choice {
    :lex(first) => TermOrder.lex(first)
    :graded_lex(first) => TermOrder.graded_lex(first)
    :graded_reverse_lex(first) => TermOrder.graded_reverse_lex(first)
  }
}

// A coefficient type such as a caller would bring: the whole numbers modulo n. It's only a true
// field if n is prime.
pub data Modulo<n> { value: Int }

pub Modulo<n> is Ring, Field {
  fn zero() -> Modulo<n> { Modulo { value: 0 } }
  fn one() -> Modulo<n> { Modulo { value: 1 % n } }
  fn add(self, other: Modulo<n>) -> Modulo<n> { Modulo { value: (@value + other.value) % n } }
  fn neg(self) -> Modulo<n> { Modulo { value: (n - @value) % n } }
  fn mul(self, other: Modulo<n>) -> Modulo<n> { Modulo { value: @value * other.value % n } }

  fn div(self, divisor: Modulo<n>) -> Modulo<n>? {
    if divisor.value == 0 { return none }
    @mul(ring.power(divisor, n - 2))
  }

  // This lets tests reach padding cheaply, with Modulo<101>.
  fn is_swollen(self) -> Bool { @value > 98 }
}

// A coefficient type that's exact as far as an Int goes, and panics past that.
pub data Word { value: Int }

pub Word is Ring {
  fn zero() -> Word { Word { value: 0 } }
  fn one() -> Word { Word { value: 1 } }
  fn add(self, other: Word) -> Word { Word { value: @value + other.value } }
  fn neg(self) -> Word { Word { value: -@value } }
  fn mul(self, other: Word) -> Word { Word { value: @value * other.value } }
}

pub type SmallCoefficient = Int where -4 <= it <= 4

// A polynomial's terms, which may be alike or be zero.
pub type Recipe = List<(SmallCoefficient, Exponents)> where it.size <= 8
pub type ShortRecipe = Recipe where it.size <= 3

pub fn polynomial_of<C: Ring>(recipe: [(SmallCoefficient, Exponents)]) -> Polynomial<Axis, C> {
  Polynomial.of(recipe.map(((n, exponents)) => Term {
    coefficient: ring.from_int<C>(n),
    monomial: monomial_of(exponents),
  }))
}

// Makes up a few sparse equations. Most generated lists of recipes would have a zero or a constant
// among them, and leave a basis little to do.
pub fn equations_of<C: Ring>(seed: u64, max_degree: Int) -> List<Polynomial<Axis, C>> {
  var rng = random.new(seed), equations = List<Polynomial<Axis, C>>()
  for _ in 0..2 + rng.below(2) {
    var terms = List<Term<Axis, C>>()
    for _ in 0..2 + rng.below(2) {
      var exponents = [0, 0, 0]
      for _ in 0..max_degree {
        if rng.below(4) > 0 { exponents[rng.below(3)] += 1 }
      }

      terms.push(Term {
        coefficient: ring.from_int<C>(rng.below(9) - 4),
        monomial: monomial_of(exponents),
      })
    }

    equations.push(Polynomial.of(terms))
  }

  equations
}

// Makes up equations of four terms each, with degrees up to 3. In lex order, three of them usually
// take a few dozen divisors to complete.
pub fn cubics_of<C: Ring>(seed: u64, count: Size = 3) -> List<Polynomial<Axis, C>> {
  var rng = random.new(seed), equations = List<Polynomial<Axis, C>>()
  for _ in 0..count {
    var terms = List<Term<Axis, C>>()
    while terms.size < 4 {
      (exponents, n) = ([rng.below(4), rng.below(4), rng.below(4)], rng.below(19) - 9)
      if exponents.sum() > 3 or n == 0 { continue }
      terms.push(Term { coefficient: ring.from_int<C>(n), monomial: monomial_of(exponents) })
    }

    equations.push(Polynomial.of(terms))
  }

  equations
}

pub type Formula = Polynomial<Text, Rational>

// Reads a polynomial that's written as the package prints one.
pub fn read(text: Str) -> Formula {
  var terms = List<Term<Text, Rational>>()
  for written in text.replace(" - ", " + -").split_text(" + ") {
    var coefficient = Rational(if written.starts_with("-") { -1 } else { 1 })
    var monomial = Monomial<Text>.one()
    for factor in written.trim_prefix("-").split('*') {
      if factor[0].is_digit() {
        (numerator, denominator) = factor.cut('/')
        coefficient = coefficient.mul(Rational(number(numerator), number(denominator else "1")))
      } else {
        (variable, exponent) = factor.cut('^')
        monomial = monomial.mul(Monomial<Text>(variable, number(exponent else "1")))
      }
    }

    terms.push(Term { coefficient, monomial })
  }

  Polynomial.of(terms)
}

fn number(text: Str) -> Int { text.to_int() else panic("a test has a mistyped number") }

pub fn read_all(texts: [Str]) -> List<Formula> { texts.map(text => read(text)) }

// A budget that's enough to complete any small model.
pub const plenty = 1_000_000

// The basis of a model that's written as text.
pub fn given(
  equations: [Str],
  nonzero: [Str] = [],
  budget: Budget = plenty,
  order: TermOrder<Text> = TermOrder.graded_reverse_lex(),
) -> Basis<Text, Rational> {
  Basis(read_all(equations), budget, order, read_all(nonzero))
}
