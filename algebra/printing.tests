// How formulas and their variables are printed.

import ./monomial { Monomial }
import ./polynomial { Polynomial }
import ./rational { Rational }
import ./ring { Ring }
import ./samples { Axis, Formula, Recipe, polynomial_of, read }
import ./term_order { TermOrder }

expect "{read("y + x").pow(3)}" == "x^3 + 3*x^2*y + 3*x*y^2 + y^3"
expect "{read("1 - x*y - 3/2*x^2 - z")}" == "-3/2*x^2 - x*y - z + 1"
expect "{read("x - x")}" == "0" and "{read("-1")}" == "-1"
expect read("x + y^2").text_in(TermOrder.lex()) == "x + y^2"
expect read("x + y^2").text_in(TermOrder.graded_lex()) == "y^2 + x"

test "what's printed reads back" (recipe: Recipe) {
  printed = "{polynomial_of<Rational>(recipe)}"
  expect "{read(printed)}" == printed
  expect read(printed).terms.map(term => term.coefficient)
    == polynomial_of<Rational>(recipe).terms.map(term => term.coefficient)
}

data Gaussian { real: Int, imaginary: Int }

Gaussian is Ring {
  fn zero() -> Gaussian { Gaussian { real: 0, imaginary: 0 } }
  fn one() -> Gaussian { Gaussian { real: 1, imaginary: 0 } }
  fn neg(self) -> Gaussian { Gaussian { real: -@real, imaginary: -@imaginary } }

  fn add(self, other: Gaussian) -> Gaussian {
    Gaussian { real: @real + other.real, imaginary: @imaginary + other.imaginary }
  }

  fn mul(self, other: Gaussian) -> Gaussian {
    Gaussian {
      real: @real * other.real - @imaginary * other.imaginary,
      imaginary: @real * other.imaginary + @imaginary * other.real,
    }
  }
}

Gaussian is Shown {
  fn text(self) -> Text {
    if @imaginary == 0 { "{@real}" } else { "{@real}+{@imaginary}i" }
  }
}

test "a coefficient that's a sum keeps its own sign, in parentheses" {
  x = Polynomial<Axis, Gaussian>.variable(:x)
  root = Polynomial<Axis, Gaussian>.constant(Gaussian { real: -1, imaginary: 2 })
  expect "{x.pow(2).add(root.mul(x)).add(root)}" == "x^2 + (-1+2i)*x + (-1+2i)"
}

fn numbered(variable: Int) -> Polynomial<Int, Rational> { Polynomial.variable(variable) }

fn named(variable: Str) -> Formula { Formula.variable(variable) }

test "a variable that looks like a number is bracketed" {
  expect "{numbered(1).add(Polynomial.from_int(1))}" == "[1] + 1"
  expect "{numbered(2).pow(3)}" == "[2]^3"
  expect "{numbered(1).mul(numbered(2)).mul(Polynomial.from_int(3))}" == "3*[1]*[2]"
  expect "{numbered(-1).add(numbered(-2))}" == "[-2] + [-1]"
  expect "{numbered(0)}" == "[0]"
  expect "{Polynomial<Char, Rational>.variable('7')}" == "[7]"
}

test "so is one that looks like a formula, or like nothing" {
  expect "{named("a+b").pow(2)}" == "[a+b]^2"
  expect "{named("-a").add(named("b")).pow(2)}" == "[-a]^2 + 2*[-a]*b + b^2"
  expect "{named("b").sub(named("-a"))}" == "-[-a] + b"
  expect "{named("").mul(Formula.from_int(2))}" == "2*[]"
  expect "{named("dx/dt").mul(named("wind speed"))}" == "[dx/dt]*[wind speed]"
}

test "a monomial and text_in bracket it too" {
  expect "{Monomial<Int>(1)}" == "[1]" and "{Monomial<Int>.one()}" == "1"
  expect named("b").add(named("-a")).text_in(TermOrder<Text>.lex(["b"])) == "b + [-a]"
}

test "a name is printed as it is" {
  parts = [named("sin(t)").pow(2), named("arm.length"), named("x[1]"), named("θ")]
  expect "{Formula.sum(parts)}" == "sin(t)^2 + arm.length + x[1] + θ"
}

test "each ASCII character is judged as the first of a name, and as a later one" {
  for code in 0..128 {
    char = Char(u8(code))
    (first, later) = ("{char}x", "x{char}")
    can_start = char is 'a'..='z' | 'A'..='Z' | '_'
    can_follow = not char.is_space() and char is not '+' | '-' | '*' | '/' | '^'
    expect "{named(first)}" == if can_start { first } else { "[{first}]" }
    expect "{named(later)}" == if can_follow { later } else { "[{later}]" }
  }
}

test "every other character is a letter" (char: Char) {
  if Int(char) >= 128 { expect "{named("{char}{char}")}" == "{char}{char}" }
}

test "nothing inside the brackets is changed" {
  name = each("a] + [b", "[1]", "\"a\"\n\\")
  expect "{named(name)}" == "[{name}]"
}

const separators = ascii_set("* \t\n")

// Reads a formula with whole coefficients as a person would. Outside square brackets, signs and
// digits have their usual meanings, and factors that stand side by side are multiplied.
fn read_as_shown(text: Str) -> Formula? {
  var plain = "", bracketed = Map<Text, Formula>()
  for at, piece in text.split_in(ascii_set("[]")).list() {
    if at % 2 == 1 { bracketed["@{at}"] = named(piece) }
    plain.add(if at % 2 == 1 { "@{at}" } else { piece })
  }

  var total = Formula.zero()
  for term in plain.replace("-", "+-").trim_prefix("+").split('+') {
    var product = Formula.from_int(if term.starts_with("-") { -1 } else { 1 })
    for factor in term.trim_prefix("-").split_in(separators).filter(each => not each.is_empty()) {
      (base, exponent) = factor.cut('^')
      if base.is_empty() or base.has('/') { return none }
      value = if base[0].is_digit() { Formula.from_int(try base.to_int()) } else { named(base) }
      product = product.mul(value.pow(try Size.of(try (exponent else "1").to_int())))
    }

    total = total.add(product)
  }

  total.substitute(bracketed)
}

const alphabet: List<Str> = ["a", "B", "_", "θ", "0", "1", "+", "-", "*", "/", "^", " ", "\t", "("]

// Each byte picks a character from the alphabet.
type Spelling = List<u8> where it.size <= 3

test "a formula reads as itself, whatever its variables are called" (
  spellings: [Spelling; 3],
  recipe: Recipe,
) {
  names = spellings.map(spelling => spelling.map(n => alphabet[n % alphabet.size]).join(""))
  formula = Formula.sum(recipe.map(((n, exponents)) => {
    var term = Formula.from_int(n)
    for at, name in names { term = term.mul(named(name).pow(exponents[at])) }
    term
  }))

  expect read_as_shown("{formula}") == formula
}
