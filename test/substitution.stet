// Substitutes into long formulas, and evaluates them. Each answer has to be right, and come within
// its time.
import big { Integer }
import polynomials { Monomial, Rational, Ring, Term }
import random
import ./shared {
  Formula, Row, WrongAnswer, check_time, equation_of, fix_types_for_prover, variables, within,
}

// A time limit is this multiple of Horner's rule's, so a slow machine doesn't change the verdict.
const times_horner = 20

// The coefficients of x, y, z and 1.
fn linear(row: [Int; 4]) -> Formula {
  equation_of([[row[0], 1, 0, 0], [row[1], 0, 1, 0], [row[2], 0, 0, 1], [row[3], 0, 0, 0]])
}

fn check_new_coordinates() {
  formula = linear([1, 1, 1, 1]).pow(28)
  replacements = Map<Text, Formula>.of_pairs([
    ("x", linear([1, 2, 2, 1])),
    ("y", linear([2, 1, -2, 1])),
    ("z", linear([2, -2, 1, 1])),
  ])

  problem = "a change of coordinates"
  found = within(10s, problem, () => formula.substitute(replacements))
  if found.terms.size != 4495 or found != linear([5, 1, 1, 4]).pow(28) {
    fail WrongAnswer { problem }
  }
}

// Horner's rule, in one variable after another.
fn by_horner(formula: Formula, replacements: [(Text, Formula)]) -> Formula {
  decreases replacements.size

  (name, replacement) = replacements.first() else return formula
  rows = formula.terms.group_by(term => term.monomial.exponent(name))
  var total = Formula.zero()
  for exponent in reverse 0..=(rows.keys().max() else 0) {
    total = total.mul(replacement)
    row = rows.get(exponent) else continue
    coefficient = Formula.of(row.map(term => Term {
      coefficient: term.coefficient,
      monomial: term.monomial.div(Monomial(name, exponent)) else panic("its row has this power"),
    }))

    // allow(deep-input): there are at most three replacements.
    inner = by_horner(coefficient, replacements[1..]).add(total)
    total = inner
  }

  total
}

// If every variable is given a number, evaluating has to keep the same pace as substituting.
fn check_like_horner(formula: Formula, replacements: [(Text, Formula)]) {
  (problem, start) = ("{replacements} in {formula.terms.size} terms", Clock.monotonic())
  expected = by_horner(formula, replacements)
  limit = (Clock.monotonic() - start) * times_horner + 50ms
  map = Map.of_pairs(copy replacements)
  if within(limit, problem, () => formula.substitute(map)) != expected {
    fail WrongAnswer { problem }
  }

  if formula.variables().all(name => map.get(name)?.degree() == 0) {
    value = within(limit, problem, () => formula.evaluate(name => map[name].terms[0].coefficient))
    if Formula.constant(value) != expected { fail WrongAnswer { problem } }
  }
}

// Has all the terms up to this degree, or a share of them.
fn draw_formula(edit rng: random.Rng, degree: Size) -> Formula {
  rarity = 1 + rng.below(3)
  var rows = List<Row>()
  for i in 0..=degree {
    for j in 0..=degree - i {
      for k in 0..=degree - i - j {
        if rng.below(rarity) == 0 { rows.push([1 + rng.below(9), i, j, k]) }
      }
    }
  }

  equation_of(rows)
}

// Replaces two or three of the variables, with up to four terms each.
fn check_drawn(edit rng: random.Rng) {
  var names = copy variables, replacements = List<(Text, Formula)>()
  rng.shuffle(edit names)
  for name in names[..2 + rng.below(2)] {
    row = [rng.below(7) - 3, rng.below(7) - 3, rng.below(7) - 3, rng.below(7) - 3]
    replacements.push((name, linear(row)))
  }

  check_like_horner(draw_formula(edit rng, 20), replacements)
}

// Draws a long series in one variable, with gaps, and perhaps low powers of the others. It's given
// a fraction, and they're given fractions too, or stay, or are swapped.
fn check_drawn_series(edit rng: random.Rng, others: Size) {
  var names = copy variables, rows = List<Row>(), exponent = 0
  rng.shuffle(edit names)
  (widest, mixing) = (1 + rng.below(3), rng.below(3))
  while exponent < 2500 {
    var row = [
      1 + rng.below(9),
      rng.below(mixing + 1),
      rng.below(mixing + 1),
      rng.below(mixing + 1),
    ]
    row[1 + (variables.find(names[0]) else panic("it's one of them"))] = exponent
    rows.push(row)
    exponent += 1 + rng.below(widest)
  }

  var replacements =
    names.map(name => (name, Formula.constant(Rational(1 + rng.below(9999), 7301))))
  if others == 1 { replacements.truncate(1) }
  if others == 2 {
    (replacements[1].1, replacements[2].1) =
      (Formula.variable(names[2]), Formula.variable(names[1]))
  }

  check_like_horner(equation_of(rows), replacements)
}

// The exponents of x fall from 600, by gaps of up to `widest`. If `mixing` isn't 0, some terms get
// y to that power, so that the formula's terms aren't in the order of those exponents.
fn draw_falling_rows(edit rng: random.Rng, widest: Int, mixing: Size) -> List<Row> {
  var rows = List<Row>(), exponent = 600
  while exponent >= 0 {
    rows.push([1 + rng.below(9), exponent, mixing * rng.below(2), 0])
    exponent -= 1 + rng.below(widest)
  }

  rows
}

// Horner's rule in x alone. It crosses each gap in one product, so it sets a harder pace than
// `by_horner` would.
fn by_leaping_horner(rows: [Row], replacement: Formula) -> Formula {
  var total = Formula.zero()
  for at, row in rows {
    gap = row[1] - (rows.get(at + 1).map(next => next[1]) else 0)
    inner = equation_of([[row[0], 0, row[2], row[3]]]).add(total)
    total = inner.mul(replacement.pow(gap))
  }

  total
}

fn check_shift(rows: [Row], shift: Formula) {
  (formula, problem) = (equation_of(rows), "{shift} for x in {rows.size} terms")
  start = Clock.monotonic()
  expected = by_leaping_horner(rows, shift)
  middle = Clock.monotonic()
  found = formula.substitute(Map<Text, Formula>.of_pairs([("x", shift)]))
  check_time(middle, (middle - start) * times_horner, problem)
  if found != expected { fail WrongAnswer { problem } }
}

fn check_drawn_shifts() {
  var rng = random.new(1)
  for widest in [1, 2, 4] {
    for mixing in [0, 1000] {
      shift = linear([1, 0, 0, 1 + rng.below(3)])
      check_shift(draw_falling_rows(edit rng, widest, mixing), shift)
    }
  }
}

// The present value of 30 years of daily payments.
fn check_present_value() {
  formula = equation_of(List.filled_by(10_951, at => [1, at, 0, 0]))
  (rate, problem) = (Rational(7300, 7301), "30 years of daily payments")
  (top, bottom) = (Integer.from_int(7300), Integer.from_int(7301))
  expected = Rational.of(bottom.pow(10_951).sub(top.pow(10_951)), bottom.pow(10_950))
    else panic("a power of 7301 isn't zero")
  replacements = Map<Text, Formula>.of_pairs([("x", Formula.constant(rate))])
  if within(10s, problem, () => formula.evaluate(_ => rate)) != expected
      or within(10s, problem, () => formula.substitute(replacements))
        != Formula.constant(expected) {
    fail WrongAnswer { problem }
  }
}

fn main() {
  fix_types_for_prover()
  var rng = random.new(1)
  for at in 0..18 { check_drawn_series(edit rng, at % 3) }
  check_present_value()
  for _ in 0..20 { check_drawn(edit rng) }
  check_drawn_shifts()
  check_new_coordinates()
}
