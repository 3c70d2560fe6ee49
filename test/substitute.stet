// Substitutes into drawn polynomials of high degree. Each answer has to be the one that Horner's
// rule gives, and take at most 20 times as long, so a slow machine doesn't change the verdict.
import polynomials { Polynomial, Rational }
import random

type Formula = Polynomial<Text, Rational>

// The polynomial is in x, and a row is the coefficient of one power of it.
data Row { exponent: Size, coefficient: Formula }

// The exponents fall by gaps of up to `widest`. Powers of y mix up the order of the terms.
fn draw_rows(edit rng: random.Rng, widest: Int, has_y: Bool) -> List<Row> {
  var rows = List<Row>(), exponent = 600
  while exponent >= 0 {
    power_of_y = Formula.variable("y").pow(if has_y { 1000 * rng.below(2) } else { 0 })
    rows.push(Row { exponent, coefficient: Formula.from_int(1 + rng.below(9)).mul(power_of_y) })
    exponent -= 1 + rng.below(widest)
  }

  rows
}

fn by_horner(rows: [Row], x: Formula) -> Formula {
  var total = Formula.zero()
  for at, row in rows {
    gap = row.exponent - (rows.get(at + 1)?.exponent else 0)
    inner = row.coefficient.add(total)
    total = inner.mul(x.pow(gap))
  }

  total
}

data TooSlow { replacement: Text, took: Duration, horner_took: Duration }
data WrongAnswer { replacement: Text }

fn check(rows: [Row], replacement: Formula) {
  x = Formula.variable("x")
  formula = Formula.sum(rows.map(row => row.coefficient.mul(x.pow(row.exponent))))
  start = Clock.monotonic()
  expected = by_horner(rows, replacement)
  middle = Clock.monotonic()
  found = formula.substitute(Map.of_pairs([("x", replacement)]))
  (horner_took, took) = (middle - start, Clock.monotonic() - middle)

  if found != expected { fail WrongAnswer { replacement: "{replacement}" } }
  if took > horner_took * 20 {
    fail TooSlow { replacement: "{replacement}", took, horner_took }
  }

  Log.line("{rows.size} terms at {replacement}: {took.ms()} ms, and {horner_took.ms()} by Horner")
}

fn main() {
  var rng = random.new(1)
  for widest in [1, 2, 4] {
    for has_y in [false, true] {
      shift = Formula.variable("x").add(Formula.from_int(1 + rng.below(3)))
      check(draw_rows(edit rng, widest, has_y), shift)
    }
  }
}
