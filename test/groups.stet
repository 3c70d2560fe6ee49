// Sorts long lists of formulas into groups, and gives each list 10 seconds.
import polynomials { Basis, Polynomial, Rational }

type Formula = Polynomial<Text, Rational>

const time_limit = 10s

data WrongGroups { problem: Text }
data TooSlow { problem: Text, took: Duration }

// The list has `first(k)` for each k below the count, and then `second(k)`, which is the same.
fn check_pairs<E>(
  problem: Str,
  count: Size,
  first: fn(Formula) -> Formula fails E,
  second: fn(Formula) -> Formula fails E,
) {
  (x, y) = (Formula.variable("x"), Formula.variable("y"))
  circle = Basis([x.pow(2).add(y.pow(2)).sub(Formula.from_int(1))], budget: 100)
  numbers = List.filled_by(count, k => Formula.from_int(k))
  formulas = numbers.map(k => first(k)) + numbers.map(k => second(k))

  start = Clock.monotonic()
  groups = circle.groups(formulas)
  took = Clock.monotonic() - start
  Log.line("{problem}: {took.ms()} ms")
  if groups.size != count or not every k in 0..count { groups[k] == [k, count + k] } {
    fail WrongGroups { problem }
  }

  if took > time_limit { fail TooSlow { problem, took } }
}

fn main() {
  (x, y, one) = (Formula.variable("x"), Formula.variable("y"), Formula.from_int(1))
  (power, expanded) = (x.pow(20), one.sub(y.pow(2)).pow(10))
  check_pairs("x^20 + k", 2000, k => power.add(k), k => expanded.add(k))
  check_pairs("(x^20 + 1) * k", 2000, k => power.add(one).mul(k), k => expanded.add(one).mul(k))

  // Comparing whole formulas would pass over 285 equal terms for each pair.
  long = Formula.sum([Formula.variable("u"), Formula.variable("v"), y, one]).pow(10)
  (square, rest) = (long.add(x.pow(2)), long.add(one).sub(y.pow(2)))
  check_pairs("286 terms + k", 2000, k => square.add(k), k => rest.add(k))
}
