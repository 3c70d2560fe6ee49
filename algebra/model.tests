// A slow, plain version of the package for tests to compare it with. It does none of its arithmetic
// with the package's monomials or polynomials.

import ./polynomial { Polynomial }
import ./ring { Field, Ring }
import ./samples { Axis, OrderChoice }

// The exponents of x, y and z.
pub type Row = [Int; 3]

// Each monomial's coefficient, where that isn't zero.
pub type Table<C: Ring> = Map<Row, C>

// Reads a polynomial, and checks that it's in its one standard form.
pub fn table_of<C: Ring>(polynomial: Polynomial<Axis, C>) -> Table<C> {
  var table = Map<Row, C>(), keys = List<Row>()
  for term in polynomial.terms {
    var row = [0, 0, 0]
    for power in term.monomial.powers { row[Int(power.variable)] += power.exponent }
    expect term.monomial.powers.map(power => power.variable)
      == Axis.all.filter(axis => row[Int(axis)] > 0)
    expect term.monomial.degree == row.sum()
    expect term.coefficient != C.zero() and not table.has(row)
    table[row] = term.coefficient
    keys.push([-row.sum(), row[2], row[1]])
  }

  expect keys.is_sorted()
  table
}

pub fn add_term<C: Ring>(edit table: Table<C>, row: Row, coefficient: C) {
  total = (table.get(row) else C.zero()).add(coefficient)
  if total == C.zero() { _ = table.swap_remove(row) } else { table[row] = total }
}

pub fn sum<C: Ring>(a: Table<C>, b: Table<C>) -> Table<C> {
  var total = copy a
  for row, coefficient in b { add_term(edit total, row, coefficient) }
  total
}

pub fn product<C: Ring>(a: Table<C>, b: Table<C>) -> Table<C> {
  var total = Map<Row, C>()
  for left, first in a {
    for right, second in b {
      add_term(
        edit total,
        [left[0] + right[0], left[1] + right[1], left[2] + right[2]],
        first.mul(second),
      )
    }
  }

  total
}

// The textbook definition of each order, as a list of numbers to compare from the left.
pub fn sort_key(choice: OrderChoice, exponents: Row) -> List<Int> {
  var ranked = List<Axis>()
  match choice {
    :lex(first) | :graded_lex(first) | :graded_reverse_lex(first) => {
      for axis in first + [Axis.x, Axis.y, Axis.z] { _ = ranked.push_unique(axis) }
    }
  }

  row = ranked.map(axis => exponents[Int(axis)])
  match choice {
    :lex(_) => row
    :graded_lex(_) => [row.sum(), row[0], row[1], row[2]]
    :graded_reverse_lex(_) => [row.sum(), -row[2], -row[1], -row[0]]
  }
}

pub fn leading_row<C: Ring>(table: Table<C>, order: OrderChoice) -> Row? {
  table.keys().max_by(row => sort_key(order, row))
}

pub fn divides(divisor: Row, multiple: Row) -> Bool {
  every at in 0..3 { divisor[at] <= multiple[at] }
}

// Returns the multiple of a divisor that has the given leading term.
fn raised<C: Field>(divisor: Table<C>, row: Row, coefficient: C, order: OrderChoice) -> Table<C> {
  lead = leading_row(divisor, order) else panic("a divisor isn't zero")
  factor = coefficient.div(divisor[lead]) else panic("a table has no zeros")
  product(divisor, Map.of_pairs([([row[0] - lead[0], row[1] - lead[1], row[2] - lead[2]], factor)]))
}

pub fn remainder<C: Field>(
  dividend: Table<C>,
  divisors: [Table<C>],
  order: OrderChoice,
) -> Table<C> {
  leads = divisors.filter_map(divisor => leading_row(divisor, order))
  var rest = copy dividend, settled = Map<Row, C>()
  while leading_row(rest, order) is some(row) {
    if leads.find_where(lead => divides(lead, row)) is some(at) {
      rest = sum(rest, raised(divisors[at], row, rest[row].neg(), order))
    } else {
      settled[row] = rest[row]
      _ = rest.swap_remove(row)
    }
  }

  settled
}

pub fn s_polynomial<C: Field>(a: Table<C>, b: Table<C>, order: OrderChoice) -> Table<C> {
  [first, second] =
    [a, b].filter_map(each => leading_row(each, order)) else panic("neither is zero")
  lcm = [max(first[0], second[0]), max(first[1], second[1]), max(first[2], second[2])]
  sum(raised(a, lcm, C.one(), order), raised(b, lcm, C.one().neg(), order))
}

// Buchberger's algorithm as he first gave it, which tries every pair and never drops a divisor.
pub fn groebner_basis<C: Field>(equations: [Table<C>], order: OrderChoice) -> List<Table<C>> {
  var basis = equations.filter(equation => not equation.is_empty()), next = 0
  while next < basis.size {
    for earlier in 0..next {
      rest = remainder(s_polynomial(basis[earlier], basis[next], order), basis, order)
      if not rest.is_empty() { basis.push(rest) }
    }

    next += 1
  }

  basis
}
