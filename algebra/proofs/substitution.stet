// Why substituting gives a formula the value that it has at the replacements' values.

part of polynomial

spec fn moved_for<V: Variable, C: Ring>(
  variables: [V],
  replacements: Map<V, Polynomial<V, C>>,
  point: Point<V>,
) -> Point<V> {
  claim every variable: V {
    value_at(variable, result)
      == if variables.has(variable) and replacements.get(variable) is some(replacement) {
        replacement.at(point)
      } else {
        value_at(variable, point)
      }
  }

  last = variables.last() else return point
  earlier = moved_for(variables[..variables.size - 1], replacements, point)
  replacement = replacements.get(last) else return earlier
  earlier.with_entry(last, replacement.at(point))
}

spec fn is_replaced_power<V: Variable, C: Ring>(
  replaced: Polynomial<V, C>,
  power: Power<V>,
  replacements: Map<V, Polynomial<V, C>>,
) -> Bool {
  if C.stands_for_numbers() and replacements.get(power.variable) is some(replacement) {
    every point: Point<V> {
      replaced.at(point) == replacement.at(point).to_the(power.exponent)
    }
  } else {
    true
  }
}

spec fn are_replaced_powers<V: Variable, C: Ring>(
  replaced_powers: Map<Power<V>, Polynomial<V, C>>,
  replacements: Map<V, Polynomial<V, C>>,
) -> Bool {
  every power, replaced in replaced_powers { is_replaced_power(replaced, power, replacements) }
}

spec fn is_split_of<V: Variable, C: Ring>(
  kept: Monomial<V>,
  replaced: Polynomial<V, C>,
  powers: [Power<V>],
  replacements: Map<V, Polynomial<V, C>>,
) -> Bool {
  not C.stands_for_numbers() or every point: Point<V> {
    kept.at(point).times(replaced.at(point)) == product_at(powers, moved_by(replacements, point))
  }
}

// Each pair has what's kept and what's replaced.
proof fn split_grows<V: Variable, C: Ring>(
  before: (Monomial<V>, Polynomial<V, C>),
  after: (Monomial<V>, Polynomial<V, C>),
  powers: [Power<V>],
  replacements: Map<V, Polynomial<V, C>>,
) {
  require powers.size > 0, is_split_of(before.0, before.1, powers[..powers.size - 1], replacements)

  spec last = powers[powers.size - 1]

  require not C.stands_for_numbers()
    or if replacements.get(last.variable) is some(replacement) {
      identical(after.0, before.0) and every point: Point<V> {
        after.1.at(point) == before.1.at(point).times(replacement.at(point).to_the(last.exponent))
      }
    } else {
      identical(after.1, before.1) and every point: Point<V> {
        after.0.at(point)
          == before.0.at(point).times(value_at(last.variable, point).to_the(last.exponent))
      }
    }

  claim is_split_of(after.0, after.1, powers, replacements)

  if not C.stands_for_numbers() { return }
  prove every point: Point<V> {
    after.0.at(point).times(after.1.at(point)) == product_at(powers, moved_by(replacements, point))
  } by {
    (kept, replaced) = (before.0.at(point), before.1.at(point))
    gained = value_at(last.variable, moved_by(replacements, point)).to_the(last.exponent)
    fraction.products_regroup(kept, replaced, gained)
    fraction.products_regroup(kept, gained, replaced)
    fraction.products_commute(gained, replaced)
  }
}

spec fn is_substitution<V: Variable, C: Ring>(
  substituted: [Term<V, C>],
  original: [Term<V, C>],
  replacements: Map<V, Polynomial<V, C>>,
) -> Bool {
  not C.stands_for_numbers() or every point: Point<V> {
    total(substituted, point) == total(original, moved_by(replacements, point))
  }
}

proof fn substitution_grows<V: Variable, C: Ring>(
  before: [Term<V, C>],
  after: [Term<V, C>],
  original: [Term<V, C>],
  replacements: Map<V, Polynomial<V, C>>,
  factor: Term<V, C>,
  replaced: Polynomial<V, C>,
) {
  require original.size > 0, is_substitution(before, original[..original.size - 1], replacements)

  spec last = original[original.size - 1]

  require is_split_of(factor.monomial, replaced, last.monomial.powers, replacements)
  require factor.coefficient.number() == last.coefficient.number()
  require terms.is_sum_with_multiple(after, before, factor, replaced.terms)

  claim is_substitution(after, original, replacements)

  if not C.stands_for_numbers() { return }
  prove every point: Point<V> {
    total(after, point) == total(original, moved_by(replacements, point))
  } by {
    fraction.products_regroup(
      last.coefficient.number(),
      factor.monomial.at(point),
      replaced.at(point),
    )
  }
}

// What the rows add up to, where their variable's replacement has the value x.
spec fn rows_at<V: Variable, C: Ring>(rows: [Row<V, C>], x: Fraction, point: Point<V>) -> Fraction {
  last = rows.last() else return whole(0)
  rows_at(rows[..rows.size - 1], x, point).plus(last.at(x, point))
}

spec fn Row.at(self, x: Fraction, point: Point<V>) -> Fraction {
  @value.at(point).times(x.to_the(@power.exponent))
}

spec fn are_rows_of<V: Variable, C: Ring>(rows: [Row<V, C>], variable: V) -> Bool {
  every row in rows { row.power.variable == variable }
}

// The terms, times the replacement to the power `lowest`, are what the rows add up to.
spec fn is_joined<V: Variable, C: Ring>(
  joined: [Term<V, C>],
  lowest: Int,
  rows: [Row<V, C>],
  replacement: Polynomial<V, C>,
) -> Bool {
  not C.stands_for_numbers() or every point: Point<V> {
    x = replacement.at(point)
    total(joined, point).times(x.to_the(lowest)) == rows_at(rows, x, point)
  }
}

// The product is the value times the replacement to the power `gap`.
spec fn is_raised_by<V: Variable, C: Ring>(
  product: Polynomial<V, C>,
  value: Polynomial<V, C>,
  gap: Int,
  replacement: Polynomial<V, C>,
) -> Bool {
  not C.stands_for_numbers() or every point: Point<V> {
    product.at(point) == value.at(point).times(replacement.at(point).to_the(gap))
  }
}

proof fn lowering_keeps_joined<V: Variable, C: Ring>(
  before: Polynomial<V, C>,
  after: Polynomial<V, C>,
  exponents: (Int, Int),
  rows: [Row<V, C>],
  replacement: Polynomial<V, C>,
) {
  spec (from, to) = (exponents.0, exponents.1)

  require from >= to, to >= 0, is_joined(before.terms, from, rows, replacement)
  require is_raised_by(after, before, from - to, replacement)

  claim is_joined(after.terms, to, rows, replacement)

  if not C.stands_for_numbers() { return }
  prove every point: Point<V> {
    x = replacement.at(point)
    after.at(point).times(x.to_the(to)) == before.at(point).times(x.to_the(from))
  } by {
    base = replacement.at(point)
    fraction.exponents_add(base, from - to, to)
    fraction.products_regroup(before.at(point), base.to_the(from - to), base.to_the(to))
  }
}

proof fn one_row_is_joined<V: Variable, C: Ring>(rows: [Row<V, C>], replacement: Polynomial<V, C>) {
  require rows.size == 1
  claim is_joined(rows[0].value.terms, rows[0].power.exponent, rows, replacement)

  prove every point: Point<V> { rows_at(rows[..0], replacement.at(point), point) == whole(0) }
}

proof fn rows_add<V: Variable, C: Ring>(
  rows: [Row<V, C>],
  middle: Int,
  x: Fraction,
  point: Point<V>,
) {
  require 0 <= middle <= rows.size
  decreases rows.size
  claim rows_at(rows, x, point)
    == rows_at(rows[..middle], x, point).plus(rows_at(rows[middle..], x, point))

  if middle < rows.size {
    (earlier, last) = (rows[..rows.size - 1], rows[rows.size - 1])
    rows_add(earlier, middle, x, point)
    fraction.sums_regroup(
      rows_at(rows[..middle], x, point),
      rows_at(earlier[middle..], x, point),
      last.at(x, point),
    )
  }
}

// The parts are for the rows before the middle, and for the others.
proof fn joined_parts_add<V: Variable, C: Ring>(
  sum: [Term<V, C>],
  parts: ([Term<V, C>], [Term<V, C>]),
  lowest: Int,
  rows: [Row<V, C>],
  middle: Int,
  replacement: Polynomial<V, C>,
) {
  require 0 <= middle <= rows.size
  require is_joined(parts.0, lowest, rows[..middle], replacement)
  require is_joined(parts.1, lowest, rows[middle..], replacement)
  require every point: Point<V> {
    total(sum, point) == total(parts.0, point).plus(total(parts.1, point))
  }

  claim is_joined(sum, lowest, rows, replacement)

  if not C.stands_for_numbers() { return }
  prove every point: Point<V> {
    x = replacement.at(point)
    total(sum, point).times(x.to_the(lowest)) == rows_at(rows, x, point)
  } by {
    base = replacement.at(point)
    rows_add(rows, middle, base, point)
    fraction.factors_add(total(parts.0, point), total(parts.1, point), base.to_the(lowest))
  }
}

proof fn quotients_add<V: Variable, C: Ring>(
  quotients: [Term<V, C>],
  dividends: [Term<V, C>],
  factor: Fraction,
  point: Point<V>,
) {
  require quotients.size == dividends.size
  require every at in 0..dividends.size {
    quotients[at].coefficient.number() == dividends[at].coefficient.number()
      and quotients[at].monomial.at(point).times(factor) == dividends[at].monomial.at(point)
  }

  decreases dividends.size
  claim total(quotients, point).times(factor) == total(dividends, point)

  if quotients.last() is some(last) {
    end = quotients.size - 1
    quotients_add(quotients[..end], dividends[..end], factor, point)
    fraction.products_regroup(last.coefficient.number(), last.monomial.at(point), factor)
    fraction.factors_add(total(quotients[..end], point), last.at(point), factor)
  }
}

// The rows are what these terms become, but for their powers of the variable.
spec fn become_rows<V: Variable, C: Ring>(
  original: [Term<V, C>],
  rows: [Row<V, C>],
  variable: V,
  replacements: Map<V, Polynomial<V, C>>,
) -> Bool {
  not C.stands_for_numbers() or every point: Point<V> {
    moved = moved_by(replacements, point)
    rows_at(rows, value_at(variable, moved), point) == total(original, moved)
  }
}

// The last row is for the terms from `from` on, which leave `rest` without its power.
proof fn rows_grow<V: Variable, C: Ring>(
  original: [Term<V, C>],
  from: Int,
  rest: [Term<V, C>],
  rows: [Row<V, C>],
  replacements: Map<V, Polynomial<V, C>>,
) {
  require rows.size > 0, 0 <= from <= original.size

  spec (earlier, last) = (rows[..rows.size - 1], rows[rows.size - 1])

  require become_rows(original[..from], earlier, last.power.variable, replacements)
  require is_without(rest, original[from..], last.power)
  require is_substitution(last.value.terms, rest, replacements)

  claim become_rows(original, rows, last.power.variable, replacements)

  totals_add(original[..from], original[from..])
}

spec fn is_without<V: Variable, C: Ring>(
  rest: [Term<V, C>],
  original: [Term<V, C>],
  power: Power<V>,
) -> Bool {
  every point: Point<V> {
    total(rest, point).times(value_at(power.variable, point).to_the(power.exponent))
      == total(original, point)
  }
}

// What the terms from `from` on become is added to what the earlier ones became.
proof fn substitutions_add<V: Variable, C: Ring>(
  before: [Term<V, C>],
  added: [Term<V, C>],
  after: [Term<V, C>],
  original: [Term<V, C>],
  from: Int,
  replacements: Map<V, Polynomial<V, C>>,
) {
  require 0 <= from <= original.size, terms.agree(after, before + added)
  require is_substitution(before, original[..from], replacements)
  require is_substitution(added, original[from..], replacements)
  claim is_substitution(after, original, replacements)

  totals_add(original[..from], original[from..])
}
