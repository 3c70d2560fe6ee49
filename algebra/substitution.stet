// Replacing variables with polynomials, one variable after another.
//
// The terms are sorted into rows, by their power of the outermost variable. What's left of each row
// is replaced first, and then the rows are joined in one of three ways: in halves, by Horner's
// rule, or row by row. All give the same answer, and `join` says which is quickest when.

part of polynomial

type Substitution<V: Variable, C: Ring> {
  replacements: read Map<V, Polynomial<V, C>>,
  // Numbers the replaced variables, from the outermost in.
  nesting: Map<V, Int>,
  // What replaces each power. It starts as `powers_of_sums`, and `cached_power` adds the others.
  powers: Map<Power<V>, Polynomial<V, C>>,
}
  claim are_replaced_powers(@powers, @replacements)

// What multiplies one power of a variable, with its own variables already replaced.
data Row<V: Variable, C: Ring> { power: Power<V>, value: Polynomial<V, C> }

// Each level copies its terms, so those that still have variables to replace at this depth are
// taken one by one.
const deepest_nesting = 32

// The terms are in lex order, with the variables ranked as they're nested. Any other order would
// give the same answer, but more slowly.
fn Substitution.apply(edit self, terms: [Term<V, C>], depth: Size) -> Polynomial<V, C>
    fails DegreeOverflow {
  decreases (deepest_nesting - depth, 1)
  claim identical(@replacements, old @replacements)
  claim if succeeds { is_substitution(result.terms, terms, @replacements) }

  order = default_order<V>()
  var sum = Sum<V, C>.new(), done: Size = 0
  while done < terms.size {
    // The sum holds what the terms so far have become.
    invariant done <= terms.size and is_substitution(sum.terms(), terms[..done], @replacements)

    spec before = sum.terms()
    rest = terms[done..]
    if depth < deepest_nesting and @outermost(rest[0]) is some(power) {
      count = rest.find_where(term => @outermost(term)?.variable != power.variable) else rest.size

      // allow(deep-input): the depth stops at deepest_nesting.
      joined = @join(power.variable, @rows_of(power.variable, rest[..count], depth))
      spec added = joined.terms
      sum.add_run(Deque.of(joined.terms), order)
      proof substitutions_add(
        before,
        added,
        sum.terms(),
        terms[..done + count],
        done,
        @replacements,
      )
      done += count
    } else {
      (kept, replaced) = @split(rest[0].monomial)
      factor = Term { coefficient: rest[0].coefficient, monomial: kept }
      sum.add_multiple(replaced.terms, factor, order)
      proof substitution_grows(
        before,
        sum.terms(),
        terms[..done + 1],
        @replacements,
        factor,
        replaced,
      )
      done += 1
    }
  }

  Polynomial { terms: sum.into_run(order) }
}

// Each of the terms has this variable outermost.
fn Substitution.rows_of(edit self, variable: V, terms: [Term<V, C>], depth: Size) -> List<Row<V, C>>
    fails DegreeOverflow {
  require depth < deepest_nesting
  decreases (deepest_nesting - depth, 0)
  claim identical(@replacements, old @replacements)
  claim if succeeds {
    are_rows_of(result, variable) and become_rows(terms, result, variable, @replacements)
  }

  var rows = List<Row<V, C>>(), done: Size = 0
  while done < terms.size {
    // The rows hold what the terms so far have become.
    invariant done <= terms.size and become_rows(terms[..done], rows, variable, @replacements)

    rest = terms[done..]
    power = Power { variable, exponent: rest[0].monomial.exponent(variable) }
    count =
      rest.find_where(term => term.monomial.exponent(variable) != power.exponent) else rest.size
    others = without_power(rest[..count], power)
    rows.push(Row { power, value: @apply(others, depth + 1) })
    proof rows_grow(terms[..done + count], done, others, rows, @replacements)
    done += count
  }

  rows
}

// Returns none if the term has no variable to replace.
fn Substitution.outermost(self, term: Term<V, C>) -> Power<V>? {
  power = try term.monomial.powers.min_by(each => @nesting.get(each.variable) else @nesting.size)
  if @nesting.has(power.variable) { power } else { none }
}

fn without_power<V: Variable, C: Ring>(terms: [Term<V, C>], power: Power<V>) -> List<Term<V, C>> {
  claim is_without(result, terms, power)

  divisor = Monomial(power.variable, power.exponent)
  quotients = terms.map(term => Term {
    coefficient: term.coefficient,
    monomial: term.monomial.div(divisor) else panic("each term of a row has its power"),
  })

  prove every point: Point<V> {
    total(quotients, point).times(divisor.at(point)) == total(terms, point)
  } by {
    quotients_add(quotients, terms, divisor.at(point), point)
  }

  quotients
}

// Adds up the rows of one variable, each times what replaces its power. The exponents fall.
//
// A single term's rows are joined in halves. A sum's are tried by Horner's rule, which only pays if
// the rows' products have like terms. For a0 + a1*x + a2*x^2 and so on they have none, and modulo 2
// a gap can be far longer than the powers on either side of it. Then they're joined row by row.
fn Substitution.join(edit self, variable: V, rows: [Row<V, C>]) -> Polynomial<V, C>
    fails DegreeOverflow {
  proved require are_rows_of(rows, variable)
  claim identical(@replacements, old @replacements)
  claim if succeeds {
    @replacements.get(variable) is some(each) and is_joined(result.terms, 0, rows, each)
  }

  replacement = @replacements[variable]
  if replacement.terms.size <= 1 { return @join_in_halves(variable, rows, 0) }
  if rows.any(row => row.value.terms.size > 1) {
    row_by_row_work = rows.sum(row => work_of_leap(row.value, @powers[row.power]))
    if join_by_horner(rows, replacement, row_by_row_work) is some(joined) { return joined }
  }

  @join_row_by_row(proof_only(variable), rows)
}

// Multiplies each row by what replaces its whole power. A sum has to replace the variable.
fn Substitution.join_row_by_row(self, variable: ProofOnly<V>, rows: [Row<V, C>]) -> Polynomial<V, C>
    fails DegreeOverflow {
  spec replacement = @replacements[variable]
  proved require @replacements.has(variable), are_rows_of(rows, variable)
  claim if succeeds { is_joined(result.terms, 0, rows, replacement) }

  order = default_order<V>()
  var sum = Sum<V, C>.new()
  for at, row in rows {
    invariant is_joined(sum.terms(), 0, rows[..at], replacement) and sum.has_runs(order.weights())

    spec before = sum.terms()
    product = row.value.mul(@powers[row.power])
    spec added = product
    sum.add_run(Deque.of(product.terms), order)
    proof {
      one_row_is_joined(rows[..at + 1][at..], replacement)
      lowering_keeps_joined(
        row.value,
        added,
        (row.power.exponent, 0),
        rows[..at + 1][at..],
        replacement,
      )
      totals_add(before, added.terms)
      joined_parts_add(sum.terms(), (before, added.terms), 0, rows[..at + 1], at, replacement)
    }
  }

  Polynomial { terms: sum.into_run(order) }
}

// Adds each row to the sum so far, and multiplies that across the gap to the next. Returns none if
// it would take more work than the limit.
fn join_by_horner<V: Variable, C: Ring>(
  rows: [Row<V, C>],
  replacement: Polynomial<V, C>,
  work_limit: i128,
) -> Polynomial<V, C>? fails DegreeOverflow {
  claim if succeeds and result is some(joined) { is_joined(joined.terms, 0, rows, replacement) }

  var sum = Polynomial<V, C>.zero(), work_left = work_limit
  for at, row in rows {
    invariant is_joined(sum.terms, rows.get(at)?.power.exponent else 0, rows[..at], replacement)

    (from, to) = (row.power.exponent, rows.get(at + 1)?.power.exponent else 0)
    with_row = sum.add(row.value)
    proof one_row_is_joined(rows[..at + 1][at..], replacement)
    proof joined_parts_add(
      with_row.terms,
      (sum.terms, row.value.terms),
      from,
      rows[..at + 1],
      at,
      replacement,
    )
    spec before = with_row
    sum = try Base { value: replacement }.times_in_steps(
      with_row,
      from - to,
      to,
      edit work_left,
      (a, b) => a.mul(b),
    )
    proof lowering_keeps_joined(before, sum, (from, to), rows[..at + 1], replacement)
  }

  sum
}

// Joins the rows as if their exponents were all less by `lowest`. Horner's rule would pass over the
// whole sum for each row, which is slow if x only becomes y. This passes over it once for each
// halving, and still leaves few sums of long fractions.
fn Substitution.join_in_halves(
  edit self,
  variable: V,
  rows: [Row<V, C>],
  lowest: Exponent,
) -> Polynomial<V, C> fails DegreeOverflow {
  spec replacement = (old @replacements)[variable]
  proved require @replacements.has(variable)
  decreases rows.size
  claim identical(@replacements, old @replacements)
  claim if succeeds { is_joined(result.terms, lowest, rows, replacement) }

  if rows.size == 1 {
    only = @times_gap(rows[0].value, variable, rows[0].power.exponent - lowest)
    proof one_row_is_joined(rows, replacement)
    proof lowering_keeps_joined(
      rows[0].value,
      only,
      (rows[0].power.exponent, lowest),
      rows,
      replacement,
    )
    return only
  }

  middle = rows.size / 2
  pivot = rows[middle - 1].power.exponent
  above = @join_in_halves(variable, rows[..middle], pivot)
  spec before = above
  upper = @times_gap(above, variable, pivot - lowest)
  lower = @join_in_halves(variable, rows[middle..], lowest)
  joined = upper.add(lower)
  proof lowering_keeps_joined(before, upper, (pivot, lowest), rows[..middle], replacement)
  proof joined_parts_add(
    joined.terms,
    (upper.terms, lower.terms),
    lowest,
    rows,
    middle,
    replacement,
  )
  joined
}

// Multiplies by what replaces the variable to the power `gap`.
fn Substitution.times_gap(
  edit self,
  take value: Polynomial<V, C>,
  variable: V,
  gap: Exponent,
) -> Polynomial<V, C> fails DegreeOverflow {
  proved require @replacements.has(variable)
  claim identical(@replacements, old @replacements)
  claim if succeeds {
    is_raised_by(result, old value, gap, @replacements[variable])
  }

  if gap == 0 { value } else { value.mul(@cached_power(Power { variable, exponent: gap })) }
}

// Returns what replaces the power. Those of single terms are only worked out here, as they're
// needed, since few are, and a fraction's are long.
fn Substitution.cached_power(edit self, power: Power<V>) -> Polynomial<V, C> fails DegreeOverflow {
  claim identical(@replacements, old @replacements)
  claim if succeeds { is_replaced_power(result, power, @replacements) }

  if not @powers.has(power) {
    @powers[power] = @replacements[power.variable].pow(power.exponent)
  }

  @powers[power]
}

// Finds what replaces each of these powers, if a sum replaces its variable. They're all worked out
// beforehand, from the lowest up, so that each can build on the last.
fn powers_of_sums<V: Variable, C: Ring>(
  powers: [Power<V>],
  replacements: Map<V, Polynomial<V, C>>,
) -> Map<Power<V>, Polynomial<V, C>> fails DegreeOverflow {
  claim if succeeds { are_replaced_powers(result, replacements) }

  var replaced_powers = Map<Power<V>, Polynomial<V, C>>(), highest = Map<V, Power<V>>()
  for power in Set.of(powers).keys().sorted_by(each => each.exponent) {
    invariant are_replaced_powers(replaced_powers, replacements)
    invariant every variable, each in highest { each.variable == variable }

    replacement = replacements.get(power.variable) else continue
    if replacement.terms.size <= 1 { continue }

    // Starting afresh would repeat the work of the lower powers, so this builds on a lower power if
    // one is near. A long gap may cost more than the whole: modulo 2, (x + 1)^64 has two terms, and
    // (x + 1)^63 has 64.
    replaced = if highest.get(power.variable) is some(lower)
        and power.exponent - lower.exponent
          <= min(lower.exponent, replaced_powers[lower].terms.size - 1) {
      gap: Exponent = power.exponent - lower.exponent
      prove every point: Point<V> {
        value = replacement.at(point)
        value.to_the(power.exponent) == value.to_the(lower.exponent).times(value.to_the(gap))
      } by {
        fraction.exponents_add(replacement.at(point), lower.exponent, gap)
      }

      step = replacement.pow(gap)
      Base { value: replacement }.times_power(
        replaced_powers[lower],
        Raised { exponent: gap, value: step },
        (a, b) => a.mul(b),
      )
    } else {
      replacement.pow(power.exponent)
    }

    replaced_powers[power] = replaced
    highest[power.variable] = power
  }

  replaced_powers
}

// Returns the part of a monomial that stays, and the product of what replaces the rest.
fn Substitution.split(edit self, monomial: Monomial<V>) -> (Monomial<V>, Polynomial<V, C>)
    fails DegreeOverflow {
  claim identical(@replacements, old @replacements)
  claim if succeeds {
    is_split_of(result.0, result.1, monomial.powers, @replacements)
  }

  var kept = Monomial<V>.one(), replaced = Polynomial<V, C>.constant(C.one())
  for at, power in monomial.powers {
    invariant is_split_of(kept, replaced, monomial.powers[..at], @replacements)
    invariant identical(@replacements, old @replacements)

    spec before = (kept, replaced)
    if @replacements.has(power.variable) {
      replaced = replaced.mul(@cached_power(power))
    } else {
      kept = kept.mul(Monomial(power.variable, power.exponent))
    }

    proof split_grows(before, (kept, replaced), monomial.powers[..at + 1], @replacements)
  }

  (kept, replaced)
}
