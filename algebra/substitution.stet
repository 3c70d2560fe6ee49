// Replacing variables with polynomials, by Horner's rule in one variable after another.
//
// The terms are sorted into rows, by their power of the outermost variable. What's left of each row
// is replaced first, and then the rows are put together.

part of polynomial

type Substitution<V: Variable, C: Ring> {
  replacements: read Map<V, Polynomial<V, C>>,
  // Numbers the replaced variables, from the outermost in.
  nesting: Map<V, Int>,
  // What replaces each power that occurs, if a sum replaces its variable. The powers of single
  // terms are only added as they're needed, since few are, and a fraction's are long.
  powers: Map<Power<V>, Polynomial<V, C>>,
}

// What multiplies one power of a variable, with its own variables already replaced.
data Row<V: Variable, C: Ring> { power: Power<V>, value: Polynomial<V, C> }

// Each level copies its terms, so those that still have variables to replace at this depth are
// taken one by one.
const deepest_nesting = 32

// The terms are in lex order, with the variables ranked as they're nested. Any other order would
// give the same answer, but more slowly.
fn Substitution.apply(edit self, terms: [Term<V, C>], depth: Size) -> Polynomial<V, C>
    fails DegreeOverflow {
  decreases deepest_nesting - depth

  order = default_order<V>()
  var sum = Sum<V, C>.new(), done: Size = 0
  while depth < deepest_nesting and done < terms.size and @outermost(terms[done]) is some(first) {
    var rows = List<Row<V, C>>()
    while done < terms.size
        and @outermost(terms[done]) is some(power)
        and power.variable == first.variable {
      rest = terms[done..]
      count = rest.find_where(term => @outermost(term) != power) else rest.size
      rows.push(Row { power, value: @apply(without_power(rest[..count], power), depth + 1) })
      done += count
    }

    sum.add_run(Deque.of(@join(rows).terms), order)
  }

  for term in terms[done..] {
    (kept, replaced) = @split(term.monomial)
    sum.add_multiple(replaced.terms, Term { coefficient: term.coefficient, monomial: kept }, order)
  }

  Polynomial { terms: sum.into_run(order) }
}

// Returns none if the term has no variable to replace.
fn Substitution.outermost(self, term: Term<V, C>) -> Power<V>? {
  power = try term.monomial.powers.min_by(each => @nesting.get(each.variable) else @nesting.size)
  if @nesting.has(power.variable) { power } else { none }
}

fn without_power<V: Variable, C: Ring>(terms: [Term<V, C>], power: Power<V>) -> List<Term<V, C>> {
  divisor = Monomial(power.variable, power.exponent)
  terms.map(term => Term {
    coefficient: term.coefficient,
    monomial: term.monomial.div(divisor) else panic("each term of a row has its power"),
  })
}

// Adds up the rows of one variable, each times what replaces its power. The exponents fall.
//
// Horner's rule only pays if the rows' products have like terms. For a0 + a1*x + a2*x^2 and so on
// they have none, and modulo 2 a gap can be far longer than the powers on either side of it.
fn Substitution.join(edit self, rows: [Row<V, C>]) -> Polynomial<V, C> fails DegreeOverflow {
  replacement = @replacements[rows[0].power.variable]
  if replacement.terms.size <= 1 { return @join_in_halves(rows, 0) }
  if rows.any(row => row.value.terms.size > 1) {
    work = rows.sum(row => work_of_leap(row.value, @powers[row.power]))
    if by_horner(rows, replacement, work) is some(joined) { return joined }
  }

  order = default_order<V>()
  var sum = Sum<V, C>.new()
  for row in rows {
    sum.add_run(Deque.of(row.value.mul(@powers[row.power]).terms), order)
  }

  Polynomial { terms: sum.into_run(order) }
}

// Joins the rows as if their exponents were all less by `lowest`. Horner's rule would pass over the
// whole sum for each row, which is slow if x only becomes y. This passes over it once for each
// halving, and still leaves few sums of long fractions.
fn Substitution.join_in_halves(edit self, rows: [Row<V, C>], lowest: Exponent) -> Polynomial<V, C>
    fails DegreeOverflow {
  decreases rows.size

  if rows.size == 1 { return @times_gap(rows[0].value, rows[0].power, lowest) }
  middle = rows.size / 2
  pivot = rows[middle - 1].power
  upper = @join_in_halves(rows[..middle], pivot.exponent)
  @times_gap(upper, pivot, lowest).add(@join_in_halves(rows[middle..], lowest))
}

// Multiplies by what replaces the power, with its exponent less by `lowest`.
fn Substitution.times_gap(
  edit self,
  take value: Polynomial<V, C>,
  power: Power<V>,
  lowest: Exponent,
) -> Polynomial<V, C> fails DegreeOverflow {
  if power.exponent == lowest { return value }
  value.mul(@replace(Power { variable: power.variable, exponent: power.exponent - lowest }))
}

fn Substitution.replace(edit self, power: Power<V>) -> Polynomial<V, C> fails DegreeOverflow {
  if not @powers.has(power) {
    @powers[power] = @replacements[power.variable].pow(power.exponent)
  }

  @powers[power]
}

// Returns none if it would be more work than this.
fn by_horner<V: Variable, C: Ring>(
  rows: [Row<V, C>],
  replacement: Polynomial<V, C>,
  work: i128,
) -> Polynomial<V, C>? fails DegreeOverflow {
  var sum = Polynomial<V, C>.zero(), work_left = work
  for at, row in rows {
    next = rows.get(at + 1)?.power.exponent else 0
    sum = try Base { value: replacement }.step_down(
      sum.add(row.value),
      row.power.exponent,
      next,
      edit work_left,
      (a, b) => a.mul(b),
    )
  }

  sum
}

// Finds what replaces each of these powers, if a sum replaces its variable.
fn replace_powers<V: Variable, C: Ring>(
  powers: [Power<V>],
  replacements: Map<V, Polynomial<V, C>>,
) -> Map<Power<V>, Polynomial<V, C>> fails DegreeOverflow {
  claim if succeeds { are_replaced_powers(result, replacements) }

  var replaced_powers = Map<Power<V>, Polynomial<V, C>>(), highest = Map<V, Power<V>>()
  for power in Set.of(powers).keys().sorted_by(each => each.exponent) {
    invariant are_replaced_powers(replaced_powers, replacements)
    invariant every variable, each in highest { each.variable == variable }

    replacement = replacements.get(power.variable) else continue
    if replacement.terms.size <= 1 { continue }

    // Starting afresh would repeat the work of the lower powers, so this builds on a lower power if
    // one is near. A long gap may cost more than the whole: modulo 2, (x + 1)^64 has two terms, and
    // (x + 1)^63 has 64.
    replaced = if highest.get(power.variable) is some(lower)
        and power.exponent - lower.exponent
          <= min(lower.exponent, replaced_powers[lower].terms.size - 1) {
      gap: Exponent = power.exponent - lower.exponent
      prove every point: Point<V> {
        value = replacement.at(point)
        value.to_the(power.exponent) == value.to_the(lower.exponent).times(value.to_the(gap))
      } by {
        fraction.exponents_add(replacement.at(point), lower.exponent, gap)
      }

      step = replacement.pow(gap)
      Base { value: replacement }.times_power(
        replaced_powers[lower],
        Raised { exponent: gap, value: step },
        (a, b) => a.mul(b),
      )
    } else {
      replacement.pow(power.exponent)
    }

    replaced_powers[power] = replaced
    highest[power.variable] = power
  }

  replaced_powers
}

// Returns the part of a monomial that stays, and the product of what replaces the rest.
fn Substitution.split(edit self, monomial: Monomial<V>) -> (Monomial<V>, Polynomial<V, C>)
    fails DegreeOverflow {
  claim if succeeds {
    is_split_of(result.0, result.1, monomial.powers, @replacements)
  }

  var kept = Monomial<V>.one(), replaced = Polynomial<V, C>.constant(C.one())
  for at, power in monomial.powers {
    invariant is_split_of(kept, replaced, monomial.powers[..at], @replacements)

    spec before = (kept, replaced)
    if @replacements.has(power.variable) {
      replaced = replaced.mul(@replace(power))
    } else {
      kept = kept.mul(Monomial(power.variable, power.exponent))
    }

    proof split_grows(before, (kept, replaced), monomial.powers[..at + 1], @replacements)
  }

  (kept, replaced)
}
