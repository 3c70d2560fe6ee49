// Polynomials, and their arithmetic.

part evaluation, substitution, proofs/polynomial, proofs/substitution

import ./fraction { Fraction, whole }
import ./monomial {
  DegreeOverflow, Exponent, Monomial, Point, Power, last_power_multiplies, product_at, value_at,
}
import ./raising { Base, Raised, work_of_leap }
import ./reduction { Reduction, combination, first_dividing }
import ./ring { Field, Ring }
import ./term_forms
import ./term_order { TermOrder, default_weights }
import ./terms { Sum, Term, collect, is_modeled, is_run, merge, total, totals_add, totals_of_one }
import ./variable { Variable, position }

// A sum of terms, with variables of type V and coefficients of type C. The terms are a run in the
// default order, so equal polynomials have equal fields.
pub type Polynomial<V: Variable, C: Ring> { pub readonly terms: List<Term<V, C>> }
  claim is_run(@terms, default_weights<V>())

Polynomial is Equal

// The polynomial's value at a point, which is how the claims say what it means.
pub spec fn Polynomial.at(self, point: Point<V>) -> Fraction { total(@terms, point) }

// Polynomials that have the same value everywhere have the same terms, however they were built.
pub proof fn values_decide_terms<V: Variable, C: Ring>(a: Polynomial<V, C>, b: Polynomial<V, C>) {
  require is_modeled<V, C>(), every point: Point<V> { a.at(point) == b.at(point) }
  claim term_forms.are_same_terms(a.terms, b.terms)

  term_forms.runs_are_unique(a.terms, b.terms, default_weights<V>())
}

fn default_order<V: Variable>() -> TermOrder<V> {
  claim result.weights() == default_weights<V>()

  TermOrder.graded_reverse_lex()
}

// Returns the sum of the terms, which may be in any order, be alike or be zero.
pub fn Polynomial.of(terms: [Term<V, C>]) -> Polynomial<V, C> {
  claim every point: Point<V> { result.at(point) == total(terms, point) }

  Polynomial { terms: collect(terms, default_order()) }
}

pub fn Polynomial.zero() -> Polynomial<V, C> {
  claim every point: Point<V> { result.at(point) == whole(0) }

  Polynomial { terms: [] }
}

pub fn Polynomial.constant(take value: C) -> Polynomial<V, C> {
  claim every point: Point<V> { result.at(point) == value.number() }

  term = Term { coefficient: value, monomial: Monomial<V>.one() }
  proof terms.totals_of_one(term)
  Polynomial.of([term])
}

// Returns a whole number as a constant.
pub fn Polynomial.from_int(n: Int) -> Polynomial<V, C> {
  claim if C.stands_for_numbers() {
    every point: Point<V> { result.at(point) == whole(n) }
  }

  Polynomial.constant(ring.from_int<C>(n))
}

pub fn Polynomial.variable(take variable: V) -> Polynomial<V, C> {
  claim if C.stands_for_numbers() {
    every point: Point<V> { result.at(point) == value_at(variable, point) }
  }

  term = Term { coefficient: C.one(), monomial: Monomial<V>(variable) }
  proof terms.totals_of_one(term)
  Polynomial.of([term])
}

pub fn Polynomial.is_zero(self) -> Bool { @terms.is_empty() }

pub fn Polynomial.add(self, other: Polynomial<V, C>) -> Polynomial<V, C> {
  claim every point: Point<V> { result.at(point) == @at(point).plus(other.at(point)) }

  proof terms.totals_add(@terms, other.terms)
  Polynomial { terms: merge(Deque.of(@terms), Deque.of(other.terms), default_order()).into_list() }
}

// Adds many polynomials at once. A loop of `add` would copy the growing total each time.
pub fn Polynomial.sum(parts: [Polynomial<V, C>]) -> Polynomial<V, C> {
  claim every point: Point<V> { result.at(point) == sum_at(parts, point) } by {
    terms_of_parts(parts, point)
  }

  Polynomial.of(parts.flat_map(part => part.terms))
}

spec fn sum_at<V: Variable, C: Ring>(parts: [Polynomial<V, C>], point: Point<V>) -> Fraction {
  last = parts.last() else return whole(0)
  sum_at(parts[..parts.size - 1], point).plus(last.at(point))
}

pub fn Polynomial.neg(self) -> Polynomial<V, C> {
  claim every point: Point<V> { result.at(point) == whole(-1).times(@at(point)) } by {
    terms.negated_total(@terms, result.terms, point)
  }

  Polynomial { terms: @terms.map(term => term.neg()) }
}

pub fn Polynomial.sub(self, other: Polynomial<V, C>) -> Polynomial<V, C> {
  claim every point: Point<V> {
    result.at(point) == @at(point).plus(whole(-1).times(other.at(point)))
  }

  @add(other.neg())
}

pub fn Polynomial.mul(self, other: Polynomial<V, C>) -> Polynomial<V, C> fails DegreeOverflow {
  claim if succeeds {
    every point: Point<V> { result.at(point) == @at(point).times(other.at(point)) }
  }

  // A few long runs are quicker to merge than many short ones.
  (short, long) = if @terms.size < other.terms.size {
    (@terms[..], other.terms[..])
  } else {
    (other.terms[..], @terms[..])
  }

  order = default_order<V>()
  var product = Sum<V, C>.new()
  for at, factor in short {
    invariant terms.is_product(product.terms(), short[..at], long)
    invariant product.has_runs(order.weights())

    spec before = product.terms()
    product.add_multiple(long, factor, order)
    proof terms.product_grows(before, product.terms(), short[..at + 1], long)
  }

  prove every point: Point<V> {
    @at(point).times(other.at(point)) == other.at(point).times(@at(point))
  } by {
    fraction.products_commute(@at(point), other.at(point))
  }

  Polynomial { terms: product.into_run(order) }
}

// Any polynomial to the power 0 is 1, even zero.
pub fn Polynomial.pow(self, exponent: Exponent) -> Polynomial<V, C> fails DegreeOverflow {
  claim if succeeds and C.stands_for_numbers() {
    every point: Point<V> { result.at(point) == @at(point).to_the(exponent) }
  }

  if exponent == 0 { return Polynomial.from_int(1) }
  Base { value: self }.to_the(exponent, (a, b) => a.mul(b))
}

pub fn Polynomial.derivative(self, variable: V) -> Polynomial<V, C> {
  claim if is_modeled<V, C>() {
    every point: Point<V> { result.at(point) == total_slope(@terms, variable, point) }
  }

  var lowered = List<Term<V, C>>()
  for at, term in @terms {
    invariant if is_modeled<V, C>() {
      every point: Point<V> {
        total(lowered, point) == total_slope(@terms[..at], variable, point)
      }
    }

    prove every point: Point<V> {
      total_slope(@terms[..at + 1], variable, point)
        == total_slope(@terms[..at], variable, point).plus(term.slope(variable, point))
    }

    spec before = lowered
    if term.derivative(variable) is some(each) { lowered.push(each) }
    prove every point: Point<V> {
      if is_modeled<V, C>() {
        total(lowered, point) == total(before, point).plus(term.slope(variable, point))
      }
    }
  }

  Polynomial.of(lowered)
}

// How fast the terms' total grows with one variable.
pub spec fn total_slope<V: Variable, C: Ring>(
  terms: [Term<V, C>],
  variable: V,
  point: Point<V>,
) -> Fraction {
  last = terms.last() else return whole(0)
  total_slope(terms[..terms.size - 1], variable, point).plus(last.slope(variable, point))
}

// Replaces the listed variables all at once, so x and y can be swapped. The others stay as they
// are.
pub fn Polynomial.substitute(self, replacements: Map<V, Polynomial<V, C>>) -> Polynomial<V, C>
    fails DegreeOverflow {
  claim if succeeds and C.stands_for_numbers() {
    every point: Point<V> { result.at(point) == @at(moved_by(replacements, point)) }
  }

  // The longest replacements are outermost, so they multiply least often, and zero is innermost.
  nested = @variables_by_degree()
    .filter(variable => replacements.has(variable))
    .sorted_by(variable => -replacements[variable].terms.size)
  var substitution = Substitution {
    replacements,
    nesting: Map.of_pairs(List.filled_by(nested.size, at => (nested[at], at))),
    powers: powers_of_sums(@terms.flat_map(term => term.monomial.powers), replacements),
  }

  substitution.apply(@terms_in(TermOrder.lex(nested)), 0)
}

// Gives each replaced variable the value that its replacement has at the point.
pub spec fn moved_by<V: Variable, C: Ring>(
  replacements: Map<V, Polynomial<V, C>>,
  point: Point<V>,
) -> Point<V> {
  opaque

  claim every variable: V {
    value_at(variable, result)
      == (replacements.get(variable)?.at(point) else value_at(variable, point))
  }

  moved_for(replacements.keys(), replacements, point)
}

// Returns the value at a point. If value_of fails, as it might for an unknown variable, so does
// this.
pub fn Polynomial.evaluate<V: Variable, C: Ring, E>(self, value_of: fn(V) -> C fails E) -> C
    fails E {
  claim if succeeds and C.stands_for_numbers() {
    every point: Point<V> {
      if gives_values(value_of, point) { result.number() == @at(point) }
    }
  }

  if @degree() is some(degree) and degree > highest_plain_degree { return @by_halves(value_of) }
  var sum = C.zero()
  for i, term in @terms {
    invariant every point: Point<V> {
      if C.stands_for_numbers() and gives_values(value_of, point) {
        sum.number() == total(@terms[..i], point)
      }
    }

    sum = sum.add(value_of_term(term.coefficient, term.monomial, value_of))
  }

  sum
}

spec fn gives_values<V: Variable, C: Ring, E>(
  value_of: fn(V) -> C fails E,
  point: Point<V>,
) -> Bool {
  every variable: V {
    if value_of(variable) returns value { value.number() == value_at(variable, point) }
  }
}

pub data Division<V: Variable, C: Ring> {
  quotients: List<Polynomial<V, C>>,
  remainder: Polynomial<V, C>,
}

// Finds a quotient for each divisor, and a remainder with no term that a divisor's leading term
// divides. Where several divisors would do, the first is used. One that's zero gets the quotient
// zero.
//
// The remainder can depend on the order of the divisors, so use a Basis to compare formulas.
pub fn Polynomial.divide<V: Variable, C: Field>(
  self,
  divisors: [Polynomial<V, C>],
  order: TermOrder<V> = TermOrder.graded_reverse_lex(),
) -> Division<V, C> fails DegreeOverflow {
  // The quotients times their divisors, plus the remainder, are the dividend.
  claim if succeeds {
    result.quotients.size == divisors.size and every point: Point<V> {
      sum_of_products(result.quotients, divisors, point).plus(result.remainder.at(point))
        == @at(point)
    }
  }

  // Nothing is left to divide.
  claim if succeeds and is_modeled<V, C>() {
    every divisor in divisors { not divisor.applies_to(result.remainder, order) }
  }

  runs = divisors.map(divisor => divisor.terms_in(order))
  var quotients = List.filled(divisors.size, List<Term<V, C>>())
  var rest = Reduction.of(@terms_in(order), order)
  proof reduction.nothing_combines(quotients, runs)
  loop {
    invariant reduction.rebuilds(quotients, runs, rest.terms(), @terms)
    invariant rest.is_sorted(order.weights())
    invariant every term in rest.settled_terms() { reduction.is_irreducible(term.monomial, runs) }

    spec before = (quotients, rest.terms())
    step = rest.step(runs, order, monomial => first_dividing(runs, monomial)) else break
    spec taken = step
    quotients[step.divisor].push(step.factor)
    proof reduction.step_rebuilds(before, (quotients, rest.terms()), taken, runs, @terms)
  }

  settled = rest.into_run(order)
  division = Division {
    quotients: quotients.map(quotient => Polynomial.of(quotient)),
    remainder: Polynomial.of(settled),
  }

  prove every point: Point<V> {
    sum_of_products(division.quotients, divisors, point) == combination(quotients, runs, point)
  } by {
    same_combination(division.quotients, divisors, quotients, runs, point)
  }

  proof if is_modeled<V, C>() {
    nothing_is_left(division.remainder, settled, divisors, runs, order)
  }

  division
}

// Its leading monomial divides one of the other's terms.
pub spec fn Polynomial.applies_to(self, other: Polynomial<V, C>, order: TermOrder<V>) -> Bool {
  any lead in @terms {
    @has_lead(lead.monomial, order)
      and any term in other.terms { lead.monomial.exponents().divides(term.monomial.exponents()) }
  }
}

pub spec fn sum_of_products<V: Variable, C: Ring>(
  a: [Polynomial<V, C>],
  b: [Polynomial<V, C>],
  point: Point<V>,
) -> Fraction {
  if a.is_empty() or b.is_empty() { return whole(0) }
  (i, j) = (a.size - 1, b.size - 1)
  sum_of_products(a[..i], b[..j], point).plus(a[i].at(point).times(b[j].at(point)))
}

// Returns the highest degree of any term, or none for the zero polynomial.
pub fn Polynomial.degree(self) -> Exponent? { @terms.first()?.monomial.degree }

// Returns the variables that occur, in their own order.
pub fn Polynomial.variables(self) -> List<V> {
  var variables =
    Set.of(@terms.flat_map(term => term.monomial.powers.map(power => power.variable))).keys()
  variables.sort_with((a, b) => position(a, b) is :before)
  variables
}

// Returns the variables that occur, from the one with the highest exponent down. Horner's rule does
// best with that one outermost, where it alone makes numbers long.
fn Polynomial.variables_by_degree(self) -> List<V> {
  var highest = Map<V, Exponent>()
  for term in @terms {
    for power in term.monomial.powers {
      edit exponent = highest.get_or_insert(power.variable, 0)
      exponent = max(exponent, power.exponent)
    }
  }

  highest.keys().sorted_by(variable => -highest[variable])
}

// Returns zero for a monomial that doesn't occur.
pub fn Polynomial.coefficient(self, monomial: Monomial<V>) -> C {
  order = default_order<V>()
  at = @terms.partition_point(term => order.compare(term.monomial, monomial) > 0)
  if @terms.get(at) is some(term) and term.monomial == monomial {
    term.coefficient
  } else {
    C.zero()
  }
}

// Returns the terms from the greatest down.
pub fn Polynomial.terms_in(self, order: TermOrder<V>) -> List<Term<V, C>> {
  claim is_run(result, order.weights()) and terms.agree(result, @terms)

  collect(@terms, order)
}

// Returns the greatest term, or none for the zero polynomial.
pub fn Polynomial.leading_term(self, order: TermOrder<V>) -> Term<V, C>? {
  claim if is_modeled<V, C>() {
    if result is some(term) { @has_lead(term.monomial, order) } else { @is_zero() }
  }

  sorted = @terms_in(order)
  proof if is_modeled<V, C>() { leads_come_first(self, sorted, order) }
  sorted.first()
}

// The monomial is that of the polynomial's greatest term.
pub spec fn Polynomial.has_lead(self, lead: Monomial<V>, order: TermOrder<V>) -> Bool {
  (any term in @terms { term.monomial == lead })
    and every term in @terms { term.weight(order.weights()) <= lead.weight(order.weights()) }
}

// Writes the terms from the greatest down, as in x^2 - 3/2*x*y + 1.
pub fn Polynomial.text_in<V: Variable + Shown, C: Ring + Shown>(self, order: TermOrder<V>) -> Text {
  var text = ""
  for term in @terms_in(order) {
    written = term_text(term)
    if text.is_empty() {
      text = written
    } else if written.strip_prefix("-") is some(unsigned) {
      text.add(" - {unsigned}")
    } else {
      text.add(" + {written}")
    }
  }

  if @is_zero() { "0" } else { text }
}

Polynomial<V: Variable + Shown, C: Ring + Shown> is Shown {
  fn text(self) -> Text { @text_in(default_order()) }
}

fn term_text<V: Variable + Shown, C: Ring + Shown>(term: Term<V, C>) -> Text {
  // A coefficient such as 1 + 2i needs parentheses to be read as one factor.
  written = "{term.coefficient}"
  is_compound = written.trim_prefix("-").bytes.any(byte => byte is ' ' | '+' | '-')
  factor = if is_compound { "({written})" } else { written }
  if term.monomial.degree == 0 { return factor }
  if term.coefficient == C.one() { return "{term.monomial}" }
  if factor == "-1" { "-{term.monomial}" } else { "{factor}*{term.monomial}" }
}
