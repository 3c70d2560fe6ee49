// Gröbner bases, and arithmetic modulo a set of equations.

part proofs/basis

import ./canceling { Canceling }
import ./completion { Budget, Completion, steps_taken }
import ./criterion
import ./forms
import ./fraction { whole }
import ./groups { group_equal, is_in_order, is_partition }
import ./inverses { extended_point, is_solution }
import ./monomial { DegreeOverflow, Exponent, Monomial, Point }
import ./polynomial { Polynomial, sum_of_products }
import ./probes { Probe, are_congruent }
import ./raising { Base, simplified_step_weight }
import ./reduced
import ./reduction { Reduction, is_irreducible }
import ./remainder { have_congruent_terms, is_simplified_by, remainder_of }
import ./ring { Field }
import ./term_forms { are_same_terms, form_of, forms_of }
import ./term_order { TermOrder }
import ./terms { Term, agree, is_modeled, is_run }
import ./variable { Variable }

// A set of equations, and perhaps of formulas that aren't zero, completed into a Gröbner basis as
// far as the budget allowed.
pub type Basis<V: Variable, C: Field> {
  work: Work<V, C>,
  // What it was made from, which only claims can read.
  pub readonly equations: ProofOnly<List<Polynomial<V, C>>>,
  pub readonly nonzero: ProofOnly<List<Polynomial<V, C>>>,
}
  claim match @work {
    :plain(plain) => @nonzero.is_empty()
      and plain.swelling is :allowed
      and plain.is_sound()
      and are_sorted_copies(plain.equations, @equations)
    :canceling(_) => not @nonzero.is_empty()
  }

// The work is plain unless some formulas are listed as not zero.
type Work<V: Variable, C: Field> = plain(Completion<V, C>) | canceling(Canceling<V, C>)

// Completes the equations, each of which says that its polynomial is zero. That can take very long
// even for a few small ones, so it stops when the budget is spent.
//
// `nonzero` lists formulas that are known not to be zero, and so can be canceled: with m listed,
// m*u - m*v makes u the same as v.
pub fn Basis.new(
  equations: [Polynomial<V, C>],
  budget: Budget,
  order: TermOrder<V> = TermOrder.graded_reverse_lex(),
  // With an empty slice as the default, `stet prove` finds a circle among the types' claims.
  nonzero: List<Polynomial<V, C>> = [],
) -> Basis<V, C> fails DegreeOverflow {
  claim if succeeds and (nonzero.is_empty() or C.stands_for_numbers()) {
    every point: Point<V> {
      if is_solution(equations, nonzero, point) { result.holds_at(point) }
    }
  }

  // It takes no more steps than the budget, and only stops short once that's spent.
  claim steps_taken() <= budget
  claim Reduction.step.calls.size <= budget
  claim if succeeds { result.is_complete() or steps_taken() == budget }

  claim if succeeds {
    identical(result.equations, equations) and identical(result.nonzero, nonzero)
  }

  claim if succeeds and nonzero.is_empty() { identical(result.order(), order) }

  work: Work<V, C> = if nonzero.is_empty() {
    :plain(Completion(equations.map(equation => equation.terms_in(order)), order))
  } else {
    :canceling(Canceling(equations, nonzero, order))
  }

  Basis { work, equations: proof_only(equations), nonzero: proof_only(nonzero) }.continued(budget)
}

// Returns the basis after more work, which starts where the last budget ran out.
pub fn Basis.continued(take self, budget: Budget) -> Basis<V, C> fails DegreeOverflow {
  claim if succeeds {
    every point: Point<V> {
      if (old self).holds_at(point) { result.holds_at(point) }
    }
  }

  claim steps_taken() <= budget
  claim Reduction.step.calls.size <= budget
  claim if succeeds { result.is_complete() or steps_taken() == budget }

  claim if succeeds {
    identical(result.equations, old @equations) and identical(result.nonzero, old @nonzero)
  }

  claim if succeeds and result.nonzero.is_empty() { identical(result.order(), (old self).order()) }

  Basis { work: earlier, equations, nonzero } = take self
  var work = take earlier
  match edit work {
    :plain(plain) => { _ = plain.advance(budget) }
    :canceling(canceling) => canceling.advance(budget)
  }

  Basis { work, equations, nonzero }
}

// Returns false if the budget cut the basis short.
pub fn Basis.is_complete(self) -> Bool {
  match @work {
    :plain(plain) => plain.is_done()
    :canceling(canceling) => canceling.is_done()
  }
}

// Returns the divisors that have been found. Once complete, they're the reduced Gröbner basis of
// all formulas that are the same as zero, with the least leading term first. That's the same for
// all equivalent models in one order.
pub fn Basis.divisors(self) -> List<Polynomial<V, C>> {
  claim if @has_modeled_order() and @is_complete() {
    is_groebner_basis(result, @equations, @order())
  }

  claim if @nonzero.is_empty() { @has_divisors(result) }
  claim every point: Point<V> {
    if @holds_at(point) {
      every divisor in result { divisor.at(point) == whole(0) }
    }
  }

  match @work {
    :plain(plain) => {
      divisors = plain.divisors.map(divisor => Polynomial.of(divisor))
      proof if is_modeled<V, C>() and @is_complete() { divisors_are_a_basis(self, divisors) }
      divisors
    }
    :canceling(canceling) => canceling.divisors()
  }
}

pub type Verdict =
  // The formulas' difference, times some product of those that aren't zero, is a combination of the
  // equations. The product may have no factors.
  | same
  // It isn't.
  | different
  // The basis was cut short, and what it has isn't enough to tell.
  | unknown

// Says whether two formulas agree, given the equations.
pub fn Basis.compare(self, a: Polynomial<V, C>, b: Polynomial<V, C>) -> Verdict
    fails DegreeOverflow {
  // A basis that's cut short never declares two formulas different, and a complete one always
  // decides.
  claim if succeeds {
    if @is_complete() { result is not :unknown } else { result is not :different }
  }

  // Formulas that are called the same have the same value wherever the equations hold.
  claim if succeeds and result is :same {
    every point: Point<V> {
      if @holds_at(point) { a.at(point) == b.at(point) }
    }
  }

  // That says nothing if no fractions solve the equations, as with x^2 = 2. This holds even then.
  claim if succeeds and result is :same { @are_congruent(a, b) }

  // Formulas that differ by a combination of the equations are never called different.
  claim if succeeds and @has_modeled_order() and differ_by_combination(a, b, @equations) {
    result is not :different
  }

  prove every point: Point<V> {
    if a.at(point).plus(whole(-1).times(b.at(point))) == whole(0) { a.at(point) == b.at(point) }
  } by {
    fraction.no_difference(a.at(point), b.at(point))
  }

  difference = a.sub(b)
  rest = @reduce_partly(difference)
  proof if @has_modeled_order() { difference_is_congruent(self, a, b, difference) }
  proof if @has_modeled_order() and @is_complete() and differ_by_combination(a, b, @equations) {
    combination_is_congruent(self, a, b)
    simplified_terms_are_unique(self, rest.terms, [])
  }

  if rest.is_zero() { return :same }
  if @is_complete() { :different } else { :unknown }
}

pub type Consistency =
  // 1 is the same as 0, and so are any two formulas.
  | contradictory
  // It isn't, so there's a solution, though it may lie beyond the coefficient type.
  | consistent
  // The basis was cut short, and hasn't found a contradiction.
  | unknown

// Says whether the model can hold at all.
pub fn Basis.consistency(self) -> Consistency {
  claim if @is_complete() { result is not :unknown } else { result is not :consistent }
  claim if result is :contradictory and C.stands_for_numbers() {
    every point: Point<V> { not @holds_at(point) }
  }

  // If 1 is a combination of the equations, they're never called consistent.
  claim if @has_modeled_order() and result is :consistent {
    every factors: List<Polynomial<V, C>> {
      factors.size != @equations.size
        or any point: Point<V> { sum_of_products(factors, @equations, point) != whole(1) }
    }
  }

  verdict = @compare(Polynomial.from_int(1), Polynomial.zero()) catch _ {
    panic("only a constant divides a constant, so no degree grows")
  }

  match verdict {
    :same => :contradictory
    :different => :consistent
    :unknown => :unknown
  }
}

// The budget ran out before the basis was complete, so it has no standard remainders to give.
pub data CutShort {}

CutShort is Shown {
  fn text(self) -> Text { "the budget ran out before the basis was complete" }
}

// Returns a formula's standard remainder, so two formulas agree exactly when their results are
// `==`. That's only so for a complete basis, and any other fails.
pub fn Basis.reduce(self, formula: Polynomial<V, C>) -> Polynomial<V, C>
    fails CutShort | DegreeOverflow {
  claim (fails CutShort) == not @is_complete()
  claim if succeeds { @keeps_value(formula, result) }
  claim if succeeds { @is_simplified(result) and @are_congruent(formula, result) }

  if not @is_complete() { fail CutShort {} }
  @reduce_partly(formula)
}

// Simplifies a formula with the divisors that have been found so far. The result agrees with the
// formula, but two results that aren't `==` may still agree with each other, so ask `compare`.
pub fn Basis.reduce_partly(self, formula: Polynomial<V, C>) -> Polynomial<V, C>
    fails DegreeOverflow {
  claim if succeeds { @keeps_value(formula, result) }
  claim if succeeds { @is_simplified(result) and @are_congruent(formula, result) }

  match @work {
    :plain(plain) => remainder_of(formula, plain)
    :canceling(canceling) => canceling.remainder_of(formula)
  }
}

// Sorts formulas into groups that are the same, and returns each group's positions in rising order.
// The groups are in the order of their first positions.
//
// Formulas in separate groups are different, which a basis that's cut short can't tell. So it fails
// unless it finds that they're all the same.
pub fn Basis.groups(self, formulas: [Polynomial<V, C>]) -> List<List<Size>>
    fails CutShort | DegreeOverflow {
  claim if succeeds { is_partition(result, formulas.size) and is_in_order(result) }

  // One formula can be computed in place of the rest of its group.
  claim if succeeds {
    every group in result {
      every a in group {
        every b in group {
          @keeps_value(formulas[a], formulas[b]) and @are_congruent(formulas[a], formulas[b])
        }
      }
    }
  }

  // Formulas share a group exactly if they simplify alike.
  claim if succeeds {
    every g, group in result {
      every h, other in result {
        every a in group {
          every b in other {
            (@reduce_partly(formulas[a]) == @reduce_partly(formulas[b])) == (g == h)
          }
        }
      }
    }
  }

  // A basis that's cut short never declares two formulas different, and a complete one always
  // decides.
  claim if @is_complete() { never (fails CutShort) } else { fails or result.size <= 1 }

  found = group_equal(formulas.map(formula => @reduce_partly(formula)))
  if found.size > 1 and not @is_complete() { fail CutShort {} }
  found
}

// Arithmetic modulo the equations. Each of these returns a standard remainder, as `reduce` does.

pub fn Basis.add(self, a: Polynomial<V, C>, b: Polynomial<V, C>) -> Polynomial<V, C>
    fails CutShort | DegreeOverflow {
  claim if succeeds { @is_complete() and @is_simplified(result) }
  claim if succeeds {
    every point: Point<V> {
      if @holds_at(point) { result.at(point) == a.at(point).plus(b.at(point)) }
    }
  }

  @reduce(a.add(b))
}

pub fn Basis.sub(self, a: Polynomial<V, C>, b: Polynomial<V, C>) -> Polynomial<V, C>
    fails CutShort | DegreeOverflow {
  claim if succeeds { @is_complete() and @is_simplified(result) }
  claim if succeeds {
    every point: Point<V> {
      if @holds_at(point) {
        result.at(point) == a.at(point).plus(whole(-1).times(b.at(point)))
      }
    }
  }

  @reduce(a.sub(b))
}

pub fn Basis.mul(self, a: Polynomial<V, C>, b: Polynomial<V, C>) -> Polynomial<V, C>
    fails CutShort | DegreeOverflow {
  claim if succeeds { @is_complete() and @is_simplified(result) }
  claim if succeeds {
    every point: Point<V> {
      if @holds_at(point) { result.at(point) == a.at(point).times(b.at(point)) }
    }
  }

  @reduce(@reduce(a).mul(@reduce(b)))
}

// This reduces after each product, so it can reach powers that are far too large to expand.
pub fn Basis.pow(self, base: Polynomial<V, C>, exponent: Exponent) -> Polynomial<V, C>
    fails CutShort | DegreeOverflow {
  claim if succeeds { @is_complete() and @is_simplified(result) }
  claim if succeeds and C.stands_for_numbers() {
    every point: Point<V> {
      if @holds_at(point) { result.at(point) == base.at(point).to_the(exponent) }
    }
  }

  if exponent == 0 { return @reduce(Polynomial.from_int(1)) }
  (simplified, leads) = (@reduce(base), @leads())
  raised = Base { value: simplified, step_weight: simplified_step_weight }.to_the(
    exponent,
    (a, b) => @reduce_if_needed(a.mul(b), leads),
  )

  // This changes nothing, but proves that it's a standard remainder.
  @reduce(raised)
}

// Reducing takes as long as a step of a power does, even if no divisor applies. So this first looks
// for a term that one of the basis's leads divides.
fn Basis.reduce_if_needed(
  self,
  take formula: Polynomial<V, C>,
  leads: [Monomial<V>],
) -> Polynomial<V, C> fails CutShort | DegreeOverflow {
  claim if succeeds { @keeps_value(old formula, result) }

  is_reducible = formula.terms.any(term => leads.any(lead => lead.divides(term.monomial)))
  if is_reducible { @reduce(formula) } else { formula }
}

fn Basis.leads(self) -> List<Monomial<V>> {
  match @work {
    :plain(plain) => plain.divisors.map(divisor => divisor[0].monomial)
    :canceling(canceling) => canceling.leads()
  }
}

// All that the basis knows is true at this point. `new` claims that wherever the equations hold and
// no listed formula is zero.
pub spec fn Basis.holds_at(self, point: Point<V>) -> Bool {
  match @work {
    :plain(plain) => plain.holds_at(point)
    :canceling(canceling) => canceling.holds_at(extended_point(point, @nonzero))
  }
}

pub spec fn Basis.keeps_value(
  self,
  formula: Polynomial<V, C>,
  simplified: Polynomial<V, C>,
) -> Bool {
  every point: Point<V> {
    if @holds_at(point) { simplified.at(point) == formula.at(point) }
  }
}

// The claims about leading terms and combinations are for these bases. The order that eliminates
// inverses has no weights for them to speak of.
pub spec fn Basis.has_modeled_order(self) -> Bool { is_modeled<V, C>() and @nonzero.is_empty() }

pub spec fn Basis.order(self) -> TermOrder<V> {
  require @nonzero.is_empty()

  @plain().order
}

// `a` is `b` plus each equation times some polynomial.
pub spec fn differ_by_combination<V: Variable, C: Field>(
  a: Polynomial<V, C>,
  b: Polynomial<V, C>,
  equations: [Polynomial<V, C>],
) -> Bool {
  any factors: List<Polynomial<V, C>> {
    factors.size == equations.size and every point: Point<V> {
      sum_of_products(factors, equations, point).plus(b.at(point)) == a.at(point)
    }
  }
}

// Each combination of the equations has a leading monomial that some divisor's divides.
pub spec fn is_groebner_basis<V: Variable, C: Field>(
  divisors: [Polynomial<V, C>],
  equations: [Polynomial<V, C>],
  order: TermOrder<V>,
) -> Bool {
  every combination: Polynomial<V, C> {
    every zero: Polynomial<V, C> {
      every lead: Monomial<V> {
        if zero.terms.is_empty()
            and differ_by_combination(combination, zero, equations)
            and combination.has_lead(lead, order) {
          any divisor in divisors {
            any term in divisor.terms {
              divisor.has_lead(term.monomial, order)
                and term.monomial.exponents().divides(lead.exponents())
            }
          }
        }
      }
    }
  }
}

// No divisor applies to any of the formula's terms.
pub spec fn Basis.is_simplified(self, formula: Polynomial<V, C>) -> Bool {
  not @has_modeled_order() or is_simplified_by(@plain(), formula)
}

// What `reduce` claims of its answers is enough to make them standard.
pub proof fn remainders_are_standard<V: Variable, C: Field>(
  basis: Basis<V, C>,
  formulas: (Polynomial<V, C>, Polynomial<V, C>),
  remainders: (Polynomial<V, C>, Polynomial<V, C>),
) {
  require basis.has_modeled_order(), basis.is_complete()
  require differ_by_combination(formulas.0, formulas.1, basis.equations)
    or basis.are_congruent(formulas.0, formulas.1)
  require basis.are_congruent(formulas.0, remainders.0), basis.is_simplified(remainders.0)
  require basis.are_congruent(formulas.1, remainders.1), basis.is_simplified(remainders.1)
  claim are_same_terms(remainders.0.terms, remainders.1.terms)

  if not basis.are_congruent(formulas.0, formulas.1) {
    combination_is_congruent(basis, formulas.0, formulas.1)
  }

  simplified_terms_are_unique(basis, remainders.0.terms, remainders.1.terms)
}

// Whether formulas are congruent doesn't depend on how far completion has got.
pub proof fn congruence_is_shared<V: Variable, C: Field>(
  bases: (Basis<V, C>, Basis<V, C>),
  a: Polynomial<V, C>,
  b: Polynomial<V, C>,
) {
  require bases.0.has_modeled_order(), bases.1.has_modeled_order()
  require identical(bases.0.equations, bases.1.equations),
    identical(bases.0.order(), bases.1.order())
  claim bases.0.are_congruent(a, b) == bases.1.are_congruent(a, b)

  equations_match(bases.0, bases.1)
}

// Complete bases for the same equations and order have the same divisors.
pub proof fn complete_bases_are_unique<V: Variable, C: Field>(
  bases: (Basis<V, C>, Basis<V, C>),
  divisors: ([Polynomial<V, C>], [Polynomial<V, C>]),
) {
  require bases.0.has_modeled_order(), bases.1.has_modeled_order()
  require bases.0.is_complete(), bases.1.is_complete()
  require identical(bases.0.equations, bases.1.equations),
    identical(bases.0.order(), bases.1.order())
  require bases.0.has_divisors(divisors.0), bases.1.has_divisors(divisors.1)
  claim are_same_lists(divisors.0, divisors.1)

  completions_match(bases.0, bases.1)
  prove every at in 0..divisors.0.size {
    are_same_terms(divisors.0[at].terms, divisors.1[at].terms)
  } by {
    copies_match(bases.0.plain().divisors, bases.1.plain().divisors, divisors.0, divisors.1, at)
  }
}

pub spec fn are_same_lists<V: Variable, C: Field>(
  a: [Polynomial<V, C>],
  b: [Polynomial<V, C>],
) -> Bool {
  a.size == b.size and every at in 0..a.size { are_same_terms(a[at].terms, b[at].terms) }
}
