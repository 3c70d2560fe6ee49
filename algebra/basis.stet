// Gröbner bases, and arithmetic modulo a set of equations.

import ./completion { Budget, Completion }
import ./fraction { whole }
import ./monomial { DegreeOverflow, Exponent, Point }
import ./polynomial { Polynomial }
import ./reduction { Reduction, agree_given, first_dividing }
import ./ring { Field }
import ./term_order { TermOrder }
import ./variable { Variable }

// A set of equations, completed into a Gröbner basis as far as the budget allowed.
pub type Basis<V: Variable, C: Field> { completion: Completion<V, C> }
  claim @completion.is_sound()

// Completes the equations, each of which says that its polynomial is zero. That can take very long
// even for a few small ones, so it stops when the budget is spent.
pub fn Basis.new(
  equations: [Polynomial<V, C>],
  budget: Budget,
  order: TermOrder<V> = TermOrder.graded_reverse_lex(),
) -> Basis<V, C> fails DegreeOverflow {
  claim if succeeds {
    every point: Point<V> {
      if every equation in equations { equation.at(point) == whole(0) } { result.holds_at(point) }
    }
  }

  // It takes no more steps of division than the budget, and only stops short once that's spent.
  claim Reduction.step.calls.size <= budget
  claim if succeeds { result.is_complete() or Reduction.step.calls.size == budget }

  runs = equations.map(equation => equation.terms_in(order))
  Basis { completion: Completion(runs, order) }.continued(budget)
}

// Returns the basis after more work, which starts where the last budget ran out.
pub fn Basis.continued(take self, budget: Budget) -> Basis<V, C> fails DegreeOverflow {
  claim if succeeds {
    every point: Point<V> {
      if (old self).holds_at(point) { result.holds_at(point) }
    }
  }

  claim Reduction.step.calls.size <= budget
  claim if succeeds { result.is_complete() or Reduction.step.calls.size == budget }

  var completion = take @completion
  completion.advance(budget)
  Basis { completion }
}

// Returns false if the budget cut the basis short.
pub fn Basis.is_complete(self) -> Bool { @completion.is_done() }

// Returns the divisors that have been found. Once complete, they're the reduced Gröbner basis with
// the least leading term first, which is the same for all equivalent equations in one order.
pub fn Basis.divisors(self) -> List<Polynomial<V, C>> {
  @completion.divisors.map(divisor => Polynomial.of(divisor))
}

pub type Verdict =
  // The formulas differ by a combination of the equations.
  | same
  // They don't.
  | different
  // The basis was cut short, and what it has isn't enough to tell.
  | unknown

// Says whether two formulas agree, given the equations.
pub fn Basis.compare(self, a: Polynomial<V, C>, b: Polynomial<V, C>) -> Verdict
    fails DegreeOverflow {
  // A basis that's cut short never declares two formulas different, and a complete one always
  // decides.
  claim if succeeds {
    if @is_complete() { result is not :unknown } else { result is not :different }
  }

  // Formulas that are called the same have the same value wherever the equations hold.
  claim if succeeds and result is :same {
    every point: Point<V> {
      if @holds_at(point) { a.at(point) == b.at(point) }
    }
  }

  prove every point: Point<V> {
    if a.at(point).plus(whole(-1).times(b.at(point))) == whole(0) { a.at(point) == b.at(point) }
  } by {
    fraction.no_difference(a.at(point), b.at(point))
  }

  if @reduce_partly(a.sub(b)).is_zero() { return :same }
  if @is_complete() { :different } else { :unknown }
}

// The budget ran out before the basis was complete, so it has no standard remainders to give.
pub data CutShort {}

CutShort is Shown {
  fn text(self) -> Text { "the budget ran out before the basis was complete" }
}

// Returns a formula's standard remainder, so two formulas agree exactly when their results are
// `==`. That's only so for a complete basis, and any other fails.
pub fn Basis.reduce(self, formula: Polynomial<V, C>) -> Polynomial<V, C>
    fails CutShort | DegreeOverflow {
  claim (fails CutShort) == not @is_complete()
  claim if succeeds { @keeps_value(formula, result) }

  if not @is_complete() { fail CutShort {} }
  @reduce_partly(formula)
}

// Simplifies a formula with the divisors that have been found so far. The result agrees with the
// formula, but two results that aren't `==` may still agree with each other, so ask `compare`.
pub fn Basis.reduce_partly(self, formula: Polynomial<V, C>) -> Polynomial<V, C>
    fails DegreeOverflow {
  claim if succeeds { @keeps_value(formula, result) }

  order = @completion.order
  divisors = @completion.divisors
  var reduction = Reduction.of(formula.terms_in(order), order)
  while reduction.step(divisors, order, monomial => first_dividing(divisors, monomial))
      is not none {
    invariant reduction.is_sorted(order.weights())
    invariant agree_given(divisors, reduction.terms(), formula.terms)
  }

  Polynomial.of(reduction.into_run(order))
}

// Arithmetic modulo the equations. Each of these returns a standard remainder, as `reduce` does.

pub fn Basis.add(self, a: Polynomial<V, C>, b: Polynomial<V, C>) -> Polynomial<V, C>
    fails CutShort | DegreeOverflow {
  claim if succeeds {
    every point: Point<V> {
      if @holds_at(point) { result.at(point) == a.at(point).plus(b.at(point)) }
    }
  }

  @reduce(a.add(b))
}

pub fn Basis.sub(self, a: Polynomial<V, C>, b: Polynomial<V, C>) -> Polynomial<V, C>
    fails CutShort | DegreeOverflow {
  claim if succeeds {
    every point: Point<V> {
      if @holds_at(point) {
        result.at(point) == a.at(point).plus(whole(-1).times(b.at(point)))
      }
    }
  }

  @reduce(a.sub(b))
}

pub fn Basis.mul(self, a: Polynomial<V, C>, b: Polynomial<V, C>) -> Polynomial<V, C>
    fails CutShort | DegreeOverflow {
  claim if succeeds {
    every point: Point<V> {
      if @holds_at(point) { result.at(point) == a.at(point).times(b.at(point)) }
    }
  }

  @reduce(@reduce(a).mul(@reduce(b)))
}

// This reduces after each product, so it can reach powers that are far too large to expand.
pub fn Basis.pow(self, base: Polynomial<V, C>, exponent: Exponent) -> Polynomial<V, C>
    fails CutShort | DegreeOverflow {
  decreases exponent
  claim if succeeds and C.stands_for_numbers() {
    every point: Point<V> {
      if @holds_at(point) { result.at(point) == base.at(point).to_the(exponent) }
    }
  }

  if exponent == 0 { return @reduce(Polynomial.from_int(1)) }
  simplified = @reduce(base)
  if exponent == 1 { return simplified }
  even_part = @pow(simplified.mul(simplified), exponent / 2)
  prove every point: Point<V> { fraction.is_power_by_squaring(base.at(point), exponent) } by {
    fraction.power_by_squaring(base.at(point), exponent)
  }

  if exponent % 2 == 0 { even_part } else { @reduce(even_part.mul(simplified)) }
}

// All that the basis knows is true at this point. `new` claims that of every solution of the
// equations.
pub spec fn Basis.holds_at(self, point: Point<V>) -> Bool { @completion.holds_at(point) }

pub spec fn Basis.keeps_value(
  self,
  formula: Polynomial<V, C>,
  simplified: Polynomial<V, C>,
) -> Bool {
  every point: Point<V> {
    if @holds_at(point) { simplified.at(point) == formula.at(point) }
  }
}
