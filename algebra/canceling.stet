// Completes a model that lists formulas which aren't zero. That takes a variable for the inverse of
// each (see inverses.stet), but the answers only have the caller's own.
//
// In lex order the divisors that have an inverse can be enormous, though none of them is wanted. So
// if fractions swell there, this takes a detour. It cancels in the default order, where they stay
// small, and then completes what's left in lex order, with no inverses. It doesn't start that way,
// since some models are already nearly complete in lex order, and far from it in the default.

import ./completion { Budget, Completion, steps_taken }
import ./fraction { whole }
import ./monomial { DegreeOverflow, Monomial, Point }
import ./inverses { Extended, extended, extended_point, extends, is_solution, restricted }
import ./polynomial { Polynomial }
import ./reduction { Reduction, all_vanish, are_runs }
import ./remainder { remainder_of }
import ./ring { Field }
import ./term_order { TermOrder }
import ./terms { Run, collect }
import ./variable { Variable }

internal type Canceling<V: Variable, C: Field> {
  // This is always in the caller's order, and answers for the basis. It waits during a detour.
  found: Completion<Extended<V>, C>,
  detour: Detour<Extended<V>, C>? = none,
}

type Detour<V: Variable, C: Field> { graded: Completion<V, C>, bystanders: List<Run<V, C>> }
  claim @graded.swelling is :allowed

internal fn Canceling.new(
  equations: [Polynomial<V, C>],
  nonzero: [Polynomial<V, C>],
  order: TermOrder<V>,
) -> Canceling<V, C> fails DegreeOverflow {
  claim if succeeds and C.stands_for_numbers() {
    every point: Point<V> {
      if is_solution(equations, nonzero, point) { result.holds_at(extended_point(point, nonzero)) }
    }
  }

  var found = inverses.start_completion(equations, nonzero, order)
  if found.order.is_lex() { found.watch_for_swelling() }
  Canceling { found }
}

internal fn Canceling.is_done(self) -> Bool { @found.swelling is not :seen and @found.is_done() }

// Works until it's done or the budget is spent. After a failure it has to be dropped.
internal fn Canceling.advance(edit self, budget: Budget) fails DegreeOverflow {
  claim if succeeds {
    every point: Point<Extended<V>> {
      if (old self).holds_at(point) { @holds_at(point) }
    }
  }

  claim steps_taken() <= budget
  claim Reduction.step.calls.size <= budget
  claim if succeeds { @is_done() or steps_taken() == budget }
  claim if succeeds { @backlog() <= (old self).backlog() + budget }

  var steps_left = @found.advance(budget)
  if @found.swelling is not :seen { return }

  var detour = @detour.take() else Detour(@found)
  steps_left = detour.graded.advance(steps_left)
  if detour.graded.is_done() {
    @found = detour.way_back(copy @found.order)
    _ = @found.advance(steps_left)
  } else {
    @detour = detour
  }
}

// Returns the divisors that have no inverse.
internal fn Canceling.divisors(self) -> List<Polynomial<V, C>> {
  claim every point: Point<V> {
    every wider: Point<Extended<V>> {
      if extends(wider, point) and @holds_at(wider) {
        every divisor in result { divisor.at(point) == whole(0) }
      }
    }
  }

  @found.divisors.filter_map(divisor => restricted(divisor))
}

// Returns those divisors' leading monomials. A divisor has an inverse exactly if its lead does.
internal fn Canceling.leads(self) -> List<Monomial<V>> {
  @found.divisors.filter_map(divisor => restricted(divisor[..1])?.terms[0].monomial)
}

internal fn Canceling.remainder_of(self, formula: Polynomial<V, C>) -> Polynomial<V, C>
    fails DegreeOverflow {
  claim if succeeds {
    every point: Point<V> {
      every wider: Point<Extended<V>> {
        if extends(wider, point) and @holds_at(wider) { result.at(point) == formula.at(point) }
      }
    }
  }

  restricted(remainder_of(extended(formula), @found).terms)
    else panic("dividing brings in no inverse")
}

fn Detour.new(found: Completion<V, C>) -> Detour<V, C> {
  claim result.graded.backlog() == 0
  claim every point: Point<V> {
    if found.holds_at(point) { result.holds_at(point) }
  }

  (bystanders, others) = split_off_bystanders(found.divisors[..found.from_equations])
  Detour { graded: started_in(found.order.graded(), others), bystanders }
}

// Starts again from all that has no inverse. Swelling isn't watched for, so there's only one
// detour.
fn Detour.way_back(self, order: TermOrder<V>) -> Completion<V, C> {
  claim result.backlog() == 0 and result.swelling is :allowed
  claim every point: Point<V> {
    if @holds_at(point) { result.holds_at(point) }
  }

  divisors = @graded.divisors + @bystanders
  started_in(order, divisors.filter(divisor => not order.eliminates(divisor[0].monomial)))
}

fn started_in<V: Variable, C: Field>(order: TermOrder<V>, runs: [Run<V, C>]) -> Completion<V, C> {
  claim result.backlog() == 0 and result.swelling is :allowed
  claim every point: Point<V> {
    if all_vanish(runs, point) { result.holds_at(point) }
  }

  Completion(runs.map(run => collect(run, order)), order)
}

// Returns the bystanders, and then the other divisors. A bystander's lead has only variables that
// the others lack, as a definition's does, so it needs no pairs and changes nothing that cancels.
// In another order it would have another lead, and might need many.
fn split_off_bystanders<V: Variable, C: Field>(
  divisors: [Run<V, C>],
) -> (List<Run<V, C>>, List<Run<V, C>>) {
  claim every point: Point<V> {
    if all_vanish(divisors, point) { all_vanish(result.0, point) and all_vanish(result.1, point) }
  }

  variables = divisors.map(divisor => Polynomial.of(divisor).variables())
  var uses = Map<V, Int>(), bystanders = List<Run<V, C>>(), others = List<Run<V, C>>()
  for variable in variables.flat_map(each => each) { uses.increment(variable) }

  // A definition may use an earlier one, which is then free once the later has gone.
  for at, divisor in reverse divisors {
    if divisor[0].monomial.powers.all(power => uses[power.variable] == 1) {
      for variable in variables[at] { uses[variable] -= 1 }
      bystanders.push(divisor)
    } else {
      others.push(divisor)
    }
  }

  (bystanders, others.reversed())
}

// All that it knows is true at this point.
internal spec fn Canceling.holds_at(self, point: Point<Extended<V>>) -> Bool {
  @found.holds_at(point) and if @detour is some(detour) { detour.holds_at(point) } else { true }
}

spec fn Canceling.backlog(self) -> Int {
  @found.backlog() + if @detour is some(detour) { detour.graded.backlog() } else { 0 }
}

spec fn Detour.holds_at(self, point: Point<V>) -> Bool {
  @graded.holds_at(point) and all_vanish(@bystanders, point)
}
