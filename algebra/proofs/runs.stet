// What it means for terms to be in their normal form.

part of terms

// The claims about orders and normal forms are for these types, such as Text and Rational.
pub spec fn is_modeled<V: Variable, C: Ring>() -> Bool {
  has_places<V>() and C.stands_for_numbers()
}

internal spec fn Term.is_zero(self) -> Bool { @coefficient.number() == whole(0) }

internal spec fn Term.weight(self, weights: Vector) -> Int { @monomial.weight(weights) }

// The terms are in strictly descending order, and none is zero.
internal spec fn is_run<V: Variable, C: Ring>(terms: [Term<V, C>], weights: Vector) -> Bool {
  not is_modeled<V, C>() or every j in 0..terms.size {
    not terms[j].is_zero()
      and every i in 0..j { terms[i].weight(weights) > terms[j].weight(weights) }
  }
}

// The weight of a run's leading term, or -1 if it has none.
internal spec fn top_of<V: Variable, C: Ring>(run: [Term<V, C>], weights: Vector) -> Int {
  if is_modeled<V, C>() and run.size > 0 { run[0].weight(weights) } else { -1 }
}

internal spec fn Sum.has_runs(self, weights: Vector) -> Bool {
  every run in @runs { is_run(run.items(), weights) }
}

internal spec fn Sum.is_empty(self) -> Bool {
  every run in @runs { run.is_empty() }
}

// No term of the sum weighs more than this.
internal spec fn Sum.top(self, weights: Vector) -> Int {
  claim result >= -1
  claim if @is_empty() or not is_modeled<V, C>() { result == -1 }

  top_of_all(@runs, weights)
}

spec fn top_of_all<V: Variable, C: Ring>(runs: [Deque<Term<V, C>>], weights: Vector) -> Int {
  opaque

  claim result >= -1
  claim every run in runs { top_of(run.items(), weights) <= result }
  claim result == -1 or any run in runs { top_of(run.items(), weights) == result }

  last = runs.last() else return -1
  max(top_of_all(runs[..runs.size - 1], weights), top_of(last.items(), weights))
}

spec fn is_leader<V: Variable, C: Ring>(
  leader: Size?,
  runs: [Deque<Term<V, C>>],
  weights: Vector,
) -> Bool {
  match leader {
    some(at) => at < runs.size and runs[at].size > 0 and every run in runs {
      top_of(run.items(), weights) <= top_of(runs[at].items(), weights)
    }
    none => every run in runs { run.is_empty() }
  }
}

// What has been merged is a run that's greater than all that's left.
spec fn is_merging<V: Variable, C: Ring>(
  done: [Term<V, C>],
  left: [Term<V, C>],
  right: [Term<V, C>],
  weights: Vector,
  limit: Int,
) -> Bool {
  next = max(top_of(left, weights), top_of(right, weights))
  is_run(done, weights)
    and is_run(left, weights)
    and is_run(right, weights)
    and top_of(done, weights) <= limit
    and next <= limit
    and every term in done { term.weight(weights) > next }
}
