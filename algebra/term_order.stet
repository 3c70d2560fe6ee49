// The ways to decide which term of a polynomial leads.

part proofs/term_order

import ./monomial { Monomial, Power, exponents_of, next_column }
import ./variable { Variable, has_places, place_of }
import ./vectors { Place, Vector }

type Kind = lex | graded_lex | graded_reverse_lex

// An order on monomials. Division replaces greater terms with lesser ones, so the order decides
// what a simplified formula looks like.
//
// Each constructor may be given variables to rank first, from the greatest down. The rest follow in
// their own order. If a variable is listed twice, its first place counts.
pub type TermOrder<V: Variable> {
  kind: Kind,
  ranks: Map<V, Size>,
  // The variables that come before this one are eliminated: a monomial with a higher degree in them
  // is the greater, and the kind only breaks a tie. Callers' orders have none.
  eliminates_before: V? = none,
}
  claim if has_places<V>() { @eliminates_before is none }

// Compares the exponents of the greatest variable, then those of the next, and so on. So x > y^5,
// and a remainder is free of the greater variables wherever it can be.
pub fn TermOrder.lex(first: [V] = []) -> TermOrder<V> {
  TermOrder { kind: :lex, ranks: ranks_of(first) }
}

// The higher degree is greater, and `lex` breaks a tie. So y^5 > x, and x*z > y^2.
pub fn TermOrder.graded_lex(first: [V] = []) -> TermOrder<V> {
  TermOrder { kind: :graded_lex, ranks: ranks_of(first) }
}

// The higher degree is greater, and a tie goes to the monomial with less of the least variable. So
// y^2 > x*z. This order usually completes a basis soonest, and is the default.
pub fn TermOrder.graded_reverse_lex(first: [V] = []) -> TermOrder<V> {
  claim if first.is_empty() { result.weights() == default_weights<V>() }

  TermOrder { kind: :graded_reverse_lex, ranks: ranks_of(first) }
}

internal fn TermOrder.is_lex(self) -> Bool { @kind is :lex }

// Returns this order for variables with new names, and eliminates those before the boundary.
internal fn TermOrder.eliminating<V: Variable, W: Variable>(
  self,
  take boundary: W,
  name_of: fn(V) -> W,
) -> TermOrder<W> {
  proved require not has_places<W>()

  ranks = ranks_of(@ranks.keys().map(variable => name_of(variable)))
  TermOrder { kind: @kind, ranks, eliminates_before: boundary }
}

// Returns the default kind of order, which ranks and eliminates the same variables.
internal fn TermOrder.graded(self) -> TermOrder<V> {
  TermOrder { ..self, kind: :graded_reverse_lex }
}

// Whether the monomial has a variable that's eliminated.
internal fn TermOrder.eliminates(self, monomial: Monomial<V>) -> Bool {
  not @eliminated_in(monomial).is_empty()
}

// Whether the monomial has two different variables that are eliminated.
internal fn TermOrder.mixes_eliminated(self, monomial: Monomial<V>) -> Bool {
  claim if has_places<V>() { not result }

  @eliminated_in(monomial).size > 1
}

fn TermOrder.eliminated_degree(self, monomial: Monomial<V>) -> i128 {
  @eliminated_in(monomial).sum(power => i128(power.exponent))
}

// Returns the powers of eliminated variables, which are a monomial's first.
fn TermOrder.eliminated_in(self, monomial: Monomial<V>) -> [Power<V>] {
  boundary = @eliminates_before else return monomial.powers[..0]
  end = monomial.powers.find_where(power => not power.variable.comes_before(boundary))
  monomial.powers[..end else monomial.powers.size]
}

fn ranks_of<V: Variable>(variables: [V]) -> Map<V, Size> {
  claim if variables.is_empty() { result.entry_list().is_empty() }

  var ranks = Map<V, Size>()
  for variable in variables {
    if not ranks.has(variable) { ranks[variable] = ranks.size }
  }

  ranks
}

// Returns -1, 0 or 1, as a is less than, equal to or greater than b.
pub fn TermOrder.compare(self, a: Monomial<V>, b: Monomial<V>) -> Int {
  // Different monomials never tie.
  claim if result == 0 { a.powers == b.powers }

  // The heavier monomial is the greater. Weights add up and are never negative, so multiplying
  // keeps the order, and no monomials get less forever.
  claim if has_places<V>() {
    (result > 0) == (a.weight(@weights()) > b.weight(@weights()))
      and (result < 0) == (a.weight(@weights()) < b.weight(@weights()))
  }

  if @eliminates_before is not none {
    (left, right) = (@eliminated_degree(a), @eliminated_degree(b))
    if left != right {
      return if left > right { 1 } else { -1 }
    }
  }

  proof degree_weighs_most(self, a, b)
  if @kind is not :lex and a.degree != b.degree { return (a.degree - b.degree).sign() }

  // One variable decides: the greatest whose exponents differ, or in reverse the least.
  is_reverse = @kind is :graded_reverse_lex
  var deciding_rank: Size = 0, deciding_difference = 0, i: Size = 0, j: Size = 0
  spec var deciding_place = Place { index: -1 }
  while i < a.powers.size or j < b.powers.size {
    // Both monomials have been read up to the same variable.
    invariant monomial.are_in_step(a.powers, b.powers, i, j)
    invariant if deciding_difference == 0 { a.powers[..i] == b.powers[..j] }
    invariant comes_first(deciding_place, a.powers, i) and comes_first(deciding_place, b.powers, j)

    // Of the variables so far, this is the one that decides.
    invariant @is_decided_by(
      a.powers[..i],
      b.powers[..j],
      deciding_rank,
      deciding_place,
      deciding_difference,
    )

    spec before = (a.powers[..i], b.powers[..j])
    column = next_column(a.powers, b.powers, i, j)
    if column.left > 0 { i += 1 }
    if column.right > 0 { j += 1 }
    proof column_decides(
      self,
      before,
      (a.powers[..i], b.powers[..j]),
      column.variable,
      (column.left, column.right),
      (deciding_rank, deciding_place, deciding_difference),
    )
    if column.left == column.right { continue }
    rank = @ranks.get(column.variable) else @ranks.size
    decides = if is_reverse { rank >= deciding_rank } else { rank < deciding_rank }
    if decides or deciding_difference == 0 {
      (deciding_rank, deciding_difference) = (rank, column.left - column.right)
      spec deciding_place = place_of(column.variable)
    }
  }

  proof decider_wins(self, a, b, deciding_rank, deciding_place, deciding_difference)
  if is_reverse { -deciding_difference.sign() } else { deciding_difference.sign() }
}
