// Chooses which pairs of divisors Buchberger's algorithm tries, and in what order. It only needs
// their leading monomials, and knows a divisor by its index, which counts from the first that was
// added.
//
// A polynomial's sugar stands for the degree that it would have if nothing had canceled. Trying the
// pair with the least first keeps the coefficients from growing enormous.

import ./monomial { DegreeOverflow, Monomial }
import ./term_order { TermOrder }
import ./variable { Variable }

// Two divisors, and the least common multiple of their leading monomials.
internal data Pair<V: Variable> { first: Size, second: Size, lcm: Monomial<V>, sugar: i128 }

// A divisor is superseded once a later one's leading monomial divides its own, and then gets no
// more pairs.
type Lead<V: Variable> { monomial: Monomial<V>, sugar: i128, is_superseded: Bool = false }

// The pair to try next is last.
internal type PairQueue<V: Variable> { leads: List<Lead<V>>, pairs: List<Pair<V>> }

internal fn PairQueue.new() -> PairQueue<V> { PairQueue { leads: [], pairs: [] } }

internal fn PairQueue.is_empty(self) -> Bool { @pairs.is_empty() }

internal fn PairQueue.pop(edit self) -> Pair<V>? { @pairs.pop() }

// Pairs a new divisor with the earlier ones. Most pairs would reduce to zero, and this follows
// Gebauer and Möller's rules for leaving those out.
internal fn PairQueue.add_divisor(edit self, lead: Monomial<V>, sugar: i128, order: TermOrder<V>)
    fails DegreeOverflow {
  @pairs.retain(pair => not is_bridged(pair, lead, @leads))

  var candidates = List<Pair<V>>()
  for at, earlier in @leads {
    if earlier.is_superseded { continue }
    lcm = earlier.monomial.lcm(lead)
    excess = max(earlier.sugar - earlier.monomial.degree, sugar - lead.degree)
    candidates.push(Pair { first: at, second: @leads.size, lcm, sugar: excess + lcm.degree })
  }

  for edit earlier in @leads {
    if lead.divides(earlier.monomial) { earlier.is_superseded = true }
  }

  @leads.push(Lead { monomial: lead, sugar })
  @pairs.append(needed_among(candidates, @leads))
  @pairs.sort_with((a, b) => if a.sugar == b.sugar {
    order.compare(a.lcm, b.lcm) > 0
  } else {
    a.sugar > b.sugar
  })
}

// An old pair isn't needed once both its divisors have a smaller pair with the new one.
fn is_bridged<V: Variable>(pair: Pair<V>, lead: Monomial<V>, leads: [Lead<V>]) -> Bool
    fails DegreeOverflow {
  lead.divides(pair.lcm)
    and leads[pair.first].monomial.lcm(lead) != pair.lcm
    and leads[pair.second].monomial.lcm(lead) != pair.lcm
}

// A new pair isn't needed if it's coprime, or if its lcm is a multiple of another new pair's. Of
// those with equal lcms one is kept, unless any of them is coprime.
fn needed_among<V: Variable>(candidates: [Pair<V>], leads: [Lead<V>]) -> List<Pair<V>> {
  var needed = List<Pair<V>>()
  for pair in candidates {
    if is_coprime(pair, leads) or needed.any(other => other.lcm == pair.lcm) { continue }
    is_covered = candidates.any(other => {
      other.lcm.divides(pair.lcm) and (other.lcm != pair.lcm or is_coprime(other, leads))
    })

    if not is_covered { needed.push(pair) }
  }

  needed
}

// Whether the two leading monomials share no variable.
fn is_coprime<V: Variable>(pair: Pair<V>, leads: [Lead<V>]) -> Bool {
  pair.lcm.degree - leads[pair.first].monomial.degree == leads[pair.second].monomial.degree
}
