// Chooses which pairs of divisors Buchberger's algorithm tries, in what order, and which divisors
// reduce them. It only needs their leading monomials, and knows a divisor by its index, which
// counts from the first that was added.
//
// A polynomial's sugar stands for the degree that it would have if nothing had canceled. Trying the
// pair with the least first keeps the coefficients from growing enormous.
//
// In lex order that isn't enough. Dividing by x - y^5 raises a degree, so a pair of low sugar can
// run far ahead of its turn, and each such divisor's fractions are a multiple of the last one's
// length. The cure is padding, which the books call homogenizing: work as if a new, least variable
// padded each term up to its polynomial's sugar. No step can then raise a degree past the sugar, so
// each degree is finished before the next begins, as in Gaussian elimination. That variable is
// never stored, since only its exponent in each lead matters.

import ./monomial { DegreeOverflow, Monomial }
import ./term_order { TermOrder }
import ./variable { Variable }

// A monomial times a power of the padding variable. The power is 0 until padding starts.
internal data Padded<V: Variable> { monomial: Monomial<V>, padding: i128 }

fn Padded.divides(self, multiple: Padded<V>) -> Bool {
  @padding <= multiple.padding and @monomial.divides(multiple.monomial)
}

fn Padded.lcm(self, other: Padded<V>) -> Padded<V> fails DegreeOverflow {
  Padded { monomial: @monomial.lcm(other.monomial), padding: max(@padding, other.padding) }
}

// Two divisors, and the least common multiple of their leads.
internal data Pair<V: Variable> { first: Size, second: Size, lcm: Padded<V>, sugar: i128 }

type Divisor<V: Variable> { lead: Padded<V>, sugar: i128, standing: Standing = :active }

type Standing =
  | active
  // A later divisor's lead divides its own, so it gets no more pairs.
  | superseded
  // It was set aside when padding started, so it doesn't reduce anything either.
  | retired

internal type PairQueue<V: Variable> {
  divisors: List<Divisor<V>>,
  // The pair to try next is last.
  pairs: List<Pair<V>>,
  internal readonly is_padded: Bool = false,
}

internal fn PairQueue.new() -> PairQueue<V> { PairQueue { divisors: [], pairs: [] } }

internal fn PairQueue.is_empty(self) -> Bool { @pairs.is_empty() }

internal fn PairQueue.pop(edit self) -> Pair<V>? { @pairs.pop() }

// Starts again with padding, from the first few divisors, which have to say all that the equations
// do. The others are retired, since their sugar is too low for their fractions.
internal fn PairQueue.start_padding(edit self, kept: Size, order: TermOrder<V>)
    fails DegreeOverflow {
  unpadded = replace(edit self, PairQueue { divisors: [], pairs: [], is_padded: true }).divisors
  for each in unpadded[..kept] { @add_divisor(each.lead.monomial, each.sugar, order) }
  for each in unpadded[kept..] { @divisors.push(Divisor { ..each, standing: :retired }) }
}

// Chooses the divisor that cancels a term of a polynomial with this sugar. Without padding the
// oldest keeps the fractions smallest, and with it the newest does.
internal fn PairQueue.divisor_for(self, monomial: Monomial<V>, sugar: i128) -> Size? {
  if not @is_padded {
    return @divisors.find_where(each => each.lead.monomial.divides(monomial))
  }

  padded = Padded { monomial, padding: sugar - monomial.degree }
  @divisors.find_last_where(each => each.standing is not :retired and each.lead.divides(padded))
}

// Pairs a new divisor with the earlier ones. Most pairs would reduce to zero, and this follows
// Gebauer and Möller's rules for leaving those out.
internal fn PairQueue.add_divisor(
  edit self,
  monomial: Monomial<V>,
  sugar: i128,
  order: TermOrder<V>,
) fails DegreeOverflow {
  lead = Padded { monomial, padding: if @is_padded { sugar - monomial.degree } else { 0 } }
  @pairs.retain(pair => not is_bridged(pair, lead, @divisors))

  var candidates = List<Pair<V>>()
  for at, earlier in @divisors {
    if earlier.standing is not :active { continue }
    lcm = earlier.lead.lcm(lead)
    excess = max(earlier.sugar - earlier.lead.monomial.degree, sugar - monomial.degree)
    candidates.push(Pair {
      first: at,
      second: @divisors.size,
      lcm,
      sugar: excess + lcm.monomial.degree,
    })
  }

  for edit earlier in @divisors {
    if earlier.standing is :active and lead.divides(earlier.lead) { earlier.standing = :superseded }
  }

  @divisors.push(Divisor { lead, sugar })
  @pairs.append(needed_among(candidates, @divisors))
  @pairs.sort_with((a, b) => if a.sugar == b.sugar {
    order.compare(a.lcm.monomial, b.lcm.monomial) > 0
  } else {
    a.sugar > b.sugar
  })
}

// An old pair isn't needed once both its divisors have a smaller pair with the new one.
fn is_bridged<V: Variable>(pair: Pair<V>, lead: Padded<V>, divisors: [Divisor<V>]) -> Bool
    fails DegreeOverflow {
  lead.divides(pair.lcm)
    and divisors[pair.first].lead.lcm(lead) != pair.lcm
    and divisors[pair.second].lead.lcm(lead) != pair.lcm
}

// A new pair isn't needed if it's coprime, or if its lcm is a multiple of another new pair's. Of
// those with equal lcms one is kept, unless any of them is coprime.
fn needed_among<V: Variable>(candidates: [Pair<V>], divisors: [Divisor<V>]) -> List<Pair<V>> {
  var needed = List<Pair<V>>()
  for pair in candidates {
    if is_coprime(pair, divisors) or needed.any(other => other.lcm == pair.lcm) { continue }
    is_covered = candidates.any(other => {
      other.lcm.divides(pair.lcm) and (other.lcm != pair.lcm or is_coprime(other, divisors))
    })

    if not is_covered { needed.push(pair) }
  }

  needed
}

// Whether the two leads share no variable. Sharing the padding doesn't count, since the basis
// that's wanted is of the equations without it.
fn is_coprime<V: Variable>(pair: Pair<V>, divisors: [Divisor<V>]) -> Bool {
  (first, second) = (divisors[pair.first].lead, divisors[pair.second].lead)
  pair.lcm.monomial.degree - first.monomial.degree == second.monomial.degree
}
