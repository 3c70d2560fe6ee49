// Chooses which pairs of divisors Buchberger's algorithm tries, in what order, and which divisors
// reduce them. It only needs their leading monomials, and knows a divisor by its index, which
// counts from the first that was added.
//
// A polynomial's sugar stands for the degree that it would have if nothing had canceled. Trying the
// pair with the least first keeps the coefficients from growing enormous.
//
// In lex order that isn't enough. Dividing by x - y^5 raises a degree, so a pair of low sugar can
// run far ahead of its turn, and each such divisor's fractions are a multiple of the last one's
// length. The cure is padding, which the books call homogenizing: work as if a new, least variable
// padded each term up to its polynomial's sugar. No step can then raise a degree past the sugar, so
// each degree is finished before the next begins, as in Gaussian elimination. That variable is
// never stored, since only its exponent in each lead matters.

part proofs/pairs

import ./fraction { Fraction, whole }
import ./monomial { DegreeOverflow, Monomial }
import ./term_order { TermOrder }
import ./variable { Variable, has_places }
import ./vectors { Vector }

// A monomial times a power of the padding variable. The power is 0 until padding starts.
internal data Padded<V: Variable> { monomial: Monomial<V>, padding: i128 }

fn Padded.divides(self, multiple: Padded<V>) -> Bool {
  claim if has_places<V>() { result == @reach().is_within(multiple.reach()) }

  @padding <= multiple.padding and @monomial.divides(multiple.monomial)
}

fn Padded.lcm(self, other: Padded<V>) -> Padded<V> fails DegreeOverflow {
  claim if succeeds and has_places<V>() { result.reach() == @reach().lcm(other.reach()) }

  Padded { monomial: @monomial.lcm(other.monomial), padding: max(@padding, other.padding) }
}

// Two divisors, and the least common multiple of their leads.
internal data Pair<V: Variable> { first: Size, second: Size, lcm: Padded<V>, sugar: i128 }

type Divisor<V: Variable> { lead: Padded<V>, sugar: i128, standing: Standing = :active }

type Standing =
  | active
  // A later divisor's lead divides its own, so it gets no more pairs.
  | superseded
  // It was set aside when padding started, so it doesn't reduce anything either.
  | retired

internal type PairQueue<V: Variable> {
  divisors: List<Divisor<V>>,
  // The pair to try next is last.
  pairs: List<Pair<V>>,
  internal readonly is_padded: Bool = false,
  // The pairs that have been popped since any padding started.
  internal readonly tried: ProofOnly<List<Pair<V>>> = proof_only([]),
}

internal fn PairQueue.new() -> PairQueue<V> {
  claim result.is_sound()
    and result.size() == 0
    and result.tried.is_empty()
    and not result.is_padded

  proof nothing_is_linked<V>()
  PairQueue { divisors: [], pairs: [] }
}

internal fn PairQueue.is_empty(self) -> Bool { @pairs.is_empty() }

internal fn PairQueue.pop(edit self) -> Pair<V>? {
  claim if (old self).is_sound() { @is_sound() }
  claim @size() == (old self).size() and @extends(old self) and @is_padded == old @is_padded
  claim identical(@tried, if result is some(pair) { old @tried + [pair] } else { old @tried })
  claim (result is none) == (old self).is_empty()
  claim if result is none { identical(self, old self) }

  pair = try @pairs.pop()
  @tried = proof_only(@tried + [pair])

  // The pair links its divisors whichever list it's on.
  proof if has_places<V>() and (old self).is_sound() {
    regrouping_keeps_links(@divisors, old @pairs + old @tried, @divisors, @pairs + @tried)
  }

  pair
}

// Starts again with padding, from the first few divisors, which have to say all that the equations
// do. The others are retired, since their sugar is too low for their fractions.
internal fn PairQueue.start_padding(edit self, kept: Size, order: TermOrder<V>)
    fails DegreeOverflow {
  claim if succeeds {
    @is_sound() and @size() == (old self).size() and @tried.is_empty() and @is_padded
  }

  claim if succeeds {
    every at in 0..@size() {
      @lead(at) == (old self).lead(at) and @is_live(at) == (at < kept)
    }
  }

  unpadded = replace(edit self, PairQueue { divisors: [], pairs: [], is_padded: true }).divisors
  proof nothing_is_linked<V>()
  for at, each in unpadded[..kept] {
    invariant @is_sound() and @size() == at and @tried.is_empty() and @is_padded
    invariant every i in 0..at {
      @lead(i) == unpadded[i].lead.monomial.exponents() and @is_live(i)
    }

    @add_divisor(each.lead.monomial, each.sugar, order)
  }

  spec restarted = self
  for at, each in unpadded[kept..] {
    invariant @size() == kept + at and identical(@divisors[..kept], restarted.divisors)
    invariant every i in kept..@size() {
      @lead(i) == unpadded[i].lead.monomial.exponents() and not @is_live(i)
    }

    @divisors.push(Divisor { ..each, standing: :retired })
  }

  // No pair has to link a retired divisor.
  proof retiring_keeps_sound(restarted, self)
}

// Chooses the divisor that cancels a term of a polynomial with this sugar. Without padding the
// oldest keeps the fractions smallest, and with it the newest does.
internal fn PairQueue.divisor_for(self, monomial: Monomial<V>, sugar: i128) -> Size? {
  claim if result is some(at) {
    at < @size() and (@is_live(at) or not @is_sound() or not has_places<V>())
  }

  if not @is_padded {
    return @divisors.find_where(each => each.lead.monomial.divides(monomial))
  }

  padded = Padded { monomial, padding: sugar - monomial.degree }
  @divisors.find_last_where(each => each.standing is not :retired and each.lead.divides(padded))
}

// Pairs a new divisor with the earlier ones. Most pairs would reduce to zero, and this follows
// Gebauer and Möller's rules for leaving those out.
internal fn PairQueue.add_divisor(
  edit self,
  monomial: Monomial<V>,
  sugar: i128,
  order: TermOrder<V>,
) fails DegreeOverflow {
  claim if succeeds and (old self).is_sound() { @is_sound() }
  claim if succeeds {
    added = (old self).size()
    @size() == added + 1
      and @extends(old self)
      and @is_live(added)
      and @lead(added) == monomial.exponents()
  }

  claim identical(@tried, old @tried) and @is_padded == old @is_padded

  lead = Padded { monomial, padding: if @is_padded { sugar - monomial.degree } else { 0 } }
  @pairs.retain(pair => not is_bridged(pair, lead, @divisors))
  spec unbridged = @pairs
  prove if has_places<V>() {
    every pair in old @pairs {
      unbridged.has(pair) or has_bridge(pair, lead.reach(), @divisors)
    }
  }

  var candidates = List<Pair<V>>()
  for at, earlier in @divisors {
    invariant are_candidates(candidates, @divisors, lead, at)

    if earlier.standing is not :active { continue }
    lcm = earlier.lead.lcm(lead)
    excess = max(earlier.sugar - earlier.lead.monomial.degree, sugar - monomial.degree)
    candidates.push(Pair {
      first: at,
      second: @divisors.size,
      lcm,
      sugar: excess + lcm.monomial.degree,
    })
  }

  for edit earlier in @divisors {
    invariant supersedes(lead, old @divisors, @divisors)

    if earlier.standing is :active and lead.divides(earlier.lead) { earlier.standing = :superseded }
  }

  @divisors.push(Divisor { lead, sugar })
  needed = needed_among(candidates, @divisors)
  spec chosen = needed
  @pairs.append(needed)
  @pairs.sort_with((a, b) => if a.sugar == b.sugar {
    order.compare(a.lcm.monomial, b.lcm.monomial) > 0
  } else {
    a.sugar > b.sugar
  })

  proof if has_places<V>() and (old self).is_sound() {
    adding_keeps_sound(old self, self, unbridged, candidates, chosen)
  }
}

// An old pair isn't needed once both its divisors have a smaller pair with the new one.
fn is_bridged<V: Variable>(pair: Pair<V>, lead: Padded<V>, divisors: [Divisor<V>]) -> Bool {
  claim if result and has_places<V>() { has_bridge(pair, lead.reach(), divisors) }

  (lead.divides(pair.lcm)
      and divisors[pair.first].lead.lcm(lead) != pair.lcm
      and divisors[pair.second].lead.lcm(lead) != pair.lcm) catch _ {
    panic("these lcms divide the pair's, so they fit")
  }
}

// A new pair isn't needed if it's coprime, or if its lcm is a multiple of another new pair's. Of
// those with equal lcms one is kept, unless any of them is coprime.
fn needed_among<V: Variable>(candidates: [Pair<V>], divisors: [Divisor<V>]) -> List<Pair<V>> {
  claim every pair in result { candidates.has(pair) }
  claim if has_places<V>() {
    every pair in candidates { is_excused(pair, result, candidates, divisors) }
  }

  var needed = List<Pair<V>>()
  for at, pair in candidates {
    // Each candidate so far is kept, or leaves its job to another.
    invariant every each in needed { candidates.has(each) }
    invariant if has_places<V>() {
      every each in candidates[..at] { is_excused(each, needed, candidates, divisors) }
    }

    if is_coprime(pair, divisors) or needed.any(other => other.lcm == pair.lcm) { continue }
    is_covered = candidates.any(other => {
      other.lcm.divides(pair.lcm) and (other.lcm != pair.lcm or is_coprime(other, divisors))
    })

    if not is_covered { needed.push(pair) }
  }

  needed
}

// Whether the two leads share no variable. Sharing the padding doesn't count, since the basis
// that's wanted is of the equations without it.
fn is_coprime<V: Variable>(pair: Pair<V>, divisors: [Divisor<V>]) -> Bool {
  claim if has_places<V>() { result == seems_coprime(pair, divisors) }

  (first, second) = (divisors[pair.first].lead, divisors[pair.second].lead)
  pair.lcm.monomial.degree - first.monomial.degree == second.monomial.degree
}
