// Chooses which pairs of divisors Buchberger's algorithm tries, in what order, and which divisors
// reduce them. It only needs their leading monomials, and knows a divisor by its index, which
// counts from the first that was added. A thousand divisors can need half a million pairs, so
// they're chosen one at a time, and completion pays a step of its budget for each.
//
// A polynomial's sugar stands for the degree that it would have if nothing had canceled. Trying the
// pair with the least first keeps the coefficients from growing enormous.
//
// That isn't always enough. In lex order, dividing by x - y^5 raises a degree, and in any order a
// divisor's degree can fall below its sugar. Either lets a pair of low sugar run far ahead of its
// turn, and each such divisor's fractions are a multiple of the last one's length. The cure is
// padding, which the books call homogenizing: work as if a new, least variable padded each term up
// to its polynomial's sugar. No step can then raise a degree past the sugar, so each degree is
// finished before the next begins, as in Gaussian elimination. That variable is never stored, since
// only its exponent in each lead matters.

part proofs/pairs

import ./fraction { Fraction, whole }
import ./monomial { DegreeOverflow, Monomial }
import ./term_order { TermOrder }
import ./variable { Variable, has_places }
import ./vectors { Vector }

// A monomial times a power of the padding variable. The power is 0 until padding starts.
internal data Padded<V: Variable> { monomial: Monomial<V>, padding: i128 }

fn Padded.divides(self, multiple: Padded<V>) -> Bool {
  claim if has_places<V>() { result == @reach().is_within(multiple.reach()) }

  @padding <= multiple.padding and @monomial.divides(multiple.monomial)
}

fn Padded.lcm(self, other: Padded<V>) -> Padded<V> fails DegreeOverflow {
  claim if succeeds and has_places<V>() { result.reach() == @reach().lcm(other.reach()) }

  Padded { monomial: @monomial.lcm(other.monomial), padding: max(@padding, other.padding) }
}

// Two divisors, and the least common multiple of their leads.
internal data Pair<V: Variable> { first: Size, second: Size, lcm: Padded<V>, sugar: i128 }

type Divisor<V: Variable> { lead: Padded<V>, sugar: i128, standing: Standing = :active }

type Standing =
  | active
  // A later divisor's lead divides its own, so it gets no more pairs.
  | superseded
  // It was set aside when padding started, so it doesn't reduce anything either.
  | retired

internal type PairQueue<V: Variable> {
  divisors: List<Divisor<V>>,
  // How many divisors have had all their pairs with earlier ones chosen. They're the first.
  paired: Size = 0,
  // The next divisor's pairs that have yet to be chosen or left out, once it's been started on.
  candidates: List<Pair<V>> = [],
  // When there's nothing left to choose, the pair to try next is last.
  pairs: List<Pair<V>>,
  internal readonly is_padded: Bool = false,
  // The pairs that have been popped since any padding started.
  internal readonly tried: ProofOnly<List<Pair<V>>> = proof_only([]),
}

internal fn PairQueue.new() -> PairQueue<V> {
  claim result.is_sound()
    and result.size() == 0
    and result.tried.is_empty()
    and not result.is_padded

  // With no divisors, there's nothing to link.
  proof nothing_is_linked<V>()
  PairQueue { divisors: [], pairs: [] }
}

internal fn PairQueue.is_choosing(self) -> Bool { @paired < @divisors.size }

internal fn PairQueue.is_empty(self) -> Bool { @pairs.is_empty() and not @is_choosing() }

internal fn PairQueue.pop(edit self) -> Pair<V>? {
  proved require not @is_choosing()
  claim if (old self).is_sound() { @is_sound() }
  claim @size() == (old self).size() and @extends(old self) and @is_padded == old @is_padded
  claim identical(@tried, if result is some(pair) { old @tried + [pair] } else { old @tried })
  claim (result is none) == (old self).is_empty() and @backlog() <= (old self).backlog()
  claim if result is none { identical(self, old self) }

  pair = try @pairs.pop()
  @tried = proof_only(@tried + [pair])

  // The pair links its divisors whichever list it's on.
  proof if has_places<V>() and (old self).is_sound() { regrouping_keeps_sound(old self, self) }

  pair
}

// Starts again with padding, from the first few divisors, which have to say all that the equations
// do. The others are retired, since their sugar is too low for their fractions.
internal fn PairQueue.start_padding(edit self, kept: Size) {
  claim @is_sound() and @size() == (old self).size() and @tried.is_empty() and @is_padded
  claim @backlog() == 0
  claim every at in 0..@size() {
    @lead(at) == (old self).lead(at) and @is_live(at) == (at < kept)
  }

  unpadded = replace(edit self, PairQueue { divisors: [], pairs: [], is_padded: true }).divisors

  // The new queue starts sound, since it's empty.
  proof nothing_is_linked<V>()
  for at, each in unpadded[..kept] {
    invariant @is_sound() and @size() == at and @tried.is_empty() and @is_padded

    // The kept divisors have their old leads, and are live.
    invariant every i in 0..at {
      @lead(i) == unpadded[i].lead.monomial.exponents() and @is_live(i)
    }

    @add_divisor(each.lead.monomial, each.sugar)
  }

  spec restarted = self
  for at, each in unpadded[kept..] {
    // The kept divisors are left alone.
    invariant @size() == kept + at and identical(@divisors[..kept], restarted.divisors)

    // The others have their old leads too, but are retired.
    invariant every i in kept..@size() {
      @lead(i) == unpadded[i].lead.monomial.exponents() and not @is_live(i)
    }

    @divisors.push(Divisor { ..each, standing: :retired })
  }

  // Retired divisors need no pairs.
  proof adding_keeps_sound(restarted, self)
}

// Chooses the divisor that cancels a term of a polynomial with this sugar. Without padding the
// oldest keeps the fractions smallest, and with it the newest does.
internal fn PairQueue.divisor_for(self, monomial: Monomial<V>, sugar: i128) -> Size? {
  claim if result is some(at) {
    at < @size() and (@is_live(at) or not @is_sound() or not has_places<V>())
  }

  if not @is_padded {
    return @divisors.find_where(each => each.lead.monomial.divides(monomial))
  }

  padded = Padded { monomial, padding: sugar - monomial.degree }
  @divisors.find_last_where(each => each.standing is not :retired and each.lead.divides(padded))
}

// Returns none unless padding has started, and the divisor is in use.
internal fn PairQueue.padded_sugar(self, at: Size) -> i128? {
  claim if result is not none { @is_padded and @is_live(at) }

  divisor = @divisors[at]
  if @is_padded and divisor.standing is not :retired { divisor.sugar } else { none }
}

// The divisor can reduce at once, and gets its pairs from `choose`.
internal fn PairQueue.add_divisor(edit self, monomial: Monomial<V>, sugar: i128) {
  claim if (old self).is_sound() { @is_sound() }

  spec added = (old self).size()
  claim @size() == added + 1 and @extends(old self)
  claim @is_live(added) and @lead(added) == monomial.exponents()
  claim identical(self, PairQueue { ..old self, divisors: @divisors })

  lead = Padded { monomial, padding: if @is_padded { sugar - monomial.degree } else { 0 } }
  @divisors.push(Divisor { lead, sugar })

  // The new divisor needs no pairs until its turn.
  proof if (old self).is_sound() { adding_keeps_sound(old self, self) }
}

// Chooses one pair for the next divisor, or finds that it needs none. Most pairs would reduce to
// zero, and this follows Gebauer and Möller's rules for leaving those out.
internal fn PairQueue.choose(edit self, order: TermOrder<V>) fails DegreeOverflow {
  proved require @is_choosing()
  claim if succeeds and (old self).is_sound() { @is_sound() }
  claim if succeeds {
    @is_later_stage_of(old self) and @backlog() <= (old self).backlog() + 1
  }

  spec was_sound = has_places<V>() and @is_sound()
  if @divisors[@paired].standing is :retired {
    @paired += 1
    proof if was_sound { skipping_keeps_sound(old self, self) }
  } else {
    if @candidates.is_empty() {
      @candidates = candidates_for_last(@divisors[..@paired + 1], order)
      proof if was_sound { starting_leads_midway(old self, self) }
    }

    @choose_least_candidate()
    if @candidates.is_empty() { @finish_divisor() }
  }

  if @is_choosing() { return }
  spec unsorted = self
  @pairs.sort_with((a, b) => if a.sugar == b.sugar {
    order.compare(a.lcm.monomial, b.lcm.monomial) > 0
  } else {
    a.sugar > b.sugar
  })

  proof if was_sound { regrouping_keeps_sound(unsorted, self) }
}

// Pairs the last divisor with each active one, unless they're coprime or have different inverses
// (see inverses.stet).
fn candidates_for_last<V: Variable>(divisors: [Divisor<V>], order: TermOrder<V>) -> List<Pair<V>>
    fails DegreeOverflow {
  claim if succeeds and has_places<V>() and divisors.last()?.standing != :retired {
    are_candidates(result, divisors) and leave_none_out(result, divisors, divisors.size - 1)
  }

  var candidates = List<Pair<V>>()
  for at, earlier in divisors[..divisors.size - 1] {
    if earlier.standing is not :active { continue }
    pair = pair_with_last(divisors, at)
    if not is_coprime(pair, divisors) and not order.mixes_eliminated(pair.lcm.monomial) {
      candidates.push(pair)
    }
  }

  candidates
}

fn pair_with_last<V: Variable>(divisors: [Divisor<V>], at: Size) -> Pair<V> fails DegreeOverflow {
  claim if succeeds { result.first == at and result.second == divisors.size - 1 }
  claim if succeeds and has_places<V>() { has_right_lcm(result, divisors) }

  (earlier, last) = (divisors[at], divisors[divisors.size - 1])
  lcm = earlier.lead.lcm(last.lead)
  excess = max(earlier.sugar - earlier.lead.monomial.degree, last.sugar - last.lead.monomial.degree)
  Pair { first: at, second: divisors.size - 1, lcm, sugar: excess + lcm.monomial.degree }
}

// A divisor's pair isn't needed if its lcm is a multiple of another's, even a coprime one's. So the
// least candidate does the job of all that its lcm divides.
fn PairQueue.choose_least_candidate(edit self) fails DegreeOverflow {
  claim identical(self, PairQueue { ..old self, pairs: @pairs, candidates: @candidates })
  claim @backlog() <= (old self).backlog() + 1
  claim if succeeds and (old self).is_midway() { @is_midway() }

  least = @candidates.min_by(pair => pair.lcm.padding + pair.lcm.monomial.degree) else return
  spec chosen = least
  @candidates.retain(pair => not least.lcm.divides(pair.lcm))
  if not has_coprime_within(@divisors[..@paired + 1], least.lcm) { @pairs.push(least) }
  proof if (old self).is_midway() { covering_keeps_midway(old self, self, chosen) }
}

// Whether the last divisor is coprime with an active one whose lead divides this lcm.
fn has_coprime_within<V: Variable>(divisors: [Divisor<V>], lcm: Padded<V>) -> Bool
    fails DegreeOverflow {
  claim if succeeds and result and has_places<V>() { is_joined(divisors, [], lcm.reach()) }

  for at, earlier in divisors[..divisors.size - 1] {
    if earlier.standing is not :active or not earlier.lead.divides(lcm) { continue }
    if is_coprime(pair_with_last(divisors, at), divisors) { return true }
  }

  false
}

// The next divisor has all its pairs, so it takes over from the older pairs and divisors that it
// can.
fn PairQueue.finish_divisor(edit self) {
  claim if (old self).is_midway() and (old @candidates).is_empty() { @is_sound() }
  claim @is_later_stage_of(old self) and @backlog() <= (old self).backlog()

  (next, lead) = (@paired, @divisors[@paired].lead)
  @pairs.retain(pair => pair.second == next or not is_bridged(pair, lead, @divisors[..next]))
  prove if has_places<V>() {
    every pair in old @pairs {
      @pairs.has(pair) or has_bridge(pair, lead.reach(), @divisors[..next])
    }
  }

  for at in 0..next {
    invariant @size() == (old self).size() and identical(@divisors[next..], (old @divisors)[next..])
    invariant supersedes(lead, (old @divisors)[..next], @divisors[..next])

    edit earlier = @divisors[at]
    if earlier.standing is :active and lead.divides(earlier.lead) { earlier.standing = :superseded }
  }

  @paired += 1
  proof if (old self).is_midway() and @candidates.is_empty() {
    finishing_keeps_sound(old self, self)
  }
}

// An old pair isn't needed once both its divisors have a smaller pair with the new one.
fn is_bridged<V: Variable>(pair: Pair<V>, lead: Padded<V>, divisors: [Divisor<V>]) -> Bool {
  claim if result and has_places<V>() { has_bridge(pair, lead.reach(), divisors) }

  (lead.divides(pair.lcm)
      and divisors[pair.first].lead.lcm(lead) != pair.lcm
      and divisors[pair.second].lead.lcm(lead) != pair.lcm) catch _ {
    panic("these lcms divide the pair's, so they fit")
  }
}

// Whether the two leads share no variable. Sharing the padding doesn't count, since the basis
// that's wanted is of the equations without it.
fn is_coprime<V: Variable>(pair: Pair<V>, divisors: [Divisor<V>]) -> Bool {
  claim if result and has_places<V>() and has_right_lcm(pair, divisors) {
    are_coprime(
      divisors[pair.first].lead.monomial.exponents(),
      divisors[pair.second].lead.monomial.exponents(),
    )
  } by {
    degrees_show_coprime(
      divisors[pair.first].lead.monomial,
      divisors[pair.second].lead.monomial,
      pair.lcm.monomial,
    )
  }

  (first, second) = (divisors[pair.first].lead, divisors[pair.second].lead)
  pair.lcm.monomial.degree - first.monomial.degree == second.monomial.degree
}
