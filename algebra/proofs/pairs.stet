// Why the pairs that are left out aren't needed.
//
// Take any monomial, and label each divisor that applies to it with the result of using that one.
// A pair that has been tried makes its two labels equal, and so do coprime leads. The queue is
// sound if those links and the pairs that it still holds are enough to make all the labels equal,
// among the divisors whose pairs have been chosen.

part of pairs

// A padded monomial as mathematics.
spec data Reach { monomial: Vector, padding: Int }

spec fn Padded.reach(self) -> Reach { Reach { monomial: @monomial.exponents(), padding: @padding } }

spec fn Reach.is_within(self, other: Reach) -> Bool {
  @padding <= other.padding and @monomial.divides(other.monomial)
}

spec fn Reach.lcm(self, other: Reach) -> Reach {
  Reach { monomial: @monomial.lcm(other.monomial), padding: max(@padding, other.padding) }
}

// This is never negative for the padding that code can hold.
spec fn Reach.height(self) -> Int { @monomial.degree() + @padding + (1 << 127) }

proof fn within_is_lower(a: Reach, b: Reach) {
  require a.is_within(b)
  claim a == b or a.height() < b.height()

  vectors.divisors_have_less_degree(a.monomial, b.monomial)
}

proof fn equal_by_reach<V: Variable>(a: Padded<V>, b: Padded<V>) {
  about a.reach(), b.reach()
  claim if has_places<V>() { (a == b) == (a.reach() == b.reach()) }

  monomial.equal_by_exponents(a.monomial, b.monomial)
}

// A number for each divisor.
internal spec data Labels { values: [Fraction] }

internal spec fn Labels.of(self, at: Int) -> Fraction { @values.get(at) else whole(0) }

internal spec fn are_coprime(a: Vector, b: Vector) -> Bool { a.lcm(b) == a.times(b) }

spec fn applies<V: Variable>(divisors: [Divisor<V>], at: Int, reach: Reach) -> Bool {
  0 <= at < divisors.size
    and divisors[at].standing is not :retired
    and divisors[at].lead.reach().is_within(reach)
}

spec fn keeps_pairs<V: Variable>(labels: Labels, pairs: [Pair<V>], reach: Reach) -> Bool {
  every pair in pairs {
    if pair.lcm.reach().is_within(reach) { labels.of(pair.first) == labels.of(pair.second) }
  }
}

spec fn keeps_coprimes<V: Variable>(labels: Labels, divisors: [Divisor<V>], reach: Reach) -> Bool {
  every i in 0..divisors.size {
    every j in 0..divisors.size {
      (a, b) = (divisors[i].lead.monomial.exponents(), divisors[j].lead.monomial.exponents())
      if applies(divisors, i, reach) and applies(divisors, j, reach) and are_coprime(a, b) {
        labels.of(i) == labels.of(j)
      }
    }
  }
}

spec fn is_uniform<V: Variable>(labels: Labels, divisors: [Divisor<V>], reach: Reach) -> Bool {
  every i in 0..divisors.size {
    every j in 0..divisors.size {
      if applies(divisors, i, reach) and applies(divisors, j, reach) {
        labels.of(i) == labels.of(j)
      }
    }
  }
}

spec fn are_linked<V: Variable>(divisors: [Divisor<V>], pairs: [Pair<V>]) -> Bool {
  opaque
  every labels: Labels {
    every reach: Reach {
      if keeps_pairs(labels, pairs, reach) and keeps_coprimes(labels, divisors, reach) {
        is_uniform(labels, divisors, reach)
      }
    }
  }
}

spec fn has_right_lcm<V: Variable>(pair: Pair<V>, divisors: [Divisor<V>]) -> Bool {
  pair.first < divisors.size
    and pair.second < divisors.size
    and pair.lcm.reach()
      == divisors[pair.first].lead.reach().lcm(divisors[pair.second].lead.reach())
}

spec fn is_pair_of<V: Variable>(pair: Pair<V>, divisors: [Divisor<V>]) -> Bool {
  has_right_lcm(pair, divisors)
    and divisors[pair.first].standing is not :retired
    and divisors[pair.second].standing is not :retired
}

// An active divisor applies wherever a superseded one does.
spec fn have_successors<V: Variable>(divisors: [Divisor<V>]) -> Bool {
  opaque
  every each in divisors {
    each.standing is not :superseded or any other in divisors {
      other.standing is :active and other.lead.reach().is_within(each.lead.reach())
    }
  }
}

// All is in order but the candidates.
spec fn PairQueue.links_paired(self) -> Bool {
  @paired <= @divisors.size
    and are_linked(@divisors[..@paired], @pairs + @tried)
    and have_successors(@divisors[..@paired])
    and (every pair in @pairs + @tried { is_pair_of(pair, @divisors) })
    and (every at in @paired..@divisors.size { @divisors[at].standing is not :superseded })
    and (@is_padded or every each in @divisors { each.standing is not :retired })
}

// The next divisor has been started on, and its pairs and candidates are enough to link it.
spec fn PairQueue.joins_next(self) -> Bool {
  @paired < @divisors.size
    and @divisors[@paired].standing is :active
    and are_candidates(@candidates, @divisors[..@paired + 1])
    and joins_last(@divisors[..@paired + 1], @pairs + @candidates)
}

spec fn PairQueue.is_midway(self) -> Bool {
  opaque
  has_places<V>() and @links_paired() and @joins_next()
}

internal spec fn PairQueue.is_sound(self) -> Bool {
  opaque
  not has_places<V>() or (@links_paired() and (@candidates.is_empty() or @joins_next()))
}

internal spec fn PairQueue.size(self) -> Int { @divisors.size }

// How many pairs have been chosen and not yet popped.
internal spec fn PairQueue.backlog(self) -> Int { @pairs.size }

internal spec fn PairQueue.lead(self, at: Int) -> Vector {
  @divisors.get(at)?.lead.monomial.exponents() else Vector.one()
}

// The divisor hasn't been retired.
internal spec fn PairQueue.is_live(self, at: Int) -> Bool {
  @divisors.get(at) is some(each) and each.standing is not :retired
}

// It still has the earlier queue's divisors.
internal spec fn PairQueue.extends(self, earlier: PairQueue<V>) -> Bool {
  every at in 0..earlier.size() {
    @lead(at) == earlier.lead(at) and @is_live(at) == earlier.is_live(at)
  }
}

// Only the choice of pairs has moved on.
internal spec fn PairQueue.is_later_stage_of(self, earlier: PairQueue<V>) -> Bool {
  @size() == earlier.size()
    and @extends(earlier)
    and identical(@tried, earlier.tried)
    and @is_padded == earlier.is_padded
}

proof fn nothing_is_linked<V: Variable>() { claim are_linked<V>([], []) and have_successors<V>([]) }

// More retired divisors don't matter, and nor does the order of the pairs.
proof fn regrouping_keeps_links<V: Variable>(
  divisors: [Divisor<V>],
  pairs: [Pair<V>],
  more_divisors: [Divisor<V>],
  more_pairs: [Pair<V>],
) {
  require are_linked(divisors, pairs), every pair in pairs { more_pairs.has(pair) }
  require divisors.size <= more_divisors.size, identical(more_divisors[..divisors.size], divisors)
  require every at in divisors.size..more_divisors.size { more_divisors[at].standing is :retired }
  claim are_linked(more_divisors, more_pairs)

  // This is what has to be shown.
  unfold are_linked(more_divisors, more_pairs)

  // Labels that keep the new links keep the old ones, and so are uniform.
  prove every labels: Labels {
    every reach: Reach {
      if keeps_pairs(labels, more_pairs, reach) and keeps_coprimes(labels, more_divisors, reach) {
        is_uniform(labels, more_divisors, reach)
      }
    }
  }
}

// No pair has to link a divisor before its turn.
proof fn adding_keeps_sound<V: Variable>(before: PairQueue<V>, after: PairQueue<V>) {
  require before.is_sound(), identical(after, PairQueue { ..before, divisors: after.divisors })
  require before.size() <= after.size(), identical(after.divisors[..before.size()], before.divisors)
  require every at in before.size()..after.size() {
    after.divisors[at].standing is :active or (after.is_padded and not after.is_live(at))
  }

  claim after.is_sound()
}

// Nor a retired one at all.
proof fn skipping_keeps_sound<V: Variable>(before: PairQueue<V>, after: PairQueue<V>) {
  require has_places<V>(),
    before.is_sound(),
    before.is_choosing(),
    not before.is_live(before.paired)
  require identical(after, PairQueue { ..before, paired: after.paired })
  require after.paired == before.paired + 1
  claim after.is_sound()
}

// A pair links its divisors wherever it is on either list.
proof fn regrouping_keeps_sound<V: Variable>(before: PairQueue<V>, after: PairQueue<V>) {
  require has_places<V>(), before.is_sound(), not before.is_choosing()
  require identical(after, PairQueue { ..before, pairs: after.pairs, tried: after.tried })
  require every pair in before.pairs + before.tried { (after.pairs + after.tried).has(pair) }
  require every pair in after.pairs + after.tried { (before.pairs + before.tried).has(pair) }
  claim after.is_sound()

  paired = before.divisors[..before.paired]

  // The two lists hold the same pairs between them as before.
  regrouping_keeps_links(paired, before.pairs + before.tried, paired, after.pairs + after.tried)
}

spec fn has_bridge<V: Variable>(pair: Pair<V>, lead: Reach, divisors: [Divisor<V>]) -> Bool {
  pair.first < divisors.size
    and pair.second < divisors.size
    and lead.is_within(pair.lcm.reach())
    and divisors[pair.first].lead.reach().lcm(lead) != pair.lcm.reach()
    and divisors[pair.second].lead.reach().lcm(lead) != pair.lcm.reach()
}

// Each pairs the last divisor with an earlier one.
spec fn are_candidates<V: Variable>(pairs: [Pair<V>], divisors: [Divisor<V>]) -> Bool {
  every pair in pairs {
    is_pair_of(pair, divisors) and pair.first < pair.second and pair.second == divisors.size - 1
  }
}

spec fn is_coprime_with_last<V: Variable>(divisors: [Divisor<V>], at: Int) -> Bool {
  0 <= at < divisors.size
    and are_coprime(
      divisors[at].lead.monomial.exponents(),
      divisors[divisors.size - 1].lead.monomial.exponents(),
    )
}

// Each active divisor before the end has a pair with the last, unless they're coprime.
spec fn leave_none_out<V: Variable>(pairs: [Pair<V>], divisors: [Divisor<V>], end: Int) -> Bool {
  every at, each in divisors {
    if at < end and each.standing is :active {
      is_coprime_with_last(divisors, at) or any pair in pairs { pair.first == at }
    }
  }
}

spec fn supersedes<V: Variable>(
  lead: Padded<V>,
  before: [Divisor<V>],
  after: [Divisor<V>],
) -> Bool {
  before.size == after.size and every at in 0..before.size {
    (was, now) = (before[at], after[at])
    identical(now.lead, was.lead)
      and (now.standing == was.standing
        or (was.standing is :active
          and now.standing is :superseded
          and (not has_places<V>() or lead.reach().is_within(was.lead.reach()))))
  }
}

proof fn degrees_show_coprime<V: Variable>(a: Monomial<V>, b: Monomial<V>, lcm: Monomial<V>) {
  require has_places<V>(), lcm.exponents() == a.exponents().lcm(b.exponents())
  require lcm.degree == a.degree + b.degree
  claim are_coprime(a.exponents(), b.exponents())

  vectors.degrees_add(a.exponents(), b.exponents())
  vectors.divisors_have_less_degree(lcm.exponents(), a.exponents().times(b.exponents()))
}

// The last divisor is linked to some earlier one, within the reach.
spec fn is_joined<V: Variable>(divisors: [Divisor<V>], pairs: [Pair<V>], reach: Reach) -> Bool {
  last = divisors.size - 1
  any at in 0..last {
    applies(divisors, at, reach)
      and (is_coprime_with_last(divisors, at) or any pair in pairs {
        pair.first == at and pair.second == last and pair.lcm.reach().is_within(reach)
      })
  }
}

// It's joined wherever it and an earlier one both apply.
spec fn joins_last<V: Variable>(divisors: [Divisor<V>], pairs: [Pair<V>]) -> Bool {
  opaque
  every reach: Reach {
    every at in 0..divisors.size - 1 {
      if applies(divisors, at, reach) and applies(divisors, divisors.size - 1, reach) {
        is_joined(divisors, pairs, reach)
      }
    }
  }
}

// Wherever an earlier divisor applies, an active one does, which has a candidate or is coprime.
proof fn starting_leads_midway<V: Variable>(before: PairQueue<V>, after: PairQueue<V>) {
  require has_places<V>(), before.is_sound(), before.is_choosing(), before.is_live(before.paired)
  require identical(after, PairQueue { ..before, candidates: after.candidates })

  spec divisors = after.divisors[..after.paired + 1]

  require are_candidates(after.candidates, divisors)
  require leave_none_out(after.candidates, divisors, after.paired)

  claim after.is_midway()
}

// A pair can go if the last divisor is joined without it, within a divisor of its lcm.
proof fn cover_keeps_joined<V: Variable>(
  divisors: [Divisor<V>],
  earlier: [Pair<V>],
  later: [Pair<V>],
  cover: Reach,
) {
  require joins_last(divisors, earlier), is_joined(divisors, later, cover)
  require every pair in earlier { later.has(pair) or cover.is_within(pair.lcm.reach()) }
  claim joins_last(divisors, later)

  unfold joins_last(divisors, earlier)
}

proof fn covering_keeps_midway<V: Variable>(
  before: PairQueue<V>,
  after: PairQueue<V>,
  least: Pair<V>,
) {
  require before.is_midway(), before.candidates.has(least)
  require identical(after, PairQueue { ..before, pairs: after.pairs, candidates: after.candidates })

  spec (divisors, cover) = (before.divisors[..before.paired + 1], least.lcm.reach())

  require every pair in after.candidates { before.candidates.has(pair) }
  require every pair in before.candidates {
    after.candidates.has(pair) or cover.is_within(pair.lcm.reach())
  }

  require identical(after.pairs, before.pairs + [least])
    or (identical(after.pairs, before.pairs) and is_joined(divisors, [], cover))

  claim after.is_midway()

  unfold before.is_midway()
  unfold after.is_midway()
  paired = before.divisors[..before.paired]
  regrouping_keeps_links(paired, before.pairs + before.tried, paired, after.pairs + after.tried)
  prove is_pair_of(least, before.divisors)
  prove applies(divisors, least.first, cover)
  later = after.pairs + after.candidates
  prove is_joined(divisors, later, cover)
  cover_keeps_joined(divisors, before.pairs + before.candidates, later, cover)
}

// The divisors are the earlier ones and one more, and only their being active may have changed.
spec fn has_one_more<V: Variable>(before: [Divisor<V>], after: [Divisor<V>]) -> Bool {
  after.size == before.size + 1
    and after[before.size].standing is :active
    and supersedes(after[before.size].lead, before, after[..before.size])
}

// All that the proof of Gebauer and Möller's rules needs to know about adding a divisor.
spec fn is_addition<V: Variable>(
  before: [Divisor<V>],
  earlier: [Pair<V>],
  after: [Divisor<V>],
  later: [Pair<V>],
) -> Bool {
  has_one_more(before, after)
    and are_linked(before, earlier)
    and (every pair in earlier {
      later.has(pair)
        or (is_pair_of(pair, before) and has_bridge(pair, after[before.size].lead.reach(), before))
    })
    and every reach: Reach {
      every at in 0..before.size {
        if applies(before, at, reach) and applies(after, before.size, reach) {
          is_joined(after, later, reach)
        }
      }
    }
}

// A bridged pair's two divisors each meet the new one at a lower reach, where the labels are
// already known to be equal. So the old divisors are still linked, and the new one is joined on.
proof fn addition_links<V: Variable>(
  before: [Divisor<V>],
  earlier: [Pair<V>],
  after: [Divisor<V>],
  later: [Pair<V>],
  labels: Labels,
  reach: Reach,
) {
  require is_addition(before, earlier, after, later)
  require keeps_pairs(labels, later, reach), keeps_coprimes(labels, after, reach)
  decreases (max(reach.height(), 0), 1)
  claim is_uniform(labels, after, reach)

  prove every pair in earlier {
    if not later.has(pair) and pair.lcm.reach().is_within(reach) {
      labels.of(pair.first) == labels.of(pair.second)
    }
  } by {
    bridge_links(before, earlier, after, later, labels, reach, pair.lcm.reach(), pair.first)
    bridge_links(before, earlier, after, later, labels, reach, pair.lcm.reach(), pair.second)
  }

  prove every at in 0..before.size { applies(before, at, reach) == applies(after, at, reach) }
  prove is_uniform(labels, before, reach)

  prove every at in 0..before.size {
    if applies(before, at, reach) and applies(after, before.size, reach) {
      labels.of(at) == labels.of(before.size)
    }
  }
}

proof fn bridge_links<V: Variable>(
  before: [Divisor<V>],
  earlier: [Pair<V>],
  after: [Divisor<V>],
  later: [Pair<V>],
  labels: Labels,
  reach: Reach,
  bridged: Reach,
  at: Int,
) {
  require is_addition(before, earlier, after, later)
  require keeps_pairs(labels, later, reach), keeps_coprimes(labels, after, reach)
  require bridged.is_within(reach),
    applies(before, at, bridged),
    applies(after, before.size, bridged)

  spec lower = before[at].lead.reach().lcm(after[before.size].lead.reach())

  require lower != bridged
  decreases (max(reach.height(), 0), 0)

  claim labels.of(at) == labels.of(before.size)

  within_is_lower(lower, bridged)
  prove keeps_coprimes(labels, after, lower)
  addition_links(before, earlier, after, later, labels, lower)
  prove applies(after, at, lower) and applies(after, before.size, lower)
}

proof fn finishing_keeps_sound<V: Variable>(before: PairQueue<V>, after: PairQueue<V>) {
  spec next = before.paired

  require before.is_midway(), before.candidates.is_empty(), after.candidates.is_empty()
  require after.paired == next + 1, after.size() == before.size()
  require identical(after.tried, before.tried), after.is_padded == before.is_padded

  spec (was, lead) = (before.divisors[..next], before.divisors[next].lead)

  require supersedes(lead, was, after.divisors[..next])
  require identical(after.divisors[next..], before.divisors[next..])
  require every pair in after.pairs { before.pairs.has(pair) }
  require every pair in before.pairs {
    after.pairs.has(pair) or has_bridge(pair, lead.reach(), was)
  }

  claim after.is_sound()

  unfold before.is_midway()
  unfold after.is_sound()
  (joining, now) = (before.divisors[..next + 1], after.divisors[..next + 1])
  (earlier, later) = (before.pairs + before.tried, after.pairs + after.tried)
  prove every at in 0..before.size() {
    identical(after.divisors[at].lead, before.divisors[at].lead)
      and after.is_live(at) == before.is_live(at)
  }

  prove has_one_more(was, now)
  prove every reach: Reach {
    every at in 0..next {
      if applies(was, at, reach) and applies(now, next, reach) { is_joined(now, later, reach) }
    }
  } by {
    unfold joins_last(joining, before.pairs + before.candidates)
    prove applies(joining, at, reach) and applies(joining, next, reach)
    prove is_joined(joining, before.pairs + before.candidates, reach)
    prove every pair in before.pairs { pair.second != next or later.has(pair) }
    prove is_joined(joining, later, reach)
  }

  prove is_addition(was, earlier, now, later)
  prove every labels: Labels {
    every reach: Reach {
      if keeps_pairs(labels, later, reach) and keeps_coprimes(labels, now, reach) {
        is_uniform(labels, now, reach)
      }
    }
  } by {
    addition_links(was, earlier, now, later, labels, reach)
  }

  prove are_linked(now, later) by { unfold are_linked(now, later) }
  successors_remain(was, now)
  prove every pair in later { is_pair_of(pair, after.divisors) }
}

proof fn successors_remain<V: Variable>(before: [Divisor<V>], after: [Divisor<V>]) {
  require has_places<V>(), has_one_more(before, after), have_successors(before)
  claim have_successors(after)

  // Each superseded divisor had an active successor.
  unfold have_successors(before)

  // It has to have one still.
  unfold have_successors(after)

  // Either that successor is still active, or the new divisor takes its place.
  prove every at in 0..before.size {
    after[at].standing is not :superseded or any other in after {
      other.standing is :active and other.lead.reach().is_within(after[at].lead.reach())
    }
  }
}

internal spec fn PairQueue.applies_to(self, at: Int, monomial: Vector) -> Bool {
  @is_live(at) and @lead(at).divides(monomial)
}

// What the rest of the proof needs to know of a sound queue.

internal proof fn sound_queues_are_tidy<V: Variable>(queue: PairQueue<V>) {
  require has_places<V>(), queue.is_sound()
  claim queue.is_padded or every at in 0..queue.size() { queue.is_live(at) }
  claim every pair in queue.tried {
    queue.is_live(pair.first)
      and queue.is_live(pair.second)
      and pair.lcm.monomial.exponents() == queue.lead(pair.first).lcm(queue.lead(pair.second))
  }
}

internal proof fn tried_pairs_are_enough<V: Variable>(
  queue: PairQueue<V>,
  labels: Labels,
  monomial: Vector,
) {
  require has_places<V>(), queue.is_sound(), queue.is_empty()
  require every pair in queue.tried {
    if pair.lcm.monomial.exponents().divides(monomial) {
      labels.of(pair.first) == labels.of(pair.second)
    }
  }

  require every i in 0..queue.size() {
    every j in 0..queue.size() {
      if queue.applies_to(i, monomial)
          and queue.applies_to(j, monomial)
          and are_coprime(queue.lead(i), queue.lead(j)) {
        labels.of(i) == labels.of(j)
      }
    }
  }

  claim every i in 0..queue.size() {
    every j in 0..queue.size() {
      if queue.applies_to(i, monomial) and queue.applies_to(j, monomial) {
        labels.of(i) == labels.of(j)
      }
    }
  }

  // With this much padding, only the monomials matter.
  reach = Reach { monomial, padding: 1 << 127 }
  unfold queue.is_sound()
  prove identical(queue.divisors[..queue.paired], queue.divisors)
  unfold are_linked(queue.divisors, queue.pairs + queue.tried)
  prove every at in 0..queue.size() {
    applies(queue.divisors, at, reach) == queue.applies_to(at, monomial)
  }
}
