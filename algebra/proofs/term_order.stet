// Why each term order is the order of some weights. A degree fits in 63 bits, so if each variable
// has a unit that's 2^64 times the next one's, then it outweighs all the later ones together.

part of term_order

// The weight of each variable.
internal spec fn TermOrder.weights(self) -> Vector { weights_of(@kind, @ranks.entry_list()) }

internal spec fn default_weights<V: Variable>() -> Vector { weights_of<V>(:graded_reverse_lex, []) }

spec fn weights_of<V: Variable>(kind: Kind, ranks: [MapEntry<V, Size>]) -> Vector {
  opaque

  claim every place: Place {
    if 0 <= place.index < V.row_size() {
      result.get(place) == weight_for(kind, V.row_size(), rank_at(ranks, place), place)
    }
  }

  Vector.of(range_list(0, max(V.row_size(), 0)).map(index => {
    weight_for(kind, V.row_size(), rank_at(ranks, Place { index }), Place { index })
  }))
}

spec fn rank_at<V: Variable>(ranks: [MapEntry<V, Size>], place: Place) -> Int {
  ranks.first_where(entry => place_of(entry.key) == place)?.value else ranks.size
}

spec fn TermOrder.rank_of(self, variable: V) -> Int { @ranks.get(variable) else @ranks.size }

// 2^64 to a power.
spec fn tier(level: Int) -> Int {
  opaque

  claim result > 0

  if level <= 0 { 1 } else { tier(level - 1) << 64 }
}

proof fn tiers_grow(low: Int, high: Int) {
  require 0 <= low < high
  decreases high
  claim tier(low) << 64 <= tier(high)

  if low < high - 1 { tiers_grow(low, high - 1) }
}

spec fn top_level(row_size: Int) -> Int { (row_size << 57) + 1 }

// The variables go by rank, and then by place.
spec fn unit_for(kind: Kind, row_size: Int, rank: Int, place: Place) -> Int {
  opaque

  claim result > 0

  position = rank * row_size + place.index
  tier(if kind is :graded_reverse_lex { position } else { top_level(row_size) - 1 - position })
}

spec fn weight_for(kind: Kind, row_size: Int, rank: Int, place: Place) -> Int {
  opaque

  claim result >= 0

  max(weight_from(kind, row_size, 1, unit_for(kind, row_size, rank, place)), 0)
}

spec fn weight_from(kind: Kind, row_size: Int, degree: Int, units: Int) -> Int {
  match kind {
    :lex => units
    :graded_lex => degree * tier(top_level(row_size)) + units
    :graded_reverse_lex => degree * tier(top_level(row_size)) - units
  }
}

spec fn is_a_position(row_size: Int, rank: Int, place: Place) -> Bool {
  0 <= rank <= 1 << 56 and 0 <= place.index < row_size
}

proof fn units_are_small(kind: Kind, row_size: Int, rank: Int, place: Place) {
  require is_a_position(row_size, rank, place)
  claim unit_for(kind, row_size, rank, place) << 64 <= tier(top_level(row_size))

  position = rank * row_size + place.index
  tiers_grow(position, top_level(row_size))
  tiers_grow(top_level(row_size) - 1 - position, top_level(row_size))
}

// Each pair has a variable's rank and place.
proof fn units_are_apart(kind: Kind, row_size: Int, first: (Int, Place), second: (Int, Place)) {
  require is_a_position(row_size, first.0, first.1), is_a_position(row_size, second.0, second.1)
  require first.0 < second.0 or (first.0 == second.0 and first.1.index < second.1.index)

  spec (a, b) =
    (unit_for(kind, row_size, first.0, first.1), unit_for(kind, row_size, second.0, second.1))
  claim if kind is :graded_reverse_lex { a << 64 <= b } else { b << 64 <= a }

  (low, high) = (first.0 * row_size + first.1.index, second.0 * row_size + second.1.index)
  tiers_grow(low, high)
  tiers_grow(top_level(row_size) - 1 - high, top_level(row_size) - 1 - low)
}

spec fn TermOrder.unit(self, variable: V) -> Int {
  unit_for(@kind, V.row_size(), @rank_of(variable), place_of(variable))
}

spec fn TermOrder.units(self, powers: [Power<V>]) -> Int {
  claim result >= 0

  last = powers.last() else return 0
  @units(powers[..powers.size - 1]) + last.exponent * @unit(last.variable)
}

spec fn degree_of<V: Variable>(powers: [Power<V>]) -> Int { powers.sum(each => each.exponent) }

proof fn weight_of_variable<V: Variable>(order: TermOrder<V>, variable: V) {
  require has_places<V>()
  claim order.unit(variable) << 64 <= tier(top_level(V.row_size()))
  claim order.weights().get(place_of(variable))
    == weight_from(order.kind, V.row_size(), 1, order.unit(variable))

  units_are_small(order.kind, V.row_size(), order.rank_of(variable), place_of(variable))
}

proof fn weight_of_powers<V: Variable>(order: TermOrder<V>, powers: [Power<V>]) {
  require has_places<V>()
  decreases powers.size
  claim order.units(powers) << 64 <= degree_of(powers) * tier(top_level(V.row_size()))
  claim order.weights().weigh(exponents_of(powers))
    == weight_from(order.kind, V.row_size(), degree_of(powers), order.units(powers))

  if powers.last() is some(last) {
    earlier = powers[..powers.size - 1]
    weight_of_powers(order, earlier)
    weight_of_variable(order, last.variable)
    vectors.weight_of_single(order.weights(), last.place(), last.exponent)
    vectors.weights_add(
      order.weights(),
      exponents_of(earlier),
      Vector.single(last.place(), last.exponent),
    )
  }
}

proof fn degree_weighs_most<V: Variable>(order: TermOrder<V>, a: Monomial<V>, b: Monomial<V>) {
  spec difference = a.weight(order.weights()) - b.weight(order.weights())
  claim if has_places<V>() and order.kind is not :lex {
    (a.degree <= b.degree or difference > 0) and (a.degree >= b.degree or difference < 0)
  }

  if not has_places<V>() { return }
  monomial.degree_is_sum(a.powers)

  // b's degree is the sum of its exponents too.
  monomial.degree_is_sum(b.powers)
  weight_of_powers(order, a.powers)
  weight_of_powers(order, b.powers)
  degrees_decide(
    a.degree,
    b.degree,
    order.units(a.powers),
    order.units(b.powers),
    tier(top_level(V.row_size())),
  )
}

proof fn degrees_decide(a: Int, b: Int, a_units: Int, b_units: Int, top: Int) {
  require 0 <= a < 1 << 63, 0 <= b < 1 << 63, top > 0
  require 0 <= a_units, a_units << 64 <= a * top, 0 <= b_units, b_units << 64 <= b * top
  claim a_units < top and b_units < top
  claim (a <= b or a * top >= b * top + top) and (b <= a or b * top >= a * top + top)
}

spec fn comes_first<V: Variable>(place: Place, powers: [Power<V>], at: Int) -> Bool {
  if has_places<V>() and powers.get(at) is some(next) {
    place.index < next.place().index
  } else {
    true
  }
}

// A gap between two sums of units has the sign of `difference`, which is the gap between the
// exponents of the variable with the greatest unit. `seen` is all the exponents together.
spec fn is_led_by(gap: Int, seen: Int, unit: Int, difference: Int) -> Bool {
  margin = ((1 << 64) - seen) * unit
  if difference == 0 { return gap == 0 }
  -seen * unit <= gap <= seen * unit
    and if difference > 0 { gap << 64 >= margin } else { -gap << 64 >= margin }
}

proof fn lead_changes(
  gap: Int,
  seen: Int,
  unit: Int,
  difference: Int,
  next: Int,
  left: Int,
  right: Int,
) {
  require is_led_by(gap, seen, unit, difference),
    seen >= 0,
    unit > 0,
    next > 0,
    left >= 0,
    right >= 0

  spec (new_gap, new_seen) = (gap + left * next - right * next, seen + left + right)
  claim if left == right or (difference != 0 and next << 64 <= unit) {
    is_led_by(new_gap, new_seen, unit, difference)
  }

  claim if left != right and (difference == 0 or unit << 64 <= next) {
    is_led_by(new_gap, new_seen, next, left - right)
  }

  prove left * next >= 0
    and right * next >= 0
    and left * unit >= 0
    and right * unit >= 0
    and seen * next >= 0
  prove if next << 64 <= unit {
    (left * next) << 64 <= left * unit and (right * next) << 64 <= right * unit
  }
}

spec fn TermOrder.is_decided_by(
  self,
  a: [Power<V>],
  b: [Power<V>],
  rank: Int,
  place: Place,
  difference: Int,
) -> Bool {
  opaque
  not has_places<V>()
    or ((difference == 0 or is_a_position(V.row_size(), rank, place))
      and is_led_by(
        @units(a) - @units(b),
        degree_of(a) + degree_of(b),
        unit_for(@kind, V.row_size(), rank, place),
        difference,
      ))
}

// `decider` has the rank, the place and the difference of the variable that decides so far.
proof fn column_decides<V: Variable>(
  order: TermOrder<V>,
  before: ([Power<V>], [Power<V>]),
  after: ([Power<V>], [Power<V>]),
  variable: V,
  column: (Int, Int),
  decider: (Int, Place, Int),
) {
  require order.is_decided_by(before.0, before.1, decider.0, decider.1, decider.2)
  require monomial.grew_by(before.0, after.0, variable, column.0)
  require monomial.grew_by(before.1, after.1, variable, column.1)
  require not has_places<V>() or decider.1.index < place_of(variable).index

  spec (rank, place) = (order.rank_of(variable), place_of(variable))
  spec decides = (order.kind is :graded_reverse_lex) == (rank >= decider.0)
  claim if column.0 != column.1 and (decides or decider.2 == 0) {
    order.is_decided_by(after.0, after.1, rank, place, column.0 - column.1)
  } else {
    order.is_decided_by(after.0, after.1, decider.0, decider.1, decider.2)
  }

  if not has_places<V>() { return }
  if decider.2 != 0 {
    if rank >= decider.0 {
      units_are_apart(order.kind, V.row_size(), (decider.0, decider.1), (rank, place))
    } else {
      units_are_apart(order.kind, V.row_size(), (rank, place), (decider.0, decider.1))
    }
  }

  lead_changes(
    order.units(before.0) - order.units(before.1),
    degree_of(before.0) + degree_of(before.1),
    unit_for(order.kind, V.row_size(), decider.0, decider.1),
    decider.2,
    order.unit(variable),
    column.0,
    column.1,
  )
}

proof fn decider_wins<V: Variable>(
  order: TermOrder<V>,
  a: Monomial<V>,
  b: Monomial<V>,
  rank: Int,
  place: Place,
  difference: Int,
) {
  require order.is_decided_by(a.powers, b.powers, rank, place, difference)
  require order.kind is :lex or a.degree == b.degree

  spec gap = a.weight(order.weights()) - b.weight(order.weights())
  spec verdict = if order.kind is :graded_reverse_lex { -difference } else { difference }
  claim if has_places<V>() { (verdict > 0) == (gap > 0) and (verdict < 0) == (gap < 0) }

  if not has_places<V>() { return }
  monomial.degree_is_sum(a.powers)

  // b's degree is the sum of its exponents too.
  monomial.degree_is_sum(b.powers)
  weight_of_powers(order, a.powers)
  weight_of_powers(order, b.powers)
}

internal proof fn weights_differ<V: Variable>(order: TermOrder<V>, a: Monomial<V>, b: Monomial<V>) {
  claim if has_places<V>() {
    (a == b) == (a.weight(order.weights()) == b.weight(order.weights()))
  }

  if has_places<V>() { prove order.compare(a, b) != 0 or a == b }
}
