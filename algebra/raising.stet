// Raising a polynomial to a power.
//
// Squaring reaches a huge exponent in a few products, but it multiplies long polynomials by each
// other. That's only quick while the powers stay short, as those of x do, or of any sum modulo 2.
// Where they grow, it's far quicker to take steps, each of which multiplies by the base. So this
// squares, but makes each product in whichever of those ways is less work.

import ./fraction
import ./monomial { DegreeOverflow, Exponent, Point }
import ./polynomial { Polynomial }
import ./ring { Ring }
import ./variable { Variable }

// Work is a number of products of two terms, times a weight for each. The weight is least in a
// step, where one coefficient is the base's and likely to be short. Simplifying after each step
// about doubles it.
const plain_step_weight = 1
internal const simplified_step_weight = 2
const leap_weight = 4

internal data Base<V: Variable, C: Ring> {
  value: read Polynomial<V, C>,
  step_weight: Int = plain_step_weight,
}

// The base to this exponent.
internal data Raised<V: Variable, C: Ring> { exponent: Exponent, value: read Polynomial<V, C> }

// The work of multiplying by a power all at once.
internal fn work_of_leap<V: Variable, C: Ring>(a: Polynomial<V, C>, b: Polynomial<V, C>) -> i128 {
  i128(a.terms.size) * b.terms.size * leap_weight
}

// `times` makes every product, and may simplify it.
internal fn Base.to_the<V: Variable, C: Ring, E>(
  self,
  exponent: Exponent,
  times: fn(Polynomial<V, C>, Polynomial<V, C>) -> Polynomial<V, C> fails E,
) -> Polynomial<V, C> fails E {
  require exponent > 0
  claim if succeeds {
    every point: Point<V> {
      if multiplies_at(times, point) { result.at(point) == @value.at(point).to_the(exponent) }
    }
  }

  @repeat(Raised { exponent: 1, value: @value }, exponent, times)
}

// Raises a known power to the power `count`.
fn Base.repeat<V: Variable, C: Ring, E>(
  self,
  known: Raised<V, C>,
  count: Int,
  times: fn(Polynomial<V, C>, Polynomial<V, C>) -> Polynomial<V, C> fails E,
) -> Polynomial<V, C> fails E {
  require count > 0
  decreases count
  claim if succeeds {
    every point: Point<V> {
      if multiplies_at(times, point) and @has_power(known, point) {
        result.at(point) == known.value.at(point).to_the(count)
      }
    }
  }

  if count == 1 { return known.value }
  square = @times_power(known.value, known, times)
  prove every point: Point<V> {
    (base, value) = (@value.at(point), known.value.at(point))
    base.to_the(2 * known.exponent)
        == base.to_the(known.exponent).times(base.to_the(known.exponent))
      and fraction.is_power_by_squaring(value, count)
  } by {
    fraction.exponents_add(@value.at(point), known.exponent, known.exponent)
    fraction.power_by_squaring(known.value.at(point), count)
  }

  even_part = @repeat(Raised { exponent: 2 * known.exponent, value: square }, count / 2, times)
  if count % 2 == 0 { even_part } else { @times_power(even_part, known, times) }
}

// Multiplies by a known power, in steps unless they'd be more work than a leap.
internal fn Base.times_power<V: Variable, C: Ring, E>(
  self,
  start: Polynomial<V, C>,
  known: Raised<V, C>,
  times: fn(Polynomial<V, C>, Polynomial<V, C>) -> Polynomial<V, C> fails E,
) -> Polynomial<V, C> fails E {
  claim if succeeds {
    every point: Point<V> {
      if multiplies_at(times, point) and @has_power(known, point) {
        result.at(point) == start.at(point).times(known.value.at(point))
      }
    }
  }

  if known.exponent == 1 { return times(start, known.value) }
  var work_left = work_of_leap(start, known.value)
  @times_in_steps(start, known.exponent, 0, edit work_left, times) else times(start, known.value)
}

// Multiplies by the base `steps` times. It gives up as soon as the work that's left wouldn't cover
// the rest of those and the caller's `later_steps`, as the products on the way can be far longer
// than the last.
internal fn Base.times_in_steps<V: Variable, C: Ring, E>(
  self,
  take start: Polynomial<V, C>,
  steps: Exponent,
  later_steps: Exponent,
  edit work_left: i128,
  times: fn(Polynomial<V, C>, Polynomial<V, C>) -> Polynomial<V, C> fails E,
) -> Polynomial<V, C>? fails E {
  claim if succeeds and result is some(found) { @is_stepped(found, old start, steps, times) }

  var product = take start
  for done in 0..steps {
    invariant @is_stepped(product, old start, done, times)

    work = max(i128(product.terms.size) * @value.terms.size * @step_weight, 1)
    if work > work_left / (steps - done + later_steps) { return none }
    work_left -= work
    product = times(product, @value)
    prove every point: Point<V> {
      (first, base) = ((old start).at(point), @value.at(point))
      first.times(base.to_the(done)).times(base) == first.times(base.to_the(done + 1))
    } by {
      fraction.products_regroup(
        (old start).at(point),
        @value.at(point).to_the(done),
        @value.at(point),
      )
    }
  }

  product
}

// What `times` returns has the product's value at this point.
internal spec fn multiplies_at<V: Variable, C: Ring, E>(
  times: fn(Polynomial<V, C>, Polynomial<V, C>) -> Polynomial<V, C> fails E,
  point: Point<V>,
) -> Bool {
  every a: Polynomial<V, C> {
    every b: Polynomial<V, C> {
      if times(a, b) returns product { product.at(point) == a.at(point).times(b.at(point)) }
    }
  }
}

internal spec fn Base.has_power(self, known: Raised<V, C>, point: Point<V>) -> Bool {
  known.value.at(point) == @value.at(point).to_the(known.exponent)
}

internal spec fn Base.is_stepped<V: Variable, C: Ring, E>(
  self,
  product: Polynomial<V, C>,
  start: Polynomial<V, C>,
  steps: Int,
  times: fn(Polynomial<V, C>, Polynomial<V, C>) -> Polynomial<V, C> fails E,
) -> Bool {
  every point: Point<V> {
    if multiplies_at(times, point) {
      product.at(point) == start.at(point).times(@value.at(point).to_the(steps))
    }
  }
}
