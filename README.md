# polynomials
This Stet package simplifies formulas by using equations that you know to hold, such as
x^2 + y^2 = 1. It also says whether two formulas agree, and whether the equations can hold at all. It's
meant for programs such as modeling tools, which can bring their own types of variable and coefficient.

The formulas are sparse polynomials, which you can add, multiply, differentiate, substitute and divide
exactly. The package completes your equations into a *Gröbner basis*, which is a set of divisors that
leaves every formula one standard remainder. That remainder is the formula's simplified form.

With texts as variables and exact fractions as coefficients, it's proved that the arithmetic gives the
right values, and that a complete basis simplifies formulas alike if they differ by a combination of its
equations. The latter is only tested once you list formulas that aren't zero. Other types, printing and
speed are only tested too.
[What's proved](#whats-proved) and [What's only tested](#whats-only-tested) give the details.

## A first program
Make a project and add the package to it. Here DIR is the path of this folder.

```sh
stet new circle tool empty
cd circle
stet add DIR local/polynomials
```

Put this program in src/main.stet. It simplifies one formula on the unit circle, and compares two others.

```stet
import local/polynomials { Basis, Polynomial, Rational }

type Formula = Polynomial<Text, Rational>

fn main() {
  (x, y) = (Formula.variable("x"), Formula.variable("y"))

  // An equation is a polynomial that's known to be zero: here x^2 + y^2 - 1.
  circle = Basis([x.pow(2).add(y.pow(2)).sub(Formula.from_int(1))], budget: 10_000)
  Console.print("{circle.reduce(x.add(y).pow(2))}")

  match circle.compare(x.pow(4).sub(y.pow(4)), x.pow(2).sub(y.pow(2))) {
    :same => Console.print("they agree")
    :different => Console.print("they differ")
    :unknown => Console.print("the budget ran out too soon to tell")
  }
}
```

Then `stet run` prints this:

```text
2*x*y + 1
they agree
```

Two formulas are the `same` if their difference is a combination of the equations. That's stricter
than being equal at every solution: given x^2 = 0, the formulas x and 0 are `different`.

demo/main.stet is a longer program, with a variable type of its own.

## The budget
Completing even a few small equations can take very long, so you give it a budget, in steps. A basis
that was cut short can still find that two formulas are the `same`, and otherwise says `unknown`. Its
`reduce` and its arithmetic fail with `CutShort`, since their answers wouldn't be standard.
`reduce_partly` simplifies as far as it can, and `continued` returns the basis after more work. Repeating
`continued` completes the basis, even with one step at a time.

There are two kinds of step:
- A step of division cancels one term, or finds that there's none left to cancel.
- A step of pairing chooses one pair of divisors to try, or finds that a divisor needs none. The
  equations all become divisors first. If n of them have leading terms that share a variable, pairing
  them can take n^2/2 steps.

A budget counts steps and not seconds, and it only covers completion. [Limits](#limits) says what can
still be slow.

## Your own types
Text, Char and Int can be variables. Another type needs a line for `Variable`, which puts its values
in order.

A variable's text is printed as it is if it begins with a letter or `_`, and has no ASCII white space
and none of `+`, `-`, `*`, `/` and `^`. Any character beyond ASCII counts as a letter. Any other text,
even an empty one, goes in square brackets, as in `[2]^3` or `[dx/dt]*[wind speed]`. Nothing inside them
is changed or escaped, so this rule doesn't cover a text with an unmatched `]` of its own: the one
variable `a] + [b` prints as `[a] + [b]`.

`Rational` (exact fractions of any size) and `big.Integer` can be coefficients. Another type
needs a line for `Ring`, and for `Field` to divide or to make a Basis, which `big.Integer` can't. Its
arithmetic has to be exact, so floats won't do.

A coefficient type that's bounded, such as a machine word, may overflow on the way to an answer that fits.
Evaluating `x*y^40*z^40 + x` does where x is 0 and the others are 2, although the answer is 0.

Every `Field` has to give `is_swollen`, or the program won't compile. If its values can't grow, answer
false. If they can, as fractions do, answer true for one that's over about 2,000 bits long. Otherwise
completion can't see them swell, and even three small equations can take minutes in lex order, or four
in the default order.

```stet
import local/polynomials { Basis, Field, Polynomial, Ring, Variable }

type Switch = left | right

Switch is Variable { fn comes_before(self, other: Switch) -> Bool { Int(self) < Int(other) } }

data Bit { is_set: Bool }

Bit is Ring, Field {
  fn zero() -> Bit { Bit { is_set: false } }
  fn one() -> Bit { Bit { is_set: true } }
  fn add(self, other: Bit) -> Bit { Bit { is_set: @is_set != other.is_set } }
  fn neg(self) -> Bit { self }
  fn mul(self, other: Bit) -> Bit { Bit { is_set: @is_set and other.is_set } }
  fn div(self, divisor: Bit) -> Bit? { if divisor.is_set { self } else { none } }
  fn is_swollen(self) -> Bool { false }
}

fn main() {
  (a, b) = (Polynomial<Switch, Bit>.variable(:left), Polynomial<Switch, Bit>.variable(:right))
  logic = Basis([a.pow(2).sub(a), b.pow(2).sub(b)], budget: 100)
  Console.print("{logic.compare(a.add(b).pow(2), a.add(b))}")  // same
}
```

## The calls
| For | Use |
|-|-|
| Building | `Polynomial.variable(v)`, `constant(c)`, `from_int(n)`, `zero()`, `sum(parts)`, `of(terms)` |
| Arithmetic | `p.add(q)`, `sub(q)`, `neg()`, `mul(q)`, `pow(n)`, `derivative(v)` |
| Substituting | `p.substitute(map)` replaces variables with polynomials, and `evaluate(v => value)` with numbers |
| Reading | `p.terms`, `degree()`, `variables()`, `coefficient(monomial)`, `is_zero()`, `==`, `"{p}"` |
| Term orders | `TermOrder.lex()`, `graded_lex()` and the default, `graded_reverse_lex()`. Each may be given a list of variables to rank first |
| Reading in an order | `p.leading_term(order)`, `terms_in(order)`, `text_in(order)` |
| Dividing | `p.divide(divisors, order)` returns `quotients` and a `remainder` |
| Completing | `Basis(equations, budget, order, nonzero)`, then `is_complete()`, `continued(budget)`, `divisors()` |
| Modulo the equations | `basis.compare(p, q)`, `reduce(p)`, `add(p, q)`, `sub(p, q)`, `mul(p, q)`, `pow(p, n)` |
| Finding which of many formulas agree | `basis.groups(formulas)` |
| Whether the model can hold | `basis.consistency()` is `contradictory`, `consistent` or `unknown` |

## Formulas that aren't zero
Give a basis the formulas that can't be zero, such as a mass or a gap, and it cancels them. Two formulas
are then the `same` if their difference, times some product of listed formulas, is a combination of the
equations. The product may repeat a formula, or have none.

```stet
import local/polynomials { Basis, Polynomial, Rational }

type Formula = Polynomial<Text, Rational>

fn main() {
  // Two masses collide. Their velocities are u1 and u2 before, and v1 and v2 after.
  (m1, m2) = (Formula.variable("m1"), Formula.variable("m2"))
  (u1, u2) = (Formula.variable("u1"), Formula.variable("u2"))
  (v1, v2) = (Formula.variable("v1"), Formula.variable("v2"))
  momentum = m1.mul(u1.sub(v1)).add(m2.mul(u2.sub(v2)))
  energy = m1.mul(u1.pow(2).sub(v1.pow(2))).add(m2.mul(u2.pow(2).sub(v2.pow(2))))

  // The first has a mass, and its velocity changes. So they part as fast as they met.
  collision = Basis([momentum, energy], budget: 10_000, nonzero: [m1, u1.sub(v1)])
  Console.print("{collision.compare(u1.sub(u2), v2.sub(v1))}")  // same
  Console.print("{collision.divisors()[0]}")  // u1 - u2 + v1 - v2
  Console.print("{collision.consistency()}")  // consistent
}
```

A listed formula can be any polynomial, even in variables that the equations don't mention. A complete
basis's divisors are the reduced basis of all formulas that are the same as zero, whatever the list's
order, repeats and constants other than zero. Answers only have your own variables, and never divide by
a formula: given `m*a - f` with m listed, `a` stays as it is.

## Whether a model can hold
One slip can make a model contradict itself, and then all formulas are the `same`. So ask any basis for
its `consistency()`:
- `contradictory`: 1 is the same as 0. Listing zero does that, as does listing a formula that's zero at
  every solution. A basis may find this before it's complete, and ends with the one divisor 1.
- `consistent`: the basis is complete, and isn't contradictory. Its solutions may lie beyond your
  coefficients, as those of x^2 + 1 do.
- `unknown`: the basis was cut short, and hasn't found a contradiction.

To learn whether two formulas are equal at every solution, list their difference, and see if that's
contradictory. Solutions beyond your coefficients count here too, such as complex ones for `Rational`.

```stet
import local/polynomials { Basis, Polynomial, Rational }

type Formula = Polynomial<Text, Rational>

fn main() {
  // These circles only touch at (1, 0).
  (x, y, one) = (Formula.variable("x"), Formula.variable("y"), Formula.from_int(1))
  circles = [x, x.sub(Formula.from_int(2))].map(offset => offset.pow(2).add(y.pow(2)).sub(one))

  // x + y and 1 aren't the same, but there's no solution where they differ.
  Console.print("{Basis(circles, budget: 1000).compare(x.add(y), one)}")  // different
  apart = Basis(circles, budget: 1000, nonzero: [x.add(y).sub(one)])
  Console.print("{apart.consistency()}")  // contradictory
}
```

## Groups of formulas that agree
To compute each distinct formula of a long list only once, sort the list into groups. Formulas that are
the `same` share a group, and those in separate groups are `different`.

```stet
import local/polynomials { Basis, Polynomial, Rational }

type Formula = Polynomial<Text, Rational>

fn main() {
  (x, y, one) = (Formula.variable("x"), Formula.variable("y"), Formula.from_int(1))
  circle = Basis([x.pow(2).add(y.pow(2)).sub(one)], budget: 10_000)

  entries = [x.pow(2), one, one.sub(y.pow(2)), x, x.pow(2).add(y.pow(2))]
  groups = circle.groups(entries)
  Console.print("{groups}")  // [[0, 2], [1, 4], [3]]
  Console.print("{groups.map(group => entries[group[0]])}")  // [x^2, 1, x]
}
```

A group lists its positions in rising order, and the groups come in the order of their first positions.
A basis that was cut short can't tell that two formulas are different. So it answers if the list is empty
or it finds that they're all the same, and otherwise fails with `CutShort`. It offers no weaker groups.

## What's proved
These are proved for Text variables and `Rational` coefficients, in every term order, of each call
that returns an answer. A value means the exact value when the variables are any fractions. "The same
terms" means the same monomials in the same order, with coefficients that are equal as numbers.

**Formulas**
- `variable`, `constant`, `from_int`, `zero`, `of`, `sum`, `add`, `sub`, `neg`, `mul`, `pow` and
  `substitute` give the right values, and `derivative` gives the value that the product rule does.
  `evaluate` returns a formula's value, which is proved for a function that looks values up in a Map.
- A polynomial's terms are always in order, and none is zero or like another. Polynomials that have
  the same value everywhere have the same terms, however they were built.
- The quotients times their divisors, plus the remainder, have the dividend's value everywhere, and so
  its terms. No divisor's leading term divides any term of the remainder.

**Bases that list no formula as not zero,** however the budget is split
- A basis that says it's complete is a Gröbner basis for all of its equations: the leading term of
  each combination of them is divisible by a divisor's. It's the reduced one, and two complete bases
  for the same equations and order have divisors with the same terms.
- Formulas that differ by a combination of the equations are never called `different`, and `reduce`
  gives them the same terms.
- `reduce`, `reduce_partly` and the basis's `add`, `sub`, `mul` and `pow` leave no term that a divisor
  applies to.
- Whatever the solutions are, formulas that are called the `same`, even by an incomplete basis, get the
  same terms from `reduce` once it's complete.
- If 1 is a combination of the equations, they're never called `consistent`.

**Any basis, at each solution,** however the budget is split. Here a solution is a point, in fractions,
where the equations hold and no listed formula is zero. So these say nothing of a model that no fractions
solve, such as x^2 = 2.
- `reduce` and `reduce_partly` keep a formula's value, and the basis's `add`, `sub`, `mul` and `pow` have
  the right values.
- Formulas that are called the `same`, or that share a group, have equal values. Each divisor is zero.
- A model that has a solution is never called `contradictory`.

**Any basis, whatever its solutions**
- `groups` puts each position in exactly one group, and no group is empty. Each group's positions rise,
  and the groups are in the order of their first positions.
- Two formulas share a group exactly if `reduce_partly` gives them results that are `==`.
- A basis that says it's incomplete never answers `different` or `consistent`, never gives more than one
  group, and fails to `reduce`. A complete one never answers `unknown`, and its `reduce` and `groups`
  never fail with `CutShort`.
- `Basis(…)` and `continued` take no more steps than their budget, counting both kinds, and only return
  an incomplete basis once they've taken that many. The pairs that are waiting to be tried grow by no
  more than the budget. How long a step takes is only tested.

Once a formula is listed as not zero, it's only tested that the basis simplifies all that it should, or
even that it uses the equations. So with a list, `different`, `consistent` and separate groups aren't
proved to be right.

proved.stet states the rules that span several calls. The proof about bases has a file for each part,
in algebra/: vectors.stet and forms.stet have the mathematics of monomials and polynomials,
probes.stet that of combinations, criterion.stet Buchberger's criterion, proofs/pairs.stet the pairs
that are left out, search.stet the steps of completion, and reduced.stet why there's only one answer.
inverses.stet says how a list works, canceling.stet how it's completed, and proofs/inverses.stet why it
gives no false answer.
groups.stet says how equal remainders are found, and proofs/groups.stet why that works.

## What's only tested
These rules aren't proved. Tests try them on generated input, mostly against a plain model.
- The rules above also hold for other types of variable, and for numbers modulo n as the coefficients.
- A `Rational` is always in lowest terms, which is what makes polynomials with the same terms `==`. That
  rests on the `big` package's gcd, which isn't proved.
- With no list, formulas that are called the `same` differ by a combination of the equations.
- With a list, a complete basis is the reduced one of all formulas that are the same as zero, and it
  simplifies those that are the same identically, however the budget was split. The tests compare it
  with Bayer's method, which gets that basis without using a list.
- With a list, each divisor is the same as zero, which says more than being zero at each solution.
- `groups` matches `compare`: formulas in one group are the `same`, and those in separate groups are
  `different`. Even with no list, the latter rests on a `Rational`'s lowest terms. `groups` only fails
  with `CutShort` if some pair's verdict is `unknown`.
- A model that's called `contradictory` has no solution beyond the fractions either.
- Each term order matches its definition, so that `lex` really is lex. The proof only shows that each is
  a valid term order.
- Completion and division come to an end, and don't panic.
- `coefficient` and printing are right, and a formula reads as itself whatever its variables are called.
- A lone whole number, or a power of one, doesn't overflow a coefficient type that can hold it.

Only examples test `degree` and `variables`, that `divide` uses the first divisor that applies, and some
calls on each side of `DegreeOverflow`. No claim says when that failure happens.

How long any call takes is only tested too. The scripts in test/ run large and drawn problems against time
limits, and they run this page's programs. `stet test --scripts` runs them with the other tests, and
`stet prove` checks the proofs.

These are checked at run time, and panic if they fail: that two of your variables don't tie in
`comes_before`, that your `div` only refuses zero, that a factor which `Rational` cancels divides
exactly, that so does one which `substitute` or `evaluate` takes out of some terms, and that simplifying
with a list brings in no variable of the package's own. The other laws of your own types are taken on
trust.

## Limits
The times below were measured with `Rational` coefficients, in an optimized build.

### Degrees and sizes
A call fails with `DegreeOverflow` if it comes to a term whose degree wouldn't fit in an Int, even one
that isn't in the answer. In completion, that includes the least common multiple of two leading terms,
and a formula that's listed as not zero counts as one degree higher than it is.
Nothing limits a result's size, so a huge power of a sum runs out of time or memory before it overflows.

### What a budget doesn't limit
The budget isn't a time limit, as a step takes longer when the polynomials and fractions are larger, and
when there are more divisors and pairs. But a model of up to 1,600 short equations, such as `m*a1 - f1`
to `m*a1600 - f1600`, comes back from a budget of 10,000 in about a second or less. Ten of those
equations complete in about 1,000 steps, and thirty in 27,000.

The same budget covers a list of formulas that aren't zero. Each is like one more equation, except that
they're never paired with each other. The 1,600 equations `mi*ai - fi`, with each mi listed, come back
from a budget of 10,000 in about a second.

Short equations can still have long divisors, and then slow steps, with or without a list. In lex with
x1600 down to x0 ranked first, `xi - x(i-1) - h*vi` gives divisors with over a million terms in all, and a
budget of 10,000 takes up to a minute.

The budget doesn't cover later calls such as `reduce` and `groups`, which run to the end. Given `x^2 + 1`,
simplifying `x^1000000000` takes over a minute, though the basis's `pow` finds that power at once.

### Where completion is slow
Lex order suits solving equations, but its bases have far higher degrees and longer fractions than the
default order's. If you only simplify and compare, use the default.

| Equations | In lex order |
|-|-|
| Three in x, y and z, with four terms of degree up to 3 and one-digit coefficients | Usually under 0.1 s. The slowest that a search found takes about 5 s |
| The same with degree up to 4 | Often seconds. Of 40 that were drawn, two took nearly 20 s and one longer |
| The cyclic 6-roots | 5 s, against 0.3 s in the default order |
| Katsura 5 | 8 s, where Katsura 6 takes 0.5 s in the default order |

The graded orders are slow mainly when there are more equations than variables, as fractions then swell on
the way to even a tiny basis. These equations are in x, y and z, with four terms and one-digit coefficients:

| Equations | In the default order |
|-|-|
| Three, of degree up to 6 | About 0.1 s at most, among 60 that were drawn |
| Four, of degree up to 5 | Usually 0.4 s, and up to 3 s among 600. Graded lex is much the same |
| Four, of degree up to 6 | Usually 2 s, and up to 13 s among 24 |

Listing a formula as not zero costs about as much as one more equation. Here one of that kind is listed:

| Equations, and the degree of all | In the default order | In lex order |
|-|-|-|
| Two, up to 3 | Under 0.1 s | Usually 0.05 s, and up to 1 s among 1,500 |
| Two, up to 4 | Under 0.1 s | Usually 0.2 s, and up to 2 s among 40 |
| Three, up to 4 | Usually 0.3 s, and up to 3 s among 60 | Usually 1 s, and up to 5 s among 24 |
| Three, up to 5 | Usually 3 s, and up to 11 s among 24 | Not measured |

Higher degrees, more variables or longer coefficients can take minutes or more, and a budget of a few
thousand steps may then be slow too. To keep to a deadline, call `continued` with a few steps at a time.

When fractions swell, completion starts again by a method that keeps them shorter, within the same
budget. That method takes more steps, so a system that only just sets it off can be slower for it.
In lex order with a list, it cancels in the default order, and then completes what's left in lex. So a
basis that's cut short just then may know less than it did a few steps before.

### Powers, substitution and values
A power of a sum takes at most about twice as long as multiplying by the sum that many times, whether it
comes of `pow`, `substitute` or a basis's `pow`. `(x + y + z + w + 1)^40` has 135,751 terms, and takes
about 3 s.

A huge power that has few terms comes at once only if the powers on the way stay short too. They do for
`x^1000000000`, with or without the equation `x^2 + 1`, and modulo 2 they do for the 2^40th power of a sum.
Modulo 7, `(x + 1)^823543` has just two terms, but the powers on the way are long, and it gave no answer
in 40 s.

With `Rational` coefficients, `substitute` and `evaluate` keep within 20 times the time of Horner's rule,
and usually near it. That holds however many variables are replaced, and even by fractions. A linear
change of all three variables in `(x + y + z + 1)^28` takes about 1 s, and the value of
`1 + x + … + x^10950` at 7300/7301 takes 0.1 s.

Both calls sort the terms first, though `evaluate` only does past degree 8. That takes about a microsecond
for each term or less, so with coefficients that are machine words, a loop of your own can be far quicker.

### Sorting into groups
Each formula is simplified once, which is most of the time for thousands of them: 4,000 with a dozen terms
take about 0.1 s. Coefficients can only be compared with `==`, so the time grows with the square of the
number of groups that first differ in one and the same term's coefficient. That happens with `k*x` for many
numbers k. Sorting 100,000 formulas into 50,000 such groups takes about 13 s.
