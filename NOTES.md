# Notes

## Open questions about the spec
- **When do two formulas "agree"?** Here they agree when their difference is a combination of the
  equations, which is what the spec's second rule describes. That's stricter than having the same
  value at every solution: given only x^2 = 0, the formulas x and 0 are different.
- **What does the budget count?** The spec doesn't say. Here it counts steps of division, and not
  pairs or seconds, since one pair can take any amount of work, and time wouldn't repeat.

## Rules that must always hold
1. The quotients times their divisors, plus the remainder, exactly rebuild the dividend.
2. With a completed basis, polynomials that differ by a combination of the equations reduce
   identically.
3. A basis that the budget cut short never declares two formulas different.
4. Simplifying never changes a formula's value where the equations hold, and two formulas are only
   called the same if they have the same value there.
5. Arithmetic is exact. Nothing is rounded or wrapped, and equal polynomials are `==` however they
   were built.
6. Completion never takes more steps than its budget.

## Other rules
- Where several divisors apply, `divide` uses the first. A divisor that's zero gets the quotient zero.
- Equations that contradict each other complete to the basis [1], and then all formulas are the same.
- A formula may use variables that the equations don't mention.
- `substitute` replaces all its variables at once, and doesn't look inside the replacements.
- Any polynomial to the power 0 is 1, even zero. The zero polynomial has no degree or leading term.
- Variables that a term order doesn't list rank below those that it does, in their own order.
- `terms` and printing use the default order, with the greatest term first. A coefficient whose text
  has a space or an inner sign is put in parentheses.
- `Rational(n, 0)` is a caller's bug, and panics. `Rational.of` returns none for it.
