# Notes

## Open questions about the spec
1. Should a `]` inside a bracketed variable be marked somehow? Nothing is escaped, as the owner asked,
   so the one variable `a] + [b` prints as `[a] + [b]`. That passes for a sum, against rule 8.

## Rules that must always hold
1. The quotients times their divisors, plus the remainder, exactly rebuild the dividend.
2. With a completed basis, polynomials that differ by a combination of the equations reduce
   identically.
3. A basis that the budget cut short never declares two formulas different.
4. Simplifying never changes a formula's value where the equations hold, and two formulas are only
   called the same if they have the same value there.
5. Arithmetic is exact. Nothing is rounded or wrapped, and equal polynomials are `==` however they
   were built.
6. Completion never takes more steps than its budget. All of its dividing and all of its choosing of
   pairs count against it, so a modest budget comes back promptly from a model with many short
   equations.
7. A completed basis is the one reduced basis for its equations and order, however the budget was
   split.
8. A printed variable never passes for a number, a sum or a negation.

## Other rules
- With `Rational` coefficients, three equations in three variables, each with up to four terms of
  degree at most 3 and small whole coefficients, complete within 10 seconds in lex order, however the
  variables are ranked. A smaller budget comes back as promptly.
- For up to 1,600 equations such as `m*ai - fi` or `xi - x(i-1) - h*vi`, in the default order or in lex,
  a budget of up to 10,000 comes back within 10 seconds.
- In the default order, the cyclic 6-roots complete within 25,966 steps, and ten equations `m*ai - fi`
  within 1,360. Otherwise how far a given budget gets isn't fixed, and nor are the divisors of a basis
  that was cut short.
- Repeating `continued` completes the basis, even with one step at a time.
- Where several divisors apply, `divide` uses the first. A divisor that's zero gets the quotient zero.
- Equations that contradict each other complete to the basis [1], and then all formulas are the same.
- A formula may use variables that the equations don't mention.
- `substitute` replaces all its variables at once, and doesn't look inside the replacements.
- Any polynomial to the power 0 is 1, even zero. The zero polynomial has no degree or leading term.
- Variables that a term order doesn't list rank below those that it does, in their own order.
- `terms` and printing use the default order, with the greatest term first. A coefficient whose text
  has a space or an inner sign is put in parentheses.
- In a variable's text, ASCII white space includes the vertical tab.
- `Rational(n, 0)` is a caller's bug, and panics. `Rational.of` returns none for it.
