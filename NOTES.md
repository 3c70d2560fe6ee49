# Notes

## Rules that must always hold
1. The quotients times their divisors, plus the remainder, exactly rebuild the dividend.
2. With a completed basis, formulas that are the same reduce identically. They're the same exactly when
   their difference, times some product of the formulas that are listed as not zero, is a combination of
   the equations. The product may repeat a formula, or have none.
3. A basis that the budget cut short never declares two formulas different, or its model consistent.
   So it never puts two formulas in separate groups.
4. Wherever the equations hold and no listed formula is zero, simplifying keeps a formula's value, and
   formulas that are called the same are equal. If there's such a point, the model is never called
   contradictory.
5. Arithmetic is exact. Nothing is rounded or wrapped, and equal polynomials are `==` however they
   were built.
6. Completion never takes more steps than its budget. All of its dividing and all of its choosing of
   pairs count against it, including what the list causes, so a modest budget comes back promptly from
   a model with many short equations.
7. A completed basis is the one reduced basis, in its order, of all formulas that are the same as zero,
   however the budget was split. Each divisor of a basis that was cut short is the same as zero too.
8. A printed variable never passes for a number, a sum or a negation. Nothing inside square brackets is
   escaped, so this doesn't cover a text with an unmatched `]` of its own, such as `a] + [b`.
9. Answers have only the caller's own variables, even from a basis that was cut short. No name is
   reserved.
10. When formulas are sorted into groups, each position is in exactly one group, and no group is empty.
    Formulas that share a group are the same, and formulas in separate groups are different.

## Other rules
- With `Rational` coefficients, each of these takes at most 10 seconds, and a smaller budget comes back
  as promptly:

  | Call | Input | Order |
  |-|-|-|
  | Completing | Three formulas in three variables, each with up to four terms of degree at most 3 and small whole coefficients. All are equations, or two are and the third is listed as not zero | Lex, however the variables are ranked |
  | Completing | Four equations in three variables, each with up to four terms of degree at most 5 and one-digit coefficients | Either graded order |
  | Completing | The 30 equations `(xi - x(i-1))*(ui - vi)`, with each `xi - x(i-1)` listed | The default, or lex |
  | Completing | The cyclic 6-roots, with their first variable listed | The default |
  | A budget of 10,000 | Up to 1,600 equations such as `m*ai - fi` or `xi - x(i-1) - h*vi`. Also the latter with h and each `xi - x(i-1)` listed, and `mi*ai - fi` with each mi listed | The default, or lex. This leaves out rankings that make the divisors very long, as x1600 down to x0 does in lex |
  | Sorting into groups | The 4,000 formulas `x^20 + k` and `(1 - y^2)^10 + k`, given `x^2 + y^2 - 1` | The default |

- In the default order, the cyclic 6-roots complete within 25,966 steps, and ten equations `m*ai - fi`
  within 1,360. Otherwise how far a given budget gets isn't fixed, and nor are the divisors of a basis
  that was cut short.
- Sorting into groups simplifies every formula, even a lone one. So it fails with `DegreeOverflow` if
  `reduce_partly` would for any of them, and that comes before `CutShort`.
- Where several divisors apply, `divide` uses the first. A divisor that's zero gets the quotient zero.
- A formula that's simplified or compared may use variables that the equations don't mention.
- `substitute` replaces all its variables at once, and doesn't look inside the replacements.
- If `evaluate` can't get several values, it fails for the one that comes first in `terms`.
- Any polynomial to the power 0 is 1, even zero. The zero polynomial has no degree or leading term.
- Variables that a term order doesn't list rank below those that it does, in their own order.
- `terms` and printing use the default order, with the greatest term first. A coefficient whose text
  has a space or an inner sign is put in parentheses.
- In a variable's text, ASCII white space includes the vertical tab.
- `Rational(n, 0)` is a caller's bug, and panics. `Rational.of` returns none for it.
