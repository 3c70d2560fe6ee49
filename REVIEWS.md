# Reviews

## 2027-01-07, at 53e1354
Two bugs, both minutes of work where seconds would do. I saw no wrong answer and no panic. Times are from
an importing program made by `stet build`, with Text and `Rational`, and up to four runs on four cores.

### Bugs
1. **In lex order, listing one formula as not zero turns 0.01 s into four minutes.**
   - Input: `Basis(equations, 100_000_000, TermOrder.lex(), nonzero)`, with the two equations
     `8*x^2*z - 7*x*y*z - 3*y^3 - 1` and `-7*x^3 + 5*x*y - 6*x*z + 4*z^3`. Let f be
     `7*x^2*y + 5*x*y - 8*x*z - 4`, and list the one formula `f*(x + y)`.
   - Right: the same six divisors as with no list, within seconds. Nothing cancels, which the package
     finds in under 0.01 s in the default order, and with no list it completes in lex in 0.01 s.
     README.md says that a listed formula is like one more equation, and that three cubics in lex
     usually take under 0.1 s, and at worst about 5 s.
   - Seen: the right divisors, after 240 s. Listing `f^2` hadn't finished when I stopped it at 300 s.
     Listing just f took 35 s, as did listing f and `x + y` apart. Of 1,000 drawn models with two such
     cubics and a third one listed, six took between 14 and 38 s, and none of those took 0.3 s with no list.
2. **A power of a sum of several variables takes six minutes, where multiplying it out takes 9 s.**
   - Input: `p.pow(50)`, where p is `x + y + z + w + 1`.
   - Right: its 316,251 terms, in about the time of the plain loop that starts with 1 and calls `mul(p)`
     fifty times, which is 9 s. So the answer's size, which README.md warns of, doesn't explain it.
   - Seen: the right answer, after 362 s. Substituting p for x in `x^50` took 359 s. Given
     `c^2 + s^2 - 1`, `basis.pow(p, 50)` took 351 s, against 14 s for a loop of `basis.mul`. A lower power
     shows it too: `(a + b + c + d + e + f + g + h)^16` took 81 s, against 4 s.

### Known gaps, for the owner to decide
README.md or NOTES.md names each of these.
- A basis that was cut short gives no groups unless all the formulas agree, though the ticket offers the
  call to any basis. Given `x^2 + y^2 - 1` on a budget of 0, `x`, `y` and `x` fail with `CutShort`.
- `groups` is quadratic if formulas only differ in a coefficient. `k*x` for 250,000 values of k, as in a
  500 by 500 matrix, took 44 s, where as many different variables took 0.2 s. 40,000 took 1 s.
- No budget covers `reduce` or `groups`. Given `x^2 + 1`, simplifying `x^1000000000` took 70 s, though
  `basis.pow` finds it at once.
- The budget isn't a time limit. `xi - x(i-1) - h*vi`, in lex with x1600 down to x0 ranked first, took
  12 s on a budget of 10,000.
- The one variable `a b] + [c d` prints just as the sum of `a b` and `c d` does. `groups` keeps them apart.

### What else was tried
- 2,999 drawn models agreed with SymPy on divisors, remainders, groups and consistency, and on
  `substitute` and `derivative`, and `divide` rebuilt its dividend. They had three or four variables, each
  order with drawn rankings, up to four listed formulas, and fractions or numbers modulo 2 or 7. Their
  formulas were built to agree, with many ties. Each began on a budget of up to 60, where it declared
  nothing false, and was then continued.
- `groups` with an empty list, 250,000 copies of one formula, the largest degree and one beyond it, the
  least Int as a coefficient, and variables named `1`, `inverse(0)` and nothing at all.
- These were prompt: 100 dense linear equations, a rotation matrix, 1,600 circles, 1,600-step
  recurrences, and a contradiction before or after 200 other equations. Nothing slow came of 400 drawn
  calls of `compare` on small budgets in lex, or of drawn lists in the graded orders.
