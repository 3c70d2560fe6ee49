# Reviews

## 2027-01-07, at 53e1354
Two bugs, both minutes of work where seconds would do. I saw no wrong answer and no panic. Times are from
an importing program made by `stet build`, with Text and `Rational`, and up to four runs on four cores.

### Bugs
1. **In lex order, listing one formula as not zero turns 0.01 s into four minutes.**
   - Input: `Basis(equations, 100_000_000, TermOrder.lex(), nonzero)`, with the two equations
     `8*x^2*z - 7*x*y*z - 3*y^3 - 1` and `-7*x^3 + 5*x*y - 6*x*z + 4*z^3`. Let f be
     `7*x^2*y + 5*x*y - 8*x*z - 4`, and list the one formula `f*(x + y)`.
   - Right: the same six divisors as with no list, within seconds. Nothing cancels, which the package
     finds in under 0.01 s in the default order, and with no list it completes in lex in 0.01 s.
     README.md says that a listed formula is like one more equation, and that three cubics in lex
     usually take under 0.1 s, and at worst about 5 s.
   - Seen: the right divisors, after 240 s. Listing `f^2` hadn't finished when I stopped it at 300 s.
     Listing just f took 35 s, as did listing f and `x + y` apart. Of 1,000 drawn models with two such
     cubics and a third one listed, six took between 14 and 38 s, and none of those took 0.3 s with no list.
2. **A power of a sum of several variables takes six minutes, where multiplying it out takes 9 s.**
   - Input: `p.pow(50)`, where p is `x + y + z + w + 1`.
   - Right: its 316,251 terms, in about the time of the plain loop that starts with 1 and calls `mul(p)`
     fifty times, which is 9 s. So the answer's size, which README.md warns of, doesn't explain it.
   - Seen: the right answer, after 362 s. Substituting p for x in `x^50` took 359 s. Given
     `c^2 + s^2 - 1`, `basis.pow(p, 50)` took 351 s, against 14 s for a loop of `basis.mul`. A lower power
     shows it too: `(a + b + c + d + e + f + g + h)^16` took 81 s, against 4 s.

### Known gaps, for the owner to decide
README.md or NOTES.md names each of these.
- A basis that was cut short gives no groups unless all the formulas agree, though the ticket offers the
  call to any basis. Given `x^2 + y^2 - 1` on a budget of 0, `x`, `y` and `x` fail with `CutShort`.
- `groups` is quadratic if formulas only differ in a coefficient. `k*x` for 250,000 values of k, as in a
  500 by 500 matrix, took 44 s, where as many different variables took 0.2 s. 40,000 took 1 s.
- No budget covers `reduce` or `groups`. Given `x^2 + 1`, simplifying `x^1000000000` took 70 s, though
  `basis.pow` finds it at once.
- The budget isn't a time limit. `xi - x(i-1) - h*vi`, in lex with x1600 down to x0 ranked first, took
  12 s on a budget of 10,000.
- The one variable `a b] + [c d` prints just as the sum of `a b` and `c d` does. `groups` keeps them apart.

### What else was tried
- 2,999 drawn models agreed with SymPy on divisors, remainders, groups and consistency, and on
  `substitute` and `derivative`, and `divide` rebuilt its dividend. They had three or four variables, each
  order with drawn rankings, up to four listed formulas, and fractions or numbers modulo 2 or 7. Their
  formulas were built to agree, with many ties. Each began on a budget of up to 60, where it declared
  nothing false, and was then continued.
- `groups` with an empty list, 250,000 copies of one formula, the largest degree and one beyond it, the
  least Int as a coefficient, and variables named `1`, `inverse(0)` and nothing at all.
- These were prompt: 100 dense linear equations, a rotation matrix, 1,600 circles, 1,600-step
  recurrences, and a contradiction before or after 200 other equations. Nothing slow came of 400 drawn
  calls of `compare` on small budgets in lex, or of drawn lists in the graded orders.

## 2027-01-08, at b29cdb0
Three more bugs, all minutes of work where seconds would do. I saw no wrong answer and no panic. The code
hasn't changed since the review above, so its bugs and gaps still stand. Times were taken as they were there.

### Bugs
1. **In the default order, four short equations with a tiny basis don't complete in nine minutes.**
   - Input: `Basis(equations, 1_000_000_000)`, with no list, and these equations:
     - `-7*x^4*y + x^3*y^2 - 6*x^3*y + 5*y*z^5`
     - `9*x^3*y^2 + 7*z^6 + 5`
     - `-4*x^4*y*z - 2*x^2*y*z^2 - 2*y^3*z^3 - y`
     - `-x^4*y*z - x^4*z^2 - 5*x^2*y^3`
   - Right: the divisors `y`, `x^4` and `z^6 + 5/7`, in seconds. The package itself finds them in under
     6 s if the caller pads each term up to its equation's degree with a new, least variable, completes
     that, sets the variable to 1 in the divisors, and completes those. Modulo 32,003 it takes 0.02 s.
     README.md gives the default order as the way to avoid lex's long fractions, and says that completion
     changes its method when fractions swell.
   - Seen: no answer when I stopped it at 560 s. A modest budget doesn't help: the first 1,000 steps took
     0.2 s, the next 1,000 took 26 s, and the third 1,000 hadn't come back after six more minutes.
   - One that finishes: these four took 127 s to give `y`, `z^2` and `x^3*z`, against 4 s by that route.
     - `-3*x*y*z^3 - 6*y^2*z^2 + 8*y - z^5`
     - `-3*x^2*z^4 + 3*y^4*z - 5*z^2`
     - `2*x^3*z + 7*x^2*y^2*z - 8*x*y^2*z^2 + 3*x*z^4`
     - `-8*x^3*y^2*z - 6*x^3*z + x*y^5 + 5*y^3*z^2`
   - Milder cases are common. Of 200 drawn models of four equations in x, y and z, with four terms of
     degree up to 5, 48 took over 3 s. None did with degree up to 4. `graded_lex` has such cases too.
2. **A linear change of three variables takes 159 s, where Horner's rule takes 1 s.**
   - Input: `(x + y + z + 1)^28`, which has 4,495 terms. In one call of `substitute`, replace x with
     `x + 2*y + 2*z + 1`, y with `2*x + y - 2*z + 1`, and z with `2*x - 2*y + z + 1`.
   - Right: `(5*x + y + z + 4)^28`, which has as many terms, in seconds. Horner's rule, in one variable
     after another, gets it in 1.1 s with the package's own `mul` and `add`. README.md says that a test
     holds `substitute` to within 20 times that rule's time, but the test replaces only one variable.
   - Seen: the right answer, after 159 s. A dense formula of degree 20 took 14 s, against 0.2 s. This
     isn't the slow `pow` of the review above, since raising `5*x + y + z + 4` to the 28th takes 0.08 s.
3. **Evaluating a long polynomial at a fraction takes 107 s, where Horner's rule takes 0.4 s.**
   - Input: `1 + x + x^2 + … + x^10950`, and `evaluate(_ => Rational(7300, 7301))`. That's the present
     value of 30 years of daily payments, at 5% a year.
   - Right: `(1 - x^10951)/(1 - x)` at that x, in about a second. Horner's rule gets it in 0.4 s with the
     package's own `mul` and `add`, so the answer's length doesn't explain it.
   - Seen: the right fraction, after 107 s. Substituting that constant for x took 109 s. With one-digit
     coefficients at 201/200, degree 3,000 took 1.2 s and degree 10,000 took 34 s.

### What else was tried
- 1,500 drawn models modulo 32,003, most with a list, in each order with drawn rankings. Each gave the same
  divisors three ways: with `is_swollen` never true; with it always true, the equations and list reversed,
  and a few steps at a time; and with it sometimes true, and the list multiplied into one formula.
- 30,000 sums, products and quotients of `Rational`s agreed with Python's, in lowest terms. They had
  thousands of bits, shared factors, and limbs at the edges of 64 bits.
- A caller with records, Chars and Ints as variables, and with complex fractions, `big.Integer` and
  numbers modulo 6 as coefficients, got the right answers and printed them well. It also passed
  `stet release`, though proving the package's claims made that take three minutes.
- Continuing a copy of a basis, or a complete one, the largest Int as a budget and as the exponent of
  `basis.pow`, and dividing by no divisors, by zero and by one divisor twice.
- These were prompt: 13,000 drawn systems of three cubics in lex (at worst 4 s, where NOTES.md allows 10),
  the cyclic 6-roots one step at a time, 10,000 equations that each give a variable a value, 1,600
  equations `mi*ai - fi` completed with each mi listed, and all 1,225 differences of 50 variables listed.
