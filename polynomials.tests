// A coefficient type that's declared outside the package's modules, as in README.md.
data Bit { is_set: Bool }

Bit is Ring, Field {
  fn zero() -> Bit { Bit { is_set: false } }
  fn one() -> Bit { Bit { is_set: true } }
  fn add(self, other: Bit) -> Bit { Bit { is_set: @is_set != other.is_set } }
  fn neg(self) -> Bit { self }
  fn mul(self, other: Bit) -> Bit { Bit { is_set: @is_set and other.is_set } }

  fn div(self, divisor: Bit) -> Bit? {
    if divisor.is_set { self } else { none }
  }

  fn is_swollen(self) -> Bool { false }
}

test "a caller's own coefficients can decide logic" {
  (a, b) = (Polynomial<Char, Bit>.variable('a'), Polynomial<Char, Bit>.variable('b'))
  logic = Basis([a.pow(2).sub(a), b.pow(2).sub(b)], budget: 100)
  expect logic.compare(a.add(b).pow(2), a.add(b)) == :same
  expect logic.compare(a.mul(b), a) == :different
}

expect "{CutShort {}}" == "the budget ran out before the basis was complete"
expect "{DegreeOverflow {}}" == "a term's degree is too large for a 64-bit integer"
