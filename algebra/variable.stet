// What the package asks of a variable type.

pub trait Variable: Key + Copy + Owned {
  // Puts the variables in a row, as `<` does numbers: of two different variables exactly one comes
  // before the other, and if a is before b and b is before c, then a is before c. Earlier variables
  // are printed first, and are the greater ones in a term order.
  comes_before(self, other: Self) -> Bool uses nothing
}

Text is Variable {
  fn comes_before(self, other: Text) -> Bool { self < other }
}

Char is Variable {
  fn comes_before(self, other: Char) -> Bool { self < other }
}

Int is Variable {
  fn comes_before(self, other: Int) -> Bool { self < other }
}

internal type Position = before | same | after

// Returns where a is in relation to b.
internal fn position<V: Variable>(a: V, b: V) -> Position {
  if a == b { return :same }
  is_before = a.comes_before(b)

  // With a tie, a * b and b * a would pass for different formulas.
  if is_before == b.comes_before(a) {
    panic("of two different variables, exactly one has to come before the other")
  }

  if is_before { :before } else { :after }
}
