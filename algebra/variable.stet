// What the package asks of a variable type.

part proofs/variable

import ./vectors { Place }

pub trait Variable: Key + Copy + Owned {
  // Puts the variables in a row, as `<` does numbers: of two different variables exactly one comes
  // before the other, and if a is before b and b is before c, then a is before c. Earlier variables
  // are printed first, and are the greater ones in a term order.
  comes_before(self, other: Self) -> Bool uses nothing
    claim if Self.row_size() > 0 { result == (@place_in_row() < other.place_in_row()) }

  // How many places that row has, and which is this variable's. Only the package's proofs use
  // these. Leave them out of your own type, and the claims about term orders say nothing about it.
  spec row_size() -> Int { 0 }
  spec place_in_row(self) -> Int { 0 }
}

// Each variable of this type has a place of its own in the row.
pub spec fn has_places<V: Variable>() -> Bool {
  opaque
  V.row_size() > 0 and every a: V {
    0 <= a.place_in_row() < V.row_size()
      and every b: V { a.place_in_row() != b.place_in_row() or identical(a, b) }
  }
}

internal spec fn place_of<V: Variable>(variable: V) -> Place {
  opaque

  claim result.index >= 0
  claim if has_places<V>() {
    result.index == variable.place_in_row() and result.index < V.row_size()
  }

  Place { index: max(variable.place_in_row(), 0) }
}

Text is Variable {
  fn comes_before(self, other: Text) -> Bool {
    proof texts_keep_order(@bytes, other.bytes, longest_text())
    self < other
  }

  spec fn row_size() -> Int { text_count(longest_text()) }
  spec fn place_in_row(self) -> Int { texts_before(@bytes, longest_text()) }
}

Char is Variable {
  fn comes_before(self, other: Char) -> Bool { self < other }
}

Int is Variable {
  fn comes_before(self, other: Int) -> Bool { self < other }
}

internal type Position = before | same | after

// Returns where a is in relation to b.
internal fn position<V: Variable>(a: V, b: V) -> Position {
  claim (result is :same) == (a == b)
  claim if has_places<V>() {
    (result is :before) == (place_of(a).index < place_of(b).index)
  }

  claim if has_places<V>() {
    (result is :after) == (place_of(a).index > place_of(b).index)
  }

  if a == b { return :same }
  is_before = a.comes_before(b)

  // With a tie, a * b and b * a would pass for different formulas.
  if is_before == b.comes_before(a) {
    panic("of two different variables, exactly one has to come before the other")
  }

  if is_before { :before } else { :after }
}
