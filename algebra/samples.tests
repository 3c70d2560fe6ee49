// Small values that tests can generate.

import ./monomial { Monomial }
import ./term_order { TermOrder }
import ./variable { Variable }

// A variable type such as a caller would bring.
pub type Axis = x | y | z

pub Axis is Variable {
  fn comes_before(self, other: Axis) -> Bool { Int(self) < Int(other) }
}

pub type SmallExponent = Int where 0 <= it <= 3

// The exponents of x, y and z.
pub type Exponents = [SmallExponent; 3]

pub fn monomial_of(exponents: [Int]) -> Monomial<Axis> {
  var product = Monomial<Axis>.one()
  for at, axis in Axis.all { product = product.mul(Monomial(axis, exponents[at])) }
  product
}

pub type OrderChoice = lex(List<Axis>) | graded_lex(List<Axis>) | graded_reverse_lex(List<Axis>)

pub fn order_of(choice: OrderChoice) -> TermOrder<Axis> {
  match choice {
    :lex(first) => TermOrder.lex(first)
    :graded_lex(first) => TermOrder.graded_lex(first)
    :graded_reverse_lex(first) => TermOrder.graded_reverse_lex(first)
  }
}
