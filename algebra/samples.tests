// Small values that tests can generate.

import ./monomial { Monomial }
import ./variable { Variable }

// A variable type such as a caller would bring.
pub type Axis = x | y | z

pub Axis is Variable {
  fn comes_before(self, other: Axis) -> Bool { Int(self) < Int(other) }
}

pub type SmallExponent = Int where 0 <= it <= 3

// The exponents of x, y and z.
pub type Exponents = [SmallExponent; 3]

pub fn monomial_of(exponents: [Int]) -> Monomial<Axis> {
  var product = Monomial<Axis>.one()
  for at, axis in Axis.all { product = product.mul(Monomial(axis, exponents[at])) }
  product
}
