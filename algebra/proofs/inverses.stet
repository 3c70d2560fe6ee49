// Why inverses give no false answer: each solution of a model is also one of the extended
// equations, once each inverse is given its value.

part of inverses

// The equations hold at this point, and no listed formula is zero.
pub spec fn is_solution<V: Variable, C: Ring>(
  equations: [Polynomial<V, C>],
  nonzero: [Polynomial<V, C>],
  point: Point<V>,
) -> Bool {
  (every equation in equations { equation.at(point) == whole(0) })
    and every formula in nonzero { formula.at(point) != whole(0) }
}

// The caller's variables have the same values at both points.
internal spec fn extends<V: Variable>(wider: Point<Extended<V>>, point: Point<V>) -> Bool {
  every variable: V {
    value_at(Extended<V>.own(variable), wider) == value_at(variable, point)
  }
}

internal spec fn extended_point<V: Variable, C: Ring>(
  point: Point<V>,
  nonzero: [Polynomial<V, C>],
) -> Point<Extended<V>> {
  opaque

  decreases nonzero.size
  claim extends(result, point)
  claim every at: Size {
    if at < nonzero.size {
      value_at(Extended<V>.inverse(at), result) == nonzero[at].at(point).inverse()
    }
  }

  last = nonzero.last() else return own_values(point.keys(), point)
  earlier = extended_point(point, nonzero[..nonzero.size - 1])
  at = Size.of(nonzero.size - 1) else return earlier
  earlier.with_entry(Extended<V>.inverse(at), last.at(point).inverse())
}

spec fn own_values<V: Variable>(variables: [V], point: Point<V>) -> Point<Extended<V>> {
  claim every variable: V {
    value_at(Extended<V>.own(variable), result)
      == if variables.has(variable) { value_at(variable, point) } else { whole(0) }
  }

  last = variables.last() else return SpecMap()
  own_values(variables[..variables.size - 1], point)
    .with_entry(Extended<V>.own(last), value_at(last, point))
}

// Each variable that has a new name has the same value under it.
spec fn keeps_values<V: Variable, W: Variable>(
  name_of: pure fn(V) -> W?,
  from: Point<V>,
  to: Point<W>,
) -> Bool {
  every variable: V {
    if name_of(variable) returns some(name) { value_at(name, to) == value_at(variable, from) }
  }
}
