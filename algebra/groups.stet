// Finds which polynomials in a list are equal.

import ./polynomial { Polynomial }
import ./ring { Ring }
import ./variable { Variable }

// Returns the positions of each distinct polynomial, in the order that they first appear.
internal fn group_equal<V: Variable, C: Ring>(polynomials: [Polynomial<V, C>]) -> List<List<Size>> {
  var groups = List<List<Size>>()
  for at, each in polynomials {
    if groups.find_where(group => polynomials[group[0]] == each) is some(found) {
      groups[found].push(at)
    } else {
      groups.push([at])
    }
  }

  groups
}
