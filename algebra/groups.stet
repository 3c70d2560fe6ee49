// Finds which polynomials in a list are equal.
//
// A caller's coefficients can't be hashed or sorted, and only have `==`. Comparing whole
// polynomials would pass over the terms that they begin with again for each pair. So this keeps a
// trie of their terms, where a polynomial is only compared with another at the term where they
// part.

import ./monomial { Monomial }
import ./polynomial { Polynomial }
import ./ring { Ring }
import ./terms { Term }
import ./variable { Variable }

// Returns the positions of each distinct polynomial, in the order that they first appear.
internal fn group_equal<V: Variable, C: Ring>(polynomials: [Polynomial<V, C>]) -> List<List<Size>> {
  var trie = Trie<V, C> {}, groups = Map<Node, List<Size>>()
  for at, each in polynomials { groups.get_or_insert(trie.add(each.terms), []).push(at) }
  groups.values()
}

// Stands for the terms on the path to it. The root is 0, and has none.
type Node = Size

type Trie<V: Variable, C: Ring> {
  // The ways on from a node by a term with this monomial.
  branches: Map<(Node, Monomial<V>), List<Branch<C>>> = Map(),
  newest: Node = 0,
}

data Branch<C: Ring> { coefficient: C, child: Node }

// Returns the node for these terms, which is new unless they've been seen.
fn Trie.add(edit self, terms: [Term<V, C>]) -> Node {
  var node: Node = 0
  for term in terms { node = @child(node, term) else @add_child(node, term) }
  node
}

fn Trie.child(self, parent: Node, term: Term<V, C>) -> Node? {
  branches = try @branches.get((parent, term.monomial))
  branches.first_where(branch => branch.coefficient == term.coefficient)?.child
}

fn Trie.add_child(edit self, parent: Node, term: Term<V, C>) -> Node {
  @newest += 1
  branch = Branch { coefficient: term.coefficient, child: @newest }
  @branches.get_or_insert((parent, term.monomial), []).push(branch)
  @newest
}
