// Finds which polynomials in a list are equal.
//
// A caller's coefficients can't be hashed or sorted, and only have `==`. Comparing whole
// polynomials would pass over the terms that they begin with again for each pair. So this keeps a
// trie of their terms, where a polynomial is only compared with another at the term where they
// part.

part proofs/groups

import ./monomial { Monomial }
import ./polynomial { Polynomial }
import ./ring { Ring }
import ./terms { Term }
import ./variable { Variable }

// Returns the positions of each distinct polynomial, in the order that they first appear.
internal fn group_equal<V: Variable, C: Ring>(polynomials: [Polynomial<V, C>]) -> List<List<Size>> {
  claim is_partition(result, polynomials.size) and is_in_order(result)
  claim every g, group in result {
    every h, other in result {
      every a in group {
        every b in other { (polynomials[a] == polynomials[b]) == (g == h) }
      }
    }
  }

  var trie = Trie<V, C> {}, nodes = List<Node>()
  for at, each in polynomials {
    invariant trie.is_tree() and nodes.size == at
    invariant every i in 0..at { trie.find(polynomials[i].terms) == nodes[i] }

    spec before = trie
    nodes.push(trie.add(each.terms))
    prove every i in 0..at { trie.find(polynomials[i].terms) == nodes[i] } by {
      paths_are_kept(before, trie, polynomials[i].terms)
    }
  }

  prove every a in 0..nodes.size {
    every b in 0..nodes.size { (polynomials[a] == polynomials[b]) == (nodes[a] == nodes[b]) }
  } by {
    paths_are_unique(trie, polynomials[a].terms, polynomials[b].terms)
  }

  positions_of_each(nodes)
}

fn positions_of_each(nodes: [Node]) -> List<List<Size>> {
  claim is_partition(result, nodes.size) and is_in_order(result)
  claim every g, group in result {
    every h, other in result {
      every a in group {
        every b in other { (nodes[a] == nodes[b]) == (g == h) }
      }
    }
  }

  var groups = Map<Node, List<Size>>()
  for at, node in nodes {
    invariant every key, group in groups {
      not group.is_empty() and is_rising(group) and every i in group { i < at and nodes[i] == key }
    }

    invariant every i in 0..at { groups.get(nodes[i]) is some(group) and group.has(i) }
    invariant is_in_order(groups.values())

    groups.get_or_insert(node, []).push(at)
  }

  groups.values()
}

// Each position below the count is in exactly one group, and no group is empty or has any other.
pub spec fn is_partition(groups: [List<Size>], count: Int) -> Bool {
  (every group in groups {
    not group.is_empty() and every at in group { at < count }
  })
    and (every at: Size {
      at >= count or any group in groups { group.has(at) }
    })
    and every h in 0..groups.size {
      every g in 0..h {
        every at in groups[g] { not groups[h].has(at) }
      }
    }
}

// Each group's positions rise, and so do the groups' first positions.
pub spec fn is_in_order(groups: [List<Size>]) -> Bool {
  (every group in groups { not group.is_empty() and is_rising(group) })
    and every g in 1..groups.size { groups[g - 1][0] < groups[g][0] }
}

spec fn is_rising(positions: [Size]) -> Bool {
  every i in 1..positions.size { positions[i - 1] < positions[i] }
}

// Stands for the terms on the path to it. The root is 0, and has none.
type Node = Size

type Trie<V: Variable, C: Ring> {
  // The ways on from a node by a term with this monomial.
  branches: Map<(Node, Monomial<V>), List<Branch<C>>> = Map(),
  newest: Node = 0,
}

data Branch<C: Ring> { coefficient: C, child: Node }

// Returns the node for these terms, which is new unless they've been seen.
fn Trie.add(edit self, terms: [Term<V, C>]) -> Node {
  proved require @is_tree()
  claim @is_tree() and @extends(old self) and @find(terms) == result

  var node: Node = 0
  for at, term in terms {
    invariant @is_tree() and @extends(old self) and @find(terms[..at]) == node

    spec before = self
    node = @child(node, term) else @add_child(node, term)
    proof paths_are_kept(before, self, terms[..at])
  }

  node
}

fn Trie.child(self, parent: Node, term: Term<V, C>) -> Node? {
  claim result == @step(parent, term)

  branches = try @branches.get((parent, term.monomial))
  branches.first_where(branch => branch.coefficient == term.coefficient)?.child
}

fn Trie.add_child(edit self, parent: Node, term: Term<V, C>) -> Node {
  proved require @is_tree(), @step(parent, term) is none
  claim @is_tree() and @extends(old self) and @step(parent, term) == result

  @newest += 1
  branch = Branch { coefficient: term.coefficient, child: @newest }
  @branches.get_or_insert((parent, term.monomial), []).push(branch)
  @newest
}
