// Why two lists of terms lead to one node of the trie exactly if they're equal.

part of groups

spec fn Trie.step(self, parent: Node, term: Term<V, C>) -> Node? {
  branches = @branches.get((parent, term.monomial)) else return none
  branches.first_where(branch => branch.coefficient == term.coefficient)?.child
}

// The node that these terms lead to from the root.
spec fn Trie.find(self, terms: [Term<V, C>]) -> Node? {
  last = terms.last() else return 0
  parent = @find(terms[..terms.size - 1]) else return none
  @step(parent, last)
}

// No step leads to the root, and no two lead to the same node.
spec fn Trie.is_tree(self) -> Bool {
  every parent: Node {
    every term: Term<V, C> {
      if @step(parent, term) is some(child) {
        0 < child <= @newest and every other_parent: Node {
          every other_term: Term<V, C> {
            if @step(other_parent, other_term) == child {
              other_parent == parent and other_term == term
            }
          }
        }
      }
    }
  }
}

spec fn Trie.extends(self, earlier: Trie<V, C>) -> Bool {
  every parent: Node {
    every term: Term<V, C> {
      if earlier.step(parent, term) is some(child) { @step(parent, term) == child }
    }
  }
}

proof fn paths_are_kept<V: Variable, C: Ring>(
  earlier: Trie<V, C>,
  later: Trie<V, C>,
  terms: [Term<V, C>],
) {
  require later.extends(earlier)
  decreases terms.size
  claim if earlier.find(terms) is some(node) { later.find(terms) == node }

  if not terms.is_empty() { paths_are_kept(earlier, later, terms[..terms.size - 1]) }
}

proof fn paths_are_unique<V: Variable, C: Ring>(
  trie: Trie<V, C>,
  a: [Term<V, C>],
  b: [Term<V, C>],
) {
  require trie.is_tree()
  decreases a.size
  claim if trie.find(a) is some(node) and trie.find(b) == node { a == b }

  if not a.is_empty() and not b.is_empty() {
    paths_are_unique(trie, a[..a.size - 1], b[..b.size - 1])
  }
}
