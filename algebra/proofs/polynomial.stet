// Ties the claims about polynomials to the proofs about their terms.

part of polynomial

proof fn same_combination<V: Variable, C: Field>(
  a: [Polynomial<V, C>],
  b: [Polynomial<V, C>],
  a_runs: [List<Term<V, C>>],
  b_runs: [List<Term<V, C>>],
  point: Point<V>,
) {
  require a.size == b.size, a_runs.size == a.size, b_runs.size == a.size
  require every i in 0..a.size { a[i].at(point) == total(a_runs[i], point) }
  require every i in 0..a.size { b[i].at(point) == total(b_runs[i], point) }
  decreases a.size
  claim sum_of_products(a, b, point) == combination(a_runs, b_runs, point)

  last = a.size - 1
  if last >= 0 {
    same_combination(a[..last], b[..last], a_runs[..last], b_runs[..last], point)
  }
}

proof fn terms_of_parts<V: Variable, C: Ring>(parts: [Polynomial<V, C>], point: Point<V>) {
  decreases parts.size
  claim total(parts.flat_map(part => part.terms), point) == sum_at(parts, point)

  if parts.last() is some(last) {
    earlier = parts[..parts.size - 1]
    terms_of_parts(earlier, point)
    terms.total_of_join(earlier.flat_map(part => part.terms), last.terms, point)
  }
}
