// Facts about sums that several proofs need.

// Two lists have the same sum if their terms are the same, position by position.
pub proof fn same_terms<A: Exact, B: Exact>(a: [A], b: [B], f: fn(A) -> Int, g: fn(B) -> Int) {
  require a.size == b.size, every at in 0..a.size { f(a[at]) == g(b[at]) }
  decreases a.size
  claim a.sum(f) == b.sum(g)

  if a.size > 0 { same_terms(a[..a.size - 1], b[..b.size - 1], f, g) }
}
