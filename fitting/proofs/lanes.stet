// Why a step leaves alone the results of the lanes that have stopped.

part of lanes

spec fn has_advanced(
  before: Search,
  after: Search,
  tried: Equations<F64>,
  is_searching: Bool,
) -> Bool {
  if is_searching { identical(after, before.advance(tried)) } else { has_same_best(before, after) }
}

spec fn has_same_best(a: Search, b: Search) -> Bool {
  identical(a.best, b.best) and identical(a.sums, b.sums)
}
