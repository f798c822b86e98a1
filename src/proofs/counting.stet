// Lemmas for adding up or counting the same things in two different ways.

// Two sums are equal if each term of the first is a different term of the second, and the second's
// other terms are zero.
pub proof fn sums_match<A: Exact, B: Exact>(
  xs: [A],
  f: fn(A) -> Int,
  ys: [B],
  g: fn(B) -> Int,
  partner: fn(A) -> B,
) {
  require xs.all_distinct(partner), ys.all_distinct(y => y)
  require every x in xs { ys.has(partner(x)) and f(x) == g(partner(x)) }
  require every y in ys {
    g(y) == 0 or any x in xs { partner(x) == y }
  }

  decreases xs.size
  claim xs.sum(f) == ys.sum(g)

  if xs.last() is some(last) and ys.find_where(y => y == partner(last)) is some(at) {
    sums_match(xs[..xs.size - 1], f, ys.without(at), g, partner)
  }
}

pub proof fn counts_match<A: Exact, B: Exact>(
  xs: [A],
  f: fn(A) -> Bool,
  ys: [B],
  g: fn(B) -> Bool,
  partner: fn(A) -> B,
) {
  require xs.all_distinct(partner), ys.all_distinct(y => y)
  require every x in xs { ys.has(partner(x)) and f(x) == g(partner(x)) }
  require every y in ys {
    not g(y) or any x in xs { partner(x) == y }
  }

  claim xs.count(f) == ys.count(g)

  sums_match(xs, x => Int(f(x)), ys, y => Int(g(y)), partner)
}

pub proof fn range_has_each_once(size: Int) {
  claim every number in 0..size { range_list(0, size).has(number) }
  claim range_list(0, size).all_distinct(number => number)
}
