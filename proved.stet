// This file is only here for its proofs, and the package's users can't import it.
import ./linkcommunities { cluster }
import ./src/edges { is_standard_form, joins, standardize }

// Two lists of the same edges give the very same hierarchy, however they're ordered, flipped or
// repeated.
pub proof fn order_of_numbers_is_ignored(a: [(Int, Int)], b: [(Int, Int)]) {
  require have_same_edges(a, b)
  claim if cluster(a) returns first and cluster(b) returns second { identical(first, second) }

  if standardize(a) returns first and standardize(b) returns second {
    standard_form_is_unique(first, a, second, b)
  }
}

pub proof fn order_of_texts_is_ignored(a: [(Text, Text)], b: [(Text, Text)]) {
  require have_same_edges(a, b)
  claim if cluster(a) returns first and cluster(b) returns second { identical(first, second) }

  if standardize(a) returns first and standardize(b) returns second {
    standard_form_is_unique(first, a, second, b)
  }
}

pub spec fn have_same_edges<Node: Ordered + Exact>(a: [(Node, Node)], b: [(Node, Node)]) -> Bool {
  (every pair in a { joins(b, pair.0, pair.1) }) and (every pair in b { joins(a, pair.0, pair.1) })
}

proof fn standard_form_is_unique<Node: Ordered + Exact>(
  first: [(Node, Node)],
  a: [(Node, Node)],
  second: [(Node, Node)],
  b: [(Node, Node)],
) {
  require have_same_edges(a, b), is_standard_form(first, a), is_standard_form(second, b)
  claim identical(first, second)

  prove every edge in first { joins(b, edge.0, edge.1) }
  prove every edge in first { joins(second, edge.0, edge.1) }
  prove every edge in first { second.has(edge) }
  prove every edge in second { joins(a, edge.0, edge.1) }
  prove every edge in second { joins(first, edge.0, edge.1) }
  prove every edge in second { first.has(edge) }

  same_members_sorted(first, second, (x, y) => x < y)
}
