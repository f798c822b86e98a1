// The rules that compare calls, or that run from a caller's list to a cut. This file is only here
// for its proofs, and the package's users can't import it.
//
// Stet proves a generic function only for the types that something calls it with. So each rule is
// written once, `use_every_rule` calls them all, and the three `for_…` functions name the types of
// node that they're proved for.
import ./linkcommunities { Cut, Hierarchy, WeightedHierarchy, cluster, cluster_weighted }
import ./src/communities { times_listed }
import ./src/edges { is_standard_form, joins, no_weights, standardize }
import ./src/proofs/scaling {
  are_all, are_scaled, equal_weights_link_as_none_do, link_alike, scaled_weights_link_alike,
}
import ./src/weighted_edges { is_summed_form, listed_weight, pairs_of, standardize_weighted }

pub fn for_numbers(entries: [(Int, Int, Int)]) { use_every_rule(entries) }
pub fn for_texts(entries: [(Text, Text, Int)]) { use_every_rule(entries) }
pub fn for_strs(entries: [(Str, Str, Int)]) { use_every_rule(entries) }

// The arguments here don't matter, as each rule is proved for all that it could be given.
fn use_every_rule<Node: Ordered + Key + Copy>(entries: [(Node, Node, Int)]) {
  pairs = entries.map(((a, b, _)) => (a, b))
  (plain, weighted) = (cluster(pairs), cluster_weighted(entries))

  // No proof needs these steps, but without them the rules wouldn't be proved for Text or Str.
  proof {
    order_is_ignored(pairs, pairs)
    splitting_is_ignored(entries, entries)
    scale_is_ignored(weighted, weighted.weights, 1)
  }

  _ = raise_limit(plain, weighted, 2, 3)
  _ = cut_of(pairs, 0)

  // These have their claims in the package.
  _ = (plain.best_cut().bridges(), weighted.best_cut().bridges())
}

// Two lists of the same edges give the very same hierarchy, however they're ordered, flipped or
// repeated.
pub proof fn order_is_ignored<Node: Ordered + Key + Copy>(a: [(Node, Node)], b: [(Node, Node)]) {
  require have_same_edges(a, b)
  claim if cluster(a) returns first and cluster(b) returns second { identical(first, second) }

  if standardize(a) returns first and standardize(b) returns second {
    standard_form_is_unique(first, a, second, b)
  }
}

// Two weighted lists give the very same hierarchy if each edge's weights add up to the same,
// however they're ordered, flipped or split.
pub proof fn splitting_is_ignored<Node: Ordered + Key + Copy>(
  a: [(Node, Node, Int)],
  b: [(Node, Node, Int)],
) {
  require have_same_sums(a, b)
  claim if cluster_weighted(a) returns first and cluster_weighted(b) returns second {
    identical(first, second)
  }

  if standardize_weighted(a) returns first and standardize_weighted(b) returns second {
    summed_form_is_unique(first.0, first.1, a, second.0, second.1, b)
  }
}

// Multiplying every weight by one number links the same edges at every threshold, and equal weights
// link the same edges as none do.
pub proof fn scale_is_ignored<Node: Ordered + Key + Copy>(
  graph: WeightedHierarchy<Node>,
  scaled: [Int],
  factor: Int,
) {
  (edges, weights) = (graph.edges, graph.weights)
  claim if are_scaled(scaled, weights, factor) { link_alike(edges, scaled, weights) } by {
    scaled_weights_link_alike(edges, scaled, weights, factor)
  }

  claim every weight: Int {
    if are_all(weights, weight) { link_alike(edges, weights, no_weights) }
  } by {
    equal_weights_link_as_none_do(edges, weights, weight)
  }
}

// Raising the limit never gives a less dense cut, with weights or without.
pub fn raise_limit<Node: Ordered + Key + Copy>(
  plain: Hierarchy<Node>,
  weighted: WeightedHierarchy<Node>,
  low: Int,
  high: Int,
) -> ProofOnly<Bool> {
  claim if 2 <= low <= high { succeeds and result }

  (tight, loose) = (plain.best_cut_within(low), plain.best_cut_within(high))
  (weighted_tight, weighted_loose) = (weighted.best_cut_within(low), weighted.best_cut_within(high))
  proof_only(not tight.is_denser_than(loose) and not weighted_tight.is_denser_than(weighted_loose))
}

// From the caller's own list to any level: an edge that was listed is in exactly one community, and
// one that wasn't is in none.
pub fn cut_of<Node: Ordered + Key + Copy>(pairs: [(Node, Node)], level: Size) -> Cut<Node> {
  claim succeeds == (cluster(pairs) succeeds)
  claim if succeeds { has_each_edge_once(result, pairs) }

  hierarchy = cluster(pairs)
  found = hierarchy.cut(level)
  proof standard_form_has_each_edge_once(hierarchy.edges, pairs)
  found
}

pub spec fn has_each_edge_once<Node: Ordered + Key + Copy>(
  found: Cut<Node>,
  pairs: [(Node, Node)],
) -> Bool {
  every edge: (Node, Node) {
    times_listed(found.communities, edge) == Int(edge.0 < edge.1 and joins(pairs, edge.0, edge.1))
  }
}

pub spec fn have_same_edges<Node: Ordered + Exact>(a: [(Node, Node)], b: [(Node, Node)]) -> Bool {
  (every pair in a { joins(b, pair.0, pair.1) }) and (every pair in b { joins(a, pair.0, pair.1) })
}

pub spec fn have_same_sums<Node: Ordered + Exact>(
  a: [(Node, Node, Int)],
  b: [(Node, Node, Int)],
) -> Bool {
  have_same_edges(pairs_of(a), pairs_of(b))
    and every (x, y, _) in a { listed_weight(a, x, y) == listed_weight(b, x, y) }
}

proof fn summed_form_is_unique<Node: Ordered + Exact>(
  first: [(Node, Node)],
  first_weights: [Int],
  a: [(Node, Node, Int)],
  second: [(Node, Node)],
  second_weights: [Int],
  b: [(Node, Node, Int)],
) {
  require have_same_sums(a, b),
    is_summed_form(first, first_weights, a),
    is_summed_form(second, second_weights, b)
  claim identical(first, second) and first_weights == second_weights

  standard_form_is_unique(first, pairs_of(a), second, pairs_of(b))
}

proof fn standard_form_is_unique<Node: Ordered + Exact>(
  first: [(Node, Node)],
  a: [(Node, Node)],
  second: [(Node, Node)],
  b: [(Node, Node)],
) {
  require have_same_edges(a, b), is_standard_form(first, a), is_standard_form(second, b)
  claim identical(first, second)

  prove every edge in first { joins(b, edge.0, edge.1) }
  prove every edge in first { joins(second, edge.0, edge.1) }
  prove every edge in second { joins(a, edge.0, edge.1) }

  same_members_sorted(first, second, (x, y) => x < y)
}

proof fn standard_form_has_each_edge_once<Node: Ordered + Key + Copy>(
  edges: [(Node, Node)],
  pairs: [(Node, Node)],
) {
  require is_standard_form(edges, pairs)
  claim every edge: (Node, Node) {
    edges.count_of(edge) == Int(edge.0 < edge.1 and joins(pairs, edge.0, edge.1))
  }
}
