// Lemmas about the weights and the similarity that definition.stet defines.
import ../definition {
  are_positive, dot, is_near, neighbor_count, nodes_in, profile, similarity_of, strength,
  weight_between, weight_of_edge,
}
import ../edges { Weights, is_standard, joins, touches }

pub proof fn edge_has_its_weight<Node: Ordered + Exact>(
  edges: [(Node, Node)],
  weights: Weights,
  at: Int,
) {
  require is_standard(edges), 0 <= at < edges.size
  claim weight_between(edges, weights, edges[at].0, edges[at].1) == weight_of_edge(weights, at)
}

proof fn weight_is_mutual<Node: Ordered + Exact>(
  edges: [(Node, Node)],
  weights: Weights,
  a: Node,
  b: Node,
) {
  claim weight_between(edges, weights, a, b) == weight_between(edges, weights, b, a)
}

pub proof fn similarity_is_mutual(ends: [(u32, u32)], weights: Weights, a: u32, b: u32) {
  claim similarity_of(ends, weights, a, b) == similarity_of(ends, weights, b, a)
}

pub proof fn neighbors_are_related(
  ends: [(u32, u32)],
  weights: Weights,
  node: u32,
  a: u32,
  b: u32,
) {
  require joins(ends, a, node), joins(ends, b, node), node != a, node != b
  require are_positive(weights)
  claim similarity_of(ends, weights, a, b).top > 0

  prove nodes_in(ends).has(node) and is_near(ends, a, node) and is_near(ends, b, node)

  profile_is_positive(ends, weights, a, node)
  profile_is_positive(ends, weights, b, node)
  prove dot(ends, weights, a, b) > 0
}

proof fn profile_is_positive(ends: [(u32, u32)], weights: Weights, center: u32, node: u32) {
  require joins(ends, center, node), node != center, are_positive(weights)
  claim neighbor_count(ends, center) > 0 and profile(ends, weights, center, node) > 0
  claim every each: u32 { profile(ends, weights, center, each) >= 0 }
}

// What two nodes' profiles have in common at the other nodes, before they're scaled.
pub spec fn through(ends: [(u32, u32)], weights: Weights, a: u32, b: u32) -> Int {
  nodes_in(ends)
    .sum(node => weight_between(ends, weights, a, node) * weight_between(ends, weights, b, node))
}

// A dot product has a term for each path of two steps, and one for each of the two nodes.
pub proof fn dot_by_paths(ends: [(u32, u32)], weights: Weights, a: u32, b: u32) {
  require is_standard(ends), touches(ends, a), touches(ends, b)

  (m, n) = (neighbor_count(ends, a), neighbor_count(ends, b))
  (s, t) = (strength(ends, weights, a), strength(ends, weights, b))
  direct = weight_between(ends, weights, a, b)
  claim dot(ends, weights, a, b)
    == m * n * through(ends, weights, a, b) + if a == b { s * t } else { (s * n + t * m) * direct }

  nodes = nodes_in(ends)
  weight_is_mutual(ends, weights, a, b)
  prove not joins(ends, a, a) and not joins(ends, b, b)
  prove nodes.has(a) and nodes.has(b)
  at_a = if a == b { s * t } else { s * n * direct }
  at_b = if a == b { 0 } else { t * m * direct }
  sum_with_two_more(
    nodes,
    node => profile(ends, weights, a, node) * profile(ends, weights, b, node),
    node => weight_between(ends, weights, a, node) * weight_between(ends, weights, b, node),
    m * n,
    (a, at_a),
    (b, at_b),
  )
}

proof fn sum_with_two_more(
  nodes: [u32],
  whole: fn(u32) -> Int,
  term: fn(u32) -> Int,
  factor: Int,
  a: (u32, Int),
  b: (u32, Int),
) {
  require nodes.all_distinct(node => node)
  require every node in nodes {
    whole(node)
      == factor * term(node)
        + (if node == a.0 { a.1 } else { 0 })
        + if node == b.0 { b.1 } else { 0 }
  }

  decreases nodes.size
  claim nodes.sum(whole)
    == factor * nodes.sum(term)
      + (if nodes.has(a.0) { a.1 } else { 0 })
      + if nodes.has(b.0) { b.1 } else { 0 }

  if nodes.size > 0 {
    sum_with_two_more(nodes[..nodes.size - 1], whole, term, factor, a, b)
  }
}
