// Why the scale of the weights doesn't decide which edges are linked. It's only for proofs.
import ../definition {
  Grouping, Score, are_alike, are_linked, dot, far_ends, is_near, keeps_similar_together, near_both,
  near_either, neighbor_count, nodes_in, profile, similarity_of, strength, weight_between,
}
import ../edges { Weights, joins, no_weights }

pub spec fn are_scaled(scaled: [Int], weights: [Int], factor: Int) -> Bool {
  factor > 0
    and scaled.size == weights.size
    and every at, weight in weights { scaled[at] == factor * weight }
}

// Whether two lists of weights link the same edges at every threshold.
pub spec fn link_alike<Node: Ordered + Exact>(
  edges: [(Node, Node)],
  first: Weights,
  second: Weights,
) -> Bool {
  every threshold: Score {
    every i in 0..edges.size {
      every j in 0..edges.size {
        are_linked(edges, first, i, j, threshold) == are_linked(edges, second, i, j, threshold)
      }
    }
  }
}

pub proof fn scaled_weights_link_alike<Node: Ordered + Exact>(
  edges: [(Node, Node)],
  scaled: [Int],
  weights: [Int],
  factor: Int,
) {
  require are_scaled(scaled, weights, factor), weights.size == edges.size
  claim link_alike(edges, scaled, weights)

  prove every a in nodes_in(edges) {
    every b in nodes_in(edges) { score_alike(edges, scaled, weights, a, b) }
  } by {
    dot_is_scaled(edges, scaled, weights, factor, a, b)
    dot_is_scaled(edges, scaled, weights, factor, a, a)
    dot_is_scaled(edges, scaled, weights, factor, b, b)
    multiples_score_alike(edges, scaled, weights, a, b, factor * factor)
  }

  same_scores_link_alike(edges, scaled, weights)
}

pub proof fn equal_weights_link_as_none_do<Node: Ordered + Exact>(
  edges: [(Node, Node)],
  weights: [Int],
  weight: Int,
) {
  require are_all(weights, weight), weights.size == edges.size
  claim link_alike(edges, weights, no_weights)

  prove every a in nodes_in(edges) {
    every b in nodes_in(edges) { score_alike(edges, weights, no_weights, a, b) }
  } by {
    equal_weights_score_as_none_do(edges, weights, weight, a, b)
  }

  same_scores_link_alike(edges, weights, no_weights)
}

pub spec fn are_all(weights: [Int], weight: Int) -> Bool {
  weight > 0 and every each in weights { each == weight }
}

spec fn score_alike<Node: Ordered + Exact>(
  edges: [(Node, Node)],
  first: Weights,
  second: Weights,
  a: Node,
  b: Node,
) -> Bool {
  every threshold: Score {
    are_alike(edges, first, a, b, threshold) == are_alike(edges, second, a, b, threshold)
  }
}

proof fn multiples_score_alike<Node: Ordered + Exact>(
  edges: [(Node, Node)],
  first: Weights,
  second: Weights,
  a: Node,
  b: Node,
  factor: Int,
) {
  (large, small) = (similarity_of(edges, first, a, b), similarity_of(edges, second, a, b))

  require factor > 0, large.top == factor * small.top, large.bottom == factor * small.bottom

  claim score_alike(edges, first, second, a, b)
}

proof fn same_scores_link_alike<Node: Ordered + Exact>(
  edges: [(Node, Node)],
  first: Weights,
  second: Weights,
) {
  require every a in nodes_in(edges) {
    every b in nodes_in(edges) { score_alike(edges, first, second, a, b) }
  }

  claim link_alike(edges, first, second)

  prove every threshold: Score {
    every grouping: Grouping {
      keeps_similar_together(grouping.labels, edges, first, threshold)
        == keeps_similar_together(grouping.labels, edges, second, threshold)
    }
  }
}

proof fn dot_is_scaled<Node: Ordered + Exact>(
  edges: [(Node, Node)],
  scaled: [Int],
  weights: [Int],
  factor: Int,
  a: Node,
  b: Node,
) {
  require are_scaled(scaled, weights, factor), weights.size == edges.size
  claim dot(edges, scaled, a, b) == factor * factor * dot(edges, weights, a, b)

  profile_is_scaled(edges, scaled, weights, factor, a)
  profile_is_scaled(edges, scaled, weights, factor, b)
  sum_scaled(
    nodes_in(edges),
    factor * factor,
    node => profile(edges, weights, a, node) * profile(edges, weights, b, node),
    node => profile(edges, scaled, a, node) * profile(edges, scaled, b, node),
  )
}

proof fn profile_is_scaled<Node: Ordered + Exact>(
  edges: [(Node, Node)],
  scaled: [Int],
  weights: [Int],
  factor: Int,
  center: Node,
) {
  require are_scaled(scaled, weights, factor), weights.size == edges.size
  claim every node in nodes_in(edges) {
    profile(edges, scaled, center, node) == factor * profile(edges, weights, center, node)
  }

  sum_scaled(
    nodes_in(edges),
    factor,
    node => weight_between(edges, weights, center, node),
    node => weight_between(edges, scaled, center, node),
  )
}

proof fn equal_weights_score_as_none_do<Node: Ordered + Exact>(
  edges: [(Node, Node)],
  weights: [Int],
  weight: Int,
  a: Node,
  b: Node,
) {
  require are_all(weights, weight), weights.size == edges.size
  require nodes_in(edges).has(a), nodes_in(edges).has(b)
  claim score_alike(edges, weights, no_weights, a, b)

  (m, n) = (neighbor_count(edges, a), neighbor_count(edges, b))

  // Neither degree is zero, so the factor between the two fractions is positive.
  node_has_a_neighbor(edges, a)
  node_has_a_neighbor(edges, b)

  prove near_either(edges, a, b)
    == near_both(edges, a, a) + near_both(edges, b, b) - near_both(edges, a, b)
  dot_counts_shared_nodes(edges, weights, weight, a, b)
  dot_counts_shared_nodes(edges, weights, weight, a, a)
  dot_counts_shared_nodes(edges, weights, weight, b, b)
  multiples_score_alike(edges, weights, no_weights, a, b, (weight * m * n) * (weight * m * n))
}

proof fn node_has_a_neighbor<Node: Ordered + Exact>(edges: [(Node, Node)], node: Node) {
  require nodes_in(edges).has(node)
  claim neighbor_count(edges, node) > 0

  if edges.first_where(edge => edge.0 == node or edge.1 == node) is some((a, b)) {
    other = if a == node { b } else { a }
    prove nodes_in(edges).has(other) and joins(edges, node, other)
  }
}

proof fn dot_counts_shared_nodes<Node: Ordered + Exact>(
  edges: [(Node, Node)],
  weights: [Int],
  weight: Int,
  a: Node,
  b: Node,
) {
  require are_all(weights, weight), weights.size == edges.size

  factor = (weight * neighbor_count(edges, a)) * (weight * neighbor_count(edges, b))
  claim dot(edges, weights, a, b) == factor * near_both(edges, a, b)

  profile_is_flat(edges, weights, weight, a)
  profile_is_flat(edges, weights, weight, b)
  sum_scaled(
    nodes_in(edges),
    factor,
    node => Int(is_near(edges, a, node) and is_near(edges, b, node)),
    node => profile(edges, weights, a, node) * profile(edges, weights, b, node),
  )
}

// The mean of equal weights is that weight, so a profile is the same all over its neighborhood.
proof fn profile_is_flat<Node: Ordered + Exact>(
  edges: [(Node, Node)],
  weights: [Int],
  weight: Int,
  center: Node,
) {
  require are_all(weights, weight), weights.size == edges.size
  claim every node in nodes_in(edges) {
    profile(edges, weights, center, node)
      == if is_near(edges, center, node) { weight * neighbor_count(edges, center) } else { 0 }
  }

  sum_scaled(
    nodes_in(edges),
    weight,
    node => Int(joins(edges, center, node)),
    node => weight_between(edges, weights, center, node),
  )
}
