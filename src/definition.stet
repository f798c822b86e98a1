// The method as README.md defines it, in words that claims can use. None of this is ever run, and
// it shares nothing with the code that it describes.
import ./edges { Weights, joins, touches }

// The nodes that the edges touch, once each.
pub spec fn nodes_in<Node: Ordered + Exact>(edges: [(Node, Node)]) -> [Node] {
  claim result.all_distinct(node => node)
  claim every node in result { touches(edges, node) }
  claim every edge in edges { result.has(edge.0) and result.has(edge.1) }

  (a, b) = edges.last() else return []
  earlier = nodes_in(edges[..edges.size - 1])
  with_a = if earlier.has(a) { earlier } else { earlier + [a] }
  if with_a.has(b) { with_a } else { with_a + [b] }
}

// The weight of the edge at a position. Without weights, each edge weighs 1.
pub spec fn weight_of_edge(weights: Weights, at: Int) -> Int {
  if weights is some(listed) { listed.get(at) else 1 } else { 1 }
}

pub spec fn are_positive(weights: Weights) -> Bool {
  weights is not some(listed) or every weight in listed { weight > 0 }
}

// The weight of the edge between two nodes, or 0 if there's no such edge.
pub spec fn weight_between<Node: Ordered + Exact>(
  edges: [(Node, Node)],
  weights: Weights,
  a: Node,
  b: Node,
) -> Int {
  opaque

  claim if not joins(edges, a, b) { result == 0 }
  claim if joins(edges, a, b) and are_positive(weights) { result > 0 }

  at = edges.find_where(edge => edge == (a, b) or edge == (b, a)) else return 0
  weight_of_edge(weights, at)
}

// The weight of a group of the edges.
pub spec fn weight_of<Node: Ordered + Exact>(
  group: [(Node, Node)],
  edges: [(Node, Node)],
  weights: Weights,
) -> Int {
  if weights is none { return group.size }
  group.sum(edge => weight_between(edges, weights, edge.0, edge.1))
}

// The weight of those of a group's edges that end at a node.
pub spec fn weight_at<Node: Ordered + Exact>(
  node: Node,
  group: [(Node, Node)],
  edges: [(Node, Node)],
  weights: Weights,
) -> Int {
  group.sum(edge => weight_on(node, edge, edges, weights))
}

pub spec fn weight_on<Node: Ordered + Exact>(
  node: Node,
  edge: (Node, Node),
  edges: [(Node, Node)],
  weights: Weights,
) -> Int {
  if edge.0 == node or edge.1 == node { weight_between(edges, weights, edge.0, edge.1) } else { 0 }
}

pub spec fn total_weight<Node: Ordered + Exact>(edges: [(Node, Node)], weights: Weights) -> Int {
  if weights is some(listed) { listed.sum() } else { edges.size }
}

// Whether `node` is in the neighborhood of `center`, which is its neighbors and itself.
pub spec fn is_near<Node: Ordered + Exact>(
  edges: [(Node, Node)],
  center: Node,
  node: Node,
) -> Bool {
  node == center or joins(edges, center, node)
}

// The sizes of the intersection and the union of two nodes' neighborhoods.
pub spec fn near_both<Node: Ordered + Exact>(edges: [(Node, Node)], a: Node, b: Node) -> Int {
  nodes_in(edges).count(node => is_near(edges, a, node) and is_near(edges, b, node))
}

pub spec fn near_either<Node: Ordered + Exact>(edges: [(Node, Node)], a: Node, b: Node) -> Int {
  nodes_in(edges).count(node => is_near(edges, a, node) or is_near(edges, b, node))
}

pub spec fn neighbor_count<Node: Ordered + Exact>(edges: [(Node, Node)], center: Node) -> Int {
  nodes_in(edges).count(node => joins(edges, center, node))
}

// The total weight of the edges to a node's neighbors.
pub spec fn strength<Node: Ordered + Exact>(
  edges: [(Node, Node)],
  weights: Weights,
  center: Node,
) -> Int {
  nodes_in(edges).sum(node => weight_between(edges, weights, center, node))
}

// What the profile of `center` gives a node, times the number of neighbors so that it's whole.
pub spec fn profile<Node: Ordered + Exact>(
  edges: [(Node, Node)],
  weights: Weights,
  center: Node,
  node: Node,
) -> Int {
  if node == center { return strength(edges, weights, center) }
  neighbor_count(edges, center) * weight_between(edges, weights, center, node)
}

pub spec fn dot<Node: Ordered + Exact>(
  edges: [(Node, Node)],
  weights: Weights,
  a: Node,
  b: Node,
) -> Int {
  opaque
  nodes_in(edges).sum(node => profile(edges, weights, a, node) * profile(edges, weights, b, node))
}

// The similarity of two touching edges whose far ends are a and b.
pub spec fn similarity_of<Node: Ordered + Exact>(
  edges: [(Node, Node)],
  weights: Weights,
  a: Node,
  b: Node,
) -> Ratio {
  opaque
  if weights is none {
    return Ratio { top: near_both(edges, a, b), bottom: near_either(edges, a, b) }
  }

  // This is p·q / (p·p + q·q − p·q), with every term multiplied by m²n².
  (m, n) = (neighbor_count(edges, a), neighbor_count(edges, b))
  shared = dot(edges, weights, a, b) * m * n
  squares = dot(edges, weights, a, a) * n * n + dot(edges, weights, b, b) * m * m
  Ratio { top: shared, bottom: squares - shared }
}

// The far ends of two different edges that meet, or none if they don't.
pub spec fn far_ends<Node: Ordered + Exact>(
  first: (Node, Node),
  second: (Node, Node),
) -> (Node, Node)? {
  if first == second { return none }
  if first.0 == second.0 { return (first.1, second.1) }
  if first.0 == second.1 { return (first.1, second.0) }
  if first.1 == second.0 { return (first.0, second.1) }
  if first.1 == second.1 { return (first.0, second.0) }
  none
}

// An exact similarity, or a threshold for one. It isn't reduced.
pub spec data Score { top: Int, bottom: Int } where bottom > 0

pub spec fn is_above(a: Score, b: Score) -> Bool { a.top * b.bottom > b.top * a.bottom }

// Whether this is the similarity of two touching edges whose far ends are a and b.
pub spec fn Score.is_between(self, ends: [(u32, u32)], weights: Weights, a: u32, b: u32) -> Bool {
  similarity_of(ends, weights, a, b) == Ratio { top: @top, bottom: @bottom }
}

// Whether two touching edges whose far ends are a and b are at least as similar as the threshold.
pub spec fn are_alike<Node: Ordered + Exact>(
  edges: [(Node, Node)],
  weights: Weights,
  a: Node,
  b: Node,
  threshold: Score,
) -> Bool {
  similarity = similarity_of(edges, weights, a, b)
  similarity.top * threshold.bottom >= threshold.top * similarity.bottom
}

// Whether every two edges that meet, and are at least this similar, have the same label.
pub spec fn keeps_similar_together<Node: Ordered + Exact>(
  labels: [Int],
  edges: [(Node, Node)],
  weights: Weights,
  threshold: Score,
) -> Bool {
  opaque

  claim if result { labels.size == edges.size }

  labels.size == edges.size and every i, first in edges {
    every j, second in edges {
      if far_ends(first, second) is some((a, b)) and are_alike(edges, weights, a, b, threshold) {
        labels[i] == labels[j]
      }
    }
  }
}

pub spec data Grouping { labels: List<Int> }

// Whether the edges at two positions are joined by a chain of edges, in which each meets the next
// and is at least this similar to it. That's so just when no grouping that keeps such edges
// together can put the two apart.
pub spec fn are_linked<Node: Ordered + Exact>(
  edges: [(Node, Node)],
  weights: Weights,
  i: Int,
  j: Int,
  threshold: Score,
) -> Bool {
  opaque
  every grouping: Grouping {
    if keeps_similar_together(grouping.labels, edges, weights, threshold) {
      grouping.labels.get(i) == grouping.labels.get(j)
    }
  }
}

pub spec data Ratio { top: Int, bottom: Int }

// Both bottoms have to be positive.
pub spec fn Ratio.is_above(self, other: Ratio) -> Bool { @top * other.bottom > other.top * @bottom }

pub spec fn sum_of(ratios: [Ratio]) -> Ratio {
  last = ratios.last() else return Ratio { top: 0, bottom: 1 }
  earlier = sum_of(ratios[..ratios.size - 1])
  Ratio {
    top: earlier.top * last.bottom + last.top * earlier.bottom,
    bottom: earlier.bottom * last.bottom,
  }
}

// The density of a community of m edges and n nodes, times its weight.
pub spec fn density_times_weight(weight: Int, m: Int, n: Int) -> Ratio {
  if n <= 2 {
    Ratio { top: 0, bottom: 1 }
  } else {
    Ratio { top: weight * (m - n + 1), bottom: (n - 1) * (n - 2) / 2 }
  }
}
