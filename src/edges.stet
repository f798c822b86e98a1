// Puts a caller's edges in one standard form. Everything else works from that form alone, which is
// why the order of the input can't affect an answer.

// Edges and nodes are numbered in 32 bits, and there can be two nodes for each edge.
pub const max_edges = (1 << 31) - 1

// The weight of each of a graph's edges, in their order, or none for a graph without weights.
pub type Weights = [Int]?

pub const no_weights: Weights = none

// A self_loop holds the position in the input of the first edge that joins a node to itself.
pub type Problem = self_loop(Int) | too_many_edges

Problem is Shown {
  fn text(self) -> Text {
    match self {
      :self_loop(position) => "the edge at position {position} joins a node to itself"
      :too_many_edges => "there are more than {max_edges.with_commas()} edges"
    }
  }
}

// Returns each edge once, with its smaller end first, in ascending order.
pub fn standardize<Node: Ordered + Key + Copy>(pairs: [(Node, Node)]) -> List<(Node, Node)>
    fails Problem {
  claim fails == (is_too_long(pairs) or any pair in pairs { pair.0 == pair.1 })
  claim if fails :too_many_edges { is_too_long(pairs) }
  claim if fails :self_loop(position) { is_first_loop(pairs, position) }
  claim if succeeds { is_standard_form(result, pairs) }

  if pairs.size > max_edges { fail :too_many_edges }

  // A loop has no far end to compare, and would put its node in the same community twice.
  if pairs.find_where(pair => pair.0 == pair.1) is some(position) { fail :self_loop(position) }

  var edges = pairs.map(pair => smaller_first(pair))
  edges.sort()
  edges.dedup()
  edges
}

pub fn smaller_first<Node: Ordered + Key + Copy>(pair: (Node, Node)) -> (Node, Node) {
  if pair.1 < pair.0 { (pair.1, pair.0) } else { pair }
}

// Returns the nodes that the edges touch, in ascending order.
pub fn nodes_of<Node: Ordered + Key + Copy>(edges: [(Node, Node)]) -> List<Node> {
  claim are_nodes_of(result, edges)

  var nodes = Set<Node>()
  for at, (a, b) in edges {
    invariant every node: Node { nodes.has(node) == touches(edges[..at], node) }

    nodes.add(a)
    nodes.add(b)
  }

  nodes.keys().sorted()
}

// The limit that README.md gives. It doesn't use `max_edges`, so that a slip there is caught.
pub spec fn is_too_long<Node: Ordered + Exact>(pairs: [(Node, Node)]) -> Bool {
  pairs.size >= 1 << 31
}

// Whether the pair at this position joins a node to itself, and no earlier one does.
pub spec fn is_first_loop<Node: Ordered + Exact>(pairs: [(Node, Node)], position: Int) -> Bool {
  pairs.get(position) is some((a, b))
    and a == b
    and every pair in pairs[..position] { pair.0 != pair.1 }
}

// Whether a list has this edge, either way round.
pub spec fn joins<Node: Ordered + Exact>(pairs: [(Node, Node)], a: Node, b: Node) -> Bool {
  pairs.has((a, b)) or pairs.has((b, a))
}

// Whether `edges` has just the edges of `pairs`, once each, smaller end first, in ascending order.
pub spec fn is_standard_form<Node: Ordered + Exact>(
  edges: [(Node, Node)],
  pairs: [(Node, Node)],
) -> Bool {
  edges.strictly_sorted((a, b) => a < b)
    and (every edge in edges { edge.0 < edge.1 and joins(pairs, edge.0, edge.1) })
    and (every pair in pairs { joins(edges, pair.0, pair.1) })
}

// Whether each edge has its smaller end first, and they're in ascending order with no repeats.
pub spec fn is_standard<Node: Ordered + Exact>(edges: [(Node, Node)]) -> Bool {
  edges.strictly_sorted((a, b) => a < b) and every edge in edges { edge.0 < edge.1 }
}

// Whether any of the edges ends at a node.
pub spec fn touches<Node: Ordered + Exact>(edges: [(Node, Node)], node: Node) -> Bool {
  any edge in edges { edge.0 == node or edge.1 == node }
}

// Whether `nodes` has just the nodes that the edges touch, once each, in ascending order.
pub spec fn are_nodes_of<Node: Ordered + Exact>(nodes: [Node], edges: [(Node, Node)]) -> Bool {
  nodes.strictly_sorted((a, b) => a < b)
    and (every node in nodes { touches(edges, node) })
    and (every edge in edges { nodes.has(edge.0) and nodes.has(edge.1) })
}

// How many of the edges end at a node.
pub spec fn degree<Node: Ordered + Exact>(edges: [(Node, Node)], node: Node) -> Int {
  edges.sum(edge => Int(edge.0 == node) + Int(edge.1 == node))
}
