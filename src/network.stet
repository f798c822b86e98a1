// A graph whose nodes and edges are numbered, so that the clustering needn't know their names.
part proofs/network

import ./definition { are_positive, total_weight }
import ./edges { Weights, is_standard, no_weights, nodes_of }

// One of a node's edges, and the node at its far end.
pub data Spoke { neighbor: u32, edge: u32 }

pub type Network {
  // Each edge's two nodes.
  pub readonly ends: List<(u32, u32)>,
  // Each edge's weight, or none if the graph has no weights.
  pub readonly weights: List<Int>?,
  // Each node's edges, in ascending order of their far ends.
  pub readonly spokes: List<List<Spoke>>,
}
  claim every (a, b) in @ends { a < b < @spokes.size }
  claim is_standard(@ends) and (@weights is not some(listed) or listed.size == @ends.size)
  claim are_positive(@weights)
  claim are_spokes_of(@spokes, @ends)

// The edges must be in standard form. Each is numbered by its position, and each node by its rank.
pub fn Network.of<Node: Ordered + Key + Copy>(
  edges: [(Node, Node)],
  weights: Weights = no_weights,
) -> Network {
  // On a pub function, a `proved require` would have every importer prove this package again.
  require every edge in edges { edge.0 < edge.1 }
  require every at in 1..edges.size { edges[at - 1] < edges[at] }
  require weights is not some(listed)
    or (listed.size == edges.size and every weight in listed { weight > 0 })
  claim is_numbering(result.ends, edges, nodes_of(edges)) and result.weights == weights

  proof neighbors_in_order_are_standard(edges)
  nodes = nodes_of(edges)
  var numbers = Map<Node, u32>()
  for number, node in nodes {
    invariant numbers.size == number
    invariant every each, at in numbers { at < number and nodes[at] == each }

    numbers[node] = u32(number)
  }

  ends = edges.map(((a, b)) => (numbers[a], numbers[b]))
  prove is_numbering(ends, edges, nodes)
  proof numbering_keeps_order(ends, edges, nodes)

  // As the edges are sorted, each node's spokes arrive in order.
  var spokes = List.filled(numbers.size, List<Spoke>())
  for edge, (a, b) in ends {
    invariant spokes.size == nodes.size and are_spokes_of(spokes, ends[..edge])

    spec before = spokes
    spokes[a].push(Spoke { neighbor: b, edge: u32(edge) })
    spokes[b].push(Spoke { neighbor: a, edge: u32(edge) })
    proof next_edge_comes_last(before, spokes, ends, edge)
  }

  Network { ends, weights, spokes }
}

pub fn Network.weight(self, edge: Size) -> Int {
  if @weights is some(listed) { listed[edge] } else { 1 }
}

// Fewer than 2^31 weights of at most a billion can't overflow.
pub fn Network.total_weight(self) -> Int {
  claim result == total_weight(@ends, @weights)

  if @weights is some(listed) { listed.sum() } else { @ends.size }
}

// Whether `ends` is `edges` with each node replaced by its position in `nodes`.
pub spec fn is_numbering<Node: Ordered + Exact>(
  ends: [(u32, u32)],
  edges: [(Node, Node)],
  nodes: [Node],
) -> Bool {
  ends.size == edges.size and nodes.strictly_sorted((a, b) => a < b) and every at, (a, b) in ends {
    a < nodes.size and b < nodes.size and edges[at] == (nodes[a], nodes[b])
  }
}

// Whether each edge is a spoke of both its ends, there are no other spokes, and they're in order.
pub spec fn are_spokes_of(spokes: [List<Spoke>], ends: [(u32, u32)]) -> Bool {
  (every listed in spokes { listed.strictly_sorted((a, b) => a.neighbor < b.neighbor) })
    and (every node, listed in spokes {
      every spoke in listed { is_spoke(ends, node, spoke) }
    })
    and every edge, (a, b) in ends {
      has_spoke(spokes, a, b, edge) and has_spoke(spokes, b, a, edge)
    }
}

pub spec fn is_spoke(ends: [(u32, u32)], node: Int, spoke: Spoke) -> Bool {
  ends.get(spoke.edge) is some((a, b))
    and ((a == node and b == spoke.neighbor) or (b == node and a == spoke.neighbor))
}

pub spec fn has_spoke(spokes: [List<Spoke>], node: Int, neighbor: Int, edge: Int) -> Bool {
  0 <= node < spokes.size
    and any spoke in spokes[node] { spoke.neighbor == neighbor and spoke.edge == edge }
}

pub spec fn leads_to(spokes: [Spoke], node: u32) -> Bool {
  any spoke in spokes { spoke.neighbor == node }
}
