// Lemmas for the claims in network.stet.
part of network

proof fn numbering_keeps_order<Node: Ordered + Exact>(
  ends: [(u32, u32)],
  edges: [(Node, Node)],
  nodes: [Node],
) {
  require is_numbering(ends, edges, nodes), is_standard(edges)
  claim is_standard(ends)
}

// Sorted edges reach each node in the order of their far ends.
proof fn next_edge_comes_last(
  before: [List<Spoke>],
  after: [List<Spoke>],
  ends: [(u32, u32)],
  edge: Int,
) {
  require 0 <= edge < ends.size,
    edge < 1 << 32,
    is_standard(ends),
    are_spokes_of(before, ends[..edge])

  (a, b) = (ends[edge].0, ends[edge].1)

  require b < before.size, after.size == before.size
  require after[a] == before[a] + [Spoke { neighbor: b, edge: u32(edge) }]
  require after[b] == before[b] + [Spoke { neighbor: a, edge: u32(edge) }]
  require every node in 0..before.size { node == a or node == b or after[node] == before[node] }

  claim are_spokes_of(after, ends[..edge + 1])
}

proof fn neighbors_in_order_are_standard<Node: Ordered + Exact>(edges: [(Node, Node)]) {
  require every edge in edges { edge.0 < edge.1 }
  require every at in 1..edges.size { edges[at - 1] < edges[at] }
  decreases edges.size
  claim is_standard(edges)

  if edges.size > 0 { neighbors_in_order_are_standard(edges[..edges.size - 1]) }
}
