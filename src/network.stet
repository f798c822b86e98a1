// A graph whose nodes and edges are numbered, so that the clustering needn't know their names.
import ./edges { nodes_of }

// One of a node's edges, and the node at its far end.
pub data Spoke { neighbor: u32, edge: u32 }

pub type Network {
  // Each edge's two nodes.
  pub readonly ends: List<(u32, u32)>,
  // Each node's edges, in ascending order of their far ends.
  pub readonly spokes: List<List<Spoke>>,
}

// The edges must be in standard form. Each is numbered by its position, and each node by its rank.
pub fn Network.of<Node: Ordered + Key + Copy>(edges: [(Node, Node)]) -> Network {
  var numbers = Map<Node, u32>()
  for number, node in nodes_of(edges) { numbers[node] = u32(number) }
  ends = edges.map(((a, b)) => (numbers[a], numbers[b]))

  // As the edges are sorted, each node's spokes arrive in order.
  var spokes = List.filled(numbers.size, List<Spoke>())
  for edge, (a, b) in ends {
    spokes[a].push(Spoke { neighbor: b, edge: u32(edge) })
    spokes[b].push(Spoke { neighbor: a, edge: u32(edge) })
  }

  Network { ends, spokes }
}
