// Gathers edges into communities.
import ./density { Shape }
import ./edges { nodes_of }

pub data Community<Node: Ordered + Key + Copy> {
  // In ascending order, each with its smaller end first.
  edges: List<(Node, Node)>,
  // The nodes that those edges touch, in ascending order.
  nodes: List<Node>,
  // From 0 for a tree or a lone edge, to 1 for a clique.
  density: F64,
}

fn Community.of(take edges: List<(Node, Node)>) -> Community<Node> {
  nodes = nodes_of(edges)
  density = Shape { edge_count: edges.size, node_count: nodes.size }.density()
  Community { edges, nodes, density }
}

// Makes a community of the edges that have each label. Those with the most edges come first, and
// ties are in the order of their first edges.
pub fn gather<Node: Ordered + Key + Copy>(
  edges: [(Node, Node)],
  labels: [Size],
) -> List<Community<Node>> {
  require labels.size == edges.size

  var groups = Map<Size, List<(Node, Node)>>()
  for at, edge in edges { groups.get_or_insert(labels[at], []).push(edge) }

  var communities = groups.map((_, group) => Community<Node>.of(group))
  communities.sort_by_int(community => -community.edges.size)
  communities
}
