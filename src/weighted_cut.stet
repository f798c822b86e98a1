// Adds weights to a cut's communities and memberships. These are types of their own, since a new
// field in the plain ones would break the callers that build those or take them apart.
import ./cut { Cut }
import ./levels { Level }
import ./memberships { Membership }
import ./quotient { Quotient }
import ./scoring { Scored }

pub data WeightedCommunity<Node: Ordered + Key + Copy> {
  // In ascending order, each with its smaller end first.
  edges: List<(Node, Node)>,
  // The nodes that those edges touch, in ascending order.
  nodes: List<Node>,
  // From 0 for a tree or a lone edge, to 1 for a clique, whatever the weights are.
  density: F64,
  // The sum of its edges' weights.
  weight: Int,
}

// A node's part in one community.
pub data WeightedMembership {
  // The community's position in the cut's list.
  community: Size,
  // How many of the node's edges are in it, and the sum of their weights.
  edge_count: Int,
  weight: Int,
  // That weight divided by the total weight of the node's edges.
  share: F64,
}

pub type WeightedCut<Node: Ordered + Key + Copy> {
  pub readonly level: Level,
  // Those with the most edges come first. A community's number is its position here.
  pub readonly communities: List<WeightedCommunity<Node>>,
  // Every node, in ascending order, with the communities that it's in. Its largest share is first.
  pub readonly memberships: Map<Node, List<WeightedMembership>>,
  // The same communities, with only their edges counted.
  internal readonly plain: Cut<Node>,
}

WeightedCut is Equal

// The cut must be of these edges, which are in standard form.
internal fn weigh<Node: Ordered + Key + Copy>(
  take plain: Cut<Node>,
  edges: [(Node, Node)],
  weights: [Int],
) -> WeightedCut<Node> {
  communities = plain.communities.map(community => WeightedCommunity {
    edges: community.edges,
    nodes: community.nodes,
    density: community.density,
    weight: community.edges.sum(edge => find_weight(edge, edges, weights)),
  })

  totals = membership_weights(communities, edges, weights)
  var memberships = Map<Node, List<WeightedMembership>>()
  for node, counted in plain.memberships {
    memberships[node] = with_weights(counted, counted.map(each => totals[(node, each.community)]))
  }

  WeightedCut { level: plain.level, communities, memberships, plain }
}

// Returns the nodes that are in more than one community, in ascending order. Only communities that
// have at least `min_edges` edges count, whatever they weigh.
pub fn WeightedCut.bridges(self, min_edges: Int = 1) -> List<Node> { @plain.bridges(min_edges) }

fn find_weight<Node: Ordered + Key + Copy>(
  edge: (Node, Node),
  edges: [(Node, Node)],
  weights: [Int],
) -> Int {
  weights[edges.partition_point(each => each < edge)]
}

// Returns the weight of each node's edges in each of its communities.
fn membership_weights<Node: Ordered + Key + Copy>(
  communities: [WeightedCommunity<Node>],
  edges: [(Node, Node)],
  weights: [Int],
) -> Map<(Node, Size), Int> {
  var totals = Map<(Node, Size), Int>()
  for number, community in communities {
    for edge in community.edges {
      weight = find_weight(edge, edges, weights)
      totals.get_or_insert((edge.0, number), 0) += weight
      totals.get_or_insert((edge.1, number), 0) += weight
    }
  }

  totals
}

// Gives each of a node's memberships its weight and share, and puts the largest first.
fn with_weights(counted: [Membership], weights: [Int]) -> List<WeightedMembership> {
  total = weights.sum()
  var listed = List.filled_by(counted.size, at => WeightedMembership {
    community: counted[at].community,
    edge_count: counted[at].edge_count,
    weight: weights[at],
    share: Quotient.small(weights[at], total).to_float(),
  })

  listed.sort_by(each => (-each.weight, each.community))
  listed
}
