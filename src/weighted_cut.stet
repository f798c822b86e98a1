// Adds weights to a cut's communities and memberships. These are types of their own, since a new
// field in the plain ones would break the callers that build those or take them apart.
part proofs/weighted_cut

import ./communities { Community, parts_add_up_to_the_formula, times_listed }
import ./cut { Cut }
import ./definition {
  Ratio, sum_of, total_weight, weight_at, weight_between, weight_of, weight_on,
  density_times_weight,
}
import ./edges { degree, is_standard, touches }
import ./levels { Level }
import ./memberships { Membership, are_memberships_of, is_count }
import ./proofs/counting { range_has_each_once, sums_match }
import ./proofs/parts { parts_of }
import ./rounding { is_rounding, nearest_float }

pub data WeightedCommunity<Node: Ordered + Key + Copy> {
  // In ascending order, each with its smaller end first.
  edges: List<(Node, Node)>,
  // The nodes that those edges touch, in ascending order.
  nodes: List<Node>,
  // From 0 for a tree or a lone edge, to 1 for a clique, whatever the weights are.
  density: F64,
  // The sum of its edges' weights.
  weight: Int,
}

// A node's part in one community.
pub data WeightedMembership {
  // The community's position in the cut's list.
  community: Size,
  // How many of the node's edges are in it, and the sum of their weights.
  edge_count: Int,
  weight: Int,
  // That weight divided by the total weight of the node's edges.
  share: F64,
}

pub type WeightedCut<Node: Ordered + Key + Copy> {
  pub readonly level: Level,
  // Those with the most edges come first. A community's number is its position here.
  pub readonly communities: List<WeightedCommunity<Node>>,
  // Every node, in ascending order, with the communities that it's in. Its largest share is first.
  pub readonly memberships: Map<Node, List<WeightedMembership>>,
  // The same communities, with only their edges counted.
  internal readonly plain: Cut<Node>,
}
  claim identical(@level, @plain.level) and are_copies(@communities, @plain.communities)
  claim @memberships.keys() == @plain.memberships.keys()

WeightedCut is Equal

internal fn weigh<Node: Ordered + Key + Copy>(
  take plain: Cut<Node>,
  edges: [(Node, Node)],
  weights: [Int],
) -> WeightedCut<Node> {
  proved require is_standard(edges), weights.size == edges.size
  proved require plain.partitions(edges), plain.counts_add_up(edges)
  claim identical(result.plain, old plain)
  claim result.has_weights(edges, weights) and result.adds_up(edges, weights)

  proof communities_have_listed_edges(plain, edges)
  proof edge_ends_are_listed(plain, edges)
  communities = plain.communities.map(community => weigh_community(community, edges, weights))
  totals = membership_weights(plain.communities, edges, weights)
  var memberships = Map<Node, List<WeightedMembership>>()
  for node, counted in plain.memberships {
    spec done = plain.memberships.size - _rest.size()

    invariant memberships.keys() == plain.memberships.keys()[..done]
    invariant every each, listed in memberships {
      are_weighted_memberships_of(each, listed, plain.communities, edges, weights)
        and are_totals(each, listed, edges, weights)
    }

    prove not memberships.has(node)
    own = counted.map(each => totals[(node, each.community)])
    listed = with_weights(counted, own)
    proof weights_keep_memberships(node, listed, counted, own, plain, edges, weights)
    memberships[node] = listed
  }

  WeightedCut { level: plain.level, communities, memberships, plain }
}

// Returns the nodes that are in more than one community, in ascending order. Only communities that
// have at least `min_edges` edges count, whatever they weigh.
pub fn WeightedCut.bridges(self, min_edges: Int = 1) -> List<Node> {
  claim every node: Node {
    result.has(node) == (@plain.communities_with(node, min_edges) > 1)
  }

  claim result.strictly_sorted((a, b) => a < b)

  @plain.bridges(min_edges)
}

fn weigh_community<Node: Ordered + Key + Copy>(
  community: Community<Node>,
  edges: [(Node, Node)],
  weights: [Int],
) -> WeightedCommunity<Node> {
  proved require are_weighted(community.edges, edges, weights)
  claim is_copy(result, community) and result.weight == weight_of(community.edges, edges, weights)

  var weight = 0
  for edge in community.edges { weight += find_weight(edge, edges, weights) }

  WeightedCommunity {
    edges: community.edges,
    nodes: community.nodes,
    density: community.density,
    weight,
  }
}

fn find_weight<Node: Ordered + Key + Copy>(
  edge: (Node, Node),
  edges: [(Node, Node)],
  weights: [Int],
) -> Int {
  proved require is_standard(edges), weights.size == edges.size, edges.has(edge)
  claim result == weight_between(edges, weights, edge.0, edge.1)

  weights[edges.partition_point(each => each < edge)]
}

// Returns the weight of each node's edges in each of its communities.
fn membership_weights<Node: Ordered + Key + Copy>(
  communities: [Community<Node>],
  edges: [(Node, Node)],
  weights: [Int],
) -> Map<(Node, Size), Int> {
  proved require every community in communities { are_weighted(community.edges, edges, weights) }
  claim every key: (Node, Size) {
    (result.get(key) else 0) == weight_in(key.0, key.1, communities, edges, weights)
  }

  var totals = Map<(Node, Size), Int>()
  for number, community in communities {
    invariant every key: (Node, Size) {
      (totals.get(key) else 0) == weight_in(key.0, key.1, communities[..number], edges, weights)
    }

    spec before = totals
    for at, edge in community.edges {
      invariant every key: (Node, Size) {
        (totals.get(key) else 0)
          == (before.get(key) else 0)
            + if key.1 == number {
              weight_at(key.0, community.edges[..at], edges, weights)
            } else {
              0
            }
      }

      weight = find_weight(edge, edges, weights)
      totals.get_or_insert((edge.0, number), 0) += weight
      totals.get_or_insert((edge.1, number), 0) += weight
    }
  }

  totals
}

// Gives each of a node's memberships its weight and share, and puts the largest first.
fn with_weights(counted: [Membership], weights: [Int]) -> List<WeightedMembership> {
  proved require weights.size == counted.size, counted.all_distinct(each => each.community)
  claim are_weighings(result, counted, weights) and has_weighted_shares(result)

  total = weights.sum()
  var listed = List.filled_by(counted.size, at => WeightedMembership {
    community: counted[at].community,
    edge_count: counted[at].edge_count,
    weight: weights[at],
    share: nearest_float(weights[at], total),
  })

  prove listed.sum(each => each.weight) == total
  prove every each in listed { is_rounding(each.share, each.weight, total) }
  prove are_weighings(listed, counted, weights)
  listed.sort_by(each => (-each.weight, each.community))
  listed
}

spec fn are_copies<Node: Ordered + Key + Copy>(
  copies: [WeightedCommunity<Node>],
  communities: [Community<Node>],
) -> Bool {
  copies.size == communities.size and every at, each in copies { is_copy(each, communities[at]) }
}

spec fn is_copy<Node: Ordered + Key + Copy>(
  a: WeightedCommunity<Node>,
  b: Community<Node>,
) -> Bool {
  identical(a.edges, b.edges) and identical(a.nodes, b.nodes) and identical(a.density, b.density)
}

// Whether each community has the weight of its edges, and each node has the right memberships.
pub spec fn WeightedCut.has_weights(self, edges: [(Node, Node)], weights: [Int]) -> Bool {
  (every each in @communities { each.weight == weight_of(each.edges, edges, weights) })
    and every node, listed in @memberships {
      are_weighted_memberships_of(node, listed, @plain.communities, edges, weights)
    }
}

// Whether a node has one membership for each community that it's in, and no other, and each has the
// number and the weight of the node's edges in that community.
spec fn are_weighted_memberships_of<Node: Ordered + Key + Copy>(
  node: Node,
  listed: [WeightedMembership],
  communities: [Community<Node>],
  edges: [(Node, Node)],
  weights: [Int],
) -> Bool {
  listed.all_distinct(each => each.community)
    and has_weighted_shares(listed)
    and (every each in listed {
      is_count(node, each.community, each.edge_count, communities)
        and each.weight == weight_at(node, communities[each.community].edges, edges, weights)
    })
    and every number, community in communities {
      if touches(community.edges, node) {
        any each in listed { each.community == number }
      }
    }
}

// Whether each share is its weight divided by the weights' total, the largest comes first, and
// equal ones are in the order of their communities.
spec fn has_weighted_shares(listed: [WeightedMembership]) -> Bool {
  total = listed.sum(each => each.weight)
  (every each in listed { is_rounding(each.share, each.weight, total) })
    and every j in 0..listed.size {
      every i in 0..j {
        listed[i].weight > listed[j].weight
          or (listed[i].weight == listed[j].weight and listed[i].community < listed[j].community)
      }
    }
}

// Whether every edge's ends are listed, and each node's memberships add up to its edges.
pub spec fn WeightedCut.adds_up(self, edges: [(Node, Node)], weights: [Int]) -> Bool {
  (every edge in edges { @memberships.has(edge.0) and @memberships.has(edge.1) })
    and every node, listed in @memberships { are_totals(node, listed, edges, weights) }
}

spec fn are_totals<Node: Ordered + Exact>(
  node: Node,
  listed: [WeightedMembership],
  edges: [(Node, Node)],
  weights: [Int],
) -> Bool {
  listed.sum(each => each.edge_count) == degree(edges, node)
    and listed.sum(each => each.weight) == weight_at(node, edges, edges, weights)
}

// Each community's density by the formula, times its weight.
spec fn WeightedCut.densities(self) -> [Ratio] {
  @communities.map(each => density_times_weight(each.weight, each.edges.size, each.nodes.size))
}

// Whether the level's count and density are those of these very communities.
pub spec fn WeightedCut.matches_its_level(self, total: Int) -> Bool {
  @level.community_count == @communities.size and @level.has_density(sum_of(@densities()), total)
}

// Whether no community has more than this many nodes.
pub spec fn WeightedCut.is_within(self, max_nodes: Int) -> Bool {
  every community in @communities { community.nodes.size <= max_nodes }
}

// Compares two cuts of one graph by the formula, from nothing but their communities.
pub spec fn WeightedCut.is_denser_than(self, other: WeightedCut<Node>) -> Bool {
  sum_of(@densities()).is_above(sum_of(other.densities()))
}
