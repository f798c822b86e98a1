// The communities at one level of the hierarchy, and each node's part in them.
part proofs/cut

import ./communities {
  Community, are_in_order, are_together, communities_follow_labels, densities_of, density_sum_of,
  gather, is_most_nodes, communities_have_the_most_nodes, times_listed, parts_add_up_to_the_formula,
}
import ./definition { Score, are_linked }
import ./edges { Weights, degree, is_standard, no_weights, touches }
import ./levels { Level }
import ./memberships {
  Membership, are_memberships_in, are_memberships_of, counted_edges, memberships_of,
}
import ./proofs/counting { counts_match, range_has_each_once }
import ./proofs/labels { group_count, is_rooted }
import ./proofs/linkage { is_linkage }
import ./proofs/parts { parts_of, total_parts }
import ./proofs/sizes { has_most_nodes }

pub type Cut<Node: Ordered + Key + Copy> {
  pub readonly level: Level,
  // Those with the most edges come first. A community's number is its position here.
  pub readonly communities: List<Community<Node>>,
  // Every node, in ascending order, with the communities that it's in. Its largest share is first.
  pub readonly memberships: Map<Node, List<Membership>>,
}
  claim every community in @communities { community.is_well_formed() }
  claim are_memberships_in(@memberships, @communities)

Cut is Equal

// Each edge has a label, which is the same for all the edges of a community.
pub fn cut_by_labels<Node: Ordered + Key + Copy>(
  take level: Level,
  edges: [(Node, Node)],
  labels: [Size],
) -> Cut<Node> {
  require labels.size == edges.size
  claim identical(result.level, old level)
  claim result.partitions(edges) and result.counts_add_up(edges)
  claim if is_standard(edges) { are_in_order(result.communities) }
  claim if is_rooted(labels)
      and (old level).community_count == group_count(labels)
      and (old level).has_parts(total_parts(edges, no_weights, labels), edges.size) {
    result.matches_its_level(edges.size)
  }

  claim if is_rooted(labels) { result.communities.size == group_count(labels) }
  claim every weights: List<Int>? {
    if is_rooted(labels) {
      result.communities.sum(each => parts_of(each.edges, edges, weights))
        == total_parts(edges, weights, labels)
    }
  }

  claim every weights: List<Int>? {
    every threshold: Score {
      if is_standard(edges) and is_linkage(labels, edges, weights, threshold) {
        is_linked_at(result, threshold, edges, weights)
      }
    }
  }

  claim every most: Int {
    if is_standard(edges) and is_rooted(labels) and has_most_nodes(edges, labels, most) {
      is_most_nodes(result.communities, most)
    }
  } by {
    communities_have_the_most_nodes(result.communities, edges, labels, most)
  }

  gathered = gather(edges, labels)
  proof if is_standard(edges) { communities_follow_labels(gathered, edges, labels) }
  proof parts_add_up_to_the_formula(gathered, densities_of(gathered), edges, no_weights)
  Cut { level, memberships: memberships_of(gathered), communities: gathered }
}

// Returns the nodes that are in more than one community, in ascending order. Only communities that
// have at least `min_edges` edges count, so 2 leaves out the edges that are alone.
pub fn Cut.bridges(self, min_edges: Int = 1) -> List<Node> {
  claim every node: Node { result.has(node) == (@communities_with(node, min_edges) > 1) }
  claim result.strictly_sorted((a, b) => a < b)

  var bridges = List<Node>()
  for node, memberships in @memberships {
    spec done = @memberships.size - _rest.size()

    invariant bridges
      == @memberships.keys()[..done].filter(each => @communities_with(each, min_edges) > 1)

    counted = memberships.count(each => @communities[each.community].edges.size >= min_edges)
    proof memberships_count_communities(node, memberships, @communities, min_edges)
    if counted > 1 { bridges.push(node) }
  }

  bridges
}

// How many communities of at least `min_edges` edges have an edge that ends at the node.
pub spec fn Cut.communities_with(self, node: Node, min_edges: Int) -> Int {
  @communities.count(each => each.edges.size >= min_edges and touches(each.edges, node))
}

// Whether two edges are in the same community just when they're linked at this threshold.
pub spec fn is_linked_at<Node: Ordered + Key + Copy>(
  found: Cut<Node>,
  threshold: Score,
  edges: [(Node, Node)],
  weights: Weights,
) -> Bool {
  every i, first in edges {
    every j, second in edges {
      are_together(found.communities, first, second) == are_linked(edges, weights, i, j, threshold)
    }
  }
}

// Whether the level's count and density are those of these very communities.
pub spec fn Cut.matches_its_level(self, edge_count: Size) -> Bool {
  @level.community_count == @communities.size
    and @level.has_density(density_sum_of(@communities), edge_count)
}

// Whether no community has more than this many nodes.
pub spec fn Cut.is_within(self, max_nodes: Int) -> Bool {
  every community in @communities { community.nodes.size <= max_nodes }
}

// Compares two cuts of one graph by the formula, from nothing but their communities.
pub spec fn Cut.is_denser_than(self, other: Cut<Node>) -> Bool {
  density_sum_of(@communities).is_above(density_sum_of(other.communities))
}

// Whether the communities together hold exactly these edges, each as often as it's listed.
pub spec fn Cut.partitions(self, edges: [(Node, Node)]) -> Bool {
  every edge: (Node, Node) { times_listed(@communities, edge) == edges.count_of(edge) }
}

// Whether each node's membership counts add up to its degree among these edges.
pub spec fn Cut.counts_add_up(self, edges: [(Node, Node)]) -> Bool {
  every node: Node { counted_edges(@memberships, node) == degree(edges, node) }
}
