// A cut of either kind as the claims see it, so that each rule about cuts is written once. None of
// this is ever run.
part proofs/cut_view

import ./communities {
  Community, are_gathered, are_in_order, are_together, communities_follow_labels,
  communities_have_the_most_nodes, is_most_nodes, parts_add_up_to_the_formula, times_listed,
}
import ./definition {
  Ratio, Score, are_linked, density_times_weight, sum_of, total_weight, weight_at, weight_of,
  weight_on,
}
import ./edges { Weights, degree, is_standard }
import ./levels { Level }
import ./memberships {
  AnyMembership, are_memberships_in, counted_edges, have_weights, memberships_cover_edges,
}
import ./proofs/labels { group_count, is_rooted }
import ./proofs/linkage { is_linkage }
import ./proofs/parts { parts_of, total_parts }
import ./proofs/sizes { has_most_nodes }

pub spec data CutView<Node: Ordered + Key + Copy, M: AnyMembership> {
  level: Level,
  communities: List<Community<Node>>,
  // The weight of each of those communities.
  weights: List<Int>,
  memberships: Map<Node, List<M>>,
} where weights.size == communities.size

// Whether each community is well formed, and the memberships are those of the communities.
pub spec fn are_consistent<Node: Ordered + Key + Copy, M: AnyMembership>(
  communities: [Community<Node>],
  memberships: Map<Node, List<M>>,
) -> Bool {
  (every community in communities { community.is_well_formed() })
    and are_memberships_in(memberships, communities)
}

// Whether the communities together hold exactly these edges, each as often as it's listed.
pub spec fn CutView.partitions(self, edges: [(Node, Node)]) -> Bool {
  every edge: (Node, Node) { times_listed(@communities, edge) == edges.count_of(edge) }
}

// Whether each node's membership counts add up to its degree among these edges.
pub spec fn CutView.counts_add_up(self, edges: [(Node, Node)]) -> Bool {
  every node: Node { counted_edges(@memberships, node) == degree(edges, node) }
}

// Whether each community and each membership has the weight of its edges.
pub spec fn CutView.has_weights(self, edges: [(Node, Node)], weights: Weights) -> Bool {
  (every at, each in @communities { @weights[at] == weight_of(each.edges, edges, weights) })
    and every node, listed in @memberships {
      have_weights(node, listed, @communities, edges, weights)
    }
}

// Whether every edge's ends are listed, and each node's memberships add up to its edges, both by
// count and by weight.
pub spec fn CutView.adds_up(self, edges: [(Node, Node)], weights: Weights) -> Bool {
  (every edge in edges { @memberships.has(edge.0) and @memberships.has(edge.1) })
    and every node, listed in @memberships {
      listed.sum(each => each.edge_count()) == degree(edges, node)
        and listed.sum(each => each.weight()) == weight_at(node, edges, edges, weights)
    }
}

// Whether two edges are in the same community just when they're linked at this threshold.
pub spec fn CutView.is_linked_at(
  self,
  threshold: Score,
  edges: [(Node, Node)],
  weights: Weights,
) -> Bool {
  every i, first in edges {
    every j, second in edges {
      are_together(@communities, first, second) == are_linked(edges, weights, i, j, threshold)
    }
  }
}

// Each community's density by the formula, times its weight.
spec fn CutView.densities(self) -> [Ratio] {
  claim result.size == @communities.size and every at, each in @communities {
    result[at] == density_times_weight(@weights[at], each.edges.size, each.nodes.size)
  }

  range_list(0, @communities.size).map(
    at => density_times_weight(
      @weights[at],
      @communities[at].edges.size,
      @communities[at].nodes.size,
    )
  )
}

// Whether the level's count and density are those of these very communities.
pub spec fn CutView.matches_its_level(self, total: Int) -> Bool {
  @level.community_count == @communities.size and @level.has_density(sum_of(@densities()), total)
}

// Whether no community has more than this many nodes.
pub spec fn CutView.is_within(self, max_nodes: Int) -> Bool {
  every community in @communities { community.nodes.size <= max_nodes }
}

// Compares two cuts of one graph by the formula, from nothing but their communities.
pub spec fn CutView.is_denser_than(self, other: CutView<Node, M>) -> Bool {
  sum_of(@densities()).is_above(sum_of(other.densities()))
}
