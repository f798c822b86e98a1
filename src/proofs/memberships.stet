// What the helpers in memberships.stet claim of their tallies, and lemmas about memberships.
part of memberships

// Whether a search can find the weight of each of a group's edges.
spec fn can_weigh<Node: Ordered + Exact>(group: [(Node, Node)], edges: [(Node, Node)]) -> Bool {
  is_standard(edges) and every edge in group { edges.has(edge) }
}

// Whether a tally has the weight of the node's edges in a group, if those can be weighed.
spec fn has_weight_in<Node: Ordered + Exact>(
  tally: Tally,
  node: Node,
  group: [(Node, Node)],
  edges: [(Node, Node)],
  weights: Weights,
) -> Bool {
  (weights is not none or tally.weight == tally.edge_count)
    and (not can_weigh(group, edges) or tally.weight == weight_at(node, group, edges, weights))
}

// Whether a node's tallies are as they were, with one more if the group touches it.
spec fn has_gained<Node: Ordered + Key + Copy>(
  tallies: Map<Node, List<Tally>>,
  before: Map<Node, List<Tally>>,
  node: Node,
  community: Size,
  group: [(Node, Node)],
  edges: [(Node, Node)],
  weights: Weights,
) -> Bool {
  (listed, earlier) = (tallies_of(tallies, node), tallies_of(before, node))
  if not touches(group, node) {
    return listed == earlier and tallies.has(node) == before.has(node)
  }

  tally = listed.last() else return false
  listed == earlier + [tally]
    and tally.community == community
    and tally.edge_count == degree(group, node)
    and tally.edge_count > 0
    and has_weight_in(tally, node, group, edges, weights)
}

spec fn is_weighed<Node: Ordered + Key + Copy>(
  node: Node,
  tally: Tally,
  communities: [Community<Node>],
  edges: [(Node, Node)],
  weights: Weights,
) -> Bool {
  tally.community < communities.size
    and has_weight_in(tally, node, communities[tally.community].edges, edges, weights)
}

// Whether these are each node's tallies, and the total weight of each community.
internal spec fn are_tallied<Node: Ordered + Key + Copy>(
  tallies: Map<Node, List<Tally>>,
  totals: [Int],
  communities: [Community<Node>],
  edges: [(Node, Node)],
  weights: Weights,
) -> Bool {
  totals.size == communities.size
    and (every at, each in communities {
      if can_weigh(each.edges, edges) { totals[at] == weight_of(each.edges, edges, weights) }
    })
    and every node: Node {
      tallies.has(node) == (tallies_of(tallies, node).size > 0)
        and are_tallies_of(node, tallies_of(tallies, node), communities, edges, weights)
    }
}

spec fn are_tallies_of<Node: Ordered + Key + Copy>(
  node: Node,
  listed: [Tally],
  communities: [Community<Node>],
  edges: [(Node, Node)],
  weights: Weights,
) -> Bool {
  listed.all_distinct(each => each.community)
    and are_by_community(listed)
    and (every each in listed {
      is_count(node, each.community, each.edge_count, communities)
        and is_weighed(node, each, communities, edges, weights)
    })
    and every number, community in communities {
      if touches(community.edges, node) {
        any each in listed { each.community == number }
      }
    }
}

spec fn are_by_community(tallies: [Tally]) -> Bool {
  tallies.strictly_sorted((a, b) => a.community < b.community)
}

spec fn has_tally<M: AnyMembership>(membership: M, tally: Tally) -> Bool {
  membership.community() == tally.community
    and membership.edge_count() == tally.edge_count
    and membership.weight() == tally.weight
}

spec fn has_same_tallies<M: AnyMembership>(listed: [M], tallies: [Tally]) -> Bool {
  listed.size == tallies.size
    and (every each in listed {
      any tally in tallies { has_tally(each, tally) }
    })
    and (every tally in tallies {
      any each in listed { each.community() == tally.community }
    })
    and if tallies.all_distinct(tally => tally.community) {
      listed.all_distinct(each => each.community())
    } else {
      true
    }
}

spec fn has_shares_of<M: AnyMembership>(listed: [M], tallies: [Tally]) -> Bool {
  has_same_tallies(listed, tallies)
    and has_shares(listed)
    and (not are_by_community(tallies) or has_ties_in_order(listed))
}

// Whether the memberships are of just the tallies' nodes, in ascending order, with their shares.
internal spec fn are_shares_of<Node: Ordered + Key + Copy, M: AnyMembership>(
  memberships: Map<Node, List<M>>,
  tallies: Map<Node, List<Tally>>,
) -> Bool {
  memberships.keys().strictly_sorted((a, b) => a < b)
    and (every node: Node { memberships.has(node) == tallies.has(node) })
    and every node, listed in memberships { has_shares_of(listed, tallies_of(tallies, node)) }
}

internal proof fn shares_keep_tallies<Node: Ordered + Key + Copy, M: AnyMembership>(
  memberships: Map<Node, List<M>>,
  tallies: Map<Node, List<Tally>>,
  totals: [Int],
  communities: [Community<Node>],
  edges: [(Node, Node)],
  weights: Weights,
) {
  require are_tallied(tallies, totals, communities, edges, weights)
  require are_shares_of(memberships, tallies)
  claim are_memberships_in(memberships, communities)

  are_listed = every each in communities { can_weigh(each.edges, edges) }
  claim if are_listed {
    every node, listed in memberships { have_weights(node, listed, communities, edges, weights) }
  }

  prove every node, listed in memberships {
    are_memberships_of(node, listed, communities)
      and (not are_listed or have_weights(node, listed, communities, edges, weights))
  } by {
    node_keeps_its_tallies(node, tallies_of(tallies, node), listed, communities, edges, weights)
  }
}

proof fn node_keeps_its_tallies<Node: Ordered + Key + Copy, M: AnyMembership>(
  node: Node,
  tallies: [Tally],
  listed: [M],
  communities: [Community<Node>],
  edges: [(Node, Node)],
  weights: Weights,
) {
  require tallies.size > 0, are_tallies_of(node, tallies, communities, edges, weights)
  require has_shares_of(listed, tallies)
  claim are_memberships_of(node, listed, communities)
  claim if every each in communities { can_weigh(each.edges, edges) } {
    have_weights(node, listed, communities, edges, weights)
  }
}

spec fn tallies_of<Node: Ordered + Key + Copy>(
  tallies: Map<Node, List<Tally>>,
  node: Node,
) -> [Tally] {
  if tallies.get(node) is some(listed) { listed } else { [] }
}

pub proof fn bridges_follow_memberships<Node: Ordered + Key + Copy, M: AnyMembership>(
  memberships: Map<Node, List<M>>,
  communities: [Community<Node>],
  min_edges: Int,
) {
  require are_memberships_in(memberships, communities)
  claim every node: Node {
    memberships.has(node) or communities_with(communities, node, min_edges) == 0
  }

  claim every node, listed in memberships {
    listed.count(each => communities[each.community()].edges.size >= min_edges)
      == communities_with(communities, node, min_edges)
  } by {
    memberships_count_communities(node, listed, communities, min_edges)
  }
}

proof fn memberships_count_communities<Node: Ordered + Key + Copy, M: AnyMembership>(
  node: Node,
  listed: [M],
  communities: [Community<Node>],
  min_edges: Int,
) {
  require are_memberships_of(node, listed, communities)
  claim listed.count(each => communities[each.community()].edges.size >= min_edges)
    == communities.count(each => each.edges.size >= min_edges and touches(each.edges, node))

  range_has_each_once(communities.size)
  counts_match(
    listed,
    each => communities.get(each.community()) is some(home) and home.edges.size >= min_edges,
    range_list(0, communities.size),
    number => communities.get(number) is some(home)
      and home.edges.size >= min_edges
      and touches(home.edges, node),
    each => Int(each.community()),
  )
}

// A sum over a node's memberships is the sum over the graph's edges, if each membership has the sum
// for its community, and an edge that doesn't end at the node adds nothing.
pub proof fn memberships_cover_edges<Node: Ordered + Key + Copy, M: AnyMembership>(
  node: Node,
  listed: [M],
  communities: [Community<Node>],
  edges: [(Node, Node)],
  by_membership: fn(M) -> Int,
  by_edge: fn((Node, Node)) -> Int,
) {
  require are_memberships_of(node, listed, communities)
  require every edge: (Node, Node) { times_listed(communities, edge) == edges.count_of(edge) }
  require every edge: (Node, Node) { edge.0 == node or edge.1 == node or by_edge(edge) == 0 }
  require every each in listed {
    by_membership(each) == communities[each.community()].edges.sum(by_edge)
  }

  claim listed.sum(by_membership) == edges.sum(by_edge)

  prove every community in communities {
    touches(community.edges, node) or community.edges.sum(by_edge) == 0
  }

  range_has_each_once(communities.size)
  sums_match(
    listed,
    by_membership,
    range_list(0, communities.size),
    number => if communities.get(number) is some(home) { home.edges.sum(by_edge) } else { 0 },
    each => Int(each.community()),
  )
  communities_cover_edges(communities, edges, by_edge)
}
