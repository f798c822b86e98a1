// Works out how each node's edges are divided among the communities.
part proofs/memberships

import ./communities { Community, communities_cover_edges, communities_with, times_listed }
import ./definition { weight_at, weight_between, weight_of }
import ./edges { Weights, degree, is_standard, touches }
import ./proofs/counting { counts_match, range_has_each_once, sums_match }
import ./rounding { is_rounding, nearest_float }

// A node's part in one community.
pub data Membership {
  // The community's position in the cut's list.
  community: Size,
  // How many of the node's edges are in it.
  edge_count: Int,
  // That count divided by the node's degree.
  share: F64,
}

// In a graph without weights, each edge weighs 1.
pub fn Membership.weight(self) -> Int { @edge_count }

// The same with weights. It's a type of its own, since a new field in Membership would break the
// callers that build one or take it apart.
pub data WeightedMembership {
  // The community's position in the cut's list.
  community: Size,
  // How many of the node's edges are in it, and the sum of their weights.
  edge_count: Int,
  weight: Int,
  // That weight divided by the total weight of the node's edges.
  share: F64,
}

// A membership of either kind, before it has its share. There can be millions, so it's kept small.
internal data Tally { community: u32, edge_count: u32, weight: Int }

pub trait AnyMembership: Plain {
  // The total is the weight of all of the node's edges.
  internal of(tally: Tally, total: Int) -> Self
  internal weight(self) -> Int

  internal spec community(self) -> Size
  internal spec edge_count(self) -> Int
  internal spec is_share_of(self, total: Int) -> Bool

  // Whether `of` would lose nothing of this tally.
  internal spec can_hold(tally: Tally) -> Bool
}

pub Membership is AnyMembership {
  fn of(tally: Tally, total: Int) -> Membership {
    Tally { community, edge_count, .. } = tally
    Membership { community, edge_count, share: F64(edge_count) / F64(total) }
  }

  fn weight(self) -> Int { @edge_count }

  spec fn community(self) -> Size { @community }
  spec fn edge_count(self) -> Int { @edge_count }
  spec fn can_hold(tally: Tally) -> Bool { tally.weight == tally.edge_count }

  spec fn is_share_of(self, total: Int) -> Bool {
    Int.min_value() <= total <= Int.max_value() and identical(@share, F64(@edge_count) / F64(total))
  }
}

pub WeightedMembership is AnyMembership {
  fn of(tally: Tally, total: Int) -> WeightedMembership {
    Tally { community, edge_count, weight } = tally
    WeightedMembership { community, edge_count, weight, share: nearest_float(weight, total) }
  }

  fn weight(self) -> Int { @weight }

  spec fn community(self) -> Size { @community }
  spec fn edge_count(self) -> Int { @edge_count }
  spec fn can_hold(_: Tally) -> Bool { true }
  spec fn is_share_of(self, total: Int) -> Bool { is_rounding(@share, @weight, total) }
}

// Returns the memberships of each node, in ascending order of the nodes. A node's largest share
// comes first, and equal ones are in the order of their communities.
//
// It takes the tallies, since Stet assumes that a function with a bound such as AnyMembership
// borrows from all that it's lent.
internal fn memberships_of<Node: Ordered + Key + Copy, M: AnyMembership>(
  take tallies: Map<Node, List<Tally>>,
) -> Map<Node, List<M>> {
  proved require every _, listed in tallies {
    every tally in listed { M.can_hold(tally) }
  }

  claim are_shares_of(result, old tallies)

  var memberships = Map<Node, List<M>>()
  memberships.reserve(tallies.size)
  nodes = tallies.keys().sorted()
  for at, node in nodes {
    invariant memberships.keys() == nodes[..at]
    invariant every each, listed in memberships {
      tallies.has(each) and has_shares_of(listed, tallies[each])
    }

    prove not nodes[..at].has(node)
    prove not memberships.has(node)
    memberships[node] = with_shares<M>(tallies[node])
  }

  memberships
}

// Returns each node's tallies. It also returns each community's weight, so that an edge's weight is
// only searched for once.
internal fn tallies_by_node<Node: Ordered + Key + Copy>(
  communities: [Community<Node>],
  edges: [(Node, Node)],
  weights: Weights,
) -> (Map<Node, List<Tally>>, List<Int>) {
  from communities  // Without this, a cut would count as borrowing the weights.

  claim are_tallied(result.0, result.1, communities, edges, weights)

  var tallies = Map<Node, List<Tally>>(), community_weights = List<Int>()
  community_weights.reserve(communities.size)
  for number, community in communities {
    // The communities so far are all tallied.
    invariant are_tallied(tallies, community_weights, communities[..number], edges, weights)

    community_weights.push(
      tally_community(edit tallies, u32(number), community.edges, edges, weights)
    )
  }

  (tallies, community_weights)
}

// Gives a tally for the next community to each node that it touches, and returns its weight.
fn tally_community<Node: Ordered + Key + Copy>(
  edit tallies: Map<Node, List<Tally>>,
  community: u32,
  group: [(Node, Node)],
  edges: [(Node, Node)],
  weights: Weights,
) -> Int {
  from group

  proved require every node: Node {
    every tally in tallies_of(tallies, node) { tally.community < community }
  }

  claim every node: Node {
    has_gained(tallies, old tallies, node, community, group, edges, weights)
  }

  claim if can_weigh(group, edges) { result == weight_of(group, edges, weights) }

  var total = 0
  for at, edge in group {
    invariant every node: Node {
      has_gained(tallies, old tallies, node, community, group[..at], edges, weights)
    }

    invariant if can_weigh(group, edges) { total == weight_of(group[..at], edges, weights) }

    weight = find_weight(edge, edges, weights)
    add_edge(edit tallies.get_or_insert(edge.0, []), community, weight)
    add_edge(edit tallies.get_or_insert(edge.1, []), community, weight)
    total += weight
  }

  total
}

// The communities come in order, so if a node has a tally for this one, that's its last.
inline fn add_edge(edit tallies: List<Tally>, community: u32, weight: Int) {
  if edit tallies.last() is some(last) and last.community == community {
    last.edge_count += 1
    last.weight += weight
  } else {
    tallies.push(Tally { community, edge_count: 1, weight })
  }
}

fn find_weight<Node: Ordered + Key + Copy>(
  edge: (Node, Node),
  edges: [(Node, Node)],
  weights: Weights,
) -> Int {
  claim if weights is none { result == 1 }
  claim if is_standard(edges) and edges.has(edge) {
    result == weight_between(edges, weights, edge.0, edge.1)
  }

  listed = weights else return 1
  listed[edges.partition_point(each => each < edge)]
}

fn with_shares<M: AnyMembership>(tallies: [Tally]) -> List<M> {
  proved require every tally in tallies { M.can_hold(tally) }
  claim has_shares_of(result, tallies)

  total = tallies.sum(tally => tally.weight)
  var memberships = tallies.map(tally => M.of(tally, total))
  prove every at, each in memberships { has_tally(each, tallies[at]) and each.is_share_of(total) }
  prove memberships.sum(each => each.weight()) == total
  memberships.sort_by_int(each => -each.weight())
  prove memberships.sum(each => each.weight()) == total
  memberships
}

// Whether just the nodes of these communities are listed, in ascending order, and each has the
// right memberships.
pub spec fn are_memberships_in<Node: Ordered + Key + Copy, M: AnyMembership>(
  memberships: Map<Node, List<M>>,
  communities: [Community<Node>],
) -> Bool {
  memberships.keys().strictly_sorted((a, b) => a < b)
    and (every node, listed in memberships { are_memberships_of(node, listed, communities) })
    and every node: Node {
      every community in communities {
        if touches(community.edges, node) { memberships.has(node) }
      }
    }
}

// Whether a node has one membership for each community that it's in, and no other, and each counts
// the node's edges in that community.
pub spec fn are_memberships_of<Node: Ordered + Key + Copy, M: AnyMembership>(
  node: Node,
  listed: [M],
  communities: [Community<Node>],
) -> Bool {
  listed.size > 0
    and listed.all_distinct(each => each.community())
    and has_shares(listed)
    and has_ties_in_order(listed)
    and (every each in listed {
      is_count(node, each.community(), each.edge_count(), communities)
    })
    and every number, community in communities {
      if touches(community.edges, node) {
        any each in listed { each.community() == number }
      }
    }
}

// Whether a node has this many edges in the community that has this number, and at least one.
spec fn is_count<Node: Ordered + Key + Copy>(
  node: Node,
  number: Size,
  edge_count: Int,
  communities: [Community<Node>],
) -> Bool {
  number < communities.size
    and touches(communities[number].edges, node)
    and edge_count == degree(communities[number].edges, node)
    and edge_count > 0
}

// Whether each share is its weight divided by the weights' total, and the largest comes first.
spec fn has_shares<M: AnyMembership>(listed: [M]) -> Bool {
  total = listed.sum(each => each.weight())
  (every j in 0..listed.size {
    every i in 0..j { listed[i].weight() >= listed[j].weight() }
  }) and every each in listed { each.is_share_of(total) }
}

// Whether equal shares are in the order of their communities.
spec fn has_ties_in_order<M: AnyMembership>(listed: [M]) -> Bool {
  every j in 0..listed.size {
    every i in 0..j {
      listed[i].weight() != listed[j].weight() or listed[i].community() < listed[j].community()
    }
  }
}

// Whether each of a node's memberships has the weight of the node's edges in its community.
pub spec fn have_weights<Node: Ordered + Key + Copy, M: AnyMembership>(
  node: Node,
  listed: [M],
  communities: [Community<Node>],
  edges: [(Node, Node)],
  weights: Weights,
) -> Bool {
  every each in listed {
    communities.get(each.community()) is some(home)
      and each.weight() == weight_at(node, home.edges, edges, weights)
  }
}

// The sum of a node's membership counts, or 0 if it isn't listed.
pub spec fn counted_edges<Node: Ordered + Key + Copy, M: AnyMembership>(
  memberships: Map<Node, List<M>>,
  node: Node,
) -> Int {
  if memberships.get(node) is some(listed) { listed.sum(each => each.edge_count()) } else { 0 }
}
