// Works out how each node's edges are divided among the communities.
part proofs/memberships

import ./communities { Community }
import ./edges { degree, touches }

// A node's part in one community.
pub data Membership {
  // The community's position in the cut's list.
  community: Size,
  // How many of the node's edges are in it.
  edge_count: Int,
  // That count divided by the node's degree.
  share: F64,
}

// In a graph without weights, each edge weighs 1.
pub fn Membership.weight(self) -> Int { @edge_count }

// Returns the memberships of each node, in ascending order of the nodes. A node's largest share
// comes first, and equal ones are in the order of their communities.
pub fn memberships_of<Node: Ordered + Key + Copy>(
  communities: [Community<Node>],
) -> Map<Node, List<Membership>> {
  claim every node: Node {
    counted_edges(result, node) == communities.sum(community => degree(community.edges, node))
  }

  claim are_memberships_in(result, communities)

  counts = counts_by_node(communities)
  var memberships = Map<Node, List<Membership>>()
  nodes = counts.keys().sorted()
  for at, node in nodes {
    invariant every each: Node {
      counted_edges(memberships, each)
        == if nodes[..at].has(each) { total_count(counts, each) } else { 0 }
    }

    invariant memberships.keys() == nodes[..at]
    invariant every each, listed in memberships { are_memberships_of(each, listed, communities) }

    prove not nodes[..at].has(node)
    prove not memberships.has(node)
    prove are_counts_of(node, counts[node], communities) and counts[node].size > 0
    listed = with_shares(counts[node])
    proof shares_keep_counts(node, counts[node], listed, communities)
    memberships[node] = listed
  }

  memberships
}

data Count { community: Size, edge_count: Int }

fn counts_by_node<Node: Ordered + Key + Copy>(
  communities: [Community<Node>],
) -> Map<Node, List<Count>> {
  claim every node: Node {
    total_count(result, node) == communities.sum(community => degree(community.edges, node))
  }

  claim are_counts_in(result, communities)

  var counts = Map<Node, List<Count>>()
  for number, community in communities {
    invariant are_counts_in(counts, communities[..number])

    add_counts(edit counts, number, degrees(community.edges))
  }

  counts
}

fn add_counts<Node: Ordered + Key + Copy>(
  edit counts: Map<Node, List<Count>>,
  community: Size,
  edge_counts: Map<Node, Int>,
) {
  from edge_counts

  claim every node: Node {
    total_count(counts, node) == total_count(old counts, node) + (edge_counts.get(node) else 0)
  }

  claim every node: Node {
    counts.has(node) == ((old counts).has(node) or edge_counts.has(node))
  }

  claim every node: Node {
    counts_of(counts, node)
      == counts_of(old counts, node) + one_count(community, edge_counts.get(node))
  }

  for node, edge_count in edge_counts {
    invariant every each: Node {
      counts.has(each)
        == ((old counts).has(each) or (edge_counts.has(each) and not _rest.has(each)))
    }

    invariant every each: Node {
      counts_of(counts, each)
        == counts_of(old counts, each)
          + one_count(community, if _rest.has(each) { none } else { edge_counts.get(each) })
    }

    invariant every each: Node {
      total_count(counts, each)
        == total_count(old counts, each)
          + if _rest.has(each) { 0 } else { edge_counts.get(each) else 0 }
    }

    counts.get_or_insert(node, []).push(Count { community, edge_count })
  }
}

fn degrees<Node: Ordered + Key + Copy>(edges: [(Node, Node)]) -> Map<Node, Int> {
  claim every node: Node { (result.get(node) else 0) == degree(edges, node) }
  claim every node: Node { result.has(node) == touches(edges, node) }
  claim every _, count in result { count > 0 }

  var counts = Map<Node, Int>()
  for (a, b) in edges {
    counts.increment(a)
    counts.increment(b)
  }

  counts
}

fn with_shares(counts: [Count]) -> List<Membership> {
  proved require every count in counts { count.edge_count > 0 }
  claim result.sum(membership => membership.edge_count) == counts.sum(count => count.edge_count)
  claim has_same_counts(result, counts) and has_shares(result)
  claim if are_by_community(counts) { has_ties_in_order(result) }

  total = F64(counts.sum(count => count.edge_count))
  var memberships = counts.map(count => Membership {
    community: count.community,
    edge_count: count.edge_count,
    share: F64(count.edge_count) / total,
  })

  memberships.sort_by_int(membership => -membership.edge_count)
  memberships
}

// Whether just the nodes of these communities are listed, in ascending order, and each has the
// right memberships.
pub spec fn are_memberships_in<Node: Ordered + Key + Copy>(
  memberships: Map<Node, List<Membership>>,
  communities: [Community<Node>],
) -> Bool {
  memberships.keys().strictly_sorted((a, b) => a < b)
    and (every node, listed in memberships { are_memberships_of(node, listed, communities) })
    and every node: Node {
      every community in communities {
        if touches(community.edges, node) { memberships.has(node) }
      }
    }
}

// Whether a node has one membership for each community that it's in, and no other, and each counts
// the node's edges in that community.
pub spec fn are_memberships_of<Node: Ordered + Key + Copy>(
  node: Node,
  listed: [Membership],
  communities: [Community<Node>],
) -> Bool {
  listed.size > 0
    and listed.all_distinct(each => each.community)
    and has_shares(listed)
    and has_ties_in_order(listed)
    and (every each in listed { is_count(node, each.community, each.edge_count, communities) })
    and every number, community in communities {
      if touches(community.edges, node) {
        any each in listed { each.community == number }
      }
    }
}

// Whether a node has this many edges in the community that has this number, and at least one.
pub spec fn is_count<Node: Ordered + Key + Copy>(
  node: Node,
  number: Size,
  edge_count: Int,
  communities: [Community<Node>],
) -> Bool {
  number < communities.size
    and touches(communities[number].edges, node)
    and edge_count == degree(communities[number].edges, node)
    and edge_count > 0
}

// Whether each share is its count divided by the counts' total, and the largest comes first.
pub spec fn has_shares(listed: [Membership]) -> Bool {
  total = listed.sum(each => each.edge_count)
  (every at in 1..listed.size { listed[at - 1].edge_count >= listed[at].edge_count })
    and Int.min_value() <= total <= Int.max_value()
    and every each in listed { identical(each.share, F64(each.edge_count) / F64(total)) }
}

// Whether equal shares are in the order of their communities.
pub spec fn has_ties_in_order(listed: [Membership]) -> Bool {
  every j in 0..listed.size {
    every i in 0..j {
      listed[i].edge_count != listed[j].edge_count or listed[i].community < listed[j].community
    }
  }
}

// The sum of a node's membership counts, or 0 if it isn't listed.
pub spec fn counted_edges<Node: Ordered + Key + Copy>(
  memberships: Map<Node, List<Membership>>,
  node: Node,
) -> Int {
  if memberships.get(node) is some(listed) { listed.sum(each => each.edge_count) } else { 0 }
}
