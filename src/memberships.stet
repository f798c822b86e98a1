// Works out how each node's edges are divided among the communities.
import ./communities { Community }
import ./edges { degree }

// A node's part in one community.
pub data Membership {
  // The community's position in the cut's list.
  community: Size,
  // How many of the node's edges are in it.
  edge_count: Int,
  // That count divided by the node's degree.
  share: F64,
}

// Returns the memberships of each node, in ascending order of the nodes. A node's largest share
// comes first, and equal ones are in the order of their communities.
pub fn memberships_of<Node: Ordered + Key + Copy>(
  communities: [Community<Node>],
) -> Map<Node, List<Membership>> {
  claim every node: Node {
    counted_edges(result, node) == communities.sum(community => degree(community.edges, node))
  }

  counts = counts_by_node(communities)
  var memberships = Map<Node, List<Membership>>()
  nodes = counts.keys().sorted()
  for at, node in nodes {
    invariant every each: Node {
      counted_edges(memberships, each)
        == if nodes[..at].has(each) { total_count(counts, each) } else { 0 }
    }

    memberships[node] = with_shares(counts[node])
  }

  memberships
}

data Count { community: Size, edge_count: Int }

fn counts_by_node<Node: Ordered + Key + Copy>(
  communities: [Community<Node>],
) -> Map<Node, List<Count>> {
  claim every node: Node {
    total_count(result, node) == communities.sum(community => degree(community.edges, node))
  }

  var counts = Map<Node, List<Count>>()
  for number, community in communities { add_counts(edit counts, number, degrees(community.edges)) }

  counts
}

fn add_counts<Node: Ordered + Key + Copy>(
  edit counts: Map<Node, List<Count>>,
  community: Size,
  edge_counts: Map<Node, Int>,
) {
  from edge_counts

  claim every node: Node {
    total_count(counts, node) == total_count(old counts, node) + (edge_counts.get(node) else 0)
  }

  for node, edge_count in edge_counts {
    invariant every each: Node {
      total_count(counts, each)
        == total_count(old counts, each)
          + if _rest.has(each) { 0 } else { edge_counts.get(each) else 0 }
    }

    counts.get_or_insert(node, []).push(Count { community, edge_count })
  }
}

fn degrees<Node: Ordered + Key + Copy>(edges: [(Node, Node)]) -> Map<Node, Int> {
  claim every node: Node { (result.get(node) else 0) == degree(edges, node) }

  var counts = Map<Node, Int>()
  for (a, b) in edges {
    counts.increment(a)
    counts.increment(b)
  }

  counts
}

fn with_shares(counts: [Count]) -> List<Membership> {
  claim result.sum(membership => membership.edge_count) == counts.sum(count => count.edge_count)

  total = F64(counts.sum(count => count.edge_count))
  var memberships = counts.map(count => Membership {
    community: count.community,
    edge_count: count.edge_count,
    share: F64(count.edge_count) / total,
  })

  memberships.sort_by_int(membership => -membership.edge_count)
  memberships
}

// The sum of a node's membership counts, or 0 if it isn't listed.
pub spec fn counted_edges<Node: Ordered + Key + Copy>(
  memberships: Map<Node, List<Membership>>,
  node: Node,
) -> Int {
  if memberships.get(node) is some(listed) { listed.sum(each => each.edge_count) } else { 0 }
}

spec fn total_count<Node: Ordered + Key + Copy>(counts: Map<Node, List<Count>>, node: Node) -> Int {
  if counts.get(node) is some(listed) { listed.sum(each => each.edge_count) } else { 0 }
}
