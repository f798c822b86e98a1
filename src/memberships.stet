// Works out how each node's edges are divided among the communities.
import ./communities { Community }

// A node's part in one community.
pub data Membership {
  // The community's position in the cut's list.
  community: Size,
  // How many of the node's edges are in it.
  edge_count: Int,
  // That count divided by the node's degree.
  share: F64,
}

// Returns the memberships of each node, in ascending order of the nodes. A node's largest share
// comes first, and equal ones are in the order of their communities.
pub fn memberships_of<Node: Ordered + Key + Copy>(
  communities: [Community<Node>],
) -> Map<Node, List<Membership>> {
  var counts = Map<Node, List<Count>>()
  for number, community in communities {
    for node, edge_count in degrees(community.edges) {
      counts.get_or_insert(node, []).push(Count { community: number, edge_count })
    }
  }

  var memberships = Map<Node, List<Membership>>()
  for node in counts.keys().sorted() { memberships[node] = with_shares(counts[node]) }
  memberships
}

data Count { community: Size, edge_count: Int }

fn degrees<Node: Ordered + Key + Copy>(edges: [(Node, Node)]) -> Map<Node, Int> {
  var counts = Map<Node, Int>()
  for (a, b) in edges {
    counts.increment(a)
    counts.increment(b)
  }

  counts
}

fn with_shares(counts: [Count]) -> List<Membership> {
  degree = F64(counts.sum(count => count.edge_count))
  var memberships = counts.map(count => Membership {
    community: count.community,
    edge_count: count.edge_count,
    share: F64(count.edge_count) / degree,
  })

  memberships.sort_by_int(membership => -membership.edge_count)
  memberships
}
