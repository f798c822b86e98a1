// Gathers edges into communities.
part proofs/communities

import ./definition { Ratio, sum_of, weight_of, density_times_weight }
import ./density { Shape, is_ratio_of_parts, parts_add_as_ratios_do, parts_are_the_formula }
import ./edges { Weights, are_nodes_of, is_standard, nodes_of, touches }
import ./proofs/labels { group_count, is_group, is_rooted, one_group_for_each_label, with_label }
import ./proofs/parts { groups_have_the_total_parts, total_parts, parts_of }
import ./proofs/sizes { count_by_nodes, has_most_nodes, node_count }

pub data Community<Node: Ordered + Key + Copy> {
  // In ascending order, each with its smaller end first.
  edges: List<(Node, Node)>,
  // The nodes that those edges touch, in ascending order.
  nodes: List<Node>,
  // From 0 for a tree or a lone edge, to 1 for a clique.
  density: F64,
}

// In a graph without weights, each edge weighs 1.
pub fn Community.weight(self) -> Int { @edges.size }

// The same with weights. It's a type of its own, since a new field in Community would break the
// callers that build one or take it apart.
pub data WeightedCommunity<Node: Ordered + Key + Copy> {
  // In ascending order, each with its smaller end first.
  edges: List<(Node, Node)>,
  // The nodes that those edges touch, in ascending order.
  nodes: List<Node>,
  // From 0 for a tree or a lone edge, to 1 for a clique, whatever the weights are.
  density: F64,
  // The sum of its edges' weights.
  weight: Int,
}

pub fn with_weights<Node: Ordered + Key + Copy>(
  take communities: List<Community<Node>>,
  weights: [Int],
) -> List<WeightedCommunity<Node>> {
  require weights.size == communities.size
  claim identical(without_weights(result), old communities)
  claim result.map(each => each.weight) == weights

  var weighted = List<WeightedCommunity<Node>>()
  weighted.reserve(weights.size)
  for at, community in take communities {
    Community { edges, nodes, density } = take community
    weighted.push(WeightedCommunity { edges, nodes, density, weight: weights[at] })
  }

  weighted
}

fn Community.of(take edges: List<(Node, Node)>) -> Community<Node> {
  claim identical(result.edges, old edges) and are_nodes_of(result.nodes, result.edges)
  claim if result.edges.size > 0 { result.has_own_density() }

  nodes = nodes_of(edges)
  density = Shape { edge_count: edges.size, node_count: nodes.size }.density()
  Community { edges, nodes, density }
}

// Makes a community of the edges that have each label. Those with the most edges come first, and
// ties are in the order of their first edges.
pub fn gather<Node: Ordered + Key + Copy>(
  edges: [(Node, Node)],
  labels: [Size],
) -> List<Community<Node>> {
  require labels.size == edges.size
  claim are_gathered(result, edges, labels)
  claim every weights: List<Int>? {
    if is_rooted(labels) {
      result.sum(community => parts_of(community.edges, edges, weights))
        == total_parts(edges, weights, labels)
    }
  }

  var groups = Map<Size, List<(Node, Node)>>()
  for at, edge in edges {
    invariant every label: Size { groups.has(label) == labels[..at].has(label) }
    invariant every label, group in groups { group == with_label(edges[..at], labels[..at], label) }
    invariant every each: (Node, Node) {
      groups.values().sum(group => group.count_of(each)) == edges[..at].count_of(each)
    }

    invariant if is_standard(edges) { are_gathered_in_order(groups.values(), edges[..at]) }

    groups.get_or_insert(labels[at], []).push(edge)
  }

  proof if is_rooted(labels) {
    one_group_for_each_label(groups.keys(), labels)
    prove every weights: List<Int>? {
      groups.values().sum(group => parts_of(group, edges, weights))
        == total_parts(edges, weights, labels)
    } by {
      groups_have_the_total_parts(groups, edges, weights, labels)
    }
  }

  var largest_first = groups.values()
  prove every label, group in groups {
    labels.has(label) and group == with_label(edges, labels, label)
  }

  prove every group in largest_first { is_group(group, edges, labels) }
  largest_first.sort_by_int(group => -group.size)
  proof if is_standard(edges) {
    sorting_keeps_ties_in_order(largest_first, groups.values(), edges)
  }

  prove every group in largest_first { is_group(group, edges, labels) }
  communities_of(largest_first)
}

fn communities_of<Node: Ordered + Key + Copy>(
  take groups: List<List<(Node, Node)>>,
) -> List<Community<Node>> {
  claim every edge: (Node, Node) {
    times_listed(result, edge) == (old groups).sum(group => group.count_of(edge))
  }

  claim every edges: List<(Node, Node)> {
    every weights: List<Int>? {
      result.sum(community => parts_of(community.edges, edges, weights))
        == (old groups).sum(group => parts_of(group, edges, weights))
    }
  }

  claim result.size == old groups.size
  claim every at, community in result {
    identical(community.edges, (old groups)[at])
      and (community.edges.size == 0 or community.is_well_formed())
  }

  var communities = List<Community<Node>>()
  communities.reserve(groups.size)
  for at, group in take groups {
    invariant communities.size == at and every done, community in communities {
      identical(community.edges, (old groups)[done])
        and (community.edges.size == 0 or community.is_well_formed())
    }

    communities.push(Community<Node>.of(group))
  }

  communities
}

// Whether there's a community of the edges that have each label, and no other.
pub spec fn are_gathered<Node: Ordered + Key + Copy>(
  communities: [Community<Node>],
  edges: [(Node, Node)],
  labels: [Int],
) -> Bool {
  labels.size == edges.size
    and (every edge: (Node, Node) { times_listed(communities, edge) == edges.count_of(edge) })
    and (every each in communities {
      each.is_well_formed() and is_group(each.edges, edges, labels)
    })
    and (not is_standard(edges) or are_in_order(communities))
    and (not is_rooted(labels) or communities.size == group_count(labels))
}

// Whether it has some edges, lists just the nodes that they touch, and reports their density.
pub spec fn Community.is_well_formed(self) -> Bool {
  @edges.size > 0 and are_nodes_of(@nodes, @edges) and @has_own_density()
}

spec fn Community.has_own_density(self) -> Bool {
  (m, n) = (@edges.size, @nodes.size)
  if m == n - 1 { return @density == 0.0 }
  room = (n - 1) * (n - 2) / 2
  0 <= room <= Int.max_value() and identical(@density, F64(m - n + 1) / F64(room))
}

// Whether each community's edges are in ascending order, and the communities are in order too.
pub spec fn are_in_order<Node: Ordered + Key + Copy>(communities: [Community<Node>]) -> Bool {
  (every community in communities { community.edges.strictly_sorted((a, b) => a < b) })
    and every j in 0..communities.size {
      every i in 0..j { comes_before(communities[i].edges, communities[j].edges) }
    }
}

// Whether one group has more edges than another, or as many and a smaller first one.
spec fn comes_before<Node: Ordered + Exact>(a: [(Node, Node)], b: [(Node, Node)]) -> Bool {
  a.size > b.size or (a.size == b.size and starts_before(a, b))
}

spec fn starts_before<Node: Ordered + Exact>(a: [(Node, Node)], b: [(Node, Node)]) -> Bool {
  a.size > 0 and b.size > 0 and a[0] < b[0]
}

// Whether the largest community has this many nodes. It's 2 if there's none larger, or none at all.
pub spec fn is_most_nodes<Node: Ordered + Key + Copy>(
  communities: [Community<Node>],
  most: Int,
) -> Bool {
  (every community in communities { community.nodes.size <= most })
    and (most == 2 or any community in communities { community.nodes.size == most })
}

// Whether two edges are in the same community.
pub spec fn are_together<Node: Ordered + Key + Copy>(
  communities: [Community<Node>],
  first: (Node, Node),
  second: (Node, Node),
) -> Bool {
  any community in communities { community.edges.has(first) and community.edges.has(second) }
}

// How many times an edge appears in all of the communities together.
pub spec fn times_listed<Node: Ordered + Key + Copy>(
  communities: [Community<Node>],
  edge: (Node, Node),
) -> Int {
  communities.sum(community => community.edges.count_of(edge))
}

// How many communities of at least `min_edges` edges have an edge that ends at the node.
pub spec fn communities_with<Node: Ordered + Key + Copy>(
  communities: [Community<Node>],
  node: Node,
  min_edges: Int,
) -> Int {
  communities.count(each => each.edges.size >= min_edges and touches(each.edges, node))
}

pub spec fn without_weights<Node: Ordered + Key + Copy>(
  communities: [WeightedCommunity<Node>],
) -> [Community<Node>] {
  communities.map(each => Community { edges: each.edges, nodes: each.nodes, density: each.density })
}
