// Lemmas for the claims in communities.stet.
part of communities

pub proof fn parts_add_up_to_the_formula<Node: Ordered + Key + Copy>(
  communities: [Community<Node>],
  densities: [Ratio],
  edges: [(Node, Node)],
  weights: Weights,
) {
  require every community in communities { community.is_well_formed() }
  require densities.size == communities.size,
    every at, each in communities {
      densities[at] == density_times_weight(
        weight_of(each.edges, edges, weights),
        each.edges.size,
        each.nodes.size,
      )
    }

  claim is_ratio_of_parts(
    sum_of(densities),
    communities.sum(each => parts_of(each.edges, edges, weights)),
  )

  prove every at, each in communities {
    is_ratio_of_parts(densities[at], parts_of(each.edges, edges, weights))
  } by {
    count_by_nodes(each.edges, each.nodes)
    parts_are_the_formula(weight_of(each.edges, edges, weights), each.edges.size, each.nodes.size)
  }

  parts_add_as_ratios_do(densities, communities.map(each => parts_of(each.edges, edges, weights)))
}

pub proof fn communities_follow_labels<Node: Ordered + Key + Copy>(
  communities: [Community<Node>],
  edges: [(Node, Node)],
  labels: [Int],
) {
  require labels.size == edges.size, is_standard(edges)
  require every community in communities { is_group(community.edges, edges, labels) }
  require every edge: (Node, Node) { times_listed(communities, edge) == edges.count_of(edge) }
  claim every i, first in edges {
    every j, second in edges {
      are_together(communities, first, second) == (labels[i] == labels[j])
    }
  } by {
    count_of_positive(edges, first)
    prove times_listed(communities, first) > 0
    prove any community in communities { community.edges.has(first) }
    prove every community in communities {
      if community.edges.has(first) { community.edges.has(second) == (labels[i] == labels[j]) }
    } by {
      group_has_one_label(community.edges, edges, labels, i, j)
    }
  }
}

pub proof fn communities_have_the_most_nodes<Node: Ordered + Key + Copy>(
  communities: [Community<Node>],
  edges: [(Node, Node)],
  labels: [Int],
  most: Int,
) {
  require has_most_nodes(edges, labels, most), is_standard(edges), is_rooted(labels)
  require every community in communities {
    community.is_well_formed() and is_group(community.edges, edges, labels)
  }

  require every edge: (Node, Node) { times_listed(communities, edge) == edges.count_of(edge) }
  claim is_most_nodes(communities, most)

  prove every community in communities { community.nodes.size == node_count(community.edges) } by {
    count_by_nodes(community.edges, community.nodes)
  }

  prove every label in 0..labels.size {
    if node_count(with_label(edges, labels, label)) > 2 {
      any community in communities { community.edges == with_label(edges, labels, label) }
    }
  } by {
    if labels.find(label) is some(at) { group_is_a_community(communities, edges, labels, at) }
  }
}

proof fn group_is_a_community<Node: Ordered + Key + Copy>(
  communities: [Community<Node>],
  edges: [(Node, Node)],
  labels: [Int],
  at: Int,
) {
  require labels.size == edges.size, is_standard(edges), 0 <= at < edges.size
  require every community in communities { is_group(community.edges, edges, labels) }
  require times_listed(communities, edges[at]) == edges.count_of(edges[at])
  claim any community in communities { community.edges == with_label(edges, labels, labels[at]) }

  count_of_positive(edges, edges[at])

  // The community that has this edge is the one. Without this step, the proof takes a long search.
  prove any community in communities { community.edges.has(edges[at]) }
}

proof fn group_has_one_label<Node: Ordered + Exact>(
  group: [(Node, Node)],
  edges: [(Node, Node)],
  labels: [Int],
  i: Int,
  j: Int,
) {
  require labels.size == edges.size,
    is_standard(edges),
    is_group(group, edges, labels),
    0 <= i < edges.size,
    0 <= j < edges.size
  claim if group.has(edges[i]) { group.has(edges[j]) == (labels[i] == labels[j]) }
}

// Whether the groups hold only these edges, each in ascending order, and are in the order of their
// first edges.
spec fn are_gathered_in_order<Node: Ordered + Exact>(
  groups: [List<(Node, Node)>],
  edges: [(Node, Node)],
) -> Bool {
  (every group in groups { group.size > 0 and group.strictly_sorted((a, b) => a < b) })
    and (every group in groups {
      every edge in group { edges.has(edge) }
    })
    and every j in 0..groups.size {
      every i in 0..j { starts_before(groups[i], groups[j]) }
    }
}

proof fn sorting_keeps_ties_in_order<Node: Ordered + Exact>(
  sorted: [List<(Node, Node)>],
  groups: [List<(Node, Node)>],
  edges: [(Node, Node)],
) {
  require are_gathered_in_order(groups, edges)
  require sorted.sorted((a, b) => -a.size < -b.size)
  require keeps_ties(sorted, groups, (a, b) => -a.size < -b.size)
  claim every group in sorted { group.strictly_sorted((a, b) => a < b) }
  claim every j in 0..sorted.size {
    every i in 0..j { comes_before(sorted[i], sorted[j]) }
  }
}

pub proof fn communities_have_listed_edges<Node: Ordered + Key + Copy>(
  communities: [Community<Node>],
  edges: [(Node, Node)],
) {
  require every edge: (Node, Node) { times_listed(communities, edge) == edges.count_of(edge) }
  claim every community in communities {
    every edge in community.edges { edges.has(edge) }
  }
}

// Any sum over the edges can be taken a community at a time.
pub proof fn communities_cover_edges<Node: Ordered + Key + Copy>(
  communities: [Community<Node>],
  edges: [(Node, Node)],
  term: fn((Node, Node)) -> Int,
) {
  require every edge: (Node, Node) { times_listed(communities, edge) == edges.count_of(edge) }
  claim communities.sum(each => each.edges.sum(term)) == edges.sum(term)

  all = communities.flat_map(each => each.edges)
  edges_are_joined(communities, term)
  prove is_permutation(all, edges)
}

proof fn edges_are_joined<Node: Ordered + Key + Copy>(
  communities: [Community<Node>],
  term: fn((Node, Node)) -> Int,
) {
  decreases communities.size

  all = communities.flat_map(each => each.edges)
  claim all.sum(term) == communities.sum(each => each.edges.sum(term))
  claim every edge: (Node, Node) { all.count_of(edge) == times_listed(communities, edge) }

  if communities.size > 0 { edges_are_joined(communities[..communities.size - 1], term) }
}
