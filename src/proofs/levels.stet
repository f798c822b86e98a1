// What the merging keeps true, and lemmas for the claims in levels.stet.
part of levels

spec fn has_labels(sets: UnionFind, labels: [Int]) -> Bool {
  every edge, label in labels { sets.smallest_in_set(edge) == label }
}

spec fn are_edges(merges: [(u32, u32)], edge_count: Size) -> Bool {
  every (first, second) in merges { first < edge_count and second < edge_count }
}

spec fn Merger.labels(self, edge_count: Size) -> [Int] { labels_after(@merges, edge_count) }

// Whether the sets are what the listed merges make, and each of those left one community fewer.
spec fn Merger.is_in_step(self, edge_count: Size) -> Bool {
  are_edges(@merges, edge_count)
    and has_labels(@sets, @labels(edge_count))
    and group_count(@labels(edge_count)) == edge_count - @merges.size
}

// Whether each level's community count is right, and says which of the merges make its labels.
spec fn are_recorded(
  levels: [Level],
  stages: [Stage],
  merges: [(u32, u32)],
  edge_count: Size,
) -> Bool {
  stages.size == levels.size
    and are_edges(merges, edge_count)
    and (every at, level in levels { is_recorded(level, stages[at], merges, edge_count) })
    and every at, level in levels {
      if at == 0 {
        level.community_count == edge_count
      } else {
        level.community_count < levels[at - 1].community_count
      }
    }
}

spec fn is_recorded(level: Level, stage: Stage, merges: [(u32, u32)], edge_count: Size) -> Bool {
  merge_count = edge_count - level.community_count
  0 <= merge_count <= merges.size
    and stage.labels == labels_after(merges[..merge_count], edge_count)
    and group_count(stage.labels) == level.community_count
}

proof fn finding_keeps_labels(before: UnionFind, sets: UnionFind, labels: [Int]) {
  require has_labels(before, labels), sets.has_same_roots(before)
  claim has_labels(sets, labels)
}

proof fn new_level_is_recorded(
  levels: [Level],
  stages: [Stage],
  level: Level,
  stage: Stage,
  merges: [(u32, u32)],
  edge_count: Size,
) {
  require levels.size > 0, are_recorded(levels, stages, merges, edge_count)
  require stage.labels == labels_after(merges, edge_count)
  require level.community_count == edge_count - merges.size == group_count(stage.labels)
  require level.community_count != levels[levels.size - 1].community_count
  claim are_recorded(levels + [level], stages + [stage], merges, edge_count)
}

// What the merger's communities would stand for, as a level of this similarity.
spec fn Merger.stage(self, edge_count: Size, similarity: Score) -> Stage {
  Stage { labels: @labels(edge_count), threshold: similarity, most_nodes: @most_nodes }
}

// Whether the levels are ones that the merger has passed through, with the right scores and
// choices.
spec fn History.is_of(self, network: Network, merger: Merger) -> Bool {
  @total_weight == total_weight(network.ends, network.weights)
    and are_recorded(@levels, @stages, merger.merges, network.ends.size)
    and have_densities(@levels, @stages, network.ends, network.weights)
    and have_most_nodes(@stages, network.ends)
    and @choices.are_for(@levels, @stages)
    and @stages[@stages.size - 1].most_nodes <= merger.most_nodes
}

// Whether the groups and the running sum are those of the edges as they're labeled now.
spec fn Merger.has_sums(self, network: Network) -> Bool {
  network.ends.size <= Size.max_items()
    and are_summed(@groups, @density_sum, network, @labels(network.ends.size))
    and has_most_nodes(network.ends, @labels(network.ends.size), @most_nodes)
}

spec fn are_summed(
  groups: Map<Size, Group>,
  sum: DensitySum,
  network: Network,
  labels: [Int],
) -> Bool {
  opaque
  are_groups(groups, network, labels)
    and sum.parts() == total_parts(network.ends, network.weights, labels)
}

spec fn is_root(labels: [Int], edge: Size) -> Bool { edge < labels.size and labels[edge] == edge }

spec fn are_groups(groups: Map<Size, Group>, network: Network, labels: [Int]) -> Bool {
  labels.size == network.ends.size
    and every root, label in labels { label != root or has_group(groups, network, labels, root) }
}

spec fn has_group(groups: Map<Size, Group>, network: Network, labels: [Int], root: Int) -> Bool {
  require labels.size == network.ends.size

  if groups.get(root) is some(group) {
    group.is_of(with_label(network.ends, labels, root), network)
  } else {
    every at, label in labels { label != root or at == root }
  }
}

spec fn Group.is_of(self, edges: [(u32, u32)], network: Network) -> Bool {
  @edge_count == edges.size
    and @weight == weight_of(edges, network.ends, network.weights)
    and every node: u32 { @nodes.has(node) == touches(edges, node) }
}

spec fn is_found_in(group: Group, groups: Map<Size, Group>, network: Network, root: Size) -> Bool {
  if groups.get(root) is some(kept) {
    identical(group, kept)
  } else {
    root < network.ends.size and group.is_of([network.ends[root]], network)
  }
}

proof fn is_the_group(
  group: Group,
  groups: Map<Size, Group>,
  network: Network,
  labels: [Int],
  root: Size,
) {
  require are_groups(groups, network, labels), root < labels.size, labels[root] == root
  require is_found_in(group, groups, network, root)
  claim group.is_of(with_label(network.ends, labels, root), network)
  claim density_parts(group.weight, group.edge_count, group.nodes.size)
    == parts_of(with_label(network.ends, labels, root), network.ends, network.weights)

  group_has_its_parts(group, with_label(network.ends, labels, root), network)
}

proof fn group_has_its_parts(group: Group, edges: [(u32, u32)], network: Network) {
  require group.is_of(edges, network)
  claim density_parts(group.weight, group.edge_count, group.nodes.size)
    == parts_of(edges, network.ends, network.weights)
  claim group.nodes.size == node_count(edges)

  prove every edge in edges { touches(edges, edge.0) and touches(edges, edge.1) }

  count_by_nodes(edges, group.nodes.keys())
}

proof fn union_is_the_group(
  both: Group,
  first: Group,
  second: Group,
  network: Network,
  labels: [Int],
  a: Size,
  b: Size,
) {
  require labels.size == network.ends.size, a != b
  require first.is_of(with_label(network.ends, labels, a), network),
    second.is_of(with_label(network.ends, labels, b), network)
  require both.edge_count == first.edge_count + second.edge_count,
    both.weight == first.weight + second.weight
  require every node: u32 {
    both.nodes.has(node) == (first.nodes.has(node) or second.nodes.has(node))
  }

  edges = with_label(network.ends, joined(labels, a, b), min(a, b))
  claim both.is_of(edges, network)
    and both.nodes.size == node_count(edges)
    and density_parts(both.weight, both.edge_count, both.nodes.size)
      == parts_of(edges, network.ends, network.weights)

  joined_group_has_both(network.ends, network.weights, labels, a, b)
  group_has_its_parts(both, edges, network)
}

proof fn groups_follow_the_merge(
  before: Map<Size, Group>,
  groups: Map<Size, Group>,
  network: Network,
  labels: [Int],
  a: Size,
  b: Size,
) {
  require are_groups(before, network, labels), a != b, labels.size <= Size.max_items()

  after = joined(labels, a, b)

  require groups.get(min(a, b)) is some(both)
    and both.is_of(with_label(network.ends, after, min(a, b)), network)
  require every other: Size {
    other == a or other == b or identical(groups.get(other), before.get(other))
  }

  claim are_groups(groups, network, after)

  prove every root, label in after { label != root or has_group(groups, network, after, root) } by {
    if root != a and root != b { other_groups_stay(network.ends, labels, a, b, root) }
  }
}
