// Compares everything that a caller can see with the plain version, at every level.
import linkcommunities { Cut, Membership, cluster }
import random
import ./graphs { clique, hubs_and_groups, node_count, overlapping_groups }
import ./model { Edge, best_by_limit, edges_at, model_levels, nodes_in, partition_density }

test "every graph on five nodes agrees with the model" {
  set_time_limit(120s)
  all = clique([0, 1, 2, 3, 4])
  for chosen in 0..1 << all.size {
    var edges = List<Edge>()
    for at, edge in all {
      if (chosen >> at) & 1 == 1 { edges.push(edge) }
    }

    expect_agreement(edges)
  }
}

// With so few nodes, edges often touch, tie and repeat.
type Node = Int where -4 <= it <= 7

test "any edges agree with the model" (pairs: List<(Node, Node)>) {
  expect_agreement(pairs.filter(((a, b)) => a != b).map(((a, b)) => (Int(a), Int(b))))
}

test "overlapping groups agree with the model" (seed: u32) {
  set_time_limit(120s)
  expect_agreement(overlapping_groups(seed))
}

// A hub's spanning tree is deep and is rebuilt many times, which a small graph never shows.
test "a graph with hubs and hundreds of levels agrees with the model" {
  set_time_limit(120s)
  edges = hubs_and_groups(1)
  hierarchy = cluster(edges)
  expect hierarchy.levels().size >= 200 and edges_at(0, hierarchy.edges).size >= 100
  expect_agreement(edges)
}

test "shuffling, flipping and repeating edges changes nothing" (seed: u32) {
  edges = overlapping_groups(seed)
  var rng = random.new(seed)
  var mixed = edges + edges.filter(_ => rng.below(4) == 0)
  for edit edge in mixed {
    if rng.below(2) == 0 { edge = (edge.1, edge.0) }
  }

  rng.shuffle(edit mixed)

  (expected, found) = (cluster(edges), cluster(mixed))
  expect found.levels() == expected.levels() and found.best_level() == expected.best_level()
  for level in 0..found.levels().size { expect found.cut(level) == expected.cut(level) }
}

test "renaming the nodes gives the same groups" (seed: u32) {
  edges = overlapping_groups(seed)
  var names = List.filled_by(node_count, node => node), rng = random.new(seed)
  rng.shuffle(edit names)

  (expected, found) = (cluster(edges), cluster(edges.map(((a, b)) => (names[a], names[b]))))
  expect found.levels() == expected.levels()
  renamed =
    expected.best_cut().communities.map(each => each.nodes.map(node => names[node]).sorted())
  expect found.best_cut().communities.map(each => each.nodes).sorted() == renamed.sorted()
}

data Paper { year: Int, title: Text }

Paper is Ordered

test "records as nodes give the same answer as numbers in the same order" (seed: u32) {
  edges = overlapping_groups(seed)
  papers = List.filled_by(node_count, node => Paper { year: node / 4, title: "é".repeat(node % 4) })

  (expected, found) = (cluster(edges), cluster(edges.map(((a, b)) => (papers[a], papers[b]))))
  expect found.levels() == expected.levels()

  (of_numbers, of_papers) = (expected.best_cut(), found.best_cut())
  expect of_papers.communities.map(each => each.edges)
    == of_numbers.communities.map(each => each.edges.map(((a, b)) => (papers[a], papers[b])))

  expect of_papers.memberships.values() == of_numbers.memberships.values()
  expect of_papers.bridges() == of_numbers.bridges().map(node => papers[node])
}

fn expect_agreement(edges: [Edge]) {
  hierarchy = cluster(edges)
  model = model_levels(edges)
  densities = model.map(level => partition_density(level.groups))
  expect hierarchy.levels().map(level => level.similarity) == model.map(level => level.similarity)
  expect hierarchy.levels().map(level => level.density)
    == densities.map(each => each.nearest_float())

  best = densities.find_last_where(density => densities.all(other => density.is_at_least(other)))
  expect best == hierarchy.best_level()
  expect hierarchy.best_cut() == hierarchy.cut(hierarchy.best_level())
  for (limit, level) in best_by_limit(model, densities) {
    expect hierarchy.best_cut_within(limit) == hierarchy.cut(level)
  }

  for at, level in model {
    found = hierarchy.cut(at)
    groups = level.groups.sorted_by(group => -group.size)
    expect found.level == hierarchy.levels()[at] and found.level.community_count == groups.size
    expect_communities(found, groups)
    expect_memberships(found, groups)
  }
}

fn expect_communities(found: Cut<Int>, groups: [List<Edge>]) {
  expect found.communities.map(community => community.edges) == groups
  for community in found.communities {
    expect community.nodes == nodes_in(community.edges)
    expect community.density == partition_density([community.edges]).nearest_float()
  }
}

fn expect_memberships(found: Cut<Int>, groups: [List<Edge>]) {
  edges = groups.flat_map(group => group)
  nodes = nodes_in(edges)
  expect found.memberships.keys() == nodes
  for node in nodes {
    degree = edges_at(node, edges).size
    var expected = List<Membership>()
    for community, group in groups {
      edge_count = group.count(((a, b)) => a == node or b == node)
      share = F64(edge_count) / F64(degree)
      if edge_count > 0 { expected.push(Membership { community, edge_count, share }) }
    }

    expect found.memberships[node] == expected.sorted_by(membership => -membership.share)
    expect found.memberships[node].sum(membership => membership.edge_count) == degree
  }

  for min_edges in 1..=3 {
    counted = groups.filter(group => group.size >= min_edges).map(group => nodes_in(group))
    expect found.bridges(min_edges)
      == nodes.filter(node => counted.count(each => each.has(node)) > 1)
  }
}
