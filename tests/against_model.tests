// Compares everything that a caller can see with the plain version, at every level.
import linkcommunities { Cut, Membership, WeightedCommunity, WeightedMembership, cluster }
import random
import ./agreement { Expected, Seen, min_edge_counts }
import ./graphs { clique, hubs_and_groups, node_count, overlapping_groups }
import ./model { Edge, edges_at, model_levels, partition_density }

test "every graph on five nodes agrees with the model" {
  set_time_limit(120s)
  all = clique([0, 1, 2, 3, 4])
  for chosen in 0..1 << all.size {
    var edges = List<Edge>()
    for at, edge in all {
      if (chosen >> at) & 1 == 1 { edges.push(edge) }
    }

    try_graph(edges)
  }
}

// With so few nodes, edges often touch, tie and repeat.
type Node = Int where -4 <= it <= 7

test "any edges agree with the model" (pairs: List<(Node, Node)>) {
  try_graph(pairs.filter(((a, b)) => a != b).map(((a, b)) => (Int(a), Int(b))))
}

test "overlapping groups agree with the model" (seed: u32) {
  set_time_limit(120s)
  try_graph(overlapping_groups(seed))
}

// A hub's spanning tree is deep and is rebuilt many times, which a small graph never shows.
test "a graph with hubs and hundreds of levels agrees with the model" {
  set_time_limit(120s)
  edges = hubs_and_groups(1)
  hierarchy = cluster(edges)
  expect hierarchy.levels().size >= 200 and edges_at(0, hierarchy.edges).size >= 100
  try_graph(edges)
}

test "shuffling, flipping and repeating edges changes nothing" (seed: u32) {
  edges = overlapping_groups(seed)
  var rng = random.new(seed)
  var mixed = edges + edges.filter(_ => rng.below(4) == 0)
  for edit edge in mixed {
    if rng.below(2) == 0 { edge = (edge.1, edge.0) }
  }

  rng.shuffle(edit mixed)

  (expected, found) = (cluster(edges), cluster(mixed))
  expect found.levels() == expected.levels() and found.best_level() == expected.best_level()
  for level in 0..found.levels().size { expect found.cut(level) == expected.cut(level) }
}

test "renaming the nodes gives the same groups" (seed: u32) {
  edges = overlapping_groups(seed)
  var names = List.filled_by(node_count, node => node), rng = random.new(seed)
  rng.shuffle(edit names)

  (expected, found) = (cluster(edges), cluster(edges.map(((a, b)) => (names[a], names[b]))))
  expect found.levels() == expected.levels()
  renamed =
    expected.best_cut().communities.map(each => each.nodes.map(node => names[node]).sorted())
  expect found.best_cut().communities.map(each => each.nodes).sorted() == renamed.sorted()
}

data Paper { year: Int, title: Text }

Paper is Ordered

test "records as nodes give the same answer as numbers in the same order" (seed: u32) {
  edges = overlapping_groups(seed)
  papers = List.filled_by(node_count, node => Paper { year: node / 4, title: "é".repeat(node % 4) })

  (expected, found) = (cluster(edges), cluster(edges.map(((a, b)) => (papers[a], papers[b]))))
  expect found.levels() == expected.levels()

  (of_numbers, of_papers) = (expected.best_cut(), found.best_cut())
  expect of_papers.communities.map(each => each.edges)
    == of_numbers.communities.map(each => each.edges.map(((a, b)) => (papers[a], papers[b])))

  expect of_papers.memberships.values() == of_numbers.memberships.values()
  expect of_papers.bridges() == of_numbers.bridges().map(node => papers[node])
}

fn try_graph(edges: [Edge]) {
  (hierarchy, levels) = (cluster(edges), model_levels(edges))
  expected = Expected {
    weights: Map.of(levels[0].groups, lone => (lone[0], 1)),
    densities: levels.map(level => partition_density(level.groups)),
    levels,
  }

  expected.expect_agreement(
    hierarchy.levels(),
    hierarchy.best_level(),
    hierarchy.best_cut(),
    limit => hierarchy.best_cut_within(limit),
    level => hierarchy.cut(level),
    see,
  )
}

fn see(found: Cut<Int>) -> Seen {
  communities = found.communities.map(each => WeightedCommunity {
    edges: each.edges,
    nodes: each.nodes,
    density: each.density,
    weight: each.weight(),
  })

  memberships =
    Map.of(found.memberships.keys(), node => (node, found.memberships[node].map(weighed)))
  bridges = min_edge_counts.map(min_edges => found.bridges(min_edges))
  Seen { level: found.level, communities, memberships, bridges }
}

fn weighed(membership: Membership) -> WeightedMembership {
  Membership { community, edge_count, share } = membership
  WeightedMembership { community, edge_count, weight: membership.weight(), share }
}
