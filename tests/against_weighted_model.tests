// Compares everything that a caller can see of a graph with weights with the plain version, at
// every level, and tries the rules that compare two graphs.
import linkcommunities { WeightedCut, WeightedMembership, cluster, cluster_weighted }
import random
import ./agreement { Expected, Seen, min_edge_counts }
import ./graphs { clique, hubs_and_groups, overlapping_groups, with_weights }
import ./model { edges_at }
import ./weighted_model { Entry, level_density, summed_weights, weighted_levels }

const billion = 1_000_000_000

test "every graph on four nodes, with weights of 1, 2 and a billion, agrees with the model" {
  set_time_limit(120s)
  for chosen in 0..1 << 12 {
    var entries = List<Entry>()
    for at, (a, b) in clique([0, 1, 2, 3]) {
      weight = [0, 1, 2, billion][(chosen >> (2 * at)) & 3]
      if weight > 0 { entries.push((a, b, weight)) }
    }

    try_graph(entries)
  }
}

type Node = Int where -4 <= it <= 7
type Weight = Int where 1 <= it <= billion

test "any entries agree with the model" (entries: List<(Node, Node, Weight)>) {
  set_time_limit(120s)
  allowed = entries.filter(((a, b, _)) => a != b)
  try_graph(allowed.map(((a, b, weight)) => (Int(a), Int(b), Int(weight))))
}

// Light weights often tie, and those near a billion often differ by less than a float can show.
test "overlapping groups agree with the model" (seed: u32) {
  set_time_limit(120s)
  (least, most) = [(1, 2), (1, 1000), (1, billion), (billion - 1, billion)][seed % 4]
  try_graph(with_weights(overlapping_groups(seed), least, most, seed))
}

test "a graph with hubs and hundreds of levels agrees with the model" {
  set_time_limit(120s)
  edges = hubs_and_groups(1).filter(((a, b)) => max(a, b) < 90)
  entries = with_weights(edges, 1, 1000, 1)
  hierarchy = cluster_weighted(entries)
  expect hierarchy.levels().size >= 200 and edges_at(0, hierarchy.edges).size >= 30
  try_graph(entries)
}

test "shuffling, flipping and splitting entries changes nothing" (seed: u32) {
  entries = with_weights(overlapping_groups(seed), 1, 9, seed)
  var rng = random.new(seed), mixed = List<Entry>()
  for (a, b, weight) in entries {
    part = rng.below(weight)
    if part > 0 { mixed.push((b, a, part)) }
    mixed.push(if rng.below(2) == 0 { (a, b, weight - part) } else { (b, a, weight - part) })
  }

  rng.shuffle(edit mixed)

  (expected, found) = (cluster_weighted(entries), cluster_weighted(mixed))
  expect found.edges == expected.edges and found.weights == expected.weights
  expect found.levels() == expected.levels() and found.best_level() == expected.best_level()
  for level in 0..found.levels().size { expect found.cut(level) == expected.cut(level) }
}

type Factor = Int where 1 <= it <= billion / 9

test "multiplying every weight changes only the weights" (seed: u32, factor: Factor) {
  entries = with_weights(overlapping_groups(seed), 1, 9, seed)
  expected = cluster_weighted(entries)
  found = cluster_weighted(entries.map(((a, b, weight)) => (a, b, weight * factor)))
  expect found.levels() == expected.levels() and found.best_level() == expected.best_level()
  for level in 0..found.levels().size {
    (light, heavy) = (expected.cut(level), found.cut(level))
    expect heavy.communities.map(each => (each.edges, each.density, each.weight))
      == light.communities.map(each => (each.edges, each.density, each.weight * factor))
    for node, listed in light.memberships {
      expect heavy.memberships[node]
        == listed.map(each => WeightedMembership { ..each, weight: each.weight * factor })
    }
  }
}

test "equal weights give what no weights do" (seed: u32, weight: Weight) {
  expected = cluster(overlapping_groups(seed))
  found = cluster_weighted(expected.edges.map(((a, b)) => (a, b, Int(weight))))
  expect found.levels() == expected.levels() and found.best_level() == expected.best_level()
  for level in 0..found.levels().size {
    (plain, weighted) = (expected.cut(level), found.cut(level))
    expect weighted.communities.map(each => (each.edges, each.nodes, each.density, each.weight))
      == plain.communities.map(
        each => (each.edges, each.nodes, each.density, each.weight() * weight)
      )
    for node, listed in plain.memberships {
      expect weighted.memberships[node].map(each => (each.community, each.edge_count, each.share))
        == listed.map(each => (each.community, each.edge_count, each.share))
    }

    expect weighted.bridges() == plain.bridges() and weighted.bridges(2) == plain.bridges(2)
  }
}

fn try_graph(entries: [Entry]) {
  (hierarchy, weights) = (cluster_weighted(entries), summed_weights(entries))
  expect hierarchy.edges == weights.keys().sorted()
  expect hierarchy.weights == hierarchy.edges.map(edge => weights[edge])

  levels = weighted_levels(weights)
  densities = levels.map(level => level_density(level.groups, weights))
  expected = Expected { weights, levels, densities }
  expected.expect_agreement(
    hierarchy.levels(),
    hierarchy.best_level(),
    hierarchy.best_cut(),
    limit => hierarchy.best_cut_within(limit),
    level => hierarchy.cut(level),
    see,
  )
}

fn see(found: WeightedCut<Int>) -> Seen {
  WeightedCut { level, communities, memberships } = found
  bridges = min_edge_counts.map(min_edges => found.bridges(min_edges))
  Seen { level, communities, memberships, bridges }
}
