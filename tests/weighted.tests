// Small graphs with weights, whose answers the owner gave.
import linkcommunities { WeightedCommunity, WeightedMembership, cluster, cluster_weighted }

const billion = 1_000_000_000

test "a node's heavier edge has the larger share" {
  hierarchy = cluster_weighted([("a", "b", 1), ("b", "c", 3)])
  expect hierarchy.levels().map(level => level.similarity) == [none, 3.0 / 17.0]
  expect hierarchy.best_level() == 1
  expect hierarchy.cut(0).memberships["b"] == [
    WeightedMembership { community: 1, edge_count: 1, weight: 3, share: 0.75 },
    WeightedMembership { community: 0, edge_count: 1, weight: 1, share: 0.25 },
  ]
}

test "repeats add up, even past the limit" {
  hierarchy = cluster_weighted([
    ("a", "b", billion),
    ("a", "b", billion),
    ("b", "a", billion),
    ("b", "c", billion),
  ])

  expect hierarchy.edges == [("a", "b"), ("b", "c")]
  expect hierarchy.weights == [3 * billion, billion]
  expect hierarchy.levels()[1].similarity == 3.0 / 17.0
}

test "faint edges don't blur a strong group" {
  entries = [
    ("bank", "loan", 9),
    ("loan", "money", 9),
    ("money", "bank", 9),
    ("bank", "river", 3),
    ("river", "shore", 3),
    ("shore", "bank", 3),
    ("money", "river", 1),
    ("loan", "shore", 1),
  ]

  expect cluster(entries.map(((a, b, _)) => (a, b))).best_cut().communities.size == 1

  hierarchy = cluster_weighted(entries)
  merged = hierarchy.levels()[1..]
  expect merged.map(level => level.similarity)
    == [1755.0 / 1901.0, 207.0 / 233.0, 1755.0 / 2017.0, 387.0 / 1777.0]
  expect merged.map(level => level.community_count) == [7, 6, 3, 1]
  expect merged.map(level => level.density) == [0.0, 0.0, 27.0 / 38.0, 2.0 / 3.0]
  expect hierarchy.best_level() == 3

  found = hierarchy.best_cut()
  expect found.communities.map(each => each.edges.map(((a, b)) => "{a}-{b}").join(" ")) == [
    "bank-river bank-shore loan-shore money-river",
    "bank-loan bank-money loan-money",
    "river-shore",
  ]

  expect found.communities.map(each => (each.weight, each.density))
    == [(8, 0.0), (27, 1.0), (3, 0.0)]
  expect found.memberships["bank"] == [
    WeightedMembership { community: 1, edge_count: 2, weight: 18, share: 0.75 },
    WeightedMembership { community: 0, edge_count: 2, weight: 6, share: 0.25 },
  ]

  expect found.bridges() == ["bank", "loan", "money", "river", "shore"]
  expect found.bridges(min_edges: 2) == ["bank", "loan", "money"]
}

test "a triangle with a tail of the same weight is cut as it is without weights" {
  hierarchy = cluster_weighted([("a", "b", 7), ("b", "c", 7), ("c", "a", 7), ("c", "d", 7)])
  expect hierarchy.levels().map(level => level.similarity) == [none, 1.0, 0.75, 0.25]
  expect hierarchy.levels().map(level => level.density) == [0.0, 0.0, 0.75, 1.0 / 3.0]
  expect hierarchy.best_level() == 2

  found = hierarchy.best_cut()
  expect found.communities[0].weight == 21
  expect found.memberships["c"].map(each => each.share) == [2.0 / 3.0, 1.0 / 3.0]
}

test "a heavy tail moves the cut" {
  hierarchy = cluster_weighted([("a", "b", 1), ("b", "c", 1), ("c", "a", 1), ("c", "d", 10)])
  expect hierarchy.levels().map(level => level.similarity) == [none, 1.0, 6.0 / 115.0, 10.0 / 193.0]
  expect hierarchy.levels().map(level => level.density) == [0.0, 0.0, 3.0 / 13.0, 1.0 / 3.0]
  expect hierarchy.best_level() == 3
  expect hierarchy.best_cut().communities.map(each => each.weight) == [13]
}

test "similarities that round alike are different levels, and equal ones are one" {
  hierarchy = cluster_weighted([
    ("a", "b", billion),
    ("b", "c", billion),
    ("d", "e", billion),
    ("e", "f", billion - 1),
    ("g", "h", 1),
    ("h", "i", 2),
    ("j", "k", billion / 2),
    ("k", "l", billion),
  ])

  expect hierarchy.levels().map(level => level.community_count) == [8, 7, 6, 4]
  expect hierarchy.levels().map(level => level.similarity) == [none, 1.0 / 3.0, 1.0 / 3.0, 0.25]
  expect hierarchy.cut(1).communities[0].nodes == ["a", "b", "c"]
  expect hierarchy.cut(2).communities[1].nodes == ["d", "e", "f"]
}

test "doubled weights give equal levels, but not equal cuts" {
  light = cluster_weighted([("a", "b", 1), ("b", "c", 3)])
  heavy = cluster_weighted([("a", "b", 2), ("b", "c", 6)])
  expect light.levels() == heavy.levels() and light.best_cut() != heavy.best_cut()
  expect light.best_cut().communities.map(each => each.weight) == [4]
  expect heavy.best_cut().communities.map(each => each.weight) == [8]
}

test "a single edge is one level and one community" {
  hierarchy = cluster_weighted([("b", "a", 5)])
  expect hierarchy.levels().map(level => (level.similarity, level.density)) == [(none, 0.0)]

  found = hierarchy.best_cut()
  expect found.communities
    == [WeightedCommunity { edges: [("a", "b")], nodes: ["a", "b"], density: 0.0, weight: 5 }]
  expect found.memberships[each("a", "b")]
    == [WeightedMembership { community: 0, edge_count: 1, weight: 5, share: 1.0 }]
  expect found.bridges().is_empty() and hierarchy.best_cut_within(2) == found
}

test "the first bad entry is refused" {
  weight = each(0, -1, billion + 1)
  expect cluster_weighted([
    ("a", "b", 1),
    ("b", "c", weight),
    ("c", "c", 1),
  ]) fails :weight_out_of_range(1)
  expect cluster_weighted([("a", "b", 1), ("c", "c", 0)]) fails :self_loop(1)
}

test "an empty list has one level, and no communities" {
  hierarchy = cluster_weighted(List<(Int, Int, Int)>())
  expect hierarchy.levels().map(level => level.density) == [0.0]
  expect hierarchy.best_cut().communities.is_empty()
}

test "without weights each edge weighs 1, and a repeat counts once" {
  hierarchy = cluster([("a", "b"), ("b", "a"), ("b", "c")])
  expect hierarchy.weights() == [1, 1]

  found = hierarchy.best_cut()
  expect found.communities.map(each => each.weight()) == [2]
  expect found.memberships["b"].map(each => (each.edge_count, each.weight(), each.share))
    == [(2, 2, 1.0)]
}
