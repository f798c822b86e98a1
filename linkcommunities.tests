test "a word with two meanings is in two communities" {
  finance = [("bank", "loan"), ("loan", "money"), ("money", "bank")]
  nature = [("river", "shore"), ("shore", "bank"), ("bank", "river")]
  found = cluster(finance[..] + nature).best_cut()
  expect found.level.density == 1.0
  expect found.communities.map(community => community.nodes.join(" "))
    == ["bank loan money", "bank river shore"]

  expect found.memberships["bank"].map(membership => membership.share) == [0.5, 0.5]
  expect found.bridges() == ["bank"]
}

test "the largest community comes first, with its edges in standard form" {
  found = cluster([(2, 1), (9, 8), (7, 9), (8, 7), (9, 7)]).best_cut()
  expect found.level.density == 0.75
  expect found.communities == [
    Community { edges: [(7, 8), (7, 9), (8, 9)], nodes: [7, 8, 9], density: 1.0 },
    Community { edges: [(1, 2)], nodes: [1, 2], density: 0.0 },
  ]
}

test "a node's largest share comes first, even if it's in a smaller community" {
  found = cluster([(0, 1), (0, 2), (1, 2), (2, 3), (3, 4), (3, 5), (3, 6), (3, 7)]).best_cut()
  expect found.communities.map(community => community.edges.size) == [5, 3]
  expect found.memberships[2] == [
    Membership { community: 1, edge_count: 2, share: 2.0 / 3.0 },
    Membership { community: 0, edge_count: 1, share: 1.0 / 3.0 },
  ]
}

test "a caller can leave lone edges out of the bridges" {
  found = cluster([(0, 1), (0, 2), (1, 2), (2, 3), (2, 4), (3, 4), (4, 5)]).best_cut()
  expect found.level.density == 6.0 / 7.0
  expect found.bridges() == [2, 4] and found.bridges(min_edges: each(0, Int.min_value())) == [2, 4]
  expect found.bridges(min_edges: 2) == [2] and found.bridges(min_edges: 3) == [2]
  expect found.bridges(min_edges: each(4, Int.max_value())).is_empty()
}

test "the least and the greatest Int are nodes like any other" {
  (least, most) = (Int.min_value(), Int.max_value())
  hierarchy = cluster([(most, 0), (0, least), (least, most), (most, 1)])
  expect hierarchy.edges == [(least, 0), (least, most), (0, most), (1, most)]
  expect hierarchy.best_level() == 2

  found = hierarchy.best_cut()
  expect found.level.similarity == 0.75 and found.level.density == 0.75
  expect found.communities.map(community => community.nodes) == [[least, 0, most], [1, most]]
  expect found.bridges() == [most]
  expect found.memberships[most].map(membership => membership.share) == [2.0 / 3.0, 1.0 / 3.0]
}

test "graphs of one shape have equal levels, but not equal cuts" {
  (low, high) = (cluster([(1, 2), (2, 3)]), cluster([(7, 8), (8, 9)]))
  expect low.levels() == high.levels() and low.best_cut() != high.best_cut()
}

test "an empty graph has one level, and no communities" {
  hierarchy = cluster(List<(Int, Int)>())
  expect hierarchy.levels().size == 1
  expect hierarchy.best_cut().communities.is_empty() and hierarchy.best_cut().level.density == 0.0
}

expect cluster([(1, 2), (2, 2)]) fails :self_loop(1)
