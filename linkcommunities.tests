test "a word with two meanings is in two communities" {
  finance = [("bank", "loan"), ("loan", "money"), ("money", "bank")]
  nature = [("river", "shore"), ("shore", "bank"), ("bank", "river")]
  found = cluster(finance[..] + nature).best_cut()
  expect found.level.density == 1.0
  expect found.communities.map(community => community.nodes.join(" "))
    == ["bank loan money", "bank river shore"]

  expect found.memberships["bank"].map(membership => membership.share) == [0.5, 0.5]
  expect found.bridges() == ["bank"]
}

test "the largest community comes first, with its edges in standard form" {
  found = cluster([(2, 1), (9, 8), (7, 9), (8, 7), (9, 7)]).best_cut()
  expect found.level.density == 0.75
  expect found.communities == [
    Community { edges: [(7, 8), (7, 9), (8, 9)], nodes: [7, 8, 9], density: 1.0 },
    Community { edges: [(1, 2)], nodes: [1, 2], density: 0.0 },
  ]
}

test "a node's largest share comes first, even if it's in a smaller community" {
  found = cluster([(0, 1), (0, 2), (1, 2), (2, 3), (3, 4), (3, 5), (3, 6), (3, 7)]).best_cut()
  expect found.communities.map(community => community.edges.size) == [5, 3]
  expect found.memberships[2] == [
    Membership { community: 1, edge_count: 2, share: 2.0 / 3.0 },
    Membership { community: 0, edge_count: 1, share: 1.0 / 3.0 },
  ]
}

test "a caller can leave lone edges out of the bridges" {
  found = cluster([(0, 1), (0, 2), (1, 2), (2, 3), (2, 4), (3, 4), (4, 5)]).best_cut()
  expect found.bridges() == [2, 4]
  expect found.bridges(min_edges: 2) == [2]
}

test "an empty graph has one level, and no communities" {
  hierarchy = cluster(List<(Int, Int)>())
  expect hierarchy.levels().size == 1
  expect hierarchy.best_cut().communities.is_empty() and hierarchy.best_cut().level.density == 0.0
}

expect cluster([(1, 2), (2, 2)]) fails :self_loop(1)
