import ./levels { Dendrogram }
import ./network { Network }
import ./unweighted_similarity { Overlaps }

// A star whose first two edges are one community, and whose others are alone.
fn star(weights: [Int]) -> WeightedCut<Int> {
  edges = [(0, 1), (0, 2), (0, 3), (0, 4)]
  level = Dendrogram.of<Overlaps>(Network.of(edges)).levels[0]
  weighted_cut_by_labels(level, edges, weights, [0, 0, 2, 3])
}

test "communities go by their edges, and memberships by their weights" {
  found = star([1, 1, 1, 5])
  expect found.communities.map(each => each.weight) == [2, 1, 5]
  expect found.memberships[0] == [
    WeightedMembership { community: 2, edge_count: 1, weight: 5, share: 0.625 },
    WeightedMembership { community: 0, edge_count: 2, weight: 2, share: 0.25 },
    WeightedMembership { community: 1, edge_count: 1, weight: 1, share: 0.125 },
  ]

  expect found.bridges() == [0] and found.bridges(min_edges: 2).is_empty()
}

test "equal shares are in the order of their communities" {
  expect star([1, 1, 2, 2]).memberships[0].map(each => each.community) == [0, 1, 2]
}

test "a share is rounded once, even if its weights are too large for floats" {
  heavy = (1 << 53) + 1
  expect star([1, heavy - 1, heavy, heavy]).memberships[0].all(each => each.share == 1.0 / 3.0)
}
