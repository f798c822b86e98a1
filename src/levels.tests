import ./profiles { Profiles }
import ./unweighted_similarity { Overlaps }
import ./weighted_edges { standardize_weighted }

fn dendrogram_of(edges: [(Int, Int)]) -> Dendrogram { Dendrogram.of<Overlaps>(Network.of(edges)) }

test "a bow tie becomes two triangles, and then one community" {
  bow_tie = dendrogram_of([(0, 1), (0, 2), (1, 2), (2, 3), (2, 4), (3, 4)])
  expect bow_tie.levels.map(level => level.similarity) == [none, 1.0, 0.6, 0.2]
  expect bow_tie.levels.map(level => level.community_count) == [6, 4, 2, 1]
  expect bow_tie.levels.map(level => level.density) == [0.0, 0.0, 1.0, 1.0 / 3.0]
  expect bow_tie.densest() == 2
  expect bow_tie.labels(0) == [0, 1, 2, 3, 4, 5]
  expect bow_tie.labels(2) == [0, 0, 0, 3, 3, 3]
}

test "equal similarities merge in one level" {
  ring = dendrogram_of([(0, 1), (0, 4), (1, 2), (2, 3), (3, 4)])
  expect ring.levels.map(level => level.community_count) == [5, 1]
}

test "of levels that tie, the one with the fewest communities is chosen" {
  path = dendrogram_of([(0, 1), (1, 2), (2, 3), (3, 4)])
  expect path.levels.map(level => level.density) == [0.0, 0.0, 0.0]
  expect path.densest() == 2
}

test "edges that never touch stay apart" {
  expect dendrogram_of([]).levels.map(level => level.community_count) == [0]
  expect dendrogram_of([(0, 1), (2, 3)]).levels.map(level => level.community_count) == [2]
}

test "a level's density counts each community by its weight" {
  network = Network.of([(0, 1), (0, 2), (1, 2), (2, 3)], [1, 1, 1, 10])
  tailed = Dendrogram.of<Profiles>(network)
  expect tailed.levels.map(level => level.density) == [0.0, 0.0, 3.0 / 13.0, 1.0 / 3.0]
  expect tailed.densest() == 3
}

// As the weights grow, first some of the similarities and then all of them need big integers.
test "the levels are the same however large the weights are" (pairs: List<(Node, Node, u8)>) {
  (edges, weights) = standardize_weighted(
    pairs.filter(((a, b, _)) => a != b).map(((a, b, weight)) => (a, b, Int(weight) + 1))
  )

  expected = Dendrogram.of<Profiles>(Network.of(edges, weights))
  most = Int.max_value() / (weights.sum() + 1)
  for scale in [most >> 6, most >> 3, most] {
    found = Dendrogram.of<Profiles>(Network.of(edges, weights.map(weight => weight * scale)))
    expect found.levels == expected.levels and found.densest() == expected.densest()
  }
}

type Node = Int where 0 <= it < 8
