import ./unweighted_similarity { Overlaps, UnweightedSimilarity }

fn links_of(edges: [(Int, Int)]) -> List<Link<UnweightedSimilarity>> {
  strongest_links<Overlaps>(Network.of(edges))
}

test "a triangle's edges are linked before its tail" {
  links = links_of([(0, 1), (0, 2), (1, 2), (2, 3)])
  expect links.map(link => link.similarity.to_float()) == [1.0, 0.75, 0.75, 0.25]
  expect (links[0].first, links[0].second) == (1, 2)
  expect links[3].second == 3
}

test "a hub needs only one link for each further edge" {
  star = List.filled_by(100, leaf => (0, leaf + 1))
  expect links_of(star).size == 99
}

test "a spoke that's like two unlike ones replaces the branch between them" {
  (weak, fair, strong) = (tenths(1), tenths(5), tenths(9))
  var tree = List<Branch<UnweightedSimilarity>>()
  for row in [List<UnweightedSimilarity>(), [weak], [strong, fair]] {
    var offers = copy row
    add_spoke(edit tree, edit offers)
  }

  expect tree[0] == Branch { parent: 2, similarity: strong }
  expect tree[1] == Branch { parent: 2, similarity: fair }
}

fn tenths(shared: u32) -> UnweightedSimilarity { UnweightedSimilarity { shared, total: 10 } }
