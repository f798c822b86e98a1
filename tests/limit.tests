// A limit on a community's nodes. The owner gave most of the answers for the small graphs.
import linkcommunities { LimitTooSmall, cluster, cluster_weighted }
import ./graphs { clique, node_count, overlapping_groups, with_weights }

const heavy_tail: List<(Str, Str, Int)> = [
  ("a", "b", 1),
  ("b", "c", 1),
  ("c", "a", 1),
  ("c", "d", 10),
]

const path: List<(Str, Str)> = [("a", "b"), ("b", "c"), ("c", "d"), ("d", "e")]

fn spelled(edges: [(Str, Str)]) -> Text { edges.map(((a, b)) => "{a}-{b}").join(" ") }

test "a limit keeps a heavy tail off its triangle" {
  hierarchy = cluster_weighted(heavy_tail)
  whole = hierarchy.best_cut_within(4)
  expect whole == hierarchy.best_cut()
  expect whole.communities.size == 1 and whole.level.density == 1.0 / 3.0

  found = hierarchy.best_cut_within(3)
  expect found.communities.map(each => spelled(each.edges)) == ["a-b a-c b-c", "c-d"]
  expect found.level.similarity == 6.0 / 115.0 and found.level.density == 3.0 / 13.0
  expect found.bridges() == ["c"]
  expect found.memberships["c"].map(each => (each.community, each.share))
    == [(1, 5.0 / 6.0), (0, 1.0 / 6.0)]

  alone = hierarchy.best_cut_within(2)
  expect alone.communities.map(each => spelled(each.edges)) == ["a-b", "a-c", "b-c", "c-d"]
  expect alone.level.similarity is none and alone.level.density == 0.0
}

test "of equally dense cuts within the limit, the one with the fewest communities is chosen" {
  hierarchy = cluster(path)
  found = hierarchy.best_cut_within(each(3, 4))
  expect found.communities.map(each => spelled(each.edges)) == ["a-b b-c", "c-d d-e"]
  expect found.level.similarity == 0.25 and found.level.density == 0.0
  expect found.bridges() == ["c"]

  whole = hierarchy.best_cut_within(5)
  expect whole.communities.size == 1 and whole.level.similarity == 0.2
}

test "the densest cut within the limit needn't be the last" {
  hierarchy = cluster_weighted([
    ("a", "c", 2),
    ("a", "e", 4),
    ("b", "c", 2),
    ("b", "d", 2),
    ("b", "e", 2),
    ("c", "d", 1),
    ("d", "e", 4),
  ])

  usual = hierarchy.best_cut()
  expect usual.communities.map(each => each.nodes.size) == [5] and usual.level.density == 0.5

  last = hierarchy.cut(hierarchy.best_level() - 1)
  expect last.communities.size == 3 and last.level.density == 22.0 / 51.0
  expect last.communities.all(each => each.nodes.size <= 4)

  found = hierarchy.best_cut_within(4)
  expect found.level.similarity == 120.0 / 211.0 and found.level.density == 8.0 / 17.0
  expect found.communities.map(each => spelled(each.edges))
    == ["b-d b-e d-e", "b-c c-d", "a-c", "a-e"]
}

test "the merging stops for the whole graph" {
  hierarchy = cluster_weighted(heavy_tail + [("x", "y", 1), ("y", "z", 100)])
  found = hierarchy.best_cut_within(3)
  expect found.communities.map(each => spelled(each.edges)) == ["a-b a-c b-c", "c-d", "x-y", "y-z"]
  expect found.level.density == 1.0 / 38.0

  both = hierarchy.best_cut_within(4)
  expect both.communities.size == 2
  expect both.level.similarity == 50.0 / 9951.0 and both.level.density == 13.0 / 342.0
}

test "the limit counts nodes, and not edges" {
  found = cluster(clique([0, 1, 2, 3])).best_cut_within(4)
  expect found.communities.map(each => each.edges.size) == [6] and found.level.density == 1.0
}

test "merges that are equally similar are all made, or none of them" {
  hierarchy = cluster(clique([0, 1, 2]) + clique([3, 4, 5, 6]))
  expect hierarchy.best_cut_within(3) == hierarchy.cut(0)
  expect hierarchy.best_cut_within(4).communities.map(each => each.nodes.size) == [4, 3]
}

test "a limit that the usual best cut is within gives that cut" {
  hierarchy = cluster([("a", "b"), ("b", "c"), ("c", "a"), ("c", "d"), ("d", "e"), ("e", "c")])
  found = hierarchy.best_cut_within(each(3, 5, 1_000_000_000_000_000_000, Int.max_value()))
  expect found == hierarchy.best_cut()
  expect found.communities.map(each => each.nodes.join(" ")) == ["a b c", "c d e"]
  expect found.level.similarity == 0.6 and found.level.density == 1.0
  expect found.bridges() == ["c"]
}

test "a limit below 2 is refused, even for an empty graph" {
  limit = each(1, 0, -1, Int.min_value())
  refusal = LimitTooSmall { max_nodes: limit }
  expect cluster_weighted(heavy_tail).best_cut_within(limit) fails refusal
  expect cluster(path).best_cut_within(limit) fails refusal
  expect cluster_weighted(List<(Int, Int, Int)>()).best_cut_within(limit) fails refusal
  expect cluster(List<(Int, Int)>()).best_cut_within(limit) fails refusal
}

test "a caller can handle a refusal, and say why" {
  message = "{cluster(path).best_cut_within(1).communities.size}" catch LimitTooSmall(e) { "{e}" }
  expect message == "the limit on a community's nodes is 1, and must be at least 2"
}

test "an empty graph has no communities within a limit" {
  plain = cluster(List<(Int, Int)>()).best_cut_within(2)
  expect plain.communities.is_empty() and plain.level.density == 0.0

  weighted = cluster_weighted(List<(Int, Int, Int)>()).best_cut_within(2)
  expect weighted.communities.is_empty() and weighted.level.density == 0.0
}

test "if every pair of nodes has an edge, the best cut is one community" {
  strong = (clique([0, 1, 2]) + clique([3, 4, 5])).map(((a, b)) => (a, b, 9))
  faint = [0, 1, 2].flat_map(a => [3, 4, 5].map(b => (a, b, 1)))
  hierarchy = cluster_weighted(strong + faint)
  expect hierarchy.levels().map(level => (level.community_count, level.similarity, level.density))
    == [(15, none, 0.0), (3, 665.0 / 857.0, 32.0 / 35.0), (1, 185.0 / 1337.0, 1.0)]

  found = hierarchy.best_cut()
  expect found.communities.map(each => each.weight) == [63] and found.bridges().is_empty()
  expect hierarchy.best_cut_within(6) == found
  expect hierarchy.best_cut_within(each(3, 4, 5)).communities.size == 15
  expect cluster_weighted(strong).best_cut().communities.map(each => (each.nodes, each.weight))
    == [([0, 1, 2], 27), ([3, 4, 5], 27)]
}

test "one clique that's larger than the limit leaves every edge alone" {
  triangle = clique([0, 1, 2]).map(((a, b)) => (a, b, 2))
  hierarchy = cluster_weighted(triangle + clique([3, 4, 5, 6]).map(((a, b)) => (a, b, 7)))
  expect hierarchy.best_cut_within(3).communities.size == 9

  found = hierarchy.best_cut_within(4)
  expect found.communities.map(each => (each.nodes, each.weight))
    == [([3, 4, 5, 6], 42), ([0, 1, 2], 6)]
  expect found.level.similarity == 1.0 and found.level.density == 1.0
}

test "a limit is kept, spares the best cut if it can, and gains by being raised" (seed: u32) {
  hierarchy = cluster_weighted(with_weights(overlapping_groups(seed), 1, 9, seed))
  usual = hierarchy.best_cut()
  var density = 0.0
  for limit in 2..=node_count {
    found = hierarchy.best_cut_within(limit)
    expect found.communities.all(each => each.nodes.size <= limit)
    expect (found == usual) == usual.communities.all(each => each.nodes.size <= limit)
    expect found.level.density >= density
    density = found.level.density
  }
}
