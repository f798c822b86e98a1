// Runs a large graph with hubs through the built package, and compares every level with a version
// that scores and stores every pair of touching edges, and so needs no spanning trees.
import linkcommunities { Cut, cluster }
import random
import ./confirm { confirm }

type Edge = (Int, Int)
data Pair { first: Size, second: Size, shared: Int, total: Int }

fn main() {
  hierarchy = cluster(groups_with_three_hubs())
  (edges, levels) = (hierarchy.edges, hierarchy.levels())
  pairs = touching_pairs(edges)
  confirm(levels.size > 500 and pairs.size > 1_000_000, "the graph has hubs and many levels")

  var labels = List.filled_by(edges.size, at => at), level: Size = 0, has_merged = false
  expect_groups(hierarchy.cut(0), edges, labels)
  for at, pair in pairs {
    (gone, kept) = (labels[pair.first], labels[pair.second])
    if gone != kept {
      labels = labels.map(label => if label == gone { kept } else { label })
      has_merged = true
    }

    is_last_of_tie = at + 1 == pairs.size or is_stronger(pair, pairs[at + 1])
    if not (is_last_of_tie and has_merged) { continue }
    has_merged = false
    level += 1
    confirm(level < levels.size, "no level is missing")
    confirm(levels[level].similarity == F64(pair.shared) / F64(pair.total), "similarities agree")
    expect_groups(hierarchy.cut(level), edges, labels)
  }

  confirm(level + 1 == levels.size, "no level is made up")
  chosen = hierarchy.best_cut().level
  confirm(levels.all(each => each.density <= chosen.density), "no level beats the chosen one")
}

fn expect_groups(found: Cut<Int>, edges: [Edge], labels: [Int]) {
  var by_label = Map<Int, List<Edge>>()
  for at, edge in edges { by_label.get_or_insert(labels[at], []).push(edge) }
  groups = by_label.values().sorted_by(group => -group.size)
  confirm(found.communities.map(community => community.edges) == groups, "the groups agree")
  confirm(found.level.community_count == groups.size, "the counts agree")

  // The package's sum is exact, but this one rounds each of its terms.
  var density = 0.0
  for group in groups {
    (m, n) = (group.size, Set.of(group.flat_map(((a, b)) => [a, b])).size)
    if n > 2 {
      density += F64(2 * m * (m - n + 1)) / F64((n - 2) * (n - 1) * edges.size)
    }
  }

  confirm((found.level.density - density).abs() < 1e-12, "the densities agree")
}

// Returns every pair of edges that meet, most similar first.
fn touching_pairs(edges: [Edge]) -> List<Pair> {
  var spokes = Map<Int, List<(Size, Int)>>(), neighborhoods = Map<Int, Set<Int>>()
  for at, (a, b) in edges {
    for (node, far_end) in [(a, b), (b, a)] {
      spokes.get_or_insert(node, []).push((at, far_end))
      neighborhoods.get_or_insert(node, Set.of([node])).add(far_end)
    }
  }

  var pairs = List<Pair>()
  for _, meeting in spokes {
    for at, (second, y) in meeting {
      for (first, x) in meeting[..at] {
        (around_x, around_y) = (neighborhoods[x], neighborhoods[y])
        shared = around_x.count(node => around_y.has(node))
        pairs.push(Pair { first, second, shared, total: around_x.size + around_y.size - shared })
      }
    }
  }

  pairs.sort_with(is_stronger)
  pairs
}

fn is_stronger(a: Pair, b: Pair) -> Bool { a.shared * b.total > b.shared * a.total }

// Overlapping groups among 2,000 nodes, where a node with a lower number is in more of them. The
// first, middle and last nodes are also joined to about half of the others.
fn groups_with_three_hubs() -> List<Edge> {
  var rng = random.new(1), edges = List<Edge>()
  for _ in 0..1000 {
    members = Set.of(List.filled_by(2 + rng.below(10), _ => rng.below(1 + rng.below(2000)))).keys()
    for at, b in members {
      for a in members[..at] {
        if rng.below(5) > 0 { edges.push((a, b)) }
      }
    }
  }

  for hub in [0, 1000, 1999] {
    for node in 0..2000 {
      if node != hub and rng.below(2) == 0 { edges.push((hub, node)) }
    }
  }

  edges
}
