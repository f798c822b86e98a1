// A slow, plain version of the method, written from its definition. It uses none of the package.
import big { Integer }

pub type Edge = (Int, Int)

pub data ModelLevel {
  similarity: F64?,
  // Each group's edges in ascending order, and the groups in the order of their first edges.
  groups: List<List<Edge>>,
}

pub data Pair { first: Size, second: Size, similarity: F64 }

// Tries every similarity as a threshold, from the highest down, and keeps those that change the
// groups. Floats are exact enough for that on a small graph.
pub fn model_levels(input: [Edge]) -> List<ModelLevel> {
  edges = Set.of(input.map(((a, b)) => (min(a, b), max(a, b)))).keys().sorted()
  pairs = touching_pairs(edges)
  var thresholds = pairs.map(pair => pair.similarity).sorted()
  thresholds.dedup()

  var levels: List<ModelLevel> = [
    ModelLevel { similarity: none, groups: groups_joined_by(edges, []) },
  ]
  for threshold in reverse thresholds {
    groups = groups_joined_by(edges, pairs.filter(pair => pair.similarity >= threshold))
    if groups != levels[levels.size - 1].groups {
      levels.push(ModelLevel { similarity: threshold, groups })
    }
  }

  levels
}

fn touching_pairs(edges: [Edge]) -> List<Pair> {
  neighborhoods = Map.of(nodes_in(edges), node => (node, Set.of(nodes_in(edges_at(node, edges)))))
  var pairs = List<Pair>()
  for second, (c, d) in edges {
    for first, (a, b) in edges[..second] {
      ends = [a, b, c, d]
      [x, y] = ends.filter(end => ends.count(other => other == end) == 1) else continue
      shared = neighborhoods[x].intersection(neighborhoods[y]).size
      total = neighborhoods[x].union(neighborhoods[y]).size
      pairs.push(Pair { first, second, similarity: F64(shared) / F64(total) })
    }
  }

  pairs
}

pub fn groups_joined_by(edges: [Edge], pairs: [Pair]) -> List<List<Edge>> {
  var labels = List.filled_by(edges.size, at => at)
  for pair in pairs {
    (gone, kept) = (labels[pair.first], labels[pair.second])
    if gone != kept {
      labels = labels.map(label => if label == gone { kept } else { label })
    }
  }

  var groups = Map<Int, List<Edge>>()
  for at, edge in edges { groups.get_or_insert(labels[at], []).push(edge) }
  groups.values()
}

pub fn nodes_in(edges: [Edge]) -> List<Int> {
  Set.of(edges.flat_map(((a, b)) => [a, b])).keys().sorted()
}

pub fn edges_at(node: Int, edges: [Edge]) -> List<Edge> {
  edges.filter(((a, b)) => a == node or b == node)
}

pub data Ratio { top: Integer, bottom: Integer }

pub fn Ratio.is_at_least(self, other: Ratio) -> Bool {
  @top.mul(other.bottom).compare(other.top.mul(@bottom)) >= 0
}

pub fn Ratio.nearest_float(self) -> F64 { @top.divide_to_float(@bottom) else panic("it's 0 to 1") }

// The paper's formula: 2/M times the sum of m(m - n + 1) / ((n - 2)(n - 1)), where a group has m
// edges and n nodes, and one with n = 2 adds nothing.
pub fn partition_density(groups: [List<Edge>]) -> Ratio {
  var top = Integer.from_int(0), bottom = Integer.from_int(1)
  if groups.is_empty() { return Ratio { top, bottom } }

  for group in groups {
    (m, n) = (group.size, nodes_in(group).size)
    if n == 2 { continue }
    top = top.mul_int((n - 2) * (n - 1)).add(bottom.mul_int(m * (m - n + 1)))
    bottom = bottom.mul_int((n - 2) * (n - 1))
  }

  Ratio { top: top.mul_int(2), bottom: bottom.mul_int(groups.sum(group => group.size)) }
}

// Each limit from 2 to past the number of nodes, with the position of the level that it should
// give. The merging stops at the first level that passes the limit, and a later one wins a tie.
pub fn best_by_limit(levels: [ModelLevel], densities: [Ratio]) -> List<(Int, Size)> {
  sizes = levels.map(level => level.groups.map(group => nodes_in(group).size))
  node_count = nodes_in(levels[0].groups.flat_map(group => group)).size
  var answers = List<(Int, Size)>()
  for limit in 2..=node_count + 2 {
    var best: Size = 0
    for at, density in densities {
      if sizes[at].any(size => size > limit) { break }
      if density.is_at_least(densities[best]) { best = at }
    }

    answers.push((limit, best))
  }

  answers
}
