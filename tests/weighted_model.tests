// A slow, plain version of the method with weights, written from its definition. It uses none of
// the package, and all of its arithmetic is in exact fractions.
import big { Integer }
import ./model { Edge, ModelLevel, Pair, Ratio, edges_at, groups_joined_by, nodes_in }

pub type Entry = (Int, Int, Int)

pub fn summed_weights(entries: [Entry]) -> Map<Edge, Int> {
  var weights = Map<Edge, Int>()
  for (a, b, weight) in entries { weights.get_or_insert((min(a, b), max(a, b)), 0) += weight }
  weights
}

// Tries every similarity as a threshold, from the highest down, and keeps those that change the
// groups.
pub fn weighted_levels(weights: Map<Edge, Int>) -> List<ModelLevel> {
  edges = weights.keys().sorted()
  var scored = scored_pairs(edges, weights)
  scored.sort_with((a, b) => not b.exact.is_at_least(a.exact))

  var levels: List<ModelLevel> = [
    ModelLevel { similarity: none, groups: groups_joined_by(edges, []) },
  ]
  for at, threshold in scored {
    if scored.get(at + 1) is some(next) and next.exact.is_at_least(threshold.exact) { continue }
    groups = groups_joined_by(edges, scored[..at + 1].map(each => each.pair))
    if groups != levels[levels.size - 1].groups {
      levels.push(ModelLevel { similarity: threshold.pair.similarity, groups })
    }
  }

  levels
}

data ScoredPair { pair: Pair, exact: Ratio }

fn scored_pairs(edges: [Edge], weights: Map<Edge, Int>) -> List<ScoredPair> {
  profiles = Map.of(nodes_in(edges), node => (node, profile(node, weights)))
  var scored = List<ScoredPair>()
  for second, (c, d) in edges {
    for first, (a, b) in edges[..second] {
      ends = [a, b, c, d]
      [x, y] = ends.filter(end => ends.count(other => other == end) == 1) else continue
      (p, q) = (profiles[x], profiles[y])
      exact = over(dot(p, q), plus(plus(dot(p, p), dot(q, q)), times(ratio(-1, 1), dot(p, q))))
      scored.push(ScoredPair {
        pair: Pair { first, second, similarity: exact.nearest_float() },
        exact,
      })
    }
  }

  scored
}

// The nodes that it leaves out are given 0.
fn profile(node: Int, weights: Map<Edge, Int>) -> Map<Int, Ratio> {
  own = edges_at(node, weights.keys())
  var given = Map.of(own, ((a, b)) => (if a == node { b } else { a }, ratio(weights[(a, b)], 1)))
  given[node] = ratio(own.sum(edge => weights[edge]), own.size)
  given
}

fn dot(p: Map<Int, Ratio>, q: Map<Int, Ratio>) -> Ratio {
  var sum = ratio(0, 1)
  for node, value in p {
    if q.get(node) is some(other) { sum = plus(sum, times(value, other)) }
  }

  sum
}

// The average of the groups' own densities, each counted by its weight.
pub fn level_density(groups: [List<Edge>], weights: Map<Edge, Int>) -> Ratio {
  var sum = ratio(0, 1)
  for group in groups {
    (m, n) = (group.size, nodes_in(group).size)
    if n == 2 { continue }
    share = ratio(group.sum(edge => weights[edge]), weights.values().sum())
    sum = plus(sum, times(share, ratio(2 * (m - n + 1), (n - 1) * (n - 2))))
  }

  sum
}

pub fn ratio(top: Int, bottom: Int) -> Ratio {
  Ratio { top: Integer.from_int(top), bottom: Integer.from_int(bottom) }
}

fn plus(a: Ratio, b: Ratio) -> Ratio {
  Ratio { top: a.top.mul(b.bottom).add(b.top.mul(a.bottom)), bottom: a.bottom.mul(b.bottom) }
}

fn times(a: Ratio, b: Ratio) -> Ratio {
  Ratio { top: a.top.mul(b.top), bottom: a.bottom.mul(b.bottom) }
}

fn over(a: Ratio, b: Ratio) -> Ratio { times(a, Ratio { top: b.bottom, bottom: b.top }) }
