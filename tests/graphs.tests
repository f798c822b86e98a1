// Graphs for the tests to try.
import random
import ./model { Edge }
import ./weighted_model { Entry }

pub const node_count = 24

// Up to eight groups of two to seven nodes, each with most of its possible edges.
pub fn overlapping_groups(seed: u32) -> List<Edge> {
  var rng = random.new(seed), edges = List<Edge>()
  var nodes = List.filled_by(node_count, node => node)
  for _ in 0..1 + rng.below(8) {
    rng.shuffle(edit nodes)
    edges.extend(clique(nodes[..2 + rng.below(6)]).filter(_ => rng.below(5) > 0))
  }

  edges
}

// Overlapping groups among 200 nodes, where a node with a lower number is in more of them.
pub fn hubs_and_groups(seed: u32) -> List<Edge> {
  var rng = random.new(seed), edges = List<Edge>()
  for _ in 0..220 {
    members = Set.of(List.filled_by(2 + rng.below(7), _ => rng.below(1 + rng.below(200))))
    edges.extend(clique(members.keys()).filter(_ => rng.below(5) > 0))
  }

  for node in 1..200 {
    if rng.below(2) == 0 { edges.push((0, node)) }
  }

  edges
}

pub fn with_weights(edges: [Edge], least: Int, most: Int, seed: u32) -> List<Entry> {
  var rng = random.new(seed)
  edges.map(((a, b)) => (a, b, least + rng.below(most - least + 1)))
}

pub fn clique(nodes: [Int]) -> List<Edge> {
  var edges = List<Edge>()
  for at, b in nodes {
    for a in nodes[..at] { edges.push((a, b)) }
  }

  edges
}
