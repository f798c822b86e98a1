// Runs large graphs whose answers are known through the built package.
import linkcommunities { cluster, cluster_weighted }
import random
import ./confirm { confirm }

fn main() {
  ring_of_cliques(20_000)
  hub(10_000)
  weighted_ring(22_223)
}

// Each clique has ten nodes, and shares one with the next. That's 900,000 edges for 20,000 cliques.
fn ring(count: Size) -> List<(Int, Int)> {
  node_count = 9 * count
  var edges = List<(Int, Int)>()
  for first in 0..node_count by 9 {
    for b in first..=first + 9 {
      for a in first..b { edges.push((a, b % node_count)) }
    }
  }

  edges
}

fn ring_of_cliques(count: Size) {
  hierarchy = cluster(ring(count))
  found = hierarchy.best_cut()
  confirm(found.level.density == 1.0, "the ring's density is 1")
  confirm(found.communities.size == count, "each clique is a community")
  confirm(
    found.bridges() == List.filled_by(count, at => 9 * at),
    "the shared nodes are the bridges",
  )

  // Before a clique is whole, it's a clique of its eight unshared nodes, a star from each shared
  // node to those, and the edge between the shared nodes. They all form at one level.
  confirm(hierarchy.best_cut_within(10) == found, "a limit of 10 keeps the cliques")
  split = hierarchy.best_cut_within(9)
  confirm(split.communities.size == 4 * count, "a limit of 9 splits each clique in four")
  confirm(split.level.density == 28.0 / 45.0, "only the unshared nodes' edges add density")
  confirm(hierarchy.best_cut_within(8).level.similarity is none, "a limit of 8 merges nothing")
}

// Each of the hub's edges touches all the others, which is 50 million pairs for 10,000 leaves.
fn hub(leaf_count: Size) {
  found = cluster(List.filled_by(leaf_count, leaf => (0, leaf + 1))).best_cut()
  confirm(found.communities.size == 1, "a star is one community")
  confirm(found.memberships[0][0].edge_count == leaf_count, "it has all of the hub's edges")
}

// A million edges, whose weights are close enough to keep the cliques but seldom tie.
fn weighted_ring(count: Size) {
  var rng = random.new(1)
  entries = ring(count).map(((a, b)) => (a, b, 800 + rng.below(201)))
  hierarchy = cluster_weighted(entries)
  confirm(hierarchy.levels().size > 100_000, "the weights make many levels")

  found = hierarchy.best_cut()
  confirm(found.level.density == 1.0, "the weighted ring's density is 1")
  confirm(
    found.communities.map(each => each.weight).sorted()
      == entries.chunks(45).map(clique => clique.sum(entry => entry.2)).sorted(),
    "each clique is a community, with its weight",
  )
  confirm(
    found.bridges() == List.filled_by(count, at => 9 * at),
    "the weighted ring's shared nodes are the bridges",
  )

  confirm(hierarchy.best_cut_within(10) == found, "a limit of 10 keeps the weighted cliques")
  split = hierarchy.best_cut_within(9)
  confirm(split.communities.all(each => each.nodes.size <= 9), "a limit of 9 is kept")
  confirm(split.communities.size < entries.size, "some edges merge within a limit of 9")
}
