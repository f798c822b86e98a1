// Times the package on large graphs of several shapes. The argument is about how many edges each
// has, and is a million if it's left out.
import linkcommunities { Level }
import random

const max_nodes = 20

fn main() -> u8 {
  size = match Env.args() {
    [] => some(1_000_000)
    [argument] => argument.to_int()
    else => none
  }

  edge_count = Size.of(size else -1) else {
    Log.line("usage: bench [EDGES]")
    return 2
  }

  time("overlapping groups", overlapping_groups(edge_count))
  time("heavy-tailed degrees", preferential_attachment(edge_count))
  time("one clique", clique(List.filled_by((2 * edge_count).isqrt(), node => node)))
  time("one hub", List.filled_by(edge_count / 20, leaf => (0, leaf + 1)))
  time_weighted("overlapping groups", overlapping_groups(edge_count), 1000)
  time_weighted("overlapping groups", overlapping_groups(edge_count), 1_000_000_000)
  time_weighted("heavy-tailed degrees", preferential_attachment(edge_count), 1000)
  0
}

fn time(shape: Str, edges: [(Int, Int)]) {
  start = Clock.monotonic()
  hierarchy = linkcommunities.cluster(edges)
  clustered = Clock.monotonic()
  found = hierarchy.best_cut()
  report(shape, hierarchy.levels(), found.level, start, clustered)

  asked = Clock.monotonic()
  report_limit(hierarchy.best_cut_within(max_nodes).level, asked)
}

// Gives each edge a random weight from 1 to `max_weight`.
fn time_weighted(shape: Str, edges: [(Int, Int)], max_weight: Size) {
  var rng = random.new(3)
  entries = edges.map(((a, b)) => (a, b, 1 + rng.below(max_weight)))
  start = Clock.monotonic()
  hierarchy = linkcommunities.cluster_weighted(entries)
  clustered = Clock.monotonic()
  found = hierarchy.best_cut()
  report("{shape}, weights to {max_weight}", hierarchy.levels(), found.level, start, clustered)

  asked = Clock.monotonic()
  report_limit(hierarchy.best_cut_within(max_nodes).level, asked)
}

fn report(
  shape: Str,
  levels: [Level],
  best: Level,
  start: MonotonicTime,
  clustered: MonotonicTime,
) {
  end = Clock.monotonic()
  Console.print(
    "{shape}: {levels[0].community_count} edges, {levels.size} levels, {best.community_count} communities"
  )
  Console.print("  clustered in {(clustered - start).ms()} ms, cut in {(end - clustered).ms()} ms")
}

fn report_limit(best: Level, start: MonotonicTime) {
  elapsed = Clock.monotonic() - start
  Console.print(
    "  within {max_nodes} nodes: {best.community_count} communities, cut in {elapsed.ms()} ms"
  )
}

// Groups of 3 to 30 nodes, each with most of its possible edges.
fn overlapping_groups(edge_count: Size) -> List<(Int, Int)> {
  var rng = random.new(1), edges = List<(Int, Int)>()
  while edges.size < edge_count {
    members = Set.of(List.filled_by(3 + rng.below(28), _ => rng.below(30 + edge_count / 15)))
    edges.extend(clique(members.keys()).filter(_ => rng.below(10) < 7))
  }

  edges
}

// Each new node joins ten earlier ones, and prefers those that have many edges.
fn preferential_attachment(edge_count: Size) -> List<(Int, Int)> {
  var rng = random.new(2), edges: List<(Int, Int)> = [(0, 1)]
  for node in 2..edge_count / 10 {
    known = edges.size
    for _ in 0..10 {
      (a, b) = edges[rng.below(known)]
      edges.push((if rng.below(2) == 0 { a } else { b }, node))
    }
  }

  edges
}

fn clique(nodes: [Int]) -> List<(Int, Int)> {
  var edges = List<(Int, Int)>()
  for at, b in nodes {
    for a in nodes[..at] { edges.push((a, b)) }
  }

  edges
}
