// Merges edges, most similar first, and records each level of the hierarchy on the way.
part proofs/levels

import graph { UnionFind }
import ./density { DensitySum, Shape }
import ./fraction { Fraction, is_greater }
import ./labels {
  each_starts_alone, group_count, is_rooted, joined, joining_leaves_one_fewer, labels_after,
  one_more_pair,
}
import ./links { strongest_links }
import ./network { Network }

// One way to divide the edges into communities.
pub type Level {
  // Touching edges are together if they're at least this similar. It's none at level 0, where each
  // edge is alone.
  pub readonly similarity: F64?,
  pub readonly community_count: Size,
  // The average, over the edges, of the density of each one's community. It's from 0 to 1.
  pub readonly density: F64,
  // The density before it's divided by the number of edges and rounded.
  density_sum: Fraction,
}

Level is Equal

// Compares the exact densities of two levels of one graph.
pub spec fn Level.is_denser_than(self, other: Level) -> Bool {
  is_greater(@density_sum, other.density_sum)
}

pub type Dendrogram {
  // From the most communities to the fewest.
  pub readonly levels: List<Level>,
  // An edge from each side of each merge, in order. Every merge leaves one community fewer.
  merges: List<(u32, u32)>,
  pub readonly edge_count: Size,
  pub readonly stages: ProofOnly<List<Stage>>,
}
  claim @levels.size > 0
  claim are_recorded(@levels, @stages, @merges, @edge_count)

// What a level stands for: a label for each edge.
pub spec data Stage { labels: List<Int> }

pub fn Dendrogram.of(network: Network) -> Dendrogram {
  claim result.edge_count == network.ends.size

  edge_count = network.ends.size
  alone = Level {
    similarity: none,
    community_count: edge_count,
    density: 0.0,
    density_sum: Fraction.zero(),
  }

  var levels: List<Level> = [alone], merger = Merger {}
  spec var stages: List<Stage> = [Stage { labels: labels_after([], edge_count) }]
  proof each_starts_alone(edge_count)

  links = strongest_links(network)
  for at, link in links {
    invariant merger.is_in_step(edge_count)
    invariant levels.size > 0 and are_recorded(levels, stages, merger.merges, edge_count)

    spec merges_before = merger.merges
    merger.merge(network, link.first, link.second)
    proof later_merges_keep_records(levels, stages, merges_before, merger.merges, edge_count)

    // A level ends only after the last of the links that tie, and only if they changed something.
    if links.get(at + 1) is some(next) and not link.similarity.exceeds(next.similarity) { continue }
    community_count = edge_count - merger.merges.size
    if community_count == levels[levels.size - 1].community_count { continue }

    density_sum = merger.density_sum.total()
    density = density_sum.divide_to_float(edge_count)
    level = Level { similarity: link.similarity.to_float(), community_count, density, density_sum }
    spec stage = Stage { labels: merger.labels(edge_count) }
    proof new_level_is_recorded(levels, stages, level, stage, merger.merges, edge_count)
    levels.push(level)
    spec stages = stages + [stage]
  }

  Dendrogram { levels, merges: merger.merges, edge_count, stages: proof_only(stages) }
}

// Labels each edge with the first edge of its community at this level.
pub fn Dendrogram.labels(self, level: Size) -> List<Size> {
  require level < @levels.size
  claim result == @stages[level].labels
  claim result.size == @edge_count
    and is_rooted(result)
    and group_count(result) == @levels[level].community_count

  var sets = UnionFind.new()
  for at, (first, second) in @merges[..@edge_count - @levels[level].community_count] {
    invariant has_labels(sets, labels_after(@merges[..at], @edge_count))

    _ = sets.union(first, second)
    proof one_more_pair(@merges[..at], first, second, @edge_count)
    prove @merges[..at + 1] == @merges[..at] + [(first, second)]
  }

  sets.labels(@edge_count)
}

// Returns the position of the densest level, and of the last one if several tie.
pub fn densest(levels: [Level]) -> Size {
  require levels.size > 0
  claim result < levels.size
  claim every level in levels { not level.is_denser_than(levels[result]) }
  claim every later in result + 1..levels.size { levels[result].is_denser_than(levels[later]) }

  var best: Size = 0
  for at, level in levels {
    if not levels[best].density_sum.exceeds(level.density_sum) { best = at }
  }

  best
}

// The communities partway through the merging.
type Merger {
  sets: UnionFind = UnionFind.new(),
  // By the root of each one's set. An edge that's still alone has no entry.
  groups: Map<Size, Group> = Map(),
  merges: List<(u32, u32)> = [],
  density_sum: DensitySum = DensitySum.new(),
}

type Group { edge_count: Int, nodes: Set<u32> }

fn Group.shape(self) -> Shape { Shape { edge_count: @edge_count, node_count: @nodes.size } }

// Merges the communities of two edges, unless they're already in the same one.
fn Merger.merge(edit self, network: Network, first: u32, second: u32) {
  spec count = network.ends.size
  spec before = (old self).labels(count)

  proved require first < count and second < count and @is_in_step(count)
  claim @is_in_step(count) and (old @merges).is_prefix_of(@merges)
  claim @labels(count) == joined(before, before[first], before[second])

  proof one_more_pair(@merges, first, second, count)
  first_root = @sets.find(first)
  second_root = @sets.find(second)
  if not @sets.union(first, second) { return }
  @merges.push((first, second))
  proof joining_leaves_one_fewer(before, first_root, second_root)

  // Moving the smaller group's nodes keeps the total work to O(m log m).
  var larger = @remove_group(network, first_root), smaller = @remove_group(network, second_root)
  if larger.nodes.size < smaller.nodes.size { swap(edit larger, edit smaller) }
  larger.nodes.add_all(smaller.nodes)
  larger.edge_count += smaller.edge_count

  @density_sum.add(larger.shape())
  root = @sets.find(first)
  @groups[root] = larger
}

fn Merger.remove_group(edit self, network: Network, root: Size) -> Group {
  claim identical(@sets, old @sets) and @merges == old @merges

  (a, b) = network.ends[root]
  group = @groups.swap_remove(root) else Group { edge_count: 1, nodes: Set.of([a, b]) }
  @density_sum.remove(group.shape())
  group
}
