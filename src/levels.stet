// Merges edges, most similar first, and records each level of the hierarchy on the way.
import graph { UnionFind }
import ./density { DensitySum, Shape }
import ./fraction { Fraction, is_greater }
import ./links { strongest_links }
import ./network { Network }

// One way to divide the edges into communities.
pub type Level {
  // Touching edges are together if they're at least this similar. It's none at level 0, where each
  // edge is alone.
  pub readonly similarity: F64?,
  pub readonly community_count: Size,
  // The average, over the edges, of the density of each one's community. It's from 0 to 1.
  pub readonly density: F64,
  // The density before it's divided by the number of edges and rounded.
  density_sum: Fraction,
}

Level is Equal

// Compares the exact densities of two levels of one graph.
pub spec fn Level.is_denser_than(self, other: Level) -> Bool {
  is_greater(@density_sum, other.density_sum)
}

pub type Dendrogram {
  // From the most communities to the fewest.
  pub readonly levels: List<Level>,
  // An edge from each side of each merge, in order. Every merge leaves one community fewer.
  merges: List<(u32, u32)>,
  edge_count: Size,
}
  claim @levels.size > 0

pub fn Dendrogram.of(network: Network) -> Dendrogram {
  edge_count = network.ends.size
  alone = Level {
    similarity: none,
    community_count: edge_count,
    density: 0.0,
    density_sum: Fraction.zero(),
  }

  var levels: List<Level> = [alone], merger = Merger {}

  links = strongest_links(network)
  for at, link in links {
    merger.merge(network, link.first, link.second)

    // A level ends only after the last of the links that tie, and only if they changed something.
    if links.get(at + 1) is some(next) and not link.similarity.exceeds(next.similarity) { continue }
    community_count = edge_count - merger.merges.size
    if community_count == levels[levels.size - 1].community_count { continue }

    density_sum = merger.density_sum.total()
    density = density_sum.divide_to_float(edge_count)
    levels.push(Level {
      similarity: link.similarity.to_float(),
      community_count,
      density,
      density_sum,
    })
  }

  Dendrogram { levels, merges: merger.merges, edge_count }
}

// Labels each edge with the first edge of its community at this level.
pub fn Dendrogram.labels(self, level: Size) -> List<Size> {
  require level < @levels.size

  var sets = UnionFind.new()
  for (first, second) in @merges[..@edge_count - @levels[level].community_count] {
    _ = sets.union(first, second)
  }

  sets.labels(@edge_count)
}

// Returns the position of the densest level, and of the last one if several tie.
pub fn densest(levels: [Level]) -> Size {
  require levels.size > 0
  claim result < levels.size
  claim every level in levels { not level.is_denser_than(levels[result]) }
  claim every later in result + 1..levels.size { levels[result].is_denser_than(levels[later]) }

  var best: Size = 0
  for at, level in levels {
    if not levels[best].density_sum.exceeds(level.density_sum) { best = at }
  }

  best
}

// The communities partway through the merging.
type Merger {
  sets: UnionFind = UnionFind.new(),
  // By the root of each one's set. An edge that's still alone has no entry.
  groups: Map<Size, Group> = Map(),
  merges: List<(u32, u32)> = [],
  density_sum: DensitySum = DensitySum.new(),
}

type Group { edge_count: Int, nodes: Set<u32> }

fn Group.shape(self) -> Shape { Shape { edge_count: @edge_count, node_count: @nodes.size } }

// Merges the communities of two edges, unless they're already in the same one.
fn Merger.merge(edit self, network: Network, first: u32, second: u32) {
  first_root = @sets.find(first)
  second_root = @sets.find(second)
  if not @sets.union(first, second) { return }
  @merges.push((first, second))

  // Moving the smaller group's nodes keeps the total work to O(m log m).
  var larger = @remove_group(network, first_root), smaller = @remove_group(network, second_root)
  if larger.nodes.size < smaller.nodes.size { swap(edit larger, edit smaller) }
  larger.nodes.add_all(smaller.nodes)
  larger.edge_count += smaller.edge_count

  @density_sum.add(larger.shape())
  root = @sets.find(first)
  @groups[root] = larger
}

fn Merger.remove_group(edit self, network: Network, root: Size) -> Group {
  (a, b) = network.ends[root]
  group = @groups.swap_remove(root) else Group { edge_count: 1, nodes: Set.of([a, b]) }
  @density_sum.remove(group.shape())
  group
}
