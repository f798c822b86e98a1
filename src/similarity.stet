// How alike two touching edges are: the share of their far ends' neighborhoods that's common to
// both. A node's neighborhood is its neighbors and itself.
import ./network { Network }

// This is the fraction shared / total. It isn't reduced, so compare with `exceeds` and not `==`.
pub data Similarity { shared: u32, total: u32 } where total > 0

// Edges that touch share at least the node where they meet, so they always exceed this.
pub const unrelated = Similarity { shared: 0, total: 1 }

pub fn Similarity.exceeds(self, other: Similarity) -> Bool {
  u64(@shared) * other.total > u64(other.shared) * @total
}

pub fn Similarity.to_float(self) -> F64 { F64(@shared) / F64(@total) }

// Compares one node's neighborhood with those of all the earlier nodes that are two steps away.
// Counting the paths between them takes a step for each pair of touching edges, where intersecting
// the neighborhoods would take many.
pub type Overlaps {
  // The size of each node's neighborhood.
  sizes: List<u32>,
  // The node that's being compared, and how many nodes it shares with each earlier one.
  node: u32 = 0,
  shared: List<u32>,
  // The nodes whose counts aren't zero.
  reached: List<u32> = [],
}

pub fn Overlaps.new(network: Network) -> Overlaps {
  sizes = network.spokes.map(spokes => u32(spokes.size + 1))
  Overlaps { sizes, shared: List.filled(sizes.size, u32(0)) }
}

pub fn Overlaps.move_to(edit self, network: Network, node: u32) {
  for other in @reached { @shared[other] = 0 }
  @reached.clear()
  @node = node

  for spoke in network.spokes[node] {
    // Two neighbors are both in both neighborhoods.
    if spoke.neighbor < node { @count(spoke.neighbor, 2) }
    for onward in network.spokes[spoke.neighbor] {
      if onward.neighbor >= node { break }
      @count(onward.neighbor, 1)
    }
  }
}

fn Overlaps.count(edit self, other: u32, amount: u32) {
  if @shared[other] == 0 { @reached.push(other) }
  @shared[other] += amount
}

// The similarity of two touching edges whose far ends are the current node and an earlier one.
pub fn Overlaps.similarity_to(self, earlier: u32) -> Similarity {
  shared = @shared[earlier]
  Similarity { shared, total: @sizes[@node] - shared + @sizes[earlier] }
}
