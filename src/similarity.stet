// How alike two touching edges are: the share of their far ends' neighborhoods that's common to
// both. A node's neighborhood is its neighbors and itself.
part proofs/similarity

import ./definition { is_near, near_both, near_either, nodes_in }
import ./edges { joins, touches }
import ./network { Network, Spoke, leads_to }
import ./proofs/counting { counts_match }

// This is the fraction shared / total. It isn't reduced, so compare with `exceeds` and not `==`.
pub data Similarity { shared: u32, total: u32 } where total > 0

// Edges that touch share at least the node where they meet, so they always exceed this.
pub const unrelated = Similarity { shared: 0, total: 1 }

pub fn Similarity.exceeds(self, other: Similarity) -> Bool {
  claim result == is_above(self, other)

  u64(@shared) * other.total > u64(other.shared) * @total
}

pub fn Similarity.to_float(self) -> F64 { F64(@shared) / F64(@total) }

// Compares one node's neighborhood with those of all the earlier nodes that are two steps away.
// Counting the paths between them takes a step for each pair of touching edges, where intersecting
// the neighborhoods would take many.
pub type Overlaps {
  // The size of each node's neighborhood.
  sizes: List<u32>,
  // The node that's being compared, and how many nodes it shares with each earlier one.
  node: u32 = 0,
  shared: List<u32>,
  // The nodes whose counts aren't zero.
  reached: List<u32> = [],
}
  claim @shared.size == @sizes.size
  claim every other, count in @shared {
    count == 0 or any each in @reached { each == other }
  }

pub fn Overlaps.new(network: Network) -> Overlaps {
  claim result.is_for(network)

  sizes = network.spokes.map(spokes => u32(spokes.size + 1))
  Overlaps { sizes, shared: List.filled(sizes.size, u32(0)) }
}

internal fn Overlaps.move_to(edit self, network: Network, node: u32) {
  require node < network.spokes.size
  proved require @is_for(network)
  claim @is_for(network) and @is_at(network, node)

  for other in @reached { @shared[other] = 0 }

  @reached.clear()
  @node = node

  for at, spoke in network.spokes[node] {
    invariant every other: u32 {
      if other < node {
        @shared_with(other) == network.spokes[node][..at].sum(each => paths(network, each, other))
      }
    }

    // Two neighbors are both in both neighborhoods.
    if spoke.neighbor < node { @count(spoke.neighbor, 2) }
    @count_neighbors(network.spokes[spoke.neighbor])
  }

  prove every other: u32 {
    if other < node { @shared_with(other) == near_both(network.ends, node, other) }
  } by {
    paths_count_shared_nodes(network, node, other)
  }
}

// Counts a path to each of a neighbor's neighbors that's earlier than the current node.
inline fn Overlaps.count_neighbors(edit self, spokes: [Spoke]) {
  proved require spokes.strictly_sorted((a, b) => a.neighbor < b.neighbor)
  claim @node == old @node and @sizes == old @sizes
  claim every other: u32 {
    if other < @node {
      @shared_with(other) == (old self).shared_with(other) + Int(leads_to(spokes, other))
    }
  }

  for onward in spokes {
    if onward.neighbor >= @node { break }
    @count(onward.neighbor, 1)
  }
}

fn Overlaps.count(edit self, other: u32, amount: u32) {
  claim @node == old @node and @sizes == old @sizes
  claim every each: u32 {
    @shared_with(each) == (old self).shared_with(each) + if each == other { amount } else { 0 }
  }

  if @shared[other] == 0 { @reached.push(other) }
  @shared[other] += amount
}

// The similarity of two touching edges whose far ends are the current node and an earlier one.
pub fn Overlaps.similarity_to(self, earlier: u32) -> Similarity {
  claim every network: Network {
    if @is_for(network)
        and @is_at(network, @node)
        and earlier < @node
        and touches(network.ends, @node)
        and touches(network.ends, earlier) {
      result.is_between(network.ends, @node, earlier)
    }
  } by {
    union_from_sizes(network, @node, earlier)
  }

  shared = @shared[earlier]
  Similarity { shared, total: @sizes[@node] - shared + @sizes[earlier] }
}

// Whether one fraction is larger than another, in exact arithmetic.
pub spec fn is_above(a: Similarity, b: Similarity) -> Bool {
  a.shared * b.total > b.shared * a.total
}

// Whether this is the similarity of two touching edges whose far ends are a and b.
pub spec fn Similarity.is_between(self, ends: [(u32, u32)], a: u32, b: u32) -> Bool {
  @shared == near_both(ends, a, b) and @total == near_either(ends, a, b)
}

pub spec fn Overlaps.is_for(self, network: Network) -> Bool {
  @sizes.size == network.spokes.size
    and every node, size in @sizes { size == network.spokes[node].size + 1 }
}

pub spec fn Overlaps.is_at(self, network: Network, node: u32) -> Bool {
  @node == node and every other: u32 {
    if other < node { @shared_with(other) == near_both(network.ends, node, other) }
  }
}
