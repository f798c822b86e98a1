// How alike two touching edges are in a graph without weights: the share of their far ends'
// neighborhoods that's common to both. A node's neighborhood is its neighbors and itself.
part proofs/unweighted_similarity

import ./definition { Score, is_near, near_both, near_either, nodes_in }
import ./edges { joins, touches }
import ./network { Network, Spoke, leads_to }
import ./proofs/counting { counts_match }
import ./scoring { Scored, Scorer }

// This is the fraction shared / total. It isn't reduced, so compare with `exceeds` and not `==`.
pub data UnweightedSimilarity { shared: u32, total: u32 } where total > 0

pub UnweightedSimilarity is Scored {
  fn unrelated() -> UnweightedSimilarity { UnweightedSimilarity { shared: 0, total: 1 } }

  fn exceeds(self, other: UnweightedSimilarity) -> Bool {
    u64(@shared) * other.total > u64(other.shared) * @total
  }

  fn to_float(self) -> F64 { F64(@shared) / F64(@total) }

  spec fn score(self) -> Score { Score { top: @shared, bottom: @total } }

  spec fn is_rounded(exact: Score, rounded: F64) -> Bool {
    u32.of(exact.top) is some(shared)
      and u32.of(exact.bottom) is some(total)
      and identical(rounded, F64(shared) / F64(total))
  }
}

// Compares one node's neighborhood with those of all the earlier nodes that are two steps away.
// Counting the paths between them takes a step for each pair of touching edges, where intersecting
// the neighborhoods would take many.
pub type Overlaps {
  // The size of each node's neighborhood.
  sizes: List<u32>,
  // The node that's being compared, and how many nodes it shares with each earlier one.
  node: u32 = 0,
  shared: List<u32>,
  // The nodes whose counts aren't zero.
  reached: List<u32> = [],
}
  claim @shared.size == @sizes.size
  claim every other, count in @shared {
    count == 0 or any each in @reached { each == other }
  }

pub Overlaps is Scorer {
  fn new(network: Network) -> Overlaps {
    if network.weights is not none { panic("Overlaps can't score edges that have weights") }
    sizes = network.spokes.map(spokes => u32(spokes.size + 1))
    Overlaps { sizes, shared: List.filled(sizes.size, u32(0)) }
  }

  fn move_to(edit self, network: Network, node: u32) {
    for other in @reached { @shared[other] = 0 }

    @reached.clear()
    @node = node

    for at, spoke in network.spokes[node] {
      invariant every other: u32 {
        if other < node {
          @shared_with(other) == network.spokes[node][..at].sum(each => paths(network, each, other))
        }
      }

      // Two neighbors are both in both neighborhoods.
      if spoke.neighbor < node { @count(spoke.neighbor, 2) }
      @count_neighbors(network.spokes[spoke.neighbor])
    }

    prove every other: u32 {
      if other < node { @shared_with(other) == near_both(network.ends, node, other) }
    } by {
      paths_count_shared_nodes(network, node, other)
    }
  }

  fn similarity_to(self, earlier: u32) -> UnweightedSimilarity {
    prove every network: Network {
      if @is_for(network) and touches(network.ends, @node) and touches(network.ends, earlier) {
        near_either(network.ends, @node, earlier) + near_both(network.ends, @node, earlier)
          == @sizes[@node] + @sizes[earlier]
      }
    } by {
      union_from_sizes(network, @node, earlier)
    }

    shared = @shared[earlier]
    UnweightedSimilarity { shared, total: @sizes[@node] - shared + @sizes[earlier] }
  }

  spec fn is_for(self, network: Network) -> Bool {
    network.weights is none
      and @sizes.size == network.spokes.size
      and every node, size in @sizes { size == network.spokes[node].size + 1 }
  }

  spec fn is_at(self, network: Network, node: u32) -> Bool {
    @node == node and every other: u32 {
      if other < node { @shared_with(other) == near_both(network.ends, node, other) }
    }
  }
}

// Counts a path to each of a neighbor's neighbors that's earlier than the current node.
inline fn Overlaps.count_neighbors(edit self, spokes: [Spoke]) {
  proved require spokes.strictly_sorted((a, b) => a.neighbor < b.neighbor)
  claim @node == old @node and @sizes == old @sizes
  claim every other: u32 {
    if other < @node {
      @shared_with(other) == (old self).shared_with(other) + Int(leads_to(spokes, other))
    }
  }

  for onward in spokes {
    if onward.neighbor >= @node { break }
    @count(onward.neighbor, 1)
  }
}

fn Overlaps.count(edit self, other: u32, amount: u32) {
  claim @node == old @node and @sizes == old @sizes
  claim every each: u32 {
    @shared_with(each) == (old self).shared_with(each) + if each == other { amount } else { 0 }
  }

  if @shared[other] == 0 { @reached.push(other) }
  @shared[other] += amount
}
