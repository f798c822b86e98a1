// How alike two touching edges are in a graph with weights. A node's profile gives each neighbor
// the weight of the edge to it, and the node itself the mean of those. Far ends whose profiles are
// p and q score p·q / (p·p + q·q − p·q).
//
// A mean needn't be whole, so every profile here is multiplied by its node's degree.
part proofs/profiles

import big { Integer }
import ./definition {
  Ratio, dot, neighbor_count, nodes_in, similarity_of, strength, weight_between, weight_of_edge,
}
import ./edges { joins, touches }
import ./network { Network, Spoke }
import ./proofs/counting { sums_match }
import ./proofs/measure { dot_by_paths, through }
import ./weighted_similarity { Small, WeightedSimilarity }
import ./scoring { Scored, Scorer }

// The strength is the total weight of a node's edges, and the square is its profile times itself.
data Profile { degree: u32, strength: Int, square: Integer }

fn Profile.of(network: Network, node: u32) -> Profile {
  claim if touches(network.ends, node) { result.is_of(network, node) }

  spokes = network.spokes[node]
  proof spokes_give_the_profile(network, node)
  proof if touches(network.ends, node) { dot_by_paths(network.ends, network.weights, node, node) }
  (degree, total) = (u32(spokes.size), spokes.sum(spoke => network.weight(spoke.edge)))
  squares = spokes.sum(spoke => i128(network.weight(spoke.edge)) * network.weight(spoke.edge))
  prove squares == through(network.ends, network.weights, node, node)
  own = Integer.from_int(total).mul_int(total)
  square = Integer.from_i128(squares).mul_int(degree).mul_int(degree).add(own)
  Profile { degree, strength: total, square }
}

// What two nodes have in common.
data Overlap {
  // For each neighbor of both, the product of the weights of their edges to it, all added up.
  through: i128 = 0,
  // The weight of the edge between them, or 0 if there's none.
  direct: Int = 0,
}

// Works as `Overlaps` does, but adds up the weights of the paths that it would count.
pub type Profiles {
  profiles: List<Profile>,
  // The node that's being compared, and its overlap with each earlier one.
  node: u32 = 0,
  overlaps: List<Overlap>,
  // The nodes whose overlaps aren't zero.
  reached: List<u32> = [],
}
  claim every other, overlap in @overlaps {
    overlap == Overlap {} or any each in @reached { each == other }
  }

pub Profiles is Scorer {
  fn new(network: Network) -> Profiles {
    if network.weights is none { panic("Profiles can't score edges that have no weights") }
    profiles = List.filled_by(network.spokes.size, node => Profile.of(network, u32(node)))
    Profiles { profiles, overlaps: List.filled(profiles.size, Overlap {}) }
  }

  fn move_to(edit self, network: Network, node: u32) {
    for other in @reached { @overlaps[other] = Overlap {} }

    @reached.clear()
    @node = node

    for at, spoke in network.spokes[node] {
      invariant every other: u32 {
        if other < node {
          @overlap_with(other).direct == weight_to(network, network.spokes[node][..at], other)
            and @overlap_with(other).through
              == network.spokes[node][..at].sum(each => path_weight(network, each, other))
        }
      }

      weight = network.weight(spoke.edge)
      if spoke.neighbor < node { @add(spoke.neighbor, Overlap { direct: weight }) }
      @add_paths(network, spoke.neighbor, weight)
    }

    prove every other: u32 {
      if other < node { @overlap_with(other).is_of(network, node, other) }
    } by {
      spokes_give_the_overlap(network, node, other)
    }
  }

  fn similarity_to(self, earlier: u32) -> WeightedSimilarity {
    (a, b, overlap) = (@profiles[@node], @profiles[earlier], @overlaps[earlier])
    prove every network: Network {
      if @is_for(network)
          and @is_at(network, @node)
          and earlier < @node
          and touches(network.ends, @node)
          and touches(network.ends, earlier) {
        formula(a, b, overlap) == similarity_of(network.ends, network.weights, @node, earlier)
      }
    } by {
      formula_is_the_similarity(network, @node, earlier, a, b, overlap)
    }

    small_similarity(a, b, overlap) else large_similarity(a, b, overlap)
  }

  spec fn is_for(self, network: Network) -> Bool {
    network.weights is not none and every node: u32 {
      if touches(network.ends, node) {
        node < @profiles.size and @profiles[node].is_of(network, node)
      }
    }
  }

  spec fn is_at(self, network: Network, node: u32) -> Bool {
    @node == node and every other: u32 {
      if other < node { @overlap_with(other).is_of(network, node, other) }
    }
  }
}

// Adds the path through a neighbor to each of its neighbors that's earlier than the current node.
inline fn Profiles.add_paths(edit self, network: Network, neighbor: u32, weight: Int) {
  claim @node == old @node and identical(@profiles, old @profiles)
  claim every other: u32 {
    if other < @node {
      @has_gained(old self, other, weight * between(network, neighbor, other), 0)
    }
  } by {
    weight_to_is_between(network, neighbor, other)
  }

  spokes = network.spokes[neighbor]
  for at, onward in spokes {
    invariant every other: u32 {
      @has_gained(old self, other, weight * weight_to(network, spokes[..at], other), 0)
    }

    if onward.neighbor >= @node { break }
    @add(onward.neighbor, Overlap { through: i128(weight) * network.weight(onward.edge) })
  }
}

fn Profiles.add(edit self, other: u32, more: Overlap) {
  claim @node == old @node and identical(@profiles, old @profiles)
  claim @has_gained(old self, other, more.through, more.direct)
  claim every each: u32 { each == other or @has_gained(old self, each, 0, 0) }

  if @overlaps[other] == Overlap {} { @reached.push(other) }
  @overlaps[other].through += more.through
  @overlaps[other].direct += more.direct
}

// Both profiles are brought to one scale, which is the product of the degrees.
fn large_similarity(a: Profile, b: Profile, overlap: Overlap) -> WeightedSimilarity {
  claim is_formula(result, a, b, overlap)

  (m, n) = (Int(a.degree), Int(b.degree))
  at_ends = Integer.from_i128(i128(a.strength) * n + i128(b.strength) * m).mul_int(overlap.direct)
  shared = Integer.from_i128(overlap.through).mul_int(m * n).add(at_ends).mul_int(m * n)
  WeightedSimilarity.of(shared, a.square.mul_int(n * n).add(b.square.mul_int(m * m)).sub(shared))
}

// The same, but far quicker, or none if the numbers are too large for that.
fn small_similarity(a: Profile, b: Profile, overlap: Overlap) -> WeightedSimilarity? {
  claim if result is some(small) { is_formula(small, a, b, overlap) }

  (m, n) = (Int(a.degree), Int(b.degree))
  first = try (try a.square.to_i128()).checked_mul(n * n)
  second = try (try b.square.to_i128()).checked_mul(m * m)
  squares = try Small.of(try first.checked_add(second))

  // As 2 p·q is at most p·p + q·q, the rest fits too.
  at_ends = (i128(a.strength) * n + i128(b.strength) * m) * overlap.direct
  shared = (overlap.through * (m * n) + at_ends) * (m * n)
  WeightedSimilarity.small(shared, squares - shared)
}
