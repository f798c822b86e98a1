// What the clustering needs from a measure of how alike two touching edges are. Each measure has
// its own types, so that a simple one doesn't pay for another's large numbers.
import ./definition { Score, is_above }
import ./edges { touches }
import ./network { Network }

// An exact similarity.
pub trait Scored: Owned + Copy {
  // Edges that touch share at least the node where they meet, so they always exceed this.
  unrelated() -> Self
    claim result.score().top == 0

  exceeds(self, other: Self) -> Bool
    claim result == is_above(@score(), other.score())

  to_float(self) -> F64
    claim Self.is_rounded(@score(), result)

  spec score(self) -> Score
  spec is_rounded(exact: Score, rounded: F64) -> Bool
}

// Compares one node at a time with all the earlier nodes that are two steps away.
pub trait Scorer: Owned {
  type Similarity: Scored

  new(network: Network) -> Self
    claim result.is_for(network)

  move_to(edit self, network: Network, node: u32)
    require node < network.spokes.size
    claim if (old self).is_for(network) { @is_for(network) and @is_at(network, node) }

  // The similarity of two touching edges whose far ends are the current node and an earlier one.
  similarity_to(self, earlier: u32) -> Self.Similarity
    claim every network: Network {
      every node: u32 {
        if @is_for(network)
            and @is_at(network, node)
            and earlier < node
            and touches(network.ends, node)
            and touches(network.ends, earlier) {
          result.score().is_between(network.ends, network.weights, node, earlier)
        }
      }
    }

  spec is_for(self, network: Network) -> Bool
  spec is_at(self, network: Network, node: u32) -> Bool
}
