// Lemmas about the similarity that definition.stet defines.
import ../definition { similarity_of }
import ../edges { joins }

pub proof fn similarity_is_mutual(ends: [(u32, u32)], weights: [Int], a: u32, b: u32) {
  claim similarity_of(ends, weights, a, b) == similarity_of(ends, weights, b, a)
}

pub proof fn neighbors_are_related(ends: [(u32, u32)], weights: [Int], node: u32, a: u32, b: u32) {
  require joins(ends, node, a), joins(ends, node, b), every weight in weights { weight > 0 }
  claim similarity_of(ends, weights, a, b).top > 0
}
