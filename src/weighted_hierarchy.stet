// The hierarchy of a graph whose edges have weights. It has the same calls as one without them.
import ./communities { are_in_order }
import ./cut { WeightedCut, weighted_cut_by_labels, weighted_view_of }
import ./cut_view { cuts_compare_as_levels_do }
import ./definition { Score, total_weight }
import ./edges { is_standard, nodes_of }
import ./levels { Dendrogram, Level, have_densities, have_most_nodes, have_similarities }
import ./limit { LimitTooSmall }
import ./network { Network }
import ./profiles { Profiles }
import ./proofs/linkage { are_falling, are_linkages, is_level_for }
import ./proofs/numbering {
  numbering_keeps_densities, numbering_keeps_linkages, numbering_keeps_most_nodes,
}
import ./weighted_similarity { WeightedSimilarity }

pub type WeightedHierarchy<Node: Ordered + Key + Copy> {
  // Each edge once, with its smaller end first, in ascending order.
  pub readonly edges: List<(Node, Node)>,
  // The sum of the weights that were listed for each of those edges, in the same order.
  pub readonly weights: List<Int>,
  dendrogram: Dendrogram,
}
  claim is_standard(@edges) and @dendrogram.edge_count == @edges.size == @weights.size
  claim are_linkages(@dendrogram.stages, @edges, @weights, none)
  claim have_similarities<WeightedSimilarity>(@dendrogram.levels, @dendrogram.stages)
  claim have_densities(@dendrogram.levels, @dendrogram.stages, @edges, @weights)
  claim have_most_nodes(@dendrogram.stages, @edges)

// The edges must be in standard form, and each must have a weight.
pub fn hierarchy_of<Node: Ordered + Key + Copy>(
  take edges: List<(Node, Node)>,
  take weights: List<Int>,
) -> WeightedHierarchy<Node> {
  require weights.size == edges.size
  claim identical(result.edges, old edges) and result.weights == old weights

  network = Network.of(edges, weights)
  dendrogram = Dendrogram.of<Profiles>(network)
  proof numbering_keeps_linkages(dendrogram.stages, network.ends, edges, nodes_of(edges), weights)
  proof numbering_keeps_densities(dendrogram, network.ends, edges, nodes_of(edges), weights)
  proof numbering_keeps_most_nodes(dendrogram.stages, network.ends, edges, nodes_of(edges))
  WeightedHierarchy { edges, weights, dendrogram }
}

// At level 0 each edge is alone, and at the last there's a community for each connected part of the
// graph. There's a level between them for each similarity at which some communities merge.
pub fn WeightedHierarchy.levels(self) -> [Level] {
  claim result.size > 0 and result[0].community_count == @edges.size
  claim result.strictly_sorted((a, b) => a.community_count > b.community_count)
  claim have_similarities<WeightedSimilarity>(result, @dendrogram.stages)
    and are_falling(@dendrogram.stages)

  @dendrogram.levels
}

// Returns the position of the densest level. If several tie, it's the one with fewest communities.
pub fn WeightedHierarchy.best_level(self) -> Size {
  claim result < @levels().size
  claim every level in @levels() { not level.is_denser_than(@levels()[result]) }
  claim every later in result + 1..@levels().size {
    @levels()[result].is_denser_than(@levels()[later])
  }

  @dendrogram.densest()
}

// Returns the communities at the densest level.
pub fn WeightedHierarchy.best_cut(self) -> WeightedCut<Node> {
  claim identical(result, @cut(@best_level()))

  // No other cut is denser, and one that has fewer communities is less dense.
  claim every level in 0..@levels().size {
    if @cut(level) returns other {
      not other.is_denser_than(result)
        and (other.communities.size >= result.communities.size or result.is_denser_than(other))
    }
  } by {
    if @cut(level) returns other {
      cuts_compare_as_levels_do(
        weighted_view_of(other),
        weighted_view_of(result),
        total_weight(@edges, @weights),
      )
    }
  }

  @cut(@best_level())
}

// Returns the densest cut in which no community has more than `max_nodes` nodes. If several tie,
// it's the one with the fewest communities. It fails if the limit is less than 2.
pub fn WeightedHierarchy.best_cut_within(self, max_nodes: Int) -> WeightedCut<Node>
    fails LimitTooSmall {
  claim fails == (max_nodes < 2)
  claim if succeeds { result.is_within(max_nodes) }
  claim if succeeds {
    @dendrogram.densest_within(max_nodes) returns level and identical(result, @cut(level))
  }

  claim if succeeds and @best_cut() returns usual and usual.is_within(max_nodes) {
    identical(result, usual)
  }

  // The merging reaches this cut, as every earlier one is within the limit. No other cut that's
  // within it is denser, and one that has fewer communities is less dense.
  claim every level in 0..@levels().size {
    if succeeds and @cut(level) returns other {
      if other.is_within(max_nodes) {
        not other.is_denser_than(result)
          and (other.communities.size >= result.communities.size or result.is_denser_than(other))
      } else {
        other.communities.size < result.communities.size
      }
    }
  } by {
    if succeeds and @cut(level) returns other {
      cuts_compare_as_levels_do(
        weighted_view_of(other),
        weighted_view_of(result),
        total_weight(@edges, @weights),
      )
    }
  }

  @cut(@dendrogram.densest_within(max_nodes))
}

// Returns the communities at one of the positions in `levels()`.
pub fn WeightedHierarchy.cut(self, level: Size) -> WeightedCut<Node> {
  require level < @levels().size
  claim identical(result.level, @levels()[level])
  claim weighted_view_of(result).partitions(@edges)
    and are_in_order(weighted_view_of(result).communities)
  claim result.has_weights(@edges, @weights) and result.adds_up(@edges, @weights)
  claim result.matches_its_level(total_weight(@edges, @weights))
  claim every max_nodes: Int {
    if max_nodes >= 2 {
      result.is_within(max_nodes) == (@dendrogram.stages[level].most_nodes <= max_nodes)
    }
  }

  // These are the communities for the level's own similarity, and for any that's between it and the
  // next level's.
  claim every threshold: Score {
    if is_level_for(@dendrogram.stages, level, threshold) {
      weighted_view_of(result).is_linked_at(threshold, @edges, @weights)
    }
  }

  weighted_cut_by_labels(@levels()[level], @edges, @weights, @dendrogram.labels(level))
}
