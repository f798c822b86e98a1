// How either kind of hierarchy is made, and the rules that its calls keep. Each rule is written
// here once, and both hierarchies claim it.
part proofs/clustering

import ./choices { is_densest, is_densest_within }
import ./communities { are_in_order }
import ./cut_view { CutView, cuts_compare_as_levels_do }
import ./definition { Score, total_weight }
import ./edges { Weights, is_standard, nodes_of }
import ./levels { Dendrogram, Level, have_densities, have_most_nodes, have_similarities }
import ./memberships { AnyMembership }
import ./network { Network }
import ./proofs/linkage { are_falling, are_linkages, is_level_for }
import ./proofs/numbering {
  numbering_keeps_densities, numbering_keeps_linkages, numbering_keeps_most_nodes,
}
import ./scoring { Scored, Scorer }

// A hierarchy of either kind as the claims see it. S is its kind of similarity.
pub spec data Clustering<Node: Ordered + Key + Copy, S: Scored> {
  edges: List<(Node, Node)>,
  weights: List<Int>?,
  dendrogram: Dendrogram,
}

// The edges must be in standard form.
pub fn dendrogram_of<Node: Ordered + Key + Copy, R: Scorer>(
  edges: [(Node, Node)],
  weights: Weights,
) -> Dendrogram {
  claim Clustering<Node, R.Similarity> { edges, weights, dendrogram: result }.is_right()

  network = Network.of(edges, weights)
  dendrogram = Dendrogram.of<R>(network)
  proof numbering_keeps_linkages(dendrogram.stages, network.ends, edges, nodes_of(edges), weights)
  proof numbering_keeps_densities(dendrogram, network.ends, edges, nodes_of(edges), weights)
  proof numbering_keeps_most_nodes(dendrogram.stages, network.ends, edges, nodes_of(edges))
  dendrogram
}

// Whether the dendrogram's groups and scores are those that the method gives these edges.
pub spec fn Clustering.is_right(self) -> Bool {
  is_standard(@edges)
    and @dendrogram.edge_count == @edges.size
    and (@weights is not some(listed) or listed.size == @edges.size)
    and are_linkages(@dendrogram.stages, @edges, @weights, none)
    and have_similarities<S>(@dendrogram.levels, @dendrogram.stages)
    and have_densities(@dendrogram.levels, @dendrogram.stages, @edges, @weights)
    and have_most_nodes(@dendrogram.stages, @edges)
}

// Whether the levels start with every edge alone, and each has a lower similarity and fewer
// communities than the one before.
pub spec fn Clustering.has_levels(self, levels: [Level]) -> Bool {
  levels.size > 0
    and levels[0].community_count == @edges.size
    and levels.strictly_sorted((a, b) => a.community_count > b.community_count)
    and have_similarities<S>(levels, @dendrogram.stages)
    and are_falling(@dendrogram.stages)
}

// Whether this is the cut at a level.
pub spec fn Clustering.has_cut<Node: Ordered + Key + Copy, S: Scored, M: AnyMembership>(
  self,
  found: CutView<Node, M>,
  level: Int,
) -> Bool {
  if not (0 <= level < @dendrogram.levels.size) { return false }

  identical(found.level, @dendrogram.levels[level])
    and found.partitions(@edges)
    and are_in_order(found.communities)
    and found.counts_add_up(@edges)
    and found.has_weights(@edges, @weights)
    and found.adds_up(@edges, @weights)
    and found.matches_its_level(total_weight(@edges, @weights))
    and (every max_nodes: Int {
      if max_nodes >= 2 {
        found.is_within(max_nodes) == (@dendrogram.stages[level].most_nodes <= max_nodes)
      }
    })
    // These are the communities for the level's own similarity, and for any that's between it and
    // the next level's. So the most similar edges merge first, ties merge together, and no level is
    // missed.
    and every threshold: Score {
      if is_level_for(@dendrogram.stages, level, threshold) {
        found.is_linked_at(threshold, @edges, @weights)
      }
    }
}

// Whether this cut is preferred to the one at every level.
pub spec fn Clustering.has_best_cut<Node: Ordered + Key + Copy, S: Scored, M: AnyMembership>(
  self,
  found: CutView<Node, M>,
) -> Bool {
  every level: Int {
    every other: CutView<Node, M> {
      if @has_cut(other, level) { is_preferred(found, other) }
    }
  }
}

// Whether this cut is within the limit, and is preferred to every other that is. The merging also
// has to reach it, so any that isn't within the limit must come later.
pub spec fn Clustering.has_best_cut_within<Node: Ordered + Key + Copy, S: Scored, M: AnyMembership>(
  self,
  found: CutView<Node, M>,
  max_nodes: Int,
) -> Bool {
  found.is_within(max_nodes) and every level: Int {
    every other: CutView<Node, M> {
      if @has_cut(other, level) {
        if other.is_within(max_nodes) {
          is_preferred(found, other)
        } else {
          other.communities.size < found.communities.size
        }
      }
    }
  }
}

// Whether the other cut is no denser, and is less dense if it has fewer communities.
spec fn is_preferred<Node: Ordered + Key + Copy, M: AnyMembership>(
  found: CutView<Node, M>,
  other: CutView<Node, M>,
) -> Bool {
  not other.is_denser_than(found)
    and (other.communities.size >= found.communities.size or found.is_denser_than(other))
}
