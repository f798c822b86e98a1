// Finds overlapping communities in a graph by clustering its edges, so that a node can belong to
// several. This is the method of Ahn, Bagrow and Lehmann (2010).
//
//     found = linkcommunities.cluster([("ann", "bo"), ("bo", "cy"), ("cy", "ann")]).best_cut()
//     for community in found.communities { Console.print("{community.nodes}") }

pub module

import ./src/communities { are_in_order }
import ./src/cut { cut_by_labels, view_of }
import ./src/cut_view { cuts_compare_as_levels_do }
import ./src/definition { Score }
import ./src/edges {
  is_first_loop, is_standard, is_standard_form, is_too_long, no_weights, nodes_of, standardize,
}
import ./src/levels { Dendrogram, have_similarities, have_densities, have_most_nodes }
import ./src/limit
import ./src/memberships
import ./src/network { Network }
import ./src/proofs/linkage { are_falling, are_linkages, is_level_for }
import ./src/proofs/numbering {
  numbering_keeps_linkages, numbering_keeps_densities, numbering_keeps_most_nodes,
}
import ./src/unweighted_similarity { Overlaps, UnweightedSimilarity }
import ./src/weighted_edges { is_reason, is_refused, is_summed_form, standardize_weighted }
import ./src/weighted_hierarchy { hierarchy_of }

// One way to divide the edges, with its similarity, density and number of communities.
pub type Level = levels.Level

// The communities at one level, each node's memberships, and the nodes that bridge communities.
pub type Cut<Node: Ordered + Key + Copy> = cut.Cut<Node>

// A connected group of edges, with the nodes that they touch.
pub type Community<Node: Ordered + Key + Copy> = communities.Community<Node>

// How many of a node's edges are in one community, and what share of them that is.
pub type Membership = memberships.Membership

// Why a list of edges was refused.
pub type Problem = edges.Problem

// A limit on a community's nodes was refused, because it was less than 2.
pub type LimitTooSmall = limit.LimitTooSmall

// The same for a graph whose edges have weights. Its communities and memberships have them too.
pub type WeightedHierarchy<Node: Ordered + Key + Copy> = weighted_hierarchy.WeightedHierarchy<Node>
pub type WeightedCut<Node: Ordered + Key + Copy> = cut.WeightedCut<Node>
pub type WeightedCommunity<Node: Ordered + Key + Copy> = communities.WeightedCommunity<Node>
pub type WeightedMembership = memberships.WeightedMembership
pub type WeightedProblem = weighted_edges.WeightedProblem

// Every level at which a graph's edges can be divided into communities.
pub type Hierarchy<Node: Ordered + Key + Copy> {
  // Each edge once, with its smaller end first, in ascending order.
  pub readonly edges: List<(Node, Node)>,
  dendrogram: Dendrogram,
}
  claim is_standard(@edges) and @dendrogram.edge_count == @edges.size
  claim are_linkages(@dendrogram.stages, @edges, no_weights, none)
  claim have_similarities<UnweightedSimilarity>(@dendrogram.levels, @dendrogram.stages)
  claim have_densities(@dendrogram.levels, @dendrogram.stages, @edges, no_weights)
  claim have_most_nodes(@dendrogram.stages, @edges)

// Clusters a graph, given as the pairs of nodes that its edges join. Edges have no direction, and
// one that's listed more than once counts once. It fails if an edge joins a node to itself.
//
// The time grows with the sum of the squares of the nodes' degrees, and the memory with the number
// of edges.
pub fn cluster<Node: Ordered + Key + Copy>(pairs: [(Node, Node)]) -> Hierarchy<Node> fails Problem {
  claim fails == (is_too_long(pairs) or any pair in pairs { pair.0 == pair.1 })
  claim if fails :too_many_edges { is_too_long(pairs) }
  claim if fails :self_loop(position) { is_first_loop(pairs, position) }
  claim if succeeds { is_standard_form(result.edges, pairs) }

  standard = standardize(pairs)
  network = Network.of(standard)
  dendrogram = Dendrogram.of<Overlaps>(network)
  proof numbering_keeps_linkages(
    dendrogram.stages,
    network.ends,
    standard,
    nodes_of(standard),
    no_weights,
  )
  proof numbering_keeps_densities(
    dendrogram,
    network.ends,
    standard,
    nodes_of(standard),
    no_weights,
  )
  proof numbering_keeps_most_nodes(dendrogram.stages, network.ends, standard, nodes_of(standard))
  Hierarchy { dendrogram, edges: standard }
}

// Clusters a graph whose edges each have a weight, from 1 to 1,000,000,000. An edge that's listed
// more than once, either way round, has the sum of its weights. It fails at the first entry that
// joins a node to itself, or has a weight out of that range.
pub fn cluster_weighted<Node: Ordered + Key + Copy>(
  entries: [(Node, Node, Int)],
) -> WeightedHierarchy<Node> fails WeightedProblem {
  claim fails == is_refused(entries)
  claim if fails problem { is_reason(problem, entries) }
  claim if succeeds { is_summed_form(result.edges, result.weights, entries) }

  (standard, weights) = standardize_weighted(entries)
  hierarchy_of(standard, weights)
}

// Returns the weight of each of `edges`, which is 1 however often it was listed.
pub fn Hierarchy.weights(self) -> List<Int> { List.filled(@edges.size, 1) }

// At level 0 each edge is alone, and at the last there's a community for each connected part of the
// graph. There's a level between them for each similarity at which some communities merge.
pub fn Hierarchy.levels(self) -> [Level] {
  claim result.size > 0 and result[0].community_count == @edges.size
  claim result.strictly_sorted((a, b) => a.community_count > b.community_count)
  claim have_similarities<UnweightedSimilarity>(result, @dendrogram.stages)
    and are_falling(@dendrogram.stages)

  @dendrogram.levels
}

// Returns the position of the densest level. If several tie, it's the one with fewest communities.
pub fn Hierarchy.best_level(self) -> Size {
  claim result < @levels().size
  claim every level in @levels() { not level.is_denser_than(@levels()[result]) }
  claim every later in result + 1..@levels().size {
    @levels()[result].is_denser_than(@levels()[later])
  }

  @dendrogram.densest()
}

// Returns the communities at the densest level.
pub fn Hierarchy.best_cut(self) -> Cut<Node> {
  claim identical(result.level, @levels()[@best_level()])
  claim identical(result, @cut(@best_level()))
  claim every level in @levels() { not level.is_denser_than(result.level) }
  claim result.partitions(@edges) and result.counts_add_up(@edges)
  claim result.matches_its_level(@edges.size)

  // No other cut is denser, and one that has fewer communities is less dense.
  claim every level in 0..@levels().size {
    if @cut(level) returns other {
      not other.is_denser_than(result)
        and (other.communities.size >= result.communities.size or result.is_denser_than(other))
    }
  } by {
    if @cut(level) returns other {
      cuts_compare_as_levels_do(view_of(other), view_of(result), @edges.size)
    }
  }

  @cut(@best_level())
}

// Returns the densest cut in which no community has more than `max_nodes` nodes. If several tie,
// it's the one with the fewest communities. It fails if the limit is less than 2.
pub fn Hierarchy.best_cut_within(self, max_nodes: Int) -> Cut<Node> fails LimitTooSmall {
  claim fails == (max_nodes < 2)
  claim if succeeds { result.is_within(max_nodes) }
  claim if succeeds {
    @dendrogram.densest_within(max_nodes) returns level and identical(result, @cut(level))
  }

  claim if succeeds and @best_cut() returns usual and usual.is_within(max_nodes) {
    identical(result, usual)
  }

  // The merging reaches this cut, as every earlier one is within the limit. No other cut that's
  // within it is denser, and one that has fewer communities is less dense.
  claim every level in 0..@levels().size {
    if succeeds and @cut(level) returns other {
      if other.is_within(max_nodes) {
        not other.is_denser_than(result)
          and (other.communities.size >= result.communities.size or result.is_denser_than(other))
      } else {
        other.communities.size < result.communities.size
      }
    }
  } by {
    if succeeds and @cut(level) returns other {
      cuts_compare_as_levels_do(view_of(other), view_of(result), @edges.size)
    }
  }

  @cut(@dendrogram.densest_within(max_nodes))
}

// Returns the communities at one of the positions in `levels()`.
pub fn Hierarchy.cut(self, level: Size) -> Cut<Node> {
  require level < @levels().size
  claim identical(result.level, @levels()[level])
  claim result.partitions(@edges) and result.counts_add_up(@edges)
  claim result.matches_its_level(@edges.size)
  claim are_in_order(result.communities)
  claim every max_nodes: Int {
    if max_nodes >= 2 {
      result.is_within(max_nodes) == (@dendrogram.stages[level].most_nodes <= max_nodes)
    }
  }

  // These are the communities for the level's own similarity, and for any that's between it and the
  // next level's. So the most similar edges merge first, ties merge together, and no level is
  // missed.
  claim every threshold: Score {
    if is_level_for(@dendrogram.stages, level, threshold) {
      view_of(result).is_linked_at(threshold, @edges, no_weights)
    }
  }

  cut_by_labels(@levels()[level], @edges, @dendrogram.labels(level))
}
