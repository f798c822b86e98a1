// Finds overlapping communities in a graph by clustering its edges, so that a node can belong to
// several. This is the method of Ahn, Bagrow and Lehmann (2010).
//
//     found = linkcommunities.cluster([("ann", "bo"), ("bo", "cy"), ("cy", "ann")]).best_cut()
//     for community in found.communities { Console.print("{community.nodes}") }

pub module

import ./src/choices { is_densest }
import ./src/clustering { Clustering, dendrogram_of }
import ./src/communities
import ./src/cut { cut_by_labels, view_of, weighted_cut_by_labels, weighted_view_of }
import ./src/edges { is_first_loop, is_standard_form, is_too_long, no_weights, standardize }
import ./src/levels { Dendrogram }
import ./src/limit
import ./src/memberships
import ./src/profiles { Profiles }
import ./src/unweighted_similarity { Overlaps, UnweightedSimilarity }
import ./src/weighted_edges { is_reason, is_refused, is_summed_form, standardize_weighted }
import ./src/weighted_similarity { WeightedSimilarity }

// One way to divide the edges, with its similarity, density and number of communities.
pub type Level = levels.Level

// The communities at one level, each node's memberships, and the nodes that bridge communities.
pub type Cut<Node: Ordered + Key + Copy> = cut.Cut<Node>

// A connected group of edges, with the nodes that they touch.
pub type Community<Node: Ordered + Key + Copy> = communities.Community<Node>

// How many of a node's edges are in one community, and what share of them that is.
pub type Membership = memberships.Membership

// Why a list of edges was refused.
pub type Problem = edges.Problem

// A limit on a community's nodes was refused, because it was less than 2.
pub type LimitTooSmall = limit.LimitTooSmall

// The same for a graph whose edges have weights. Its communities and memberships have them too.
pub type WeightedCut<Node: Ordered + Key + Copy> = cut.WeightedCut<Node>
pub type WeightedCommunity<Node: Ordered + Key + Copy> = communities.WeightedCommunity<Node>
pub type WeightedMembership = memberships.WeightedMembership
pub type WeightedProblem = weighted_edges.WeightedProblem

// Every level at which a graph's edges can be divided into communities.
pub type Hierarchy<Node: Ordered + Key + Copy> {
  // Each edge once, with its smaller end first, in ascending order.
  pub readonly edges: List<(Node, Node)>,
  dendrogram: Dendrogram,
}
  claim @view().is_right()

// The same for a graph with weights. They change how alike two edges are, how much a community
// counts in a level's density, and the nodes' shares.
pub type WeightedHierarchy<Node: Ordered + Key + Copy> {
  // Each edge once, with its smaller end first, in ascending order.
  pub readonly edges: List<(Node, Node)>,
  // The sum of the weights that were listed for each of those edges, in the same order.
  pub readonly weights: List<Int>,
  dendrogram: Dendrogram,
}
  claim @view().is_right()

spec fn Hierarchy.view(self) -> Clustering<Node, UnweightedSimilarity> {
  Clustering { edges: @edges, weights: no_weights, dendrogram: @dendrogram }
}

spec fn WeightedHierarchy.view(self) -> Clustering<Node, WeightedSimilarity> {
  Clustering { edges: @edges, weights: @weights, dendrogram: @dendrogram }
}

// Clusters a graph, given as the pairs of nodes that its edges join. Edges have no direction, and
// one that's listed more than once counts once. It fails if an edge joins a node to itself.
//
// The time grows with the sum of the squares of the nodes' degrees, and the memory with the number
// of edges.
pub fn cluster<Node: Ordered + Key + Copy>(pairs: [(Node, Node)]) -> Hierarchy<Node> fails Problem {
  claim fails == (is_too_long(pairs) or any pair in pairs { pair.0 == pair.1 })
  claim if fails :too_many_edges { is_too_long(pairs) }
  claim if fails :self_loop(position) { is_first_loop(pairs, position) }
  claim if succeeds { is_standard_form(result.edges, pairs) }

  standard = standardize(pairs)
  Hierarchy { dendrogram: dendrogram_of<Node, Overlaps>(standard, no_weights), edges: standard }
}

// Clusters a graph whose edges each have a weight, from 1 to 1,000,000,000. An edge that's listed
// more than once, either way round, has the sum of its weights. It fails at the first entry that
// joins a node to itself, or has a weight out of that range.
pub fn cluster_weighted<Node: Ordered + Key + Copy>(
  entries: [(Node, Node, Int)],
) -> WeightedHierarchy<Node> fails WeightedProblem {
  claim fails == is_refused(entries)
  claim if fails problem { is_reason(problem, entries) }
  claim if succeeds { is_summed_form(result.edges, result.weights, entries) }

  (standard, weights) = standardize_weighted(entries)
  dendrogram = dendrogram_of<Node, Profiles>(standard, weights)
  WeightedHierarchy { edges: standard, weights, dendrogram }
}

// Returns the weight of each of `edges`, which is 1 however often it was listed.
pub fn Hierarchy.weights(self) -> List<Int> { List.filled(@edges.size, 1) }

// Each call below is declared for both hierarchies, with the same line of code. Its rules are
// written once, in src/clustering.stet. Any way to share the declarations would break importers:
// - One generic type can't have both the `weights` field and the `weights()` method.
// - A trait's methods aren't found unless the caller imports the trait.
// - A function that's generic in the kind of cut would make a Cut<Str> borrow its hierarchy.

// At level 0 each edge is alone, and at the last there's a community for each connected part of the
// graph. There's a level between them for each similarity at which some communities merge.
pub fn Hierarchy.levels(self) -> [Level] {
  claim @view().has_levels(result)

  @dendrogram.levels
}

// The same as `Hierarchy.levels`, with weights.
pub fn WeightedHierarchy.levels(self) -> [Level] {
  claim @view().has_levels(result)

  @dendrogram.levels
}

// Returns the position of the densest level. If several tie, it's the one with fewest communities.
pub fn Hierarchy.best_level(self) -> Size {
  claim is_densest(@levels(), result)

  @dendrogram.densest()
}

// The same as `Hierarchy.best_level`, with weights.
pub fn WeightedHierarchy.best_level(self) -> Size {
  claim is_densest(@levels(), result)

  @dendrogram.densest()
}

// Returns the communities at the densest level.
pub fn Hierarchy.best_cut(self) -> Cut<Node> {
  claim identical(result, @cut(@best_level()))
  claim @view().has_best_cut(view_of(result))

  @cut(@best_level())
}

// The same as `Hierarchy.best_cut`, with weights.
pub fn WeightedHierarchy.best_cut(self) -> WeightedCut<Node> {
  claim identical(result, @cut(@best_level()))
  claim @view().has_best_cut(weighted_view_of(result))

  @cut(@best_level())
}

// Returns the densest cut in which no community has more than `max_nodes` nodes. If several tie,
// it's the one with the fewest communities. It fails if the limit is less than 2.
pub fn Hierarchy.best_cut_within(self, max_nodes: Int) -> Cut<Node> fails LimitTooSmall {
  claim fails == (max_nodes < 2)
  claim if succeeds {
    @dendrogram.densest_within(max_nodes) returns level and identical(result, @cut(level))
  }

  claim if succeeds and @best_cut() returns usual and usual.is_within(max_nodes) {
    identical(result, usual)
  }

  claim if succeeds { @view().has_best_cut_within(view_of(result), max_nodes) }

  @cut(@dendrogram.densest_within(max_nodes))
}

// The same as `Hierarchy.best_cut_within`, with weights.
pub fn WeightedHierarchy.best_cut_within(self, max_nodes: Int) -> WeightedCut<Node>
    fails LimitTooSmall {
  claim fails == (max_nodes < 2)
  claim if succeeds {
    @dendrogram.densest_within(max_nodes) returns level and identical(result, @cut(level))
  }

  claim if succeeds and @best_cut() returns usual and usual.is_within(max_nodes) {
    identical(result, usual)
  }

  claim if succeeds {
    @view().has_best_cut_within(weighted_view_of(result), max_nodes)
  }

  @cut(@dendrogram.densest_within(max_nodes))
}

// Returns the communities at one of the positions in `levels()`.
pub fn Hierarchy.cut(self, level: Size) -> Cut<Node> {
  require level < @levels().size
  claim @view().has_cut(view_of(result), level)

  cut_by_labels(@levels()[level], @edges, @dendrogram.labels(level))
}

// The same as `Hierarchy.cut`, with weights.
pub fn WeightedHierarchy.cut(self, level: Size) -> WeightedCut<Node> {
  require level < @levels().size
  claim @view().has_cut(weighted_view_of(result), level)

  weighted_cut_by_labels(@levels()[level], @edges, @weights, @dendrogram.labels(level))
}
