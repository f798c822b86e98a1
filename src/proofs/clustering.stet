// The dendrogram chooses by its levels' sums. These show that's the same as choosing by the cuts.
// Their `about` lines have the prover apply them, so neither hierarchy has to cite them.
part of clustering

proof fn densest_level_has_the_best_cut<Node: Ordered + Key + Copy, S: Scored, M: AnyMembership>(
  graph: Clustering<Node, S>,
  found: CutView<Node, M>,
  best: Size,
) {
  require graph.has_cut(found, best), is_densest(graph.dendrogram.levels, best)

  about graph.has_cut(found, best), graph.has_best_cut(found)
  claim graph.has_best_cut(found)

  cuts_follow_their_levels(graph, found, best)
}

proof fn densest_within_has_the_best_cut<Node: Ordered + Key + Copy, S: Scored, M: AnyMembership>(
  graph: Clustering<Node, S>,
  found: CutView<Node, M>,
  best: Size,
  max_nodes: Int,
) {
  require graph.has_cut(found, best), max_nodes >= 2
  require is_densest_within(graph.dendrogram.levels, graph.dendrogram.stages, max_nodes, best)

  about graph.has_cut(found, best), graph.has_best_cut_within(found, max_nodes)
  claim graph.has_best_cut_within(found, max_nodes)

  cuts_follow_their_levels(graph, found, best)
}

proof fn cuts_follow_their_levels<Node: Ordered + Key + Copy, S: Scored, M: AnyMembership>(
  graph: Clustering<Node, S>,
  found: CutView<Node, M>,
  at: Size,
) {
  require graph.has_cut(found, at)

  (levels, total) = (graph.dendrogram.levels, total_weight(graph.edges, graph.weights))
  claim every level: Int {
    every other: CutView<Node, M> {
      if graph.has_cut(other, level) {
        found.is_denser_than(other) == levels[at].is_denser_than(levels[level])
          and other.is_denser_than(found) == levels[level].is_denser_than(levels[at])
          and (other.communities.size < found.communities.size) == (level > at)
      }
    }
  } by {
    cuts_compare_as_levels_do(found, other, total)

    // The same, the other way round.
    cuts_compare_as_levels_do(other, found, total)
    prove levels.strictly_sorted((a, b) => a.community_count > b.community_count)
  }
}
