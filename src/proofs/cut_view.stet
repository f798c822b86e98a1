// What's known of a cut that was made from some labels, before it's known that they're a level's.
part of cut_view

pub spec fn CutView.follows(self, labels: [Int], edges: [(Node, Node)], weights: Weights) -> Bool {
  if labels.size != edges.size { return false }
  if not (is_standard(edges) and is_rooted(labels)) { return true }

  total = total_weight(edges, weights)
  @partitions(edges)
    and are_in_order(@communities)
    and @counts_add_up(edges)
    and @has_weights(edges, weights)
    and @adds_up(edges, weights)
    and (@level.community_count != group_count(labels)
      or not @level.has_parts(total_parts(edges, weights, labels), total)
      or @matches_its_level(total))
    and (every threshold: Score {
      if is_linkage(labels, edges, weights, threshold) { @is_linked_at(threshold, edges, weights) }
    })
    and every most: Int {
      if has_most_nodes(edges, labels, most) { is_most_nodes(@communities, most) }
    }
}

pub proof fn view_follows_labels<Node: Ordered + Key + Copy, M: AnyMembership>(
  found: CutView<Node, M>,
  labels: [Int],
  edges: [(Node, Node)],
  weights: Weights,
) {
  require are_gathered(found.communities, edges, labels)
  require not is_rooted(labels)
    or found.communities.sum(each => parts_of(each.edges, edges, weights))
      == total_parts(edges, weights, labels)
  require are_memberships_in(found.memberships, found.communities)
  require not is_standard(edges) or found.has_weights(edges, weights)
  claim found.follows(labels, edges, weights)

  if is_standard(edges) and is_rooted(labels) {
    memberships_add_up(found, edges, weights)
    communities_follow_labels(found.communities, edges, labels)
    communities_have_the_density(found, edges, weights)
    prove every most: Int {
      if has_most_nodes(edges, labels, most) { is_most_nodes(found.communities, most) }
    } by {
      communities_have_the_most_nodes(found.communities, edges, labels, most)
    }
  }
}

pub proof fn cuts_compare_as_levels_do<Node: Ordered + Key + Copy, M: AnyMembership>(
  a: CutView<Node, M>,
  b: CutView<Node, M>,
  total: Int,
) {
  require a.matches_its_level(total), b.matches_its_level(total)
  claim a.is_denser_than(b) == a.level.is_denser_than(b.level)
}

proof fn communities_have_the_density<Node: Ordered + Key + Copy, M: AnyMembership>(
  found: CutView<Node, M>,
  edges: [(Node, Node)],
  weights: Weights,
) {
  require every each in found.communities { each.is_well_formed() }
  require found.has_weights(edges, weights)

  parts = found.communities.sum(each => parts_of(each.edges, edges, weights))
  total = total_weight(edges, weights)
  claim if found.level.has_parts(parts, total) {
    found.level.has_density(sum_of(found.densities()), total)
  }

  parts_add_up_to_the_formula(found.communities, found.densities(), edges, weights)
}

proof fn memberships_add_up<Node: Ordered + Key + Copy, M: AnyMembership>(
  found: CutView<Node, M>,
  edges: [(Node, Node)],
  weights: Weights,
) {
  require are_memberships_in(found.memberships, found.communities)
  require found.partitions(edges), found.has_weights(edges, weights)
  claim found.counts_add_up(edges) and found.adds_up(edges, weights)

  prove every edge in edges {
    found.memberships.has(edge.0) and found.memberships.has(edge.1)
  }

  prove every node, listed in found.memberships {
    listed.sum(each => each.edge_count()) == degree(edges, node)
      and listed.sum(each => each.weight()) == weight_at(node, edges, edges, weights)
  } by {
    memberships_cover_edges(
      node,
      listed,
      found.communities,
      edges,
      each => each.edge_count(),
      edge => Int(edge.0 == node) + Int(edge.1 == node),
    )
    memberships_cover_edges(
      node,
      listed,
      found.communities,
      edges,
      each => each.weight(),
      edge => weight_on(node, edge, edges, weights),
    )
  }
}
