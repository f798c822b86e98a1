// Lemmas for the claims in cut.stet.
part of cut

pub proof fn cuts_compare_as_levels_do<Node: Ordered + Key + Copy>(
  a: Cut<Node>,
  b: Cut<Node>,
  edge_count: Size,
) {
  require a.matches_its_level(edge_count), b.matches_its_level(edge_count)
  claim a.is_denser_than(b) == a.level.is_denser_than(b.level)
}

proof fn memberships_count_communities<Node: Ordered + Key + Copy>(
  node: Node,
  listed: [Membership],
  communities: [Community<Node>],
  min_edges: Int,
) {
  require are_memberships_of(node, listed, communities)
  claim listed.count(each => communities[each.community].edges.size >= min_edges)
    == communities.count(each => each.edges.size >= min_edges and touches(each.edges, node))

  range_has_each_once(communities.size)
  counts_match(
    listed,
    each => communities.get(each.community) is some(home) and home.edges.size >= min_edges,
    range_list(0, communities.size),
    number => communities.get(number) is some(home)
      and home.edges.size >= min_edges
      and touches(home.edges, node),
    each => Int(each.community),
  )
}
