// Lemmas for the claims in weighted_cut.stet.
part of weighted_cut

// Whether a group has only edges of a graph that's in standard form, with a weight for each.
spec fn are_weighted<Node: Ordered + Exact>(
  group: [(Node, Node)],
  edges: [(Node, Node)],
  weights: [Int],
) -> Bool {
  is_standard(edges) and weights.size == edges.size and every edge in group { edges.has(edge) }
}

proof fn communities_have_listed_edges<Node: Ordered + Key + Copy>(
  plain: Cut<Node>,
  edges: [(Node, Node)],
) {
  require plain.partitions(edges)
  claim every community in plain.communities {
    every edge in community.edges { edges.has(edge) }
  }
}

proof fn edge_ends_are_listed<Node: Ordered + Key + Copy>(plain: Cut<Node>, edges: [(Node, Node)]) {
  require plain.counts_add_up(edges)
  claim every edge in edges {
    plain.memberships.has(edge.0) and plain.memberships.has(edge.1)
  }
}

spec fn weight_in<Node: Ordered + Key + Copy>(
  node: Node,
  number: Size,
  communities: [Community<Node>],
  edges: [(Node, Node)],
  weights: [Int],
) -> Int {
  if communities.get(number) is some(home) {
    weight_at(node, home.edges, edges, weights)
  } else {
    0
  }
}

// Whether each of these is one of the counted memberships with its weight, and none is left out.
spec fn are_weighings(listed: [WeightedMembership], counted: [Membership], weights: [Int]) -> Bool {
  listed.size == counted.size == weights.size
    and listed.all_distinct(each => each.community)
    and (every each in listed {
      any at, membership in counted {
        each.community == membership.community
          and each.edge_count == membership.edge_count
          and each.weight == weights[at]
      }
    })
    and (every membership in counted {
      any each in listed { each.community == membership.community }
    })
    and listed.sum(each => each.edge_count) == counted.sum(each => each.edge_count)
}

proof fn weights_keep_memberships<Node: Ordered + Key + Copy>(
  node: Node,
  listed: [WeightedMembership],
  counted: [Membership],
  totals: [Int],
  plain: Cut<Node>,
  edges: [(Node, Node)],
  weights: [Int],
) {
  require are_memberships_of(node, counted, plain.communities), plain.partitions(edges)
  require are_weighings(listed, counted, totals), has_weighted_shares(listed)
  require every at, each in counted {
    totals[at] == weight_at(node, plain.communities[each.community].edges, edges, weights)
  }

  claim are_weighted_memberships_of(node, listed, plain.communities, edges, weights)
  claim listed.sum(each => each.weight) == weight_at(node, edges, edges, weights)

  memberships_cover_communities(node, listed, plain.communities, edges, weights)
  communities_cover_edges(plain.communities, edges, edge => weight_on(node, edge, edges, weights))
}

proof fn memberships_cover_communities<Node: Ordered + Key + Copy>(
  node: Node,
  listed: [WeightedMembership],
  communities: [Community<Node>],
  edges: [(Node, Node)],
  weights: [Int],
) {
  require are_weighted_memberships_of(node, listed, communities, edges, weights)
  claim listed.sum(each => each.weight)
    == communities.sum(each => weight_at(node, each.edges, edges, weights))

  range_has_each_once(communities.size)
  sums_match(
    listed,
    each => each.weight,
    range_list(0, communities.size),
    number => if communities.get(number) is some(home) {
      weight_at(node, home.edges, edges, weights)
    } else {
      0
    },
    each => Int(each.community),
  )
}

// Any sum over the edges can be taken a community at a time.
proof fn communities_cover_edges<Node: Ordered + Key + Copy>(
  communities: [Community<Node>],
  edges: [(Node, Node)],
  term: fn((Node, Node)) -> Int,
) {
  require every edge: (Node, Node) { times_listed(communities, edge) == edges.count_of(edge) }
  claim communities.sum(each => each.edges.sum(term)) == edges.sum(term)

  all = communities.flat_map(each => each.edges)
  edges_are_joined(communities, term)
  prove is_permutation(all, edges)
}

proof fn edges_are_joined<Node: Ordered + Key + Copy>(
  communities: [Community<Node>],
  term: fn((Node, Node)) -> Int,
) {
  decreases communities.size

  all = communities.flat_map(each => each.edges)
  claim all.sum(term) == communities.sum(each => each.edges.sum(term))
  claim every edge: (Node, Node) { all.count_of(edge) == times_listed(communities, edge) }

  if communities.size > 0 { edges_are_joined(communities[..communities.size - 1], term) }
}

pub proof fn weighted_cut_matches_its_level<Node: Ordered + Key + Copy>(
  found: WeightedCut<Node>,
  edges: [(Node, Node)],
  weights: [Int],
) {
  require found.has_weights(edges, weights), found.level.community_count == found.communities.size
  require found.level.has_parts(
    found.plain.communities.sum(each => parts_of(each.edges, edges, weights)),
    total_weight(edges, weights),
  )
  claim found.matches_its_level(total_weight(edges, weights))

  parts_add_up_to_the_formula(found.plain.communities, found.densities(), edges, weights)
}

pub proof fn weighted_cuts_compare_as_levels_do<Node: Ordered + Key + Copy>(
  a: WeightedCut<Node>,
  b: WeightedCut<Node>,
  total: Int,
) {
  require a.matches_its_level(total), b.matches_its_level(total)
  claim a.is_denser_than(b) == a.level.is_denser_than(b.level)
}
