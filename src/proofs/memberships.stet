// What the helpers in memberships.stet claim of their counts, on the way to `are_memberships_in`.
part of memberships

spec fn are_counts_in<Node: Ordered + Key + Copy>(
  counts: Map<Node, List<Count>>,
  communities: [Community<Node>],
) -> Bool {
  every node: Node {
    counts.has(node) == (counts_of(counts, node).size > 0)
      and are_counts_of(node, counts_of(counts, node), communities)
  }
}

spec fn are_counts_of<Node: Ordered + Key + Copy>(
  node: Node,
  listed: [Count],
  communities: [Community<Node>],
) -> Bool {
  listed.all_distinct(each => each.community)
    and are_by_community(listed)
    and (every each in listed { is_count(node, each.community, each.edge_count, communities) })
    and every number, community in communities {
      if touches(community.edges, node) {
        any each in listed { each.community == number }
      }
    }
}

spec fn are_by_community(counts: [Count]) -> Bool {
  counts.strictly_sorted((a, b) => a.community < b.community)
}

spec fn has_same_counts(listed: [Membership], counts: [Count]) -> Bool {
  listed.size == counts.size
    and (every each in listed {
      counts.has(Count { community: each.community, edge_count: each.edge_count })
    })
    and (every count in counts {
      any each in listed { each.community == count.community }
    })
    and if counts.all_distinct(count => count.community) {
      listed.all_distinct(each => each.community)
    } else {
      true
    }
}

proof fn shares_keep_counts<Node: Ordered + Key + Copy>(
  node: Node,
  counts: [Count],
  listed: [Membership],
  communities: [Community<Node>],
) {
  require counts.size > 0, are_counts_of(node, counts, communities)
  require has_same_counts(listed, counts), has_shares(listed), has_ties_in_order(listed)
  claim are_memberships_of(node, listed, communities)
}

spec fn counts_of<Node: Ordered + Key + Copy>(
  counts: Map<Node, List<Count>>,
  node: Node,
) -> [Count] {
  if counts.get(node) is some(listed) { listed } else { [] }
}

spec fn one_count(community: Size, edge_count: Int?) -> [Count] {
  if edge_count is some(count) { [Count { community, edge_count: count }] } else { [] }
}

spec fn total_count<Node: Ordered + Key + Copy>(counts: Map<Node, List<Count>>, node: Node) -> Int {
  if counts.get(node) is some(listed) { listed.sum(each => each.edge_count) } else { 0 }
}
