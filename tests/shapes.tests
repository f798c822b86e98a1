// Callers build, print and take apart these types, so a new field or case would break them.
import linkcommunities {
  Community, Cut, Membership, Problem, WeightedCommunity, WeightedCut, WeightedMembership,
  WeightedProblem, cluster, cluster_weighted,
}

test "a cut, its communities and its memberships have just the fields that callers know" {
  found = cluster([(1, 2), (2, 3)]).best_cut()
  Cut { level, communities, memberships } = found
  Community { edges, nodes, density } = communities[0]
  Membership { community, edge_count, share } = memberships[2][0]
  expect (level.community_count, edges.size, nodes.size, density) == (1, 2, 3, 0.0)
  expect (community, edge_count, share) == (0, 2, 1.0)
}

fn position_of(problem: Problem) -> Int? {
  match problem {
    :self_loop(position) => position
    :too_many_edges => none
  }
}

test "a list without weights is refused for just two reasons" {
  expect position_of(:self_loop(3)) == 3 and position_of(:too_many_edges) is none
}

test "a weighted cut's communities and memberships have just the fields that callers know" {
  found = cluster_weighted([(1, 2, 3), (2, 3, 4)]).best_cut()
  WeightedCut { communities, memberships, .. } = found
  WeightedCommunity { edges, nodes, density, weight } = communities[0]
  WeightedMembership { community, edge_count, weight: own_weight, share } = memberships[1][0]
  expect (edges.size, nodes.size, density, weight) == (2, 3, 0.0, 7)
  expect (community, edge_count, own_weight, share) == (0, 1, 3, 1.0)
}

fn weighted_position_of(problem: WeightedProblem) -> Int? {
  match problem {
    :self_loop(position) | :weight_out_of_range(position) => position
    :too_many_edges => none
  }
}

test "a list with weights is refused for just three reasons" {
  expect weighted_position_of(:self_loop(3)) == 3
  expect weighted_position_of(:weight_out_of_range(4)) == 4
  expect weighted_position_of(:too_many_edges) is none
}
