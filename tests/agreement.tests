// Compares everything that a caller can see of a hierarchy with a plain version, at every level.
import linkcommunities { Level, LimitTooSmall, WeightedCommunity, WeightedMembership }
import ./model { Edge, ModelLevel, Ratio, best_by_limit, edges_at, nodes_in, partition_density }
import ./weighted_model { ratio }

// What a plain version makes of a graph. Without weights, each edge weighs 1.
pub data Expected { weights: Map<Edge, Int>, levels: List<ModelLevel>, densities: List<Ratio> }

// What a caller can see of a cut of either kind.
pub data Seen {
  level: Level,
  communities: List<WeightedCommunity<Int>>,
  memberships: Map<Int, List<WeightedMembership>>,
  // For each of `min_edge_counts`.
  bridges: List<List<Int>>,
}

pub const min_edge_counts = [1, 2, 3]

// Takes the answers to a hierarchy's five calls, and a way to look into its cuts.
pub fn Expected.expect_agreement<C: Equal>(
  self,
  levels: [Level],
  best_level: Size,
  best_cut: C,
  best_cut_within: fn(Int) -> C fails LimitTooSmall,
  cut: fn(Size) -> C,
  see: fn(C) -> Seen,
) {
  expect levels.map(level => level.similarity) == @levels.map(level => level.similarity)
  expect levels.map(level => level.density) == @densities.map(each => each.nearest_float())

  best = @densities.find_last_where(density => @densities.all(other => density.is_at_least(other)))
  expect best == best_level and best_cut == cut(best_level)
  for (limit, level) in best_by_limit(@levels, @densities) {
    expect best_cut_within(limit) == cut(level)
  }

  for at, level in @levels {
    found = see(cut(at))
    groups = level.groups.sorted_by(group => -group.size)
    expect found.level == levels[at] and found.level.community_count == groups.size
    @expect_communities(found, groups)
    @expect_memberships(found, groups)
  }
}

fn Expected.expect_communities(self, found: Seen, groups: [List<Edge>]) {
  expect found.communities.map(community => community.edges) == groups
  for community in found.communities {
    expect community.nodes == nodes_in(community.edges)
    expect community.density == partition_density([community.edges]).nearest_float()
    expect community.weight == community.edges.sum(edge => @weights[edge])
  }
}

fn Expected.expect_memberships(self, found: Seen, groups: [List<Edge>]) {
  edges = @weights.keys()
  nodes = nodes_in(edges)
  expect found.memberships.keys() == nodes
  for node in nodes {
    all = edges_at(node, edges)
    total = all.sum(edge => @weights[edge])
    var expected = List<WeightedMembership>()
    for community, group in groups {
      own = edges_at(node, group)
      if own.is_empty() { continue }
      weight = own.sum(edge => @weights[edge])
      share = ratio(weight, total).nearest_float()
      expected.push(WeightedMembership { community, edge_count: own.size, weight, share })
    }

    expect found.memberships[node] == expected.sorted_by(membership => -membership.weight)
    expect found.memberships[node].sum(membership => membership.edge_count) == all.size
    expect found.memberships[node].sum(membership => membership.weight) == total
  }

  for at, min_edges in min_edge_counts {
    counted = groups.filter(group => group.size >= min_edges).map(group => nodes_in(group))
    expect found.bridges[at] == nodes.filter(node => counted.count(each => each.has(node)) > 1)
  }
}
