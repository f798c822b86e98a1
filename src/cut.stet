// The communities at one level of the hierarchy, and each node's part in them.
//
// There's a record for each kind of graph, and not one generic record, since a caller couldn't take
// that apart by the name of an alias. What's claimed of both is in cut_view.stet.
import ./communities {
  Community, WeightedCommunity, communities_have_listed_edges, communities_with, gather,
  with_weights, without_weights,
}
import ./cut_view { CutView, are_consistent, view_follows_labels }
import ./edges { no_weights }
import ./levels { Level }
import ./memberships {
  Membership, WeightedMembership, bridges_follow_memberships, memberships_of, shares_keep_tallies,
  tallies_by_node,
}

pub type Cut<Node: Ordered + Key + Copy> {
  pub readonly level: Level,
  // Those with the most edges come first. A community's number is its position here.
  pub readonly communities: List<Community<Node>>,
  // Every node, in ascending order, with the communities that it's in. Its largest share is first.
  pub readonly memberships: Map<Node, List<Membership>>,
}
  claim are_consistent(@communities, @memberships)

// The same, but its communities and memberships have weights.
pub type WeightedCut<Node: Ordered + Key + Copy> {
  pub readonly level: Level,
  pub readonly communities: List<WeightedCommunity<Node>>,
  pub readonly memberships: Map<Node, List<WeightedMembership>>,
}
  claim are_consistent(without_weights(@communities), @memberships)

Cut is Equal
WeightedCut is Equal

// Each edge has a label, which is the same for all the edges of a community.
pub fn cut_by_labels<Node: Ordered + Key + Copy>(
  take level: Level,
  edges: [(Node, Node)],
  labels: [Size],
) -> Cut<Node> {
  require labels.size == edges.size
  claim identical(result.level, old level) and view_of(result).follows(labels, edges, no_weights)

  gathered = gather(edges, labels)

  // So each of their edges has a weight to find.
  proof communities_have_listed_edges(gathered, edges)
  (tallies, totals) = tallies_by_node(gathered, edges, no_weights)
  spec tallied = tallies
  memberships = memberships_of<Node, Membership>(tallies)
  proof shares_keep_tallies(memberships, tallied, totals, gathered, edges, no_weights)
  found = Cut { level, communities: gathered, memberships }
  proof view_follows_labels(view_of(found), labels, edges, no_weights)
  found
}

pub fn weighted_cut_by_labels<Node: Ordered + Key + Copy>(
  take level: Level,
  edges: [(Node, Node)],
  weights: [Int],
  labels: [Size],
) -> WeightedCut<Node> {
  require labels.size == edges.size
  claim identical(result.level, old level)
    and weighted_view_of(result).follows(labels, edges, weights)

  gathered = gather(edges, labels)

  // So each of their edges has a weight to find.
  proof communities_have_listed_edges(gathered, edges)
  (tallies, totals) = tallies_by_node(gathered, edges, weights)
  spec tallied = tallies
  memberships = memberships_of<Node, WeightedMembership>(tallies)
  proof shares_keep_tallies(memberships, tallied, totals, gathered, edges, weights)
  found = WeightedCut { level, communities: with_weights(gathered, totals), memberships }
  proof view_follows_labels(weighted_view_of(found), labels, edges, weights)
  found
}

pub spec fn view_of<Node: Ordered + Key + Copy>(found: Cut<Node>) -> CutView<Node, Membership> {
  CutView {
    level: found.level,
    communities: found.communities,
    weights: found.communities.map(each => each.edges.size),
    memberships: found.memberships,
  }
}

pub spec fn weighted_view_of<Node: Ordered + Key + Copy>(
  found: WeightedCut<Node>,
) -> CutView<Node, WeightedMembership> {
  CutView {
    level: found.level,
    communities: without_weights(found.communities),
    weights: found.communities.map(each => each.weight),
    memberships: found.memberships,
  }
}

// Returns the nodes that are in more than one community, in ascending order. Only communities that
// have at least `min_edges` edges count, so 2 leaves out the edges that are alone.
pub fn Cut.bridges(self, min_edges: Int = 1) -> List<Node> {
  claim are_bridges(result, @communities, min_edges) by {
    bridges_follow_memberships(@memberships, @communities, min_edges)
  }

  bridges_of(@memberships, each => @communities[each.community].edges.size >= min_edges)
}

// The same. It's still the number of a community's edges that counts, whatever they weigh.
pub fn WeightedCut.bridges(self, min_edges: Int = 1) -> List<Node> {
  spec plain = without_weights(@communities)
  claim are_bridges(result, plain, min_edges) by {
    bridges_follow_memberships(@memberships, plain, min_edges)
  }

  bridges_of(@memberships, each => @communities[each.community].edges.size >= min_edges)
}

fn bridges_of<Node: Ordered + Key + Copy, M: Plain>(
  memberships: Map<Node, List<M>>,
  is_counted: fn(M) -> Bool,
) -> List<Node> {
  claim every node: Node {
    result.has(node) == (memberships.get(node) is some(listed) and listed.count(is_counted) > 1)
  }

  claim if memberships.keys().strictly_sorted((a, b) => a < b) {
    result.strictly_sorted((a, b) => a < b)
  }

  var bridges = List<Node>()
  for node, listed in memberships {
    spec done = memberships.size - _rest.size()

    invariant bridges
      == memberships.keys()[..done].filter(each => memberships[each].count(is_counted) > 1)

    if listed.count(is_counted) > 1 { bridges.push(node) }
  }

  bridges
}

// Whether these are just the nodes that are in more than one large enough community, in ascending
// order.
spec fn are_bridges<Node: Ordered + Key + Copy>(
  nodes: [Node],
  communities: [Community<Node>],
  min_edges: Int,
) -> Bool {
  nodes.strictly_sorted((a, b) => a < b) and every node: Node {
    nodes.has(node) == (communities_with(communities, node, min_edges) > 1)
  }
}

// An importer's own claims may use the words below. Stet only lets it find those that are declared
// on the cut's own type, so each passes the question on to the one definition.

pub spec fn Cut.communities_with(self, node: Node, min_edges: Int) -> Int {
  communities_with(@communities, node, min_edges)
}

pub spec fn Cut.partitions(self, edges: [(Node, Node)]) -> Bool { view_of(self).partitions(edges) }

pub spec fn Cut.counts_add_up(self, edges: [(Node, Node)]) -> Bool {
  view_of(self).counts_add_up(edges)
}

pub spec fn Cut.matches_its_level(self, edge_count: Size) -> Bool {
  view_of(self).matches_its_level(edge_count)
}

pub spec fn Cut.is_within(self, max_nodes: Int) -> Bool { view_of(self).is_within(max_nodes) }

pub spec fn Cut.is_denser_than(self, other: Cut<Node>) -> Bool {
  view_of(self).is_denser_than(view_of(other))
}

pub spec fn WeightedCut.has_weights(self, edges: [(Node, Node)], weights: [Int]) -> Bool {
  weighted_view_of(self).has_weights(edges, weights)
}

pub spec fn WeightedCut.adds_up(self, edges: [(Node, Node)], weights: [Int]) -> Bool {
  weighted_view_of(self).adds_up(edges, weights)
}

pub spec fn WeightedCut.matches_its_level(self, total: Int) -> Bool {
  weighted_view_of(self).matches_its_level(total)
}

pub spec fn WeightedCut.is_within(self, max_nodes: Int) -> Bool {
  weighted_view_of(self).is_within(max_nodes)
}

pub spec fn WeightedCut.is_denser_than(self, other: WeightedCut<Node>) -> Bool {
  weighted_view_of(self).is_denser_than(weighted_view_of(other))
}
