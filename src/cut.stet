// The communities at one level of the hierarchy, and each node's part in them.
import ./communities { Community, gather, times_listed }
import ./edges { degree }
import ./levels { Level }
import ./memberships { Membership, are_memberships_in, counted_edges, memberships_of }

pub type Cut<Node: Ordered + Key + Copy> {
  pub readonly level: Level,
  // Those with the most edges come first. A community's number is its position here.
  pub readonly communities: List<Community<Node>>,
  // Every node, in ascending order, with the communities that it's in. Its largest share is first.
  pub readonly memberships: Map<Node, List<Membership>>,
}
  claim every community in @communities { community.is_well_formed() }
  claim are_memberships_in(@memberships, @communities)

Cut is Equal

// Each edge has a label, which is the same for all the edges of a community.
pub fn cut_by_labels<Node: Ordered + Key + Copy>(
  take level: Level,
  edges: [(Node, Node)],
  labels: [Size],
) -> Cut<Node> {
  require labels.size == edges.size
  claim identical(result.level, old level)
  claim result.partitions(edges) and result.counts_add_up(edges)

  gathered = gather(edges, labels)
  Cut { level, memberships: memberships_of(gathered), communities: gathered }
}

// Returns the nodes that are in more than one community, in ascending order. Only communities that
// have at least `min_edges` edges count, so 2 leaves out the edges that are alone.
pub fn Cut.bridges(self, min_edges: Int = 1) -> List<Node> {
  var bridges = List<Node>()
  for node, memberships in @memberships {
    counted = memberships.count(each => @communities[each.community].edges.size >= min_edges)
    if counted > 1 { bridges.push(node) }
  }

  bridges
}

// Whether the communities together hold exactly these edges, each as often as it's listed.
pub spec fn Cut.partitions(self, edges: [(Node, Node)]) -> Bool {
  every edge: (Node, Node) { times_listed(@communities, edge) == edges.count_of(edge) }
}

// Whether each node's membership counts add up to its degree among these edges.
pub spec fn Cut.counts_add_up(self, edges: [(Node, Node)]) -> Bool {
  every node: Node { counted_edges(@memberships, node) == degree(edges, node) }
}
