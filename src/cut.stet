// The communities at one level of the hierarchy, and each node's part in them.
import ./communities { Community, gather }
import ./levels { Level }
import ./memberships { Membership, memberships_of }

pub type Cut<Node: Ordered + Key + Copy> {
  pub readonly level: Level,
  // Those with the most edges come first. A community's number is its position here.
  pub readonly communities: List<Community<Node>>,
  // Every node, in ascending order, with the communities that it's in. Its largest share is first.
  pub readonly memberships: Map<Node, List<Membership>>,
}

Cut is Equal

// Each edge has a label, which is the same for all the edges of a community.
pub fn cut_by_labels<Node: Ordered + Key + Copy>(
  take level: Level,
  edges: [(Node, Node)],
  labels: [Size],
) -> Cut<Node> {
  require labels.size == edges.size

  gathered = gather(edges, labels)
  Cut { level, memberships: memberships_of(gathered), communities: gathered }
}

// Returns the nodes that are in more than one community, in ascending order. Only communities that
// have at least `min_edges` edges count, so 2 leaves out the edges that are alone.
pub fn Cut.bridges(self, min_edges: Int = 1) -> List<Node> {
  var bridges = List<Node>()
  for node, memberships in @memberships {
    counted = memberships.count(each => @communities[each.community].edges.size >= min_edges)
    if counted > 1 { bridges.push(node) }
  }

  bridges
}
