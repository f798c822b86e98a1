// The communities at one level of the hierarchy.
import ./communities { Community, gather }
import ./levels { Level }

pub type Cut<Node: Ordered + Key + Copy> {
  pub readonly level: Level,
  // Those with the most edges come first. A community's number is its position here.
  pub readonly communities: List<Community<Node>>,
}

Cut is Equal

// Each edge has a label, which is the same for all the edges of a community.
pub fn cut_by_labels<Node: Ordered + Key + Copy>(
  take level: Level,
  edges: [(Node, Node)],
  labels: [Size],
) -> Cut<Node> {
  require labels.size == edges.size

  Cut { level, communities: gather(edges, labels) }
}
