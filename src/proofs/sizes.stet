// The most nodes that any of a labeling's groups has, and how that changes when two groups join.
// It's only for proofs.
import ../definition { nodes_in }
import ../edges { no_weights, touches }
import ./counting { counts_match }
import ./labels { joined, with_label }
import ./parts { joined_group_has_both, other_groups_stay }

pub spec fn node_count<Node: Ordered + Exact>(group: [(Node, Node)]) -> Int { nodes_in(group).size }

// Whether the largest group has this many nodes. It's 2 if there's none larger, or none at all.
pub spec fn has_most_nodes<Node: Ordered + Exact>(
  edges: [(Node, Node)],
  labels: [Int],
  most: Int,
) -> Bool {
  opaque

  claim if result { most >= 2 and labels.size == edges.size }

  most >= 2
    and labels.size == edges.size
    and (every label in 0..labels.size { node_count(with_label(edges, labels, label)) <= most })
    and (most == 2
      or any label in 0..labels.size { node_count(with_label(edges, labels, label)) == most })
}

// Any list of a group's nodes gives their number, if it has each of them once.
pub proof fn count_by_nodes<Node: Ordered + Exact>(group: [(Node, Node)], nodes: [Node]) {
  require nodes.all_distinct(node => node), every node in nodes { touches(group, node) }
  require every edge in group { nodes.has(edge.0) and nodes.has(edge.1) }
  claim node_count(group) == nodes.size

  counts_match(nodes, _ => true, nodes_in(group), _ => true, node => node)
}

pub proof fn lone_edges_have_two_nodes(ends: [(u32, u32)], labels: [Int]) {
  require labels.size == ends.size, every at, label in labels { label == at }
  claim has_most_nodes(ends, labels, 2)
}

proof fn part_has_no_more_nodes(part: [(u32, u32)], group: [(u32, u32)]) {
  require every node: u32 {
    if touches(part, node) { touches(group, node) }
  }

  claim node_count(part) <= node_count(group)

  pigeonhole(nodes_in(part), node => node, nodes_in(group))
}

pub proof fn joining_only_grows(ends: [(u32, u32)], labels: [Int], a: Int, b: Int, most: Int) {
  require has_most_nodes(ends, labels, most), 0 <= a < labels.size, 0 <= b < labels.size, a != b

  after = joined(labels, a, b)
  both = with_label(ends, after, min(a, b))
  claim has_most_nodes(ends, after, max(most, node_count(both)))

  joined_group_has_both(ends, no_weights, labels, a, b)
  part_has_no_more_nodes(with_label(ends, labels, a), both)
  part_has_no_more_nodes(with_label(ends, labels, b), both)
  prove with_label(ends, after, max(a, b)).size == 0
  prove every label in 0..labels.size {
    label == a or label == b or with_label(ends, after, label) == with_label(ends, labels, label)
  } by {
    if label != a and label != b { other_groups_stay(ends, labels, a, b, label) }
  }
}
