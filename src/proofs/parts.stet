// The density of a whole labeling, and how it changes when two groups join. It's only for proofs.
import ../definition { nodes_in, weight_between, weight_of }
import ../density { density_parts }
import ../edges { Weights, touches }
import ./counting { range_has_each_once, sums_match }
import ./labels { is_rooted, joined, with_label }

pub spec fn parts_of<Node: Ordered + Exact>(
  group: [(Node, Node)],
  edges: [(Node, Node)],
  weights: Weights,
) -> Int {
  opaque

  claim if group.size == 0 { result == 0 }

  density_parts(weight_of(group, edges, weights), group.size, nodes_in(group).size)
}

pub spec fn total_parts<Node: Ordered + Exact>(
  edges: [(Node, Node)],
  weights: Weights,
  labels: [Int],
) -> Int {
  require labels.size == edges.size

  range_list(0, labels.size)
    .sum(label => parts_of(with_label(edges, labels, label), edges, weights))
}

pub proof fn lone_edge_is_its_group(ends: [(u32, u32)], labels: [Int], edge: Int) {
  require labels.size == ends.size, 0 <= edge < labels.size
  require every at, label in labels { (label == edge) == (at == edge) }
  claim with_label(ends, labels, edge) == [ends[edge]]
}

pub proof fn lone_edges_add_nothing(ends: [(u32, u32)], weights: Weights, labels: [Int]) {
  require labels.size == ends.size,
    every at, label in labels { label == at },
    every (a, b) in ends { a != b }
  claim total_parts(ends, weights, labels) == 0

  prove every label in 0..labels.size {
    parts_of(with_label(ends, labels, label), ends, weights) == 0
  } by {
    lone_edge_is_its_group(ends, labels, label)
  }
}

pub proof fn other_groups_stay(ends: [(u32, u32)], labels: [Int], a: Int, b: Int, label: Int) {
  require labels.size == ends.size, label != a, label != b
  claim with_label(ends, joined(labels, a, b), label) == with_label(ends, labels, label)
}

pub proof fn joined_group_has_both(
  ends: [(u32, u32)],
  weights: Weights,
  labels: [Int],
  a: Int,
  b: Int,
) {
  require labels.size == ends.size, a != b

  (first, second) = (with_label(ends, labels, a), with_label(ends, labels, b))
  both = with_label(ends, joined(labels, a, b), min(a, b))
  claim both.size == first.size + second.size
  claim weight_of(both, ends, weights)
    == weight_of(first, ends, weights) + weight_of(second, ends, weights)
  claim every node: u32 {
    touches(both, node) == (touches(first, node) or touches(second, node))
  }

  joined_group_adds_up(ends, labels, a, b, edge => weight_between(ends, weights, edge.0, edge.1))
  prove every edge in both { first.has(edge) or second.has(edge) }
  prove every edge in first { both.has(edge) }
  prove every edge in second { both.has(edge) }
}

proof fn joined_group_adds_up(
  ends: [(u32, u32)],
  labels: [Int],
  a: Int,
  b: Int,
  term: fn((u32, u32)) -> Int,
) {
  require labels.size == ends.size, a != b
  decreases ends.size
  claim with_label(ends, joined(labels, a, b), min(a, b)).sum(term)
    == with_label(ends, labels, a).sum(term) + with_label(ends, labels, b).sum(term)

  if ends.size > 0 {
    last = ends.size - 1
    joined_group_adds_up(ends[..last], labels[..last], a, b, term)
    prove joined(labels, a, b)[..last] == joined(labels[..last], a, b)
  }
}

pub proof fn joining_replaces_two_terms(
  ends: [(u32, u32)],
  weights: Weights,
  labels: [Int],
  a: Int,
  b: Int,
) {
  require labels.size == ends.size, 0 <= a < labels.size, 0 <= b < labels.size, a != b

  after = joined(labels, a, b)
  claim total_parts(ends, weights, after)
    == total_parts(ends, weights, labels)
      - parts_of(with_label(ends, labels, a), ends, weights)
      - parts_of(with_label(ends, labels, b), ends, weights)
      + parts_of(with_label(ends, after, min(a, b)), ends, weights)

  prove every label in 0..labels.size {
    label == a or label == b or with_label(ends, after, label) == with_label(ends, labels, label)
  } by {
    if label != a and label != b { other_groups_stay(ends, labels, a, b, label) }
  }

  all = range_list(0, labels.size)
  sum_differs_at(
    all,
    max(a, b),
    label => parts_of(with_label(ends, labels, label), ends, weights),
    label => if label == max(a, b) {
      0
    } else {
      parts_of(with_label(ends, labels, label), ends, weights)
    },
  )
  sum_differs_at(
    all,
    min(a, b),
    label => if label == max(a, b) {
      0
    } else {
      parts_of(with_label(ends, labels, label), ends, weights)
    },
    label => parts_of(with_label(ends, after, label), ends, weights),
  )
}

// Adding up the groups that there are is the same as adding up those of every possible label.
pub proof fn groups_have_the_total_parts<Node: Ordered + Key + Copy>(
  groups: Map<Size, List<(Node, Node)>>,
  edges: [(Node, Node)],
  weights: Weights,
  labels: [Int],
) {
  require labels.size == edges.size, is_rooted(labels), every label in labels { groups.has(label) }
  require every label, group in groups {
    labels.has(label) and group == with_label(edges, labels, label)
  }

  claim groups.values().sum(group => parts_of(group, edges, weights))
    == total_parts(edges, weights, labels)

  range_has_each_once(labels.size)
  sums_match(
    groups.entry_list(),
    entry => parts_of(entry.value, edges, weights),
    range_list(0, labels.size),
    label => parts_of(with_label(edges, labels, label), edges, weights),
    entry => Int(entry.key),
  )
}
