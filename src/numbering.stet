// Lemmas that carry what's proved of the numbered network over to the caller's own nodes.
import ./definition { nodes_in }
import ./labels { with_label }
import ./levels { Dendrogram, have_weights }
import ./network { is_numbering }
import ./weights { total_weight, weight_of }

pub proof fn numbering_keeps_levels<Node: Ordered + Exact>(
  dendrogram: Dendrogram,
  ends: [(u32, u32)],
  edges: [(Node, Node)],
  nodes: [Node],
) {
  require is_numbering(ends, edges, nodes), have_weights(dendrogram.levels, dendrogram.stages, ends)
  claim have_weights(dendrogram.levels, dendrogram.stages, edges)

  prove every stage in dendrogram.stages {
    total_weight(edges, stage.labels) == total_weight(ends, stage.labels)
  } by {
    numbering_keeps_weight(ends, edges, nodes, stage.labels)
  }
}

proof fn numbering_keeps_weight<Node: Ordered + Exact>(
  ends: [(u32, u32)],
  edges: [(Node, Node)],
  nodes: [Node],
  labels: [Int],
) {
  require is_numbering(ends, edges, nodes), labels.size == edges.size
  claim total_weight(edges, labels) == total_weight(ends, labels)

  prove every label in 0..labels.size {
    weight_of(with_label(edges, labels, label)) == weight_of(with_label(ends, labels, label))
  } by {
    groups_are_numbered(ends, edges, nodes, labels, label)
    nodes_are_numbered(with_label(ends, labels, label), with_label(edges, labels, label), nodes)
    unfold weight_of(with_label(edges, labels, label))
    unfold weight_of(with_label(ends, labels, label))
  }
}

proof fn groups_are_numbered<Node: Ordered + Exact>(
  ends: [(u32, u32)],
  edges: [(Node, Node)],
  nodes: [Node],
  labels: [Int],
  label: Int,
) {
  require is_numbering(ends, edges, nodes), labels.size == edges.size
  decreases ends.size
  claim is_numbering(with_label(ends, labels, label), with_label(edges, labels, label), nodes)

  if ends.size > 0 {
    last = ends.size - 1
    groups_are_numbered(ends[..last], edges[..last], nodes, labels[..last], label)
  }
}

proof fn nodes_are_numbered<Node: Ordered + Exact>(
  ends: [(u32, u32)],
  edges: [(Node, Node)],
  nodes: [Node],
) {
  require is_numbering(ends, edges, nodes)
  decreases ends.size
  claim are_named(nodes_in(ends), nodes_in(edges), nodes)

  if ends.size > 0 {
    last = ends.size - 1
    nodes_are_numbered(ends[..last], edges[..last], nodes)
    (numbers, names) = (nodes_in(ends[..last]), nodes_in(edges[..last]))
    same_nodes_are_listed(numbers, names, nodes, ends[last].0)
    same_nodes_are_listed(numbers, names, nodes, ends[last].1)
    prove (ends[last].0 == ends[last].1) == (edges[last].0 == edges[last].1)
  }
}

spec fn are_named<Node: Ordered + Exact>(numbers: [u32], names: [Node], nodes: [Node]) -> Bool {
  names.size == numbers.size
    and every at, number in numbers { number < nodes.size and names[at] == nodes[number] }
}

proof fn same_nodes_are_listed<Node: Ordered + Exact>(
  numbers: [u32],
  names: [Node],
  nodes: [Node],
  number: u32,
) {
  require are_named(numbers, names, nodes),
    nodes.strictly_sorted((a, b) => a < b),
    number < nodes.size
  claim names.has(nodes[number]) == numbers.has(number)
}
