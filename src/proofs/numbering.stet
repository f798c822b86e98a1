// Lemmas that carry what's proved of the numbered network over to the caller's own nodes.
import ../definition {
  Grouping, Score, are_alike, dot, far_ends, is_near, keeps_similar_together, near_both,
  near_either, neighbor_count, nodes_in, profile, similarity_of, strength, weight_between,
  weight_of,
}
import ../edges { Weights, joins }
import ../levels { Dendrogram, have_densities, have_most_nodes }
import ../network { is_numbering }
import ./labels { with_label }
import ./linkage { Stage, are_linkages, is_linkage }
import ./parts { total_parts, parts_of }
import ./sizes { has_most_nodes, node_count }

pub proof fn numbering_keeps_densities<Node: Ordered + Exact>(
  dendrogram: Dendrogram,
  ends: [(u32, u32)],
  edges: [(Node, Node)],
  nodes: [Node],
  weights: Weights,
) {
  require is_numbering(ends, edges, nodes),
    have_densities(dendrogram.levels, dendrogram.stages, ends, weights)
  claim have_densities(dendrogram.levels, dendrogram.stages, edges, weights)

  prove every stage in dendrogram.stages {
    total_parts(edges, weights, stage.labels) == total_parts(ends, weights, stage.labels)
  } by {
    numbering_keeps_parts(ends, edges, nodes, weights, stage.labels)
  }
}

pub proof fn numbering_keeps_most_nodes<Node: Ordered + Exact>(
  stages: [Stage],
  ends: [(u32, u32)],
  edges: [(Node, Node)],
  nodes: [Node],
) {
  require is_numbering(ends, edges, nodes), have_most_nodes(stages, ends)
  claim have_most_nodes(stages, edges)

  prove every stage in stages { has_most_nodes(edges, stage.labels, stage.most_nodes) } by {
    groups_have_as_many_nodes(ends, edges, nodes, stage.labels, stage.most_nodes)
  }
}

pub proof fn numbering_keeps_linkages<Node: Ordered + Exact>(
  stages: [Stage],
  ends: [(u32, u32)],
  edges: [(Node, Node)],
  nodes: [Node],
  weights: Weights,
) {
  require is_numbering(ends, edges, nodes), are_linkages(stages, ends, weights, none)
  claim are_linkages(stages, edges, weights, none)

  prove every stage in stages {
    every threshold: Score {
      if is_linkage(stage.labels, ends, weights, threshold) {
        is_linkage(stage.labels, edges, weights, threshold)
      }
    }
  } by {
    numbering_keeps_linkage(stage.labels, ends, edges, nodes, weights, threshold)
  }
}

proof fn numbering_keeps_linkage<Node: Ordered + Exact>(
  labels: [Int],
  ends: [(u32, u32)],
  edges: [(Node, Node)],
  nodes: [Node],
  weights: Weights,
  threshold: Score,
) {
  require is_numbering(ends, edges, nodes), is_linkage(labels, ends, weights, threshold)
  claim is_linkage(labels, edges, weights, threshold)

  prove every grouping: Grouping {
    keeps_similar_together(grouping.labels, edges, weights, threshold)
      == keeps_similar_together(grouping.labels, ends, weights, threshold)
  } by {
    same_pairs_are_similar(grouping.labels, ends, edges, nodes, weights, threshold)
  }
}

spec fn are_similar<Node: Ordered + Exact>(
  edges: [(Node, Node)],
  weights: Weights,
  first: (Node, Node),
  second: (Node, Node),
  threshold: Score,
) -> Bool {
  far_ends(first, second) is some((a, b)) and are_alike(edges, weights, a, b, threshold)
}

proof fn same_pairs_are_similar<Node: Ordered + Exact>(
  labels: [Int],
  ends: [(u32, u32)],
  edges: [(Node, Node)],
  nodes: [Node],
  weights: Weights,
  threshold: Score,
) {
  require is_numbering(ends, edges, nodes)
  claim keeps_similar_together(labels, edges, weights, threshold)
    == keeps_similar_together(labels, ends, weights, threshold)

  prove every i in 0..ends.size {
    every j in 0..ends.size {
      are_similar(edges, weights, edges[i], edges[j], threshold)
        == are_similar(ends, weights, ends[i], ends[j], threshold)
    }
  } by {
    one_pair_is_as_similar(ends, edges, nodes, weights, i, j, threshold)
  }
}

proof fn one_pair_is_as_similar<Node: Ordered + Exact>(
  ends: [(u32, u32)],
  edges: [(Node, Node)],
  nodes: [Node],
  weights: Weights,
  i: Int,
  j: Int,
  threshold: Score,
) {
  require is_numbering(ends, edges, nodes), 0 <= i < ends.size, 0 <= j < ends.size
  claim are_similar(edges, weights, edges[i], edges[j], threshold)
    == are_similar(ends, weights, ends[i], ends[j], threshold)

  if far_ends(ends[i], ends[j]) is some((a, b)) {
    overlaps_are_the_same(ends, edges, nodes, weights, a, b, nodes[a], nodes[b])
  }
}

proof fn overlaps_are_the_same<Node: Ordered + Exact>(
  ends: [(u32, u32)],
  edges: [(Node, Node)],
  nodes: [Node],
  weights: Weights,
  a: u32,
  b: u32,
  x: Node,
  y: Node,
) {
  require is_numbering(ends, edges, nodes), a < nodes.size, b < nodes.size
  require x == nodes[a], y == nodes[b]
  claim similarity_of(edges, weights, x, y) == similarity_of(ends, weights, a, b)

  nodes_are_numbered(ends, edges, nodes)
  (numbers, names) = (nodes_in(ends), nodes_in(edges))
  prove every at, number in numbers {
    is_near(edges, x, names[at]) == is_near(ends, a, number)
      and is_near(edges, y, names[at]) == is_near(ends, b, number)
  } by {
    same_nodes_are_near(ends, edges, nodes, a, number)
  }

  prove near_both(edges, x, y) == near_both(ends, a, b)
    and near_either(edges, x, y) == near_either(ends, a, b)
  profiles_are_the_same(ends, edges, nodes, weights, a, x)
  profiles_are_the_same(ends, edges, nodes, weights, b, y)
  prove dot(edges, weights, x, y) == dot(ends, weights, a, b)
  prove dot(edges, weights, x, x) == dot(ends, weights, a, a)
  prove dot(edges, weights, y, y) == dot(ends, weights, b, b)
}

proof fn profiles_are_the_same<Node: Ordered + Exact>(
  ends: [(u32, u32)],
  edges: [(Node, Node)],
  nodes: [Node],
  weights: Weights,
  a: u32,
  x: Node,
) {
  require is_numbering(ends, edges, nodes), a < nodes.size, x == nodes[a]

  (numbers, names) = (nodes_in(ends), nodes_in(edges))
  claim neighbor_count(edges, x) == neighbor_count(ends, a)
  claim names.size == numbers.size and every at, number in numbers {
    profile(edges, weights, x, names[at]) == profile(ends, weights, a, number)
  }

  nodes_are_numbered(ends, edges, nodes)
  prove every at, number in numbers {
    joins(edges, x, names[at]) == joins(ends, a, number)
      and weight_between(edges, weights, x, names[at]) == weight_between(ends, weights, a, number)
      and (names[at] == x) == (number == a)
  } by {
    weights_are_the_same(ends, edges, nodes, weights, a, number)
  }

  prove neighbor_count(edges, x) == neighbor_count(ends, a)
  prove strength(edges, weights, x) == strength(ends, weights, a)
}

proof fn weights_are_the_same<Node: Ordered + Exact>(
  ends: [(u32, u32)],
  edges: [(Node, Node)],
  nodes: [Node],
  weights: Weights,
  a: u32,
  b: u32,
) {
  require is_numbering(ends, edges, nodes), a < nodes.size, b < nodes.size
  claim joins(edges, nodes[a], nodes[b]) == joins(ends, a, b)
  claim weight_between(edges, weights, nodes[a], nodes[b]) == weight_between(ends, weights, a, b)

  prove every at, edge in ends {
    (edge == (a, b)) == (edges[at] == (nodes[a], nodes[b]))
      and (edge == (b, a)) == (edges[at] == (nodes[b], nodes[a]))
  }
}

proof fn group_weighs_the_same<Node: Ordered + Exact>(
  numbered: [(u32, u32)],
  group: [(Node, Node)],
  ends: [(u32, u32)],
  edges: [(Node, Node)],
  nodes: [Node],
  weights: Weights,
) {
  require is_numbering(ends, edges, nodes), is_numbering(numbered, group, nodes)
  claim weight_of(group, edges, weights) == weight_of(numbered, ends, weights)

  prove every at, edge in numbered {
    weight_between(edges, weights, group[at].0, group[at].1)
      == weight_between(ends, weights, edge.0, edge.1)
  }
}

proof fn same_nodes_are_near<Node: Ordered + Exact>(
  ends: [(u32, u32)],
  edges: [(Node, Node)],
  nodes: [Node],
  a: u32,
  b: u32,
) {
  require is_numbering(ends, edges, nodes), a < nodes.size, b < nodes.size
  claim is_near(edges, nodes[a], nodes[b]) == is_near(ends, a, b)
}

proof fn numbering_keeps_parts<Node: Ordered + Exact>(
  ends: [(u32, u32)],
  edges: [(Node, Node)],
  nodes: [Node],
  weights: Weights,
  labels: [Int],
) {
  require is_numbering(ends, edges, nodes), labels.size == edges.size
  claim total_parts(edges, weights, labels) == total_parts(ends, weights, labels)

  prove every label in 0..labels.size {
    parts_of(with_label(edges, labels, label), edges, weights)
      == parts_of(with_label(ends, labels, label), ends, weights)
  } by {
    groups_are_numbered(ends, edges, nodes, labels, label)
    nodes_are_numbered(with_label(ends, labels, label), with_label(edges, labels, label), nodes)
    group_weighs_the_same(
      with_label(ends, labels, label),
      with_label(edges, labels, label),
      ends,
      edges,
      nodes,
      weights,
    )
  }
}

proof fn groups_have_as_many_nodes<Node: Ordered + Exact>(
  ends: [(u32, u32)],
  edges: [(Node, Node)],
  nodes: [Node],
  labels: [Int],
  most: Int,
) {
  require is_numbering(ends, edges, nodes), has_most_nodes(ends, labels, most)
  claim has_most_nodes(edges, labels, most)

  prove every label in 0..labels.size {
    node_count(with_label(edges, labels, label)) == node_count(with_label(ends, labels, label))
  } by {
    groups_are_numbered(ends, edges, nodes, labels, label)
    nodes_are_numbered(with_label(ends, labels, label), with_label(edges, labels, label), nodes)
  }
}

proof fn groups_are_numbered<Node: Ordered + Exact>(
  ends: [(u32, u32)],
  edges: [(Node, Node)],
  nodes: [Node],
  labels: [Int],
  label: Int,
) {
  require is_numbering(ends, edges, nodes), labels.size == edges.size
  decreases ends.size
  claim is_numbering(with_label(ends, labels, label), with_label(edges, labels, label), nodes)

  if ends.size > 0 {
    last = ends.size - 1
    groups_are_numbered(ends[..last], edges[..last], nodes, labels[..last], label)
  }
}

proof fn nodes_are_numbered<Node: Ordered + Exact>(
  ends: [(u32, u32)],
  edges: [(Node, Node)],
  nodes: [Node],
) {
  require is_numbering(ends, edges, nodes)
  decreases ends.size
  claim are_named(nodes_in(ends), nodes_in(edges), nodes)

  if ends.size > 0 {
    last = ends.size - 1
    nodes_are_numbered(ends[..last], edges[..last], nodes)
    (numbers, names) = (nodes_in(ends[..last]), nodes_in(edges[..last]))
    same_nodes_are_listed(numbers, names, nodes, ends[last].1)
  }
}

spec fn are_named<Node: Ordered + Exact>(numbers: [u32], names: [Node], nodes: [Node]) -> Bool {
  names.size == numbers.size
    and every at, number in numbers { number < nodes.size and names[at] == nodes[number] }
}

proof fn same_nodes_are_listed<Node: Ordered + Exact>(
  numbers: [u32],
  names: [Node],
  nodes: [Node],
  number: u32,
) {
  require are_named(numbers, names, nodes),
    nodes.strictly_sorted((a, b) => a < b),
    number < nodes.size
  claim names.has(nodes[number]) == numbers.has(number)
}
