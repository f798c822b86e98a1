// Lemmas for the claims in unweighted_similarity.stet.
part of unweighted_similarity

spec fn Overlaps.shared_with(self, other: u32) -> Int { @shared.get(other) else 0 }

// What one of the current node's spokes adds to the count for another node.
spec fn paths(network: Network, spoke: Spoke, other: u32) -> Int {
  2 * Int(spoke.neighbor == other) + Int(joins(network.ends, spoke.neighbor, other))
}

// Counting among a node's spokes is the same as counting among its neighbors.
proof fn count_by_spokes(network: Network, node: u32, test: fn(u32) -> Bool) {
  require node < network.spokes.size
  claim network.spokes[node].count(spoke => test(spoke.neighbor))
    == nodes_in(network.ends).count(each => joins(network.ends, node, each) and test(each))

  counts_match(
    network.spokes[node],
    spoke => test(spoke.neighbor),
    nodes_in(network.ends),
    each => joins(network.ends, node, each) and test(each),
    spoke => spoke.neighbor,
  )
}

proof fn counted_once(nodes: [u32], node: u32) {
  require nodes.all_distinct(each => each)
  claim nodes.count(each => each == node) == Int(nodes.has(node))
}

// A node that's in both neighborhoods is one of the two, or else the middle of a path between them.
proof fn paths_count_shared_nodes(network: Network, node: u32, other: u32) {
  require other < node < network.spokes.size
  claim network.spokes[node].sum(spoke => paths(network, spoke, other))
    == near_both(network.ends, node, other)

  (ends, nodes, spokes) = (network.ends, nodes_in(network.ends), network.spokes[node])
  count_by_spokes(network, node, each => each == other)
  count_by_spokes(network, node, each => joins(ends, each, other))
  counted_once(nodes, node)
  counted_once(nodes, other)
  prove spokes.sum(spoke => paths(network, spoke, other))
    == 2 * spokes.count(spoke => spoke.neighbor == other)
      + spokes.count(spoke => joins(ends, spoke.neighbor, other))
  prove not joins(ends, node, node) and not joins(ends, other, other)
  if joins(ends, node, other) {
    prove near_both(ends, node, other)
      == nodes.count(each => each == node)
        + nodes.count(each => each == other)
        + nodes.count(each => joins(ends, node, each) and joins(ends, each, other))
  } else {
    prove near_both(ends, node, other)
      == nodes.count(each => joins(ends, node, each) and joins(ends, each, other))
  }
}

proof fn neighborhood_size(network: Network, node: u32) {
  require touches(network.ends, node)
  claim node < network.spokes.size
  claim nodes_in(network.ends).count(each => is_near(network.ends, node, each))
    == network.spokes[node].size + 1

  (ends, nodes) = (network.ends, nodes_in(network.ends))
  count_by_spokes(network, node, _ => true)
  counted_once(nodes, node)
}

proof fn union_from_sizes(network: Network, a: u32, b: u32) {
  require touches(network.ends, a), touches(network.ends, b)
  claim a < network.spokes.size and b < network.spokes.size
  claim near_either(network.ends, a, b) + near_both(network.ends, a, b)
    == network.spokes[a].size + network.spokes[b].size + 2

  neighborhood_size(network, a)
  neighborhood_size(network, b)
}
