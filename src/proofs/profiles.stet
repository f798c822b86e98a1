// Lemmas for the claims in profiles.stet.
part of profiles

spec fn weight_of_spoke(network: Network, spoke: Spoke) -> Int {
  weight_of_edge(network.weights, spoke.edge)
}

spec fn between(network: Network, a: u32, b: u32) -> Int {
  weight_between(network.ends, network.weights, a, b)
}

// The weight of the spoke that leads to a node, or 0 if none does.
spec fn weight_to(network: Network, spokes: [Spoke], node: u32) -> Int {
  spokes.sum(spoke => if spoke.neighbor == node { weight_of_spoke(network, spoke) } else { 0 })
}

spec fn Profiles.overlap_with(self, other: u32) -> Overlap { @overlaps.get(other) else Overlap {} }

spec fn Profiles.has_gained(self, before: Profiles, other: u32, paths: Int, direct: Int) -> Bool {
  @overlap_with(other).through == before.overlap_with(other).through + paths
    and @overlap_with(other).direct == before.overlap_with(other).direct + direct
}

spec fn Profile.is_of(self, network: Network, node: u32) -> Bool {
  opaque
  @degree == neighbor_count(network.ends, node)
    and @strength == strength(network.ends, network.weights, node)
    and @square.value() == dot(network.ends, network.weights, node, node)
}

spec fn Overlap.is_of(self, network: Network, a: u32, b: u32) -> Bool {
  @through == through(network.ends, network.weights, a, b) and @direct == between(network, a, b)
}

// The fraction that the code works out.
spec fn formula(a: Profile, b: Profile, overlap: Overlap) -> Ratio {
  (m, n) = (a.degree, b.degree)
  shared =
    (overlap.through * (m * n) + (a.strength * n + b.strength * m) * overlap.direct) * (m * n)
  Ratio { top: shared, bottom: a.square.value() * (n * n) + b.square.value() * (m * m) - shared }
}

spec fn is_formula(found: WeightedSimilarity, a: Profile, b: Profile, overlap: Overlap) -> Bool {
  formula(a, b, overlap) == Ratio { top: found.score().top, bottom: found.score().bottom }
}

proof fn formula_is_the_similarity(
  network: Network,
  a: u32,
  b: u32,
  p: Profile,
  q: Profile,
  overlap: Overlap,
) {
  require touches(network.ends, a), touches(network.ends, b), a != b, network.weights is not none
  require p.is_of(network, a), q.is_of(network, b), overlap.is_of(network, a, b)
  claim formula(p, q, overlap) == similarity_of(network.ends, network.weights, a, b)

  dot_by_paths(network.ends, network.weights, a, b)
}

proof fn spokes_have_their_weights(network: Network, node: u32) {
  require node < network.spokes.size
  claim every spoke in network.spokes[node] {
    weight_of_spoke(network, spoke) == between(network, node, spoke.neighbor)
  }
}

// Adding up a node's spokes is the same as adding up every node, as the others' weights are 0.
proof fn sum_by_spokes(
  network: Network,
  node: u32,
  by_spoke: fn(Spoke) -> Int,
  by_node: fn(u32) -> Int,
) {
  require node < network.spokes.size
  require every spoke in network.spokes[node] { by_spoke(spoke) == by_node(spoke.neighbor) }
  require every other in nodes_in(network.ends) {
    joins(network.ends, node, other) or by_node(other) == 0
  }

  claim network.spokes[node].sum(by_spoke) == nodes_in(network.ends).sum(by_node)

  sums_match(
    network.spokes[node],
    by_spoke,
    nodes_in(network.ends),
    by_node,
    spoke => spoke.neighbor,
  )
}

proof fn spokes_give_the_profile(network: Network, node: u32) {
  require node < network.spokes.size

  (ends, weights, spokes) = (network.ends, network.weights, network.spokes[node])
  claim spokes.size == neighbor_count(ends, node)
  claim spokes.sum(spoke => weight_of_spoke(network, spoke)) == strength(ends, weights, node)
  claim spokes.sum(spoke => weight_of_spoke(network, spoke) * weight_of_spoke(network, spoke))
    == through(ends, weights, node, node)

  sum_by_spokes(network, node, _ => 1, other => Int(joins(ends, node, other)))
  sum_by_spokes(
    network,
    node,
    spoke => weight_of_spoke(network, spoke),
    other => weight_between(ends, weights, node, other),
  )
  sum_by_spokes(
    network,
    node,
    spoke => weight_of_spoke(network, spoke) * weight_of_spoke(network, spoke),
    other => weight_between(ends, weights, node, other)
      * weight_between(ends, weights, node, other),
  )
}

proof fn weight_to_is_between(network: Network, node: u32, other: u32) {
  require node < network.spokes.size
  claim weight_to(network, network.spokes[node], other) == between(network, node, other)

  spokes_have_their_weights(network, node)
}

// What one of the current node's spokes adds to its overlap with another node.
spec fn path_weight(network: Network, spoke: Spoke, other: u32) -> Int {
  weight_of_spoke(network, spoke) * between(network, spoke.neighbor, other)
}

proof fn spokes_give_the_overlap(network: Network, node: u32, other: u32) {
  require node < network.spokes.size

  (ends, weights, spokes) = (network.ends, network.weights, network.spokes[node])
  claim spokes.sum(spoke => path_weight(network, spoke, other))
    == through(ends, weights, node, other)
  claim weight_to(network, spokes, other) == between(network, node, other)

  weight_to_is_between(network, node, other)

  sum_by_spokes(
    network,
    node,
    spoke => path_weight(network, spoke, other),
    each => weight_between(ends, weights, node, each) * weight_between(ends, weights, other, each),
  )
}
