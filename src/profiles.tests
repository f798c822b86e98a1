fn similarity(network: Network, node: u32, earlier: u32) -> WeightedSimilarity {
  var profiles = Profiles.new(network)
  for each in 0..=node { profiles.move_to(network, u32(each)) }
  profiles.similarity_to(earlier)
}

test "a triangle with a heavy tail scores the same at any scale" {
  scale = 1 << each(0..=59)
  network = Network.of([(0, 1), (0, 2), (1, 2), (2, 3)], [scale, scale, scale, 10 * scale])
  expect similarity(network, 1, 0).to_float() == 1.0
  expect similarity(network, 2, 0).to_float() == 6.0 / 115.0
  expect similarity(network, 3, 0).to_float() == 10.0 / 193.0
}

test "a mean that isn't whole is exact" {
  // Node 0 has the profile (3/2, 1, 2), and node 1 has (1, 5/2, 4).
  network = Network.of([(0, 1), (0, 2), (1, 2)], [1, 2, 4])
  expect similarity(network, 1, 0).to_float() == 24.0 / 37.0
}
