import ./edges { standardize }

test "nodes are numbered by rank, and edges by position" {
  network = Network.of([(10, 30), (20, 30)])
  expect network.ends == [(0, 2), (1, 2)]
  expect network.spokes[2] == [Spoke { neighbor: 0, edge: 0 }, Spoke { neighbor: 1, edge: 1 }]
}

test "a node's spokes are in order" (pairs: List<(u8, u8)>) {
  network = Network.of(standardize(pairs.filter(((a, b)) => a != b)))
  for spokes in network.spokes { expect spokes.map(spoke => spoke.neighbor).is_sorted() }
}
