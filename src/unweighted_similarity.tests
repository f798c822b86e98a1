test "equal fractions tie, however they're written" {
  half = UnweightedSimilarity { shared: 1, total: 2 }
  two_quarters = UnweightedSimilarity { shared: 2, total: 4 }
  expect not half.exceeds(two_quarters) and not two_quarters.exceeds(half)
}

test "fractions that round to the same float are still told apart" {
  smaller = UnweightedSimilarity { shared: 3_999_999_998, total: 3_999_999_999 }
  larger = UnweightedSimilarity { shared: 3_999_999_999, total: 4_000_000_000 }
  expect larger.to_float() == smaller.to_float()
  expect larger.exceeds(smaller) and not smaller.exceeds(larger)
}

test "a triangle with a tail" {
  network = Network.of([(0, 1), (0, 2), (1, 2), (2, 3)])
  var overlaps = Overlaps.new(network)
  overlaps.move_to(network, 1)
  expect overlaps.similarity_to(0) == UnweightedSimilarity { shared: 3, total: 3 }
  overlaps.move_to(network, 2)
  expect overlaps.similarity_to(0) == UnweightedSimilarity { shared: 3, total: 4 }
  overlaps.move_to(network, 3)
  expect overlaps.similarity_to(0) == UnweightedSimilarity { shared: 1, total: 4 }
}
