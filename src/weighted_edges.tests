test "an edge's weights are added up, whichever way round it's listed" {
  (standard, weights) = standardize_weighted([(3, 1, 2), (2, 1, 7), (1, 3, 1), (3, 1, 2)])
  expect standard == [(1, 2), (1, 3)] and weights == [7, 5]
}

test "a sum may pass the limit on one weight" {
  expect standardize_weighted([(1, 2, 1_000_000_000), (2, 1, 1)]).1 == [1_000_000_001]
}

test "a weight out of range is refused, even if a repeat would bring the sum into range" {
  weight = each(0, -1, 1_000_000_001, Int.min_value(), Int.max_value())
  expect standardize_weighted([(1, 2, 5), (2, 1, weight), (3, 3, 1)]) fails :weight_out_of_range(1)
}

test "the first bad entry is refused, and as a self-loop if it's both" {
  expect standardize_weighted([(1, 2, 1), (3, 3, 1), (1, 3, 0)]) fails :self_loop(1)
  expect standardize_weighted([(1, 2, 1), (3, 3, 0)]) fails :self_loop(1)
}

test "a problem says what's wrong, and where" {
  expect "{WeightedProblem.self_loop(1)}" == "the edge at position 1 joins a node to itself"
  expect "{WeightedProblem.too_many_edges}" == "there are more than 2,147,483,647 edges"
  expect "{WeightedProblem.weight_out_of_range(4)}"
    == "the weight at position 4 isn't from 1 to 1,000,000,000"
}
