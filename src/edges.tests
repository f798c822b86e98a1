test "an edge is kept once, whichever way round it's listed" {
  expect standardize([(3, 1), (2, 1), (1, 3), (3, 1)]) == [(1, 2), (1, 3)]
}

test "the first self-loop is refused by its position" {
  expect standardize([(1, 2), (5, 5), (0, 0)]) fails :self_loop(1)
  expect "{Problem.self_loop(1)}" == "the edge at position 1 joins a node to itself"
}

expect nodes_of([(4, 9), (1, 4)]) == [1, 4, 9]
