fn density_of(edge_count: Int, node_count: Int) -> F64 {
  Shape { edge_count, node_count }.density()
}

test "a tree scores 0, a clique 1, and others the share of the room that they fill" {
  expect density_of(1, 2) == 0.0 and density_of(4, 5) == 0.0
  expect density_of(3, 3) == 1.0 and density_of(10, 5) == 1.0
  expect density_of(7, 5) == 0.5
}

test "the sum follows two triangles as they merge into a bow tie" {
  triangle = Shape { edge_count: 3, node_count: 3 }
  var sum = DensitySum.new()
  sum.add(triangle, 3)
  sum.add(triangle, 3)
  sum.add(Shape { edge_count: 1, node_count: 2 }, 1)
  expect sum.total() == Fraction.zero().plus(6, 1)

  sum.remove(triangle, 3)
  sum.remove(triangle, 3)
  sum.add(Shape { edge_count: 6, node_count: 5 }, 6)
  expect sum.total() == Fraction.zero().plus(2, 1)
}

test "a community counts by its weight, even if that times its edges is too large for an Int" {
  var sum = DensitySum.new()
  sum.add(Shape { edge_count: 1_999_000, node_count: 2000 }, 1 << 60)
  expect sum.total() == Fraction.zero().plus(1 << 60, 1)
}
