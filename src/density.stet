// How dense communities are.
//
// A connected community of n nodes has at least a tree's n-1 edges, and room for (n-1)(n-2)/2 more.
// Its density is the share of that room that it fills: 0 for a tree, and 1 for a clique. A lone
// edge has no room, and scores 0. A level's density is the average, over all the edges, of the
// density of the community that each is in.
import ./fraction { Fraction }

pub data Shape { edge_count: Int, node_count: Int }

fn Shape.extra_edges(self) -> Int { @edge_count - (@node_count - 1) }

fn room(node_count: Int) -> Int { (node_count - 1) * (node_count - 2) / 2 }

pub fn Shape.density(self) -> F64 {
  if @extra_edges() == 0 { 0.0 } else { F64(@extra_edges()) / F64(room(@node_count)) }
}

// The sum over all the edges of their communities' densities, as communities come and go.
pub type DensitySum {
  settled: Fraction = Fraction.zero(),
  // The numerators that are still to be added, by node count. Most communities that are made within
  // a level are merged away again before it ends, and so never cost any big arithmetic.
  pending: Map<Int, Int> = Map(),
}

pub fn DensitySum.new() -> DensitySum { DensitySum {} }

pub fn DensitySum.add(edit self, shape: Shape) { @change(shape, 1) }

pub fn DensitySum.remove(edit self, shape: Shape) { @change(shape, -1) }

fn DensitySum.change(edit self, shape: Shape, sign: Int) {
  if shape.extra_edges() == 0 { return }
  @pending.get_or_insert(shape.node_count, 0) += sign * shape.edge_count * shape.extra_edges()
}

pub fn DensitySum.total(edit self) -> Fraction {
  for node_count, numerator in replace(edit @pending, Map()) {
    if numerator != 0 { @settled = @settled.plus(numerator, room(node_count)) }
  }

  @settled
}
