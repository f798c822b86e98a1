// How dense communities are.
//
// A connected community of n nodes has at least a tree's n-1 edges, and room for (n-1)(n-2)/2 more.
// Its density is the share of that room that it fills: 0 for a tree, and 1 for a clique. A lone
// edge has no room, and scores 0. A level's density is the average of its communities' densities,
// each counted by its weight.
part proofs/density

import ./definition { Ratio, sum_of, density_times_weight }
import ./fraction { Fraction, parts_add, whole, whole_is_divisible }

pub data Shape { edge_count: Int, node_count: Int }

fn Shape.extra_edges(self) -> Int { @edge_count - (@node_count - 1) }

fn room(node_count: Int) -> Int { (node_count - 1) * (node_count - 2) / 2 }

pub fn Shape.density(self) -> F64 {
  if @extra_edges() == 0 { 0.0 } else { F64(@extra_edges()) / F64(room(@node_count)) }
}

// The sum of each community's density times its weight, as communities come and go.
pub type DensitySum {
  settled: Fraction = Fraction.zero(),
  // The numerators that are still to be added, by node count. Most communities that are made within
  // a level are merged away again before it ends, and so never cost any big arithmetic.
  pending: Map<Int, i128> = Map(),
  // The same value as `settled`, in the whole numbers that proofs add up.
  settled_parts: ProofOnly<Parts> = proof_only(Parts { count: 0 }),
}
  claim @settled.is_parts(@settled_parts.count)

spec data Parts { count: Int }

pub fn DensitySum.new() -> DensitySum {
  claim result.parts() == 0

  DensitySum {}
}

pub fn DensitySum.add(edit self, shape: Shape, weight: Int) {
  claim @parts() == (old self).parts() + density_parts(weight, shape.edge_count, shape.node_count)

  @change(shape, weight, 1)
}

pub fn DensitySum.remove(edit self, shape: Shape, weight: Int) {
  claim @parts() == (old self).parts() - density_parts(weight, shape.edge_count, shape.node_count)

  @change(shape, weight, -1)
}

fn DensitySum.change(edit self, shape: Shape, weight: Int, sign: Int) {
  claim @parts()
    == (old self).parts() + sign * density_parts(weight, shape.edge_count, shape.node_count)

  if shape.extra_edges() == 0 { return }
  numerator = i128(sign) * weight * shape.extra_edges()

  // Without this step, the proof takes a long search.
  prove numerator * parts_per_edge(shape.node_count)
    == sign * density_parts(weight, shape.edge_count, shape.node_count)
  add_pending(edit @pending, shape.node_count, numerator)
}

// It's a function of its own so that its proof has only one product to deal with.
fn add_pending(edit pending: Map<Int, i128>, node_count: Int, numerator: i128) {
  claim pending_parts(pending)
    == pending_parts(old pending) + numerator * parts_per_edge(node_count)

  pending.get_or_insert(node_count, 0) += numerator
}

pub fn DensitySum.total(edit self) -> Fraction {
  claim result.is_parts(@parts()) and @parts() == (old self).parts()

  pending = replace(edit @pending, Map())
  for node_count, numerator in pending {
    if numerator != 0 {
      spec before = @settled
      @settled = @settled.plus(numerator, room(node_count))
      proof parts_add(@settled, before, @settled_parts.count, numerator, room(node_count))
      @settled_parts =
        proof_only(Parts { count: @settled_parts.count + numerator * parts_per_edge(node_count) })
    }
  }

  @settled
}

// The exact sum, in the parts of `fraction.whole`.
pub spec fn DensitySum.parts(self) -> Int { @settled_parts.count + pending_parts(@pending) }

spec fn pending_parts(pending: Map<Int, i128>) -> Int {
  pending.entry_list().sum(entry => entry.value * parts_per_edge(entry.key))
}

// What a community adds to that sum, which is its density times its weight.
pub spec fn density_parts(weight: Int, edge_count: Int, node_count: Int) -> Int {
  weight * (edge_count - node_count + 1) * parts_per_edge(node_count)
}

// How many parts of density each edge beyond a tree's gives to a community of this many nodes.
pub spec fn parts_per_edge(node_count: Int) -> Int {
  opaque

  spare = (node_count - 1) * (node_count - 2) / 2
  if spare > 0 { whole() / spare } else { 0 }
}

pub spec fn is_ratio_of_parts(ratio: Ratio, parts: Int) -> Bool {
  ratio.bottom > 0 and ratio.top * whole() == parts * ratio.bottom
}
