// Lemmas for the claims in density.stet.
part of density

pub proof fn parts_are_the_formula(weight: Int, edge_count: Int, node_count: Int) {
  require 1 <= node_count <= 1 << 56
  claim is_ratio_of_parts(
    density_times_weight(weight, edge_count, node_count),
    density_parts(weight, edge_count, node_count),
  )

  if node_count > 2 { whole_is_divisible((node_count - 1) * (node_count - 2) / 2) }
}

pub proof fn parts_add_as_ratios_do(ratios: [Ratio], parts: [Int]) {
  require parts.size == ratios.size,
    every at, ratio in ratios { is_ratio_of_parts(ratio, parts[at]) }
  decreases ratios.size
  claim is_ratio_of_parts(sum_of(ratios), parts.sum())

  if ratios.size > 0 {
    last = ratios.size - 1
    parts_add_as_ratios_do(ratios[..last], parts[..last])
    prove parts.sum() == parts[..last].sum() + parts[last]
  }
}
