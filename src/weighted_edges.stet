// Puts a caller's weighted edges in one standard form, as edges.stet does for those without
// weights.
import ./edges { is_standard_form, joins, max_edges, smaller_first }

const max_weight = 1_000_000_000

// A position is that of the first entry in the input that's wrong in either way.
pub type WeightedProblem = self_loop(Int) | weight_out_of_range(Int) | too_many_edges

WeightedProblem is Shown {
  fn text(self) -> Text {
    match self {
      :self_loop(position) => "{edges.Problem.self_loop(position)}"
      :weight_out_of_range(position) =>
        "the weight at position {position} isn't from 1 to {max_weight.with_commas()}"
      :too_many_edges => "{edges.Problem.too_many_edges}"
    }
  }
}

// Returns each edge once, with its smaller end first, in ascending order, and each one's weight.
pub fn standardize_weighted<Node: Ordered + Key + Copy>(
  entries: [(Node, Node, Int)],
) -> (List<(Node, Node)>, List<Int>) fails WeightedProblem {
  claim fails == is_refused(entries)
  claim if fails problem { is_reason(problem, entries) }
  claim if succeeds { is_summed_form(result.0, result.1, entries) }

  if entries.size > max_edges { fail :too_many_edges }

  spec pairs = pairs_of(entries)
  var totals = Map<(Node, Node), Int>()
  for position, (a, b, weight) in entries {
    invariant every edge: (Node, Node) {
      totals.has(edge) == (edge.0 < edge.1 and joins(pairs[..position], edge.0, edge.1))
    }

    invariant every edge: (Node, Node) {
      if edge.0 < edge.1 {
        (totals.get(edge) else 0) == listed_weight(entries[..position], edge.0, edge.1)
      }
    }

    if a == b { fail :self_loop(position) }
    if not (1 <= weight <= max_weight) { fail :weight_out_of_range(position) }
    totals.get_or_insert(smaller_first((a, b)), 0) += weight
  }

  standard = totals.keys().sorted()
  weights = standard.map(edge => totals[edge])
  (standard, weights)
}

// These have the limits that README.md gives, and not the code's, so that a slip there is caught.
pub spec fn is_refused<Node: Ordered + Exact>(entries: [(Node, Node, Int)]) -> Bool {
  entries.size >= 1 << 31 or any entry in entries { not is_allowed(entry) }
}

spec fn is_allowed<Node: Ordered + Exact>(entry: (Node, Node, Int)) -> Bool {
  entry.0 != entry.1 and 1 <= entry.2 <= 1_000_000_000
}

// Whether this is the problem that comes first: the list's length, and then its earliest bad entry.
pub spec fn is_reason<Node: Ordered + Exact>(
  problem: WeightedProblem,
  entries: [(Node, Node, Int)],
) -> Bool {
  if entries.size >= 1 << 31 { return problem is :too_many_edges }
  first = entries.find_where(entry => not is_allowed(entry)) else return false
  match problem {
    :self_loop(position) => position == first and entries[first].0 == entries[first].1
    :weight_out_of_range(position) => position == first and entries[first].0 != entries[first].1
    :too_many_edges => false
  }
}

pub spec fn pairs_of<Node: Ordered + Exact>(entries: [(Node, Node, Int)]) -> [(Node, Node)] {
  claim result.size == entries.size and every at, (a, b, _) in entries { result[at] == (a, b) }

  entries.map(entry => (entry.0, entry.1))
}

// The sum of the weights that are listed between two nodes, either way round.
pub spec fn listed_weight<Node: Ordered + Exact>(
  entries: [(Node, Node, Int)],
  a: Node,
  b: Node,
) -> Int {
  entries.sum(((x, y, weight)) => if (x, y) == (a, b) or (x, y) == (b, a) { weight } else { 0 })
}

// Whether these are the entries' edges in standard form, and each has the sum of its weights.
pub spec fn is_summed_form<Node: Ordered + Exact>(
  standard: [(Node, Node)],
  weights: [Int],
  entries: [(Node, Node, Int)],
) -> Bool {
  is_standard_form(standard, pairs_of(entries))
    and weights.size == standard.size
    and every at, (a, b) in standard { weights[at] == listed_weight(entries, a, b) }
}
