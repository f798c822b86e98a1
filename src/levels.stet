// Merges edges, most similar first, and records each level of the hierarchy on the way.
part proofs/levels

import graph { UnionFind }
import ./choices { Choices, is_densest, is_densest_within }
import ./definition { Ratio, Score, total_weight, weight_of }
import ./density { DensitySum, Shape, density_parts }
import ./edges { Weights, touches }
import ./fraction { Fraction, is_greater }
import ./limit { LimitTooSmall }
import ./links { is_last_of_tie, strongest_links }
import ./network { Network }
import ./proofs/labels {
  group_count, is_rooted, joined, joining_leaves_one_fewer, labels_after, one_more_pair, with_label,
}
import ./proofs/linkage {
  Stage, are_linkages, labels_by, next_similarity, one_more_link, stage_goes_on, stage_is_added,
  tie_goes_on,
}
import ./proofs/measure { edge_has_its_weight }
import ./proofs/parts {
  joined_group_has_both, joining_replaces_two_terms, lone_edges_add_nothing, other_groups_stay,
  total_parts, parts_of,
}
import ./proofs/sizes {
  count_by_nodes, has_most_nodes, joining_only_grows, lone_edges_have_two_nodes, node_count,
}
import ./scoring { Scored, Scorer }

// One way to divide the edges into communities.
pub type Level {
  // Touching edges are together if they're at least this similar. It's none at level 0, where each
  // edge is alone.
  pub readonly similarity: F64?,
  pub readonly community_count: Size,
  // The average of the communities' densities, each counted by its weight. It's from 0 to 1.
  pub readonly density: F64,
  // The density before it's divided by the edges' total weight and rounded. It can have thousands
  // of bits, which is too much to keep for each level.
  density_sum: ProofOnly<Fraction>,
}

Level is Equal {
  fn equals(self, other: Level) -> Bool {
    @similarity == other.similarity
      and @community_count == other.community_count
      and @density == other.density
  }
}

// Compares the exact densities of two levels of one graph.
pub spec fn Level.is_denser_than(self, other: Level) -> Bool {
  is_greater(@density_sum, other.density_sum)
}

internal spec fn Level.has_sum(self, sum: Fraction) -> Bool { identical(@density_sum, sum) }

// Whether its exact sum is this one, and its density is that divided by the total weight.
internal spec fn Level.has_density(self, sum: Ratio, total: Int) -> Bool {
  sum.bottom > 0
    and @density_sum.numerator.value() * sum.bottom == sum.top * @density_sum.denominator.value()
    and @is_rounded(total)
}

// Whether its exact sum is this many parts, and its density is that sum divided by the total
// weight, rounded once.
pub spec fn Level.has_parts(self, parts: Int, total: Int) -> Bool {
  @density_sum.is_parts(parts) and @is_rounded(total)
}

pub spec fn Level.is_rounded(self, total: Int) -> Bool {
  (@density_sum.numerator.value() == 0 and @density == 0.0)
    or (0 < total <= Int.max_value()
      and @density_sum.divide_to_float(total) returns _
      and identical(@density, @density_sum.divide_to_float(total)))
}

pub type Dendrogram {
  // From the most communities to the fewest.
  pub readonly levels: List<Level>,
  choices: Choices,
  // An edge from each side of each merge, in order. Every merge leaves one community fewer.
  merges: List<(u32, u32)>,
  pub readonly edge_count: Size,
  // Each level's groups and exact similarity, which claims need but the code doesn't keep.
  pub readonly stages: ProofOnly<List<Stage>>,
}
  claim @choices.are_for(@levels, @stages)
  claim are_recorded(@levels, @stages, @merges, @edge_count)

pub fn Dendrogram.of<R: Scorer>(network: Network) -> Dendrogram {
  claim result.edge_count == network.ends.size
  claim have_similarities<R.Similarity>(result.levels, result.stages)
  claim have_densities(result.levels, result.stages, network.ends, network.weights)
  claim are_linkages(result.stages, network.ends, network.weights, none)
  claim have_most_nodes(result.stages, network.ends)

  edge_count = network.ends.size
  links = strongest_links<R>(network)
  var merger = Merger {}, history = History.new(network)
  for at, link in links {
    // The merger's sets, groups and running sum all describe the links so far.
    invariant merger.is_in_step(edge_count) and merger.has_sums(network)
    invariant merger.labels(edge_count) == labels_by(links[..at], edge_count)

    // The levels so far are right, for every threshold above this link's similarity.
    invariant history.is_of(network, merger)
    invariant have_similarities<R.Similarity>(history.levels, history.stages)
    invariant are_linkages(
      history.stages,
      network.ends,
      network.weights,
      next_similarity(links, at),
    )

    merger.merge(network, link.first, link.second)
    proof one_more_link(links, at, edge_count)

    // A level ends only after the last of the links that tie, and only if they changed something.
    if not is_last_of_tie(links, at) {
      proof tie_goes_on(history.stages, links, network, at)
    } else if merger.community_count(network) == history.last().community_count {
      proof stage_goes_on(history.stages, links, network, at)
    } else {
      spec stage = merger.stage(edge_count, link.similarity.score())
      proof stage_is_added(history.stages, stage, links, network, at)
      history.record(edit merger, network, link.similarity)
    }
  }

  History { levels, choices, stages, .. } = take history
  Dendrogram { levels, choices, merges: merger.merges, edge_count, stages }
}

// Returns the position of the densest level, and of the last one if several tie.
pub fn Dendrogram.densest(self) -> Size {
  claim is_densest(@levels, result)

  @choices.densest()
}

// The same, of the levels at which no community has more than `max_nodes` nodes.
pub fn Dendrogram.densest_within(self, max_nodes: Int) -> Size fails LimitTooSmall {
  claim fails == (max_nodes < 2)
  claim if succeeds { is_densest_within(@levels, @stages, max_nodes, result) }

  @choices.densest_within(max_nodes)
}

// Labels each edge with the first edge of its community at this level.
pub fn Dendrogram.labels(self, level: Size) -> List<Size> {
  require level < @levels.size
  claim result == @stages[level].labels
  claim result.size == @edge_count
    and is_rooted(result)
    and group_count(result) == @levels[level].community_count

  var sets = UnionFind.new()
  for at, (first, second) in @merges[..@edge_count - @levels[level].community_count] {
    invariant has_labels(sets, labels_after(@merges[..at], @edge_count))

    _ = sets.union(first, second)
  }

  sets.labels(@edge_count)
}

// The levels that the merging has made so far.
type History {
  levels: List<Level>,
  choices: Choices = Choices.new(),
  stages: ProofOnly<List<Stage>>,
  total_weight: Int,
}

// It starts with level 0, where each edge is alone.
fn History.new(network: Network) -> History {
  spec labels = labels_after([], network.ends.size)
  claim result.is_of(network, Merger {})
  claim result.stages == [Stage { labels, threshold: none, most_nodes: 2 }]
  claim result.levels[0].similarity is none

  alone = Level {
    similarity: none,
    community_count: network.ends.size,
    density: 0.0,
    density_sum: proof_only(Fraction.zero()),
  }

  proof lone_edges_add_nothing(network.ends, network.weights, labels)
  proof lone_edges_have_two_nodes(network.ends, labels)
  History {
    levels: [alone],
    stages: proof_only([Stage { labels, threshold: none, most_nodes: 2 }]),
    total_weight: network.total_weight(),
  }
}

fn History.last(self) -> read Level { @levels[@levels.size - 1] }

// Adds a level for the merger's communities, which have to be fewer than the last level's.
fn History.record<S: Scored>(edit self, edit merger: Merger, network: Network, similarity: S) {
  spec count = network.ends.size
  spec stage = (old merger).stage(count, similarity.score())

  proved require @is_of(network, merger) and have_similarities<S>(@levels, @stages)
  proved require merger.is_in_step(count) and merger.has_sums(network)
  proved require merger.community_count(network) != @last().community_count
  claim @is_of(network, merger) and have_similarities<S>(@levels, @stages)
  claim merger.is_in_step(count) and merger.has_sums(network) and merger.merges == old merger.merges
  claim @stages == old @stages + [stage]

  density_sum = merger.density_sum.total()
  level = Level {
    similarity: similarity.to_float(),
    community_count: merger.community_count(network),
    density: density_sum.divide_to_float(@total_weight),
    density_sum: proof_only(density_sum),
  }

  proof new_level_is_recorded(@levels, @stages, level, stage, merger.merges, count)
  @choices.consider(@levels.size, merger.most_nodes, density_sum)
  @levels.push(level)
  @stages = proof_only(@stages + [stage])
}

// The communities partway through the merging.
type Merger {
  sets: UnionFind = UnionFind.new(),
  // By the root of each one's set. An edge that's still alone has no entry.
  groups: Map<Size, Group> = Map(),
  merges: List<(u32, u32)> = [],
  density_sum: DensitySum = DensitySum.new(),
  // The most nodes that a community has. At first each is a lone edge.
  most_nodes: Size = 2,
}

type Group { edge_count: Int, weight: Int, nodes: Set<u32> }

fn Group.shape(self) -> Shape { Shape { edge_count: @edge_count, node_count: @nodes.size } }

fn Merger.community_count(self, network: Network) -> Size { network.ends.size - @merges.size }

// Merges the communities of two edges, unless they're already in the same one.
fn Merger.merge(edit self, network: Network, first: u32, second: u32) {
  spec count = network.ends.size
  spec before = (old self).labels(count)

  proved require first < count and second < count and @is_in_step(count)
  proved require @has_sums(network)
  claim @has_sums(network) and @most_nodes >= old @most_nodes
  claim @is_in_step(count) and (old @merges).is_prefix_of(@merges)
  claim @labels(count) == joined(before, before[first], before[second])

  proof one_more_pair(@merges, first, second, count)
  first_root = @sets.find(first)
  second_root = @sets.find(second)
  if not @sets.union(first, second) { return }
  @merges.push((first, second))
  proof joining_leaves_one_fewer(before, first_root, second_root)
  prove @labels(count) == joined(before, first_root, second_root) and @is_in_step(count)
  spec united = @sets
  root = @sets.find(first)
  proof finding_keeps_labels(united, @sets, @labels(count))
  @join_groups(network, first_root, second_root, root, proof_only(before))
}

// Replaces the groups at roots a and b with one at `root`. The labels are from before the merge.
fn Merger.join_groups(
  edit self,
  network: Network,
  a: Size,
  b: Size,
  root: Size,
  labels: ProofOnly<List<Int>>,
) {
  proved require are_summed(@groups, @density_sum, network, labels)
  proved require has_most_nodes(network.ends, labels, @most_nodes)
  proved require is_root(labels, a) and is_root(labels, b) and a != b and root == min(a, b)
  claim are_summed(@groups, @density_sum, network, joined(labels, a, b))
  claim has_most_nodes(network.ends, joined(labels, a, b), @most_nodes)
  claim identical(@sets, old @sets) and @merges == old @merges and @most_nodes >= old @most_nodes

  var larger = @remove_group(network, a), smaller = @remove_group(network, b)
  spec (first, second) = (larger, smaller)
  proof is_the_group(first, old @groups, network, labels, a)
  proof is_the_group(second, old @groups, network, labels, b)

  // Moving the smaller group's nodes keeps the total work to O(m log m).
  if larger.nodes.size < smaller.nodes.size { swap(edit larger, edit smaller) }
  larger.nodes.add_all(smaller.nodes)
  larger.edge_count += smaller.edge_count
  larger.weight += smaller.weight
  proof union_is_the_group(larger, first, second, network, labels, a, b)

  @density_sum.add(larger.shape(), larger.weight)
  @most_nodes = max(@most_nodes, larger.nodes.size)
  @groups[root] = larger
  proof joining_replaces_two_terms(network.ends, network.weights, labels, a, b)
  proof joining_only_grows(network.ends, labels, a, b, old @most_nodes)
  proof groups_follow_the_merge(old @groups, @groups, network, labels, a, b)
}

fn Merger.remove_group(edit self, network: Network, root: Size) -> Group {
  claim identical(@sets, old @sets) and @merges == old @merges and @most_nodes == old @most_nodes
  claim is_found_in(result, old @groups, network, root)
  claim every other: Size {
    other == root or identical(@groups.get(other), (old @groups).get(other))
  }

  claim @density_sum.parts()
    == (old @density_sum).parts()
      - density_parts(result.weight, result.edge_count, result.nodes.size)

  (a, b) = network.ends[root]
  proof edge_has_its_weight(network.ends, network.weights, root)
  group = @groups.swap_remove(root)
    else Group { edge_count: 1, weight: network.weight(root), nodes: Set.of([a, b]) }
  @density_sum.remove(group.shape(), group.weight)
  group
}

// Whether each stage knows the most nodes that one of its groups of these edges has.
pub spec fn have_most_nodes<Node: Ordered + Exact>(stages: [Stage], edges: [(Node, Node)]) -> Bool {
  every stage in stages { has_most_nodes(edges, stage.labels, stage.most_nodes) }
}

// Whether each level reports its stage's threshold, as a float.
pub spec fn have_similarities<S: Scored>(levels: [Level], stages: [Stage]) -> Bool {
  stages.size == levels.size and every at, stage in stages {
    if stage.threshold is some(exact) {
      levels[at].similarity is some(rounded) and S.is_rounded(exact, rounded)
    } else {
      levels[at].similarity is none
    }
  }
}

// Whether each level has the density of its stage's groups of these edges.
pub spec fn have_densities<Node: Ordered + Exact>(
  levels: [Level],
  stages: [Stage],
  edges: [(Node, Node)],
  weights: Weights,
) -> Bool {
  stages.size == levels.size and edges.size <= Size.max_items() and every at, stage in stages {
    stage.labels.size == edges.size
      and levels[at].has_parts(
        total_parts(edges, weights, stage.labels),
        total_weight(edges, weights),
      )
  }
}
