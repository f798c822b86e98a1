// Why a spanning tree connects the same edges as all of the pairs do.
part of links

spec fn Trial.follows_tree<S: Scored>(self, tree: [Branch<S>]) -> Bool {
  every at, branch in tree { @follows_link(at, branch.parent, branch.similarity.score()) }
}

// Whether it follows a tree, and the offers from `start` on to the spoke that's being added.
spec fn Trial.follows<S: Scored>(self, tree: [Branch<S>], offers: [S], start: Int) -> Bool {
  @follows_tree(tree)
    and every at, offer in offers { at < start or @follows_link(at, tree.size, offer.score()) }
}

spec fn is_tree<S: Scored>(tree: [Branch<S>]) -> Bool {
  every at, branch in tree { is_branch(branch, at, tree.size) }
}

spec fn is_branch<S: Scored>(branch: Branch<S>, at: Int, size: Int) -> Bool {
  if at == size - 1 {
    branch.parent == at and branch.similarity.score().top == 0
  } else {
    at < branch.parent < size and branch.similarity.score().top > 0
  }
}

// Whether the branches before `done` belong to a tree that has one more spoke.
spec fn is_half_added<S: Scored>(tree: [Branch<S>], offers: [S], done: Int) -> Bool {
  (every offer in offers { offer.score().top > 0 })
    and every at, branch in tree { is_branch(branch, at, tree.size + Int(at < done)) }
}

// One pass of the loop in `add_spoke`.
spec fn is_step<S: Scored>(
  tree: [Branch<S>],
  offers: [S],
  new_tree: [Branch<S>],
  new_offers: [S],
  at: Int,
) -> Bool {
  if not (0 <= at < tree.size == offers.size and tree[at].parent < tree.size < 1 << 32) {
    return false
  }

  (branch, offer) = (tree[at], offers[at])
  takes_offer = is_above(offer.score(), branch.similarity.score())
  kept = if takes_offer { Branch { parent: u32(tree.size), similarity: offer } } else { branch }
  weaker = if takes_offer { branch.similarity } else { offer }
  passed_on = if is_above(weaker.score(), offers[branch.parent].score()) {
    weaker
  } else {
    offers[branch.parent]
  }

  identical(new_tree, tree.with_item_at(at, kept))
    and identical(new_offers, offers.with_item_at(branch.parent, passed_on))
}

// A spoke, its parent and the newest spoke make a triangle, whose weakest side is never needed.
proof fn step_connects_the_same<S: Scored>(
  trial: Trial,
  tree: [Branch<S>],
  offers: [S],
  new_tree: [Branch<S>],
  new_offers: [S],
  at: Int,
) {
  require is_step(tree, offers, new_tree, new_offers, at), is_half_added(tree, offers, at)
  claim trial.follows(new_tree, new_offers, at + 1) == trial.follows(tree, offers, at)

  (branch, offer, parent) = (tree[at], offers[at], tree[at].parent)
  one_is_stronger(trial.threshold, offer.score(), offers[parent].score())
  one_is_stronger(trial.threshold, branch.similarity.score(), offers[parent].score())
}

// The stronger of two similarities meets every threshold that the weaker does.
proof fn one_is_stronger(threshold: Score, a: Score, b: Score) {
  claim if is_above(a, b) {
    is_above(threshold, b) or not is_above(threshold, a)
  } else {
    is_above(threshold, a) or not is_above(threshold, b)
  }
}

// The same trial, for the positions in a node's spokes.
spec fn Trial.around(self, spokes: [Spoke]) -> Trial {
  claim result.threshold == @threshold
  claim every at, spoke in spokes { result.label(at) == @label(spoke.edge) }

  Trial { labels: spokes.map(spoke => @label(spoke.edge)), threshold: @threshold }
}

// Whether it follows every pair of a node's first `count` spokes.
spec fn Trial.follows_pairs(self, network: Network, spokes: [Spoke], count: Int) -> Bool {
  every j in 0..min(count, spokes.size) {
    every i in 0..j {
      if are_alike(
        network.ends,
        network.weights,
        spokes[j].neighbor,
        spokes[i].neighbor,
        @threshold,
      ) {
        @label(spokes[i].edge) == @label(spokes[j].edge)
      }
    }
  }
}

// Whether a tree connects just what the pairs do, among as many of the spokes as it has so far.
spec fn spans<S: Scored>(tree: [Branch<S>], network: Network, spokes: [Spoke]) -> Bool {
  opaque
  every trial: Trial {
    trial.around(spokes).follows_tree(tree) == trial.follows_pairs(network, spokes, tree.size)
  }
}

// Whether a tree spans just those of its node's spokes whose far ends are below `limit`.
spec fn is_grown<S: Scored>(
  tree: [Branch<S>],
  network: Network,
  spokes: [Spoke],
  limit: Int,
) -> Bool {
  tree.size <= spokes.size
    and (every at, spoke in spokes { (at < tree.size) == (spoke.neighbor < limit) })
    and is_tree(tree)
    and spans(tree, network, spokes)
}

// Whether each tree has the spokes to the nodes before `far_end`, and those that `done` leads to
// have the spoke to far_end too.
spec fn are_grown<S: Scored>(
  trees: [List<Branch<S>>],
  network: Network,
  far_end: Int,
  done: [Spoke],
) -> Bool {
  trees.size == network.spokes.size and every node, tree in trees {
    is_grown(
      tree,
      network,
      network.spokes[node],
      far_end + Int(any spoke in done { spoke.neighbor == node }),
    )
  }
}

spec fn are_offers<S: Scored>(
  offers: [S],
  network: Network,
  far_end: u32,
  spokes: [Spoke],
) -> Bool {
  offers.size <= spokes.size and every at, offer in offers {
    offer.score().is_between(network.ends, network.weights, far_end, spokes[at].neighbor)
  }
}

proof fn far_end_is_next<S: Scored>(
  trees: [List<Branch<S>>],
  network: Network,
  far_end: u32,
  at: Int,
) {
  require far_end < network.spokes.size, 0 <= at < network.spokes[far_end].size
  require are_grown(trees, network, far_end, network.spokes[far_end][..at])

  node = network.spokes[far_end][at].neighbor
  claim node < trees.size and touches(network.ends, far_end)
  claim is_grown(trees[node], network, network.spokes[node], far_end)
  claim trees[node].size < network.spokes[node].size
    and network.spokes[node][trees[node].size].neighbor == far_end
  claim every spoke in network.spokes[node] { touches(network.ends, spoke.neighbor) }
}

proof fn offers_share_the_node<S: Scored>(offers: [S], network: Network, far_end: u32, node: u32) {
  require node < network.spokes.size, leads_to(network.spokes[node], far_end)
  require are_offers(offers, network, far_end, network.spokes[node])
  claim every offer in offers { offer.score().top > 0 }

  prove every at, offer in offers { offer.score().top > 0 } by {
    neighbors_are_related(
      network.ends,
      network.weights,
      node,
      far_end,
      network.spokes[node][at].neighbor,
    )
  }
}

proof fn tree_spans_one_more<S: Scored>(
  tree: [Branch<S>],
  offers: [S],
  grown: [Branch<S>],
  network: Network,
  spokes: [Spoke],
) {
  require offers.size == tree.size < spokes.size, grown.size == tree.size + 1
  require spans(tree, network, spokes),
    are_offers(offers, network, spokes[tree.size].neighbor, spokes)
  require every trial: Trial { trial.follows_tree(grown) == trial.follows(tree, offers, 0) }
  claim spans(grown, network, spokes)
}

proof fn one_tree_grew<S: Scored>(
  before: [List<Branch<S>>],
  trees: [List<Branch<S>>],
  network: Network,
  far_end: u32,
  at: Int,
) {
  require far_end < network.spokes.size, 0 <= at < network.spokes[far_end].size
  require are_grown(before, network, far_end, network.spokes[far_end][..at])

  node = network.spokes[far_end][at].neighbor

  require node < trees.size == before.size,
    every other, tree in trees { other == node or identical(tree, before[other]) }
  require trees[node].size == before[node].size + 1,
    is_tree(trees[node]),
    spans(trees[node], network, network.spokes[node])

  claim are_grown(trees, network, far_end, network.spokes[far_end][..at + 1])

  far_end_is_next(before, network, far_end, at)
}

proof fn other_trees_have_no_spoke<S: Scored>(
  trees: [List<Branch<S>>],
  network: Network,
  far_end: u32,
) {
  require far_end < network.spokes.size, are_grown(trees, network, far_end, network.spokes[far_end])
  claim are_grown(trees, network, far_end + 1, [])
}

// The links for a tree's first `count` branches.
spec fn links_in<S: Scored>(tree: [Branch<S>], spokes: [Spoke], count: Int) -> [Link<S>] {
  require count <= tree.size <= spokes.size, is_tree(tree)
  claim result.size == max(count, 0)
  claim every at, link in result {
    link.first == spokes[at].edge
      and link.second == spokes[tree[at].parent].edge
      and identical(link.similarity, tree[at].similarity)
  }

  if count <= 0 { return [] }
  branch = tree[count - 1]
  links_in(tree, spokes, count - 1) + [
    Link {
      first: spokes[count - 1].edge,
      second: spokes[branch.parent].edge,
      similarity: branch.similarity,
    },
  ]
}

spec fn Trial.follows_trees<S: Scored>(self, trees: [List<Branch<S>>], network: Network) -> Bool {
  trees.size <= network.spokes.size
    and every node, tree in trees { @around(network.spokes[node]).follows_tree(tree) }
}

proof fn tree_adds_its_links<S: Scored>(
  before: [Link<S>],
  links: [Link<S>],
  trees: [List<Branch<S>>],
  network: Network,
  node: Int,
) {
  require are_grown(trees, network, network.spokes.size, []), 0 <= node < trees.size
  require identical(
    links,
    before + links_in(trees[node], network.spokes[node], trees[node].size - 1),
  )
  require are_between(before, network.ends.size)
  require every trial: Trial {
    trial.follows_links(before) == trial.follows_trees(trees[..node], network)
  }

  claim are_between(links, network.ends.size)
  claim every trial: Trial {
    trial.follows_links(links) == trial.follows_trees(trees[..node + 1], network)
  }
}

proof fn links_can_be_sorted<S: Scored>(links: [Link<S>]) {
  claim is_strict_weak_order(links, (a, b) => a.similarity.exceeds(b.similarity))
}

proof fn trees_decide_every_threshold<S: Scored>(
  links: [Link<S>],
  unsorted: [Link<S>],
  trees: [List<Branch<S>>],
  network: Network,
) {
  require are_grown(trees, network, network.spokes.size, []), is_permutation(links, unsorted)
  require every trial: Trial {
    trial.follows_links(unsorted) == trial.follows_trees(trees, network)
  }

  claim every trial: Trial {
    if trial.labels.size == network.ends.size {
      trial.follows_links(links)
        == keeps_similar_together(trial.labels, network.ends, network.weights, trial.threshold)
    }
  } by {
    pairs_meet_at_nodes(trial, network)
  }
}

// Two edges touch just when they're spokes of one node.
proof fn pairs_meet_at_nodes(trial: Trial, network: Network) {
  require trial.labels.size == network.ends.size

  ends = network.ends
  claim keeps_similar_together(trial.labels, network.ends, network.weights, trial.threshold)
    == every spokes in network.spokes { trial.follows_pairs(network, spokes, spokes.size) }

  if every spokes in network.spokes { trial.follows_pairs(network, spokes, spokes.size) } {
    prove every i in 0..ends.size {
      every j in 0..ends.size {
        if far_ends(ends[i], ends[j]) is some((a, b))
            and are_alike(network.ends, network.weights, a, b, trial.threshold) {
          trial.labels[i] == trial.labels[j]
        }
      }
    } by {
      touching_edges_are_a_pair(trial, network, i, j)
    }
  }
}

proof fn touching_edges_are_a_pair(trial: Trial, network: Network, first: Int, second: Int) {
  ends = network.ends

  require 0 <= first < ends.size, 0 <= second < ends.size
  require every spokes in network.spokes { trial.follows_pairs(network, spokes, spokes.size) }

  claim if far_ends(ends[first], ends[second]) is some((a, b))
      and are_alike(network.ends, network.weights, a, b, trial.threshold) {
    trial.label(first) == trial.label(second)
  }

  if far_ends(ends[first], ends[second]) is some((a, b)) {
    similarity_is_mutual(ends, network.weights, a, b)
  }
}
