// Finds the pairs of touching edges that decide the hierarchy.
//
// A node of degree d has d(d-1)/2 pairs of edges, which are too many to store for a hub. But the
// d-1 pairs of a maximum spanning tree connect the same edges at every threshold. So each node
// keeps only such a tree, and updates it as its edges arrive, as in Sibson's SLINK algorithm.
part proofs/links

import ./definition { Score, are_alike, far_ends, is_above, keeps_similar_together }
import ./edges { touches }
import ./network { Network, Spoke, leads_to }
import ./proofs/measure { neighbors_are_related, similarity_is_mutual }
import ./scoring { Scored, Scorer }

// Two edges that are in one community at this similarity, and at any lower one.
pub data Link<S: Scored> { first: u32, second: u32, similarity: S }

// A tree over one node's spokes has a Branch for each. It leads to a later spoke, except that the
// last spoke's is a placeholder, which leads to itself and is `unrelated`.
data Branch<S: Scored> { parent: u32, similarity: S }

// Returns fewer than two links for each edge, most similar first.
pub fn strongest_links<R: Scorer>(network: Network) -> List<Link<R.Similarity>> {
  claim are_strongest_links(result, network)

  trees = spanning_trees<R>(network)
  var links = List<Link<R.Similarity>>()
  for node, tree in trees {
    invariant are_between(links, network.ends.size)
    invariant every trial: Trial {
      trial.follows_links(links) == trial.follows_trees(trees[..node], network)
    }

    spec before = links
    spokes = network.spokes[node]
    for at, branch in tree[..tree.size - 1] {
      invariant identical(links, before + links_in(tree, spokes, at))

      second = spokes[branch.parent].edge
      links.push(Link { first: spokes[at].edge, second, similarity: branch.similarity })
    }

    proof tree_adds_its_links(before, links, trees, network, node)
  }

  spec unsorted = links
  proof links_can_be_sorted(links)
  links.sort_with((a, b) => a.similarity.exceeds(b.similarity))
  proof trees_decide_every_threshold(links, unsorted, trees, network)
  links
}

// Whether every later link is less similar, in a list that has the most similar first.
pub fn is_last_of_tie<S: Scored>(links: [Link<S>], at: Size) -> Bool {
  links.get(at + 1) is not some(next) or links[at].similarity.exceeds(next.similarity)
}

fn spanning_trees<R: Scorer>(network: Network) -> List<List<Branch<R.Similarity>>> {
  claim are_grown(result, network, network.spokes.size, [])

  var trees = List.filled(network.spokes.size, List<Branch<R.Similarity>>())
  var scorer = R.new(network), offers = List<R.Similarity>()
  for far_end, spokes in network.spokes {
    invariant scorer.is_for(network) and are_grown(trees, network, far_end, [])

    scorer.move_to(network, u32(far_end))
    for at, spoke in spokes {
      invariant are_grown(trees, network, far_end, spokes[..at])

      proof far_end_is_next(trees, network, u32(far_end), at)
      spec before = trees

      // The neighbor's spokes are in order, so its tree has just those before the one to far_end.
      edit tree = trees[spoke.neighbor]
      offers.clear()
      for count, earlier in network.spokes[spoke.neighbor][..tree.size] {
        invariant offers.size == count

        // Each offer is the similarity that the definition gives its pair of spokes.
        invariant are_offers(offers, network, u32(far_end), network.spokes[spoke.neighbor])

        offers.push(scorer.similarity_to(earlier.neighbor))
      }

      spec offered = offers
      proof offers_share_the_node(offers, network, u32(far_end), spoke.neighbor)
      add_spoke(edit tree, edit offers)
      proof tree_spans_one_more(
        before[spoke.neighbor],
        offered,
        tree,
        network,
        network.spokes[spoke.neighbor],
      )
      proof one_tree_grew(before, trees, network, u32(far_end), at)
    }

    proof other_trees_have_no_spoke(trees, network, u32(far_end))
  }

  trees
}

// Adds a spoke to a tree, given its similarity to each earlier one. That list is used up.
fn add_spoke<S: Scored>(edit tree: List<Branch<S>>, edit offers: [S]) {
  require offers.size == tree.size
  proved require is_tree(tree), every offer in offers { offer.score().top > 0 }
  claim is_tree(tree) and tree.size == old tree.size + 1
  claim every trial: Trial {
    trial.follows_tree(tree) == trial.follows(old tree, old offers, 0)
  }

  newest = u32(tree.size)
  for at, edit branch in tree {
    // The tree and the offers that are left always connect the same spokes, at every threshold.
    invariant tree.size == newest and offers.size == newest and is_half_added(tree, offers, at)
    invariant every trial: Trial {
      trial.follows(tree, offers, at) == trial.follows(old tree, old offers, 0)
    }

    spec tree_before = tree
    spec offers_before = offers

    // This spoke keeps the stronger of its branch and its offer. Through it, its old parent reaches
    // the newest spoke at the weaker one, so the parent is offered that.
    parent = branch.parent
    var weaker = copy offers[at]
    if weaker.exceeds(branch.similarity) {
      swap(edit weaker, edit branch.similarity)
      branch.parent = newest
    }

    if weaker.exceeds(offers[parent]) { offers[parent] = weaker }
    prove every trial: Trial {
      trial.follows(tree, offers, at + 1) == trial.follows(tree_before, offers_before, at)
    } by {
      step_connects_the_same(trial, tree_before, offers_before, tree, offers, at)
    }
  }

  tree.push(Branch { parent: newest, similarity: S.unrelated() })
}

// Whether the links are most similar first, and at every threshold they connect just what all of
// the pairs of touching edges would.
pub spec fn are_strongest_links<S: Scored>(links: [Link<S>], network: Network) -> Bool {
  ends = network.ends
  are_between(links, ends.size)
    and (every j in 0..links.size {
      every i in 0..j {
        not is_above(links[j].similarity.score(), links[i].similarity.score())
      }
    })
    and every trial: Trial {
      if trial.labels.size == ends.size {
        trial.follows_links(links)
          == keeps_similar_together(trial.labels, ends, network.weights, trial.threshold)
      }
    }
}

pub spec fn are_between<S: Scored>(links: [Link<S>], edge_count: Int) -> Bool {
  every link in links { link.first < edge_count and link.second < edge_count }
}

// Two sets of links connect the same things at a threshold if just the same labelings follow both.
// So the proofs try every labeling with every threshold, and never have to speak of a path.
pub spec data Trial { labels: List<Int>, threshold: Score }

pub spec fn Trial.label(self, item: Int) -> Int { @labels.get(item) else 0 }

// Whether a link's two items have the same label, unless it's weaker than the threshold.
pub spec fn Trial.follows_link(self, first: Int, second: Int, similarity: Score) -> Bool {
  is_above(@threshold, similarity) or @label(first) == @label(second)
}

pub spec fn Trial.follows_links<S: Scored>(self, links: [Link<S>]) -> Bool {
  every link in links {
    @follows_link(link.first, link.second, link.similarity.score())
  }
}
