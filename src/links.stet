// Finds the pairs of touching edges that decide the hierarchy.
//
// A node of degree d has d(d-1)/2 pairs of edges, which are too many to store for a hub. But the
// d-1 pairs of a maximum spanning tree connect the same edges at every threshold. So each node
// keeps only such a tree, and updates it as its edges arrive, as in Sibson's SLINK algorithm.
import ./network { Network }
import ./similarity { Overlaps, Similarity, unrelated }

// Two edges that are in one community at this similarity, and at any lower one.
pub data Link { first: u32, second: u32, similarity: Similarity }

// A tree over one node's spokes has a Branch for each. It leads to a later spoke, except that the
// last spoke's is a placeholder, which leads to itself and is `unrelated`.
data Branch { parent: u32, similarity: Similarity }

// Returns fewer than two links for each edge, most similar first.
pub fn strongest_links(network: Network) -> List<Link> {
  var links = List<Link>()
  for node, tree in spanning_trees(network) {
    spokes = network.spokes[node]
    for at, branch in tree[..tree.size - 1] {
      second = spokes[branch.parent].edge
      links.push(Link { first: spokes[at].edge, second, similarity: branch.similarity })
    }
  }

  links.sort_with((a, b) => a.similarity.exceeds(b.similarity))
  links
}

fn spanning_trees(network: Network) -> List<List<Branch>> {
  var trees = List.filled(network.spokes.size, List<Branch>())
  var overlaps = Overlaps.new(network), offers = List<Similarity>()
  for far_end, spokes in network.spokes {
    overlaps.move_to(network, u32(far_end))
    for spoke in spokes {
      // The neighbor's spokes are in order, so its tree has just those before the one to far_end.
      edit tree = trees[spoke.neighbor]
      offers.clear()
      for earlier in network.spokes[spoke.neighbor][..tree.size] {
        offers.push(overlaps.similarity_to(earlier.neighbor))
      }

      add_spoke(edit tree, edit offers)
    }
  }

  trees
}

// Adds a spoke to a tree, given its similarity to each earlier one. That list is used up.
fn add_spoke(edit tree: List<Branch>, edit offers: [Similarity]) {
  require offers.size == tree.size

  newest = u32(tree.size)
  for at, edit branch in tree {
    // This spoke keeps the stronger of its branch and its offer. Through it, its old parent reaches
    // the newest spoke at the weaker one, so the parent is offered that.
    parent = branch.parent
    var weaker = offers[at]
    if weaker.exceeds(branch.similarity) {
      swap(edit weaker, edit branch.similarity)
      branch.parent = newest
    }

    if weaker.exceeds(offers[parent]) { offers[parent] = weaker }
  }

  tree.push(Branch { parent: newest, similarity: unrelated })
}
