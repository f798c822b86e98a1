# linkcommunities
A Stet package that finds overlapping communities in a graph. It clusters the edges and not the nodes, so a word with two meanings, or a paper that serves two fields, can be in both groups. The method is Ahn, Bagrow and Lehmann's (*Nature*, 2010).

Add it to your project with `stet add PATH_TO_THIS_FOLDER graphs/linkcommunities`, and then:

```stet
import graphs/linkcommunities

fn main() {
  hierarchy = linkcommunities.cluster([
    ("bank", "loan"), ("loan", "money"), ("money", "bank"),
    ("bank", "river"), ("river", "shore"), ("shore", "bank"),
  ])

  found = hierarchy.best_cut()
  for community in found.communities { Console.print(community.nodes.join(" ")) }
  for word in found.bridges() {
    Console.print("{word} has shares {found.memberships[word].map(each => each.share)}")
  }
}
```
```text
bank loan money
bank river shore
bank has shares [0.5, 0.5]
```
demo/main.stet is a longer example, which `stet run demo/main.stet` builds and runs.

## Calls
| Call | What it gives |
|-|-|
| `cluster(pairs)` | The `Hierarchy` of a list of edges. A node can be a text, an integer or any other ordered key. |
| `hierarchy.best_cut()` | The `Cut` at the densest level. If levels tie, it's the one with the fewest communities. |
| `hierarchy.levels()` | Each level's `similarity`, `density` and `community_count`. At level 0 every edge is alone, and the similarity is none. At the last, each connected part of the graph is one community. |
| `hierarchy.best_level()`, `hierarchy.cut(level)` | The densest level's position in that list, and the `Cut` at any position in it. |
| `cut.level`, `cut.communities` | The level, and each community's `edges`, `nodes` and `density`. Those with the most edges come first. |
| `cut.memberships` | A Map from each node to its memberships, largest first. Each has the `community`'s position, the node's `edge_count` in it, and that count's `share` of the node's degree. |
| `cut.bridges()` | The nodes that are in more than one community, in ascending order. A lone edge is a community too, so on a sparse graph try `bridges(min_edges: 2)`, which counts only communities of at least that size. |

Edges have no direction or weight, and one that's listed twice counts once. `cluster` fails with `:self_loop(position)` if an edge joins a node to itself, and with `:too_many_edges` if the list has 2^31 or more.

## The method
- **Similarity.** Two edges that meet at a node have two far ends. Take each far end with its neighbors. The similarity is the size of those two sets' intersection, divided by the size of their union.
- **Levels.** At a level, touching edges that are at least that similar are in one community. There's a level for each similarity at which something merges, so equal similarities merge together.
- **Density.** A community of m edges and n nodes scores (m − n + 1) / ((n − 1)(n − 2) / 2), which is 0 for a tree and 1 for a clique. A lone edge scores 0. A level's density is the average of those scores, weighted by m.

Similarities and densities are compared as exact fractions, and are only rounded to be reported.

## Speed
Time grows with the sum of the squares of the degrees, so hubs are what cost. Memory grows only with the number of edges. These times are from bench/main.stet on one core, which peaked at 260 MB.

| Graph | Edges | Time |
|-|-:|-:|
| Overlapping groups of 3 to 30 nodes | 1,000,000 | 6 s |
| Heavy-tailed degrees | 1,000,000 | 6 s |
| One clique | 1,000,000 | 20 s |
| One hub | 50,000 | 7 s |

Doubling a hub's edges takes four times as long, so one with 200,000 takes about 95 s. A sparse graph needs more memory, as its cut has more nodes and communities: a million edges that don't touch take about 530 MB.

## What's proved
These are proved for Int, Text and Str nodes, on graphs of any size, of the calls that return. src/definition.stet has the method in the words that the claims use, and src/proofs has the lemmas.
- **Edges.** At any level, each edge that you listed is in exactly one community, and no other edge is in any. No community is empty, and each lists just the nodes that its edges touch.
- **Merging.** Take any threshold, and the last level whose similarity is at least that, or level 0 if there's none. Two edges are in one community there just when a chain of touching edges joins them, each at least that similar to the next. So the most similar edges merge first, ties merge together, and no level is missed. Each level has a lower similarity and fewer communities than the one before.
- **Scores.** A level's `community_count` is the number of communities that `cut` gives for it, and its exact density is the formula's for those communities. Each community's own `density` is the formula's too.
- **The chosen level.** By that formula, no level's communities are denser than those of `best_cut`, and any level that has fewer is less dense.
- **Memberships.** A node has one for each community that it's in, and no other. Each counts the node's edges in that community, so none is zero, and they add up to its degree. A share is its count divided by that degree.
- **Bridges.** They're just the nodes that are in more than one community of at least `min_edges` edges, in ascending order.
- **Order.** Communities with more edges come first, and equally large ones are in the order of their smallest edges. A community's edges and nodes are in ascending order. A node's largest share comes first, and equal ones are in the order of their communities.
- **Input.** Reordering, flipping or repeating the edges gives the very same hierarchy. `cluster` refuses a list just when it has a self-loop or 2^31 or more edges. The reason that it gives is true, and a self-loop's position is that of the first.

The proofs assume the claims of Stet's own `big`, `graph` and standard libraries. They're about exact similarities and densities, so two levels may report the same float and still differ.

## What's only tested
- That a level's `density` is the float nearest to its exact density. It's proved to be what one helper makes of the exact sum and the number of edges, but that helper's rounding is only tested.
- That a call returns, and doesn't panic. Indexes and arithmetic that aren't proved safe are checked at run time, as is the position that you give `cut`.

Everything that a caller can see is also compared at every level with a slow, plain version (tests/model.tests). That's done on every graph of five nodes, on random ones of up to 24, and on one of about 200 that has hubs and over 200 levels. test/hubs.stet compares the groups, similarities and densities of over 500 levels with a version that stores all of the graph's million or more touching pairs. Other tests have known answers, for the karate club and for a graph of 900,000 edges.

Other types of node use the same code, but aren't proved here. One test has records as nodes. The times and memory above were measured by hand.
