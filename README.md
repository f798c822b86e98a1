# linkcommunities
This Stet package finds overlapping communities in a graph. You give it the graph's edges, and it tells you which groups they form, what share of each node belongs to each group, and which nodes bridge groups. It clusters the edges and not the nodes, so a word with two meanings, or a paper that serves two fields, can be in both groups. The method is Ahn, Bagrow and Lehmann's (*Nature*, 2010).

## Finding communities
In your project's folder, run `stet add PATH_TO_THIS_FOLDER graphs/linkcommunities`. Then save this as main.stet, and run `stet run main.stet`.

```stet
import graphs/linkcommunities

fn main() {
  hierarchy = linkcommunities.cluster([
    ("bank", "loan"), ("loan", "money"), ("money", "bank"),
    ("bank", "river"), ("river", "shore"), ("shore", "bank"),
  ])

  found = hierarchy.best_cut()
  for community in found.communities { Console.print(community.nodes.join(" ")) }
  for word in found.bridges() {
    Console.print("{word} has shares {found.memberships[word].map(each => each.share)}")
  }
}
```
```text
bank loan money
bank river shore
bank has shares [0.5, 0.5]
```
`cluster` starts with every edge alone, and merges the most similar ones first. Each step is a *level*, and all of the levels together are the *hierarchy*. A *cut* is the communities at one level, and `best_cut` picks the level where they're densest.

demo/main.stet is a longer example, which `stet run demo/main.stet` builds and runs.

## Calls
- `cluster(pairs)` returns the `Hierarchy` of a list of edges. A node can be a text, an integer or any other ordered key.
- `hierarchy.best_cut()` returns the `Cut` at the densest level. If levels tie, it takes the one with the fewest communities.
- `hierarchy.best_cut_within(max_nodes)` does the same, among the levels at which no community has more than that many nodes.
- `hierarchy.levels()` lists each level's `similarity`, `density` and `community_count`. At level 0 every edge is alone, and the similarity is none. At the last, each connected part of the graph is one community.
- `hierarchy.best_level()` returns the densest level's position in that list, and `hierarchy.cut(level)` returns the `Cut` at any position in it.
- `cut.level` is the cut's level, and `cut.communities` has each community's `edges`, `nodes` and `density`. Those with the most edges come first.
- `cut.memberships` maps each node to its memberships, largest first. Each has the `community`'s position, the node's `edge_count` in it, and that count's `share` of the node's degree.
- `cut.bridges()` returns the nodes that are in more than one community, in ascending order. A lone edge is a community too, so on a sparse graph try `bridges(min_edges: 2)`, which counts only communities of at least that size.

Edges have no direction, and for `cluster` one that's listed twice counts once. `cluster` fails with `:self_loop(position)` if an edge joins a node to itself, and with `:too_many_edges` if the list has 2^31 or more.

## Weights
If your edges come with counts, use `cluster_weighted`. Weights can keep a few faint edges from blurring the strong groups, though [not always](#where-weights-and-limits-serve-poorly). Without its weights, this graph is one community.

```stet
import graphs/linkcommunities

fn main() {
  hierarchy = linkcommunities.cluster_weighted([
    ("bank", "loan", 9), ("loan", "money", 9), ("money", "bank", 9),
    ("bank", "river", 3), ("river", "shore", 3), ("shore", "bank", 3),
    ("money", "river", 1), ("loan", "shore", 1),
  ])

  found = hierarchy.best_cut()
  for community in found.communities {
    Console.print("{community.nodes.join(" ")} weighs {community.weight}")
  }

  for each in found.memberships["bank"] {
    Console.print("bank has weight {each.weight} in {each.community}, a share of {each.share}")
  }
}
```
```text
bank loan money river shore weighs 8
bank loan money weighs 27
river shore weighs 3
bank has weight 18 in 1, a share of 0.75
bank has weight 6 in 0, a share of 0.25
```
A weight is a whole number from 1 to 1,000,000,000. **Scale fractional weights to whole numbers,** as by multiplying them all by a million and rounding. Only their ratios matter. An edge that's listed more than once, either way round, has the sum of its weights, and that may pass the limit.

The result is a `WeightedHierarchy`, whose cuts are `WeightedCut`s. They have all of the calls above, and these as well:
- `hierarchy.weights` has the summed weight of each of `hierarchy.edges`, which lists each edge once, in ascending order.
- `community.weight` is the sum of its edges' weights.
- `membership.weight` is the sum of the weights of the node's edges in that community. Its `share` is this divided by the total weight of the node's edges, and the largest comes first.

Without weights, you can call `hierarchy.weights()`, `community.weight()` and `membership.weight()`, which count 1 for each edge.

The order of communities, and `min_edges`, still go by numbers of edges.

`cluster_weighted` fails with `:too_many_edges` if the list has 2^31 or more entries. Otherwise it fails at the first bad one, with `:self_loop(position)` or `:weight_out_of_range(position)`. An entry that's both is a self-loop.

## Limiting a community's size
On a noisy graph, the densest cut may be one community that holds nearly every node. If you know how large a real group can be, you can ask for the best cut within a limit on the nodes. It works with weights or without.

```stet
import graphs/linkcommunities

fn main() {
  hierarchy = linkcommunities.cluster_weighted([
    ("a", "b", 1), ("b", "c", 1), ("c", "a", 1), ("c", "d", 10),
  ])

  for max_nodes in [4, 3] {
    found = hierarchy.best_cut_within(max_nodes)
    groups = found.communities.map(community => community.nodes.join(" "))
    Console.print("within {max_nodes}: {groups.join(", ")}")
  }
}
```
```text
within 4: a b c d
within 3: a b c, c d
```
The merging stops, for the whole graph, before the first level at which a community has more than `max_nodes` nodes. You get the densest cut up to there, and of those that tie, the one with the fewest communities. Equally similar merges are one level, so if any of them passes the limit, none is made: with a limit of 3, a clique of four nodes without weights stays six lone edges.

A limit below 2 fails with `LimitTooSmall { max_nodes }`, even for an empty graph.

## Where weights and limits serve poorly
- If every pair of nodes has an edge, as in a table of correlations, the best cut is one community, whatever the weights. Drop the faintest edges first.
- One clique that's larger than the limit, anywhere in the graph, can leave every edge alone. Leave that clique out, or raise the limit. Faint edges can also use up a limit that the real groups just fit, so allow some room.
- Faint edges can make every node a bridge. Filter the bridges by their shares, as by keeping only the nodes whose second membership has a `share` of at least 0.1.
- A weighted hub of 100,000 edges takes minutes. If you can do without such a node, leave it out.

## The method
- **Similarity.** Two edges that meet at a node have two far ends. Take each far end with its neighbors. The similarity is the size of those two sets' intersection, divided by the size of their union.
- **Levels.** At a level, touching edges that are at least that similar are in one community. There's a level for each similarity at which something merges, so equal similarities merge together.
- **Density.** A community of m edges and n nodes scores (m − n + 1) / ((n − 1)(n − 2) / 2), which is 0 for a tree and 1 for a clique. A lone edge scores 0. A level's density is the average of those scores, weighted by m.
- **With weights.** A node's profile gives each neighbor the weight of the edge to it, the node itself the mean of those weights, and every other node 0. Far ends whose profiles are p and q have the similarity p·q / (p·p + q·q − p·q). A community's own density is as above, but a level's counts each community by its weight, and not by m.

Similarities and densities are compared as exact fractions, and are only rounded to be reported.

## Speed
Time grows with the sum of the squares of the degrees, so hubs are what cost. Memory grows only with the number of edges. These times are from bench/main.stet on one core, where clustering and taking the best cut peaked at 260 MB without weights and 380 MB with them.

| Graph | Edges | Time |
|-|-:|-:|
| Overlapping groups of 3 to 30 nodes | 1,000,000 | 3 s |
| The same, with weights up to 1,000 | 1,000,000 | 8 s |
| The same, with weights up to a billion | 1,000,000 | 9 s |
| Heavy-tailed degrees | 1,000,000 | 3 s |
| The same, with weights up to 1,000 | 1,000,000 | 9 s |
| One clique | 1,000,000 | 7 s |
| One hub | 50,000 | 4 s |

Doubling a hub's edges takes four times as long, so one with 200,000 takes over a minute. A sparse graph needs more memory, as its cut has more nodes and communities: a million edges that don't touch take about 540 MB, with weights or without. Weights cost most where many edges meet: a weighted hub of 20,000 edges takes 6 s, and a weighted clique of a million takes 46 s.

`best_cut_within` looks its level up, so it costs what `cut` does for that level. With a limit of 20 on the graphs above, that's about 0.3 s without weights and 0.7 s with them. A cut that has more communities takes more time and memory.

## What's proved
`stet prove` checks the rules below for every graph, of any size, whose nodes are Int, Text or Str. They say that an answer is right, and not that a call will finish without a panic. They're about exact similarities and densities, so two levels may report the same float and still differ.
- **Edges.** At any level, each edge that you listed is in exactly one community, and no other edge is in any. No community is empty, and each lists just the nodes that its edges touch.
- **Merging.** The most similar edges merge first, ties merge together, and no level is missed. Two edges are in one community just when a chain of touching edges joins them, each at least as similar to the next as the level's similarity. Each level has a lower similarity and fewer communities than the one before.
- **Scores.** A level's `community_count` is the number of communities that `cut` gives for it, and each community's `density` is the formula's. A level's `density` is an average of those, and only the sum behind it is proved.
- **The chosen level.** No level is denser than `best_cut`. Of those that tie with it, it has the fewest communities.
- **Memberships.** A node has one membership for each community that it's in, and no other. Each counts the node's edges in that community, so none is zero, and they add up to its degree. A share is its count divided by that degree.
- **Bridges.** The bridges are just the nodes that are in more than one community of at least `min_edges` edges, in ascending order.
- **Order.** Communities with more edges come first, and equally large ones are in the order of their smallest edges. A community's edges and nodes are in ascending order. A node's largest share comes first, and equal ones are in the order of their communities.
- **Input.** Reordering, flipping or repeating the edges gives the very same hierarchy. `cluster` refuses a list just when it has a self-loop or 2^31 or more edges. The reason that it gives is true, and a self-loop's position is that of the first.

All of those but the last are proved with weights too, using the weighted similarity, density and shares. So are these:
- **Weights.** An edge's weight is the sum of those that you listed for it, and a community's is the sum of its edges'. A membership's is that of the node's edges in its community, and a node's memberships add up to the total weight of its edges.
- **Input.** Reordering the entries, flipping them or splitting a weight among repeats gives the very same hierarchy. `cluster_weighted` refuses a list just when it's too long or has a bad entry, and gives the reason and the position that are described above.
- **Scale.** Multiplying all the weights by one number gives the same groups at every similarity. Weights that are all equal give the same groups as no weights.

These are proved of `best_cut_within`, with weights and without:
- **The limit.** It fails just when the limit is below 2. Otherwise it gives the cut at one of the hierarchy's levels, and no community has more nodes than the limit, there or at any earlier level.
- **The choice.** Of the levels that are within the limit, you get the densest, and of those that tie, the one with the fewest communities. If `best_cut` is within the limit, you get that very cut. Raising the limit never gives a less dense one.

The proofs assume the claims of Stet's own `big`, `graph` and standard libraries. src/definition.stet has the method in the words that the claims use, src/clustering.stet and proved.stet have the main rules, and src/proofs has the lemmas.

## What's only tested
`stet test --scripts` runs the tests. They check these things, which no proof covers:
- A level's `density` is the proved sum, divided by the edges' total weight and rounded to the nearest float. Choosing a level doesn't use that last step. So it's also only tested that raising a limit never lowers the reported `density`.
- A weighted similarity or share is rounded to the nearest float.
- Scaling the weights leaves the reported scores, the shares and the chosen level as they were, and equal weights give the same ones as none. Only the groups are proved to be the same.
- `bridges()` counts every community if you leave `min_edges` out.
- `LimitTooSmall` holds the limit that you gave.
- `weights()` and `weight()` count 1 for each edge of a graph without weights.
- A call returns, and doesn't panic. Indexes and arithmetic that aren't proved safe are checked at run time, as is the position that you give `cut`.

Everything that a caller can see is also compared at every level with a slow, plain version (tests/model.tests). That's done on every graph of five nodes, on random ones of up to 24, and on one of about 200 that has hubs and over 200 levels. test/hubs.stet compares the groups, similarities and densities of over 500 levels with a version that stores all of the graph's million or more touching pairs. Other tests have known answers, for the karate club and for a graph of 900,000 edges.

Graphs with weights are compared in the same way with a plain version in exact fractions (tests/weighted_model.tests): every graph of four nodes whose weights are 1, 2 or a billion, random ones of up to 24 nodes, and one that has hubs and over 200 levels. test/large.stet has one of a million edges whose best cut is known.

Both plain versions also work out the cut for every limit, from 2 to past the number of nodes, on each graph that they're compared on. test/large.stet tries limits on its 900,000 edges and on its weighted million.

Other types of node use the same code, but aren't proved here. One test has records as nodes. The times and memory above were measured by hand.
