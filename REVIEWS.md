# Reviews

## 2027-01-07, at b236b66
**No bug found.**

### For the owner to decide
These are documented, but could hurt a user.
1. **One oversized clique anywhere makes a limit return only lone edges.** Take 1,000 separate triangles. `best_cut_within(20)` gives all 1,000, with density 1. Add a separate clique of 21 nodes, and it gives 3,210 lone edges, with density 0. The same clique turns 200 planted groups of 10 nodes, with weights or without, from density 0.76 into 7,401 lone edges. Its edges merge at similarity 1, so the merging stops before it starts. One paper with 21 authors would do that to a graph of co-authors. The ticket asks that the whole graph stop, and NOTES.md asks about ties. Should the other communities keep merging?
2. **A large hub takes minutes, above all with weights.** One node joined to 100,000 others took 13 s without weights, and 181 s with weights up to 1,000. NOTES.md allows the square of the degree. Do your graphs have such hubs?

### What I tried
All of it was through a separate program that imports the package.
- **Answers.** I compared 2,509 graphs, each with weights and without, against a new plain version in exact fractions. Every level's communities, memberships, shares, bridges and floats were the same, as were the best cut and the cut for each limit from 2 to 41. There were random graphs, overlapping cliques, trees, rings and bipartite graphs, with many ties, shuffled and repeated entries, and the least and greatest Int as nodes. Weights went from 1 to a billion, with some that differ by 1 near a billion, and sums of up to 2 × 10^13.
- **Odd input.** Text nodes that are empty, hold a NUL or an emoji, or spell "é" in two ways give the levels and bridges that numbers do. Tuples work as nodes. The compiler refuses floats, and records with their own `equals`. Weights of 0, −1, the least Int and 1,000,000,001 are refused at the right position.
- **Size.** I timed about a million edges as paths with rising and falling weights, a grid, rings of hundreds of sizes, groups of heavy-tailed sizes, a random graph, ids that are multiples of 2^40, and one edge repeated. Each clustered within 7 s, even with a million levels. A limit of 20 took at most 1 s, or 3 s with long Text nodes, where `best_cut` took as long.
- **Proofs.** I planted five slips in a copy. `stet prove` refused the three in the bridges and the weighted memberships, whose lines it lists as "Not proved, since this program doesn't build their code". Two passed `stet prove proved.stet`: not dividing a level's density by the total weight, and making 2 the default for `min_edges`. The committed code is right in both places.

## 2027-01-07, second review, at 554a55e
**No bug found.**

### For the owner to decide
These follow the method in README.md, but could mislead someone who trusts weights to keep faint edges from mattering. Each has 100 nodes in ten cliques of ten, whose edges weigh 1,000,000, and faint edges of weight 1 between the cliques.
1. **If every pair of nodes has an edge, `best_cut` is one community, whatever the weights.** A table of similarities or correlations is such a graph. With all 4,500 faint edges, I got one community with density 1, as a community's density ignores its weights. Without just one of those edges, I got the ten cliques, and 45 communities of faint edges. `best_cut_within(20)` finds the cliques too. Should README.md tell users to drop their faintest edges?
2. **Faint edges can use up a limit that the real groups fit.** With a random 30% of the faint edges, which are 0.0003% of the total weight, `best_cut_within(10)` gave 1,279 communities, and none was a whole clique. A limit of 20 found all ten, as did a limit of 10 with 5% of the faint edges. This is the first review's question 1 again, but with no oversized clique.
3. **Faint edges can make every node a bridge.** With 5% of them, `bridges()` listed all 100 nodes, and `bridges(min_edges: 2)` listed 94, though each node has over 99.99% of its weight in its own clique. A caller can filter by the shares. Should `bridges` take a least share?

### What I tried
All of it was through separate projects that took the package by `stet add`.
- **Larger graphs, and other targets.** Twelve weighted graphs matched a new plain version in exact fractions, in native, JavaScript and Wasm builds. I compared every level's similarity, density and number of communities, and the numbers of communities and bridges for eight limits. Six had about 20,000 edges and up to 6,759 levels. Six had hubs and summed weights of up to 4 × 10^14, so that similarities of over 126 bits were compared with smaller ones.
- **Node types.** Fifteen more gave the levels, communities, memberships and bridges that Ints do, with weights and without. They include u8, i8, u64, i128, Char, Moment, distinct and ranged numbers, lists, arrays, Box, Frozen, and records that hold lists.
- **As a user.** README.md's three examples print what it says, and a program that imports the package passes `stet release`. Forty tasks that share a hierarchy get the cuts that one does. The least and greatest Int are handled as a limit and as `min_edges`, and the failures' messages are right. A position past the last level stops at `cut`'s `require`, as documented.
- **Size.** I timed a hypercube, a dense random graph, cliques, lone edges, two hubs that share 15,000 leaves, and rings of hundreds of sizes beside a path that makes 500,000 levels. None panicked. The slowest was a clique of a million edges with weights up to a billion, at 58 s, where README.md gives 46 s for a weighted one. A million word pairs with Zipf frequencies, whose largest hub has 16,376 edges, took 25 s with weights. Multiplying the two hubs' weights by 200,000,000 left the number of levels and the chosen density as they were, and took about as long.
