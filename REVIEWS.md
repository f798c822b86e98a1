# Reviews

## 2027-01-07, at b236b66
**No bug found.**

### For the owner to decide
These are documented, but could hurt a user.
1. **One oversized clique anywhere makes a limit return only lone edges.** Take 1,000 separate triangles. `best_cut_within(20)` gives all 1,000, with density 1. Add a separate clique of 21 nodes, and it gives 3,210 lone edges, with density 0. The same clique turns 200 planted groups of 10 nodes, with weights or without, from density 0.76 into 7,401 lone edges. Its edges merge at similarity 1, so the merging stops before it starts. One paper with 21 authors would do that to a graph of co-authors. The ticket asks that the whole graph stop, and NOTES.md asks about ties. Should the other communities keep merging?
2. **A large hub takes minutes, above all with weights.** One node joined to 100,000 others took 13 s without weights, and 181 s with weights up to 1,000. NOTES.md allows the square of the degree. Do your graphs have such hubs?

### What I tried
All of it was through a separate program that imports the package.
- **Answers.** I compared 2,509 graphs, each with weights and without, against a new plain version in exact fractions. Every level's communities, memberships, shares, bridges and floats were the same, as were the best cut and the cut for each limit from 2 to 41. There were random graphs, overlapping cliques, trees, rings and bipartite graphs, with many ties, shuffled and repeated entries, and the least and greatest Int as nodes. Weights went from 1 to a billion, with some that differ by 1 near a billion, and sums of up to 2 × 10^13.
- **Odd input.** Text nodes that are empty, hold a NUL or an emoji, or spell "é" in two ways give the levels and bridges that numbers do. Tuples work as nodes. The compiler refuses floats, and records with their own `equals`. Weights of 0, −1, the least Int and 1,000,000,001 are refused at the right position.
- **Size.** I timed about a million edges as paths with rising and falling weights, a grid, rings of hundreds of sizes, groups of heavy-tailed sizes, a random graph, ids that are multiples of 2^40, and one edge repeated. Each clustered within 7 s, even with a million levels. A limit of 20 took at most 1 s, or 3 s with long Text nodes, where `best_cut` took as long.
- **Proofs.** I planted five slips in a copy. `stet prove` refused the three in the bridges and the weighted memberships, whose lines it lists as "Not proved, since this program doesn't build their code". Two passed `stet prove proved.stet`: not dividing a level's density by the total weight, and making 2 the default for `min_edges`. The committed code is right in both places.
