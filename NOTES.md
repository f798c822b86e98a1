# Notes

## Open questions about the spec
- Should a limit on a community's nodes ever stop partway through merges that are equally similar? I took the answer to be no, since rules 3 and 4 would break. So if one of them passes the limit, none of them is made, even in another part of the graph. With a limit of 3, a clique of four nodes stays six lone edges, and a separate triangle stays three.

## Rules that must always hold
These cover graphs with weights and without. Without them, every edge weighs 1.
1. At any level, each of my edges is in exactly one community, and no edge is made up.
2. At any level, a node's membership counts add up to its degree, and its membership weights to the total weight of its edges.
3. The order in which I list my edges, or their ends, never changes the answer, and nor does splitting a weight among repeats.
4. The most similar edges merge first, and equally similar ones merge at the same level. Similarities that differ at all are different, even if they round to the same float.
5. No level is denser than the chosen one, not even by a rounding error. If I set a limit, that's of the levels that are within it.
6. The bridges are exactly the nodes that are in more than one community.
7. Multiplying every weight by the same number never changes the groups, their scores, the shares or the chosen level.
8. If all edges weigh the same, I get the levels, groups, shares and bridges that I'd get without weights.
9. No community that I get has more nodes than my limit.
10. If the usual best cut is within my limit, I get that very cut.
11. Raising the limit never gives me a less dense cut.

## Other rules
- Of levels that tie, the one with the fewest communities wins. So a tree, which scores 0 at every level, is one community with no bridges.
- A limit is the most nodes that one community may have, and a node that's in several counts in each. The merging stops, for the whole graph, before the first level that would pass it. I get the densest of the levels before that, and of those that tie, the one with the fewest communities.
- A limit is any whole number from 2 up. A smaller one is refused with a failure, even for an empty graph.
- Trying a limit takes about as long as getting any other cut.
- A weight is a whole number from 1 to 1,000,000,000. A weighted edge that's listed more than once, either way round, has the sum of its weights, which may pass that limit. Without weights, a repeat counts once.
- A weighted list is refused if it's too long, and otherwise at its first self-loop or weight out of range. An entry that's both is a self-loop.
- With weights, similarity compares the far ends' profiles, a level's density counts each community by its weight, and a share is a part of the node's total weight. The order of communities, and the least size for bridges, go by numbers of edges.
- A community's edges and nodes are in ascending order, and each edge has its smaller end first.
- A graph is just its edges, so a node that has none doesn't appear. An empty graph has one level, with density 0 and no communities.
- Two levels are equal if they report the same similarity, density and number of communities.
- A hub may cost the square of its degree.
