# Notes

## Rules that must always hold
These cover graphs with weights and without. Without them, every edge weighs 1.
1. At any level, each of my edges is in exactly one community, and no edge is made up.
2. At any level, a node's membership counts add up to its degree, and its membership weights to the total weight of its edges.
3. The order in which I list my edges, or their ends, never changes the answer, and nor does splitting a weight among repeats.
4. The most similar edges merge first, and equally similar ones merge at the same level, so a limit never stops partway through them. Similarities that differ at all are different, even if they round to the same float.
5. No level is denser than the chosen one, not even by a rounding error. If I set a limit, that's of the levels that are within it. So I get the usual best cut if that's within my limit, and raising the limit never gives me a less dense cut.
6. No community that I get has more nodes than my limit.
7. The bridges are exactly the nodes that are in more than one community.
8. Only the ratios of the weights matter. Multiplying them all by one number never changes the levels, groups, scores, shares, bridges or chosen level, and equal weights give the ones that I'd get without weights.

## Other rules
- A node that's in several communities counts toward the limit in each.
- Each edge that I get back has its smaller end first.
- A graph is just its edges, so a node that has none doesn't appear. An empty graph has one level, with density 0 and no communities.
- Two levels are equal if they report the same similarity, density and number of communities.
