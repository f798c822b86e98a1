# Notes

## Open questions about the spec
- **Which formulas?** The spec names none. It describes the method of Ahn, Bagrow and Lehmann ("Link communities reveal multiscale complexity in networks", 2010), so the package uses theirs: Jaccard similarity of neighborhoods that include the node itself, single linkage, and partition density, which is an average over edges.
- **Which level wins a tie?** The one with the fewest communities, since a split that gains no density shows nothing. So a tree, which scores 0 at every level, is one community with no bridges.
- **Does a lone edge count as a group that a node bridges?** By default it does, as it's a community like any other. A caller can ask to count only larger ones.
- **Do edges have weights or directions?** The spec mentions neither, so they don't. An edge that's listed twice, either way round, is one edge.
- **What about an edge from a node to itself?** It has no far end to compare, so the input is refused, and the edge isn't silently dropped.
- **How large a hub has to be quick?** The spec gives no sizes. Every two edges that meet are scored, so a node with a million edges would take about 40 minutes. Skipping pairs that share only that node would help, but needs new proofs.

## Rules that must always hold
1. At any level, each of my edges is in exactly one community, and no edge is made up.
2. At any level, a node's membership counts add up to its degree.
3. The order in which I list my edges, or their ends, never changes the answer.
4. The most similar edges merge first, and equally similar ones merge at the same level.
5. No level is denser than the chosen one, not even by a rounding error.
6. The bridges are exactly the nodes that are in more than one community.

## Other rules
- Communities with equally many edges are in the order of their smallest edges, and a node's equal shares are in the order of their communities.
- A community's edges and nodes are in ascending order, and each edge has its smaller end first.
- A graph is just its edges, so a node that has none doesn't appear. An empty graph has one level, with density 0 and no communities.
