// The hierarchy of a graph whose edges have weights. It has the same calls as one without them.
import ./cut { cut_by_labels }
import ./levels { Dendrogram, Level }
import ./network { Network }
import ./profiles { Profiles }
import ./weighted_cut { WeightedCut, weigh }

pub type WeightedHierarchy<Node: Ordered + Key + Copy> {
  // Each edge once, with its smaller end first, in ascending order.
  pub readonly edges: List<(Node, Node)>,
  // The sum of the weights that were listed for each of those edges, in the same order.
  pub readonly weights: List<Int>,
  dendrogram: Dendrogram,
}

// The edges must be in standard form, and each must have a weight.
pub fn hierarchy_of<Node: Ordered + Key + Copy>(
  take edges: List<(Node, Node)>,
  take weights: List<Int>,
) -> WeightedHierarchy<Node> {
  require weights.size == edges.size

  network = Network.of(edges, weights)
  dendrogram = Dendrogram.of<Profiles>(network)
  WeightedHierarchy { edges, weights, dendrogram }
}

// At level 0 each edge is alone, and at the last there's a community for each connected part of the
// graph. There's a level between them for each similarity at which some communities merge.
pub fn WeightedHierarchy.levels(self) -> [Level] { @dendrogram.levels }

// Returns the position of the densest level. If several tie, it's the one with fewest communities.
pub fn WeightedHierarchy.best_level(self) -> Size { @dendrogram.densest }

// Returns the communities at the densest level.
pub fn WeightedHierarchy.best_cut(self) -> WeightedCut<Node> { @cut(@best_level()) }

// Returns the communities at one of the positions in `levels()`.
pub fn WeightedHierarchy.cut(self, level: Size) -> WeightedCut<Node> {
  require level < @levels().size

  weigh(cut_by_labels(@levels()[level], @edges, @dendrogram.labels(level)), @edges, @weights)
}
