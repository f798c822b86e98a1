// Why merging the links in order gives single linkage at every threshold. It's only for proofs.
import ../definition { Grouping, Score, are_linked, is_above, keeps_similar_together }
import ../edges { Weights }
import ../links { Link, Trial, are_between, are_strongest_links }
import ../network { Network }
import ../scoring { Scored }
import ./labels { joined, labels_after }

// What a level stands for: a label for each edge, its exact similarity, which is none at level 0,
// and the most nodes that one of its groups has.
pub spec data Stage { labels: List<Int>, threshold: Score?, most_nodes: Int }

spec fn Stage.meets(self, threshold: Score) -> Bool {
  @threshold is not some(own) or not is_above(threshold, own)
}

// Whether a level is the last whose similarity is at least the threshold. Level 0 counts as above
// all.
pub spec fn is_level_for(stages: [Stage], level: Int, threshold: Score) -> Bool {
  0 <= level < stages.size
    and stages[level].meets(threshold)
    and (level == stages.size - 1 or not stages[level + 1].meets(threshold))
}

// Whether only level 0 has no similarity, and the others' fall from each level to the next.
pub spec fn are_falling(stages: [Stage]) -> Bool {
  stages.size > 0 and every at, stage in stages {
    (stage.threshold is none) == (at == 0)
      and (at == 0 or stage.threshold is not some(own) or stages[at - 1].is_above(own))
  }
}

spec fn Stage.is_above(self, similarity: Score) -> Bool {
  @threshold is not some(own) or is_above(own, similarity)
}

// Whether two edges have the same label just when they're linked at this threshold.
pub spec fn is_linkage<Node: Ordered + Exact>(
  labels: [Int],
  edges: [(Node, Node)],
  weights: Weights,
  threshold: Score,
) -> Bool {
  opaque
  labels.size == edges.size and every i in 0..edges.size {
    every j in 0..edges.size {
      (labels[i] == labels[j]) == are_linked(edges, weights, i, j, threshold)
    }
  }
}

// Whether the stages are right for every threshold above that of the `next` link to be merged.
pub spec fn are_linkages<Node: Ordered + Exact>(
  stages: [Stage],
  edges: [(Node, Node)],
  weights: Weights,
  next: Score?,
) -> Bool {
  are_falling(stages)
    and (next is not some(similarity) or every stage in stages { stage.is_above(similarity) })
    and every level, stage in stages {
      every threshold: Score {
        if is_level_for(stages, level, threshold) and is_settled(threshold, next) {
          is_linkage(stage.labels, edges, weights, threshold)
        }
      }
    }
}

pub spec fn is_settled(threshold: Score, next: Score?) -> Bool {
  next is not some(similarity) or is_above(threshold, similarity)
}

pub spec fn next_similarity<S: Scored>(links: [Link<S>], at: Int) -> Score? {
  if links.get(at) is some(link) { link.similarity.score() } else { none }
}

pub spec fn labels_by<S: Scored>(links: [Link<S>], edge_count: Size) -> [Int] {
  labels_after(links.map(link => (link.first, link.second)), edge_count)
}

pub proof fn one_more_link<S: Scored>(links: [Link<S>], at: Int, edge_count: Size) {
  require 0 <= at < links.size, are_between(links, edge_count)

  (before, link) = (labels_by(links[..at], edge_count), links[at])
  claim labels_by(links[..at + 1], edge_count)
    == joined(before, before[link.first], before[link.second])
}

proof fn merged_links_are_followed<S: Scored>(links: [Link<S>], stop: Int, edge_count: Size) {
  require 0 <= stop <= links.size, are_between(links, edge_count)
  decreases stop

  labels = labels_by(links[..stop], edge_count)
  claim every at in 0..stop { labels[links[at].first] == labels[links[at].second] }

  if stop > 0 { merged_links_are_followed(links, stop - 1, edge_count) }
}

// Any labeling that follows the merged links has at least their groups together.
proof fn nothing_else_is_merged<S: Scored>(
  links: [Link<S>],
  stop: Int,
  edge_count: Size,
  other: [Int],
) {
  require 0 <= stop <= links.size, are_between(links, edge_count), other.size == edge_count
  require every at in 0..stop { other[links[at].first] == other[links[at].second] }
  decreases stop
  claim every edge, label in labels_by(links[..stop], edge_count) { other[edge] == other[label] }

  if stop > 0 { nothing_else_is_merged(links, stop - 1, edge_count, other) }
}

// Whether just the first `stop` links meet the threshold.
spec fn stops_at<S: Scored>(links: [Link<S>], stop: Int, threshold: Score) -> Bool {
  0 <= stop <= links.size
    and every at, link in links { is_above(threshold, link.similarity.score()) == (at >= stop) }
}

proof fn links_stop_there<S: Scored>(
  links: [Link<S>],
  network: Network,
  stop: Int,
  threshold: Score,
) {
  require are_strongest_links(links, network), 0 <= stop <= links.size
  require stop == 0 or not is_above(threshold, links[stop - 1].similarity.score()),
    is_settled(threshold, next_similarity(links, stop))
  claim stops_at(links, stop, threshold)
}

proof fn merged_links_are_the_linkage<S: Scored>(
  links: [Link<S>],
  network: Network,
  stop: Int,
  threshold: Score,
) {
  require network.ends.size <= Size.max_items(),
    are_strongest_links(links, network),
    0 <= stop <= links.size
  require stop == 0 or not is_above(threshold, links[stop - 1].similarity.score()),
    is_settled(threshold, next_similarity(links, stop))

  labels = labels_by(links[..stop], network.ends.size)
  claim is_linkage(labels, network.ends, network.weights, threshold)

  links_stop_there(links, network, stop, threshold)
  merged_links_are_followed(links, stop, network.ends.size)
  prove Trial { labels, threshold }.follows_links(links)
  prove keeps_similar_together(Grouping { labels }.labels, network.ends, network.weights, threshold)
  prove every i in 0..network.ends.size {
    every j in 0..network.ends.size {
      (labels[i] == labels[j]) == are_linked(network.ends, network.weights, i, j, threshold)
    }
  } by {
    if labels[i] == labels[j] {
      every_grouping_joins_them(links, network, stop, i, j, threshold)
    } else {
      one_grouping_parts_them(Grouping { labels }, network, i, j, threshold)
    }
  }
}

proof fn every_grouping_joins_them<S: Scored>(
  links: [Link<S>],
  network: Network,
  stop: Int,
  i: Int,
  j: Int,
  threshold: Score,
) {
  require network.ends.size <= Size.max_items(),
    are_strongest_links(links, network),
    stops_at(links, stop, threshold)

  labels = labels_by(links[..stop], network.ends.size)

  require 0 <= i < network.ends.size, 0 <= j < network.ends.size, labels[i] == labels[j]

  claim are_linked(network.ends, network.weights, i, j, threshold)

  prove every other: Grouping {
    if keeps_similar_together(other.labels, network.ends, network.weights, threshold) {
      other.labels.get(i) == other.labels.get(j)
    }
  } by {
    grouping_has_the_merges(links, network, stop, other.labels, threshold)
  }
}

proof fn grouping_has_the_merges<S: Scored>(
  links: [Link<S>],
  network: Network,
  stop: Int,
  other: [Int],
  threshold: Score,
) {
  require network.ends.size <= Size.max_items(),
    are_strongest_links(links, network),
    stops_at(links, stop, threshold)
  claim if keeps_similar_together(other, network.ends, network.weights, threshold) {
    every edge, label in labels_by(links[..stop], network.ends.size) { other[edge] == other[label] }
  }

  if keeps_similar_together(other, network.ends, network.weights, threshold) {
    nothing_else_is_merged(links, stop, network.ends.size, other)
  }
}

proof fn one_grouping_parts_them(
  grouping: Grouping,
  network: Network,
  i: Int,
  j: Int,
  threshold: Score,
) {
  require keeps_similar_together(grouping.labels, network.ends, network.weights, threshold),
    grouping.labels.get(i) != grouping.labels.get(j)
  claim not are_linked(network.ends, network.weights, i, j, threshold)
}

pub proof fn tie_goes_on<S: Scored>(stages: [Stage], links: [Link<S>], network: Network, at: Int) {
  require are_strongest_links(links, network), 0 <= at < links.size - 1

  (own, next) = (links[at].similarity.score(), links[at + 1].similarity.score())

  require are_linkages(stages, network.ends, network.weights, own), not is_above(own, next)

  claim are_linkages(stages, network.ends, network.weights, next)
}

// Whether the link at `at` is the last of those that tie.
pub spec fn ends_a_tie<S: Scored>(links: [Link<S>], at: Int) -> Bool {
  0 <= at < links.size and is_settled(links[at].similarity.score(), next_similarity(links, at + 1))
}

// The thresholds from a tie's similarity down to the next link's all get the labels after that tie.
proof fn tie_settles_thresholds<S: Scored>(links: [Link<S>], network: Network, at: Int) {
  require network.ends.size <= Size.max_items(),
    are_strongest_links(links, network),
    ends_a_tie(links, at)

  (own, next) = (links[at].similarity.score(), next_similarity(links, at + 1))
  claim every threshold: Score {
    if is_settled(threshold, next) and not is_above(threshold, own) {
      is_linkage(
        labels_by(links[..at + 1], network.ends.size),
        network.ends,
        network.weights,
        threshold,
      )
    }
  } by {
    merged_links_are_the_linkage(links, network, at + 1, threshold)
  }

  claim every other: Score {
    if not is_above(own, other) { is_settled(other, next) }
  }
}

pub proof fn stage_goes_on<S: Scored>(
  stages: [Stage],
  links: [Link<S>],
  network: Network,
  at: Int,
) {
  require network.ends.size <= Size.max_items(),
    are_strongest_links(links, network),
    ends_a_tie(links, at)
  require are_linkages(stages, network.ends, network.weights, links[at].similarity.score())
  require stages[stages.size - 1].labels == labels_by(links[..at + 1], network.ends.size)
  claim are_linkages(stages, network.ends, network.weights, next_similarity(links, at + 1))

  tie_settles_thresholds(links, network, at)
}

pub proof fn stage_is_added<S: Scored>(
  stages: [Stage],
  stage: Stage,
  links: [Link<S>],
  network: Network,
  at: Int,
) {
  require network.ends.size <= Size.max_items(),
    are_strongest_links(links, network),
    ends_a_tie(links, at)
  require are_linkages(stages, network.ends, network.weights, links[at].similarity.score())
  require stage.labels == labels_by(links[..at + 1], network.ends.size),
    stage.threshold == links[at].similarity.score()
  claim are_linkages(
    stages + [stage],
    network.ends,
    network.weights,
    next_similarity(links, at + 1),
  )

  tie_settles_thresholds(links, network, at)
}
