// What the merging keeps true, and lemmas for the claims in levels.stet.
part of levels

spec fn has_labels(sets: UnionFind, labels: [Int]) -> Bool {
  every edge, label in labels { sets.smallest_in_set(edge) == label }
}

spec fn are_edges(merges: [(u32, u32)], edge_count: Size) -> Bool {
  every (first, second) in merges { first < edge_count and second < edge_count }
}

spec fn Merger.labels(self, edge_count: Size) -> [Int] { labels_after(@merges, edge_count) }

// Whether the sets are what the listed merges make, and each of those left one community fewer.
spec fn Merger.is_in_step(self, edge_count: Size) -> Bool {
  are_edges(@merges, edge_count)
    and has_labels(@sets, @labels(edge_count))
    and group_count(@labels(edge_count)) == edge_count - @merges.size
}

// Whether each level's community count is right, and says which of the merges make its labels.
spec fn are_recorded(
  levels: [Level],
  stages: [Stage],
  merges: [(u32, u32)],
  edge_count: Size,
) -> Bool {
  stages.size == levels.size
    and are_edges(merges, edge_count)
    and (every at, level in levels { is_recorded(level, stages[at], merges, edge_count) })
    and every at, level in levels {
      if at == 0 {
        level.community_count == edge_count
      } else {
        level.community_count < levels[at - 1].community_count
      }
    }
}

spec fn is_recorded(level: Level, stage: Stage, merges: [(u32, u32)], edge_count: Size) -> Bool {
  merge_count = edge_count - level.community_count
  0 <= merge_count <= merges.size
    and stage.labels == labels_after(merges[..merge_count], edge_count)
    and group_count(stage.labels) == level.community_count
}

proof fn later_merges_keep_records(
  levels: [Level],
  stages: [Stage],
  before: [(u32, u32)],
  merges: [(u32, u32)],
  edge_count: Size,
) {
  require are_recorded(levels, stages, before, edge_count),
    before.is_prefix_of(merges),
    are_edges(merges, edge_count)
  claim are_recorded(levels, stages, merges, edge_count)

  prove every count in 0..=before.size { merges[..count] == before[..count] }
}

proof fn new_level_is_recorded(
  levels: [Level],
  stages: [Stage],
  level: Level,
  stage: Stage,
  merges: [(u32, u32)],
  edge_count: Size,
) {
  require levels.size > 0, are_recorded(levels, stages, merges, edge_count)
  require stage.labels == labels_after(merges, edge_count)
  require level.community_count == edge_count - merges.size == group_count(stage.labels)
  require level.community_count != levels[levels.size - 1].community_count
  claim are_recorded(levels + [level], stages + [stage], merges, edge_count)

  prove is_recorded(level, stage, merges, edge_count)
  prove is_recorded(levels[levels.size - 1], stages[levels.size - 1], merges, edge_count)
}
