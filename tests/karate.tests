// Zachary's karate club (1977). The expected numbers come from a separate implementation in Python,
// with exact fractions.
import linkcommunities { cluster }

// Each member, and their friends who have higher numbers.
const friendships = """
  0: 1 2 3 4 5 6 7 8 10 11 12 13 17 19 21 31
  1: 2 3 7 13 17 19 21 30
  2: 3 7 8 9 13 27 28 32
  3: 7 12 13
  4: 6 10
  5: 6 10 16
  6: 16
  8: 30 32 33
  9: 33
  13: 33
  14: 32 33
  15: 32 33
  18: 32 33
  19: 33
  20: 32 33
  22: 32 33
  23: 25 27 29 32 33
  24: 25 27 31
  25: 31
  26: 29 33
  27: 33
  28: 31 33
  29: 32 33
  30: 32 33
  31: 32 33
  32: 33
  """

test "the karate club is densest with 22 communities" {
  var edges = List<(Str, Str)>()
  for line in friendships.lines() {
    (member, friends) = line.cut(':')
    for friend in (friends else panic("each line has a colon")).words() {
      edges.push((member, friend))
    }
  }

  hierarchy = cluster(edges)
  expect hierarchy.edges.size == 78 and hierarchy.levels().size == 23

  found = hierarchy.best_cut()
  expect found.communities.size == 22
  expect found.level.similarity == 5.0 / 14.0
  expect found.level.density == 0.2847578347578348
}
