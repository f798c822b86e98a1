// Chooses the densest level, for every limit on a community's nodes. That has to be done as the
// levels are made, since their exact densities aren't kept, and floats can't tell every two apart.
import ./fraction { Fraction }
import ./levels { Level }
import ./limit { LimitTooSmall, min_limit }
import ./proofs/linkage { Stage }

// At first there's only level 0, whose density is 0.
pub type Choices {
  // The position of the chosen level for each limit, from `min_limit` up to the first that every
  // level is within. So the last is also the choice for a higher limit, or for none.
  by_limit: List<Size> = [0],
  // The exact density of that last choice, before it's divided by the edges' total weight.
  highest_sum: Fraction = Fraction.zero(),
}
  claim @by_limit.size > 0

pub fn Choices.new() -> Choices { Choices {} }

// Takes account of the next level, given its position and the most nodes in one of its communities.
pub fn Choices.consider(edit self, position: Size, most_nodes: Size, take density_sum: Fraction) {
  claim every levels: List<Level> {
    every stages: List<Stage> {
      if levels.size == stages.size == position + 1
          and (old self).are_for(levels[..position], stages[..position])
          and levels[position].has_sum(old density_sum)
          and stages[position - 1].most_nodes <= stages[position].most_nodes == most_nodes {
        @are_for(levels, stages)
      }
    }
  }

  // Communities only grow, so a limit that this level passes keeps the choice that it has now.
  @by_limit.grow_to(most_nodes - min_limit + 1, @densest())
  if not @highest_sum.exceeds(density_sum) {
    @by_limit[@by_limit.size - 1] = position
    @highest_sum = density_sum
  }
}

// Returns the position of the densest level, and of the last one if several tie.
pub fn Choices.densest(self) -> Size { @by_limit[@by_limit.size - 1] }

// The same, of the levels at which no community has more than `max_nodes` nodes.
pub fn Choices.densest_within(self, max_nodes: Int) -> Size fails LimitTooSmall {
  if max_nodes < min_limit { fail LimitTooSmall { max_nodes } }
  @by_limit.get(max_nodes - min_limit) else @densest()
}

// Whether these are the right choices among the levels.
pub spec fn Choices.are_for(self, levels: [Level], stages: [Stage]) -> Bool {
  most = @by_limit.size + 1
  is_densest(levels, @densest())
    and levels[@densest()].has_sum(@highest_sum)
    and (every at, best in @by_limit { is_densest_within(levels, stages, at + 2, best) })
    and (every stage in stages { stage.most_nodes <= most })
    and stages[stages.size - 1].most_nodes == most
}

// Whether no level is denser than the one at `best`, and every later one is less dense.
pub spec fn is_densest(levels: [Level], best: Size) -> Bool {
  best < levels.size
    and (every level in levels { not level.is_denser_than(levels[best]) })
    and every later in best + 1..levels.size { levels[best].is_denser_than(levels[later]) }
}

// Whether the level at `best` and all before it are within the limit, no level that's within it is
// denser, and every later one that is, is less dense.
pub spec fn is_densest_within(levels: [Level], stages: [Stage], limit: Int, best: Int) -> Bool {
  0 <= best < levels.size == stages.size and every at, level in levels {
    if stages[at].most_nodes <= limit {
      not level.is_denser_than(levels[best]) and (at <= best or levels[best].is_denser_than(level))
    } else {
      at > best
    }
  }
}
