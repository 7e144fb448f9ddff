// Well-known automata, written directly, for the package to rediscover.

import localrules { Example, Grid, Neighborhood, Rule, learn }
import random
import ./learned { rule_in }

pub fn soup<T: Key + Copy + Owned>(side: Size, values: [T], seed: Int) -> Grid<T> {
  var rng = random.new(seed), grid = Grid<T>.filled_by(side, side, (_, _) => none)
  for y in 0..side {
    for x in 0..side { grid.set(x, y, values[rng.below(values.size)]) }
  }

  grid
}

// Steps a grid that wraps. `next` gets each 3 by 3 block in reading order, so the center is at 4.
pub fn evolve<T: Key + Copy + Owned>(grid: Grid<T>, next: pure fn([T]) -> T) -> Grid<T> {
  (width, height) = (grid.width, grid.rows.size)
  Grid<T>.filled_by(width, height, (x, y) => {
    block = List.filled_by(9, i => {
      grid.rows[(y + i / 3 - 1 + height) % height][(x + i % 3 - 1 + width) % width]
        else panic("the grid has an unknown cell")
    })

    some(next(block))
  })
}

// Learns from one step of a grid that wraps.
pub fn rediscover<T: Key + Copy + Owned>(
  start: Grid<T>,
  radius: Size,
  next: pure fn([T]) -> T,
) -> Rule<T> {
  examples = [Example.new(start, evolve(start, next))]
  rule_in(learn(examples, Neighborhood.square(radius), :wrap))
}

pub fn life(block: [Bool]) -> Bool {
  alive = block.count(cell => cell)
  alive == 3 or (alive == 4 and block[4])
}

pub type Wire = empty | copper | head | tail

pub fn wireworld(block: [Wire]) -> Wire {
  match block[4] {
    :empty => :empty
    :head => :tail
    :tail => :copper
    :copper => if block.count(cell => cell == :head) is 1 | 2 { :head } else { :copper }
  }
}
