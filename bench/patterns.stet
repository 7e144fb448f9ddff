// The drawings that are timed. Each one wraps.

import localrules { Example, Grid, Neighborhood }
import random

pub fn noise(side: Size, colors: Size, seed: Int) -> Grid<Int> {
  var rng = random.new(seed), grid = Grid<Int>.filled_by(side, side, (_, _) => none)
  for y in 0..side {
    for x in 0..side { grid.set(x, y, rng.below(colors)) }
  }

  grid
}

// One noise followed by another, with no rule behind it.
pub fn unrelated(side: Size, colors: Size) -> Example<Int> {
  Example.new(noise(side, colors, 1), noise(side, colors, 2))
}

// Returns an example for each step. `next` gets the shape's cells, so the center is first.
pub fn film(
  start: Grid<Int>,
  steps: Size,
  shape: Neighborhood,
  next: pure fn([Int]) -> Int,
) -> List<Example<Int>> {
  var frames: List<Grid<Int>> = [start]
  for i in 0..steps {
    frames.push(Grid<Int>.filled_by(start.width, start.height(), (x, y) => {
      next(shape.offsets.filter_map(to => frames[i].look(x + to.x, y + to.y, :wrap)))
    }))
  }

  Example.of_frames(frames)
}

pub fn life(side: Size) -> Example<Int> {
  steps = film(noise(side, 2, 1), 1, Neighborhood.square(1), cells => {
    Int(cells.sum() == 3 or (cells.sum() == 4 and cells[0] == 1))
  })

  steps[0]
}

// Four frames of the demo's crystal.
pub fn crystal(side: Size) -> List<Example<Int>> {
  seed = Grid<Int>.filled_by(side, side, (x, y) => Int(x == y == side / 2))
  film(seed, 3, Neighborhood.diamond(1), cells => Int(cells[0] == 1 or cells.sum() == 1))
}

// Four frames in which a cell takes the next color if one of the four beside it has that color.
pub fn cycle(side: Size, colors: Size) -> List<Example<Int>> {
  film(noise(side, colors, 1), 3, Neighborhood.diamond(1), cells => {
    next = (cells[0] + 1) % colors
    if cells.has(next) { next } else { cells[0] }
  })
}

// One step of a majority vote over a square, from noise that fades from 0 to 1.
pub fn vote(radius: Size) -> List<Example<Int>> {
  levels = noise(64, 64, 1)
  fade =
    Grid<Int>.filled_by(64, 64, (x, y) => levels.get(x, y).map(level => Int(level < 2 * x - 32)))
  film(fade, 1, Neighborhood.square(radius), cells => Int(2 * cells.sum() > cells.size))
}

// One step in which 0 becomes 1 if a 1 is around it, and every other color becomes the next.
pub fn sparks(colors: Size) -> List<Example<Int>> {
  var start = noise(64, colors, 1)
  start.set(0, 0, 0)
  start.set(1, 0, 1)
  film(start, 1, Neighborhood.square(1), cells => {
    if cells[0] == 0 { Int(cells.has(1)) } else { (cells[0] + 1) % colors }
  })
}
