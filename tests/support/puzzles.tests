// Generates the puzzles that the package and the slow model both work on.

import localrules { Edges, Example, Grid, Neighborhood, Offset }
import random
import /tests/model/steps { Ink, Puzzle, cell_at }

pub fn any_puzzle(seed: Int) -> Puzzle {
  match seed.floor_mod(3) {
    0 => scribble(seed)
    1 => smudged_strip(seed)
    else => random_puzzle(seed)
  }
}

// Each outcome is a function of a weighted sum of neighbors, so that every family gets its turn. A
// few are then erased or replaced by noise.
pub fn random_puzzle(seed: Int) -> Puzzle {
  var rng = random.new(seed), examples = List<Example<Ink>>()
  ink_count = 2 + rng.below(2)
  edges = [Edges<Ink>.wrap, :unknown, :filled(rng.below(3))][rng.below(3)]
  scattered = List.filled_by(5, _ => Offset { x: rng.below(5) - 2, y: rng.below(3) - 1 })
  shapes = [
    Neighborhood.square(1),
    Neighborhood.diamond(1),
    Neighborhood.row(2),
    Neighborhood.of(scattered),
  ]
  largest = shapes[rng.below(4)]
  terms = largest.offsets.map(offset => (offset, rng.below(3)))
  scores = [0, 1, rng.below(3)]
  for _ in 0..1 + rng.below(2) {
    before = random_grid(edit rng, ink_count)
    var after = before
    for y in 0..before.height() {
      for x in 0..before.width {
        sum = terms.sum(
          ((to, weight)) => weight * scores[cell_at(before, edges, x + to.x, y + to.y) else 0]
        )
        after.set(x, y, match rng.below(60) {
          0 => rng.below(3)
          1..=3 => none
          else => sum % ink_count
        })
      }
    }

    examples.push(Example.new(before, after))
  }

  start_inks = ink_count + rng.below(4 - ink_count)
  Puzzle { examples, largest, edges, start: random_grid(edit rng, start_inks) }
}

// A few cells with no rule behind them, so that many rules fit and often tie.
pub fn scribble(seed: Int) -> Puzzle {
  var rng = random.new(seed)
  ink_count = 2 + rng.below(4)
  (width, height) = (2 + rng.below(5), 1 + rng.below(2))
  var grids = List<Grid<Ink>>()
  for count in [ink_count, 2 + rng.below(2)] {
    unknown_percent = 20 * rng.below(2)
    grids.push(smudged_grid(edit rng, width, height, count, unknown_percent))
  }

  scattered = List.filled_by(4, _ => Offset { x: rng.below(3) - 1, y: rng.below(3) - 1 })
  neighborhoods = [
    Neighborhood.row(1),
    Neighborhood.row(2),
    Neighborhood.diamond(1),
    Neighborhood.of(scattered),
  ]

  Puzzle {
    examples: Example.of_frames(grids),
    largest: neighborhoods[rng.below(4)],
    edges: [Edges<Ink>.wrap, :unknown, :filled(rng.below(ink_count))][rng.below(3)],
    start: grids[1],
  }
}

// A thin drawing with many smudges, so that many sets of neighbors are never known together.
pub fn smudged_strip(seed: Int) -> Puzzle {
  var rng = random.new(seed), grids = List<Grid<Ink>>()
  (long, short) = (6 + rng.below(12), 1 + rng.below(2))
  (width, height) = if rng.below(2) == 0 { (long, short) } else { (short, long) }
  for ink_count in [2 + rng.below(3), 2] {
    unknown_percent = 20 * rng.below(4)
    grids.push(smudged_grid(edit rng, width, height, ink_count, unknown_percent))
  }

  scattered = List.filled_by(6, _ => Offset { x: rng.below(5) - 2, y: rng.below(3) - 1 })
  neighborhoods = [Neighborhood.row(2), Neighborhood.diamond(1), Neighborhood.of(scattered)]
  Puzzle {
    examples: Example.of_frames(grids),
    largest: neighborhoods[rng.below(3)],
    edges: [Edges<Ink>.wrap, :unknown, :unknown][rng.below(3)],
    start: grids[1],
  }
}

// Lone cells with smudges near them, so that a symmetric rule has to look past the smudges.
pub fn smudged_cells(seed: Int) -> Puzzle {
  var rng = random.new(seed), examples = List<Example<Ink>>()
  for _ in 0..2 + rng.below(8) {
    var before = Grid<Ink>.filled_by(7, 1, (_, _) => none), after = before
    for x, unknown_percent in [5, 15, 40, 15, 40, 15, 5] {
      if rng.below(100) >= unknown_percent { before.set(x, 0, Int(rng.below(4) == 0)) }
    }

    after.set(3, 0, rng.below(2))
    examples.push(Example.new(before, after))
  }

  Puzzle { examples, largest: Neighborhood.row(3), edges: :unknown, start: examples[0].before }
}

fn random_grid(edit rng: random.Rng, ink_count: Int) -> Grid<Ink> {
  (width, height) = (1 + rng.below(6), 1 + rng.below(6))
  unknown_percent = 6 * rng.below(3)
  smudged_grid(edit rng, width, height, ink_count, unknown_percent)
}

fn smudged_grid(
  edit rng: random.Rng,
  width: Size,
  height: Size,
  ink_count: Int,
  unknown_percent: Int,
) -> Grid<Ink> {
  var grid = Grid<Ink>.filled_by(width, height, (_, _) => none)
  for y in 0..height {
    for x in 0..width {
      if rng.below(100) >= unknown_percent { grid.set(x, y, rng.below(ink_count)) }
    }
  }

  grid
}

// What unknown cells can be: each set of inks, and a list that repeats one.
pub const lists: List<List<Ink>> = [[0], [1], [2], [0, 1], [2, 0], [1, 2], [0, 1, 2], [1, 0, 1]]

// One of those lists, or for half of the seeds, an empty one.
pub fn list_for(seed: Int) -> List<Ink> { lists.get(seed.floor_mod(2 * lists.size)) else [] }
