// Checks that the shortest rule wins, and the order of ties, by measuring every rule as NOTES.md
// says to.

import localrules { Edges, Example, Grid, Neighborhood, Symmetry }
import ./model/ranking { candidates, is_shortest, rank }
import ./model/steps { Ink, Puzzle }
import ./support/puzzles { random_puzzle, scribble }

test "no rule is shorter than the one that's learned from a scribble" (seed: Int) {
  expect is_shortest(scribble(seed))
}

test "no rule is shorter than the one that's learned from a drawing with a rule behind it" (
  seed: Int,
) {
  expect is_shortest(random_puzzle(seed))
}

test "of the rules with a named symmetry, the shortest wins" (seed: Int, symmetry: Symmetry) {
  expect is_shortest(Puzzle { ..scribble(seed), symmetry })
  expect is_shortest(Puzzle { ..random_puzzle(seed), symmetry })
}

fn on_row(before: [Ink], after: [Ink], radius: Size, edges: Edges<Ink>) -> Puzzle {
  grids = [before, after].map(row => Grid<Ink>.filled_by(row.size, 1, (x, _) => row[x]))
  largest = Neighborhood.row(radius)
  Puzzle { examples: Example.of_frames(grids), largest, edges, start: grids[1] }
}

// Only about one scribble in a thousand has such a tie.
test "between the counts of two values, a tie goes to less symmetry" {
  expect is_shortest(on_row([2, 2, 2, 0, 3], [1, 0, 1, 1, 0], 2, :filled(3)))
  expect is_shortest(on_row([0, 3, 1, 3, 3, 2], [0, 0, 1, 1, 0, 0], 2, :unknown))
}

// These are as rare.
test "a tie between one value's count and a lookup table goes to the count" {
  puzzle = on_row([2, 3, 2, 0, 2], [2, 1, 0, 2, 0], 2, :filled(2))
  expect is_shortest(puzzle) and puzzle.rule()?.family is some(:center_and_count_of(_))
}

test "a shorter rule doesn't win if it has a neighbor that it could do without" {
  // Counting whole rows takes 2 situations and 2 sets of neighbors, but doesn't need the center.
  grids = [Grid<Ink>.of_rows([[0, 1], [2, 3]]), Grid<Ink>.of_rows([[0, 0], [1, 1]])]
  row = Neighborhood.row(1)
  puzzle = Puzzle {
    examples: Example.of_frames(grids),
    largest: row,
    edges: :filled(4),
    start: grids[1],
  }

  expect puzzle.fits(:counts, row.offsets) and puzzle.fits(:counts, row.offsets[1..])
  expect rank(puzzle, :counts, :left_right, row.offsets).0 == 4
  expect candidates(puzzle).all(candidate => candidate.rank.0 >= 5) and is_shortest(puzzle)
}
