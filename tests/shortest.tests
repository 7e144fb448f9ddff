// Checks that the shortest rule wins, and the order of ties, by measuring every rule as NOTES.md
// says to.

import localrules { Edges, Example, Family, Grid, Neighborhood, Offset, Symmetry }
import ./model { Ink, Puzzle, cells_around, has_symmetry, images, inks, is_same }
import ./support/puzzles { random_puzzle, scribble }

// The length, the number of cells, how complex the family is and how many motions the symmetry has.
pub type Rank = (Int, Int, Int, Int)

pub data Candidate { family: Family<Ink>, offsets: List<Offset>, rank: Rank }

// Lists the parts of a neighborhood that have this symmetry, each after all the parts inside it.
pub fn shapes(largest: [Offset], symmetry: Symmetry) -> List<List<Offset>> {
  var all: List<List<Offset>> = [[]]
  for offset in largest { all += all.map(shape => shape + [offset]) }
  all.filter(shape => shape.all(offset => images(symmetry, offset).all(image => shape.has(image))))
}

// The different drawn cells, each as its allowed neighbors and its outcome.
fn distinct_cells(puzzle: Puzzle) -> Set<(List<Ink?>, Ink)> {
  Set.of(puzzle.drawn([]).map(cell => {
    before = puzzle.examples[cell.example].before
    (cells_around(before, puzzle.edges, puzzle.largest.offsets, cell.x, cell.y), cell.outcome)
  }))
}

fn rank(puzzle: Puzzle, family: Family<Ink>, symmetry: Symmetry, offsets: [Offset]) -> Rank {
  var situations = List<List<Ink>>(), sets = List<Offset>()
  for cell in puzzle.drawn(offsets) {
    if not situations.any(seen => is_same(family, offsets, seen, cell.neighbors)) {
      situations.push(cell.neighbors)
    }
  }

  for offset in offsets {
    if not images(symmetry, offset).any(image => sets.has(image)) { sets.push(offset) }
  }

  undecided = distinct_cells(puzzle).count(((cells, _)) => {
    offsets.any(
      offset => cells[puzzle.largest.offsets.find(offset) else panic("not allowed")] is none
    )
  })

  complexity = match family {
    :counts => 0
    :center_and_counts => 1
    :center_and_count_of(_) => 2
    :lookup(_) => 3
  }

  motions = images(symmetry, Offset { x: 0, y: 0 }).size
  (situations.size + sets.size + undecided, offsets.size, complexity, motions)
}

pub fn drawn_inks(puzzle: Puzzle) -> List<Ink> {
  cells = distinct_cells(puzzle)
  inks.filter(ink => cells.any(((around, outcome)) => outcome == ink or around.has(ink)))
}

// Lists every rule that fits, and has no neighbors that it could do without.
fn candidates(puzzle: Puzzle) -> List<Candidate> {
  countable = drawn_inks(puzzle)
  var all = List<Candidate>()
  for symmetry in Symmetry.all {
    var families: List<Family<Ink>> = [:counts, :center_and_counts, :lookup(symmetry)]
    for ink in countable { families.push(:center_and_count_of(ink)) }
    symmetric = shapes(puzzle.largest.offsets, symmetry)
    for family in families {
      var fitting = List<List<Offset>>()
      for offsets in symmetric {
        if fitting.any(part => part.all(offset => offsets.has(offset))) { continue }
        if not puzzle.fits(family, offsets) { continue }
        fitting.push(offsets)
        all.push(Candidate { family, offsets, rank: rank(puzzle, family, symmetry, offsets) })
      }
    }
  }

  all
}

pub fn in_the_running(puzzle: Puzzle) -> List<Candidate> {
  all = candidates(puzzle)
  deciding = all.filter(candidate => puzzle.decides(candidate.offsets))
  running = if deciding.is_empty() { all } else { deciding }
  symmetric = running.filter(each => has_symmetry(each.family, each.offsets, puzzle.symmetry))
  if symmetric.is_empty() { running } else { symmetric }
}

pub fn is_shortest(puzzle: Puzzle) -> Bool {
  all = in_the_running(puzzle)
  rule = puzzle.rule() else return all.is_empty()
  best = all.map(candidate => candidate.rank).min() else return false
  all.has(Candidate { family: rule.family, offsets: rule.neighborhood.offsets, rank: best })
}

test "no rule is shorter than the one that's learned from a scribble" (seed: Int) {
  expect is_shortest(scribble(seed))
}

test "nor is one shorter when the drawing has a rule behind it" (seed: Int) {
  expect is_shortest(random_puzzle(seed))
}

test "of the rules with a named symmetry, the shortest wins" (seed: Int, symmetry: Symmetry) {
  expect is_shortest(Puzzle { ..scribble(seed), symmetry })
  expect is_shortest(Puzzle { ..random_puzzle(seed), symmetry })
}

fn on_row(before: [Ink], after: [Ink], radius: Size, edges: Edges<Ink>) -> Puzzle {
  grids = [before, after].map(row => Grid<Ink>.filled_by(row.size, 1, (x, _) => row[x]))
  largest = Neighborhood.row(radius)
  Puzzle { examples: Example.of_frames(grids), largest, edges, start: grids[1] }
}

// Only about one scribble in a thousand has such a tie.
test "between the counts of two values, a tie goes to less symmetry" {
  expect is_shortest(on_row([2, 2, 2, 0, 3], [1, 0, 1, 1, 0], 2, :filled(3)))
  expect is_shortest(on_row([0, 3, 1, 3, 3, 2], [0, 0, 1, 1, 0, 0], 2, :unknown))
}

// These are as rare.
test "a tie between one value's count and a lookup table goes to the count" {
  puzzle = on_row([2, 3, 2, 0, 2], [2, 1, 0, 2, 0], 2, :filled(2))
  expect is_shortest(puzzle) and puzzle.rule()?.family is some(:center_and_count_of(_))
}

test "a shorter rule doesn't win if it has a neighbor that it could do without" {
  // Counting whole rows takes 2 situations and 2 sets of neighbors, but doesn't need the center.
  grids = [Grid<Ink>.of_rows([[0, 1], [2, 3]]), Grid<Ink>.of_rows([[0, 0], [1, 1]])]
  row = Neighborhood.row(1)
  puzzle = Puzzle {
    examples: Example.of_frames(grids),
    largest: row,
    edges: :filled(4),
    start: grids[1],
  }

  expect puzzle.fits(:counts, row.offsets) and puzzle.fits(:counts, row.offsets[1..])
  expect rank(puzzle, :counts, :left_right, row.offsets).0 == 4
  expect candidates(puzzle).all(candidate => candidate.rank.0 >= 5) and is_shortest(puzzle)
}
