// Checks which symmetries a rule has, and that its steps then follow a grid's turns and flips.

import localrules { Grid, Offset, Symmetry }
import ./model/steps { Ink, Puzzle, has_symmetry, images }
import ./support/puzzles { any_puzzle, list_for }

// Returns the grid after each of the symmetry's turns and flips.
fn turns(grid: Grid<Ink>, symmetry: Symmetry) -> List<Grid<Ink>> {
  var all = List<Grid<Ink>>()
  for motion, corner in images(symmetry, Offset { x: grid.width - 1, y: grid.height() - 1 }) {
    var turned = Grid<Ink>.filled_by(corner.x.abs() + 1, corner.y.abs() + 1, (_, _) => none)
    for y, row in grid.rows {
      for x, cell in row {
        to = images(symmetry, Offset { x, y })[motion]
        turned.set(to.x - min(corner.x, 0), to.y - min(corner.y, 0), cell)
      }
    }

    all.push(turned)
  }

  all
}

expect turns(Grid<Ink>.of_rows([[0, 1, 2], [3, 4, none]]), :quarter_turns).map(grid => "{grid}")
  == ["012\n34?", "30\n41\n?2", "?43\n210", "2?\n14\n03"]

test "a rule has a symmetry just if its motions leave every situation the same" (seed: Int) {
  shortlist = any_puzzle(seed).shortlist() else return
  rules = shortlist.entries.map(entry => entry.rule)
  for symmetry in Symmetry.all {
    wanted = rules.map(rule => has_symmetry(rule.family, rule.neighborhood.offsets, symmetry))
    expect rules.map(rule => rule.has_symmetry(symmetry)) == wanted
    expect shortlist.has_symmetry(symmetry) == not wanted.has(false)
  }
}

test "a symmetric rule steps a turned grid to the turned step" (seed: Int, symmetry: Symmetry) {
  puzzle = any_puzzle(seed)
  shortlist = puzzle.shortlist() else return
  unknown_is_one_of = list_for(seed)
  for entry in shortlist.entries.filter(entry => entry.rule.has_symmetry(symmetry)) {
    for grid in [puzzle.start, puzzle.examples[0].before] {
      expect turns(grid, symmetry).map(turned => entry.rule.step(turned, unknown_is_one_of))
        == turns(entry.rule.step(grid, unknown_is_one_of), symmetry)
    }
  }
}

test "a symmetric shortlist's step turns with the grid" (seed: Int, symmetry: Symmetry) {
  puzzle = Puzzle { ..any_puzzle(seed), symmetry }
  shortlist = puzzle.shortlist() else return
  if not shortlist.has_symmetry(symmetry) { return }
  unknown_is_one_of = list_for(seed)
  for grid in [puzzle.start, puzzle.examples[0].before] {
    expect turns(grid, symmetry).map(turned => shortlist.step(turned, unknown_is_one_of))
      == turns(shortlist.step(grid, unknown_is_one_of), symmetry)
  }
}
