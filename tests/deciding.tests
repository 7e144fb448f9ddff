// A rule can fit just by looking at unknown cells. It mustn't win over one that decides something.

import localrules { Example, Grid, Neighborhood, Offset, Symmetry, learn }
import random
import /src/drawings { frames }
import ./model/ranking { is_shortest, shapes }
import ./model/steps { Puzzle }
import ./support/automata { evolve }
import ./support/learned { rule_in }
import ./support/puzzles { smudged_cells, smudged_strip }

test "at any effort, the rule decides a drawn cell if any rule that fits does" (seed: Int) {
  puzzle = smudged_strip(seed)

  // Wherever any family fits, so does a table with no symmetry.
  is_possible = shapes(puzzle.largest.offsets, :asymmetric).any(offsets => {
    puzzle.decides(offsets) and puzzle.fits(:lookup(:asymmetric), offsets)
  })

  for effort in [1, 2, 3, 300] {
    :rule(rule) = learn(puzzle.examples, puzzle.largest, puzzle.edges, effort) else {
      expect not is_possible
      continue
    }

    next = rule.step(puzzle.examples[0].before)
    expect puzzle.drawn([]).any(cell => next.get(cell.x, cell.y) == cell.outcome) == is_possible
    expect rule.transitions().is_empty() == not is_possible
  }
}

fn fitting_tables(puzzle: Puzzle, symmetry: Symmetry) -> List<List<Offset>> {
  shapes(puzzle.largest.offsets, symmetry).filter(kept => puzzle.fits(:lookup(symmetry), kept))
}

fn check_symmetry_is_kept(puzzle: Puzzle, symmetry: Symmetry) {
  // Wherever a rule with a symmetry fits, so does a table with just that symmetry.
  (any_kind, symmetric) = (fitting_tables(puzzle, :asymmetric), fitting_tables(puzzle, symmetry))
  must_decide = any_kind.any(offsets => puzzle.decides(offsets))
  is_possible = symmetric.any(offsets => puzzle.decides(offsets) or not must_decide)
  for effort in [1, 2, 3, 300] {
    :rule(rule) = learn(puzzle.examples, puzzle.largest, puzzle.edges, effort, symmetry) else {
      expect any_kind.is_empty()
      continue
    }

    expect rule.has_symmetry(symmetry) == is_possible
    expect rule.transitions().is_empty() == not must_decide
  }
}

test "at any effort, a symmetry is only set aside if it must be" (seed: Int, symmetry: Symmetry) {
  check_symmetry_is_kept(smudged_strip(seed), symmetry)
  check_symmetry_is_kept(smudged_cells(seed), :left_right)
}

test "among the rules that decide a drawn cell, the shortest wins" (seed: Int) {
  expect is_shortest(smudged_strip(seed))
}

fn long_row(seed: Int) -> Grid<Int> {
  var rng = random.new(seed), row = Grid<Int>.filled_by(200, 1, (_, _) => none)
  for x in 0..200 { row.set(x, 0, rng.below(2)) }
  row
}

type Elementary = Int where 0 <= it <= 255

test "on one long row, a square gives what a row does" (number: Elementary, seed: Int) {
  before = long_row(seed)
  after = evolve(before, block => (number >> (4 * block[3] + 2 * block[4] + block[5])) & 1)
  examples = [Example.new(before, after)]
  wanted = rule_in(learn(examples, Neighborhood.row(1), :unknown))
  for (radius, effort) in [(1, 300), (1, 1), (3, 1)] {
    expect learn(examples, Neighborhood.square(radius), :unknown, effort) is :rule(rule)
      and rule.neighborhood == wanted.neighborhood
      and rule.step(before) == wanted.step(before)
  }
}

test "a count is found on one row, although a large square has too many shapes to try" {
  before = long_row(1)
  counted = Neighborhood.row(3).filter(offset => offset.x >= -2)
  after = Grid<Int>.filled_by(200, 1, (x, y) => {
    counted.offsets.count(offset => before.get(x + offset.x, y) == 1) % 2
  })

  // It's the row's second nearest shape of six cells, so it takes an effort of 2.
  expect learn([Example.new(before, after)], Neighborhood.square(3), :unknown, each(2, 30))
      is :rule(rule)
    and rule.family == :counts
    and rule.neighborhood == counted
}

test "it's quick to find that no rule decides a cell, even if each has its own smudges" {
  var before = Grid<Int>.filled_by(100, 100, (_, _) => 0), rng = random.new(1)
  for _ in 0..7000 { before.set(rng.below(100), rng.below(100), none) }
  examples = [0, 1].map(ink => Example.new(before, Grid<Int>.filled_by(100, 100, (_, _) => ink)))

  // The farthest cell is never known, so nothing conflicts.
  largest = Neighborhood.of(Neighborhood.square(2).offsets + [Offset { x: 100, y: 0 }])
  expect learn(examples, largest, :unknown, 1, each(:asymmetric, :left_right)) is :rule(rule)
    and rule.transitions().is_empty()
}

test "a mirrored rule is found past a smudge, where the effort only reaches a lopsided one" {
  examples = frames(["...?.", "??.??"]) + frames(["##.?.", "??#??"])
  expect learn(examples, Neighborhood.row(2), :unknown, 1, :left_right) is :rule(rule)
    and rule.neighborhood == Neighborhood.row(2).filter(offset => offset.x.abs() == 2)
}
