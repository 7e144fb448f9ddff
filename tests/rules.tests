// Checks conflicts, and a single rule's neighbors and steps, against the slow model.

import localrules { Example, Grid, Neighborhood, Symmetry, forecast, learn }
import random
import ./model/steps { Drawn, Ink, Puzzle, images, inks }
import ./support/automata { evolve, soup }
import ./support/puzzles { lists, random_puzzle }

test "a conflict is reported exactly when there is one, and it was really drawn" (seed: Int) {
  puzzle = random_puzzle(seed)
  match learn(puzzle.examples, puzzle.largest, puzzle.edges, effort: 1) {
    :rule(_) => expect puzzle.fits(:lookup(:asymmetric), puzzle.largest.offsets)
    :conflict(conflict) => {
      expect conflict.first.neighbors == conflict.second.neighbors
      expect conflict.first.outcome != conflict.second.outcome
      for shown in [conflict.first, conflict.second] {
        (example, x, y) = (shown.place.example, shown.place.x, shown.place.y)
        cell = Drawn { example, x, y, neighbors: shown.neighbors, outcome: shown.outcome }
        expect puzzle.drawn(puzzle.largest.offsets).has(cell)
      }
    }
  }
}

test "the conflict that's shown is the first in reading order" (seed: Int) {
  puzzle = random_puzzle(seed)
  :conflict(conflict) = learn(puzzle.examples, puzzle.largest, puzzle.edges, effort: 1) else return
  drawn = puzzle.drawn(puzzle.largest.offsets)
  var pairs = List<List<(Int, Int, Int)>>()
  for i, second in drawn {
    for first in drawn[..i] {
      if first.neighbors == second.neighbors and first.outcome != second.outcome {
        pairs.push([first, second].map(cell => (cell.example, cell.x, cell.y)))
      }
    }
  }

  shown = [conflict.first.place, conflict.second.place]
  expect pairs.first() == shown.map(place => (Int(place.example), Int(place.x), Int(place.y)))
}

test "a rule reproduces what was fully observed, and contradicts nothing" (seed: Int) {
  puzzle = random_puzzle(seed)
  rule = puzzle.rule() else return
  replayed = puzzle.examples.map(example => rule.step(example.before).rows)
  for cell in puzzle.drawn(puzzle.largest.offsets) {
    expect replayed[cell.example][cell.y][cell.x] == cell.outcome
  }

  for cell in puzzle.drawn([]) {
    if replayed[cell.example][cell.y][cell.x] is some(ink) { expect ink == cell.outcome }
  }
}

test "a cell gets a value exactly when the drawn cells decide it" (seed: Int) {
  puzzle = random_puzzle(seed)
  rule = puzzle.rule() else return
  expect rule.step(puzzle.start).rows == puzzle.step(rule, puzzle.start, [])
  expect rule.step(puzzle.start, [0, 1]).rows == puzzle.step(rule, puzzle.start, [0, 1])
}

test "no list contradicts a drawn cell, or changes one that's decided without it" (seed: Int) {
  puzzle = random_puzzle(seed)
  rule = puzzle.rule() else return
  for example in puzzle.examples {
    plain = rule.step(example.before)
    for unknown_is_one_of in lists {
      for y, row in rule.step(example.before, unknown_is_one_of).rows {
        for x, cell in row {
          if plain.rows[y][x] is some(ink) { expect cell == ink }
          if example.after.rows[y][x] is some(ink) { expect cell is none or cell == ink }
        }
      }
    }
  }
}

test "with a list, each generation has just the cells that the drawn ones decide" (seed: Int) {
  puzzle = random_puzzle(seed)
  rule = puzzle.rule() else return
  unknown_is_one_of = lists[seed.floor_mod(lists.size)]
  for start in [puzzle.start, puzzle.examples[0].before] {
    generations = forecast(rule, start, 2, unknown_is_one_of: unknown_is_one_of).generations
    expect generations[0].rows == puzzle.step(rule, start, unknown_is_one_of)
    expect generations[1].rows == puzzle.step(rule, generations[0], unknown_is_one_of)
  }
}

// Random puzzles seldom have an ink that's only drawn beside unknown cells, as 3 and 4 are here.
test "a smudged cell withholds a value from just its own situation, in any inks" (seed: Int) {
  var rng = random.new(seed)
  before = soup(12, inks[..3], seed)
  scores = [0, rng.below(2), 3]
  weights = [1, 1 + rng.below(2), 1, 1]
  after = evolve(before, block => {
    sum = [0, 1, 2, 3].sum(side => weights[side] * scores[block[2 * side + 1]])
    inks[Int(sum >= 9)]
  })

  var smudged = soup(3, inks, seed)
  smudged.set(1, 0, none)
  drawn = Grid<Ink>.filled_by(3, 3, (x, y) => if (x, y) == (1, 1) { 2 } else { none })
  start = Grid<Ink>.filled_by(3, 3, (x, y) => smudged.get(x, y).map(ink => inks[ink % 3]))
  examples = [Example.new(before, after), Example.new(smudged, drawn)]
  puzzle = Puzzle { examples, largest: Neighborhood.diamond(1), edges: :wrap, start }
  rule = puzzle.rule() else panic("a rule made the drawing")
  for grid in [start, smudged] {
    expect rule.step(grid, [0, 1]).rows == puzzle.step(rule, grid, [0, 1])
  }
}

test "a rule keeps only allowed neighbors, and needs each symmetric set of them" (seed: Int) {
  puzzle = random_puzzle(seed)
  rule = puzzle.rule() else return
  kept = rule.neighborhood.offsets
  expect kept.all(offset => puzzle.largest.offsets.has(offset))
  expect Symmetry.all.any(symmetry => {
    if rule.family is :lookup(own) and own != symmetry { return false }
    kept.all(offset => {
      orbit = images(symmetry, offset)
      orbit.all(image => kept.has(image))
        and not puzzle.fits(rule.family, kept.filter(other => not orbit.has(other)))
    })
  })
}

test "the puzzles reach a conflict and every family" {
  families = List.filled_by(100, seed => random_puzzle(seed).rule().map(rule => rule.family))
  expect families.has(none) and families.has(:counts) and families.has(:center_and_counts)
  expect families.any(family => family is some(:center_and_count_of(_)))
  expect families.has(:lookup(:asymmetric))
  expect families.any(family => family is some(:lookup(symmetry)) and symmetry != :asymmetric)
}
