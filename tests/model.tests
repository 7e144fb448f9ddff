// Checks the rules in NOTES.md on generated examples, against a slow model. The model reads the
// package's values, but calls none of its logic.

import localrules { Edges, Example, Family, Grid, Neighborhood, Offset, Rule, Shortlist, Symmetry }
import random
import ./support/automata { evolve, soup }
import ./support/puzzles { lists, random_puzzle }

pub type Ink = Int where 0 <= it <= 4

pub data Drawn { example: Int, x: Int, y: Int, neighbors: List<Ink>, outcome: Ink }

pub data Puzzle {
  examples: List<Example<Ink>>,
  largest: Neighborhood,
  edges: Edges<Ink>,
  start: Grid<Ink>,
  symmetry: Symmetry = :asymmetric,
}

pub const inks: List<Ink> = [0, 1, 2, 3, 4]

pub fn cell_at(grid: Grid<Ink>, edges: Edges<Ink>, x: Int, y: Int) -> Ink? {
  is_inside = 0 <= x < grid.width and 0 <= y < grid.rows.size
  if is_inside or edges is :wrap {
    return grid.rows[y.floor_mod(grid.rows.size)][x.floor_mod(grid.width)]
  }

  if edges is :filled(ink) { ink } else { none }
}

// Lists a cell's possible neighbors, if each unknown one is among the choices.
fn fillings(
  grid: Grid<Ink>,
  edges: Edges<Ink>,
  offsets: [Offset],
  x: Int,
  y: Int,
  choices: [Ink],
) -> List<List<Ink>> {
  var all: List<List<Ink>> = [[]]
  for offset in offsets {
    cell = cell_at(grid, edges, x + offset.x, y + offset.y)
    possible = inks.filter(ink => cell == ink or (cell is none and choices.has(ink)))
    all = all.flat_map(start => possible.map(ink => start + [ink]))
  }

  all
}

pub fn cells_around(
  grid: Grid<Ink>,
  edges: Edges<Ink>,
  offsets: [Offset],
  x: Int,
  y: Int,
) -> List<Ink?> {
  offsets.map(offset => cell_at(grid, edges, x + offset.x, y + offset.y))
}

pub fn Puzzle.drawn(self, offsets: [Offset]) -> List<Drawn> {
  var all = List<Drawn>()
  for example, pair in @examples {
    for y, row in pair.after.rows {
      for x, cell in row {
        outcome = cell else continue
        for neighbors in fillings(pair.before, @edges, offsets, x, y, []) {
          all.push(Drawn { example, x, y, neighbors, outcome })
        }
      }
    }
  }

  all
}

pub fn images(symmetry: Symmetry, offset: Offset) -> List<Offset> {
  (x, y) = (Int(offset.x), Int(offset.y))
  pairs: List<(Int, Int)> = match symmetry {
    :asymmetric => [(x, y)]
    :left_right => [(x, y), (-x, y)]
    :top_bottom => [(x, y), (x, -y)]
    :diagonal => [(x, y), (y, x)]
    :antidiagonal => [(x, y), (-y, -x)]
    :half_turn => [(x, y), (-x, -y)]
    :both_axes => [(x, y), (-x, y), (x, -y), (-x, -y)]
    :both_diagonals => [(x, y), (y, x), (-y, -x), (-x, -y)]
    :quarter_turns => [(x, y), (-y, x), (-x, -y), (y, -x)]
    :full => [(x, y), (-y, x), (-x, -y), (y, -x), (-x, y), (x, -y), (y, x), (-y, -x)]
  }

  pairs.map(pair => Offset { x: pair.0, y: pair.1 })
}

pub fn is_same(family: Family<Ink>, offsets: [Offset], one: [Ink], other: [Ink]) -> Bool {
  is_alike(family, offsets, one.map(ink => some(ink)), other.map(ink => some(ink)))
}

// Like is_same, but a cell may be unknown, and then matches only another unknown one.
fn is_alike(family: Family<Ink>, offsets: [Offset], one: [Ink?], other: [Ink?]) -> Bool {
  is_center_same = offsets.find(Offset { x: 0, y: 0 }).map(i => one[i] == other[i]) else true
  match family {
    :counts => inks.all(ink => have_as_many(one, other, ink))
    :center_and_counts => is_center_same and inks.all(ink => have_as_many(one, other, ink))
    :center_and_count_of(counted) => {
      is_center_same and have_as_many(one, other, counted) and have_as_many(one, other, none)
    }
    :lookup(symmetry) => {
      moved = offsets.map(offset => {
        images(symmetry, offset).map(image => one[offsets.find(image) else panic("not symmetric")])
      })

      motions = images(symmetry, Offset { x: 0, y: 0 }).size
      List
        .filled_by(motions, motion => moved.map(cell => cell[motion]))
        .any(cells => cells == other)
    }
  }
}

fn have_as_many(one: [Ink?], other: [Ink?], wanted: Ink?) -> Bool {
  one.count(cell => cell == wanted) == other.count(cell => cell == wanted)
}

// Plain neighbors with up to two marks, which are enough to tell any two turns or flips apart.
pub fn probes(size: Size) -> List<List<Ink>> {
  var all = List<List<Ink>>()
  for i in 0..size {
    for ink in inks {
      all.push(List.filled_by(size, at => if at == i { ink } else { 0 }))
    }

    for j in 0..size {
      all.push(List.filled_by(size, at => if at == i { 1 } else if at == j { 2 } else { 0 }))
    }
  }

  all
}

pub fn has_symmetry(family: Family<Ink>, offsets: [Offset], symmetry: Symmetry) -> Bool {
  for motion in 0..images(symmetry, Offset { x: 0, y: 0 }).size {
    order = offsets.filter_map(offset => offsets.find(images(symmetry, offset)[motion]))
    if order.size < offsets.size { return false }
    for probe in probes(offsets.size) {
      if not is_same(family, offsets, probe, order.map(i => probe[i])) { return false }
    }
  }

  true
}

pub fn Puzzle.fits(self, family: Family<Ink>, offsets: [Offset]) -> Bool {
  drawn = @drawn(offsets)
  drawn.all(one => drawn.all(other => {
    one.outcome >= other.outcome or not is_same(family, offsets, one.neighbors, other.neighbors)
  }))
}

pub fn Puzzle.decides(self, offsets: [Offset]) -> Bool { not @drawn(offsets).is_empty() }

pub fn shows(drawn: [Drawn], ink: Ink) -> Bool { drawn.any(cell => cell.neighbors.has(ink)) }

// What the drawn cells say about a situation. They say nothing about a value that they don't show.
pub fn outcome_of(rule: Rule<Ink>, drawn: [Drawn], neighbors: [Ink]) -> Ink? {
  if not neighbors.all(ink => shows(drawn, ink)) { return none }
  offsets = rule.neighborhood.offsets
  drawn.first_where(cell => is_same(rule.family, offsets, cell.neighbors, neighbors))?.outcome
}

// Whether any example has a cell in the same situation as these cells, with another outcome.
fn Puzzle.disputes(self, rule: Rule<Ink>, cells: [Ink?], outcome: Ink) -> Bool {
  offsets = rule.neighborhood.offsets
  @drawn([]).any(other => {
    around = cells_around(@examples[other.example].before, @edges, offsets, other.x, other.y)
    other.outcome != outcome and is_alike(rule.family, offsets, around, cells)
  })
}

pub fn Puzzle.step(self, rule: Rule<Ink>, grid: Grid<Ink>, choices: [Ink]) -> List<List<Ink?>> {
  drawn = @drawn(rule.neighborhood.offsets)
  List.filled_by(grid.rows.size, y => List.filled_by(grid.width, x => {
    possible = fillings(grid, @edges, rule.neighborhood.offsets, x, y, choices)
    first = try outcome_of(rule, drawn, try possible.first())
    if possible.any(cells => outcome_of(rule, drawn, cells) != first) { return none }
    around = cells_around(grid, @edges, rule.neighborhood.offsets, x, y)
    if around.has(none) and @disputes(rule, around, first) { none } else { some(first) }
  }))
}

pub fn Puzzle.rule(self) -> Rule<Ink>? {
  if localrules.learn(@examples, @largest, @edges, symmetry: @symmetry) is :rule(rule) {
    rule
  } else {
    none
  }
}

pub fn Puzzle.shortlist(self) -> Shortlist<Ink>? {
  answer = localrules.learn_shortlist(@examples, @largest, @edges, symmetry: @symmetry)
  if answer is :shortlist(found) { found } else { none }
}

test "a conflict is reported exactly when there is one, and it was really drawn" (seed: Int) {
  puzzle = random_puzzle(seed)
  match localrules.learn(puzzle.examples, puzzle.largest, puzzle.edges, effort: 1) {
    :rule(_) => expect puzzle.fits(:lookup(:asymmetric), puzzle.largest.offsets)
    :conflict(conflict) => {
      expect conflict.first.neighbors == conflict.second.neighbors
      expect conflict.first.outcome != conflict.second.outcome
      for shown in [conflict.first, conflict.second] {
        (example, x, y) = (shown.place.example, shown.place.x, shown.place.y)
        cell = Drawn { example, x, y, neighbors: shown.neighbors, outcome: shown.outcome }
        expect puzzle.drawn(puzzle.largest.offsets).has(cell)
      }
    }
  }
}

test "the conflict that's shown is the first in reading order" (seed: Int) {
  puzzle = random_puzzle(seed)
  :conflict(conflict) =
    localrules.learn(puzzle.examples, puzzle.largest, puzzle.edges, effort: 1) else return
  drawn = puzzle.drawn(puzzle.largest.offsets)
  var pairs = List<List<(Int, Int, Int)>>()
  for i, second in drawn {
    for first in drawn[..i] {
      if first.neighbors == second.neighbors and first.outcome != second.outcome {
        pairs.push([first, second].map(cell => (cell.example, cell.x, cell.y)))
      }
    }
  }

  shown = [conflict.first.place, conflict.second.place]
  expect pairs.first() == shown.map(place => (Int(place.example), Int(place.x), Int(place.y)))
}

test "a rule reproduces what was fully observed, and contradicts nothing" (seed: Int) {
  puzzle = random_puzzle(seed)
  rule = puzzle.rule() else return
  replayed = puzzle.examples.map(example => rule.step(example.before).rows)
  for cell in puzzle.drawn(puzzle.largest.offsets) {
    expect replayed[cell.example][cell.y][cell.x] == cell.outcome
  }

  for cell in puzzle.drawn([]) {
    if replayed[cell.example][cell.y][cell.x] is some(ink) { expect ink == cell.outcome }
  }
}

test "a cell gets a value exactly when the drawn cells decide it" (seed: Int) {
  puzzle = random_puzzle(seed)
  rule = puzzle.rule() else return
  expect rule.step(puzzle.start).rows == puzzle.step(rule, puzzle.start, [])
  expect rule.step(puzzle.start, [0, 1]).rows == puzzle.step(rule, puzzle.start, [0, 1])
}

test "no list contradicts a drawn cell, or changes one that's decided without it" (seed: Int) {
  puzzle = random_puzzle(seed)
  rule = puzzle.rule() else return
  for example in puzzle.examples {
    plain = rule.step(example.before)
    for choices in lists {
      for y, row in rule.step(example.before, choices).rows {
        for x, cell in row {
          if plain.rows[y][x] is some(ink) { expect cell == ink }
          if example.after.rows[y][x] is some(ink) { expect cell is none or cell == ink }
        }
      }
    }
  }
}

test "with a list, each generation has just the cells that the drawn ones decide" (seed: Int) {
  puzzle = random_puzzle(seed)
  rule = puzzle.rule() else return
  choices = lists[seed.floor_mod(lists.size)]
  for start in [puzzle.start, puzzle.examples[0].before] {
    generations = localrules.forecast(rule, start, 2, unknown_is_one_of: choices).generations
    expect generations[0].rows == puzzle.step(rule, start, choices)
    expect generations[1].rows == puzzle.step(rule, generations[0], choices)
  }
}

// Random puzzles seldom have an ink that's only drawn beside unknown cells, as 3 and 4 are here.
test "a smudged cell withholds a value from just its own situation, in any inks" (seed: Int) {
  var rng = random.new(seed)
  before = soup(12, inks[..3], seed)
  scores = [0, rng.below(2), 3]
  weights = [1, 1 + rng.below(2), 1, 1]
  after = evolve(before, block => {
    sum = [0, 1, 2, 3].sum(side => weights[side] * scores[block[2 * side + 1]])
    inks[Int(sum >= 9)]
  })

  var smudged = soup(3, inks, seed)
  smudged.set(1, 0, none)
  drawn = Grid<Ink>.filled_by(3, 3, (x, y) => if (x, y) == (1, 1) { 2 } else { none })
  start = Grid<Ink>.filled_by(3, 3, (x, y) => smudged.get(x, y).map(ink => inks[ink % 3]))
  examples = [Example.new(before, after), Example.new(smudged, drawn)]
  puzzle = Puzzle { examples, largest: Neighborhood.diamond(1), edges: :wrap, start }
  rule = puzzle.rule() else panic("a rule made the drawing")
  for grid in [start, smudged] {
    expect rule.step(grid, [0, 1]).rows == puzzle.step(rule, grid, [0, 1])
  }
}

test "a rule keeps only allowed neighbors, and needs each symmetric set of them" (seed: Int) {
  puzzle = random_puzzle(seed)
  rule = puzzle.rule() else return
  kept = rule.neighborhood.offsets
  expect kept.all(offset => puzzle.largest.offsets.has(offset))
  expect Symmetry.all.any(symmetry => {
    if rule.family is :lookup(own) and own != symmetry { return false }
    kept.all(offset => {
      orbit = images(symmetry, offset)
      orbit.all(image => kept.has(image))
        and not puzzle.fits(rule.family, kept.filter(other => not orbit.has(other)))
    })
  })
}

test "suggestions are unseen, distinct and ranked, and account for each blocked cell" (seed: Int) {
  puzzle = random_puzzle(seed)
  rule = puzzle.rule() else return
  kept = rule.neighborhood.offsets
  drawn = puzzle.drawn(kept)
  forecast = localrules.forecast(rule, puzzle.start, 2, max_suggestions: 75)
  var blocked = List<List<Ink>>()
  for grid in [puzzle.start, forecast.generations[0]] {
    for y in 0..grid.rows.size {
      for x in 0..grid.width { blocked.append(fillings(grid, puzzle.edges, kept, x, y, [])) }
    }
  }

  blocked.retain(cells => outcome_of(rule, drawn, cells) is none)
  suggestions = forecast.suggestions
  expect suggestions.sum(each => each.blocked_cells) == blocked.size
  expect suggestions.map(each => -each.blocked_cells).is_sorted()
  for i, suggestion in suggestions {
    asked = suggestion.neighbors
    expect outcome_of(rule, drawn, asked) is none
    expect not suggestions[..i].any(earlier => is_same(rule.family, kept, earlier.neighbors, asked))
    expect suggestion.blocked_cells
      == blocked.count(cells => is_same(rule.family, kept, cells, asked))
  }
}

test "the puzzles reach a conflict and every family" {
  families = List.filled_by(100, seed => random_puzzle(seed).rule().map(rule => rule.family))
  expect families.has(none) and families.has(:counts) and families.has(:center_and_counts)
  expect families.any(family => family is some(:center_and_count_of(_)))
  expect families.has(:lookup(:asymmetric))
  expect families.any(family => family is some(:lookup(symmetry)) and symmetry != :asymmetric)
}
