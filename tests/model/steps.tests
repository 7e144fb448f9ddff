// The slow model of a rule: its situations, whether it fits, and its steps. The model reads the
// package's values, but calls none of its logic.

import localrules {
  Edges, Example, Family, Grid, Neighborhood, Offset, Rule, Shortlist, Symmetry, learn,
  learn_shortlist,
}

pub type Ink = Int where 0 <= it <= 4

pub data Drawn { example: Int, x: Int, y: Int, neighbors: List<Ink>, outcome: Ink }

pub data Puzzle {
  examples: List<Example<Ink>>,
  largest: Neighborhood,
  edges: Edges<Ink>,
  start: Grid<Ink>,
  symmetry: Symmetry = :asymmetric,
}

pub const inks: List<Ink> = [0, 1, 2, 3, 4]

pub fn cell_at(grid: Grid<Ink>, edges: Edges<Ink>, x: Int, y: Int) -> Ink? {
  is_inside = 0 <= x < grid.width and 0 <= y < grid.rows.size
  if is_inside or edges is :wrap {
    return grid.rows[y.floor_mod(grid.rows.size)][x.floor_mod(grid.width)]
  }

  if edges is :filled(ink) { ink } else { none }
}

// Lists a cell's possible neighbors, if each unknown one is in `unknown_is_one_of`.
pub fn fillings(
  grid: Grid<Ink>,
  edges: Edges<Ink>,
  offsets: [Offset],
  x: Int,
  y: Int,
  unknown_is_one_of: [Ink],
) -> List<List<Ink>> {
  var all: List<List<Ink>> = [[]]
  for offset in offsets {
    cell = cell_at(grid, edges, x + offset.x, y + offset.y)
    possible = inks.filter(ink => cell == ink or (cell is none and unknown_is_one_of.has(ink)))
    all = all.flat_map(start => possible.map(ink => start + [ink]))
  }

  all
}

pub fn cells_around(
  grid: Grid<Ink>,
  edges: Edges<Ink>,
  offsets: [Offset],
  x: Int,
  y: Int,
) -> List<Ink?> {
  offsets.map(offset => cell_at(grid, edges, x + offset.x, y + offset.y))
}

pub fn Puzzle.drawn(self, offsets: [Offset]) -> List<Drawn> {
  var all = List<Drawn>()
  for example, pair in @examples {
    for y, row in pair.after.rows {
      for x, cell in row {
        outcome = cell else continue
        for neighbors in fillings(pair.before, @edges, offsets, x, y, []) {
          all.push(Drawn { example, x, y, neighbors, outcome })
        }
      }
    }
  }

  all
}

pub fn images(symmetry: Symmetry, offset: Offset) -> List<Offset> {
  (x, y) = (Int(offset.x), Int(offset.y))
  pairs: List<(Int, Int)> = match symmetry {
    :asymmetric => [(x, y)]
    :left_right => [(x, y), (-x, y)]
    :top_bottom => [(x, y), (x, -y)]
    :diagonal => [(x, y), (y, x)]
    :antidiagonal => [(x, y), (-y, -x)]
    :half_turn => [(x, y), (-x, -y)]
    :both_axes => [(x, y), (-x, y), (x, -y), (-x, -y)]
    :both_diagonals => [(x, y), (y, x), (-y, -x), (-x, -y)]
    :quarter_turns => [(x, y), (-y, x), (-x, -y), (y, -x)]
    :full => [(x, y), (-y, x), (-x, -y), (y, -x), (-x, y), (x, -y), (y, x), (-y, -x)]
  }

  pairs.map(pair => Offset { x: pair.0, y: pair.1 })
}

pub fn is_same(family: Family<Ink>, offsets: [Offset], one: [Ink], other: [Ink]) -> Bool {
  is_alike(family, offsets, one.map(ink => some(ink)), other.map(ink => some(ink)))
}

// Like is_same, but a cell may be unknown, and then matches only another unknown one.
fn is_alike(family: Family<Ink>, offsets: [Offset], one: [Ink?], other: [Ink?]) -> Bool {
  is_center_same = offsets.find(Offset { x: 0, y: 0 }).map(i => one[i] == other[i]) else true
  match family {
    :counts => inks.all(ink => have_as_many(one, other, ink))
    :center_and_counts => is_center_same and inks.all(ink => have_as_many(one, other, ink))
    :center_and_count_of(counted) => {
      is_center_same and have_as_many(one, other, counted) and have_as_many(one, other, none)
    }
    :lookup(symmetry) => {
      moved = offsets.map(offset => {
        images(symmetry, offset).map(image => one[offsets.find(image) else panic("not symmetric")])
      })

      motions = images(symmetry, Offset { x: 0, y: 0 }).size
      List
        .filled_by(motions, motion => moved.map(cell => cell[motion]))
        .any(cells => cells == other)
    }
  }
}

fn have_as_many(one: [Ink?], other: [Ink?], wanted: Ink?) -> Bool {
  one.count(cell => cell == wanted) == other.count(cell => cell == wanted)
}

// Plain neighbors with up to two marks, which are enough to tell any two turns or flips apart.
pub fn probes(size: Size) -> List<List<Ink>> {
  var all = List<List<Ink>>()
  for i in 0..size {
    for ink in inks {
      all.push(List.filled_by(size, at => if at == i { ink } else { 0 }))
    }

    for j in 0..size {
      all.push(List.filled_by(size, at => if at == i { 1 } else if at == j { 2 } else { 0 }))
    }
  }

  all
}

pub fn has_symmetry(family: Family<Ink>, offsets: [Offset], symmetry: Symmetry) -> Bool {
  for motion in 0..images(symmetry, Offset { x: 0, y: 0 }).size {
    order = offsets.filter_map(offset => offsets.find(images(symmetry, offset)[motion]))
    if order.size < offsets.size { return false }
    for probe in probes(offsets.size) {
      if not is_same(family, offsets, probe, order.map(i => probe[i])) { return false }
    }
  }

  true
}

pub fn Puzzle.fits(self, family: Family<Ink>, offsets: [Offset]) -> Bool {
  drawn = @drawn(offsets)
  drawn.all(one => drawn.all(other => {
    one.outcome >= other.outcome or not is_same(family, offsets, one.neighbors, other.neighbors)
  }))
}

pub fn Puzzle.decides(self, offsets: [Offset]) -> Bool { not @drawn(offsets).is_empty() }

pub fn shows(drawn: [Drawn], ink: Ink) -> Bool { drawn.any(cell => cell.neighbors.has(ink)) }

// What the drawn cells say about a situation. They say nothing about a value that they don't show.
pub fn outcome_of(rule: Rule<Ink>, drawn: [Drawn], neighbors: [Ink]) -> Ink? {
  if not neighbors.all(ink => shows(drawn, ink)) { return none }
  offsets = rule.neighborhood.offsets
  drawn.first_where(cell => is_same(rule.family, offsets, cell.neighbors, neighbors))?.outcome
}

// Whether any example has a cell in the same situation as these cells, with another outcome.
fn Puzzle.disputes(self, rule: Rule<Ink>, cells: [Ink?], outcome: Ink) -> Bool {
  offsets = rule.neighborhood.offsets
  @drawn([]).any(other => {
    around = cells_around(@examples[other.example].before, @edges, offsets, other.x, other.y)
    other.outcome != outcome and is_alike(rule.family, offsets, around, cells)
  })
}

pub fn Puzzle.step(
  self,
  rule: Rule<Ink>,
  grid: Grid<Ink>,
  unknown_is_one_of: [Ink],
) -> List<List<Ink?>> {
  drawn = @drawn(rule.neighborhood.offsets)
  List.filled_by(grid.rows.size, y => List.filled_by(grid.width, x => {
    possible = fillings(grid, @edges, rule.neighborhood.offsets, x, y, unknown_is_one_of)
    first = try outcome_of(rule, drawn, try possible.first())
    if possible.any(cells => outcome_of(rule, drawn, cells) != first) { return none }
    around = cells_around(grid, @edges, rule.neighborhood.offsets, x, y)
    if around.has(none) and @disputes(rule, around, first) { none } else { some(first) }
  }))
}

// These two give the package's answers, for a test to compare with the model's.
pub fn Puzzle.rule(self) -> Rule<Ink>? {
  if learn(@examples, @largest, @edges, symmetry: @symmetry) is :rule(rule) { rule } else { none }
}

pub fn Puzzle.shortlist(self) -> Shortlist<Ink>? {
  answer = learn_shortlist(@examples, @largest, @edges, symmetry: @symmetry)
  if answer is :shortlist(found) { found } else { none }
}

pub fn agreed_step(
  puzzle: Puzzle,
  shortlist: Shortlist<Ink>,
  grid: Grid<Ink>,
  unknown_is_one_of: [Ink],
) -> Grid<Ink> {
  steps = shortlist.entries.map(entry => puzzle.step(entry.rule, grid, unknown_is_one_of))
  Grid<Ink>.filled_by(grid.width, grid.height(), (x, y) => {
    if Set.of(steps.map(rows => rows[y][x])).keys() is [only] { only } else { none }
  })
}
