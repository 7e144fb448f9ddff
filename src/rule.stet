// A learned rule: a table with one drawn transition for each situation that it covers.

import ./evidence { Example, Place, Transition, places, transition_at }
import ./family { Family, Lens, Situation }
import ./grid { Edges, Grid }
import ./neighborhood { Neighborhood, all_known }
import ./palette { Code, Palette, unknown_code }

pub type Rule<T: Key + Copy + Owned> {
  pub readonly family: Family<T>,
  pub readonly neighborhood: Neighborhood,
  pub readonly edges: Edges<T>,
  internal readonly palette: Palette<T>,
  internal readonly lens: Lens,
  rows: Map<Situation, Transition<T>>,
}

// Fills in a family's table from every transition that's fully observed in this neighborhood. The
// family has to fit them.
pub fn tabulate<T: Key + Copy + Owned>(
  examples: [Example<T>],
  family: Family<T>,
  neighborhood: Neighborhood,
  edges: Edges<T>,
) -> Rule<T> {
  palette = observed_palette(examples, neighborhood, edges)
  lens = Lens.new(family, neighborhood, palette)
  var rows = Map<Situation, Transition<T>>()
  for place in places(examples) {
    drawn = transition_at(examples, neighborhood, edges, place) else continue
    row = rows.get_or_insert(lens.situation(palette.encode(drawn.neighbors)), drawn)
    if row.outcome != drawn.outcome { panic("the chosen family doesn't fit the examples") }
  }

  Rule { family, neighborhood, edges, palette, lens, rows }
}

// This leaves out a value that's only ever an outcome, since nothing shows how that one behaves.
fn observed_palette<T: Key + Copy + Owned>(
  examples: [Example<T>],
  neighborhood: Neighborhood,
  edges: Edges<T>,
) -> Palette<T> {
  var palette = Palette<T>.new()
  for place in places(examples) {
    drawn = transition_at(examples, neighborhood, edges, place) else continue
    for value in drawn.neighbors { palette.add(value) }
  }

  palette
}

// Returns the first drawn transition for each situation that the rule covers.
pub fn Rule.transitions(self) -> List<Transition<T>> { @rows.values() }

// Takes a value for each of the neighborhood's offsets, and returns the drawn transition that's the
// same situation, if there is one.
pub fn Rule.find(self, neighbors: [T]) -> read Transition<T>? {
  from self
  require neighbors.size == @neighborhood.offsets.size

  @rows.get(@lens.situation(@palette.encode(neighbors)))
}

// Returns the drawn transition that decides the cell at (x, y), if there is one.
pub fn Rule.explain(self, grid: Grid<T>, x: Size, y: Size) -> read Transition<T>? {
  from self

  @find(try all_known(@neighborhood.around(grid, @edges, x, y)))
}

// Returns the next generation. A cell is unknown if the rule doesn't cover its situation, or if a
// neighbor that the rule looks at is unknown.
//
// An unknown cell could be anything, unless `unknown_is_one_of` lists what it can be. Then a cell
// with unknown neighbors is still decided if the rule covers every possibility and they all agree.
pub fn Rule.step(self, grid: Grid<T>, unknown_is_one_of: [T] = []) -> Grid<T> {
  Grid<T>.filled_by(grid.width, grid.height(), (x, y) => @next_cell(grid, x, y, unknown_is_one_of))
}

fn Rule.next_cell(self, grid: Grid<T>, x: Size, y: Size, unknown_is_one_of: [T]) -> T? {
  if @explain(grid, x, y) is some(drawn) { return some(drawn.outcome) }
  if unknown_is_one_of.is_empty() { return none }
  @agreed_outcome(@neighborhood.around(grid, @edges, x, y), @palette.encode(unknown_is_one_of))
}

// Fills in the unknown cells one at a time. Fillings that are the same situation are merged, and
// the first uncovered one ends the search, so the table's size bounds the work.
fn Rule.agreed_outcome(self, cells: [T?], choices: [Code]) -> T? {
  codes = cells.map(cell => cell.map(value => @palette.code(value)) else unknown_code)
  var pending: List<Situation> = [@lens.situation(codes)]
  var seen = Set<Situation>(), agreed: T? = none
  while pending.pop() is some(situation) {
    if situation.find(unknown_code) is some(hole) {
      for choice in choices {
        var filled = situation
        filled[hole] = choice
        next = @lens.situation(filled)
        if seen.add(next) { pending.push(next) }
      }
    } else {
      drawn = try @rows.get(situation)
      if agreed is some(outcome) and outcome != drawn.outcome { return none }
      agreed = some(drawn.outcome)
    }
  }

  agreed
}

Rule<T: Key + Copy + Owned + Shown> is Shown {
  fn text(self) -> Text {
    cells = @neighborhood.offsets.size.with_noun("cell", "cells")
    "{@family}, over {cells}, covering {@rows.size.with_noun("situation", "situations")}"
  }
}
