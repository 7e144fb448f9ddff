// A learned rule: a table with one drawn transition for each situation that it covers.

import ./evidence { Example, Place, Transition, places, transition_at }
import ./family { Family, Lens, Situation }
import ./grid { Edges, Grid }
import ./neighborhood { Neighborhood, all_known }
import ./palette { Palette }

pub type Rule<T: Key + Copy + Owned> {
  pub readonly family: Family<T>,
  pub readonly neighborhood: Neighborhood,
  pub readonly edges: Edges<T>,
  internal readonly palette: Palette<T>,
  internal readonly lens: Lens,
  rows: Map<Situation, Transition<T>>,
}

// Fills in a family's table from every transition that's fully observed in this neighborhood. The
// family has to fit them.
pub fn tabulate<T: Key + Copy + Owned>(
  examples: [Example<T>],
  family: Family<T>,
  neighborhood: Neighborhood,
  edges: Edges<T>,
) -> Rule<T> {
  palette = observed_palette(examples, neighborhood, edges)
  lens = Lens.new(family, neighborhood, palette)
  var rows = Map<Situation, Transition<T>>()
  for place in places(examples) {
    drawn = transition_at(examples, neighborhood, edges, place) else continue
    row = rows.get_or_insert(lens.situation(palette.encode(drawn.neighbors)), drawn)
    if row.outcome != drawn.outcome { panic("the chosen family doesn't fit the examples") }
  }

  Rule { family, neighborhood, edges, palette, lens, rows }
}

// This leaves out a value that's only ever an outcome, since nothing shows how that one behaves.
fn observed_palette<T: Key + Copy + Owned>(
  examples: [Example<T>],
  neighborhood: Neighborhood,
  edges: Edges<T>,
) -> Palette<T> {
  var palette = Palette<T>.new()
  for place in places(examples) {
    drawn = transition_at(examples, neighborhood, edges, place) else continue
    for value in drawn.neighbors { palette.add(value) }
  }

  palette
}

// Returns the first drawn transition for each situation that the rule covers.
pub fn Rule.transitions(self) -> List<Transition<T>> { @rows.values() }

// Takes a value for each of the neighborhood's offsets, and returns the drawn transition that's the
// same situation, if there is one.
pub fn Rule.find(self, neighbors: [T]) -> read Transition<T>? {
  from self
  require neighbors.size == @neighborhood.offsets.size

  @rows.get(@lens.situation(@palette.encode(neighbors)))
}

// Returns the drawn transition that decides the cell at (x, y), if there is one.
pub fn Rule.explain(self, grid: Grid<T>, x: Size, y: Size) -> read Transition<T>? {
  from self

  @find(try all_known(@neighborhood.around(grid, @edges, x, y)))
}

// Returns the next generation. A cell is unknown if the rule doesn't cover its situation, or if a
// neighbor that the rule looks at is unknown.
pub fn Rule.step(self, grid: Grid<T>) -> Grid<T> {
  Grid<T>.filled_by(grid.width, grid.height(), (x, y) => @explain(grid, x, y)?.outcome)
}

Rule<T: Key + Copy + Owned + Shown> is Shown {
  fn text(self) -> Text {
    cells = @neighborhood.offsets.size.with_noun("cell", "cells")
    "{@family}, over {cells}, covering {@rows.size.with_noun("situation", "situations")}"
  }
}
