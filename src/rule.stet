// A learned rule: a table with one drawn transition for each situation that it covers.

part proofs/rule

import ./evidence { Example, Place, Transition, fits, is_shown, places, transition_at }
import ./family {
  Family, Lens, Situation, key_keeps_code, keys_follow_the_family, lens_suits_its_neighborhood,
  turned_codes_share_a_key,
}
import ./fillings { a_next_cell_is_no_guess, is_next_cell, settle_open_cells }
import ./grid { Edges, Grid }
import ./neighborhood { Neighborhood, Offset, all_known, center }
import ./palette { Code, Palette, uncounted_code, unknown_code }
import ./symmetry { Motion, Symmetry, neighbors_turn_with_the_grid }

pub type Rule<T: Key + Copy + Owned> {
  pub readonly family: Family<T>,
  pub readonly neighborhood: Neighborhood,
  pub readonly edges: Edges<T>,
  internal readonly palette: Palette<T>,
  internal readonly lens: Lens,
  internal readonly rows: Map<Situation, Transition<T>>,
  // The outcomes that were drawn for each situation that has unknown cells in it. These only ever
  // withhold a value.
  partly_observed: Map<Situation, Set<T>>,
}
  claim @lens.is_for(@family, @neighborhood, @palette) and @lens.suits(@neighborhood.offsets.size)
  claim every situation, row in @rows {
    row.neighbors.size == @neighborhood.offsets.size
      and @palette.has_all(row.neighbors)
      and situation == @key_of(row.neighbors)
  }

// Fills in a family's table from every transition that's fully observed in this neighborhood. The
// family has to fit them, so the panic below is proved never to happen. It needn't fit the other
// drawn cells, which are kept apart.
internal fn tabulate<T: Key + Copy + Owned>(
  examples: [Example<T>],
  family: Family<T>,
  neighborhood: Neighborhood,
  edges: Edges<T>,
) -> Rule<T> {
  proved require family.suits(neighborhood), fits(family, examples, neighborhood, edges)
  claim never panics
  claim result.family == family and result.neighborhood == neighborhood and result.edges == edges
  claim result.comes_from(examples) and result.covers(examples)

  palette = observed_palette(examples, neighborhood, edges)
  lens = Lens.new(family, neighborhood, palette)
  proof lens_suits_its_neighborhood(lens, family, neighborhood, palette)
  var rows = Map<Situation, Transition<T>>(), partly_observed = Map<Situation, Set<T>>()
  cells = places(examples)
  for done, place in cells {
    invariant every situation, row in rows {
      row.was_drawn(examples, neighborhood, edges)
        and situation == lens.key(palette.codes_of(row.neighbors))
    }

    invariant every earlier in cells[..done] {
      pair = examples[earlier.example]
      if transition_at(examples, neighborhood, edges, earlier) is some(drawn) {
        rows.get(lens.key(palette.codes_of(drawn.neighbors)))?.outcome == some(drawn.outcome)
      } else if pair.after.get(earlier.x, earlier.y) is some(outcome) {
        around = neighborhood.around(pair.before, edges, earlier.x, earlier.y)
        situation = partial_situation(around, family, neighborhood, palette, lens)
        partly_observed.get(situation) is some(outcomes) and outcomes.has(outcome)
      }
    }

    example = examples[place.example]
    if transition_at(examples, neighborhood, edges, place) is some(drawn) {
      row = rows.get_or_insert(lens.situation(palette.encode(drawn.neighbors)), drawn)
      proof keys_follow_the_family(
        lens, family, neighborhood, palette, palette, row.neighbors, drawn.neighbors,
      )
      if row.outcome != drawn.outcome { panic("the chosen family doesn't fit the examples") }
    } else if example.after.get(place.x, place.y) is some(outcome) {
      around = neighborhood.around(example.before, edges, place.x, place.y)
      situation = partial_situation(around, family, neighborhood, palette, lens)
      partly_observed.get_or_insert(situation, Set()).add(outcome)
    }
  }

  Rule { family, neighborhood, edges, palette, lens, rows, partly_observed }
}

// The key for a partly observed cell. A count of one value merges all the others here, even one
// that was never shown, since keeping it apart would show a disputed cell as certain.
fn partial_situation<T: Key + Copy + Owned>(
  cells: [T?],
  family: Family<T>,
  neighborhood: Neighborhood,
  palette: Palette<T>,
  lens: Lens,
) -> Situation {
  proved require cells.size == neighborhood.offsets.size, lens.suits(cells.size)
  claim never panics

  var codes = palette.encode_cells(cells)
  if family is :center_and_count_of(counted) {
    for i, offset in neighborhood.offsets {
      if offset != center and cells[i] is some(value) and value != counted {
        codes[i] = uncounted_code
      }
    }
  }

  lens.situation(codes)
}

// This leaves out a value that's only ever an outcome, since nothing shows how that one behaves.
fn observed_palette<T: Key + Copy + Owned>(
  examples: [Example<T>],
  neighborhood: Neighborhood,
  edges: Edges<T>,
) -> Palette<T> {
  claim every value: T {
    result.has(value) == is_shown(value, examples, neighborhood, edges)
  }

  var palette = Palette<T>.new()
  cells = places(examples)
  for done, place in cells {
    invariant every value: T {
      if palette.has(value) { is_shown(value, examples, neighborhood, edges) }
    }

    invariant every drawn: Transition<T> {
      if drawn.was_drawn(examples, neighborhood, edges) and cells[..done].has(drawn.place) {
        palette.has_all(drawn.neighbors)
      }
    }

    drawn = transition_at(examples, neighborhood, edges, place) else continue
    palette.add_all(drawn.neighbors)
  }

  palette
}

// Returns the first drawn transition for each situation that the rule covers.
pub fn Rule.transitions(self) -> List<Transition<T>> { @rows.values() }

// Whether each of the symmetry's turns and flips maps the kept neighbors onto themselves, and
// leaves every situation the same one, whatever the values.
pub fn Rule.has_symmetry(self, symmetry: Symmetry) -> Bool {
  @family.has_symmetry(@neighborhood, symmetry)
}

// Takes a value for each of the neighborhood's offsets, and returns the drawn transition that's the
// same situation, if there is one.
pub fn Rule.find(self, neighbors: [T]) -> read Transition<T>? {
  from self
  require neighbors.size == @neighborhood.offsets.size
  claim result == @row_for(neighbors)

  @rows.get(@situation(neighbors))
}

// Whether the rule's family treats these two lists of neighbors alike.
pub fn Rule.is_same_situation(self, one: [T], other: [T]) -> Bool {
  require one.size == other.size == @neighborhood.offsets.size

  spec are_alike = @family.treats_alike(@neighborhood.offsets, one, other)

  claim if result { are_alike }
  claim if are_alike and @palette.has_all(one) and @palette.has_all(other) { result }

  // The rule's own palette gives every new value the same code.
  var palette = copy @palette
  palette.add_all(one)
  palette.add_all(other)
  proof keys_follow_the_family(@lens, @family, @neighborhood, @palette, palette, one, other)
  @lens.situation(palette.encode(one)) == @lens.situation(palette.encode(other))
}

internal fn Rule.situation(self, neighbors: [T]) -> Situation {
  proved require neighbors.size == @neighborhood.offsets.size
  claim result == @key_of(neighbors)

  @lens.situation(@palette.encode(neighbors))
}

// The situation of the cell at (x, y), in which an unknown cell matches only another unknown one.
internal fn Rule.situation_at(self, grid: Grid<T>, x: Size, y: Size) -> Situation {
  claim result == @key_at(grid, x, y) and result.size == @neighborhood.offsets.size

  @lens.situation(@palette.encode_cells(@neighborhood.around(grid, @edges, x, y)))
}

fn Rule.partial_situation_at(self, grid: Grid<T>, x: Size, y: Size) -> Situation {
  claim result == @lens.key(@partial_codes_at(grid, x, y))

  around = @neighborhood.around(grid, @edges, x, y)
  partial_situation(around, @family, @neighborhood, @palette, @lens)
}

// Returns the drawn transition that decides the cell at (x, y), if there is one.
pub fn Rule.explain(self, grid: Grid<T>, x: Size, y: Size) -> read Transition<T>? {
  from self

  @find(try @neighbors(grid, x, y))
}

// Returns the values that the rule looks at for the cell at (x, y), or none if any is unknown.
pub fn Rule.neighbors(self, grid: Grid<T>, x: Size, y: Size) -> List<T>? {
  claim if result is some(values) {
    values.size == @neighborhood.offsets.size and every i, offset in @neighborhood.offsets {
      grid.look(x + offset.x, y + offset.y, @edges) == some(values[i])
    }
  }

  all_known(@neighborhood.around(grid, @edges, x, y))
}

// Returns the next generation. A cell is unknown if the rule doesn't cover its situation, or if a
// neighbor that the rule looks at is unknown.
//
// An unknown cell could be anything, unless `unknown_is_one_of` lists what it can be. Then a cell
// with unknown neighbors is still decided if the rule gives every possibility the same outcome,
// unless a cell in the same situation, unknown cells included, was drawn with another outcome.
pub fn Rule.step(self, grid: Grid<T>, unknown_is_one_of: [T] = []) -> Grid<T> {
  claim never panics
  claim result.width == grid.width and result.height() == grid.height()
  claim every y in 0..grid.height() {
    every x in 0..grid.width {
      is_next_cell(self, result.get(x, y), grid, x, y, unknown_is_one_of)
    }
  }

  claim if unknown_is_one_of.is_empty() {
    every y in 0..grid.height() {
      every x in 0..grid.width { result.get(x, y) == @explain(grid, x, y)?.outcome }
    }
  }

  claim every y in 0..grid.height() {
    every x in 0..grid.width {
      if result.get(x, y) is some(outcome) { @always_gives(outcome, grid, x, y, unknown_is_one_of) }
    }
  }

  claim every y in 0..grid.height() {
    every x in 0..grid.width {
      if result.get(x, y) is none { @leaves_open(grid, x, y) }
    }
  }

  var next = Grid<T>.filled_by(grid.width, grid.height(), (x, y) => @explain(grid, x, y)?.outcome)
  if not unknown_is_one_of.is_empty() {
    settle_open_cells(self, edit next, grid, unknown_is_one_of)
  }

  prove every y in 0..grid.height() {
    every x in 0..grid.width {
      if next.get(x, y) is some(outcome) {
        @always_gives(outcome, grid, x, y, unknown_is_one_of)
      } else {
        @leaves_open(grid, x, y)
      }
    }
  } by {
    a_next_cell_is_no_guess(self, next.get(x, y), grid, x, y, unknown_is_one_of)
  }

  next
}

// Whether a partly observed cell in the same situation was drawn with another outcome.
internal fn Rule.is_disputed(self, outcome: T, grid: Grid<T>, x: Size, y: Size) -> Bool {
  @partly_observed.get(@partial_situation_at(grid, x, y)) is some(drawn)
    and drawn.any(other => other != outcome)
}

Rule<T: Key + Copy + Owned + Shown> is Shown {
  fn text(self) -> Text {
    cells = @neighborhood.offsets.size.with_noun("cell", "cells")
    "{@family}, over {cells}, covering {@rows.size.with_noun("situation", "situations")}"
  }
}

// Every row was drawn, and the palette has just the values that were drawn as neighbors.
pub spec fn Rule.comes_from(self, examples: [Example<T>]) -> Bool {
  (every _, row in @rows { row.was_drawn(examples, @neighborhood, @edges) }) and every value: T {
    @palette.has(value) == is_shown(value, examples, @neighborhood, @edges)
  }
}

pub spec fn Rule.is_symmetric(self, symmetry: Symmetry) -> Bool {
  @family.is_symmetric(@neighborhood, symmetry)
}

internal spec fn Rule.key_of(self, neighbors: [T]) -> [Code] {
  @lens.key(@palette.codes_of(neighbors))
}

internal spec fn Rule.key_at(self, grid: Grid<T>, x: Size, y: Size) -> [Code] {
  @lens.key(@codes_at(grid, x, y))
}

pub spec fn Rule.row_for(self, neighbors: [T]) -> Transition<T>? { @rows.get(@key_of(neighbors)) }

// The family treats these neighbors alike, and they have as many of each value that's new to the
// rule.
pub spec fn Rule.merges(self, one: [T], other: [T]) -> Bool {
  opaque

  @family.treats_alike(@neighborhood.offsets, one, other) and every value in one + other {
    @palette.has(value) or one.count_of(value) == other.count_of(value)
  }
}

// The kept neighbors are all known around the cell at (x, y).
pub spec fn Rule.sees(self, grid: Grid<T>, x: Size, y: Size) -> Bool {
  every offset in @neighborhood.offsets {
    grid.look(x + offset.x, y + offset.y, @edges) is not none
  }
}

// The cell has an unknown neighbor, or else no row.
pub spec fn Rule.leaves_open(self, grid: Grid<T>, x: Size, y: Size) -> Bool {
  opaque

  every neighbors: List<T> {
    if @neighborhood.could_hold(neighbors, grid, @edges, x, y, []) { @row_for(neighbors) is none }
  }
}

// Whatever the cell's unknown neighbors are in `unknown_is_one_of`, a row has this outcome.
pub spec fn Rule.always_gives(
  self,
  outcome: T,
  grid: Grid<T>,
  x: Size,
  y: Size,
  unknown_is_one_of: [T],
) -> Bool {
  opaque

  every neighbors: List<T> {
    if @neighborhood.could_hold(neighbors, grid, @edges, x, y, unknown_is_one_of) {
      @row_for(neighbors)?.outcome == some(outcome)
    }
  }
}

// Every transition that's fully observed in the rule's neighborhood has a row with its outcome, and
// the outcome of every other drawn cell is among the partly observed.
pub spec fn Rule.covers(self, examples: [Example<T>]) -> Bool {
  every place: Place {
    if transition_at(examples, @neighborhood, @edges, place) is some(drawn) {
      @row_for(drawn.neighbors)?.outcome == some(drawn.outcome)
    } else if examples.get(place.example) is some(example)
        and example.after.get(place.x, place.y) is some(outcome) {
      @partly_observed.get(@partial_situation_at(example.before, place.x, place.y))
          is some(outcomes)
        and outcomes.has(outcome)
    }
  }
}
