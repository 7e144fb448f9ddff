// Lemmas about a rule's table.

part of rule

pub proof fn replays_known_cell<T: Key + Copy + Owned>(
  rule: Rule<T>,
  examples: [Example<T>],
  place: Place,
) {
  require rule.covers(examples), place.example < examples.size

  spec example = examples[place.example]

  claim if example.after.get(place.x, place.y) is some(outcome)
      and rule.neighbors(example.before, place.x, place.y) is not none
      and rule.explain(example.before, place.x, place.y) returns reason {
    reason?.outcome == some(outcome)
  }
}

// A cell whose kept neighbors look like a drawn cell's gets its outcome, or none if one is unknown.
pub proof fn a_drawn_picture_binds<T: Key + Copy + Owned>(
  rule: Rule<T>,
  examples: [Example<T>],
  place: Place,
  grid: Grid<T>,
  x: Size,
  y: Size,
  unknown_is_one_of: [T],
) {
  require rule.covers(examples), place.example < examples.size, grid.contains(x, y)

  spec example = examples[place.example]

  require every offset in rule.neighborhood.offsets {
    grid.look(x + offset.x, y + offset.y, rule.edges)
      == example.before.look(place.x + offset.x, place.y + offset.y, rule.edges)
  }

  claim if example.after.get(place.x, place.y) is some(outcome)
      and rule.step(grid, unknown_is_one_of) returns next {
    next.get(x, y) == some(outcome) or (next.get(x, y) is none and not rule.sees(grid, x, y))
  }

  prove rule.neighborhood.around(grid, rule.edges, x, y)
    == rule.neighborhood.around(example.before, rule.edges, place.x, place.y)
  replays_known_cell(rule, examples, place)
}

internal proof fn a_shared_key_is_one_situation<T: Key + Copy + Owned>(
  rule: Rule<T>,
  examples: [Example<T>],
  neighbors: [T],
) {
  spec offsets = rule.neighborhood.offsets
  spec palette = rule.palette

  require rule.comes_from(examples), neighbors.size == offsets.size

  claim every drawn: Transition<T> {
    if drawn.was_drawn(examples, rule.neighborhood, rule.edges)
        and rule.key_of(drawn.neighbors) == rule.key_of(neighbors) {
      rule.family.treats_alike(offsets, neighbors, drawn.neighbors)
        and every value in neighbors { is_shown(value, examples, rule.neighborhood, rule.edges) }
    }
  } by {
    key_keeps_code(rule.lens, palette.codes_of(neighbors), palette.size())
    key_keeps_code(rule.lens, palette.codes_of(drawn.neighbors), palette.size())
    prove palette.has_all(drawn.neighbors)
    prove palette.has_all(neighbors)
    keys_follow_the_family(
      rule.lens, rule.family, rule.neighborhood, palette, palette, neighbors, drawn.neighbors,
    )
  }
}

// This is the lemma above, for the drawn cell that the table holds.
pub proof fn a_row_was_drawn_alike<T: Key + Copy + Owned>(
  rule: Rule<T>,
  examples: [Example<T>],
  neighbors: [T],
) {
  spec offsets = rule.neighborhood.offsets

  require rule.comes_from(examples), neighbors.size == offsets.size

  claim if rule.row_for(neighbors) is some(row) {
    row.was_drawn(examples, rule.neighborhood, rule.edges)
      and rule.family.treats_alike(offsets, neighbors, row.neighbors)
      and every value in neighbors { is_shown(value, examples, rule.neighborhood, rule.edges) }
  }

  a_shared_key_is_one_situation(rule, examples, neighbors)
}

pub proof fn a_drawn_situation_has_a_row<T: Key + Copy + Owned>(
  rule: Rule<T>,
  examples: [Example<T>],
  drawn: Transition<T>,
  neighbors: [T],
) {
  require rule.comes_from(examples), rule.covers(examples)

  claim if drawn.was_drawn(examples, rule.neighborhood, rule.edges)
      and rule.family.treats_alike(rule.neighborhood.offsets, neighbors, drawn.neighbors)
      and every value in neighbors { is_shown(value, examples, rule.neighborhood, rule.edges) } {
    rule.row_for(neighbors)?.outcome == some(drawn.outcome)
  } by {
    keys_follow_the_family(
      rule.lens, rule.family, rule.neighborhood, rule.palette, rule.palette, neighbors,
      drawn.neighbors,
    )
  }
}

internal spec fn Rule.codes_at(self, grid: Grid<T>, x: Size, y: Size) -> [Code] {
  @neighborhood.offsets.map(offset => {
    if grid.look(x + offset.x, y + offset.y, @edges) is some(value) {
      @palette.code(value)
    } else {
      unknown_code
    }
  })
}

pub proof fn steps_have_the_symmetry<T: Key + Copy + Owned>(
  rule: Rule<T>,
  symmetry: Symmetry,
  grid: Grid<T>,
  turned: Grid<T>,
  unknown_is_one_of: [T],
) {
  require rule.has_symmetry(symmetry)

  claim if rule.step(grid, unknown_is_one_of) returns next
      and rule.step(turned, unknown_is_one_of) returns turned_next {
    symmetry.turns_alike(grid, turned, next, turned_next)
  }

  if rule.step(grid, unknown_is_one_of) returns next
      and rule.step(turned, unknown_is_one_of) returns turned_next {
    prove every motion: Motion {
      if symmetry.includes(motion) and motion.turns(grid, turned) {
        motion.turns(next, turned_next)
      }
    } by {
      steps_turn_with_the_grid(rule, symmetry, motion, grid, turned, unknown_is_one_of)
    }
  }
}

proof fn steps_turn_with_the_grid<T: Key + Copy + Owned>(
  rule: Rule<T>,
  symmetry: Symmetry,
  motion: Motion,
  grid: Grid<T>,
  turned: Grid<T>,
  unknown_is_one_of: [T],
) {
  require rule.has_symmetry(symmetry), symmetry.includes(motion), motion.turns(grid, turned)

  claim if rule.step(grid, unknown_is_one_of) returns next
      and rule.step(turned, unknown_is_one_of) returns turned_next {
    motion.turns(next, turned_next)
  }

  if rule.step(grid, unknown_is_one_of) returns next
      and rule.step(turned, unknown_is_one_of) returns turned_next {
    prove every y in 0..grid.height() {
      every x in 0..grid.width {
        to = motion.destination(x, y, grid.width, grid.height())
        turned_next.get(to.0, to.1) == next.get(x, y)
      }
    } by {
      spec cell = motion.destination(x, y, grid.width, grid.height())
      turned_cells_share_a_situation(rule, symmetry, motion, grid, turned, (x, y), (cell.0, cell.1))
      situations_decide(
        rule,
        grid,
        turned,
        (x, y),
        (cell.0, cell.1),
        unknown_is_one_of,
        (next.get(x, y), turned_next.get(cell.0, cell.1)),
      )
    }
  }
}

spec fn Rule.sees_alike(
  self,
  grid: Grid<T>,
  other: Grid<T>,
  from: (Size, Size),
  to: (Size, Size),
) -> Bool {
  @key_at(grid, from.0, from.1) == @key_at(other, to.0, to.1)
    and @partial_situation_at(grid, from.0, from.1) == @partial_situation_at(other, to.0, to.1)
}

proof fn situations_decide<T: Key + Copy + Owned>(
  rule: Rule<T>,
  grid: Grid<T>,
  other: Grid<T>,
  from: (Size, Size),
  to: (Size, Size),
  unknown_is_one_of: [T],
  cells: (T?, T?),
) {
  require rule.sees_alike(grid, other, from, to)
  require is_next_cell(rule, cells.0, grid, from.0, from.1, unknown_is_one_of)
  require is_next_cell(rule, cells.1, other, to.0, to.1, unknown_is_one_of)

  claim cells.0 == cells.1

  key_keeps_code(rule.lens, rule.codes_at(grid, from.0, from.1), unknown_code)
  key_keeps_code(rule.lens, rule.codes_at(other, to.0, to.1), unknown_code)
  neighbors_match_codes(rule, grid, from.0, from.1)
  neighbors_match_codes(rule, other, to.0, to.1)
  prove every value: T { (cells.0 == some(value)) == (cells.1 == some(value)) }
}

internal proof fn neighbors_match_codes<T: Key + Copy + Owned>(
  rule: Rule<T>,
  grid: Grid<T>,
  x: Size,
  y: Size,
) {
  spec codes = rule.codes_at(grid, x, y)

  claim (rule.neighbors(grid, x, y) is none) == codes.has(unknown_code)
  claim if rule.neighbors(grid, x, y) is some(values) { rule.palette.codes_of(values) == codes }
}

proof fn turned_cells_share_a_situation<T: Key + Copy + Owned>(
  rule: Rule<T>,
  symmetry: Symmetry,
  motion: Motion,
  grid: Grid<T>,
  turned: Grid<T>,
  from: (Size, Size),
  to: (Size, Size),
) {
  require rule.has_symmetry(symmetry), symmetry.includes(motion), motion.turns(grid, turned)
  require motion.destination(from.0, from.1, grid.width, grid.height()) == (Int(to.0), Int(to.1))

  claim rule.sees_alike(grid, turned, from, to)

  neighbors_turn_with_the_grid(motion, rule.neighborhood, grid, turned, rule.edges, from, to)
  turned_codes_share_a_key(
    rule.lens,
    rule.family,
    rule.neighborhood,
    rule.palette,
    symmetry,
    motion,
    rule.codes_at(grid, from.0, from.1),
    rule.codes_at(turned, to.0, to.1),
  )
  turned_codes_share_a_key(
    rule.lens,
    rule.family,
    rule.neighborhood,
    rule.palette,
    symmetry,
    motion,
    rule.partial_codes_at(grid, from.0, from.1),
    rule.partial_codes_at(turned, to.0, to.1),
  )
}

spec fn Rule.partial_codes_at(self, grid: Grid<T>, x: Size, y: Size) -> [Code] {
  @neighborhood.offsets.map(offset => {
    partial_code(grid.look(x + offset.x, y + offset.y, @edges), offset, @family, @palette)
  })
}

spec fn partial_code<T: Key + Copy + Owned>(
  cell: T?,
  offset: Offset,
  family: Family<T>,
  palette: Palette<T>,
) -> Code {
  value = cell else return unknown_code
  if family is :center_and_count_of(counted) and offset != center and value != counted {
    uncounted_code
  } else {
    palette.code(value)
  }
}
