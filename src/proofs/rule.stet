// Lemmas about a rule's table.

part of rule

pub proof fn replays_known_cell<T: Key + Copy + Owned>(
  rule: Rule<T>,
  examples: [Example<T>],
  place: Place,
) {
  require rule.covers(examples), place.example < examples.size

  spec example = examples[place.example]

  claim if example.after.get(place.x, place.y) is some(outcome)
      and rule.neighbors(example.before, place.x, place.y) is not none
      and rule.explain(example.before, place.x, place.y) returns reason {
    reason?.outcome == some(outcome)
  }
}

// A cell whose kept neighbors look like a drawn cell's gets its outcome, or none if one is unknown.
pub proof fn a_drawn_picture_binds<T: Key + Copy + Owned>(
  rule: Rule<T>,
  examples: [Example<T>],
  place: Place,
  grid: Grid<T>,
  x: Size,
  y: Size,
  choices: [T],
) {
  require rule.covers(examples), place.example < examples.size, grid.contains(x, y)

  spec example = examples[place.example]

  require every offset in rule.neighborhood.offsets {
    grid.look(x + offset.x, y + offset.y, rule.edges)
      == example.before.look(place.x + offset.x, place.y + offset.y, rule.edges)
  }

  claim if example.after.get(place.x, place.y) is some(outcome)
      and rule.step(grid, choices) returns next {
    next.get(x, y) == some(outcome) or (next.get(x, y) is none and not rule.sees(grid, x, y))
  }

  prove rule.neighborhood.around(grid, rule.edges, x, y)
    == rule.neighborhood.around(example.before, rule.edges, place.x, place.y)
  replays_known_cell(rule, examples, place)
}

internal proof fn a_shared_key_is_one_situation<T: Key + Copy + Owned>(
  rule: Rule<T>,
  examples: [Example<T>],
  neighbors: [T],
) {
  spec offsets = rule.neighborhood.offsets
  spec palette = rule.palette

  require rule.comes_from(examples), neighbors.size == offsets.size

  claim every drawn: Transition<T> {
    if drawn.was_drawn(examples, rule.neighborhood, rule.edges)
        and rule.key_of(drawn.neighbors) == rule.key_of(neighbors) {
      rule.family.treats_alike(offsets, neighbors, drawn.neighbors)
        and every value in neighbors { is_shown(value, examples, rule.neighborhood, rule.edges) }
    }
  } by {
    key_keeps_code(rule.lens, palette.codes_of(neighbors), palette.size())
    key_keeps_code(rule.lens, palette.codes_of(drawn.neighbors), palette.size())
    prove palette.has_all(drawn.neighbors)
    prove palette.has_all(neighbors)
    keys_follow_the_family(
      rule.lens, rule.family, rule.neighborhood, palette, palette, neighbors, drawn.neighbors,
    )
  }
}

// This is the lemma above, for the drawn cell that the table holds.
pub proof fn a_row_was_drawn_alike<T: Key + Copy + Owned>(
  rule: Rule<T>,
  examples: [Example<T>],
  neighbors: [T],
) {
  spec offsets = rule.neighborhood.offsets

  require rule.comes_from(examples), neighbors.size == offsets.size

  claim if rule.row_for(neighbors) is some(row) {
    row.was_drawn(examples, rule.neighborhood, rule.edges)
      and rule.family.treats_alike(offsets, neighbors, row.neighbors)
      and every value in neighbors { is_shown(value, examples, rule.neighborhood, rule.edges) }
  }

  a_shared_key_is_one_situation(rule, examples, neighbors)
}

pub proof fn a_drawn_situation_has_a_row<T: Key + Copy + Owned>(
  rule: Rule<T>,
  examples: [Example<T>],
  drawn: Transition<T>,
  neighbors: [T],
) {
  require rule.comes_from(examples), rule.covers(examples)

  claim if drawn.was_drawn(examples, rule.neighborhood, rule.edges)
      and rule.family.treats_alike(rule.neighborhood.offsets, neighbors, drawn.neighbors)
      and every value in neighbors { is_shown(value, examples, rule.neighborhood, rule.edges) } {
    rule.row_for(neighbors)?.outcome == some(drawn.outcome)
  } by {
    keys_follow_the_family(
      rule.lens, rule.family, rule.neighborhood, rule.palette, rule.palette, neighbors,
      drawn.neighbors,
    )
  }
}

// However the situation's unknown cells are filled in, first to last, its row has this outcome.
spec fn Rule.agrees(self, situation: [Code], choices: [List<Code>], outcome: T) -> Bool {
  decreases situation.count_of(unknown_code)

  hole = situation.find(unknown_code) else return @rows.get(situation)?.outcome == some(outcome)
  hole < choices.size and every choice in choices[hole] {
    filled = @lens.key(situation.with_item_at(hole, choice))
    filled.count_of(unknown_code) < situation.count_of(unknown_code)
      and @agrees(filled, choices, outcome)
  }
}

spec fn Rule.is_agreed(self, outcome: T?, situation: [Code], choices: [List<Code>]) -> Bool {
  every value: T {
    (outcome == some(value)) == @agrees(situation, choices, value)
  }
}

spec fn Rule.can_choose_from(self, choices: [List<Code>]) -> Bool {
  choices.size == @neighborhood.offsets.size
    and every codes in choices { codes.size > 0 and not codes.has(unknown_code) }
}

spec fn Rule.vouches_for(self, agreed: Agreed<T>, choices: [List<Code>]) -> Bool {
  opaque

  @can_choose_from(choices)
    and every situation, outcome in agreed { @is_agreed(outcome, situation, choices) }
}

// A step gives this to the cell at (x, y), whichever cells it has worked out before.
pub spec fn Rule.is_next(self, cell: T?, grid: Grid<T>, x: Size, y: Size, listed: [T]) -> Bool {
  opaque

  plain = @explain(grid, x, y)?.outcome
  if plain is not none or listed.size == 0 { return cell == plain }
  @choices(listed) returns _ and every value: T {
    (cell == some(value))
      == (@agrees(@key_at(grid, x, y), @choices(listed), value)
        and not @is_disputed(value, grid, x, y))
  }
}

proof fn agreement_is_by_choices<T: Key + Copy + Owned>(
  rule: Rule<T>,
  situation: [Code],
  hole: Size,
  choices: [List<Code>],
) {
  require rule.can_choose_from(choices), situation.size == choices.size
  require situation.find(unknown_code) == hole

  claim every value: T {
    rule.agrees(situation, choices, value) == every choice in choices[hole] {
      rule.agrees(rule.lens.key(situation.with_item_at(hole, choice)), choices, value)
    }
  }

  prove every choice in choices[hole] {
    rule.lens.key(situation.with_item_at(hole, choice)).count_of(unknown_code)
      < situation.count_of(unknown_code)
  } by {
    filling_leaves_fewer_holes(rule.lens, situation, hole, choice)
  }
}

spec fn fills(filling: [Code], codes: [Code], choices: [Code]) -> Bool {
  filling.size == codes.size and every i, code in codes {
    if code == unknown_code { choices.has(filling[i]) } else { filling[i] == code }
  }
}

// Fills in one unknown cell at a time, in step with the search, until it arrives at a row.
proof fn filling_is_reached<T: Key + Copy + Owned>(
  rule: Rule<T>,
  listed: [Code],
  choices: [List<Code>],
  outcome: T,
  codes: [Code],
  filling: List<Code>,
) {
  spec key = rule.lens.key(codes)

  require codes.size == choices.size == rule.neighborhood.offsets.size,
    rule.agrees(key, choices, outcome)
  require fills(filling, codes, listed), not listed.has(unknown_code)
  require every position, stand_ins in choices {
    every code in listed { stand_ins.has(rule.lens.stand_in(position, code)) }
  }

  decreases codes.count_of(unknown_code)

  claim rule.rows.get(rule.lens.key(filling))?.outcome == some(outcome)

  key_keeps_code(rule.lens, codes, unknown_code)
  if key.find(unknown_code) is some(hole) {
    hole_has_a_source(rule.lens, codes, hole)
    if range_list(0, codes.size).first_where(at => is_source(rule.lens, codes, hole, at))
        is some(at) {
      a_stand_in_keeps_the_key(rule.lens, key, hole, filling[at])
      prove choices[hole].has(rule.lens.stand_in(hole, filling[at]))
      filling_is_reached(
        rule,
        listed,
        choices,
        outcome,
        codes.with_item_at(at, filling[at]),
        filling,
      )
    }
  }
}

proof fn a_next_cell_is_no_guess<T: Key + Copy + Owned>(
  rule: Rule<T>,
  cell: T?,
  grid: Grid<T>,
  x: Size,
  y: Size,
  listed: [T],
) {
  require rule.is_next(cell, grid, x, y, listed)

  claim if cell is some(outcome) {
    rule.always_gives(outcome, grid, x, y, listed)
  } else {
    rule.leaves_open(grid, x, y)
  }

  if cell is some(outcome) and rule.explain(grid, x, y) is none {
    prove every neighbors: List<T> {
      if rule.neighborhood.could_hold(neighbors, grid, rule.edges, x, y, listed) {
        rule.row_for(neighbors)?.outcome == some(outcome)
      }
    } by {
      filling_is_reached(
        rule,
        rule.palette.codes_of(listed),
        rule.choices(listed),
        outcome,
        rule.codes_at(grid, x, y),
        rule.palette.codes_of(neighbors),
      )
    }
  }
}

spec fn Rule.codes_at(self, grid: Grid<T>, x: Size, y: Size) -> [Code] {
  @neighborhood.offsets.map(offset => {
    if grid.look(x + offset.x, y + offset.y, @edges) is some(value) {
      @palette.code(value)
    } else {
      unknown_code
    }
  })
}

pub proof fn steps_have_the_symmetry<T: Key + Copy + Owned>(
  rule: Rule<T>,
  symmetry: Symmetry,
  grid: Grid<T>,
  turned: Grid<T>,
  choices: [T],
) {
  require rule.has_symmetry(symmetry)

  claim if rule.step(grid, choices) returns next
      and rule.step(turned, choices) returns turned_next {
    symmetry.turns_alike(grid, turned, next, turned_next)
  }

  if rule.step(grid, choices) returns next and rule.step(turned, choices) returns turned_next {
    prove every motion: Motion {
      if symmetry.includes(motion) and motion.turns(grid, turned) {
        motion.turns(next, turned_next)
      }
    } by {
      steps_turn_with_the_grid(rule, symmetry, motion, grid, turned, choices)
    }
  }
}

proof fn steps_turn_with_the_grid<T: Key + Copy + Owned>(
  rule: Rule<T>,
  symmetry: Symmetry,
  motion: Motion,
  grid: Grid<T>,
  turned: Grid<T>,
  choices: [T],
) {
  require rule.has_symmetry(symmetry), symmetry.includes(motion), motion.turns(grid, turned)

  claim if rule.step(grid, choices) returns next
      and rule.step(turned, choices) returns turned_next {
    motion.turns(next, turned_next)
  }

  if rule.step(grid, choices) returns next and rule.step(turned, choices) returns turned_next {
    prove every y in 0..grid.height() {
      every x in 0..grid.width {
        to = motion.destination(x, y, grid.width, grid.height())
        turned_next.get(to.0, to.1) == next.get(x, y)
      }
    } by {
      spec cell = motion.destination(x, y, grid.width, grid.height())
      turned_cells_share_a_situation(rule, symmetry, motion, grid, turned, (x, y), (cell.0, cell.1))
      situations_decide(
        rule,
        grid,
        turned,
        (x, y),
        (cell.0, cell.1),
        choices,
        (next.get(x, y), turned_next.get(cell.0, cell.1)),
      )
    }
  }
}

spec fn Rule.sees_alike(
  self,
  grid: Grid<T>,
  other: Grid<T>,
  from: (Size, Size),
  to: (Size, Size),
) -> Bool {
  @lens.key(@codes_at(grid, from.0, from.1)) == @lens.key(@codes_at(other, to.0, to.1))
    and @partial_situation_at(grid, from.0, from.1) == @partial_situation_at(other, to.0, to.1)
}

proof fn situations_decide<T: Key + Copy + Owned>(
  rule: Rule<T>,
  grid: Grid<T>,
  other: Grid<T>,
  from: (Size, Size),
  to: (Size, Size),
  choices: [T],
  cells: (T?, T?),
) {
  require rule.sees_alike(grid, other, from, to)
  require rule.is_next(cells.0, grid, from.0, from.1, choices)
  require rule.is_next(cells.1, other, to.0, to.1, choices)

  claim cells.0 == cells.1

  key_keeps_code(rule.lens, rule.codes_at(grid, from.0, from.1), unknown_code)
  key_keeps_code(rule.lens, rule.codes_at(other, to.0, to.1), unknown_code)
  neighbors_match_codes(rule, grid, from.0, from.1)
  neighbors_match_codes(rule, other, to.0, to.1)
  prove every value: T { (cells.0 == some(value)) == (cells.1 == some(value)) }
}

internal proof fn neighbors_match_codes<T: Key + Copy + Owned>(
  rule: Rule<T>,
  grid: Grid<T>,
  x: Size,
  y: Size,
) {
  spec codes = rule.codes_at(grid, x, y)

  claim (rule.neighbors(grid, x, y) is none) == codes.has(unknown_code)
  claim if rule.neighbors(grid, x, y) is some(values) { rule.palette.codes_of(values) == codes }
}

proof fn turned_cells_share_a_situation<T: Key + Copy + Owned>(
  rule: Rule<T>,
  symmetry: Symmetry,
  motion: Motion,
  grid: Grid<T>,
  turned: Grid<T>,
  from: (Size, Size),
  to: (Size, Size),
) {
  require rule.has_symmetry(symmetry), symmetry.includes(motion), motion.turns(grid, turned)
  require motion.destination(from.0, from.1, grid.width, grid.height()) == (Int(to.0), Int(to.1))

  claim rule.sees_alike(grid, turned, from, to)

  neighbors_turn_with_the_grid(motion, rule.neighborhood, grid, turned, rule.edges, from, to)
  turned_codes_share_a_key(
    rule.lens,
    rule.family,
    rule.neighborhood,
    rule.palette,
    symmetry,
    motion,
    rule.codes_at(grid, from.0, from.1),
    rule.codes_at(turned, to.0, to.1),
  )
  turned_codes_share_a_key(
    rule.lens,
    rule.family,
    rule.neighborhood,
    rule.palette,
    symmetry,
    motion,
    rule.partial_codes_at(grid, from.0, from.1),
    rule.partial_codes_at(turned, to.0, to.1),
  )
}

spec fn Rule.partial_codes_at(self, grid: Grid<T>, x: Size, y: Size) -> [Code] {
  @neighborhood.offsets.map(offset => {
    partial_code(grid.look(x + offset.x, y + offset.y, @edges), offset, @family, @palette)
  })
}

spec fn partial_code<T: Key + Copy + Owned>(
  cell: T?,
  offset: Offset,
  family: Family<T>,
  palette: Palette<T>,
) -> Code {
  value = cell else return unknown_code
  if family is :center_and_count_of(counted) and offset != center and value != counted {
    uncounted_code
  } else {
    palette.code(value)
  }
}
