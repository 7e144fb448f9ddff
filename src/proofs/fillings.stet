// Shows that filling in one unknown cell at a time reaches every filling.

part of fillings

// However the situation's unknown cells are filled in, first to last, its row has this outcome.
spec fn all_fillings_give<T: Key + Copy + Owned>(
  rule: Rule<T>,
  situation: [Code],
  stand_ins: [List<Code>],
  outcome: T,
) -> Bool {
  decreases situation.count_of(unknown_code)

  hole = situation.find(unknown_code) else return rule.rows.get(situation)?.outcome == some(outcome)
  hole < stand_ins.size and every stand_in in stand_ins[hole] {
    filled = rule.lens.key(situation.with_item_at(hole, stand_in))
    filled.count_of(unknown_code) < situation.count_of(unknown_code)
      and all_fillings_give(rule, filled, stand_ins, outcome)
  }
}

spec fn is_common_outcome<T: Key + Copy + Owned>(
  rule: Rule<T>,
  outcome: T?,
  situation: [Code],
  stand_ins: [List<Code>],
) -> Bool {
  every value: T {
    (outcome == some(value)) == all_fillings_give(rule, situation, stand_ins, value)
  }
}

spec fn can_fill_from<T: Key + Copy + Owned>(rule: Rule<T>, stand_ins: [List<Code>]) -> Bool {
  stand_ins.size == rule.neighborhood.offsets.size
    and every codes in stand_ins { codes.size > 0 and not codes.has(unknown_code) }
}

spec fn is_remembered_right<T: Key + Copy + Owned>(
  rule: Rule<T>,
  remembered: Remembered<T>,
  stand_ins: [List<Code>],
) -> Bool {
  opaque

  can_fill_from(rule, stand_ins) and every situation, outcome in remembered {
    is_common_outcome(rule, outcome, situation, stand_ins)
  }
}

proof fn fillings_follow_the_first_hole<T: Key + Copy + Owned>(
  rule: Rule<T>,
  situation: [Code],
  hole: Size,
  stand_ins: [List<Code>],
) {
  require can_fill_from(rule, stand_ins), situation.size == stand_ins.size
  require situation.find(unknown_code) == hole

  claim every value: T {
    all_fillings_give(rule, situation, stand_ins, value) == every stand_in in stand_ins[hole] {
      all_fillings_give(
        rule,
        rule.lens.key(situation.with_item_at(hole, stand_in)),
        stand_ins,
        value,
      )
    }
  }

  prove every stand_in in stand_ins[hole] {
    rule.lens.key(situation.with_item_at(hole, stand_in)).count_of(unknown_code)
      < situation.count_of(unknown_code)
  } by {
    filling_leaves_fewer_holes(rule.lens, situation, hole, stand_in)
  }
}

spec fn fills(filling: [Code], codes: [Code], unknown_is_one_of: [Code]) -> Bool {
  filling.size == codes.size and every i, code in codes {
    if code == unknown_code { unknown_is_one_of.has(filling[i]) } else { filling[i] == code }
  }
}

// Fills in one unknown cell at a time, in step with the search, until it arrives at a row.
proof fn filling_is_reached<T: Key + Copy + Owned>(
  rule: Rule<T>,
  unknown_is_one_of: [Code],
  stand_ins: [List<Code>],
  outcome: T,
  codes: [Code],
  filling: List<Code>,
) {
  spec key = rule.lens.key(codes)

  require codes.size == stand_ins.size == rule.neighborhood.offsets.size,
    all_fillings_give(rule, key, stand_ins, outcome)
  require fills(filling, codes, unknown_is_one_of), not unknown_is_one_of.has(unknown_code)
  require every position, here in stand_ins {
    every code in unknown_is_one_of { here.has(rule.lens.stand_in(position, code)) }
  }

  decreases codes.count_of(unknown_code)

  claim rule.rows.get(rule.lens.key(filling))?.outcome == some(outcome)

  key_keeps_code(rule.lens, codes, unknown_code)
  if key.find(unknown_code) is some(hole) {
    hole_has_a_source(rule.lens, codes, hole)
    if range_list(0, codes.size).first_where(at => is_source(rule.lens, codes, hole, at))
        is some(at) {
      a_stand_in_keeps_the_key(rule.lens, key, hole, filling[at])
      prove stand_ins[hole].has(rule.lens.stand_in(hole, filling[at]))
      filling_is_reached(
        rule,
        unknown_is_one_of,
        stand_ins,
        outcome,
        codes.with_item_at(at, filling[at]),
        filling,
      )
    }
  }
}

internal proof fn a_next_cell_is_no_guess<T: Key + Copy + Owned>(
  rule: Rule<T>,
  cell: T?,
  grid: Grid<T>,
  x: Size,
  y: Size,
  unknown_is_one_of: [T],
) {
  require is_next_cell(rule, cell, grid, x, y, unknown_is_one_of)

  claim if cell is some(outcome) {
    rule.always_gives(outcome, grid, x, y, unknown_is_one_of)
  } else {
    rule.leaves_open(grid, x, y)
  }

  if cell is some(outcome) and rule.explain(grid, x, y) is none {
    prove every neighbors: List<T> {
      if rule.neighborhood.could_hold(neighbors, grid, rule.edges, x, y, unknown_is_one_of) {
        rule.row_for(neighbors)?.outcome == some(outcome)
      }
    } by {
      filling_is_reached(
        rule,
        rule.palette.codes_of(unknown_is_one_of),
        stand_ins_for(rule, unknown_is_one_of),
        outcome,
        rule.codes_at(grid, x, y),
        rule.palette.codes_of(neighbors),
      )
    }
  }
}
