// The search behind `unknown_is_one_of`. A filling of a situation gives each of its unknown cells a
// value from that list. If the rule gives every filling one outcome, that's their common outcome.

part proofs/fillings

import ./family {
  Situation, a_stand_in_keeps_the_key, filling_leaves_fewer_holes, hole_has_a_source, is_source,
  key_keeps_code,
}
import ./grid { Grid }
import ./palette { Code, unknown_code }
import ./rule { Rule }

// For each neighbor, what an unknown cell there can be, with one code for any that the rule merges.
type StandIns = List<List<Code>>

// For each situation that a step has worked out, its common outcome, if it has one.
type Remembered<T: Key + Copy + Owned> = Map<Situation, T?>

type Progress<T: Key + Copy + Owned> = outcome(T?) | needs(Situation)

// A step forgets what it has worked out past this many situations, since with a large table nearly
// every cell can have its own.
const max_remembered = 100_000

// Gives a value to each unknown cell of the next generation that has an undisputed common outcome.
internal fn settle_open_cells<T: Key + Copy + Owned>(
  rule: Rule<T>,
  edit next: Grid<T>,
  grid: Grid<T>,
  unknown_is_one_of: [T],
) {
  proved require next.width == grid.width,
    next.height() == grid.height(),
    unknown_is_one_of.size > 0
  proved require every y in 0..grid.height() {
    every x in 0..grid.width { next.get(x, y) == rule.explain(grid, x, y)?.outcome }
  }

  claim never panics
  claim next.width == grid.width and next.height() == grid.height()
  claim every y in 0..grid.height() {
    every x in 0..grid.width {
      is_next_cell(rule, next.get(x, y), grid, x, y, unknown_is_one_of)
    }
  }

  stand_ins = stand_ins_for(rule, unknown_is_one_of)
  var remembered = Remembered<T>()
  for y in 0..grid.height() {
    for x in 0..grid.width {
      invariant next.width == grid.width and next.height() == grid.height()
      invariant is_remembered_right(rule, remembered, stand_ins)
      invariant every row in 0..grid.height() {
        every column in 0..grid.width {
          cell = next.get(column, row)
          if (row, column) < (y, x) {
            is_next_cell(rule, cell, grid, column, row, unknown_is_one_of)
          } else {
            cell == rule.explain(grid, column, row)?.outcome
          }
        }
      }

      if next.get(x, y) is not none { continue }
      if remembered.size > max_remembered { remembered.clear() }
      outcome = common_outcome(rule, rule.situation_at(grid, x, y), stand_ins, edit remembered)
        else continue
      if not rule.is_disputed(outcome, grid, x, y) { next.set(x, y, some(outcome)) }
    }
  }
}

fn stand_ins_for<T: Key + Copy + Owned>(rule: Rule<T>, unknown_is_one_of: [T]) -> StandIns {
  claim never panics
  claim result.size == rule.neighborhood.offsets.size and every position, here in result {
    not here.has(unknown_code) and every value in unknown_is_one_of {
      here.has(rule.lens.stand_in(position, rule.palette.code(value)))
    }
  }

  codes = rule.palette.encode(unknown_is_one_of)
  List.filled_by(rule.neighborhood.offsets.size, position => {
    Set.of(codes.map(code => rule.lens.stand_in(position, code))).keys()
  })
}

// Fills in the unknown cells one at a time. Each situation on the way is worked out once, and then
// serves any other cell or filling that leads to it.
fn common_outcome<T: Key + Copy + Owned>(
  rule: Rule<T>,
  start: Situation,
  stand_ins: StandIns,
  edit remembered: Remembered<T>,
) -> T? {
  proved require start.size == rule.neighborhood.offsets.size,
    is_remembered_right(rule, remembered, stand_ins)
  claim never panics
  claim is_remembered_right(rule, remembered, stand_ins)
    and is_common_outcome(rule, result, start, stand_ins)

  var pending = List<Situation>()
  loop {
    invariant is_remembered_right(rule, remembered, stand_ins)
      and every waiting in pending { waiting.size == start.size }

    if pending.is_empty() and remembered.get(start) is some(outcome) { return outcome }
    situation = pending.pop() else start
    match combine_fillings(rule, situation, stand_ins, remembered) {
      :outcome(outcome) => remembered[situation] = outcome
      :needs(filled) => {
        pending.push(situation)
        pending.push(filled)
      }
    }
  }
}

// Tries each stand-in for the first unknown cell, until one is uncovered, differs or has yet to be
// worked out.
fn combine_fillings<T: Key + Copy + Owned>(
  rule: Rule<T>,
  situation: Situation,
  stand_ins: StandIns,
  remembered: Remembered<T>,
) -> Progress<T> {
  proved require situation.size == rule.neighborhood.offsets.size,
    is_remembered_right(rule, remembered, stand_ins)
  claim never panics
  claim match result {
    :outcome(outcome) => is_common_outcome(rule, outcome, situation, stand_ins)
    :needs(filled) => filled.size == situation.size
  }

  hole = situation.find(unknown_code) else return :outcome(rule.rows.get(situation)?.outcome)
  proof fillings_follow_the_first_hole(rule, situation, hole, stand_ins)
  var common: T? = none
  for done, stand_in in stand_ins[hole] {
    invariant done > 0 or common is none
    invariant done == 0
      or (common is not none and every value: T {
        (common == some(value)) == every earlier in stand_ins[hole][..done] {
          all_fillings_give(
            rule,
            rule.lens.key(situation.with_item_at(hole, earlier)),
            stand_ins,
            value,
          )
        }
      })

    var codes = situation
    codes[hole] = stand_in
    filled = rule.lens.situation(codes)
    outcome = if filled.has(unknown_code) {
      remembered.get(filled) else return :needs(filled)
    } else {
      rule.rows.get(filled)?.outcome
    }

    if outcome is none or (common is not none and outcome != common) { return :outcome(none) }
    common = outcome
  }

  :outcome(common)
}

// A step gives this to the cell at (x, y), whichever cells it has worked out before.
pub spec fn is_next_cell<T: Key + Copy + Owned>(
  rule: Rule<T>,
  cell: T?,
  grid: Grid<T>,
  x: Size,
  y: Size,
  unknown_is_one_of: [T],
) -> Bool {
  opaque

  plain = rule.explain(grid, x, y)?.outcome
  if plain is not none or unknown_is_one_of.size == 0 { return cell == plain }
  stand_ins_for(rule, unknown_is_one_of) returns _ and every value: T {
    (cell == some(value))
      == (all_fillings_give(
        rule,
        rule.key_at(grid, x, y),
        stand_ins_for(rule, unknown_is_one_of),
        value,
      ) and not rule.is_disputed(value, grid, x, y))
  }
}
