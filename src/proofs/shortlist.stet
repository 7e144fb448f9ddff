// Lemmas about a shortlist's steps and its untried cells.

part of shortlist

// A cell whose largest neighborhood looks like a drawn cell's gets its outcome or none, and none
// only if a rule looks at an unknown neighbor.
pub proof fn a_drawn_picture_binds_all<T: Key + Copy + Owned>(
  shortlist: Shortlist<T>,
  examples: [Example<T>],
  place: Place,
  grid: Grid<T>,
  x: Size,
  y: Size,
  unknown_is_one_of: [T],
) {
  require shortlist.covers(examples), place.example < examples.size, grid.contains(x, y)

  spec example = examples[place.example]

  require shortlist.largest.around(grid, shortlist.edges, x, y)
    == shortlist.largest.around(example.before, shortlist.edges, place.x, place.y)

  claim if example.after.get(place.x, place.y) is some(outcome)
      and shortlist.step(grid, unknown_is_one_of) returns next {
    next.get(x, y) == some(outcome) or (next.get(x, y) is none and not shortlist.sees(grid, x, y))
  }

  prove every entry in shortlist.entries {
    if example.after.get(place.x, place.y) is some(outcome)
        and entry.rule.step(grid, unknown_is_one_of) returns next {
      next.get(x, y) == some(outcome)
        or (next.get(x, y) is none and not entry.rule.sees(grid, x, y))
    }
  } by {
    a_drawn_picture_binds(entry.rule, examples, place, grid, x, y, unknown_is_one_of)
  }
}

pub proof fn a_drawn_picture_was_tried<T: Key + Copy + Owned>(
  shortlist: Shortlist<T>,
  examples: [Example<T>],
  place: Place,
  grid: Grid<T>,
  x: Size,
  y: Size,
) {
  require shortlist.knows_what_was_tried(examples), place.example < examples.size

  spec example = examples[place.example]

  require example.after.get(place.x, place.y) is not none
  require shortlist.largest.around(grid, shortlist.edges, x, y)
    == shortlist.largest.around(example.before, shortlist.edges, place.x, place.y)

  claim not shortlist.is_untried(grid, x, y)

  spec first = shortlist.entries[0].rule
  if shortlist.is_untried(grid, x, y) {
    prove every offset in shortlist.largest.offsets {
      grid.look(x + offset.x, y + offset.y, first.edges)
        == example.before.look(place.x + offset.x, place.y + offset.y, first.edges)
    }

    prove grid.get(x, y) is not none and grid.get(x, y) == example.before.get(place.x, place.y)
    prove transition_at(examples, first.neighborhood, first.edges, place) is not none
    if transition_at(examples, first.neighborhood, first.edges, place) is some(drawn)
        and grid.get(x, y) is some(value) {
      neighbors_match_codes(first, grid, x, y)
      prove first.neighbors(grid, x, y) == some(drawn.neighbors)
      prove was_drawn_as(drawn, (first.situation(drawn.neighbors), value), first, examples)
      prove shortlist.tried.has((first.situation(drawn.neighbors), value))
    }
  }
}

pub proof fn a_tried_cell_was_drawn<T: Key + Copy + Owned>(
  shortlist: Shortlist<T>,
  examples: [Example<T>],
  grid: Grid<T>,
  x: Size,
  y: Size,
) {
  spec first = shortlist.entries[0].rule

  require shortlist.knows_what_was_tried(examples), first.comes_from(examples)

  claim if overlooks_the_cell(first, shortlist.largest)
      and grid.contains(x, y)
      and not shortlist.is_untried(grid, x, y)
      and every offset in shortlist.largest.offsets {
        grid.look(x + offset.x, y + offset.y, shortlist.edges) is not none
      } {
    first.neighbors(grid, x, y) is some(neighbors) and any drawn: Transition<T> {
      drawn.was_drawn(examples, first.neighborhood, first.edges)
        and first.family.treats_alike(first.neighborhood.offsets, neighbors, drawn.neighbors)
        and drawn.own_value(examples) == grid.get(x, y)
    }
  }

  neighbors_match_codes(first, grid, x, y)
  if first.neighbors(grid, x, y) is some(neighbors) {
    a_shared_key_is_one_situation(first, examples, neighbors)
  }
}

pub proof fn agreed_steps_have_the_symmetry<T: Key + Copy + Owned>(
  shortlist: Shortlist<T>,
  symmetry: Symmetry,
  grid: Grid<T>,
  turned: Grid<T>,
  unknown_is_one_of: [T],
) {
  require shortlist.has_symmetry(symmetry)

  claim if shortlist.step(grid, unknown_is_one_of) returns next
      and shortlist.step(turned, unknown_is_one_of) returns turned_next {
    symmetry.turns_alike(grid, turned, next, turned_next)
  }

  if shortlist.step(grid, unknown_is_one_of) returns next
      and shortlist.step(turned, unknown_is_one_of) returns turned_next {
    prove every entry in shortlist.entries {
      symmetry.turns_alike(
        grid,
        turned,
        entry.rule.step(grid, unknown_is_one_of),
        entry.rule.step(turned, unknown_is_one_of),
      )
    } by {
      steps_have_the_symmetry(entry.rule, symmetry, grid, turned, unknown_is_one_of)
    }

    prove every motion: Motion {
      every y in 0..grid.height() {
        every x in 0..grid.width {
          if symmetry.includes(motion) and motion.turns(grid, turned) {
            to = motion.destination(x, y, grid.width, grid.height())
            turned_next.get(to.0, to.1) == next.get(x, y)
          }
        }
      }
    } by {
      spec cell = motion.destination(x, y, grid.width, grid.height())
      prove turned.contains(cell.0, cell.1)
      prove every entry in shortlist.entries {
        entry.rule.step(turned, unknown_is_one_of).get(cell.0, cell.1)
          == entry.rule.step(grid, unknown_is_one_of).get(x, y)
      }

      prove every value: T {
        (turned_next.get(cell.0, cell.1) == some(value)) == (next.get(x, y) == some(value))
      }
    }
  }
}
