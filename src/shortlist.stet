// The shortest rule and its rivals, which fit the same examples.

import ./designs { Design }
import ./evidence { Example, Place, Transition, places, transition_at }
import ./family { Situation }
import ./grid { Edges, Grid }
import ./neighborhood { Neighborhood }
import ./rule {
  Rule, a_drawn_picture_binds, a_shared_key_is_one_situation, neighbors_match_codes,
  steps_have_the_symmetry, tabulate,
}
import ./symmetry { Motion, Symmetry }

pub type RuleCount = Size where it >= 1

// NOTES.md defines the length.
pub data ListedRule<T: Key + Copy + Owned> { rule: Rule<T>, length: Int }

pub type Shortlist<T: Key + Copy + Owned> {
  // The best is first.
  pub readonly entries: List<ListedRule<T>>,
  // Whether a rival was left out for lack of room.
  pub readonly is_cut_short: Bool,
  pub readonly largest: Neighborhood,
  pub readonly edges: Edges<T>,
  // The first rule's situations, each with the values that a drawn cell in it began with. It's only
  // filled in if that rule overlooks the cell itself.
  tried: Set<(Situation, T)>,
}
  claim @entries.size > 0
  claim every entry in @entries {
    entry.rule.edges == @edges and entry.rule.neighborhood.is_within(@largest)
  }

// Fills in the tables of the first few designs.
internal fn Shortlist.of_designs(
  designs: [Design<T>],
  max_rules: RuleCount,
  examples: [Example<T>],
  largest: Neighborhood,
  edges: Edges<T>,
) -> Shortlist<T> {
  proved require designs.size > 0
  proved require every design in designs { design.is_sound(examples, largest, edges) }
  claim identical(
    result.entries[0].rule,
    tabulate(examples, designs[0].family, designs[0].neighborhood, edges),
  )

  claim result.largest == largest
    and result.edges == edges
    and result.knows_what_was_tried(examples)
  claim result.entries.size == min(designs.size, max_rules) and every i, entry in result.entries {
    identical(entry.rule.family, designs[i].family)
      and entry.rule.neighborhood == designs[i].neighborhood
      and entry.length == designs[i].length
      and entry.rule.comes_from(examples)
      and entry.rule.covers(examples)
  }

  entries = designs.first_items(max_rules).map(design => ListedRule {
    rule: tabulate(examples, design.family, design.neighborhood, edges),
    length: design.length,
  })

  is_cut_short = designs.size > max_rules
  var shortlist = Shortlist { entries, is_cut_short, largest, edges, tried: Set() }
  if shortlist.overlooks_the_cell() {
    shortlist.tried = tried_values(shortlist.entries[0].rule, examples)
  }

  shortlist
}

fn tried_values<T: Key + Copy + Owned>(
  rule: Rule<T>,
  examples: [Example<T>],
) -> Set<(Situation, T)> {
  claim never panics
  claim every pair: (Situation, T) {
    result.has(pair) == any drawn: Transition<T> { tries(drawn, pair, rule, examples) }
  }

  var tried = Set<(Situation, T)>()
  cells = places(examples)
  for done, place in cells {
    invariant every pair in tried {
      any drawn: Transition<T> { tries(drawn, pair, rule, examples) }
    }

    invariant every pair: (Situation, T) {
      every drawn: Transition<T> {
        if tries(drawn, pair, rule, examples) and cells[..done].has(drawn.place) { tried.has(pair) }
      }
    }

    drawn = transition_at(examples, rule.neighborhood, rule.edges, place) else continue
    value = examples[place.example].before.get(place.x, place.y) else continue
    tried.add((rule.situation(drawn.neighbors), value))
  }

  tried
}

// Whether the first rule ignores the cell itself, although it was allowed to look there.
internal fn Shortlist.overlooks_the_cell(self) -> Bool {
  @largest.has_center() and not @entries[0].rule.neighborhood.has_center()
}

// Whether this cell's largest neighborhood is all known, and no drawn cell that the first rule
// decides in the same situation began with its value.
internal fn Shortlist.is_untried(self, grid: Grid<T>, x: Size, y: Size) -> Bool {
  proved require @overlooks_the_cell()
  claim result == @has_not_tried(grid, x, y)

  first = @entries[0].rule
  value = grid.get(x, y) else return false
  neighbors = first.neighbors(grid, x, y) else return false
  not @tried.has((first.situation(neighbors), value))
    and @largest.offsets.all(offset => grid.look(x + offset.x, y + offset.y, @edges) is not none)
}

// Whether every listed rule has this symmetry.
pub fn Shortlist.has_symmetry(self, symmetry: Symmetry) -> Bool {
  @entries.all(entry => entry.rule.has_symmetry(symmetry))
}

// Returns the next generation, in which a cell has a value just if every listed rule gives it that
// value. Each rule uses `unknown_is_one_of` as Rule.step says, before they're compared.
pub fn Shortlist.step(self, grid: Grid<T>, unknown_is_one_of: [T] = []) -> Grid<T> {
  claim never panics
  claim result.width == grid.width and result.height() == grid.height()
  claim every entry in @entries { entry.rule.step(grid, unknown_is_one_of) returns _ }
  claim every y in 0..grid.height() {
    every x in 0..grid.width {
      every value: T {
        (result.get(x, y) == some(value)) == every entry in @entries {
          entry.rule.step(grid, unknown_is_one_of).get(x, y) == some(value)
        }
      }
    }
  }

  var agreed = @entries[0].rule.step(grid, unknown_is_one_of)
  for done, rival in @entries[1..] {
    invariant every entry in @entries[..done + 1] {
      entry.rule.step(grid, unknown_is_one_of) returns _
    }

    invariant every y in 0..grid.height() {
      every x in 0..grid.width {
        every value: T {
          (agreed.get(x, y) == some(value)) == every entry in @entries[..done + 1] {
            entry.rule.step(grid, unknown_is_one_of).get(x, y) == some(value)
          }
        }
      }
    }

    agreed = agreed.in_common_with(rival.rule.step(grid, unknown_is_one_of))
  }

  agreed
}

ListedRule<T: Key + Copy + Owned + Shown> is Shown {
  fn text(self) -> Text {
    neighbors = @rule.neighborhood.offsets.map(offset => "{offset}").join(", ")
    "length {@length}, neighbors [{neighbors}]: {@rule}"
  }
}

Shortlist<T: Key + Copy + Owned + Shown> is Shown {
  fn text(self) -> Text {
    var lines = @entries.map(entry => "{entry}")
    if @is_cut_short { lines.push("The list was cut short.") }
    lines.join("\n")
  }
}

pub spec fn Shortlist.covers(self, examples: [Example<T>]) -> Bool {
  every entry in @entries { entry.rule.covers(examples) }
}

// The rule decides this drawn cell in the pair's situation, and it began with the pair's value.
spec fn tries<T: Key + Copy + Owned>(
  drawn: Transition<T>,
  pair: (Situation, T),
  rule: Rule<T>,
  examples: [Example<T>],
) -> Bool {
  drawn.was_drawn(examples, rule.neighborhood, rule.edges)
    and rule.key_of(drawn.neighbors) == pair.0
    and drawn.own_value(examples) == some(pair.1)
}

pub spec fn Shortlist.knows_what_was_tried(self, examples: [Example<T>]) -> Bool {
  opaque

  if @overlooks_the_cell() {
    every pair: (Situation, T) {
      @tried.has(pair)
        == any drawn: Transition<T> { tries(drawn, pair, @entries[0].rule, examples) }
    }
  }
}

pub spec fn Shortlist.has_not_tried(self, grid: Grid<T>, x: Size, y: Size) -> Bool {
  opaque

  @overlooks_the_cell()
    and grid.contains(x, y)
    and (every offset in @largest.offsets {
      grid.look(x + offset.x, y + offset.y, @edges) is not none
    })
    and every pair in @tried {
      pair.0 != @entries[0].rule.key_at(grid, x, y) or some(pair.1) != grid.get(x, y)
    }
}

// Every listed rule's neighbors are known around the cell at (x, y).
pub spec fn Shortlist.sees(self, grid: Grid<T>, x: Size, y: Size) -> Bool {
  every entry in @entries { entry.rule.sees(grid, x, y) }
}

// A cell whose largest neighborhood looks like a drawn cell's gets its outcome or none, and none
// only if a rule looks at an unknown neighbor.
pub proof fn a_drawn_picture_binds_all<T: Key + Copy + Owned>(
  shortlist: Shortlist<T>,
  examples: [Example<T>],
  place: Place,
  grid: Grid<T>,
  x: Size,
  y: Size,
  unknown_is_one_of: [T],
) {
  require shortlist.covers(examples), place.example < examples.size, grid.contains(x, y)

  spec example = examples[place.example]

  require shortlist.largest.around(grid, shortlist.edges, x, y)
    == shortlist.largest.around(example.before, shortlist.edges, place.x, place.y)

  claim if example.after.get(place.x, place.y) is some(outcome)
      and shortlist.step(grid, unknown_is_one_of) returns next {
    next.get(x, y) == some(outcome) or (next.get(x, y) is none and not shortlist.sees(grid, x, y))
  }

  prove every entry in shortlist.entries {
    if example.after.get(place.x, place.y) is some(outcome)
        and entry.rule.step(grid, unknown_is_one_of) returns next {
      next.get(x, y) == some(outcome)
        or (next.get(x, y) is none and not entry.rule.sees(grid, x, y))
    }
  } by {
    a_drawn_picture_binds(entry.rule, examples, place, grid, x, y, unknown_is_one_of)
  }
}

pub proof fn a_drawn_picture_was_tried<T: Key + Copy + Owned>(
  shortlist: Shortlist<T>,
  examples: [Example<T>],
  place: Place,
  grid: Grid<T>,
  x: Size,
  y: Size,
) {
  require shortlist.knows_what_was_tried(examples), place.example < examples.size

  spec example = examples[place.example]

  require example.after.get(place.x, place.y) is not none
  require shortlist.largest.around(grid, shortlist.edges, x, y)
    == shortlist.largest.around(example.before, shortlist.edges, place.x, place.y)

  claim not shortlist.has_not_tried(grid, x, y)

  spec first = shortlist.entries[0].rule
  if shortlist.has_not_tried(grid, x, y) {
    prove every offset in shortlist.largest.offsets {
      grid.look(x + offset.x, y + offset.y, first.edges)
        == example.before.look(place.x + offset.x, place.y + offset.y, first.edges)
    }

    prove grid.get(x, y) is not none and grid.get(x, y) == example.before.get(place.x, place.y)
    prove transition_at(examples, first.neighborhood, first.edges, place) is not none
    if transition_at(examples, first.neighborhood, first.edges, place) is some(drawn)
        and grid.get(x, y) is some(value) {
      neighbors_match_codes(first, grid, x, y)
      prove first.neighbors(grid, x, y) == some(drawn.neighbors)
      prove tries(drawn, (first.situation(drawn.neighbors), value), first, examples)
      prove shortlist.tried.has((first.situation(drawn.neighbors), value))
    }
  }
}

pub proof fn a_tried_cell_was_drawn<T: Key + Copy + Owned>(
  shortlist: Shortlist<T>,
  examples: [Example<T>],
  grid: Grid<T>,
  x: Size,
  y: Size,
) {
  spec first = shortlist.entries[0].rule

  require shortlist.knows_what_was_tried(examples), first.comes_from(examples)

  claim if shortlist.overlooks_the_cell()
      and grid.contains(x, y)
      and not shortlist.has_not_tried(grid, x, y)
      and every offset in shortlist.largest.offsets {
        grid.look(x + offset.x, y + offset.y, shortlist.edges) is not none
      } {
    first.neighbors(grid, x, y) is some(neighbors) and any drawn: Transition<T> {
      drawn.was_drawn(examples, first.neighborhood, first.edges)
        and first.family.treats_alike(first.neighborhood.offsets, neighbors, drawn.neighbors)
        and drawn.own_value(examples) == grid.get(x, y)
    }
  }

  neighbors_match_codes(first, grid, x, y)
  if first.neighbors(grid, x, y) is some(neighbors) {
    a_shared_key_is_one_situation(first, examples, neighbors)
  }
}

pub proof fn agreed_steps_have_the_symmetry<T: Key + Copy + Owned>(
  shortlist: Shortlist<T>,
  symmetry: Symmetry,
  grid: Grid<T>,
  turned: Grid<T>,
  unknown_is_one_of: [T],
) {
  require shortlist.has_symmetry(symmetry)

  claim if shortlist.step(grid, unknown_is_one_of) returns next
      and shortlist.step(turned, unknown_is_one_of) returns turned_next {
    symmetry.turns_alike(grid, turned, next, turned_next)
  }

  if shortlist.step(grid, unknown_is_one_of) returns next
      and shortlist.step(turned, unknown_is_one_of) returns turned_next {
    prove every entry in shortlist.entries {
      symmetry.turns_alike(
        grid,
        turned,
        entry.rule.step(grid, unknown_is_one_of),
        entry.rule.step(turned, unknown_is_one_of),
      )
    } by {
      steps_have_the_symmetry(entry.rule, symmetry, grid, turned, unknown_is_one_of)
    }

    prove every motion: Motion {
      every y in 0..grid.height() {
        every x in 0..grid.width {
          if symmetry.includes(motion) and motion.turns(grid, turned) {
            to = motion.destination(x, y, grid.width, grid.height())
            turned_next.get(to.0, to.1) == next.get(x, y)
          }
        }
      }
    } by {
      spec cell = motion.destination(x, y, grid.width, grid.height())
      prove turned.contains(cell.0, cell.1)
      prove every entry in shortlist.entries {
        entry.rule.step(turned, unknown_is_one_of).get(cell.0, cell.1)
          == entry.rule.step(grid, unknown_is_one_of).get(x, y)
      }

      prove every value: T {
        (turned_next.get(cell.0, cell.1) == some(value)) == (next.get(x, y) == some(value))
      }
    }
  }
}
