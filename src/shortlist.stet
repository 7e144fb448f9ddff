// The shortest rule and its rivals, which fit the same examples.

part proofs/shortlist

import ./designs { Design }
import ./evidence { Example, Place, Transition, places, transition_at }
import ./family { Situation }
import ./grid { Edges, Grid }
import ./neighborhood { Neighborhood }
import ./rule {
  Rule, a_drawn_picture_binds, a_shared_key_is_one_situation, neighbors_match_codes,
  steps_have_the_symmetry, tabulate,
}
import ./symmetry { Motion, Symmetry }

pub type RuleCount = Size where it >= 1

// NOTES.md defines the length.
pub data ListedRule<T: Key + Copy + Owned> { rule: Rule<T>, length: Int }

pub type Shortlist<T: Key + Copy + Owned> {
  // The best is first.
  pub readonly entries: List<ListedRule<T>>,
  // Whether a rival was left out for lack of room.
  pub readonly is_cut_short: Bool,
  pub readonly largest: Neighborhood,
  pub readonly edges: Edges<T>,
  // The first rule's situations, each with the values that a drawn cell in it began with. It's only
  // filled in if that rule overlooks the cell itself.
  tried: Set<(Situation, T)>,
}
  claim @entries.size > 0
  claim every entry in @entries {
    entry.rule.edges == @edges and entry.rule.neighborhood.is_within(@largest)
  }

// Fills in the tables of the first few designs.
internal fn Shortlist.of_designs(
  designs: [Design<T>],
  max_rules: RuleCount,
  examples: [Example<T>],
  largest: Neighborhood,
  edges: Edges<T>,
) -> Shortlist<T> {
  proved require designs.size > 0
  proved require every design in designs { design.is_sound(examples, largest, edges) }
  claim identical(
    result.entries[0].rule,
    tabulate(examples, designs[0].family, designs[0].neighborhood, edges),
  )

  claim result.largest == largest
    and result.edges == edges
    and result.knows_what_was_tried(examples)
  claim result.entries.size == min(designs.size, max_rules) and every i, entry in result.entries {
    identical(entry.rule.family, designs[i].family)
      and entry.rule.neighborhood == designs[i].neighborhood
      and entry.length == designs[i].length
      and entry.rule.comes_from(examples)
      and entry.rule.covers(examples)
  }

  entries = designs.first_items(max_rules).map(design => ListedRule {
    rule: tabulate(examples, design.family, design.neighborhood, edges),
    length: design.length,
  })

  first = entries[0].rule
  tried = if overlooks_the_cell(first, largest) { tried_values(first, examples) } else { Set() }
  Shortlist { entries, is_cut_short: designs.size > max_rules, largest, edges, tried }
}

fn tried_values<T: Key + Copy + Owned>(
  rule: Rule<T>,
  examples: [Example<T>],
) -> Set<(Situation, T)> {
  claim never panics
  claim every pair: (Situation, T) {
    result.has(pair) == any drawn: Transition<T> { was_drawn_as(drawn, pair, rule, examples) }
  }

  var tried = Set<(Situation, T)>()
  cells = places(examples)
  for done, place in cells {
    invariant every pair in tried {
      any drawn: Transition<T> { was_drawn_as(drawn, pair, rule, examples) }
    }

    invariant every pair: (Situation, T) {
      every drawn: Transition<T> {
        if was_drawn_as(drawn, pair, rule, examples) and cells[..done].has(drawn.place) {
          tried.has(pair)
        }
      }
    }

    drawn = transition_at(examples, rule.neighborhood, rule.edges, place) else continue
    value = examples[place.example].before.get(place.x, place.y) else continue
    tried.add((rule.situation(drawn.neighbors), value))
  }

  tried
}

// Whether the rule ignores the cell itself, although it was allowed to look there.
fn overlooks_the_cell<T: Key + Copy + Owned>(rule: Rule<T>, largest: Neighborhood) -> Bool {
  largest.has_center() and not rule.neighborhood.has_center()
}

// Returns the x and y of the first untried cell in reading order.
internal fn Shortlist.first_untried_cell(self, grid: Grid<T>) -> (Size, Size)? {
  claim if result is some(cell) {
    @is_untried(grid, cell.0, cell.1)
  } else {
    not @has_untried_cell(grid)
  }

  first = @entries[0].rule
  if not overlooks_the_cell(first, @largest) { return none }
  for y in 0..grid.height() {
    for x in 0..grid.width {
      invariant every row in 0..grid.height() {
        every column in 0..grid.width {
          if (row, column) < (y, x) { not @is_untried(grid, column, row) }
        }
      }

      value = grid.get(x, y) else continue
      neighbors = first.neighbors(grid, x, y) else continue
      if @tried.has((first.situation(neighbors), value)) { continue }
      if @largest.offsets.all(offset => grid.look(x + offset.x, y + offset.y, @edges) is not none) {
        return (x, y)
      }
    }
  }

  none
}

// Whether every listed rule has this symmetry.
pub fn Shortlist.has_symmetry(self, symmetry: Symmetry) -> Bool {
  @entries.all(entry => entry.rule.has_symmetry(symmetry))
}

// Returns the next generation, in which a cell has a value just if every listed rule gives it that
// value. Each rule uses `unknown_is_one_of` as Rule.step says, before they're compared.
pub fn Shortlist.step(self, grid: Grid<T>, unknown_is_one_of: [T] = []) -> Grid<T> {
  claim never panics
  claim result.width == grid.width and result.height() == grid.height()
  claim every entry in @entries { entry.rule.step(grid, unknown_is_one_of) returns _ }
  claim every y in 0..grid.height() {
    every x in 0..grid.width {
      every value: T {
        (result.get(x, y) == some(value)) == every entry in @entries {
          entry.rule.step(grid, unknown_is_one_of).get(x, y) == some(value)
        }
      }
    }
  }

  var agreed = @entries[0].rule.step(grid, unknown_is_one_of)
  for done, rival in @entries[1..] {
    invariant every entry in @entries[..done + 1] {
      entry.rule.step(grid, unknown_is_one_of) returns _
    }

    invariant every y in 0..grid.height() {
      every x in 0..grid.width {
        every value: T {
          (agreed.get(x, y) == some(value)) == every entry in @entries[..done + 1] {
            entry.rule.step(grid, unknown_is_one_of).get(x, y) == some(value)
          }
        }
      }
    }

    agreed = agreed.in_common_with(rival.rule.step(grid, unknown_is_one_of))
  }

  agreed
}

ListedRule<T: Key + Copy + Owned + Shown> is Shown {
  fn text(self) -> Text {
    neighbors = @rule.neighborhood.offsets.map(offset => "{offset}").join(", ")
    "length {@length}, neighbors [{neighbors}]: {@rule}"
  }
}

Shortlist<T: Key + Copy + Owned + Shown> is Shown {
  fn text(self) -> Text {
    var lines = @entries.map(entry => "{entry}")
    if @is_cut_short { lines.push("The list was cut short.") }
    lines.join("\n")
  }
}

pub spec fn Shortlist.covers(self, examples: [Example<T>]) -> Bool {
  every entry in @entries { entry.rule.covers(examples) }
}

// The rule decides this drawn cell in the pair's situation, and it began with the pair's value.
spec fn was_drawn_as<T: Key + Copy + Owned>(
  drawn: Transition<T>,
  pair: (Situation, T),
  rule: Rule<T>,
  examples: [Example<T>],
) -> Bool {
  drawn.was_drawn(examples, rule.neighborhood, rule.edges)
    and rule.key_of(drawn.neighbors) == pair.0
    and drawn.own_value(examples) == some(pair.1)
}

pub spec fn Shortlist.knows_what_was_tried(self, examples: [Example<T>]) -> Bool {
  opaque

  if overlooks_the_cell(@entries[0].rule, @largest) {
    every pair: (Situation, T) {
      @tried.has(pair)
        == any drawn: Transition<T> { was_drawn_as(drawn, pair, @entries[0].rule, examples) }
    }
  }
}

// The first rule overlooks the cell, whose largest neighborhood is all known, and no drawn cell
// that the rule decides in the same situation began with its value.
pub spec fn Shortlist.is_untried(self, grid: Grid<T>, x: Size, y: Size) -> Bool {
  opaque

  overlooks_the_cell(@entries[0].rule, @largest)
    and grid.contains(x, y)
    and (every offset in @largest.offsets {
      grid.look(x + offset.x, y + offset.y, @edges) is not none
    })
    and every pair in @tried {
      pair.0 != @entries[0].rule.key_at(grid, x, y) or some(pair.1) != grid.get(x, y)
    }
}

pub spec fn Shortlist.has_untried_cell(self, grid: Grid<T>) -> Bool {
  any y in 0..grid.height() {
    any x in 0..grid.width { @is_untried(grid, x, y) }
  }
}

// Every listed rule's neighbors are known around the cell at (x, y).
pub spec fn Shortlist.sees(self, grid: Grid<T>, x: Size, y: Size) -> Bool {
  every entry in @entries { entry.rule.sees(grid, x, y) }
}
