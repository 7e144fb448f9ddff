// Continues a pattern, and works out which unseen situations are most worth drawing next.

import ./evidence { Example }
import ./family { Situation }
import ./grid { Grid }
import ./neighborhood { Neighborhood }
import ./palette { Palette }
import ./rule { Rule }

// The generations follow the starting grid, which isn't among them. The best suggestion is first.
pub data Forecast<T: Key + Copy + Owned> {
  generations: List<Grid<T>>,
  suggestions: List<Suggestion<T>>,
}

// A situation that the rule doesn't cover.
pub type Suggestion<T: Key + Copy + Owned> {
  pub readonly neighborhood: Neighborhood,
  pub readonly neighbors: List<T>,
  // How many of the forecast's cells are unknown because they came from this very situation.
  pub readonly blocked_cells: Size = 0,
  pub readonly first_blocked: ForecastCell? = none,
}

// A cell of the grid at this position in a forecast's generations.
pub data ForecastCell { generation: Size, x: Size, y: Size }

// The unseen situations so far. The palette extends the rule's, to tell new values apart.
type Gaps<T: Key + Copy + Owned> { palette: Palette<T>, found: Map<Situation, Suggestion<T>> }

pub fn forecast<T: Key + Copy + Owned>(
  rule: Rule<T>,
  start: Grid<T>,
  generation_count: Size,
  max_suggestions: Size,
  unknown_is_one_of: [T] = [],
) -> Forecast<T> {
  claim result.generations.size == generation_count
  claim every i, grid in result.generations {
    grid == rule.step(result.generations.get(i - 1) else start, unknown_is_one_of)
  }

  var generations = List<Grid<T>>(), gaps = Gaps<T> { palette: rule.palette, found: Map() }
  for generation in 0..generation_count {
    before = generations.last() else start
    after = rule.step(before, unknown_is_one_of)
    gaps.add_blocked(rule, before, after, generation)
    generations.push(after)
  }

  gaps.add_near_misses(rule, max_suggestions)
  var suggestions = gaps.found.values()
  suggestions.sort_by_int(suggestion => -suggestion.blocked_cells)
  suggestions.truncate(max_suggestions)
  Forecast { generations, suggestions }
}

// Counts the cells that became unknown although all their neighbors were known.
fn Gaps.add_blocked(edit self, rule: Rule<T>, before: Grid<T>, after: Grid<T>, generation: Size) {
  for y, row in after.rows {
    for x, cell in row {
      if cell is not none { continue }
      neighbors = rule.neighbors(before, x, y) else continue
      edit suggestion = @suggestion_for(rule, neighbors)
      suggestion.blocked_cells += 1
      suggestion.first_blocked = suggestion.first_blocked else ForecastCell { generation, x, y }
    }
  }
}

// Adds unseen situations that differ from a drawn one in a single cell, until there are enough.
// Such changes lead from any situation to any other, so if one is unseen, this finds one.
fn Gaps.add_near_misses(edit self, rule: Rule<T>, enough: Size) {
  transitions = rule.transitions()
  for drawn in transitions { @palette.add(drawn.outcome) }
  for drawn in transitions {
    for position in 0..drawn.neighbors.size {
      for code in 0..@palette.size() {
        if @found.size >= enough { return }
        var neighbors = drawn.neighbors
        neighbors[position] = @palette.value(code)
        if rule.find(neighbors) is none { _ = @suggestion_for(rule, neighbors) }
      }
    }
  }
}

fn Gaps.suggestion_for(edit self, rule: Rule<T>, take neighbors: List<T>) -> edit Suggestion<T> {
  situation = rule.lens.situation(neighbors.map(value => @palette.add(value)))
  @found.get_or_insert_by(situation, () => Suggestion {
    neighborhood: rule.neighborhood,
    neighbors,
  })
}

// The cell in question is in the middle, and cells that the rule ignores are unknown.
pub fn Suggestion.picture(self) -> Grid<T> { @neighborhood.picture(@neighbors) }

// Makes an example that says only that this situation has this outcome. Pass the largest
// neighborhood that you'll learn with, so that it can't reach past the example's edges.
pub fn Suggestion.answer(self, outcome: T, largest: Neighborhood) -> Example<T> {
  before = @neighborhood.picture_with_room(@neighbors, largest)
  var after = Grid<T>.filled_by(before.width, before.height(), (_, _) => none)
  after.set(before.width / 2, before.height() / 2, some(outcome))
  Example.new(before, after) catch _ { panic("the grids are the same size") }
}
