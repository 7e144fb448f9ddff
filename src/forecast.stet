// Continues a pattern, and works out which unseen situations are most worth drawing next.

import ./evidence { Example }
import ./family { Situation, keys_follow_the_family }
import ./grid { Grid }
import ./neighborhood { Neighborhood, center }
import ./palette { Palette, unknown_code }
import ./rule { Rule }

// The generations follow the starting grid, which isn't among them. The best suggestion is first.
pub data Forecast<T: Key + Copy + Owned> {
  generations: List<Grid<T>>,
  suggestions: List<Suggestion<T>>,
}

// A situation that the rule doesn't cover.
pub type Suggestion<T: Key + Copy + Owned> {
  pub readonly neighborhood: Neighborhood,
  pub readonly neighbors: List<T>,
  // How many of the forecast's cells are unknown because they came from this very situation.
  pub readonly blocked_cells: Size = 0,
  pub readonly first_blocked: ForecastCell? = none,
}

// A cell of the grid at this position in a forecast's generations.
pub data ForecastCell { generation: Size, x: Size, y: Size }

// The unseen situations so far. The palette extends the rule's, to tell new values apart.
type Gaps<T: Key + Copy + Owned> { palette: Palette<T>, found: Map<Situation, Suggestion<T>> }

pub fn forecast<T: Key + Copy + Owned>(
  rule: Rule<T>,
  start: Grid<T>,
  generation_count: Size,
  max_suggestions: Size,
  unknown_is_one_of: [T] = [],
) -> Forecast<T> {
  claim result.generations.size == generation_count
  claim every i, grid in result.generations {
    grid == rule.step(grid_before(i, start, result.generations), unknown_is_one_of)
  }

  claim every suggestion in result.suggestions { suggestion.is_uncovered(rule) }
  claim every i, suggestion in result.suggestions {
    every earlier in result.suggestions[..i] {
      not rule.merges(earlier.neighbors, suggestion.neighbors)
    }
  }

  var generations = List<Grid<T>>(), gaps = Gaps<T> { palette: rule.palette, found: Map() }
  for generation in 0..generation_count {
    before = grid_before(generation, start, generations)
    after = rule.step(before, unknown_is_one_of)
    gaps.add_blocked(rule, before, after, generation)
    generations.push(after)
  }

  gaps.palette = with_values_in_play(take gaps.palette, rule, start, unknown_is_one_of)
  gaps.add_near_misses(rule, max_suggestions)
  var suggestions = gaps.found.values()
  proof gaps_are_distinct(gaps, rule)
  suggestions.sort_by_int(suggestion => -suggestion.blocked_cells)
  suggestions.truncate(max_suggestions)
  Forecast { generations, suggestions }
}

// Returns the grid that this generation is stepped from.
pub fn grid_before<T: Key + Copy + Owned>(
  generation: Size,
  start: Grid<T>,
  generations: [Grid<T>],
) -> read Grid<T> {
  // Other claims read a forecast through this, so it's stated here without the trick below.
  claim if generation == 0 { identical(result, start) }
  claim if 0 < generation <= generations.size { identical(result, generations[generation - 1]) }

  // Nothing is at -1, so the first generation gets the start.
  generations.get(generation - 1) else start
}

// Counts the cells that became unknown although all their neighbors were known.
fn Gaps.add_blocked(edit self, rule: Rule<T>, before: Grid<T>, after: Grid<T>, generation: Size) {
  proved require @belong_to(rule)
  proved require every y in 0..after.height() {
    every x in 0..after.width {
      if after.get(x, y) is none { rule.leaves_open(before, x, y) }
    }
  }

  claim @belong_to(rule)

  for y, row in after.rows {
    invariant @belong_to(rule)

    for x, cell in row {
      if cell is not none { continue }
      neighbors = rule.neighbors(before, x, y) else continue
      @add(rule, neighbors, ForecastCell { generation, x, y })
    }
  }
}

// Extends a palette to every value that the pattern could meet. The rule's own would give every new
// value the same code.
internal fn with_values_in_play<T: Key + Copy + Owned>(
  take palette: Palette<T>,
  rule: Rule<T>,
  start: Grid<T>,
  unknown_is_one_of: [T],
) -> Palette<T> {
  claim result.extends(old palette)

  var values = Set.of(rule.transitions().map(drawn => drawn.outcome))
  for row in start.rows { values.extend(row.filter_map(cell => cell)) }
  values.extend(unknown_is_one_of)
  if rule.edges is :filled(value) and rule.neighborhood.offsets.any(offset => offset != center) {
    values.add(value)
  }

  palette.add_all(values.keys())
  palette
}

// Adds unseen situations that differ from a drawn one in a single cell, until there are enough.
// Such changes lead from any situation to any other, so if one is unseen, this finds one.
fn Gaps.add_near_misses(edit self, rule: Rule<T>, enough: Size) {
  proved require @belong_to(rule)
  claim @belong_to(rule)

  size = rule.neighborhood.offsets.size
  var origins = rule.transitions().map(drawn => drawn.neighbors)

  // If no situation was drawn, any will do to start from.
  if origins.is_empty() and @palette.size() > 0 {
    plain = List.filled(size, @palette.value(0))
    @add_if_unseen(rule, plain)
    origins.push(plain)
  }

  var blanks = Set<Situation>()
  for origin in origins {
    for position in 0..size {
      // Origins that are alike apart from this cell have the same near misses.
      var codes = @palette.encode(origin)
      codes[position] = unknown_code
      if not blanks.add(rule.lens.situation(codes)) { continue }
      for code in rule.lens.codes_to_try(position, @palette.size()) {
        if @found.size >= enough { return }
        var neighbors = origin
        neighbors[position] = @palette.value(code)
        @add_if_unseen(rule, neighbors)
      }
    }
  }
}

fn Gaps.add_if_unseen(edit self, rule: Rule<T>, take neighbors: List<T>) {
  proved require @belong_to(rule)
  claim @belong_to(rule)

  if rule.find(neighbors) is none { @add(rule, neighbors, none) }
}

// Adds the situation if it's new, and counts the cell that it blocks, if there is one.
fn Gaps.add(edit self, rule: Rule<T>, take neighbors: List<T>, blocked: ForecastCell?) {
  proved require @belong_to(rule), neighbors.size == rule.neighborhood.offsets.size
  proved require rule.row_for(neighbors) is none
  claim @belong_to(rule)

  situation = rule.lens.situation(@palette.add_all(neighbors))
  prove every _, each in @found {
    @palette.codes_of(each.neighbors) == (old @palette).codes_of(each.neighbors)
  }

  edit suggestion = @found.get_or_insert_by(situation, () => Suggestion {
    neighborhood: rule.neighborhood,
    neighbors,
  })

  if blocked is none { return }
  suggestion.blocked_cells += 1
  suggestion.first_blocked = suggestion.first_blocked else blocked
}

// The cell in question is in the middle, and cells that the rule ignores are unknown.
pub fn Suggestion.picture(self) -> Grid<T> { @neighborhood.picture(@neighbors) }

// Makes an example that says only that this situation has this outcome. Pass the largest
// neighborhood that you'll learn with, so that it can't reach past the example's edges.
//
// The other neighbors are left unknown, so a later rule that looks at them isn't bound by it.
pub fn Suggestion.answer(self, outcome: T, largest: Neighborhood) -> Example<T> {
  before = @neighborhood.picture_with_room(@neighbors.map(value => some(value)), largest)
  Example.of_middle_cell(before, outcome)
}

pub spec fn Suggestion.is_uncovered(self, rule: Rule<T>) -> Bool {
  @neighborhood == rule.neighborhood
    and @neighbors.size == @neighborhood.offsets.size
    and rule.row_for(@neighbors) is none
}

// Each suggestion is uncovered, and is filed under its own situation.
spec fn Gaps.belong_to(self, rule: Rule<T>) -> Bool {
  @palette.extends(rule.palette) and every situation, suggestion in @found {
    suggestion.is_uncovered(rule)
      and @palette.has_all(suggestion.neighbors)
      and situation == rule.lens.key(@palette.codes_of(suggestion.neighbors))
  }
}

proof fn gaps_are_distinct<T: Key + Copy + Owned>(gaps: Gaps<T>, rule: Rule<T>) {
  require gaps.belong_to(rule)

  spec entries = gaps.found.entry_list()

  claim every i, one in entries {
    every j, other in entries {
      i == j or not rule.merges(one.value.neighbors, other.value.neighbors)
    }
  } by {
    keys_follow_the_family(
      rule.lens, rule.family, rule.neighborhood, rule.palette, gaps.palette, one.value.neighbors,
      other.value.neighbors,
    )
  }
}
