// Infers a cellular rule from before-and-after grids, and continues the pattern with it.

pub module

import ./src/bounds
import ./src/designs
import ./src/evidence
import ./src/family
import ./src/forecast as forecasting { grid_before }
import ./src/grid
import ./src/learning
import ./src/neighborhood
import ./src/questions
import ./src/rule
import ./src/search
import ./src/shortlist as shortlisting
import ./src/symmetry

pub type Distance = neighborhood.Distance

pub type Grid<T: Key + Copy + Owned> = grid.Grid<T>
pub type Edges<T: Key + Copy + Owned> = grid.Edges<T>
pub type RaggedRow = grid.RaggedRow
pub type CompoundSymbol = grid.CompoundSymbol
pub type Offset = neighborhood.Offset
pub type Neighborhood = neighborhood.Neighborhood
pub type Symmetry = symmetry.Symmetry
pub type Family<T: Key + Copy + Owned> = family.Family<T>
pub type Example<T: Key + Copy + Owned> = evidence.Example<T>
pub type SizeMismatch = evidence.SizeMismatch
pub type Place = evidence.Place
pub type Transition<T: Key + Copy + Owned> = evidence.Transition<T>
pub type Conflict<T: Key + Copy + Owned> = evidence.Conflict<T>
pub type Rule<T: Key + Copy + Owned> = rule.Rule<T>
pub type Effort = bounds.Effort
pub type Forecast<T: Key + Copy + Owned> = forecasting.Forecast<T>
pub type Suggestion<T: Key + Copy + Owned> = forecasting.Suggestion<T>
pub type ForecastCell = forecasting.ForecastCell
pub type Shortlist<T: Key + Copy + Owned> = shortlisting.Shortlist<T>
pub type ListedRule<T: Key + Copy + Owned> = shortlisting.ListedRule<T>
pub type RuleCount = shortlisting.RuleCount
pub type ShortlistForecast<T: Key + Copy + Owned> = questions.ShortlistForecast<T>
pub type Question<T: Key + Copy + Owned> = questions.Question<T>

pub type Answer<T: Key + Copy + Owned> = learning.Answer<T>
pub type ShortlistAnswer<T: Key + Copy + Owned> = learning.ShortlistAnswer<T>

// Reads a grid with a line for each row and a character for each cell. It refuses a symbol that has
// several code points, such as a flag. For those, make a Grid<Text> with `of_rows`.
pub fn parse_grid(text: Str, unknown: Char = '?') -> Grid<Char> fails RaggedRow | CompoundSymbol {
  grid.parse(text, unknown)
}

// Returns a rule that fits the examples and looks no further than `largest`, or else two cells that
// show that there's no such rule.
//
// The default effort tries every shape if `largest` has up to ten cells. Beyond that it comes to
// the nearest `effort` shapes of each size, and a large search passes over those that are far
// larger or longer than a rule that it finds quickly. More effort may find a shorter rule, but
// never changes whether one is found.
//
// The rule is the best of those that have `symmetry`. If none of those fits, or none decides a
// drawn cell while another rule does, it's the best of all, and `rule.has_symmetry` says so.
pub fn learn<T: Key + Copy + Owned>(
  examples: [Example<T>],
  largest: Neighborhood,
  edges: Edges<T>,
  effort: Effort = 300,
  symmetry: Symmetry = :asymmetric,
) -> Answer<T> {
  claim never panics
  claim terminates
  claim (result is :rule(_)) == evidence.have_no_conflict(examples, largest, edges)
  claim if result is :conflict(shown) { shown.is_real(examples, largest, edges) }
  claim if result is :rule(found) {
    found.edges == edges
      and found.comes_from(examples)
      and found.covers(examples)
      and every offset in found.neighborhood.offsets { largest.offsets.has(offset) }
  }

  claim if result is :rule(found) {
    any own: Symmetry {
      designs.is_minimal(found.family, own, found.neighborhood, examples, edges)
    }
  }

  claim if result is :rule(found) and evidence.have_a_deciding_rule(examples, largest, edges) {
    evidence.decides_a_cell(examples, found.neighborhood, edges)
  }

  claim if result is :rule(found) and search.clearly_allow(symmetry, examples, largest, edges) {
    found.has_symmetry(symmetry)
  }

  learning.learn(examples, largest, edges, effort, symmetry)
}

// Continues the pattern from `start`, and suggests situations to draw next. Those that block the
// most cells come first, earliest first among equals, and then ones that the pattern didn't meet.
// Rule.step describes `unknown_is_one_of`.
pub fn forecast<T: Key + Copy + Owned>(
  learned: Rule<T>,
  start: Grid<T>,
  generations: Size,
  max_suggestions: Size = 5,
  unknown_is_one_of: [T] = [],
) -> Forecast<T> {
  claim result.generations.size == generations and result.suggestions.size <= max_suggestions
  claim every i, next in result.generations {
    next == learned.step(grid_before(i, start, result.generations), unknown_is_one_of)
  }

  forecasting.forecast(learned, start, generations, max_suggestions, unknown_is_one_of)
}

// Like learn, but follows its rule with the rivals that are at most `margin` longer, best first.
pub fn learn_shortlist<T: Key + Copy + Owned>(
  examples: [Example<T>],
  largest: Neighborhood,
  edges: Edges<T>,
  effort: Effort = 300,
  margin: Size = 2,
  max_rules: RuleCount = 20,
  symmetry: Symmetry = :asymmetric,
) -> ShortlistAnswer<T> {
  claim never panics
  claim terminates
  claim (result is :shortlist(_)) == evidence.have_no_conflict(examples, largest, edges)
  claim if result is :conflict(shown) { shown.is_real(examples, largest, edges) }
  claim if result is :shortlist(found) { found.knows_what_was_tried(examples) }
  claim if result is :shortlist(found) {
    found.largest == largest and found.edges == edges and found.entries.size <= max_rules
  }

  claim if result is :shortlist(found) {
    every entry in found.entries {
      entry.rule.comes_from(examples)
        and entry.rule.covers(examples)
        and entry.length <= found.entries[0].length + margin
    }
  }

  claim if result is :shortlist(found) {
    every entry in found.entries {
      any own: Symmetry {
        designs.is_minimal(entry.rule.family, own, entry.rule.neighborhood, examples, edges)
      }
    }
  }

  claim if result is :shortlist(found) and evidence.have_a_deciding_rule(examples, largest, edges) {
    every entry in found.entries {
      evidence.decides_a_cell(examples, entry.rule.neighborhood, edges)
    }
  }

  claim if result is :shortlist(found) and found.entries[0].rule.is_symmetric(symmetry) {
    every entry in found.entries { entry.rule.is_symmetric(symmetry) }
  }

  learning.learn_shortlist(examples, largest, edges, effort, margin, max_rules, symmetry)
}

// Continues the pattern with the cells that every listed rule agrees on, and asks about those that
// they leave open. The question with the most cells comes first, earliest first among equals.
//
// If there's no such question and the first rule ignores the cell itself, it asks about the
// earliest cell whose own value was never drawn in its situation.
pub fn forecast_shortlist<T: Key + Copy + Owned>(
  shortlist: Shortlist<T>,
  start: Grid<T>,
  generations: Size,
  max_questions: Size = 5,
  unknown_is_one_of: [T] = [],
) -> ShortlistForecast<T> {
  claim result.generations.size == generations and result.questions.size <= max_questions
  claim every i, next in result.generations {
    next == shortlist.step(grid_before(i, start, result.generations), unknown_is_one_of)
  }

  claim every question in result.questions {
    question.is_real(shortlist, start, result.generations)
  }

  claim if max_questions > 0 and result.questions.is_empty() {
    not questions.steps_untried_cell(shortlist, start, result.generations)
  }

  questions.forecast(shortlist, start, generations, max_questions, unknown_is_one_of)
}
