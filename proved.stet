// The package's promises, stated for a call of `learn` or `learn_shortlist` followed by a step or a
// forecast. This file is only here for its proofs.

import ./localrules {
  Edges, Effort, Example, Family, Grid, Neighborhood, Rule, RuleCount, Shortlist, Suggestion,
  Symmetry, Transition, forecast, learn, learn_shortlist,
}
import ./src/evidence { Place, decides_a_cell, fits, have_a_deciding_rule, is_shown }
import ./src/rule as rules
import ./src/search { is_rest }
import ./src/shortlist as shortlists

pub data Lesson {
  examples: List<Example<Int>>,
  largest: Neighborhood,
  edges: Edges<Int>,
  effort: Effort,
  margin: Size,
  max_rules: RuleCount,
  // Which rule is meant: the one at this position in the shortlist, or else the one from `learn`.
  position: Size?,
}

fn Lesson.shortlist(self) -> Shortlist<Int>? {
  answer = learn_shortlist(@examples, @largest, @edges, @effort, @margin, @max_rules)
  if answer is :shortlist(found) { found } else { none }
}

fn Lesson.rule(self) -> Rule<Int>? {
  claim if result is some(rule) {
    rule.edges == @edges and rule.comes_from(@examples) and rule.covers(@examples)
  }

  if @position is some(i) { return (try @shortlist()).entries.get(i)?.rule }
  if learn(@examples, @largest, @edges, @effort) is :rule(rule) { rule } else { none }
}

spec fn Lesson.shows(self, rule: Rule<Int>, value: Int) -> Bool {
  is_shown(value, @examples, rule.neighborhood, @edges)
}

// The transition was drawn in the same situation as these neighbors, and none of them is a new
// value.
spec fn Lesson.teaches(self, rule: Rule<Int>, drawn: Transition<Int>, neighbors: [Int]) -> Bool {
  drawn.was_drawn(@examples, rule.neighborhood, @edges)
    and rule.family.treats_alike(rule.neighborhood.offsets, neighbors, drawn.neighbors)
    and every value in neighbors { @shows(rule, value) }
}

pub data Request {
  start: Grid<Int>,
  generations: Size,
  max_suggestions: Size,
  unknown_is_one_of: List<Int>,
}

fn Request.suggestions(self, rule: Rule<Int>) -> List<Suggestion<Int>> {
  forecast(rule, @start, @generations, @max_suggestions, @unknown_is_one_of).suggestions
}

pub proof fn fully_observed_transitions_are_reproduced(lesson: Lesson, drawn: Transition<Int>) {
  require drawn.was_drawn(lesson.examples, lesson.largest, lesson.edges)

  claim if lesson.rule() is some(rule)
      and rule.step(lesson.examples[drawn.place.example].before) returns next {
    next.get(drawn.place.x, drawn.place.y) == drawn.outcome
  }

  if lesson.rule() is some(rule) { kept_neighbors_are_known(lesson, rule, drawn) }
}

pub proof fn no_drawn_cell_is_contradicted(
  lesson: Lesson,
  example: Size,
  x: Size,
  y: Size,
  unknown_is_one_of: [Int],
) {
  require example < lesson.examples.size

  claim if lesson.rule() is some(rule)
      and lesson.examples[example].after.get(x, y) is some(drawn)
      and rule.step(lesson.examples[example].before, unknown_is_one_of).get(x, y) is some(value) {
    value == drawn
  }

  if lesson.rule() is some(rule) {
    rules.replays_known_cell(rule, lesson.examples, Place { example, x, y })
  }
}

pub proof fn a_list_changes_no_decided_cell(
  rule: Rule<Int>,
  grid: Grid<Int>,
  x: Size,
  y: Size,
  unknown_is_one_of: [Int],
) {
  claim if rule.step(grid).get(x, y) is some(value)
      and rule.step(grid, unknown_is_one_of) returns next {
    next.get(x, y) == value
  }
}

pub proof fn no_cell_is_guessed(lesson: Lesson, grid: Grid<Int>, x: Size, y: Size) {
  claim if lesson.rule() is some(rule) and rule.step(grid).get(x, y) is some(value) {
    rule.explain(grid, x, y) is some(drawn)
      and drawn.was_drawn(lesson.examples, rule.neighborhood, lesson.edges)
      and drawn.outcome == value
      and rule.neighbors(grid, x, y) is some(neighbors)
      and rule.family.treats_alike(rule.neighborhood.offsets, neighbors, drawn.neighbors)
      and if rule.is_same_situation(neighbors, drawn.neighbors) returns is_same { is_same }
  }

  if lesson.rule() is some(rule) and rule.neighbors(grid, x, y) is some(neighbors) {
    rules.a_row_was_drawn_alike(rule, lesson.examples, neighbors)
  }
}

// With a list, a cell gets a value only if that was drawn for everything that its neighbors could
// be.
pub proof fn no_cell_is_guessed_from_a_list(
  lesson: Lesson,
  grid: Grid<Int>,
  x: Size,
  y: Size,
  unknown_is_one_of: [Int],
  neighbors: List<Int>,
) {
  claim if lesson.rule() is some(rule)
      and rule.step(grid, unknown_is_one_of).get(x, y) is some(value)
      and rule.neighborhood.could_hold(neighbors, grid, lesson.edges, x, y, unknown_is_one_of) {
    any drawn: Transition<Int> {
      lesson.teaches(rule, drawn, neighbors) and drawn.outcome == value
    }
  }

  if lesson.rule() is some(rule) and neighbors.size == rule.neighborhood.offsets.size {
    rules.a_row_was_drawn_alike(rule, lesson.examples, neighbors)
  }
}

// A rule that left every new cell unknown would meet the two claims above, and not this one.
pub proof fn a_drawn_situation_is_decided(
  lesson: Lesson,
  grid: Grid<Int>,
  x: Size,
  y: Size,
  drawn: Transition<Int>,
) {
  require grid.contains(x, y)

  claim if lesson.rule() is some(rule)
      and rule.neighbors(grid, x, y) is some(neighbors)
      and lesson.teaches(rule, drawn, neighbors)
      and rule.step(grid) returns next {
    next.get(x, y) == drawn.outcome
  }

  if lesson.rule() is some(rule) and rule.neighbors(grid, x, y) is some(neighbors) {
    rules.a_drawn_situation_has_a_row(rule, lesson.examples, drawn, neighbors)
  }
}

// If any family fits any allowed neighbors that are all known around a drawn cell, then stepping a
// before grid gives some drawn cell its value.
pub proof fn a_cell_is_decided_if_any_rule_decides_one(
  lesson: Lesson,
  family: Family<Int>,
  kept: Neighborhood,
  drawn: Transition<Int>,
) {
  require kept.is_within(lesson.largest), fits(family, lesson.examples, kept, lesson.edges)
  require drawn.was_drawn(lesson.examples, kept, lesson.edges)

  claim if lesson.rule() is some(rule) {
    rule.transitions().first() is some(cell)
      and cell.was_drawn(lesson.examples, rule.neighborhood, lesson.edges)
      and if rule.step(lesson.examples[cell.place.example].before) returns next {
        next.get(cell.place.x, cell.place.y) == cell.outcome
      }
  }

  prove decides_a_cell(lesson.examples, kept, lesson.edges)
  prove have_a_deciding_rule(lesson.examples, lesson.largest, lesson.edges)

  no_transitions_means_no_cell_is_decided(lesson)
}

pub proof fn no_transitions_means_no_cell_is_decided(lesson: Lesson) {
  claim if lesson.rule() is some(rule) {
    rule.transitions().is_empty()
      == not decides_a_cell(lesson.examples, rule.neighborhood, lesson.edges)
  }
}

// The rule keeps its neighbors in symmetric sets, and its family doesn't fit without any one set.
pub proof fn no_neighbor_is_spare(lesson: Lesson) {
  claim if lesson.rule() is some(rule) {
    any symmetry: Symmetry {
      symmetry.preserves(rule.neighborhood.offsets)
        and (if rule.family is :lookup(own) { own == symmetry })
        and every offset in rule.neighborhood.offsets {
          every rest: Neighborhood {
            if is_rest(rest, rule.neighborhood, symmetry, offset) {
              not fits(rule.family, lesson.examples, rest, lesson.edges)
            }
          }
        }
    }
  }
}

pub proof fn no_suggestion_is_covered(
  lesson: Lesson,
  request: Request,
  i: Size,
  drawn: Transition<Int>,
) {
  claim if lesson.rule() is some(rule) and request.suggestions(rule).get(i) is some(asked) {
    asked.neighborhood == rule.neighborhood
      and rule.find(asked.neighbors) is none
      and not lesson.teaches(rule, drawn, asked.neighbors)
  }

  if lesson.rule() is some(rule) and request.suggestions(rule).get(i) is some(asked) {
    rules.a_drawn_situation_has_a_row(rule, lesson.examples, drawn, asked.neighbors)
  }
}

// Two suggestions differ in something that the family notices, or in a value that was never shown.
pub proof fn no_suggestion_is_repeated(lesson: Lesson, request: Request, i: Size, j: Size) {
  require i < j

  claim if lesson.rule() is some(rule)
      and request.suggestions(rule).get(i)?.neighbors is some(one)
      and request.suggestions(rule).get(j)?.neighbors is some(other) {
    not rule.family.treats_alike(rule.neighborhood.offsets, one, other)
      or any value in one + other {
        not lesson.shows(rule, value) and one.count_of(value) != other.count_of(value)
      }
  }
}

pub proof fn a_shortlist_starts_with_the_learned_rule(lesson: Lesson) {
  claim if lesson.shortlist() is some(shortlist)
      and learn(lesson.examples, lesson.largest, lesson.edges, lesson.effort) returns answer {
    answer is :rule(rule) and identical(rule, shortlist.entries[0].rule)
  }

  maps_go_by_entries()
}

pub proof fn a_shortlist_reproduces_fully_observed_transitions(
  lesson: Lesson,
  drawn: Transition<Int>,
  unknown_is_one_of: [Int],
) {
  require drawn.was_drawn(lesson.examples, lesson.largest, lesson.edges)

  claim if lesson.shortlist() is some(shortlist)
      and shortlist.step(
        lesson.examples[drawn.place.example].before,
        unknown_is_one_of,
      ) returns next {
    next.get(drawn.place.x, drawn.place.y) == drawn.outcome
  }

  if lesson.shortlist() is some(shortlist) {
    spec place = drawn.place
    shortlists.a_drawn_picture_binds_all(
      shortlist,
      lesson.examples,
      place,
      lesson.examples[place.example].before,
      place.x,
      place.y,
      unknown_is_one_of,
    )
  }
}

proof fn kept_neighbors_are_known(lesson: Lesson, rule: Rule<Int>, drawn: Transition<Int>) {
  require drawn.was_drawn(lesson.examples, lesson.largest, lesson.edges), rule.edges == lesson.edges
  require every offset in rule.neighborhood.offsets { lesson.largest.offsets.has(offset) }

  claim rule.neighbors(lesson.examples[drawn.place.example].before, drawn.place.x, drawn.place.y)
    is not none
}
