// The package's promises, stated for a call of `learn` or `learn_shortlist` followed by a step or a
// forecast. This file is only here for its proofs.

import ./localrules {
  Edges, Effort, Example, Family, Grid, Neighborhood, Question, Rule, RuleCount, Shortlist,
  Suggestion, Symmetry, Transition, forecast, forecast_shortlist, learn, learn_shortlist,
}
import ./src/designs { is_rest }
import ./src/evidence {
  Place, decides_a_cell, fits, have_a_deciding_rule, have_no_conflict, is_shown,
}
import ./src/forecast as forecasting { grid_before }
import ./src/questions { have_distinct_pictures }
import ./src/rule as rules
import ./src/search
import ./src/shortlist as shortlists

pub data Lesson {
  examples: List<Example<Int>>,
  largest: Neighborhood,
  edges: Edges<Int>,
  effort: Effort,
  margin: Size,
  max_rules: RuleCount,
  symmetry: Symmetry,
  // Which rule is meant: the one at this position in the shortlist, or else the one from `learn`.
  position: Size?,
}

fn Lesson.shortlist(self) -> Shortlist<Int>? {
  answer = learn_shortlist(@examples, @largest, @edges, @effort, @margin, @max_rules, @symmetry)
  if answer is :shortlist(found) { found } else { none }
}

fn Lesson.rule(self) -> Rule<Int>? {
  claim if result is some(rule) {
    rule.edges == @edges and rule.comes_from(@examples) and rule.covers(@examples)
  }

  if @position is some(i) { return (try @shortlist()).entries.get(i)?.rule }
  if learn(@examples, @largest, @edges, @effort, @symmetry) is :rule(rule) { rule } else { none }
}

spec fn Lesson.shows(self, rule: Rule<Int>, value: Int) -> Bool {
  is_shown(value, @examples, rule.neighborhood, @edges)
}

// The transition was drawn in the same situation as these neighbors, and none of them is a new
// value.
spec fn Lesson.teaches(self, rule: Rule<Int>, drawn: Transition<Int>, neighbors: [Int]) -> Bool {
  drawn.was_drawn(@examples, rule.neighborhood, @edges)
    and rule.family.treats_alike(rule.neighborhood.offsets, neighbors, drawn.neighbors)
    and every value in neighbors { @shows(rule, value) }
}

// The question was about this largest neighborhood, and the example at this position answers it, as
// Question.answer claims that its result does.
spec fn Lesson.has_answer(self, example: Int, question: Question<Int>, outcome: Int) -> Bool {
  question.neighborhood == @largest
    and 0 <= example < @examples.size
    and @examples[example].shows_only(question.neighborhood, question.neighbors, outcome)
}

spec fn Lesson.has_outcome(self, place: Place) -> Bool {
  place.example < @examples.size
    and @examples[place.example].after.get(place.x, place.y) is not none
}

spec fn Lesson.picture(self, place: Place) -> [Int?] {
  example = @examples.get(place.example) else return []
  @largest.offsets.map(
    offset => example.before.look(place.x + offset.x, place.y + offset.y, @edges)
  )
}

spec fn Lesson.sees_whole(self, grid: Grid<Int>, x: Size, y: Size) -> Bool {
  grid.contains(x, y) and every offset in @largest.offsets {
    grid.look(x + offset.x, y + offset.y, @edges) is not none
  }
}

spec fn Lesson.middle(self, example: Size) -> Place {
  require example < @examples.size

  grid = @examples[example].before
  Place { example, x: grid.width / 2, y: grid.height() / 2 }
}

// An outcome for the question at this position in a forecast.
pub data Reply { question: Size, outcome: Int }

// This is the earlier lesson followed by answers to any of the questions, at most one to each.
spec fn Lesson.adds_answers(
  self,
  earlier: Lesson,
  asked: [Question<Int>],
  replies: [Reply],
) -> Bool {
  @largest == earlier.largest
    and @edges == earlier.edges
    and @examples.size == earlier.examples.size + replies.size
    and (every i, example in earlier.examples { identical(@examples[i], example) })
    and every i, reply in replies {
      reply.question < asked.size
        and @has_answer(earlier.examples.size + i, asked[reply.question], reply.outcome)
        and every other in replies[..i] { other.question != reply.question }
    }
}

pub data Request {
  start: Grid<Int>,
  generations: Size,
  // This limits a rule's suggestions, or a shortlist's questions.
  max_asked: Size,
  unknown_is_one_of: List<Int>,
}

fn Request.suggestions(self, rule: Rule<Int>) -> List<Suggestion<Int>> {
  forecast(rule, @start, @generations, @max_asked, @unknown_is_one_of).suggestions
}

fn Request.questions(self, shortlist: Shortlist<Int>) -> List<Question<Int>> {
  forecast_shortlist(shortlist, @start, @generations, @max_asked, @unknown_is_one_of).questions
}

pub proof fn fully_observed_transitions_are_reproduced(lesson: Lesson, drawn: Transition<Int>) {
  require drawn.was_drawn(lesson.examples, lesson.largest, lesson.edges)

  claim if lesson.rule() is some(rule)
      and rule.step(lesson.examples[drawn.place.example].before) returns next {
    next.get(drawn.place.x, drawn.place.y) == drawn.outcome
  }

  if lesson.rule() is some(rule) { kept_neighbors_are_known(lesson, rule, drawn) }
}

pub proof fn no_drawn_cell_is_contradicted(
  lesson: Lesson,
  example: Size,
  x: Size,
  y: Size,
  unknown_is_one_of: [Int],
) {
  require example < lesson.examples.size

  claim if lesson.rule() is some(rule)
      and lesson.examples[example].after.get(x, y) is some(drawn)
      and rule.step(lesson.examples[example].before, unknown_is_one_of).get(x, y) is some(value) {
    value == drawn
  }

  if lesson.rule() is some(rule) {
    rules.replays_known_cell(rule, lesson.examples, Place { example, x, y })
  }
}

pub proof fn a_list_changes_no_decided_cell(
  rule: Rule<Int>,
  grid: Grid<Int>,
  x: Size,
  y: Size,
  unknown_is_one_of: [Int],
) {
  claim if rule.step(grid).get(x, y) is some(value)
      and rule.step(grid, unknown_is_one_of) returns next {
    next.get(x, y) == value
  }
}

pub proof fn no_cell_is_guessed(lesson: Lesson, grid: Grid<Int>, x: Size, y: Size) {
  claim if lesson.rule() is some(rule) and rule.step(grid).get(x, y) is some(value) {
    rule.explain(grid, x, y) is some(drawn)
      and drawn.was_drawn(lesson.examples, rule.neighborhood, lesson.edges)
      and drawn.outcome == value
      and rule.neighbors(grid, x, y) is some(neighbors)
      and rule.family.treats_alike(rule.neighborhood.offsets, neighbors, drawn.neighbors)
      and if rule.is_same_situation(neighbors, drawn.neighbors) returns is_same { is_same }
  }

  if lesson.rule() is some(rule) and rule.neighbors(grid, x, y) is some(neighbors) {
    rules.a_row_was_drawn_alike(rule, lesson.examples, neighbors)
  }
}

// With a list, a cell gets a value only if that was drawn for everything that its neighbors could
// be.
pub proof fn no_cell_is_guessed_from_a_list(
  lesson: Lesson,
  grid: Grid<Int>,
  x: Size,
  y: Size,
  unknown_is_one_of: [Int],
  neighbors: List<Int>,
) {
  claim if lesson.rule() is some(rule)
      and rule.step(grid, unknown_is_one_of).get(x, y) is some(value)
      and rule.neighborhood.could_hold(neighbors, grid, lesson.edges, x, y, unknown_is_one_of) {
    any drawn: Transition<Int> {
      lesson.teaches(rule, drawn, neighbors) and drawn.outcome == value
    }
  }

  if lesson.rule() is some(rule) and neighbors.size == rule.neighborhood.offsets.size {
    rules.a_row_was_drawn_alike(rule, lesson.examples, neighbors)
  }
}

// A rule that left every new cell unknown would meet the two claims above, and not this one.
pub proof fn a_drawn_situation_is_decided(
  lesson: Lesson,
  grid: Grid<Int>,
  x: Size,
  y: Size,
  drawn: Transition<Int>,
) {
  require grid.contains(x, y)

  claim if lesson.rule() is some(rule)
      and rule.neighbors(grid, x, y) is some(neighbors)
      and lesson.teaches(rule, drawn, neighbors)
      and rule.step(grid) returns next {
    next.get(x, y) == drawn.outcome
  }

  if lesson.rule() is some(rule) and rule.neighbors(grid, x, y) is some(neighbors) {
    rules.a_drawn_situation_has_a_row(rule, lesson.examples, drawn, neighbors)
  }
}

// If any family fits any allowed neighbors that are all known around a drawn cell, then stepping a
// before grid gives some drawn cell its value.
pub proof fn a_cell_is_decided_if_any_rule_decides_one(
  lesson: Lesson,
  family: Family<Int>,
  kept: Neighborhood,
  drawn: Transition<Int>,
) {
  require kept.is_within(lesson.largest), fits(family, lesson.examples, kept, lesson.edges)
  require drawn.was_drawn(lesson.examples, kept, lesson.edges)

  claim if lesson.rule() is some(rule) {
    rule.transitions().first() is some(cell)
      and cell.was_drawn(lesson.examples, rule.neighborhood, lesson.edges)
      and if rule.step(lesson.examples[cell.place.example].before) returns next {
        next.get(cell.place.x, cell.place.y) == cell.outcome
      }
  }

  prove decides_a_cell(lesson.examples, kept, lesson.edges)
  prove have_a_deciding_rule(lesson.examples, lesson.largest, lesson.edges)

  no_transitions_means_no_cell_is_decided(lesson)
}

pub proof fn no_transitions_means_no_cell_is_decided(lesson: Lesson) {
  claim if lesson.rule() is some(rule) {
    rule.transitions().is_empty()
      == not decides_a_cell(lesson.examples, rule.neighborhood, lesson.edges)
  }
}

// The rule keeps its neighbors in symmetric sets, and its family doesn't fit without any one set.
pub proof fn no_neighbor_is_spare(lesson: Lesson) {
  claim if lesson.rule() is some(rule) {
    any symmetry: Symmetry {
      symmetry.preserves(rule.neighborhood.offsets)
        and (if rule.family is :lookup(own) { own == symmetry })
        and every offset in rule.neighborhood.offsets {
          every rest: Neighborhood {
            if is_rest(rest, rule.neighborhood, symmetry, offset) {
              not fits(rule.family, lesson.examples, rest, lesson.edges)
            }
          }
        }
    }
  }
}

pub proof fn no_suggestion_is_covered(
  lesson: Lesson,
  request: Request,
  i: Size,
  drawn: Transition<Int>,
) {
  claim if lesson.rule() is some(rule) and request.suggestions(rule).get(i) is some(asked) {
    asked.neighborhood == rule.neighborhood
      and rule.find(asked.neighbors) is none
      and not lesson.teaches(rule, drawn, asked.neighbors)
  }

  if lesson.rule() is some(rule) and request.suggestions(rule).get(i) is some(asked) {
    rules.a_drawn_situation_has_a_row(rule, lesson.examples, drawn, asked.neighbors)
  }
}

// Two suggestions differ in something that the family notices, or in a value that was never shown.
pub proof fn no_suggestion_is_repeated(lesson: Lesson, request: Request, i: Size, j: Size) {
  require i < j

  claim if lesson.rule() is some(rule)
      and request.suggestions(rule).get(i)?.neighbors is some(one)
      and request.suggestions(rule).get(j)?.neighbors is some(other) {
    not rule.family.treats_alike(rule.neighborhood.offsets, one, other)
      or any value in one + other {
        not lesson.shows(rule, value) and one.count_of(value) != other.count_of(value)
      }
  }
}

pub proof fn a_shortlist_starts_with_the_learned_rule(lesson: Lesson) {
  claim if lesson.shortlist() is some(shortlist)
      and learn(
        lesson.examples, lesson.largest, lesson.edges, lesson.effort, lesson.symmetry,
      ) returns answer {
    answer is :rule(rule) and identical(rule, shortlist.entries[0].rule)
  }
}

pub proof fn a_shortlist_reproduces_fully_observed_transitions(
  lesson: Lesson,
  drawn: Transition<Int>,
  unknown_is_one_of: [Int],
) {
  require drawn.was_drawn(lesson.examples, lesson.largest, lesson.edges)

  claim if lesson.shortlist() is some(shortlist)
      and shortlist.step(
        lesson.examples[drawn.place.example].before,
        unknown_is_one_of,
      ) returns next {
    next.get(drawn.place.x, drawn.place.y) == drawn.outcome
  }

  if lesson.shortlist() is some(shortlist) {
    spec place = drawn.place
    shortlists.a_drawn_picture_binds_all(
      shortlist,
      lesson.examples,
      place,
      lesson.examples[place.example].before,
      place.x,
      place.y,
      unknown_is_one_of,
    )
  }
}

// The answer is among the lesson's examples, along with any others.
pub proof fn an_answered_picture_keeps_its_value(
  lesson: Lesson,
  example: Size,
  question: Question<Int>,
  outcome: Int,
  grid: Grid<Int>,
  x: Size,
  y: Size,
  unknown_is_one_of: [Int],
) {
  require lesson.has_answer(example, question, outcome), grid.contains(x, y)
  require question.neighbors
    == lesson.largest.offsets.map(offset => grid.look(x + offset.x, y + offset.y, lesson.edges))

  claim if lesson.shortlist() is some(shortlist)
      and shortlist.step(grid, unknown_is_one_of) returns next {
    next.get(x, y) == outcome or (next.get(x, y) is none and question.neighbors.has(none))
  }

  if lesson.shortlist() is some(shortlist) {
    shortlists.a_drawn_picture_binds_all(
      shortlist,
      lesson.examples,
      lesson.middle(example),
      grid,
      x,
      y,
      unknown_is_one_of,
    )
  }
}

pub proof fn an_answered_picture_is_not_asked_again(
  lesson: Lesson,
  example: Size,
  question: Question<Int>,
  outcome: Int,
  request: Request,
  i: Size,
) {
  require lesson.has_answer(example, question, outcome)

  claim if lesson.shortlist() is some(shortlist)
      and request.questions(shortlist).get(i) is some(asked) {
    asked.neighbors != question.neighbors
  }

  no_drawn_picture_is_asked(lesson, lesson.middle(example), request, i)
}

pub proof fn answers_cause_no_conflict(
  lesson: Lesson,
  request: Request,
  replies: [Reply],
  answered: Lesson,
) {
  claim if lesson.shortlist() is some(shortlist)
      and request.questions(shortlist) returns asked
      and answered.adds_answers(lesson, asked, replies) {
    have_no_conflict(answered.examples, answered.largest, answered.edges)
  }

  if lesson.shortlist() is some(shortlist)
      and request.questions(shortlist) returns asked
      and answered.adds_answers(lesson, asked, replies) {
    prove every i, question in asked {
      every place: Place {
        if lesson.has_outcome(place) { question.neighbors != lesson.picture(place) }
      }
    } by {
      no_drawn_picture_is_asked(lesson, place, request, i)
    }

    new_pictures_cause_no_conflict(lesson, asked, replies, answered)
  }
}

// If the first rule ignores the cell itself, a forecast only runs out of questions once each cell
// that's seen whole was drawn in its situation, beginning with its value.
pub proof fn questions_go_on_while_a_cell_is_untried(
  lesson: Lesson,
  request: Request,
  generation: Size,
  x: Size,
  y: Size,
) {
  require request.max_asked > 0, generation < request.generations
  require lesson.largest.has_center()

  claim if lesson.shortlist() is some(shortlist)
      and forecast_shortlist(
        shortlist, request.start, request.generations, request.max_asked, request.unknown_is_one_of,
      ) returns made
      and made.questions.is_empty() {
    first = shortlist.entries[0].rule
    before = grid_before(generation, request.start, made.generations)
    if not first.neighborhood.has_center() and lesson.sees_whole(before, x, y) {
      first.neighbors(before, x, y) is some(neighbors) and any drawn: Transition<Int> {
        drawn.was_drawn(lesson.examples, first.neighborhood, lesson.edges)
          and first.family.treats_alike(first.neighborhood.offsets, neighbors, drawn.neighbors)
          and drawn.own_value(lesson.examples) == before.get(x, y)
      }
    }
  }

  if lesson.shortlist() is some(shortlist)
      and forecast_shortlist(
        shortlist, request.start, request.generations, request.max_asked, request.unknown_is_one_of,
      ) returns made {
    spec before = grid_before(generation, request.start, made.generations)
    shortlists.a_tried_cell_was_drawn(shortlist, lesson.examples, before, x, y)
  }
}

pub proof fn a_rule_that_has_the_symmetry_is_kept(lesson: Lesson) {
  claim if learn(lesson.examples, lesson.largest, lesson.edges, lesson.effort) is :rule(usual)
      and usual.has_symmetry(lesson.symmetry)
      and learn(
        lesson.examples, lesson.largest, lesson.edges, lesson.effort, lesson.symmetry,
      ) returns answer {
    answer is :rule(rule) and identical(rule, usual)
  }

  search.a_symmetric_winner_is_kept(
    lesson.examples, lesson.largest, lesson.edges, lesson.effort, lesson.symmetry,
  )
}

pub proof fn rivals_have_the_symmetry_too(lesson: Lesson) {
  claim if lesson.shortlist() is some(shortlist)
      and shortlist.entries[0].rule.has_symmetry(lesson.symmetry) {
    every entry in shortlist.entries { entry.rule.has_symmetry(lesson.symmetry) }
  }
}

pub proof fn turning_and_stepping_commute(
  rule: Rule<Int>,
  symmetry: Symmetry,
  grid: Grid<Int>,
  turned: Grid<Int>,
  unknown_is_one_of: [Int],
) {
  require rule.has_symmetry(symmetry)

  claim if rule.step(grid, unknown_is_one_of) returns next
      and rule.step(turned, unknown_is_one_of) returns turned_next {
    symmetry.turns_alike(grid, turned, next, turned_next)
  }

  rules.steps_have_the_symmetry(rule, symmetry, grid, turned, unknown_is_one_of)
}

pub proof fn turning_and_a_shortlists_step_commute(
  shortlist: Shortlist<Int>,
  symmetry: Symmetry,
  grid: Grid<Int>,
  turned: Grid<Int>,
  unknown_is_one_of: [Int],
) {
  require shortlist.has_symmetry(symmetry)

  claim if shortlist.step(grid, unknown_is_one_of) returns next
      and shortlist.step(turned, unknown_is_one_of) returns turned_next {
    symmetry.turns_alike(grid, turned, next, turned_next)
  }

  shortlists.agreed_steps_have_the_symmetry(shortlist, symmetry, grid, turned, unknown_is_one_of)
}

proof fn new_pictures_cause_no_conflict(
  lesson: Lesson,
  asked: [Question<Int>],
  replies: [Reply],
  answered: Lesson,
) {
  require answered.adds_answers(lesson, asked, replies), have_distinct_pictures(asked)
  require have_no_conflict(lesson.examples, lesson.largest, lesson.edges)
  require every question in asked {
    every place: Place {
      if lesson.has_outcome(place) { question.neighbors != lesson.picture(place) }
    }
  }

  claim have_no_conflict(answered.examples, answered.largest, answered.edges)

  // Each transition is an earlier one, or else has its own question's picture, which no other has.
  prove every drawn: Transition<Int> {
    if drawn.was_drawn(answered.examples, lesson.largest, lesson.edges) {
      picture = drawn.neighbors.map(value => some(value))
      if replies.get(drawn.place.example - lesson.examples.size) is some(reply) {
        drawn.outcome == reply.outcome and picture == asked[reply.question].neighbors
      } else {
        drawn.was_drawn(lesson.examples, lesson.largest, lesson.edges)
          and lesson.has_outcome(drawn.place)
          and picture == lesson.picture(drawn.place)
      }
    }
  }
}

proof fn no_drawn_picture_is_asked(lesson: Lesson, place: Place, request: Request, i: Size) {
  require lesson.has_outcome(place)

  claim if lesson.shortlist() is some(shortlist)
      and request.questions(shortlist).get(i) is some(asked) {
    asked.neighbors != lesson.picture(place)
  }

  if lesson.shortlist() is some(shortlist)
      and forecast_shortlist(
        shortlist, request.start, request.generations, request.max_asked, request.unknown_is_one_of,
      ) returns made
      and made.questions.get(i) is some(asked)
      and asked.neighbors == lesson.picture(place) {
    spec cell = asked.first_blocked
    spec before = grid_before(cell.generation, request.start, made.generations)
    shortlists.a_drawn_picture_binds_all(
      shortlist, lesson.examples, place, before, cell.x, cell.y, request.unknown_is_one_of,
    )
    shortlists.a_drawn_picture_was_tried(shortlist, lesson.examples, place, before, cell.x, cell.y)
  }
}

proof fn kept_neighbors_are_known(lesson: Lesson, rule: Rule<Int>, drawn: Transition<Int>) {
  require drawn.was_drawn(lesson.examples, lesson.largest, lesson.edges), rule.edges == lesson.edges
  require every offset in rule.neighborhood.offsets { lesson.largest.offsets.has(offset) }

  claim rule.neighbors(lesson.examples[drawn.place.example].before, drawn.place.x, drawn.place.y)
    is not none
}
