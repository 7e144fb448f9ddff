// Continues a pattern with a shortlist, and asks about the cells that its rules leave open.

import ./evidence { Example }
import ./family { Situation }
import ./forecast as forecasting { ForecastCell, grid_before, with_values_in_play }
import ./grid { Grid }
import ./neighborhood { Neighborhood }
import ./palette { Palette }
import ./rule { Rule }
import ./shortlist { Shortlist }

// The generations follow the starting grid, which isn't among them. The best question is first.
pub data ShortlistForecast<T: Key + Copy + Owned> {
  generations: List<Grid<T>>,
  questions: List<Question<T>>,
}

// Cells that came out unknown although every listed rule's neighbors were known, and in which each
// rule sees one situation. Or else one cell whose own value is untried, which blocks none.
pub type Question<T: Key + Copy + Owned> {
  // The largest neighborhood, and what it held around the first of the cells.
  pub readonly neighborhood: Neighborhood,
  pub readonly neighbors: List<T?>,
  // What each listed rule says there, in the shortlist's order.
  pub readonly outcomes: List<T?>,
  pub readonly blocked_cells: Size = 0,
  pub readonly first_blocked: ForecastCell,
}

pub fn forecast<T: Key + Copy + Owned>(
  shortlist: Shortlist<T>,
  start: Grid<T>,
  generation_count: Size,
  max_questions: Size,
  unknown_is_one_of: [T],
) -> ShortlistForecast<T> {
  claim result.generations.size == generation_count
  claim every i, grid in result.generations {
    before = grid_before(i, start, result.generations)
    shortlist.step(before, unknown_is_one_of) returns _
      and grid == shortlist.step(before, unknown_is_one_of)
  }

  claim every question in result.questions {
    question.is_real(shortlist, start, result.generations)
  }

  claim have_distinct_pictures(result.questions)
  claim if max_questions > 0 and result.questions.is_empty() {
    not steps_untried_cell(shortlist, start, result.generations)
  }

  var generations = List<Grid<T>>()
  for generation in 0..generation_count {
    generations.push(shortlist.step(grid_before(generation, start, generations), unknown_is_one_of))
  }

  var questions = questions_about(shortlist, start, generations)
  if questions.is_empty() and max_questions > 0 {
    if untried_question(shortlist, start, generations) is some(question) {
      questions.push(question)
    }
  }

  questions.sort_by_int(question => -question.blocked_cells)
  questions.truncate(max_questions)
  ShortlistForecast { generations, questions }
}

// Returns every question about unknown cells, in the order that they're met.
fn questions_about<T: Key + Copy + Owned>(
  shortlist: Shortlist<T>,
  start: Grid<T>,
  generations: [Grid<T>],
) -> List<Question<T>> {
  proved require every grid in generations {
    grid.width == start.width and grid.height() == start.height()
  }

  claim every question in result {
    question.is_about_blocked_cell(shortlist, start, generations)
  }

  claim have_distinct_pictures(result)

  palettes =
    shortlist.entries.map(entry => with_values_in_play(entry.rule.palette, entry.rule, start, []))
  var found = Map<List<Situation>, Question<T>>()
  for generation, after in generations {
    invariant every key, question in found {
      question.is_about_blocked_cell(shortlist, start, generations)
        and situations(shortlist, palettes, question.neighbors) == some(key)
    }

    before = grid_before(generation, start, generations)
    for y, row in after.rows {
      for x, cell in row {
        if cell is not none { continue }
        neighbors = shortlist.largest.around(before, shortlist.edges, x, y)
        key = situations(shortlist, palettes, neighbors) else continue
        prove shortlist.sees(before, x, y)
        blocked = ForecastCell { generation, x, y }
        edit question =
          found.get_or_insert_by(key, () => Question.new(shortlist, neighbors, blocked))
        question.blocked_cells += 1
      }
    }
  }

  found.values()
}

// A small drawing may show no need for the cell itself just by luck. This asks about the earliest
// cell that could show one.
fn untried_question<T: Key + Copy + Owned>(
  shortlist: Shortlist<T>,
  start: Grid<T>,
  generations: [Grid<T>],
) -> Question<T>? {
  claim if result is some(question) {
    question.is_about_untried_cell(shortlist, start, generations)
  } else {
    not steps_untried_cell(shortlist, start, generations)
  }

  for generation in 0..generations.size {
    // This is why the cell that's found is in the earliest generation that has one.
    invariant every earlier in 0..generation {
      not shortlist.has_untried_cell(grid_before(earlier, start, generations))
    }

    before = grid_before(generation, start, generations)
    (x, y) = shortlist.first_untried_cell(before) else continue
    neighbors = shortlist.largest.around(before, shortlist.edges, x, y)
    return Question.new(shortlist, neighbors, ForecastCell { generation, x, y })
  }

  none
}

fn Question.new(
  shortlist: Shortlist<T>,
  neighbors: [T?],
  first_blocked: ForecastCell,
) -> Question<T> {
  outcomes = shortlist.entries.map(entry => {
    entry.rule.find(try shortlist.largest.known_part(neighbors, entry.rule.neighborhood))?.outcome
  })

  Question { neighborhood: shortlist.largest, neighbors, outcomes, first_blocked }
}

// Returns what each rule sees in a largest neighborhood, or none if any looks at an unknown cell.
fn situations<T: Key + Copy + Owned>(
  shortlist: Shortlist<T>,
  palettes: [Palette<T>],
  neighbors: [T?],
) -> List<Situation>? {
  claim if result is not none {
    every entry in shortlist.entries {
      every i, offset in shortlist.largest.offsets {
        if entry.rule.neighborhood.offsets.has(offset) { neighbors.get(i) is some(some(_)) }
      }
    }
  }

  var all = List<Situation>()
  for i, entry in shortlist.entries {
    kept = try shortlist.largest.known_part(neighbors, entry.rule.neighborhood)
    all.push(entry.rule.lens.situation(palettes[i].encode(kept)))
  }

  all
}

// The cell in question is in the middle. Cells outside the largest neighborhood are unknown too.
pub fn Question.picture(self) -> Grid<T> {
  @neighborhood.picture_with_room(@neighbors, @neighborhood)
}

// Makes an example that says that the whole picture has this outcome. Pass the largest neighborhood
// that you'll learn with, so that it can't reach past the example's edges.
pub fn Question.answer(self, outcome: T, largest: Neighborhood) -> Example<T> {
  claim result.shows_only(@neighborhood, @neighbors, outcome)

  Example.of_middle_cell(@neighborhood.picture_with_room(@neighbors, largest), outcome)
}

pub spec fn Question.is_real(
  self,
  shortlist: Shortlist<T>,
  start: Grid<T>,
  generations: [Grid<T>],
) -> Bool {
  @is_about_blocked_cell(shortlist, start, generations)
    or @is_about_untried_cell(shortlist, start, generations)
}

// The question has its first cell's picture, and that cell is unknown although every listed rule's
// neighbors were known.
spec fn Question.is_about_blocked_cell(
  self,
  shortlist: Shortlist<T>,
  start: Grid<T>,
  generations: [Grid<T>],
) -> Bool {
  (x, y) = (@first_blocked.x, @first_blocked.y)
  after = generations.get(@first_blocked.generation) else return false
  before = grid_before(@first_blocked.generation, start, generations)
  before.contains(x, y)
    and after.get(x, y) is none
    and shortlist.sees(before, x, y)
    and @neighborhood == shortlist.largest
    and @neighbors == shortlist.largest.around(before, shortlist.edges, x, y)
}

// The question has the picture of an untried cell, and blocks none.
spec fn Question.is_about_untried_cell(
  self,
  shortlist: Shortlist<T>,
  start: Grid<T>,
  generations: [Grid<T>],
) -> Bool {
  (x, y) = (@first_blocked.x, @first_blocked.y)
  before = grid_before(@first_blocked.generation, start, generations)
  @first_blocked.generation < generations.size
    and @blocked_cells == 0
    and shortlist.is_untried(before, x, y)
    and @neighborhood == shortlist.largest
    and @neighbors == shortlist.largest.around(before, shortlist.edges, x, y)
}

// The last generation is never stepped, so it doesn't count.
pub spec fn steps_untried_cell<T: Key + Copy + Owned>(
  shortlist: Shortlist<T>,
  start: Grid<T>,
  generations: [Grid<T>],
) -> Bool {
  any generation in 0..generations.size {
    shortlist.has_untried_cell(grid_before(generation, start, generations))
  }
}

pub spec fn have_distinct_pictures<T: Key + Copy + Owned>(questions: [Question<T>]) -> Bool {
  every i, question in questions {
    every earlier in questions[..i] { earlier.neighbors != question.neighbors }
  }
}
