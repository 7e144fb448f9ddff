// Continues a pattern with a shortlist, and asks about the cells that its rules leave open.

import ./evidence { Example }
import ./family { Situation }
import ./forecast as forecasting { ForecastCell, values_in_play }
import ./grid { Grid }
import ./neighborhood { Neighborhood }
import ./palette { Palette }
import ./rule { Rule }
import ./shortlist { Shortlist }

// The generations follow the starting grid, which isn't among them. The best question is first.
pub data ShortlistForecast<T: Key + Copy + Owned> {
  generations: List<Grid<T>>,
  questions: List<Question<T>>,
}

// Cells that came out unknown although every listed rule's neighbors were known, and in which each
// rule sees one situation.
pub type Question<T: Key + Copy + Owned> {
  // The largest neighborhood, and what it held around the first of the cells.
  pub readonly neighborhood: Neighborhood,
  pub readonly neighbors: List<T?>,
  // What each listed rule says there, in the shortlist's order.
  pub readonly outcomes: List<T?>,
  pub readonly blocked_cells: Size = 0,
  pub readonly first_blocked: ForecastCell,
}

// The questions so far, each filed under the situation that every rule sees. There's a palette for
// every rule too, which extends its own, to tell new values apart.
type Doubts<T: Key + Copy + Owned> {
  palettes: List<Palette<T>>,
  found: Map<List<Situation>, Question<T>>,
}

pub fn forecast<T: Key + Copy + Owned>(
  shortlist: Shortlist<T>,
  start: Grid<T>,
  generation_count: Size,
  max_questions: Size,
  unknown_is_one_of: [T],
) -> ShortlistForecast<T> {
  palettes = shortlist.entries.map(entry => palette_in_play(entry.rule, start))
  var generations = List<Grid<T>>(), doubts = Doubts<T> { palettes, found: Map() }
  for generation in 0..generation_count {
    before = generations.last() else start
    after = shortlist.step(before, unknown_is_one_of)
    doubts.add_blocked(shortlist, before, after, generation)
    generations.push(after)
  }

  var questions = doubts.found.values()
  questions.sort_by_int(question => -question.blocked_cells)
  questions.truncate(max_questions)
  ShortlistForecast { generations, questions }
}

fn palette_in_play<T: Key + Copy + Owned>(rule: Rule<T>, start: Grid<T>) -> Palette<T> {
  var palette = rule.palette
  palette.add_all(values_in_play(rule, start, []))
  palette
}

fn Doubts.add_blocked(
  edit self,
  shortlist: Shortlist<T>,
  before: Grid<T>,
  after: Grid<T>,
  generation: Size,
) {
  for y, row in after.rows {
    for x, cell in row {
      if cell is not none { continue }
      neighbors = shortlist.largest.around(before, shortlist.edges, x, y)
      @add(shortlist, neighbors, ForecastCell { generation, x, y })
    }
  }
}

// Counts an unknown cell toward its question, unless a rule looks at an unknown neighbor of it.
fn Doubts.add(edit self, shortlist: Shortlist<T>, neighbors: [T?], blocked: ForecastCell) {
  key = situations(shortlist, @palettes, neighbors) else return
  edit question = @found.get_or_insert_by(key, () => Question {
    neighborhood: shortlist.largest,
    neighbors,
    outcomes: shortlist.entries.map(entry => {
      entry.rule.find(try shortlist.largest.known_part(neighbors, entry.rule.neighborhood))?.outcome
    }),
    first_blocked: blocked,
  })

  question.blocked_cells += 1
}

// Returns what each rule sees in a largest neighborhood, or none if any looks at an unknown cell.
fn situations<T: Key + Copy + Owned>(
  shortlist: Shortlist<T>,
  palettes: [Palette<T>],
  neighbors: [T?],
) -> List<Situation>? {
  var all = List<Situation>()
  for i, entry in shortlist.entries {
    kept = try shortlist.largest.known_part(neighbors, entry.rule.neighborhood)
    all.push(entry.rule.lens.situation(palettes[i].encode(kept)))
  }

  all
}

// The cell in question is in the middle. Cells outside the largest neighborhood are unknown too.
pub fn Question.picture(self) -> Grid<T> {
  @neighborhood.picture_with_room(@neighbors, @neighborhood)
}

// Makes an example that says that the whole picture has this outcome. Pass the largest neighborhood
// that you'll learn with, so that it can't reach past the example's edges.
pub fn Question.answer(self, outcome: T, largest: Neighborhood) -> Example<T> {
  Example.of_middle_cell(@neighborhood.picture_with_room(@neighbors, largest), outcome)
}
