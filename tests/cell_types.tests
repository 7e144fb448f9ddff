// The claims are proved for Int cells, so check that other types get the same answers.

import localrules { Edges, Example, Grid, forecast, forecast_shortlist, learn, learn_shortlist }
import ./model/steps { Ink, Puzzle }
import ./support/puzzles { random_puzzle }

fn relabel<T: Key + Copy + Owned>(grid: Grid<Ink>, labels: [T]) -> Grid<T> {
  Grid<T>.filled_by(grid.width, grid.height(), (x, y) => some(labels[try grid.get(x, y)]))
}

fn agrees<T: Key + Copy + Owned>(puzzle: Puzzle, labels: [T]) -> Bool {
  edges: Edges<T> = match puzzle.edges {
    :wrap => :wrap
    :unknown => :unknown
    :filled(ink) => :filled(labels[ink])
  }

  examples = puzzle.examples.map(pair => {
    Example.new(relabel(pair.before, labels), relabel(pair.after, labels))
  })

  answer = learn(examples, puzzle.largest, edges)
  rule = puzzle.rule() else return answer is :conflict(_)
  :rule(relabeled) = answer else return false
  expected = forecast(rule, puzzle.start, 2, unknown_is_one_of: [0, 1])
  actual = forecast(relabeled, relabel(puzzle.start, labels), 2, unknown_is_one_of: labels[..2])
  actual.generations == expected.generations.map(grid => relabel(grid, labels))
    and actual.suggestions.map(each => each.picture())
      == expected.suggestions.map(each => relabel(each.picture(), labels))
    and shortlist_agrees(puzzle, labels, examples, edges)
}

fn shortlist_agrees<T: Key + Copy + Owned>(
  puzzle: Puzzle,
  labels: [T],
  examples: [Example<T>],
  edges: Edges<T>,
) -> Bool {
  shortlist = puzzle.shortlist() else return false
  :shortlist(relabeled) = learn_shortlist(examples, puzzle.largest, edges) else return false
  expected = forecast_shortlist(shortlist, puzzle.start, 2, 5, [0, 1])
  actual = forecast_shortlist(relabeled, relabel(puzzle.start, labels), 2, 5, labels[..2])
  expected_answers = expected.questions.map(each => each.answer(0, puzzle.largest))
  actual_answers = actual.questions.map(each => each.answer(labels[0], puzzle.largest))
  actual.generations == expected.generations.map(grid => relabel(grid, labels))
    and actual_answers.map(pair => (pair.before, pair.after))
      == expected_answers.map(pair => (relabel(pair.before, labels), relabel(pair.after, labels)))
}

test "renaming the values to optionals or texts changes nothing else" (seed: Int) {
  optionals: List<Int?> = [none, 5, -1, -2, 0]
  texts: List<Text> = ["", "?", "a", "aa", "\n"]
  expect agrees(random_puzzle(seed), optionals)
  expect agrees(random_puzzle(seed), texts)
}
