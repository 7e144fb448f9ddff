// Checks which situations are suggested, and the cells that they block, against a slow model.

import localrules { Neighborhood, Offset, Rule, forecast }
import ./model/forecasts { inks_in_play, is_same_question }
import ./model/steps { Ink, Puzzle, fillings, is_same, outcome_of }
import ./support/puzzles { random_puzzle, scribble }

fn suggested(
  puzzle: Puzzle,
  rule: Rule<Ink>,
  limit: Size,
  unknown_is_one_of: [Ink],
) -> List<List<Ink>> {
  forecast(rule, puzzle.start, 1, limit, unknown_is_one_of).suggestions.map(each => each.neighbors)
}

test "suggestions are unseen, distinct and ranked, and account for each blocked cell" (seed: Int) {
  puzzle = random_puzzle(seed)
  rule = puzzle.rule() else return
  kept = rule.neighborhood.offsets
  drawn = puzzle.drawn(kept)
  result = forecast(rule, puzzle.start, 2, max_suggestions: 75)
  var blocked = List<List<Ink>>()
  for grid in [puzzle.start, result.generations[0]] {
    for y in 0..grid.rows.size {
      for x in 0..grid.width { blocked.append(fillings(grid, puzzle.edges, kept, x, y, [])) }
    }
  }

  blocked.retain(cells => outcome_of(rule, drawn, cells) is none)
  suggestions = result.suggestions
  expect suggestions.sum(each => each.blocked_cells) == blocked.size
  expect suggestions.map(each => -each.blocked_cells).is_sorted()
  for i, suggestion in suggestions {
    asked = suggestion.neighbors
    expect outcome_of(rule, drawn, asked) is none
    expect not suggestions[..i].any(earlier => is_same(rule.family, kept, earlier.neighbors, asked))
    expect suggestion.blocked_cells
      == blocked.count(cells => is_same(rule.family, kept, cells, asked))
  }
}

test "every unseen situation next to a drawn one is suggested" (
  seed: Int,
  unknown_is_one_of: List<Ink>,
) {
  puzzle = if seed % 2 == 0 { random_puzzle(seed) } else { scribble(seed) }
  rule = puzzle.rule() else return
  drawn = puzzle.drawn(rule.neighborhood.offsets)
  in_play = inks_in_play(puzzle, rule, unknown_is_one_of)
  all = suggested(puzzle, rule, 1 << 56, unknown_is_one_of)
  for cell in drawn {
    for position in 0..cell.neighbors.size {
      for ink in in_play {
        var near = copy cell.neighbors
        near[position] = ink
        expect all.count(other => is_same_question(rule, drawn, near, other))
          == Int(outcome_of(rule, drawn, near) is none)
      }
    }
  }

  expect all.all(neighbors => neighbors.all(ink => in_play.has(ink)))
  for limit in [0, 1, 5] {
    expect suggested(puzzle, rule, limit, unknown_is_one_of) == all.first_items(limit)
  }
}

test "some situation is suggested if none was drawn" (seed: Int, unknown_is_one_of: List<Ink>) {
  // No drawing is tall enough for this neighbor to be known.
  largest = Neighborhood.of([Offset { x: 0, y: 6 }])
  puzzle = Puzzle { ..random_puzzle(seed), largest, edges: :unknown }
  rule = puzzle.rule() else panic("nothing was fully observed, so nothing conflicts")
  if not rule.transitions().is_empty() or inks_in_play(puzzle, rule, unknown_is_one_of).is_empty() {
    return
  }

  expect suggested(puzzle, rule, 1, unknown_is_one_of).size == 1
}
