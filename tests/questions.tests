// Checks a shortlist's forecasts and questions against a slow model.

import localrules { Grid, forecast_shortlist }
import random
import ./model/forecasts { Seen, is_blocked, is_same_question, is_untried, seen_in }
import ./model/steps { Ink, Puzzle, agreed_step, cells_around, inks, outcome_of }
import ./support/puzzles { any_puzzle, list_for, lists }

test "each generation is stepped from the agreed one before it" (seed: Int) {
  puzzle = any_puzzle(seed)
  shortlist = puzzle.shortlist() else return
  unknown_is_one_of = list_for(seed)
  first = agreed_step(puzzle, shortlist, puzzle.start, unknown_is_one_of)
  expect forecast_shortlist(shortlist, puzzle.start, 2, 5, unknown_is_one_of).generations
    == [first, agreed_step(puzzle, shortlist, first, unknown_is_one_of)]
}

fn check_questions(puzzle: Puzzle, seed: Int) {
  shortlist = puzzle.shortlist() else return
  result = forecast_shortlist(shortlist, puzzle.start, 3, 1 << 56, list_for(seed))
  rules = shortlist.entries.map(entry => entry.rule)
  drawn = rules.map(rule => puzzle.drawn(rule.neighborhood.offsets))
  indexes = List.filled_by(rules.size, i => i)
  var groups = List<List<Seen>>()
  seen = seen_in(puzzle, rules, result.generations)
  for blocked in seen.filter(each => is_blocked(each.cell, result.generations)) {
    same = groups.find_where(group => {
      indexes.all(i => is_same_question(rules[i], drawn[i], group[0].kept[i], blocked.kept[i]))
    })

    if same is some(at) { groups[at].push(blocked) } else { groups.push([blocked]) }
  }

  groups.sort_by(group => (-group.size, group[0].cell.generation, group[0].cell.y, group[0].cell.x))
  var sizes = groups.map(group => group.size)
  if groups.is_empty()
      and seen.first_where(each => is_untried(puzzle, rules[0], each)) is some(untried) {
    groups.push([untried])
    sizes.push(0)
  }

  expect result.questions.map(each => Int(each.blocked_cells)) == sizes
  for at, question in result.questions {
    first = groups[at][0]
    expect question.first_blocked == first.cell and question.neighbors == first.picture
    expect question.outcomes == indexes.map(i => outcome_of(rules[i], drawn[i], first.kept[i]))
  }

  usual = forecast_shortlist(shortlist, puzzle.start, 3, unknown_is_one_of: list_for(seed))
  expect usual.questions.map(each => each.first_blocked)
    == groups.first_items(5).map(group => group[0].cell)
}

test "the questions are the blocked cells, grouped and ranked, or else an untried one" (seed: Int) {
  check_questions(any_puzzle(seed), seed)
}

// Few forecasts have an untried cell and no blocked one, until some questions have been answered.
test "the questions match the model after each round of the first rule's answers" (seed: Int) {
  var puzzle = any_puzzle(seed)
  for _ in 0..5 {
    shortlist = puzzle.shortlist() else return
    for question in forecast_shortlist(shortlist, puzzle.start, 3).questions {
      puzzle.examples.push(question.answer(question.outcomes[0] else 0, puzzle.largest))
    }

    check_questions(puzzle, seed)
  }
}

test "any answers stick, round after round, and cause no conflict" (seed: Int) {
  var puzzle = any_puzzle(seed), rng = random.new(seed)
  if puzzle.shortlist() is none { return }

  // Each answer, by its picture, and the grids in which those were met.
  var answers = Map<List<Ink?>, Ink>(), grids: List<Grid<Ink>> = [puzzle.start]
  for _ in 0..4 {
    shortlist = puzzle.shortlist() else panic("the answers caused a conflict")
    for grid in grids {
      for y, row in shortlist.step(grid, lists[rng.below(lists.size)]).rows {
        for x, cell in row {
          picture = cells_around(grid, puzzle.edges, puzzle.largest.offsets, x, y)
          answer = answers.get(picture) else continue
          expect cell == answer or (cell is none and picture.has(none))
        }
      }
    }

    result = forecast_shortlist(shortlist, puzzle.start, 2, 1 + rng.below(20), list_for(seed))
    grids.push(result.generations[0])
    for question in result.questions {
      expect not answers.has(question.neighbors)
      answer = inks[rng.below(inks.size)]
      answers[question.neighbors] = answer
      puzzle.examples.push(question.answer(answer, puzzle.largest))
    }
  }
}
