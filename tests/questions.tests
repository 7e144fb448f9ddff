// Checks a shortlist's forecasts and questions against a slow model.

import localrules { ForecastCell, Grid, Rule, forecast_shortlist }
import random
import ./model { Ink, Puzzle, cells_around, inks, lists, outcome_of }
import ./rivals { agreed_step, any_puzzle }
import ./suggestions { is_same_question }

// An unknown cell, with its largest neighborhood and the neighbors that each rule keeps.
data Blocked { cell: ForecastCell, picture: List<Ink?>, kept: List<List<Ink>> }

fn blocked_in(puzzle: Puzzle, rules: [Rule<Ink>], generations: [Grid<Ink>]) -> List<Blocked> {
  var all = List<Blocked>()
  for generation, after in generations {
    before = generations.get(generation - 1) else puzzle.start
    for y, row in after.rows {
      for x, ink in row {
        kept =
          rules.map(rule => cells_around(before, puzzle.edges, rule.neighborhood.offsets, x, y))
        if ink is not none or kept.any(cells => cells.has(none)) { continue }
        all.push(Blocked {
          cell: ForecastCell { generation, x, y },
          picture: cells_around(before, puzzle.edges, puzzle.largest.offsets, x, y),
          kept: kept.map(cells => cells.filter_map(cell => cell)),
        })
      }
    }
  }

  all
}

fn choices_for(seed: Int) -> List<Ink> { lists.get(seed.floor_mod(2 * lists.size)) else [] }

test "each generation is stepped from the agreed one before it" (seed: Int) {
  puzzle = any_puzzle(seed)
  shortlist = puzzle.shortlist() else return
  choices = choices_for(seed)
  first = agreed_step(puzzle, shortlist, puzzle.start, choices)
  expect forecast_shortlist(shortlist, puzzle.start, 2, 5, choices).generations
    == [first, agreed_step(puzzle, shortlist, first, choices)]
}

test "the questions are the blocked cells, grouped and ranked" (seed: Int) {
  puzzle = any_puzzle(seed)
  shortlist = puzzle.shortlist() else return
  result = forecast_shortlist(shortlist, puzzle.start, 3, 1 << 56, choices_for(seed))
  rules = shortlist.entries.map(entry => entry.rule)
  drawn = rules.map(rule => puzzle.drawn(rule.neighborhood.offsets))
  indexes = List.filled_by(rules.size, i => i)
  var groups = List<List<Blocked>>()
  for blocked in blocked_in(puzzle, rules, result.generations) {
    same = groups.find_where(group => {
      indexes.all(i => is_same_question(rules[i], drawn[i], group[0].kept[i], blocked.kept[i]))
    })

    if same is some(at) { groups[at].push(blocked) } else { groups.push([blocked]) }
  }

  groups.sort_by(group => (-group.size, group[0].cell.generation, group[0].cell.y, group[0].cell.x))
  expect result.questions.map(each => Int(each.blocked_cells)) == groups.map(group => group.size)
  for at, question in result.questions {
    first = groups[at][0]
    expect question.first_blocked == first.cell and question.neighbors == first.picture
    expect question.outcomes == indexes.map(i => outcome_of(rules[i], drawn[i], first.kept[i]))
  }

  usual = forecast_shortlist(shortlist, puzzle.start, 3, unknown_is_one_of: choices_for(seed))
  expect usual.questions.map(each => each.first_blocked)
    == groups.first_items(5).map(group => group[0].cell)
}

test "any answers stick, round after round, and cause no conflict" (seed: Int) {
  var puzzle = any_puzzle(seed), rng = random.new(seed)
  if puzzle.shortlist() is none { return }

  // Each answer, by its picture, and the grids in which those were met.
  var answers = Map<List<Ink?>, Ink>(), grids: List<Grid<Ink>> = [puzzle.start]
  for _ in 0..4 {
    shortlist = puzzle.shortlist() else panic("the answers caused a conflict")
    for grid in grids {
      for y, row in shortlist.step(grid, lists[rng.below(lists.size)]).rows {
        for x, cell in row {
          picture = cells_around(grid, puzzle.edges, puzzle.largest.offsets, x, y)
          answer = answers.get(picture) else continue
          expect cell == answer or (cell is none and picture.has(none))
        }
      }
    }

    result = forecast_shortlist(shortlist, puzzle.start, 2, 1 + rng.below(20), choices_for(seed))
    grids.push(result.generations[0])
    for question in result.questions {
      expect not answers.has(question.neighbors)
      answer = inks[rng.below(inks.size)]
      answers[question.neighbors] = answer
      puzzle.examples.push(question.answer(answer, puzzle.largest))
    }
  }
}
