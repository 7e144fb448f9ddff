// Checks which situations are suggested although they block no cell, against a slow model.

import localrules { Neighborhood, Offset, Rule, forecast }
import ./model { Drawn, Ink, Puzzle, inks, is_same, outcome_of, shows }
import ./support/puzzles { random_puzzle, scribble }

// The values that a forecast could meet.
fn inks_in_play(puzzle: Puzzle, rule: Rule<Ink>, listed: [Ink]) -> List<Ink> {
  kept = rule.neighborhood.offsets
  drawn = puzzle.drawn(kept)
  inks.filter(ink => {
    drawn.any(cell => cell.outcome == ink or cell.neighbors.has(ink))
      or puzzle.start.rows.any(row => row.has(ink))
      or listed.has(ink)
      or (puzzle.edges == :filled(ink) and kept.any(offset => offset != Offset { x: 0, y: 0 }))
  })
}

pub fn is_same_question(rule: Rule<Ink>, drawn: [Drawn], one: [Ink], other: [Ink]) -> Bool {
  is_same(rule.family, rule.neighborhood.offsets, one, other) and inks.all(ink => {
    shows(drawn, ink) or one.count(cell => cell == ink) == other.count(cell => cell == ink)
  })
}

fn asked(puzzle: Puzzle, rule: Rule<Ink>, limit: Size, listed: [Ink]) -> List<List<Ink>> {
  forecast(rule, puzzle.start, 1, limit, listed).suggestions.map(each => each.neighbors)
}

test "every unseen situation next to a drawn one is suggested" (seed: Int, listed: List<Ink>) {
  puzzle = if seed % 2 == 0 { random_puzzle(seed) } else { scribble(seed) }
  rule = puzzle.rule() else return
  drawn = puzzle.drawn(rule.neighborhood.offsets)
  in_play = inks_in_play(puzzle, rule, listed)
  all = asked(puzzle, rule, 1 << 56, listed)
  for cell in drawn {
    for position in 0..cell.neighbors.size {
      for ink in in_play {
        var near = copy cell.neighbors
        near[position] = ink
        expect all.count(other => is_same_question(rule, drawn, near, other))
          == Int(outcome_of(rule, drawn, near) is none)
      }
    }
  }

  expect all.all(neighbors => neighbors.all(ink => in_play.has(ink)))
  for limit in [0, 1, 5] {
    expect asked(puzzle, rule, limit, listed) == all.first_items(limit)
  }
}

test "so is some situation, if none was drawn" (seed: Int, listed: List<Ink>) {
  // No drawing is tall enough for this neighbor to be known.
  largest = Neighborhood.of([Offset { x: 0, y: 6 }])
  puzzle = Puzzle { ..random_puzzle(seed), largest, edges: :unknown }
  rule = puzzle.rule() else panic("nothing was fully observed, so nothing conflicts")
  if not rule.transitions().is_empty() or inks_in_play(puzzle, rule, listed).is_empty() { return }
  expect asked(puzzle, rule, 1, listed).size == 1
}
