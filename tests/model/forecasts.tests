// The slow model of what a forecast suggests or asks.

import localrules { ForecastCell, Grid, Offset, Rule }
import ./steps { Drawn, Ink, Puzzle, cells_around, inks, is_same, shows }

// The values that a forecast could meet.
pub fn inks_in_play(puzzle: Puzzle, rule: Rule<Ink>, unknown_is_one_of: [Ink]) -> List<Ink> {
  kept = rule.neighborhood.offsets
  drawn = puzzle.drawn(kept)
  inks.filter(ink => {
    drawn.any(cell => cell.outcome == ink or cell.neighbors.has(ink))
      or puzzle.start.rows.any(row => row.has(ink))
      or unknown_is_one_of.has(ink)
      or (puzzle.edges == :filled(ink) and kept.any(offset => offset != Offset { x: 0, y: 0 }))
  })
}

pub fn is_same_question(rule: Rule<Ink>, drawn: [Drawn], one: [Ink], other: [Ink]) -> Bool {
  is_same(rule.family, rule.neighborhood.offsets, one, other) and inks.all(ink => {
    shows(drawn, ink) or one.count(cell => cell == ink) == other.count(cell => cell == ink)
  })
}

// A forecast's cell, with its largest neighborhood and the neighbors that each rule keeps.
pub data Seen { cell: ForecastCell, picture: List<Ink?>, kept: List<List<Ink>> }

// Lists the cells around which every rule's neighbors are known.
pub fn seen_in(puzzle: Puzzle, rules: [Rule<Ink>], generations: [Grid<Ink>]) -> List<Seen> {
  var all = List<Seen>()
  for generation, after in generations {
    before = generations.get(generation - 1) else puzzle.start
    for y, row in after.rows {
      for x in 0..row.size {
        kept =
          rules.map(rule => cells_around(before, puzzle.edges, rule.neighborhood.offsets, x, y))
        if kept.any(cells => cells.has(none)) { continue }
        all.push(Seen {
          cell: ForecastCell { generation, x, y },
          picture: cells_around(before, puzzle.edges, puzzle.largest.offsets, x, y),
          kept: kept.map(cells => cells.filter_map(cell => cell)),
        })
      }
    }
  }

  all
}

pub fn is_blocked(cell: ForecastCell, generations: [Grid<Ink>]) -> Bool {
  generations[cell.generation].rows[cell.y][cell.x] is none
}

pub fn is_untried(puzzle: Puzzle, first: Rule<Ink>, seen: Seen) -> Bool {
  (itself, kept) = (Offset { x: 0, y: 0 }, first.neighborhood.offsets)
  middle = puzzle.largest.offsets.find(itself) else return false
  if kept.has(itself) or seen.picture.has(none) { return false }
  not puzzle.drawn(kept).any(drawn => {
    puzzle.examples[drawn.example].before.rows[drawn.y][drawn.x] == seen.picture[middle]
      and is_same(first.family, kept, drawn.neighbors, seen.kept[0])
  })
}
