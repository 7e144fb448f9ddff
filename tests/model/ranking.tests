// The slow model of the search. It tries every rule, and measures each as NOTES.md says to.

import localrules { Family, Offset, Symmetry }
import ./steps { Ink, Puzzle, cells_around, has_symmetry, images, inks, is_same, probes }

// The length, the number of cells, how complex the family is and how many motions the symmetry has.
pub type Rank = (Int, Int, Int, Int)

pub data Candidate { family: Family<Ink>, offsets: List<Offset>, rank: Rank }

// Lists the parts of a neighborhood that have this symmetry, each after all the parts inside it.
pub fn shapes(largest: [Offset], symmetry: Symmetry) -> List<List<Offset>> {
  var all: List<List<Offset>> = [[]]
  for offset in largest { all += all.map(shape => shape + [offset]) }
  all.filter(shape => shape.all(offset => images(symmetry, offset).all(image => shape.has(image))))
}

// The different drawn cells, each as its allowed neighbors and its outcome.
fn distinct_cells(puzzle: Puzzle) -> Set<(List<Ink?>, Ink)> {
  Set.of(puzzle.drawn([]).map(cell => {
    before = puzzle.examples[cell.example].before
    (cells_around(before, puzzle.edges, puzzle.largest.offsets, cell.x, cell.y), cell.outcome)
  }))
}

pub fn rank(puzzle: Puzzle, family: Family<Ink>, symmetry: Symmetry, offsets: [Offset]) -> Rank {
  var situations = List<List<Ink>>(), sets = List<Offset>()
  for cell in puzzle.drawn(offsets) {
    if not situations.any(seen => is_same(family, offsets, seen, cell.neighbors)) {
      situations.push(cell.neighbors)
    }
  }

  for offset in offsets {
    if not images(symmetry, offset).any(image => sets.has(image)) { sets.push(offset) }
  }

  undecided = distinct_cells(puzzle).count(((cells, _)) => {
    offsets.any(
      offset => cells[puzzle.largest.offsets.find(offset) else panic("not allowed")] is none
    )
  })

  complexity = match family {
    :counts => 0
    :center_and_counts => 1
    :center_and_count_of(_) => 2
    :lookup(_) => 3
  }

  motions = images(symmetry, Offset { x: 0, y: 0 }).size
  (situations.size + sets.size + undecided, offsets.size, complexity, motions)
}

pub fn drawn_inks(puzzle: Puzzle) -> List<Ink> {
  cells = distinct_cells(puzzle)
  inks.filter(ink => cells.any(((around, outcome)) => outcome == ink or around.has(ink)))
}

// Lists every rule that fits, and has no neighbors that it could do without.
pub fn candidates(puzzle: Puzzle) -> List<Candidate> {
  countable = drawn_inks(puzzle)
  var all = List<Candidate>()
  for symmetry in Symmetry.all {
    var families: List<Family<Ink>> = [:counts, :center_and_counts, :lookup(symmetry)]
    for ink in countable { families.push(:center_and_count_of(ink)) }
    symmetric = shapes(puzzle.largest.offsets, symmetry)
    for family in families {
      var fitting = List<List<Offset>>()
      for offsets in symmetric {
        if fitting.any(part => part.all(offset => offsets.has(offset))) { continue }
        if not puzzle.fits(family, offsets) { continue }
        fitting.push(offsets)
        all.push(Candidate { family, offsets, rank: rank(puzzle, family, symmetry, offsets) })
      }
    }
  }

  all
}

pub fn in_the_running(puzzle: Puzzle) -> List<Candidate> {
  all = candidates(puzzle)
  deciding = all.filter(candidate => puzzle.decides(candidate.offsets))
  running = if deciding.is_empty() { all } else { deciding }
  symmetric = running.filter(each => has_symmetry(each.family, each.offsets, puzzle.symmetry))
  if symmetric.is_empty() { running } else { symmetric }
}

pub fn is_shortest(puzzle: Puzzle) -> Bool {
  all = in_the_running(puzzle)
  rule = puzzle.rule() else return all.is_empty()
  best = all.map(candidate => candidate.rank).min() else return false
  all.has(Candidate { family: rule.family, offsets: rule.neighborhood.offsets, rank: best })
}

pub fn are_one_rule(one: Candidate, other: Candidate) -> Bool {
  if one.offsets != other.offsets { return false }
  all = probes(one.offsets.size)
  one.family == other.family or all.all(a => all.all(b => {
    is_same(one.family, one.offsets, a, b) == is_same(other.family, one.offsets, a, b)
  }))
}

// Every form of every rule that belongs on a shortlist, best first.
pub fn rival_forms(puzzle: Puzzle, margin: Size) -> List<Candidate> {
  can_count_one = drawn_inks(puzzle).size >= 3
  all = in_the_running(puzzle)
    .filter(each => can_count_one or each.family is not :center_and_count_of(_))
    .sorted_by(each => each.rank)
  all.filter(each => each.rank.0 <= all[0].rank.0 + margin)
}
