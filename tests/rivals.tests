// Checks which rules a shortlist holds, and their order, against every rule that fits.

import localrules { Grid, Shortlist, Symmetry, learn, learn_shortlist }
import ./model { Ink, Puzzle, is_same, probes }
import ./shortest { Candidate, drawn_inks, in_the_running }
import ./support/learned { shortlist_in }
import ./support/puzzles { any_puzzle, lists }

fn are_one_rule(one: Candidate, other: Candidate) -> Bool {
  if one.offsets != other.offsets { return false }
  all = probes(one.offsets.size)
  one.family == other.family or all.all(a => all.all(b => {
    is_same(one.family, one.offsets, a, b) == is_same(other.family, one.offsets, a, b)
  }))
}

// Every form of every rule that belongs on a shortlist, best first.
fn wanted(puzzle: Puzzle, margin: Size) -> List<Candidate> {
  can_count_one = drawn_inks(puzzle).size >= 3
  all = in_the_running(puzzle)
    .filter(each => can_count_one or each.family is not :center_and_count_of(_))
    .sorted_by(each => each.rank)
  all.filter(each => each.rank.0 <= all[0].rank.0 + margin)
}

type Margin = Int where 0 <= it <= 6

fn check_rivals(puzzle: Puzzle, margin: Margin) {
  forms = wanted(puzzle, margin)
  answer = learn_shortlist(
    puzzle.examples,
    puzzle.largest,
    puzzle.edges,
    300,
    margin,
    1 << 56,
    puzzle.symmetry,
  )
  :shortlist(shortlist) = answer else {
    expect forms.is_empty()
    return
  }

  var listed = List<Candidate>()
  for entry in shortlist.entries {
    (family, offsets) = (entry.rule.family, entry.rule.neighborhood.offsets)
    form = forms.first_where(each => each.family == family and each.offsets == offsets)
      else panic("{entry} isn't a rival")
    expect entry.length == form.rank.0
    listed.push(form)
  }

  expect listed.map(each => each.rank).is_sorted() and not shortlist.is_cut_short
  for form in forms {
    expect listed.filter(each => are_one_rule(each, form)) is [only] and only.rank <= form.rank
  }
}

test "each rival is listed once, in its best form and in order" (seed: Int, margin: Margin) {
  check_rivals(any_puzzle(seed), margin)
}

test "so is each rival that has a named symmetry" (seed: Int, margin: Margin, symmetry: Symmetry) {
  check_rivals(Puzzle { ..any_puzzle(seed), symmetry }, margin)
}

test "by default, it's the first twenty rules within a margin of two" (seed: Int) {
  puzzle = any_puzzle(seed)
  shortlist = puzzle.shortlist() else return
  expect learn_shortlist(puzzle.examples, puzzle.largest, puzzle.edges, 300, 2, 1 << 56)
      is :shortlist(whole)
    and shortlist.entries.map(entry => "{entry}")
      == whole.entries.first_items(20).map(entry => "{entry}")
    and shortlist.is_cut_short == (whole.entries.size > 20)
}

test "at any effort, the first rule is the one that's learned alone" (seed: Int) {
  puzzle = any_puzzle(seed)
  for effort in [1, 2, 300] {
    answer = learn_shortlist(puzzle.examples, puzzle.largest, puzzle.edges, effort)
    match learn(puzzle.examples, puzzle.largest, puzzle.edges, effort) {
      :conflict(conflict) => expect answer is :conflict(same) and same == conflict
      :rule(rule) => {
        shortlist = shortlist_in(answer)
        first = shortlist.entries[0].rule
        expect first.family == rule.family and first.neighborhood == rule.neighborhood
        expect first.transitions() == rule.transitions()
      }
    }
  }
}

test "the puzzles reach lone rules, and lists that are cut short" {
  shortlists = List.filled_by(100, seed => seed).filter_map(seed => any_puzzle(seed).shortlist())
  expect shortlists.any(each => each.entries.size == 1)
    and shortlists.any(each => each.is_cut_short)
}

pub fn agreed_step(
  puzzle: Puzzle,
  shortlist: Shortlist<Ink>,
  grid: Grid<Ink>,
  choices: [Ink],
) -> Grid<Ink> {
  steps = shortlist.entries.map(entry => puzzle.step(entry.rule, grid, choices))
  Grid<Ink>.filled_by(grid.width, grid.height(), (x, y) => {
    if Set.of(steps.map(rows => rows[y][x])).keys() is [only] { only } else { none }
  })
}

test "a cell gets a value exactly when every listed rule gives it that value" (seed: Int) {
  puzzle = any_puzzle(seed)
  shortlist = puzzle.shortlist() else return
  for choices in [List<Ink>(), lists[seed.floor_mod(lists.size)]] {
    for grid in [puzzle.start, puzzle.examples[0].before] {
      expect shortlist.step(grid, choices) == agreed_step(puzzle, shortlist, grid, choices)
    }
  }
}

test "a shortlist's step reproduces what was fully observed" (seed: Int) {
  puzzle = any_puzzle(seed)
  shortlist = puzzle.shortlist() else return
  replayed = puzzle.examples.map(example => shortlist.step(example.before))
  for cell in puzzle.drawn(puzzle.largest.offsets) {
    expect replayed[cell.example].get(cell.x, cell.y) == cell.outcome
  }
}
