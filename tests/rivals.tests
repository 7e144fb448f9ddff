// Checks which rules a shortlist holds, and their order, against every rule that fits.

import localrules { Symmetry, learn, learn_shortlist }
import ./model/ranking { Candidate, are_one_rule, rival_forms }
import ./model/steps { Ink, Puzzle, agreed_step }
import ./support/learned { shortlist_in }
import ./support/puzzles { any_puzzle, lists }

type Margin = Int where 0 <= it <= 6

fn check_rivals(puzzle: Puzzle, margin: Margin) {
  forms = rival_forms(puzzle, margin)
  answer = learn_shortlist(
    puzzle.examples,
    puzzle.largest,
    puzzle.edges,
    300,
    margin,
    1 << 56,
    puzzle.symmetry,
  )
  :shortlist(shortlist) = answer else {
    expect forms.is_empty()
    return
  }

  var listed = List<Candidate>()
  for entry in shortlist.entries {
    (family, offsets) = (entry.rule.family, entry.rule.neighborhood.offsets)
    form = forms.first_where(each => each.family == family and each.offsets == offsets)
      else panic("{entry} isn't a rival")
    expect entry.length == form.rank.0
    listed.push(form)
  }

  expect listed.map(each => each.rank).is_sorted() and not shortlist.is_cut_short
  for form in forms {
    expect listed.filter(each => are_one_rule(each, form)) is [only] and only.rank <= form.rank
  }
}

test "each rival is listed once, in its best form and in order" (seed: Int, margin: Margin) {
  check_rivals(any_puzzle(seed), margin)
}

test "each symmetric rival is listed once, in order" (
  seed: Int,
  margin: Margin,
  symmetry: Symmetry,
) {
  check_rivals(Puzzle { ..any_puzzle(seed), symmetry }, margin)
}

test "by default, a shortlist is the first twenty rules within a margin of two" (seed: Int) {
  puzzle = any_puzzle(seed)
  shortlist = puzzle.shortlist() else return
  expect learn_shortlist(puzzle.examples, puzzle.largest, puzzle.edges, 300, 2, 1 << 56)
      is :shortlist(whole)
    and shortlist.entries.map(entry => "{entry}")
      == whole.entries.first_items(20).map(entry => "{entry}")
    and shortlist.is_cut_short == (whole.entries.size > 20)
}

test "at any effort, the first rule is the one that's learned alone" (seed: Int) {
  puzzle = any_puzzle(seed)
  for effort in [1, 2, 300] {
    answer = learn_shortlist(puzzle.examples, puzzle.largest, puzzle.edges, effort)
    match learn(puzzle.examples, puzzle.largest, puzzle.edges, effort) {
      :conflict(conflict) => expect answer is :conflict(same) and same == conflict
      :rule(rule) => {
        shortlist = shortlist_in(answer)
        first = shortlist.entries[0].rule
        expect first.family == rule.family and first.neighborhood == rule.neighborhood
        expect first.transitions() == rule.transitions()
      }
    }
  }
}

test "the puzzles reach lone rules, and lists that are cut short" {
  shortlists = List.filled_by(100, seed => seed).filter_map(seed => any_puzzle(seed).shortlist())
  expect shortlists.any(each => each.entries.size == 1)
    and shortlists.any(each => each.is_cut_short)
}

test "a cell gets a value exactly when every listed rule gives it that value" (seed: Int) {
  puzzle = any_puzzle(seed)
  shortlist = puzzle.shortlist() else return
  for unknown_is_one_of in [List<Ink>(), lists[seed.floor_mod(lists.size)]] {
    for grid in [puzzle.start, puzzle.examples[0].before] {
      expect shortlist.step(grid, unknown_is_one_of)
        == agreed_step(puzzle, shortlist, grid, unknown_is_one_of)
    }
  }
}

test "a shortlist's step reproduces what was fully observed" (seed: Int) {
  puzzle = any_puzzle(seed)
  shortlist = puzzle.shortlist() else return
  replayed = puzzle.examples.map(example => shortlist.step(example.before))
  for cell in puzzle.drawn(puzzle.largest.offsets) {
    expect replayed[cell.example].get(cell.x, cell.y) == cell.outcome
  }
}
