// Rules and shortlists that were learned with a named symmetry.

import localrules {
  Example, Family, Grid, Neighborhood, Place, Rule, Symmetry, forecast, forecast_shortlist, learn,
  learn_shortlist,
}
import /src/drawings { frame, frames }
import ./support/learned {
  above, asked, below, itself, left, right, rule_from, rule_in, shortlist_from, summary,
}
import ./support/puzzles { any_puzzle }

fn form(rule: Rule<Char>) -> (Family<Char>, Neighborhood) { (rule.family, rule.neighborhood) }

const block = Neighborhood.square(1)
const sides = Neighborhood.of([left, right, above, below])
const dot = "...../...../..#../...../....."

fn corner() -> List<Example<Char>> { frames(["#../.../...", ".#./#../..."]) }

test "one corner is enough to spread in every direction" {
  lopsided = rule_from(corner(), block)
  expect form(lopsided) == (:counts, Neighborhood.of([above, left]))
  expect lopsided.step(frame(dot)) == frame("...../...../...#./..#../.....")
  even = rule_from(corner(), block, symmetry: :full)
  expect form(even) == (:counts, sides)
  expect even.step(frame(dot)) == frame("...../..#../.#.#./..#../.....")
}

test "the rivals have the symmetry too, and turned cells are one question" {
  shortlist = shortlist_from(corner(), block, symmetry: :full)
  expect summary(shortlist) == [(:counts, sides, 3), (:lookup(:full), sides, 3)]
  result = forecast_shortlist(shortlist, frame(dot), 2)
  expect result.generations[1] == frame("..#../.?.?./#.?.#/.?.?./..#..")
  expect asked(result) == [".../..#/.#. 4 ??", ".#./#.#/.#. 1 ??"]
}

test "only a rival with the symmetry makes a list cut short" {
  (room, is_cut_short) = each((1, true), (2, false))
  expect learn_shortlist(corner(), block, :filled('.'), max_rules: room, symmetry: :full)
      is :shortlist(shortlist)
    and shortlist.is_cut_short == is_cut_short
}

test "a rule that already has the symmetry is kept" {
  expect form(rule_from(corner(), block, symmetry: :diagonal))
    == (:counts, Neighborhood.of([above, left]))
}

test "a mirror spreads a row both ways" {
  (examples, row) = (frames(["#....", "##...", "###.."]), Neighborhood.row(1))
  expect forecast(rule_from(examples), frame("...#..."), 2).generations
    == [frame("...##.."), frame("...###.")]
  shortlist = shortlist_from(examples, symmetry: :left_right)
  expect summary(shortlist) == [(:counts, row, 5), (:center_and_counts, row, 6)]
  result = forecast_shortlist(shortlist, frame("...#..."), 2)
  expect result.generations == [frame("..###.."), frame(".##?##.")]
    and asked(result) == ["### 1 ??"]
}

fn stripes() -> List<Example<Char>> { frames([".#.#", "#.#."]) }

test "a mirror leaves out the rules that look one way" {
  shortlist = shortlist_from(stripes(), edges: :wrap, symmetry: :left_right)
  expect summary(shortlist)
    == [(:counts, Neighborhood.of([itself]), 3), (:counts, Neighborhood.of([left, right]), 3)]
  result = forecast_shortlist(shortlist, frame("..#..."), 1)
  expect result.generations == [frame("??.???")] and asked(result) == ["... 3 #.", "..# 2 #?"]
}

test "every rule on a row has the top-bottom mirror" {
  listed = summary(shortlist_from(stripes(), edges: :wrap, symmetry: :top_bottom))
  expect listed.size == 4 and listed == summary(shortlist_from(stripes(), edges: :wrap))
}

test "the largest neighborhood needn't have the symmetry" {
  largest = Neighborhood.row(2).filter(offset => offset.x <= 1)
  rule = rule_from(frames(["#....", ".#..."]), largest, symmetry: :left_right)
  expect form(rule) == (:counts, Neighborhood.of([left, right]))
  expect rule.step(frame("...#...")) == frame("..#.#..")
}

test "two frames of Life give Life, and not a rule that fits by luck" {
  grids = [frame(".##/##./.#."), frame("###/#../##.")].map(small => {
    Grid<Char>.filled_by(13, 13, (x, y) => small.get(x - 5, y - 5) else '.')
  })

  (examples, largest) = (Example.of_frames(grids), Neighborhood.square(2))
  lucky = shortlist_from(examples, largest).entries[0]
  expect lucky.rule.family == :counts and lucky.length == 7 and not lucky.rule.has_symmetry(:full)
  expect summary(shortlist_from(examples, largest, symmetry: :full))
    == [(:center_and_counts, block, 11), (:lookup(:full), block, 13)]
}

test "a symmetry doesn't change which conflict is shown" {
  (examples, row) = (frames(["....", ".#.."]), Neighborhood.row(1))
  expect learn(examples, row, :unknown, symmetry: :left_right) is :conflict(conflict)
    and conflict.first.place == Place { example: 0, x: 1, y: 0 }
    and conflict.second.place == Place { example: 0, x: 2, y: 0 }
    and learn_shortlist(examples, row, :unknown, symmetry: :left_right) is :conflict(same)
    and conflict == same
}

test "drawings that rule the symmetry out get the rules that lack it, and no conflict" {
  examples = frames(["..#..", "...#."])
  rule = rule_from(examples, symmetry: :left_right)
  expect form(rule) == (:counts, Neighborhood.of([left])) and not rule.has_symmetry(:left_right)
  shortlist = shortlist_from(examples, symmetry: :left_right)
  expect summary(shortlist) == summary(shortlist_from(examples))
  expect not shortlist.has_symmetry(:left_right)
}

test "a row can't be turned, so naming every symmetry doesn't even give a mirror" {
  rule = rule_from(frames(["#....", "##...", "###.."]), symmetry: :full)
  expect form(rule) == (:counts, Neighborhood.of([itself, left]))
  expect not rule.has_symmetry(each(:full, :left_right))
  expect rule.step(frame("...#...")) == frame("...##..")
}

test "a symmetric rule that decides no drawn cell loses to a lopsided one that does" {
  // Every cell has an unknown one on one side, so a rule on both sides fits and decides nothing.
  rule = rule_from(frames(["../#.", "?./?#"]), edges: :unknown, symmetry: :left_right)
  expect form(rule) == (:counts, Neighborhood.of([left])) and rule.transitions().size == 2
}

test "at any effort, the rule only changes to gain the symmetry" (seed: Int, symmetry: Symmetry) {
  puzzle = any_puzzle(seed)
  (examples, edges) = (puzzle.examples, puzzle.edges)
  for (largest, effort) in [
    (puzzle.largest, 1),
    (puzzle.largest, 300),
    (Neighborhood.square(2), 2),
  ] {
    answer = learn(examples, largest, edges, effort, symmetry)
    match learn(examples, largest, edges, effort) {
      :conflict(conflict) => expect answer is :conflict(same) and same == conflict
      :rule(usual) => {
        rule = rule_in(answer)
        is_same = rule.family == usual.family and rule.neighborhood == usual.neighborhood
        expect is_same == (usual.has_symmetry(symmetry) or not rule.has_symmetry(symmetry))
      }
    }
  }
}
