// Rules and shortlists that were learned with a named symmetry.

import localrules {
  Edges, Example, Family, Grid, Neighborhood, Offset, Place, Rule, Shortlist, ShortlistForecast,
  Symmetry, forecast, forecast_shortlist, learn, learn_shortlist,
}
import /src/drawings { frame, frames }
import ./rivals { any_puzzle }

data Drawing {
  examples: List<Example<Char>>,
  largest: Neighborhood = Neighborhood.row(1),
  edges: Edges<Char> = :filled('.'),
}

fn Drawing.rule(self, symmetry: Symmetry) -> Rule<Char> {
  :rule(rule) = learn(@examples, @largest, @edges, symmetry: symmetry) else panic("no rule fits")
  rule
}

fn Drawing.shortlist(self, symmetry: Symmetry) -> Shortlist<Char> {
  answer = learn_shortlist(@examples, @largest, @edges, symmetry: symmetry)
  :shortlist(found) = answer else panic("no rule fits")
  found
}

fn form(rule: Rule<Char>) -> (Family<Char>, Neighborhood) { (rule.family, rule.neighborhood) }

fn summary(shortlist: Shortlist<Char>) -> List<(Family<Char>, Neighborhood, Int)> {
  shortlist.entries.map(entry => (entry.rule.family, entry.rule.neighborhood, entry.length))
}

fn asked(result: ShortlistForecast<Char>) -> List<Text> {
  result.questions.map(each => "{each.picture()} {each.blocked_cells}".replace("\n", "/"))
}

const itself = Offset { x: 0, y: 0 }
const left = Offset { x: -1, y: 0 }
const right = Offset { x: 1, y: 0 }
const above = Offset { x: 0, y: -1 }
const below = Offset { x: 0, y: 1 }
const sides = Neighborhood.of([left, right, above, below])
const dot = "...../...../..#../...../....."

fn corner() -> Drawing {
  Drawing { examples: frames(["#../.../...", ".#./#../..."]), largest: Neighborhood.square(1) }
}

test "one corner is enough to spread in every direction" {
  lopsided = corner().rule(:asymmetric)
  expect form(lopsided) == (:counts, Neighborhood.of([above, left]))
  expect lopsided.step(frame(dot)) == frame("...../...../...#./..#../.....")
  even = corner().rule(:full)
  expect form(even) == (:counts, sides)
  expect even.step(frame(dot)) == frame("...../..#../.#.#./..#../.....")
}

test "the rivals have the symmetry too, and turned cells are one question" {
  shortlist = corner().shortlist(:full)
  expect summary(shortlist) == [(:counts, sides, 3), (:lookup(:full), sides, 3)]
  result = forecast_shortlist(shortlist, frame(dot), 2)
  expect result.generations[1] == frame("..#../.?.?./#.?.#/.?.?./..#..")
  expect asked(result) == [".../..#/.#. 4", ".#./#.#/.#. 1"]
}

test "only a rival with the symmetry makes a list cut short" {
  Drawing { examples, largest, edges } = corner()
  (room, is_cut_short) = each((1, true), (2, false))
  expect learn_shortlist(examples, largest, edges, max_rules: room, symmetry: :full)
      is :shortlist(shortlist)
    and shortlist.is_cut_short == is_cut_short
}

test "a rule that already has the symmetry is kept" {
  expect form(corner().rule(:diagonal)) == (:counts, Neighborhood.of([above, left]))
}

test "a mirror spreads a row both ways" {
  (drawing, row) = (Drawing { examples: frames(["#....", "##...", "###.."]) }, Neighborhood.row(1))
  expect forecast(drawing.rule(:asymmetric), frame("...#..."), 2).generations
    == [frame("...##.."), frame("...###.")]
  shortlist = drawing.shortlist(:left_right)
  expect summary(shortlist) == [(:counts, row, 5), (:center_and_counts, row, 6)]
  result = forecast_shortlist(shortlist, frame("...#..."), 2)
  expect result.generations == [frame("..###.."), frame(".##?##.")] and asked(result) == ["### 1"]
}

fn stripes() -> Drawing { Drawing { examples: frames([".#.#", "#.#."]), edges: :wrap } }

test "a mirror leaves out the rules that look one way" {
  shortlist = stripes().shortlist(:left_right)
  expect summary(shortlist)
    == [(:counts, Neighborhood.of([itself]), 3), (:counts, Neighborhood.of([left, right]), 3)]
  result = forecast_shortlist(shortlist, frame("..#..."), 1)
  expect result.generations == [frame("??.???")] and asked(result) == ["... 3", "..# 2"]
}

test "every rule on a row has the top-bottom mirror" {
  listed = summary(stripes().shortlist(:top_bottom))
  expect listed.size == 4 and listed == summary(stripes().shortlist(:asymmetric))
}

test "the largest neighborhood needn't have the symmetry" {
  largest = Neighborhood.row(2).filter(offset => offset.x <= 1)
  rule = Drawing { examples: frames(["#....", ".#..."]), largest }.rule(:left_right)
  expect form(rule) == (:counts, Neighborhood.of([left, right]))
  expect rule.step(frame("...#...")) == frame("..#.#..")
}

test "two frames of Life give Life, and not a rule that fits by luck" {
  grids = [frame(".##/##./.#."), frame("###/#../##.")].map(small => {
    Grid<Char>.filled_by(13, 13, (x, y) => small.get(x - 5, y - 5) else '.')
  })

  drawing = Drawing { examples: Example.of_frames(grids), largest: Neighborhood.square(2) }
  lucky = drawing.shortlist(:asymmetric).entries[0]
  expect lucky.rule.family == :counts and lucky.length == 7 and not lucky.rule.has_symmetry(:full)
  block = Neighborhood.square(1)
  expect summary(drawing.shortlist(:full))
    == [(:center_and_counts, block, 11), (:lookup(:full), block, 13)]
}

test "a symmetry doesn't change which conflict is shown" {
  (examples, row) = (frames(["....", ".#.."]), Neighborhood.row(1))
  expect learn(examples, row, :unknown, symmetry: :left_right) is :conflict(conflict)
    and conflict.first.place == Place { example: 0, x: 1, y: 0 }
    and conflict.second.place == Place { example: 0, x: 2, y: 0 }
    and learn_shortlist(examples, row, :unknown, symmetry: :left_right) is :conflict(same)
    and conflict == same
}

test "drawings that rule the symmetry out get the rules that lack it, and no conflict" {
  drawing = Drawing { examples: frames(["..#..", "...#."]) }
  rule = drawing.rule(:left_right)
  expect form(rule) == (:counts, Neighborhood.of([left])) and not rule.has_symmetry(:left_right)
  shortlist = drawing.shortlist(:left_right)
  expect summary(shortlist) == summary(drawing.shortlist(:asymmetric))
  expect not shortlist.has_symmetry(:left_right)
}

test "a row can't be turned, so naming every symmetry doesn't even give a mirror" {
  rule = Drawing { examples: frames(["#....", "##...", "###.."]) }.rule(:full)
  expect form(rule) == (:counts, Neighborhood.of([itself, left]))
  expect not rule.has_symmetry(each(:full, :left_right))
  expect rule.step(frame("...#...")) == frame("...##..")
}

test "a symmetric rule that decides no drawn cell loses to a lopsided one that does" {
  // Every cell has an unknown one on one side, so a rule on both sides fits and decides nothing.
  rule = Drawing { examples: frames(["../#.", "?./?#"]), edges: :unknown }.rule(:left_right)
  expect form(rule) == (:counts, Neighborhood.of([left])) and rule.transitions().size == 2
}

test "at any effort, the rule only changes to gain the symmetry" (seed: Int, symmetry: Symmetry) {
  puzzle = any_puzzle(seed)
  (examples, edges) = (puzzle.examples, puzzle.edges)
  for (largest, effort) in [
    (puzzle.largest, 1),
    (puzzle.largest, 300),
    (Neighborhood.square(2), 2),
  ] {
    answer = learn(examples, largest, edges, effort, symmetry)
    match learn(examples, largest, edges, effort) {
      :conflict(conflict) => expect answer is :conflict(same) and same == conflict
      :rule(usual) => {
        :rule(rule) = answer else panic("a rule fits")
        is_same = rule.family == usual.family and rule.neighborhood == usual.neighborhood
        expect is_same == (usual.has_symmetry(symmetry) or not rule.has_symmetry(symmetry))
      }
    }
  }
}
