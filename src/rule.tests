import ./drawings { frame, frames }

fn spread() -> Rule<Char> {
  tabulate(frames(["..#..", ".###."]), :lookup(:left_right), Neighborhood.row(1), :filled('.'))
}

test "a rule applies what was drawn to a grid of another size" {
  expect spread().step(frame("#.....#../....#....")) == frame("##...###./...###...")
  expect "{spread()}"
    == "a lookup table with left-right mirror symmetry, over 3 cells, covering 3 situations"
}

test "an unseen situation, an unknown neighbor and a new value each leave a cell unknown" {
  expect spread().step(frame("..##..")) == frame(".#??#.")
  expect spread().step(frame(each("..?..", "..x.."))) == frame(".???.")
}

test "a cell is explained by the first place where its situation was drawn" {
  rule = spread()
  expect rule.explain(frame("#."), 1, 0)?.place == Place { example: 0, x: 1, y: 0 }
  expect rule.explain(frame("##"), 1, 0) is none
  expect rule.transitions().map(row => row.place.x) == [0, 1, 2]
}

test "a value that was only drawn as an outcome isn't assumed to be a harmless neighbor" {
  rule = tabulate(frames(["..#..", ".#o#."]), :center_and_count_of('#'), Neighborhood.row(1), :wrap)
  expect rule.step(frame("..o..")) == frame(".???.")
}

test "a cell beside an unknown one is decided if all the listed possibilities agree" {
  examples = frames(["...#.###", "#.######"])
  rule = tabulate(examples, each(:counts, :lookup(:left_right)), Neighborhood.row(1), :wrap)
  expect rule.step(frame("..#?..."), ['.', '#']) == frame(".###?..")
  expect rule.step(frame("..#?..."), ['.', '#', 'x']) == frame(".#???..")
  expect rule.step(frame("..#?...")) == frame(".#???..")
}

test "one uncovered possibility leaves a cell unknown" {
  expect spread().step(frame("..#?..."), ['.', '#']) == frame(".#???..")
}

test "a count with 41 unknown neighbors doesn't try each of their fillings" {
  examples = frames([".".repeat(41) + "#".repeat(41), "o".repeat(82)])
  rule = tabulate(examples, :counts, Neighborhood.row(20), :wrap)
  expect rule.step(frame("?"), ['.', '#']) == frame("o")
}

test "one drawn cell that disagrees withholds a value, wherever it is among those that agree" {
  examples = frames([".#???", each("..#..", "...#.", "....#")])
  rule = tabulate(examples, :counts, Neighborhood.row(0), :wrap)
  expect rule.step(frame("#?"), ['.', '#']) == frame(".?")
}

test "a drawn cell withholds a value from its mirror image only if the rule has that symmetry" {
  examples = frames(["...#.###", "........"]) + frames(["#.?", "?#?"])
  start = frame("#.?.#")
  expect tabulate(examples, :lookup(:asymmetric), Neighborhood.row(1), :wrap).step(start, ['#'])
    == frame(".?...")
  expect tabulate(examples, :lookup(:left_right), Neighborhood.row(1), :wrap).step(start, ['#'])
    == frame(".?.?.")
}

test "a cell that's unknown past an edge matches an unknown one inside a grid" {
  rule = tabulate(frames(["....#", "#...."]), :counts, Neighborhood.row(1), :unknown)
  expect rule.step(frame("#.?..."), ['.']) == frame("..??.?")
}

test "counting one value merges just the others beside an unknown cell, shown or not" {
  (before, listed) = each(("...o..#..", '#'), ("...o.....", 'o'))
  examples = frames([before, "........."])
  for (drawn, expected) in [("o.?", "??."), ("x.?", "??."), ("#.?", "..."), (".x?", "...")] {
    all = examples + frames([drawn, "?#?"])
    rule = tabulate(all, :center_and_count_of('#'), Neighborhood.row(1), :wrap)
    expect rule.step(frame("..?"), ['.', listed]) == frame(expected)
  }
}

test "two values that were never drawn aren't the same situation" {
  expect not spread().is_same_situation(['.', 'x', '.'], ['.', 'y', '.'])
  expect spread().is_same_situation(['.', 'x', 'y'], ['.', 'y', 'x'])
}
