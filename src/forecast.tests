import ./drawings { frame, frames }
import ./family { Family }
import ./neighborhood { Offset }
import ./rule { tabulate }

fn mirrored(examples: [Example<Char>]) -> Rule<Char> {
  tabulate(examples, :lookup(:left_right), Neighborhood.row(1), :filled('.'))
}

fn spread() -> Rule<Char> { mirrored(frames(["..#..", ".###."])) }

fn summary(result: Forecast<Char>) -> List<Text> {
  result.suggestions.map(each => "{each.picture()} {each.blocked_cells}")
}

test "unknown cells spread from the first unseen situation" {
  result = forecast(spread(), frame("......#......"), 3, 5)
  expect result.generations.map(grid => "{grid}")
    == [".....###.....", "....#???#....", "...#?????#..."]
}

test "suggestions are ranked by the cells that they block, and mirror images count as one" {
  result = forecast(spread(), frame("..#######.."), 1, 5)
  expect summary(result) == ["### 5", ".## 2", "#.# 0"]
  expect result.suggestions.map(each => each.first_blocked?.x) == [some(3), some(2), none]
  expect summary(forecast(spread(), frame("..#######.."), 1, 1)) == ["### 5"]
}

test "blocked cells add up over the generations, and a tie goes to the earliest" {
  result = forecast(spread(), frame("..#......#.#....##."), 2, 5)
  expect summary(result) == [".## 6", "#.# 1", "### 1"]
  expect result.suggestions[2].first_blocked == ForecastCell { generation: 1, x: 2, y: 0 }
}

test "new values are suggested separately" {
  expect summary(forecast(spread(), frame(".x...y."), 1, 4)) == ["..x 2", "..y 2", ".x. 1", ".y. 1"]
}

test "a rule that covers everything has no suggestions" {
  rule = mirrored(frames(["..#.###..", "........."]))
  expect forecast(rule, frame("#"), 0, 5).generations.is_empty()
  expect forecast(rule, frame("#.##"), 2, 5).suggestions.is_empty()
}

test "answering a suggestion settles its cells, and says nothing else" {
  suggestion = forecast(spread(), frame("..###.."), 1, 1).suggestions[0]
  answer = suggestion.answer('#', Neighborhood.row(2))
  expect answer.before == frame("?.##?") and answer.after == frame("??#??")
  expect mirrored(frames(["..#..", ".###."]) + [answer]).step(frame("..###..")) == frame(".##?##.")
}

// These are the kinds of rule that can cover everything with a few situations for each value. A
// forecast that tried each value in each of those would run out of time.
test "a complete rule over many values is forecast in good time" {
  (family, xs) = each(
    (Family<Int>.counts, List.filled(1, 0)),
    (:center_and_counts, [-1]),
    (:lookup(:asymmetric), [1]),
    (:center_and_count_of(7), [0, 1]),
    (:center_and_count_of(0), [-1, 0, 1]),
  )

  // Each value is drawn beside none, one and two of the counted one.
  counted = if family is :center_and_count_of(value) { value } else { 0 }
  before = Grid<Int>.filled_by(7, 20_000, (x, y) => [1, y, 1, y, counted, y, counted][x])
  examples = [Example.new(before, Grid<Int>.filled_by(7, 20_000, (_, _) => 0))]
  rule = tabulate(examples, family, Neighborhood.of(xs.map(x => Offset { x, y: 0 })), :wrap)
  expect forecast(rule, before, 1, 5).suggestions.is_empty()
}
