// Shortlists that were worked out by hand.

import localrules {
  Example, ForecastCell, Grid, Neighborhood, Place, RuleCount, Shortlist, forecast_shortlist, learn,
  learn_shortlist,
}
import /src/drawings { frame, frames }
import ./support/automata { evolve, life }
import ./support/learned { asked, itself, left, right, shortlist_from, shortlist_in, summary }

const all_three = Neighborhood.row(1)

fn spread() -> List<Example<Char>> { frames(["...#...", "..###..", ".#####."]) }

fn spread_within(margin: Size, max_rules: RuleCount) -> Shortlist<Char> {
  shortlist_in(learn_shortlist(spread(), Neighborhood.row(1), :filled('.'), 300, margin, max_rules))
}

test "a rival follows the shortest rule, in just its best form" {
  shortlist = shortlist_from(spread())
  expect summary(shortlist) == [(:counts, all_three, 6), (:center_and_counts, all_three, 7)]
  expect not shortlist.is_cut_short
}

test "the margin says how much longer a rival may be" {
  alone = spread_within(0, 20)
  expect summary(alone) == [(:counts, all_three, 6)] and not alone.is_cut_short
  expect summary(spread_within(3, 20)) == summary(shortlist_from(spread()))
  expect summary(spread_within(each(4, 1 << 56), 20))
    == summary(shortlist_from(spread())) + [(:lookup(:asymmetric), all_three, 10)]
}

test "a list is cut short only if a rival is left out" {
  two = spread_within(4, 2)
  expect summary(two) == summary(shortlist_from(spread())) and two.is_cut_short
  three = spread_within(4, each(3, 1 << 56))
  expect three.entries.size == 3 and not three.is_cut_short
}

test "rivals of one length are listed with the fewest cells first" {
  expect summary(shortlist_from(frames([".#.#", "#.#."]), edges: :wrap)) == [
    (:counts, Neighborhood.of([itself]), 3),
    (:counts, Neighborhood.of([left]), 3),
    (:counts, Neighborhood.of([right]), 3),
    (:counts, Neighborhood.of([left, right]), 3),
  ]
}

fn strip() -> List<Example<Char>> { frames(["#..#..##", ".##.####"]) }

test "a rule that decides no drawn cell is no rival to one that does" {
  shortlist = shortlist_from(strip(), Neighborhood.square(1), :unknown)
  expect summary(shortlist) == [
    (:counts, Neighborhood.of([left, right]), 5),
    (:center_and_counts, Neighborhood.of([itself, right]), 7),
    (:lookup(:asymmetric), Neighborhood.of([left, right]), 7),
  ]
  expect shortlist.entries.all(entry => entry.rule.neighborhood.offsets.all(to => to.y == 0))
}

test "a conflict is the one that learning a rule shows" {
  (examples, row) = (frames(["....", ".#.."]), Neighborhood.row(1))
  expect learn_shortlist(examples, row, :unknown) is :conflict(conflict)
    and conflict.first.place == Place { example: 0, x: 1, y: 0 }
    and conflict.second.place == Place { example: 0, x: 2, y: 0 }
    and learn(examples, row, :unknown) is :conflict(same)
    and conflict == same
}

test "a printed shortlist has a line for each rule, and says if it was cut short" {
  neighbors = "neighbors [(0, 0), (-1, 0), (1, 0)]"
  lines: List<Text> = [
    "length 6, {neighbors}: the count of each value, over 3 cells, covering 4 situations",
    "length 7, {neighbors}: the center and the count of each value around it, over 3 cells, "
      + "covering 5 situations",
  ]

  expect "{shortlist_from(spread())}" == lines.join("\n")
  expect "{spread_within(2, 1)}" == "{lines[0]}\nThe list was cut short."
}

test "a step leaves a cell unknown if a rival gives it no value, or another one" {
  expect shortlist_from(spread()).step(frame("..#.#..")) == frame(".##?##.")
  expect shortlist_from(frames([".#.#", "#.#."]), edges: :wrap).step(frame("..#..."))
    == frame("??.???")
}

test "each rule uses the list of what unknown cells can be, before they're compared" {
  shortlist = shortlist_from(spread())
  expect shortlist.step(frame(".#?#.")) == frame("#???#")
  expect shortlist.step(frame(".#?#."), ['.', '#']) == frame("##?##")
  expect shortlist.entries[0].rule.step(frame(".#?#."), ['.', '#']) == frame("#####")
}

test "a forecast asks about the cell that the rules don't agree on, and not those that follow" {
  result = forecast_shortlist(shortlist_from(spread()), frame("..#.#.."), 2)
  expect result.generations == [frame(".##?##."), frame("##???##")]
  expect asked(result) == ["#.# 1 #?"]
  expect result.questions[0].first_blocked == ForecastCell { generation: 0, x: 3, y: 0 }
}

test "a lone rule that covers the pattern asks nothing" {
  result = forecast_shortlist(spread_within(0, 20), frame("..#.#.."), 2)
  expect result.generations == [frame(".#####."), frame("#######")] and asked(result).is_empty()
}

test "a cell with an unknown neighbor isn't asked about" {
  (list, next) = each(("", "#???#"), (".#", "##?##"))
  result = forecast_shortlist(shortlist_from(spread()), frame(".#?#."), 1, 5, list.char_list())
  expect result.generations == [frame(next)] and asked(result).is_empty()
}

test "cells that each rule sees alike are one question" {
  shortlist = shortlist_from(frames(["...#...", "..###.."]))
  expect summary(shortlist) == [(:counts, all_three, 4), (:center_and_counts, all_three, 5)]
  result = forecast_shortlist(shortlist, frame("..##..."), 1)
  expect result.generations == [frame(".#??#..")] and asked(result) == [".## 2 ??"]
  expect result.questions[0].first_blocked == ForecastCell { generation: 0, x: 2, y: 0 }
}

test "the question with the most cells is first, and then the earliest" {
  shortlist = shortlist_from(frames([".#.#", "#.#."]), edges: :wrap)
  all: List<Text> = ["... 3 #...", "..# 1 #.#?", "#.. 1 ##.?"]
  limit = each(0..=5)
  expect asked(forecast_shortlist(shortlist, frame("..#..."), 1, limit)) == all.first_items(limit)
}

test "a picture has the whole largest neighborhood, with its unknown cells" {
  shortlist = shortlist_from(strip(), Neighborhood.square(1), :unknown)
  result = forecast_shortlist(shortlist, frame("#.#...###"), 1)
  expect result.generations == [frame("??.#?##??")]
  expect asked(result) == ["???/#.#/??? 1 ?#?", "???/.../??? 1 .#.", "???/###/??? 1 ?#?"]
}

test "values that were never drawn are asked about separately" {
  result = forecast_shortlist(shortlist_from(spread()), frame(".x...y."), 1)
  expect asked(result) == ["..x 2 ??", "..y 2 ??", ".x. 1 ??", ".y. 1 ??"]
}

test "an answer rules out the rule that it contradicts" {
  question = forecast_shortlist(shortlist_from(spread()), frame("..#.#.."), 2).questions[0]
  shortlist = shortlist_from(spread() + [question.answer('.', Neighborhood.row(1))])
  expect summary(shortlist) == [(:center_and_counts, all_three, 8)]
  result = forecast_shortlist(shortlist, frame("..#.#.."), 2)
  expect result.generations == [frame(".##.##."), frame("###.###")] and asked(result).is_empty()
}

test "an answer that contradicts no rule brings them to agree" {
  question = forecast_shortlist(shortlist_from(spread()), frame("..#.#.."), 2).questions[0]
  shortlist = shortlist_from(spread() + [question.answer('#', Neighborhood.row(1))])
  expect summary(shortlist) == [(:counts, all_three, 6), (:center_and_counts, all_three, 8)]
  result = forecast_shortlist(shortlist, frame("..#.#.."), 2)
  expect result.generations == [frame(".#####."), frame("#######")] and asked(result).is_empty()
}

test "two different answers to one question are a conflict" {
  row = Neighborhood.row(1)
  question = forecast_shortlist(shortlist_from(spread()), frame("..#.#.."), 2).questions[0]
  examples = spread() + [question.answer('.', row), question.answer('#', row)]
  expect learn_shortlist(examples, row, :filled('.')) is :conflict(conflict)
    and "{conflict}"
      == "the middle cell of\n#.#\nbecomes . at (1, 0) in example 2, but # at (1, 0) in example 3"
}

test "three answers leave one of four rules" {
  var examples = frames([".#.#", "#.#."])
  result = forecast_shortlist(shortlist_from(examples, edges: :wrap), frame("..#..."), 1)
  for i, outcome in ['.', '.', '#'] {
    examples.push(result.questions[i].answer(outcome, Neighborhood.row(1)))
  }

  shortlist = shortlist_from(examples, edges: :wrap)
  expect summary(shortlist) == [(:counts, Neighborhood.of([left]), 3)]
  expect forecast_shortlist(shortlist, frame("..#..."), 2).generations
    == [frame("...#.."), frame("....#.")]
}

test "an answer settles a picture that has unknown cells" {
  (square, start) = (Neighborhood.square(1), frame("#.#...###"))
  question = forecast_shortlist(shortlist_from(strip(), square, :unknown), start, 1).questions[1]
  shortlist = shortlist_from(strip() + [question.answer('#', square)], square, :unknown)
  result = forecast_shortlist(shortlist, start, 1)
  expect result.generations == [frame("??.####??")]
  expect result.questions.map(each => each.picture())
    == [frame("???/#.#/???"), frame("???/###/???")]
}

test "an answer records what was past the edge, and leaves room for a larger neighborhood" {
  question = forecast_shortlist(shortlist_from(spread()), frame("x#"), 1).questions[0]
  answer = question.answer('#', Neighborhood.row(2))
  expect answer.before == frame("?.x#?") and answer.after == frame("??#??")
}

// The first frame has one # in the middle. It never grows far enough here to wrap.
fn snowflake(side: Size, generations: Size) -> List<Grid<Char>> {
  var grids: List<Grid<Char>> = [
    Grid<Char>.filled_by(side, side, (x, y) => if x == y == side / 2 { '#' } else { '.' }),
  ]
  for i in 0..generations {
    grids.push(evolve(grids[i], block => if block.count(cell => cell == '#') == 1 {
      '#'
    } else {
      block[4]
    }))
  }

  grids
}

test "nine answers get every cell of a snowflake right" {
  (square, truth) = (Neighborhood.square(1), snowflake(31, 10))
  var examples = Example.of_frames(snowflake(13, 2))
  for _ in 0..9 {
    question = forecast_shortlist(shortlist_from(examples, square), truth[0], 10).questions[0]
    cell = question.first_blocked
    outcome = truth[cell.generation + 1].get(cell.x, cell.y) else panic("every cell is known")
    examples.push(question.answer(outcome, square))
  }

  result = forecast_shortlist(shortlist_from(examples, square), truth[0], 10)
  expect result.questions.is_empty() and result.generations == truth[1..]
}

fn blank() -> List<Example<Char>> { frames(["...", "..."]) }

test "a rule that ignores the cell itself asks about the first value that it hasn't tried" {
  (start, picture, x) = each((".#x#.", ".#x", 1), ("?#x#.", "#x#", 2))
  result = forecast_shortlist(shortlist_from(blank()), frame(start), 1)
  expect result.generations == [frame(".....")] and asked(result) == ["{picture} 0 ."]
  expect result.questions[0].first_blocked == ForecastCell { generation: 0, x, y: 0 }
}

test "no value is asked about if each was tried, no question is allowed, or no rule may see it" {
  sides = Neighborhood.row(1).filter(offset => offset.x != 0)
  expect asked(forecast_shortlist(shortlist_from(blank()), frame("....."), 1)).is_empty()
  expect asked(forecast_shortlist(shortlist_from(blank()), frame(".#x#."), 1, 0)).is_empty()
  expect asked(forecast_shortlist(shortlist_from(blank(), sides), frame(".#x#."), 1)).is_empty()
}

test "a value is tried one situation at a time, and is only asked about if nothing else is" {
  cases: List<(Str, Str, List<Text>, List<Size>)> = [
    (".##..", "..##.", ["##. 0 #"], [2]),
    ("#.#..", ".#.#.", [], []),
    (".##x.", "..##?", ["x.. 1 ?"], [4]),
  ]

  for (start, next, questions, columns) in cases {
    result = forecast_shortlist(shortlist_from(frames([".#...", "..#.."])), frame(start), 1)
    expect result.generations == [frame(next)] and asked(result) == questions
    expect result.questions.map(question => question.first_blocked.x) == columns
  }
}

test "an untried cell is only asked about once its generation has been stepped" {
  shortlist = shortlist_from(frames(["...", "###"]))
  expect shortlist.entries is [only] and only.rule.neighborhood.offsets.is_empty()
  expect asked(forecast_shortlist(shortlist, frame("..."), each(0, 1))).is_empty()
  result = forecast_shortlist(shortlist, frame("..."), 2)
  expect result.generations == [frame("###"), frame("###")] and asked(result) == [".## 0 #"]
  expect result.questions[0].first_blocked == ForecastCell { generation: 1, x: 0, y: 0 }
}

test "a drawn cell that was itself unknown before tries no value" {
  cases: List<(Str, List<Text>)> = [(".#?..", ["#.. 0 #"]), (".#...", [])]
  for (before, questions) in cases {
    shortlist = shortlist_in(
      learn_shortlist(frames([before, "..#?."]), Neighborhood.row(1), :filled('.'), margin: 0)
    )
    expect shortlist.entries is [only] and only.rule.neighborhood.offsets == [left]
    result = forecast_shortlist(shortlist, frame(".#..."), 1)
    expect result.generations == [frame("..#..")] and asked(result) == questions
    for question in result.questions {
      expect question.first_blocked == ForecastCell { generation: 0, x: 2, y: 0 }
    }
  }
}

test "six answers fly a glider, from a drawing of Life that shows no need for the cell itself" {
  square = Neighborhood.square(1)
  glider = frame(".#..../..#.../###.../....../....../......")
  var examples = frames(["##.#./...##/.#.../.##.#/...#.", "#..#./.#.##/.#..#/####./...#."])
  for _ in 0..6 {
    questions = forecast_shortlist(shortlist_from(examples, square, :wrap), glider, 4).questions
    expect not questions.is_empty()
    block = questions[0].picture().rows.flat_map(row => row.map(cell => cell == '#'))
    examples.push(questions[0].answer(if life(block) { '#' } else { '.' }, square))
  }

  result = forecast_shortlist(shortlist_from(examples, square, :wrap), glider, 4)
  expect result.questions.is_empty()
  expect result.generations[3] == frame("....../..#.../...#../.###../....../......")
}
