// Single rules that were worked out by hand. tests/shortlist.tests has the shortlists.

import ./src/drawings { frame, frames }
import ./tests/support/learned { above, itself, left, right, rule_from, rule_in }

fn on_ring(before: Str, after: Str) -> Rule<Char> {
  rule_from(frames([before, after]), Neighborhood.row(1), :wrap)
}

const dot_or_hash: List<Char> = ['.', '#']

// --- Learning and stepping

test "a moving dot keeps moving" {
  drift = rule_from(frames([".#...", "..#.."]), Neighborhood.row(1), :wrap)
  expect drift.step(frame("....#")) == frame("#....")
}

test "neighbors that are always unknown are dropped, so the rest still teach the rule" {
  drift = rule_from(frames([".#....", "..#..."]), Neighborhood.square(1), :unknown)
  expect drift.neighborhood.offsets == [left]
  expect drift.step(frame("..#.#.")) == frame("?..#.#")
}

test "with no evidence, every cell is unknown" {
  expect rule_from(frames([]), Neighborhood.square(1), :wrap).step(frame(".#")) == frame("??")
  expect rule_from(frames([".#", "??"]), Neighborhood.square(1), :wrap).step(frame(".#"))
    == frame("??")
  expect rule_from(frames(["", ""]), Neighborhood.square(1), :wrap).step(frame(".#")) == frame("??")
}

test "an optional cell that holds none is known" {
  empty: Int? = none
  before = Grid<Int?>.of_rows([[some(empty), some(some(1)), none]])
  after = Grid<Int?>.of_rows([[some(some(1)), some(empty), none]])
  answer = learn([Example.new(before, after)], Neighborhood.square(1), :wrap)
  expect answer is :rule(found) and found.step(before) == after
}

test "the most distant offset works, and so does a neighborhood without its center" {
  // 2^56 leaves 1 when it's divided by 3.
  distant = Neighborhood.of([Offset { x: 1 << 56, y: -(1 << 56) }])
  shift = rule_from(frames(["abc", "bca"]), distant, :wrap)
  expect forecast(shift, frame("bca"), 2).generations == [frame("cab"), frame("abc")]
}

test "with no neighbors at all, only a constant fits" {
  expect rule_from(frames(["ab", "cc"]), Neighborhood.of([]), :wrap).step(frame("x?"))
    == frame("cc")
  answer = learn(frames(["ab", "cd"]), Neighborhood.of([]), :wrap)
  expect answer is :conflict(conflict) and conflict.picture() == frame("?")
}

// --- Conflicts

test "a dot that outruns the neighborhood is a conflict" {
  answer = learn(frames(["#.....", "..#..."]), Neighborhood.row(1), :wrap)
  expect answer is :conflict(conflict)
    and conflict.first.place.x == 2
    and conflict.second.place.x == 3
}

test "a conflict can be printed however far its neighbor is" {
  distant = Neighborhood.of([Offset { x: 1 << 56, y: 0 }])
  expect learn(frames(["aa", "ab"]), distant, :wrap) is :conflict(conflict)
    and "{conflict}".lines() == [
      "a cell with a at (72057594037927936, 0) from it",
      "becomes a at (0, 0) in example 0, but b at (1, 0) in example 0",
    ]
}

test "it isn't a conflict if the only rules that fit decide nothing" {
  rule = rule_from(frames(["....", ".#.."]), Neighborhood.square(1), :unknown)
  expect rule.family == :counts and rule.neighborhood.offsets == [above]
  expect rule.transitions().is_empty() and rule.step(frame("....")) == frame("????")
  expect learn(frames(["....", ".#.."]), Neighborhood.row(1), :unknown) is :conflict(conflict)
    and conflict.first.place == Place { example: 0, x: 1, y: 0 }
    and conflict.second.place == Place { example: 0, x: 2, y: 0 }
}

// --- Counting one value

test "one value's count can be shorter than a center that decides the outcome alone" {
  rule = on_ring("#o.", ".##")
  expect rule.family == :center_and_count_of('.')
  expect rule.neighborhood.offsets == [left]
}

test "the counted value needn't be near two cells that the rule can't decide" {
  examples = frames(["?a?a", "?.?#"]) + frames(["a?b?c?d?", "?.?.?.?#"])

  // There are six values and one neighbor, so an effort of 6 is enough to try them all.
  answer = learn(examples, Neighborhood.of([left]), :wrap, effort: each(6, 300))
  expect answer is :rule(rule) and rule.family == :center_and_count_of('d')
}

// --- Deciding a drawn cell

test "rule 30 is found on one row, although the cells above and below are unknown" {
  rule = rule_in(
    learn(frames(["...#.###..", "..##.#..#."]), Neighborhood.square(1), :unknown, each(1, 300))
  )
  expect rule.step(frame("...#.###..")) == frame("?.##.#..#?")
  expect rule.family == :lookup(:asymmetric) and rule.neighborhood == Neighborhood.row(1)
  expect rule.transitions().size == 8
  expect forecast(rule, frame("....#...."), 2).generations
    == [frame("?..###..?"), frame("??##..#??")]
}

test "rule 30 is found on one column" {
  before = "./././#/./#/#/#/./."
  rule = rule_from(frames([before, "././#/#/./#/././#/."]), Neighborhood.diamond(1), :unknown)
  expect rule.neighborhood == Neighborhood.diamond(1).filter(offset => offset.x == 0)
  expect rule.step(frame(before)) == frame("?/./#/#/./#/././#/?")
}

test "a rule loses if its neighbors are never known together" {
  (before, after) = (".##./###./..../#.#.", "##.#/#..#/..../#.##")
  rule = rule_from(frames([before, after]), Neighborhood.row(2), :unknown)
  expect rule.family == :lookup(:asymmetric) and rule.neighborhood == Neighborhood.row(1)
  expect rule.transitions().size == 6
  expect rule.step(frame(before)) == frame("?#.?/?..?/?..?/?.#?")
  hasty = rule_in(learn(frames([before, after]), Neighborhood.row(2), :unknown, 1))
  expect hasty.step(frame(before)) != frame("????/????/????/????")
}

test "a rule loses if smudges hide its neighbors from every drawn cell" {
  rule = on_ring("..?.#?#.?##?", "?.??#??.??.?")
  expect rule.family == :center_and_counts and rule.transitions().size == 4
  expect rule.neighborhood.offsets == [itself, left]
  expect rule.step(frame("..?.#?#.?##?")) == frame("?.??#??.??.?")
}

test "a longer rule doesn't win by deciding more cells" {
  rule = rule_from(frames(["#..#..##", ".##.####"]), Neighborhood.row(1), :unknown)
  expect rule.family == :counts
  expect rule.neighborhood.offsets == [left, right]
  expect rule.step(frame("#..#..##")) == frame("?##.###?")
}

// --- Listing what unknown cells can be

test "listing what unknown cells can be doesn't overwrite a drawn cell" {
  expect on_ring(".#.#?.", "####..").step(frame(".#.#?."), dot_or_hash) == frame("####??")
  expect on_ring("..###?", "#.###.").step(frame("..###?"), dot_or_hash) == frame("?.###?")
}

test "listing what unknown cells can be doesn't overwrite a drawn cell that was unknown before" {
  before = "..#./.#../..?./.#.#"
  rule = rule_from(frames([before, "..../..../..#./...."]), Neighborhood.square(1), :filled('.'))
  expect rule.step(frame(before), dot_or_hash) == frame("..../..../..?./....")
}

test "a cell drawn beside an unknown one withholds a value in a forecast from another grid" {
  result = forecast(on_ring(".#.#?.", "####.."), frame("?..#.."), 1, unknown_is_one_of: dot_or_hash)
  expect result.generations == [frame("??####")]
}

test "a cell drawn beside an unknown one withholds a value wherever the situation is the same" {
  // The rule counts a cell and its left neighbor, so #? and ?# are one situation.
  expect on_ring("..###?", "#.###.").step(frame("#?#..."), dot_or_hash) == frame("#??#..")
}

test "a cell drawn beside an unknown one withholds a value, whatever uncounted value is there too" {
  // A cell becomes # between two of them. No other cell is drawn beside an x.
  pairs = frames(["...o.oo.#.o#o#.##.#o#.oo.o..#oo#..o.#", "............#.#..#.#................."])
  answer = learn(pairs + frames([each("o.?", "x.?"), "?#?"]), Neighborhood.row(1), :wrap)
  expect answer is :rule(rule)
    and rule.family == :center_and_count_of('#')
    and rule.step(frame("..?"), dot_or_hash) == frame("??.")
}

test "a partly observed cell supplies no value, and withholds none if it agrees or is undrawn" {
  rule = on_ring("..###?", each("#.####", "#.###?"))
  expect rule.step(frame("..###?"), dot_or_hash) == frame("?.####")
}

test "two neighbors that wrap to the same unknown cell are filled in separately" {
  rule = on_ring("...#.###", "#.#..#.#")
  expect rule.family == :counts
  expect rule.neighborhood.offsets == [left, right]
  expect rule.step(frame(each("..", "#."))) == frame("..")
  expect rule.step(frame("?."), dot_or_hash) == frame(".?")
}

// --- Suggestions

test "a rule that covers no situation says what to draw" {
  largest = Neighborhood.of([above])
  result = forecast(rule_from(frames(["..", ".#"]), largest, :unknown), frame(".#"), 1)
  expect result.suggestions.map(each => each.picture()) == [frame("./?/?"), frame("#/?/?")]
  expect forecast(rule_from(frames([]), largest, :wrap), frame(".#"), 0).suggestions.size == 1
}

test "a new value is suggested even if it's only listed, or only beside unknown cells" {
  rule = on_ring("...#.###", "#.######")
  (start, list) = each(("..#?#..", ".#x"), ("..#?x?#..", ".#"))
  result = forecast(rule, frame(start), 1, unknown_is_one_of: list.char_list())
  expect result.suggestions.map(each => each.neighbors.sorted()).sorted()
    == ["##x", "#.x", "..x"].map(text => text.char_list())
}

test "a scrolling picture with a color for each cell is forecast in good time" {
  before = Grid<Int>.filled_by(200, 200, (x, y) => 200 * y + x)
  after = Grid<Int>.filled_by(200, 200, (x, y) => before.look(x - 1, y, :wrap))
  scroll = rule_in(learn([Example.new(before, after)], Neighborhood.of([left]), :wrap))
  result = forecast(scroll, before, 1)
  expect result.generations == [after] and result.suggestions.is_empty()
}

test "a suggestion's answer may not stick, but a cell drawn with its whole neighborhood does" {
  rule = on_ring(".o/##", "o./oo")
  expect rule.step(frame(".#x")) == frame("?.o")
  asked = forecast(rule, frame(".#x"), 1).suggestions[0]
  expect asked.picture() == frame("x??")

  row = Neighborhood.row(1)
  whole = Example.new(frame(".#x"), frame(".??"))
  (added, next) = each((asked.answer('.', row), "o?."), (whole, "..o"))
  expect learn(frames([".o/##", "o./oo"]) + [added], row, :wrap) is :rule(relearned)
    and relearned.step(frame(".#x")) == frame(next)
}
