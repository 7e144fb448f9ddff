import ./drawings { frames }
import ./neighborhood { Offset }

expect frames([]).size == 0 and frames(["a"]).size == 0 and frames(["a", "b", "c"]).size == 2
expect frames(["ab", "a/b"]) fails SizeMismatch { before: (2, 1), after: (1, 2) }

test "grids of different sizes are refused in words" {
  expect frames(["ab", "a/b"]) fails SizeMismatch(sizes)
    and "{sizes}" == "a grid of 2 by 1 can't be followed by one of 1 by 2"
}

test "a conflict shows the neighborhood and both outcomes, even across examples" {
  examples = frames([".#..", "..#.", "..#."])
  conflict = find_conflict(examples, Neighborhood.row(1), :unknown) else panic("no conflict")
  expect "{conflict}"
    == "the middle cell of\n.#.\nbecomes . at (1, 0) in example 0, but # at (2, 0) in example 1"
}

test "a larger neighborhood can tell two cells apart" {
  examples = frames(["#......", "..#...."])
  expect find_conflict(examples, Neighborhood.row(1), :wrap) is not none
  expect find_conflict(examples, Neighborhood.row(2), :wrap) is none
}

test "an unknown cell is identical to nothing, and an unknown outcome differs from nothing" {
  expect find_conflict(frames(["?.?.", ".#.."]), Neighborhood.row(1), :wrap) is none
  expect find_conflict(frames(["....", "#?#?"]), Neighborhood.row(1), :wrap) is none
}

test "the edges decide whether cells beside them conflict" {
  examples = frames(["....", "#..."])
  expect find_conflict(examples, Neighborhood.row(1), each(:wrap, :filled('.'))) is not none
  expect find_conflict(examples, Neighborhood.row(1), each(:unknown, :filled('#'))) is none
}

test "a conflict between numbers keeps its cells apart" {
  before = Grid<Int>.of_rows([[1, 11, 2, 1, 11, 2]])
  examples = [Example.new(before, Grid<Int>.of_rows([[0, 0, 0, 0, 1, 0]]))]
  conflict = find_conflict(examples, Neighborhood.diamond(1), :wrap) else panic("no conflict")
  expect "{conflict}".lines()[1..4] == ["?  11  ?", "1  11  2", "?  11  ?"]
}

test "a conflict shows every neighbor, in room that follows their number" (offsets: List<Offset>) {
  neighborhood = Neighborhood.of(offsets)
  conflict = find_conflict(frames(["##", "ab"]), neighborhood, :wrap) else panic("no conflict")
  text = "{conflict}"
  expect text.count("#") == neighborhood.offsets.size
  expect text.size <= 200 * (offsets.size + 2)
}
