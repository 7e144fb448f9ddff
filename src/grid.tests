test "a grid reads back as it was written, unknown cells included" {
  grid = parse("é?#\n..#")
  expect grid.width == 3 and grid.height() == 2
  expect grid.get(0, 0) == 'é' and grid.get(1, 0) is none and grid.get(2, 1) == '#'
  expect "{grid}" == "é?#\n..#"
}

expect parse("?_", unknown: '_').rows == [[some('?'), none]]
expect parse("").width == 0
expect parse("..\n..\n...") fails RaggedRow { y: 2, width: 3, expected_width: 2 }

test "cells can be of any type, and can be changed" {
  var grid = Grid<Text>.filled_by(2, 2, (x, y) => "{x},{y}")
  grid.set(0, 1, none)
  expect grid.draw(name => "[{name}]", "[ ]") == "[0,0][1,0]\n[ ][1,1]"
}

test "the edges decide what is outside, and nothing that's inside" {
  grid = parse("ab?\ndef")
  expect grid.look(-1, -1, :wrap) == 'f' and grid.look(7, 2, :wrap) == 'b'
  expect grid.look(3, 0, :filled('x')) == 'x' and grid.look(2, 0, :filled('x')) is none
  expect grid.look(0, 2, :unknown) is none and grid.look(0, 1, :unknown) == 'd'
  expect parse("").look(0, 0, :wrap) is none
}

test "a printed grid of numbers can be read back" (cells: [Int?; 5]) {
  grid = Grid<Int>.filled_by(3, 2, (x, y) => cells.get(3 * y + x) else some(10))
  expect "{grid}".split('\n').map(line => line.words().map(word => word.to_int())) == grid.rows
}

test "the first symbol with several code points is refused, even if the rows are uneven too" {
  text = each("⬜❤️⬜⬜", "⬜❤️\n⬜⬜", ".🇫🇷.", ".e\u{301}.", "\u{feff}.❤️❤️")
  expect parse(text) fails CompoundSymbol { x: 1, y: 0 }
  expect parse("⬜⬜\n❤️⬜") fails CompoundSymbol { x: 0, y: 1 }
  expect parse("..\n.\n..❤️") fails CompoundSymbol { x: 2, y: 2 }
}

test "a tab, a lone CR and a zero-width space are each a cell" {
  grid = parse(each(".\t.", ".\r.", ".\u{200b}."))
  expect grid.width == 3 and grid.height() == 1
}

test "refused text is explained in words" {
  expect parse("..\n...") fails RaggedRow(row) and "{row}" == "row 1 is 3 wide, but row 0 is 2 wide"
  expect parse("..\n.❤️") fails CompoundSymbol(symbol)
    and "{symbol}" == "the symbol at (1, 1) has several code points, but a cell can only hold one"
}

expect parse("⬜⬛🟥").width == 3
expect parse("\u{feff}.#.") == parse(".#.")
expect parse(".#\r\n#.\r\n") == parse(".#\n#.")

table Symbol | drawing: Str {
  dot        | "."
  square     | "⬜"
  accented   | "\u{e9}"
  syllable   | "\u{d55c}"
  heart      | "\u{2764}\u{fe0f}"
  flag       | "\u{1f1eb}\u{1f1f7}"
  combined   | "e\u{301}"
  keycap     | "?\u{fe0f}\u{20e3}"
  skin_tone  | "\u{1f44d}\u{1f3fd}"
  joined     | "\u{1f469}\u{200d}\u{1f3a8}"
  jamo       | "\u{1112}\u{1161}\u{11ab}"
  conjunct   | "\u{915}\u{94d}\u{937}"
}

test "text is read with a cell for each symbol, or else refused" (rows: List<[Symbol; 2]>) {
  text = rows.map(row => row.map(symbol => symbol.drawing).join("")).join(each("\n", "\r\n"))
  for y, row in rows {
    if row.find_where(symbol => symbol.drawing.char_count() > 1) is some(x) {
      expect parse(text) fails CompoundSymbol(first) and (first.x, first.y) == (x, y)
      return
    }
  }

  expect parse(text).rows == rows.map(row => row.map(symbol => symbol.drawing.char_list().first()))
}
