// Rectangles of cells, some of which may be unknown.

import unicode

// A cell that's none is unknown. x counts from the left and y from the top, both from 0.
pub type Grid<T: Key + Copy + Owned> { pub readonly width: Size, pub readonly rows: List<List<T?>> }
  claim every row in @rows { row.size == @width }

pub Grid is Equal

// The row at y isn't as wide as the first one.
pub data RaggedRow { y: Size, width: Size, expected_width: Size }

RaggedRow is Shown {
  fn text(self) -> Text {
    "row {@y} is {@width} wide, but row 0 is {@expected_width} wide"
  }
}

// The symbol at (x, y), counted as a person sees them, has several code points, so it's no Char.
pub data CompoundSymbol { x: Size, y: Size }

CompoundSymbol is Shown {
  fn text(self) -> Text {
    "the symbol at ({@x}, {@y}) has several code points, but a cell can only hold one"
  }
}

// What lies beyond a grid's edges: the opposite side, one value everywhere, or cells that nobody
// has seen.
pub type Edges<T: Key + Copy + Owned> = wrap | filled(T) | unknown

pub fn Grid.of_rows(take rows: List<List<T?>>) -> Grid<T> fails RaggedRow {
  width = rows.first()?.size else 0
  if rows.find_where(row => row.size != width) is some(y) {
    fail RaggedRow { y, width: rows[y].size, expected_width: width }
  }

  Grid { width, rows }
}

// Makes a grid from a function of x and y.
pub fn Grid.filled_by(width: Size, height: Size, cell: pure fn(Int, Int) -> T?) -> Grid<T> {
  claim result.width == width and result.height() == height
  claim every y in 0..height {
    every x in 0..width { result.get(x, y) == cell(x, y) }
  }

  Grid { width, rows: List.filled_by(height, y => List.filled_by(width, x => cell(x, y))) }
}

// Reads a grid with a line for each row and a character for each cell.
pub fn parse(text: Str, unknown: Char = '?') -> Grid<Char> fails RaggedRow | CompoundSymbol {
  lines = text.lines()
  for y, line in lines {
    if unicode.graphemes(line).list().find_where(symbol => symbol.char_count() > 1) is some(x) {
      fail CompoundSymbol { x, y }
    }
  }

  Grid<Char>.of_rows(lines.map(line => {
    line.char_list().map(char => if char == unknown { none } else { some(char) })
  }))
}

pub fn Grid.height(self) -> Size { @rows.size }

pub fn Grid.contains(self, x: Int, y: Int) -> Bool { 0 <= x < @width and 0 <= y < @rows.size }

// Returns none if the cell is unknown or outside the grid.
pub fn Grid.get(self, x: Int, y: Int) -> T? {
  claim result == if 0 <= x < @width and 0 <= y < @rows.size { @rows[y][x] } else { none }

  if @contains(x, y) { @rows[y][x] } else { none }
}

pub fn Grid.set(edit self, x: Int, y: Int, take cell: T?) {
  require @contains(x, y)

  @rows[y][x] = cell
}

// Like get, but sees past the edges.
pub fn Grid.look(self, x: Int, y: Int, edges: Edges<T>) -> T? {
  // Other claims read grids through this, so it's stated here from the rows alone.
  claim result
    == if 0 <= x < @width and 0 <= y < @rows.size {
      @rows[y][x]
    } else if edges is :filled(value) {
      some(value)
    } else if edges is :wrap and @width > 0 and @rows.size > 0 {
      @rows[y.floor_mod(@rows.size)][x.floor_mod(@width)]
    } else {
      none
    }

  if @contains(x, y) { return @get(x, y) }
  match edges {
    :wrap if @contains(0, 0) => @get(x.floor_mod(@width), y.floor_mod(@height()))
    :filled(value) => value
    :wrap | :unknown => none
  }
}

// Keeps the cells that the other grid has too, and leaves the rest unknown.
internal fn Grid.in_common_with(self, other: Grid<T>) -> Grid<T> {
  Grid<T>.filled_by(@width, @height(), (x, y) => {
    if @get(x, y) == other.get(x, y) { @get(x, y) } else { none }
  })
}

// Writes a line for each row, with no newline after the last.
pub fn Grid.draw(self, show: fn(T) -> Text, unknown: Str = "?") -> Text {
  var text = ""
  for y, row in @rows {
    if y > 0 { text.add("\n") }
    for cell in row {
      if cell is some(value) { text.add(show(value)) } else { text.add(unknown) }
    }
  }

  text
}

// Cells go in columns unless each is one character, or 1 beside 11 would look like 11 beside 1.
Grid<T: Key + Copy + Owned + Shown> is Shown {
  fn text(self) -> Text {
    texts = @rows.map(row => row.map(cell => cell.map(value => "{value}") else "?"))
    if texts.all(row => row.all(text => text.char_count() == 1)) {
      @draw(value => "{value}")
    } else {
      unicode.format_table(texts, []).trim_suffix("\n")
    }
  }
}
