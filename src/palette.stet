// Numbers the values of any cell type, so that they can be sorted and compared quickly.

// A value's position in a palette. Negative codes stand for things that aren't values.
pub type Code = Int where -2 <= it <= 1 << 56

pub const unknown_code: Code = -1

// Stands for any of the values that a family doesn't count.
pub const uncounted_code: Code = -2

pub type Palette<T: Key + Copy + Owned> { codes: Map<T, Code> }
  claim every i, entry in @codes.entry_list() { entry.value == i }

pub fn Palette.new() -> Palette<T> { Palette { codes: Map() } }

pub fn Palette.size(self) -> Size { @codes.size }

// Returns the value's code, giving it the next one if it's new.
pub fn Palette.add(edit self, value: T) -> ignorable Code {
  claim @extends(old self) and @has(value) and result == @code(value)
  claim every other: T { @has(other) == (other == value or (old self).has(other)) }

  @codes.get_or_insert(value, @size())
}

// Adds each value, and returns their codes.
pub fn Palette.add_all(edit self, values: [T]) -> ignorable List<Code> {
  claim @extends(old self) and @has_all(values) and result == @codes_of(values)
  claim every other: T { @has(other) == (values.has(other) or (old self).has(other)) }

  var codes = List<Code>()
  for value in values { codes.push(@add(value)) }

  codes
}

// Like add_all, but an unknown cell gets its own code.
pub fn Palette.add_cells(edit self, cells: [T?]) -> List<Code> {
  claim @extends(old self) and result.size == cells.size
  claim every i, cell in cells { @stands_for(result[i], cell) }

  var codes = List<Code>()
  codes.reserve(cells.size)
  for done, cell in cells {
    invariant @extends(old self) and codes.size == done

    codes.push(if cell is some(value) { @add(value) } else { unknown_code })
  }

  codes
}

// Every value that was never added gets the code after the last.
pub fn Palette.code(self, value: T) -> Code { @codes.get(value) else @size() }

pub fn Palette.encode(self, values: [T]) -> List<Code> {
  claim result == @codes_of(values)

  values.map(value => @code(value))
}

pub fn Palette.encode_cells(self, cells: [T?]) -> List<Code> {
  cells.map(cell => cell.map(value => @code(value)) else unknown_code)
}

pub fn Palette.value(self, code: Code) -> T { @codes.key_at(code) }

pub spec fn Palette.has(self, value: T) -> Bool { @codes.has(value) }

pub spec fn Palette.has_all(self, values: [T]) -> Bool {
  every value in values { @has(value) }
}

pub spec fn Palette.codes_of(self, values: [T]) -> [Code] { values.map(value => @code(value)) }

pub spec fn Palette.stands_for(self, code: Code, cell: T?) -> Bool {
  if cell is some(value) { @has(value) and code == @code(value) } else { code == unknown_code }
}

// The earlier palette's values keep their codes, and any others come after them.
pub spec fn Palette.extends(self, earlier: Palette<T>) -> Bool {
  @size() >= earlier.size() and every value: T {
    if earlier.has(value) {
      @has(value) and @code(value) == earlier.code(value)
    } else {
      @code(value) >= earlier.size()
    }
  }
}
