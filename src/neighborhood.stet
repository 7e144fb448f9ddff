// The cells that a rule may look at, relative to the cell that it decides.

import ./grid { Edges, Grid }

// No grid can be wider than a Size, and adding this to a position can't overflow.
pub type Distance = Int where -(1 << 56) <= it <= 1 << 56

// x grows to the right and y downward.
pub data Offset { x: Distance, y: Distance }

Offset is Shown {
  fn text(self) -> Text { "({@x}, {@y})" }
}

pub const center = Offset { x: 0, y: 0 }

// The offsets are distinct and nearest first, so the center is first if it's there at all. Every
// list of neighbors' values is in the same order.
pub type Neighborhood { pub readonly offsets: List<Offset> }
  claim is_nearest_first(@offsets)

pub Neighborhood is Equal

// Takes any shape, in any order. A cell only sees itself if the shape includes (0, 0).
pub fn Neighborhood.of(offsets: [Offset]) -> Neighborhood {
  claim every offset: Offset { result.offsets.has(offset) == offsets.has(offset) }

  var sorted = offsets.sorted_by(offset => offset.rank())
  sorted.dedup()
  Neighborhood { offsets: sorted }
}

fn Offset.rank(self) -> (Int, Int, Int, Int) {
  (across, down) = (@x.abs(), @y.abs())
  (max(across, down), across + down, @y, @x)
}

// The Moore neighborhood. A radius of 1 gives the cell and the eight around it.
pub fn Neighborhood.square(radius: Size) -> Neighborhood {
  var offsets = List<Offset>()
  for y in -radius..=radius {
    for x in -radius..=radius { offsets.push(Offset { x, y }) }
  }

  Neighborhood.of(offsets)
}

// The von Neumann neighborhood. A radius of 1 gives the cell and the four that share its sides.
pub fn Neighborhood.diamond(radius: Size) -> Neighborhood {
  Neighborhood.square(radius).filter(offset => offset.x.abs() + offset.y.abs() <= radius)
}

// The cell and those to its left and right, for one-dimensional patterns.
pub fn Neighborhood.row(radius: Size) -> Neighborhood {
  Neighborhood.of(List.filled_by(2 * radius + 1, i => Offset { x: i - radius, y: 0 }))
}

pub fn Neighborhood.filter(self, keep: pure fn(Offset) -> Bool) -> Neighborhood {
  Neighborhood { offsets: @offsets.filter(keep) }
}

// Keeps the offsets at these positions.
internal fn Neighborhood.select(self, positions: [Size]) -> Neighborhood {
  proved require @has_positions(positions)
  claim result.offsets == positions.map(position => @offsets[position])

  Neighborhood { offsets: positions.map(position => @offsets[position]) }
}

pub fn Neighborhood.has_center(self) -> Bool { @offsets.first() == center }

// Returns the neighbors of the cell at (x, y), with none for each that's unknown.
internal fn Neighborhood.around<T: Key + Copy + Owned>(
  self,
  grid: Grid<T>,
  edges: Edges<T>,
  x: Size,
  y: Size,
) -> List<T?> {
  @offsets.map(offset => grid.look(x + offset.x, y + offset.y, edges))
}

// Takes a cell for each offset, and returns the values at the part's, or none if any is unknown.
internal fn Neighborhood.known_part<T: Key + Copy + Owned>(
  self,
  cells: [T?],
  part: Neighborhood,
) -> List<T>? {
  require cells.size == @offsets.size
  claim if result is not none {
    every i, offset in @offsets {
      if part.offsets.has(offset) { cells[i] is not none }
    }
  }

  all_known(part.offsets.map(offset => cells[try @offsets.find(offset)]))
}

// Lays out one value for each offset, with the center in the middle and every other cell unknown.
pub fn Neighborhood.picture<T: Key + Copy + Owned>(self, neighbors: [T]) -> Grid<T> {
  @picture_with_room(neighbors.map(value => some(value)), self)
}

// Like picture, but large enough to hold another neighborhood too, and a neighbor may be unknown.
internal fn Neighborhood.picture_with_room<T: Key + Copy + Owned>(
  self,
  neighbors: [T?],
  other: Neighborhood,
) -> Grid<T> {
  require neighbors.size == @offsets.size
  claim @is_pictured(neighbors, result)

  proof offsets_are_distinct(self)
  (across, down) = reach(@offsets + other.offsets)
  var grid = Grid<T>.filled_by(2 * across + 1, 2 * down + 1, (_, _) => none)
  for i, offset in @offsets { grid.set(across + offset.x, down + offset.y, neighbors[i]) }
  grid
}

// Whether a picture would have over a hundred cells for each neighbor and the center.
internal fn Neighborhood.is_sparse(self) -> Bool {
  (across, down) = reach(@offsets)
  area: i128 = (2 * across + 1) * (2 * down + 1)
  area > 100 * (@offsets.size + 1)
}

// How far the offsets go from the center, across and down.
fn reach(offsets: [Offset]) -> (Size, Size) {
  claim every offset in offsets { offset.x.abs() <= result.0 and offset.y.abs() <= result.1 }

  across = offsets.map(offset => offset.x.abs()).max() else 0
  down = offsets.map(offset => offset.y.abs()).max() else 0
  (across, down)
}

// Returns the cells' values, or none if any is unknown.
pub fn all_known<T: Key + Copy + Owned>(cells: [T?]) -> List<T>? {
  claim (result is none) == cells.any(cell => cell is none)
  claim if result is some(values) {
    values.size == cells.size and every i, cell in cells { cell == some(values[i]) }
  }

  var values = List<T>()
  values.reserve(cells.size)
  for cell in cells { values.push(try cell) }
  values
}

// These could be the neighbors of the cell at (x, y), if each unknown one is in
// `unknown_is_one_of`.
pub spec fn Neighborhood.could_hold<T: Key + Copy + Owned>(
  self,
  neighbors: [T],
  grid: Grid<T>,
  edges: Edges<T>,
  x: Size,
  y: Size,
  unknown_is_one_of: [T],
) -> Bool {
  neighbors.size == @offsets.size and every i, offset in @offsets {
    if grid.look(x + offset.x, y + offset.y, edges) is some(value) {
      neighbors[i] == value
    } else {
      unknown_is_one_of.has(neighbors[i])
    }
  }
}

// The grid has these cells around its middle one, all inside its edges.
pub spec fn Neighborhood.is_pictured<T: Key + Copy + Owned>(
  self,
  cells: [T?],
  grid: Grid<T>,
) -> Bool {
  (x, y) = (grid.width / 2, grid.height() / 2)
  grid.contains(x, y) and cells.size == @offsets.size and every i, offset in @offsets {
    grid.contains(x + offset.x, y + offset.y) and grid.get(x + offset.x, y + offset.y) == cells[i]
  }
}

pub spec fn Neighborhood.is_within(self, other: Neighborhood) -> Bool {
  every offset in @offsets { other.offsets.has(offset) }
}

internal spec fn Neighborhood.has_positions(self, positions: [Size]) -> Bool {
  every i, position in positions {
    position < @offsets.size and every j in 0..i { positions[j] < position }
  }
}

spec fn is_nearest_first(offsets: [Offset]) -> Bool {
  opaque

  offsets.strictly_sorted((one, other) => one.rank() < other.rank())
}

pub proof fn offsets_are_distinct(neighborhood: Neighborhood) {
  spec offsets = neighborhood.offsets

  claim every i, one in offsets {
    every j, other in offsets { (one == other) == (i == j) }
  }

  claim every i, offset in offsets {
    if offset == center { i == 0 }
  }
}

pub proof fn same_offsets_are_equal(one: Neighborhood, other: Neighborhood) {
  require every offset: Offset { one.offsets.has(offset) == other.offsets.has(offset) }

  claim one == other

  same_members_sorted(one.offsets, other.offsets, (a, b) => a.rank() < b.rank())
}
