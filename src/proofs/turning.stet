// Says what it is to turn or flip a whole grid, and shows that each cell's neighbors turn with it.

part of symmetry

// Where the motion takes the cell at (x, y) of a grid of this size.
internal spec fn Motion.destination(self, x: Int, y: Int, width: Int, height: Int) -> (Int, Int) {
  (from_right, from_bottom) = (width - 1 - x, height - 1 - y)
  match self {
    :stay => (x, y)
    :flip_left_right => (from_right, y)
    :flip_top_bottom => (x, from_bottom)
    :turn_half => (from_right, from_bottom)
    :flip_diagonal => (y, x)
    :turn_right => (from_bottom, x)
    :turn_left => (y, from_right)
    :flip_antidiagonal => (from_bottom, from_right)
  }
}

// The motion takes the one grid to the other, unknown cells included.
internal spec fn Motion.turns<T: Key + Copy + Owned>(self, grid: Grid<T>, turned: Grid<T>) -> Bool {
  (width, height) = (grid.width, grid.height())
  is_sideways = self is :flip_diagonal | :turn_right | :turn_left | :flip_antidiagonal
  (turned.width, turned.height()) == (if is_sideways { (height, width) } else { (width, height) })
    and every y in 0..height {
      every x in 0..width {
        to = @destination(x, y, width, height)
        turned.get(to.0, to.1) == grid.get(x, y)
      }
    }
}

// Each of the symmetry's motions that takes the grid to `turned` also takes `next` to
// `turned_next`.
pub spec fn Symmetry.turns_alike<T: Key + Copy + Owned>(
  self,
  grid: Grid<T>,
  turned: Grid<T>,
  next: Grid<T>,
  turned_next: Grid<T>,
) -> Bool {
  every motion: Motion {
    if @includes(motion) and motion.turns(grid, turned) { motion.turns(next, turned_next) }
  }
}

internal proof fn neighbors_turn_with_the_grid<T: Key + Copy + Owned>(
  motion: Motion,
  neighborhood: Neighborhood,
  grid: Grid<T>,
  turned: Grid<T>,
  edges: Edges<T>,
  from: (Size, Size),
  to: (Size, Size),
) {
  require motion.turns(grid, turned)
  require motion.destination(from.0, from.1, grid.width, grid.height()) == (Int(to.0), Int(to.1))

  claim motion.moves(
    neighborhood.offsets,
    neighborhood.around(grid, edges, from.0, from.1),
    neighborhood.around(turned, edges, to.0, to.1),
  )

  prove every offset in neighborhood.offsets {
    turned.look(to.0 + motion.image(offset).x, to.1 + motion.image(offset).y, edges)
      == grid.look(from.0 + offset.x, from.1 + offset.y, edges)
  } by {
    edges_turn_with_the_grid(
      motion,
      grid,
      turned,
      edges,
      from.0 + offset.x,
      from.1 + offset.y,
      to.0 + motion.image(offset).x,
      to.1 + motion.image(offset).y,
    )
  }
}

proof fn edges_turn_with_the_grid<T: Key + Copy + Owned>(
  motion: Motion,
  grid: Grid<T>,
  turned: Grid<T>,
  edges: Edges<T>,
  x: Int,
  y: Int,
  to_x: Int,
  to_y: Int,
) {
  require motion.turns(grid, turned)
  require motion.destination(x, y, grid.width, grid.height()) == (to_x, to_y)

  claim turned.look(to_x, to_y, edges) == grid.look(x, y, edges)

  prove turned.contains(to_x, to_y) == grid.contains(x, y)

  if grid.contains(0, 0) {
    wrapping_is_mirrored(x, grid.width)
    wrapping_is_mirrored(y, grid.height())
    spec inside_x = x.floor_mod(grid.width)
    spec inside_y = y.floor_mod(grid.height())
    prove motion.destination(inside_x, inside_y, grid.width, grid.height())
      == (to_x.floor_mod(turned.width), to_y.floor_mod(turned.height()))
  }
}

proof fn wrapping_is_mirrored(at: Int, size: Int) {
  require size > 0

  claim (size - 1 - at).floor_mod(size) == size - 1 - at.floor_mod(size)
}
