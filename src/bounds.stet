// Limits a search: by its effort, and if it's large, by bounds on the shapes that it tries.
//
// A shape that's far larger or longer than a rule that fits only helps if it happens to shrink to a
// better one. Nearly all that fit are memorizing, and take many passes over the drawn cells. The
// numbers here are rules of thumb, and changing one changes some large searches' answers.

import ./designs { Design, shortest }

// How many shapes of each size a search comes to, nearest first, for each family and symmetry. A
// small search tries them all, and a large one passes over those outside its Bounds. It also limits
// the values that are tried as the counted one, where the examples don't narrow them.
pub type Effort = Size where it >= 1

// Apart from the nearest shape of each size, a large search only tries those within these bounds.
pub data Bounds {
  orbits: Size,
  situations: Size,
  // A shape with no more cells than this may have any number of situations.
  exempt_cells: Size = 0,
}

// Returns none if a shape with this many cells may have any number.
internal fn Bounds.max_situations(self, cells: Size) -> Size? {
  if cells <= @exempt_cells { none } else { @situations }
}

// A search takes a few seconds at this many distinct drawn cells, times counting families, times
// the square of the neighborhood's size.
const large_search = 6_000_000

// The default effort covers every shape within this many cells. No shape of this size is too large,
// so a tiny rule that fits by luck can't rule out a whole 3 by 3 block for its size.
const small_shape = 10

// A shape may be this many times as large or as long as the best rule so far. That leaves room for
// the rule's near rivals, and for a shape with a few spare neighbors to shrink to a better one.
const headroom = 2

// A real rule meets each of its situations many times, while one that memorizes has nearly a
// situation for each drawn cell. So a rule is trusted if the drawing is this many times its length.
const trusted_ratio = 16

// Takes the numbers of distinct drawn cells, of counting families and of allowed neighbors.
internal fn is_large_search(drawn: Size, families: Size, cells: Size, effort: Effort) -> Bool {
  claim never panics
  claim if effort >= 300 and cells <= 10 { not result }

  // An effort of 1 has nothing to pass over, and one that covers every shape has to find the
  // shortest rule and all its rivals.
  if effort == 1 or may_cover_every_shape(cells, effort) { return false }
  i128(drawn) * families > large_search / cells / cells
}

// The effort is spent on each size of shape, from 0 cells up to all of them. To cover the size that
// has the most shapes, it has to cover their average. No effort covers more than an Int can count.
fn may_cover_every_shape(cells: Size, effort: Effort) -> Bool {
  if cells >= 63 { return false }
  (shapes, sizes) = (1 << cells, cells + 1)
  shapes / sizes <= effort
}

// Sets bounds from the best of these designs, or none if none of them decides a drawn cell.
internal fn bounds_from<T: Key + Copy + Owned>(designs: [Design<T>], drawn: Size) -> Bounds? {
  claim never panics

  deciding = designs.filter(design => design.decides_a_cell)
  if deciding.is_empty() { return none }
  best = shortest(deciding)
  size = max(small_shape, headroom * best.neighborhood.offsets.size)
  trusted_length = drawn / trusted_ratio

  // If the best rule may be memorizing too, shapes of about its size are all tried.
  if best.length > trusted_length {
    return Bounds { orbits: size, situations: trusted_length, exempt_cells: size }
  }

  Bounds { orbits: size, situations: headroom * best.length }
}
