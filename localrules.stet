// Infers a cellular rule from before-and-after grids, and continues the pattern with it.

pub module

import ./src/evidence
import ./src/family
import ./src/grid
import ./src/neighborhood
import ./src/symmetry

pub type Distance = neighborhood.Distance

pub type Grid<T: Key + Copy + Owned> = grid.Grid<T>
pub type Edges<T: Key + Copy + Owned> = grid.Edges<T>
pub type RaggedRow = grid.RaggedRow
pub type Offset = neighborhood.Offset
pub type Neighborhood = neighborhood.Neighborhood
pub type Symmetry = symmetry.Symmetry
pub type Family<T: Key + Copy + Owned> = family.Family<T>
pub type Example<T: Key + Copy + Owned> = evidence.Example<T>
pub type SizeMismatch = evidence.SizeMismatch
pub type Place = evidence.Place
pub type Transition<T: Key + Copy + Owned> = evidence.Transition<T>
pub type Conflict<T: Key + Copy + Owned> = evidence.Conflict<T>

// Reads a grid with a line for each row and a character for each cell.
pub fn parse_grid(text: Str, unknown: Char = '?') -> Grid<Char> fails RaggedRow {
  grid.parse(text, unknown)
}
