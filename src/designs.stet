// What a search finds, and how two finds compare.

import ./evidence { Example, decides_a_cell, fits }
import ./family { Family, Grouping }
import ./grid { Edges }
import ./neighborhood { Neighborhood, Offset }
import ./symmetry { Symmetry }

// A family and a neighborhood that fit the examples. NOTES.md defines the length.
pub data Design<T: Key + Copy + Owned> {
  family: Family<T>,
  symmetry: Symmetry,
  neighborhood: Neighborhood,
  length: Size,
  decides_a_cell: Bool,
}

// The shortest is first, and ties go to fewer cells, then the simpler family, then less symmetry.
fn Design.rank(self) -> (Int, Int, Int, Int) {
  complexity = match @family {
    :counts => 0
    :center_and_counts => 1
    :center_and_count_of(_) => 2
    :lookup(_) => 3
  }

  (@length, @neighborhood.offsets.size, complexity, Int(@symmetry))
}

internal fn shortest<T: Key + Copy + Owned>(designs: [Design<T>]) -> Design<T> {
  proved require designs.size > 0

  designs.min_by(design => design.rank()) else panic("there's a design")
}

// Ranks the designs that are at most `margin` longer than the best, and keeps each rule's best
// form.
internal fn best_and_rivals<T: Key + Copy + Owned>(
  take designs: List<Design<T>>,
  margin: Size,
) -> List<Design<T>> {
  proved require designs.size > 0
  proved require every design in designs { design.family.suits(design.neighborhood) }
  claim never panics
  claim result.size > 0 and identical(result[0], shortest(old designs))
  claim every design in result {
    (old designs).has(design) and design.length <= result[0].length + margin
  }

  best = shortest(designs)
  designs.retain(design => i128(design.length) - best.length <= margin)
  designs.sort_by(design => design.rank())
  var listed: List<Design<T>> = [best], seen = Set.of([best.identity()])
  for design in take designs {
    if seen.add(design.identity()) { listed.push(design) }
  }

  listed
}

internal fn Design.has_symmetry(self, symmetry: Symmetry) -> Bool {
  @family.has_symmetry(@neighborhood, symmetry)
}

// Designs with the same identity are one rule in different forms.
fn Design.identity(self) -> (List<Offset>, Grouping<T>) {
  proved require @family.suits(@neighborhood)

  (@neighborhood.offsets, @family.grouping(@neighborhood))
}

pub spec fn Design.is_symmetric(self, symmetry: Symmetry) -> Bool {
  @family.is_symmetric(@neighborhood, symmetry)
}

pub spec fn Design.is_sound(
  self,
  examples: [Example<T>],
  largest: Neighborhood,
  edges: Edges<T>,
) -> Bool {
  is_minimal(@family, @symmetry, @neighborhood, examples, edges)
    and @neighborhood.is_within(largest)
    and @decides_a_cell == decides_a_cell(examples, @neighborhood, edges)
}

// The family fits this neighborhood, which has this symmetry, and a lookup table has the same one.
// It doesn't fit without any one neighbor and that neighbor's turns and mirror images.
pub spec fn is_minimal<T: Key + Copy + Owned>(
  family: Family<T>,
  symmetry: Symmetry,
  neighborhood: Neighborhood,
  examples: [Example<T>],
  edges: Edges<T>,
) -> Bool {
  fits(family, examples, neighborhood, edges)
    and symmetry.preserves(neighborhood.offsets)
    and (if family is :lookup(own) { own == symmetry })
    and every offset in neighborhood.offsets {
      every rest: Neighborhood {
        if is_rest(rest, neighborhood, symmetry, offset) { not fits(family, examples, rest, edges) }
      }
    }
}

// This is what's left of the whole without an offset, its turns and its mirror images.
pub spec fn is_rest(
  rest: Neighborhood,
  whole: Neighborhood,
  symmetry: Symmetry,
  offset: Offset,
) -> Bool {
  every other: Offset {
    rest.offsets.has(other) == (whole.offsets.has(other) and not symmetry.links(offset, other))
  }
}
