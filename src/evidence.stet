// What the user drew, and the single-cell transitions that it shows.

import ./family { Family }
import ./grid { Edges, Grid }
import ./neighborhood { Neighborhood, all_known }

// A grid, and the same grid one generation later.
pub type Example<T: Key + Copy + Owned> {
  pub readonly before: Grid<T>,
  pub readonly after: Grid<T>,
}
  claim @before.width == @after.width and @before.height() == @after.height()

// An example's grids differ in size. Each size is a width and a height.
pub data SizeMismatch { before: (Size, Size), after: (Size, Size) }

SizeMismatch is Shown {
  fn text(self) -> Text {
    "a grid of {@before.0} by {@before.1} can't be followed by one of {@after.0} by {@after.1}"
  }
}

// A cell of the example at this position in the list.
pub data Place { example: Size, x: Size, y: Size }

// A cell whose neighbors are all known, and what it became.
pub data Transition<T: Key + Copy + Owned> { place: Place, neighbors: List<T>, outcome: T }

// Two cells that have identical neighbors and different outcomes, so that no rule can fit both.
pub data Conflict<T: Key + Copy + Owned> {
  neighborhood: Neighborhood,
  first: Transition<T>,
  second: Transition<T>,
}

pub fn Example.new(take before: Grid<T>, take after: Grid<T>) -> Example<T> fails SizeMismatch {
  claim succeeds
    == (old before.width == old after.width and old before.rows.size == old after.rows.size)
  claim if succeeds { result.before == old before and result.after == old after }

  before_size = (before.width, before.height())
  after_size = (after.width, after.height())
  if before_size != after_size { fail SizeMismatch { before: before_size, after: after_size } }
  Example { before, after }
}

// Pairs each frame with the next.
pub fn Example.of_frames(frames: [Grid<T>]) -> List<Example<T>> fails SizeMismatch {
  var examples = List<Example<T>>()
  for i in 1..frames.size { examples.push(Example.new(frames[i - 1], frames[i])) }
  examples
}

// Says what the grid's middle cell becomes, and nothing else.
internal fn Example.of_middle_cell(take before: Grid<T>, outcome: T) -> Example<T> {
  var after = Grid<T>.filled_by(before.width, before.height(), (_, _) => none)
  after.set(before.width / 2, before.height() / 2, some(outcome))
  Example.new(before, after) catch _ { panic("the grids are the same size") }
}

// Lists every cell of every example, in reading order.
pub fn places<T: Key + Copy + Owned>(examples: [Example<T>]) -> List<Place> {
  claim every place: Place { result.has(place) == is_inside(examples, place) }

  var all = List<Place>()
  for example in 0..examples.size {
    for y in 0..examples[example].after.height() {
      for x in 0..examples[example].after.width {
        invariant every place: Place {
          all.has(place)
            == (is_inside(examples, place) and (place.example, place.y, place.x) < (example, y, x))
        }

        all.push(Place { example, x, y })
      }
    }
  }

  all
}

// Returns none if the cell's outcome or any of its neighbors is unknown.
pub fn transition_at<T: Key + Copy + Owned>(
  examples: [Example<T>],
  neighborhood: Neighborhood,
  edges: Edges<T>,
  place: Place,
) -> Transition<T>? {
  claim if result is some(drawn) {
    drawn.place == place and drawn.was_drawn(examples, neighborhood, edges)
  }

  claim every drawn: Transition<T> {
    if drawn.place == place and drawn.was_drawn(examples, neighborhood, edges) { result == drawn }
  }

  example = try examples.get(place.example)
  outcome = try example.after.get(place.x, place.y)
  neighbors = try all_known(neighborhood.around(example.before, edges, place.x, place.y))
  Transition { place, neighbors, outcome }
}

// Returns the first conflict in reading order, if there is one.
pub fn find_conflict<T: Key + Copy + Owned>(
  examples: [Example<T>],
  neighborhood: Neighborhood,
  edges: Edges<T>,
) -> Conflict<T>? {
  claim if result is some(conflict) { conflict.is_real(examples, neighborhood, edges) }
  claim if result is none { have_no_conflict(examples, neighborhood, edges) }

  var seen = Map<List<T>, Transition<T>>()
  cells = places(examples)
  for done, place in cells {
    invariant every drawn: Transition<T> {
      if drawn.was_drawn(examples, neighborhood, edges) and cells[..done].has(drawn.place) {
        seen.get(drawn.neighbors)?.outcome == some(drawn.outcome)
      }
    }

    invariant every neighbors, first in seen {
      first.neighbors == neighbors and first.was_drawn(examples, neighborhood, edges)
    }

    second = transition_at(examples, neighborhood, edges, place) else continue
    first = seen.get_or_insert(second.neighbors, second)
    if first.outcome != second.outcome { return Conflict { neighborhood, first, second } }
  }

  none
}

// The neighbors that both cells have, with the cell itself in the middle.
pub fn Conflict.picture(self) -> Grid<T> { @neighborhood.picture(@first.neighbors) }

Place is Shown {
  fn text(self) -> Text { "({@x}, {@y}) in example {@example}" }
}

Conflict<T: Key + Copy + Owned + Shown> is Shown {
  fn text(self) -> Text {
    cell = if @neighborhood.is_sparse() {
      offsets = @neighborhood.offsets
      neighbors = List.filled_by(offsets.size, i => "{@first.neighbors[i]} at {offsets[i]}")
      "a cell with {neighbors.join(", ")} from it"
    } else {
      "the middle cell of\n{@picture()}"
    }

    "{cell}\nbecomes {@first.outcome} at {@first.place}, but {@second.outcome} at {@second.place}"
  }
}

pub spec fn is_inside<T: Key + Copy + Owned>(examples: [Example<T>], place: Place) -> Bool {
  place.example < examples.size and examples[place.example].after.contains(place.x, place.y)
}

// The example says that the middle cell of this picture has this outcome, and nothing else.
pub spec fn Example.shows_only(self, neighborhood: Neighborhood, cells: [T?], outcome: T) -> Bool {
  neighborhood.is_pictured(cells, @before) and every y in 0..@after.height() {
    every x in 0..@after.width {
      @after.get(x, y)
        == if x == @after.width / 2 and y == @after.height() / 2 { some(outcome) } else { none }
    }
  }
}

// The examples really have these neighbors and this outcome at this place.
pub spec fn Transition.was_drawn(
  self,
  examples: [Example<T>],
  neighborhood: Neighborhood,
  edges: Edges<T>,
) -> Bool {
  example = examples.get(@place.example) else return false
  example.after.get(@place.x, @place.y) == some(@outcome)
    and @neighbors.size == neighborhood.offsets.size
    and every i, offset in neighborhood.offsets {
      example.before.look(@place.x + offset.x, @place.y + offset.y, edges) == some(@neighbors[i])
    }
}

// What the cell itself held in its before grid.
pub spec fn Transition.own_value(self, examples: [Example<T>]) -> T? {
  (try examples.get(@place.example)).before.get(@place.x, @place.y)
}

// The value is among the neighbors of some cell that's fully observed in this neighborhood.
pub spec fn is_shown<T: Key + Copy + Owned>(
  value: T,
  examples: [Example<T>],
  neighborhood: Neighborhood,
  edges: Edges<T>,
) -> Bool {
  any drawn: Transition<T> {
    drawn.was_drawn(examples, neighborhood, edges) and drawn.neighbors.has(value)
  }
}

pub spec fn Conflict.is_real(
  self,
  examples: [Example<T>],
  neighborhood: Neighborhood,
  edges: Edges<T>,
) -> Bool {
  @neighborhood == neighborhood
    and @first.was_drawn(examples, neighborhood, edges)
    and @second.was_drawn(examples, neighborhood, edges)
    and @first.neighbors == @second.neighbors
    and @first.outcome != @second.outcome
}

pub spec fn have_no_conflict<T: Key + Copy + Owned>(
  examples: [Example<T>],
  neighborhood: Neighborhood,
  edges: Edges<T>,
) -> Bool {
  every one: Transition<T> {
    every other: Transition<T> {
      if one.was_drawn(examples, neighborhood, edges)
          and other.was_drawn(examples, neighborhood, edges)
          and one.neighbors == other.neighbors {
        one.outcome == other.outcome
      }
    }
  }
}

// No two cells that were drawn in the same situation have different outcomes.
pub spec fn fits<T: Key + Copy + Owned>(
  family: Family<T>,
  examples: [Example<T>],
  neighborhood: Neighborhood,
  edges: Edges<T>,
) -> Bool {
  opaque

  every one: Transition<T> {
    every other: Transition<T> {
      if one.was_drawn(examples, neighborhood, edges)
          and other.was_drawn(examples, neighborhood, edges)
          and family.treats_alike(neighborhood.offsets, one.neighbors, other.neighbors) {
        one.outcome == other.outcome
      }
    }
  }
}

// Some cell is known in an after grid, and so are all these neighbors of it in the before grid.
pub spec fn decides_a_cell<T: Key + Copy + Owned>(
  examples: [Example<T>],
  neighborhood: Neighborhood,
  edges: Edges<T>,
) -> Bool {
  opaque

  any drawn: Transition<T> { drawn.was_drawn(examples, neighborhood, edges) }
}

// Some family fits some part of the largest neighborhood, and decides a drawn cell with it.
pub spec fn have_a_deciding_rule<T: Key + Copy + Owned>(
  examples: [Example<T>],
  largest: Neighborhood,
  edges: Edges<T>,
) -> Bool {
  opaque

  any kept: Neighborhood {
    kept.is_within(largest)
      and decides_a_cell(examples, kept, edges)
      and any family: Family<T> { fits(family, examples, kept, edges) }
  }
}
