// Lemmas about what a search is sure to find.

part of search

// This is why there's always a rule: a table with no symmetry only merges identical neighbors.
proof fn the_full_table_fits<T: Key + Copy + Owned>(
  examples: [Example<T>],
  largest: Neighborhood,
  edges: Edges<T>,
) {
  claim if have_no_conflict(examples, largest, edges) {
    a_table_fits(:asymmetric, examples, largest, edges)
  } by {
    // The part that fits is the whole neighborhood.
    prove fits(:lookup(:asymmetric), examples, largest, edges)
  }
}

proof fn every_part_decides<T: Key + Copy + Owned>(
  examples: [Example<T>],
  view: Neighborhood,
  edges: Edges<T>,
) {
  claim every kept: Neighborhood {
    if decides_a_cell(examples, view, edges) and kept.is_within(view) {
      decides_a_cell(examples, kept, edges)
    }
  } by {
    prove every drawn: Transition<T> {
      if drawn.was_drawn(examples, view, edges) {
        transition_at(examples, kept, edges, drawn.place) is some(same)
          and same.was_drawn(examples, kept, edges)
      }
    }
  }
}

proof fn soundness_widens<T: Key + Copy + Owned>(samples: Samples<T>, view: Neighborhood) {
  require view.is_within(samples.largest)

  claim every design: Design<T> {
    if design.is_sound(samples.examples, view, samples.edges) {
      design.is_sound(samples.examples, samples.largest, samples.edges)
    }
  }
}

spec fn has_a_table<T: Key + Copy + Owned>(designs: [Design<T>], symmetry: Symmetry) -> Bool {
  any design in designs { design.family == :lookup(symmetry) }
}

spec fn Search.misses_no_table(self, designs: [Design<T>], symmetry: Symmetry) -> Bool {
  if a_table_fits(symmetry, @samples.examples, @area, @samples.edges) {
    has_a_table(designs, symmetry)
  }
}

pub proof fn a_symmetric_winner_is_kept<T: Key + Copy + Owned>(
  examples: List<Example<T>>,
  largest: Neighborhood,
  edges: Edges<T>,
  effort: Effort,
  symmetry: Symmetry,
) {
  claim if have_no_conflict(examples, largest, edges)
      and shortest_design(examples, largest, edges, effort, :asymmetric) returns usual
      and usual.is_symmetric(symmetry)
      and shortest_design(examples, largest, edges, effort, symmetry) returns named {
    identical(named, usual)
  }

  if have_no_conflict(examples, largest, edges)
      and Samples.new(examples, largest, edges) returns samples {
    a_symmetric_contender_still_wins(samples, effort, symmetry)
  }
}

proof fn a_symmetric_contender_still_wins<T: Key + Copy + Owned>(
  samples: Samples<T>,
  effort: Effort,
  symmetry: Symmetry,
) {
  require have_no_conflict(samples.examples, samples.largest, samples.edges)

  claim if contenders(samples, effort, :asymmetric) returns usual
      and shortest(usual).is_symmetric(symmetry)
      and contenders(samples, effort, symmetry) returns named {
    identical(shortest(named), shortest(usual))
  }
}
