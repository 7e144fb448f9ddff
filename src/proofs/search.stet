// Carries what's known about subsets of orbits over to neighborhoods.

part of search

spec fn Trial.keeps(self, kept: [Size], offset: Offset) -> Bool {
  any i in kept {
    i < @orbits.size and any position in @orbits[i] { @samples.largest.offsets[position] == offset }
  }
}

spec fn Trial.spans(self, kept: [Size], neighborhood: Neighborhood) -> Bool {
  every offset: Offset { neighborhood.offsets.has(offset) == @keeps(kept, offset) }
}

proof fn no_orbit_is_spare<T: Key + Copy + Owned>(
  trial: Trial<T>,
  kept: List<Size>,
  design: Design<T>,
) {
  require every i in kept {
    i < trial.orbits.size
      and trial.design(without(kept, i)) returns _
      and trial.design(without(kept, i)) is none
  }

  require trial.design(kept) == design

  spec samples = trial.samples
  spec whole = design.neighborhood

  claim design.is_sound(samples.examples, samples.largest, samples.edges)

  prove every offset in whole.offsets {
    (every image: Offset {
      if trial.symmetry.links(offset, image) { whole.offsets.has(image) }
    })
      and every rest: Neighborhood {
        if is_rest(rest, whole, trial.symmetry, offset) {
          not fits(trial.family, samples.examples, rest, samples.edges)
        }
      }
  } by {
    if kept.first_where(i => trial.keeps([i], offset)) is some(i) {
      dropping_an_orbit(trial, kept, i, offset)
      prove trial.design(without(kept, i)) is none
    }
  }
}

proof fn dropping_an_orbit<T: Key + Copy + Owned>(
  trial: Trial<T>,
  kept: List<Size>,
  i: Size,
  offset: Offset,
) {
  require trial.keeps([i], offset)

  claim every other: Offset {
    trial.keeps(without(kept, i), other)
      == (trial.keeps(kept, other) and not trial.symmetry.links(offset, other))
  }

  claim every other: Offset {
    trial.symmetry.links(offset, other) == trial.keeps([i], other)
  }

  offsets_are_distinct(trial.samples.largest)
}

// This is why there's always a rule: a table with no symmetry only merges identical neighbors.
proof fn the_full_table_fits<T: Key + Copy + Owned>(
  examples: [Example<T>],
  largest: Neighborhood,
  edges: Edges<T>,
) {
  claim if have_no_conflict(examples, largest, edges) {
    fits(:lookup(:asymmetric), examples, largest, edges)
  }
}

proof fn every_part_decides<T: Key + Copy + Owned>(
  examples: [Example<T>],
  view: Neighborhood,
  edges: Edges<T>,
) {
  require decides_a_cell(examples, view, edges)

  claim every kept: Neighborhood {
    if kept.is_within(view) { decides_a_cell(examples, kept, edges) }
  } by {
    prove every drawn: Transition<T> {
      if drawn.was_drawn(examples, view, edges) {
        transition_at(examples, kept, edges, drawn.place) is some(same)
          and same.was_drawn(examples, kept, edges)
      }
    }
  }
}
