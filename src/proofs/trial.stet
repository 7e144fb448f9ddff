// Carries what's known about subsets of orbits over to neighborhoods.

part of trial

spec fn Trial.keeps(self, kept: [Size], offset: Offset) -> Bool {
  any i in kept {
    i < @orbits.size and any position in @orbits[i] { @samples.largest.offsets[position] == offset }
  }
}

spec fn Trial.spans(self, kept: [Size], neighborhood: Neighborhood) -> Bool {
  every offset: Offset { neighborhood.offsets.has(offset) == @keeps(kept, offset) }
}

proof fn no_orbit_is_spare<T: Key + Copy + Owned>(
  trial: Trial<T>,
  kept: List<Size>,
  design: Design<T>,
) {
  require every i in kept {
    i < trial.orbits.size
      and trial.tally(without(kept, i), none) returns _
      and trial.tally(without(kept, i), none) is not :fits(_)
  }

  require trial.design(kept) == design

  spec samples = trial.samples
  spec whole = design.neighborhood

  claim design.is_sound(samples.examples, samples.largest, samples.edges)

  prove every offset in whole.offsets {
    (every image: Offset {
      if trial.symmetry.links(offset, image) { whole.offsets.has(image) }
    })
      and every rest: Neighborhood {
        if is_rest(rest, whole, trial.symmetry, offset) {
          not fits(trial.family, samples.examples, rest, samples.edges)
        }
      }
  } by {
    if kept.first_where(i => trial.keeps([i], offset)) is some(i) {
      dropping_an_orbit(trial, kept, i, offset)
      prove trial.tally(without(kept, i), none) is :clashes
    }
  }
}

proof fn dropping_an_orbit<T: Key + Copy + Owned>(
  trial: Trial<T>,
  kept: List<Size>,
  i: Size,
  offset: Offset,
) {
  require trial.keeps([i], offset)

  claim every other: Offset {
    trial.keeps(without(kept, i), other)
      == (trial.keeps(kept, other) and not trial.symmetry.links(offset, other))
  }

  claim every other: Offset {
    trial.symmetry.links(offset, other) == trial.keeps([i], other)
  }

  offsets_are_distinct(trial.samples.largest)
}

proof fn the_widest_table_fits<T: Key + Copy + Owned>(
  trial: Trial<T>,
  area: Neighborhood,
  all: List<Size>,
  widest: Neighborhood,
) {
  spec samples = trial.samples

  require trial.family is :lookup(_), area.is_within(samples.largest), trial.spans(all, widest)
  require a_table_fits(trial.symmetry, samples.examples, area, samples.edges)
  require every i: Size { all.has(i) == (i < trial.orbits.size) }
  require every position, offset in samples.largest.offsets {
    if trial.symmetry.stays_within(offset, area.offsets) {
      any orbit in trial.orbits { orbit.has(position) }
    }
  }

  claim fits(trial.family, samples.examples, widest, samples.edges)

  prove every kept: Neighborhood {
    if kept.is_within(area)
        and trial.symmetry.preserves(kept.offsets)
        and fits(trial.family, samples.examples, kept, samples.edges) {
      fits(trial.family, samples.examples, widest, samples.edges)
    }
  } by {
    prove every offset in kept.offsets { trial.keeps(all, offset) } by {
      if samples.largest.offsets.find(offset) is some(position) {
        prove every i, orbit in trial.orbits {
          if orbit.has(position) { all.has(i) and trial.keeps(all, offset) }
        }
      }
    }

    a_wider_table_fits(trial.symmetry, samples.examples, kept, widest, samples.edges)
  }
}

proof fn a_wider_table_fits<T: Key + Copy + Owned>(
  symmetry: Symmetry,
  examples: [Example<T>],
  kept: Neighborhood,
  wider: Neighborhood,
  edges: Edges<T>,
) {
  spec family = Family<T>.lookup(symmetry)

  require kept.is_within(wider),
    symmetry.preserves(kept.offsets),
    fits(family, examples, kept, edges)

  claim fits(family, examples, wider, edges)

  prove every one: Transition<T> {
    every other: Transition<T> {
      if one.was_drawn(examples, wider, edges)
          and other.was_drawn(examples, wider, edges)
          and family.treats_alike(wider.offsets, one.neighbors, other.neighbors) {
        one.outcome == other.outcome
      }
    }
  } by {
    if transition_at(examples, kept, edges, one.place) is some(first)
        and transition_at(examples, kept, edges, other.place) is some(second) {
      parts_are_alike(
        symmetry, kept.offsets, wider.offsets, first.neighbors, second.neighbors, one.neighbors,
        other.neighbors,
      )
    }
  }
}

// If a table treats two lists of neighbors alike, it treats a symmetric part of them alike too.
proof fn parts_are_alike<T: Key + Copy + Owned>(
  symmetry: Symmetry,
  kept: [Offset],
  wider: [Offset],
  first: [T],
  second: [T],
  one: [T],
  other: [T],
) {
  require symmetry.preserves(kept), every offset in kept { wider.has(offset) }
  require Family<T>.lookup(symmetry).treats_alike(wider, one, other),
    first.size == second.size == kept.size
  require every i, offset in kept {
    every j, same in wider {
      if same == offset { first[i] == one[j] and second[i] == other[j] }
    }
  }

  claim Family<T>.lookup(symmetry).treats_alike(kept, first, second)

  prove every motion: Motion {
    every at, offset in kept {
      if symmetry.includes(motion) and every i, each in wider {
        any j, image in wider { image == motion.image(each) and one[j] == other[i] }
      } {
        any j, image in kept { image == motion.image(offset) and first[j] == second[at] }
      }
    }
  }
}
