// Shows that some rule fits and decides a drawn cell exactly when some view isn't within a disputed
// one.

part of samples

spec fn unknown_count(codes: [Code]) -> Int { codes.count(code => code == unknown_code) }

spec fn is_clearest_first(samples: [Sample]) -> Bool {
  opaque

  every i, sample in samples {
    every j in 0..i {
      unknown_count(samples[j].neighbors) <= unknown_count(sample.neighbors)
    }
  }
}

spec fn Sample.knows(self, position: Int) -> Bool {
  0 <= position < @neighbors.size and @neighbors[position] != unknown_code
}

spec fn Sample.has_view(self, view: [Size]) -> Bool {
  every position: Size { view.has(position) == @knows(position) }
}

spec fn Sample.sees_within(self, wider: Sample) -> Bool {
  every position: Size {
    if @knows(position) { wider.knows(position) }
  }
}

spec fn is_disputed(sample: Sample, samples: [Sample]) -> Bool {
  any twin in samples {
    twin.neighbors == sample.neighbors and twin.outcome != sample.outcome
  }
}

spec fn is_a_disputed_view(view: [Size], members: BitSet, samples: [Sample]) -> Bool {
  (every position: Size { members.has(position) == view.has(position) })
    and any sample in samples { is_disputed(sample, samples) and sample.has_view(view) }
}

spec fn is_within_a_dispute(sample: Sample, samples: [Sample]) -> Bool {
  any wider in samples { is_disputed(wider, samples) and sample.sees_within(wider) }
}

spec fn is_first_undisputed(first: Sample, samples: [Sample]) -> Bool {
  not is_within_a_dispute(first, samples) and any i, sample in samples {
    sample == first and every earlier in samples[..i] { is_within_a_dispute(earlier, samples) }
  }
}

proof fn no_view_is_wider<T: Key + Copy + Owned>(
  samples: Samples<T>,
  first: Sample,
  other: Sample,
) {
  require is_first_undisputed(first, samples.distinct)
  require samples.distinct.has(other), first.sees_within(other)

  claim other.sees_within(first)

  // The other can't come earlier, or its view would be within a disputed one, and so would this.
  prove unknown_count(first.neighbors) <= unknown_count(other.neighbors)
}

proof fn agreeing_samples_end_alike<T: Key + Copy + Owned>(
  samples: Samples<T>,
  first: Sample,
  positions: [Size],
  one: Sample,
  other: Sample,
) {
  require is_first_undisputed(first, samples.distinct), first.has_view(positions)
  require samples.distinct.has(one), samples.distinct.has(other)
  require one.is_known(positions), one.codes(positions) == other.codes(positions)

  claim one.outcome == other.outcome

  prove every i, position in positions {
    one.knows(position)
      and other.knows(position)
      and one.neighbors[position] == other.neighbors[position]
  } by {
    prove one.codes(positions)[i] == other.codes(positions)[i]
      and one.codes(positions)[i] != unknown_code
  }

  no_view_is_wider(samples, first, one)
  no_view_is_wider(samples, first, other)
}

proof fn an_undisputed_view_fits<T: Key + Copy + Owned>(
  samples: Samples<T>,
  first: Sample,
  positions: [Size],
  view: Neighborhood,
) {
  require is_first_undisputed(first, samples.distinct), first.has_view(positions)
  require samples.selects(positions, view)

  claim have_no_conflict(samples.examples, view, samples.edges)

  prove every one in samples.distinct {
    every other in samples.distinct {
      if one.is_known(positions) and one.codes(positions) == other.codes(positions) {
        one.outcome == other.outcome
      }
    }
  } by {
    agreeing_samples_end_alike(samples, first, positions, one, other)
  }

  prove every one: Transition<T> {
    every other: Transition<T> {
      if one.was_drawn(samples.examples, view, samples.edges)
          and other.was_drawn(samples.examples, view, samples.edges)
          and one.neighbors == other.neighbors {
        one.outcome == other.outcome
      }
    }
  } by {
    a_transition_has_a_sample(samples, positions, view, one)
    a_transition_has_a_sample(samples, positions, view, other)
  }
}

// Two cells with the same known neighbors are the same situation to any rule that decides them.
proof fn nothing_fits_within_a_dispute<T: Key + Copy + Owned>(
  samples: Samples<T>,
  family: Family<T>,
  positions: [Size],
  kept: Neighborhood,
  one: Sample,
  twin: Sample,
) {
  require samples.selects(positions, kept), samples.distinct.has(one), samples.distinct.has(twin)
  require one.is_known(positions), one.neighbors == twin.neighbors, one.outcome != twin.outcome

  claim not fits(family, samples.examples, kept, samples.edges)

  a_known_sample_was_drawn(samples, positions, kept, one)
  a_known_sample_was_drawn(samples, positions, kept, twin)
  prove every first: Transition<T> {
    every second: Transition<T> {
      if samples.encodes(one, positions, first) and samples.encodes(twin, positions, second) {
        family.treats_alike(kept.offsets, first.neighbors, second.neighbors)
          and first.outcome != second.outcome
      }
    }
  } by {
    prove first.neighbors == second.neighbors
  }
}

proof fn disputes_leave_no_deciding_rule<T: Key + Copy + Owned>(samples: Samples<T>) {
  claim if every sample in samples.distinct { is_within_a_dispute(sample, samples.distinct) } {
    not have_a_deciding_rule(samples.examples, samples.largest, samples.edges)
  } by {
    prove every kept: Neighborhood {
      every family: Family<T> {
        if kept.is_within(samples.largest)
            and decides_a_cell(samples.examples, kept, samples.edges) {
          not fits(family, samples.examples, kept, samples.edges)
        }
      }
    } by {
      a_decided_cell_is_disputed(samples, family, kept)
    }
  }
}

proof fn a_decided_cell_is_disputed<T: Key + Copy + Owned>(
  samples: Samples<T>,
  family: Family<T>,
  kept: Neighborhood,
) {
  require every sample in samples.distinct { is_within_a_dispute(sample, samples.distinct) }
  require kept.is_within(samples.largest), decides_a_cell(samples.examples, kept, samples.edges)

  claim not fits(family, samples.examples, kept, samples.edges)

  spec positions: [Size] =
    kept.offsets.map(offset => Size(samples.largest.offsets.find(offset) else 0))
  known_samples_are_decided(samples, positions, kept)
  prove every sample: Sample {
    every wider: Sample {
      if sample.is_known(positions) and sample.sees_within(wider) { wider.is_known(positions) }
    }
  }

  prove every one in samples.distinct {
    every twin in samples.distinct {
      if one.is_known(positions)
          and one.neighbors == twin.neighbors
          and one.outcome != twin.outcome {
        not fits(family, samples.examples, kept, samples.edges)
      }
    }
  } by {
    nothing_fits_within_a_dispute(samples, family, positions, kept, one, twin)
  }
}
