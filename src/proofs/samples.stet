// Shows that a family fits the samples exactly when it fits the examples.

part of samples

spec fn outcome_at<T: Key + Copy + Owned>(examples: [Example<T>], place: Place) -> T? {
  example = try examples.get(place.example)
  example.after.get(place.x, place.y)
}

spec fn Sample.is_at<T: Key + Copy + Owned>(
  self,
  place: Place,
  examples: [Example<T>],
  largest: Neighborhood,
  edges: Edges<T>,
  palette: Palette<T>,
) -> Bool {
  opaque

  outcome = outcome_at(examples, place) else return false
  palette.stands_for(@outcome, some(outcome))
    and @neighbors.size == largest.offsets.size
    and every i, offset in largest.offsets {
      palette.stands_for(
        @neighbors[i],
        examples[place.example].before.look(place.x + offset.x, place.y + offset.y, edges),
      )
    }
}

spec fn are_the_drawn_cells<T: Key + Copy + Owned>(
  samples: [Sample],
  examples: [Example<T>],
  largest: Neighborhood,
  edges: Edges<T>,
  palette: Palette<T>,
) -> Bool {
  opaque

  (every sample in samples {
    any place: Place { sample.is_at(place, examples, largest, edges, palette) }
  })
    and every place: Place {
      outcome_at(examples, place) is none
        or any sample in samples { sample.is_at(place, examples, largest, edges, palette) }
    }
}

proof fn new_values_change_no_sample<T: Key + Copy + Owned>(
  examples: [Example<T>],
  largest: Neighborhood,
  edges: Edges<T>,
  earlier: Palette<T>,
  palette: Palette<T>,
) {
  require palette.extends(earlier)

  claim every sample: Sample {
    every place: Place {
      if sample.is_at(place, examples, largest, edges, earlier) {
        sample.is_at(place, examples, largest, edges, palette)
      }
    }
  }
}

spec fn Sample.codes(self, positions: [Size]) -> [Code] {
  positions.map(position => @neighbors.get(position) else unknown_code)
}

spec fn Sample.is_known(self, positions: [Size]) -> Bool { not @codes(positions).has(unknown_code) }

spec fn Sample.key(self, lens: Lens, positions: [Size]) -> [Code] { lens.key(@codes(positions)) }

spec fn clash(lens: Lens, positions: [Size], one: Sample, other: Sample) -> Bool {
  one.is_known(positions)
    and other.is_known(positions)
    and one.outcome != other.outcome
    and one.key(lens, positions) == other.key(lens, positions)
}

pub spec fn Samples.selects(self, positions: [Size], neighborhood: Neighborhood) -> Bool {
  positions.size == neighborhood.offsets.size
    and every i, position in positions { @largest.offsets.get(position) == neighborhood.offsets[i] }
}

// At these positions, the sample has the codes of the transition.
spec fn Samples.encodes(self, sample: Sample, positions: [Size], drawn: Transition<T>) -> Bool {
  @palette.has_all(drawn.neighbors)
    and sample.is_known(positions)
    and sample.codes(positions) == @palette.codes_of(drawn.neighbors)
    and @palette.stands_for(sample.outcome, some(drawn.outcome))
}

proof fn a_known_sample_was_drawn<T: Key + Copy + Owned>(
  samples: Samples<T>,
  positions: [Size],
  neighborhood: Neighborhood,
  sample: Sample,
) {
  require samples.selects(positions, neighborhood),
    samples.distinct.has(sample),
    sample.is_known(positions)

  claim any drawn: Transition<T> {
    drawn.was_drawn(samples.examples, neighborhood, samples.edges)
      and samples.encodes(sample, positions, drawn)
  }

  prove every place: Place {
    if sample.is_at(place, samples.examples, samples.largest, samples.edges, samples.palette) {
      transition_at(samples.examples, neighborhood, samples.edges, place) is some(drawn)
        and samples.encodes(sample, positions, drawn)
    }
  }
}

proof fn a_transition_has_a_sample<T: Key + Copy + Owned>(
  samples: Samples<T>,
  positions: [Size],
  neighborhood: Neighborhood,
  drawn: Transition<T>,
) {
  require samples.selects(positions, neighborhood),
    drawn.was_drawn(samples.examples, neighborhood, samples.edges)

  claim any sample in samples.distinct { samples.encodes(sample, positions, drawn) }

  prove every sample in samples.distinct {
    if sample.is_at(
      drawn.place, samples.examples, samples.largest, samples.edges, samples.palette,
    ) {
      samples.encodes(sample, positions, drawn)
    }
  }
}

proof fn a_clash_was_drawn<T: Key + Copy + Owned>(
  samples: Samples<T>,
  family: Family<T>,
  positions: [Size],
  neighborhood: Neighborhood,
  lens: Lens,
) {
  require samples.selects(positions, neighborhood),
    lens.is_for(family, neighborhood, samples.palette)
  require any one in samples.distinct {
    any other in samples.distinct { clash(lens, positions, one, other) }
  }

  spec is_fit = fits(family, samples.examples, neighborhood, samples.edges)

  claim not is_fit

  prove every one in samples.distinct {
    every other in samples.distinct {
      if clash(lens, positions, one, other) { not is_fit }
    }
  } by {
    a_known_sample_was_drawn(samples, positions, neighborhood, one)
    a_known_sample_was_drawn(samples, positions, neighborhood, other)
    prove every first: Transition<T> {
      every second: Transition<T> {
        if samples.encodes(one, positions, first) and samples.encodes(other, positions, second) {
          family.treats_alike(neighborhood.offsets, first.neighbors, second.neighbors)
            and first.outcome != second.outcome
        }
      }
    } by {
      keys_follow_the_family(
        lens, family, neighborhood, samples.palette, samples.palette, first.neighbors,
        second.neighbors,
      )
    }
  }
}

proof fn every_clash_is_met<T: Key + Copy + Owned>(
  samples: Samples<T>,
  family: Family<T>,
  positions: [Size],
  neighborhood: Neighborhood,
  lens: Lens,
) {
  require samples.selects(positions, neighborhood),
    lens.is_for(family, neighborhood, samples.palette)
  require every one in samples.distinct {
    every other in samples.distinct { not clash(lens, positions, one, other) }
  }

  claim fits(family, samples.examples, neighborhood, samples.edges)

  prove every one: Transition<T> {
    every other: Transition<T> {
      if one.was_drawn(samples.examples, neighborhood, samples.edges)
          and other.was_drawn(samples.examples, neighborhood, samples.edges)
          and family.treats_alike(neighborhood.offsets, one.neighbors, other.neighbors) {
        one.outcome == other.outcome
      }
    }
  } by {
    a_transition_has_a_sample(samples, positions, neighborhood, one)
    a_transition_has_a_sample(samples, positions, neighborhood, other)
    keys_follow_the_family(
      lens, family, neighborhood, samples.palette, samples.palette, one.neighbors, other.neighbors,
    )
  }
}

proof fn known_samples_are_decided<T: Key + Copy + Owned>(
  samples: Samples<T>,
  positions: [Size],
  neighborhood: Neighborhood,
) {
  require samples.selects(positions, neighborhood)

  spec decides = decides_a_cell(samples.examples, neighborhood, samples.edges)

  claim decides == any sample in samples.distinct { sample.is_known(positions) }

  prove every sample in samples.distinct {
    if sample.is_known(positions) { decides }
  } by {
    a_known_sample_was_drawn(samples, positions, neighborhood, sample)
  }

  prove every drawn: Transition<T> {
    if drawn.was_drawn(samples.examples, neighborhood, samples.edges) {
      any sample in samples.distinct { sample.is_known(positions) }
    }
  } by {
    a_transition_has_a_sample(samples, positions, neighborhood, drawn)
  }
}
