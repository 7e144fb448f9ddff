// Finds the smallest neighborhoods that fit, for one family under one symmetry.

part proofs/trial

import ./bounds { Bounds, Effort }
import ./designs { Design, is_rest }
import ./evidence { Example, Transition, decides_a_cell, fits, transition_at }
import ./family { Family }
import ./grid { Edges }
import ./neighborhood { Neighborhood, Offset, offsets_are_distinct, same_offsets_are_equal }
import ./samples { Samples, Tally }
import ./subsets { minimal_subsets, without }
import ./symmetry { Motion, Symmetry }

// A family to try on the sets of neighbors that a symmetry keeps or drops together.
type Trial<T: Key + Copy + Owned> {
  samples: read Samples<T>,
  family: Family<T>,
  symmetry: Symmetry,
  orbits: List<List<Size>>,
}
  claim @symmetry.has_orbits(@samples.largest.offsets, @orbits)
  claim if @family is :lookup(symmetry) { symmetry == @symmetry }

// Returns the family's smallest neighborhoods within the area that have this symmetry and fit.
internal fn minimal_designs<T: Key + Copy + Owned>(
  samples: Samples<T>,
  area: Neighborhood,
  family: Family<T>,
  symmetry: Symmetry,
  effort: Effort,
  bounds: Bounds?,
) -> List<Design<T>> {
  proved require if family is :lookup(own) { own == symmetry }
  proved require area.is_within(samples.largest)
  claim never panics
  claim if family is :lookup(_) and a_table_fits(symmetry, samples.examples, area, samples.edges) {
    result.size > 0
  }

  claim every design in result { design.family == family }
  claim every design in result { design.is_sound(samples.examples, area, samples.edges) }

  trial = Trial {
    samples,
    family,
    symmetry,
    orbits: orbits_within(samples.largest, area, symmetry),
  }

  minimal = minimal_subsets(
    trial.orbits.size,
    effort,
    bounds,
    (kept, limits) => trial.tally(kept, limits) is :fits(_),
  )
  prove every kept in minimal {
    if trial.design(kept) is some(design) { design.is_sound(samples.examples, area, samples.edges) }
  } by {
    if trial.design(kept) is some(found) { no_orbit_is_spare(trial, kept, found) }
  }

  spec all: List<Size> = List.filled_by(trial.orbits.size, i => i)
  prove every widest: Neighborhood {
    if family is :lookup(_)
        and a_table_fits(symmetry, samples.examples, area, samples.edges)
        and trial.spans(all, widest) {
      fits(family, samples.examples, widest, samples.edges)
    }
  } by {
    the_widest_table_fits(trial, area, all, widest)
  }

  minimal.filter_map(kept => trial.design(kept))
}

fn orbits_within(
  largest: Neighborhood,
  area: Neighborhood,
  symmetry: Symmetry,
) -> List<List<Size>> {
  claim never panics
  claim symmetry.has_orbits(largest.offsets, result)
  claim every orbit in result {
    every position in orbit { area.offsets.has(largest.offsets[position]) }
  }

  claim every position, offset in largest.offsets {
    if area.is_within(largest) and symmetry.stays_within(offset, area.offsets) {
      any orbit in result { orbit.has(position) }
    }
  }

  orbits = symmetry.orbits(largest)
  if area == largest { return orbits }
  orbits.filter(orbit => orbit.all(position => area.offsets.has(largest.offsets[position])))
}

// Returns none if the family doesn't fit these orbits.
fn Trial.design(self, kept: [Size]) -> Design<T>? {
  require every i in kept { i < @orbits.size }
  claim never panics
  claim terminates
  claim any neighborhood: Neighborhood { @spans(kept, neighborhood) }
  claim every neighborhood: Neighborhood {
    if @spans(kept, neighborhood) {
      (result is not none) == fits(@family, @samples.examples, neighborhood, @samples.edges)
    }
  }

  claim if result is some(design) {
    design.family == @family
      and design.symmetry == @symmetry
      and @spans(kept, design.neighborhood)
      and design.decides_a_cell
        == decides_a_cell(@samples.examples, design.neighborhood, @samples.edges)
  }

  :fits(fit) = @tally(kept, none) else return none
  Design {
    family: @family,
    symmetry: @symmetry,
    neighborhood: fit.neighborhood,
    // An undecided cell has to cost something, or the shortest rule would decide hardly any.
    length: fit.situations + kept.size + fit.undecided,
    decides_a_cell: fit.situations > 0,
  }
}

// Tries the family on some of the orbits.
fn Trial.tally(self, kept: [Size], bounds: Bounds?) -> Tally {
  require every i in kept { i < @orbits.size }
  claim never panics
  claim terminates
  claim any neighborhood: Neighborhood { @spans(kept, neighborhood) }
  claim if bounds is none { result is not :too_long }
  claim every neighborhood: Neighborhood {
    if @spans(kept, neighborhood) and result is not :too_long {
      (result is :fits(_)) == fits(@family, @samples.examples, neighborhood, @samples.edges)
    }
  }

  claim if result is :fits(fit) {
    @spans(kept, fit.neighborhood)
      and (fit.situations > 0)
        == decides_a_cell(@samples.examples, fit.neighborhood, @samples.edges)
      and fit.situations + fit.undecided <= @samples.distinct.size
  }

  positions = @positions(kept)
  spec shape = @samples.largest.select(positions)
  prove @spans(kept, shape)
  prove every other: Neighborhood {
    if @spans(kept, other) { other == shape }
  } by {
    same_offsets_are_equal(other, shape)
  }

  @samples.tally(@family, positions, bounds?.max_situations(positions.size))
}

fn Trial.positions(self, kept: [Size]) -> List<Size> {
  proved require every i in kept { i < @orbits.size }
  claim never panics
  claim @samples.largest.has_positions(result)
  claim every position: Size {
    result.has(position) == any i in kept { @orbits[i].has(position) }
  }

  var positions = kept.flat_map(i => @orbits[i])
  positions.sort()
  positions.dedup()
  positions
}

// A table with this symmetry fits some part of the area.
pub spec fn a_table_fits<T: Key + Copy + Owned>(
  symmetry: Symmetry,
  examples: [Example<T>],
  area: Neighborhood,
  edges: Edges<T>,
) -> Bool {
  opaque

  any kept: Neighborhood {
    kept.is_within(area)
      and symmetry.preserves(kept.offsets)
      and fits(:lookup(symmetry), examples, kept, edges)
  }
}
