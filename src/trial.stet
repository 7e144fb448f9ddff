// Finds the smallest neighborhoods that fit, for one family under one symmetry.

part proofs/trial

import ./bounds { Bounds }
import ./designs { Design, is_rest }
import ./evidence { Example, Transition, decides_a_cell, fits, transition_at }
import ./family { Family }
import ./grid { Edges }
import ./neighborhood { Neighborhood, Offset, offsets_are_distinct, same_offsets_are_equal }
import ./samples { Samples }
import ./subsets { minimal_subsets, without }
import ./symmetry { Motion, Symmetry }

// A family to try on the sets of neighbors that a symmetry keeps or drops together.
type Trial<T: Key + Copy + Owned> {
  samples: read Samples<T>,
  family: Family<T>,
  symmetry: Symmetry,
  orbits: List<List<Size>>,
}
  claim @symmetry.has_orbits(@samples.largest.offsets, @orbits)
  claim if @family is :lookup(symmetry) { symmetry == @symmetry }

// Returns the family's smallest neighborhoods within the area that have this symmetry and fit.
internal fn minimal_designs<T: Key + Copy + Owned>(
  samples: Samples<T>,
  area: Neighborhood,
  family: Family<T>,
  symmetry: Symmetry,
  effort: Size,
  bounds: Bounds?,
) -> List<Design<T>> {
  proved require if family is :lookup(own) { own == symmetry }
  proved require area.is_within(samples.largest)
  claim never panics
  claim if family is :lookup(_) and a_table_fits(symmetry, samples.examples, area, samples.edges) {
    result.size > 0
  }

  claim every design in result { design.family == family }
  claim every design in result { design.is_sound(samples.examples, area, samples.edges) }

  trial = Trial {
    samples,
    family,
    symmetry,
    orbits: orbits_within(samples.largest, area, symmetry),
  }

  minimal = minimal_subsets(
    trial.orbits.size,
    effort,
    bounds?.orbits else trial.orbits.size,
    kept => trial.is_promising(kept, bounds),
    kept => trial.design(kept) is not none,
  )
  prove every kept in minimal {
    if trial.design(kept) is some(design) { design.is_sound(samples.examples, area, samples.edges) }
  } by {
    if trial.design(kept) is some(found) { no_orbit_is_spare(trial, kept, found) }
  }

  spec all: List<Size> = List.filled_by(trial.orbits.size, i => i)
  prove every widest: Neighborhood {
    if family is :lookup(_)
        and a_table_fits(symmetry, samples.examples, area, samples.edges)
        and trial.spans(all, widest) {
      fits(family, samples.examples, widest, samples.edges)
    }
  } by {
    the_widest_table_fits(trial, area, all, widest)
  }

  minimal.filter_map(kept => trial.design(kept))
}

fn orbits_within(
  largest: Neighborhood,
  area: Neighborhood,
  symmetry: Symmetry,
) -> List<List<Size>> {
  claim never panics
  claim symmetry.has_orbits(largest.offsets, result)
  claim every orbit in result {
    every position in orbit { area.offsets.has(largest.offsets[position]) }
  }

  claim every position, offset in largest.offsets {
    if area.is_within(largest) and symmetry.stays_within(offset, area.offsets) {
      any orbit in result { orbit.has(position) }
    }
  }

  orbits = symmetry.orbits(largest)
  if area == largest { return orbits }
  orbits.filter(orbit => orbit.all(position => area.offsets.has(largest.offsets[position])))
}

// Tries a family on some of the orbits. Returns none if a situation would have two outcomes.
fn Trial.design(self, kept: [Size]) -> Design<T>? {
  require every i in kept { i < @orbits.size }
  claim never panics
  claim terminates
  claim any neighborhood: Neighborhood { @spans(kept, neighborhood) }
  claim every neighborhood: Neighborhood {
    if @spans(kept, neighborhood) {
      (result is not none) == fits(@family, @samples.examples, neighborhood, @samples.edges)
    }
  }

  claim if result is some(design) {
    design.family == @family
      and design.symmetry == @symmetry
      and @spans(kept, design.neighborhood)
      and design.decides_a_cell
        == decides_a_cell(@samples.examples, design.neighborhood, @samples.edges)
  }

  positions = @positions(kept)
  neighborhood = @samples.largest.select(positions)
  prove @spans(kept, neighborhood)
  prove every other: Neighborhood {
    if @spans(kept, other) { other == neighborhood }
  } by {
    same_offsets_are_equal(other, neighborhood)
  }

  tally = try @samples.tally(@family, positions, neighborhood)
  Design {
    family: @family,
    symmetry: @symmetry,
    neighborhood,
    // An undecided cell has to cost something, or the shortest rule would decide hardly any.
    length: tally.situations + kept.size + tally.undecided,
    decides_a_cell: tally.situations > 0,
  }
}

fn Trial.is_promising(self, kept: [Size], bounds: Bounds?) -> Bool {
  require every i in kept { i < @orbits.size }
  claim never panics
  claim terminates

  most = bounds else return true
  positions = @positions(kept)
  if positions.size <= most.exempt_cells { return true }
  neighborhood = @samples.largest.select(positions)
  prove @spans(kept, neighborhood)
  @samples.tally(@family, positions, neighborhood, most.situations) is not none
}

fn Trial.positions(self, kept: [Size]) -> List<Size> {
  proved require every i in kept { i < @orbits.size }
  claim never panics
  claim @samples.largest.has_positions(result)
  claim every position: Size {
    result.has(position) == any i in kept { @orbits[i].has(position) }
  }

  var positions = kept.flat_map(i => @orbits[i])
  positions.sort()
  positions.dedup()
  positions
}

// A table with this symmetry fits some part of the area.
pub spec fn a_table_fits<T: Key + Copy + Owned>(
  symmetry: Symmetry,
  examples: [Example<T>],
  area: Neighborhood,
  edges: Edges<T>,
) -> Bool {
  opaque

  any kept: Neighborhood {
    kept.is_within(area)
      and symmetry.preserves(kept.offsets)
      and fits(:lookup(symmetry), examples, kept, edges)
  }
}
