// Chooses a family and a neighborhood that fit the examples. rule.stet then builds the table from
// the examples themselves.

part proofs/search

import ./bounds { Bounds, Effort, bounds_from, is_large_search }
import ./counted { counting_families }
import ./designs { Design, shortest }
import ./evidence {
  Example, Transition, decides_a_cell, fits, have_a_deciding_rule, have_no_conflict, transition_at,
}
import ./family { Family, some_symmetries_are_plain }
import ./grid { Edges }
import ./neighborhood { Neighborhood }
import ./samples { Samples }
import ./symmetry { Symmetry }
import ./trial { a_table_fits, minimal_designs }

internal fn shortest_design<T: Key + Copy + Owned>(
  examples: [Example<T>],
  largest: Neighborhood,
  edges: Edges<T>,
  effort: Effort,
  symmetry: Symmetry,
) -> Design<T> {
  proved require have_no_conflict(examples, largest, edges)
  claim never panics
  claim result.is_sound(examples, largest, edges)
  claim if have_a_deciding_rule(examples, largest, edges) { result.decides_a_cell }
  claim if clearly_allow(symmetry, examples, largest, edges) { result.is_symmetric(symmetry) }

  shortest(contenders(Samples.new(examples, largest, edges), effort, symmetry))
}

// Returns the shortest design and then its rivals, best first, each in its best form.
internal fn shortlisted_designs<T: Key + Copy + Owned>(
  examples: [Example<T>],
  largest: Neighborhood,
  edges: Edges<T>,
  effort: Effort,
  symmetry: Symmetry,
  margin: Size,
) -> List<Design<T>> {
  proved require have_no_conflict(examples, largest, edges)
  claim never panics
  claim result.size > 0
    and identical(result[0], shortest_design(examples, largest, edges, effort, symmetry))
  claim every design in result {
    design.is_sound(examples, largest, edges) and design.length <= result[0].length + margin
  }

  claim if have_a_deciding_rule(examples, largest, edges) {
    every design in result { design.decides_a_cell }
  }

  claim if result[0].is_symmetric(symmetry) {
    every design in result { design.is_symmetric(symmetry) }
  }

  var designs = contenders(Samples.new(examples, largest, edges), effort, symmetry)
  best = shortest(designs)
  designs.retain(design => i128(design.length) - best.length <= margin)
  designs.sort_by(design => design.rank())
  var listed: List<Design<T>> = [best], seen = Set.of([best.identity()])
  for design in take designs {
    if seen.add(design.identity()) { listed.push(design) }
  }

  listed
}

// Returns the designs that are in the running. One rule may be among them in several forms.
//
// It searches under every symmetry, whichever is named, since a rule can have more symmetry
// than it was found under, as any rule on a row has the top-bottom mirror.
fn contenders<T: Key + Copy + Owned>(
  samples: Samples<T>,
  effort: Effort,
  symmetry: Symmetry,
) -> List<Design<T>> {
  proved require have_no_conflict(samples.examples, samples.largest, samples.edges)
  claim never panics
  claim result.size > 0
  claim every design in result {
    design.is_sound(samples.examples, samples.largest, samples.edges)
  }

  claim if have_a_deciding_rule(samples.examples, samples.largest, samples.edges) {
    every design in result { design.decides_a_cell }
  }

  claim if clearly_allow(symmetry, samples.examples, samples.largest, samples.edges)
      or any design in result { design.is_symmetric(symmetry) } {
    every design in result { design.is_symmetric(symmetry) }
  }

  designs = contenders_of_any_symmetry(samples, effort)
  prove every design in designs {
    if symmetry is :asymmetric or design.family == :lookup(symmetry) {
      design.is_symmetric(symmetry)
    }
  } by {
    some_symmetries_are_plain(design.family, design.neighborhood)
  }

  if symmetry is :asymmetric { return designs }
  var symmetric = designs.filter(design => design.has_symmetry(symmetry))
  if needs_bounds(samples, samples.largest, effort)
      and not shortest(designs).has_symmetry(symmetry) {
    // A lopsided rule set the bounds, and the best symmetric one may lie outside them.
    symmetric = symmetric_designs(samples, effort, symmetry) + symmetric
  }

  if symmetric.is_empty() and samples.widest_symmetric_view(symmetry) is some(view) {
    // The effort ran out before it reached a symmetric shape that decides a cell.
    proof soundness_widens(samples, view)
    symmetric = designs_within(samples, view, effort)
    symmetric.retain(design => design.decides_a_cell and design.has_symmetry(symmetry))
  }

  // Drawings that rule the symmetry out aren't a conflict, so they still get a rule.
  if symmetric.is_empty() { designs } else { symmetric }
}

// Searches under this symmetry and those that include it, with bounds from a rule that has it.
fn symmetric_designs<T: Key + Copy + Owned>(
  samples: Samples<T>,
  effort: Effort,
  symmetry: Symmetry,
) -> List<Design<T>> {
  claim never panics
  claim every design in result {
    design.is_sound(samples.examples, samples.largest, samples.edges)
      and design.decides_a_cell
      and design.is_symmetric(symmetry)
  }

  (area, families) = (samples.largest, counting_families(samples, effort))
  bounds =
    bounds_from(designs_under(samples, area, families, symmetry, 1, none), samples.distinct.size)
  var designs = List<Design<T>>()
  for own in Symmetry.all.filter(each => each.can_mimic(symmetry, area)) {
    designs.append(designs_under(samples, area, families, own, effort, bounds))
  }

  designs.retain(design => design.decides_a_cell and design.has_symmetry(symmetry))
  designs
}

fn contenders_of_any_symmetry<T: Key + Copy + Owned>(
  samples: Samples<T>,
  effort: Effort,
) -> List<Design<T>> {
  proved require have_no_conflict(samples.examples, samples.largest, samples.edges)
  claim never panics
  claim result.size > 0
  claim every design in result {
    design.is_sound(samples.examples, samples.largest, samples.edges)
  }

  claim if have_a_deciding_rule(samples.examples, samples.largest, samples.edges) {
    every design in result { design.decides_a_cell }
  }

  claim every symmetry: Symmetry {
    if clearly_allow(symmetry, samples.examples, samples.largest, samples.edges) {
      has_a_table(result, symmetry)
    }
  }

  proof every_part_decides(samples.examples, samples.largest, samples.edges)
  var designs = designs_within(samples, samples.largest, effort)
  if not shortest(designs).decides_a_cell {
    // The effort may all have gone on shapes that reach an unknown cell. Within one drawn cell's
    // view, every shape decides that cell.
    view = samples.widest_view() else return designs
    proof every_part_decides(samples.examples, view, samples.edges)
    proof soundness_widens(samples, view)
    designs.append(designs_within(samples, view, effort))
  }

  designs.retain(design => design.decides_a_cell)
  designs
}

// Tries each family and symmetry on parts of this area.
fn designs_within<T: Key + Copy + Owned>(
  samples: Samples<T>,
  area: Neighborhood,
  effort: Effort,
) -> List<Design<T>> {
  proved require area.is_within(samples.largest)
  claim never panics
  claim if have_no_conflict(samples.examples, area, samples.edges) { result.size > 0 }
  claim every design in result { design.is_sound(samples.examples, area, samples.edges) }
  claim every symmetry: Symmetry {
    if a_table_fits(symmetry, samples.examples, area, samples.edges) {
      has_a_table(result, symmetry)
    }
  }

  // The search always tries the full table, so it finds something unless there's a conflict.
  proof the_full_table_fits(samples.examples, area, samples.edges)
  families = counting_families(samples, effort)
  is_bounded = needs_bounds(samples, area, effort)
  quick = if is_bounded { designs_under(samples, area, families, :asymmetric, 1, none) } else { [] }
  var designs = List<Design<T>>(), bounds = bounds_from(quick, samples.distinct.size)
  for family in families {
    for symmetry in Symmetry.all {
      designs.append(minimal_designs(samples, area, family, symmetry, effort, bounds))
    }
  }

  if is_bounded { bounds = bounds_from(quick + designs, samples.distinct.size) }

  for done, symmetry in Symmetry.all {
    invariant every earlier in Symmetry.all[..done] {
      if a_table_fits(earlier, samples.examples, area, samples.edges) {
        has_a_table(designs, earlier)
      }
    }

    designs.append(minimal_designs(samples, area, :lookup(symmetry), symmetry, effort, bounds))
  }

  designs
}

fn needs_bounds<T: Key + Copy + Owned>(
  samples: Samples<T>,
  area: Neighborhood,
  effort: Effort,
) -> Bool {
  families = counting_families(samples, effort)
  is_large_search(samples.distinct.size, families.size, area.offsets.size, effort)
}

// Tries the counting families and a table, under one symmetry.
fn designs_under<T: Key + Copy + Owned>(
  samples: Samples<T>,
  area: Neighborhood,
  families: [Family<T>],
  symmetry: Symmetry,
  effort: Effort,
  bounds: Bounds?,
) -> List<Design<T>> {
  proved require area.is_within(samples.largest)
  proved require every family in families { family is not :lookup(_) }
  claim never panics
  claim every design in result { design.is_sound(samples.examples, area, samples.edges) }

  var designs = List<Design<T>>()
  for family in families {
    designs.append(minimal_designs(samples, area, family, symmetry, effort, bounds))
  }

  designs + minimal_designs(samples, area, :lookup(symmetry), symmetry, effort, bounds)
}

// The examples fit the symmetry, and a cell is fully observed, so every rule decides one.
pub spec fn clearly_allow<T: Key + Copy + Owned>(
  symmetry: Symmetry,
  examples: [Example<T>],
  largest: Neighborhood,
  edges: Edges<T>,
) -> Bool {
  a_table_fits(symmetry, examples, largest, edges) and decides_a_cell(examples, largest, edges)
}
