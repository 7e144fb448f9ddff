// Chooses a family and a neighborhood that fit the examples. rule.stet then builds the table from
// the examples themselves.
//
// One call runs these searches, in this order, and usually just the first:
// 1. The largest neighborhood.
// 2. If the shortest design decides no drawn cell, one drawn cell's known neighbors.
// 3. If the shortest design lacks the named symmetry, any symmetric shapes that 1 passed over.
// 4. If no design has that symmetry yet, one drawn cell's symmetric known neighbors.

part proofs/search

import ./bounds { Bounds, Effort, bounds_from, is_large_search }
import ./counted { counting_families }
import ./designs { Design, best_and_rivals, shortest }
import ./evidence {
  Example, Transition, decides_a_cell, fits, have_a_deciding_rule, have_no_conflict, transition_at,
}
import ./family { Family, some_symmetries_are_plain }
import ./grid { Edges }
import ./neighborhood { Neighborhood }
import ./samples { Samples }
import ./symmetry { Symmetry }
import ./trial { a_table_fits, minimal_designs }

// A search among the parts of one area, which is the largest neighborhood or a drawn cell's view.
type Search<T: Key + Copy + Owned> {
  samples: read Samples<T>,
  area: Neighborhood,
  effort: Effort,
  counts: List<Family<T>>,
  is_large: Bool,
}
  claim @area.is_within(@samples.largest)

internal fn shortest_design<T: Key + Copy + Owned>(
  examples: [Example<T>],
  largest: Neighborhood,
  edges: Edges<T>,
  effort: Effort,
  symmetry: Symmetry,
) -> Design<T> {
  proved require have_no_conflict(examples, largest, edges)
  claim never panics
  claim result.is_sound(examples, largest, edges)
  claim if have_a_deciding_rule(examples, largest, edges) { result.decides_a_cell }
  claim if clearly_allow(symmetry, examples, largest, edges) { result.is_symmetric(symmetry) }

  shortest(contenders(Samples.new(examples, largest, edges), effort, symmetry))
}

// Returns the shortest design and then its rivals, best first, each in its best form.
internal fn shortlisted_designs<T: Key + Copy + Owned>(
  examples: [Example<T>],
  largest: Neighborhood,
  edges: Edges<T>,
  effort: Effort,
  symmetry: Symmetry,
  margin: Size,
) -> List<Design<T>> {
  proved require have_no_conflict(examples, largest, edges)
  claim never panics
  claim result.size > 0
    and identical(result[0], shortest_design(examples, largest, edges, effort, symmetry))
  claim every design in result {
    design.is_sound(examples, largest, edges) and design.length <= result[0].length + margin
  }

  claim if have_a_deciding_rule(examples, largest, edges) {
    every design in result { design.decides_a_cell }
  }

  claim if result[0].is_symmetric(symmetry) {
    every design in result { design.is_symmetric(symmetry) }
  }

  best_and_rivals(contenders(Samples.new(examples, largest, edges), effort, symmetry), margin)
}

// Returns the designs that are in the running. One rule may be among them in several forms.
//
// It searches under every symmetry, whichever is named, since a rule can have more symmetry
// than it was found under, as any rule on a row has the top-bottom mirror.
fn contenders<T: Key + Copy + Owned>(
  samples: Samples<T>,
  effort: Effort,
  symmetry: Symmetry,
) -> List<Design<T>> {
  proved require have_no_conflict(samples.examples, samples.largest, samples.edges)
  claim never panics
  claim result.size > 0
  claim every design in result {
    design.is_sound(samples.examples, samples.largest, samples.edges)
  }

  claim if have_a_deciding_rule(samples.examples, samples.largest, samples.edges) {
    every design in result { design.decides_a_cell }
  }

  claim if clearly_allow(symmetry, samples.examples, samples.largest, samples.edges)
      or any design in result { design.is_symmetric(symmetry) } {
    every design in result { design.is_symmetric(symmetry) }
  }

  whole = Search.new(samples, samples.largest, effort)
  designs = contenders_of_any_symmetry(whole)
  prove every design in designs {
    if symmetry is :asymmetric or design.family == :lookup(symmetry) {
      design.is_symmetric(symmetry)
    }
  } by {
    some_symmetries_are_plain(design.family, design.neighborhood)
  }

  if symmetry is :asymmetric { return designs }
  var symmetric = designs.filter(design => design.has_symmetry(symmetry))
  if not shortest(designs).has_symmetry(symmetry) {
    symmetric = whole.passed_over(symmetry) + symmetric
  }

  if symmetric.is_empty() and samples.widest_symmetric_view(symmetry) is some(view) {
    // The effort ran out before it reached a symmetric shape that decides a cell.
    proof soundness_widens(samples, view)
    symmetric = Search.new(samples, view, effort).run()
    symmetric.retain(design => design.decides_a_cell and design.has_symmetry(symmetry))
  }

  // Drawings that rule the symmetry out aren't a conflict, so they still get a rule.
  if symmetric.is_empty() { designs } else { symmetric }
}

fn contenders_of_any_symmetry<T: Key + Copy + Owned>(whole: Search<T>) -> List<Design<T>> {
  spec samples = whole.samples

  proved require whole.area == samples.largest
  proved require have_no_conflict(samples.examples, samples.largest, samples.edges)
  claim never panics
  claim result.size > 0
  claim every design in result {
    design.is_sound(samples.examples, samples.largest, samples.edges)
  }

  claim if have_a_deciding_rule(samples.examples, samples.largest, samples.edges) {
    every design in result { design.decides_a_cell }
  }

  claim every symmetry: Symmetry {
    if clearly_allow(symmetry, samples.examples, samples.largest, samples.edges) {
      has_a_table(result, symmetry)
    }
  }

  proof every_part_decides(samples.examples, samples.largest, samples.edges)
  var designs = whole.run()
  if not shortest(designs).decides_a_cell {
    // The effort may all have gone on shapes that reach an unknown cell. Within one drawn cell's
    // view, every shape decides that cell.
    view = whole.samples.widest_view() else return designs
    proof every_part_decides(samples.examples, view, samples.edges)
    proof soundness_widens(samples, view)
    designs.append(Search.new(whole.samples, view, whole.effort).run())
  }

  designs.retain(design => design.decides_a_cell)
  designs
}

fn Search.new(samples: Samples<T>, area: Neighborhood, effort: Effort) -> Search<T> {
  from samples
  proved require area.is_within(samples.largest)
  claim never panics
  claim identical(result.samples, samples) and result.area == area

  counts = counting_families(samples, effort)
  is_large = is_large_search(samples.distinct.size, counts.size, area.offsets.size, effort)
  Search { samples, area, effort, counts, is_large }
}

// Tries every family under every symmetry.
fn Search.run(self) -> List<Design<T>> {
  claim never panics
  claim if have_no_conflict(@samples.examples, @area, @samples.edges) { result.size > 0 }
  claim every design in result { design.is_sound(@samples.examples, @area, @samples.edges) }
  claim every symmetry: Symmetry {
    if a_table_fits(symmetry, @samples.examples, @area, @samples.edges) {
      has_a_table(result, symmetry)
    }
  }

  // The search always tries the full table, so it finds something unless there's a conflict.
  proof the_full_table_fits(@samples.examples, @area, @samples.edges)
  tables = lookup_families<T>()
  if not @is_large { return @sweep(@counts + tables, Symmetry.all, @effort, none) }

  // The counts go first, since one that fits tightens the bounds on the tables.
  (quick, drawn) = (@quick_designs(:asymmetric), @samples.distinct.size)
  found = @sweep(@counts, Symmetry.all, @effort, bounds_from(quick, drawn))
  found + @sweep(tables, Symmetry.all, @effort, bounds_from(quick + found, drawn))
}

// A lopsided rule may have set `run`'s bounds, and the best symmetric one may lie outside them. So
// this tries the symmetry again, and those that include it, with bounds from a rule that has it.
fn Search.passed_over(self, symmetry: Symmetry) -> List<Design<T>> {
  claim never panics
  claim every design in result {
    design.is_sound(@samples.examples, @area, @samples.edges)
      and design.decides_a_cell
      and design.is_symmetric(symmetry)
  }

  if not @is_large { return [] }
  symmetries = Symmetry.all.filter(own => own.can_mimic(symmetry, @area))
  bounds = bounds_from(@quick_designs(symmetry), @samples.distinct.size)
  var designs = @sweep(@counts + lookup_families<T>(), symmetries, @effort, bounds)
  designs.retain(design => design.decides_a_cell and design.has_symmetry(symmetry))
  designs
}

// Tries just the nearest shape of each size, to find a rule that can set the bounds.
fn Search.quick_designs(self, symmetry: Symmetry) -> List<Design<T>> {
  @sweep(@counts + lookup_families<T>(), [symmetry], 1, none)
}

// Tries each family under each of the symmetries, or for a table, just under its own.
fn Search.sweep(
  self,
  families: [Family<T>],
  symmetries: [Symmetry],
  effort: Effort,
  bounds: Bounds?,
) -> List<Design<T>> {
  claim never panics
  claim every design in result { design.is_sound(@samples.examples, @area, @samples.edges) }
  claim every symmetry in symmetries {
    if families.has(:lookup(symmetry)) { @misses_no_table(result, symmetry) }
  }

  var designs = List<Design<T>>()
  for symmetry in symmetries {
    for j, family in families {
      invariant every design in designs {
        design.is_sound(@samples.examples, @area, @samples.edges)
      }

      invariant if families[..j].has(:lookup(symmetry)) { @misses_no_table(designs, symmetry) }

      if family is :lookup(own) and own != symmetry { continue }
      designs.append(minimal_designs(@samples, @area, family, symmetry, effort, bounds))
    }
  }

  designs
}

fn lookup_families<T: Key + Copy + Owned>() -> List<Family<T>> {
  claim every symmetry: Symmetry { result.has(:lookup(symmetry)) }

  Symmetry.all.map(symmetry => :lookup(symmetry))
}

// The examples fit the symmetry, and a cell is fully observed, so every rule decides one.
pub spec fn clearly_allow<T: Key + Copy + Owned>(
  symmetry: Symmetry,
  examples: [Example<T>],
  largest: Neighborhood,
  edges: Edges<T>,
) -> Bool {
  a_table_fits(symmetry, examples, largest, edges) and decides_a_cell(examples, largest, edges)
}
