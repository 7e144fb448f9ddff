// Chooses a family and a neighborhood. This only proposes them: rule.stet builds the table from the
// examples themselves, so a mistake here can't give a rule that contradicts them.

import ./evidence { Example }
import ./family { Family }
import ./grid { Edges }
import ./neighborhood { Neighborhood, Offset }
import ./palette { Code, unknown_code }
import ./samples { Samples }
import ./subsets { minimal_subsets }
import ./symmetry { Symmetry }

// How many neighborhoods of each size are tried for each family and symmetry, nearest first. It
// also limits the values that are tried as the counted one, where the examples don't narrow them.
pub type Effort = Size where it >= 1

// A family and a neighborhood that fit the examples. NOTES.md defines the length.
pub data Design<T: Key + Copy + Owned> {
  family: Family<T>,
  symmetry: Symmetry,
  offsets: List<Offset>,
  length: Int,
}

// The examples must have no conflict in the largest neighborhood.
pub fn shortest_design<T: Key + Copy + Owned>(
  examples: [Example<T>],
  largest: Neighborhood,
  edges: Edges<T>,
  effort: Effort,
) -> Design<T> {
  samples = Samples.new(examples, largest, edges)
  var designs = List<Design<T>>()
  for family in counting_families(samples, effort) {
    for symmetry in Symmetry.all {
      designs.append(designs_of(samples, family, symmetry, effort))
    }
  }

  for symmetry in Symmetry.all {
    designs.append(designs_of(samples, :lookup(symmetry), symmetry, effort))
  }

  designs.min_by(design => design.rank())
    else panic("without a conflict, the full lookup table fits")
}

// The shortest is first, and ties go to fewer cells, then the simpler family, then less symmetry.
fn Design.rank(self) -> (Int, Int, Int, Int) {
  complexity = match @family {
    :counts => 0
    :center_and_counts => 1
    :center_and_count_of(_) => 2
    :lookup(_) => 3
  }

  (@length, @offsets.size, complexity, Int(@symmetry))
}

fn counting_families<T: Key + Copy + Owned>(
  samples: Samples<T>,
  effort: Effort,
) -> List<Family<T>> {
  var families: List<Family<T>> = [:counts, :center_and_counts]

  // With two values, counting one is the same as counting both.
  if samples.palette.size() > 2 {
    for code in codes_worth_counting(samples, effort) {
      families.push(:center_and_count_of(samples.palette.value(code)))
    }
  }

  families
}

// A rule has to tell two cells that end differently apart, so the counted value is near one of them
// unless their centers do that. That leaves few values to try, even among thousands of colors.
fn codes_worth_counting<T: Key + Copy + Owned>(samples: Samples<T>, effort: Effort) -> List<Code> {
  // If no two such cells start alike, the center fits alone. A rule that keeps it then needs no
  // count, and one that drops it can't tell any two cells apart by it.
  centers = if samples.largest.has_center() { 1 } else { 0 }
  near = near_a_disagreement(samples, centers) else near_a_disagreement(samples, 0) else return []
  var codes = Set.of(near.filter(code => code != unknown_code))

  // A rule that looks at an unknown cell needn't tell these two apart, so it could count anything.
  // Each value takes a whole search, so a larger neighborhood gets fewer of them.
  if near.has(unknown_code) {
    for code in 0..min(samples.palette.size(), effort / samples.largest.offsets.size) {
      codes.add(code)
    }
  }

  codes.keys()
}

// Returns the neighbors of the first two samples that end differently, although their first
// `shared` neighbors are the same.
fn near_a_disagreement<T: Key + Copy + Owned>(samples: Samples<T>, shared: Size) -> List<Code>? {
  var firsts = Map<List<Code>, Size>()
  for i, sample in samples.distinct {
    first = samples.distinct[firsts.get_or_insert(sample.neighbors[..shared], i)]
    if first.outcome != sample.outcome { return first.neighbors + sample.neighbors }
  }

  none
}

// Returns the family's smallest neighborhoods that have this symmetry and fit.
fn designs_of<T: Key + Copy + Owned>(
  samples: Samples<T>,
  family: Family<T>,
  symmetry: Symmetry,
  effort: Effort,
) -> List<Design<T>> {
  orbits = symmetry.orbits(samples.largest)
  minimal = minimal_subsets(
    orbits.size,
    effort,
    kept => try_design(samples, family, symmetry, orbits, kept) is not none,
  )
  minimal.filter_map(kept => try_design(samples, family, symmetry, orbits, kept))
}

// Tries a family on some of the orbits. Returns none if a situation would have two outcomes.
fn try_design<T: Key + Copy + Owned>(
  samples: Samples<T>,
  family: Family<T>,
  symmetry: Symmetry,
  orbits: [List<Size>],
  kept: [Size],
) -> Design<T>? {
  require every i in kept {
    i < orbits.size and every position in orbits[i] { position < samples.largest.offsets.size }
  }

  var positions = kept.flat_map(i => orbits[i])
  positions.sort()
  positions.dedup()
  cost = try samples.cost(family, positions)
  Design {
    family,
    symmetry,
    offsets: samples.largest.select(positions).offsets,
    length: cost + kept.size,
  }
}
