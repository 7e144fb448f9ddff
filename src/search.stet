// Chooses a family and a neighborhood. This only proposes them: rule.stet builds the table from the
// examples themselves, so a mistake here can't give a rule that contradicts them.

import ./evidence { Example, places }
import ./family { Family, Lens, Situation }
import ./grid { Edges }
import ./neighborhood { Neighborhood, Offset }
import ./palette { Code, Palette, unknown_code }
import ./subsets { minimal_subsets }
import ./symmetry { Symmetry }

// How many neighborhoods of each size are tried for each family and symmetry, nearest first. It
// also limits the values that are tried as the counted one, where the examples don't narrow them.
pub type Effort = Size where it >= 1

// A family and a neighborhood that fit the examples. NOTES.md defines the length.
pub data Design<T: Key + Copy + Owned> {
  family: Family<T>,
  symmetry: Symmetry,
  offsets: List<Offset>,
  length: Int,
}

// A cell whose outcome is known, with a code for each offset of the largest neighborhood.
data Sample { neighbors: List<Code>, outcome: Code }

type Samples<T: Key + Copy + Owned> {
  largest: Neighborhood,
  palette: Palette<T>,
  distinct: List<Sample>,  // Those with the fewest unknown neighbors come first.
}

// The examples must have no conflict in the largest neighborhood.
pub fn shortest_design<T: Key + Copy + Owned>(
  examples: [Example<T>],
  largest: Neighborhood,
  edges: Edges<T>,
  effort: Effort,
) -> Design<T> {
  samples = Samples.new(examples, largest, edges)
  var designs = List<Design<T>>()
  for family in samples.counting_families(effort) {
    for symmetry in Symmetry.all { designs.append(samples.designs(family, symmetry, effort)) }
  }

  for symmetry in Symmetry.all {
    designs.append(samples.designs(:lookup(symmetry), symmetry, effort))
  }

  designs.min_by(design => design.rank())
    else panic("without a conflict, the full lookup table fits")
}

// The shortest is first, and ties go to fewer cells, then the simpler family, then less symmetry.
fn Design.rank(self) -> (Int, Int, Int, Int) {
  complexity = match @family {
    :counts => 0
    :center_and_counts => 1
    :center_and_count_of(_) => 2
    :lookup(_) => 3
  }

  (@length, @offsets.size, complexity, Int(@symmetry))
}

fn Samples.new(examples: [Example<T>], largest: Neighborhood, edges: Edges<T>) -> Samples<T> {
  var palette = Palette<T>.new(), seen = Set<Sample>()
  for place in places(examples) {
    example = examples[place.example]
    outcome = example.after.get(place.x, place.y) else continue
    neighbors = largest.around(example.before, edges, place.x, place.y).map(cell => {
      if cell is some(value) { palette.add(value) } else { unknown_code }
    })

    seen.add(Sample { neighbors, outcome: palette.add(outcome) })
  }

  var distinct = seen.keys()
  distinct.sort_by_int(sample => sample.neighbors.count(code => code == unknown_code))
  Samples { largest, palette, distinct }
}

fn Samples.counting_families(self, effort: Effort) -> List<Family<T>> {
  var families: List<Family<T>> = [:counts, :center_and_counts]

  // With two values, counting one is the same as counting both.
  if @palette.size() > 2 {
    for code in @codes_worth_counting(effort) {
      families.push(:center_and_count_of(@palette.value(code)))
    }
  }

  families
}

// A rule has to tell two cells that end differently apart, so the counted value is near one of them
// unless their centers do that. That leaves few values to try, even among thousands of colors.
fn Samples.codes_worth_counting(self, effort: Effort) -> List<Code> {
  // If no two such cells start alike, the center fits alone. A rule that keeps it then needs no
  // count, and one that drops it can't tell any two cells apart by it.
  centers = if @largest.has_center() { 1 } else { 0 }
  near = @near_a_disagreement(centers) else @near_a_disagreement(0) else return []
  var codes = Set.of(near.filter(code => code != unknown_code))

  // A rule that looks at an unknown cell needn't tell these two apart, so it could count anything.
  // Each value takes a whole search, so a larger neighborhood gets fewer of them.
  if near.has(unknown_code) {
    for code in 0..min(@palette.size(), effort / @largest.offsets.size) { codes.add(code) }
  }

  codes.keys()
}

// Returns the neighbors of the first two samples that end differently, although their first
// `shared` neighbors are the same.
fn Samples.near_a_disagreement(self, shared: Size) -> List<Code>? {
  var firsts = Map<List<Code>, Size>()
  for i, sample in @distinct {
    first = @distinct[firsts.get_or_insert(sample.neighbors[..shared], i)]
    if first.outcome != sample.outcome { return first.neighbors + sample.neighbors }
  }

  none
}

// Returns the family's smallest neighborhoods that have this symmetry and fit.
fn Samples.designs(self, family: Family<T>, symmetry: Symmetry, effort: Effort) -> List<Design<T>> {
  orbits = symmetry.orbits(@largest)
  minimal = minimal_subsets(
    orbits.size,
    effort,
    kept => @design(family, symmetry, orbits, kept) is not none,
  )
  minimal.filter_map(kept => @design(family, symmetry, orbits, kept))
}

// Tries a family on some of the orbits. Returns none if a situation would have two outcomes.
fn Samples.design(
  self,
  family: Family<T>,
  symmetry: Symmetry,
  orbits: [List<Size>],
  kept: [Size],
) -> Design<T>? {
  positions = kept.flat_map(i => orbits[i]).sorted()
  offsets = positions.map(position => @largest.offsets[position])
  lens = Lens.new(family, Neighborhood.of(offsets), @palette)
  var outcomes = Map<Situation, Code>(), undecided = 0
  for sample in @distinct {
    codes = positions.map(position => sample.neighbors[position])
    if codes.has(unknown_code) {
      // This has to cost something, or the shortest rule would be one that sees only unknown cells.
      undecided += 1
    } else if outcomes.get_or_insert(lens.situation(codes), sample.outcome) != sample.outcome {
      return none
    }
  }

  Design { family, symmetry, offsets, length: outcomes.size + kept.size + undecided }
}
