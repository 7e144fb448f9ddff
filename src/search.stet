// Chooses a family and a neighborhood. This only proposes them: rule.stet builds the table from the
// examples themselves, so a mistake here can't give a rule that contradicts them.

import ./evidence { Example, places }
import ./family { Family, Lens, Situation }
import ./grid { Edges }
import ./neighborhood { Neighborhood, Offset }
import ./palette { Code, Palette, unknown_code }
import ./subsets { minimal_subsets }
import ./symmetry { Symmetry }

// How many neighborhoods of each size are tried for each family and symmetry, nearest first.
pub type Effort = Size where it >= 1

// A family and a neighborhood that fit the examples. NOTES.md defines the length.
pub data Design<T: Key + Copy + Owned> { family: Family<T>, offsets: List<Offset>, length: Int }

// A cell whose outcome is known, with a code for each offset of the largest neighborhood.
data Sample { neighbors: List<Code>, outcome: Code }

type Samples<T: Key + Copy + Owned> {
  largest: Neighborhood,
  palette: Palette<T>,
  distinct: List<Sample>,  // Those with the fewest unknown neighbors come first.
}

// The examples must have no conflict in the largest neighborhood.
pub fn shortest_design<T: Key + Copy + Owned>(
  examples: [Example<T>],
  largest: Neighborhood,
  edges: Edges<T>,
  effort: Effort,
) -> Design<T> {
  samples = Samples.new(examples, largest, edges)
  var designs = List<Design<T>>()
  for family in samples.counting_families() {
    for symmetry in Symmetry.all { designs.append(samples.designs(family, symmetry, effort)) }
  }

  for symmetry in Symmetry.all {
    designs.append(samples.designs(:lookup(symmetry), symmetry, effort))
  }

  designs.min_by(design => (design.length, design.offsets.size))
    else panic("without a conflict, the full lookup table fits")
}

fn Samples.new(examples: [Example<T>], largest: Neighborhood, edges: Edges<T>) -> Samples<T> {
  var palette = Palette<T>.new(), seen = Set<Sample>()
  for place in places(examples) {
    example = examples[place.example]
    outcome = example.after.get(place.x, place.y) else continue
    neighbors = largest.around(example.before, edges, place.x, place.y).map(cell => {
      if cell is some(value) { palette.add(value) } else { unknown_code }
    })

    seen.add(Sample { neighbors, outcome: palette.add(outcome) })
  }

  var distinct = seen.keys()
  distinct.sort_by_int(sample => sample.neighbors.count(code => code == unknown_code))
  Samples { largest, palette, distinct }
}

fn Samples.counting_families(self) -> List<Family<T>> {
  var families: List<Family<T>> = [:counts, :center_and_counts]

  // With two values, counting one is the same as counting both.
  if @palette.size() > 2 {
    for code in @codes_worth_counting() {
      families.push(:center_and_count_of(@palette.value(code)))
    }
  }

  families
}

// If two cells start alike and end differently, the counted value has to be near one of them. That
// leaves few values to try, even in a picture with thousands of colors.
fn Samples.codes_worth_counting(self) -> List<Code> {
  centers = if @largest.has_center() { 1 } else { 0 }
  var first_with_center = Map<List<Code>, Size>()
  for i, sample in @distinct {
    first = @distinct[first_with_center.get_or_insert(sample.neighbors[..centers], i)]
    if first.outcome != sample.outcome {
      return Set.of(first.neighbors + sample.neighbors).keys().filter(code => code != unknown_code)
    }
  }

  []
}

// Returns the family's smallest neighborhoods that have this symmetry and fit.
fn Samples.designs(self, family: Family<T>, symmetry: Symmetry, effort: Effort) -> List<Design<T>> {
  orbits = symmetry.orbits(@largest)
  minimal = minimal_subsets(orbits.size, effort, kept => @design(family, orbits, kept) is not none)
  minimal.filter_map(kept => @design(family, orbits, kept))
}

// Tries a family on some of the orbits. Returns none if a situation would have two outcomes.
fn Samples.design(self, family: Family<T>, orbits: [List<Size>], kept: [Size]) -> Design<T>? {
  positions = kept.flat_map(i => orbits[i]).sorted()
  offsets = positions.map(position => @largest.offsets[position])
  lens = Lens.new(family, Neighborhood.of(offsets), @palette)
  var outcomes = Map<Situation, Code>(), undecided = 0
  for sample in @distinct {
    codes = positions.map(position => sample.neighbors[position])
    if codes.has(unknown_code) {
      // This has to cost something, or the shortest rule would be one that sees only unknown cells.
      undecided += 1
    } else if outcomes.get_or_insert(lens.situation(codes), sample.outcome) != sample.outcome {
      return none
    }
  }

  Design { family, offsets, length: outcomes.size + kept.size + undecided }
}
