// The drawn cells as lists of codes, on which the search tries a family quickly.

part proofs/samples

import ./evidence { Example, Place, Transition, fits, places, transition_at }
import ./family { Family, Lens, Situation, keys_follow_the_family, lens_suits_its_neighborhood }
import ./grid { Edges }
import ./neighborhood { Neighborhood }
import ./palette { Code, Palette, unknown_code }

// A cell whose outcome is known, with a code for each offset of the largest neighborhood.
pub data Sample { neighbors: List<Code>, outcome: Code }

pub type Samples<T: Key + Copy + Owned> {
  pub readonly examples: [Example<T>],
  pub readonly largest: Neighborhood,
  pub readonly edges: Edges<T>,
  pub readonly palette: Palette<T>,
  pub readonly distinct: List<Sample>,  // Those with the fewest unknown neighbors come first.
}
  claim every sample in @distinct { sample.is_well_formed(@largest, @palette) }
  claim are_the_drawn_cells(@distinct, @examples, @largest, @edges, @palette)

pub spec fn Sample.is_well_formed<T: Key + Copy + Owned>(
  self,
  largest: Neighborhood,
  palette: Palette<T>,
) -> Bool {
  @neighbors.size == largest.offsets.size
    and every code in @neighbors { unknown_code <= code < palette.size() }
}

pub fn Samples.new(examples: [Example<T>], largest: Neighborhood, edges: Edges<T>) -> Samples<T> {
  claim identical(result.examples, examples) and result.largest == largest and result.edges == edges

  var palette = Palette<T>.new(), seen = Set<Sample>()
  cells = places(examples)
  for done, place in cells {
    invariant every sample in seen { sample.is_well_formed(largest, palette) }
    invariant every sample in seen {
      any source: Place { sample.is_at(source, examples, largest, edges, palette) }
    }

    invariant every earlier in cells[..done] {
      outcome_at(examples, earlier) is none
        or any sample in seen { sample.is_at(earlier, examples, largest, edges, palette) }
    }

    example = examples[place.example]
    outcome = example.after.get(place.x, place.y) else continue
    spec earlier_palette = palette
    neighbors = palette.add_cells(largest.around(example.before, edges, place.x, place.y))
    sample = Sample { neighbors, outcome: palette.add(outcome) }
    prove sample.is_at(place, examples, largest, edges, palette)
    proof new_values_change_no_sample(examples, largest, edges, earlier_palette, palette)
    seen.add(sample)
  }

  var distinct = seen.keys()
  distinct.sort_by_int(sample => sample.neighbors.count(code => code == unknown_code))
  Samples { examples, largest, edges, palette, distinct }
}

// Tries a family on a neighborhood, whose offsets are at these positions of the largest. Returns
// its situations plus the samples that it can't decide, or none if a situation would have two
// outcomes.
internal fn Samples.cost(
  self,
  family: Family<T>,
  positions: [Size],
  neighborhood: Neighborhood,
) -> Int? {
  proved require @selects(positions, neighborhood), family.suits(neighborhood)
  claim never panics
  claim terminates
  claim if result is some(cost) { 0 <= cost <= @distinct.size }
  claim (result is not none) == fits(family, @examples, neighborhood, @edges)

  lens = Lens.new(family, neighborhood, @palette)
  proof lens_suits_its_neighborhood(lens, family, neighborhood, @palette)
  var outcomes = Map<Situation, Code>(), undecided = 0
  for done, sample in @distinct {
    invariant 0 <= undecided and outcomes.size + undecided <= done
    invariant every situation, outcome in outcomes {
      any earlier in @distinct {
        earlier.outcome == outcome
          and earlier.is_known(positions)
          and earlier.key(lens, positions) == situation
      }
    }

    invariant every earlier in @distinct[..done] {
      if earlier.is_known(positions) {
        outcomes.get(earlier.key(lens, positions)) == earlier.outcome
      }
    }

    codes = positions.map(position => sample.neighbors[position])
    prove codes == sample.codes(positions)
    if codes.has(unknown_code) {
      // This has to cost something, or the shortest rule would be one that sees only unknown cells.
      undecided += 1
    } else if outcomes.get_or_insert(lens.situation(codes), sample.outcome) != sample.outcome {
      proof a_clash_was_drawn(self, family, positions, neighborhood, lens)
      return none
    }
  }

  proof every_clash_is_met(self, family, positions, neighborhood, lens)
  outcomes.size + undecided
}
