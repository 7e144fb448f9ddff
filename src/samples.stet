// The drawn cells as lists of codes, on which the search tries a family quickly.

part proofs/samples, proofs/views

import bitset { BitSet }
import ./evidence {
  Example, Place, Transition, decides_a_cell, fits, have_a_deciding_rule, have_no_conflict, places,
  transition_at,
}
import ./family { Family, Lens, Situation, keys_follow_the_family, lens_suits_its_neighborhood }
import ./grid { Edges }
import ./neighborhood { Neighborhood }
import ./palette { Code, Palette, unknown_code }
import ./symmetry { Symmetry }

// A cell whose outcome is known, with a code for each offset of the largest neighborhood.
pub data Sample { neighbors: List<Code>, outcome: Code }

// What came of trying a family on a neighborhood.
pub type Tally =
  | fits(Fit)
  // A situation would have two outcomes.
  | clashes
  // It gave up at too many situations, so the family may or may not fit.
  | too_long

// A rule's neighborhood, how many situations it covers, and how many samples it can't decide.
pub data Fit { neighborhood: Neighborhood, situations: Size, undecided: Size }

pub type Samples<T: Key + Copy + Owned> {
  pub readonly examples: [Example<T>],
  pub readonly largest: Neighborhood,
  pub readonly edges: Edges<T>,
  pub readonly palette: Palette<T>,
  pub readonly distinct: List<Sample>,
}
  claim every sample in @distinct { sample.is_well_formed(@largest, @palette) }
  claim are_the_drawn_cells(@distinct, @examples, @largest, @edges, @palette)
  claim is_clearest_first(@distinct)

pub spec fn Sample.is_well_formed<T: Key + Copy + Owned>(
  self,
  largest: Neighborhood,
  palette: Palette<T>,
) -> Bool {
  @neighbors.size == largest.offsets.size
    and every code in @neighbors { unknown_code <= code < palette.size() }
}

pub fn Samples.new(examples: [Example<T>], largest: Neighborhood, edges: Edges<T>) -> Samples<T> {
  claim identical(result.examples, examples) and result.largest == largest and result.edges == edges

  var palette = Palette<T>.new(), seen = Set<Sample>()
  cells = places(examples)
  for done, place in cells {
    invariant every sample in seen { sample.is_well_formed(largest, palette) }
    invariant every sample in seen {
      any source: Place { sample.is_at(source, examples, largest, edges, palette) }
    }

    invariant every earlier in cells[..done] {
      outcome_at(examples, earlier) is none
        or any sample in seen { sample.is_at(earlier, examples, largest, edges, palette) }
    }

    example = examples[place.example]
    outcome = example.after.get(place.x, place.y) else continue
    spec earlier_palette = palette
    neighbors = palette.add_cells(largest.around(example.before, edges, place.x, place.y))
    sample = Sample { neighbors, outcome: palette.add(outcome) }
    prove sample.is_at(place, examples, largest, edges, palette)
    proof new_values_change_no_sample(examples, largest, edges, earlier_palette, palette)
    seen.add(sample)
  }

  var distinct = seen.keys()
  sort_clearest_first(edit distinct)
  Samples { examples, largest, edges, palette, distinct }
}

// Tries a family on the neighbors at these positions of the largest neighborhood.
internal fn Samples.tally(
  self,
  family: Family<T>,
  positions: [Size],
  max_situations: Size?,
) -> Tally {
  proved require @largest.has_positions(positions), family.suits(@largest.select(positions))
  claim never panics
  claim terminates
  claim match result {
    :fits(fit) => {
      fit.neighborhood == @largest.select(positions)
        and fits(family, @examples, fit.neighborhood, @edges)
        and (fit.situations > 0) == decides_a_cell(@examples, fit.neighborhood, @edges)
        and fit.situations + fit.undecided <= @distinct.size
    }
    :clashes => not fits(family, @examples, @largest.select(positions), @edges)
    :too_long => max_situations is not none
  }

  neighborhood = @largest.select(positions)
  prove @selects(positions, neighborhood)
  lens = Lens.new(family, neighborhood, @palette)
  proof lens_suits_its_neighborhood(lens, family, neighborhood, @palette)
  var outcomes = Map<Situation, Code>(), undecided = 0
  for done, sample in @distinct {
    // This is why the counts can't overflow.
    invariant 0 <= undecided and outcomes.size + undecided <= done
    invariant every situation, outcome in outcomes {
      any earlier in @distinct {
        earlier.outcome == outcome
          and earlier.is_known(positions)
          and earlier.key(lens, positions) == situation
      }
    }

    invariant every earlier in @distinct[..done] {
      if earlier.is_known(positions) {
        outcomes.get(earlier.key(lens, positions)) == earlier.outcome
      }
    }

    codes = positions.map(position => sample.neighbors[position])
    prove codes == sample.codes(positions)
    if codes.has(unknown_code) {
      undecided += 1
    } else if outcomes.get_or_insert(lens.situation(codes), sample.outcome) != sample.outcome {
      proof a_clash_was_drawn(self, family, positions, neighborhood, lens)
      return :clashes
    } else if max_situations is some(most) and outcomes.size > most {
      return :too_long
    }
  }

  proof every_clash_is_met(self, family, positions, neighborhood, lens)
  proof known_samples_are_decided(self, positions, neighborhood)
  :fits(Fit { neighborhood, situations: outcomes.size, undecided })
}

// A drawn cell's view is its known neighbors. Returns the widest view that any rule fits, or none
// if no rule that fits decides a drawn cell.
//
// It doesn't try a table on each view, since a smudged drawing can have as many views as cells.
internal fn Samples.widest_view(self) -> Neighborhood? {
  claim never panics
  claim if result is some(view) {
    view.is_within(@largest)
      and have_no_conflict(@examples, view, @edges)
      and decides_a_cell(@examples, view, @edges)
  } else {
    not have_a_deciding_rule(@examples, @largest, @edges)
  }

  proof disputes_leave_no_deciding_rule(self)
  clearest = try first_undisputed(@distinct)
  positions = clearest.view()
  view = @largest.select(positions)
  proof an_undisputed_view_fits(self, clearest, positions, view)
  proof known_samples_are_decided(self, positions, view)
  view
}

// Like widest_view, but for the rules that have this symmetry.
internal fn Samples.widest_symmetric_view(self, symmetry: Symmetry) -> Neighborhood? {
  claim never panics
  claim if result is some(view) { view.is_within(@largest) }

  positions = symmetry.symmetric_part(@largest)
  area = @largest.select(positions)
  orders = symmetry.permutations(area)
  proof lens_suits_its_neighborhood(:orient(orders), :lookup(symmetry), area, @palette)
  var folded = List<Sample>()
  for sample in @distinct { folded.push(sample.folded(positions, orders)) }
  sort_clearest_first(edit folded)
  clearest = try first_undisputed(folded)
  area.select(clearest.view())
}

// The sample as a symmetric rule sees it at these positions. Such a rule can't tell these orders
// apart, and can only use a neighbor if its turns and mirror images are known too.
fn Sample.folded(self, positions: [Size], orders: [List<Size>]) -> Sample {
  proved require Lens.orient(orders).suits(positions.size)
  proved require every position in positions { position < @neighbors.size }
  claim never panics
  claim result.neighbors.size == positions.size

  codes = positions.map(position => @neighbors[position])
  usable: List<Code> = List.filled_by(codes.size, i => {
    if orders.any(order => codes[order[i]] == unknown_code) { unknown_code } else { codes[i] }
  })

  Sample { neighbors: Lens.orient(orders).situation(usable), outcome: @outcome }
}

fn sort_clearest_first(edit samples: List<Sample>) {
  samples.sort_by_int(sample => sample.neighbors.count(code => code == unknown_code))
}

// A view is disputed if two samples that have it differ only in their outcomes, and no rule fits
// within it. Returns the first sample whose view isn't within such a one.
//
// A table fits that view, since no view is wider, so two samples that clashed would dispute it.
fn first_undisputed(samples: [Sample]) -> Sample? {
  claim never panics
  claim if result is some(first) {
    is_first_undisputed(first, samples)
  } else {
    every sample in samples { is_within_a_dispute(sample, samples) }
  }

  disputed = disputed_views(samples)
  for done, sample in samples {
    invariant every earlier in samples[..done] { is_within_a_dispute(earlier, samples) }

    view = sample.view()

    // The lookup only saves time, where most views are disputed.
    if disputed.has(view) { continue }
    members = BitSet.of(view)
    prove every other in samples {
      every key, wider in disputed {
        if other.has_view(key) { wider.has_all(members) == sample.sees_within(other) }
      }
    }

    if not disputed.any((_, wider) => wider.has_all(members)) { return sample }
  }

  none
}

// Each value has the same positions as its key.
fn disputed_views(samples: [Sample]) -> Map<List<Size>, BitSet> {
  claim never panics
  claim every view, members in result { is_a_disputed_view(view, members, samples) }
  claim every sample in samples {
    if is_disputed(sample, samples) {
      any view, _ in result { sample.has_view(view) }
    }
  }

  var outcomes = Map<List<Code>, Code>(), disputed = Map<List<Size>, BitSet>()
  for done, sample in samples {
    invariant every neighbors, outcome in outcomes {
      any earlier in samples {
        earlier.neighbors == neighbors and earlier.outcome == outcome
      }
    }

    invariant every earlier in samples[..done] {
      outcomes.get(earlier.neighbors) == earlier.outcome
        or any view, _ in disputed { earlier.has_view(view) }
    }

    if outcomes.get_or_insert(sample.neighbors, sample.outcome) != sample.outcome {
      view = sample.view()
      disputed[view] = BitSet.of(view)
    }
  }

  disputed
}

// Returns the positions of the known neighbors.
fn Sample.view(self) -> List<Size> {
  claim never panics
  claim @has_view(result)
  claim every i, position in result {
    every j in 0..i { result[j] < position }
  }

  var positions = List<Size>()
  for position, code in @neighbors {
    if code != unknown_code { positions.push(position) }
  }

  positions
}
