// Picks the counting families that a search tries, and so the values that a rule may count.

import ./bounds { Effort }
import ./family { Family }
import ./palette { Code, unknown_code }
import ./samples { Samples }

internal fn counting_families<T: Key + Copy + Owned>(
  samples: Samples<T>,
  effort: Effort,
) -> List<Family<T>> {
  claim every family in result { family is not :lookup(_) }

  var families: List<Family<T>> = [:counts, :center_and_counts]

  // With two values, counting one is the same as counting both.
  if samples.palette.size() > 2 {
    for code in codes_worth_counting(samples, effort) {
      families.push(:center_and_count_of(samples.palette.value(code)))
    }
  }

  families
}

// A rule has to tell two cells that end differently apart, so the counted value is near one of them
// unless their centers do that. That leaves few values to try, even among thousands of colors.
fn codes_worth_counting<T: Key + Copy + Owned>(samples: Samples<T>, effort: Effort) -> List<Code> {
  claim never panics
  claim every code in result { 0 <= code < samples.palette.size() }

  // If no two such cells start alike, the center fits alone. A rule that keeps it then needs no
  // count, and one that drops it can't tell any two cells apart by it.
  centers = if samples.largest.has_center() { 1 } else { 0 }
  near = near_a_disagreement(samples, centers) else near_a_disagreement(samples, 0) else return []
  var codes = Set.of(near.filter(code => code != unknown_code))

  // A rule that looks at an unknown cell needn't tell these two apart, so it could count anything.
  // Each value takes a whole search, so a larger neighborhood gets fewer of them. The edges' value
  // is in the palette too, and mustn't take a drawn value's turn.
  if near.has(unknown_code) {
    turns = effort / samples.largest.offsets.size + Int(samples.edges is :filled(_))
    for code in 0..min(samples.palette.size(), turns) { codes.add(code) }
  }

  codes.keys()
}

// Returns the neighbors of the first two samples that end differently, although their first
// `shared` neighbors are the same.
fn near_a_disagreement<T: Key + Copy + Owned>(samples: Samples<T>, shared: Size) -> List<Code>? {
  proved require shared <= samples.largest.offsets.size
  claim never panics
  claim if result is some(near) {
    (near.size == 0 or samples.largest.offsets.size > 0)
      and every code in near { unknown_code <= code < samples.palette.size() }
  }

  var firsts = Map<List<Code>, Size>()
  for i, sample in samples.distinct {
    invariant every _, earlier in firsts { earlier < i }

    first = samples.distinct[firsts.get_or_insert(sample.neighbors[..shared], i)]
    if first.outcome != sample.outcome { return first.neighbors + sample.neighbors }
  }

  none
}
