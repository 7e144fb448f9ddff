// Finds small subsets that pass a test, without trying all of a large set's subsets.

import bitset { BitSet }

// Returns subsets of 0..count that fit, and that don't fit without any one of their members. Of
// each size, it tries the `per_size` subsets with the lowest members. Each one is in ascending
// order.
//
// It can't just shrink the whole set, since a count can fit a subset and not the sets around it.
pub fn minimal_subsets(count: Size, per_size: Size, fits: fn([Size]) -> Bool) -> List<List<Size>> {
  var found = List<BitSet>()
  for size in 0..=count {
    var subset: List<Size> = List.filled_by(size, i => i)
    for _ in 0..per_size {
      members = BitSet.of(subset)
      if not found.any(smaller => members.has_all(smaller)) and fits(subset) {
        found.push_unique(BitSet.of(shrink(copy subset, fits)))
      }

      if not advance(edit subset, count) { break }
    }
  }

  found.map(members => members.list())
}

// Drops members, highest first, for as long as the rest still fit.
fn shrink(take subset: List<Size>, fits: fn([Size]) -> Bool) -> List<Size> {
  loop {
    decreases subset.size

    spare = subset.find_last_where(member => fits(subset.filter(other => other != member)))
    _ = subset.remove(spare else return subset)
  }
}

// Moves to the next subset of the same size in colexicographic order, which uses a higher member
// only when the lower ones are exhausted. Returns false after the last.
fn advance(edit subset: [Size], count: Size) -> Bool {
  for i in 0..subset.size {
    ceiling = subset.get(i + 1) else count
    if subset[i] + 1 < ceiling {
      subset[i] += 1
      for lower in 0..i { subset[lower] = lower }
      return true
    }
  }

  false
}
