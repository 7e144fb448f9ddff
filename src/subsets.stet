// Finds small subsets that pass a test, without trying all of a large set's subsets.

import bitset { BitSet }
import ./bounds { Bounds }

// Returns subsets of 0..count that fit, and that don't fit without any one of their members. Of
// each size, it tries the `per_size` subsets with the lowest members. Each one is in ascending
// order. After the first of a size, a subset has to fit within the bounds.
//
// It can't just shrink the whole set, since a count can fit a subset and not the sets around it.
pub fn minimal_subsets(
  count: Size,
  per_size: Size,
  bounds: Bounds?,
  fits: fn([Size], Bounds?) -> Bool,
) -> List<List<Size>> {
  claim every subset in result { is_below(subset, count) and is_minimal(subset, bounds, fits) }

  claim per_size == 0
    or result.size > 0
    or verdict(List.filled_by(count, i => i), none, fits) == some(false)

  max_size = bounds?.orbits else count
  var found = List<List<Size>>()
  for size in 0..=count {
    invariant every subset in found { is_below(subset, count) and is_minimal(subset, bounds, fits) }

    var subset: List<Size> = List.filled_by(size, i => i)
    for tries in 0..per_size {
      invariant subset.size == size and is_below(subset, count)
      invariant every each in found { is_below(each, count) and is_minimal(each, bounds, fits) }

      invariant if tries == 0 {
        subset == List.filled_by(size, i => i)
      } else {
        found.size > 0 or verdict(List.filled_by(size, i => i), none, fits) == some(false)
      }

      members = BitSet.of(subset)
      is_new = not found.any(smaller => smaller.all(member => members.has(member)))
      if is_new and fits(subset, if tries == 0 { none } else { bounds }) {
        found.push_unique(shrink(copy subset, fits))
      }

      if size > max_size or not advance(edit subset, count) { break }
    }
  }

  found
}

// Drops members, highest first, for as long as the rest still fit.
fn shrink(take subset: List<Size>, fits: fn([Size], Bounds?) -> Bool) -> List<Size> {
  claim every member in result { (old subset).has(member) }
  claim result == old subset or verdict(result, none, fits) == some(true)
  claim has_no_spare(result, fits)

  loop {
    decreases subset.size
    invariant every member in subset { (old subset).has(member) }
    invariant subset == old subset or verdict(subset, none, fits) == some(true)

    subset = without_a_spare(subset, fits) else return subset
  }
}

fn without_a_spare(subset: [Size], fits: fn([Size], Bounds?) -> Bool) -> List<Size>? {
  claim if result is some(rest) {
    verdict(rest, none, fits) == some(true)
      and rest.size < subset.size
      and every member in rest { subset.has(member) }
  } else {
    every member in subset { verdict(without(subset, member), none, fits) == some(false) }
  }

  for i, member in reverse subset {
    invariant every later in subset[i..] {
      verdict(without(subset, later), none, fits) == some(false)
    }

    rest = without(subset, member)
    if fits(rest, none) { return rest }
  }

  none
}

pub fn without(subset: [Size], member: Size) -> List<Size> {
  subset.filter(other => other != member)
}

// Moves to the next subset of the same size in colexicographic order, which uses a higher member
// only when the lower ones are exhausted. Returns false after the last.
fn advance(edit subset: [Size], count: Size) -> Bool {
  claim if subset.size <= count and is_below(old subset, count) { is_below(subset, count) }

  for i in 0..subset.size {
    ceiling = subset.get(i + 1) else count
    if subset[i] + 1 < ceiling {
      subset[i] += 1
      for lower in 0..i { subset[lower] = lower }
      return true
    }
  }

  false
}

pub spec fn is_below(subset: [Size], count: Size) -> Bool {
  every member in subset { member < count }
}

pub spec fn is_minimal(subset: [Size], bounds: Bounds?, fits: fn([Size], Bounds?) -> Bool) -> Bool {
  (verdict(subset, none, fits) == some(true) or verdict(subset, bounds, fits) == some(true))
    and has_no_spare(subset, fits)
}

pub spec fn has_no_spare(subset: [Size], fits: fn([Size], Bounds?) -> Bool) -> Bool {
  every member in subset { verdict(without(subset, member), none, fits) == some(false) }
}

// To a proof this is none if the test never returns, which keeps that apart from a subset that
// fails.
pub fn verdict(subset: [Size], bounds: Bounds?, fits: fn([Size], Bounds?) -> Bool) -> Bool? {
  some(fits(subset, bounds))
}
