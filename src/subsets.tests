fn unbounded(count: Size, per_size: Size, fits: fn([Size]) -> Bool) -> List<List<Size>> {
  minimal_subsets(count, per_size, none, (subset, _) => fits(subset))
}

fn tried(count: Size, per_size: Size) -> List<List<Size>> {
  var all = List<List<Size>>()
  _ = unbounded(count, per_size, subset => {
    all.push(subset)
    false
  })

  all
}

expect tried(3, 2) == [[], [0], [1], [0, 1], [0, 2], [0, 1, 2]]
expect tried(10, 252).size == 1024 and Set.of(tried(10, 252)).size == 1024

test "every minimal subset is found, and none of the sets around them" {
  found = unbounded(5, 10, subset => subset.has(4) or (subset.has(0) and subset.has(2)))
  expect found == [[4], [0, 2]]
  expect unbounded(5, 10, _ => true) == [[]]
}

test "a subset is found even if no set around it fits" {
  expect unbounded(5, 10, subset => subset == [1, 3]) == [[1, 3]]
}

test "a subset that's never tried directly is reached by shrinking a larger one" {
  expect unbounded(70, 1, subset => subset.has(3) and subset.has(68)) == [[3, 68]]
}

test "a subset that's outside the bounds is passed over, unless it's its size's first" {
  (one, two) = (Bounds { orbits: 1, situations: 0 }, Bounds { orbits: 2, situations: 0 })
  expect minimal_subsets(3, 10, one, (subset, _) => subset.size == 2) == [[0, 1]]
  found = minimal_subsets(3, 10, two, (subset, bounds) => {
    subset.size == 2 and (bounds is none or subset[0] == 1)
  })

  expect found == [[0, 1], [1, 2]]
}
