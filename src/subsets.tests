fn tried(count: Size, per_size: Size) -> List<List<Size>> {
  var all = List<List<Size>>()
  _ = minimal_subsets(count, per_size, subset => {
    all.push(subset)
    false
  })

  all
}

expect tried(3, 2) == [[], [0], [1], [0, 1], [0, 2], [0, 1, 2]]
expect tried(10, 252).size == 1024 and Set.of(tried(10, 252)).size == 1024

test "every minimal subset is found, and none of the sets around them" {
  found = minimal_subsets(5, 10, subset => subset.has(4) or (subset.has(0) and subset.has(2)))
  expect found == [[4], [0, 2]]
  expect minimal_subsets(5, 10, _ => true) == [[]]
}

test "a subset is found even if no set around it fits" {
  expect minimal_subsets(5, 10, subset => subset == [1, 3]) == [[1, 3]]
}

test "a subset that's never tried directly is reached by shrinking a larger one" {
  expect minimal_subsets(70, 1, subset => subset.has(3) and subset.has(68)) == [[3, 68]]
}
