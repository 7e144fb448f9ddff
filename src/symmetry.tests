test "the symmetries are the ten different groups of a square's motions" {
  // No motion but staying put leaves this offset in place, so its image identifies a motion.
  knight = Offset { x: 1, y: 2 }
  groups = Symmetry.all.map(symmetry => Set.of(symmetry.motions().map(each => each.apply(knight))))
  expect groups.size == 10
  for i, symmetry in Symmetry.all {
    expect groups.find(groups[i]) == i and groups[i].size == symmetry.motions().size
    for image in groups[i] {
      expect symmetry.motions().all(motion => groups[i].has(motion.apply(image)))
    }
  }
}

test "each mirror is the one that its name says" {
  square = Neighborhood.square(1)
  (symmetry, image) = each(
    (Symmetry.asymmetric, "516\n203\n748"),
    (Symmetry.left_right, "615\n302\n847"),
    (Symmetry.top_bottom, "748\n203\n516"),
    (Symmetry.diagonal, "527\n104\n638"),
    (Symmetry.antidiagonal, "836\n401\n725"),
  )

  expect symmetry.permutations(square).last().map(order => "{square.picture(order)}") == image
}

expect Symmetry.full.orbits(Neighborhood.square(1)) == [[0], [1, 2, 3, 4], [5, 6, 7, 8]]
expect Symmetry.left_right.orbits(Neighborhood.row(1)) == [[0], [1, 2]]
expect Symmetry.quarter_turns.orbits(Neighborhood.row(1)) == [[0]]
