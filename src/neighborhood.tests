import ./grid { parse }

fn shape(neighborhood: Neighborhood) -> Text {
  "{neighborhood.picture(neighborhood.offsets.map(_ => '#'))}"
}

expect shape(Neighborhood.square(0)) == "#"
expect shape(Neighborhood.square(1)) == "###\n###\n###"
expect shape(Neighborhood.diamond(2)) == "??#??\n?###?\n#####\n?###?\n??#??"
expect shape(Neighborhood.row(2)) == "#####"
expect shape(Neighborhood.of([Offset { x: 1, y: -1 }])) == "??#\n???\n???"
expect shape(Neighborhood.of([])) == "?"

test "offsets are put nearest first, without repeats" {
  far = Offset { x: -2, y: 0 }
  near = Offset { x: 1, y: 1 }
  expect Neighborhood.of([far, near, center, far]).offsets == [center, near, far]
  expect Neighborhood.of([far, center]).has_center() and not Neighborhood.of([far]).has_center()
}

test "a picture of a cell's neighbors looks like the grid around it" {
  grid = parse("abc\ndef\nghi")
  square = Neighborhood.square(1)
  neighbors = all_known(square.around(grid, :wrap, 0, 1)) else panic("every cell is known")
  expect square.picture(neighbors) == parse("cab\nfde\nigh")
  expect all_known(square.around(grid, :unknown, 0, 1)) is none
}
