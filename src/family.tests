import ./grid { parse }
import ./neighborhood { all_known }

fn situation_of(family: Family<Char>, picture: Str) -> Situation {
  var palette = Palette<Char>.new()
  for char in ".#o".chars { palette.add(char) }
  square = Neighborhood.square(1)
  cells = square.around(parse(picture.replace("/", "\n")), :unknown, 1, 1)
  neighbors = all_known(cells) else panic("the picture has an unknown cell")
  Lens.new(family, square, palette).situation(palette.encode(neighbors))
}

fn is_same(family: Family<Char>, one: Str, other: Str) -> Bool {
  situation_of(family, one) == situation_of(family, other)
}

test "counts ignore where a value is, even in the center" {
  expect is_same(:counts, "#../.o./...", ".../.#./.o.")
  expect not is_same(:counts, "#../.o./...", "#../.#./...")
}

test "the center can be kept apart from the counts" {
  expect is_same(:center_and_counts, "#o./.o./...", ".../.o#/o..")
  expect not is_same(:center_and_counts, "#../.o./...", "o../.#./...")
  expect not is_same(:center_and_counts, "#o./.o./...", "#../.o./...")
}

test "counting one value ignores the others, but not the center or a value that's new" {
  family = Family<Char>.center_and_count_of('#')
  expect is_same(family, "#o./.o./...", ".../.o./..#")
  expect not is_same(family, "#../.o./...", each("##./.o./...", "#../.../...", "#x./.o./..."))
}

test "a lookup table ignores only the motions of its symmetry" {
  original = "#o./.../..."
  (turned, mirrored) = ("..#/..o/...", ".o#/.../...")
  expect is_same(:lookup(:quarter_turns), original, turned)
  expect not is_same(:lookup(:quarter_turns), original, mirrored)
  expect is_same(:lookup(:full), original, each(turned, mirrored))
  expect not is_same(:lookup(:full), original, "#../..o/...")
  expect not is_same(:lookup(:asymmetric), original, each(turned, mirrored))
}
