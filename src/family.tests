import ./grid { parse }
import ./neighborhood { all_known }

fn situation_of(family: Family<Char>, picture: Str) -> Situation {
  var palette = Palette<Char>.new()
  for char in ".#o".chars { palette.add(char) }
  square = Neighborhood.square(1)
  cells = square.around(parse(picture.replace("/", "\n")), :unknown, 1, 1)
  neighbors = all_known(cells) else panic("the picture has an unknown cell")
  Lens.new(family, square, palette).situation(palette.encode(neighbors))
}

fn is_same(family: Family<Char>, one: Str, other: Str) -> Bool {
  situation_of(family, one) == situation_of(family, other)
}

test "counts ignore where a value is, even in the center" {
  expect is_same(:counts, "#../.o./...", ".../.#./.o.")
  expect not is_same(:counts, "#../.o./...", "#../.#./...")
}

test "the center can be kept apart from the counts" {
  expect is_same(:center_and_counts, "#o./.o./...", ".../.o#/o..")
  expect not is_same(:center_and_counts, "#../.o./...", "o../.#./...")
  expect not is_same(:center_and_counts, "#o./.o./...", "#../.o./...")
}

test "counting one value ignores the others, but not the center or a value that's new" {
  family = Family<Char>.center_and_count_of('#')
  expect is_same(family, "#o./.o./...", ".../.o./..#")
  expect not is_same(family, "#../.o./...", each("##./.o./...", "#../.../...", "#x./.o./..."))
}

test "the codes to try are the first of each that make one situation" {
  var palette = Palette<Int>.new(), seen = Set<Situation>()
  palette.add_all(List.filled_by(each(0..=4), value => value))
  family = each(Family<Int>.center_and_count_of(each(0..=4)), :counts, :lookup(:left_right))
  lens = Lens.new(family, Neighborhood.row(1), palette)
  (position, count) = (each(0..3), palette.size() + each(0..=2))
  all: List<Code> = List.filled_by(count, code => code)
  expect lens.codes_to_try(position, count) == all.filter(code => {
    seen.add(lens.situation(List.filled_by(3, at => if at == position { code } else { 0 })))
  })
}

test "a lookup table ignores only the motions of its symmetry" {
  original = "#o./.../..."
  (turned, mirrored) = ("..#/..o/...", ".o#/.../...")
  expect is_same(:lookup(:quarter_turns), original, turned)
  expect not is_same(:lookup(:quarter_turns), original, mirrored)
  expect is_same(:lookup(:full), original, each(turned, mirrored))
  expect not is_same(:lookup(:full), original, "#../..o/...")
  expect not is_same(:lookup(:asymmetric), original, each(turned, mirrored))
}

test "a mirrored table on a row is the center and counts in another form" {
  row = Neighborhood.row(1)
  mirrored = Family<Char>.lookup(each(:left_right, :half_turn, :both_axes)).grouping(row)
  expect mirrored == Family<Char>.center_and_counts.grouping(row)
  expect mirrored != Family<Char>.counts.grouping(row)
  expect mirrored != Family<Char>.lookup(:top_bottom).grouping(row)
}

// Fills the neighborhood with three values in every way, and numbers the situations as they're met.
fn numbered_situations(family: Family<Int>, neighborhood: Neighborhood) -> List<Size> {
  var palette = Palette<Int>.new(), numbers = Map<Situation, Size>()
  palette.add_all([0, 1, 2])
  lens = Lens.new(family, neighborhood, palette)
  size = neighborhood.offsets.size
  List.filled_by(3.pow(size), filling => {
    codes: List<Code> = List.filled_by(size, i => filling / 3.pow(i) % 3)
    numbers.get_or_insert(lens.situation(codes), numbers.size)
  })
}

test "groupings are equal just when the situations are, on each small part of a square" {
  var shapes: List<List<Offset>> = [[]]
  for offset in Neighborhood.square(1).offsets { shapes += shapes.map(shape => shape + [offset]) }
  for shape in shapes.filter(shape => shape.size <= 5) {
    kept = Neighborhood.of(shape)
    var families: List<Family<Int>> = [
      :counts,
      :center_and_counts,
      :center_and_count_of(0),
      :center_and_count_of(1),
    ]
    for symmetry in Symmetry.all {
      if symmetry.orbits(kept).sum(orbit => orbit.size) == shape.size {
        families.push(:lookup(symmetry))
      }
    }

    forms = families.map(family => (family.grouping(kept), numbered_situations(family, kept)))
    expect forms.all(one => forms.all(other => (one.0 == other.0) == (one.1 == other.1)))
  }
}
