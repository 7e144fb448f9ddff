// The families of rules, each of which treats certain neighborhoods as the same situation.

part proofs/family

import ./neighborhood { Neighborhood, Offset, center, offsets_are_distinct }
import ./palette { Code, Palette, uncounted_code, unknown_code }
import ./symmetry { Motion, Symmetry }

// What a rule notices about a neighborhood.
pub type Family<T: Key + Copy + Owned> =
  // How many cells hold each value, with the center counted like any other, as in a majority vote.
  | counts
  // The center, and how many of the other cells hold each value, as in Life.
  | center_and_counts
  // The center, and how many of the other cells hold this one value, as in Wireworld.
  | center_and_count_of(T)
  // Which value is where, apart from the turns and flips of this symmetry.
  | lookup(Symmetry)

// What it means for two cells to be in the same situation, given their neighbors at these offsets.
// The package's promises are stated with this, which knows nothing of codes or lenses.
pub spec fn Family.treats_alike(self, offsets: [Offset], one: [T], other: [T]) -> Bool {
  if one.size != offsets.size or other.size != offsets.size { return false }
  has_same_center = every i, offset in offsets {
    if offset == center { one[i] == other[i] }
  }

  match self {
    :counts => is_permutation(one, other)
    :center_and_counts => has_same_center and is_permutation(one, other)
    :center_and_count_of(value) => has_same_center and one.count_of(value) == other.count_of(value)
    :lookup(symmetry) => any motion: Motion {
      symmetry.includes(motion) and every i, offset in offsets {
        any j, image in offsets { image == motion.image(offset) and one[j] == other[i] }
      }
    }
  }
}

// A lookup table needs a neighborhood that has its symmetry.
pub spec fn Family.suits(self, neighborhood: Neighborhood) -> Bool {
  if self is :lookup(symmetry) { symmetry.preserves(neighborhood.offsets) }
}

// A count has every symmetry that its neighbors have. A table also has to ignore each motion.
pub spec fn Family.is_symmetric(self, neighborhood: Neighborhood, symmetry: Symmetry) -> Bool {
  opaque

  symmetry.preserves(neighborhood.offsets)
    and if self is :lookup(own) { own.mimics(symmetry, neighborhood.offsets) }
}

// Whether each of the symmetry's motions maps the neighborhood onto itself, and leaves every
// situation the same one.
internal fn Family.has_symmetry(self, neighborhood: Neighborhood, symmetry: Symmetry) -> Bool {
  claim result == @is_symmetric(neighborhood, symmetry)

  if self is :lookup(own) and not own.can_mimic(symmetry, neighborhood) { return false }
  symmetry.keeps_shape(neighborhood)
}

// On one neighborhood, two families have equal Groupings exactly when they group situations alike,
// whatever the values.
pub type Grouping<T: Key + Copy + Owned> = counted(Family<T>) | reordered(List<List<Size>>)

internal fn Family.grouping(self, neighborhood: Neighborhood) -> Grouping<T> {
  proved require @suits(neighborhood)
  claim never panics

  around = neighborhood.offsets.count(offset => offset != center)
  if around == 0 { return :counted(:counts) }
  if self is :counts | :center_and_count_of(_) { return :counted(self) }
  if self is :lookup(symmetry) {
    var orders = symmetry.permutations(neighborhood).sorted()
    orders.dedup()

    // A table just counts the cells around the center if it puts them in every order. Turns and
    // flips can do that for one cell or two, and never for more.
    if around > 2 or orders.size < around { return :reordered(orders) }
  }

  :counted(if neighborhood.has_center() { :center_and_counts } else { :counts })
}

// Two neighborhoods have equal Situations exactly when the family can't tell them apart.
pub type Situation = List<Code>

// A family, prepared for one neighborhood and palette.
pub type Lens = count(Counting) | orient(List<List<Size>>)

// Cells before `start` keep their places, and the rest are counted.
pub type Counting { start: Size, only: Code? = none, palette_size: Size }

internal fn Lens.new<T: Key + Copy + Owned>(
  family: Family<T>,
  neighborhood: Neighborhood,
  palette: Palette<T>,
) -> Lens {
  proved require family.suits(neighborhood)
  claim never panics
  claim result.is_for(family, neighborhood, palette)

  start = if neighborhood.has_center() { 1 } else { 0 }
  palette_size = palette.size()
  match family {
    :counts => :count(Counting { start: 0, palette_size })
    :center_and_counts => :count(Counting { start, palette_size })
    :center_and_count_of(value) => {
      :count(Counting { start, only: palette.code(value), palette_size })
    }
    :lookup(symmetry) => :orient(symmetry.permutations(neighborhood))
  }
}

// It's inline because the search calls it for each drawn cell in each shape.
internal inline fn Lens.situation(self, take codes: List<Code>) -> Situation {
  proved require @suits(codes.size)
  claim never panics
  claim result == @key(old codes) and result.size == old codes.size

  match self {
    :count(counting) => counting.situation(codes)
    :orient(orders) => least_arrangement(codes, orders)
  }
}

// Lists the codes below `count` in order, with just the first of any that this position merges.
internal fn Lens.codes_to_try(self, position: Size, count: Size) -> List<Code> {
  counting = @counting_at(position) else return List.filled_by(count, code => code)
  var codes = List<Code>(), code: Code = 0, has_uncounted = false
  while code < count {
    decreases count - code

    codes.push(code)
    if counting.stand_in(code) == uncounted_code { has_uncounted = true }
    code = if has_uncounted { counting.skip_uncounted(code + 1) } else { code + 1 }
  }

  codes
}

// Returns the same code for any that this position merges.
internal fn Lens.stand_in(self, position: Size, code: Code) -> Code {
  @counting_at(position)?.stand_in(code) else code
}

// Returns none if the cell at this position keeps its place.
fn Lens.counting_at(self, position: Size) -> Counting? {
  if self is :count(counting) and position >= counting.start { counting } else { none }
}

// A count of one value merges the palette's other codes. A value outside the palette stays
// distinct, since no example shows that it doesn't matter.
//
// Returns the first code from this one on that isn't merged, without going through a large palette.
fn Counting.skip_uncounted(self, code: Code) -> Code {
  counted = @only else return code
  if code == counted or not (0 <= code < @palette_size) { return code }
  if code < counted { counted } else { @palette_size }
}

fn Counting.stand_in(self, code: Code) -> Code {
  claim result == @blur(code)

  if @skip_uncounted(code) == code { code } else { uncounted_code }
}

fn Counting.situation(self, take codes: List<Code>) -> Situation {
  claim result == @key(old codes)

  if @only is not none {
    for edit code in codes[@start..] { code = @stand_in(code) }
  }

  codes[@start..].sort()
  codes
}

fn least_arrangement(codes: [Code], orders: [List<Size>]) -> List<Code> {
  claim if are_orders(orders, codes.size) { result == least(codes, orders) }

  var best = 0
  for i in 1..orders.size {
    if is_less(codes, orders[i], orders[best]) { best = i }
  }

  orders[best].map(position => codes[position])
}

// Compares two arrangements of the codes without building them.
fn is_less(codes: [Code], order: [Size], other: [Size]) -> Bool {
  claim if is_order(order, codes.size) and is_order(other, codes.size) {
    result == (arranged(codes, order) < arranged(codes, other))
  }

  for i, position in order {
    if codes[position] != codes[other[i]] { return codes[position] < codes[other[i]] }
  }

  false
}

Family<T: Key + Copy + Owned + Shown> is Shown {
  fn text(self) -> Text {
    match self {
      :counts => "the count of each value"
      :center_and_counts => "the center and the count of each value around it"
      :center_and_count_of(value) => "the center and the count of {value} around it"
      :lookup(symmetry) => "a lookup table with {symmetry.description}"
    }
  }
}
