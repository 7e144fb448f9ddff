// The families of rules, each of which treats certain neighborhoods as the same situation.

import ./neighborhood { Neighborhood }
import ./palette { Code, Palette, uncounted_code }
import ./symmetry { Symmetry }

// What a rule notices about a neighborhood.
pub type Family<T: Key + Copy + Owned> =
  // How many cells hold each value, with the center counted like any other, as in a majority vote.
  | counts
  // The center, and how many of the other cells hold each value, as in Life.
  | center_and_counts
  // The center, and how many of the other cells hold this one value, as in Wireworld.
  | center_and_count_of(T)
  // Which value is where, apart from the turns and flips of this symmetry.
  | lookup(Symmetry)

// Two neighborhoods have equal Situations exactly when the family can't tell them apart.
pub type Situation = List<Code>

// A family, prepared for one neighborhood and palette.
pub type Lens = count(Counting) | orient(List<List<Size>>)

// Cells before `start` keep their places, and the rest are counted.
pub type Counting { start: Size, only: Code? = none, palette_size: Size }

pub fn Lens.new<T: Key + Copy + Owned>(
  family: Family<T>,
  neighborhood: Neighborhood,
  palette: Palette<T>,
) -> Lens {
  start = if neighborhood.has_center() { 1 } else { 0 }
  palette_size = palette.size()
  match family {
    :counts => :count(Counting { start: 0, palette_size })
    :center_and_counts => :count(Counting { start, palette_size })
    :center_and_count_of(value) => {
      :count(Counting { start, only: palette.code(value), palette_size })
    }
    :lookup(symmetry) => :orient(symmetry.permutations(neighborhood))
  }
}

pub fn Lens.situation(self, take codes: List<Code>) -> Situation {
  match self {
    :count(counting) => counting.situation(codes)
    :orient(orders) => least_arrangement(codes, orders)
  }
}

fn Counting.situation(self, take codes: List<Code>) -> Situation {
  if @only is some(counted) {
    // A value outside the palette stays distinct, since no example shows that it doesn't matter.
    for edit code in codes[@start..] {
      if code != counted and 0 <= code < @palette_size { code = uncounted_code }
    }
  }

  codes[@start..].sort()
  codes
}

fn least_arrangement(codes: [Code], orders: [List<Size>]) -> List<Code> {
  var least = 0
  for i in 1..orders.size {
    if is_less(codes, orders[i], orders[least]) { least = i }
  }

  orders[least].map(position => codes[position])
}

// Compares two arrangements of the codes without building them.
fn is_less(codes: [Code], order: [Size], other: [Size]) -> Bool {
  for i, position in order {
    if codes[position] != codes[other[i]] { return codes[position] < codes[other[i]] }
  }

  false
}

Family<T: Key + Copy + Owned + Shown> is Shown {
  fn text(self) -> Text {
    match self {
      :counts => "the count of each value"
      :center_and_counts => "the center and the count of each value around it"
      :center_and_count_of(value) => "the center and the count of {value} around it"
      :lookup(symmetry) => "a lookup table with {symmetry.description}"
    }
  }
}
