// The ways in which a rule can look the same after the grid is turned or flipped.

import ./neighborhood { Neighborhood, Offset }

// The eight motions that leave a square in place.
table Motion        | swaps_axes: Bool | negates_x: Bool | negates_y: Bool {
  stay              | false            | false           | false
  flip_left_right   | false            | true            | false
  flip_top_bottom   | false            | false           | true
  turn_half         | false            | true            | true
  flip_diagonal     | true             | false           | false
  turn_right        | true             | true            | false
  turn_left         | true             | false           | true
  flip_antidiagonal | true             | true            | true
}

fn Motion.apply(self, offset: Offset) -> Offset {
  (x, y) = if @swaps_axes { (offset.y, offset.x) } else { (offset.x, offset.y) }
  Offset { x: if @negates_x { -x } else { x }, y: if @negates_y { -y } else { y } }
}

// Every group of those motions, smallest first. The diagonal runs from top left to bottom right.
pub table Symmetry | description: Str {
  asymmetric       | "no symmetry"
  left_right       | "left-right mirror symmetry"
  top_bottom       | "top-bottom mirror symmetry"
  diagonal         | "mirror symmetry in the falling diagonal"
  antidiagonal     | "mirror symmetry in the rising diagonal"
  half_turn        | "half-turn symmetry"
  both_axes        | "mirror symmetry in both axes"
  both_diagonals   | "mirror symmetry in both diagonals"
  quarter_turns    | "quarter-turn symmetry"
  full             | "every symmetry of a square"
}

fn Symmetry.motions(self) -> List<Motion> {
  match self {
    :asymmetric => [:stay]
    :left_right => [:stay, :flip_left_right]
    :top_bottom => [:stay, :flip_top_bottom]
    :diagonal => [:stay, :flip_diagonal]
    :antidiagonal => [:stay, :flip_antidiagonal]
    :half_turn => [:stay, :turn_half]
    :both_axes => [:stay, :turn_half, :flip_left_right, :flip_top_bottom]
    :both_diagonals => [:stay, :turn_half, :flip_diagonal, :flip_antidiagonal]
    :quarter_turns => [:stay, :turn_half, :turn_right, :turn_left]
    :full => copy Motion.all[..]
  }
}

// Groups a neighborhood's positions into sets whose members move onto each other. An offset that
// can move out of the neighborhood is in no set.
internal fn Symmetry.orbits(self, neighborhood: Neighborhood) -> List<List<Size>> {
  var orbits = List<List<Size>>()
  for position, offset in neighborhood.offsets {
    images = @motions().map(motion => motion.apply(offset))
    var orbit = positions(images, neighborhood) else continue
    orbit.sort()
    orbit.dedup()
    if orbit[0] == position { orbits.push(orbit) }
  }

  orbits
}

// Returns where each motion takes each position. The neighborhood has to have this symmetry.
internal fn Symmetry.permutations(self, neighborhood: Neighborhood) -> List<List<Size>> {
  @motions().map(motion => {
    images = neighborhood.offsets.map(offset => motion.apply(offset))
    positions(images, neighborhood) else panic("the neighborhood lacks the rule's symmetry")
  })
}

fn positions(offsets: [Offset], neighborhood: Neighborhood) -> List<Size>? {
  var found = List<Size>()
  for offset in offsets { found.push(try neighborhood.offsets.find(offset)) }
  found
}
