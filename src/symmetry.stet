// The ways in which a rule can look the same after the grid is turned or flipped.

part proofs/turning

import ./grid { Edges, Grid }
import ./neighborhood { Neighborhood, Offset, offsets_are_distinct }

// The eight motions that leave a square in place.
internal table Motion | swaps_axes: Bool | negates_x: Bool | negates_y: Bool {
  stay                | false            | false           | false
  flip_left_right     | false            | true            | false
  flip_top_bottom     | false            | false           | true
  turn_half           | false            | true            | true
  flip_diagonal       | true             | false           | false
  turn_right          | true             | true            | false
  turn_left           | true             | false           | true
  flip_antidiagonal   | true             | true            | true
}

fn Motion.apply(self, offset: Offset) -> Offset {
  claim result == @image(offset)

  (x, y) = if @swaps_axes { (offset.y, offset.x) } else { (offset.x, offset.y) }
  Offset { x: if @negates_x { -x } else { x }, y: if @negates_y { -y } else { y } }
}

// Every group of those motions, smallest first. The diagonal runs from top left to bottom right.
pub table Symmetry | description: Str {
  asymmetric       | "no symmetry"
  left_right       | "left-right mirror symmetry"
  top_bottom       | "top-bottom mirror symmetry"
  diagonal         | "mirror symmetry in the falling diagonal"
  antidiagonal     | "mirror symmetry in the rising diagonal"
  half_turn        | "half-turn symmetry"
  both_axes        | "mirror symmetry in both axes"
  both_diagonals   | "mirror symmetry in both diagonals"
  quarter_turns    | "quarter-turn symmetry"
  full             | "every symmetry of a square"
}

fn Symmetry.motions(self) -> List<Motion> {
  claim every motion: Motion { result.has(motion) == @includes(motion) }

  match self {
    :asymmetric => [:stay]
    :left_right => [:stay, :flip_left_right]
    :top_bottom => [:stay, :flip_top_bottom]
    :diagonal => [:stay, :flip_diagonal]
    :antidiagonal => [:stay, :flip_antidiagonal]
    :half_turn => [:stay, :turn_half]
    :both_axes => [:stay, :turn_half, :flip_left_right, :flip_top_bottom]
    :both_diagonals => [:stay, :turn_half, :flip_diagonal, :flip_antidiagonal]
    :quarter_turns => [:stay, :turn_half, :turn_right, :turn_left]
    :full => copy Motion.all[..]
  }
}

// Whether each of the symmetry's motions maps the neighborhood onto itself.
internal fn Symmetry.keeps_shape(self, neighborhood: Neighborhood) -> Bool {
  claim result == @preserves(neighborhood.offsets)

  offsets = neighborhood.offsets
  @motions().all(motion => offsets.all(offset => offsets.has(motion.apply(offset))))
}

// Whether this symmetry can move these neighbors in every way that the other can. It needn't have
// the other's motions: on a row, a half turn does what the left-right mirror does.
internal fn Symmetry.can_mimic(self, other: Symmetry, neighborhood: Neighborhood) -> Bool {
  claim result == @mimics(other, neighborhood.offsets)

  other.motions().all(motion => @can_move_like(motion, neighborhood.offsets))
}

fn Symmetry.can_move_like(self, motion: Motion, offsets: [Offset]) -> Bool {
  claim result == @moves_like(motion, offsets)

  @motions().any(own => offsets.all(offset => own.apply(offset) == motion.apply(offset)))
}

// Groups a neighborhood's positions into sets whose members move onto each other. An offset that
// can move out of the neighborhood is in no set.
internal fn Symmetry.orbits(self, neighborhood: Neighborhood) -> List<List<Size>> {
  claim @has_orbits(neighborhood.offsets, result)
  claim every position, offset in neighborhood.offsets {
    if @stays_within(offset, neighborhood.offsets) {
      any orbit in result { orbit.has(position) }
    }
  }

  proof offsets_are_distinct(neighborhood)
  var orbits = List<List<Size>>()
  for position, offset in neighborhood.offsets {
    invariant @has_orbits(neighborhood.offsets, orbits)
    invariant every orbit in orbits {
      orbit[0] < position and every member in orbit { orbit[0] <= member }
    }

    orbit = @orbit(neighborhood, offset) else continue
    prove @stays_within(neighborhood.offsets[orbit[0]], neighborhood.offsets)

    prove every earlier in orbits {
      every member in orbit {
        if earlier.has(member) { earlier[0] == orbit[0] }
      }
    } by {
      meeting_orbits_are_one(self, neighborhood, earlier, orbit, member)
    }

    if orbit[0] == position { orbits.push(orbit) }
  }

  orbits
}

// Returns the positions whose turns and mirror images are all in the neighborhood too, in order.
internal fn Symmetry.symmetric_part(self, neighborhood: Neighborhood) -> List<Size> {
  spec offsets = neighborhood.offsets

  claim never panics
  claim neighborhood.has_positions(result)
  claim @preserves(result.map(position => offsets[position]))

  var part = List<Size>()
  for position, offset in neighborhood.offsets {
    invariant every member: Size {
      part.has(member) == (member < position and @stays_within(offsets[member], offsets))
    }

    if @orbit(neighborhood, offset) is not none { part.push(position) }
  }

  prove every member in part {
    every image: Offset {
      if @links(offsets[member], image) { @stays_within(image, offsets) }
    }
  }

  part
}

// Returns the positions that the offset can move to, in order, or none if it can move outside.
fn Symmetry.orbit(self, neighborhood: Neighborhood, offset: Offset) -> List<Size>? {
  claim (result is not none) == @stays_within(offset, neighborhood.offsets)
  claim if result is some(orbit) {
    @is_orbit(neighborhood.offsets, orbit)
      and (any member in orbit { neighborhood.offsets[member] == offset })
      and every member in orbit { orbit[0] <= member }
  }

  images = @motions().map(motion => motion.apply(offset))
  prove every image: Offset { images.has(image) == @links(offset, image) }
  var orbit = try positions(images, neighborhood)
  orbit.sort()
  orbit.dedup()
  prove every image: Offset {
    images.has(image) == any member in orbit { neighborhood.offsets[member] == image }
  }

  proof links_are_shared(self, offset)
  orbit
}

// Returns where each motion takes each position. The neighborhood has to have this symmetry.
internal fn Symmetry.permutations(self, neighborhood: Neighborhood) -> List<List<Size>> {
  proved require @preserves(neighborhood.offsets)
  claim never panics
  claim @has_orders(neighborhood.offsets, result)

  @motions().map(motion => {
    images = neighborhood.offsets.map(offset => motion.apply(offset))
    positions(images, neighborhood) else panic("the neighborhood lacks the rule's symmetry")
  })
}

fn positions(offsets: [Offset], neighborhood: Neighborhood) -> List<Size>? {
  claim (result is not none) == every offset in offsets { neighborhood.offsets.has(offset) }
  claim if result is some(found) {
    found.size == offsets.size and every i, position in found {
      position < neighborhood.offsets.size and neighborhood.offsets[position] == offsets[i]
    }
  }

  var found = List<Size>()
  for offset in offsets { found.push(try neighborhood.offsets.find(offset)) }
  found
}

// The claims use this and `includes` in place of the tables above, so a slip there is caught.
internal spec fn Motion.image(self, offset: Offset) -> Offset {
  (x, y) = (offset.x, offset.y)
  match self {
    :stay => Offset { x, y }
    :flip_left_right => Offset { x: -x, y }
    :flip_top_bottom => Offset { x, y: -y }
    :turn_half => Offset { x: -x, y: -y }
    :flip_diagonal => Offset { x: y, y: x }
    :turn_right => Offset { x: -y, y: x }
    :turn_left => Offset { x: y, y: -x }
    :flip_antidiagonal => Offset { x: -y, y: -x }
  }
}

internal spec fn Symmetry.includes(self, motion: Motion) -> Bool {
  self is :full or match motion {
    :stay => true
    :flip_left_right => self is :left_right | :both_axes
    :flip_top_bottom => self is :top_bottom | :both_axes
    :turn_half => self is :half_turn | :both_axes | :both_diagonals | :quarter_turns
    :flip_diagonal => self is :diagonal | :both_diagonals
    :flip_antidiagonal => self is :antidiagonal | :both_diagonals
    :turn_right | :turn_left => self is :quarter_turns
  }
}

// One of the symmetry's motions takes the one offset to the other.
pub spec fn Symmetry.links(self, one: Offset, other: Offset) -> Bool {
  opaque

  any motion: Motion { @includes(motion) and motion.image(one) == other }
}

internal spec fn Symmetry.stays_within(self, offset: Offset, offsets: [Offset]) -> Bool {
  every image: Offset {
    if @links(offset, image) { offsets.has(image) }
  }
}

// The shape has every turn and mirror image of each of its offsets.
pub spec fn Symmetry.preserves(self, offsets: [Offset]) -> Bool {
  every offset in offsets {
    every image: Offset {
      if @links(offset, image) { offsets.has(image) }
    }
  }
}

// Each of the other's motions moves these offsets just as one of this symmetry's does.
pub spec fn Symmetry.mimics(self, other: Symmetry, offsets: [Offset]) -> Bool {
  every motion: Motion {
    if other.includes(motion) { @moves_like(motion, offsets) }
  }
}

spec fn Symmetry.moves_like(self, motion: Motion, offsets: [Offset]) -> Bool {
  opaque

  any own: Motion {
    @includes(own) and every offset in offsets { own.image(offset) == motion.image(offset) }
  }
}

// These are the positions of an offset, its turns and its mirror images.
internal spec fn Symmetry.is_orbit(self, offsets: [Offset], orbit: [Size]) -> Bool {
  orbit.size > 0 and (every member in orbit { member < offsets.size }) and every member in orbit {
    every image: Offset {
      @links(offsets[member], image) == any other in orbit { offsets[other] == image }
    }
  }
}

internal spec fn Symmetry.has_orbits(self, offsets: [Offset], orbits: [List<Size>]) -> Bool {
  every i, orbit in orbits {
    @is_orbit(offsets, orbit) and every j in 0..i {
      every member in orbit { not orbits[j].has(member) }
    }
  }
}

proof fn links_are_shared(symmetry: Symmetry, offset: Offset) {
  claim symmetry.links(offset, offset)
  claim every one: Offset {
    every other: Offset {
      if symmetry.links(offset, one) { symmetry.links(one, other) == symmetry.links(offset, other) }
    }
  }

  prove every one: Offset {
    symmetry.links(offset, one)
      == Motion.all.any(motion => symmetry.includes(motion) and motion.image(offset) == one)
  }
}

proof fn meeting_orbits_are_one(
  symmetry: Symmetry,
  neighborhood: Neighborhood,
  one: [Size],
  other: [Size],
  shared_member: Size,
) {
  require symmetry.is_orbit(neighborhood.offsets, one),
    symmetry.is_orbit(neighborhood.offsets, other)
  require one.has(shared_member), other.has(shared_member)

  claim one.has(other[0]) and other.has(one[0])

  offsets_are_distinct(neighborhood)
}

// Each list has a cell for each offset, and the motion takes the first's cells to the second's.
internal spec fn Motion.moves<T: Exact>(self, offsets: [Offset], cells: [T], turned: [T]) -> Bool {
  cells.size == turned.size == offsets.size and every i, offset in offsets {
    every j, image in offsets {
      if image == @image(offset) { identical(turned[j], cells[i]) }
    }
  }
}

// The order gives the position that the motion takes each offset to.
internal spec fn Motion.has_order(self, offsets: [Offset], order: [Size]) -> Bool {
  order.size == offsets.size and every i, position in order {
    0 <= position < offsets.size and offsets[position] == @image(offsets[i])
  }
}

// There's an order for each of the symmetry's motions, and no other.
internal spec fn Symmetry.has_orders(self, offsets: [Offset], orders: [List<Size>]) -> Bool {
  (every order in orders {
    any motion: Motion { @includes(motion) and motion.has_order(offsets, order) }
  })
    and every motion: Motion {
      if @includes(motion) {
        any order in orders { motion.has_order(offsets, order) }
      }
    }
}
