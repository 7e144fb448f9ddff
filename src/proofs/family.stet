// Shows that a lens gives two lists of neighbors the same Situation exactly when its family treats
// them alike. The first half is about codes alone, and the second ties the codes to values.

part of family

// This is the lens that Lens.new makes.
pub spec fn Lens.is_for<T: Key + Copy + Owned>(
  self,
  family: Family<T>,
  neighborhood: Neighborhood,
  palette: Palette<T>,
) -> Bool {
  if family is :lookup(symmetry) {
    return self is :orient(orders) and symmetry.has_orders(neighborhood.offsets, orders)
  }

  self is :count(counting)
    and counting.start == Int(family is not :counts and neighborhood.has_center())
    and counting.palette_size == palette.size()
    and if family is :center_and_count_of(value) {
      counting.only == some(palette.code(value))
    } else {
      counting.only is none
    }
}

// The lens can be given this many codes.
pub spec fn Lens.suits(self, size: Int) -> Bool {
  match self {
    :count(counting) => counting.start <= size
    :orient(orders) => are_orders(orders, size) and is_group(orders, size)
  }
}

// The Situation that the lens gives these codes.
pub spec fn Lens.key(self, codes: [Code]) -> [Code] {
  opaque

  match self {
    :count(counting) => counting.key(codes)
    :orient(orders) => least(codes, orders)
  }
}

spec fn Counting.key(self, codes: [Code]) -> [Code] {
  codes.first_items(@start) + ascending(@counted(codes))
}

spec fn ascending(codes: [Code]) -> [Code] {
  claim is_permutation(result, codes) and result.size == codes.size
  claim result.sorted((one, other) => one < other)

  last = codes.last() else return []
  earlier = ascending(codes[..codes.size - 1])
  at = earlier.find_where(code => code > last) else earlier.size
  earlier[..at] + [last] + earlier[at..]
}

spec fn Counting.counted(self, codes: [Code]) -> [Code] {
  codes[min(@start, codes.size)..].map(code => @blur(code))
}

spec fn Counting.blur(self, code: Code) -> Code {
  if @only is some(only) and code != only and 0 <= code < @palette_size {
    uncounted_code
  } else {
    code
  }
}

spec fn arranged(codes: [Code], order: [Size]) -> [Code] {
  order.map(position => codes.get(position) else 0)
}

spec fn least(codes: [Code], orders: [List<Size>]) -> [Code] {
  claim orders.size == 0 or any order in orders { result == arranged(codes, order) }
  claim every order in orders { not (arranged(codes, order) < result) }

  if orders.size == 0 { return [] }
  last = arranged(codes, orders[orders.size - 1])
  earlier = least(codes, orders[..orders.size - 1])
  if orders.size == 1 or last < earlier { last } else { earlier }
}

spec fn is_order(order: [Size], size: Int) -> Bool {
  order.size == size and every i, position in order {
    0 <= position < size and every j in 0..i { order[j] != position }
  }
}

spec fn are_orders(orders: [List<Size>], size: Int) -> Bool {
  orders.size > 0 and every order in orders { is_order(order, size) }
}

// One order moves nothing, and each order can be reached from each other one.
spec fn is_group(orders: [List<Size>], size: Int) -> Bool {
  opaque

  (any order in orders {
    every i in 0..size { order.get(i) == i }
  })
    and every from in orders {
      every to in orders {
        any step in orders { leads(from, step, to) }
      }
    }
}

spec fn leads(from: [Size], step: [Size], to: [Size]) -> Bool {
  every i, position in step { from.get(position) == to.get(i) }
}

// The lens can't tell these codes apart.
spec fn Lens.merges(self, one: [Code], other: [Code]) -> Bool {
  one.size == other.size and match self {
    :count(counting) => {
      one.first_items(counting.start) == other.first_items(counting.start)
        and is_permutation(counting.counted(one), counting.counted(other))
    }
    :orient(orders) => any order in orders { other == arranged(one, order) }
  }
}

pub proof fn lens_suits_its_neighborhood<T: Key + Copy + Owned>(
  lens: Lens,
  family: Family<T>,
  neighborhood: Neighborhood,
  palette: Palette<T>,
) {
  require lens.is_for(family, neighborhood, palette)

  claim lens.suits(neighborhood.offsets.size)

  if family is :lookup(symmetry) and lens is :orient(orders) {
    orders_are_a_group(symmetry, neighborhood, orders)
  }
}

proof fn orders_are_a_group(symmetry: Symmetry, neighborhood: Neighborhood, orders: [List<Size>]) {
  spec offsets = neighborhood.offsets

  require symmetry.has_orders(offsets, orders)

  claim are_orders(orders, offsets.size) and is_group(orders, offsets.size)

  offsets_are_distinct(neighborhood)

  prove every from in orders {
    every to in orders {
      any step in orders { leads(from, step, to) }
    }
  } by {
    prove every one: Motion {
      every other: Motion {
        if symmetry.includes(one)
            and symmetry.includes(other)
            and one.has_order(offsets, from)
            and other.has_order(offsets, to) {
          any step in orders { leads(from, step, to) }
        }
      }
    } by {
      a_motion_leads_there(symmetry, one, other)
      spec between = toward(one, other)
      prove every step in orders {
        if between.has_order(offsets, step) { leads(from, step, to) }
      }
    }
  }
}

// The motion that has to come before the one, for the two to equal the other. No motion but
// staying put leaves a knight's move in place, so that one offset identifies it.
spec fn toward(one: Motion, other: Motion) -> Motion {
  knight = Offset { x: 1, y: 2 }
  Motion.all.first_where(step => one.image(step.image(knight)) == other.image(knight)) else :stay
}

proof fn a_motion_leads_there(symmetry: Symmetry, one: Motion, other: Motion) {
  require symmetry.includes(one), symmetry.includes(other)

  claim symmetry.includes(toward(one, other))
  claim every offset: Offset {
    one.image(toward(one, other).image(offset)) == other.image(offset)
  }
}

proof fn key_is_merged(lens: Lens, codes: [Code]) {
  require lens.suits(codes.size)

  claim lens.merges(codes, lens.key(codes))

  if lens is :count(counting) {
    spec sorted = ascending(counting.counted(codes))
    permutation_has_same_items(sorted, counting.counted(codes))
    prove counting.counted(counting.key(codes)) == sorted
  }
}

proof fn keys_agree(lens: Lens, one: [Code], other: [Code]) {
  require lens.suits(one.size), one.size == other.size

  claim (lens.key(one) == lens.key(other)) == lens.merges(one, other)

  if lens is :orient(orders) {
    // Each list's key is one of its arrangements.
    key_is_merged(lens, one)
    key_is_merged(lens, other)
    if lens.key(one) == lens.key(other) {
      spec key = lens.key(one)
      arrangements_are_shared(orders, one, key, one)
      arrangements_are_shared(orders, other, key, other)
      arrangements_are_shared(orders, key, one, other)
    } else if lens.merges(one, other) {
      arrangements_are_shared(orders, one, other, one)
      arrangements_are_shared(orders, one, other, lens.key(one))
      arrangements_are_shared(orders, other, one, lens.key(other))

      // Each key is an arrangement of both lists, and neither is less than the other.
      prove is_arrangement(orders, other, lens.key(one))
        and is_arrangement(orders, one, lens.key(other))
      prove not (lens.key(one) < lens.key(other)) and not (lens.key(other) < lens.key(one))
    }
  } else if lens is :count(counting) {
    // A key is the cells that keep their places, and then the only ascending order of the rest.
    spec rest = ascending(counting.counted(one))
    spec other_rest = ascending(counting.counted(other))
    prove lens.key(one)[..counting.start] == one.first_items(counting.start)
      and lens.key(one)[counting.start..] == rest
      and lens.key(other)[..counting.start] == other.first_items(counting.start)
      and lens.key(other)[counting.start..] == other_rest
    prove (rest == other_rest) == is_permutation(counting.counted(one), counting.counted(other))
  }
}

// A code that's outside the lens's palette is never merged with another.
pub proof fn key_keeps_code(lens: Lens, codes: [Code], code: Code) {
  require lens.suits(codes.size), code != uncounted_code
  require if lens is :count(counting) { not (0 <= code < counting.palette_size) }

  claim lens.key(codes).size == codes.size and lens.key(codes).has(code) == codes.has(code)

  key_is_merged(lens, codes)
  if lens is :orient(orders) {
    arrangements_are_shared(orders, codes, lens.key(codes), codes)
  }
}

// An unknown cell of the key is some unknown cell of the codes, so filling either one in gives the
// same situation.
pub proof fn hole_has_a_source(lens: Lens, codes: [Code], hole: Int) {
  spec key = lens.key(codes)

  require lens.suits(codes.size), key.get(hole) == unknown_code

  claim any at in 0..codes.size { is_source(lens, codes, hole, at) }

  key_is_merged(lens, codes)
  prove every at in 0..codes.size {
    if codes[at] == unknown_code and lines_up(lens, codes, hole, at) {
      is_source(lens, codes, hole, at)
    }
  } by {
    prove every choice: Code {
      lens.key(codes.with_item_at(at, choice)) == lens.key(key.with_item_at(hole, choice))
    } by {
      fillings_are_merged(lens, codes, hole, at, choice)
      keys_agree(lens, codes.with_item_at(at, choice), key.with_item_at(hole, choice))
    }
  }

  if lens is :count(counting) and hole >= counting.start {
    prove codes[counting.start..].has(unknown_code)
  }
}

pub proof fn a_stand_in_keeps_the_key(lens: Lens, codes: [Code], at: Size, code: Code) {
  require lens.suits(codes.size), at < codes.size

  spec filled = codes.with_item_at(at, code)
  spec merged = codes.with_item_at(at, lens.stand_in(at, code))

  claim lens.key(merged) == lens.key(filled)

  if lens is :count(counting) { prove counting.counted(merged) == counting.counted(filled) }
}

pub proof fn filling_leaves_fewer_holes(lens: Lens, codes: [Code], hole: Size, code: Code) {
  require lens.suits(codes.size), codes.get(hole) == unknown_code, code != unknown_code

  spec filled = codes.with_item_at(hole, code)

  claim lens.key(filled).count_of(unknown_code) < codes.count_of(unknown_code)

  if lens is :count(counting) {
    counting_keeps_holes(counting, filled)
  } else if lens is :orient(orders) {
    prove every order in orders { is_permutation(filled, arranged(filled, order)) } by {
      an_order_permutes(filled, order)
    }
  }
}

proof fn counting_keeps_holes(counting: Counting, codes: [Code]) {
  require counting.start <= codes.size

  claim codes.count_of(unknown_code)
    == codes.first_items(counting.start).count_of(unknown_code)
      + counting.counted(codes).count_of(unknown_code)
}

pub spec fn is_source(lens: Lens, codes: [Code], hole: Int, at: Int) -> Bool {
  0 <= hole < lens.key(codes).size and codes.get(at) == unknown_code and every choice: Code {
    lens.key(codes.with_item_at(at, choice)) == lens.key(lens.key(codes).with_item_at(hole, choice))
  }
}

spec fn lines_up(lens: Lens, codes: [Code], hole: Int, at: Int) -> Bool {
  match lens {
    :count(counting) => at == hole or min(at, hole) >= counting.start
    :orient(orders) => any order in orders {
      lens.key(codes) == arranged(codes, order) and order.get(hole) == at
    }
  }
}

proof fn fillings_are_merged(lens: Lens, codes: [Code], hole: Int, at: Int, choice: Code) {
  spec key = lens.key(codes)

  require lens.suits(codes.size), lens.merges(codes, key), lines_up(lens, codes, hole, at)
  require key.get(hole) == unknown_code, codes.get(at) == unknown_code

  spec filled = codes.with_item_at(at, choice)
  spec filled_key = key.with_item_at(hole, choice)

  claim lens.merges(filled, filled_key)
}

spec fn is_arrangement(orders: [List<Size>], codes: [Code], other: [Code]) -> Bool {
  any order in orders { other == arranged(codes, order) }
}

proof fn arrangements_are_shared(orders: [List<Size>], codes: [Code], one: [Code], other: [Code]) {
  require are_orders(orders, codes.size), is_group(orders, codes.size)

  claim is_arrangement(orders, codes, codes)
  claim if is_arrangement(orders, codes, one) and is_arrangement(orders, codes, other) {
    is_arrangement(orders, one, other)
  }

  prove every from in orders {
    every to in orders {
      is_arrangement(orders, arranged(codes, from), arranged(codes, to))
    }
  } by {
    prove every step in orders {
      if leads(from, step, to) { arranged(codes, to) == arranged(arranged(codes, from), step) }
    }
  }
}

// The lens merges just the neighbors that its family treats alike, except that it counts each value
// that it wasn't made for. It was made for `base`, and `palette` may have more values.
pub proof fn keys_follow_the_family<T: Key + Copy + Owned>(
  lens: Lens,
  family: Family<T>,
  neighborhood: Neighborhood,
  base: Palette<T>,
  palette: Palette<T>,
  one: [T],
  other: [T],
) {
  require lens.is_for(family, neighborhood, base), palette.extends(base)
  require one.size == other.size == neighborhood.offsets.size
  require palette.has_all(one), palette.has_all(other)

  spec codes = palette.codes_of(one)
  spec other_codes = palette.codes_of(other)

  claim if lens.key(codes) == lens.key(other_codes) {
    family.treats_alike(neighborhood.offsets, one, other)
  }

  claim if family.treats_alike(neighborhood.offsets, one, other) and every value in one + other {
    base.has(value) or one.count_of(value) == other.count_of(value)
  } {
    lens.key(codes) == lens.key(other_codes)
  }

  lens_suits_its_neighborhood(lens, family, neighborhood, base)
  keys_agree(lens, codes, other_codes)
  if family is :lookup(symmetry) {
    lookups_agree(lens, symmetry, neighborhood, palette, one, other)
  } else if lens is :count(counting) {
    counts_agree(counting, palette, one, other)
    offsets_are_distinct(neighborhood)
    if family is :center_and_count_of(counted) {
      count_of_positive(one, counted)
      count_of_positive(other, counted)
    }
  }
}

proof fn lookups_agree<T: Key + Copy + Owned>(
  lens: Lens,
  symmetry: Symmetry,
  neighborhood: Neighborhood,
  palette: Palette<T>,
  one: [T],
  other: [T],
) {
  spec offsets = neighborhood.offsets

  require lens is :orient(orders) and symmetry.has_orders(offsets, orders)
  require one.size == other.size == offsets.size, palette.has_all(one), palette.has_all(other)

  claim lens.merges(palette.codes_of(one), palette.codes_of(other))
    == Family<T>.lookup(symmetry).treats_alike(offsets, one, other)

  offsets_are_distinct(neighborhood)
  if lens is :orient(orders) {
    prove every order in orders {
      (palette.codes_of(other) == arranged(palette.codes_of(one), order))
        == every i, j in order { one[j] == other[i] }
    }
  }
}

proof fn counts_agree<T: Key + Copy + Owned>(
  counting: Counting,
  palette: Palette<T>,
  one: [T],
  other: [T],
) {
  require counting.start <= one.size == other.size, palette.has_all(one), palette.has_all(other)

  spec start = counting.start
  spec codes = palette.codes_of(one)
  spec other_codes = palette.codes_of(other)

  claim Lens.count(counting).merges(codes, other_codes)
    == (one[..start] == other[..start] and every value in one + other {
      counting.blur(palette.code(value)) == uncounted_code
        or one.count_of(value) == other.count_of(value)
    })

  blurred_counts_agree(counting, palette, one[start..], other[start..])
  prove counting.counted(codes) == blurred(counting, palette, one[start..])
  prove counting.counted(other_codes) == blurred(counting, palette, other[start..])
  prove (codes.first_items(start) == other_codes.first_items(start))
    == (one[..start] == other[..start])
  prove every value in one + other {
    if one[..start] == other[..start] {
      (one.count_of(value) == other.count_of(value))
        == (one[start..].count_of(value) == other[start..].count_of(value))
    }
  } by {
    count_of_concat(one[..start], one[start..], value)
    count_of_concat(other[..start], other[start..], value)
  }
}

spec fn blurred<T: Key + Copy + Owned>(
  counting: Counting,
  palette: Palette<T>,
  values: [T],
) -> [Code] {
  values.map(value => counting.blur(palette.code(value)))
}

proof fn blurred_counts_agree<T: Key + Copy + Owned>(
  counting: Counting,
  palette: Palette<T>,
  one: [T],
  other: [T],
) {
  require one.size == other.size, palette.has_all(one), palette.has_all(other)

  spec codes = blurred(counting, palette, one)
  spec other_codes = blurred(counting, palette, other)

  claim is_permutation(codes, other_codes) == every value in one + other {
    counting.blur(palette.code(value)) == uncounted_code
      or one.count_of(value) == other.count_of(value)
  }

  prove every value in one + other {
    if counting.blur(palette.code(value)) != uncounted_code {
      codes.count_of(palette.code(value)) == one.count_of(value)
        and other_codes.count_of(palette.code(value)) == other.count_of(value)
    }
  } by {
    // In either list, a code that isn't blurred stands for just one value.
    code_counts_its_value(counting, palette, one, value)
    code_counts_its_value(counting, palette, other, value)
  }

  one_count_follows(codes, other_codes, uncounted_code)
}

proof fn code_counts_its_value<T: Key + Copy + Owned>(
  counting: Counting,
  palette: Palette<T>,
  values: [T],
  value: T,
) {
  require palette.has(value), counting.blur(palette.code(value)) != uncounted_code

  claim blurred(counting, palette, values).count_of(palette.code(value)) == values.count_of(value)
}

proof fn one_count_follows(one: [Code], other: [Code], rest: Code) {
  require one.size == other.size

  claim if every code in one + other {
    code == rest or one.count_of(code) == other.count_of(code)
  } {
    is_permutation(one, other)
  }

  if every code in one + other { code == rest or one.count_of(code) == other.count_of(code) } {
    prove is_permutation(one.filter(code => code != rest), other.filter(code => code != rest))
    prove one.filter(code => code != rest).size + one.count_of(rest) == one.size
    prove other.filter(code => code != rest).size + other.count_of(rest) == other.size
  }
}

// A symmetric family gives the same Situation to codes that one of the motions has moved.
internal proof fn turned_codes_share_a_key<T: Key + Copy + Owned>(
  lens: Lens,
  family: Family<T>,
  neighborhood: Neighborhood,
  palette: Palette<T>,
  symmetry: Symmetry,
  motion: Motion,
  codes: [Code],
  turned: [Code],
) {
  spec offsets = neighborhood.offsets

  require lens.is_for(family, neighborhood, palette), family.is_symmetric(neighborhood, symmetry)
  require symmetry.includes(motion), motion.moves(offsets, codes, turned)

  claim lens.key(turned) == lens.key(codes)

  offsets_are_distinct(neighborhood)

  spec order: [Size] = offsets.map(offset => Size(offsets.find(motion.image(offset)) else 0))
  prove motion.has_order(offsets, order)
  prove codes == arranged(turned, order)
  lens_suits_its_neighborhood(lens, family, neighborhood, palette)
  if lens is :count(counting) {
    counts_ignore_order(counting, turned, order)
  } else if lens is :orient(orders) and family is :lookup(own) {
    prove any twin: Motion { own.includes(twin) and twin.has_order(offsets, order) }
    prove every twin: Motion {
      every other in orders {
        if twin.has_order(offsets, order) and twin.has_order(offsets, other) { other == order }
      }
    }
  }

  keys_agree(lens, turned, codes)
}

proof fn counts_ignore_order(counting: Counting, codes: [Code], order: [Size]) {
  require is_order(order, codes.size),
    counting.start == 0 or (counting.start == 1 and order.first() == 0)

  spec moved = arranged(codes, order)

  claim Lens.count(counting).merges(codes, moved)

  an_order_permutes(codes, order)
}

proof fn an_order_permutes(codes: [Code], order: [Size]) {
  require is_order(order, codes.size)

  claim is_permutation(codes, arranged(codes, order))

  spec all = range_list(0, codes.size)
  spec positions = order.map(position => Int(position))
  prove every i in 0..codes.size { positions.has(i) } by {
    if not positions.has(i) {
      pigeonhole_in_range(positions + [i], position => position, 0, codes.size)
    }
  }

  prove every i: Int { all.count_of(i) == positions.count_of(i) } by {
    distinct_items_count_once(all, i)
    distinct_items_count_once(positions, i)
  }

  permutation_map(all, positions, i => codes.get(i) else 0)
  prove all.map(i => codes.get(i) else 0) == codes
  prove positions.map(i => codes.get(i) else 0) == arranged(codes, order)
}

proof fn distinct_items_count_once(items: [Int], item: Int) {
  require every i in 0..items.size {
    every j in 0..i { items[j] != items[i] }
  }

  claim items.count_of(item) == Int(items.has(item))

  if items.size > 0 { distinct_items_count_once(items[..items.size - 1], item) }
}

pub proof fn some_symmetries_are_plain<T: Key + Copy + Owned>(
  family: Family<T>,
  neighborhood: Neighborhood,
) {
  claim family.is_symmetric(neighborhood, :asymmetric)
  claim if family is :lookup(own) and family.suits(neighborhood) {
    family.is_symmetric(neighborhood, own)
  }
}
