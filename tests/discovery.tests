// The search should find the rule that really made the examples.

import localrules {
  Example, Grid, Neighborhood, Offset, Symmetry, forecast, learn, learn_shortlist,
}
import ./support/automata { Wire, evolve, life, rediscover, soup, wireworld }
import ./support/learned { rule_in }

test "Life is found inside a larger neighborhood, and carries over to another grid" {
  set_time_limit(120s)
  rule = rediscover(soup(48, [false, true], 1), 2, life)
  expect rule.family == :center_and_counts and rule.neighborhood == Neighborhood.square(1)
  expect rule.transitions().size == 18
  other = soup(12, [false, true], 2)
  expect rule.step(other) == evolve(other, life)
}

test "Life is found when cells are missing from both grids, and so is what's past the edges" {
  var before = soup(32, [false, true], 3)
  var after = evolve(before, life)
  for i in 0..32 {
    before.set(i, i * 7 % 32, none)
    after.set(i * 5 % 32, i, none)
  }

  rule = rule_in(learn([Example.new(before, after)], Neighborhood.square(2), :unknown))
  expect rule.family == :center_and_counts and rule.neighborhood == Neighborhood.square(1)
}

test "a vote of five cells is a plain count, without the corners" {
  rule = rediscover(soup(16, ["yes", "no"], 1), 1, block => {
    if [1, 3, 4, 5, 7].count(i => block[i] == "yes") >= 3 { "yes" } else { "no" }
  })

  expect rule.family == :counts and rule.neighborhood == Neighborhood.diamond(1)
}

test "Wireworld counts only the heads" {
  rule = rediscover(soup(24, Wire.all, 1), 1, wireworld)
  expect rule.family == :center_and_count_of(:head) and rule.neighborhood == Neighborhood.square(1)
}

// Whether both cells of any of the pairs are on.
fn has_pair(block: [Bool], pairs: [(Int, Int)]) -> Bool {
  pairs.any(((one, other)) => block[one] and block[other])
}

test "a lookup table gets the symmetry that it has, and no more" {
  cases: List<(Symmetry, List<(Int, Int)>)> = [
    (:asymmetric, [(0, 1), (5, 7)]),
    (:left_right, [(0, 3), (2, 5)]),
    (:top_bottom, [(0, 1), (6, 7)]),
    (:diagonal, [(1, 2), (3, 6)]),
    (:antidiagonal, [(0, 1), (8, 5)]),
    (:half_turn, [(0, 1), (8, 7)]),
    (:both_axes, [(0, 1), (2, 1), (6, 7), (8, 7)]),
    (:both_diagonals, [(0, 1), (0, 3), (8, 7), (8, 5)]),
    (:quarter_turns, [(0, 1), (2, 5), (8, 7), (6, 3)]),
    (:full, [(0, 1), (2, 1), (2, 5), (8, 5), (8, 7), (6, 7), (6, 3), (0, 3)]),
    // On these four cells every flip equals a turn, so nothing shows a mirror symmetry.
    (:quarter_turns, [(1, 7), (3, 5)]),
  ]

  for (symmetry, pairs) in cases {
    rule = rediscover(soup(24, [false, true], 1), 1, block => has_pair(block, pairs))
    expect rule.family == :lookup(symmetry)
  }
}

test "each of the 256 elementary automata keeps exactly the cells that it depends on" {
  // With wrapping, this row has each pattern of three cells once.
  start = Grid<Int>.filled_by(8, 1, (x, _) => [0, 0, 0, 1, 0, 1, 1, 1][x])
  for number in 0..256 {
    after = evolve(start, block => (number >> (4 * block[3] + 2 * block[4] + block[5])) & 1)
    rule = rule_in(learn([Example.new(start, after)], Neighborhood.row(1), :wrap))
    expect rule.step(start) == after
    for (x, bit) in [(-1, 4), (0, 2), (1, 1)] {
      flips = List.filled_by(8, pattern => ((number >> pattern) ^ (number >> (pattern ^ bit))) & 1)
      expect rule.neighborhood.offsets.has(Offset { x, y: 0 }) == flips.has(1)
    }
  }
}

test "one distant cell is preferred to near ones that only memorize a small example" {
  before = soup(6, ['a', 'b', 'c'], 1)
  after = Grid<Char>.filled_by(6, 6, (x, y) => before.get((x + 2) % 6, (y + 2) % 6))
  answer = learn([Example.new(before, after)], Neighborhood.square(2), :wrap)
  expect answer is :rule(rule) and rule.neighborhood.offsets == [Offset { x: 2, y: 2 }]
}

test "a scattered vote is found, although the nearest shapes only memorize it" {
  before = soup(24, [0, 1], 1)
  voters = [(-2, -2), (2, -1), (1, 0), (-2, 1), (0, 2)].map(((x, y)) => Offset { x, y })
  after = Grid<Int>.filled_by(24, 24, (x, y) => {
    Int(voters.count(to => before.look(x + to.x, y + to.y, :wrap) == 1) >= 3)
  })

  answer = learn_shortlist([Example.new(before, after)], Neighborhood.square(2), :wrap)
  expect answer is :shortlist(found)
    and found.entries[0].rule.neighborhood == Neighborhood.of(voters)
    and found.entries[0].length <= 37
}

test "a large search finds a symmetric count that's far wider than a lopsided one" {
  before = Grid<Bool>.filled_by(5, 5, (x, y) => x + y == 0)
  after = Grid<Bool>.filled_by(5, 5, (x, y) => x + y <= 3)
  corner = [Example.new(before, after)]
  expect learn(corner, Neighborhood.square(9), :filled(false), symmetry: :full) is :rule(rule)
    and rule.family == :counts
    and rule.neighborhood == Neighborhood.diamond(3)
}

test "three frames of a glider are enough to fly it" {
  cells = [(3, 2), (4, 3), (2, 4), (3, 4), (4, 4)]
  var frames: List<Grid<Bool>> = [Grid<Bool>.filled_by(9, 9, (x, y) => cells.has((x, y)))]
  for i in 0..20 { frames.push(evolve(frames[i], life)) }
  answer = learn(Example.of_frames(frames[..3]), Neighborhood.square(1), :wrap)
  expect answer is :rule(rule) and forecast(rule, frames[2], 18).generations == frames[3..]
}
