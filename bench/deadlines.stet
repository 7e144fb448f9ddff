// Large jobs that have to give the right answer in seconds. test/deadlines.sh builds and runs this.

import localrules {
  Example, Grid, Neighborhood, Rule, Shortlist, forecast, forecast_shortlist, learn,
  learn_shortlist,
}
import random
import ./patterns { crystal, cycle, film, life, noise, sparks, unrelated, vote }

fn check_time(name: Str, started: MonotonicTime, limit: Duration = 10s) {
  elapsed = Clock.monotonic() - started
  Console.print("{name}: {elapsed}")
  if elapsed > limit { panic("that took too long") }
}

fn learn_in_time(name: Str, examples: [Example<Int>], radius: Size) -> Shortlist<Int> {
  started = Clock.monotonic()
  answer = learn_shortlist(examples, Neighborhood.square(radius), :wrap)
  check_time("{name} at radius {radius}", started)
  :shortlist(shortlist) = answer else panic("no rule fits")
  shortlist
}

fn check_rules(shortlist: Shortlist<Int>, kept: Neighborhood, lengths: [Int]) {
  is_right = shortlist.entries.map(entry => entry.length) == lengths
    and shortlist.entries[0].rule.family == :center_and_counts
    and shortlist.entries.all(entry => entry.rule.neighborhood == kept)
  if not is_right { panic("the wrong rules were listed") }
}

fn learn_known_patterns() {
  (square, diamond) = (Neighborhood.square(1), Neighborhood.diamond(1))
  check_rules(learn_in_time("A cycle of 16 colors", cycle(20, 16), 5), diamond, [887])
  check_rules(learn_in_time("The crystal", crystal(13), 12), diamond, [9, 9, 9, 10])
  check_rules(learn_in_time("Life", [life(256)], 3), square, [21])
}

fn check_sizes(shortlist: Shortlist<Int>, lengths: [Int], cells: [Int]) {
  is_right = shortlist.entries.map(entry => entry.length) == lengths
    and shortlist.entries.map(entry => Int(entry.rule.neighborhood.offsets.size)) == cells
  if not is_right { panic("the wrong rules were listed") }
}

// These shortlists depend on just which shapes a large search passes over.
fn learn_within_bounds() {
  answer = learn_shortlist([life(32)], Neighborhood.square(4), :wrap, margin: 200)
  :shortlist(lifelike) = answer else panic("no rule fits")
  check_sizes(lifelike, [20, 103, 141, 167, 169], [9, 9, 9, 9, 9])
  if lifelike.is_cut_short { panic("the list was cut short") }

  memorized = learn_in_time("Noise", [unrelated(16, 2)], 5)
  check_sizes(memorized, [252, 253, 253, 254, 254, 254], [12, 13, 16, 16, 16, 16])
  if memorized.entries[0].rule.family != :lookup(:top_bottom) { panic("the wrong rule is first") }
}

// Each seed draws a rule of one family, for a drawing that's large or a neighborhood that's wide.
fn learn_random_pattern(seed: Size) {
  var rng = random.new(seed)
  (side, radius) = [(160, 3), (64, 6), (32, 10)][seed % 3]
  family = seed % 4
  colors = 2 + rng.below(if family == 3 { 1 } else { 3 })
  shape = [Neighborhood.square(1), Neighborhood.diamond(1)][rng.below(2)]
  outcomes = List.filled_by(512, _ => rng.below(colors))
  examples = film(
    noise(side, colors, seed),
    1,
    shape,
    cells => outcomes[
      match family {
        0 => cells.sum()
        1 => 32 * cells[0] + cells.sum()
        2 => 32 * cells[0] + cells.count(cell => cell == 1)
        else => List.filled_by(cells.size, i => cells[i] << i).sum()
      }
    ],
  )

  rule = learn_in_time("Pattern {seed}", examples, radius).entries[0].rule
  if not rule.neighborhood.offsets.all(offset => shape.offsets.has(offset)) {
    panic("the rule looks further than the pattern does")
  }
}

// Returns the number of unknown cells in each of 100 generations.
fn forecast_in_time(
  name: Str,
  rule: Rule<Int>,
  start: Grid<Int>,
  colors: Size,
  limit: Duration,
) -> List<Int> {
  started = Clock.monotonic()
  result = forecast(rule, start, 100, unknown_is_one_of: List.filled_by(colors, color => color))
  check_time(name, started, limit)
  result.generations.map(grid => grid.rows.sum(row => row.count(cell => cell is none)))
}

fn forecast_known_patterns() {
  :rule(sparking) = learn(sparks(256), Neighborhood.square(1), :wrap) else panic("no rule fits")
  sparked = forecast_in_time("Sparks in 256 colors", sparking, noise(64, 256, 1), 256, 3s)
  if (sparked[0], sparked[99]) != (1, 4032) { panic("the wrong sparks are unknown") }

  :rule(voting) = learn(vote(3), Neighborhood.square(3), :unknown) else panic("no rule fits")
  voted = forecast_in_time("A vote of 49 cells", voting, noise(200, 2, 2), 2, 10s)
  if (voted[0], voted[99]) != (2115, 12_687) { panic("the wrong votes are unknown") }
}

// Each seed draws a rule that's wide or has many colors, and whose outcome seldom depends on any
// one neighbor, so that a cell has many possibilities that agree.
fn forecast_random_pattern(seed: Size) {
  var rng = random.new(seed)
  (radius, colors) = [(3, 2), (2, 3), (2, 8), (1, 30)][seed % 4]
  shape = Neighborhood.square(radius)
  enough = 1 + rng.below(shape.offsets.size - 2)
  (levels, inks) = (noise(96, 80, seed), noise(96, colors - 1, seed + 100))
  fade = Grid<Int>.filled_by(96, 96, (x, y) => {
    if try levels.get(x, y) < x - 8 { 0 } else { 1 + try inks.get(x, y) }
  })

  examples = film(fade, 1, shape, cells => {
    if cells.count(cell => cell == 0) > enough { 0 } else { cells[0] }
  })

  answer = learn_shortlist(examples, shape, :unknown, effort: 1)
  :shortlist(shortlist) = answer else panic("no rule fits")
  var start = fade
  for _ in 0..1000 + rng.below(8000) { start.set(rng.below(96), rng.below(96), none) }
  started = Clock.monotonic()
  result = forecast_shortlist(
    shortlist,
    start,
    50,
    unknown_is_one_of: List.filled_by(colors, color => color),
  )
  check_time("Smudged pattern {seed}", started)
  if result.generations[0] == shortlist.step(start) { panic("the list decided no cell") }
}

fn main() {
  for seed in 0..8 { forecast_random_pattern(seed) }
  forecast_known_patterns()
  for seed in 0..12 { learn_random_pattern(seed) }
  learn_known_patterns()
  learn_within_bounds()
}
