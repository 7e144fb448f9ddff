// Drawings with as many values as the effort covers, whose edges may add one more.

import localrules { Edges, Example, Neighborhood, Offset, learn_shortlist }
import random
import /src/drawings { frame }

// Only the outcome at x = 4 is drawn.
fn cell(row: Str, outcome: Char) -> Example<Char> {
  Example.new(frame(row), frame("????{outcome}".pad_end(row.size, '?')))
}

test "the edges' value doesn't hide the shortest rule, with ten cells and 30 values" {
  var examples = ["abcdefghij", "klmnopqrst", "uvwxyzA0."].map(row => cell(row, '0'))
  examples += [cell("aaaaa?aaaa", '.'), cell("aaaaaaaaaa", '0')]
  examples += [cell("??a#a#aaaa", '0'), cell("??a#aaaaaa", '.')]
  for x in "bcdefghij".chars {
    examples += [cell("??a#a{x}aaaa", '.'), cell("??a{x}a#aaaa", '.'), cell("??a{x}a{x}aaaa", '0')]
  }

  largest = Neighborhood.row(5).filter(offset => offset.x >= -4)
  edges = each(Edges<Char>.filled('_'), :filled('a'))
  expect learn_shortlist(examples, largest, edges) is :shortlist(found)
    and found.entries is [only]
    and only.length == 5
    and only.rule.family == :center_and_count_of('#')
    and only.rule.neighborhood.offsets == [Offset { x: -1, y: 0 }, Offset { x: 1, y: 0 }]
}

// The default effort covers 30 values on ten cells. This reaches the same limit on three.
test "more effort changes nothing, once there's enough for each drawn value" (seed: Int) {
  var rng = random.new(seed), values = Set.of(['a', 'b'])
  inks = "abcd_".char_list()
  (counted, edge) = (inks[rng.below(5)], each('_', 'a'))

  // These two cells differ behind a smudge, so they don't narrow which value is counted.
  var examples: List<Example<Char>> = [cell("???aa?", 'a'), cell("???aa?", 'b')]
  for _ in 0..12 {
    (left, right) = (inks[rng.below(4)], inks[rng.below(4)])
    row = if rng.below(4) == 0 { "???{left}?" } else { "???{left}?{right}" }
    values.extend(row.char_list().filter(value => value != '?'))
    seen = "{row}{edge}".char_list()
    examples.push(cell(row, if seen[..6].has(counted) { 'a' } else { 'b' }))
  }

  expect learn_shortlist(examples, Neighborhood.row(1), :filled(edge), 3 * values.size)
      is :shortlist(found)
    and learn_shortlist(examples, Neighborhood.row(1), :filled(edge), 1000) is :shortlist(whole)
    and "{found}" == "{whole}"
}
