// Large jobs that have to give the right answer in seconds. test/deadlines.sh builds and runs this.

import localrules { Example, Neighborhood, Shortlist, learn_shortlist }
import ./patterns { crystal, cycle, life }

fn check_time(name: Str, started: MonotonicTime, limit: Duration = 10s) {
  elapsed = Clock.monotonic() - started
  Console.print("{name}: {elapsed}")
  if elapsed > limit { panic("that took too long") }
}

fn learn_in_time(name: Str, examples: [Example<Int>], radius: Size) -> Shortlist<Int> {
  started = Clock.monotonic()
  answer = learn_shortlist(examples, Neighborhood.square(radius), :wrap)
  check_time("{name} at radius {radius}", started)
  :shortlist(shortlist) = answer else panic("no rule fits")
  shortlist
}

fn check_rules(shortlist: Shortlist<Int>, kept: Neighborhood, lengths: [Int]) {
  is_right = shortlist.entries.map(entry => entry.length) == lengths
    and shortlist.entries[0].rule.family == :center_and_counts
    and shortlist.entries.all(entry => entry.rule.neighborhood == kept)
  if not is_right { panic("the wrong rules were listed") }
}

fn learn_known_patterns() {
  (square, diamond) = (Neighborhood.square(1), Neighborhood.diamond(1))
  check_rules(learn_in_time("A cycle of 16 colors", cycle(20, 16), 5), diamond, [887])
  check_rules(learn_in_time("The crystal", crystal(13), 12), diamond, [9, 9, 9, 10])
  check_rules(learn_in_time("Life", [life(256)], 3), square, [21])
}

fn main() { learn_known_patterns() }
