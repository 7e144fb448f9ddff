// Times the package on far more than an artist would draw, and on noise, which is its worst case.

import localrules { Example, Neighborhood, forecast, forecast_shortlist, learn, learn_shortlist }
import ./patterns { life, noise, unrelated }

fn measure(name: Str, example: Example<Int>, radius: Size) {
  started = Clock.monotonic()
  :rule(rule) = learn([example], Neighborhood.square(radius), :wrap) else panic("no rule fits")
  learned = Clock.monotonic()
  gaps = forecast(rule, example.after, 10).suggestions.size
  Console.print("{name}, side {example.before.width}, radius {radius}: {rule}")
  Console.print("  learned in {learned - started}")
  Console.print("  10 generations and {gaps} suggestions in {Clock.monotonic() - learned}")
  measure_shortlist(example, radius)
  measure_symmetry(example, radius)
}

fn measure_symmetry(example: Example<Int>, radius: Size) {
  started = Clock.monotonic()
  answer = learn([example], Neighborhood.square(radius), :wrap, symmetry: :full)
  :rule(rule) = answer else panic("no rule fits")
  Console.print("  with every symmetry named, learned in {Clock.monotonic() - started}: {rule}")
}

fn measure_shortlist(example: Example<Int>, radius: Size) {
  started = Clock.monotonic()
  answer = learn_shortlist([example], Neighborhood.square(radius), :wrap)
  :shortlist(shortlist) = answer else panic("no rule fits")
  learned = Clock.monotonic()
  asked = forecast_shortlist(shortlist, example.after, 10).questions.size
  Console.print("  a shortlist of {shortlist.entries.size} in {learned - started}")
  Console.print("  10 generations and {asked} questions in {Clock.monotonic() - learned}")
}

// A scrap of noise fits many rules, and they agree on hardly any cell of a large grid.
fn measure_rivals(colors: Size) {
  answer = learn_shortlist([unrelated(3, colors)], Neighborhood.square(1), :wrap, margin: 10)
  :shortlist(shortlist) = answer else panic("no rule fits")
  start = noise(1000, colors, 3)
  started = Clock.monotonic()
  asked = forecast_shortlist(shortlist, start, 1).questions.size
  Console.print("{shortlist.entries.size} rules on noise in {colors} colors, side 1000")
  Console.print("  1 generation and {asked} questions in {Clock.monotonic() - started}")
}

fn main() {
  for radius in [1, 2, 3, 5] { measure("Life", life(32), radius) }
  measure("Life", life(1000), 2)
  for colors in [2, 1000] {
    measure("Noise in {colors} colors", unrelated(64, colors), 3)
    measure_rivals(colors)
  }
}
