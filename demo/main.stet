// An artist draws three frames of a growing crystal. The package carries on, and asks about what it
// hasn't seen until it can finish the picture.

import localrules { Example, Grid, Neighborhood, Suggestion, forecast, learn, parse_grid }

const drawings: List<Text> = [
  """
    .......
    .......
    .......
    ...#...
    .......
    .......
    .......
    """,
  """
    .......
    .......
    ...#...
    ..###..
    ...#...
    .......
    .......
    """,
  """
    .......
    ...#...
    ...#...
    .#####.
    ...#...
    ...#...
    .......
    """,
]

const generations = 14

// Stands in for the artist, whose crystal never melts, and grows where it touches exactly one side.
fn ask_artist(suggestion: Suggestion<Char>) -> Char {
  picture = suggestion.picture()
  is_frozen = picture.get(picture.width / 2, picture.height() / 2) == '#'
  if is_frozen or suggestion.neighbors.count(cell => cell == '#') == 1 { '#' } else { '.' }
}

fn main() {
  largest = Neighborhood.square(2)
  side = 2 * generations + 1
  var seed = Grid<Char>.filled_by(side, side, (_, _) => '.')
  seed.set(generations, generations, '#')

  var examples = Example.of_frames(drawings.map(text => parse_grid(text)))
  loop {
    rule = match learn(examples, largest, :filled('.')) {
      :rule(found) => found
      :conflict(conflict) => fail conflict
    }

    result = forecast(rule, seed, generations, unknown_is_one_of: ['.', '#'])
    last = result.generations[generations - 1]
    Console.print("The rule uses {rule}.\nGeneration {generations}:")
    Console.print(last.draw(cell => if cell == '#' { "██" } else { " ." }, unknown: " ?"))

    questions = result.suggestions.filter(suggestion => suggestion.blocked_cells > 0)
    if questions.is_empty() { break }
    for question in questions {
      outcome = ask_artist(question)
      Console.print("\n{question.picture()}")
      Console.print("This blocks {question.blocked_cells} cells. The artist draws '{outcome}'.")
      examples.push(question.answer(outcome, largest))
    }

    Console.print("")
  }
}
