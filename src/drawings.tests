// Helpers that turn text into examples, for the other tests.

import ./evidence { Example }
import ./grid { parse }

// A slash separates the rows of each frame.
pub fn frames(texts: [Str]) -> List<Example<Char>> {
  Example.of_frames(texts.map(text => parse(text.replace("/", "\n"))))
}
