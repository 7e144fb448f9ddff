// Helpers that turn text into examples, for the other tests.

import ./evidence { Example }
import ./grid { Grid, parse }

// A slash separates the rows.
pub fn frame(text: Str) -> Grid<Char> { parse(text.replace("/", "\n")) }

pub fn frames(texts: [Str]) -> List<Example<Char>> { Example.of_frames(texts.map(frame)) }
