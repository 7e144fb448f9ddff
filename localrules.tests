import ./src/drawings { frame, frames }

fn learned(texts: [Str], largest: Neighborhood, edges: Edges<Char>) -> Rule<Char> {
  :rule(found) = learn(frames(texts), largest, edges) else panic("no rule fits")
  found
}

test "a moving dot keeps moving" {
  drift = learned([".#...", "..#.."], Neighborhood.row(1), :wrap)
  expect drift.step(frame("....#")) == frame("#....")
}

test "a dot that outruns the neighborhood is a conflict" {
  answer = learn(frames(["#.....", "..#..."]), Neighborhood.row(1), :wrap)
  expect answer is :conflict(conflict)
    and conflict.first.place.x == 2
    and conflict.second.place.x == 3
}

test "neighbors that are always unknown are dropped, so the rest still teach the rule" {
  drift = learned([".#....", "..#..."], Neighborhood.square(1), :unknown)
  expect drift.neighborhood.offsets == [Offset { x: -1, y: 0 }]
  expect drift.step(frame("..#.#.")) == frame("?..#.#")
}

test "with no evidence, every cell is unknown" {
  expect learned([], Neighborhood.square(1), :wrap).step(frame(".#")) == frame("??")
  expect learned([".#", "??"], Neighborhood.square(1), :wrap).step(frame(".#")) == frame("??")
  expect learned(["", ""], Neighborhood.square(1), :wrap).step(frame(".#")) == frame("??")
}
