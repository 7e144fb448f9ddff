import ./src/drawings { frame, frames }

fn learned(texts: [Str], largest: Neighborhood, edges: Edges<Char>) -> Rule<Char> {
  :rule(found) = learn(frames(texts), largest, edges) else panic("no rule fits")
  found
}

test "a moving dot keeps moving" {
  drift = learned([".#...", "..#.."], Neighborhood.row(1), :wrap)
  expect drift.step(frame("....#")) == frame("#....")
}

test "a dot that outruns the neighborhood is a conflict" {
  answer = learn(frames(["#.....", "..#..."]), Neighborhood.row(1), :wrap)
  expect answer is :conflict(conflict)
    and conflict.first.place.x == 2
    and conflict.second.place.x == 3
}
