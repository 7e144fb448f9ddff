// Learns from drawings that a rule has to fit, and sums up the results.

import localrules {
  Answer, Edges, Example, Family, Neighborhood, Offset, Rule, Shortlist, ShortlistAnswer,
  ShortlistForecast, Symmetry, learn, learn_shortlist,
}

pub const itself = Offset { x: 0, y: 0 }
pub const left = Offset { x: -1, y: 0 }
pub const right = Offset { x: 1, y: 0 }
pub const above = Offset { x: 0, y: -1 }
pub const below = Offset { x: 0, y: 1 }

pub fn rule_in<T: Key + Copy + Owned>(take answer: Answer<T>) -> Rule<T> {
  :rule(rule) = take answer else panic("no rule fits")
  rule
}

pub fn shortlist_in<T: Key + Copy + Owned>(take answer: ShortlistAnswer<T>) -> Shortlist<T> {
  :shortlist(shortlist) = take answer else panic("no rule fits")
  shortlist
}

// These two have the neighborhood and edges that most handmade cases use.
pub fn rule_from(
  examples: [Example<Char>],
  largest: Neighborhood = Neighborhood.row(1),
  edges: Edges<Char> = :filled('.'),
  symmetry: Symmetry = :asymmetric,
) -> Rule<Char> {
  rule_in(learn(examples, largest, edges, symmetry: symmetry))
}

pub fn shortlist_from(
  examples: [Example<Char>],
  largest: Neighborhood = Neighborhood.row(1),
  edges: Edges<Char> = :filled('.'),
  symmetry: Symmetry = :asymmetric,
) -> Shortlist<Char> {
  shortlist_in(learn_shortlist(examples, largest, edges, symmetry: symmetry))
}

// Each rule's family, neighborhood and length.
pub fn summary(shortlist: Shortlist<Char>) -> List<(Family<Char>, Neighborhood, Int)> {
  shortlist.entries.map(entry => (entry.rule.family, entry.rule.neighborhood, entry.length))
}

// Each question's picture and number of cells, and then what each rule says there.
pub fn asked(result: ShortlistForecast<Char>) -> List<Text> {
  result.questions.map(question => {
    outcomes = question.outcomes.map(outcome => "{outcome else '?'}").join("")
    "{question.picture()} {question.blocked_cells} {outcomes}".replace("\n", "/")
  })
}
