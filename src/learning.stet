// Puts the steps of learning together: look for a conflict, choose a design, and fill in its table.
//
// The last two steps have a `proved require`, so they're internal to this folder. If they were
// public, each program that imports the package would have to run these proofs again.

import ./bounds { Effort }
import ./evidence { Conflict, Example, find_conflict }
import ./grid { Edges }
import ./neighborhood { Neighborhood }
import ./rule { Rule, tabulate }
import ./search { shortest_design, shortlisted_designs }
import ./shortlist { RuleCount, Shortlist }
import ./symmetry { Symmetry }

pub type Answer<T: Key + Copy + Owned> = rule(Rule<T>) | conflict(Conflict<T>)
pub type ShortlistAnswer<T: Key + Copy + Owned> = shortlist(Shortlist<T>) | conflict(Conflict<T>)

pub fn learn<T: Key + Copy + Owned>(
  examples: [Example<T>],
  largest: Neighborhood,
  edges: Edges<T>,
  effort: Effort,
  symmetry: Symmetry,
) -> Answer<T> {
  if find_conflict(examples, largest, edges) is some(conflict) { return :conflict(conflict) }
  design = shortest_design(examples, largest, edges, effort, symmetry)
  :rule(tabulate(examples, design.family, design.neighborhood, edges))
}

pub fn learn_shortlist<T: Key + Copy + Owned>(
  examples: [Example<T>],
  largest: Neighborhood,
  edges: Edges<T>,
  effort: Effort,
  margin: Size,
  max_rules: RuleCount,
  symmetry: Symmetry,
) -> ShortlistAnswer<T> {
  if find_conflict(examples, largest, edges) is some(conflict) { return :conflict(conflict) }
  designs = shortlisted_designs(examples, largest, edges, effort, symmetry, margin)
  :shortlist(Shortlist.of_designs(designs, max_rules, examples, largest, edges))
}
