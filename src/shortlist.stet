// The shortest rule and its rivals, which fit the same examples.

import ./evidence { Example }
import ./grid { Edges, Grid }
import ./neighborhood { Neighborhood }
import ./rule { Rule, tabulate }
import ./search { Design }

pub type RuleCount = Size where it >= 1

// NOTES.md defines the length.
pub data ListedRule<T: Key + Copy + Owned> { rule: Rule<T>, length: Int }

pub type Shortlist<T: Key + Copy + Owned> {
  // The best is first.
  pub readonly entries: List<ListedRule<T>>,
  // Whether a rival was left out for lack of room.
  pub readonly is_cut_short: Bool,
  pub readonly largest: Neighborhood,
  pub readonly edges: Edges<T>,
}
  claim @entries.size > 0

// Fills in the tables of the first few designs.
internal fn Shortlist.of_designs(
  designs: [Design<T>],
  max_rules: RuleCount,
  examples: [Example<T>],
  largest: Neighborhood,
  edges: Edges<T>,
) -> Shortlist<T> {
  proved require designs.size > 0
  proved require every design in designs { design.is_sound(examples, largest, edges) }

  entries = designs.first_items(max_rules).map(design => ListedRule {
    rule: tabulate(examples, design.family, design.neighborhood, edges),
    length: design.length,
  })

  Shortlist { entries, is_cut_short: designs.size > max_rules, largest, edges }
}

// Returns the next generation, in which a cell has a value just if every listed rule gives it that
// value. Each rule uses `unknown_is_one_of` as Rule.step says, before they're compared.
pub fn Shortlist.step(self, grid: Grid<T>, unknown_is_one_of: [T] = []) -> Grid<T> {
  var agreed = @entries[0].rule.step(grid, unknown_is_one_of)
  for rival in @entries[1..] {
    agreed = agreed.in_common_with(rival.rule.step(grid, unknown_is_one_of))
  }

  agreed
}

ListedRule<T: Key + Copy + Owned + Shown> is Shown {
  fn text(self) -> Text {
    neighbors = @rule.neighborhood.offsets.map(offset => "{offset}").join(", ")
    "length {@length}, neighbors [{neighbors}]: {@rule}"
  }
}

Shortlist<T: Key + Copy + Owned + Shown> is Shown {
  fn text(self) -> Text {
    var lines = @entries.map(entry => "{entry}")
    if @is_cut_short { lines.push("The list was cut short.") }
    lines.join("\n")
  }
}
