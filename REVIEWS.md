# Reviews

## 2027-01-08, at 2ccd8ca
One bug, which is in speed. I found no answer that SPEC.md, README.md or NOTES.md rules out.

### What I tried
All of it ran from a separate program that added the package with `stet add`.
- 12,000 small drawings made from known rules, against a brute-force model written for this review.
  They had up to ten neighbors, two to six inks, smudges, slips, every kind of edge and every
  symmetry. The model agreed on whether there's a conflict, the rivals, their lengths and ranks,
  `is_cut_short`, `has_symmetry`, two generations with and without `unknown_is_one_of`, and the
  numbers of blocked cells. An effort of 1 kept the symmetry and decided a cell just when 300 did.
- 150 known rules in neighborhoods of 13 or 25 cells, with smudges and low efforts. Each shortlist
  kept the named symmetry, and no step contradicted a drawn cell.
- Life, a snowflake and a 16-color cycle at radii of 2 to 7, changing one argument at a time.
- Variants, records, tuples, lists, optionals and blank texts as cells. Empty grids, an empty
  neighborhood, CR LF, emoji, and the largest offsets, effort, margin and limits.
- README.md's three programs print what it shows, and a caller's `stet release` passes.

### Bug: `learn` takes minutes on a clean picture of Life at radius 3
**Input.** `learn([life(256)], Neighborhood.square(3), :wrap)`, with `life` from bench/main.stet.
That's one step of Life on 256 by 256 random cells, with the default effort.

**Right answer.** Life, in seconds. An effort of 1 returns that rule in half a second. README.md's
table gives seconds both for a wider radius and for a grid with 15 times the cells, and the benchmark
calls noise (15 s) the worst case. Nothing warns of this one.

**What it did.** It returned Life after 289 s, in a release build with nothing else running. The
first two rows are README.md's own, which took about twice as long here as it says.

| Side | Radius | Effort | Learning |
|-|-|-|-|
| 32 | 5 | 300 | 4.6 s |
| 1000 | 2 | 300 | 9.7 s |
| 256 | 2 | 300 | 3.3 s |
| 256 | 3 | 1 | 0.5 s |
| 64 | 3 | 300 | 13 s |
| 128 | 3 | 300 | 59 s |
| 256 | 3 | 300 | **289 s** |

A small drawing in many colors is slow too. Take four frames of 20 by 20 that start at random in 16
colors, where a cell takes the next color if one of the four beside it has it. With wrapping edges
and a square of radius 5, that took 70 s, against 0.2 s for the same rule at an effort of 1.

### For the owner to decide
These are allowed or look deliberate, but could hurt a user.
1. **A named symmetry can be dropped, and only `has_symmetry` says so.** The printed rule doesn't.
   This is NOTES.md's open question, but it doesn't take a drawing that breaks the symmetry. The
   frames `#....`, `##...` and `###..`, with a row of radius 1 and edges of `.`, step `...#...` to
   `..###..` with `:left_right`. Naming more symmetry, `:full`, gives the lopsided `...##..`. And for
   `..#..` becoming `.###.` on that row, `has_symmetry(:full)` is false just because a row can't be
   turned. Should the caller have to handle this as its own case of the answer?
2. **Past ten cells, the missed rule can be far shorter, and nothing says so.** Take
   `noise(12, 2, 1)` from the benchmark, and one step of a majority vote of (-2, -2), (2, -1), (1, 0),
   (-2, 1) and (0, 2), with wrapping edges. That rule's length is at most 11. With a square of radius
   2, the shortlist is one table of length 134, and isn't cut short. On `noise(12, 2, 2)` it gives 30
   cells a value, and 8 are wrong. A drawing of 24 by 24 finds the right neighbors. Should an answer
   say that the search wasn't complete?
3. **`parse_grid` splits a symbol that has several code points.** `⬜❤️⬜⬜` is five cells wide, and
   one is invisible. Learning that it becomes `⬜⬜❤️⬜`, on a row of radius 1 that wraps, succeeds.
   Stepping `⬜⬜⬜❤️` then seems to leave the heart where it was, while with `⬛` it wraps to the
   front. README.md doesn't mention this. Should it, or should such text be refused?
4. **Blank drawings erase everything, and ask nothing.** From `...` becoming `...`, the shortlist is
   one rule with no neighbors, not even the cell itself. It steps `.#x#.` to `.....`, with no
   question or suggestion. This is README.md's "Agreement isn't certainty" at its plainest. Should a
   cell whose own value was never drawn come out unknown?
5. **A picture with a very distant offset ends the program.** With (2^40, 2^40) in the largest
   neighborhood, `question.picture()` runs out of memory, as README.md warns.

## 2027-01-08, at 0137020
A second review of the same code. Two new bugs: one in speed, and a small one at the very edge of
README.md's promise of the shortest rule. The bug above is still open.

### What I tried
All of it ran from separate programs that added the package with `stet add`. `noise` is the one in
bench/main.stet, and the times below are from release builds.
- Long forecasts with `unknown_is_one_of`, for wide rules and for lists of up to 256 values.
- Drawings with one wrong cell, heavy smudges or unknown edges, and ones that contradict each other.
- 400 runs of forecasting, answering truthfully and learning again, to the end, for Life,
  Wireworld, Brian's Brain and a snowflake. Also one suggestion answered in two ways.
- 2,333 pairs of small examples, swapped and given twice. Giving them twice changed nothing, and
  swapping them listed the same rivals. On 100 scribbles, more effort never gave a longer rule.
- Votes of 13 and 25 cells, falling sand, scrolling in 256 colors and rule 30, each inside a larger
  neighborhood. Each gave the right value wherever it gave one.
- The limits of ten cells and 30 values together, and `parse_grid` on a byte order mark, blank lines,
  tabs and a lone CR.
- The demo ends on the right crystal, and a caller's `stet prove deps` passes.

### Bug 1: a forecast with `unknown_is_one_of: [0, 1]` takes minutes for a wide vote
**Input.** The before grid is 64 by 64, and fades from 0 to 1: a cell is 1 if its value in
`noise(64, 64, 1)` is below `2 * x - 32`. The after grid is one step of a majority vote over a square
of radius 3, which wraps. Learn with `Neighborhood.square(3)` and `:unknown` edges, which gives that
vote, covering all 50 counts. Then call
`forecast(rule, noise(200, 2, 2), 100, unknown_is_one_of: [0, 1])`.

**Right answer.** The same generations, in seconds. The rule has 50 situations and the list has two
values. README.md says that a list takes longer, but its figure for this is 2 s for a million
unknown cells, and this whole forecast has four million cells, most of them known.

**What it did.** It took **210 s**, against 0.7 s without the list. One step of 200 by 200 unknown
cells took 6 to 9 s, which is about 100 times README.md's figure for each cell.

A long list is slow on a small grid too. Take 256 colors, where 0 becomes 1 if any of the eight cells
around it is 1, and every other color becomes the next. From one step of 64 by 64, the rule counts
the 1s and covers 678 situations. A forecast of 100 generations of that grid took 43 s with the 256
colors listed, and 0.04 s without. Either way, every cell was unknown from the fourth generation on.

### Bug 2: with ten cells and 30 drawn values, the edges' value can hide the shortest rule
This took a drawing that was built for it, so few users will meet it.

**Input.** The largest neighborhood is the ten cells from (-4, 0) to (5, 0), the edges are
`:filled('_')`, and the effort is the default. Each example is one row, in this order. Its after grid
is unknown except at x = 4. The rows and outcomes have 30 values, and `_` isn't one of them.

| Before | Outcome at x = 4 |
|-|-|
| `abcdefghij`, `klmnopqrst`, `uvwxyzA0.` | `0` |
| `aaaaa?aaaa` | `.` |
| `aaaaaaaaaa`, `??a#a#aaaa` | `0` |
| `??a#aaaaaa` | `.` |
| For each X from `b` to `j`: `??a#aXaaaa`, `??aXa#aaaa`, `??aXaXaaaa` | `.`, `.`, `0` |

**Right answer.** The count of `#` on the left and right neighbors, of length 5. README.md promises
the shortest rule, and every rival, for "up to ten cells and drawings with up to 30 values". An
effort of 310 finds it, and so does the default with `:filled('a')`.

**What it did.** The shortlist began with the count of each value on those two cells, of length 26.

### For the owner to decide
These are allowed or look deliberate, but could hurt a user.
1. **The questions often run out on a wrong rule.** I drew one step of Life on `noise(5, 2, seed)`,
   for the odd seeds from 1 to 99, with a square of radius 1 and wrapping edges. Then I ran README.md's
   loop on ten generations of `noise(30, 2, seed + 1)`, and answered truthfully. In 31 of the 50, it
   ended with no question, no unknown cell and a wrong picture. From drawings of 8 by 8, 7 did. With
   seed 1, the one listed rule ignores the cell itself, and 414 of 900 cells are wrong. README.md says
   "Agreement isn't certainty", but not that it's this common. Should a shortlist also ask about
   neighbors that it has dropped?
2. **One slip of the pen gives a conflict at radius 1, but a memorized table at radius 2.** Flip the
   cell at (2, 4) in the after grid of `life(64)`. At radius 2 the shortlist is one table of length
   1,060, where Life's is about 20, and it gives 5 cells of `noise(64, 2, 2)` a wrong value. Nothing
   points to the slip. Should an answer show the few cells that keep a far shorter rule from fitting?
3. **Answering a suggestion again, differently, silently voids both answers.** In README.md's first
   program, answer `.##` with `.`, and then add the answer `#` too, as someone who changes their mind
   might. There's no conflict. The rule widens to five cells, so that it decides neither answer, and
   asks about `...##` and `..###`. Should two such answers be shown as a conflict?
4. **The order of the examples can change `learn`'s rule.** Take `0130` becoming `1101`, and `1102`
   becoming `1011`, with a row of radius 2 that wraps. In that order the rule counts 0s, and swapped
   it counts 2s, and they give some cells different values. 28 of my 2,333 pairs stepped differently
   when swapped. NOTES.md's order of ties doesn't settle this one. Should it?
5. **Learning is slow on a small, clean drawing too, if the radius is generous.** Four frames of 13
   by 13 of the demo's crystal, with a square of radius 12, took about 70 s, against 0.2 s for the
   same first rule at an effort of 1. It may be the first review's bug again, so try it with any fix.
