# Reviews

## 2027-01-08, at 2ccd8ca
One bug, which is in speed. I found no answer that SPEC.md, README.md or NOTES.md rules out.

### What I tried
All of it ran from a separate program that added the package with `stet add`.
- 12,000 small drawings made from known rules, against a brute-force model written for this review.
  They had up to ten neighbors, two to six inks, smudges, slips, every kind of edge and every
  symmetry. The model agreed on whether there's a conflict, the rivals, their lengths and ranks,
  `is_cut_short`, `has_symmetry`, two generations with and without `unknown_is_one_of`, and the
  numbers of blocked cells. An effort of 1 kept the symmetry and decided a cell just when 300 did.
- 150 known rules in neighborhoods of 13 or 25 cells, with smudges and low efforts. Each shortlist
  kept the named symmetry, and no step contradicted a drawn cell.
- Life, a snowflake and a 16-color cycle at radii of 2 to 7, changing one argument at a time.
- Variants, records, tuples, lists, optionals and blank texts as cells. Empty grids, an empty
  neighborhood, CR LF, emoji, and the largest offsets, effort, margin and limits.
- README.md's three programs print what it shows, and a caller's `stet release` passes.

### Bug: `learn` takes minutes on a clean picture of Life at radius 3
**Input.** `learn([life(256)], Neighborhood.square(3), :wrap)`, with `life` from bench/main.stet.
That's one step of Life on 256 by 256 random cells, with the default effort.

**Right answer.** Life, in seconds. An effort of 1 returns that rule in half a second. README.md's
table gives seconds both for a wider radius and for a grid with 15 times the cells, and the benchmark
calls noise (15 s) the worst case. Nothing warns of this one.

**What it did.** It returned Life after 289 s, in a release build with nothing else running. The
first two rows are README.md's own, which took about twice as long here as it says.

| Side | Radius | Effort | Learning |
|-|-|-|-|
| 32 | 5 | 300 | 4.6 s |
| 1000 | 2 | 300 | 9.7 s |
| 256 | 2 | 300 | 3.3 s |
| 256 | 3 | 1 | 0.5 s |
| 64 | 3 | 300 | 13 s |
| 128 | 3 | 300 | 59 s |
| 256 | 3 | 300 | **289 s** |

A small drawing in many colors is slow too. Take four frames of 20 by 20 that start at random in 16
colors, where a cell takes the next color if one of the four beside it has it. With wrapping edges
and a square of radius 5, that took 70 s, against 0.2 s for the same rule at an effort of 1.

### For the owner to decide
These are allowed or look deliberate, but could hurt a user.
1. **A named symmetry can be dropped, and only `has_symmetry` says so.** The printed rule doesn't.
   This is NOTES.md's open question, but it doesn't take a drawing that breaks the symmetry. The
   frames `#....`, `##...` and `###..`, with a row of radius 1 and edges of `.`, step `...#...` to
   `..###..` with `:left_right`. Naming more symmetry, `:full`, gives the lopsided `...##..`. And for
   `..#..` becoming `.###.` on that row, `has_symmetry(:full)` is false just because a row can't be
   turned. Should the caller have to handle this as its own case of the answer?
2. **Past ten cells, the missed rule can be far shorter, and nothing says so.** Take
   `noise(12, 2, 1)` from the benchmark, and one step of a majority vote of (-2, -2), (2, -1), (1, 0),
   (-2, 1) and (0, 2), with wrapping edges. That rule's length is at most 11. With a square of radius
   2, the shortlist is one table of length 134, and isn't cut short. On `noise(12, 2, 2)` it gives 30
   cells a value, and 8 are wrong. A drawing of 24 by 24 finds the right neighbors. Should an answer
   say that the search wasn't complete?
3. **`parse_grid` splits a symbol that has several code points.** `⬜❤️⬜⬜` is five cells wide, and
   one is invisible. Learning that it becomes `⬜⬜❤️⬜`, on a row of radius 1 that wraps, succeeds.
   Stepping `⬜⬜⬜❤️` then seems to leave the heart where it was, while with `⬛` it wraps to the
   front. README.md doesn't mention this. Should it, or should such text be refused?
4. **Blank drawings erase everything, and ask nothing.** From `...` becoming `...`, the shortlist is
   one rule with no neighbors, not even the cell itself. It steps `.#x#.` to `.....`, with no
   question or suggestion. This is README.md's "Agreement isn't certainty" at its plainest. Should a
   cell whose own value was never drawn come out unknown?
5. **A picture with a very distant offset ends the program.** With (2^40, 2^40) in the largest
   neighborhood, `question.picture()` runs out of memory, as README.md warns.
