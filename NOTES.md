# Notes
README.md defines the terms. "The rule" is the one that `learn` returns, or any rule on a shortlist.

## Rules that must always hold
1. The rule reproduces every fully observed transition that I drew, and so does a shortlist's step.
2. The rule never contradicts a cell that I drew, even one with unknown cells near it. Stepping a
   before grid that I drew gives each drawn cell its drawn value or unknown, whatever I say the
   unknown cells can be.
3. I'm only told that no rule fits if I drew two identical neighborhoods with different outcomes,
   and I'm shown both.
4. No cell is guessed. A new cell has a value only if I drew its situation with that outcome, and
   is otherwise marked unknown. A shortlist gives it a value only if all its rules give that one.
5. The rule looks only at neighbors that I allowed, and couldn't do without any one of them. A
   symmetric rule keeps or drops a neighbor together with its mirror images and turns, and couldn't
   do without any one such set. Dropping several together is sought only as far as the effort
   reaches.
6. A rule's forecast never asks me to draw a situation that the rule already covers, or the same one
   twice.
7. Saying what the unknown cells can be never changes a cell that's decided without it.
8. If any rule that fits my drawings decides a drawn cell, the rule decides one too, at any effort.
9. A shortlist's forecast that's allowed a question has one whenever it steps an untried cell, and
   my answer to any question sticks. Once I add it and learn again, with the same largest
   neighborhood, that picture is never asked about again and never gets another value. If all of
   its largest neighborhood is known, it gets my answer. No answers to one forecast's questions,
   one each, can cause a conflict.
10. With a rule or a shortlist that has my symmetry, turning or flipping a grid that way and then
    stepping it gives the same as stepping it and then turning or flipping it, unknown cells
    included.
11. I get the shortest rule and every rival wherever README.md promises them, whatever the edges.
12. A symbol that I see as one is never read as several cells.

## Other rules
### Drawings and conflicts
- The caller says what lies past a grid's edges. There's no default, since that would be a guess.
- A cell with unknown neighbors is evidence for any rule that doesn't look at those neighbors.
- The conflict that's shown is the first in reading order. Examples and positions count from 0.
- A symbol is what Unicode calls an extended grapheme cluster. So a tab, a lone CR or a zero-width
  space is a cell of its own.

### Choosing rules
- A rule's length is its situations, plus its neighbors (a symmetric set counts once), plus the
  distinct drawn cells that it can't decide because it looks at an unknown one. Ties go to fewer
  cells, then the simpler family, then less symmetry. Two drawn cells are distinct if they differ in
  their outcome or anywhere in the largest neighborhood.
- Rule 5 comes before length. However short a rule is, it's left out if its family also fits some
  part of its neighborhood that has the same symmetry.
- A rule that counts one value counts one that I drew, as an outcome or an allowed neighbor.
- Naming a symmetry changes no length, tie, spare neighbor or conflict.
- Whether a search is large, and so passes over shapes, depends on the drawings, the neighborhood
  and the effort, and never on the clock, the margin or the named symmetry. So it can miss a rival
  that's over twice as long as the first rule, however wide the margin.
- Two rules that only a value that I haven't drawn could tell apart are both listed.
- Another form of a listed rule doesn't make a shortlist cut short, and nor does a rule past the
  margin.

### Steps
- A value that no example shows among the rule's neighbors makes each cell that looks at it unknown.
  A value that's only drawn among neighbors that include an unknown cell isn't shown in this sense.
  If the rule counts just one other value, a cell that's drawn beside it can still withhold a value.
- On a grid that wraps and is smaller than the rule, two neighbors can be the same unknown cell.
  `unknown_is_one_of` fills them in separately, which can leave a cell unknown.

### Suggestions and questions
- A suggestion or a question counts only the cells that it blocks directly, and not those that
  become unknown because of them, or for which it's just a possibility from `unknown_is_one_of`.
- A tie between suggestions goes to the one that the forecast met first.
- Two suggestions that differ in how many cells hold a value that was never shown aren't the same
  situation, even if the rule counts just one other value.
- Suggestions that block no cell are one change away from a drawn situation, or from a plain one if
  none was drawn. They use each value that the forecast could meet: in the rule's transitions, in
  the starting grid, in `unknown_is_one_of`, or past the edges if the rule can see there.
- A drawn cell that was itself unknown before tries no value. A forecast's last generation is never
  stepped, so an untried cell there isn't asked about.
- Two pictures are the same only if the same cells are unknown in them. So an answer for a picture
  with unknown cells needn't settle a cell that has more of them known.

### Printing
- A grid prints in columns, unless every cell prints as one character. An unknown cell prints as
  `?`, so use `draw` if that's also a value.
- A printed conflict lists its neighbors by offset if they'd fill less than about 1% of a picture.
- A printed shortlist that was cut short says so in one more line.
