# Notes

## Open questions
None.

## Rules that always hold
1. A finished maze has exactly one route between any two squares. It keeps our walls, openings, doors and marks.
2. The count is exactly the number of perfect mazes that fit our sketch, however large it is. Each gap's open and closed counts add up to it.
3. Every maze that fits is as likely to be picked as any other. With `--at-least`, that goes for those whose route is long enough, and no other is picked.
4. A choice is one wall, one opening, a whole route, or all that one `settle` draws. A choice or an erasure is saved whole or not at all, and changes no other gap, and no door or mark.
5. A choice that leaves no maze is refused with a reason that's true, and our sketch stays as it was. Any other is accepted, unless it overrules what's drawn.
6. `settle` only draws in undecided gaps that are likely enough, each the likelier way. At 100, it leaves the count as it was.
7. The answer key is the one route from S to F in every maze that fits our sketch.
8. Nothing is printed before a save, and a `settle` that's stopped while it's working out odds leaves our sketch as it was.
9. An error says "the sketch was saved" just when the command has saved and then can't write its output.

## Other rules

### Sketches
- A door in the outer wall doesn't change the count, since a route never leaves the paper. The outer wall can't be undecided.
- A mark is up to three ASCII characters other than `+`, `-`, `|` and `?`, so that a misplaced wall is an error and not an opening.
- The start is the square whose whole mark is S, and the end the one whose whole mark is F, in either case and anywhere in the square.
- Blank lines around a sketch, spaces at the ends of lines, CR LF and a byte-order mark are accepted, and are dropped when it's saved.
- A sketch can have up to 2^32 squares, though time or memory runs out long before that, with no warning.
- `count`, `odds`, `finish` and `solve` read standard input if the file is `-`.

### Choices
- Squares may be named in either case, and a gap's two in either order. Column AA comes after Z.
- A wall or an opening has to be erased before it's overruled, so a mistyped square can't undo the child's work. Choosing it again is accepted, as long as some maze fits.
- Erasing is never refused, even if no maze fits afterward, since mending a sketch may take several erasures.
- A route has two or more corners, and each has to differ from the one before and share its row or column. It may pass a gap twice. If it crosses walls, the reason names the first that it meets, and says to erase it.
- For `settle`, a chance of just the percent is enough. If no gap is likely enough, it succeeds. If the likely gaps don't fit together, it names the loop or the wall that they would make.
- A choice or an erasure that's accepted counts as saved, even if it had nothing to change.
- `wall`, `open`, `erase` and `route` save before they work out the new odds, so one that's stopped may have saved and printed nothing. Repeating it is harmless, whereas a second `settle` may draw more.

### Answers
- A chance is rounded to the nearest percent, with halves going up. One that would round to 0 or 100 without being certain is shown as `<1%` or `>99`.
- If any mark reaches the side of its square, all the chart's squares are two characters wider, so that no mark touches a chance.
- The answer key keeps every mark, even one on the route, or a `*` that's off it. Its route may use undecided gaps.
- A reason why no maze fits names one loop, or the smaller side of a wall that splits the sketch, listing up to eight of that side's squares. If there's both, it names the wall.
- `--at-least` takes a whole number from 1 up, even one that's more than the sketch's squares. If the route is decided and too short, it refuses at once, giving its length.
- A seed has 64 bits, so with one, most mazes of a large sketch can't come up, even a blank 8 by 8. Without it, all can.

### Exit codes
- A refusal exits with 1, and prints nothing on standard output. That covers a refused choice, `solve` on a route that isn't decided, and `--at-least` when it finds no maze that's long enough.
- If no maze fits, `count` prints 0 and the reason, and succeeds. `odds`, `settle`, `finish` and `solve` refuse with the reason.
- A wrong command line, square or file exits with 2. So does output that can't be written, as on a full disk or after `| head`.
- Mistakes come before refusals. A route's corners that are out of line exit with 2 even if an earlier run crosses a wall. `solve` and `--at-least` exit with 2 unless there's exactly one S and one F, even if no maze fits.
