# Notes

## Open questions
None.

## Rules that always hold
1. A finished maze keeps every wall and opening that we drew, and our doors and marks.
2. A finished maze has exactly one route between any two squares.
3. A choice that leaves no maze is refused with a reason that's true, and our sketch stays as it was. Any other choice for undecided gaps is accepted, and changes only the gaps that we named. All that one `settle` draws is one choice.
4. The count is exactly the number of perfect mazes that fit our sketch, however large it is.
5. Each gap's open and closed counts add up to the total.
6. Without `--at-least`, every maze that fits is as likely to be picked as any other.
7. The answer key is the one route from S to F in every maze that fits our sketch.
8. With `--at-least`, the maze's route is never too short, and all the fitting mazes that are long enough are equally likely.
9. A route that we draw is saved whole or not at all, and changes no other gap.
10. `settle` only draws in undecided gaps that are likely enough, each the likelier way. Our walls, openings, doors and marks stay.
11. Settling at 100 leaves the count as it was.
12. A `settle` that's stopped while it's working out odds leaves our sketch as it was. Its "Drew" line never comes before the save.
13. An error says "the sketch was saved" just when the command has saved and then can't write its output.

## Other rules
- A door in the outer wall doesn't change the count, since a route never leaves the paper. The outer wall can't be undecided.
- A choice can't overrule what's drawn. The wall or opening has to be erased first, so a mistyped square can't undo the child's work.
- If the output can't be written, as on a full disk or after `| head`, the command says so and exits with 2. A choice or a `settle` that was accepted counts as saved, even if it had nothing to change.
- `wall`, `open`, `erase` and `route` save before they work out the new odds, so one that's stopped may have saved and printed nothing. Repeating it is harmless, whereas a second `settle` goes by the new odds, and may draw more.
- A seed has 64 bits, so with one, most mazes of a large sketch can't come up, even a blank 8 by 8. Without it, all can.
- A sketch can have up to 2^32 squares, though time or memory runs out long before that, with no warning.
- Erasing is never refused, even if no maze fits afterward, since mending a sketch may take several erasures.
- Choosing what's already drawn is accepted, as long as some maze fits.
- If no maze fits, `count` prints 0 and the reason, and succeeds. `odds`, `settle`, `finish` and `solve` give the reason and exit with 1, as a refused choice does. A wrong command line, square or file exits with 2.
- A reason names one loop, or the smaller side of a wall that splits the sketch, listing up to eight of that side's squares. If there's both, it names the wall.
- A chance is rounded to the nearest percent, with halves going up. One that would round to 0 or 100 without being certain is shown as `<1%` or `>99`.
- A mark is up to three ASCII characters other than `+`, `-`, `|` and `?`, so that a misplaced wall is an error and not an opening.
- If any mark reaches the side of its square, all the chart's squares are two characters wider, so that no mark touches a chance.
- Blank lines around a sketch, spaces at the ends of lines, CR LF and a byte-order mark are accepted, and are dropped when a choice is saved.
- A gap's squares may be given in either order and either case. Column AA comes after Z.
- `count`, `odds`, `finish` and `solve` read standard input if the file is `-`.
- A refusal prints nothing on standard output.
- `route` takes two or more corners, anywhere in the sketch. Each has to differ from the one before and share its row or column, or it exits with 2, even if an earlier run crosses a wall. Gaps that are already open, or are passed twice, are fine.
- A route is one choice, accepted just when some maze that fits has all its gaps open. If it crosses drawn walls, the reason names the first that it meets, and says to erase it. Otherwise the reason is as for `open`.
- The start is the square whose whole mark is S, and the end the one whose whole mark is F, in either case and anywhere in the square. `solve` and `--at-least` exit with 2 unless there's exactly one of each, and only then ask whether a maze fits.
- The route is decided when every maze that fits has the same one, even if it uses undecided gaps. Otherwise `solve` exits with 1.
- The answer key keeps every mark, even one on the route, or a `*` that's off it.
- `--at-least` takes a whole number from 1 up, even one that's more than the sketch's squares, or exits with 2. It gives up with 1 after 10,000 mazes that fall short, giving the longest route that it saw, and never says that no such maze exists. If the route is decided and too short, it refuses at once with 1, giving its length.
- The same seed, sketch and `--at-least` give the same maze.
- `settle` takes a whole number from 51 to 100, with no percent sign, or exits with 2. It goes by the exact chances from before the command, and a chance of just that percent is enough.
- If the likely gaps together leave no maze, `settle` draws none of them, and exits with 1. It names the loop or the wall that they would make, and says to try a higher percent. If no gap is likely enough, it succeeds.
