# Notes

## Open questions
- **May the outer wall have openings?** SPEC.md doesn't say, but a child's maze usually has a way in and a way out. Such doors are accepted and kept. A route never leaves the paper, so they don't change the count, and the outer wall can't be undecided.
- **Where does a choice go?** It's saved in the sketch's own file, so that the file keeps up with the paper.
- **May a choice overrule what's drawn?** No. The wall or opening has to be erased first, so a mistyped square can't undo the child's work.
- **Should lost output have its own exit code?** If the output can't be written, as on a full disk or after `| head`, the command says so and exits with 2, like a wrong input. A choice has been saved by then, and the message doesn't say that. Repeating the choice is harmless.
- **May a row of squares end early?** Yes, and it goes on with openings, since editors drop the spaces before a door on the right. So a row that's left half typed is counted with no warning. Requiring the right wall would catch that, but rule out doors there.
- **Is `--seed` fair enough?** A seed has 64 bits, so with one, most mazes of a large sketch can't come up, even a blank 8 by 8. Without it, all can. The alternative is a seed of any length.
- **Should there be a smaller limit on size?** A sketch can have up to 2^32 squares, though time or memory runs out long before that, with no warning. `blank 3000 3000` already takes half a gigabyte.

## Rules that always hold
1. A finished maze keeps every wall and opening that we drew, and our doors and marks.
2. A finished maze has exactly one route between any two squares.
3. A choice that leaves no maze is refused with a reason that's true, and our sketch stays as it was. Any other choice for an undecided gap is accepted, and changes only the gap between the two squares that we named.
4. The count is exactly the number of perfect mazes that fit our sketch, however large it is.
5. Each gap's open and closed counts add up to the total.
6. Every maze that fits is as likely to be picked as any other.

## Other rules
- Erasing is never refused, even if no maze fits afterward, since mending a sketch may take several erasures.
- Choosing what's already drawn is accepted, as long as some maze fits.
- If no maze fits, `count` prints 0 and the reason, and succeeds. `odds` and `finish` give the reason and exit with 1, as a refused choice does. A wrong command line, square or file exits with 2.
- A reason names one loop, or the smaller side of a wall that splits the sketch, listing up to eight of that side's squares. If there's both, it names the wall.
- A chance is rounded to the nearest percent, with halves going up. One that would round to 0 or 100 without being certain is shown as `<1%` or `>99`.
- A mark is up to three ASCII characters other than `+`, `-`, `|` and `?`, so that a misplaced wall is an error and not an opening.
- If any mark reaches the side of its square, all the chart's squares are two characters wider, so that no mark touches a chance.
- Blank lines around a sketch, spaces at the ends of lines, CR LF and a byte-order mark are accepted, and are dropped when a choice is saved.
- A gap's squares may be given in either order and either case. Column AA comes after Z.
- `count`, `odds` and `finish` read standard input if the file is `-`.
