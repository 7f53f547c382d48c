# Notes

## Open questions
- **May the outer wall have openings?** SPEC.md doesn't say, but a child's maze usually has a way in and a way out. Such doors are accepted and kept. A route never leaves the paper, so they don't change the count, and the outer wall can't be undecided.
- **Where does a choice go?** It's saved in the sketch's own file, so that the file keeps up with the paper.
- **May a choice overrule what's drawn?** No. The wall or opening has to be erased first, so a mistyped square can't undo the child's work.

## Rules that always hold
1. A finished maze keeps every wall and opening that we drew.
2. A finished maze has exactly one route between any two squares.
3. A choice that leaves no maze is refused with the reason, and our sketch stays as it was. Any other choice for an undecided gap is accepted, and changes only that gap.
4. The count is exactly the number of perfect mazes that fit our sketch, however large it is.
5. Each gap's open and closed counts add up to the total.
6. Every maze that fits is as likely to be picked as any other.
