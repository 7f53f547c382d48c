# Reviews

## 2027-01-08, at 17ae1f0

One bug, of speed. I saw no wrong answer, panic or lost sketch.

### Bug: `finish --at-least` takes minutes on a winding A4 sketch
This is an A4 page with a wall under every second row. Each wall stops one square short, at alternate ends.

    out/mazes blank 42 59 | sed -e '2s/^|   /| S /; 84s/   |$/ F |/' \
      -e '5~8s/ ? +/---+/g; 5~8s/---+$/ ? +/; 9~8s/ ? /---/2g; 85s/ ? /---/' > winding.txt
    out/mazes finish winding.txt --at-least 1700

**Right answer:** a maze, or giving up, in seconds. README.md says that giving up takes "about 12 seconds on an A4 page", and someone who wants a long route could well draw such walls. The sketch is just 21 blank strips of 2 by 59 in a chain, and giving up on one strip takes 1.6 s, so about half a minute would do for them all.

**What it did:** the release build had printed nothing after 9.5 minutes, when I stopped it. With `--seed 1`, it gave up after 3 min 52 s. Succeeding is slow too: `--at-least 1660 --seed 1` took 62 s. The same pattern at 30 by 30 took 87 s to give up. On the same machine, a blank A4 page gives up in 14 s, or 8 s with a seed.

### For the owner to decide
README.md or NOTES.md names each of these, so I don't count them as bugs. I tried each.
- **A row that's typed short becomes openings, with no warning.** Cut line 2 of the castle to `| S     ?`, and `count` says 166 in place of 205, and `finish` prints a maze with a new door on the right.
- **`settle` draws nothing if the likely gaps can't all go together,** though the ticket says to draw each. A blank 2 by 2 is refused at 75. It isn't only at low percents: an A4 maze with 95% of its walls drawn, and none of its openings, was refused at 90, which is the ticket's own use. The reason names a loop that isn't on the paper yet, and doesn't suggest a higher percent.
- **A `settle` that reports a failure may have been saved.** `settle FILE 80 > /dev/full` only says that the disk is full, but the castle has gone from 205 mazes to 49. Trying again goes by the new odds, and there's no undo but erasing each gap.
- **Very large sketches run on with no warning.** I stopped `finish` after 150 s on a blank 1 by 100,000, and on a 1000 by 1000 with all its walls drawn and none of its openings. Just one maze fits each. `count` took 99 s on the second. Neither is the spec's small maze.

### What I tried
- 2,000 random sketches of up to 7 by 7, with doors and marks such as `5%`, `yes` and `SF`, against a separate exact determinant. That covered `count`, the chart and table of `odds`, `wall`, `open`, `erase`, `route`, `solve`, `finish` and `--at-least`, and 5,726 runs of `settle`, at 51, at 100 and on both sides of a gap's exact chance. Every answer and saved file agreed.
- 3,000 damaged copies of the castle, the castle cut at every byte, two sketches in one file, CR LF, the program's output piped back in, and 14 odd spellings of a percent.
- Saving through symbolic, hard and dangling links, and to a folder, a pipe and a missing file. Also 34 commands at once on one file, a file replaced during `settle`, and killing `settle`.
- Speed: `settle` took 17.7 s on a blank A4 page, where `odds` took 9.1 s.
- I read the code that picks a maze, but didn't measure its fairness again.

### What's called proved
In a scratch copy, each of these slips left all 134 claims proved. The committed program has none of them.
- `erase` refuses a sketch that no maze fits, though README.md called it proved that erasing is always accepted.
- `solve` panics on a route that's decided.
- `--at-least` throws away 9,999 of its tries without measuring them.
- `finish` ignores `--at-least` when it's given a seed.
- `settle` prints the odds from before it drew anything.

## 2027-01-08, at f54ee43

A second look at the same code, where the review above didn't look. I found no new bug, and saw no wrong answer, panic or lost sketch. Two of its findings reach further than it says.

### The slow `--at-least` is still there, and needs no special pattern
This is an ordinary late sketch on an A4 page. It has the walls of a random maze, except along one line, and none of its openings.

    out/mazes blank 42 59 | out/mazes finish - --seed 1 |
      sed -e '2~2s/    /   ?/g; 3~2s/   / ? /g; 43s/---/ ? /g' \
        -e '2s/^|   /| S /; 84s/   |$/ F |/' > late.txt
    out/mazes finish late.txt --at-least 1000

**Right answer:** giving up in seconds, as README.md says. After `settle late.txt 100`, just the same mazes fit, and the same command gives up in 4 s.

**What it did:** it gave up after 80 s, where a blank A4 page took 12 s. Three other mazes with 95% to 99% of their walls drawn took 54 to 63 s. These times are from `stet build`.

### For the owner to decide
- **A `settle` that's stopped with Ctrl-C may have been saved, with nothing printed.** NOTES.md only gives this for output that can't be written. On a blank A4 page, `settle FILE 65` takes about 19 s. Stopped after 14 s, it had changed the file, and typing it again drew 8 walls that a single run doesn't draw.

### What I tried
- Fairness: about 150,000 runs of `finish` on 16 half-drawn sketches of up to 6 by 6 and 3 by 8, against a list of all their mazes. That was with and without `--at-least`, and with no seed, consecutive seeds and seeds 2^32 apart. Every maze that should come up did, no other did, and all six chi-squared totals were within 1.6 standard deviations.
- Larger sketches: 120 half-drawn ones, such as 20 by 28, 120 by 3 and 2 by 710, against a separate determinant modulo a prime. The totals agreed, and so did both counts and the saved `wall` for up to four gaps of each. Every chance was rounded correctly and under the right column, even past ZZ.
- Speed: `count`, `odds`, `settle`, `finish` and `solve` on 16 patterns of A4 page, such as combs, blocks and partly drawn mazes. `odds` was never slower than on a blank page, and `settle` took about twice as long as `odds`.
- Saving: editing the file in place, or moving or deleting it, during `settle`, a write that's cut short, and closed standard streams. Also file modes, and names that are 255 bytes long or aren't UTF-8. I ran as root, so I couldn't try a file that I may not write.
- Ctrl-C, SIGTERM and SIGHUP each stop it at once. A stopped `settle` can leave a hidden file, which the next save removes.
- Reading: a terminal, pipes that stall for 70 s in either direction, UTF-16, tabs, an indented sketch, each line left out, and a 1 by 1. Also odd and extreme values of `--seed` and `--at-least`.

I didn't check again what README.md calls proved.
