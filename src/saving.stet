// The work of each command that changes a sketch's file. Each saves first, and then prints.
import io
import ./answers
import ./choosing { Choice, Refusal }
import ./drawing { Drawing }
import ./grid { Grid }
import ./perfect { has_perfect_completion }
import ./report
import ./settling { Clash, Percent }
import ./sketch { Sketch }
import ./tree { Obstacle }

pub type SavedButNotShown { cause: io.Error }

pub fn SavedButNotShown.describe(self) -> Text {
  "the sketch was saved, but couldn't be shown: {@cause.unquoted()}"
}

pub fn choose(path: Path, choice: Choice) {
  paper = save_choice(path, choice)

  // An erasure has succeeded even if there's still no maze to give odds for.
  print_after_save(answers.odds(paper) catch obstacle { report.no_mazes(obstacle) })
}

pub fn settle(path: Path, percent: Percent) { print_after_save(save_settled(path, percent)) }

fn print_after_save(text: Str) {
  io.write_stdout(text) catch cause { fail SavedButNotShown { cause } }
}

fn save_choice(path: Path, choice: Choice) -> Drawing {
  claim never uses files except [io.update]

  // It returns the drawing that it wrote, and never the empty one below.
  claim if succeeds {
    last Drawing.text(written) returned _ and identical(written, result)
  }

  // `io.update` has no result, so its closure has to fill this in.
  var paper = Drawing { sketch: Sketch.blank(Grid { rows: 1, columns: 1 }) }
  io.update(path, contents => {
    claim if succeeds { has_only_choice_made(contents, result, choice) }
    claim is_judged_by_apply(choice, succeeds)
    claim if fails Refusal(reason) { is_refusal_from_apply(choice, reason) }

    paper = parse_file(path, contents)
    paper.sketch = choosing.apply(paper.sketch, choice)
    paper.text().into_bytes()
  })

  paper
}

// Returns what to print, which is worked out before the save.
fn save_settled(path: Path, percent: Percent) -> Text {
  claim never uses files except [io.update]

  var output = ""
  io.update(path, contents => {
    claim if succeeds { is_only_settled(contents, result, percent) }
    claim is_judged_by_settle(percent, succeeds)
    claim if fails Clash(clash) { is_clash_from_settle(percent, clash) }
    claim if fails Obstacle(obstacle) { is_on_paper(obstacle) }

    var paper = parse_file(path, contents)
    before = replace(edit paper.sketch, settling.settle(paper.sketch, percent))
    chart = answers.odds(paper) catch _ { panic("settling leaves a maze") }
    output = "{report.drawn_line(before, paper.sketch)}\n{chart}"
    paper.text().into_bytes()
  })

  output
}

fn parse_file(path: Path, contents: [u8]?) -> Drawing {
  drawing.parse(contents else fail io.error(path, :missing))
}

// What's saved is the drawing that was read, with nothing changed but the gaps that were named.
// Unless one is erased, some perfect maze still fits, and nothing drawn is lost.
spec fn has_only_choice_made(contents: [u8]?, saved: [u8], choice: Choice) -> Bool {
  any drawing.parse(text) returned before {
    any Drawing.text(after) returned written {
      contents == text
        and saved == written.bytes
        and choice.turns(before.sketch, after.sketch)
        and after.keeps_doors_and_marks_of(before)
        and if choice is not :gap(_, _, :undecided) { safely_adds_to(before.sketch, after.sketch) }
    }
  }
}

// What's saved is the drawing that was read, with nothing changed but the gaps that were settled.
// Some perfect maze still fits, and nothing drawn is lost.
spec fn is_only_settled(contents: [u8]?, saved: [u8], percent: Percent) -> Bool {
  any drawing.parse(text) returned before {
    any Drawing.text(after) returned written {
      contents == text
        and saved == written.bytes
        and (any settling.settle(sketch, asked) returned settled {
          sketch == before.sketch and asked == percent and after.sketch == settled
        })
        and after.keeps_doors_and_marks_of(before)
        and safely_adds_to(before.sketch, after.sketch)
    }
  }
}

spec fn safely_adds_to(before: Sketch, after: Sketch) -> Bool {
  has_perfect_completion(after)
    and after.gaps.size == before.gaps.size
    and every i, gap in before.gaps { gap.state == :undecided or after.gaps[i] == gap }
}

// Once the drawing has been read, it's `apply` alone that accepts a choice or refuses it.
spec fn is_judged_by_apply(choice: Choice, is_accepted: Bool) -> Bool {
  after drawing.parse(_) returned before {
    is_accepted == (choosing.apply(before.sketch, choice) returned _)
  }
}

spec fn is_refusal_from_apply(choice: Choice, reason: Refusal) -> Bool {
  after drawing.parse(_) returned before {
    any choosing.apply(sketch, tried) failed Refusal(given) {
      sketch == before.sketch and tried == choice and reason == given
    }
  }
}

// Likewise, it's `settle` alone that accepts a percent or refuses it.
spec fn is_judged_by_settle(percent: Percent, is_accepted: Bool) -> Bool {
  after drawing.parse(_) returned before {
    is_accepted == (settling.settle(before.sketch, percent) returned _)
  }
}

spec fn is_clash_from_settle(percent: Percent, clash: Clash) -> Bool {
  after drawing.parse(_) returned before {
    any settling.settle(sketch, asked) failed Clash(given) {
      sketch == before.sketch and asked == percent and clash == given
    }
  }
}

// The obstacle was there before anything was settled.
spec fn is_on_paper(obstacle: Obstacle) -> Bool {
  every drawing.parse(_) returned before { obstacle.is_in(before.sketch) }
}
