// Puts counts into words.
import big { Nat }

pub fn total_line(total: Nat) -> Text {
  if total.to_u64() == 1 { return "1 perfect maze fits this sketch.\n" }
  "{with_commas(total)} perfect mazes fit this sketch.\n"
}

fn with_commas(number: Nat) -> Text { number.decimal().with_commas() }

expect total_line(Nat.from_u64(1)) == "1 perfect maze fits this sketch.\n"
expect total_line(Nat.from_u64(100_352)) == "100,352 perfect mazes fit this sketch.\n"
