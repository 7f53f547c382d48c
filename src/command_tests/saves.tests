// What becomes of the file when commands run at once, or something fails.
import server/scenarios {
  check_all_or_nothing, check_concurrent, main_host, read_file, start_command, write_file,
}
import ./helpers { blank_2_by_3, castle, expect_error, with_sketch }

// Either wall is allowed alone, but together they would cut off A1.
table Concurrent | arguments: Str {
  wall_right     | "wall sketch A1 B1"
  wall_below     | "wall sketch A1 A2"
  erase          | "erase sketch A1 B1"
  count          | "count sketch"
  route          | "route sketch A2 A1 C1"
  settle         | "settle sketch 80"
}

// On the castle, each of these is refused, fails, only prints, or changes the file and prints.
const assorted_commands: List<Text> = [
  "blank 2 2",
  "count sketch",
  "odds sketch",
  "solve sketch",
  "finish sketch",
  "finish sketch --at-least 10",
  "wall sketch A1 A2",
  "wall sketch A1 B1",
  "wall lost A1 A2",
  "open sketch A1 A2",
  "open sketch B1 B2",
  "erase sketch B1 B2",
  "erase sketch A1 B2",
  "route sketch A1 A3 B3",
  "route sketch A2 D2",
  "settle sketch 80",
  "settle sketch 60",
]

// Runs a command on the castle with nobody reading its output, so that it has to fail.
fn expect_to_tell_if_saved(command: Str) {
  process = start_command(command)
  process.close_output()
  exit_code = process.wait_for_exit(1m)
  is_changed = read_file("sketch") != castle
  expect process.stderr().contains("the sketch was saved") == is_changed
  expect exit_code == 2 or (exit_code == 1 and not is_changed)
}

test "two commands at once act as if one ran after the other" (
  first: Concurrent,
  second: Concurrent,
) with scenarios {
  with_sketch(blank_2_by_3, () => check_concurrent(first.arguments, second.arguments))
}

// Settling first opens this gap, and drawing the wall first changes which gaps are likely.
test "settle goes by the odds of the sketch that it replaces" with scenarios {
  with_sketch(castle, () => check_concurrent("settle sketch 80", "wall sketch C1 D1"))
}

test "whatever fails, the file has the old sketch or the new one" with scenarios {
  with_sketch(blank_2_by_3, () => check_all_or_nothing("wall sketch A1 B1"))
}

test "whatever fails, the file has all of a route or none of it" with scenarios {
  with_sketch(blank_2_by_3, () => check_all_or_nothing("route sketch A2 A1 C1 C2"))
}

test "whatever fails, the file has all the likely gaps or none of them" with scenarios {
  with_sketch(castle, () => check_all_or_nothing("settle sketch 80"))
}

test "an error says that the sketch was saved just when it was" with scenarios {
  with_sketch(castle, () => {
    for command in assorted_commands {
      write_file("sketch", castle)
      expect_to_tell_if_saved(command)
    }
  })
}

test "a save that fails prints nothing, and doesn't say that it saved" with scenarios {
  with_sketch(castle, () => {
    main_host().edit_disk((edit disk) => { disk.free_bytes = 0 })
    for command in ["settle sketch 80", "wall sketch A1 A2"] {
      expect_error(command, 2, "sketch: the disk is full")
    }

    expect read_file("sketch") == castle
  })
}
