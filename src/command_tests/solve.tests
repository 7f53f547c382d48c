// `solve`, and the ends that it shares with `finish --at-least`.
import server/scenarios { CommandResult, run_command }
import ./helpers { castle, corridor, expect_error, with_sketch }

test "solve prints the answer key once the route is decided" with scenarios {
  stdout = """
         A     B     C     D
      +     +-----+-----+-----+
    1 |  S        ?     ?     |
      +  *  +-----+  ?  +  ?  +
    2 |  *  ?  *  *  *  |     |
      +  *  +  *  +  *  +  ?  +
    3 |  *  *  *  ?  *  *  F
      +-----+-----+-----+-----+

    The route from S to F has 8 squares.
    A1 A2 A3 B3 B2 C2 C3 D3

    """
  with_sketch(castle, () => {
    expect_error("solve sketch", 1, "the route isn't decided yet")
    expect run_command("route sketch A1 a3 B3 B2 C2 C3 D3").exit_code == 0
    expect run_command("solve sketch") == CommandResult { stdout }
  })
}

test "the key's route may use undecided gaps that are certain, and keeps marks" with scenarios {
  input = "+---+---+---+\n| f ?key?   |\n+---+   + ? +\n| s ?   ?   |\n+---+---+---+\n"
  stdout = """
          A       B       C
      +-------+-------+-------+
    1 |   f   *  key  ?       |
      +-------+   *   +   ?   +
    2 |   s   *   *   ?       |
      +-------+-------+-------+

    The route from S to F has 4 squares.
    A2 B2 B1 A1

    """
  with_sketch("", () => {
    expect run_command("solve -", input: input) == CommandResult { stdout }
  })
}

test "an end's letter may be anywhere in its square, and in either case" with scenarios {
  with_sketch(corridor(each("F  ?Sam?  s", "  f?S S?S  ")), () => {
    expect run_command("solve sketch").stdout.ends_with(" has 3 squares.\nC1 B1 A1\n")
  })
}

test "solve and --at-least need one S and one F, before they ask whether a maze fits"
    with scenarios {
  squares = each("   ?   ?   ", " S ?   ?Fox", "SF ?   ? F ", " S ?s  ? F ", " S ? F |  f")
  with_sketch(corridor(squares), () => {
    expect_error("solve sketch", 2, "one square must be marked S and one F")
    expect_error("finish sketch --at-least 2", 2, "one square must be marked S and one F")
  })
}

test "if no maze fits there's no route, even between ends that are joined" with scenarios {
  with_sketch(corridor(" S   F |   "), () => {
    expect run_command("finish sketch").exit_code == 1
    expect run_command("solve sketch") == run_command("finish sketch")
    expect run_command("finish sketch --at-least 3") == run_command("finish sketch")
  })
}
