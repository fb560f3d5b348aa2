// These tests run the real main on a simulated machine.
import server/scenarios { CommandResult, run_command }

const small_case = """
  ornament bend 12x12 quantity 4
    stem 1 M 6 12 V 6 H 12
  ornament rule 12x12 quantity 4
    stem 1 M 0 6 H 12
  spacer 12x12 quantity 3
  """

const handed_case = """
  ornament left 12x12 quantity 2
    stem 1 M 0 0 L 6 6 H 9
  ornament right 12x12 quantity 1
    mirror of left
  ornament odd 12x6 quantity 5
    dot 2 2 1
  spacer 6x6 quantity plenty
  """

fn with_tool(scene: fn()) {
  scenarios.run(
    main,
    autostart: false,
    files: [("small", small_case), ("handed", handed_case), ("bad", "\nornament a 6x6 quantity 1")],
    scene,
  )
}

fn refusal(exit_code: u8, message: Str) -> CommandResult {
  CommandResult { exit_code, stderr: "fleurons: {message}\n" }
}

test "inspect lists tips and pairs" with scenarios {
  with_tool(() => {
    expect run_command("inspect small").stdout.lines() == [
      "bend 12x12: 4, its own mirror image",
      "  reaches right at 6, bottom at 6",
      "rule 12x12: 4, its own mirror image",
      "  reaches left at 6, right at 6",
      "spacer 12x12: 3",
    ]
    expect run_command("inspect handed").stdout.lines() == [
      "left 12x12: 2, pairs with right",
      "  reaches top left corner",
      "right 12x12: 1, pairs with left",
      "  reaches top right corner",
      "odd 12x6: 5, no mirror image",
      "  reaches no edge",
      "spacer 6x6: plenty",
    ]
  })
}

test "a case that can't be read is refused" with scenarios {
  with_tool(() => {
    expect run_command("inspect x") == refusal(2, "\"x\": no such file or folder")
    expect run_command("inspect bad") == refusal(2, "line 2: a has no strokes")
  })
}
