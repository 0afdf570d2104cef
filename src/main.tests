// These tests run the real main on a simulated machine.
import server/scenarios { CommandResult, run_command }

fn with_tool(scene: fn()) { scenarios.run(main, autostart: false, scene) }

fn printed(lines: [Str], exit_code: u8 = 0) -> CommandResult {
  CommandResult { exit_code, stdout: lines.join("\n") + "\n" }
}

fn refused(refusal: input.Refusal) -> CommandResult {
  CommandResult { exit_code: 2, stderr: "qform: {refusal.message}\n" }
}

test "reduce prints the representative, and how to get there" with scenarios {
  with_tool(() => {
    expect run_command("reduce 13,17,6") == printed([
      "discriminant: -23",
      "reduced: (2, 1, 3)",
      "change of variables:",
      "  x = -X + Y",
      "  y = X - 2Y",
    ])
    expect run_command("reduce 5,0,1").stdout.ends_with("  x = -Y\n  y = X\n")
    expect run_command("reduce -1,1,-1") == refused(:not_positive_definite)
  })
}

test "transform applies a change of variables" with scenarios {
  with_tool(() => {
    expect run_command("transform 2,1,3 2,1,1,1")
      == printed(["discriminant: -23", "transformed: (13, 17, 6)"])
    expect run_command("transform 2,1,3 -1,0,0,-1")
      == printed(["discriminant: -23", "transformed: (2, 1, 3)"])
    expect run_command("transform 2,1,3 0,1,1,0") == refused(:wrong_determinant)
    expect run_command("transform 2,1,3 1,0,1") == refused(:not_a_change)
  })
}

test "equivalent gives a change of variables, or the reason that there's none" with scenarios {
  with_tool(() => {
    expect run_command("equivalent 2,1,3 13,17,6")
      == printed(["equivalent", "change of variables:", "  x = -2X - Y", "  y = -X - Y"])
    expect run_command("equivalent 13,17,6 2,-1,3")
      == printed(["not equivalent: they reduce to (2, 1, 3) and (2, -1, 3)"], exit_code: 1)
    expect run_command("equivalent 1,0,1 1,1,1")
      == printed(["not equivalent: their discriminants are -4 and -3"], exit_code: 1)
  })
}

test "a wrong command line exits with 2" with scenarios {
  with_tool(() => {
    expect run_command(each("", "transform", "frobnicate 1,1,1")).exit_code == 2
    expect run_command("--help").stdout.contains("A,B,C")
  })
}
