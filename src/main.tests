// These tests run the real main on a simulated machine.
import server/scenarios { CommandResult, run_command }

fn with_tool(scene: fn()) { scenarios.run(main, autostart: false, scene) }

fn printed(lines: [Str], exit_code: u8 = 0) -> CommandResult {
  CommandResult { exit_code, stdout: lines.join("\n") + "\n" }
}

fn refused(refusal: input.Refusal) -> CommandResult {
  CommandResult { exit_code: 2, stderr: "qform: {refusal.message}\n" }
}

test "reduce prints the representative, and how to get there" with scenarios {
  with_tool(() => {
    expect run_command("reduce 13,17,6") == printed([
      "discriminant: -23",
      "reduced: (2, 1, 3)",
      "change of variables:",
      "  x = -X + Y",
      "  y = X - 2Y",
    ])
    expect run_command("reduce 5,0,1").stdout.ends_with("  x = -Y\n  y = X\n")
    expect run_command("reduce -1,1,-1") == refused(:not_positive_definite)
  })
}

test "transform applies a change of variables" with scenarios {
  with_tool(() => {
    expect run_command("transform 2,1,3 2,1,1,1")
      == printed(["discriminant: -23", "transformed: (13, 17, 6)"])
    expect run_command("transform 2,1,3 -1,0,0,-1")
      == printed(["discriminant: -23", "transformed: (2, 1, 3)"])
    expect run_command("transform 2,1,3 0,1,1,0") == refused(:wrong_determinant)
    expect run_command("transform 2,1,3 1,0,1") == refused(:not_a_change)
  })
}

test "equivalent gives a change of variables, or the reason that there's none" with scenarios {
  with_tool(() => {
    expect run_command("equivalent 2,1,3 13,17,6")
      == printed(["equivalent", "change of variables:", "  x = -2X - Y", "  y = -X - Y"])
    expect run_command("equivalent 13,17,6 2,-1,3")
      == printed(["not equivalent: they reduce to (2, 1, 3) and (2, -1, 3)"], exit_code: 1)
    expect run_command("equivalent 1,0,1 1,1,1")
      == printed(["not equivalent: their discriminants are -4 and -3"], exit_code: 1)
  })
}

test "compose prints each step's substitution" with scenarios {
  with_tool(() => {
    // This is the identity of Brahmagupta and Fibonacci.
    expect run_command("compose 1,0,1 1,0,1") == printed([
      "discriminant: -4",
      "(1, 0, 1) at (x, y) * (1, 0, 1) at (z, w) = (1, 0, 1) at (X, Y)",
      "  X = xz - yw",
      "  Y = xw + yz",
      "product: (1, 0, 1)",
    ])
    cube = run_command("compose 2,1,3 13,17,6 2,1,3").stdout
    expect cube.contains("\n(2, -1, 3) at (x, y) * (2, 1, 3) at (z, w) = (1, 1, 6) at (X, Y)\n")
    expect cube.ends_with("product: (1, 1, 6)\n")

    expect run_command("compose 2,1,3 2,1,3 1,0,1") == refused(:mixed_discriminants)
    expect run_command("compose 1,0,3 2,2,2") == refused(:not_primitive)
    expect run_command("compose 2,2,2 1,0,3") == refused(:not_primitive)
    expect run_command("compose 2,1,3").exit_code == 2
  })
}

test "power takes any integer as its exponent" with scenarios {
  with_tool(() => {
    expect run_command("power 2,1,6 2") == printed(["discriminant: -47", "power: (3, -1, 4)"])
    expect run_command("power 2,1,6 0").stdout.ends_with("power: (1, 1, 12)\n")
    expect run_command("power 2,1,6 -1").stdout.ends_with("power: (2, -1, 6)\n")

    // The group has order 5.
    expect run_command("power 2,1,6 1000000000000000000000000000001").stdout
      .ends_with("power: (2, 1, 6)\n")
    expect run_command("power 2,1,6 1.5") == refused(:not_an_exponent)
    expect run_command("power 2,2,2 3") == refused(:not_primitive)
  })
}

test "prime lists the forms, or says why there are none" with scenarios {
  with_tool(() => {
    expect run_command("prime -23 13")
      == printed(["(2, 1, 3) represents 13 at (2, 1)", "(2, -1, 3) represents 13 at (2, -1)"])
    expect run_command("prime -20 29") == printed(["(1, 0, 5) represents 29 at (3, 2)"])
    expect run_command("prime -23 5")
      == printed(["no form represents 5: -23 isn't a square modulo 20"], exit_code: 1)
    expect run_command("prime -36 3")
      == printed(["no primitive form represents 3: it divides the conductor"], exit_code: 1)
    expect run_command("prime -23 {each("1", "0", "-13", "91", "p")}") == refused(:not_a_prime)
    expect run_command("prime -21 5") == refused(:not_a_discriminant)
  })
}

test "prime says when it rests on a probable prime" with scenarios {
  with_tool(() => {
    // These are the primes on either side of 2^64.
    expect run_command("prime -4 18446744073709551557").stdout.starts_with("(1, 0, 1) represents")
    expect run_command("prime -4 18446744073709551629").stdout.starts_with("assuming that")
    expect run_command("prime -3 18446744073709551629") == printed(
      [
        "assuming that the number is prime: it passes the Baillie-PSW test",
        "no form represents 18446744073709551629: -3 isn't a square modulo 73786976294838206516",
      ],
      exit_code: 1,
    )
  })
}

const complete = "complete: every reduced primitive form is exactly one product of the generators"

test "group prints the structure, and each form in terms of the generators" with scenarios {
  with_tool(() => {
    expect run_command("group -56") == printed([
      "discriminant: -56",
      "class number: 4",
      "structure: C4",
      "generator g1: (3, 2, 5), order 4",
      "forms:",
      "  (1, 0, 14) = 1, order 1",
      "  (2, 0, 7) = g1^2, order 2",
      "  (3, 2, 5) = g1, order 4",
      "  (3, -2, 5) = g1^3, order 4",
      complete,
    ])
    expect run_command("group -163 --summary")
      == printed(["discriminant: -163", "class number: 1", "structure: trivial", complete])

    klein = run_command("group -84").stdout
    expect klein.contains("structure: C2 x C2\n")
      and klein.contains("  (5, 4, 5) = g1 g2, order 2\n")
    expect run_command("group -6") == refused(:not_a_discriminant)
    expect run_command("group -1000000000000003") == refused(:group_too_large)
  })
}

test "a wrong command line exits with 2" with scenarios {
  with_tool(() => {
    expect run_command(each("", "transform", "frobnicate 1,1,1")).exit_code == 2
    expect run_command("--help").stdout.contains("A,B,C")
  })
}
