// These tests run the real main on a simulated machine.
import server/scenarios { CommandResult, run_command }

fn with_tool(scene: fn()) { scenarios.run(main, autostart: false, scene) }

fn printed(lines: [Str], exit_code: u8 = 0) -> CommandResult {
  CommandResult { exit_code, stdout: lines.join("\n") + "\n" }
}

fn refused(refusal: input.Refusal) -> CommandResult {
  CommandResult { exit_code: 2, stderr: "qform: {refusal.message}\n" }
}

test "reduce prints the representative, and how to get there" with scenarios {
  with_tool(() => {
    expect run_command("reduce 13,17,6") == printed([
      "discriminant: -23",
      "reduced: (2, 1, 3)",
      "change of variables:",
      "  x = -X + Y",
      "  y = X - 2Y",
    ])
    expect run_command("reduce 77,112,41") == printed([
      "discriminant: -84",
      "reduced: (5, 4, 5)",
      "change of variables:",
      "  x = 2X + 3Y",
      "  y = -3X - 4Y",
    ])
    expect run_command("reduce 5,0,1").stdout.ends_with("  x = -Y\n  y = X\n")
    expect run_command("reduce -1,1,-1") == refused(:not_positive_definite)
  })
}

test "transform applies a change of variables" with scenarios {
  with_tool(() => {
    expect run_command("transform 2,1,3 2,1,1,1")
      == printed(["discriminant: -23", "transformed: (13, 17, 6)"])
    expect run_command("transform 2,1,3 -1,0,0,-1")
      == printed(["discriminant: -23", "transformed: (2, 1, 3)"])
    expect run_command("transform '(4, 4, 6)' -2,3,1,-2")
      == printed(["discriminant: -80", "transformed: (14, -44, 36)"])
    expect run_command("transform 2,1,3 0,1,1,0") == refused(:wrong_determinant)
    expect run_command("transform 2,1,3 1,0,1") == refused(:not_a_change)
  })
}

test "equivalent gives a change of variables, or the reason that there's none" with scenarios {
  with_tool(() => {
    expect run_command("equivalent 2,1,3 13,17,6")
      == printed(["equivalent", "change of variables:", "  x = -2X - Y", "  y = -X - Y"])
    expect run_command("equivalent 122,143,42 21,-109,142")
      == printed(["equivalent", "change of variables:", "  x = -X + 4Y", "  y = X - 5Y"])
    expect run_command("equivalent 13,17,6 2,-1,3")
      == printed(["not equivalent: they reduce to (2, 1, 3) and (2, -1, 3)"], exit_code: 1)
    expect run_command("equivalent 1,0,1 1,1,1")
      == printed(["not equivalent: their discriminants are -4 and -3"], exit_code: 1)
  })
}

test "compose prints each step's substitution" with scenarios {
  with_tool(() => {
    // This is the identity of Brahmagupta and Fibonacci.
    expect run_command("compose 1,0,1 1,0,1") == printed([
      "discriminant: -4",
      "(1, 0, 1) at (x, y) * (1, 0, 1) at (z, w) = (1, 0, 1) at (X, Y)",
      "  X = xz - yw",
      "  Y = xw + yz",
      "product: (1, 0, 1)",
    ])
    expect run_command("compose 3,2,22 9,10,10 2,2,33") == printed([
      "discriminant: -260",
      "(3, 2, 22) at (x, y) * (9, 10, 10) at (z, w) = (3, -2, 22) at (X, Y)",
      "  X = 3xz + 2xw + 2yz - 6yw",
      "  Y = xw + 3yz + 2yw",
      "(3, -2, 22) at (x, y) * (2, 2, 33) at (z, w) = (6, -2, 11) at (X, Y)",
      "  X = xz + xw - 11yw",
      "  Y = 3xw + 2yz",
      "product: (6, -2, 11)",
    ])
    cube = run_command("compose 2,1,3 13,17,6 2,1,3").stdout
    expect cube.contains("\n(2, -1, 3) at (x, y) * (2, 1, 3) at (z, w) = (1, 1, 6) at (X, Y)\n")
    expect cube.ends_with("product: (1, 1, 6)\n")

    expect run_command("compose 2,1,3 2,1,3 1,0,1") == refused(:mixed_discriminants)
    expect run_command("compose 1,0,3 2,2,2") == refused(:not_primitive)
    expect run_command("compose 2,2,2 1,0,3") == refused(:not_primitive)
    expect run_command("compose 2,1,3").exit_code == 2
  })
}

test "power takes any integer as its exponent" with scenarios {
  with_tool(() => {
    expect run_command("power 2,1,6 2") == printed(["discriminant: -47", "power: (3, -1, 4)"])
    expect run_command("power 2,1,9 -1000000000000000000000000000003") == printed([
      "discriminant: -71",
      "power: (3, 1, 6)",
    ])
    expect run_command("power 2,1,6 0").stdout.ends_with("power: (1, 1, 12)\n")
    expect run_command("power 2,1,6 -1").stdout.ends_with("power: (2, -1, 6)\n")

    // The group has order 5.
    expect run_command("power 2,1,6 1000000000000000000000000000001").stdout
      .ends_with("power: (2, 1, 6)\n")
    expect run_command("power 2,1,6 1.5") == refused(:not_an_exponent)
    expect run_command("power 2,2,2 3") == refused(:not_primitive)
  })
}

test "prime lists the forms, or says why there are none" with scenarios {
  with_tool(() => {
    expect run_command("prime -23 13")
      == printed(["(2, 1, 3) represents 13 at (2, 1)", "(2, -1, 3) represents 13 at (2, -1)"])
    expect run_command("prime -20 29") == printed(["(1, 0, 5) represents 29 at (3, 2)"])
    expect run_command("prime -23 5")
      == printed(["no form represents 5: -23 isn't a square modulo 20"], exit_code: 1)
    expect run_command("prime -36 3")
      == printed(["no primitive form represents 3: it divides the conductor"], exit_code: 1)
    expect run_command("prime -23 {each("1", "0", "-13", "91", "p")}") == refused(:not_a_prime)
    expect run_command("prime -23 91").stderr.contains("solve")
    expect run_command("prime -21 5") == refused(:not_a_discriminant)
  })
}

test "prime says when it rests on a probable prime" with scenarios {
  with_tool(() => {
    // These are the primes on either side of 2^64.
    expect run_command("prime -4 18446744073709551557").stdout.starts_with("(1, 0, 1) represents")
    expect run_command("prime -4 18446744073709551629").stdout.starts_with("assuming that")
    expect run_command("prime -23 18446744073709551757") == printed([
      "assuming that the number is prime: it passes the Baillie-PSW test",
      "(2, 1, 3) represents 18446744073709551757 at (2471696770, -1910535607)",
      "(2, -1, 3) represents 18446744073709551757 at (2471696770, 1910535607)",
    ])
    expect run_command("prime -3 18446744073709551629") == printed(
      [
        "assuming that the number is prime: it passes the Baillie-PSW test",
        "no form represents 18446744073709551629: -3 isn't a square modulo 73786976294838206516",
      ],
      exit_code: 1,
    )
  })
}

test "solve lists each solution of a form, in its own variables" with scenarios {
  with_tool(() => {
    expect run_command("solve 1,0,5 9") == printed([
      "discriminant: -20",
      "(1, 0, 5) represents 9: 6 solutions, 4 proper",
      "  (3, 0)",
      "  (2, 1) proper",
      "  (2, -1) proper",
      "  (-2, 1) proper",
      "  (-2, -1) proper",
      "  (-3, 0)",
    ])
    expect run_command("solve 1,0,1 25") == printed([
      "discriminant: -4",
      "(1, 0, 1) represents 25: 12 solutions, 8 proper",
      "  (5, 0)",
      "  (4, 3) proper",
      "  (4, -3) proper",
      "  (3, 4) proper",
      "  (3, -4) proper",
      "  (0, 5)",
      "  (0, -5)",
      "  (-3, 4) proper",
      "  (-3, -4) proper",
      "  (-4, 3) proper",
      "  (-4, -3) proper",
      "  (-5, 0)",
    ])
    expect run_command("solve '(26, 34, 12)' 24") == printed([
      "discriminant: -92",
      "(26, 34, 12) represents 24: 4 solutions, 2 proper",
      "  (3, -5) proper",
      "  (2, -4)",
      "  (-2, 4)",
      "  (-3, 5) proper",
    ])
    expect run_command("solve 1,0,5 3")
      == printed(["discriminant: -20", "(1, 0, 5) doesn't represent 3"], exit_code: 1)
    expect run_command("solve 13,17,6 312 --summary")
      == printed(["discriminant: -23", "(13, 17, 6) represents 312: 10 solutions, 4 proper"])
    expect run_command("solve 1,0,5 9 --summary")
      == printed(["discriminant: -20", "(1, 0, 5) represents 9: 6 solutions, 4 proper"])
  })
}

test "solve answers for each reduced primitive form of a discriminant" with scenarios {
  with_tool(() => {
    expect run_command("solve -23 2^2*6") == printed([
      "discriminant: -23",
      "(1, 1, 6) represents 24: 4 solutions, 0 proper",
      "  (2, -2)",
      "  (0, 2)",
      "  (0, -2)",
      "  (-2, 2)",
      "(2, 1, 3) represents 24: 6 solutions, 4 proper",
      "  (3, 1) proper",
      "  (3, -2) proper",
      "  (2, 2)",
      "  (-2, -2)",
      "  (-3, 2) proper",
      "  (-3, -1) proper",
      "(2, -1, 3) represents 24: 6 solutions, 4 proper",
      "  (3, 2) proper",
      "  (3, -1) proper",
      "  (2, -2)",
      "  (-2, 2)",
      "  (-3, 1) proper",
      "  (-3, -2) proper",
    ])
    expect run_command("solve -4 5^2*18446744073709551629 --summary") == printed([
      "assuming that 18446744073709551629 is prime: it passes the Baillie-PSW test",
      "discriminant: -4",
      "(1, 0, 1) represents 461168601842738790725: 24 solutions, 16 proper",
    ])
    expect run_command("solve -20 11")
      == printed(["discriminant: -20", "no primitive form represents 11"], exit_code: 1)
  })
}

test "solve takes long numbers, and a large square in both N and the discriminant" with scenarios {
  with_tool(() => {
    expect run_command("solve 1,0,1 36893486137374435434") == printed([
      "discriminant: -4",
      "(1, 0, 1) represents 36893486137374435434: 16 solutions, 16 proper",
      "  (6002967053, 926214175) proper",
      "  (6002967053, -926214175) proper",
      "  (5893279597, 1470626305) proper",
      "  (5893279597, -1470626305) proper",
      "  (1470626305, 5893279597) proper",
      "  (1470626305, -5893279597) proper",
      "  (926214175, 6002967053) proper",
      "  (926214175, -6002967053) proper",
      "  (-926214175, 6002967053) proper",
      "  (-926214175, -6002967053) proper",
      "  (-1470626305, 5893279597) proper",
      "  (-1470626305, -5893279597) proper",
      "  (-5893279597, 1470626305) proper",
      "  (-5893279597, -1470626305) proper",
      "  (-6002967053, 926214175) proper",
      "  (-6002967053, -926214175) proper",
    ])
    expect run_command("solve 1,0,1000000014000000049 1000000014000000049") == printed([
      "discriminant: -4000000056000000196",
      "(1, 0, 1000000014000000049) represents 1000000014000000049: 4 solutions, 2 proper",
      "  (1000000007, 0)",
      "  (0, 1) proper",
      "  (0, -1) proper",
      "  (-1000000007, 0)",
    ])
  })
}

test "solve names each probable prime once, smallest first, even before a no" with scenarios {
  with_tool(() => {
    // The first is the last prime below 2^64.
    n = "18446744073709551557*18446744073709551653*18446744073709551629^2*18446744073709551653"
    notices = [
      "assuming that 18446744073709551629 is prime: it passes the Baillie-PSW test",
      "assuming that 18446744073709551653 is prime: it passes the Baillie-PSW test",
      "discriminant: -4",
    ]
    (yes, no) = (run_command("solve 1,0,1 {n}"), run_command("solve 1,0,1 3*{n}"))
    expect yes.exit_code == 0 and yes.stdout.lines()[..3] == notices
    expect no.exit_code == 1 and no.stdout.lines()[..3] == notices
  })
}

test "solve refuses bad operands, and says what each limit is" with scenarios {
  with_tool(() => {
    expect run_command("solve 1,3,1 5") == refused(:not_positive_definite)
    expect run_command("solve {each("-21", "5", "0", "x")} 5") == refused(:not_a_discriminant)
    expect run_command("solve 1,0 5") == refused(:not_a_form)
    expect run_command("solve 1,0,1 {each("0", "-5", "2^", "x")}") == refused(:not_a_number)
    expect run_command("solve 1,0,1 100000000520000000627") == refused(:too_hard_to_factor)
    expect run_command("solve 1,0,1 100000000520000000627").stderr.contains("product")
    expect run_command("solve 1,0,1 10^1000").stderr.contains("1,000 digits")
    expect run_command("solve 1,0,1 10^999").stderr.contains("200,000 divisors")

    // This is -4p² and p², for a prime p of ten digits, so there are about 2p solutions.
    too_many = run_command("solve -4000000056000000196 1000000014000000049 --summary")
    expect too_many == refused(:too_many_solutions) and too_many.stderr.contains("1,000,000")
  })
}

test "solve refuses a long discriminant with many solutions, after N's limits" with scenarios {
  with_tool(() => {
    d = "-999916001764{"0".repeat(9988)}"  // This is -4 * 499979² * 10^9988.
    expect run_command("solve {d} 499979^2 {each("", "--summary", "--proper")}")
      == refused(:answer_too_long)
    expect run_command("solve {d} 499979^2*30^58") == refused(:too_many_divisors)
  })
}

test "solve --proper lists and counts just the proper solutions" with scenarios {
  with_tool(() => {
    expect run_command("solve 1,0,5 9 --proper") == printed([
      "discriminant: -20",
      "(1, 0, 5) represents 9: 4 proper solutions",
      "  (2, 1)",
      "  (2, -1)",
      "  (-2, 1)",
      "  (-2, -1)",
    ])
    expect run_command("solve 1,0,1 5^6 --proper") == printed([
      "discriminant: -4",
      "(1, 0, 1) represents 15625: 8 proper solutions",
      "  (117, 44)",
      "  (117, -44)",
      "  (44, 117)",
      "  (44, -117)",
      "  (-44, 117)",
      "  (-44, -117)",
      "  (-117, 44)",
      "  (-117, -44)",
    ])
    expect run_command("solve '(26, 34, 12)' 48 --proper") == printed([
      "discriminant: -92",
      "(26, 34, 12) represents 48: 4 proper solutions",
      "  (5, -7)",
      "  (2, -1)",
      "  (-2, 1)",
      "  (-5, 7)",
    ])
    expect run_command("solve -23 12 --proper") == printed([
      "discriminant: -23",
      "(1, 1, 6) represents 12: 4 proper solutions",
      "  (3, -1)",
      "  (2, 1)",
      "  (-2, -1)",
      "  (-3, 1)",
      "(2, 1, 3) represents 12: 2 proper solutions",
      "  (1, -2)",
      "  (-1, 2)",
      "(2, -1, 3) represents 12: 2 proper solutions",
      "  (1, 2)",
      "  (-1, -2)",
    ])
  })
}

test "solve takes --proper and --summary together, in either order" with scenarios {
  with_tool(() => {
    options = each("--summary --proper", "--proper --summary")
    expect run_command("solve -23 156 {options}") == printed([
      "discriminant: -23",
      "(1, 1, 6) represents 156: 4 proper solutions",
      "(2, 1, 3) represents 156: 6 proper solutions",
      "(2, -1, 3) represents 156: 6 proper solutions",
    ])
    expect run_command("solve -4 5^2*18446744073709551629 {options}") == printed([
      "assuming that 18446744073709551629 is prime: it passes the Baillie-PSW test",
      "discriminant: -4",
      "(1, 0, 1) represents 461168601842738790725: 16 proper solutions",
    ])
  })
}

test "solve --proper gives the usual no if there's no solution at all" with scenarios {
  with_tool(() => {
    expect run_command("solve 1,0,5 3 --proper")
      == printed(["discriminant: -20", "(1, 0, 5) doesn't represent 3"], exit_code: 1)
    expect run_command("solve -20 11 --proper")
      == printed(["discriminant: -20", "no primitive form represents 11"], exit_code: 1)
  })
}

test "solve --proper keeps the heading of a form with only improper solutions" with scenarios {
  with_tool(() => {
    expect run_command("solve {each("1,0,1", "-4")} 4 --proper {each("", "--summary")}")
      == printed(["discriminant: -4", "(1, 0, 1) represents 4: 0 proper solutions"], exit_code: 1)
    expect run_command("solve 1,0,1 9 --proper")
      == printed(["discriminant: -4", "(1, 0, 1) represents 9: 0 proper solutions"], exit_code: 1)

    // One form with a proper solution makes it a yes, whether that comes first or last.
    expect run_command("solve -23 24 --proper --summary") == printed([
      "discriminant: -23",
      "(1, 1, 6) represents 24: 0 proper solutions",
      "(2, 1, 3) represents 24: 4 proper solutions",
      "(2, -1, 3) represents 24: 4 proper solutions",
    ])
    expect run_command("solve -23 24 --proper") == printed([
      "discriminant: -23",
      "(1, 1, 6) represents 24: 0 proper solutions",
      "(2, 1, 3) represents 24: 4 proper solutions",
      "  (3, 1)",
      "  (3, -2)",
      "  (-3, 2)",
      "  (-3, -1)",
      "(2, -1, 3) represents 24: 4 proper solutions",
      "  (3, 2)",
      "  (3, -1)",
      "  (-3, 1)",
      "  (-3, -2)",
    ])
    expect run_command("solve -23 8 --proper") == printed([
      "discriminant: -23",
      "(1, 1, 6) represents 8: 4 proper solutions",
      "  (2, -1)",
      "  (1, 1)",
      "  (-1, -1)",
      "  (-2, 1)",
      "(2, 1, 3) represents 8: 0 proper solutions",
      "(2, -1, 3) represents 8: 0 proper solutions",
    ])
  })
}

test "--proper is for solve alone, whose limit still counts every solution" with scenarios {
  with_tool(() => {
    n = "7^5*13*19*31*37*43*61*67*73*79*97*103*109*127*139*151"
    expect run_command("solve -3 {n} --proper --summary") == refused(:too_many_solutions)
    expect run_command("solve --help").stdout.contains("--proper")

    for command in [
      "reduce 2,1,3",
      "transform 2,1,3 2,1,1,1",
      "equivalent 2,1,3 2,1,3",
      "compose 2,1,3 2,1,3",
      "power 2,1,3 2",
      "prime -23 13",
      "group -23",
    ] {
      done = run_command("{command} --proper")
      expect done.exit_code == 2 and done.stdout == "" and done.stderr.contains("--proper")
    }
  })
}

const complete = "complete: every reduced primitive form is exactly one product of the generators"

test "group prints the structure, and each form in terms of the generators" with scenarios {
  with_tool(() => {
    expect run_command("group -56") == printed([
      "discriminant: -56",
      "class number: 4",
      "structure: C4",
      "generator g1: (3, 2, 5), order 4",
      "forms:",
      "  (1, 0, 14) = 1, order 1",
      "  (2, 0, 7) = g1^2, order 2",
      "  (3, 2, 5) = g1, order 4",
      "  (3, -2, 5) = g1^3, order 4",
      complete,
    ])
    expect run_command("group -260") == printed([
      "discriminant: -260",
      "class number: 8",
      "structure: C4 x C2",
      "generator g1: (3, 2, 22), order 4",
      "generator g2: (2, 2, 33), order 2",
      "forms:",
      "  (1, 0, 65) = 1, order 1",
      "  (2, 2, 33) = g2, order 2",
      "  (3, 2, 22) = g1, order 4",
      "  (3, -2, 22) = g1^3, order 4",
      "  (5, 0, 13) = g1^2 g2, order 2",
      "  (6, 2, 11) = g1 g2, order 4",
      "  (6, -2, 11) = g1^3 g2, order 4",
      "  (9, 8, 9) = g1^2, order 2",
      complete,
    ])
    expect run_command("group -163 --summary")
      == printed(["discriminant: -163", "class number: 1", "structure: trivial", complete])

    klein = run_command("group -84").stdout
    expect klein.contains("structure: C2 x C2\n")
      and klein.contains("  (5, 4, 5) = g1 g2, order 2\n")
    expect run_command("group -6") == refused(:not_a_discriminant)
    expect run_command("group -1000000000000003") == refused(:group_too_large)
  })
}

test "a wrong command line exits with 2" with scenarios {
  with_tool(() => {
    expect run_command(each("", "transform", "frobnicate 1,1,1")).exit_code == 2
    expect run_command("--help").stdout.contains("A,B,C")
    expect run_command("--help").stdout.contains("solve")
  })
}
