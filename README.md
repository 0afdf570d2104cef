# qform

A command for binary quadratic forms Ax² + Bxy + Cy² of negative discriminant B² - 4AC, in integers
of any size. It reduces and composes them, finds where they take a given value, and works out the
class group that they make.

Build it with `stet build -o tmp/qform`, and put that file on your path. Write a form as `2,1,3`, or
in quotes as it's printed: `'(2, 1, 3)'`.

## Reducing and comparing
A form is reduced if -A < B ≤ A ≤ C, with B ≥ 0 if A = C. The change of variables has determinant 1,
and putting it into the first form gives the second. `transform` does that for you: its P,Q,R,S
means x = PX + QY and y = RX + SY.

    $ qform reduce 13,17,6
    discriminant: -23
    reduced: (2, 1, 3)
    change of variables:
      x = -X + Y
      y = X - 2Y

    $ qform transform 13,17,6 -1,1,1,-2
    discriminant: -23
    transformed: (2, 1, 3)

    $ qform equivalent 2,1,3 13,17,6
    equivalent
    change of variables:
      x = -2X - Y
      y = -X - Y

    $ qform equivalent 13,17,6 2,-1,3
    not equivalent: they reduce to (2, 1, 3) and (2, -1, 3)

## Products and powers
These take primitive forms, whose coefficients have no common factor. `compose` takes two or more,
reduces after each step, and prints an identity that you can multiply out. A power of 0 is the
group's identity, and one of -1 the inverse.

    $ qform compose 2,2,3 2,2,3
    discriminant: -20
    (2, 2, 3) at (x, y) * (2, 2, 3) at (z, w) = (1, 0, 5) at (X, Y)
      X = 2xz + xw + yz - 2yw
      Y = xw + yz + yw
    product: (1, 0, 5)

    $ qform power 2,1,6 1000000000000000000000000000002
    discriminant: -47
    power: (3, -1, 4)

## Primes and groups
`prime` lists each reduced primitive form that takes the prime as a value, with one such (x, y).
`group` takes a discriminant down to -10^15, and with `--summary` it leaves out the list of forms.

    $ qform prime -23 13
    (2, 1, 3) represents 13 at (2, 1)
    (2, -1, 3) represents 13 at (2, -1)

    $ qform group -56
    discriminant: -56
    class number: 4
    structure: C4
    generator g1: (3, 2, 5), order 4
    forms:
      (1, 0, 14) = 1, order 1
      (2, 0, 7) = g1^2, order 2
      (3, 2, 5) = g1, order 4
      (3, -2, 5) = g1^3, order 4
    complete: every reduced primitive form is exactly one product of the generators

## Solving f(x, y) = N
`solve` lists every integer solution, by largest x and then largest y. One is proper if x and y have
no common factor. The form needn't be reduced or primitive, and the answer is in its own variables.
Give a discriminant in its place to get an answer for each reduced primitive form that represents N.
`--summary` leaves out the solutions.

    $ qform solve 1,0,5 9
    discriminant: -20
    (1, 0, 5) represents 9: 6 solutions, 4 proper
      (3, 0)
      (2, 1) proper
      (2, -1) proper
      (-2, 1) proper
      (-2, -1) proper
      (-3, 0)

    $ qform solve -23 '2^2*6' --summary
    discriminant: -23
    (1, 1, 6) represents 24: 4 solutions, 0 proper
    (2, 1, 3) represents 24: 6 solutions, 4 proper
    (2, -1, 3) represents 24: 6 solutions, 4 proper

`--proper` lists and counts only the proper solutions, and works with `--summary` too. A form that
represents N, but never properly, keeps its heading, with "0 proper solutions". If no form has a
proper solution, the answer is a no.

    $ qform solve 1,0,5 9 --proper
    discriminant: -20
    (1, 0, 5) represents 9: 4 proper solutions
      (2, 1)
      (2, -1)
      (-2, 1)
      (-2, -1)

N is a positive integer, or a product without spaces, whose bases may repeat and needn't be primes.
The program factors each base. Once the primes below a million are divided out, what's left has to
be below 2^64 or pass the test for a prime. If it doesn't, write the number as a product of its
factors. The answer starts by naming each factor from 2^64 up that it assumes to be a prime.

N can have up to 1,000 digits and 200,000 divisors. An answer can have up to 1,000,000 solutions in
all, with `--summary` too. And its solutions, times the digits of the discriminant or of the form's
longest coefficient, whichever you gave, can come to 1,000,000,000 at most. Signs and leading zeros
don't count. That last limit doesn't hold for a form with `--summary`. Both limits on solutions count
both kinds, even with `--proper`.

## Exit codes
The exit code is 0 for an answer, and 1 if the forms aren't equivalent, the number isn't represented,
or `--proper` finds no proper solution. It's 2 for input that's refused, and 3 if an answer or the
help couldn't be written. But if the reader of its answer stops early, as `head` does, `group` ends
quietly with 141. A failed check exits with 101, and running out of memory with 102.

## Speed
| On four cores | Takes |
|-|-|
| Reducing a form with coefficients of 43,000 digits | 0.3 s |
| A power with a 1,024-bit discriminant | 7 µs for each bit of the exponent |
| A group near -10^12, with a million classes | 0.2 s |
| A group near -10^15, with 86 million classes | 10 s and 1.4 GB, or 30 s with its list |
| Solving for an N below 2^64, with a discriminant of 100 digits | up to 2 s and 350 MB |
| Solving for an N of 1,000 digits, with a few thousand divisors | 0.2 s |
| Solving for an N of 1,000 digits, with most of a million solutions | 15 s and 1 GB |
| Refusing an N below 2^64, or finding that it isn't represented, for an operand of any length | up to 2 s |
| The summary for a form | as long as reducing it, plus the summary for its reduced form |
| An answer at the limit of 1,000,000,000, for a discriminant | up to 20 s and 1 GB |
| The same for a form of 2,000 digits, or of 43,000 | 40 s or 5 minutes, and 1.5 GB |
| `prime` refusing a number of any length that has a prime factor below a million | up to 1 s |

`solve` holds its whole answer in memory. With `--proper`, a discriminant's no still has a heading
for each form that represents N, so it costs as much as any other answer of that length.

If a very long number has no prime factor below a million, the test for a prime is slow. Refusing a
composite takes 12 s at 10,000 digits, 90 s at 20,000 and 10 minutes at 40,000. At that rate it would
take about five hours at 131,000, which is the most that a command line holds. A real prime takes a
few times as long.

## How far to trust it
The proofs are about answers that are given. A check that fails stops the program, so it can cost
you an answer, but can't give you a wrong one. Reading what you type is only tested, so each proof
starts from the numbers and options that were read.

**Proved,** for integers of any size, all the way to the text that's printed:
- Reduction always ends, in a reduced form of the same discriminant. Equivalent forms reduce to
  identical coefficients, and other forms never do.
- The change of variables that `reduce` or `equivalent` prints has determinant 1, and turns the
  first form into exactly the second.
- `equivalent` says no only if there's no such change at all. The discriminants or reduced forms
  that it then prints are those of your two forms, in your order, and they differ.
- `transform` makes the substitution that it's given, and keeps the discriminant.
- `compose` multiplies by each form in turn, and its last line is the last step's product. Each step
  gives a reduced primitive form of the same discriminant. The identity that's printed for it holds
  at all x, y, z and w, and meets Gauss's condition on signs.
- A power is the reduced form of the product of that many copies of the form, or of its inverse.
- A yes from `prime` lists one form, or two that differ only in the sign of B, with the positive one
  first. Each is reduced and primitive, has your discriminant, and takes your number at the (x, y)
  that's given. The first of x and y that isn't 0 is positive.
- Each solution that `solve` lists gives N in the form that's printed above it. The solutions are in
  order, none is listed twice, just the proper ones are marked, and the counts are those of the list.
- The forms that `solve` lists for a discriminant are reduced, have that discriminant, are in order,
  and each represent N.
- `--proper` keeps the same forms, and lists and counts just the solutions that are marked proper
  without it, in the same order. The answer is a no just when it counts none.
- `--summary` leaves out the solutions, and keeps the rest of the answer.
- No answer from `solve` is past either limit on solutions.

**Proved in the same way, if the primes really are primes.** That means the number that you give to
`prime`, and the factors that `solve` finds for N. The test for a prime isn't proved. It's
Baillie-PSW, which is known to be exact below 2^64. From there up, a yes and a no both start by
saying what's assumed to be a prime.
- `prime` leaves out no reduced primitive form that represents your number. It says no only if
  there's none, and the reason that it gives is true.
- `solve` leaves out no solution, so a no means that there's none. With `--proper`, a no means that
  there's no proper one, but "doesn't represent" still means that there's none at all.
- For a discriminant, `solve` lists just the reduced primitive forms that represent N. If N is a
  prime, they're those that `prime` lists.
- Equivalent forms get the same counts from `solve`.

**Proved,** but not all the way to the printed text:
- The list that `group` works out has every reduced primitive form of the discriminant, once each
  and in order, and nothing else.
- The products that `group` works out are Gauss's. Finding one always ends, and never overflows.
- Once a group's generators have passed the check below, each form's exponents and order are right.
- A form passes as primitive just when its coefficients have no common factor.
- Gauss's definition allows just one product of two classes, and that makes them an abelian group.

**Checked on every call,** by checks that the proofs rely on:
- That every form of a group is exactly one product of the generators, and that their orders give
  its structure. The search for generators isn't proved, so every product of them is multiplied out
  and looked up in the list.
- That the factors which `solve` works from account for all of N.
- Some steps of the arithmetic, such as that a division leaves no remainder, that a square root is
  right, or that a number has no square root modulo a prime.

**Only tested:**
- That valid input gets an answer: that those checks pass, that nothing else overflows, and that the
  commands end.
- Reading the operands and options, which includes multiplying out N, and refusing bad ones.
- The test for a prime, factoring N, N's limits, and that `solve` refuses nothing within its limits.
- That a no, a refusal and a form's summary are quick for very long numbers.
- Printing a group: that every form gets its line, and that the lines say what was worked out.
- Which generators are chosen, and printing the help.
- The exit codes, other than for a yes or a no from `equivalent`, `prime` and `solve`.

The claims about what's printed are in src/commands.stet and main.stet. They and the others use the
definitions in theory.stet, gauss.stet, divisors.stet, exponents.stet, structure.stet and
notation.stet, and for `solve` those at the top of points.stet, survey.stet and report.stet. The
proofs about Gauss's definition are in products.stet and laws.stet. All of the proofs assume the
claims of Stet's own libraries, such as its long integers.
