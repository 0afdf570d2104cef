# qform

qform is a command-line calculator for students of number theory. It works with binary quadratic
forms, which are expressions Ax² + Bxy + Cy² whose discriminant B² - 4AC is negative. Many forms are
the same after a change of variables, and the classes of such forms make a finite group. qform works
out that group. It also reduces and composes forms, and finds where they take a given value, in
integers of any size.

## A first example
With Stet installed, run these two commands in this folder. The first builds the program, and the
second asks for the class group of discriminant -56.

    $ stet build -o tmp/qform
    $ tmp/qform group -56
    discriminant: -56
    class number: 4
    structure: C4
    generator g1: (3, 2, 5), order 4
    forms:
      (1, 0, 14) = 1, order 1
      (2, 0, 7) = g1^2, order 2
      (3, 2, 5) = g1, order 4
      (3, -2, 5) = g1^3, order 4
    complete: every reduced primitive form is exactly one product of the generators

So there are four classes, and each is a power of (3, 2, 5), which is the form 3x² + 2xy + 5y². A
class is shown by its one reduced form. The group has only the primitive forms, whose coefficients
have no common factor. `group` takes a discriminant down to -10^15, and with `--summary` it leaves
out the list of forms.

The examples below suppose that you've put tmp/qform on your path. Write a form as `2,1,3`, or in
quotes as it's printed: `'(2, 1, 3)'`. `qform --help` lists the commands.

## Reducing and comparing
A form is reduced if -A < B ≤ A ≤ C, with B ≥ 0 if A = C. Two forms are equivalent if a change of
variables of determinant +1 turns one into the other, and a determinant of -1 doesn't count. `reduce`
and `equivalent` print such a change, and putting it into the first form gives the second.
`transform` does that for you: its P,Q,R,S means x = PX + QY and y = RX + SY.

    $ qform reduce 13,17,6
    discriminant: -23
    reduced: (2, 1, 3)
    change of variables:
      x = -X + Y
      y = X - 2Y

    $ qform transform 13,17,6 -1,1,1,-2
    discriminant: -23
    transformed: (2, 1, 3)

    $ qform equivalent 2,1,3 13,17,6
    equivalent
    change of variables:
      x = -2X - Y
      y = -X - Y

    $ qform equivalent 13,17,6 2,-1,3
    not equivalent: they reduce to (2, 1, 3) and (2, -1, 3)

## Products and powers
`compose` and `power` take only primitive forms. `compose` takes two or more, reduces after each
step, and prints an identity that you can multiply out. A power of 0 is the group's identity, and
one of -1 is the inverse.

    $ qform compose 2,2,3 2,2,3
    discriminant: -20
    (2, 2, 3) at (x, y) * (2, 2, 3) at (z, w) = (1, 0, 5) at (X, Y)
      X = 2xz + xw + yz - 2yw
      Y = xw + yz + yw
    product: (1, 0, 5)

    $ qform power 2,1,6 1000000000000000000000000000002
    discriminant: -47
    power: (3, -1, 4)

## Representing a prime
`prime` lists each reduced primitive form of a discriminant that takes the prime as a value, with
one such (x, y).

    $ qform prime -23 13
    (2, 1, 3) represents 13 at (2, 1)
    (2, -1, 3) represents 13 at (2, -1)

## Solving f(x, y) = N
`solve` lists every integer solution, by largest x and then largest y. One is proper if x and y have
no common factor. The form needn't be reduced or primitive, and the answer is in its own variables.
Give a discriminant in its place to get an answer for each reduced primitive form that represents N.
`--summary` leaves out the solutions.

    $ qform solve 1,0,5 9
    discriminant: -20
    (1, 0, 5) represents 9: 6 solutions, 4 proper
      (3, 0)
      (2, 1) proper
      (2, -1) proper
      (-2, 1) proper
      (-2, -1) proper
      (-3, 0)

    $ qform solve -23 '2^2*6' --summary
    discriminant: -23
    (1, 1, 6) represents 24: 4 solutions, 0 proper
    (2, 1, 3) represents 24: 6 solutions, 4 proper
    (2, -1, 3) represents 24: 6 solutions, 4 proper

`--proper` lists and counts only the proper solutions, and works with `--summary` too. A form that
represents N, but never properly, keeps its heading, with "0 proper solutions". If no form has a
proper solution, the answer is a no.

    $ qform solve 1,0,5 9 --proper
    discriminant: -20
    (1, 0, 5) represents 9: 4 proper solutions
      (2, 1)
      (2, -1)
      (-2, 1)
      (-2, -1)

N is a positive integer, or a product without spaces, whose bases may repeat and needn't be primes.
The program factors each base. Once the primes below a million are divided out, what's left has to
be below 2^64 or pass the test for a prime. If it doesn't, write the number as a product of its
factors. The answer starts by naming each factor from 2^64 up that it assumes to be a prime.

`solve` refuses anything past these limits:
- N can have up to 1,000 digits and 200,000 divisors.
- An answer can have up to 1,000,000 solutions in all, with `--summary` too.
- Its solutions, times the digits of the discriminant or of the form's longest coefficient, whichever
  you gave, can come to 1,000,000,000 at most. Signs and leading zeros don't count. This limit
  doesn't hold for a form with `--summary`.

Both limits on solutions count the improper ones too, even with `--proper`.

## Exit codes
The exit code is 0 for an answer, and 1 if the forms aren't equivalent, the number isn't represented,
or `--proper` finds no proper solution. It's 2 for input that's refused, and 3 if an answer or the
help couldn't be written. But if the reader of its answer stops early, as `head` does, `group` ends
quietly with 141. A failed check exits with 101, and running out of memory with 102.

## Speed
Most answers take less than a second, and so does reducing a form of 43,000 digits. These are the
jobs to plan for.

| On four cores | Takes |
|-|-|
| A group near -10^15, with 86 million classes | 10 s and 1.4 GB, or 30 s with its list |
| Solving for an N below 2^64, with a discriminant of 100 digits | up to 2 s and 350 MB |
| An answer from `solve` that's near its limits | up to 40 s and 1.5 GB, or 5 minutes for a form of 43,000 digits |
| `prime` refusing a number that has no prime factor below a million | 12 s at 10,000 digits, and 10 minutes at 40,000 |

`solve` holds its whole answer in memory. If you only need a long form's counts, `--summary` gives
them about as quickly as for its reduced form. For an N below 2^64, a refusal or a no takes up to
2 s. The exception is a discriminant's no from `--proper`, which still has a heading for each form
that represents N, and costs as much as any other answer of that length.

`prime` refuses any number that has a prime factor below a million within a second. Without one, it
would take about five hours at 131,000 digits, which is the most that an operand can hold. A real
prime takes a few times as long as a composite.

## How far to trust it
Stet's compiler has proved that the mathematics in an answer is right, for every input and not just
for the examples that were tried. For every command but `group`, the proof goes all the way to the
printed text. For `group`, the list of forms and their products are proved, the structure is checked
on every call, and the printing is only tested.

There are three things to keep in mind. The test for a prime isn't proved, so `prime` and `solve`
are only proved to leave nothing out if the numbers that pass it really are primes. Reading what you
type is only tested, so each proof starts from the numbers and options that were read. And it's only
tested that you get an answer at all. The program checks some of its own work as it runs, and a
check that fails stops it, which can cost you an answer but can't give you a wrong one.

The rest of this section gives the details.

### What's proved
**Reducing and comparing.** Reduction always ends, in a reduced form of the same discriminant.
Equivalent forms reduce to identical coefficients, and other forms never do. A printed change of
variables has determinant 1, and turns the first form into exactly the second. `equivalent` says no
only if there's no such change, and then prints your two forms' discriminants or reduced forms, which
differ. `transform` makes the substitution that it's given, and keeps the discriminant.

**Products and powers.** Gauss's definition allows just one product of two classes, and that makes
them an abelian group. `compose` multiplies by each form in turn, and ends with the last product.
Each step gives a reduced primitive form of the same discriminant, with an identity that holds at
all x, y, z and w and meets Gauss's condition on signs. A power is the reduced product of that many
copies of the form, or of its inverse. A form passes as primitive just when its coefficients have no
common factor.

**Groups.** The list that `group` works out has every reduced primitive form of the discriminant,
once each and in order, and nothing else. Its products are Gauss's, and finding one always ends and
never overflows. Once the generators have passed the check below, each form's exponents and order
are right.

**Primes.** A yes from `prime` lists one form, or two that differ only in the sign of B, with the
positive one first. Each is reduced and primitive, has your discriminant, and takes your number at
the (x, y) that's given, where the first of x and y that isn't 0 is positive. If your number really
is a prime, no such form is left out, and the reason for a no is true.

**Solving.** Each solution gives N in the form that's printed above it. The solutions are in order,
none is listed twice, just the proper ones are marked, and the counts are those of the list. A
discriminant's forms are reduced, have that discriminant, are in order, and each represent N.
`--proper` keeps the same forms, with just the solutions that are marked proper without it, and is a
no just when it counts none. `--summary` leaves out the solutions and keeps the rest. No answer is
past either limit on solutions, and a form is never refused while it's within them.

If N's factors really are primes, `solve` also leaves out no solution, and equivalent forms get the
same counts. So a no means that there's no solution, or with `--proper` no proper one, and "doesn't
represent" always means that there's none at all. A discriminant then gets just the reduced primitive
forms that represent N, and for a prime those are the ones that `prime` lists. The test for a prime
is Baillie-PSW, which is known to be exact below 2^64. From there up, a yes and a no both start by
saying what's assumed to be a prime.

### What's checked on every call
The search for a group's generators isn't proved. So every product of them is multiplied out and
looked up in the list, to check that each form is exactly one product, and that their orders give
the structure. The program also checks that the factors which `solve` works from account for all of
N, and some steps of its arithmetic, such as that a division leaves no remainder, that a square root
is right, or that there's none modulo a prime. The proofs rely on these checks.

### What's only tested
The tests show that valid input gets an answer, which means that those checks pass, that nothing
overflows and that the commands end. They alone cover these jobs too:
- Reading the operands and options, which includes multiplying out N, and refusing bad ones.
- Testing for a prime, factoring N, and applying N's limits.
- Answering for every discriminant that's within the limits, and naming the right limit in a refusal.
- Giving a no, a refusal or a form's summary quickly for very long numbers.
- Choosing a group's generators, printing the group, and printing the help.
- Choosing the exit code, other than for a yes or a no from `equivalent`, `prime` and `solve`.

## Finding your way in the code
src/main.stet reads the command line, and commands.stet has a function for each command but `group`.
All answers are worded in wording.stet and its parts in wording/, and the refusals in input.stet.
The limits on an answer are in limits.stet. `stet prove` checks the proofs, and `stet test --scripts`
runs the tests.

The claims about what's printed are in commands.stet and main.stet. To see what they say, read the
spec functions in the wording, and the definitions in theory.stet, gauss.stet, divisors.stet,
exponents.stet, structure.stet, notation.stet and chains.stet. Those for `solve` are at the top of
points.stet, vectors.stet, views.stet, limits.stet and survey.stet. The proofs about Gauss's
definition are in products.stet and laws.stet. All of the proofs assume the claims of Stet's own
libraries, such as its long integers.
