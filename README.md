# qform

A command for binary quadratic forms Ax² + Bxy + Cy² of negative discriminant B² - 4AC, in integers
of any size. It reduces and composes them, finds which represent a prime, and works out the class
group that they make.

Build it with `stet build -o tmp/qform`, and put that file on your path. Write a form as `2,1,3`, or
in quotes as it's printed: `'(2, 1, 3)'`.

## Reducing and comparing
A form is reduced if -A < B ≤ A ≤ C, with B ≥ 0 if A = C. The change of variables has determinant 1,
and putting it into the first form gives the second. `transform` does that for you: its P,Q,R,S
means x = PX + QY and y = RX + SY.

    $ qform reduce 13,17,6
    discriminant: -23
    reduced: (2, 1, 3)
    change of variables:
      x = -X + Y
      y = X - 2Y

    $ qform transform 13,17,6 -1,1,1,-2
    discriminant: -23
    transformed: (2, 1, 3)

    $ qform equivalent 2,1,3 13,17,6
    equivalent
    change of variables:
      x = -2X - Y
      y = -X - Y

    $ qform equivalent 13,17,6 2,-1,3
    not equivalent: they reduce to (2, 1, 3) and (2, -1, 3)

## Products and powers
These take primitive forms, whose coefficients have no common factor. `compose` takes two or more,
reduces after each step, and prints an identity that you can multiply out. A power of 0 is the
group's identity, and one of -1 the inverse.

    $ qform compose 2,2,3 2,2,3
    discriminant: -20
    (2, 2, 3) at (x, y) * (2, 2, 3) at (z, w) = (1, 0, 5) at (X, Y)
      X = 2xz + xw + yz - 2yw
      Y = xw + yz + yw
    product: (1, 0, 5)

    $ qform power 2,1,6 1000000000000000000000000000002
    discriminant: -47
    power: (3, -1, 4)

## Primes and groups
`prime` lists each reduced primitive form that takes the prime as a value, with one such (x, y).
`group` takes a discriminant down to -10^15, and with `--summary` it leaves out the list of forms.

    $ qform prime -23 13
    (2, 1, 3) represents 13 at (2, 1)
    (2, -1, 3) represents 13 at (2, -1)

    $ qform group -56
    discriminant: -56
    class number: 4
    structure: C4
    generator g1: (3, 2, 5), order 4
    forms:
      (1, 0, 14) = 1, order 1
      (2, 0, 7) = g1^2, order 2
      (3, 2, 5) = g1, order 4
      (3, -2, 5) = g1^3, order 4
    complete: every reduced primitive form is exactly one product of the generators

The exit code is 0 for an answer, 1 if the forms aren't equivalent or none represents the prime, 2
for input that's refused, and 3 if the output couldn't be written.

## Speed
| On four cores | Takes |
|-|-|
| Reducing a form with coefficients of 43,000 digits | 0.3 s |
| A power with a 1,024-bit discriminant | 7 µs for each bit of the exponent |
| A group near -10^12, with a million classes | 0.2 s |
| A group near -10^15, with 86 million classes | 10 s and 1.4 GB, or 30 s with its list |

## How far to trust it
**Proved,** for integers of any size:
- Reduction always ends, in a reduced form of the same discriminant. Its change of variables has
  determinant 1, and gives exactly that form.
- Equivalent forms reduce to identical coefficients.
- `equivalent` gives a change that turns the first form into the second, and says no only if there's
  no such change at all.
- `transform` makes the substitution that it's given, and keeps the discriminant.

**Proved, given that some divisions leave no remainder, which is checked on every call:**
- A product is reduced, has the same discriminant, and meets Gauss's definition of composition: its
  identity holds at all x, y, z and w, with the right signs.
- A power is reduced and has the same discriminant.
- Each form that `prime` lists is reduced, has the discriminant, and takes the value at its point.

**Checked on every call:** before a group is printed, every product of its generators is multiplied
out, and those have to be the listed forms, once each. A check that fails stops the program.

**Only tested:**
- That a group's list leaves out no form, against a plain search for every discriminant down to
  -5,000, and against formulas for the class number at larger ones.
- That a power, or a product inside a group, is the right class, against the proved composition.
- That `prime` lists every primitive form that it should and no other, against a plain search.
- The tests for a primitive form and for a prime. The second is Baillie-PSW, which is known to be
  exact below 2^64. Above that, the output says that it's assuming a prime.
- The orders and exponents in a group's list, reading the operands, and wording the answers.
