# Notes

## Open questions about the spec
- **Does "a no should take a few seconds" cover a discriminant's no from `--proper`, when every
  heading has 0?** It's taken not to, since each heading has to be printed with its form, and within
  the limits that can be 500 MB. The longest, at 130,000 digits, takes 11 s and 700 MB.

## Rules that must always hold
1. No operation changes my form's discriminant.
2. Equivalent forms reduce to the very same coefficients, and other forms never do.
3. Whenever I'm told that two forms are equivalent, I get a change of variables of determinant 1
   that really turns one into the other.
4. A product or a power is the one that Gauss composition gives, and is reduced.
5. A group is called complete only when every reduced primitive form has been found, and is exactly
   one product of the generators.
6. A form that's said to represent my prime does so at the x and y given, and none is left out.
7. Every solution that `solve` lists gives N in the form as it's printed, none is listed twice, and
   none is left out. So a no means that there are none. With `--proper`, that goes for the proper
   ones, but I'm never told that N isn't represented when it is.
8. For a discriminant, `solve` leaves out no reduced primitive form that represents N. For a prime,
   they're the forms that `prime` lists.
9. Equivalent forms get the same two counts from `solve`.
10. The solutions listed with `--proper` are exactly those that are marked proper without it, in the
    same order, and each heading's count is the number of them.
11. `solve` refuses just what's past its limits, and then prints nothing on standard output.
12. Output that couldn't be written gets the same exit code, whether it's help or an answer.

## Other rules
- Only a change of variables of determinant +1 counts, so (2, 1, 3) and (2, -1, 3) aren't equivalent.
- Operands come only from the command line, where Linux allows each 128 KB.
- A power prints no substitution.
- A form has to be positive definite. A negative definite one is refused, and isn't negated.
- A form that isn't primitive can be reduced, compared, transformed and solved, but is refused by
  `compose` and `power`, and is never listed for a discriminant by `prime`, `solve` or `group`.
- Forms of different discriminants are "not equivalent" to `equivalent`, and refused by `compose`.
- A discriminant needn't be fundamental.
- Forms are listed in order of A, then of the size of B, with a positive B first.
- A structure is given by its invariant factors, largest first. The first generator is the first
  listed form of the largest order.
- A prime's point has x > 0, or else x = 0 and y > 0.
- A command that's refused prints nothing on standard output, even partway through a composition.
- N's bases and exponents are digits alone. Leading zeros are allowed, but a sign or a space isn't.
  A base of 1 can have any exponent.
- Each base of N is factored by itself, so a prime that's given as one base doesn't help with another.
- N's limits apply to its value, even where the answer would be a no. Its length is checked first,
  then whether it can be factored, and then its divisors.
- A solution such as (0, 1) is proper, and one such as (0, 5) isn't.
- `--proper` changes nothing about what's refused, even where it would leave no solution to list.
- Past both limits on solutions, a discriminant gets the message for the one that allows fewer. A
  form gets the one for 1,000,000, since `--summary` wouldn't help.
