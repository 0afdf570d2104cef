# Notes

## Rules that must always hold
1. No operation changes my form's discriminant.
2. Equivalent forms reduce to the very same coefficients, and other forms never do.
3. Whenever I'm told that two forms are equivalent, I get a change of variables of determinant 1
   that really turns one into the other.
4. A product or a power is the one that Gauss composition gives, and is reduced.
5. A group is called complete only when every reduced primitive form has been found, and is exactly
   one product of the generators.
6. A form that's said to represent my prime does so at the x and y given, and none is left out.
7. Every solution that `solve` lists gives N in the form as it's printed, none is listed twice, and
   none is left out. So a no means that there are none. `--proper` lists and counts exactly those
   that are marked proper without it, in the same order, but never tells me that N isn't represented
   when it is.
8. For a discriminant, `solve` leaves out no reduced primitive form that represents N. For a prime,
   they're the forms that `prime` lists.
9. Equivalent forms get the same two counts from `solve`.
10. `solve` refuses valid operands just when they're past its limits. Any command that's refused
    prints nothing on standard output, even partway through a composition.
11. Output that couldn't be written exits with 3, whether it's help or an answer. The one exception
    is an answer from `group` whose reader stops early, which ends quietly with 141.

## Other rules
- Operands come only from the command line, where Linux allows each 128 KB.
- A power prints no substitution.
- A form has to be positive definite. A negative definite one is refused, and isn't negated.
- A form that isn't primitive can be reduced, compared and transformed.
- Forms of different discriminants are "not equivalent" to `equivalent`, and refused by `compose`.
- A discriminant needn't be fundamental.
- Forms are listed in order of A, then of the size of B, with a positive B first.
- A structure is given by its invariant factors, largest first. The first generator is the first
  listed form of the largest order.
- N's bases and exponents are digits alone. Leading zeros are allowed, but a sign isn't. A base of 1
  can have any exponent.
- Each base of N is factored by itself, so a prime that's given as one base doesn't help with another.
- N's limits apply to its value, even where the answer would be a no. Its length is checked first,
  then whether it can be factored, and then its divisors.
- Past both limits on solutions, a discriminant gets the message for the one that allows fewer. A
  form gets the one for 1,000,000, since `--summary` wouldn't help.
