# Notes

## Open questions about the spec
- **Which changes of variables count?** Only those of determinant +1 (Gauss's proper equivalence),
  since composition gives no group otherwise. So (2, 1, 3) and (2, -1, 3) aren't equivalent.
- **How large is "modest"?** A group is worked out for a discriminant down to -10^15, because every
  one of its forms is held in memory. The program sets no other limit.
- **How long is a "large input"?** Operands come only from the command line, where Linux allows each
  128 KB, or three coefficients of 43,000 digits. An answer can be longer than that, and then can't
  be passed back in. Reading operands from standard input would lift the limit.
- **Is a probable prime enough?** From 2^64 up, `prime` accepts a number that passes Baillie-PSW,
  and says so. No composite is known to pass. Proving that it's a prime would be far slower.
- **Does a power need a change of variables?** It's taken not to be a claim of equivalence, since
  the substitution for an nth power has 2^n terms. A composition does come with its substitution.

## Rules that must always hold
1. No operation changes my form's discriminant.
2. Equivalent forms reduce to the very same coefficients, and other forms never do.
3. Whenever I'm told that two forms are equivalent, I get a change of variables of determinant 1
   that really turns one into the other.
4. A product or a power is the one that Gauss composition gives, and is reduced.
5. A group is called complete only when every reduced primitive form has been found, and is exactly
   one product of the generators.
6. A form that's said to represent my prime does so at the x and y given, and none is left out.

## Other rules
- A form has to be positive definite. A negative definite one is refused, and isn't negated.
- A form that isn't primitive can be reduced, compared and transformed, but is refused by `compose`
  and `power`, and is never listed by `prime` or `group`.
- Forms of different discriminants are "not equivalent" to `equivalent`, and refused by `compose`.
- A discriminant needn't be fundamental.
- Forms are listed in order of A, then of the size of B, with a positive B first.
- A structure is given by its invariant factors, largest first. The first generator is the first
  listed form of the largest order.
- A prime's point has x > 0, or else x = 0 and y > 0.
- A command that's refused prints nothing on standard output, even partway through a composition.
