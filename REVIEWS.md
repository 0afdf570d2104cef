# Reviews

## 2027-01-09, at 0dceea9
No wrong answer and no panic was found. There's one small bug, in an exit code.

### Bug
1. **Help that can't be written exits with 101.** The input is `qform --help > /dev/full`, or
   `qform solve --help > /dev/full`. The right code is 3, which README.md gives for output that
   couldn't be written, and which `reduce`, `solve` and `group` return there. The program says "The
   program couldn't write its standard output." and exits with 101, README.md's code for a failed check.

### For the owner to decide
- **Should `solve --summary` be quick for a long form of a short discriminant?** Take the form
  F(48003), 2F(48002), F(48001), where F(n) is the nth Fibonacci number. Its coefficients have 10,032
  digits, and `reduce` turns it into (1, 0, 1) at once. With
  N = `5*13*17*29*37*41*53*61*73*89*97*101*109*113*137*149*157`, its summary took 7 minutes and
  2.8 GB. The summary for `1,0,1`, which must have the same counts, took 1 s and 0.1 GB. This isn't
  counted as a bug, since the ticket for `solve` promises speed only up to 100 digits. But README.md
  warns only of a long discriminant, and only about memory.
- **Should `solve` refuse what won't fit in memory?** README.md names this gap. For
  N = 18401055938125660800, a discriminant of 10,000 digits took 26 s and 2.7 GB with `--summary`.
  One of 130,000 digits took 6 s and 2.3 GB just to say no.

### What was tried
- 25,000 random cases against a separate model in Python, which finds forms and solutions by brute force:
  - `solve`, byte for byte, with every mix of `--proper` and `--summary`. The forms were unreduced
    or not primitive, and N often shared squares with the discriminant.
  - Groups' lists, exponents, orders and first generators. Larger ones with many cyclic factors, down
    to -3 × 10^11, were only run to see that they pass their own check.
  - `reduce`, `equivalent`, `compose` and `power` near word boundaries, with the printed changes and
    identities multiplied out.
  - `prime`, with large powers of 2 in p - 1, and factoring of squares, cubes and products of primes
    near 10^6 and 2^32.
- 120 answers of 800,000 to 1,200,000 solutions, against Dirichlet's count. Just those past the limit
  were refused.
- The largest inputs, for time and failed checks: groups near -10^15 with large conductors,
  coefficients of 42,000 digits, an exponent of 131,000 digits, 100,000 forms in one `compose`, a
  prime of 6,000 digits, and N near its limits on digits and divisors.
- Odd operands and options, strong pseudoprimes, a printed form passed back in, a full disk and a
  closed output.

## 2027-01-09, second review, at b4e6075
No new bug was found. The code is the same as in the review above, and its one bug is still there.

### For the owner to decide
- **Should `prime` be quicker to refuse a very long number with a small factor?** `qform prime -4 N`,
  with N = 10^40002 + 1 written out, took 6 minutes to refuse it, although 101 divides N. This isn't
  counted as a bug, since no speed is promised for `prime`, and few users have such a number. But
  README.md doesn't say that `prime` slows down at such lengths. The real prime 2^9689 - 1 took
  0.6 s, and 2^44497 - 1, which has 13,395 digits, took 43 s.

### What was tried
The first four were checked against a separate model in Python.
- `solve` on input too long for brute force: 6,634 pairs of a discriminant and an N, of up to about
  700 digits each, compared byte for byte, for the discriminant and for one unreduced form. The model
  works from the square roots of the discriminant. N's primes lay around word boundaries, and often
  divided the conductor. `--proper` and `--summary` were mixed in.
- What `group` prints, for 2,575 discriminants down to -8 × 10^13, with up to seven cyclic factors:
  class numbers by the conductor formula, each generator's order, and that no form or product is
  repeated in lists of up to 1.5 million lines. 42,838 of those lines were multiplied out, including
  those where one part of a long list joins the next.
- 1,200 powers and chains of products, with coefficients of up to 4,096 bits, some with long runs of
  zeros or ones, or with a large factor shared by A and B.
- 1,500 generated strong pseudoprimes to base 2, the prime after each, and some Lucas pseudoprimes.
- An answer of 4.4 GB from `solve`, through a pipe. It came whole, with the right total of solutions,
  in 4 minutes and 6 GB of memory. That's the gap that the review above puts to the owner.
- For time and failed checks: a conductor of 2^1660, an N of 65,000 bases, an N of 17 long primes,
  a power with a discriminant of 130,000 digits, and ten more groups, down to exactly -10^15.
- Long answers from `group`, `solve` and `compose` sent to a terminal, a slow non-blocking pipe and a
  file that fills five bytes early, run on one core, paused and resumed, and ended by signals. Each
  was either whole or had an exit code that said it wasn't.
- Signed zeros, other scripts' digits, bytes that aren't UTF-8, and options before or between operands.
