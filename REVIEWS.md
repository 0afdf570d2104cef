# Reviews

## 2027-01-09, at 0dceea9
No wrong answer and no panic was found. There's one small bug, in an exit code.

### Bug
1. **Help that can't be written exits with 101.** The input is `qform --help > /dev/full`, or
   `qform solve --help > /dev/full`. The right code is 3, which README.md gives for output that
   couldn't be written, and which `reduce`, `solve` and `group` return there. The program says "The
   program couldn't write its standard output." and exits with 101, README.md's code for a failed check.

### For the owner to decide
- **Should `solve --summary` be quick for a long form of a short discriminant?** Take the form
  F(48003), 2F(48002), F(48001), where F(n) is the nth Fibonacci number. Its coefficients have 10,032
  digits, and `reduce` turns it into (1, 0, 1) at once. With
  N = `5*13*17*29*37*41*53*61*73*89*97*101*109*113*137*149*157`, its summary took 7 minutes and
  2.8 GB. The summary for `1,0,1`, which must have the same counts, took 1 s and 0.1 GB. This isn't
  counted as a bug, since the ticket for `solve` promises speed only up to 100 digits. But README.md
  warns only of a long discriminant, and only about memory.
- **Should `solve` refuse what won't fit in memory?** README.md names this gap. For
  N = 18401055938125660800, a discriminant of 10,000 digits took 26 s and 2.7 GB with `--summary`.
  One of 130,000 digits took 6 s and 2.3 GB just to say no.

### What was tried
- 25,000 random cases against a separate model in Python, which finds forms and solutions by brute force:
  - `solve`, byte for byte, with every mix of `--proper` and `--summary`. The forms were unreduced
    or not primitive, and N often shared squares with the discriminant.
  - Groups' lists, exponents, orders and first generators. Larger ones with many cyclic factors, down
    to -3 × 10^11, were only run to see that they pass their own check.
  - `reduce`, `equivalent`, `compose` and `power` near word boundaries, with the printed changes and
    identities multiplied out.
  - `prime`, with large powers of 2 in p - 1, and factoring of squares, cubes and products of primes
    near 10^6 and 2^32.
- 120 answers of 800,000 to 1,200,000 solutions, against Dirichlet's count. Just those past the limit
  were refused.
- The largest inputs, for time and failed checks: groups near -10^15 with large conductors,
  coefficients of 42,000 digits, an exponent of 131,000 digits, 100,000 forms in one `compose`, a
  prime of 6,000 digits, and N near its limits on digits and divisors.
- Odd operands and options, strong pseudoprimes, a printed form passed back in, a full disk and a
  closed output.
