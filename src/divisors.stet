// Divisors and primes, as the claims define them. None of this runs.

pub spec fn divides(d: Int, n: Int) -> Bool {
  opaque
  d > 0 and n % d == 0
}

// Returns the `k` for which `n` is `d * k`.
pub spec fn quotient(n: Int, d: Int) -> Int {
  opaque

  claim divides(d, n) == (d > 0 and n == d * result)

  if d > 0 { n / d } else { 0 }
}

pub proof fn divides_multiple(d: Int, k: Int, n: Int) {
  require d > 0, n == d * k
  claim divides(d, n)
}

pub proof fn divides_sum(d: Int, j: Int, m: Int, k: Int, n: Int) {
  require divides(d, m), divides(d, n)
  claim divides(d, j * m + k * n)
}

pub proof fn divides_product(d: Int, n: Int, k: Int) {
  require divides(d, n)
  claim divides(d, n * k)
}

pub proof fn divides_onward(d: Int, m: Int, n: Int) {
  require divides(d, m), divides(m, n)
  claim divides(d, n)
}

pub proof fn divisor_is_no_larger(d: Int, n: Int) {
  require divides(d, n), n != 0
  claim 0 < d <= max(n, -n)
}

// A common divisor that's also `first * a + second * b`, so that every other one divides it.
pub spec data Bezout { gcd: Int, first: Int, second: Int }

pub spec fn bezout(a: Int, b: Int) -> Bezout {
  opaque

  decreases max(b, -b)
  claim result.gcd == result.first * a + result.second * b
  claim if a != 0 or b != 0 { divides(result.gcd, a) and divides(result.gcd, b) }

  if b == 0 {
    return Bezout { gcd: max(a, -a), first: if a < 0 { -1 } else { 1 }, second: 0 }
  }

  next = bezout(b, a % b)
  proof divides_sum(next.gcd, a / b, b, 1, a % b)
  Bezout { gcd: next.gcd, first: next.second, second: next.first - a / b * next.second }
}

// An integer of any size, for an `every` to range over.
pub spec data Number { value: Int }

// `d` divides both numbers, and so does nothing but its own divisors.
pub spec fn is_gcd(d: Int, a: Int, b: Int) -> Bool {
  opaque

  claim if result { divides(d, a) and divides(d, b) }

  divides(d, a) and divides(d, b) and every other: Number {
    if divides(other.value, a) and divides(other.value, b) { divides(other.value, d) }
  }
}

pub proof fn common_divisor_is_greatest(d: Int, j: Int, a: Int, k: Int, b: Int) {
  require divides(d, a), divides(d, b), d == j * a + k * b
  claim is_gcd(d, a, b)
}

// Euclid's algorithm has ended on the remainders `gcd` and 0, which are `factor` and `last_factor`
// times `b`, modulo `a`.
pub proof fn last_remainder_is_gcd(
  a: Int,
  b: Int,
  gcd: Int,
  factor: Int,
  last_factor: Int,
  sign: Int,
) {
  require divides(a, gcd - factor * b), divides(a, -last_factor * b)
  require gcd >= 0, sign is 1 | -1, sign * gcd * last_factor == a
  claim is_gcd(gcd, a, b)

  times = -sign * quotient(-last_factor * b, a)
  divides_multiple(gcd, times, b)
}

pub spec fn is_prime(n: Int) -> Bool {
  opaque

  claim if result { n >= 2 }

  n >= 2 and every d in 2..n { not divides(d, n) }
}

pub proof fn divisor_of_prime(d: Int, p: Int) {
  require is_prime(p), divides(d, p)
  claim d == 1 or d == p
}

pub proof fn prime_is_odd(p: Int) {
  require is_prime(p), p != 2
  claim p % 2 == 1
}

// Returns the least divisor of `n` from `start` up.
spec fn divisor_from(start: Int, n: Int) -> Int {
  require 2 <= start <= n
  decreases n - start
  claim start <= result <= n and divides(result, n)
  claim every d in start..result { not divides(d, n) }

  if start == n or divides(start, n) { start } else { divisor_from(start + 1, n) }
}

pub spec fn least_prime_factor(n: Int) -> Int {
  opaque

  require n >= 2
  claim 2 <= result <= n and is_prime(result) and divides(result, n)
  claim every d in 2..result { not divides(d, n) }

  least = divisor_from(2, n)
  prove every d in 2..least { not divides(d, least) } by {
    if divides(d, least) { divides_onward(d, least, n) }
  }

  least
}

// Returns the factors that make 1 from a prime and a number that it doesn't divide.
pub spec fn prime_bezout(p: Int, n: Int) -> Bezout {
  opaque

  require is_prime(p), not divides(p, n)
  claim result.first * p + result.second * n == 1

  found = bezout(p, n)
  proof divisor_is_no_larger(found.gcd, p)
  found
}

// Euclid's lemma.
pub proof fn prime_divides_a_factor(p: Int, m: Int, n: Int) {
  require is_prime(p)
  claim divides(p, m * n) == (divides(p, m) or divides(p, n))

  if divides(p, m) {
    divides_product(p, m, n)
  } else if divides(p, n) {
    divides_product(p, n, m)
  } else if divides(p, m * n) {
    one = prime_bezout(p, m)
    divides_multiple(p, one.first * n + one.second * quotient(m * n, p), n)
  }
}

// Returns a prime that divides two numbers which aren't coprime.
pub spec fn common_prime(a: Int, b: Int) -> Int {
  opaque

  require a != 0, bezout(a, b).gcd != 1
  claim is_prime(result) and divides(result, a) and divides(result, b)

  gcd = bezout(a, b).gcd
  proof divides_onward(least_prime_factor(gcd), gcd, a)
  proof divides_onward(least_prime_factor(gcd), gcd, b)
  least_prime_factor(gcd)
}

// The product of the primes up to `limit` that don't divide `n`.
pub spec fn primes_not_in(n: Int, limit: Int) -> Int {
  claim result > 0

  if limit < 2 { return 1 }
  if is_prime(limit) and not divides(limit, n) {
    limit * primes_not_in(n, limit - 1)
  } else {
    primes_not_in(n, limit - 1)
  }
}

pub proof fn divisors_of_primes_not_in(p: Int, n: Int, limit: Int) {
  require is_prime(p)
  claim divides(p, primes_not_in(n, limit)) == (p <= limit and not divides(p, n))

  if limit < 2 { return }

  divisors_of_primes_not_in(p, n, limit - 1)
  prime_divides_a_factor(p, limit, primes_not_in(n, limit - 1))
}
