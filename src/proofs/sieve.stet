// Why the sieve leaves just the primes, and gives each composite a prime factor.
part of sieve

// A prime below `bound` crosses `n` out.
spec fn is_crossed_out(n: Int, bound: Int) -> Bool {
  n >= 2 and not is_prime(n) and divisors.least_prime_factor(n) < bound
}

proof fn least_factor_is_small(n: Int) {
  require n >= 2, not is_prime(n)
  claim divisors.least_prime_factor(n) * divisors.least_prime_factor(n) <= n
  claim divisors.least_prime_factor(n) < n and n % divisors.least_prime_factor(n) == 0

  p = divisors.least_prime_factor(n)
  rest = quotient(n, p)
  divisors.divides_multiple(rest, p, n)
}

proof fn next_multiple(p: Int, count: Int, multiple: Int) {
  require is_prime(p), count >= p, multiple == p * count
  claim is_factor(p, multiple)
  claim every m in multiple + 1..multiple + p {
    not is_crossed_out(m, p + 1) or is_crossed_out(m, p)
  }
}

pub proof fn factor_splits(p: Int, n: Int) {
  require is_factor(p, n)
  claim is_prime(p) and not is_prime(n) and p * (n / p) == n
  claim 2 * p <= n and 2 <= n / p and 2 * (n / p) <= n
}
