// The sieve of Eratosthenes.
part proofs/sieve

import ./divisors { divides, is_prime, quotient }

// What the sieve stores for a composite.
pub spec fn is_factor(p: Int, n: Int) -> Bool {
  opaque
  is_prime(p) and p < n and divides(p, n)
}

// Returns the least prime factor of each composite up to `limit`, and 0 for any other number.
pub fn least_factors_up_to(limit: Int) -> List<u16> {
  claim result.size == limit + 1
  claim every n in 2..limit + 1 {
    if result[n] == 0 { is_prime(n) } else { is_factor(result[n], n) }
  }

  var factors = List.filled(limit + 1, u16(0))
  end = max(limit.isqrt() + 1, 2)
  for n in 2..end {
    invariant every m in 2..limit + 1 {
      if factors[m] == 0 { not is_crossed_out(m, n) } else { is_factor(factors[m], m) }
    }

    if factors[n] != 0 { continue }

    var multiple = n * n
    spec var count = n
    prove every m in 2..multiple { not is_crossed_out(m, n + 1) or is_crossed_out(m, n) } by {
      least_factor_is_small(m)
    }

    while multiple <= limit {
      invariant every m in 2..limit + 1 {
        if factors[m] == 0 {
          not is_crossed_out(m, if m < multiple { n + 1 } else { n })
        } else {
          is_factor(factors[m], m)
        }
      }

      proof next_multiple(n, count, multiple)
      if factors[multiple] == 0 { factors[multiple] = u16(n) }
      multiple += n
      spec count += 1
    }
  }

  prove every m in 2..limit + 1 { is_prime(m) or is_crossed_out(m, end) } by {
    least_factor_is_small(m)
  }

  factors
}
