import ./samples { integer }

test "trial division tries each prime below a million, and no other number" {
  primes = all()
  expect primes.size == 78_498 and quick == primes.filter(p => p < 100)

  // 2^89 - 1 is a prime, and 1,000,003 is the first past the limit.
  rough = integer(1).shl(89).sub_int(1).mul_int(1_000_003)
  expect find_factor(rough, primes) is none
  for p in primes.first_items(6) + primes.last_items(6) {
    expect find_factor(rough.mul_int(p), primes) == primes.find(p)
  }
}

test "it finds the least factor of a composite, wherever that falls in a pass" {
  for at, p in quick {
    for q in quick[at..] {
      for start in 0..=at {
        expect find_factor(integer(p * q), quick[start..]) == at - start
      }
    }
  }
}
