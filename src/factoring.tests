import random
import ./samples { integer, primes_dividing }

fn product(factors: [Int]) -> Integer {
  var n = integer(1)
  for factor in factors { n = n.mul_int(factor) }
  n
}

fn prime_from(start: Int) -> Int {
  var n = start
  while not is_probable_prime(integer(n)) { n += 1 }
  n
}

test "small numbers have the primes that a search finds" {
  for n in [1, 2, 4, 9, 49, 97, 360, 1001, 9409, 30_030] {
    expect primes_of([integer(n)]) == primes_dividing(n).map(integer)
  }

  expect primes_of([65, 8, 1, 10, 7].map(integer)) == [2, 5, 7, 13].map(integer)
}

test "a word is split even if it has no small factor" {
  factors: List<Int> = each(
    [1_000_003, 1_000_003],
    [1_000_003, 1_000_003, 1_000_003],
    [1_000_003, 1_000_033, 1_000_037],
    [2_642_239, 2_642_239, 2_642_239],
    [4_294_967_279, 4_294_967_291],
    [4_294_967_291, 4_294_967_291],
    [149_491, 747_451, 34_233_211],  // This product passes the strong test.
  )
  expect primes_of([product(factors)]) == Set.of(factors).keys().map(integer)
}

test "products of two random primes are split" (seed: u64) {
  var rng = random.new(seed)
  p = prime_from(1_000_000 + rng.below(1 << (1 + rng.below(30))))
  q = prime_from(p + 1 + rng.below(1 << 32))
  expect primes_of([product([q, 12, p])]) == [2, 3, p, q].map(integer)
}

test "what's left of each number has to fit in a word, or be a prime" {
  // 999,983 and 1,000,003 are the primes on either side of the limit.
  long_prime = integer(1).shl(64).add_int(13)
  expect primes_of([long_prime.mul_int(999_983)]) == [integer(999_983), long_prime]
  expect primes_of([long_prime.mul_int(1_000_003)]) is none
  expect primes_of([long_prime.mul_int(1_000_003), long_prime]) is none
  expect primes_of([long_prime, integer(1_000_003)]) == [integer(1_000_003), long_prime]
  expect primes_of([product([4_294_967_311, 4_294_967_311])]) is none
}
