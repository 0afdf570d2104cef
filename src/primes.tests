import ./samples { integer, is_plain_prime }

fn parsed(digits: Str) -> Integer { Integer.parse_decimal(digits) else panic("these are digits") }

test "the prime test agrees with trial division" {
  for n in -3..12_000 { expect is_probable_prime(integer(n)) == is_plain_prime(n) }
}

test "each half of the test catches the composites that fool the other" {
  // 1093² and 3511² are squares that pass the strong test.
  for n in [42_799, 49_141, 1_194_649, 12_327_121, 3_215_031_751, 3_825_123_056_546_413_051] {
    expect passes_strong_test(integer(n)) and not is_probable_prime(integer(n))
  }

  for n in [989, 3239, 5777, 10_877, 27_971, 29_681, 30_739, 31_631, 39_059, 72_389] {
    expect passes_lucas_test(integer(n)) and not is_probable_prime(integer(n))
  }
}

test "it finds the Mersenne primes" {
  exponents =
    List.filled_by(140, i => i).filter(i => is_probable_prime(integer(1).shl(i).sub_int(1)))
  expect exponents == [2, 3, 5, 7, 13, 17, 19, 31, 61, 89, 107, 127]
}

test "every square has a root modulo a small prime, and nothing else does" {
  for p in 3..200 {
    if not is_plain_prime(p) { continue }
    squares = Set.of(List.filled_by(p, x => x * x % p))
    for n in -p..p {
      root = square_root(integer(n), integer(p))
      expect (root is not none) == squares.has(n.floor_mod(p))
      if root is some(x) { expect modulo(x.mul(x).sub_int(n), integer(p)).is_zero() }
    }
  }
}

test "roots modulo long primes" {
  x = parsed("31415926535897932384626433832795028841971")

  // These are 3 modulo 4, 5 modulo 8, and 1 modulo 2^96.
  prime = each(
    integer(1).shl(521).sub_int(1),
    integer(1).shl(255).sub_int(19),
    integer(1).shl(224).sub(integer(1).shl(96)).add_int(1),
  )
  root = square_root(x.mul(x), prime)
  expect root == x or root == prime.sub(x)
}
