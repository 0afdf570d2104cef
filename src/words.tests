import ./samples { is_plain_prime }

test "the factor makes the greatest common divisor" (below: u16, n: i32) {
  modulus = Int(below) + 1
  (gcd, factor) = gcd_and_factor(modulus, n)
  expect gcd == modulus.gcd(n) and (factor * n - gcd) % modulus == 0
}

test "every square has a root modulo a prime, and nothing else does" {
  for p in 3..800 {
    if not is_plain_prime(p) { continue }
    squares = Set.of(List.filled_by(p, x => x * x % p))
    for n in 0..p {
      root = square_root(n - p, p)
      expect (root is not none) == squares.has(n)
      if root is some(x) { expect 0 <= x < p and x * x % p == n }
    }
  }
}

test prime_powers {
  1         => []
  49        => [(7, 49)]
  360       => [(2, 8), (3, 9), (5, 5)]
  2_000_006 => [(2, 2), (1_000_003, 1_000_003)]
}
