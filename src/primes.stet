// Prime tests, and square roots modulo a prime, for numbers of any size.
import big { Integer }
import ./divisors { is_prime }
import ./euclid { gcd_row, modulo }
import ./fermat
import ./small_primes { find_factor }

// No composite of up to this many bits passes `is_probable_prime`, and no longer one is known to.
const certain_bits = 64

// Past this length, trying every prime below a million costs little beside the strong test.
const long_bits = 8000

// The Baillie-PSW test.
pub fn is_probable_prime(n: Integer) -> Bool {
  if n.compare(Integer.from_int(small_primes.quick_limit)) < 0 {
    return n.to_int() is some(word) and small_primes.quick.has(word)
  }

  if find_factor(n, small_primes.quick) is not none { return false }
  is_long = n.magnitude.bit_length() > long_bits
  if is_long and find_factor(n, small_primes.all()) is not none { return false }
  passes_strong_test(n) and passes_lucas_test(n)
}

// Returns true if a number that has passed the test could still be a composite, for all that's
// known.
pub fn is_only_probable(n: Integer) -> Bool { n.magnitude.bit_length() > certain_bits }

// Returns a square root of `n` modulo an odd prime, or none if there's none.
pub fn square_root(n: Integer, prime: Integer) -> Integer? {
  claim if result is none and is_prime(prime.value()) and prime.value() != 2 {
    not fermat.is_square_modulo(n.value(), prime.value())
  }

  residue = modulo(n, prime)
  if residue.is_zero() { return residue }
  if jacobi(residue, prime) < 0 {
    // The symbol rests on quadratic reciprocity, so a no is confirmed by Euler's criterion.
    half = prime.shr(1)
    if power_modulo(residue, half, prime).to_int() == 1 { panic("a non-square fails Euler's test") }
    proof if is_prime(prime.value()) and prime.value() != 2 {
      fermat.euler_criterion(n.value(), residue.value(), prime.value())
    }

    return none
  }

  if low_bits(prime) % 4 == 3 { return power_modulo(residue, prime.add_int(1).shr(2), prime) }

  // Müller's method, which isn't slowed by a large power of 2 in p - 1 as Tonelli's is.
  var t = 1
  while jacobi(residue.mul_int(t * t).sub_int(4), prime) >= 0 { t += 1 }
  (scaled_root, _) = lucas_pair(residue.mul_int(t * t).sub_int(2), prime.shr(2), prime)
  modulo(scaled_root.mul(gcd_row(prime, Integer.from_int(t)).factor), prime)
}

// Returns a square root of the discriminant modulo 4p.
pub fn middle_coefficient(discriminant: Integer, prime: Integer) -> Integer? {
  spec d = discriminant.value()
  spec p = prime.value()
  claim if result is none and is_prime(p) { not fermat.is_square_modulo(d, 4 * p) }

  if prime.to_int() == 2 {
    residue = modulo(discriminant, Integer.from_int(8)).to_int()
    if residue == 0 { return Integer.from_int(0) }
    if residue == 1 { return Integer.from_int(1) }
    if residue == 4 { return Integer.from_int(2) }
    proof no_root_modulo_8(d)
    return none
  }

  root = square_root(discriminant, prime) else return none

  if root.magnitude.is_odd() == discriminant.magnitude.is_odd() { root } else { prime.sub(root) }
}

proof fn no_root_modulo_8(d: Int) {
  require d % 8 != 0, (d - 1) % 8 != 0, (d - 4) % 8 != 0
  claim not fermat.is_square_modulo(d, 8)
}

// The Kronecker symbol, which is 1 if the prime splits, -1 if it's inert, and 0 if it divides the
// discriminant.
pub fn kronecker(discriminant: Integer, prime: Integer) -> Int {
  if prime.to_int() != 2 { return jacobi(discriminant, prime) }
  match modulo(discriminant, Integer.from_int(8)).to_int() {
    some(1) => 1
    some(5) => -1
    else => 0
  }
}

// The strong test of Miller and Rabin, to base 2, for an odd `n`.
fn passes_strong_test(n: Integer) -> Bool {
  minus_one = n.sub_int(1)
  (odd_part, twos) = without_twos(minus_one)
  var x = power_modulo(Integer.from_int(2), odd_part, n)
  if x.to_int() == 1 { return true }
  for _ in 0..twos {
    if x == minus_one { return true }
    x = modulo(x.mul(x), n)
  }

  false
}

// The extra strong Lucas test, for an odd `n` with no small factor.
fn passes_lucas_test(n: Integer) -> Bool {
  // The search for p would never end for a square.
  if n.magnitude.sqrt().pow(2) == n.magnitude { return false }
  var p = 3
  while jacobi(Integer.from_int(p * p - 4), n) >= 0 { p += 1 }

  (odd_part, twos) = without_twos(n.add_int(1))
  (first, next) = lucas_pair(Integer.from_int(p), odd_part, n)
  u_is_zero = modulo(next.mul_int(2).sub(first.mul_int(p)), n).is_zero()
  if u_is_zero and (first.to_int() == 2 or first.add_int(2) == n) { return true }

  var v = copy first
  for _ in 1..twos {
    if v.is_zero() { return true }
    v = modulo(v.mul(v).sub_int(2), n)
  }

  false
}

// Returns V(k) and V(k + 1) modulo `n`, where V(0) = 2, V(1) = p and V(i + 1) = p V(i) - V(i - 1).
fn lucas_pair(p: Integer, k: Integer, n: Integer) -> (Integer, Integer) {
  var low = Integer.from_int(2), high = modulo(p, n)
  for bit in reverse 0..k.magnitude.bit_length() {
    between = modulo(low.mul(high).sub(p), n)
    if k.magnitude.has_bit(bit) {
      (low, high) = (between, modulo(high.mul(high).sub_int(2), n))
    } else {
      (low, high) = (modulo(low.mul(low).sub_int(2), n), between)
    }
  }

  (low, high)
}

// The Jacobi symbol, for a positive odd `n`.
fn jacobi(a: Integer, n: Integer) -> Int {
  var top = modulo(a, n), bottom = copy n, sign = 1
  while not top.is_zero() {
    (odd_part, twos) = without_twos(top)
    if twos % 2 == 1 and low_bits(bottom) is 3 | 5 { sign = -sign }
    if low_bits(odd_part) % 4 == 3 and low_bits(bottom) % 4 == 3 { sign = -sign }
    (top, bottom) = (modulo(bottom, odd_part), odd_part)
  }

  if bottom.to_int() == 1 { sign } else { 0 }
}

// Returns a positive number modulo 8.
fn low_bits(n: Integer) -> u64 { n.magnitude.limbs[0] % 8 }

// Returns a positive number's odd part, and how many times 2 divides it.
fn without_twos(n: Integer) -> (Integer, Int) {
  twos = n.magnitude.trailing_zeros() else panic("the number is positive")
  (n.shr(twos), twos)
}

fn power_modulo(base: Integer, exponent: Integer, modulus: Integer) -> Integer {
  claim if base.value() >= 0 and exponent.value() >= 0 and modulus.value() > 0 {
    result.value() == big.power(base.value(), exponent.value()) % modulus.value()
  }

  power = big.pow_mod(base.magnitude, exponent.magnitude, modulus.magnitude)
    else panic("the modulus is positive, and came from a command line")
  power.to_integer()
}
