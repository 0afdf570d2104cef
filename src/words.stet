// Number theory in machine words. A modulus here is below 2^31, so that products fit.
part proofs/words

import big
import ./divisors { divides, is_gcd, is_prime }
import ./fermat

// Returns the greatest common divisor of a positive `modulus` and any `n`, and a factor that makes
// it from `n`, modulo `modulus`.
pub fn gcd_and_factor(modulus: Int, n: Int) -> (Int, Int) {
  require modulus > 0
  claim is_gcd(result.0, modulus, n) and divides(modulus, result.0 - result.1 * n)
  claim -modulus <= result.1 <= modulus
  claim never panics
  claim terminates

  var x = modulus, y = n.floor_mod(modulus), x_factor = 0, y_factor = 1
  spec var sign = 1
  while y != 0 {
    // Each remainder is its factor times n, and the factors stay within the modulus.
    invariant Stage { x, y, x_factor, y_factor, sign }.is_right(modulus, n)
    decreases y

    proof next_stage(Stage { x, y, x_factor, y_factor, sign }, modulus, n)
    spec sign = -sign
    (x_factor, y_factor) = (y_factor, x_factor - x / y * y_factor)
    (x, y) = (y, x % y)
  }

  proof last_stage(Stage { x, y, x_factor, y_factor, sign }, modulus, n)
  (x, x_factor)
}

// Returns a square root of `n` modulo an odd prime, by the method of Tonelli and Shanks, or none if
// there's none.
pub fn square_root(n: Int, prime: Int) -> Int? {
  proved require is_prime(prime) and prime != 2
  claim if result is some(root) { 0 <= root < prime and divides(prime, root * root - n) }
  claim if result is none { not fermat.is_square_modulo(n, prime) }

  residue = n.floor_mod(prime)
  proof divisors.divides_multiple(prime, n.floor_div(prime), n - residue)
  proof divisors.divides_product(prime, n - residue, -1)
  if residue == 0 { return 0 }

  // root² is always residue * error, and each pass lowers the order of `error`, a power of 2.
  var twos = (prime - 1).trailing_zeros()
  odd_part = (prime - 1) >> twos
  prove 0 < twos < 64 and odd_part % 2 == 1 and odd_part * (1 << twos) == prime - 1
  start = power_modulo(residue, odd_part / 2, prime)
  var root = start * residue % prime, error = start * root % prime
  proof first_guess(start, residue, n, prime)
  if error == 1 { return root }
  if squarings_to_one(error, prime) == twos {
    proof no_root(n, residue, prime, odd_part, twos, error)
    return none
  }

  var unit = power_modulo(least_non_square(prime), odd_part, prime)
  while error != 1 {
    needed = squarings_to_one(error, prime)
    correction = power_modulo(unit, 1 << (twos - needed - 1), prime)
    proof corrected_guess(root, error, correction, n, prime)
    unit = correction * correction % prime
    (root, error, twos) = (root * correction % prime, error * unit % prime, needed)
  }

  root
}

// Returns each prime that divides a positive `n`, with its highest power that does.
pub fn prime_powers(n: Int) -> List<(Int, Int)> {
  var found = List<(Int, Int)>(), rest = n, divisor = 2
  while divisor * divisor <= rest {
    power = power_within(rest, divisor)
    if power > 1 { found.push((divisor, power)) }
    rest /= power
    divisor += 1
  }

  if rest > 1 { found.push((rest, rest)) }
  found
}

// Returns the highest power of `base` that divides a positive `n`.
pub fn power_within(n: Int, base: Int) -> Int {
  var power = 1
  while n % (power * base) == 0 { power *= base }
  power
}

fn power_modulo(base: Int, exponent: Int, modulus: Int) -> Int {
  proved require base >= 0, exponent >= 0, modulus > 1
  claim result == big.power(base, exponent) % modulus and result >= 0

  var power = 1, square = base, rest = exponent
  while rest > 0 {
    invariant 0 <= power < modulus and square >= 0 and rest >= 0

    // What's done, times what's left, is the whole power.
    invariant divides(modulus, power * big.power(square, rest) - big.power(base, exponent))

    proof power_step(power, square, rest, big.power(base, exponent), modulus)
    if rest % 2 == 1 { power = power * square % modulus }
    square = square * square % modulus
    rest /= 2
  }

  power
}

fn squarings_to_one(n: Int, prime: Int) -> Int {
  proved require prime > 0
  claim result > 0 or n == 1
  claim if result > 0 { squared(n, result - 1, prime) != 1 }

  var x = n, count = 0
  while x != 1 {
    x = x * x % prime
    count += 1
  }

  count
}

fn least_non_square(prime: Int) -> Int {
  proved require prime > 1
  claim result >= 2

  var n = 2
  while power_modulo(n, prime / 2, prime) == 1 { n += 1 }
  n
}
