// Number theory in machine words. A modulus here is below 2^31, so that products fit.

// Returns the greatest common divisor of a positive `modulus` and any `n`, and a factor that makes
// it from `n`, modulo `modulus`.
pub fn gcd_and_factor(modulus: Int, n: Int) -> (Int, Int) {
  var x = modulus, y = n.floor_mod(modulus), x_factor = 0, y_factor = 1
  while y != 0 {
    (x_factor, y_factor) = (y_factor, x_factor - x / y * y_factor)
    (x, y) = (y, x % y)
  }

  (x, x_factor)
}

// Returns a square root of `n` modulo an odd prime, by the method of Tonelli and Shanks, or none if
// there's none.
pub fn square_root(n: Int, prime: Int) -> Int? {
  residue = n.floor_mod(prime)
  if residue == 0 { return 0 }

  // root² is always residue * error, and each pass lowers the order of `error`, a power of 2.
  var twos = (prime - 1).trailing_zeros()
  odd_part = (prime - 1) >> twos
  start = power_modulo(residue, odd_part / 2, prime)
  var root = start * residue % prime, error = start * root % prime
  if error == 1 { return root }
  if squarings_to_one(error, prime) == twos { return none }

  var unit = power_modulo(least_non_square(prime), odd_part, prime)
  while error != 1 {
    needed = squarings_to_one(error, prime)
    correction = power_modulo(unit, 1 << (twos - needed - 1), prime)
    unit = correction * correction % prime
    (root, error, twos) = (root * correction % prime, error * unit % prime, needed)
  }

  root
}

// Returns each prime that divides a positive `n`, with its highest power that does.
pub fn prime_powers(n: Int) -> List<(Int, Int)> {
  var found = List<(Int, Int)>(), rest = n, divisor = 2
  while divisor * divisor <= rest {
    power = power_within(rest, divisor)
    if power > 1 { found.push((divisor, power)) }
    rest /= power
    divisor += 1
  }

  if rest > 1 { found.push((rest, rest)) }
  found
}

// Returns the highest power of `base` that divides a positive `n`.
pub fn power_within(n: Int, base: Int) -> Int {
  var power = 1
  while n % (power * base) == 0 { power *= base }
  power
}

fn power_modulo(base: Int, exponent: Int, modulus: Int) -> Int {
  var power = 1, square = base, rest = exponent
  while rest > 0 {
    if rest % 2 == 1 { power = power * square % modulus }
    square = square * square % modulus
    rest /= 2
  }

  power
}

fn squarings_to_one(n: Int, prime: Int) -> Int {
  var x = n, count = 0
  while x != 1 {
    x = x * x % prime
    count += 1
  }

  count
}

fn least_non_square(prime: Int) -> Int {
  var n = 2
  while power_modulo(n, prime / 2, prime) == 1 { n += 1 }
  n
}
