// The congruences behind Euclid's algorithm and the square root.
part of words

// The factors' signs alternate, and `sign` is that of `y_factor`.
spec data Stage { x: Int, y: Int, x_factor: Int, y_factor: Int, sign: Int }

spec fn Stage.is_right(self, modulus: Int, n: Int) -> Bool {
  opaque

  claim if result { 0 <= @y < @x and -modulus <= @x_factor <= modulus }

  0 <= @y < @x
    and @sign is 1 | -1
    and -modulus <= @sign * @x_factor <= 0
    and 0 <= @sign * @y_factor <= modulus
    and @sign * (@x * @y_factor - @y * @x_factor) == modulus
    and divides(modulus, @x - @x_factor * n)
    and divides(modulus, @y - @y_factor * n)
}

spec fn Stage.next(self) -> Stage {
  require @y != 0

  Stage {
    x: @y,
    y: @x % @y,
    x_factor: @y_factor,
    y_factor: @x_factor - @x / @y * @y_factor,
    sign: -@sign,
  }
}

proof fn next_stage(stage: Stage, modulus: Int, n: Int) {
  require stage.is_right(modulus, n), stage.y != 0
  claim stage.next().is_right(modulus, n)
  claim -modulus <= stage.x / stage.y * stage.y_factor <= modulus
  claim -modulus <= stage.next().y_factor <= modulus

  (next, q) = (stage.next(), stage.x / stage.y)
  (small, large) = (-stage.sign * stage.x_factor, stage.sign * stage.y_factor)
  prove q >= 0 and q * large >= 0 and next.y * large >= 0
}

proof fn last_stage(stage: Stage, modulus: Int, n: Int) {
  require stage.is_right(modulus, n), stage.y == 0
  claim is_gcd(stage.x, modulus, n) and divides(modulus, stage.x - stage.x_factor * n)

  divisors.last_remainder_is_gcd(modulus, n, stage.x, stage.x_factor, stage.y_factor, stage.sign)
}

// Each step of squaring and multiplying keeps the power that's aimed for.
proof fn power_step(power: Int, square: Int, rest: Int, goal: Int, modulus: Int) {
  spec next_power = if rest % 2 == 1 { power * square % modulus } else { power }

  require rest > 0, modulus > 0, divides(modulus, power * big.power(square, rest) - goal)

  claim divides(modulus, next_power * big.power(square * square % modulus, rest / 2) - goal)

  next_square = square * square % modulus
  fermat.congruent_powers(square, next_square, rest / 2, modulus)
}

spec fn squared(n: Int, count: Int, modulus: Int) -> Int {
  require modulus > 0

  if count <= 0 {
    n
  } else {
    squared(n, count - 1, modulus) * squared(n, count - 1, modulus) % modulus
  }
}

proof fn squares_are_powers(n: Int, base: Int, exponent: Int, count: Int, modulus: Int) {
  require base >= 0,
    exponent >= 0,
    count >= 0,
    modulus > 0,
    n == big.power(base, exponent) % modulus
  decreases count
  claim squared(n, count, modulus) == big.power(base, exponent * big.power(2, count)) % modulus

  if count > 0 {
    half = exponent * big.power(2, count - 1)
    squares_are_powers(n, base, exponent, count - 1, modulus)
    big.exponents_add(base, half, half)
  }
}

// An error that needs every one of its squarings makes Euler's criterion fail.
proof fn no_root(n: Int, residue: Int, prime: Int, odd_part: Int, twos: Int, error: Int) {
  spec start = big.power(residue, odd_part / 2) % prime

  require is_prime(prime), prime != 2, 0 < residue < prime, divides(prime, n - residue)
  require odd_part % 2 == 1, 0 < twos < 64, odd_part * (1 << twos) == prime - 1
  require error == start * (start * residue % prime) % prime, squared(error, twos - 1, prime) != 1

  claim not fermat.is_square_modulo(n, prime)

  half = big.power(residue, odd_part / 2)
  big.exponents_add(residue, odd_part / 2, odd_part / 2 + 1)
  prove big.power(residue, odd_part) == half * (half * residue)
  squares_are_powers(error, residue, odd_part, twos - 1, prime)
  big.power_of_two_is_shift(twos)
  prove odd_part * big.power(2, twos - 1) == prime / 2
  fermat.euler_criterion(n, residue, prime)
}

// The square of `root` is `n` times `error`.
spec fn is_nearly_root(root: Int, error: Int, n: Int, prime: Int) -> Bool {
  0 <= root < prime and error >= 0 and divides(prime, root * root - n * error)
}

proof fn first_guess(start: Int, residue: Int, n: Int, prime: Int) {
  spec root = start * residue % prime

  require start >= 0, residue >= 0, prime > 0, divides(prime, n - residue)

  claim is_nearly_root(root, start * root % prime, n, prime)

  error = start * root % prime
  divisors.divides_sum(prime, 1, root * root - residue * error, -error, n - residue)
}

proof fn corrected_guess(root: Int, error: Int, correction: Int, n: Int, prime: Int) {
  spec unit = correction * correction % prime

  require is_nearly_root(root, error, n, prime), correction >= 0

  claim is_nearly_root(root * correction % prime, error * unit % prime, n, prime)

  (next_root, next_error) = (root * correction % prime, error * unit % prime)
  divisors.divides_sum(
    prime,
    1,
    next_root * next_root - n * error * correction * correction,
    1,
    n * error * correction * correction - n * next_error,
  )
}
