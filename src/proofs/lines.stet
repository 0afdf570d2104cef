// Why a form's zeros modulo a prime are all on its zero lines.
part of lines

// Returns the k for which a point off the x axis is on the line x = ky.
spec fn slope_of(v: Vector, p: Int) -> Int {
  opaque

  require is_prime(p), not divides(p, v.y)
  claim 0 <= result < p and divides(p, v.x - result * v.y)

  one = divisors.prime_bezout(p, v.y)
  (times, k) = ((one.second * v.x).floor_div(p), (one.second * v.x).floor_mod(p))
  proof divisors.divides_multiple(p, one.first * v.x + times * v.y, v.x - k * v.y)
  k
}

// A zero gives an equivalent form whose a or c is a multiple of p, and that form's b is a root.
pub proof fn zero_gives_root(f: Quadratic, v: Vector, p: Int) {
  require is_zero_of(f, v, p)
  claim fermat.is_square_modulo(theory.discriminant(f), 4 * p)

  d = theory.discriminant(f)
  value = theory.value_at(f, v.x, v.y)
  if divides(p, v.y) {
    divisors.divides_sum(p, 1, value, -(f.b * v.x + f.c * v.y), v.y)
    divisors.prime_divides_a_factor(p, f.a * v.x, v.x)
    divisors.prime_divides_a_factor(p, f.a, v.x)
    fermat.has_root(d, 4 * p, f.b)
  } else {
    k = slope_of(v, p)
    at_slope = theory.value_at(f, k, 1)
    divisors.divides_sum(p, 1, value, -(f.a * (v.x + k * v.y) + f.b * v.y), v.x - k * v.y)
    prove value - (f.a * (v.x + k * v.y) + f.b * v.y) * (v.x - k * v.y) == at_slope * v.y * v.y
    divisors.prime_divides_a_factor(p, at_slope * v.y, v.y)
    b = 2 * f.a * k + f.b
    fermat.has_root(d, 4 * p, b)
  }
}

proof fn factors_without_a(f: Quadratic, v: Vector, p: Int) {
  require is_zero_of(f, v, p), divides(p, f.a)
  claim divides(p, v.y) or (not divides(p, f.b) and divides(p, f.b * v.x + f.c * v.y))

  unfold is_zero_of(f, v, p)
  other = f.b * v.x + f.c * v.y
  divisors.divides_sum(p, 1, theory.value_at(f, v.x, v.y), -v.x * v.x, f.a)
  divisors.prime_divides_a_factor(p, v.y, other)
  if divides(p, f.b) and divides(p, other) { divisors.prime_divides_a_factor(p, f.c, v.y) }
}

proof fn factors_with_a(f: Quadratic, v: Vector, p: Int, root: Int, u: Int) {
  require is_zero_of(f, v, p), 2 * u == f.b + root
  require divides(4 * p, root * root - theory.discriminant(f))
  claim divides(p, f.a * v.x + u * v.y)
    or (not divides(p, root) and divides(p, f.a * v.x + (f.b - u) * v.y))

  (one, other) = (f.a * v.x + u * v.y, f.a * v.x + (f.b - u) * v.y)
  excess = f.a * f.c - u * (f.b - u)
  divisors.divides_sum(p, f.a, theory.value_at(f, v.x, v.y), -v.y * v.y, excess)
  divisors.prime_divides_a_factor(p, one, other)
}

proof fn solved_for_x(u: Int, w: Int, inverse: Int, k: Int, v: Vector, p: Int) {
  require divides(p, 1 - inverse * u), divides(p, -(inverse * w) - k), divides(p, u * v.x + w * v.y)
  claim divides(p, v.x - k * v.y)
}
