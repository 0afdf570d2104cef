// Why composition in words gives Gauss's product, and why its numbers fit.
part of classes

const max_a = 1 << 25

// While a product is being reduced, its a and c are at most this.
const max_end = 1 << 54

proof fn is_small(class: Class) {
  claim 0 < class.a < max_a and 0 < class.c and class.a * class.c <= max_size
  claim class.b * class.b <= max_size and class.c <= max_size
}

proof fn product_within(x: Int, y: Int, x_limit: Int, y_limit: Int) {
  require -x_limit <= x <= x_limit, -y_limit <= y <= y_limit
  claim -x_limit * y_limit <= x * y <= x_limit * y_limit
}

// The terms for two forms whose a's have the divisor `shared`, which `u` makes from the second's.
spec fn terms_for(
  f: Quadratic,
  g: Quadratic,
  shared: Int,
  u: Int,
  d: Int,
  mean_factor: Int,
) -> shanks.Terms {
  opaque
  spec mean = (f.b + g.b) / 2

  require is_gcd(shared, f.a, g.a), divides(f.a, shared - u * g.a), f.a > 0, g.a > 0
  require divides(d, shared), divides(d, mean), divides(shared, d - mean_factor * mean)

  claim result.suit(f, g) and result.d == d and result.v1 == f.a / d and result.v2 == g.a / d
  claim result.v == mean_factor and result.u == (d - mean_factor * mean) / shared * u
  claim 0 < result.v1 <= f.a and 0 < result.v2 <= g.a and 0 < d <= shared <= g.a

  w = quotient(d - mean_factor * ((f.b + g.b) / 2), shared)
  proof {
    divisors.divides_onward(d, shared, f.a)
    divisors.divides_onward(d, shared, g.a)
    divisors.divisor_is_no_larger(shared, g.a)
    divisors.divisor_is_no_larger(d, shared)
    unfold quotient(f.a, d)
    unfold quotient(g.a, d)
    unfold quotient(d - mean_factor * ((f.b + g.b) / 2), shared)
  }

  t = w * quotient(shared - u * g.a, f.a)
  shanks.Terms { d, t, u: w * u, v: mean_factor, v1: quotient(f.a, d), v2: quotient(g.a, d) }
}

proof fn shared_factor_fits(shared: Int, d: Int, mean_factor: Int, mean: Int) {
  require 0 < d <= shared <= max_a, -shared <= mean_factor <= shared, -max_a <= mean <= max_a
  claim -2 * max_a <= (d - mean_factor * mean) / shared <= 2 * max_a
}

proof fn remainders_keep_k(first: Int, w: Int, c: Int, mean_factor: Int, v1: Int) {
  require v1 > 0
  claim divides(v1, first % v1 * w - c % v1 * mean_factor - (first * w - c * mean_factor))
}

// Dividing in two parts gives the product's c, and neither part is large.
proof fn last_coefficient(c: Int, dc2: Int, k: Int, halfway: Int, v1: Int) {
  require 0 < v1 <= max_a, -v1 < k < v1, 0 < dc2 <= max_size, -(1 << 51) <= halfway <= 1 << 51
  require v1 * c == dc2 + k * halfway
  claim c == k * (halfway / v1) + (dc2 + k * (halfway % v1)) / v1 and c <= max_end
  claim -(1 << 51) <= k * (halfway / v1) <= 1 << 51
  claim -(1 << 50) <= k * (halfway % v1) <= 1 << 50

  product_within(k, halfway % v1, max_a, max_a)
}

// A form that's being reduced, whose coefficients fit.
spec fn is_on_the_way(f: Quadratic, goal: Quadratic) -> Bool {
  is_form_of(f, theory.discriminant(goal))
    and uniqueness.reduced(f) == goal
    and theory.discriminant(goal) >= -max_size
    and f.a <= max_end
    and f.c <= max_end
}

proof fn middle_fits(f: Quadratic) {
  require theory.is_positive_definite(f), f.a <= max_end, f.c <= max_end
  claim -2 * max_end < f.b < 2 * max_end and f.c > 0
}

proof fn centering_step(f: Quadratic, k: Int, goal: Quadratic) {
  spec next = Quadratic { a: f.a, b: f.b + 2 * f.a * k, c: f.c + k * (f.b + f.a * k) }
  spec turned = Quadratic { a: next.c, b: -next.b, c: next.a }

  require is_on_the_way(f, goal), -f.a < next.b <= f.a

  claim is_on_the_way(next, goal) and is_on_the_way(turned, goal) and next.c > 0
  claim if theory.is_reduced(next) { next == goal }
  claim if theory.is_reduced(turned) { turned == goal }

  d = theory.discriminant(goal)
  laws.shift_keeps_class(f, k, next, d)
  prove next.b * next.b <= f.a * f.a
  prove 4 * f.a * next.c <= f.a * (f.a + max_size)
  prove next.c > 0 and 4 * next.c <= f.a + max_size
  primitivity.change_stays_primitive(next, theory.turn())
  uniqueness.change_keeps_class(next, theory.turn())
  laws.reduces_to_a_class(next, d)
  laws.reduces_to_a_class(turned, d)
}
