// What follows from a form's being primitive. None of this runs.
import ./divisors { Number, bezout, divides, divides_sum }
import ./theory {
  Matrix, Quadratic, determinant, discriminant, divides_form, inverse, is_positive_definite,
  is_primitive, substituted, value_at,
}

// `f` stands for a member of the class group of `d`.
pub spec fn is_form_of(f: Quadratic, d: Int) -> Bool {
  is_positive_definite(f) and is_primitive(f) and discriminant(f) == d
}

pub spec data Weights { a: Int, b: Int, c: Int }

// Returns the multiples of the coefficients that add up to 1.
pub spec fn unit_weights(f: Quadratic) -> Weights {
  opaque

  require f.a > 0, is_primitive(f)
  claim result.a * f.a + result.b * f.b + result.c * f.c == 1

  inner = bezout(f.a, f.b)
  outer = bezout(inner.gcd, f.c)
  proof divisors.common_divisor_is_greatest(inner.gcd, inner.first, f.a, inner.second, f.b)
  proof divisors.common_divisor_is_greatest(outer.gcd, outer.first, inner.gcd, outer.second, f.c)
  proof theory.primitive_by_gcd(f, inner.gcd, outer.gcd)
  Weights { a: outer.first * inner.first, b: outer.first * inner.second, c: outer.second }
}

pub proof fn divisor_of_values(d: Int, f: Quadratic, x: Int, y: Int) {
  require divides_form(d, f)
  claim divides(d, value_at(f, x, y))
}

// What divides `k` times three of a primitive form's values divides `k`.
pub proof fn cancel_values(d: Int, k: Int, f: Quadratic) {
  require f.a > 0, is_primitive(f)
  require divides(d, k * f.a), divides(d, k * f.c), divides(d, k * (f.a + f.b + f.c))
  claim divides(d, k)

  w = unit_weights(f)
  ends = (w.a - w.b) * (k * f.a) + (w.c - w.b) * (k * f.c)
  divides_sum(d, w.a - w.b, k * f.a, w.c - w.b, k * f.c)
  divides_sum(d, 1, ends, w.b, k * (f.a + f.b + f.c))
  prove ends + w.b * (k * (f.a + f.b + f.c)) == k
}

pub proof fn change_stays_primitive(f: Quadratic, m: Matrix) {
  require is_form_of(f, discriminant(f)), determinant(m) == 1
  claim is_form_of(substituted(f, m), discriminant(f))

  g = substituted(f, m)
  theory.substitution_stays_positive(f, m)
  prove every d: Number { d.value <= 1 or not divides_form(d.value, g) } by {
    theory.inverse_undoes(f, m)
    divisor_of_change(d.value, g, inverse(m))
  }
}

proof fn divisor_of_change(d: Int, f: Quadratic, m: Matrix) {
  require divides_form(d, f)
  claim divides_form(d, substituted(f, m))
}

// Returns a change after which the form's `a` is coprime to `n`. Each prime of `n` divides all but
// one of the terms of the form's value at (x, y).
pub spec fn change_to_coprime(f: Quadratic, n: Int) -> Matrix {
  opaque

  require is_primitive(f), n > 0
  claim determinant(result) == 1 and bezout(n, substituted(f, result).a).gcd == 1

  y = divisors.primes_not_in(f.a, n)
  x = divisors.primes_not_in(f.c * y, n)
  proof if bezout(x, y).gcd != 1 {
    p = divisors.common_prime(x, y)
    divisors.divisors_of_primes_not_in(p, f.c * y, n)
    divisors.prime_divides_a_factor(p, f.c, y)
  }

  proof if bezout(n, value_at(f, x, y)).gcd != 1 {
    p = divisors.common_prime(n, value_at(f, x, y))
    divisors.divisor_is_no_larger(p, n)
    divisors.divisors_of_primes_not_in(p, f.a, n)
    divisors.divisors_of_primes_not_in(p, f.c * y, n)
    divisors.prime_divides_a_factor(p, f.c, y)
    one_term_is_left(p, f, x, y)
  }

  Matrix { p: x, q: -bezout(x, y).second, r: y, s: bezout(x, y).first }
}

proof fn one_term_is_left(p: Int, f: Quadratic, x: Int, y: Int) {
  require divisors.is_prime(p), is_primitive(f)
  require divides(p, y) != divides(p, f.a),
    divides(p, x) == (divides(p, f.a) and not divides(p, f.c))
  claim not divides(p, value_at(f, x, y))

  if not divides(p, value_at(f, x, y)) { return }
  if divides(p, y) {
    prime_divides_one_of(p, f.a, x, x)
  } else if divides(p, x) {
    prime_divides_one_of(p, f.c, y, y)
  } else {
    prime_divides_one_of(p, f.b, x, y)
  }
}

proof fn prime_divides_one_of(p: Int, k: Int, m: Int, n: Int) {
  require divisors.is_prime(p), divides(p, k * m * n)
  claim divides(p, k) or divides(p, m) or divides(p, n)

  divisors.prime_divides_a_factor(p, k * m, n)
}
