// Why no other class represents the prime.
part of representation

// Returns an equivalent form whose a is the prime.
spec fn starting_with_prime(taking: Taking, p: Int) -> Quadratic {
  opaque

  require is_prime(p), taking.value() == p
  claim result.a == p and theory.discriminant(result) == theory.discriminant(taking.form)
  claim if is_class_of(taking.form, theory.discriminant(taking.form)) {
    is_form_of(result, theory.discriminant(taking.form))
      and uniqueness.reduced(result) == taking.form
  }

  (f, x, y) = (taking.form, taking.x, taking.y)
  one = divisors.bezout(x, y)
  proof point_is_primitive(f, x, y, p)
  m = theory.Matrix { p: x, q: -one.second, r: y, s: one.first }
  proof theory.substitution_keeps_discriminant(f, m)
  proof if is_class_of(f, theory.discriminant(f)) {
    primitivity.change_stays_primitive(f, m)
    uniqueness.change_keeps_class(f, m)
    laws.reduces_to_a_class(f, theory.discriminant(f))
  }

  theory.substituted(f, m)
}

proof fn point_is_primitive(f: Quadratic, x: Int, y: Int, p: Int) {
  require is_prime(p), theory.value_at(f, x, y) == p
  claim divisors.bezout(x, y).gcd == 1

  gcd = divisors.bezout(x, y).gcd
  (u, v) = (quotient(x, gcd), quotient(y, gcd))
  rest = gcd * theory.value_at(f, u, v)
  divisors.divides_multiple(gcd, rest, p)
  if gcd == p { divisors.divides_multiple(p, theory.value_at(f, u, v), 1) }
}

proof fn discriminant_has_root(taking: Taking, p: Int) {
  require is_prime(p), taking.value() == p
  claim is_square_modulo(theory.discriminant(taking.form), 4 * p)

  g = starting_with_prime(taking, p)
  fermat.has_root(theory.discriminant(g), 4 * p, g.b)
}

// Two forms that start with the prime have b² equal modulo 4p, so b is the same up to its sign.
proof fn is_one_of_two(taking: Taking, known: Quadratic) {
  spec d = theory.discriminant(known)

  require is_prime(known.a), taking.value() == known.a, is_class_of(taking.form, d)

  claim theory.is_primitive(known)
  claim taking.form == uniqueness.reduced(known)
    or taking.form == uniqueness.reduced(theory.opposite(known))

  (p, g) = (known.a, starting_with_prime(taking, known.a))
  products.middles_have_one_parity(known, g)
  (gap, mean) = ((known.b - g.b) / 2, (known.b + g.b) / 2)
  prove known.b == mean + gap and g.b == mean - gap
  divisors.divides_multiple(p, known.c - g.c, gap * mean)
  divisors.prime_divides_a_factor(p, gap, mean)
  if divides(p, gap) {
    laws.shift_keeps_class(g, quotient(gap, p), known, d)
  } else {
    laws.shift_keeps_class(g, -quotient(mean, p), theory.opposite(known), d)
    laws.has_inverse(theory.opposite(known), d)
  }
}

proof fn prime_divides_form(f: Quadratic) {
  require is_prime(f.a), not theory.is_primitive(f)
  claim is_in_conductor(f.a, theory.discriminant(f))

  p = f.a
  if not theory.divides_form(p, f) {
    prove every d: Number { d.value <= 1 or not theory.divides_form(d.value, f) } by {
      divisors.divisor_of_prime(d.value, p)
    }

    unfold theory.is_primitive(f)
  }

  inner = Quadratic { a: 1, b: quotient(f.b, p), c: quotient(f.c, p) }
  prove theory.discriminant(f) == p * p * theory.discriminant(inner)
  unfold is_in_conductor(p, theory.discriminant(f))
}
