// The powers of a class, and the laws of exponents. None of this runs.
import ./laws { associates, commutes, has_identity, has_inverse, is_class_of, reduces_to_a_class }
import ./primitivity { is_form_of }
import ./products { product_is_a_class, times }
import ./theory { Quadratic, discriminant, opposite, principal }
import ./uniqueness { reduced }

// The product of `n` copies of `f`, or for a negative `n`, of its inverse.
pub spec fn raised(f: Quadratic, n: Int) -> Quadratic {
  opaque

  decreases max(n, -n)

  if n == 0 { return principal(discriminant(f)) }
  if n > 0 { times(raised(f, n - 1), f) } else { times(raised(f, n + 1), opposite(f)) }
}

pub proof fn power_is_a_class(f: Quadratic, n: Int, d: Int) {
  require is_form_of(f, d)
  decreases max(n, -n)
  claim is_class_of(raised(f, n), d)

  has_inverse(f, d)
  if n > 0 {
    power_is_a_class(f, n - 1, d)
    product_is_a_class(raised(f, n - 1), f)
  } else if n < 0 {
    power_is_a_class(f, n + 1, d)
    product_is_a_class(raised(f, n + 1), opposite(f))
  }
}

pub proof fn first_powers(f: Quadratic, d: Int) {
  require is_form_of(f, d)
  claim raised(f, 0) == principal(d) and raised(f, 1) == reduced(f)

  has_identity(f, d)
}

// Multiplying by a form is undone by multiplying by its opposite.
pub proof fn cancels(g: Quadratic, f: Quadratic, d: Int) {
  require is_class_of(g, d), is_form_of(f, d)
  claim times(times(g, f), opposite(f)) == g

  has_inverse(f, d)
  associates(g, f, opposite(f), d)
  has_identity(g, d)
  reduces_to_a_class(g, d)
}

pub proof fn next_power(f: Quadratic, n: Int, d: Int) {
  require is_form_of(f, d)
  claim raised(f, n + 1) == times(raised(f, n), f)
  claim raised(f, n) == times(raised(f, n + 1), opposite(f))

  has_inverse(f, d)

  // One claim is the definition, and the other undoes it.
  if n >= 0 {
    cancels(raised(f, n), f, d)
  } else {
    power_is_a_class(f, n + 1, d)
    cancels(raised(f, n + 1), opposite(f), d)
  }
}

pub proof fn exponents_add(f: Quadratic, m: Int, n: Int, d: Int) {
  require is_form_of(f, d)
  decreases max(n, -n)
  claim times(raised(f, m), raised(f, n)) == raised(f, m + n)

  power_is_a_class(f, m, d)
  if n == 0 {
    has_identity(raised(f, m), d)
    reduces_to_a_class(raised(f, m), d)
  } else if n > 0 {
    exponents_add(f, m, n - 1, d)
    next_power(f, m + n - 1, d)
    associates(raised(f, m), raised(f, n - 1), f, d)
  } else {
    exponents_add(f, m, n + 1, d)
    power_is_a_class(f, n + 1, d)
    next_power(f, m + n, d)
    has_inverse(f, d)
    associates(raised(f, m), raised(f, n + 1), opposite(f), d)
  }
}

pub proof fn exponents_subtract(f: Quadratic, m: Int, n: Int, d: Int) {
  require is_form_of(f, d)
  claim times(raised(f, m), opposite(raised(f, n))) == raised(f, m - n)

  power_is_a_class(f, n, d)
  exponents_add(f, m - n, n, d)
  cancels(raised(f, m - n), raised(f, n), d)
}

pub proof fn opposite_powers(f: Quadratic, n: Int) {
  decreases max(n, -n)
  claim raised(opposite(f), n) == raised(f, -n)

  if n > 0 { opposite_powers(f, n - 1) } else if n < 0 { opposite_powers(f, n + 1) }
}

// The least positive power of `f` that's the identity is the nth.
pub spec fn has_order(f: Quadratic, n: Int) -> Bool {
  opaque
  n > 0
    and raised(f, n) == principal(discriminant(f))
    and every k in 1..n { raised(f, k) != principal(discriminant(f)) }
}

pub proof fn exponents_multiply(f: Quadratic, m: Int, n: Int, d: Int) {
  require is_form_of(f, d), n >= 0
  decreases n
  claim raised(raised(f, m), n) == raised(f, m * n)

  power_is_a_class(f, m, d)
  if n > 0 {
    exponents_multiply(f, m, n - 1, d)
    exponents_add(f, m * (n - 1), m, d)
  }
}

pub proof fn powers_of_identity(n: Int, d: Int) {
  require is_class_of(principal(d), d), n >= 0
  claim raised(principal(d), n) == principal(d)

  first_powers(principal(d), d)
}

pub proof fn powers_repeat(f: Quadratic, n: Int, period: Int, d: Int) {
  require is_form_of(f, d), n >= 0, period > 0, raised(f, period) == principal(d)
  claim raised(f, n) == raised(f, n % period)

  exponents_multiply(f, period, n / period, d)
  powers_of_identity(n / period, d)
  exponents_add(f, period * (n / period), n % period, d)
  exponents_add(f, 0, n % period, d)
}

pub proof fn power_of_product(f: Quadratic, g: Quadratic, n: Int, d: Int) {
  require is_form_of(f, d), is_form_of(g, d), n >= 0
  decreases n
  claim raised(times(f, g), n) == times(raised(f, n), raised(g, n))

  product_is_a_class(f, g)
  if n == 0 {
    exponents_add(f, 0, 0, d)
    return
  }

  (left, right) = (raised(f, n - 1), raised(g, n - 1))
  power_of_product(f, g, n - 1, d)
  power_is_a_class(f, n - 1, d)
  power_is_a_class(g, n - 1, d)
  power_is_a_class(g, n, d)
  associates(left, right, times(f, g), d)
  associates(right, f, g, d)
  commutes(right, f, d)
  associates(f, right, g, d)
  associates(left, f, raised(g, n), d)
}
