// The powers of a class, and the laws of exponents. None of this runs.
import ./laws { associates, commutes, has_identity, has_inverse, is_class_of, reduces_to_a_class }
import ./primitivity { is_form_of }
import ./products { product_is_a_class, times }
import ./theory { Quadratic, discriminant, opposite, principal }
import ./uniqueness { reduced }

// The product of `n` copies of `f`, or for a negative `n`, of its inverse.
pub spec fn raised(f: Quadratic, n: Int) -> Quadratic {
  opaque

  decreases max(n, -n)

  if n == 0 { return principal(discriminant(f)) }
  if n > 0 { times(raised(f, n - 1), f) } else { times(raised(f, n + 1), opposite(f)) }
}

pub proof fn power_is_a_class(f: Quadratic, n: Int, d: Int) {
  require is_form_of(f, d)
  decreases max(n, -n)
  claim is_class_of(raised(f, n), d)

  unfold raised(f, n)
  has_identity(f, d)
  has_inverse(f, d)
  if n > 0 {
    power_is_a_class(f, n - 1, d)
    product_is_a_class(raised(f, n - 1), f)
  } else if n < 0 {
    power_is_a_class(f, n + 1, d)
    product_is_a_class(raised(f, n + 1), opposite(f))
  }
}

pub proof fn first_powers(f: Quadratic, d: Int) {
  require is_form_of(f, d)
  claim raised(f, 0) == principal(d) and raised(f, 1) == reduced(f)

  unfold raised(f, 1) 2
  has_identity(f, d)
}

// Multiplying by a form is undone by multiplying by its opposite.
pub proof fn cancels(g: Quadratic, f: Quadratic, d: Int) {
  require is_class_of(g, d), is_form_of(f, d)
  claim times(times(g, f), opposite(f)) == g

  has_inverse(f, d)
  associates(g, f, opposite(f), d)
  has_identity(g, d)
  reduces_to_a_class(g, d)
}

pub proof fn next_power(f: Quadratic, n: Int, d: Int) {
  require is_form_of(f, d)
  claim raised(f, n + 1) == times(raised(f, n), f)
  claim raised(f, n) == times(raised(f, n + 1), opposite(f))

  has_inverse(f, d)
  if n >= 0 {
    unfold raised(f, n + 1)
    power_is_a_class(f, n, d)
    cancels(raised(f, n), f, d)
  } else {
    unfold raised(f, n)
    power_is_a_class(f, n + 1, d)
    cancels(raised(f, n + 1), opposite(f), d)
  }
}

pub proof fn exponents_add(f: Quadratic, m: Int, n: Int, d: Int) {
  require is_form_of(f, d)
  decreases max(n, -n)
  claim times(raised(f, m), raised(f, n)) == raised(f, m + n)

  power_is_a_class(f, m, d)
  if n == 0 {
    first_powers(f, d)
    has_identity(raised(f, m), d)
    reduces_to_a_class(raised(f, m), d)
  } else if n > 0 {
    exponents_add(f, m, n - 1, d)
    power_is_a_class(f, n - 1, d)
    next_power(f, n - 1, d)
    next_power(f, m + n - 1, d)
    associates(raised(f, m), raised(f, n - 1), f, d)
  } else {
    exponents_add(f, m, n + 1, d)
    power_is_a_class(f, n + 1, d)
    next_power(f, n, d)
    next_power(f, m + n, d)
    has_inverse(f, d)
    associates(raised(f, m), raised(f, n + 1), opposite(f), d)
  }
}

pub proof fn exponents_subtract(f: Quadratic, m: Int, n: Int, d: Int) {
  require is_form_of(f, d)
  claim times(raised(f, m), opposite(raised(f, n))) == raised(f, m - n)

  power_is_a_class(f, n, d)
  power_is_a_class(f, m - n, d)
  exponents_add(f, m - n, n, d)
  cancels(raised(f, m - n), raised(f, n), d)
}

pub proof fn opposite_powers(f: Quadratic, n: Int) {
  decreases max(n, -n)
  claim raised(opposite(f), n) == raised(f, -n)

  unfold raised(opposite(f), n)
  unfold raised(f, -n)
  if n > 0 { opposite_powers(f, n - 1) } else if n < 0 { opposite_powers(f, n + 1) }
}
