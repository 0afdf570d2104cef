// Fermat's little theorem, by the binomial theorem, and what it says of squares. None of this runs.
import big { power }
import ./divisors { Number, divides, divides_multiple, divides_sum, is_prime }

pub spec fn is_square_modulo(n: Int, modulus: Int) -> Bool {
  opaque
  any root: Number { divides(modulus, root.value * root.value - n) }
}

pub proof fn has_root(n: Int, modulus: Int, root: Int) {
  require divides(modulus, root * root - n)
  claim is_square_modulo(n, modulus)

  unfold is_square_modulo(n, modulus)
  known = Number { value: root }
  prove divides(modulus, known.value * known.value - n)
}

// The half of Euler's criterion that rules a square out.
pub proof fn euler_criterion(n: Int, residue: Int, p: Int) {
  require is_prime(p), p != 2, 0 < residue < p, divides(p, n - residue)
  require power(residue, p / 2) % p != 1
  claim not is_square_modulo(n, p)

  prove every root: Number { not divides(p, root.value * root.value - n) } by {
    power_of_square(max(root.value, -root.value), residue, p)
  }
}

proof fn power_of_square(root: Int, residue: Int, p: Int) {
  require is_prime(p), p != 2, 0 < residue < p, root >= 0, divides(p, root * root - residue)
  claim power(residue, p / 2) % p == 1

  divisors.prime_is_odd(p)
  if divides(p, root) { divides_sum(p, root, root, -1, root * root - residue) }

  (half, whole) = (power(residue, p / 2), power(root, p - 1))
  little_theorem(root, p)
  divisors.prime_divides_a_factor(p, root, whole - 1)
  congruent_powers(root, residue, p / 2, p)
  divides_sum(p, 1, whole - 1, -1, whole - half)
}

pub proof fn congruent_powers(root: Int, residue: Int, n: Int, p: Int) {
  require n >= 0, divides(p, root * root - residue)
  decreases n
  claim divides(p, power(root, 2 * n) - power(residue, n))

  if n == 0 { return }

  congruent_powers(root, residue, n - 1, p)
}

proof fn little_theorem(x: Int, p: Int) {
  require is_prime(p), x >= 0
  decreases x
  claim divides(p, power(x, p) - x)

  if x == 0 { return }

  little_theorem(x - 1, p)
  binomial_theorem(x - 1, p)
  middle_terms_vanish(x - 1, p, p - 1)
  last_choices(p)
}

spec fn choose(n: Int, k: Int) -> Int {
  decreases max(n, 0)

  if k < 0 or k > n { 0 } else if n == 0 { 1 } else { choose(n - 1, k - 1) + choose(n - 1, k) }
}

// The terms of (1 + x)^n, as far as x^k.
spec fn terms_up_to(x: Int, n: Int, k: Int) -> Int {
  decreases max(k + 1, 0)

  if k < 0 { 0 } else { terms_up_to(x, n, k - 1) + choose(n, k) * power(x, k) }
}

proof fn last_choices(n: Int) {
  require n >= 0
  claim choose(n, 0) == 1 and choose(n, n) == 1

  if n > 0 { last_choices(n - 1) }
}

proof fn binomial_theorem(x: Int, n: Int) {
  require n >= 0
  claim terms_up_to(x, n, n) == power(x + 1, n)

  if n > 0 {
    binomial_theorem(x, n - 1)
    next_row(x, n, n)
  }
}

proof fn next_row(x: Int, n: Int, k: Int) {
  require 0 < n, 0 <= k <= n
  decreases k
  claim terms_up_to(x, n, k) == terms_up_to(x, n - 1, k) + x * terms_up_to(x, n - 1, k - 1)

  if k > 0 { next_row(x, n, k - 1) }
}

proof fn next_choice(n: Int, k: Int) {
  require n >= 0
  decreases n
  claim k * choose(n, k) == (n + 1 - k) * choose(n, k - 1)

  if n > 0 {
    next_choice(n - 1, k)
    next_choice(n - 1, k - 1)
  }
}

proof fn middle_terms_vanish(x: Int, p: Int, k: Int) {
  require is_prime(p), 0 <= k < p
  decreases k
  claim divides(p, terms_up_to(x, p, k) - 1)

  if k == 0 {
    last_choices(p)
    return
  }

  middle_terms_vanish(x, p, k - 1)
  next_choice(p - 1, k)
  divides_multiple(p, choose(p - 1, k - 1), k * choose(p, k))
  divisors.prime_divides_a_factor(p, k, choose(p, k))
}
