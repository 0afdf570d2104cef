// Why a form's order is the least common multiple of the orders of its parts.
part of groups

// The kth power of each of the first `count` parts is the identity.
spec fn clears(k: Int, basis: [Generator], exponents: [Int], count: Int) -> Bool {
  require count <= basis.size, count <= exponents.size

  every i in 0..count { divides(basis[i].order, exponents[i] * k) }
}

// Those powers are just the multiples of `period`.
spec fn is_period(period: Int, basis: [Generator], exponents: [Int], count: Int) -> Bool {
  opaque
  period > 0 and 0 <= count <= basis.size and count <= exponents.size and every k: divisors.Number {
    divides(period, k.value) == clears(k.value, basis, exponents, count)
  }
}

proof fn period_at(period: Int, basis: [Generator], exponents: [Int], count: Int, k: Int) {
  require is_period(period, basis, exponents, count)
  claim period > 0
    and 0 <= count <= basis.size
    and count <= exponents.size
    and divides(period, k) == clears(k, basis, exponents, count)
}

proof fn cancel_gcd(m: Int, n: Int, k: Int) {
  require 0 < m <= Int.max_value(), 0 <= n <= Int.max_value()
  claim 0 < m / m.gcd(n) <= m and divides(m, n * k) == divides(m / m.gcd(n), k)

  (found, gcd) = (divisors.bezout(m, n), m.gcd(n))
  divisors.divisor_is_no_larger(gcd, found.gcd)
  divisors.divisor_is_no_larger(found.gcd, m)

  rest = m / gcd
  if divides(m, n * k) {
    times = found.first * k + found.second * divisors.quotient(n * k, m)
    divisors.divides_multiple(rest, times, k)
  }
}

proof fn least_common_multiple(m: Int, n: Int, k: Int) {
  require 0 < m <= Int.max_value(), 0 < n <= Int.max_value()
  claim divides(n * (m / m.gcd(n)), k) == (divides(m, k) and divides(n, k))

  (rest, times) = (m / m.gcd(n), divisors.quotient(k, n))
  cancel_gcd(m, n, times)
  if divides(n * rest, k) {
    prove times == rest * divisors.quotient(k, n * rest)
  } else if divides(m, k) and divides(n, k) {
    divisors.divides_multiple(n * rest, divisors.quotient(times, rest), k)
  }
}

proof fn next_period(period: Int, basis: [Generator], exponents: [Int], i: Int, part: Int) {
  require are_exponents(exponents, basis),
    0 <= i < basis.size,
    is_period(period, basis, exponents, i)
  require 0 < period <= Int.max_value(), part == basis[i].order / basis[i].order.gcd(exponents[i])
  claim 0 < part <= basis[i].order
    and is_period(period * (part / part.gcd(period)), basis, exponents, i + 1)

  cancel_gcd(basis[i].order, exponents[i], 0)
  cancel_gcd(part, period, 0)
  next = period * (part / part.gcd(period))
  prove every k: divisors.Number {
    divides(next, k.value) == clears(k.value, basis, exponents, i + 1)
  } by {
    least_common_multiple(part, period, k.value)
  }
}

// The exponents of the kth power.
spec fn scaled(basis: [Generator], exponents: [Int], k: Int) -> [Int] {
  require are_exponents(exponents, basis), k >= 0
  claim are_exponents(result, basis)
  claim every i in 0..basis.size {
    (result[i] == 0) == divides(basis[i].order, exponents[i] * k)
  }

  if basis.size == 0 { return [] }
  proof unfold divides(basis[0].order, exponents[0] * k)
  [exponents[0] * k % basis[0].order] + scaled(basis[1..], exponents[1..], k)
}

proof fn power_scales_exponents(basis: [Generator], exponents: [Int], k: Int, d: Int) {
  require are_cycles(basis, d), are_exponents(exponents, basis), k >= 0
  claim raised(product_of(basis, exponents, d), k)
    == product_of(basis, scaled(basis, exponents, k), d)

  if basis.size == 0 {
    powers.powers_of_identity(k, d)
    return
  }

  first = basis[0].class.exact()
  power_scales_exponents(basis[1..], exponents[1..], k, d)
  powers.power_is_a_class(first, exponents[0], d)
  structure.product_is_a_class(basis[1..], exponents[1..], d)
  powers.power_of_product(
    raised(first, exponents[0]),
    product_of(basis[1..], exponents[1..], d),
    k,
    d,
  )
  powers.exponents_multiply(first, exponents[0], k, d)
  powers.powers_repeat(first, exponents[0] * k, basis[0].order, d)
}

proof fn identity_has_no_parts(basis: [Generator], exponents: [Int], k: Int, d: Int) {
  require are_cycles(basis, d), are_independent(basis, d), are_exponents(exponents, basis), k >= 0
  claim (raised(product_of(basis, exponents, d), k) == theory.principal(d))
    == clears(k, basis, exponents, basis.size)

  power_scales_exponents(basis, exponents, 0, d)
  structure.product_is_a_class(basis, exponents, d)
  (one, zeros) = (
    Exponents { values: scaled(basis, exponents, k) },
    Exponents { values: scaled(basis, exponents, 0) },
  )

  prove (one.values == zeros.values) == clears(k, basis, exponents, basis.size)
  prove not are_confused(basis, one.values, zeros.values, d)
}

proof fn period_is_order(period: Int, basis: [Generator], exponents: [Int], d: Int) {
  require are_cycles(basis, d), are_independent(basis, d), are_exponents(exponents, basis)
  require is_period(period, basis, exponents, basis.size)
  claim has_order(product_of(basis, exponents, d), period)

  f = product_of(basis, exponents, d)
  structure.product_is_a_class(basis, exponents, d)
  period_at(period, basis, exponents, basis.size, period)
  identity_has_no_parts(basis, exponents, period, d)
  prove every k in 1..period { raised(f, k) != theory.principal(d) } by {
    period_at(period, basis, exponents, basis.size, k)
  }
}
