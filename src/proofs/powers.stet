// Why signed digits add up to their number, and why NUCOMP's basis gives the product.
part of powers

// The number that some binary digits stand for, with the lowest first.
spec fn digits_value(digits: [Int]) -> Int {
  if digits.size == 0 { 0 } else { digits[0] + 2 * digits_value(digits[1..]) }
}

proof fn appended_digits(low: [Int], high: [Int]) {
  claim digits_value(low + high) == digits_value(low) + big.power(2, low.size) * digits_value(high)

  if low.size > 0 { appended_digits(low[1..], high) }
}

// `n` without its lowest bits.
spec fn above(n: Int, bits: Int) -> Int {
  opaque
  n / big.power(2, bits)
}

proof fn next_bit(n: Nat, at: Int) {
  require at >= 0
  claim above(n.value(), at) == 2 * above(n.value(), at + 1) + n.value() / big.power(2, at) % 2
}

// The digits so far and the carry account for as many of the bits of `n`.
spec fn accounts_for(digits: [Int], carry: Int, n: Int) -> Bool {
  opaque
  digits_value(digits) + big.power(2, digits.size) * (above(n, digits.size) + carry) == n
}

proof fn one_more_digit(before: [Int], had: Int, after: [Int], carry: Int, n: Int) {
  spec width = after.size - before.size

  require accounts_for(before, had, n), 0 < width <= wide_window, after[..before.size] == before
  require every i in before.size + 1..after.size { after[i] == 0 }
  require above(n, before.size) + had
    == after[before.size] + (1 << width) * (above(n, after.size) + carry)

  claim accounts_for(after, carry, n)

  added = after[before.size..]
  prove after == before + added
  appended_digits(before, added)
  big.exponents_add(2, before.size, width)
  big.power_of_two_is_shift(width)
}

proof fn no_bits_are_left(digits: [Int], n: Int) {
  require accounts_for(digits, 0, n), n >= 0, digits.size >= big.bit_size(n)
  claim digits_value(digits) == n

  big.bit_size_upper_bound(n)
  big.power_of_two_is_monotonic(big.bit_size(n), digits.size)
}

spec fn Pending.exact(self) -> Quadratic {
  (v1, v2, k, b2) = (@v1.value(), @v2.value(), @k.value(), @mean.value() - @gap.value())
  Quadratic { a: v1 * v2, b: b2 + 2 * v2 * k, c: quotient(@dc2.value() + k * (b2 + v2 * k), v1) }
}

// This stands for the product of `f` and `g`.
spec fn Pending.is_product(self, f: Quadratic, g: Quadratic) -> Bool {
  @is_whole()
    and is_form_of(@exact(), theory.discriminant(f))
    and uniqueness.reduced(@exact()) == times(f, g)
}

spec fn Pending.is_whole(self) -> Bool {
  divides(
    @v1.value(),
    @dc2.value() + @k.value() * (@mean.value() - @gap.value() + @v2.value() * @k.value()),
  )
}

proof fn pending_is_product(pending: Pending, f: Quadratic, g: Quadratic, terms: shanks.Terms) {
  require products.are_composable(f, g), terms.suit(f, g)
  require pending.v1.value() == terms.v1, pending.v2.value() == terms.v2
  require divides(terms.v1, terms.k(f, g) - pending.k.value())
  require pending.mean.value() - pending.gap.value() == g.b, pending.dc2.value() == terms.d * g.c
  claim pending.is_product(f, g)

  product = shanks.product(f, g, terms, pending.k.value())
  divisors.divides_multiple(terms.v1, product.c, terms.v1 * product.c)
  prove pending.exact() == product
}

// The form `found` is the product after the change to the basis that the rows give.
proof fn rows_give_product(
  pending: Pending,
  rows: euclid.Rows,
  m1: Int,
  m2: Int,
  found: Quadratic,
) {
  spec (v1, v2, k) = (pending.v1.value(), pending.v2.value(), pending.k.value())
  spec (mean, gap) = (pending.mean.value(), pending.gap.value())
  spec (r, y) = (rows.last.remainder.value(), rows.last.factor.value())
  spec (r0, y0) = (rows.previous.remainder.value(), rows.previous.factor.value())

  require pending.is_whole(), theory.is_positive_definite(pending.exact())
  require rows.previous.is_right(v1, k), rows.last.is_right(v1, k)
  require rows.sign is 1 | -1, rows.determinant() == rows.sign * v1
  require m1 * v1 == v2 * r - gap * y, m2 * v1 == mean * r + pending.dc2.value() * y
  require found.a == r * m1 + y * m2, found.b == -2 * rows.sign * (r0 * m1 + y0 * m2) - mean - gap
  require theory.discriminant(found) == theory.discriminant(pending.exact())

  claim uniqueness.reduced(found) == uniqueness.reduced(pending.exact())

  f = pending.exact()
  (x, x0) = (quotient(r - y * k, v1), quotient(r0 - y0 * k, v1))
  prove v1 > 0 and r == v1 * x + k * y and r0 == v1 * x0 + k * y0
  prove v1 * (x0 * y - x * y0) == v1 * rows.sign
  m = theory.Matrix { p: x, q: -rows.sign * x0, r: y, s: -rows.sign * y0 }
  prove rows.sign * rows.sign == 1

  in_terms_of_r(f, v1, v2, k, mean - gap, pending.dc2.value(), m, r, -rows.sign * r0)
  prove v1 * found.a == v1 * theory.substituted(f, m).a
  prove v1 * found.b == v1 * theory.substituted(f, m).b
  theory.substitution_keeps_discriminant(f, m)
  theory.substitution_stays_positive(f, m)
  theory.two_coefficients_decide(theory.substituted(f, m), found)
  uniqueness.change_keeps_class(f, m)
}

proof fn in_terms_of_r(
  f: Quadratic,
  v1: Int,
  v2: Int,
  k: Int,
  b2: Int,
  dc2: Int,
  m: theory.Matrix,
  r: Int,
  r0: Int,
) {
  require f.a == v1 * v2, f.b == b2 + 2 * v2 * k, v1 * f.c == dc2 + k * (b2 + v2 * k)
  require r == v1 * m.p + k * m.r, r0 == v1 * m.q + k * m.s
  claim v1 * theory.substituted(f, m).a == v2 * r * r + b2 * r * m.r + dc2 * m.r * m.r
  claim v1 * theory.substituted(f, m).b
    == 2 * v2 * r * r0 + b2 * (r * m.s + r0 * m.r) + 2 * dc2 * m.r * m.s
}

// Each entry is the next odd power of `base`.
spec fn are_odd_powers(table: [Form], base: Quadratic) -> Bool {
  every i in 0..table.size { table[i].exact() == raised(base, 2 * i + 1) }
}

// What the loop over the digits needs, to go from the nth power to the (2n + digit)th.
proof fn digit_step(base: Quadratic, n: Int, digit: Int, d: Int) {
  require is_form_of(base, d)
  claim is_form_of(raised(base, n), d) and is_form_of(raised(base, 2 * n), d)
  claim is_form_of(raised(base, digit), d) and is_form_of(raised(base, -digit), d)
  claim is_form_of(theory.opposite(raised(base, -digit)), d)
  claim times(raised(base, n), raised(base, n)) == raised(base, 2 * n)
  claim times(raised(base, 2 * n), raised(base, digit)) == raised(base, 2 * n + digit)
  claim times(raised(base, 2 * n), theory.opposite(raised(base, -digit)))
    == raised(base, 2 * n + digit)

  exponents.power_is_a_class(base, n, d)
  exponents.power_is_a_class(base, 2 * n, d)
  exponents.power_is_a_class(base, digit, d)
  exponents.power_is_a_class(base, -digit, d)
  laws.has_inverse(raised(base, -digit), d)
  exponents.exponents_add(base, n, n, d)
  exponents.exponents_subtract(base, 2 * n, -digit, d)
}
