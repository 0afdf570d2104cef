// Powers of a form, by Shanks's NUCOMP. It does most of a product's reduction before it multiplies,
// so no coefficient grows much longer than those of a reduced form.
part proofs/powers

import big { Integer, Nat }
import ./divisors { divides, quotient }
import ./euclid { bezout, descend, exact_quotient, gcd_row, modulo }
import ./exponents { raised }
import ./forms { Form }
import ./laws
import ./primitivity { is_form_of }
import ./products { times }
import ./reduction { reduce }
import ./shanks
import ./theory { Quadratic }
import ./uniqueness

// A wider window saves products, once the exponent is long enough to pay for its table.
const narrow_window = 2
const wide_window = 5
const wide_window_from_bits = 48

// Returns the reduced form of a power of a primitive form's class.
pub fn power(base: Form, exponent: Integer) -> Form {
  proved require theory.is_primitive(base.exact())
  claim result.exact() == raised(base.exact(), exponent.value())
  claim theory.is_reduced(result.exact())
  claim result.exact_discriminant() == base.exact_discriminant()

  discriminant = base.discriminant()
  window = if exponent.magnitude.bit_length() < wide_window_from_bits {
    narrow_window
  } else {
    wide_window
  }

  spec (d, start) = (
    discriminant.value(),
    if exponent.negative { theory.opposite(base.exact()) } else { base.exact() },
  )
  proof {
    laws.has_inverse(base.exact(), d)
    laws.has_identity(start, d)
    laws.reduces_to_a_class(theory.principal(d), d)
    exponents.opposite_powers(base.exact(), exponent.magnitude.value())
    exponents.power_is_a_class(base.exact(), exponent.value(), d)
  }

  table = odd_powers(
    if exponent.negative { base.opposite() } else { base },
    1 << (window - 2),
    discriminant,
  )

  var so_far = reduce(Form.principal(discriminant)).form
  digits = signed_digits(exponent.magnitude, window)
  for at, digit in reverse digits {
    invariant so_far.exact() == raised(start, digits_value(digits[at..]))

    prove digits_value(digits[at..]) == 2 * digits_value(digits[at + 1..]) + digit
    proof digit_step(start, digits_value(digits[at + 1..]), digit, d)
    so_far = square(so_far, discriminant)
    if digit > 0 {
      so_far = multiply(so_far, table[digit / 2], discriminant)
    } else if digit < 0 {
      so_far = multiply(so_far, table[-digit / 2].opposite(), discriminant)
    }
  }

  so_far
}

// Returns the first `count` of base, base³, base⁵ and so on.
fn odd_powers(base: Form, count: Int, discriminant: Integer) -> List<Form> {
  proved require is_form_of(base.exact(), discriminant.value())
  claim are_odd_powers(result, base.exact())

  proof exponents.first_powers(base.exact(), discriminant.value())
  var table: List<Form> = [reduce(base).form]
  if count == 1 { return table }

  proof digit_step(base.exact(), 1, 0, discriminant.value())
  step = square(table[0], discriminant)
  for i in 1..count {
    invariant table.size == i and are_odd_powers(table, base.exact())

    proof exponents.power_is_a_class(base.exact(), 2 * i - 1, discriminant.value())
    proof exponents.exponents_add(base.exact(), 2 * i - 1, 2, discriminant.value())
    table.push(multiply(table[i - 1], step, discriminant))
  }

  table
}

// Writes `n` in binary, lowest digit first, with digits that are 0 or are odd and less than
// 2^(window - 1) in size. At most one of any `window` digits in a row isn't 0.
fn signed_digits(n: Nat, window: Int) -> List<Int> {
  require 2 <= window <= wide_window
  claim digits_value(result) == n.value()
  claim every digit in result { digit == 0 or digit % 2 != 0 }

  var digits = List<Int>(), carry = 0
  while digits.size < n.bit_length() or carry > 0 {
    invariant 0 <= carry <= 1 and accounts_for(digits, carry, n.value())

    spec (before, had) = (digits, carry)
    var low = carry
    for i in 0..window {
      invariant low + (1 << i) * above(n.value(), digits.size + i)
        == carry + above(n.value(), digits.size)

      proof next_bit(n, digits.size + i)
      low += Int(n.has_bit(digits.size + i)) << i
    }

    if low % 2 == 0 {
      prove (carry + above(n.value(), digits.size)) % 2 == 0
      digits.push(0)
    } else {
      carry = Int(low > 1 << (window - 1))
      digits.push(low - (carry << window))
      digits.grow_by(window - 1, 0)
    }

    proof one_more_digit(before, had, digits, carry, n.value())
  }

  proof no_bits_are_left(digits, n.value())
  while digits.last() == 0 {
    proof appended_digits(digits[..digits.size - 1], [0])
    _ = digits.pop()
  }

  digits
}

// A product that hasn't been multiplied out. With d = gcd(a1, a2, mean), it's the form
// (v1 v2, b2 + 2 v2 k, …), and v1 times its value at (x, y) is v2 R² + b2 R y + d c2 y², where
// R = v1 x + k y.
data Pending {
  v1: Integer,  // a1 / d
  v2: Integer,  // a2 / d
  k: Integer,
  mean: Integer,  // (b1 + b2) / 2
  gap: Integer,   // (b1 - b2) / 2
  dc2: Integer,
}

fn multiply(first: Form, second: Form, discriminant: Integer) -> Form {
  proved require is_form_of(first.exact(), discriminant.value())
  proved require is_form_of(second.exact(), discriminant.value())
  claim result.exact() == times(first.exact(), second.exact())

  // Euclid's algorithm runs on the first form's a, and does more of the work if that's the larger.
  proof laws.commutes(first.exact(), second.exact(), discriminant.value())
  if first.a.compare(second.a) < 0 { return multiply(second, first, discriminant) }

  mean = first.b.add(second.b).shr(1)
  gap = first.b.sub(mean)
  inner = gcd_row(first.a, second.a)
  outer = bezout(inner.remainder, mean)
  d = outer.gcd
  v1 = exact_quotient(first.a, d)
  k = modulo(outer.first.mul(inner.factor).mul(gap).sub(outer.second.mul(second.c)), v1)
  pending = Pending { v1, v2: exact_quotient(second.a, d), k, mean, gap, dc2: d.mul(second.c) }
  proof {
    products.middles_have_one_parity(first.exact(), second.exact())
    prove 2 * pending.mean.value() == first.b.value() + second.b.value()

    t = quotient(inner.remainder.value() - inner.factor.value() * second.a.value(), first.a.value())
    terms = shanks.Terms {
      d: d.value(),
      t: outer.first.value() * t,
      u: outer.first.value() * inner.factor.value(),
      v: outer.second.value(),
      v1: pending.v1.value(),
      v2: pending.v2.value(),
    }

    pending_is_product(pending, first.exact(), second.exact(), terms)
  }

  pending.finish(discriminant)
}

fn square(form: Form, discriminant: Integer) -> Form {
  proved require is_form_of(form.exact(), discriminant.value())
  claim result.exact() == times(form.exact(), form.exact())

  row = gcd_row(form.a, form.b)
  d = row.remainder
  v = exact_quotient(form.a, d)
  k = modulo(row.factor.neg().mul(form.c), v)
  pending = Pending {
    v1: v,
    v2: v,
    k,
    mean: copy form.b,
    gap: Integer.from_int(0),
    dc2: d.mul(form.c),
  }

  proof {
    t = quotient(d.value() - row.factor.value() * form.b.value(), form.a.value())
    terms = shanks.Terms {
      d: d.value(),
      t,
      u: 0,
      v: row.factor.value(),
      v1: pending.v1.value(),
      v2: pending.v2.value(),
    }

    pending_is_product(pending, form.exact(), form.exact(), terms)
  }

  pending.finish(discriminant)
}

// Euclid's algorithm on v1 and k gives pairs (R, y) in which R falls as y grows. Where v2 R² and
// d c2 y² are about equal, two of them are a basis in which the product is nearly reduced.
fn Pending.finish(self, discriminant: Integer) -> Form {
  proved require @is_whole() and is_form_of(@exact(), discriminant.value()) and @k.value() >= 0
  claim result.exact() == uniqueness.reduced(@exact())

  stop_bits = max(2 * bits(@v1) + bits(@dc2) - bits(@v2), 0) / 4
  rows = descend(@v1.magnitude, @k.magnitude, stop_bits)
  (r, y) = (rows.last.remainder, rows.last.factor)

  // The product's value at the last pair is r m1 + y m2. The first branch is for squares.
  m1 = if @gap.is_zero() and @v1 == @v2 {
    r
  } else {
    exact_quotient(@v2.mul(r).sub(@gap.mul(y)), @v1)
  }

  m2 = exact_quotient(@mean.mul(r).add(@dc2.mul(y)), @v1)
  cross = rows.previous.remainder.mul(m1).add(rows.previous.factor.mul(m2))

  b = cross.mul_int(-2 * rows.sign).sub(@mean).sub(@gap)
  nearly_reduced = Form.with_discriminant(r.mul(m1).add(y.mul(m2)), b, discriminant)
  proof rows_give_product(self, rows, m1.value(), m2.value(), nearly_reduced.exact())
  reduce(nearly_reduced).form
}

fn bits(n: Integer) -> Int { n.magnitude.bit_length() }
