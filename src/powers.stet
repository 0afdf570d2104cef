// Powers of a form, by Shanks's NUCOMP. It does most of a product's reduction before it multiplies,
// so no coefficient grows much longer than those of a reduced form.
import big { Integer, Nat }
import ./euclid { bezout, descend, exact_quotient, gcd_row, modulo }
import ./forms { Form }
import ./reduction { reduce }
import ./theory

// A wider window saves products, once the exponent is long enough to pay for its table.
const narrow_window = 2
const wide_window = 5
const wide_window_from_bits = 48

// Returns the reduced form of a power of a primitive form's class.
pub fn power(base: Form, exponent: Integer) -> Form {
  claim theory.is_reduced(result.exact())
  claim result.exact_discriminant() == base.exact_discriminant()

  discriminant = base.discriminant()
  window = if exponent.magnitude.bit_length() < wide_window_from_bits {
    narrow_window
  } else {
    wide_window
  }

  table = odd_powers(
    if exponent.negative { base.opposite() } else { base },
    1 << (window - 2),
    discriminant,
  )

  var so_far = reduce(Form.principal(discriminant)).form
  for digit in reverse signed_digits(exponent.magnitude, window) {
    so_far = square(so_far, discriminant)
    if digit > 0 {
      so_far = multiply(so_far, table[digit / 2], discriminant)
    } else if digit < 0 {
      so_far = multiply(so_far, table[-digit / 2].opposite(), discriminant)
    }
  }

  so_far
}

// Returns the first `count` of base, base³, base⁵ and so on.
fn odd_powers(base: Form, count: Int, discriminant: Integer) -> List<Form> {
  var table: List<Form> = [reduce(base).form]
  if count == 1 { return table }

  step = square(table[0], discriminant)
  for i in 1..count { table.push(multiply(table[i - 1], step, discriminant)) }
  table
}

// Writes `n` in binary, lowest digit first, with digits that are 0 or are odd and less than
// 2^(window - 1) in size. At most one of any `window` digits in a row isn't 0.
fn signed_digits(n: Nat, window: Int) -> List<Int> {
  require 2 <= window <= wide_window

  var digits = List<Int>(), carry = 0
  while digits.size < n.bit_length() or carry > 0 {
    var low = carry
    for i in 0..window { low += Int(n.has_bit(digits.size + i)) << i }

    if low % 2 == 0 {
      digits.push(0)
    } else {
      carry = Int(low > 1 << (window - 1))
      digits.push(low - (carry << window))
      digits.grow_by(window - 1, 0)
    }
  }

  while digits.last() == 0 { _ = digits.pop() }
  digits
}

// A product that hasn't been multiplied out. With d = gcd(a1, a2, mean), it's the form
// (v1 v2, b2 + 2 v2 k, …), and v1 times its value at (x, y) is v2 R² + b2 R y + d c2 y², where
// R = v1 x + k y.
data Pending {
  v1: Integer,  // a1 / d
  v2: Integer,  // a2 / d
  k: Integer,
  mean: Integer,  // (b1 + b2) / 2
  gap: Integer,   // (b1 - b2) / 2
  dc2: Integer,
}

fn multiply(first: Form, second: Form, discriminant: Integer) -> Form {
  claim theory.is_reduced(result.exact()) and result.exact_discriminant() == discriminant.value()

  // Euclid's algorithm runs on the first form's a, and does more of the work if that's the larger.
  if first.a.compare(second.a) < 0 { return multiply(second, first, discriminant) }

  mean = first.b.add(second.b).shr(1)
  gap = first.b.sub(mean)
  inner = gcd_row(first.a, second.a)
  outer = bezout(inner.remainder, mean)
  d = outer.gcd
  v1 = exact_quotient(first.a, d)
  k = modulo(outer.first.mul(inner.factor).mul(gap).sub(outer.second.mul(second.c)), v1)
  pending = Pending { v1, v2: exact_quotient(second.a, d), k, mean, gap, dc2: d.mul(second.c) }
  pending.finish(discriminant)
}

fn square(form: Form, discriminant: Integer) -> Form {
  claim theory.is_reduced(result.exact()) and result.exact_discriminant() == discriminant.value()

  row = gcd_row(form.a, form.b)
  d = row.remainder
  v = exact_quotient(form.a, d)
  k = modulo(row.factor.neg().mul(form.c), v)
  pending = Pending {
    v1: v,
    v2: v,
    k,
    mean: copy form.b,
    gap: Integer.from_int(0),
    dc2: d.mul(form.c),
  }

  pending.finish(discriminant)
}

// Euclid's algorithm on v1 and k gives pairs (R, y) in which R falls as y grows. Where v2 R² and
// d c2 y² are about equal, two of them are a basis in which the product is nearly reduced.
fn Pending.finish(self, discriminant: Integer) -> Form {
  claim theory.is_reduced(result.exact()) and result.exact_discriminant() == discriminant.value()

  stop_bits = max(2 * bits(@v1) + bits(@dc2) - bits(@v2), 0) / 4
  rows = descend(@v1.magnitude, @k.magnitude, stop_bits)
  (r, y) = (rows.last.remainder, rows.last.factor)

  // The product's value at the last pair is r m1 + y m2. The first branch is for squares.
  m1 = if @gap.is_zero() and @v1 == @v2 {
    r
  } else {
    exact_quotient(@v2.mul(r).sub(@gap.mul(y)), @v1)
  }

  m2 = exact_quotient(@mean.mul(r).add(@dc2.mul(y)), @v1)
  cross = rows.previous.remainder.mul(m1).add(rows.previous.factor.mul(m2))

  // The sign of y is that of the basis's determinant.
  b = cross.mul_int(-2 * y.sign()).sub(@mean).sub(@gap)
  reduce(Form.with_discriminant(r.mul(m1).add(y.mul(m2)), b, discriminant)).form
}

fn bits(n: Integer) -> Int { n.magnitude.bit_length() }
