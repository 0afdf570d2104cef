import random
import ./samples {
  composed, discriminants, form_of, integer, primitive_triples, random_change, random_integer,
}

// Squares and multiplies, by `compose`.
fn plain_power(base: Form, exponent: Nat) -> Form {
  var so_far = composed(base, base.opposite())
  for bit in reverse 0..exponent.bit_length() {
    so_far = composed(so_far, so_far)
    if exponent.has_bit(bit) { so_far = composed(so_far, base) }
  }

  so_far
}

fn random_primitive_form(edit rng: random.Rng, bits: Size) -> Form {
  loop {
    a = random_integer(edit rng, bits).add_int(1)
    b = modulo(random_integer(edit rng, bits), a)
    form = Form.of(a, b, a.add(random_integer(edit rng, bits))) else panic("b < a <= c")
    if form.is_primitive() { return form }
  }
}

test "every product of two small forms agrees with plain composition" {
  for discriminant in discriminants(250) {
    classes = primitive_triples(discriminant).map(((a, b, c)) => form_of(a, b, c))
    for f in classes {
      expect square(f, integer(discriminant)) == composed(f, f)
      for g in classes {
        expect multiply(f, g, integer(discriminant)) == composed(f, g)
      }
    }
  }
}

test "a power agrees with plain squaring and multiplying" (seed: u64) {
  var rng = random.new(seed)
  base = random_primitive_form(edit rng, rng.below(200)).after(random_change(edit rng, 3))
  exponent = random_integer(edit rng, rng.below(70))
  expected = plain_power(base, exponent.magnitude)
  expect power(base, exponent) == expected
  expect composed(power(base, exponent.neg()), expected) == power(base, integer(0))
}

test "signed digits add up to their number" (n: u64) {
  window = each(narrow_window, wide_window)
  var total: i128 = 0
  for digit in reverse signed_digits(Nat.from_u64(n), window) {
    expect digit == 0 or (digit % 2 != 0 and digit.abs() < 1 << (window - 1))
    total = 2 * total + digit
  }

  expect total == n
}
