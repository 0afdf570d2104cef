// Numbers, forms and changes for the tests of other modules.
import big { Integer, Nat }
import random
import ./changes { Change }
import ./composition { compose }
import ./forms { Form }

pub fn integer(n: Int) -> Integer { Integer.from_int(n) }

pub fn form_of(a: Int, b: Int, c: Int) -> Form {
  Form.of(integer(a), integer(b), integer(c)) else panic("a sample is positive definite")
}

// Returns the product that `compose` gives.
pub fn composed(first: Form, second: Form) -> Form {
  (compose(first, second) else panic("the discriminants are equal")).form
}

// Returns a number from 0 to 2^bits - 1.
pub fn random_integer(edit rng: random.Rng, bits: Size) -> Integer {
  var bytes = List<u8>()
  for _ in 0..bits.ceil_div(8) { bytes.push(u8(rng.below(256))) }
  Nat.from_bytes(bytes).low_bits(bits).to_integer()
}

// Returns a product of shifts and turns. Most of the shifts are short, and a few are long.
pub fn random_change(edit rng: random.Rng, steps: Size) -> Change {
  var change = Change.identity()
  for _ in 0..steps {
    bits = if rng.below(16) == 0 { 150 } else { 3 }
    change.shift(random_integer(edit rng, bits).sub_int(4))
    change.turn()
  }

  change
}

// Lists the reduced forms of a discriminant, primitive or not, by trying every a and b.
pub fn reduced_triples(discriminant: Int) -> List<(Int, Int, Int)> {
  var found = List<(Int, Int, Int)>()
  for a in 1..=(-discriminant / 3).isqrt() {
    for b in 1 - a..=a {
      if (b * b - discriminant) % (4 * a) != 0 { continue }
      c = (b * b - discriminant) / (4 * a)
      if a < c or (a == c and b >= 0) { found.push((a, b, c)) }
    }
  }

  found
}

pub fn primitive_triples(discriminant: Int) -> List<(Int, Int, Int)> {
  reduced_triples(discriminant).filter(((a, b, c)) => a.gcd(b).gcd(c) == 1)
}

// Lists the discriminants from -3 down to -limit.
pub fn discriminants(limit: Int) -> List<Int> {
  var found = List<Int>()
  for size in 3..=limit {
    if size % 4 is 0 | 3 { found.push(-size) }
  }

  found
}

pub fn is_plain_prime(n: Int) -> Bool {
  if n < 2 { return false }
  for divisor in 2..=n.isqrt() {
    if n % divisor == 0 { return false }
  }

  true
}

pub fn primes_dividing(n: Int) -> List<Int> {
  List.filled_by(n + 1, p => p).filter(p => is_plain_prime(p) and n % p == 0)
}

// Tries each point of a box around the form's ellipse, by largest x and then largest y.
pub fn solutions_by_search(a: Int, b: Int, c: Int, n: Int) -> List<(Int, Int)> {
  size = 4 * a * c - b * b
  (width, height) = ((4 * c * n / size).isqrt(), (4 * a * n / size).isqrt())
  var found = List<(Int, Int)>()
  for x in reverse -width..=width {
    for y in reverse -height..=height {
      if a * x * x + b * x * y + c * y * y == n { found.push((x, y)) }
    }
  }

  found
}
