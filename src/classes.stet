// Composition in machine words, for the discriminants whose whole group can be listed.
import ./words { gcd_and_factor }

// A group's forms are all held in memory, and there are up to a few times √|D| of them. At this
// limit a reduced form's a is below 2^25, and every number in a composition is below 2^52.
pub const max_size = 1_000_000_000_000_000

pub type Discriminant = Int where -max_size <= it < 0 and it.floor_mod(4) <= 1

// A class, as its reduced primitive form.
pub data Class { a: Int, b: Int, c: Int }

pub Class is Shown {
  fn text(self) -> Text { "({@a}, {@b}, {@c})" }
}

// Returns the form of this discriminant that starts with `a` and `b`.
pub fn Class.of(a: Int, b: Int, discriminant: Discriminant) -> Class {
  Class { a, b, c: (b * b - discriminant) / (4 * a) }
}

pub fn Class.discriminant(self) -> Int { @b * @b - 4 * @a * @c }

pub fn Class.is_identity(self) -> Bool { @a == 1 }

pub fn Class.inverse(self) -> Class { reduced(@a, -@b, @c) }

// This is quickest if either form has a small a.
pub fn Class.times(self, other: Class) -> Class {
  (first, second) = if @a <= other.a { (self, other) } else { (other, self) }
  mean = (first.b + second.b) / 2
  (shared, u) = gcd_and_factor(first.a, second.a)

  // The product is (v1 v2, b2 + 2 v2 k, …), where v1 and v2 are a1 and a2 over gcd(a1, a2, mean).
  var d = 1, v1 = first.a, v2 = second.a, k = u * (first.b - mean)
  if shared > 1 {
    (gcd, mean_factor) = gcd_and_factor(shared, mean)
    (d, v1, v2) = (gcd, v1 / gcd, v2 / gcd)
    k = k % v1 * ((d - mean_factor * mean) / shared) - second.c % v1 * mean_factor
  }

  // c is (d c2 + k halfway) / v1, divided in two parts since that product might not fit.
  k %= v1
  halfway = second.b + v2 * k
  c = k * (halfway / v1) + (d * second.c + k * (halfway % v1)) / v1
  reduced(v1 * v2, halfway + v2 * k, c)
}

pub fn Class.power(self, exponent: Int) -> Class {
  require exponent >= 0

  var so_far = Class.of(1, @b.abs() % 2, @discriminant())
  for bit in reverse 0..exponent.bit_width() {
    so_far = so_far.times(so_far)
    if (exponent >> bit) % 2 == 1 { so_far = so_far.times(self) }
  }

  so_far
}

fn reduced(start_a: Int, start_b: Int, start_c: Int) -> Class {
  var a = start_a, b = start_b, c = start_c
  loop {
    k = (a - b).floor_div(2 * a)
    c += k * (b + a * k)
    b += 2 * a * k
    if a < c { return Class { a, b, c } }
    if a == c { return Class { a, b: b.abs(), c } }
    (a, b, c) = (c, -b, a)
  }
}
