// Composition in machine words, for the discriminants whose whole group can be listed.
part proofs/classes

import ./divisors { divides, is_gcd, quotient }
import ./exponents { raised }
import ./laws { is_class_of }
import ./primitivity { is_form_of }
import ./products
import ./shanks
import ./theory { Quadratic }
import ./uniqueness
import ./words { gcd_and_factor }

// A group's forms are all held in memory, and there are up to a few times √|D| of them. The
// claims that a composition never panics show that its numbers fit at this limit.
pub const max_size = 1_000_000_000_000_000

pub type Discriminant = Int where -max_size <= it < 0 and it.floor_mod(4) <= 1

// A class, as its reduced primitive form.
pub type Class { pub readonly a: Int, pub readonly b: Int, pub readonly c: Int }
  claim is_class_of(@exact(), @exact_discriminant()) and @exact_discriminant() >= -max_size

pub spec fn Class.exact(self) -> Quadratic { Quadratic { a: @a, b: @b, c: @c } }

pub spec fn Class.exact_discriminant(self) -> Int { theory.discriminant(@exact()) }

pub Class is Shown {
  fn text(self) -> Text { "({@a}, {@b}, {@c})" }
}

// Returns the form of this discriminant that starts with `a` and `b`.
pub fn Class.of(a: Int, b: Int, discriminant: Discriminant) -> Class {
  proved require is_class_of(theory.form_with(a, b, discriminant), discriminant)
  claim result.exact() == theory.form_with(a, b, discriminant)

  Class { a, b, c: (b * b - discriminant) / (4 * a) }
}

pub fn Class.identity(discriminant: Discriminant) -> Class {
  claim result.exact() == theory.principal(discriminant)
  claim result.exact_discriminant() == discriminant

  Class.of(1, discriminant.floor_mod(2), discriminant)
}

pub fn Class.discriminant(self) -> Int {
  claim result == @exact_discriminant()
  claim never panics

  proof is_small(self)
  @b * @b - 4 * @a * @c
}

pub fn Class.is_identity(self) -> Bool {
  claim result == (@exact() == theory.principal(@exact_discriminant()))

  @a == 1
}

pub fn Class.inverse(self) -> Class {
  claim result.exact() == uniqueness.reduced(theory.opposite(@exact()))
  claim result.exact_discriminant() == @exact_discriminant()
  claim never panics

  reduced(@a, -@b, @c)
}

// This is quickest if either form has a small a.
pub fn Class.times(self, other: Class) -> Class {
  proved require @exact_discriminant() == other.exact_discriminant()
  claim result.exact() == products.times(@exact(), other.exact())
  claim result.exact_discriminant() == @exact_discriminant()
  claim never panics
  claim terminates

  (first, second) = if @a <= other.a { (self, other) } else { (other, self) }
  spec (f, g) = (first.exact(), second.exact())
  proof {
    laws.commutes(f, g, @exact_discriminant())
    products.middles_have_one_parity(f, g)
    is_small(first)
    is_small(second)
  }

  mean = (first.b + second.b) / 2
  (shared, u) = gcd_and_factor(first.a, second.a)

  // The product is (v1 v2, b2 + 2 v2 k, …), where v1 and v2 are a1 and a2 over gcd(a1, a2, mean).
  proof product_within(u, first.b - mean, max_a, max_a)
  var d = 1, v1 = first.a, v2 = second.a, k = u * (first.b - mean)
  spec var v = 0
  if shared > 1 {
    (gcd, mean_factor) = gcd_and_factor(shared, mean)
    spec v = mean_factor
    proof {
      prove terms_for(f, g, shared, u, gcd, v).v1 == v1 / gcd
      shared_factor_fits(shared, gcd, v, mean)
      w = (gcd - v * mean) / shared
      remainders_keep_k(k, w, second.c, v, v1 / gcd)
      product_within(k % (v1 / gcd), w, max_a, 2 * max_a)
    }

    (d, v1, v2) = (gcd, v1 / gcd, v2 / gcd)
    k = k % v1 * ((d - mean_factor * mean) / shared) - second.c % v1 * mean_factor
  }

  spec terms = terms_for(f, g, shared, u, d, v)
  prove v1 == terms.v1 and v2 == terms.v2 and divides(v1, k - terms.k(f, g))

  // c is (d c2 + k halfway) / v1, divided in two parts since that product might not fit.
  k %= v1
  spec product = shanks.product(f, g, terms, k)
  proof product_within(v2, k, max_a, max_a)
  prove 0 < d * second.c <= second.a * second.c
  halfway = second.b + v2 * k
  proof last_coefficient(product.c, d * second.c, k, halfway, v1)
  c = k * (halfway / v1) + (d * second.c + k * (halfway % v1)) / v1
  reduced(v1 * v2, halfway + v2 * k, c)
}

pub fn Class.power(self, exponent: Int) -> Class {
  require exponent >= 0
  claim result.exact() == raised(@exact(), exponent)
  claim result.exact_discriminant() == @exact_discriminant()

  spec d = @exact_discriminant()
  proof laws.has_principal_class(@exact(), d)
  var so_far = Class.of(1, @b.abs() % 2, @discriminant())
  for bit in reverse 0..exponent.bit_width() {
    invariant so_far.exact() == raised(@exact(), exponent >> bit)
      and so_far.exact_discriminant() == d

    spec done = exponent >> (bit + 1)
    prove exponent >> bit == 2 * done + (exponent >> bit) % 2
    proof exponents.exponents_add(@exact(), done, done, d)
    so_far = so_far.times(so_far)
    if (exponent >> bit) % 2 == 1 { so_far = so_far.times(self) }
  }

  so_far
}

fn reduced(start_a: Int, start_b: Int, start_c: Int) -> Class {
  spec start = Quadratic { a: start_a, b: start_b, c: start_c }
  proved require is_form_of(start, theory.discriminant(start))
  proved require theory.discriminant(start) >= -max_size, start_a <= max_end, start_c <= max_end
  claim result.exact() == uniqueness.reduced(start)
  claim result.exact_discriminant() == theory.discriminant(start)
  claim never panics
  claim terminates

  proof laws.reduces_to_a_class(start, theory.discriminant(start))
  var a = start_a, b = start_b, c = start_c
  loop {
    invariant is_on_the_way(Quadratic { a, b, c }, uniqueness.reduced(start))
    decreases a

    proof middle_fits(Quadratic { a, b, c })
    k = (a - b).floor_div(2 * a)
    proof centering_step(Quadratic { a, b, c }, k, uniqueness.reduced(start))
    c += k * (b + a * k)
    b += 2 * a * k
    if a < c { return Class { a, b, c } }
    if a == c { return Class { a, b: b.abs(), c } }
    (a, b, c) = (c, -b, a)
  }
}
