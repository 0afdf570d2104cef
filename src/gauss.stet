// Gauss's definition of composition, and the proof of which substitutions meet it. None of this
// runs.
import ./theory { Matrix, Quadratic, determinant, discriminant, multiple, substituted, value_at }

// The coefficients of an expression that's linear in x and y, and also in z and w.
pub spec data Bilinear { xz: Int, xw: Int, yz: Int, yw: Int }

// Expressions for X and Y.
pub spec data Substitution { x: Bilinear, y: Bilinear }

pub spec data Point { x: Int, y: Int, z: Int, w: Int }

pub spec fn evaluate(e: Bilinear, at: Point) -> Int {
  e.xz * at.x * at.z + e.xw * at.x * at.w + e.yz * at.y * at.z + e.yw * at.y * at.w
}

// f(x, y) g(z, w) = h(X, Y), at one point.
pub spec fn multiplies_at(
  f: Quadratic,
  g: Quadratic,
  h: Quadratic,
  s: Substitution,
  at: Point,
) -> Bool {
  value_at(f, at.x, at.y) * value_at(g, at.z, at.w)
    == value_at(h, evaluate(s.x, at), evaluate(s.y, at))
}

// Gauss's condition on signs. Without it, `h` could be made from the inverse of `f` or of `g`.
pub spec fn is_direct(f: Quadratic, g: Quadratic, s: Substitution) -> Bool {
  s.x.xz * s.y.xw - s.y.xz * s.x.xw == f.a and s.x.xz * s.y.yz - s.y.xz * s.x.yz == g.a
}

// Gauss's definition: the substitution shows `h` to be the product of `f` and `g`.
pub spec fn is_product(f: Quadratic, g: Quadratic, h: Quadratic, s: Substitution) -> Bool {
  is_direct(f, g, s) and every at: Point { multiplies_at(f, g, h, s, at) }
}

// Any eight coefficients define three forms, as in Bhargava's cube, and the third is the product of
// the first two.
pub spec fn first_factor(s: Substitution) -> Quadratic {
  Quadratic {
    a: s.x.xz * s.y.xw - s.y.xz * s.x.xw,
    b: s.x.xz * s.y.yw - s.y.xz * s.x.yw + (s.x.yz * s.y.xw - s.x.xw * s.y.yz),
    c: s.x.yz * s.y.yw - s.y.yz * s.x.yw,
  }
}

pub spec fn second_factor(s: Substitution) -> Quadratic {
  Quadratic {
    a: s.x.xz * s.y.yz - s.y.xz * s.x.yz,
    b: s.x.xz * s.y.yw - s.y.xz * s.x.yw - (s.x.yz * s.y.xw - s.x.xw * s.y.yz),
    c: s.x.xw * s.y.yw - s.y.xw * s.x.yw,
  }
}

pub spec fn composite(s: Substitution) -> Quadratic {
  Quadratic {
    a: s.y.xw * s.y.yz - s.y.xz * s.y.yw,
    b: s.x.xz * s.y.yw + s.x.yw * s.y.xz - s.x.xw * s.y.yz - s.x.yz * s.y.xw,
    c: s.x.xw * s.x.yz - s.x.xz * s.x.yw,
  }
}

pub proof fn composite_keeps_discriminant(s: Substitution) {
  claim discriminant(composite(s)) == discriminant(first_factor(s))
}

pub proof fn composite_multiplies(s: Substitution, at: Point) {
  claim multiplies_at(first_factor(s), second_factor(s), composite(s), s, at)

  m = with_x_and_y(s, at.x, at.y)
  scale = value_at(first_factor(s), at.x, at.y)
  scaled_values(second_factor(s), composite(s), scale, m, at.z, at.w)
  prove evaluate(s.x, at) == m.p * at.z + m.q * at.w
  prove evaluate(s.y, at) == m.r * at.z + m.s * at.w
}

// Once x and y are fixed, what's left is a change from X and Y to z and w.
spec fn with_x_and_y(s: Substitution, x: Int, y: Int) -> Matrix {
  Matrix {
    p: s.x.xz * x + s.x.yz * y,
    q: s.x.xw * x + s.x.yw * y,
    r: s.y.xz * x + s.y.yz * y,
    s: s.y.xw * x + s.y.yw * y,
  }
}

proof fn scaled_values(g: Quadratic, h: Quadratic, k: Int, m: Matrix, z: Int, w: Int) {
  require substituted(h, m) == multiple(k, g)
  claim k * value_at(g, z, w) == value_at(h, m.p * z + m.q * w, m.r * z + m.s * w)
}

// The substitution for the same two factors in the other order.
pub spec fn exchanged(s: Substitution) -> Substitution {
  Substitution { x: swapped(s.x), y: swapped(s.y) }
}

spec fn swapped(e: Bilinear) -> Bilinear { Bilinear { xz: e.xz, xw: e.yz, yz: e.xw, yw: e.yw } }

// Gauss's lemma: the only forms for which a substitution meets his definition are its own three.
pub proof fn forms_are_determined(f: Quadratic, g: Quadratic, h: Quadratic, s: Substitution) {
  require f.a > 0, g.a > 0, discriminant(f) == discriminant(g), discriminant(f) < 0
  require is_product(f, g, h, s)
  claim first_factor(s) == f and second_factor(s) == g and composite(s) == h

  first_is_determined(f, g, h, s)
  prove every at: Point { multiplies_at(g, f, h, exchanged(s), at) } by {
    prove multiplies_at(f, g, h, s, Point { x: at.z, y: at.w, z: at.x, w: at.y })
  }

  first_is_determined(g, f, h, exchanged(s))

  m = with_x_and_y(s, 1, 0)
  becomes_multiple(f, g, h, s, 1, 0)
  prove substituted(composite(s), m) == multiple(first_factor(s).a, second_factor(s))
  change_cancels(composite(s), h, m)
}

// Two forms with the same a are equal, if their values at five points agree up to their signs.
proof fn first_is_determined(f: Quadratic, g: Quadratic, h: Quadratic, s: Substitution) {
  require f.a > 0, discriminant(f) == discriminant(g), discriminant(f) < 0, is_product(f, g, h, s)
  claim first_factor(s) == f

  // At (1, 0) both values are a, by the condition on signs.
  compare_discriminants(f, g, h, s, 1, 0)
  prove discriminant(h) == discriminant(g)

  // Three of any five points share a sign, and three values fix a form.
  agrees_up_to_sign(f, g, h, s, -2)
  agrees_up_to_sign(f, g, h, s, -1)
  agrees_up_to_sign(f, g, h, s, 0)
  agrees_up_to_sign(f, g, h, s, 1)
  agrees_up_to_sign(f, g, h, s, 2)
}

proof fn agrees_up_to_sign(f: Quadratic, g: Quadratic, h: Quadratic, s: Substitution, x: Int) {
  spec (given, own) = (value_at(f, x, 1), value_at(first_factor(s), x, 1))

  require is_product(f, g, h, s), discriminant(h) == discriminant(g), discriminant(g) < 0

  claim own == given or own == -given

  compare_discriminants(f, g, h, s, x, 1)
}

proof fn compare_discriminants(
  f: Quadratic,
  g: Quadratic,
  h: Quadratic,
  s: Substitution,
  x: Int,
  y: Int,
) {
  spec (given, own) = (value_at(f, x, y), value_at(first_factor(s), x, y))

  require is_product(f, g, h, s)

  claim own * own * discriminant(h) == given * given * discriminant(g)

  m = with_x_and_y(s, x, y)
  becomes_multiple(f, g, h, s, x, y)
  prove determinant(m) == own
  discriminants_scale(g, h, given, m)
}

proof fn discriminants_scale(g: Quadratic, h: Quadratic, k: Int, m: Matrix) {
  require substituted(h, m) == multiple(k, g)
  claim determinant(m) * determinant(m) * discriminant(h) == k * k * discriminant(g)

  prove discriminant(substituted(h, m)) == determinant(m) * determinant(m) * discriminant(h)
}

proof fn becomes_multiple(
  f: Quadratic,
  g: Quadratic,
  h: Quadratic,
  s: Substitution,
  x: Int,
  y: Int,
) {
  require is_product(f, g, h, s)
  claim substituted(h, with_x_and_y(s, x, y)) == multiple(value_at(f, x, y), g)

  prove multiplies_at(f, g, h, s, Point { x, y, z: 1, w: 0 })
  prove multiplies_at(f, g, h, s, Point { x, y, z: 0, w: 1 })
  prove multiplies_at(f, g, h, s, Point { x, y, z: 1, w: 1 })
}

proof fn change_cancels(f: Quadratic, g: Quadratic, m: Matrix) {
  require determinant(m) > 0, substituted(f, m) == substituted(g, m)
  claim f == g

  square = determinant(m) * determinant(m)
  prove substituted(substituted(f, m), theory.inverse(m)) == multiple(square, f)
  prove substituted(substituted(g, m), theory.inverse(m)) == multiple(square, g)
}

pub spec fn combination(j: Int, e: Bilinear, k: Int, f: Bilinear) -> Bilinear {
  Bilinear {
    xz: j * e.xz + k * f.xz,
    xw: j * e.xw + k * f.xw,
    yz: j * e.yz + k * f.yz,
    yw: j * e.yw + k * f.yw,
  }
}

// The substitution for the composite's new variables, after it's changed by `m`.
pub spec fn rewritten(s: Substitution, m: Matrix) -> Substitution {
  Substitution { x: combination(m.s, s.x, -m.q, s.y), y: combination(-m.r, s.x, m.p, s.y) }
}

pub proof fn rewriting_keeps_factors(s: Substitution, m: Matrix) {
  require determinant(m) == 1
  claim first_factor(rewritten(s, m)) == first_factor(s)
  claim second_factor(rewritten(s, m)) == second_factor(s)
  claim composite(rewritten(s, m)) == substituted(composite(s), m)
}

// In Arndt's formulas, d is s.x.xz, and the rest of s.y is a1, a2 and (b1 + b2) / 2 divided by it.
pub proof fn arndt_has_factors(
  f: Quadratic,
  g: Quadratic,
  s: Substitution,
  gap: Int,
  t: Int,
  u: Int,
  v: Int,
) {
  require discriminant(f) == discriminant(g), 2 * gap == f.b - g.b
  require s.x.xz != 0, s.x.xz == t * f.a + u * g.a + v * (f.b - gap)
  require s.y.xz == 0, s.y.xw * s.x.xz == f.a, s.y.yz * s.x.xz == g.a, s.y.yw * s.x.xz == f.b - gap
  require s.x.xw == v * g.c - u * gap, s.x.yz == v * f.c + t * gap, s.x.yw == -(t * g.c + u * f.c)
  claim first_factor(s) == f and second_factor(s) == g

  // This is where the equal discriminants are used.
  prove gap * (f.b - gap) == f.a * f.c - g.a * g.c
}
