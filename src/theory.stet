// The textbook definitions that the claims are written in. None of this runs, and its integers have
// no limit.
import ./divisors { divides }

// The form ax² + bxy + cy².
pub spec data Quadratic { a: Int, b: Int, c: Int }

// The change of variables x = pX + qY, y = rX + sY.
pub spec data Matrix { p: Int, q: Int, r: Int, s: Int }

pub spec data Vector { x: Int, y: Int }

pub spec fn value_at(f: Quadratic, x: Int, y: Int) -> Int {
  f.a * x * x + f.b * x * y + f.c * y * y
}

pub spec fn discriminant(f: Quadratic) -> Int { f.b * f.b - 4 * f.a * f.c }

pub spec fn is_positive_definite(f: Quadratic) -> Bool { f.a > 0 and discriminant(f) < 0 }

pub proof fn two_coefficients_decide(f: Quadratic, g: Quadratic) {
  require f.a > 0, f.a == g.a, f.b == g.b, discriminant(f) == discriminant(g)
  claim f == g
}

pub spec fn divides_form(d: Int, f: Quadratic) -> Bool {
  divides(d, f.a) and divides(d, f.b) and divides(d, f.c)
}

pub spec fn divides_point(d: Int, v: Vector) -> Bool { divides(d, v.x) and divides(d, v.y) }

// x and y have no common factor.
pub spec fn is_proper(v: Vector) -> Bool {
  opaque
  every d: divisors.Number { d.value <= 1 or not divides_point(d.value, v) }
}

pub proof fn proper_by_gcd(v: Vector, gcd: Int) {
  require divisors.is_gcd(gcd, max(v.x, -v.x), v.y)
  claim is_proper(v) == (gcd == 1)
}

pub proof fn proper_on_axis(v: Vector) {
  require v.x == 0
  claim is_proper(v) == (v.y == 1 or v.y == -1)

  d = divisors.Number { value: max(2, max(v.y, -v.y)) }
  prove v.y == 1 or v.y == -1 or divides_point(d.value, v)
  unfold is_proper(v)
}

pub spec fn solves(f: Quadratic, n: Int, v: Vector) -> Bool { value_at(f, v.x, v.y) == n }

// The coefficients have no common factor.
pub spec fn is_primitive(f: Quadratic) -> Bool {
  opaque
  every d: divisors.Number { d.value <= 1 or not divides_form(d.value, f) }
}

pub proof fn primitive_has_no_factor(f: Quadratic, d: Int) {
  require is_primitive(f), d > 1
  claim not divides_form(d, f)
}

pub proof fn primitive_by_gcd(f: Quadratic, inner: Int, outer: Int) {
  require divisors.is_gcd(inner, f.a, f.b), divisors.is_gcd(outer, inner, f.c)
  claim is_primitive(f) == (outer == 1)
}

pub spec fn determinant(m: Matrix) -> Int { m.p * m.s - m.q * m.r }

// The form in X and Y that `f` becomes. `substitution_keeps_values` shows that this is right.
pub spec fn substituted(f: Quadratic, m: Matrix) -> Quadratic {
  Quadratic {
    a: value_at(f, m.p, m.r),
    b: 2 * f.a * m.p * m.q + f.b * (m.p * m.s + m.q * m.r) + 2 * f.c * m.r * m.s,
    c: value_at(f, m.q, m.s),
  }
}

pub proof fn substitution_keeps_values(f: Quadratic, m: Matrix, x: Int, y: Int) {
  claim value_at(substituted(f, m), x, y) == value_at(f, m.p * x + m.q * y, m.r * x + m.s * y)
}

pub proof fn substitution_keeps_discriminant(f: Quadratic, m: Matrix) {
  require determinant(m) == 1
  claim discriminant(substituted(f, m)) == discriminant(f)
}

pub proof fn substitution_stays_positive(f: Quadratic, m: Matrix) {
  require is_positive_definite(f), determinant(m) == 1
  claim is_positive_definite(substituted(f, m))

  values_are_positive(f, m.p, m.r)
}

proof fn values_are_positive(f: Quadratic, x: Int, y: Int) {
  require is_positive_definite(f), x != 0 or y != 0
  claim value_at(f, x, y) > 0

  // Complete the square.
  root = 2 * f.a * x + f.b * y
  prove 4 * f.a * value_at(f, x, y) == root * root - discriminant(f) * (y * y)
}

// The standard representative of a class.
pub spec fn is_reduced(f: Quadratic) -> Bool {
  -f.a < f.b <= f.a <= f.c and (f.a < f.c or f.b >= 0)
}

// The order in which the forms of a discriminant are listed.
pub spec fn precedes(f: Quadratic, g: Quadratic) -> Bool {
  (size, other_size) = (max(f.b, -f.b), max(g.b, -g.b))
  f.a < g.a or (f.a == g.a and (size < other_size or (size == other_size and f.b > g.b)))
}

// The form of discriminant `d` that starts with `a` and `b`, if there's one.
pub spec fn form_with(a: Int, b: Int, d: Int) -> Quadratic {
  Quadratic { a, b, c: if a > 0 { (b * b - d) / (4 * a) } else { 0 } }
}

// A form of the inverse class.
pub spec fn opposite(f: Quadratic) -> Quadratic { Quadratic { a: f.a, b: -f.b, c: f.c } }

pub spec fn multiple(k: Int, f: Quadratic) -> Quadratic {
  Quadratic { a: k * f.a, b: k * f.b, c: k * f.c }
}

pub proof fn multiple_is_positive(k: Int, f: Quadratic) {
  require k > 0
  claim is_positive_definite(multiple(k, f)) == is_positive_definite(f)
}

// The reduced form of a discriminant that takes the value 1.
pub spec fn principal(d: Int) -> Quadratic {
  if d % 2 == 0 {
    Quadratic { a: 1, b: 0, c: -d / 4 }
  } else {
    Quadratic { a: 1, b: 1, c: (1 - d) / 4 }
  }
}

// The change that makes `m` first, and then `n`.
pub spec fn product(m: Matrix, n: Matrix) -> Matrix {
  Matrix {
    p: m.p * n.p + m.q * n.r,
    q: m.p * n.q + m.q * n.s,
    r: m.r * n.p + m.s * n.r,
    s: m.r * n.q + m.s * n.s,
  }
}

pub proof fn determinants_multiply(m: Matrix, n: Matrix) {
  claim determinant(product(m, n)) == determinant(m) * determinant(n)
}

pub proof fn substitutions_chain(f: Quadratic, m: Matrix, n: Matrix) {
  claim substituted(substituted(f, m), n) == substituted(f, product(m, n))
}

// The point (x, y) that a change makes from (X, Y).
pub spec fn image(m: Matrix, v: Vector) -> Vector {
  Vector { x: m.p * v.x + m.q * v.y, y: m.r * v.x + m.s * v.y }
}

// The change that undoes `m`, if its determinant is 1.
pub spec fn inverse(m: Matrix) -> Matrix { Matrix { p: m.s, q: -m.q, r: -m.r, s: m.p } }

pub proof fn inverse_undoes(f: Quadratic, m: Matrix) {
  require determinant(m) == 1
  claim determinant(inverse(m)) == 1
  claim substituted(substituted(f, m), inverse(m)) == f
}

// Replaces x with x + ky.
pub spec fn shift(k: Int) -> Matrix { Matrix { p: 1, q: k, r: 0, s: 1 } }

// Replaces x with kx.
pub spec fn stretch(k: Int) -> Matrix { Matrix { p: k, q: 0, r: 0, s: 1 } }

pub proof fn stretch_scales_discriminant(f: Quadratic, k: Int) {
  require k > 0, is_positive_definite(f)
  claim discriminant(substituted(f, stretch(k))) == k * k * discriminant(f)
  claim is_positive_definite(substituted(f, stretch(k)))
}

// Replaces x with -y, and y with x.
pub spec fn turn() -> Matrix { Matrix { p: 0, q: -1, r: 1, s: 0 } }
