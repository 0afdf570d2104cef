// The proof that a class holds only one reduced form. A reduced form's a is its least value, its c
// is its least value off the x axis, and the discriminant then fixes b up to its sign.
import ./theory {
  Matrix, Quadratic, determinant, inverse, is_positive_definite, is_reduced, opposite, product,
  substituted, value_at,
}

// The one reduced form that's equivalent to `f`.
pub spec fn reduced(f: Quadratic) -> Quadratic {
  opaque

  claim result == substituted(f, reducing_change(f))

  substituted(f, reducing_change(f))
}

pub spec fn reducing_change(f: Quadratic) -> Matrix {
  opaque

  decreases max(f.a, 0)
  claim determinant(result) == 1
  claim if is_positive_definite(f) { is_reduced(substituted(f, result)) }

  if not is_positive_definite(f) { return theory.shift(0) }
  shift =
    theory.shift(if f.b <= f.a { (f.a - f.b) / (2 * f.a) } else { -((f.a + f.b - 1) / (2 * f.a)) })
  centered = substituted(f, shift)
  prove centered.a == f.a and -f.a < centered.b <= f.a
  if is_reduced(centered) { return shift }

  step = product(shift, theory.turn())
  turned = Quadratic { a: centered.c, b: -centered.b, c: centered.a }
  prove determinant(step) == 1 and turned == substituted(f, step)
  if is_reduced(turned) { return step }

  proof theory.substitution_stays_positive(f, step)
  rest = reducing_change(turned)
  proof theory.substitutions_chain(f, step, rest)
  proof theory.determinants_multiply(step, rest)
  product(step, rest)
}

// Any change that reduces a form gives `reduced` of it.
pub proof fn any_reduction_will_do(f: Quadratic, m: Matrix) {
  require is_positive_definite(f), determinant(m) == 1, is_reduced(substituted(f, m))
  claim substituted(f, m) == reduced(f)

  class_has_one_reduced_form(f, theory.shift(0), m, reducing_change(f))
}

pub proof fn change_keeps_class(f: Quadratic, m: Matrix) {
  require is_positive_definite(f), determinant(m) == 1
  claim reduced(substituted(f, m)) == reduced(f)

  theory.substitution_stays_positive(f, m)
  class_has_one_reduced_form(f, m, reducing_change(f), reducing_change(substituted(f, m)))
}

// A form and its opposite reduce to one form, or to two that are opposite.
pub proof fn opposites_reduce_alike(f: Quadratic) {
  require is_positive_definite(f)
  claim reduced(opposite(f)) == reduced(f) or reduced(opposite(f)) == opposite(reduced(f))

  (m, g) = (reducing_change(f), reduced(f))
  mirrored = Matrix { p: m.p, q: -m.q, r: -m.r, s: m.s }
  prove substituted(opposite(f), mirrored) == opposite(g)
  change_keeps_class(opposite(f), mirrored)

  // The opposite of a reduced form is reduced too, except on these two edges.
  if g.b == g.a {
    any_reduction_will_do(opposite(g), theory.shift(1))
  } else if g.a == g.c {
    any_reduction_will_do(opposite(g), theory.turn())
  }
}

// If `m` takes `f` to another form, and a change of variables reduces each, the results agree.
proof fn class_has_one_reduced_form(f: Quadratic, m: Matrix, first: Matrix, second: Matrix) {
  require determinant(m) == 1, determinant(first) == 1, determinant(second) == 1
  require is_reduced(substituted(f, first))
  claim if is_reduced(substituted(substituted(f, m), second)) {
    substituted(f, first) == substituted(substituted(f, m), second)
  }

  onward = product(m, second)
  theory.inverse_undoes(f, first)
  theory.substitutions_chain(f, m, second)
  if is_reduced(substituted(f, onward)) {
    reduced_forms_are_equal(
      substituted(f, first),
      substituted(f, onward),
      product(inverse(first), onward),
    )
  }
}

proof fn reduced_forms_are_equal(f: Quadratic, g: Quadratic, m: Matrix) {
  require is_reduced(f), is_reduced(g), determinant(m) == 1, g == substituted(f, m)
  claim f == g

  theory.inverse_undoes(f, m)
  ends_never_shrink(f, g, m)
  ends_never_shrink(g, f, inverse(m))

  // With the ends equal, the discriminant leaves only the sign of b, which can't differ if a = c.
  prove f.a == g.a and f.c == g.c
  prove f.b * f.b == g.b * g.b
  if f.a < f.c { middle_is_fixed(f, g, m) }
}

proof fn ends_never_shrink(f: Quadratic, g: Quadratic, m: Matrix) {
  require is_reduced(f), is_reduced(g), determinant(m) == 1, g == substituted(f, m)
  claim g.a >= f.a and g.c >= f.c

  least_values(f, m.p, m.r)  // g.a is the value here,
  least_values(f, m.q, m.s)  // and g.c here. One of the two points is off the x axis.
}

// Only a shift keeps `a` when it's less than `c`, and that moves `b` by a multiple of 2a.
proof fn middle_is_fixed(f: Quadratic, g: Quadratic, m: Matrix) {
  require is_reduced(f), is_reduced(g), determinant(m) == 1, g == substituted(f, m)
  require f.a == g.a, f.a < f.c
  claim f.b == g.b

  least_values(f, m.p, m.r)
  prove m.r == 0  // Off the x axis, the value would be at least c.
}

// The changes that leave a reduced form as it is.
pub proof fn symmetries_are_few(f: Quadratic, m: Matrix) {
  require is_reduced(f), determinant(m) == 1, substituted(f, m) == f
  claim m.r is 0 | 1 | -1 and m.q == -m.r
  claim if m.r == 0 {
    m.p == m.s and m.p is 1 | -1
  } else {
    f.a == f.c
      and ((f.b == 0 and m.p == 0 and m.s == 0)
        or (f.b == f.a and m.s == m.p + m.r and (m.p == 0 or m.s == 0)))
  }

  prove f.a * (m.s - m.p) == f.b * m.r and f.a * m.q == -f.c * m.r

  least_values(f, m.p, m.r)
  if m.r != 0 {
    prove f.a == f.c and m.q == -m.r
    small_entries(f.a, f.b, m.p, m.r, m.s)
  }
}

proof fn small_entries(a: Int, b: Int, p: Int, r: Int, s: Int) {
  require 0 <= b <= a, a > 0, r != 0, a * (s - p) == b * r, p * s + r * r == 1
  claim r is 1 | -1
  claim (b == 0 and p == 0 and s == 0) or (b == a and s == p + r and (p == 0 or s == 0))

  // Since |s - p| <= |r|, this leaves 3r² <= 4.
  prove (s + p) * (s + p) + 4 * r * r - (s - p) * (s - p) == 4
}

pub proof fn least_values(f: Quadratic, x: Int, y: Int) {
  require is_reduced(f)
  claim if y != 0 { value_at(f, x, y) >= f.c }
  claim if x != 0 { value_at(f, x, y) >= f.a }

  (u, v) = (max(x, -x), max(y, -y))
  prove f.b * x * y >= -f.a * u * v  // since |b| <= a
  if v > 0 { least_value_off_axis(f.a, f.c, u, v) }
}

proof fn least_value_off_axis(a: Int, c: Int, u: Int, v: Int) {
  require 0 < a <= c, u >= 0, v > 0
  claim a * u * u - a * u * v + c * v * v >= c

  // The left side is a (u² - uv + v²) + (c - a) v².
  prove u * u - u * v + v * v >= 1
}
