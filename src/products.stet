// The product of two classes, and the proof that Gauss's definition allows no other. None of this
// runs.
import ./divisors { Number, bezout, divides, quotient }
import ./gauss {
  Bilinear, Point, Substitution, composite, evaluate, first_factor, rewritten, second_factor,
}
import ./primitivity { Weights, is_form_of }
import ./theory {
  Matrix, Quadratic, Vector, determinant, discriminant, divides_form, is_positive_definite,
  is_primitive, is_reduced, value_at,
}
import ./uniqueness { reduced }

// The reduced form that's Gauss's product of `f` and `g`.
pub spec fn times(f: Quadratic, g: Quadratic) -> Quadratic {
  opaque
  reduced(composite(arndt(f, g)))
}

pub spec fn are_composable(f: Quadratic, g: Quadratic) -> Bool {
  is_form_of(f, discriminant(f)) and is_form_of(g, discriminant(f))
}

// Returns a substitution that shows `times` to meet Gauss's definition.
pub spec fn substitution_for(f: Quadratic, g: Quadratic) -> Substitution {
  opaque

  require are_composable(f, g)
  claim first_factor(result) == f and second_factor(result) == g
  claim composite(result) == times(f, g)

  change = uniqueness.reducing_change(composite(arndt(f, g)))
  proof gauss.rewriting_keeps_factors(arndt(f, g), change)
  proof unfold times(f, g)
  rewritten(arndt(f, g), change)
}

// Gauss's definition allows just one product: any form that meets it reduces to `times`.
pub proof fn product_is_unique(f: Quadratic, g: Quadratic, h: Quadratic, s: Substitution) {
  require are_composable(f, g), gauss.is_product(f, g, h, s)
  claim reduced(h) == times(f, g)

  gauss.forms_are_determined(f, g, h, s)
  any_product_will_do(s)
}

// Whichever substitution has two forms as its factors, its composite reduces to `times` of them.
pub proof fn any_product_will_do(s: Substitution) {
  require are_composable(first_factor(s), second_factor(s))
  claim reduced(composite(s)) == times(first_factor(s), second_factor(s))

  known = arndt(first_factor(s), second_factor(s))
  m = change_between(known, s)
  gauss.rewriting_keeps_factors(known, m)
  uniqueness.change_keeps_class(composite(known), m)
}

pub proof fn product_is_a_class(f: Quadratic, g: Quadratic) {
  require are_composable(f, g)
  claim is_form_of(times(f, g), discriminant(f)) and is_reduced(times(f, g))

  s = arndt(f, g)
  prove every d: Number { d.value <= 1 or not divides_form(d.value, composite(s)) } by {
    divisor_of_product(d.value, s, 1, 0)
    divisor_of_product(d.value, s, 0, 1)
    divisor_of_product(d.value, s, 1, 1)
    primitivity.cancel_values(d.value, 1, f)
  }

  primitivity.change_stays_primitive(composite(s), uniqueness.reducing_change(composite(s)))
}

proof fn divisor_of_product(d: Int, s: Substitution, x: Int, y: Int) {
  require divides_form(d, composite(s)), second_factor(s).a > 0, is_primitive(second_factor(s))
  claim divides(d, value_at(first_factor(s), x, y))

  divisor_at(d, s, Point { x, y, z: 1, w: 0 })
  divisor_at(d, s, Point { x, y, z: 0, w: 1 })
  divisor_at(d, s, Point { x, y, z: 1, w: 1 })
  primitivity.cancel_values(d, value_at(first_factor(s), x, y), second_factor(s))
}

proof fn divisor_at(d: Int, s: Substitution, at: Point) {
  require divides_form(d, composite(s))
  claim divides(d, value_at(first_factor(s), at.x, at.y) * value_at(second_factor(s), at.z, at.w))

  gauss.composite_multiplies(s, at)
  primitivity.divisor_of_values(d, composite(s), evaluate(s.x, at), evaluate(s.y, at))
}

spec fn arndt(f: Quadratic, g: Quadratic) -> Substitution {
  opaque

  claim if are_composable(f, g) {
    first_factor(result) == f
      and second_factor(result) == g
      and is_positive_definite(composite(result))
  }

  mean = (f.b + g.b) / 2
  inner = bezout(f.a, g.a)
  outer = bezout(inner.gcd, mean)
  (t, u, v) = (outer.first * inner.first, outer.first * inner.second, outer.second)
  s = arndt_with(f, g, outer.gcd, t, u, v)
  proof if are_composable(f, g) {
    middles_have_one_parity(f, g)
    divisors.divides_onward(outer.gcd, inner.gcd, f.a)
    divisors.divides_onward(outer.gcd, inner.gcd, g.a)
    arndt_multiplies(f, g, outer.gcd, t, u, v)
  }

  s
}

// Arndt's formulas, where d = t a1 + u a2 + v (b1 + b2) / 2 divides those three numbers.
pub spec fn arndt_with(f: Quadratic, g: Quadratic, d: Int, t: Int, u: Int, v: Int) -> Substitution {
  (mean, gap) = ((f.b + g.b) / 2, (f.b - g.b) / 2)
  Substitution {
    x: Bilinear { xz: d, xw: v * g.c - u * gap, yz: v * f.c + t * gap, yw: -(t * g.c + u * f.c) },
    y: Bilinear { xz: 0, xw: quotient(f.a, d), yz: quotient(g.a, d), yw: quotient(mean, d) },
  }
}

pub proof fn arndt_multiplies(f: Quadratic, g: Quadratic, d: Int, t: Int, u: Int, v: Int) {
  spec s = arndt_with(f, g, d, t, u, v)

  require are_composable(f, g), divides(d, f.a), divides(d, g.a), divides(d, (f.b + g.b) / 2)
  require d == t * f.a + u * g.a + v * ((f.b + g.b) / 2)

  claim first_factor(s) == f and second_factor(s) == g and is_positive_definite(composite(s))

  middles_have_one_parity(f, g)
  gauss.arndt_has_factors(f, g, s, (f.b - g.b) / 2, t, u, v)
  gauss.composite_keeps_discriminant(s)
}

pub proof fn middles_have_one_parity(f: Quadratic, g: Quadratic) {
  require discriminant(f) == discriminant(g)
  claim (f.b + g.b) % 2 == 0
}

// The (X, Y) that a substitution gives to one of xz, xw, yz and yw.
spec fn column(s: Substitution, index: Int) -> Vector {
  match index {
    0 => Vector { x: s.x.xz, y: s.y.xz }
    1 => Vector { x: s.x.xw, y: s.y.xw }
    2 => Vector { x: s.x.yz, y: s.y.yz }
    else => Vector { x: s.x.yw, y: s.y.yw }
  }
}

spec fn cross(u: Vector, v: Vector) -> Int { u.x * v.y - u.y * v.x }

// The factors' coefficients fix the cross product of any two columns, and those have no common
// factor. So each column of `t` is the same whole combination of the others as it is in `s`.
spec fn change_between(s: Substitution, t: Substitution) -> Matrix {
  opaque

  require first_factor(s) == first_factor(t), second_factor(s) == second_factor(t)
  require first_factor(s).a > 0, is_primitive(first_factor(s))
  claim determinant(result) == 1 and rewritten(s, result) == t

  w = primitivity.unit_weights(first_factor(s))
  along_x = carried(s, t, w, Vector { x: 1, y: 0 })
  along_y = carried(s, t, w, Vector { x: 0, y: 1 })
  proof {
    carries_column(s, t, w, column(s, 0), column(t, 0))
    carries_column(s, t, w, column(s, 1), column(t, 1))
    carries_column(s, t, w, column(s, 2), column(t, 2))
    carries_column(s, t, w, column(s, 3), column(t, 3))
  }

  prove first_factor(t).a == cross(along_x, along_y) * first_factor(s).a
  Matrix { p: along_y.y, q: -along_y.x, r: -along_x.y, s: along_x.x }
}

spec fn carried(s: Substitution, t: Substitution, w: Weights, v: Vector) -> Vector {
  opaque
  j0 = w.a * cross(v, column(s, 1)) + w.b * cross(v, column(s, 3))
  j1 = w.a * cross(column(s, 0), v) + w.b * cross(column(s, 2), v)
  j2 = w.b * cross(v, column(s, 1)) + w.c * cross(v, column(s, 3))
  j3 = w.b * cross(column(s, 0), v) + w.c * cross(column(s, 2), v)
  Vector {
    x: j0 * t.x.xz + j1 * t.x.xw + j2 * t.x.yz + j3 * t.x.yw,
    y: j0 * t.y.xz + j1 * t.y.xw + j2 * t.y.yz + j3 * t.y.yw,
  }
}

proof fn carries_column(s: Substitution, t: Substitution, w: Weights, from: Vector, to: Vector) {
  spec along_x = carried(s, t, w, Vector { x: 1, y: 0 })
  spec along_y = carried(s, t, w, Vector { x: 0, y: 1 })

  require w.a * first_factor(t).a + w.b * first_factor(t).b + w.c * first_factor(t).c == 1
  require cross(from, column(s, 0)) == cross(to, column(t, 0))
  require cross(from, column(s, 1)) == cross(to, column(t, 1))
  require cross(from, column(s, 2)) == cross(to, column(t, 2))
  require cross(from, column(s, 3)) == cross(to, column(t, 3))

  claim to.x == from.x * along_x.x + from.y * along_y.x
  claim to.y == from.x * along_x.y + from.y * along_y.y

  unfold carried(s, t, w, Vector { x: 1, y: 0 })
  unfold carried(s, t, w, Vector { x: 0, y: 1 })
  prove carried(t, t, w, to) == to
  prove carried(s, t, w, from) == carried(t, t, w, to)
}
