// The proof that the classes of a discriminant make an abelian group. None of this runs.
//
// A product depends only on the classes, so each law can choose forms that share their b, for which
// Dirichlet's product is plain to see.
import ./divisors { Number, bezout }
import ./gauss { Bilinear, Substitution }
import ./primitivity { is_form_of }
import ./products { any_product_will_do, substitution_for, times }
import ./theory {
  Matrix, Quadratic, determinant, discriminant, divides_form, is_reduced, opposite, principal,
  substituted,
}
import ./uniqueness { reduced }

// `f` is the standard representative of a member of the class group of `d`.
pub spec fn is_class_of(f: Quadratic, d: Int) -> Bool { is_form_of(f, d) and is_reduced(f) }

pub proof fn commutes(f: Quadratic, g: Quadratic, d: Int) {
  require is_form_of(f, d), is_form_of(g, d)
  claim times(f, g) == times(g, f)

  s = substitution_for(f, g)
  any_product_will_do(s)
  any_product_will_do(gauss.exchanged(s))
}

pub proof fn reduces_to_a_class(f: Quadratic, d: Int) {
  require is_form_of(f, d)
  claim is_class_of(reduced(f), d)
  claim if is_reduced(f) { reduced(f) == f }

  primitivity.change_stays_primitive(f, uniqueness.reducing_change(f))
  if is_reduced(f) { uniqueness.any_reduction_will_do(f, theory.shift(0)) }
}

pub proof fn class_of_reduced(f: Quadratic, d: Int) {
  require is_form_of(reduced(f), d)
  claim is_form_of(f, d)

  theory.inverse_undoes(f, uniqueness.reducing_change(f))
  primitivity.change_stays_primitive(reduced(f), theory.inverse(uniqueness.reducing_change(f)))
}

pub proof fn only_classes_matter(f: Quadratic, g: Quadratic, d: Int) {
  require is_form_of(f, d), is_form_of(g, d)
  claim times(f, g) == times(reduced(f), g) and times(f, g) == times(f, reduced(g))
  claim times(f, g) == times(reduced(f), reduced(g))

  reduces_to_a_class(g, d)
  change_keeps_product(f, uniqueness.reducing_change(f), g, d)
  change_keeps_product(f, uniqueness.reducing_change(f), reduced(g), d)
  change_keeps_product(g, uniqueness.reducing_change(g), f, d)
  commutes(f, g, d)
}

proof fn change_keeps_product(f: Quadratic, m: Matrix, g: Quadratic, d: Int) {
  require is_form_of(f, d), is_form_of(g, d), determinant(m) == 1
  claim times(substituted(f, m), g) == times(f, g)

  s = substitution_for(f, g)
  primitivity.change_stays_primitive(f, m)
  change_keeps_composite(s, m)
  any_product_will_do(s)
  any_product_will_do(changed(s, m))
}

// The substitution for the first factor's new variables, after it's changed by `m`.
spec fn changed(s: Substitution, m: Matrix) -> Substitution {
  opaque
  Substitution { x: changed_part(s.x, m), y: changed_part(s.y, m) }
}

spec fn changed_part(e: Bilinear, m: Matrix) -> Bilinear {
  Bilinear {
    xz: m.p * e.xz + m.r * e.yz,
    xw: m.p * e.xw + m.r * e.yw,
    yz: m.q * e.xz + m.s * e.yz,
    yw: m.q * e.xw + m.s * e.yw,
  }
}

proof fn change_keeps_composite(s: Substitution, m: Matrix) {
  require determinant(m) == 1
  claim gauss.first_factor(changed(s, m)) == substituted(gauss.first_factor(s), m)
  claim gauss.second_factor(changed(s, m)) == gauss.second_factor(s)
  claim gauss.composite(changed(s, m)) == gauss.composite(s)
}

// Dirichlet's product of (a1, b, a2 c) and (a2, b, a1 c) is (a1 a2, b, c).
proof fn united_product(f: Quadratic, g: Quadratic, h: Quadratic, d: Int) {
  require is_form_of(f, d), is_form_of(g, d), are_united(f, g, h)
  claim times(f, g) == reduced(h) and is_form_of(h, d)

  s = Substitution {
    x: Bilinear { xz: 1, xw: 0, yz: 0, yw: -h.c },
    y: Bilinear { xz: 0, xw: f.a, yz: g.a, yw: h.b },
  }

  any_product_will_do(s)
  products.product_is_a_class(f, g)
  class_of_reduced(h, d)
}

spec fn are_united(f: Quadratic, g: Quadratic, h: Quadratic) -> Bool {
  f.b == h.b and g.b == h.b and h.a == f.a * g.a and f.c == g.a * h.c and g.c == f.a * h.c
}

// A form is in the same class as one whose b differs by a multiple of 2a.
pub proof fn shift_keeps_class(f: Quadratic, k: Int, g: Quadratic, d: Int) {
  require is_form_of(f, d), g.a == f.a, g.b == f.b + 2 * f.a * k, discriminant(g) == d
  claim is_form_of(g, d) and reduced(g) == reduced(f)

  prove g == substituted(f, theory.shift(k))

  primitivity.change_stays_primitive(f, theory.shift(k))
  uniqueness.change_keeps_class(f, theory.shift(k))
}

pub proof fn has_principal_class(f: Quadratic, d: Int) {
  require is_form_of(f, d)
  claim is_class_of(principal(d), d) and (f.b - principal(d).b) % 2 == 0

  half = f.b / 2
  prove d == 4 * (half * half + half * (f.b % 2) - f.a * f.c) + (f.b % 2) * (f.b % 2)
}

// A form whose a is 1 is in the principal class.
pub proof fn leading_one_is_principal(f: Quadratic, d: Int) {
  require f.a == 1, discriminant(f) == d, is_class_of(principal(d), d)
  claim is_form_of(f, d) and reduced(f) == principal(d)

  shift_keeps_class(principal(d), (f.b - principal(d).b) / 2, f, d)
  reduces_to_a_class(principal(d), d)
}

pub proof fn has_identity(f: Quadratic, d: Int) {
  require is_form_of(f, d)
  claim is_class_of(principal(d), d)
  claim times(principal(d), f) == reduced(f) and times(f, principal(d)) == reduced(f)

  one = Quadratic { a: 1, b: f.b, c: f.a * f.c }
  has_principal_class(f, d)
  leading_one_is_principal(one, d)
  united_product(one, f, f, d)
  only_classes_matter(one, f, d)
  commutes(f, principal(d), d)
}

pub proof fn has_inverse(f: Quadratic, d: Int) {
  require is_form_of(f, d)
  claim is_form_of(opposite(f), d) and times(f, opposite(f)) == principal(d)

  prove every n: Number { n.value <= 1 or not divides_form(n.value, opposite(f)) } by {
    divisors.divides_product(n.value, -f.b, -1)
    theory.primitive_has_no_factor(f, n.value)
  }

  // (a, b, c) times (c, b, a) is (ac, b, 1).
  turned = Quadratic { a: f.c, b: f.b, c: f.a }
  product = Quadratic { a: f.a * f.c, b: f.b, c: 1 }
  uniqueness.change_keeps_class(opposite(f), theory.turn())
  united_product(f, turned, product, d)
  only_classes_matter(f, turned, d)
  only_classes_matter(f, opposite(f), d)
  uniqueness.change_keeps_class(product, theory.turn())
  has_principal_class(f, d)
  leading_one_is_principal(substituted(product, theory.turn()), d)
}

// A form of the class of `g`, united with `f` once that's shifted by `shift`.
spec data Union { shift: Int, second: Quadratic, product: Quadratic }

spec fn union(f: Quadratic, g: Quadratic, d: Int) -> Union {
  opaque

  require is_form_of(f, d), is_form_of(g, d)
  claim is_form_of(result.second, d) and reduced(result.second) == reduced(g)
  claim are_united(substituted(f, theory.shift(result.shift)), result.second, result.product)

  m = primitivity.change_to_coprime(g, f.a)
  proof primitivity.change_stays_primitive(g, m)
  proof uniqueness.change_keeps_class(g, m)
  coprime_union(f, substituted(g, m), d)
}

spec fn coprime_union(f: Quadratic, g: Quadratic, d: Int) -> Union {
  opaque

  require is_form_of(f, d), is_form_of(g, d), bezout(f.a, g.a).gcd == 1
  claim is_form_of(result.second, d) and reduced(result.second) == reduced(g)
  claim are_united(substituted(f, theory.shift(result.shift)), result.second, result.product)

  one = bezout(f.a, g.a)
  gap = (g.b - f.b) / 2
  proof products.middles_have_one_parity(f, g)
  prove g.b == f.b + 2 * gap
  first = substituted(f, theory.shift(one.first * gap))
  second = substituted(g, theory.shift(-one.second * gap))
  proof shift_keeps_class(g, -one.second * gap, second, d)
  prove first.b == second.b and f.a * first.c == g.a * second.c
  product = Quadratic { a: f.a * g.a, b: first.b, c: one.first * second.c + one.second * first.c }
  Union { shift: one.first * gap, second, product }
}

pub proof fn associates(f: Quadratic, g: Quadratic, h: Quadratic, d: Int) {
  require is_form_of(f, d), is_form_of(g, d), is_form_of(h, d)
  claim times(times(f, g), h) == times(f, times(g, h))

  two = union(f, g, d)
  shifted = substituted(f, theory.shift(two.shift))
  shift_keeps_class(f, two.shift, shifted, d)
  united_product(shifted, two.second, two.product, d)

  three = union(two.product, h, d)
  (a1, a2, a3) = (f.a, two.second.a, three.second.a)
  (b, c) = (three.product.b, three.product.c)
  first = Quadratic { a: a1, b, c: a2 * a3 * c }
  second = Quadratic { a: a2, b, c: a1 * a3 * c }
  shift_keeps_class(shifted, a2 * three.shift, first, d)
  shift_keeps_class(two.second, a1 * three.shift, second, d)
  united_forms_associate(first, second, three.second, c, d)

  products.product_is_a_class(f, g)
  products.product_is_a_class(g, h)
  same_product(f, g, first, second, d)
  same_product(g, h, second, three.second, d)
  same_product(times(f, g), h, times(f, g), three.second, d)
  same_product(f, times(g, h), first, times(g, h), d)
}

proof fn same_product(f: Quadratic, g: Quadratic, other_f: Quadratic, other_g: Quadratic, d: Int) {
  require is_form_of(f, d), is_form_of(g, d), is_form_of(other_f, d), is_form_of(other_g, d)
  require reduced(f) == reduced(other_f), reduced(g) == reduced(other_g)
  claim times(f, g) == times(other_f, other_g)

  only_classes_matter(f, g, d)
  only_classes_matter(other_f, other_g, d)
}

proof fn united_forms_associate(f: Quadratic, g: Quadratic, h: Quadratic, c: Int, d: Int) {
  require is_form_of(f, d), is_form_of(g, d), is_form_of(h, d), f.b == g.b, g.b == h.b
  require f.c == g.a * h.a * c, g.c == f.a * h.a * c, h.c == f.a * g.a * c
  claim times(times(f, g), h) == times(f, times(g, h))

  left = Quadratic { a: f.a * g.a, b: f.b, c: h.a * c }
  right = Quadratic { a: g.a * h.a, b: f.b, c: f.a * c }
  all = Quadratic { a: f.a * g.a * h.a, b: f.b, c }
  united_product(f, g, left, d)
  united_product(g, h, right, d)
  united_product(left, h, all, d)
  united_product(f, right, all, d)
  only_classes_matter(left, h, d)
  only_classes_matter(f, right, d)
}
