// How one form at one point leads to another, by a substitution of any determinant. None of this
// runs.
import ./divisors { bezout, divides, is_prime, quotient }
import ./theory {
  Matrix, Quadratic, Vector, determinant, discriminant, divides_form, divides_point, inverse,
  is_positive_definite, is_primitive, multiple, product, stretch, substituted,
}
import ./primitivity
import ./uniqueness

// Any form, and any point at which to take its value.
pub spec data Taking { form: Quadratic, x: Int, y: Int }

pub spec fn Taking.value(self) -> Int { theory.value_at(@form, @x, @y) }

pub spec fn Taking.point(self) -> Vector { Vector { x: @x, y: @y } }

// A form of discriminant `d` takes the value `n`.
pub spec fn Taking.is_of(self, d: Int, n: Int) -> Bool {
  opaque
  is_positive_definite(@form) and discriminant(@form) == d and @value() == n
}

pub spec fn Taking.times(self, k: Int) -> Taking { Taking { form: @form, x: k * @x, y: k * @y } }

// The same point in new variables, times the determinant so that it stays whole.
pub spec fn Taking.after(self, m: Matrix) -> Taking {
  Taking { form: substituted(@form, m), x: m.s * @x - m.q * @y, y: m.p * @y - m.r * @x }
}

// The substitution turns `from` into `to`, once its form is divided by `k`.
pub spec fn turns(m: Matrix, from: Taking, to: Taking, k: Int) -> Bool {
  opaque
  from.after(m) == Taking { form: multiple(k, to.form), x: to.x, y: to.y }
}

// Some substitution of determinant `size` does that.
pub spec fn leads_to(from: Taking, to: Taking, size: Int, k: Int) -> Bool {
  opaque
  any m: Matrix { determinant(m) == size and turns(m, from, to, k) }
}

// They're the same apart from a change of variables.
pub spec fn are_alike(one: Taking, other: Taking) -> Bool { leads_to(one, other, 1, 1) }

// `d` is p² times another discriminant.
pub spec fn is_in_conductor(p: Int, d: Int) -> Bool {
  opaque
  any inner: Quadratic { d == p * p * discriminant(inner) }
}

pub proof fn leads_by(m: Matrix, from: Taking, to: Taking, k: Int) {
  require turns(m, from, to, k)
  claim leads_to(from, to, determinant(m), k)
}

pub proof fn change_is_alike(t: Taking, m: Matrix) {
  require determinant(m) == 1
  claim are_alike(t, t.after(m)) and are_alike(t.after(m), t)

  change_is_undone(t, m)
  leads_by(m, t, t.after(m), 1)
  leads_by(inverse(m), t.after(m), t, 1)
}

pub proof fn changes_chain(t: Taking, m: Matrix, n: Matrix) {
  claim t.after(m).after(n) == t.after(product(m, n))

  theory.substitutions_chain(t.form, m, n)
}

proof fn multiple_is_kept(k: Int, f: Quadratic, m: Matrix) {
  claim substituted(multiple(k, f), m) == multiple(k, substituted(f, m))
}

pub proof fn turns_chain(
  m: Matrix,
  n: Matrix,
  first: Taking,
  second: Taking,
  third: Taking,
  j: Int,
  k: Int,
) {
  require turns(m, first, second, j), turns(n, second, third, k)
  claim turns(product(m, n), first, third, j * k)

  changes_chain(first, m, n)
  multiple_is_kept(j, second.form, n)
}

pub proof fn leads_on(
  first: Taking,
  second: Taking,
  third: Taking,
  size: Int,
  j: Int,
  more: Int,
  k: Int,
) {
  require leads_to(first, second, size, j), leads_to(second, third, more, k)
  claim leads_to(first, third, size * more, j * k)

  prove every m: Matrix {
    every n: Matrix {
      if determinant(m) == size
          and turns(m, first, second, j)
          and determinant(n) == more
          and turns(n, second, third, k) {
        leads_to(first, third, size * more, j * k)
      }
    }
  } by {
    turns_chain(m, n, first, second, third, j, k)
  }
}

// What a change of variables leaves as it is.
pub proof fn alike_agree(one: Taking, other: Taking, p: Int) {
  require are_alike(one, other), is_positive_definite(one.form)
  claim other.is_of(discriminant(one.form), one.value()) and are_alike(other, one)
  claim uniqueness.reduced(one.form) == uniqueness.reduced(other.form)
  claim is_primitive(one.form) == is_primitive(other.form)
  claim divides_point(p, one.point()) == divides_point(p, other.point())

  prove every m: Matrix {
    if determinant(m) == 1 and turns(m, one, other, 1) {
      other.is_of(discriminant(one.form), one.value())
        and are_alike(other, one)
        and uniqueness.reduced(one.form) == uniqueness.reduced(other.form)
        and is_primitive(one.form) == is_primitive(other.form)
        and divides_point(p, one.point()) == divides_point(p, other.point())
    }
  } by {
    change_is_alike(one, m)
    change_is_undone(one, m)
    uniqueness.change_keeps_class(one.form, m)
    change_keeps(one, m, p)
    change_keeps(other, inverse(m), p)
  }
}

pub proof fn reduced_alike_are_equal(one: Taking, other: Taking) {
  require are_alike(one, other),
    is_positive_definite(one.form),
    theory.is_reduced(one.form),
    theory.is_reduced(other.form)
  claim one.form == other.form

  alike_agree(one, other, 1)
  uniqueness.any_reduction_will_do(one.form, theory.shift(0))
  uniqueness.any_reduction_will_do(other.form, theory.shift(0))
}

proof fn change_keeps(t: Taking, m: Matrix, p: Int) {
  require determinant(m) == 1, is_positive_definite(t.form)
  claim t.after(m).is_of(discriminant(t.form), t.value())
  claim if is_primitive(t.form) { is_primitive(t.after(m).form) }
  claim if divides_point(p, t.point()) { divides_point(p, t.after(m).point()) }

  theory.substitution_stays_positive(t.form, m)
  if is_primitive(t.form) { primitivity.change_stays_primitive(t.form, m) }
}

proof fn change_is_undone(t: Taking, m: Matrix) {
  require determinant(m) == 1
  claim t.after(m).after(inverse(m)) == t

  changes_chain(t, m, inverse(m))
}

// Returns a change after which the point is on the x axis.
pub spec fn onto_axis(t: Taking) -> Matrix {
  opaque

  require t.x != 0 or t.y != 0
  claim determinant(result) == 1 and t.after(result).y == 0

  one = bezout(t.x, t.y)
  m = Matrix { p: quotient(t.x, one.gcd), q: -one.second, r: quotient(t.y, one.gcd), s: one.first }
  prove one.gcd * determinant(m) == one.gcd
  m
}

pub proof fn multiple_is_in_conductor(p: Int, f: Quadratic) {
  require divides_form(p, f)
  claim is_in_conductor(p, discriminant(f))

  inner = Quadratic { a: quotient(f.a, p), b: quotient(f.b, p), c: quotient(f.c, p) }
  prove discriminant(f) == p * p * discriminant(inner)
}

pub proof fn conductor_by_residue(p: Int, d: Int) {
  require p > 0
  claim is_in_conductor(p, d) == (divides(p * p, d) and quotient(d, p * p).floor_mod(4) < 2)

  inner = quotient(d, p * p)
  if divides(p * p, d) and inner.floor_mod(4) < 2 {
    known = Quadratic { a: 1, b: inner.floor_mod(4), c: -inner.floor_div(4) }
    prove discriminant(known) == inner
    unfold is_in_conductor(p, d)
  } else {
    prove every f: Quadratic { d != p * p * discriminant(f) } by {
      if d == p * p * discriminant(f) {
        divisors.divides_multiple(p * p, discriminant(f), d)
        prove inner == discriminant(f)
        discriminant_residue(f)
      }
    }
  }
}

proof fn discriminant_residue(f: Quadratic) {
  claim discriminant(f).floor_mod(4) == f.b.floor_mod(2)

  (half, odd) = (f.b.floor_div(2), f.b.floor_mod(2))
  prove discriminant(f) == 4 * (half * half + half * odd - f.a * f.c) + odd
}

// Returns a column that the determinant, a prime, doesn't divide.
pub spec fn axis_of(m: Matrix) -> Vector {
  opaque

  require is_prime(determinant(m))
  claim result == Vector { x: m.p, y: m.r } or result == Vector { x: m.q, y: m.s }
  claim not divides_point(determinant(m), result)

  (p, first, second) = (determinant(m), Vector { x: m.p, y: m.r }, Vector { x: m.q, y: m.s })
  proof if divides_point(p, first) and divides_point(p, second) {
    inner = quotient(m.p, p) * quotient(m.s, p) - quotient(m.q, p) * quotient(m.r, p)
    prove p * 1 == p * (p * inner)
    divisors.divides_multiple(p, inner, 1)
  }

  if divides_point(p, first) { second } else { first }
}

// A substitution of prime determinant is a step along its axis's line, and then a change of
// variables.
pub spec fn rest_after_line(m: Matrix, line: Matrix) -> Matrix {
  opaque

  require is_prime(determinant(m)), determinant(line) == 1
  require divides(determinant(m), line.s * axis_of(m).x - line.q * axis_of(m).y)
  claim determinant(result) == 1 and product(product(line, stretch(determinant(m))), result) == m

  (p, w) = (determinant(m), product(inverse(line), m))
  proof {
    theory.determinants_multiply(inverse(line), m)
    prove product(line, w) == m
    if axis_of(m) == Vector { x: m.p, y: m.r } {
      first_row_is_divisible(p, line, w)
    } else {
      first_row_is_divisible(p, line, Matrix { p: w.q, q: -w.p, r: w.s, s: -w.r })
      divisors.divides_product(p, -w.p, -1)
    }
  }

  rest = Matrix { p: quotient(w.p, p), q: quotient(w.q, p), r: w.r, s: w.s }
  prove product(stretch(p), rest) == w
  prove p * determinant(rest) == p
  rest
}

proof fn first_row_is_divisible(p: Int, line: Matrix, w: Matrix) {
  require is_prime(p), determinant(w) == p, divides(p, w.p)
  require not divides_point(p, theory.image(line, Vector { x: w.p, y: w.r }))
  claim divides(p, w.q)

  divisors.divides_multiple(p, quotient(w.p, p) * w.s - 1, w.q * w.r)
  divisors.prime_divides_a_factor(p, w.q, w.r)
}

// Two substitutions that start alike, and differ by a change of variables, end alike.
pub proof fn ends_are_alike(
  m: Matrix,
  rest: Matrix,
  from: Taking,
  one: Taking,
  other: Taking,
  k: Int,
) {
  require k > 0,
    determinant(rest) == 1,
    turns(m, from, one, k),
    turns(product(m, rest), from, other, k)
  claim are_alike(one, other)

  changes_chain(from, m, rest)
  prove multiple(k, substituted(one.form, rest)) == multiple(k, other.form)
  prove one.after(rest) == other
}

// Returns a taking that has `t` as a neighbor.
pub spec fn neighbor_below(t: Taking, d: Int, n: Int, p: Int) -> Taking {
  opaque

  require is_prime(p), t.is_of(d, n * p), not divides_point(p, t.point())
  claim result.is_of(d, n) and not divides_point(p, result.point()) and leads_to(result, t, p, p)

  flat = t.after(onto_axis(t))
  proof {
    change_is_alike(t, onto_axis(t))
    alike_agree(t, flat, p)
    divisors.divides_multiple(p, n, flat.form.a * flat.x * flat.x)
    divisors.prime_divides_a_factor(p, flat.form.a * flat.x, flat.x)
    divisors.prime_divides_a_factor(p, flat.form.a, flat.x)
  }

  form = Quadratic { a: quotient(flat.form.a, p), b: flat.form.b, c: p * flat.form.c }
  below = Taking { form, x: flat.x, y: 0 }
  prove p * below.value() == p * n
  proof leads_by(stretch(p), below, flat, p)
  proof leads_on(below, flat, t, p, p, 1, 1)
  below
}

// Returns the taking of a smaller discriminant that `t` is a restriction of.
pub spec fn lift_below(t: Taking, d: Int, n: Int, p: Int) -> Taking {
  opaque

  require is_prime(p), t.is_of(d, n), is_primitive(t.form), is_in_conductor(p, d), divides(p, n)
  claim is_positive_definite(result.form) and is_primitive(result.form)
  claim p * p * discriminant(result.form) == d and p * p * result.value() == n
  claim leads_to(result, t, p, 1)

  flat = with_zero_line_upright(t, d, n, p)
  f = flat.form
  proof coefficients_are_divisible(f, p)
  form = Quadratic { a: f.a, b: quotient(f.b, p), c: quotient(f.c, p * p) }
  proof {
    rest = form.b * flat.x * flat.y + p * form.c * flat.y * flat.y
    prove n == f.a * flat.x * flat.x + p * rest
    divisors.divides_multiple(p, quotient(n, p) - rest, f.a * flat.x * flat.x)
    divisors.prime_divides_a_factor(p, f.a * flat.x, flat.x)
    divisors.prime_divides_a_factor(p, f.a, flat.x)
  }

  below = Taking { form, x: quotient(flat.x, p), y: flat.y }
  m = Matrix { p: 1, q: 0, r: 0, s: p }
  prove below.after(m) == flat
  proof restriction_scales(below, p)
  proof leads_by(m, below, flat, 1)
  proof leads_on(below, flat, t, p, 1, 1, 1)
  below
}

proof fn restriction_scales(t: Taking, p: Int) {
  spec after = t.after(Matrix { p: 1, q: 0, r: 0, s: p })

  require p > 0, is_positive_definite(after.form), is_primitive(after.form)

  claim p * p * discriminant(t.form) == discriminant(after.form)
    and p * p * t.value() == after.value()
  claim is_positive_definite(t.form) and is_primitive(t.form)

  prove every d: divisors.Number { d.value <= 1 or not divides_form(d.value, t.form) } by {
    if d.value > 1 and divides_form(d.value, t.form) {
      divisors.divides_product(d.value, t.form.b, p)
      divisors.divides_product(d.value, t.form.c, p * p)
    }
  }
}

// Half of the sum of b and a square root of the discriminant modulo 4p².
spec fn mean_with_root(f: Quadratic, p: Int) -> Int {
  opaque

  require p > 0, is_in_conductor(p, discriminant(f))
  claim 2 * result == f.b + p * quotient(discriminant(f), p * p).floor_mod(2)

  inner = quotient(discriminant(f), p * p)
  proof conductor_by_residue(p, discriminant(f))
  proof discriminant_residue(f)
  proof square_keeps_parity(p, inner)
  (f.b + p * inner.floor_mod(2)) / 2
}

proof fn square_keeps_parity(p: Int, n: Int) {
  claim (p * p * n).floor_mod(2) == (p * n.floor_mod(2)).floor_mod(2)

  (half, odd) = (p.floor_div(2), p.floor_mod(2))
  prove p * p * n
    == 2 * (p * p * n.floor_div(2) + n.floor_mod(2) * half * (2 * half + 2 * odd - 1))
      + p * n.floor_mod(2)
}

// Returns a like taking whose one zero line modulo `p` is the y axis.
spec fn with_zero_line_upright(t: Taking, d: Int, n: Int, p: Int) -> Taking {
  opaque

  require is_prime(p), t.is_of(d, n), is_primitive(t.form), is_in_conductor(p, d)
  claim result.is_of(d, n) and is_primitive(result.form) and are_alike(result, t)
  claim not divides(p, result.form.a) and divides(p, mean_with_root(result.form, p))

  m = primitivity.change_to_coprime(t.form, p)
  coprime = t.after(m)
  proof change_is_alike(t, m)
  proof alike_agree(t, coprime, p)
  proof if divides(p, coprime.form.a) {
    one = bezout(p, coprime.form.a)
    divisors.divides_sum(p, one.first, p, one.second, coprime.form.a)
    divisors.divisor_is_no_larger(p, 1)
  }

  (unit, mean) = (divisors.prime_bezout(p, coprime.form.a), mean_with_root(coprime.form, p))
  shift = theory.shift(-mean * unit.second)
  upright = coprime.after(shift)
  proof change_is_alike(coprime, shift)
  proof alike_agree(coprime, upright, p)
  proof leads_on(upright, coprime, t, 1, 1, 1, 1)
  prove mean_with_root(upright.form, p) == mean - mean * unit.second * coprime.form.a
  proof divisors.divides_multiple(p, mean * unit.first, mean_with_root(upright.form, p))
  upright
}

proof fn coefficients_are_divisible(f: Quadratic, p: Int) {
  require is_prime(p), is_in_conductor(p, discriminant(f))
  require not divides(p, f.a), divides(p, mean_with_root(f, p))
  claim divides(p, f.b) and divides(p * p, f.c)

  conductor_by_residue(p, discriminant(f))
  (inner, u) = (quotient(discriminant(f), p * p), quotient(mean_with_root(f, p), p))
  (odd, fourth) = (inner.floor_mod(2), inner.floor_div(4))
  prove f.b == p * (2 * u - odd) and inner == 4 * fourth + odd and odd * odd == odd
  rest = u * u - u * odd - fourth
  divisors.divides_multiple(p, p * rest, f.a * f.c)
  divisors.prime_divides_a_factor(p, f.a, f.c)
  divisors.divides_multiple(p, rest, f.a * quotient(f.c, p))
  divisors.prime_divides_a_factor(p, f.a, quotient(f.c, p))
}

// Every taking of the value 1 is the principal form's at (1, 0).
pub proof fn value_one_is_principal(t: Taking, d: Int) {
  require t.is_of(d, 1)
  claim are_alike(Taking { form: theory.principal(d), x: 1, y: 0 }, t)

  m = Matrix { p: t.x, q: -t.form.c * t.y, r: t.y, s: t.form.a * t.x + t.form.b * t.y }
  flat = t.after(m)
  change_is_alike(t, m)
  theory.substitution_keeps_discriminant(t.form, m)
  prove flat.form.a == 1 and flat.x == 1 and flat.y == 0
  shift = theory.shift(-flat.form.b.floor_div(2))
  unit_form_is_principal(flat.form)
  change_is_alike(flat, shift)
  leads_on(flat.after(shift), flat, t, 1, 1, 1, 1)
}

proof fn unit_form_is_principal(f: Quadratic) {
  require f.a == 1
  claim substituted(f, theory.shift(-f.b.floor_div(2))) == theory.principal(discriminant(f))

  shift = theory.shift(-f.b.floor_div(2))
  theory.substitution_keeps_discriminant(f, shift)
}

// A form is primitive if it's a primitive one's multiple by a prime, apart from that prime.
pub proof fn primitive_apart_from(p: Int, f: Quadratic, g: Quadratic) {
  require is_prime(p), g.a > 0, is_primitive(g), not divides_form(p, f)
  require f == substituted(g, stretch(p)) or multiple(p, f) == substituted(g, stretch(p))
  claim is_primitive(f)

  prove every d: divisors.Number { d.value <= 1 or not divides_form(d.value, f) } by {
    if d.value > 1 and divides_form(d.value, f) {
      q = divisors.least_prime_factor(d.value)
      divisors.divides_onward(q, d.value, f.a)
      divisors.divides_onward(q, d.value, f.b)
      divisors.divides_onward(q, d.value, f.c)
      if divides(q, p) { divisors.divisor_of_prime(q, p) }
      divisors.prime_divides_a_factor(q, p, f.a)
      divisors.prime_divides_a_factor(q, p, f.b)
      divisors.prime_divides_a_factor(q, p, f.c)
      prove divides_form(q, substituted(g, stretch(p)))
      divisors.prime_divides_a_factor(q, g.a * p, p)
      divisors.prime_divides_a_factor(q, g.a, p)
      divisors.prime_divides_a_factor(q, g.b, p)
      theory.primitive_has_no_factor(g, q)
    }
  }

  unfold is_primitive(f)
}
