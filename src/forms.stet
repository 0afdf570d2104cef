// Positive definite binary quadratic forms, with coefficients of any size.
import big { Integer, Nat }
import ./changes { Change }
import ./euclid { divides_exactly, exact_quotient }
import ./notation
import ./theory

// The form ax² + bxy + cy².
pub type Form { pub readonly a: Integer, pub readonly b: Integer, pub readonly c: Integer }
  claim theory.is_positive_definite(@exact())

pub spec fn Form.exact(self) -> theory.Quadratic {
  theory.Quadratic { a: @a.value(), b: @b.value(), c: @c.value() }
}

pub spec fn Form.exact_discriminant(self) -> Int { theory.discriminant(@exact()) }

pub Form is Shown {
  fn text(self) -> Text {
    claim result.bytes == notation.form_text(@exact())

    "({@a}, {@b}, {@c})"
  }
}

// Returns none unless the form is positive definite.
pub fn Form.of(take a: Integer, take b: Integer, take c: Integer) -> Form? {
  spec given = theory.Quadratic { a: (old a).value(), b: (old b).value(), c: (old c).value() }
  claim (result is not none) == theory.is_positive_definite(given)
  claim if result is some(form) { form.exact() == given }

  if a.sign() <= 0 or discriminant_of(a, b, c).sign() >= 0 { return none }
  Form { a, b, c }
}

// Returns the form of a negative discriminant that starts with `a` and `b`. Panics if there's none.
pub fn Form.with_discriminant(take a: Integer, take b: Integer, discriminant: Integer) -> Form {
  require a.sign() > 0, discriminant.sign() < 0
  claim result.a == old a and result.b == old b
  claim result.exact_discriminant() == discriminant.value()

  proof discriminant.magnitude.equals_by_value(Nat { limbs: [] })
  c = exact_quotient(b.mul(b).sub(discriminant), a.mul_int(4))
  Form { a, b, c }
}

// Returns the identity of a negative discriminant's group.
pub fn Form.principal(discriminant: Integer) -> Form {
  claim result.exact_discriminant() == discriminant.value()
  claim result.exact() == theory.principal(discriminant.value())

  b = Integer.from_int(Int(discriminant.magnitude.is_odd()))
  Form.with_discriminant(Integer.from_int(1), b, discriminant)
}

// Returns a form of the inverse class.
pub fn Form.opposite(self) -> Form {
  claim result.exact() == theory.opposite(@exact())

  Form { a: @a, b: @b.neg(), c: @c }
}

fn discriminant_of(a: Integer, b: Integer, c: Integer) -> Integer {
  claim result.value() == b.value() * b.value() - 4 * a.value() * c.value()

  b.mul(b).sub(a.mul(c).mul_int(4))
}

pub fn Form.discriminant(self) -> Integer {
  claim result.value() == @exact_discriminant()

  discriminant_of(@a, @b, @c)
}

pub fn Form.has_same_coefficients(self, other: Form) -> Bool {
  claim result == (@exact() == other.exact())

  @a.compare(other.a) == 0 and @b.compare(other.b) == 0 and @c.compare(other.c) == 0
}

// Forms of one discriminant are listed in order of a, then of the size of b, with a positive b
// first.
pub fn Form.comes_before(self, other: Form) -> Bool {
  claim result == theory.precedes(@exact(), other.exact())

  by_a = @a.compare(other.a)
  if by_a != 0 { return by_a < 0 }
  by_size = @b.magnitude.compare(other.b.magnitude)
  by_size < 0 or (by_size == 0 and @b.compare(other.b) > 0)
}

// Returns true if the coefficients have no common factor.
pub fn Form.is_primitive(self) -> Bool {
  claim result == theory.is_primitive(@exact())

  inner = euclid.gcd_row(@a, @b).remainder
  outer = euclid.gcd_row(inner, @c).remainder
  proof theory.primitive_by_gcd(@exact(), inner.value(), outer.value())
  outer.to_int() == 1
}

pub fn Form.value_at(self, x: Integer, y: Integer) -> Integer {
  claim result.value() == theory.value_at(@exact(), x.value(), y.value())

  @a.mul(x).add(@b.mul(y)).mul(x).add(@c.mul(y).mul(y))
}

// Returns the form in X and Y that this one becomes.
pub fn Form.after(self, change: Change) -> Form {
  claim result.exact() == theory.substituted(@exact(), change.exact())
  claim result.exact_discriminant() == @exact_discriminant()

  proof theory.substitution_keeps_discriminant(@exact(), change.exact())
  proof theory.substitution_stays_positive(@exact(), change.exact())
  along_x = @a.mul(change.p).mul_int(2).add(@b.mul(change.r))
  along_y = @b.mul(change.p).add(@c.mul(change.r).mul_int(2))
  Form {
    a: @value_at(change.p, change.r),
    b: along_x.mul(change.q).add(along_y.mul(change.s)),
    c: @value_at(change.q, change.s),
  }
}

// Returns none unless `k` divides every coefficient.
pub fn Form.divided(self, k: Integer) -> Form? {
  require k.sign() > 0
  claim (result is not none) == theory.divides_form(k.value(), @exact())
  claim if result is some(form) { theory.multiple(k.value(), form.exact()) == @exact() }

  if not (divides_exactly(k, @a) and divides_exactly(k, @b) and divides_exactly(k, @c)) {
    return none
  }

  (a, b, c) = (exact_quotient(@a, k), exact_quotient(@b, k), exact_quotient(@c, k))
  proof theory.multiple_is_positive(k.value(), theory.Quadratic {
    a: a.value(),
    b: b.value(),
    c: c.value(),
  })

  Form { a, b, c }
}

// Returns the form at (px, y).
pub fn Form.stretched(self, p: Integer) -> Form {
  require p.sign() > 0
  claim result.exact() == theory.substituted(@exact(), theory.stretch(p.value()))

  proof theory.stretch_scales_discriminant(@exact(), p.value())
  Form { a: @a.mul(p).mul(p), b: @b.mul(p), c: @c }
}

// Returns the form at (px, y), divided by p, which has to divide c.
pub fn Form.neighbor(self, p: Integer) -> Form {
  require p.sign() > 0
  claim theory.multiple(p.value(), result.exact())
    == theory.substituted(@exact(), theory.stretch(p.value()))
  claim result.exact_discriminant() == @exact_discriminant()

  Form { a: @a.mul(p), b: @b, c: exact_quotient(@c, p) }
}

// Replaces x with x + ky, for the k that brings b into -a < b <= a, and returns that k.
pub fn Form.center(edit self) -> Integer {
  claim @exact() == theory.substituted((old self).exact(), theory.shift(result.value()))
  claim -@a.value() < @b.value() <= @a.value()

  division = @a.sub(@b).div_rem_floor(@a.mul_int(2)) else panic("a is positive")
  k = division.quotient
  proof theory.substitution_stays_positive(@exact(), theory.shift(k.value()))
  step = @a.mul(k)
  halfway = @b.add(step)
  @c = @c.add(halfway.mul(k))
  @b = halfway.add(step)
  k
}

// Replaces x with -y, and y with x.
pub fn Form.turn(edit self) {
  claim @exact() == theory.substituted((old self).exact(), theory.turn())

  swap(edit @a, edit @c)
  @b = @b.neg()
}
