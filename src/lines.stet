// The lines through the origin modulo a prime p. Each of the p + 1 is given as a change of
// variables, after which its points are those where p divides X.
part proofs/lines

import big { Integer }
import ./changes { Change }
import ./divisors { divides, is_prime, quotient }
import ./euclid { divides_exactly, exact_quotient, gcd_row, modulo }
import ./fermat
import ./forms { Form }
import ./primes
import ./theory { Matrix, Quadratic, Vector, divides_point }

// A prime, and a square root of some discriminant modulo 4p, if there's one.
pub data Modulus { prime: Integer, root: Integer? }

pub spec fn Modulus.suits(self, d: Int) -> Bool {
  opaque

  p = @prime.value()
  if @root is some(root) {
    divides(4 * p, root.value() * root.value() - d)
  } else {
    not is_prime(p) or not fermat.is_square_modulo(d, 4 * p)
  }
}

pub spec fn is_on(line: Matrix, v: Vector, p: Int) -> Bool {
  divides(p, line.s * v.x - line.q * v.y)
}

pub spec fn is_on_any(lines: [Change], v: Vector, p: Int) -> Bool {
  any line in lines { is_on(line.exact(), v, p) }
}

// The prime divides the form's value at the point, but neither the whole form nor the whole point.
pub spec fn is_zero_of(f: Quadratic, v: Vector, p: Int) -> Bool {
  opaque
  is_prime(p)
    and divides(p, theory.value_at(f, v.x, v.y))
    and not theory.divides_form(p, f)
    and not divides_point(p, v)
}

pub fn Modulus.new(prime: Integer, discriminant: Integer) -> Modulus {
  claim result.prime == prime and result.suits(discriminant.value())

  root = primes.middle_coefficient(discriminant, prime)
  if root is some(b) and not divides_exactly(prime.mul_int(4), b.mul(b).sub(discriminant)) {
    panic("a square root has the right square")
  }

  Modulus { prime, root }
}

// Returns the lines on which the prime divides a form's values. There are at most two, since the
// form has the modulus's discriminant and mustn't be a multiple of the prime.
pub fn Modulus.zero_lines(self, form: Form) -> List<Change> {
  spec f = form.exact()
  spec p = @prime.value()
  proved require @suits(form.exact_discriminant())
  claim every v: Vector {
    if is_zero_of(f, v, p) { is_on_any(result, v, p) }
  }

  root = @root else {
    prove every v: Vector { not is_zero_of(f, v, p) } by { zero_gives_root(f, v, p) }
    return []
  }

  // The form is y (bx + cy), modulo the prime.
  if divides_exactly(@prime, form.a) {
    prove every v: Vector {
      if is_zero_of(f, v, p) {
        divides(p, v.y) or (not divides(p, f.b) and divides(p, f.b * v.x + f.c * v.y))
      }
    } by {
      factors_without_a(f, v, p)
    }

    if divides_exactly(@prime, form.b) { return [x_axis()] }
    return [x_axis(), line_where(form.b, form.c, @prime)]
  }

  // a times the form is (ax + uy)(ax + wy), modulo the prime.
  u = exact_quotient(form.b.add(root), Integer.from_int(2))
  w = form.b.sub(u)
  prove every v: Vector {
    if is_zero_of(f, v, p) {
      divides(p, f.a * v.x + u.value() * v.y)
        or (not divides(p, root.value()) and divides(p, f.a * v.x + w.value() * v.y))
    }
  } by {
    factors_with_a(f, v, p, root.value(), u.value())
  }

  if divides_exactly(@prime, root) { return [line_where(form.a, u, @prime)] }
  [line_where(form.a, u, @prime), line_where(form.a, w, @prime)]
}

pub fn all(prime: Size) -> List<Change> {
  claim every v: Vector {
    if is_prime(prime) { is_on_any(result, v, prime) }
  }

  found = List.filled_by(prime, k => sloping(Integer.from_int(k))) + [x_axis()]
  prove every v: Vector {
    if is_prime(prime) { is_on_any(found, v, prime) }
  } by {
    if not divides(prime, v.y) { prove is_on(found[slope_of(v, prime)].exact(), v, prime) }
  }

  found
}

// The line where the prime divides ux + wy. It mustn't divide `u`.
fn line_where(u: Integer, w: Integer, prime: Integer) -> Change {
  spec p = prime.value()
  proved require not divides(p, u.value())
  claim every v: Vector {
    if is_prime(p) and divides(p, u.value() * v.x + w.value() * v.y) { is_on(result.exact(), v, p) }
  }

  row = gcd_row(prime, u)
  k = modulo(row.factor.mul(w).neg(), prime)
  prove every v: Vector {
    if is_prime(p) and divides(p, u.value() * v.x + w.value() * v.y) {
      divides(p, v.x - k.value() * v.y)
    }
  } by {
    divisors.divisor_of_prime(row.remainder.value(), p)
    solved_for_x(u.value(), w.value(), row.factor.value(), k.value(), v, p)
  }

  sloping(k)
}

// The line x = ky.
fn sloping(k: Integer) -> Change {
  claim result.exact() == theory.shift(k.value())

  var change = Change.identity()
  change.shift(k)
  change
}

fn x_axis() -> Change {
  claim result.exact() == theory.turn()

  var change = Change.identity()
  change.turn()
  change
}
