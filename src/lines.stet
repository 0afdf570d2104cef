// The lines through the origin modulo a prime p. Each of the p + 1 is given as a change of
// variables, after which its points are those where p divides X.
import big { Integer }
import ./changes { Change }
import ./euclid { divides_exactly, exact_quotient, gcd_row, modulo }
import ./forms { Form }
import ./representation

// A prime, and a square root of some discriminant modulo 4p, if there's one.
pub data Modulus { prime: Integer, root: Integer? }

pub fn Modulus.new(prime: Integer, discriminant: Integer) -> Modulus {
  Modulus { prime, root: representation.middle_coefficient(discriminant, prime) }
}

// Returns the lines on which the prime divides a form's values. There are at most two, since the
// form has the modulus's discriminant and mustn't be a multiple of the prime.
pub fn Modulus.zero_lines(self, form: Form) -> List<Change> {
  root = @root else return []

  // The form is y (bx + cy), modulo the prime.
  if divides_exactly(@prime, form.a) {
    if divides_exactly(@prime, form.b) { return [x_axis()] }
    return [x_axis(), line_where(form.b, form.c, @prime)]
  }

  // a times the form is (ax + uy)(ax + vy), modulo the prime.
  u = exact_quotient(form.b.add(root), Integer.from_int(2))
  v = form.b.sub(u)
  if divides_exactly(@prime, root) { return [line_where(form.a, u, @prime)] }
  [line_where(form.a, u, @prime), line_where(form.a, v, @prime)]
}

pub fn all(prime: Size) -> List<Change> {
  List.filled_by(prime, k => sloping(Integer.from_int(k))) + [x_axis()]
}

// The line where the prime divides ux + vy. It mustn't divide `u`.
fn line_where(u: Integer, v: Integer, prime: Integer) -> Change {
  sloping(modulo(gcd_row(prime, u).factor.mul(v).neg(), prime))
}

// The line x = ky.
fn sloping(k: Integer) -> Change {
  var change = Change.identity()
  change.shift(k)
  change
}

fn x_axis() -> Change {
  var change = Change.identity()
  change.turn()
  change
}
