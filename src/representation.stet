// Finds the classes that represent a prime.
import big { Integer }
import ./euclid { modulo }
import ./forms { Form }
import ./primes
import ./reduction { reduce }
import ./theory

// A reduced form, and where it takes the value.
pub data Representation { form: Form, x: Integer, y: Integer }

pub type Outcome =
  | represented(List<Representation>)  // by one class and its inverse, which may be the same
  | inert                              // The discriminant isn't a square modulo 4p.
  | divides_conductor                  // Every form that represents p is a multiple of p.

spec fn is_right(found: Representation, discriminant: Int, value: Int) -> Bool {
  theory.is_reduced(found.form.exact())
    and found.form.exact_discriminant() == discriminant
    and theory.value_at(found.form.exact(), found.x.value(), found.y.value()) == value
}

// A form that represents p is equivalent to some (p, b, c), in which b² = D modulo 4p. That fixes b
// up to its sign and a shift.
pub fn represent(discriminant: Integer, prime: Integer) -> Outcome {
  claim if result is :represented(list) {
    every found in list { is_right(found, discriminant.value(), prime.value()) }
  }

  b = middle_coefficient(discriminant, prime) else return :inert
  form = Form.with_discriminant(prime, b, discriminant)
  if not form.is_primitive() { return :divides_conductor }

  (one, other) = (first_coefficient_in_reduced(form), first_coefficient_in_reduced(form.opposite()))
  if one.form == other.form { return :represented([one]) }
  if one.form.b.negative { :represented([other, one]) } else { :represented([one, other]) }
}

// Returns a square root of the discriminant modulo 4p.
fn middle_coefficient(discriminant: Integer, prime: Integer) -> Integer? {
  if prime.to_int() == 2 {
    b = try [0, 1, 2].first_where(
      b => modulo(discriminant.sub_int(b * b), Integer.from_int(8)).is_zero()
    )
    return Integer.from_int(b)
  }

  root = try primes.square_root(discriminant, prime)
  if root.magnitude.is_odd() == discriminant.magnitude.is_odd() { root } else { prime.sub(root) }
}

// A form's value at (1, 0) is its a. This follows that point through the reduction.
fn first_coefficient_in_reduced(form: Form) -> Representation {
  claim is_right(result, form.exact_discriminant(), form.a.value())

  reduced = reduce(form)
  proof theory.inverse_undoes(form.exact(), reduced.change.exact())
  (x, y) = (reduced.change.s, reduced.change.r.neg())

  // The opposite point has the same value, so give the one that starts with a positive number.
  if x.negative or (x.is_zero() and y.negative) {
    return Representation { form: reduced.form, x: x.neg(), y: y.neg() }
  }

  Representation { form: reduced.form, x, y }
}
