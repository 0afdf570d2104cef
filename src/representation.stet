// Finds the classes that represent a prime.
part proofs/representation

import big { Integer }
import ./divisors { Number, divides, is_prime, quotient }
import ./fermat { is_square_modulo }
import ./forms { Form }
import ./laws { is_class_of }
import ./primes
import ./primitivity { is_form_of }
import ./products
import ./reduction { reduce }
import ./takings { Taking, is_in_conductor }
import ./theory { Quadratic }
import ./uniqueness

// A reduced form, and where it takes the value.
pub data Representation { form: Form, x: Integer, y: Integer }

pub type Outcome =
  | represented(List<Representation>)  // by one class and its inverse, which may be the same
  | inert                              // The discriminant isn't a square modulo 4p.
  | divides_conductor                  // Every form that represents p is a multiple of p.

spec fn is_right(found: Representation, discriminant: Int, value: Int) -> Bool {
  theory.is_reduced(found.form.exact())
    and found.form.exact_discriminant() == discriminant
    and theory.value_at(found.form.exact(), found.x.value(), found.y.value()) == value
    and (found.x.value() > 0 or (found.x.value() == 0 and found.y.value() > 0))
}

// They differ only in the sign of b, and the positive one is first.
spec fn are_in_order(first: Quadratic, second: Quadratic) -> Bool {
  first.b > 0 and second == theory.opposite(first)
}

pub spec fn Outcome.lists(self, f: Quadratic) -> Bool {
  self is :represented(list) and list.any(found => found.form.exact() == f)
}

// A form that represents p is equivalent to some (p, b, c), in which b² = D modulo 4p. That fixes b
// up to its sign and a shift.
pub fn represent(discriminant: Integer, prime: Integer) -> Outcome {
  spec d = discriminant.value()
  spec p = prime.value()
  claim if result is :represented(list) {
    every found in list {
      is_right(found, d, p) and theory.is_primitive(found.form.exact())
    }
  }

  claim if result is :represented(list) {
    list.size == 1 or (list.size == 2 and are_in_order(list[0].form.exact(), list[1].form.exact()))
  }

  // If the number is really a prime, no form is left out, and the reason for a no is true.
  claim every taking: Taking {
    if is_prime(p) and is_class_of(taking.form, d) and taking.value() == p {
      result.lists(taking.form)
    }
  }

  claim if is_prime(p) and result is :inert {
    not is_square_modulo(d, 4 * p)
      and every taking: Taking { theory.discriminant(taking.form) != d or taking.value() != p }
  }

  claim if is_prime(p) and result is :divides_conductor { is_in_conductor(p, d) }

  b = primes.middle_coefficient(discriminant, prime) else {
    prove every taking: Taking {
      not is_prime(p) or theory.discriminant(taking.form) != d or taking.value() != p
    } by {
      discriminant_has_root(taking, p)
    }

    return :inert
  }

  form = Form.with_discriminant(prime, b, discriminant)
  prove every taking: Taking {
    if is_prime(p) and is_class_of(taking.form, d) and taking.value() == p {
      theory.is_primitive(form.exact())
        and (taking.form == uniqueness.reduced(form.exact())
          or taking.form == uniqueness.reduced(theory.opposite(form.exact())))
    }
  } by {
    is_one_of_two(taking, form.exact())
  }

  if not form.is_primitive() {
    proof if is_prime(p) { prime_divides_form(form.exact()) }
    return :divides_conductor
  }

  (one, other) = (first_coefficient_in_reduced(form), first_coefficient_in_reduced(form.opposite()))
  proof {
    laws.has_inverse(form.exact(), d)
    laws.reduces_to_a_class(form.exact(), d)
    laws.reduces_to_a_class(theory.opposite(form.exact()), d)
    uniqueness.opposites_reduce_alike(form.exact())
  }

  if one.form.has_same_coefficients(other.form) { return :represented([one]) }
  if one.form.b.negative { :represented([other, one]) } else { :represented([one, other]) }
}

// A form's value at (1, 0) is its a. This follows that point through the reduction.
fn first_coefficient_in_reduced(form: Form) -> Representation {
  claim is_right(result, form.exact_discriminant(), form.a.value())
  claim result.form.exact() == uniqueness.reduced(form.exact())

  reduced = reduce(form)
  proof theory.inverse_undoes(form.exact(), reduced.change.exact())
  (x, y) = (reduced.change.s, reduced.change.r.neg())

  // The opposite point has the same value, so give the one that starts with a positive number.
  if x.negative or (x.is_zero() and y.negative) {
    return Representation { form: reduced.form, x: x.neg(), y: y.neg() }
  }

  Representation { form: reduced.form, x, y }
}
