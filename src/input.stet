// Reads the operands of the command line, and says what's wrong with a bad one.
import big { Integer }
import system
import ./changes { Change }
import ./classes
import ./euclid
import ./forms { Form }
import ./primes
import ./theory

pub table Refusal       | message: LogLine {
  not_a_form            | "a form is three integers A,B,C, such as 2,1,3"
  not_positive_definite | "a form needs a positive A and a negative discriminant B^2 - 4AC"
  not_primitive         | "only primitive forms are composed, so A, B and C can't have a common factor"
  mixed_discriminants   | "only forms of the same discriminant can be composed"
  not_an_exponent       | "an exponent is an integer, such as 12 or -1"
  not_a_discriminant    | "a discriminant is a negative integer that's 0 or 1 modulo 4, such as -23"
  not_a_prime           | "the number to represent has to be a prime"
  group_too_large       | "a whole group is only worked out for a discriminant down to -10^15"
  not_a_change          | "a change of variables is four integers P,Q,R,S, such as 0,-1,1,0"
  wrong_determinant     | "a change of variables needs PS - QR = 1"
}

fn integer(text: Str) -> Integer? { Integer.parse_decimal(text.trim(), system.no_limit) }

// Reads "2,1,3", or "(2, 1, 3)" as it's printed.
fn integers(text: Str) -> List<Integer>? {
  var inside = text.trim()
  if inside.strip_prefix("(") is some(rest) { inside = try rest.strip_suffix(")") }

  var numbers = List<Integer>()
  for part in inside.split(',') { numbers.push(try integer(part)) }
  numbers
}

pub fn form(text: Str) -> Form {
  some([a, b, c]) = integers(text) else fail Refusal.not_a_form
  Form.of(a, b, c) else fail Refusal.not_positive_definite
}

pub fn primitive_form(text: Str) -> Form {
  claim if succeeds { theory.is_primitive(result.exact()) }
  claim if form(text) returns given {
    succeeds == theory.is_primitive(given.exact()) and if succeeds { result == given }
  }

  given = form(text)
  if not given.is_primitive() { fail Refusal.not_primitive }
  given
}

pub fn change(text: Str) -> Change {
  some([p, q, r, s]) = integers(text) else fail Refusal.not_a_change
  Change.of(p, q, r, s) else fail Refusal.wrong_determinant
}

pub fn exponent(text: Str) -> Integer { integer(text) else fail Refusal.not_an_exponent }

pub fn discriminant(text: Str) -> Integer {
  n = integer(text) else fail Refusal.not_a_discriminant
  residue = euclid.modulo(n, Integer.from_int(4)).to_int()
  if not n.negative or (residue != 0 and residue != 1) { fail Refusal.not_a_discriminant }
  n
}

pub fn modest_discriminant(text: Str) -> classes.Discriminant {
  n = discriminant(text).to_int() else fail Refusal.group_too_large
  classes.Discriminant.of(n) else fail Refusal.group_too_large
}

pub fn prime(text: Str) -> Integer {
  n = integer(text) else fail Refusal.not_a_prime
  if not primes.is_probable_prime(n) { fail Refusal.not_a_prime }
  n
}
