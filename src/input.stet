// Reads the operands of the command line, and says what's wrong with a bad one.
import big { Integer, Nat }
import system
import ./changes { Change }
import ./classes
import ./euclid
import ./factoring
import ./forms { Form }
import ./primes
import ./theory

pub table Refusal       | message: LogLine {
  not_a_form            | "a form is three integers A,B,C, such as 2,1,3"
  not_positive_definite | "a form needs a positive A and a negative discriminant B^2 - 4AC"
  not_primitive         | "only primitive forms are composed, so A, B and C can't have a common factor"
  mixed_discriminants   | "only forms of the same discriminant can be composed"
  not_an_exponent       | "an exponent is an integer, such as 12 or -1"
  not_a_discriminant    | "a discriminant is a negative integer that's 0 or 1 modulo 4, such as -23"
  not_a_prime           | "the number to represent has to be a prime, so use solve for any other"
  group_too_large       | "a whole group is only worked out for a discriminant down to -10^15"
  not_a_change          | "a change of variables is four integers P,Q,R,S, such as 0,-1,1,0"
  wrong_determinant     | "a change of variables needs PS - QR = 1"
  not_a_number          | "N is a positive integer, or a product such as 2^3*65*7, without spaces"
  too_many_digits       | "N can't have more than 1,000 digits"
  too_hard_to_factor    | "N is too hard to factor, so write it as a product of its factors, such as 2^3*5*13"
  too_many_divisors     | "N can't have more than 200,000 divisors"
  too_many_solutions    | "an answer can't have more than 1,000,000 solutions in all"
  answer_too_long       | "an answer's solutions times the digits of the discriminant can't come to more than 1,000,000,000"
  list_too_long         | "the solutions times the digits of the longest coefficient can't come to more than 1,000,000,000, so use --summary"
}

const max_digits = 1000
const max_divisors = 200_000

// A positive integer, and the primes that divide it, smallest first.
pub data Factored { value: Integer, primes: List<Integer> }

fn integer(text: Str) -> Integer? { Integer.parse_decimal(text.trim(), system.no_limit) }

// Reads "2,1,3", or "(2, 1, 3)" as it's printed.
fn integers(text: Str) -> List<Integer>? {
  var inside = text.trim()
  if inside.strip_prefix("(") is some(rest) { inside = try rest.strip_suffix(")") }

  var numbers = List<Integer>()
  for part in inside.split(',') { numbers.push(try integer(part)) }
  numbers
}

pub fn form(text: Str) -> Form {
  some([a, b, c]) = integers(text) else fail Refusal.not_a_form
  Form.of(a, b, c) else fail Refusal.not_positive_definite
}

pub fn primitive_form(text: Str) -> Form {
  claim if succeeds { theory.is_primitive(result.exact()) }
  claim if form(text) returns given {
    succeeds == theory.is_primitive(given.exact()) and if succeeds { result == given }
  }

  given = form(text)
  if not given.is_primitive() { fail Refusal.not_primitive }
  given
}

pub fn change(text: Str) -> Change {
  some([p, q, r, s]) = integers(text) else fail Refusal.not_a_change
  Change.of(p, q, r, s) else fail Refusal.wrong_determinant
}

pub fn exponent(text: Str) -> Integer { integer(text) else fail Refusal.not_an_exponent }

pub fn discriminant(text: Str) -> Integer {
  n = integer(text) else fail Refusal.not_a_discriminant
  residue = euclid.modulo(n, Integer.from_int(4)).to_int()
  if not n.negative or (residue != 0 and residue != 1) { fail Refusal.not_a_discriminant }
  n
}

pub fn modest_discriminant(text: Str) -> classes.Discriminant {
  n = discriminant(text).to_int() else fail Refusal.group_too_large
  classes.Discriminant.of(n) else fail Refusal.group_too_large
}

pub fn prime(text: Str) -> Integer {
  n = integer(text) else fail Refusal.not_a_prime
  if not primes.is_probable_prime(n) { fail Refusal.not_a_prime }
  n
}

// Reads "360", or a product such as "2^3*45".
pub fn factored(text: Str) -> Factored {
  powers = text.split('*').map(part => base_and_exponent(part))
  value = product(powers) else fail Refusal.too_many_digits
  found = factoring.primes_of(powers.map(power => power.0)) else fail Refusal.too_hard_to_factor

  var divisors = 1
  for p in found {
    divisors *= factoring.without_prime(value, p).0 + 1
    if divisors > max_divisors { fail Refusal.too_many_divisors }
  }

  Factored { value, primes: found }
}

fn base_and_exponent(text: Str) -> (Integer, Integer) {
  (base, times) = text.cut('^')
  (positive(base), positive(times else "1"))
}

fn positive(digits: Str) -> Integer {
  n = Nat.parse_decimal(digits, system.no_limit) else fail Refusal.not_a_number
  if n.is_zero() { fail Refusal.not_a_number }
  n.to_integer()
}

// Returns none as soon as the product is too long, which takes a few thousand steps at most.
fn product(powers: [(Integer, Integer)]) -> Integer? {
  too_long = Integer.from_int(10).pow(max_digits)
  var value = Integer.from_int(1)
  for (base, times) in powers {
    if base.to_int() == 1 { continue }
    for _ in 0..(try times.to_int()) {
      value = value.mul(base)
      if value.compare(too_long) >= 0 { return none }
    }
  }

  value
}
