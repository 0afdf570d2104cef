import random
import ./samples { form_of, random_change, random_integer }

test "a form is read with or without brackets and spaces" {
  expect "{form(each("2,-1,3", "(2, -1, 3)", " +2 ,-1, 03 "))}" == "(2, -1, 3)"
}

test "anything but three integers is refused" {
  expect form(
    each("", "1,1", "1,1,1,1", "1,,1", "1,x,1", "(1,1,1", "1,1,1)", "1.0,1,1", "1 1 1")
  ) fails :not_a_form
}

test "indefinite, degenerate and negative forms are refused" {
  expect form(
    each("1,3,1", "1,2,1", "0,0,0", "0,1,5", "-1,1,-1", "1,0,-1")
  ) fails :not_positive_definite
}

test "a coefficient can have more digits than the library reads by default" {
  digits = "7".repeat(6000)
  expect "{form("1,0,{digits}")}" == "(1, 0, {digits})"
}

test "a discriminant is negative, and 0 or 1 modulo 4" {
  expect discriminant(each("-3", "-4", "-7", "-8")) succeeds
  expect discriminant(
    each("0", "-0", "1", "4", "5", "-1", "-2", "-5", "-6", "D", "")
  ) fails :not_a_discriminant
}

test "a whole group has a limit" {
  expect modest_discriminant("-1000000000000000") == -1_000_000_000_000_000
  expect modest_discriminant(
    each("-1000000000000003", "-100000000000000000000")
  ) fails :group_too_large
}

// The claims on the commands start from what's read, so this ties that to what was written.
test "operands of any length and sign are read as they were written" (seed: u64) {
  var rng = random.new(seed)
  m = random_change(edit rng, rng.below(40))
  written = form_of(2, -1, 3).after(m)
  expect form("{written}") == written and form("{written.a},{written.b},{written.c}") == written
  expect change("{m.p},{m.q},{m.r},{m.s}") == m

  n = random_integer(edit rng, rng.below(300))
  expect exponent("{n}") == n and exponent("{n.neg()}") == n.neg()
  d = n.mul_int(-4).sub_int(3 + rng.below(2))
  expect discriminant("{d}") == d
}

test "N is an integer or a product, whose bases may repeat and needn't be primes" {
  n = factored(each("3640", "2^3*65*7", "14*2^1*1*130", "0002^02*910", "1^{"9".repeat(50)}*3640"))
  expect "{n.value} {n.primes}" == "3640 [2, 5, 7, 13]"
  expect factored("1") == Factored { value: Integer.from_int(1), primes: [] }
}

test "any other N is refused" {
  expect factored(
    each("", "0", "-5", "+5", "2*0", "0^2", "2^0", "2^-1", "-2*-3", "2*", "*2", "2**3", "2^", "^2")
  ) fails :not_a_number
  expect factored(
    each("2^3^2", "2 * 3", " 6", "6 ", "(6)", "1.5", "1e3", "1,000")
  ) fails :not_a_number
}

test "N has up to 1,000 digits" {
  // 2^3321 has 1,000 digits, and so does 9 times 2^3318.
  expect "{factored(each("2^3321", "9*2^3318", "{Integer.from_int(2).pow(3321)}")).value}".size
    == 1000
  expect factored("{"0".repeat(2000)}7").value.to_int() == 7
  expect factored(
    each(
      "2^3322",
      "10^1000",
      "2^3321*2",
      "7".repeat(1001),
      "2^9223372036854775807",
      "3^{"9".repeat(99)}",
    )
  ) fails :too_many_digits

  // These are just short enough, so they get as far as the other rules.
  expect factored("10^999*9") fails :too_many_divisors
  expect factored("9".repeat(1000)) fails :too_hard_to_factor
}

test "N has up to 200,000 divisors, however it's written" {
  expect factored(each("2^399*3^499", "6^399*3^100", "18401055938125660800")) succeeds

  // The first has 3 * 163 * 409 divisors, which is 200,001.
  expect factored(each("5^2*3^162*2^408", "2^399*3^499*3", "30^58")) fails :too_many_divisors
}
