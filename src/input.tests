import random
import ./samples { form_of, random_change, random_integer }

test "a form is read with or without brackets and spaces" {
  expect "{form(each("2,-1,3", "(2, -1, 3)", " +2 ,-1, 03 "))}" == "(2, -1, 3)"
}

test "anything but three integers is refused" {
  expect form(
    each("", "1,1", "1,1,1,1", "1,,1", "1,x,1", "(1,1,1", "1,1,1)", "1.0,1,1", "1 1 1")
  ) fails :not_a_form
}

test "indefinite, degenerate and negative forms are refused" {
  expect form(
    each("1,3,1", "1,2,1", "0,0,0", "0,1,5", "-1,1,-1", "1,0,-1")
  ) fails :not_positive_definite
}

test "a coefficient can have more digits than the library reads by default" {
  digits = "7".repeat(6000)
  expect "{form("1,0,{digits}")}" == "(1, 0, {digits})"
}

test "a discriminant is negative, and 0 or 1 modulo 4" {
  expect discriminant(each("-3", "-4", "-7", "-8")) succeeds
  expect discriminant(
    each("0", "-0", "1", "4", "5", "-1", "-2", "-5", "-6", "D", "")
  ) fails :not_a_discriminant
}

test "a whole group has a limit" {
  expect modest_discriminant("-1000000000000000") == -1_000_000_000_000_000
  expect modest_discriminant(
    each("-1000000000000003", "-100000000000000000000")
  ) fails :group_too_large
}

// The claims on the commands start from what's read, so this ties that to what was written.
test "operands of any length and sign are read as they were written" (seed: u64) {
  var rng = random.new(seed)
  m = random_change(edit rng, rng.below(40))
  written = form_of(2, -1, 3).after(m)
  expect form("{written}") == written and form("{written.a},{written.b},{written.c}") == written
  expect change("{m.p},{m.q},{m.r},{m.s}") == m

  n = random_integer(edit rng, rng.below(300))
  expect exponent("{n}") == n and exponent("{n.neg()}") == n.neg()
  d = n.mul_int(-4).sub_int(3 + rng.below(2))
  expect discriminant("{d}") == d
}
