test "a form's length is that of its longest coefficient, without sign or leading zeros" {
  expect longest_coefficient(input.form(each("100,1,1", "60,-110,60", "+0001,-0001,999"))) == 3
}

test "a discriminant's length only lowers the limit on solutions from 1,001 digits" {
  for (digits, limit) in [(1, 1_000_000), (1000, 1_000_000), (1001, 999_000), (130_000, 7692)] {
    found = for_discriminant(input.discriminant("-004{"0".repeat(digits - 1)}"))
    expect found.solutions == limit
    expect found.refusal == if digits <= 1000 { :too_many_solutions } else { :answer_too_long }
  }
}

test "a form's refusal only suggests a summary if that would be given" {
  form = input.form("1,0,1{"0".repeat(1999)}")
  check_form(form, 500_000, is_listed: true)
  expect check_form(form, each(500_001, 1_000_000), is_listed: true) fails :list_too_long
  check_form(form, 1_000_000, is_listed: false)
  expect check_form(form, 1_000_001, is_listed: each(true, false)) fails :too_many_solutions
}
