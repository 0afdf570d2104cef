test "a form's length is that of its longest coefficient, without sign or leading zeros" {
  expect longest_coefficient(input.form(each("100,1,1", "60,-110,60", "+0001,-0001,999"))) == 3
}

test "a discriminant's length only lowers the limit on solutions from 1,001 digits" {
  for (digits, limit) in [(1, 1_000_000), (1000, 1_000_000), (1001, 999_000), (130_000, 7692)] {
    expect most_solutions(input.discriminant("-004{"0".repeat(digits - 1)}")) == limit
  }
}
