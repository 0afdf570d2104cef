// The two limits on the solutions in an answer from `solve`, and which one a refusal names.
import big { Integer }
import ./forms { Form }
import ./input { Refusal }
import ./theory { Quadratic }

const max_solutions = 1_000_000
const max_solutions_times_digits = 1_000_000_000

pub spec fn is_within_limits(solutions: Int, digits: Int) -> Bool {
  solutions <= 1_000_000 and solutions * digits <= 1_000_000_000
}

pub spec fn digits_of(n: Int) -> Int { signed_decimal(max(n, -n)).size }

pub spec fn digits_of_form(f: Quadratic) -> Int {
  max(digits_of(f.a), max(digits_of(f.b), digits_of(f.c)))
}

// How many solutions an answer can have, and the refusal for one that has more.
pub data Limit { solutions: Size, refusal: Refusal }

const in_all = Limit { solutions: max_solutions, refusal: :too_many_solutions }

fn by_length(digits: Int, refusal: Refusal) -> Limit {
  Limit { solutions: max_solutions_times_digits / digits, refusal }
}

// Returns the limit that allows fewer, so that the search can stop there.
pub fn for_discriminant(discriminant: Integer) -> Limit {
  claim every count: Size {
    (count <= result.solutions) == is_within_limits(count, digits_of(discriminant.value()))
  }

  limit = by_length(digit_count(discriminant), :answer_too_long)
  if limit.solutions < in_all.solutions { limit } else { in_all }
}

// The limit in all comes first, since the other's refusal suggests a summary, which wouldn't help.
pub fn check_form(form: Form, count: Size, is_listed: Bool) {
  claim succeeds
    == is_within_limits(count, if is_listed { digits_of_form(form.exact()) } else { 1 })

  in_all.check(count)
  if is_listed {
    by_length(longest_coefficient(form), :list_too_long).check(count)
  }
}

fn Limit.check(self, count: Size) {
  if count > @solutions { fail @refusal }
}

fn longest_coefficient(form: Form) -> Int {
  max(digit_count(form.a), max(digit_count(form.b), digit_count(form.c)))
}

fn digit_count(n: Integer) -> Int {
  claim result == digits_of(n.value()) and result > 0

  "{n.abs()}".size
}
