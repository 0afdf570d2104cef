// The proofs that different questions get answers that agree. None of this runs.
import big { Integer }
import ./divisors { is_prime }
import ./forms { Form }
import ./laws { is_class_of }
import ./representation { represent }
import ./solving { ReducedPoints }
import ./survey { Solutions }
import ./takings { Taking }
import ./theory { Matrix, Quadratic, determinant, substituted }
import ./vectors
import ./ways { are_primes }

// Equivalent forms have as many solutions as each other, and as many proper ones.
pub proof fn equivalent_forms_count_alike(
  first: Form,
  second: Form,
  m: Matrix,
  n: Integer,
  primes: [Integer],
  one: ReducedPoints,
  other: ReducedPoints,
) {
  require determinant(m) == 1, substituted(first.exact(), m) == second.exact()
  require n.value() > 0, are_primes(primes)
  require solving.solve(first, n, primes) == one, solving.solve(second, n, primes) == other
  claim vectors.have_same_counts(one.exact(), other.exact())

  // The change takes all of the second form's solutions to all of the first's.
  moved = vectors.images(other.exact(), m)
  vectors.images_solve(other.exact(), first.exact(), m, n.value(), true)
  vectors.whole_lists_are_equal(one.exact(), moved, first.exact(), n.value())
  vectors.change_keeps_counts(other.exact(), m)
}

// For a prime, `solve` lists just the forms that `prime` does.
pub proof fn prime_lists_alike(
  discriminant: Integer,
  prime: Integer,
  primes: [Integer],
  limit: Size,
  list: List<Solutions>,
  outcome: representation.Outcome,
) {
  require is_prime(prime.value()), are_primes(primes)
  require survey.solve(discriminant, prime, primes, limit) == list,
    represent(discriminant, prime) == outcome
  claim every f: Quadratic { survey.lists(list, f) == outcome.lists(f) }

  (d, p) = (discriminant.value(), prime.value())
  prove every solutions in list { outcome.lists(solutions.form.exact()) } by {
    unfold survey.is_right(solutions, d, p, true)
    t = Taking {
      form: solutions.form.exact(),
      x: solutions.points[0].x.value(),
      y: solutions.points[0].y.value(),
    }

    prove is_class_of(t.form, d) and t.value() == p and outcome.lists(t.form)
  }

  if outcome is :represented(listed) {
    prove every found in listed { survey.lists(list, found.form.exact()) }
  }
}
