import ./representation
import ./samples {
  discriminants, form_of, integer, is_plain_prime, primes_dividing, primitive_triples,
  solutions_by_search,
}

fn solved(d: Int, n: Int, limit: Size = 1_000_000) -> List<Solutions>? {
  solve(integer(d), integer(n), primes_dividing(n).map(integer), limit)
}

fn expect_as_searched(d: Int, n: Int) {
  expected = primitive_triples(d)
    .sorted_by(((a, b, _)) => (a, b.abs(), -b))
    .map(((a, b, c)) => Solutions {
      form: form_of(a, b, c),
      points: solutions_by_search(a, b, c, n).map(((x, y)) => Point.of(x, y)),
    })
    .filter(solutions => not solutions.points.is_empty())

  // The limit is exact, though it's applied before most of the work is done.
  total = expected.sum(solutions => solutions.points.size)
  expect solved(d, n, limit: total) == expected
  if total > 0 { expect solved(d, n, limit: total - 1) is none }
}

test "the forms and their solutions are just those that a search finds" {
  for d in discriminants(200) {
    for n in 1..=100 { expect_as_searched(d, n) }
  }
}

test "so are they when n shares a square with the conductor" {
  for d in [-3, -4, -7, -8, -15, -20, -23] {
    for conductor in [2, 3, 4, 5, 6, 8, 9, 12, 14] {
      for n in [
        4, 8, 9, 16, 25, 27, 32, 36, 64, 81, 125, 128, 144, 216, 243, 252, 392, 1296, 3600,
      ] {
        expect_as_searched(d * conductor * conductor, n)
      }
    }
  }
}

test "for a prime, the forms are those that prime lists" {
  for d in discriminants(300) {
    for p in 2..60 {
      if not is_plain_prime(p) { continue }
      outcome = representation.represent(integer(d), integer(p))
      listed = if outcome is :represented(list) { list.map(found => found.form) } else { [] }
      expect solved(d, p).map(list => list.map(solutions => solutions.form)) == listed
    }
  }
}
