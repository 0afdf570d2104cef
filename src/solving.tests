import random
import ./samples {
  discriminants, form_of, integer, primes_dividing, random_change, reduced_triples,
  solutions_by_search,
}

fn solved(form: Form, n: Int) -> List<Point> {
  found = solve(form, integer(n), primes_dividing(n).map(integer))
  found.shown(View { with_points: true, only_proper: false })
}

fn expect_as_searched(a: Int, b: Int, c: Int, n: Int) {
  found = solved(form_of(a, b, c), n)
  expected = solutions_by_search(a, b, c, n)
  expect found == expected.map(((x, y)) => Point.of(x, y))
  expect found.map(point => point.is_proper()) == expected.map(((x, y)) => x.gcd(y) == 1)
}

test "the solutions of small forms, primitive or not, are just those that a search finds" {
  for d in discriminants(150) {
    for (a, b, c) in reduced_triples(d) {
      for n in 1..=100 { expect_as_searched(a, b, c, n) }
    }
  }
}

test "so are those of unreduced forms that share high powers with n" (seed: u64) {
  var rng = random.new(seed)
  smooth = [1, 2, 3, 4, 5, 6, 8, 9, 12, 16, 25, 27]
  (k, m) = (smooth[rng.below(12)], smooth[rng.below(12)])
  (a, b, c) = (1 + rng.below(4), rng.below(2), 1 + rng.below(4))
  (content, shift) = (1 + rng.below(4), rng.below(7) - 3)

  // This is the form at (kx + shift y, y).
  expect_as_searched(
    content * a * k * k,
    content * k * (2 * a * shift + b),
    content * (a * shift * shift + b * shift + c),
    k * k * m * (1 + rng.below(12)),
  )
}

test "equivalent forms get the same two counts" (seed: u64) {
  var rng = random.new(seed)
  form = form_of(1 + rng.below(6), rng.below(2), 1 + rng.below(6))
  disguised = form.after(random_change(edit rng, rng.below(30)))
  n = 36 * (1 + rng.below(50))
  (one, other) = (solved(form, n), solved(disguised, n))
  expect one.size == other.size
  expect one.count(point => point.is_proper()) == other.count(point => point.is_proper())
  expect other.all(point => disguised.value_at(point.x, point.y) == integer(n))
}
