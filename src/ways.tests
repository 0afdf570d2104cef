import ./samples {
  discriminants, form_of, integer, primes_dividing, reduced_triples, solutions_by_search,
}

fn is_conductor_prime(p: Int, d: Int) -> Bool {
  d % (p * p) == 0 and (d / (p * p)).floor_mod(4) < 2
}

// A way stands for this many points, since that many changes leave its form as it is.
fn symmetries(discriminant: Int) -> Int {
  if discriminant == -3 { 6 } else if discriminant == -4 { 4 } else { 2 }
}

test "each form has as many ways as a search finds, and each takes the value" {
  for d in discriminants(100) {
    for n in 1..=100 {
      primes = primes_dividing(n)
      if primes.any(p => is_conductor_prime(p, d)) { continue }
      found = ways_outside_conductor(integer(d), integer(n), primes.map(integer))
      expect count_outside_conductor(integer(d), integer(n), primes.map(integer)) == found.size
      expect found.all(way => way.form.value_at(way.point.x, way.point.y) == integer(n))
      for (a, b, c) in reduced_triples(d) {
        count = found.count(way => way.form == form_of(a, b, c))
        expect count * symmetries(d) == solutions_by_search(a, b, c, n).size
      }
    }
  }
}
