import ./samples { discriminants, form_of, integer, is_plain_prime, primitive_triples }

// A reduced form is at least 3/4 of the larger of x² and y², which limits the search.
fn takes_value(a: Int, b: Int, c: Int, value: Int) -> Bool {
  reach = (4 * value / 3).isqrt()
  for x in -reach..=reach {
    for y in 0..=reach {
      if a * x * x + b * x * y + c * y * y == value { return true }
    }
  }

  false
}

test "the forms are just those that a search finds" {
  for discriminant in discriminants(300) {
    triples = primitive_triples(discriminant)
    for p in 2..60 {
      if not is_plain_prime(p) { continue }
      expected = triples.filter(((a, b, c)) => takes_value(a, b, c, p))
      match represent(integer(discriminant), integer(p)) {
        :represented(list) => {
          expect list.size == expected.size
          for (a, b, c) in expected { expect list.any(found => found.form == form_of(a, b, c)) }
        }
        :inert => { expect expected.is_empty() and discriminant % p != 0 }
        :divides_conductor => { expect expected.is_empty() and discriminant % (p * p) == 0 }
      }
    }
  }
}
