import random
import ./samples { composed, discriminants, form_of, primitive_triples, random_change }

// Dirichlet's composition, by search. It needs gcd(a1, a2) = 1.
fn united(a1: Int, b1: Int, a2: Int, b2: Int, discriminant: Int) -> Form {
  for b in b1..b1 + 2 * a1 * a2 by 2 * a1 {
    if (b - b2) % (2 * a2) == 0 {
      return form_of(a1 * a2, b, (b * b - discriminant) / (4 * a1 * a2))
    }
  }

  panic("the Chinese remainder theorem gives a b")
}

test "it agrees with Dirichlet's united forms" {
  for discriminant in discriminants(200) {
    triples = primitive_triples(discriminant)
    for (a1, b1, c1) in triples {
      for (a2, b2, c2) in triples {
        if a1.gcd(a2) != 1 { continue }
        expect composed(form_of(a1, b1, c1), form_of(a2, b2, c2))
          == reduce(united(a1, b1, a2, b2, discriminant)).form
      }
    }
  }
}

test "the classes form an abelian group, whichever forms stand for them" (seed: u64) {
  var rng = random.new(seed)
  discriminant = rng.choice(discriminants(3000)) else panic("there are discriminants")
  classes = primitive_triples(discriminant).map(((a, b, c)) => form_of(a, b, c))
  principal = classes[0]
  (f, g) = (classes[rng.below(classes.size)], classes[rng.below(classes.size)])
  for h in classes {
    expect composed(composed(f, g), h) == composed(f, composed(h, g))
    expect composed(h, principal) == h
    expect classes.count(other => composed(h, other) == principal) == 1
    expect composed(f.after(random_change(edit rng, 6)), h.after(random_change(edit rng, 6)))
      == composed(f, h)
  }
}
