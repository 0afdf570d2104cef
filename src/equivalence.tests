import random
import ./samples { discriminants, form_of, random_change, reduced_triples }

test "disguised forms are equivalent just when they began as the same one" (seed: u64) {
  var rng = random.new(seed)
  discriminant = rng.choice(discriminants(100)) else panic("there are discriminants")
  classes = reduced_triples(discriminant).map(((a, b, c)) => form_of(a, b, c))
  for one in classes {
    for other in classes {
      first = one.after(random_change(edit rng, 8))
      second = other.after(random_change(edit rng, 8))
      match decide(first, second) {
        :equivalent(change) => { expect one == other and first.after(change) == second }
        :different(left, right) => { expect one != other and left == one and right == other }
      }
    }
  }
}
