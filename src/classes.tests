import random
import ./forms { Form }
import ./powers
import ./samples { composed, discriminants, form_of, integer, primitive_triples }

fn Class.long(self) -> Form { form_of(@a, @b, @c) }

fn agrees_with_compose(f: Class, g: Class) -> Bool {
  composed(f.long(), g.long()) == f.times(g).long()
}

test "every product of two small forms agrees with composition in long integers" {
  for discriminant in discriminants(300) {
    classes = primitive_triples(discriminant).map(((a, b, c)) => Class { a, b, c })
    for f in classes {
      expect f.times(f.inverse()) == classes[0]
      for g in classes { expect agrees_with_compose(f, g) }
    }
  }
}

test "products and powers at the largest discriminants agree with the long ones" (seed: u64) {
  var rng = random.new(seed)
  a = 1 + rng.below(1 << rng.below(25))
  b = rng.below(a + 1)
  base = Class { a, b, c: (max_size + b * b) / (4 * a) }
  if a.gcd(b).gcd(base.c) != 1 { return }

  exponent = rng.below(1 << 30)
  far = base.power(exponent)
  expect far.long() == powers.power(base.long(), integer(exponent))
  for other in [
    base,
    far,
    far.inverse(),
    far.times(far),
    base.power(0),
    base.power(rng.below(1 << 30)),
  ] {
    expect agrees_with_compose(far, other)
  }
}
