// Shanks's formula for a product, which the fast compositions start from. None of this runs.
import ./divisors { divides, quotient }
import ./gauss { composite }
import ./laws
import ./primitivity { is_form_of }
import ./products { times }
import ./theory { Quadratic, discriminant }
import ./uniqueness { reduced }

// The greatest common divisor of a1, a2 and (b1 + b2) / 2 is `d`, which is t a1 + u a2 + v times
// the third. v1 and v2 are a1 and a2 divided by it.
pub spec data Terms { d: Int, t: Int, u: Int, v: Int, v1: Int, v2: Int }

pub spec fn Terms.suit(self, f: Quadratic, g: Quadratic) -> Bool {
  divides(@d, (f.b + g.b) / 2)
    and f.a == @d * @v1
    and g.a == @d * @v2
    and @d == @t * f.a + @u * g.a + @v * ((f.b + g.b) / 2)
}

// Any k that's congruent to this modulo v1 gives the product.
pub spec fn Terms.k(self, f: Quadratic, g: Quadratic) -> Int { @u * ((f.b - g.b) / 2) - @v * g.c }

pub spec fn product(f: Quadratic, g: Quadratic, terms: Terms, k: Int) -> Quadratic {
  opaque

  require products.are_composable(f, g), terms.suit(f, g), divides(terms.v1, k - terms.k(f, g))
  claim result.a == terms.v1 * terms.v2 and result.b == g.b + 2 * terms.v2 * k
  claim terms.v1 * result.c == terms.d * g.c + k * (g.b + terms.v2 * k)
  claim is_form_of(result, discriminant(f)) and reduced(result) == times(f, g)

  start = arndt_product(f, g, terms)
  steps = quotient(k - terms.k(f, g), terms.v1)
  shifted = theory.substituted(start, theory.shift(steps))
  proof laws.shift_keeps_class(start, steps, shifted, discriminant(f))
  prove shifted.b == g.b + 2 * terms.v2 * k and terms.v2 > 0
  prove terms.v2 * (terms.v1 * shifted.c) == terms.v2 * (terms.d * g.c + k * (g.b + terms.v2 * k))
  shifted
}

spec fn arndt_product(f: Quadratic, g: Quadratic, terms: Terms) -> Quadratic {
  opaque

  require products.are_composable(f, g), terms.suit(f, g)
  claim result.a == terms.v1 * terms.v2 and result.b == g.b + 2 * terms.v2 * terms.k(f, g)
  claim is_form_of(result, discriminant(f)) and reduced(result) == times(f, g)

  s = products.arndt_with(f, g, terms.d, terms.t, terms.u, terms.v)
  proof {
    prove terms.d > 0 by { unfold divides(terms.d, (f.b + g.b) / 2) }
    divisors.divides_multiple(terms.d, terms.v1, f.a)
    divisors.divides_multiple(terms.d, terms.v2, g.a)
    prove s.y.xw == terms.v1 and s.y.yz == terms.v2
    products.arndt_multiplies(f, g, terms.d, terms.t, terms.u, terms.v)
    products.any_product_will_do(s)
    products.product_is_a_class(f, g)
    laws.class_of_reduced(composite(s), discriminant(f))
  }

  composite(s)
}
