// Gauss composition, with the substitution that shows it to be right.
import big { Integer }
import ./changes { Change }
import ./euclid { bezout, exact_quotient }
import ./forms { Form }
import ./gauss
import ./products
import ./reduction { reduce }
import ./theory

// The coefficients of an expression that's linear in x and y, and also in z and w.
pub data Bilinear { xz: Integer, xw: Integer, yz: Integer, yw: Integer }

// Expressions for X and Y.
pub data Substitution { x: Bilinear, y: Bilinear }

// first(x, y) second(z, w) = form(X, Y).
pub data Product { form: Form, substitution: Substitution }

pub spec fn Bilinear.exact(self) -> gauss.Bilinear {
  gauss.Bilinear { xz: @xz.value(), xw: @xw.value(), yz: @yz.value(), yw: @yw.value() }
}

pub spec fn Substitution.exact(self) -> gauss.Substitution {
  gauss.Substitution { x: @x.exact(), y: @y.exact() }
}

// Returns none if the discriminants differ.
pub fn compose(first: Form, second: Form) -> Product? {
  claim (result is none) == (first.exact_discriminant() != second.exact_discriminant())
  claim if result is some(product) {
    theory.is_reduced(product.form.exact())
      and product.form.exact_discriminant() == first.exact_discriminant()
      and gauss.is_direct(first.exact(), second.exact(), product.substitution.exact())
  }

  claim if result is some(product) {
    every at: gauss.Point {
      gauss.multiplies_at(
        first.exact(),
        second.exact(),
        product.form.exact(),
        product.substitution.exact(),
        at,
      )
    }
  }

  claim if result is some(product) and products.are_composable(first.exact(), second.exact()) {
    product.form.exact() == products.times(first.exact(), second.exact())
  }

  if first.discriminant().compare(second.discriminant()) != 0 { return none }

  unreduced = arndt_substitution(first, second)
  proof gauss.composite_keeps_discriminant(unreduced.exact())
  proof if products.are_composable(first.exact(), second.exact()) {
    products.any_product_will_do(unreduced.exact())
  }

  reduced = reduce(unreduced.composite())
  substitution = unreduced.rewritten(reduced.change)
  proof gauss.rewriting_keeps_factors(unreduced.exact(), reduced.change.exact())
  prove every at: gauss.Point {
    gauss.multiplies_at(
      first.exact(),
      second.exact(),
      reduced.form.exact(),
      substitution.exact(),
      at,
    )
  } by {
    gauss.composite_multiplies(substitution.exact(), at)
  }

  Product { form: reduced.form, substitution }
}

// Arndt's formulas, which need only d = gcd(a1, a2, (b1 + b2) / 2) as a sum of multiples of those.
fn arndt_substitution(first: Form, second: Form) -> Substitution {
  proved require first.exact_discriminant() == second.exact_discriminant()
  claim gauss.first_factor(result.exact()) == first.exact()
  claim gauss.second_factor(result.exact()) == second.exact()

  mean = exact_quotient(first.b.add(second.b), Integer.from_int(2))
  gap = first.b.sub(mean)
  inner = bezout(first.a, second.a)
  outer = bezout(inner.gcd, mean)
  d = outer.gcd
  (t, u, v) = (outer.first.mul(inner.first), outer.first.mul(inner.second), outer.second)

  y = Bilinear {
    xz: Integer.from_int(0),
    xw: exact_quotient(first.a, d),
    yz: exact_quotient(second.a, d),
    yw: exact_quotient(mean, d),
  }

  x = Bilinear {
    xz: d,
    xw: v.mul(second.c).sub(u.mul(gap)),
    yz: v.mul(first.c).add(t.mul(gap)),
    yw: t.mul(second.c).add(u.mul(first.c)).neg(),
  }

  proof gauss.arndt_has_factors(
    first.exact(),
    second.exact(),
    gauss.Substitution { x: x.exact(), y: y.exact() },
    gap.value(),
    t.value(),
    u.value(),
    v.value(),
  )
  Substitution { x, y }
}

fn Substitution.composite(self) -> Form {
  claim result.exact() == gauss.composite(@exact())

  a = @y.xw.mul(@y.yz).sub(@y.xz.mul(@y.yw))
  b = @x.xz.mul(@y.yw).add(@x.yw.mul(@y.xz)).sub(@x.xw.mul(@y.yz)).sub(@x.yz.mul(@y.xw))
  c = @x.xw.mul(@x.yz).sub(@x.xz.mul(@x.yw))
  Form.of(a, b, c) else panic("a product of positive forms is positive")
}

fn Substitution.rewritten(self, change: Change) -> Substitution {
  claim result.exact() == gauss.rewritten(@exact(), change.exact())

  back = change.inverse()
  Substitution { x: combination(back.p, @x, back.q, @y), y: combination(back.r, @x, back.s, @y) }
}

fn combination(j: Integer, e: Bilinear, k: Integer, f: Bilinear) -> Bilinear {
  claim result.exact() == gauss.combination(j.value(), e.exact(), k.value(), f.exact())

  Bilinear {
    xz: j.mul(e.xz).add(k.mul(f.xz)),
    xw: j.mul(e.xw).add(k.mul(f.xw)),
    yz: j.mul(e.yz).add(k.mul(f.yz)),
    yw: j.mul(e.yw).add(k.mul(f.yw)),
  }
}
