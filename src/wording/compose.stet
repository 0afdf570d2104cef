// The answer to `compose`.
part of wording

// All that's printed before the last line.
pub spec fn steps_lines(start: Quadratic, steps: [Step]) -> [u8] {
  discriminant_line(theory.discriminant(start)) + steps.flat_map(step => step.lines)
}

pub spec fn compose_lines(start: Quadratic, steps: [Step]) -> [u8] {
  steps_lines(start, steps)
    + "product: ".bytes
    + notation.form_text(chains.product_after(start, steps))
    + "\n".bytes
}

// Returns the identity that shows a product to be right.
pub fn step_text(first: Form, second: Form, product: composition.Product) -> Text {
  spec f = first.exact()
  spec g = second.exact()
  spec h = product.form.exact()
  proved require h == products.times(f, g), gauss.is_product(f, g, h, product.substitution.exact())
  claim chains.is_step(result.bytes, f, g)

  (x, y) = (bilinear_text(product.substitution.x), bilinear_text(product.substitution.y))
  spec printed_here = notation.PrintedProduct {
    substitution: product.substitution.exact(),
    x: x.bytes,
    y: y.bytes,
  }

  prove printed_here.multiplies(f, g, h)
  "{first} at (x, y) * {second} at (z, w) = {product.form} at (X, Y)\n  X = {x}\n  Y = {y}\n"
}

pub fn product_text(product: Form) -> Text { "product: {product}\n" }

fn bilinear_text(e: composition.Bilinear) -> Text {
  proved require e.exact() != gauss.Bilinear { xz: 0, xw: 0, yz: 0, yw: 0 }
  claim notation.is_bilinear(result.bytes, e.exact())

  sums.text([(e.xz, "xz"), (e.xw, "xw"), (e.yz, "yz"), (e.yw, "yw")])
}
