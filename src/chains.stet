// The chain of products that `compose` has to show, with a step for each operand. None of this
// runs.
import ./input
import ./notation
import ./products
import ./theory { Quadratic }

// The lines give an identity that shows what the product of `f` and `g` is.
pub spec fn is_step(lines: [u8], f: Quadratic, g: Quadratic) -> Bool {
  opaque
  any printed: notation.PrintedProduct {
    lines == printed.lines(f, g, products.times(f, g))
      and printed.multiplies(f, g, products.times(f, g))
  }
}

// A form that's multiplied in, the product that it gives, and what's printed for that.
pub spec data Step { factor: Quadratic, product: Quadratic, lines: List<u8> }
pub spec data Chain { steps: List<Step> }

pub spec fn product_after(start: Quadratic, steps: [Step]) -> Quadratic {
  if steps.last() is some(step) { step.product } else { start }
}

// There's a step for each operand in turn, which multiplies the product so far by it.
pub spec fn is_chain(steps: [Step], start: Quadratic, operands: [Text]) -> Bool {
  steps.size == operands.size and every i in 0..steps.size {
    input.primitive_form(operands[i]) returns factor
      and steps[i].factor == factor.exact()
      and steps[i].product == products.times(product_after(start, steps[..i]), steps[i].factor)
      and is_step(steps[i].lines, product_after(start, steps[..i]), steps[i].factor)
  }
}
