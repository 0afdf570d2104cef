// Each command reads its operands, works out its answer and words it.
import big { Integer }
import ./changes { Change }
import ./composition
import ./equivalence
import ./input
import ./powers
import ./primes
import ./reduction
import ./representation

// The reply to a question whose answer may be no.
pub data Answer { is_yes: Bool, text: Text }

pub fn reduce(form_text: Str) -> Text {
  reduced = reduction.reduce(input.form(form_text))
  "discriminant: {reduced.form.discriminant()}\nreduced: {reduced.form}\n"
    + change_lines(reduced.change)
}

pub fn transform(form_text: Str, change_text: Str) -> Text {
  transformed = input.form(form_text).after(input.change(change_text))
  "discriminant: {transformed.discriminant()}\ntransformed: {transformed}\n"
}

pub fn equivalent(first_text: Str, second_text: Str) -> Answer {
  match equivalence.decide(input.form(first_text), input.form(second_text)) {
    :equivalent(change) => Answer { is_yes: true, text: "equivalent\n" + change_lines(change) }
    :different(first, second) => {
      reason = if first.discriminant() != second.discriminant() {
        "their discriminants are {first.discriminant()} and {second.discriminant()}"
      } else {
        "they reduce to {first} and {second}"
      }

      Answer { is_yes: false, text: "not equivalent: {reason}\n" }
    }
  }
}

// Multiplies from left to right, and reduces after each step.
pub fn compose(first_text: Str, other_texts: [Text]) -> Text {
  var so_far = input.primitive_form(first_text)
  var text = "discriminant: {so_far.discriminant()}\n"
  for other_text in other_texts {
    other = input.primitive_form(other_text)
    product = composition.compose(so_far, other) else fail input.Refusal.mixed_discriminants
    text.add("{so_far} at (x, y) * {other} at (z, w) = {product.form} at (X, Y)\n")
    text.add("  X = {bilinear_text(product.substitution.x)}\n")
    text.add("  Y = {bilinear_text(product.substitution.y)}\n")
    so_far = product.form
  }

  text + "product: {so_far}\n"
}

pub fn power(form_text: Str, exponent_text: Str) -> Text {
  form = powers.power(input.primitive_form(form_text), input.exponent(exponent_text))
  "discriminant: {form.discriminant()}\npower: {form}\n"
}

pub fn prime(discriminant_text: Str, prime_text: Str) -> Answer {
  discriminant = input.discriminant(discriminant_text)
  p = input.prime(prime_text)
  outcome = representation.represent(discriminant, p)

  var text = ""
  if p.magnitude.bit_length() > primes.certain_bits {
    text.add("assuming that the number is prime: it passes the Baillie-PSW test\n")
  }

  match outcome {
    :represented(list) => for found in list {
      text.add("{found.form} represents {p} at ({found.x}, {found.y})\n")
    }
    :inert =>
      text.add("no form represents {p}: {discriminant} isn't a square modulo {p.mul_int(4)}\n")
    :divides_conductor => text.add("no primitive form represents {p}: it divides the conductor\n")
  }

  Answer { is_yes: outcome is :represented(_), text }
}

fn bilinear_text(e: composition.Bilinear) -> Text {
  sum_of_terms([(e.xz, "xz"), (e.xw, "xw"), (e.yz, "yz"), (e.yw, "yw")])
}

fn change_lines(change: Change) -> Text {
  x = sum_of_terms([(change.p, "X"), (change.q, "Y")])
  y = sum_of_terms([(change.r, "X"), (change.s, "Y")])
  "change of variables:\n  x = {x}\n  y = {y}\n"
}

// Writes a sum as it's done by hand, such as "-X + 3Y". Some coefficient mustn't be 0.
fn sum_of_terms(terms: [(Integer, Str)]) -> Text {
  var sum = ""
  for (coefficient, variable) in terms {
    if coefficient.is_zero() { continue }
    if not sum.is_empty() {
      sum.add(if coefficient.negative { " - " } else { " + " })
    } else if coefficient.negative {
      sum.add("-")
    }

    if coefficient.magnitude.to_u64() != 1 { sum.add("{coefficient.magnitude}") }
    sum.add(variable)
  }

  sum
}
