// The answer to `prime`.
part of wording

spec fn representation_line(found: Representation, p: Int) -> [u8] {
  notation.form_text(found.form.exact())
    + " represents ".bytes
    + signed_decimal(p)
    + " at (".bytes
    + signed_decimal(found.x.value())
    + ", ".bytes
    + signed_decimal(found.y.value())
    + ")\n".bytes
}

// A no rests on the number being a prime, so it needs the notice as much as a yes does.
pub spec fn prime_lines(outcome: Outcome, d: Int, p: Int) -> [u8] {
  lines = match outcome {
    :represented(list) => list.flat_map(found => representation_line(found, p))
    :inert => "no form represents ".bytes
      + signed_decimal(p)
      + ": ".bytes
      + signed_decimal(d)
      + " isn't a square modulo ".bytes
      + signed_decimal(4 * p)
      + "\n".bytes
    :divides_conductor => "no primitive form represents ".bytes
      + signed_decimal(p)
      + ": it divides the conductor\n".bytes
  }

  notice_line("the number".bytes, p) + lines
}

pub fn prime_text(outcome: Outcome, discriminant: Integer, p: Integer) -> Text {
  claim result.bytes == prime_lines(outcome, discriminant.value(), p.value())

  var text = notice_text("the number", p)
  spec notice = text.bytes
  match outcome {
    :represented(list) => for i, found in list {
      invariant text.bytes
        == notice + list[..i].flat_map(done => representation_line(done, p.value()))

      text.add("{found.form} represents {p} at ({found.x}, {found.y})\n")
    }
    :inert =>
      text.add("no form represents {p}: {discriminant} isn't a square modulo {p.mul_int(4)}\n")
    :divides_conductor => text.add("no primitive form represents {p}: it divides the conductor\n")
  }

  text
}
