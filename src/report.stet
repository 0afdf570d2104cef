// Words the answer to `solve`.
import big { Integer }
import ./notation
import ./points { Point }
import ./primes
import ./solving { Solutions }
import ./theory { Quadratic, Vector }

spec fn notice_for(p: Int) -> [u8] {
  if big.bit_size(max(p, -p)) <= 64 { return [] }
  "assuming that ".bytes + signed_decimal(p) + " is prime: it passes the Baillie-PSW test\n".bytes
}

pub spec fn opening_lines(primes_of_n: [Integer], d: Int) -> [u8] {
  primes_of_n.flat_map(p => notice_for(p.value()))
    + "discriminant: ".bytes
    + signed_decimal(d)
    + "\n".bytes
}

spec fn point_line(v: Vector) -> [u8] {
  opaque
  ending = if theory.is_proper(v) { " proper\n".bytes } else { "\n".bytes }
  "  (".bytes + signed_decimal(v.x) + ", ".bytes + signed_decimal(v.y) + ")".bytes + ending
}

spec fn heading(f: Quadratic, found: [Point], n: Int) -> [u8] {
  notation.form_text(f)
    + " represents ".bytes
    + signed_decimal(n)
    + ": ".bytes
    + signed_decimal(found.size)
    + " solutions, ".bytes
    + signed_decimal(points.proper_count(found))
    + " proper\n".bytes
}

pub spec fn form_lines(f: Quadratic, found: [Point], n: Int, with_points: Bool) -> [u8] {
  opaque
  heading(f, found, n)
    + if with_points { found.flat_map(point => point_line(point.exact())) } else { [] }
}

pub spec fn lines_of_forms(list: [Solutions], n: Int, with_points: Bool) -> [u8] {
  list.flat_map(solutions => form_lines(solutions.form.exact(), solutions.points, n, with_points))
}

// Returns a line for each prime that's only a probable one, and then the discriminant's line.
pub fn opening(primes_of_n: [Integer], discriminant: Integer) -> Text {
  claim result.bytes == opening_lines(primes_of_n, discriminant.value())

  var text = ""
  for p in primes_of_n {
    if p.magnitude.bit_length() > primes.certain_bits {
      text.add("assuming that {p} is prime: it passes the Baillie-PSW test\n")
    }
  }

  text + "discriminant: {discriminant}\n"
}

pub fn add_forms(edit text: Text, found: [Solutions], n: Integer, with_points: Bool) {
  claim text.bytes == (old text).bytes + lines_of_forms(found, n.value(), with_points)

  for solutions in found { add_form(edit text, solutions, n, with_points) }
}

fn add_form(edit text: Text, solutions: Solutions, n: Integer, with_points: Bool) {
  claim text.bytes
    == (old text).bytes
      + form_lines(solutions.form.exact(), solutions.points, n.value(), with_points)

  are_proper = solutions.points.map(point => point.is_proper())
  (count, proper) = (solutions.points.size, are_proper.count(is_proper => is_proper))
  text.add("{solutions.form} represents {n}: {count} solutions, {proper} proper\n")
  if with_points {
    spec start = text.bytes
    for i, point in solutions.points {
      invariant text.bytes
        == start + solutions.points[..i].flat_map(done => point_line(done.exact()))

      add_point(edit text, point, are_proper[i])
    }
  }
}

fn add_point(edit text: Text, point: Point, is_proper: Bool) {
  proved require is_proper == theory.is_proper(point.exact())
  claim text.bytes == (old text).bytes + point_line(point.exact())

  text.add("  ({point.x}, {point.y})")
  text.add(if is_proper { " proper\n" } else { "\n" })
}
