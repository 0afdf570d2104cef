// Words the answer to `solve`.
import big { Integer }
import ./points { Point }
import ./primes
import ./solving { Solutions }

// Returns a line for each prime that's only a probable one, and then the discriminant's line.
pub fn opening(primes_of_n: [Integer], discriminant: Integer) -> Text {
  var text = ""
  for p in primes_of_n {
    if p.magnitude.bit_length() > primes.certain_bits {
      text.add("assuming that {p} is prime: it passes the Baillie-PSW test\n")
    }
  }

  text + "discriminant: {discriminant}\n"
}

pub fn add_forms(edit text: Text, found: [Solutions], n: Integer, with_points: Bool) {
  n_text = "{n}"
  for solutions in found { add_form(edit text, solutions, n_text, with_points) }
}

fn add_form(edit text: Text, solutions: Solutions, n_text: Str, with_points: Bool) {
  are_proper = solutions.points.map(point => point.is_proper())
  (count, proper) = (solutions.points.size, are_proper.count(is_proper => is_proper))
  text.add("{solutions.form} represents {n_text}: {count} solutions, {proper} proper\n")
  if with_points {
    for i, point in solutions.points { add_point(edit text, point, are_proper[i]) }
  }
}

fn add_point(edit text: Text, point: Point, is_proper: Bool) {
  text.add("  ({point.x}, {point.y})")
  text.add(if is_proper { " proper\n" } else { "\n" })
}
