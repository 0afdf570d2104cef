// The answer to `solve`.
part of wording

pub spec fn opening_lines(primes_of_n: [Integer], d: Int) -> [u8] {
  primes_of_n.flat_map(p => notice_line(signed_decimal(p.value()), p.value()))
    + discriminant_line(d)
}

spec fn point_line(v: Vector, is_marked: Bool) -> [u8] {
  opaque
  ending = if is_marked { " proper\n".bytes } else { "\n".bytes }
  "  (".bytes + signed_decimal(v.x) + ", ".bytes + signed_decimal(v.y) + ")".bytes + ending
}

spec fn point_lines(found: [Point], view: View) -> [u8] {
  if view.only_proper {
    found
      .filter(point => theory.is_proper(point.exact()))
      .flat_map(point => point_line(point.exact(), false))
  } else {
    found.flat_map(point => point_line(point.exact(), theory.is_proper(point.exact())))
  }
}

spec fn heading(f: Quadratic, count: Int, proper: Int, n: Int, view: View) -> [u8] {
  counts = if view.only_proper {
    signed_decimal(proper) + " proper solutions\n".bytes
  } else {
    signed_decimal(count) + " solutions, ".bytes + signed_decimal(proper) + " proper\n".bytes
  }

  notation.form_text(f) + " represents ".bytes + signed_decimal(n) + ": ".bytes + counts
}

pub spec fn entry_lines(f: Quadratic, found: [Point], n: Int, view: View) -> [u8] {
  opaque
  heading(f, found.size, points.proper_count(found), n, view)
    + if view.with_points { point_lines(found, view) } else { [] }
}

pub spec fn entries_lines(list: [Solutions], n: Int, view: View) -> [u8] {
  list.flat_map(solutions => entry_lines(solutions.form.exact(), solutions.points, n, view))
}

// Returns a line for each prime that's only a probable one, and then the discriminant's line.
pub fn opening_text(primes_of_n: [Integer], discriminant: Integer) -> Text {
  claim result.bytes == opening_lines(primes_of_n, discriminant.value())

  var text = ""
  for p in primes_of_n { text.add(notice_text("{p}", p)) }
  text + discriminant_text(discriminant)
}

// Returns true if it counted any solution. A form whose solutions are all left out keeps its
// heading, since it still represents `n`.
pub fn add_forms(edit text: Text, found: [Solutions], n: Integer, view: View) -> Bool {
  claim text.bytes == (old text).bytes + entries_lines(found, n.value(), view)
  claim result == found.any(solutions => counts_any(solutions.points, view))

  var has_any = false
  for solutions in found {
    if add_form(edit text, solutions, n, view) { has_any = true }
  }

  has_any
}

// Does the same for one form. Its points may be very long, so they're only made to be listed.
pub fn add_solved(
  edit text: Text,
  form: Form,
  take solved: ReducedPoints,
  n: Integer,
  view: View,
) -> Bool {
  claim if (old solved).in_own_variables() returns found {
    text.bytes == (old text).bytes + entry_lines(form.exact(), found, n.value(), view)
  }

  claim result == counts_any((old solved).short, view)

  if view.with_points and (not view.only_proper or solved.short.any(point => point.is_proper())) {
    return add_form(edit text, Solutions { form, points: solved.in_own_variables() }, n, view)
  }

  // A list only gets here if it has no proper solution.
  count = solved.short.size
  proper = if view.with_points { 0 } else { solved.short.count(point => point.is_proper()) }
  prove proper == points.proper_count(solved.short)
  add_heading(edit text, form, count, proper, n, view)
}

fn add_form(edit text: Text, solutions: Solutions, n: Integer, view: View) -> Bool {
  claim text.bytes
    == (old text).bytes + entry_lines(solutions.form.exact(), solutions.points, n.value(), view)
  claim result == counts_any(solutions.points, view)

  are_proper = solutions.points.map(point => point.is_proper())
  proper = are_proper.count(is_proper => is_proper)
  has_any = add_heading(edit text, solutions.form, are_proper.size, proper, n, view)

  if view.with_points {
    spec start = text.bytes
    for i, point in solutions.points {
      invariant text.bytes == start + point_lines(solutions.points[..i], view)

      if not view.only_proper {
        add_point(edit text, point, is_marked: are_proper[i])
      } else if are_proper[i] {
        add_point(edit text, point, is_marked: false)
      }
    }
  }

  has_any
}

fn add_heading(
  edit text: Text,
  form: Form,
  count: Int,
  proper: Int,
  n: Integer,
  view: View,
) -> Bool {
  claim text.bytes == (old text).bytes + heading(form.exact(), count, proper, n.value(), view)
  claim result == if view.only_proper { proper > 0 } else { count > 0 }

  text.add("{form} represents {n}: ")
  text.add(
    if view.only_proper {
      "{proper} proper solutions\n"
    } else {
      "{count} solutions, {proper} proper\n"
    }
  )

  if view.only_proper { proper > 0 } else { count > 0 }
}

fn add_point(edit text: Text, point: Point, is_marked: Bool) {
  claim text.bytes == (old text).bytes + point_line(point.exact(), is_marked)

  text.add("  ({point.x}, {point.y})")
  text.add(if is_marked { " proper\n" } else { "\n" })
}
