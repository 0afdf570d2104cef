// The answer to `solve`.
part of wording

// What `solve` was asked about.
pub type Subject = form(Form) | discriminant(Integer)

// A form that represents N, and some of its solutions.
pub spec data Section { form: Quadratic, points: List<Vector> }

pub spec fn sections_of(list: [Solutions]) -> [Section] {
  list.map(solutions => Section {
    form: solutions.form.exact(),
    points: vectors.of(solutions.points),
  })
}

// Each section has just the solutions that are counted. One that has none still gets its heading,
// since its form represents N.
pub spec fn solve_lines(subject: Subject, counted: [Section], n: Factored, view: View) -> [u8] {
  value = n.value.value()
  d = match subject {
    :form(form) => form.exact_discriminant()
    :discriminant(discriminant) => discriminant.value()
  }

  notice_lines(n.primes)
    + discriminant_line(d)
    + if counted.size > 0 {
      counted.flat_map(section => section_lines(section, value, view))
    } else {
      denial_line(subject, value)
    }
}

spec fn notice_lines(factors: [Integer]) -> [u8] {
  factors.flat_map(p => notice_line(signed_decimal(p.value()), p.value()))
}

spec fn denial_line(subject: Subject, n: Int) -> [u8] {
  start = match subject {
    :form(form) => notation.form_text(form.exact()) + " doesn't represent ".bytes
    :discriminant(_) => "no primitive form represents ".bytes
  }

  start + signed_decimal(n) + "\n".bytes
}

pub spec fn section_lines(section: Section, n: Int, view: View) -> [u8] {
  opaque
  heading_line(section, n, view)
    + if view.with_points { point_lines(section.points, view) } else { [] }
}

spec fn heading_line(section: Section, n: Int, view: View) -> [u8] {
  count = signed_decimal(section.points.size)
  proper = signed_decimal(vectors.proper_ones(section.points).size)
  counts = if view.only_proper {
    count + " proper solutions\n".bytes
  } else {
    count + " solutions, ".bytes + proper + " proper\n".bytes
  }

  notation.form_text(section.form) + " represents ".bytes + signed_decimal(n) + ": ".bytes + counts
}

spec fn point_lines(found: [Vector], view: View) -> [u8] {
  found.flat_map(v => point_line(v, is_marked: not view.only_proper and theory.is_proper(v)))
}

spec fn point_line(v: Vector, is_marked: Bool) -> [u8] {
  opaque
  ending = if is_marked { " proper\n".bytes } else { "\n".bytes }
  "  (".bytes + signed_decimal(v.x) + ", ".bytes + signed_decimal(v.y) + ")".bytes + ending
}

pub proof fn only_what_is_shown_matters(
  f: Quadratic,
  one: [Vector],
  other: [Vector],
  n: Int,
  view: View,
) {
  require view.shows_alike(one, other)
  claim section_lines(Section { form: f, points: one }, n, view)
    == section_lines(Section { form: f, points: other }, n, view)
}

pub fn solve_text(subject: Subject, counted: [Solutions], n: Factored, view: View) -> Text {
  claim result.bytes == solve_lines(subject, sections_of(counted), n, view)

  var text = ""
  for i, p in n.primes {
    // Without this, the proof takes a long search.
    invariant text.bytes == notice_lines(n.primes[..i])

    text.add(notice_text("{p}", p))
  }

  text.add(match subject {
    :form(form) => discriminant_text(form.discriminant())
    :discriminant(discriminant) => discriminant_text(discriminant)
  })

  if counted.is_empty() { return text + denial_text(subject, n.value) }

  spec opening = text.bytes
  for i, solutions in counted {
    invariant text.bytes
      == opening
        + sections_of(counted)[..i].flat_map(done => section_lines(done, n.value.value(), view))

    add_section(edit text, solutions, n.value, view)
  }

  text
}

fn denial_text(subject: Subject, n: Integer) -> Text {
  claim result.bytes == denial_line(subject, n.value())

  match subject {
    :form(form) => "{form} doesn't represent {n}\n"
    :discriminant(_) => "no primitive form represents {n}\n"
  }
}

fn add_section(edit text: Text, solutions: Solutions, n: Integer, view: View) {
  spec section = Section { form: solutions.form.exact(), points: vectors.of(solutions.points) }
  claim text.bytes == (old text).bytes + section_lines(section, n.value(), view)

  marks = solutions.points.map(point => not view.only_proper and point.is_proper())
  text.add("{solutions.form} represents {n}: ")
  text.add(
    if view.only_proper {
      "{marks.size} proper solutions\n"
    } else {
      "{marks.size} solutions, {marks.count(is_marked => is_marked)} proper\n"
    }
  )

  prove text.bytes == (old text).bytes + heading_line(section, n.value(), view)
  if view.with_points {
    spec start = text.bytes
    for i, point in solutions.points {
      invariant text.bytes == start + point_lines(section.points[..i], view)

      add_point(edit text, point, is_marked: marks[i])
    }
  }
}

fn add_point(edit text: Text, point: Point, is_marked: Bool) {
  claim text.bytes == (old text).bytes + point_line(point.exact(), is_marked)

  text.add("  ({point.x}, {point.y})")
  text.add(if is_marked { " proper\n" } else { "\n" })
}
