// Why no way is left out when a prime divides both the value and the conductor. Each primitive form
// is then a restriction of one whose discriminant is smaller by that prime's square.
part of ways

spec fn is_lift(next: Taking, from: Taking, p: Int) -> Bool {
  opaque
  next.is_of(p * p * theory.discriminant(from.form), p * p * from.value())
    and theory.is_reduced(next.form)
    and if is_prime(p) and is_primitive(from.form) { is_primitive(next.form) }
}

spec fn is_wanted_lift(t: Taking, from: Taking, p: Int) -> Bool {
  opaque
  is_prime(p) and leads_to(from, t, p, 1) and is_primitive(t.form)
}

pub spec fn are_lifts(next: [Way], ways: [Way], p: Int) -> Bool {
  opaque
  (every way in next {
    any from in ways { is_lift(way.exact(), from.exact(), p) }
  })
    and every from in ways {
      every t: Taking {
        if is_wanted_lift(t, from.exact(), p) { covers(next, t) }
      }
    }
}

proof fn zero_line_is_not_primitive(line: Matrix, from: Taking, t: Taking, p: Int) {
  require is_along(line, from, t, p, 1),
    divides(p, from.after(line).form.c),
    theory.is_positive_definite(from.form)
  claim not is_primitive(t.form)

  aligned = from.after(line)
  next = aligned.after(theory.stretch(p))
  theory.substitution_stays_positive(from.form, line)
  theory.stretch_scales_discriminant(aligned.form, p)
  step_is_alike(line, from, next, t, p, 1)
  takings.alike_agree(next, t, p)
  divisors.divides_multiple(p, aligned.form.a * p, next.form.a)
  divisors.divides_multiple(p, aligned.form.b, next.form.b)
  if is_primitive(next.form) { theory.primitive_has_no_factor(next.form, p) }
}

proof fn step_gives_lift(line: Matrix, from: Taking, next: Taking, reduced: Taking, p: Int) {
  require is_step(line, from, next, p, 1), are_alike(next, reduced), theory.is_reduced(reduced.form)
  require theory.is_positive_definite(from.form), not divides(p, from.after(line).form.c)
  claim is_lift(reduced, from, p)

  aligned = from.after(line)
  takings.change_is_alike(from, line)
  takings.alike_agree(from, aligned, p)
  prove next == aligned.after(theory.stretch(p))
  theory.stretch_scales_discriminant(aligned.form, p)
  stretch_scales_value(aligned, p)
  takings.alike_agree(next, reduced, p)
  if is_prime(p) and is_primitive(from.form) {
    takings.primitive_apart_from(p, next.form, aligned.form)
  }
}

proof fn stretch_scales_value(t: Taking, p: Int) {
  claim t.after(theory.stretch(p)).value() == p * p * t.value()
}

proof fn more_lifts(had: [Way], more: [Way], done: [Way], from: Way, all_lines: [Change], p: Int) {
  require are_lifts(had, done, p), every way in more { is_lift(way.exact(), from.exact(), p) }
  require every v: Vector {
    if is_prime(p) { lines.is_on_any(all_lines, v, p) }
  }

  require every t: Taking {
    if is_primitive(t.form)
        and any line in all_lines { is_along(line.exact(), from.exact(), t, p, 1) } {
      covers(more, t)
    }
  }

  claim are_lifts(had + more, done + [from], p)

  covers_joined(had, more)
  prove every t: Taking {
    if is_wanted_lift(t, from.exact(), p) { covers(more, t) }
  } by {
    lift_is_on_a_line(from.exact(), t, all_lines, p)
  }
}

proof fn lift_is_on_a_line(from: Taking, t: Taking, all_lines: [Change], p: Int) {
  require is_wanted_lift(t, from, p), every v: Vector { lines.is_on_any(all_lines, v, p) }
  claim any line in all_lines { is_along(line.exact(), from, t, p, 1) }

  prove every m: Matrix {
    if determinant(m) == p and turns(m, from, t, 1) {
      any line in all_lines { is_along(line.exact(), from, t, p, 1) }
    }
  } by {
    some_line_leads(all_lines, m, from, t, p, 1)
  }
}

// A primitive form's value can't have a prime of the conductor just once.
pub proof fn one_factor_is_too_few(found: [Way], d: Int, n: Int, p: Int, factors_are_prime: Bool) {
  require found.size == 0,
    not factors_are_prime or is_prime(p),
    is_in_conductor(p, d),
    divides(p, n),
    not divides(p * p, n)
  claim are_the_primitive_ways(found, d, n, factors_are_prime)

  prove every t: Taking {
    not (factors_are_prime and t.is_of(d, n) and is_primitive(t.form))
  } by {
    if factors_are_prime and t.is_of(d, n) and is_primitive(t.form) {
      divisors.divides_multiple(p * p, takings.lift_below(t, d, n, p).value(), n)
    }
  }
}

pub proof fn lifts_are_all(
  below: [Way],
  found: [Way],
  inner: Int,
  less: Int,
  d: Int,
  n: Int,
  p: Int,
  factors_are_prime: Bool,
) {
  require are_the_primitive_ways(below, inner, less, factors_are_prime), are_lifts(found, below, p)
  require not factors_are_prime or is_prime(p),
    is_in_conductor(p, d),
    divides(p, n),
    d == p * p * inner,
    n == p * p * less
  claim are_the_primitive_ways(found, d, n, factors_are_prime)

  prove every t: Taking {
    if factors_are_prime and t.is_of(d, n) and is_primitive(t.form) { covers(found, t) }
  } by {
    lower = takings.lift_below(t, d, n, p)
    prove lower.is_of(inner, less)
    prove covers(below, lower)
    prove every way in below {
      if are_alike(way.exact(), lower) { is_wanted_lift(t, way.exact(), p) }
    } by {
      takings.leads_on(way.exact(), lower, t, 1, 1, p, 1)
    }
  }
}
