// Why no way is left out. Each one has a neighbor below it, and is reached from that by a zero
// line.
part of ways

// `to` is `from` restricted to the line, with its form divided by `k`.
spec fn is_step(line: Matrix, from: Taking, to: Taking, p: Int, k: Int) -> Bool {
  opaque
  determinant(line) == 1 and p > 0 and turns_after_line(from.after(line), to, p, k)
}

spec fn turns_after_line(aligned: Taking, to: Taking, p: Int, k: Int) -> Bool {
  theory.multiple(k, to.form) == theory.substituted(aligned.form, theory.stretch(p))
    and to.x == aligned.x
    and to.y == p * aligned.y
}

// A substitution of prime determinant leads to `to`, and its points are those on the line.
spec fn is_along(line: Matrix, from: Taking, to: Taking, p: Int, k: Int) -> Bool {
  opaque
  determinant(line) == 1 and is_prime(p) and any m: Matrix {
    determinant(m) == p and turns(m, from, to, k) and lines.is_on(line, takings.axis_of(m), p)
  }
}

spec fn is_neighbor(next: Taking, from: Taking, p: Int) -> Bool {
  opaque
  next.is_of(theory.discriminant(from.form), from.value() * p)
    and theory.is_reduced(next.form)
    and if is_regular(p, theory.discriminant(from.form)) and is_primitive(from.form) {
      is_primitive(next.form)
    }
}

spec fn is_regular(p: Int, d: Int) -> Bool { is_prime(p) and not is_in_conductor(p, d) }

// `t` is a neighbor that mustn't be left out.
spec fn is_wanted(t: Taking, from: Taking, p: Int) -> Bool {
  opaque
  is_regular(p, theory.discriminant(from.form))
    and leads_to(from, t, p, p)
    and not divides_point(p, t.point())
}

spec fn are_neighbors(next: [Way], ways: [Way], p: Int) -> Bool {
  opaque
  (every way in next {
    any from in ways { is_neighbor(way.exact(), from.exact(), p) }
  })
    and every from in ways {
      every t: Taking {
        if is_wanted(t, from.exact(), p) { covers(next, t) }
      }
    }
}

spec fn are_scaled(more: [Way], ways: [Way], k: Int) -> Bool {
  more.size == ways.size and every i in 0..ways.size { more[i].exact() == ways[i].exact().times(k) }
}

// If N's factors are prime, these have every way whose point `p` doesn't divide.
spec fn is_layer(ways: [Way], d: Int, n: Int, p: Int, factors_are_prime: Bool) -> Bool {
  are_right(ways, d, n)
    and if factors_are_prime {
      are_primitive(ways) and every t: Taking {
        if t.is_of(d, n) and not divides_point(p, t.point()) { covers(ways, t) }
      }
    }
}

// If N's factors are prime, these have every way whose point `k` divides.
spec fn has_multiples(ways: [Way], d: Int, n: Int, k: Int, factors_are_prime: Bool) -> Bool {
  opaque
  are_right(ways, d, n)
    and if factors_are_prime {
      are_primitive(ways) and every t: Taking {
        if t.is_of(d, n) and divides_point(k, t.point()) { covers(ways, t) }
      }
    }
}

proof fn step_turns(line: Matrix, from: Taking, next: Taking, p: Int, k: Int) {
  require is_step(line, from, next, p, k)
  claim turns(theory.product(line, theory.stretch(p)), from, next, k)

  takings.turns_chain(line, theory.stretch(p), from, from.after(line), next, 1, k)
}

proof fn step_is_alike(line: Matrix, from: Taking, next: Taking, t: Taking, p: Int, k: Int) {
  require is_step(line, from, next, p, k), is_along(line, from, t, p, k), k > 0
  claim are_alike(next, t)

  step_turns(line, from, next, p, k)
  prove every m: Matrix {
    if determinant(m) == p and turns(m, from, t, k) and lines.is_on(line, takings.axis_of(m), p) {
      are_alike(next, t)
    }
  } by {
    takings.ends_are_alike(
      theory.product(line, theory.stretch(p)),
      takings.rest_after_line(m, line),
      from,
      next,
      t,
      k,
    )
  }
}

proof fn step_keeps_divisor(line: Matrix, from: Taking, t: Taking, p: Int) {
  require is_along(line, from, t, p, p), divides(p, from.after(line).x)
  claim divides_point(p, t.point())

  prove every m: Matrix {
    if determinant(m) == p and turns(m, from, t, p) and lines.is_on(line, takings.axis_of(m), p) {
      divides_point(p, t.point())
    }
  } by {
    (rest, aligned) = (takings.rest_after_line(m, line), from.after(line))
    takings.changes_chain(from, theory.product(line, theory.stretch(p)), rest)
    prove t.point() == from.after(m).point()
    divisors.divides_multiple(p, rest.s * quotient(aligned.x, p) - rest.q * aligned.y, t.x)
    divisors.divides_multiple(p, rest.p * aligned.y - rest.r * quotient(aligned.x, p), t.y)
  }
}

proof fn step_gives_neighbor(line: Matrix, from: Taking, next: Taking, reduced: Taking, p: Int) {
  require is_step(line, from, next, p, p), are_alike(next, reduced), theory.is_reduced(reduced.form)
  require theory.is_positive_definite(from.form)
  claim is_neighbor(reduced, from, p)

  aligned = from.after(line)
  takings.change_is_alike(from, line)
  takings.alike_agree(from, aligned, p)
  stretched_neighbor(aligned, next, p)
  takings.alike_agree(next, reduced, p)
  if is_regular(p, theory.discriminant(from.form)) and is_primitive(from.form) {
    if theory.divides_form(p, next.form) { takings.multiple_is_in_conductor(p, next.form) }
    takings.primitive_apart_from(p, next.form, aligned.form)
  }
}

proof fn stretched_neighbor(aligned: Taking, next: Taking, p: Int) {
  require p > 0, turns_after_line(aligned, next, p, p), theory.is_positive_definite(aligned.form)
  claim next.is_of(theory.discriminant(aligned.form), aligned.value() * p)

  prove next.form.a == p * aligned.form.a
    and next.form.b == aligned.form.b
    and p * next.form.c == aligned.form.c
}

proof fn neighbor_is_on_zero_line(from: Taking, t: Taking, zero_lines: [Change], p: Int) {
  require is_wanted(t, from, p)
  require every v: Vector {
    if lines.is_zero_of(from.form, v, p) { lines.is_on_any(zero_lines, v, p) }
  }

  claim any line in zero_lines { is_along(line.exact(), from, t, p, p) }

  if theory.divides_form(p, from.form) { takings.multiple_is_in_conductor(p, from.form) }
  prove every m: Matrix {
    if determinant(m) == p and turns(m, from, t, p) {
      any line in zero_lines { is_along(line.exact(), from, t, p, p) }
    }
  } by {
    prove lines.is_zero_of(from.form, takings.axis_of(m), p)
  }
}

proof fn some_line_leads(some_lines: [Change], m: Matrix, from: Taking, t: Taking, p: Int, k: Int) {
  require is_prime(p),
    determinant(m) == p,
    turns(m, from, t, k),
    lines.is_on_any(some_lines, takings.axis_of(m), p)
  claim any line in some_lines { is_along(line.exact(), from, t, p, k) }
}

proof fn covers_joined(first: [Way], second: [Way]) {
  claim every t: Taking {
    covers(first + second, t) == (covers(first, t) or covers(second, t))
  }
}

proof fn more_neighbors(had: [Way], more: [Way], done: [Way], from: Way, p: Int) {
  require are_neighbors(had, done, p),
    every way in more { is_neighbor(way.exact(), from.exact(), p) }
  require every t: Taking {
    if is_wanted(t, from.exact(), p) { covers(more, t) }
  }

  claim are_neighbors(had + more, done + [from], p)
}

proof fn next_layer(layer: [Way], next: [Way], d: Int, n: Int, p: Int, factors_are_prime: Bool) {
  require is_layer(layer, d, n, p, factors_are_prime),
    are_neighbors(next, layer, p),
    not factors_are_prime or is_regular(p, d)
  claim is_layer(next, d, n * p, p, factors_are_prime)

  prove every t: Taking {
    if factors_are_prime and t.is_of(d, n * p) and not divides_point(p, t.point()) {
      covers(next, t)
    }
  } by {
    below = takings.neighbor_below(t, d, n, p)
    prove covers(layer, below)
    prove every way in layer {
      if are_alike(way.exact(), below) { is_wanted(t, way.exact(), p) }
    } by {
      takings.leads_on(way.exact(), below, t, 1, 1, p, p)
    }
  }
}

proof fn inert_layer_is_empty(
  layer: [Way],
  modulus: Modulus,
  d: Int,
  n: Int,
  factors_are_prime: Bool,
) {
  spec p = modulus.prime.value()

  require layer.size == 0, modulus.suits(d), modulus.root is none, divides(p, n)
  require not factors_are_prime or is_regular(p, d)

  claim is_layer(layer, d, n, p, factors_are_prime)

  prove every t: Taking {
    not factors_are_prime or not t.is_of(d, n) or divides_point(p, t.point())
  } by {
    if factors_are_prime and t.is_of(d, n) and not divides_point(p, t.point()) {
      if theory.divides_form(p, t.form) { takings.multiple_is_in_conductor(p, t.form) }
      lines.zero_gives_root(t.form, t.point(), p)
    }
  }
}

// Returns the taking whose point is `k` times smaller.
spec fn shrunk(t: Taking, k: Int, d: Int, n: Int) -> Taking {
  opaque

  require divides_point(k, t.point()), t.is_of(d, k * k * n)
  claim result.times(k) == t and result.is_of(d, n)

  small = Taking { form: t.form, x: quotient(t.x, k), y: quotient(t.y, k) }
  proof scaling_squares(small, k)
  prove k * k * small.value() == k * k * n
  small
}

proof fn scaling_squares(t: Taking, k: Int) { claim t.times(k).value() == k * k * t.value() }

proof fn scaling_keeps_alike(one: Taking, other: Taking, k: Int) {
  require are_alike(one, other)
  claim are_alike(one.times(k), other.times(k))
}

proof fn nothing_is_divisible(
  found: [Way],
  d: Int,
  n: Int,
  scale: Int,
  rest: Int,
  p: Int,
  factors_are_prime: Bool,
) {
  require found.size == 0, scale > 0, p > 0, n == scale * scale * rest, not divides(p * p, rest)
  claim has_multiples(found, d, n, scale * p, factors_are_prime)

  prove every t: Taking { not (t.is_of(d, n) and divides_point(scale * p, t.point())) } by {
    if t.is_of(d, n) and divides_point(scale * p, t.point()) {
      small = Taking { form: t.form, x: quotient(t.x, scale * p), y: quotient(t.y, scale * p) }
      prove scale * scale * rest == scale * scale * (p * p * small.value())
      divisors.divides_multiple(p * p, small.value(), rest)
    }
  }
}

proof fn one_more_layer(
  had: [Way],
  layer: [Way],
  more: [Way],
  d: Int,
  n: Int,
  value: Int,
  scale: Int,
  p: Int,
  factors_are_prime: Bool,
) {
  require scale > 0,
    p > 0,
    n == scale * scale * value,
    is_layer(layer, d, value, p, factors_are_prime)
  require has_multiples(had, d, n, scale * p, factors_are_prime), are_scaled(more, layer, scale)
  claim has_multiples(had + more, d, n, scale, factors_are_prime)

  covers_joined(had, more)
  prove every i in 0..layer.size { more[i].exact().is_of(d, n) } by {
    scaling_squares(layer[i].exact(), scale)
  }

  prove every t: Taking {
    if factors_are_prime and t.is_of(d, n) and divides_point(scale, t.point()) {
      covers(had, t) or covers(more, t)
    }
  } by {
    small = shrunk(t, scale, d, value)
    if divides_point(p, small.point()) {
      divisors.divides_multiple(scale * p, quotient(small.y, p), t.y)
    } else {
      prove every i in 0..layer.size {
        if are_alike(layer[i].exact(), small) { are_alike(more[i].exact(), t) }
      } by {
        scaling_keeps_alike(layer[i].exact(), small, scale)
      }
    }
  }
}

spec fn is_either_sign(v: Vector, x: Int, y: Int) -> Bool {
  (v.x == x and v.y == y) or (v.x == -x and v.y == -y)
}

spec fn is_turned(t: Taking, v: Vector) -> Bool {
  is_either_sign(v, t.x, t.y)
    or (t.form.a == t.form.c and t.form.b == 0 and is_either_sign(v, -t.y, t.x))
    or (t.form.a == t.form.c
      and t.form.b == t.form.a
      and (is_either_sign(v, -t.y, t.x + t.y) or is_either_sign(v, t.x + t.y, -t.x)))
}

proof fn symmetric_is_turned(t: Taking, v: Vector) {
  require is_symmetric(t, v)
  claim is_turned(t, v)

  prove every m: Matrix {
    if determinant(m) == 1 and turns(m, t, Taking { form: t.form, x: v.x, y: v.y }, 1) {
      is_turned(t, v)
    }
  } by {
    uniqueness.symmetries_are_few(t.form, m)
  }
}

proof fn turned_are_solutions(t: Taking, found: [Point]) {
  require every point in found { is_turned(t, point.exact()) }
  claim points.are_solutions(found, t.form, t.value())

  prove every point in found { theory.solves(t.form, t.value(), point.exact()) }
}

// If `own` is just the ways that have a reduced form, their points are its solutions.
pub proof fn points_are_solutions(found: [Point], own: [Way], all: [Way], f: Quadratic, n: Int) {
  spec d = theory.discriminant(f)

  require are_points_of(found, own),
    are_right(all, d, n),
    theory.is_reduced(f),
    theory.is_positive_definite(f)
  require every way in own { way.exact().form == f and way.exact().value() == n }
  require every way in all {
    if way.exact().form == f {
      any same in own { same.exact() == way.exact() }
    }
  }

  claim points.are_solutions(found, f, n)
  claim if every t: Taking {
    if t.form == f and t.is_of(d, n) { covers(all, t) }
  } {
    points.has_every_solution(found, f, n)
  }

  prove every v: Vector {
    if covers(all, Taking { form: f, x: v.x, y: v.y }) { points.lists(found, v) }
  } by {
    t = Taking { form: f, x: v.x, y: v.y }
    prove every way in all {
      if are_alike(way.exact(), t) { way.exact().form == f and is_symmetric(way.exact(), v) }
    } by {
      takings.reduced_alike_are_equal(way.exact(), t)
    }
  }
}
