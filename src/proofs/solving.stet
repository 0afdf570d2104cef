// Why each equation has the same solutions as the one that it came from.
part of solving

spec data Statement { form: Quadratic, n: Int, basis: Matrix }

spec fn Equation.exact(self) -> Statement {
  Statement { form: @form.exact(), n: @n.value(), basis: @basis.exact() }
}

spec fn Statement.after(self, m: Matrix) -> Statement {
  Statement { form: theory.substituted(@form, m), n: @n, basis: theory.product(@basis, m) }
}

// One of the equation's solutions stands for `v`.
spec fn Statement.gives(self, v: Vector) -> Bool {
  opaque
  any w: Vector { solves(@form, @n, w) and image(@basis, w) == v }
}

// It gains no solution, and if the factors that were taken out of n are prime, it loses none.
spec fn Statement.narrows(self, wider: Statement, factors_are_prime: Bool) -> Bool {
  every v: Vector {
    if @gives(v) { wider.gives(v) } else { not factors_are_prime or not wider.gives(v) }
  }
}

spec fn Statement.stands_for(self, f: Quadratic, n: Int, factors_are_prime: Bool) -> Bool {
  every v: Vector {
    if @gives(v) { solves(f, n, v) } else { not factors_are_prime or not solves(f, n, v) }
  }
}

proof fn starts_as_given(given: Statement, factors_are_prime: Bool) {
  require given.basis == theory.shift(0)
  claim given.stands_for(given.form, given.n, factors_are_prime)
}

proof fn maps_back(
  e: Statement,
  found: [Point],
  answer: [Point],
  f: Quadratic,
  n: Int,
  factors_are_prime: Bool,
) {
  require e.stands_for(f, n, factors_are_prime), are_images(answer, found, e.basis)
  require are_solutions(found, e.form, e.n),
    not factors_are_prime or has_every_solution(found, e.form, e.n)
  claim are_solutions(answer, f, n) and (not factors_are_prime or has_every_solution(answer, f, n))

  prove every v: Vector {
    if factors_are_prime and e.gives(v) { points.lists(answer, v) }
  }
}

// `next` is `e` after the substitution, and divided by `k`.
spec fn is_substituted(next: Statement, e: Statement, m: Matrix, k: Int) -> Bool {
  opaque
  k > 0
    and e.after(m)
      == Statement { form: theory.multiple(k, next.form), n: k * next.n, basis: next.basis }
}

proof fn substitution_at(next: Statement, e: Statement, m: Matrix, k: Int, w: Vector) {
  require is_substituted(next, e, m, k)
  claim solves(next.form, next.n, w) == solves(e.form, e.n, image(m, w))
  claim image(next.basis, w) == image(e.basis, image(m, w))

  prove theory.value_at(theory.multiple(k, next.form), w.x, w.y)
    == k * theory.value_at(next.form, w.x, w.y)
}

// No solution is lost so long as the substitution reaches each one.
proof fn substitution_narrows(
  next: Statement,
  e: Statement,
  m: Matrix,
  k: Int,
  factors_are_prime: Bool,
) {
  require is_substituted(next, e, m, k)
  require every v: Vector {
    if factors_are_prime and solves(e.form, e.n, v) { image(m, source_of(m, v)) == v }
  }

  claim next.narrows(e, factors_are_prime)

  prove every w: Vector {
    if solves(next.form, next.n, w) { e.gives(image(next.basis, w)) }
  } by {
    substitution_at(next, e, m, k, w)
  }

  prove every v: Vector {
    if factors_are_prime and solves(e.form, e.n, v) { next.gives(image(e.basis, v)) }
  } by {
    substitution_at(next, e, m, k, source_of(m, v))
  }
}

// The point that a substitution takes to `v`, if there's one.
spec fn source_of(m: Matrix, v: Vector) -> Vector {
  opaque

  claim if theory.divides_point(theory.determinant(m), image(theory.inverse(m), v)) {
    image(m, result) == v
  }

  (size, back) = (theory.determinant(m), image(theory.inverse(m), v))
  source = Vector { x: quotient(back.x, size), y: quotient(back.y, size) }
  prove image(m, back) == Vector { x: size * v.x, y: size * v.y }
  prove if theory.divides_point(size, back) {
    size * image(m, source).x == size * v.x and size * image(m, source).y == size * v.y
  }

  source
}

proof fn change_narrows(e: Statement, m: Matrix) {
  require theory.determinant(m) == 1
  claim e.after(m).narrows(e, true)

  substitution_narrows(e.after(m), e, m, 1, true)
}

proof fn division_narrows(next: Statement, e: Statement, p: Int) {
  require p > 0, theory.multiple(p, next.form) == e.form, next.n * p == e.n, next.basis == e.basis
  claim next.narrows(e, true)

  m = theory.shift(0)

  substitution_narrows(next, e, m, p, true)
}

proof fn line_narrows(next: Statement, e: Statement, line: Matrix, p: Int) {
  require p > 0,
    theory.determinant(line) == 1,
    not theory.divides_form(p, e.form),
    next.n * p == e.n
  require theory.multiple(p, next.form) == e.after(line).after(theory.stretch(p)).form
  require next.basis == e.after(line).after(theory.stretch(p)).basis
  require every v: Vector {
    if lines.is_zero_of(e.form, v, p) { lines.is_on(line, v, p) }
  }

  claim next.narrows(e, is_prime(p))

  m = theory.product(line, theory.stretch(p))
  theory.substitutions_chain(e.form, line, theory.stretch(p))
  prove is_substituted(next, e, m, p)
  prove every v: Vector {
    if is_prime(p) and solves(e.form, e.n, v) { image(m, source_of(m, v)) == v }
  } by {
    divisors.divides_multiple(p, next.n, e.n)
    if theory.divides_point(p, v) { divisors.divides_sum(p, line.s, v.x, -line.q, v.y) }
  }

  substitution_narrows(next, e, m, p, is_prime(p))
}

proof fn root_is_exact(a: Int, x: Int, whole: Int, left: Int, root: Int) {
  require 0 <= left < a,
    whole * a + left == a * x * x,
    0 <= root,
    root * root <= whole < (root + 1) * (root + 1)
  claim x == root or x == -root
}
