// The proofs that different questions get answers that agree. None of this runs.
import big { Integer }
import ./divisors { is_prime }
import ./forms { Form }
import ./laws { is_class_of }
import ./points { Point, are_in_order, are_solutions, has_every_solution }
import ./representation { represent }
import ./solving
import ./survey { Solutions }
import ./takings { Taking }
import ./theory { Matrix, Quadratic, Vector, determinant, image, inverse, is_proper, substituted }
import ./uniqueness
import ./views { View, counts_any }
import ./ways { are_primes }

// Equivalent forms have as many solutions as each other, and as many proper ones.
pub proof fn equivalent_forms_count_alike(
  first: Form,
  second: Form,
  m: Matrix,
  n: Integer,
  primes: [Integer],
  one: List<Point>,
  other: List<Point>,
) {
  require determinant(m) == 1, substituted(first.exact(), m) == second.exact()
  require n.value() > 0, are_primes(primes)
  require solving.solve(first, n, primes).in_own_variables() == one,
    solving.solve(second, n, primes).in_own_variables() == other
  claim one.size == other.size and points.proper_count(one) == points.proper_count(other)

  theory.inverse_undoes(first.exact(), m)
  has_no_more(other, one, first.exact(), m, n.value())
  has_no_more(one, other, second.exact(), inverse(m), n.value())
}

proof fn has_no_more(sources: [Point], targets: [Point], f: Quadratic, m: Matrix, n: Int) {
  require determinant(m) == 1, has_every_solution(targets, f, n)
  require are_solutions(sources, substituted(f, m), n), are_in_order(sources)
  claim sources.size <= targets.size
    and points.proper_count(sources) <= points.proper_count(targets)

  counts_no_more(sources, targets, m)
}

// The change takes different points to different points, and proper ones to proper ones.
pub proof fn counts_no_more(sources: [Point], targets: [Point], m: Matrix) {
  require determinant(m) == 1, are_in_order(sources)
  require every point in sources { points.lists(targets, image(m, point.exact())) }
  claim sources.size <= targets.size
    and points.proper_count(sources) <= points.proper_count(targets)

  prove every point in sources {
    is_proper(point.exact()) == is_proper(image(m, point.exact()))
  } by {
    change_keeps_proper(m, point.exact())
  }

  are_no_more(sources, targets, m)
  (proper_sources, proper_targets) = (
    sources.filter(point => is_proper(point.exact())),
    targets.filter(point => is_proper(point.exact())),
  )
  are_no_more(proper_sources, proper_targets, m)
}

proof fn are_no_more(sources: [Point], targets: [Point], m: Matrix) {
  require determinant(m) == 1, are_in_order(sources)
  require every point in sources { points.lists(targets, image(m, point.exact())) }
  claim sources.size <= targets.size

  prove every point in sources { image(inverse(m), image(m, point.exact())) == point.exact() } by {
    image_is_undone(m, point.exact())
  }

  pigeonhole(sources, point => image(m, point.exact()), targets.map(point => point.exact()))
}

proof fn image_is_undone(m: Matrix, v: Vector) {
  require determinant(m) == 1
  claim image(inverse(m), image(m, v)) == v
}

proof fn change_keeps_proper(m: Matrix, v: Vector) {
  require determinant(m) == 1
  claim is_proper(v) == is_proper(image(m, v))
}

// For a prime, `solve` lists just the forms that `prime` does.
pub proof fn prime_lists_alike(
  discriminant: Integer,
  prime: Integer,
  primes: [Integer],
  limit: Size,
  list: List<Solutions>,
  outcome: representation.Outcome,
) {
  require is_prime(prime.value()), are_primes(primes)
  require survey.solve(discriminant, prime, primes, limit) == list,
    represent(discriminant, prime) == outcome
  claim every f: Quadratic { survey.lists(list, f) == outcome.lists(f) }

  (d, p) = (discriminant.value(), prime.value())
  prove every solutions in list { outcome.lists(solutions.form.exact()) } by {
    unfold survey.is_right(solutions, d, p, true)
    t = Taking {
      form: solutions.form.exact(),
      x: solutions.points[0].x.value(),
      y: solutions.points[0].y.value(),
    }

    prove is_class_of(t.form, d) and t.value() == p and outcome.lists(t.form)
  }

  if outcome is :represented(listed) {
    prove every found in listed { survey.lists(list, found.form.exact()) }
  }
}

// A form has a solution of the wanted kind just if its reduced form's list counts one.
pub proof fn reduced_form_counts_what_exists(short: [Point], f: Quadratic, n: Int, view: View) {
  require theory.is_positive_definite(f)
  require are_solutions(short, uniqueness.reduced(f), n),
    has_every_solution(short, uniqueness.reduced(f), n)
  claim counts_any(short, view) == any v: Vector { theory.solves(f, n, v) and view.wants(v) }

  m = uniqueness.reducing_change(f)
  if short.first_where(point => view.wants(point.exact())) is some(point) {
    // A listed point of the wanted kind stands for one of the form's own.
    v = image(m, point.exact())
    change_keeps_proper(m, point.exact())
    theory.substitution_keeps_values(f, m, point.exact().x, point.exact().y)
    prove theory.solves(f, n, v) and view.wants(v)
  }

  prove every v: Vector {
    if theory.solves(f, n, v) and view.wants(v) { counts_any(short, view) }
  } by {
    w = image(inverse(m), v)
    change_keeps_proper(inverse(m), v)
    image_is_undone(inverse(m), v)
    theory.substitution_keeps_values(f, m, w.x, w.y)
    prove points.lists(short, w)
  }
}

// A full answer for a discriminant counts a solution just if some class has one of the wanted kind.
pub proof fn counts_just_what_exists(list: [Solutions], d: Int, n: Int, view: View) {
  require every solutions in list { survey.is_right(solutions, d, n, true) }
  require every t: Taking {
    if is_class_of(t.form, d) and t.value() == n { survey.lists(list, t.form) }
  }

  claim list.any(solutions => counts_any(solutions.points, view)) == any t: Taking {
    is_class_of(t.form, d) and t.value() == n and view.wants(t.point())
  }

  prove every solutions in list {
    if counts_any(solutions.points, view) {
      any t: Taking {
        is_class_of(t.form, d) and t.value() == n and view.wants(t.point())
      }
    }
  } by {
    unfold survey.is_right(solutions, d, n, true)
    if solutions.points.first_where(point => view.wants(point.exact())) is some(point) {
      t = Taking { form: solutions.form.exact(), x: point.x.value(), y: point.y.value() }
      prove is_class_of(t.form, d) and t.value() == n and view.wants(t.point())
    }
  }

  prove every t: Taking {
    if is_class_of(t.form, d) and t.value() == n and view.wants(t.point()) {
      list.any(solutions => counts_any(solutions.points, view))
    }
  } by {
    if list.first_where(solutions => solutions.form.exact() == t.form) is some(solutions) {
      unfold survey.is_right(solutions, d, n, true)

      // The form is listed with all of its solutions, so this one is counted.
      prove points.lists(solutions.points, t.point())
    }
  }
}
