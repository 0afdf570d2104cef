// Why `solve` says yes just when there is a solution of the kind that was asked for.
part of commands

proof fn list_counts_what_exists(found: [theory.Vector], f: theory.Quadratic, n: Int, view: View) {
  require vectors.is_solution_list(found, f, n, is_whole: true)
  claim (view.counted(found).size > 0)
    == any v: theory.Vector { theory.solves(f, n, v) and view.wants(v) }
}

// A full answer for a discriminant counts a solution just if some class has one of the wanted kind.
proof fn classes_count_what_exists(list: [Solutions], d: Int, n: Int, view: View) {
  require every solutions in list { survey.is_right(solutions, d, n, true) }
  require every t: Taking {
    if is_class_of(t.form, d) and t.value() == n { survey.lists(list, t.form) }
  }

  claim list.any(solutions => view.counted(vectors.of(solutions.points)).size > 0)
    == any t: Taking {
      is_class_of(t.form, d) and t.value() == n and view.wants(t.point())
    }

  prove every solutions in list {
    if view.counted(vectors.of(solutions.points)).size > 0 {
      any t: Taking {
        is_class_of(t.form, d) and t.value() == n and view.wants(t.point())
      }
    }
  } by {
    unfold survey.is_right(solutions, d, n, true)
    if solutions.points.first_where(point => view.wants(point.exact())) is some(point) {
      t = Taking { form: solutions.form.exact(), x: point.x.value(), y: point.y.value() }
      prove is_class_of(t.form, d) and t.value() == n and view.wants(t.point())
    }
  }

  prove every t: Taking {
    if is_class_of(t.form, d) and t.value() == n and view.wants(t.point()) {
      list.any(solutions => view.counted(vectors.of(solutions.points)).size > 0)
    }
  } by {
    if list.first_where(solutions => solutions.form.exact() == t.form) is some(solutions) {
      unfold survey.is_right(solutions, d, n, true)

      // The form is listed with all of its solutions, so this one is counted.
      prove points.lists(solutions.points, t.point())
    }
  }
}
