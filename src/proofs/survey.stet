// Why sorting the ways, and gathering those of each form, gives every form all of its solutions.
part of survey

spec fn is_sorted(sorted: [Way]) -> Bool {
  opaque
  every j in 0..sorted.size {
    every i in 0..j { not precedes(sorted[j].form.exact(), sorted[i].form.exact()) }
  }
}

// The forms have the same place in the order.
spec fn ties(f: Quadratic, g: Quadratic) -> Bool { f.a == g.a and f.b == g.b }

spec data Span { start: Int, end: Int }

// The span has just the ways that tie with the form, and those give its points.
spec fn is_group_at(solutions: Solutions, sorted: [Way], span: Span) -> Bool {
  opaque
  0 <= span.start < span.end <= sorted.size
    and solutions.form.exact() == sorted[span.start].form.exact()
    and (every i in 0..sorted.size {
      ties(sorted[i].form.exact(), solutions.form.exact()) == (span.start <= i < span.end)
    })
    and ways.are_points_of(solutions.points, sorted[span.start..span.end])
    and points.are_in_order(solutions.points)
}

spec fn is_group(solutions: Solutions, sorted: [Way]) -> Bool {
  opaque
  any span: Span { is_group_at(solutions, sorted, span) }
}

// The list has a group for each of the ways before `end`, and for no later one.
spec fn are_groups(list: [Solutions], sorted: [Way], end: Int) -> Bool {
  opaque
  0 <= end <= sorted.size
    and are_in_order(list)
    and (every solutions in list { is_group(solutions, sorted) })
    and (every i in 0..end {
      any solutions in list { ties(sorted[i].form.exact(), solutions.form.exact()) }
    })
    and every solutions in list {
      every i in end..sorted.size { precedes(solutions.form.exact(), sorted[i].form.exact()) }
    }
}

proof fn order_is_ignored(unsorted: [Way], sorted: [Way], d: Int, n: Int, factors_are_prime: Bool) {
  require are_the_primitive_ways(unsorted, d, n, factors_are_prime),
    is_permutation(sorted, unsorted)
  claim are_the_primitive_ways(sorted, d, n, factors_are_prime)
}

proof fn one_more_group(
  list: [Solutions],
  next: Solutions,
  found: [Point],
  sorted: [Way],
  start: Int,
  end: Int,
) {
  require 0 <= start < end <= sorted.size, is_sorted(sorted), are_groups(list, sorted, start)
  require next.form.exact() == sorted[start].form.exact()
  require every i in start..end { not precedes(next.form.exact(), sorted[i].form.exact()) }
  require end == sorted.size or precedes(next.form.exact(), sorted[end].form.exact())
  require ways.are_points_of(found, sorted[start..end]), points.are_in_order(next.points)
  require every v: Vector { points.lists(next.points, v) == points.lists(found, v) }
  claim are_groups(list + [next], sorted, end)

  f = next.form.exact()
  prove every i in 0..start { precedes(sorted[i].form.exact(), f) }
  prove every i in start..end { ties(sorted[i].form.exact(), f) }
  prove every i in end..sorted.size { precedes(f, sorted[i].form.exact()) }
  prove every point in next.points { points.lists(found, point.exact()) }

  prove is_group_at(next, sorted, Span { start, end })
}

proof fn group_is_right(
  solutions: Solutions,
  sorted: [Way],
  span: Span,
  d: Int,
  n: Int,
  factors_are_prime: Bool,
) {
  require is_group_at(solutions, sorted, span),
    are_the_primitive_ways(sorted, d, n, factors_are_prime)
  claim is_right(solutions, d, n, factors_are_prime)

  (f, own, first) =
    (solutions.form.exact(), sorted[span.start..span.end], sorted[span.start].exact())
  prove first.form == f and first.is_of(d, n) and theory.is_reduced(f)
  prove every i in span.start..span.end {
    sorted[i].exact().form == f and sorted[i].exact().value() == n
  } by {
    theory.two_coefficients_decide(f, sorted[i].exact().form)
  }

  ways.points_are_solutions(solutions.points, own, sorted, f, n)
  takings.change_is_alike(first, theory.shift(0))
  prove ways.is_symmetric(own[0].exact(), first.point())
}

proof fn groups_are_right(
  list: [Solutions],
  sorted: [Way],
  d: Int,
  n: Int,
  factors_are_prime: Bool,
) {
  require are_groups(list, sorted, sorted.size),
    are_the_primitive_ways(sorted, d, n, factors_are_prime)
  claim are_in_order(list)
    and every solutions in list { is_right(solutions, d, n, factors_are_prime) }
  claim every t: Taking {
    if factors_are_prime and is_class_of(t.form, d) and t.value() == n { lists(list, t.form) }
  }

  prove every solutions in list { is_right(solutions, d, n, factors_are_prime) } by {
    prove every span: Span {
      if is_group_at(solutions, sorted, span) { is_right(solutions, d, n, factors_are_prime) }
    } by {
      group_is_right(solutions, sorted, span, d, n, factors_are_prime)
    }
  }

  prove every t: Taking {
    if factors_are_prime and is_class_of(t.form, d) and t.value() == n { lists(list, t.form) }
  } by {
    prove every way in sorted {
      if takings.are_alike(way.exact(), t) { way.form.exact() == t.form }
    } by {
      takings.reduced_alike_are_equal(way.exact(), t)
    }

    prove every solutions in list {
      if ties(t.form, solutions.form.exact()) { t.form == solutions.form.exact() }
    }
  }
}
