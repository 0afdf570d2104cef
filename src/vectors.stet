// Lists of points as the claims see them, and why a change of variables keeps their counts. Such a
// list exists even if the program never makes it, as in a summary. None of this runs.
import ./bases
import ./points { Point, precedes }
import ./theory { Matrix, Quadratic, Vector, determinant, image, inverse, is_proper }

pub spec fn of(list: [Point]) -> [Vector] { list.map(point => point.exact()) }

// They're in strict order, so none is listed twice.
pub spec fn is_descending(list: [Vector]) -> Bool {
  every j in 0..list.size {
    every i in 0..j { precedes(list[i], list[j]) }
  }
}

// Each is a solution, and they're in order. If `is_whole`, none is left out.
pub spec fn is_solution_list(list: [Vector], f: Quadratic, n: Int, is_whole: Bool) -> Bool {
  is_descending(list) and (every v in list { theory.solves(f, n, v) }) and every v: Vector {
    if is_whole and theory.solves(f, n, v) { list.has(v) }
  }
}

pub spec fn proper_ones(list: [Vector]) -> [Vector] { list.filter(v => is_proper(v)) }

pub spec fn have_same_counts(one: [Vector], other: [Vector]) -> Bool {
  one.size == other.size and proper_ones(one).size == proper_ones(other).size
}

// The points that a change makes from these, in order.
pub spec fn images(sources: [Vector], m: Matrix) -> [Vector] {
  opaque

  claim is_descending(result)
  claim every v: Vector {
    result.has(v) == any source in sources { image(m, source) == v }
  }

  last = sources.last() else return []
  inserted(images(sources[..sources.size - 1], m), image(m, last))
}

spec fn inserted(list: [Vector], new: Vector) -> [Vector] {
  opaque

  claim if is_descending(list) { is_descending(result) }
  claim every v: Vector { result.has(v) == (list.has(v) or v == new) }

  list.filter(v => precedes(v, new)) + [new] + list.filter(v => precedes(new, v))
}

// There's only one way to put some points in order.
proof fn members_decide(one: [Vector], other: [Vector]) {
  require is_descending(one), is_descending(other), every v: Vector { one.has(v) == other.has(v) }
  claim one == other

  // Two strictly sorted lists with the same members are equal.
  same_members_sorted(one, other, (v, w) => precedes(v, w))
}

pub proof fn images_are_exact(found: [Point], sources: [Point], m: Matrix) {
  require points.are_in_order(found), bases.are_images(found, sources, m)
  claim of(found) == images(of(sources), m)

  members_decide(of(found), images(of(sources), m))
}

pub proof fn proper_points_are_exact(list: [Point]) {
  claim of(list.filter(point => is_proper(point.exact()))) == proper_ones(of(list))

  if list.size > 0 { proper_points_are_exact(list[..list.size - 1]) }
}

pub proof fn images_keep_proper_ones(sources: [Vector], m: Matrix) {
  require determinant(m) == 1
  claim images(proper_ones(sources), m) == proper_ones(images(sources, m))

  // A common factor of a point divides its image too, and the change can be undone.
  prove every v in sources { is_proper(v) == is_proper(image(m, v)) } by {
    change_keeps_proper(m, v)
  }

  members_decide(images(proper_ones(sources), m), proper_ones(images(sources, m)))
}

pub proof fn change_keeps_counts(sources: [Vector], m: Matrix) {
  require determinant(m) == 1, is_descending(sources)
  claim have_same_counts(sources, images(sources, m))

  // Count the whole list, and then its proper ones.
  change_keeps_size(sources, m)
  change_keeps_size(proper_ones(sources), m)
  images_keep_proper_ones(sources, m)
}

proof fn change_keeps_size(sources: [Vector], m: Matrix) {
  require determinant(m) == 1, is_descending(sources)
  claim images(sources, m).size == sources.size

  targets = images(sources, m)

  // The change can be undone, so different points have different images.
  prove every v in sources { image(inverse(m), image(m, v)) == v }
  pigeonhole(sources, v => image(m, v), targets)
  pigeonhole(targets, v => v, sources.map(v => image(m, v)))
}

// A change takes the solutions of the form that it makes to those of `f`.
pub proof fn images_solve(sources: [Vector], f: Quadratic, m: Matrix, n: Int, is_whole: Bool) {
  require determinant(m) == 1, is_solution_list(sources, theory.substituted(f, m), n, is_whole)
  claim is_solution_list(images(sources, m), f, n, is_whole)

  prove every v in sources { theory.solves(f, n, image(m, v)) }

  prove every v: Vector {
    if is_whole and theory.solves(f, n, v) { images(sources, m).has(v) }
  } by {
    source = image(inverse(m), v)
    image_is_undone(inverse(m), v)
    prove sources.has(source)
  }
}

pub proof fn whole_lists_are_equal(one: [Vector], other: [Vector], f: Quadratic, n: Int) {
  require is_solution_list(one, f, n, true), is_solution_list(other, f, n, true)
  claim one == other
}

proof fn image_is_undone(m: Matrix, v: Vector) {
  require determinant(m) == 1
  claim image(inverse(m), image(m, v)) == v
}

proof fn change_keeps_proper(m: Matrix, v: Vector) {
  require determinant(m) == 1
  claim is_proper(v) == is_proper(image(m, v))
}
