// Finds every solution of f(x, y) = n for one form.
part proofs/solving

import big { Integer }
import ./bases { Basis, are_images }
import ./changes { Change }
import ./divisors { divides, is_prime, quotient }
import ./euclid { divides_exactly, exact_quotient }
import ./forms { Form }
import ./lines { Modulus }
import ./points { Point, are_in_order, are_solutions, has_every_solution }
import ./reduction { reduce }
import ./theory { Matrix, Quadratic, Vector, image, solves }
import ./uniqueness
import ./vectors
import ./views { View }
import ./ways { are_primes }

// The equation form(X, Y) = n, where the basis says what (X, Y) stands for.
data Equation { form: Form, n: Integer, basis: Basis }

// A form's solutions, in the variables of its reduced form. They're short there, however long the
// form is, and have the same counts. They're sorted there too, which rules out a repeat, so that
// they can be counted and refused before any long one is made.
pub type ReducedPoints { short: List<Point>, change: Change }
  claim are_in_order(@short)

// The solutions in the form's own variables.
pub spec fn ReducedPoints.exact(self) -> [Vector] {
  vectors.images(vectors.of(@short), @change.exact())
}

pub fn ReducedPoints.count(self) -> Size {
  claim result == @exact().size

  proof vectors.change_keeps_counts(vectors.of(@short), @change.exact())
  @short.size
}

// Returns the solutions that a view counts. Putting them in a long form's own variables is most of
// the work, so that's only done if they're to be listed.
pub fn ReducedPoints.shown(take self, view: View) -> List<Point> {
  spec m = (old self).change.exact()
  claim view.shows_alike(vectors.of(result), view.counted((old self).exact()))

  var counted = take @short
  proof vectors.images_keep_proper_ones(vectors.of(counted), m)
  view.keep_counted(edit counted)
  proof vectors.change_keeps_counts(vectors.of(counted), m)
  if not view.with_points { return counted }

  spec sources = counted
  listed = Basis.of(@change).images(counted)
  proof vectors.images_are_exact(listed, sources, m)
  listed
}

// `primes` has to have every prime of `n`.
pub fn solve(form: Form, n: Integer, primes: [Integer]) -> ReducedPoints {
  spec f = form.exact()
  require n.sign() > 0
  claim vectors.is_solution_list(result.exact(), f, n.value(), is_whole: are_primes(primes))

  reduction = reduce(form)
  short = solve_reduced(reduction.form, n, primes)
  spec m = reduction.change.exact()
  proof vectors.images_solve(vectors.of(short), f, m, n.value(), are_primes(primes))
  ReducedPoints { short, change: reduction.change }
}

fn solve_reduced(form: Form, n: Integer, primes: [Integer]) -> List<Point> {
  spec f = form.exact()
  proved require theory.is_reduced(f), n.sign() > 0
  claim are_solutions(result, f, n.value()) and are_in_order(result)
  claim if are_primes(primes) { has_every_solution(result, f, n.value()) }

  var equation = Equation { form, n, basis: Basis.of(Change.identity()) }
  spec factors_are_prime = are_primes(primes)
  proof starts_as_given(equation.exact(), factors_are_prime)

  // This keeps the coefficients short from here on, since a reduced form is at least c off the
  // axis.
  if n.compare(equation.form.c) < 0 {
    found = equation.on_axis()
    spec sources = found
    answer = equation.basis.images(found)
    proof maps_back(equation.exact(), sources, answer, f, n.value(), factors_are_prime)
    return answer
  }

  for prime in primes {
    invariant equation.exact().stands_for(f, n.value(), factors_are_prime)

    while equation.narrowed(prime) is some(next) { equation = next }
  }

  coprime = equation.reduced()
  found = coprime.among_ways(primes)
  spec sources = found
  answer = coprime.basis.images(found)
  proof maps_back(coprime.exact(), sources, answer, f, n.value(), factors_are_prime)
  answer
}

// Returns the solutions for a reduced form whose discriminant is coprime to n.
fn Equation.among_ways(self, primes: [Integer]) -> List<Point> {
  proved require theory.is_reduced(@exact().form)
  claim are_solutions(result, @exact().form, @exact().n)
  claim if are_primes(primes) { has_every_solution(result, @exact().form, @exact().n) }

  all = ways.ways_outside_conductor(@form.discriminant(), @n, primes)
  own = all.filter(way => way.form.has_same_coefficients(@form))
  found = ways.all_points(own)
  proof ways.points_are_solutions(found, own, all, @form.exact(), @n.value())
  found
}

// Returns the solutions that have Y = 0.
fn Equation.on_axis(self) -> List<Point> {
  spec f = @exact().form
  spec n = @exact().n
  proved require theory.is_reduced(f), n < f.c
  claim are_solutions(result, f, n) and has_every_solution(result, f, n)

  division = @n.div_rem_floor(@form.a) else panic("a is positive")
  point = Point { x: square_root(division.quotient), y: Integer.from_int(0) }
  prove every v: Vector {
    if solves(f, n, v) {
      v.y == 0 and (v.x == point.x.value() or v.x == -point.x.value())
    }
  } by {
    uniqueness.least_values(f, v.x, v.y)
    root_is_exact(f.a, v.x, division.quotient.value(), division.remainder.value(), point.x.value())
  }

  if @form.value_at(point.x, point.y).compare(@n) != 0 { return [] }
  [point, point.opposite()]
}

// Rounds down. The library doesn't prove its root, so this checks it.
fn square_root(n: Integer) -> Integer {
  claim result.value() >= 0
  claim result.value() * result.value() <= n.value() < (result.value() + 1) * (result.value() + 1)

  root = n.magnitude.sqrt().to_integer()
  excess = n.sub(root.mul(root))
  if excess.sign() < 0 or excess.compare(root.mul_int(2)) > 0 {
    panic("a square root is rounded down")
  }

  root
}

// Takes a prime out of n, if it also divides the discriminant, and keeps the same solutions.
// They're all on one line, so there's no search, however many square roots the discriminant has
// modulo n.
fn Equation.narrowed(self, prime: Integer) -> Equation? {
  spec p = prime.value()
  claim if result is some(next) { next.exact().narrows(@exact(), is_prime(p)) }

  discriminant = @form.discriminant()
  if not divides_exactly(prime, @n) or not divides_exactly(prime, discriminant) { return none }

  n = exact_quotient(@n, prime)
  if @form.divided(prime) is some(form) {
    next = Equation { ..self, form, n }
    proof division_narrows(next.exact(), @exact(), p)
    return next
  }

  [line] = Modulus.new(prime, discriminant).zero_lines(@form)
    else panic("a prime of the discriminant gives one line")
  aligned = @after(line)
  next = Equation {
    form: aligned.form.neighbor(prime),
    n,
    basis: Basis { first: aligned.basis.first.times(prime), second: aligned.basis.second },
  }

  proof line_narrows(next.exact(), @exact(), line.exact(), p)
  next
}

fn Equation.reduced(self) -> Equation {
  claim result.exact().narrows(@exact(), true) and theory.is_reduced(result.exact().form)

  change = reduce(@form).change
  proof change_narrows(@exact(), change.exact())
  @after(change)
}

fn Equation.after(self, change: Change) -> Equation {
  claim result.exact() == @exact().after(change.exact())

  Equation {
    form: @form.after(change),
    n: @n,
    basis: Basis {
      first: @basis.point_at(change.p, change.r),
      second: @basis.point_at(change.q, change.s),
    },
  }
}
