// Finds the ways in which the forms of a discriminant take a value.
//
// A way is a reduced form and a point. Two that a change of variables connects count as the same.
// There's one way to take the value 1, and the others are built from it a prime at a time: on a
// line where p divides a form, that form is p times a neighbor of the same discriminant. Each step
// is reduced, so only the points grow long.
part proofs/lifts, proofs/ways

import big { Integer }
import ./changes { Change }
import ./divisors { divides, is_prime, quotient }
import ./euclid { divides_exactly, exact_quotient, modulo }
import ./factoring
import ./forms { Form }
import ./lines { Modulus }
import ./points { Point }
import ./primes { kronecker }
import ./reduction { reduce }
import ./takings { Taking, are_alike, is_in_conductor, leads_to, turns }
import ./theory { Matrix, Quadratic, Vector, determinant, divides_point, is_primitive }
import ./uniqueness

pub data Way { form: Form, point: Point }

pub spec fn Way.exact(self) -> Taking {
  opaque
  Taking { form: @form.exact(), x: @point.x.value(), y: @point.y.value() }
}

// Each is a reduced form of discriminant `d`, at a point where it takes the value `n`.
pub spec fn are_right(ways: [Way], d: Int, n: Int) -> Bool {
  opaque
  every way in ways {
    way.exact().is_of(d, n) and theory.is_reduced(way.exact().form)
  }
}

pub spec fn are_primitive(ways: [Way]) -> Bool {
  opaque
  every way in ways { is_primitive(way.exact().form) }
}

pub spec fn covers(ways: [Way], t: Taking) -> Bool {
  opaque
  any way in ways { are_alike(way.exact(), t) }
}

// Some change of variables leaves the reduced form as it is, and moves its point to `v`.
pub spec fn is_symmetric(t: Taking, v: Vector) -> Bool {
  opaque
  theory.is_reduced(t.form) and are_alike(t, Taking { form: t.form, x: v.x, y: v.y })
}

pub spec fn are_points_of(found: [Point], ways: [Way]) -> Bool {
  opaque
  (every point in found {
    any way in ways {
      theory.solves(way.exact().form, way.exact().value(), point.exact())
    }
  })
    and every way in ways {
      every v: Vector {
        if is_symmetric(way.exact(), v) { points.lists(found, v) }
      }
    }
}

// They're right. If N's factors are prime, they're also primitive, and no primitive way is left
// out.
pub spec fn are_the_primitive_ways(ways: [Way], d: Int, n: Int, factors_are_prime: Bool) -> Bool {
  are_right(ways, d, n)
    and if factors_are_prime {
      are_primitive(ways) and every t: Taking {
        if t.is_of(d, n) and is_primitive(t.form) { covers(ways, t) }
      }
    }
}

// The factors that were found for N really are primes. That isn't proved, since they've only passed
// the Baillie-PSW test, so each claim that no solution is left out supposes it. The lemmas here and
// in solving.stet and survey.stet are told whether it holds, by `factors_are_prime`.
pub spec fn are_primes(primes: [Integer]) -> Bool {
  every p in primes { is_prime(p.value()) }
}

// Returns each way to take the value `n`. `primes` has to have every prime of `n`, and none of
// those may divide the conductor. The work is least if the smallest is first.
pub fn ways_outside_conductor(discriminant: Integer, n: Integer, primes: [Integer]) -> List<Way> {
  spec d = discriminant.value()
  claim are_right(result, d, n.value())
  claim if are_primes(primes) {
    are_primitive(result) and every t: Taking {
      if t.is_of(d, n.value()) { covers(result, t) }
    }
  }

  ways_by_primes(discriminant, n, primes.filter(p => not divides_conductor(p, discriminant)))
}

// Returns how many ways `ways_outside_conductor` finds, by Dirichlet's formula, without making any.
pub fn count_outside_conductor(discriminant: Integer, n: Integer, primes: [Integer]) -> Int {
  var count = 1
  for prime in primes {
    (times, _) = factoring.without_prime(n, prime)
    symbol = kronecker(discriminant, prime)
    if symbol > 0 { count *= times + 1 }
    if symbol < 0 and times % 2 == 1 { return 0 }
  }

  count
}

fn ways_by_primes(discriminant: Integer, n: Integer, primes: [Integer]) -> List<Way> {
  spec d = discriminant.value()
  proved require every p in primes { not is_in_conductor(p.value(), d) }
  claim are_right(result, d, n.value())
  claim if are_primes(primes) {
    are_primitive(result) and every t: Taking {
      if t.is_of(d, n.value()) { covers(result, t) }
    }
  }

  [prime, ..] = primes else {
    if n.to_int() != 1 { panic("a number is a product of its primes") }
    return ways_for_one(discriminant)
  }

  // Every way is a power of the prime times a way whose point it doesn't divide.
  (largest_scale, rest) = without_squares(n, prime)
  spec p = prime.value()
  spec factors_are_prime = are_primes(primes)
  spec var value = rest.value()
  modulus = Modulus.new(prime, discriminant)
  var layer: List<Way> = if not divides_exactly(prime, rest) {
    ways_by_primes(discriminant, rest, primes[1..])
  } else if modulus.root is none {
    // No way has a neighbor, so those for the other primes, which may be many, aren't made.
    proof inert_layer_is_empty([], modulus, d, value, factors_are_prime)
    []
  } else {
    less = exact_quotient(rest, prime)
    below = ways_by_primes(discriminant, less, primes[1..])
    above = neighbors(below, modulus)
    proof next_layer(below, above, d, less.value(), p, factors_are_prime)
    above
  }

  var found = List<Way>(), scale = largest_scale
  proof nothing_is_divisible(found, d, n.value(), scale.value(), value, p, factors_are_prime)
  while scale.to_int() != 1 {
    invariant scale.value() > 0 and n.value() == scale.value() * scale.value() * value

    // The layer has each way for `value` whose point the prime doesn't divide.
    invariant is_layer(layer, d, value, p, factors_are_prime)

    // Each way for `n` whose point a higher power than `scale` divides has been found.
    invariant has_multiples(found, d, n.value(), scale.value() * p, factors_are_prime)

    more = scaled(layer, scale)
    proof one_more_layer(
      found,
      layer,
      more,
      d,
      n.value(),
      value,
      scale.value(),
      p,
      factors_are_prime,
    )
    found.append(more)

    between = neighbors(layer, modulus)
    proof next_layer(layer, between, d, value, p, factors_are_prime)
    layer = neighbors(between, modulus)
    proof next_layer(between, layer, d, value * p, p, factors_are_prime)
    spec value = value * p * p
    scale = exact_quotient(scale, prime)
  }

  proof one_more_layer(found, layer, layer, d, n.value(), value, 1, p, factors_are_prime)
  found + layer
}

// Returns true if the discriminant is the prime's square times another.
pub fn divides_conductor(prime: Integer, discriminant: Integer) -> Bool {
  require prime.sign() > 0
  claim result == is_in_conductor(prime.value(), discriminant.value())

  square = prime.mul(prime)
  proof takings.conductor_by_residue(prime.value(), discriminant.value())
  if not divides_exactly(square, discriminant) { return false }
  inner = exact_quotient(discriminant, square)
  prove inner.value() == quotient(discriminant.value(), square.value())
  modulo(inner, Integer.from_int(4)).to_int() is some(0 | 1)
}

// Writes `n` as the square of a power of the prime, times a number that has the prime at most once.
fn without_squares(n: Integer, prime: Integer) -> (Integer, Integer) {
  require prime.sign() > 0
  claim result.0.value() > 0 and n.value() == result.0.value() * result.0.value() * result.1.value()
  claim not divides(prime.value() * prime.value(), result.1.value())

  square = prime.mul(prime)
  var scale = Integer.from_int(1), rest = n
  while divides_exactly(square, rest) {
    invariant scale.value() > 0 and n.value() == scale.value() * scale.value() * rest.value()

    (scale, rest) = (scale.mul(prime), exact_quotient(rest, square))
  }

  (scale, rest)
}

fn ways_for_one(discriminant: Integer) -> List<Way> {
  spec d = discriminant.value()
  claim are_right(result, d, 1) and are_primitive(result)
  claim every t: Taking {
    if t.is_of(d, 1) { covers(result, t) }
  }

  way = Way { form: Form.principal(discriminant), point: Point.of(1, 0) }
  prove way.exact() == Taking { form: theory.principal(d), x: 1, y: 0 }
  proof unfold is_primitive(theory.principal(d))
  prove every t: Taking {
    if t.is_of(d, 1) { are_alike(way.exact(), t) }
  } by {
    takings.value_one_is_principal(t, d)
  }

  [way]
}

fn scaled(ways: [Way], k: Integer) -> List<Way> {
  claim are_scaled(result, ways, k.value())

  ways.map(way => Way { form: way.form, point: way.point.times(k) })
}

// Returns the points of some ways that have the same form.
pub fn all_points(ways: [Way]) -> List<Point> {
  claim are_points_of(result, ways)

  var found = List<Point>()
  for way in ways { found.append(way.points()) }

  found
}

// Returns all of the form's points that make this same way. Only a multiple of x² + y² or of
// x² + xy + y² has more than two.
fn Way.points(self) -> List<Point> {
  claim points.are_solutions(result, @exact().form, @exact().value())
  claim every v: Vector {
    if is_symmetric(@exact(), v) { points.lists(result, v) }
  }

  prove every v: Vector {
    if is_symmetric(@exact(), v) { is_turned(@exact(), v) }
  } by {
    symmetric_is_turned(@exact(), v)
  }

  (x, y) = (@point.x, @point.y)
  has_equal_ends = @form.a.compare(@form.c) == 0
  found: List<Point> = if has_equal_ends and @form.b.is_zero() {
    quarter = Point { x: y.neg(), y: x }
    [@point.opposite(), quarter.opposite(), @point, quarter]
  } else if has_equal_ends and @form.b.compare(@form.a) == 0 {
    (ahead, behind) = (Point { x: y.neg(), y: x.add(y) }, Point { x: x.add(y), y: x.neg() })
    [@point.opposite(), ahead.opposite(), behind.opposite(), @point, ahead, behind]
  } else {
    [@point.opposite(), @point]
  }

  proof turned_are_solutions(@exact(), found)
  found
}

// Multiplies the value by the prime, and leaves out the ways whose points it would divide.
fn neighbors(ways: [Way], modulus: Modulus) -> List<Way> {
  spec p = modulus.prime.value()
  proved require every way in ways { modulus.suits(theory.discriminant(way.exact().form)) }
  claim are_neighbors(result, ways, p)

  var found = List<Way>()
  for i, way in ways {
    more = way.neighbors(modulus)
    proof more_neighbors(found, more, ways[..i], way, p)
    found.append(more)
  }

  found
}

fn Way.neighbors(self, modulus: Modulus) -> List<Way> {
  spec p = modulus.prime.value()
  proved require modulus.suits(theory.discriminant(@exact().form))
  claim every way in result { is_neighbor(way.exact(), @exact(), p) }
  claim every t: Taking {
    if is_wanted(t, @exact(), p) { covers(result, t) }
  }

  zero_lines = modulus.zero_lines(@form)
  var found = List<Way>()
  for i, line in zero_lines {
    invariant every t: Taking {
      if not divides_point(p, t.point())
          and any done in zero_lines[..i] { is_along(done.exact(), @exact(), t, p, p) } {
        any way in found { are_alike(way.exact(), t) }
      }
    }

    if @neighbor(line, modulus.prime) is some(way) { found.push(way) }
  }

  prove every t: Taking {
    if is_wanted(t, @exact(), p) {
      any line in zero_lines { is_along(line.exact(), @exact(), t, p, p) }
    }
  } by {
    neighbor_is_on_zero_line(@exact(), t, zero_lines, p)
  }

  found
}

fn Way.neighbor(self, line: Change, prime: Integer) -> Way? {
  spec p = prime.value()
  claim if result is some(way) { is_neighbor(way.exact(), @exact(), p) }
  claim every t: Taking {
    if is_along(line.exact(), @exact(), t, p, p) and not divides_point(p, t.point()) {
      result is some(way) and are_alike(way.exact(), t)
    }
  }

  point = @point.after(line)
  if divides_exactly(prime, point.x) {
    prove every t: Taking {
      if is_along(line.exact(), @exact(), t, p, p) { divides_point(p, t.point()) }
    } by {
      step_keeps_divisor(line.exact(), @exact(), t, p)
    }

    return none
  }

  next = Way {
    form: @form.after(line).neighbor(prime),
    point: Point { x: point.x, y: point.y.mul(prime) },
  }

  way = next.reduced()
  prove is_step(line.exact(), @exact(), next.exact(), p, p)
  proof step_gives_neighbor(line.exact(), @exact(), next.exact(), way.exact(), p)
  prove every t: Taking {
    if is_along(line.exact(), @exact(), t, p, p) { are_alike(way.exact(), t) }
  } by {
    step_is_alike(line.exact(), @exact(), next.exact(), t, p, p)
    takings.leads_on(way.exact(), next.exact(), t, 1, 1, 1, 1)
  }

  way
}

// Restricts each primitive form to every line that leaves it primitive. That multiplies both the
// discriminant and the value by the prime's square.
pub fn lifts(ways: [Way], prime: Integer) -> List<Way> {
  spec p = prime.value()
  claim are_lifts(result, ways, p)

  if ways.is_empty() { return [] }
  all_lines = lines.all(prime.to_int() else panic("there's room for the lifts"))
  var found = List<Way>()
  for i, way in ways {
    more = way.lifts(all_lines, prime)
    proof more_lifts(found, more, ways[..i], way, all_lines, p)
    found.append(more)
  }

  found
}

fn Way.lifts(self, some_lines: [Change], prime: Integer) -> List<Way> {
  spec p = prime.value()
  claim every way in result { is_lift(way.exact(), @exact(), p) }
  claim every t: Taking {
    if is_primitive(t.form)
        and any line in some_lines { is_along(line.exact(), @exact(), t, p, 1) } {
      covers(result, t)
    }
  }

  var found = List<Way>()
  for line in some_lines {
    if @lift(line, prime) is some(way) { found.push(way) }
  }

  found
}

fn Way.lift(self, line: Change, prime: Integer) -> Way? {
  spec p = prime.value()
  claim if result is some(way) { is_lift(way.exact(), @exact(), p) }
  claim every t: Taking {
    if is_along(line.exact(), @exact(), t, p, 1) and is_primitive(t.form) {
      result is some(way) and are_alike(way.exact(), t)
    }
  }

  (form, point) = (@form.after(line), @point.after(line))
  if divides_exactly(prime, form.c) {
    prove every t: Taking {
      if is_along(line.exact(), @exact(), t, p, 1) { not is_primitive(t.form) }
    } by {
      zero_line_is_not_primitive(line.exact(), @exact(), t, p)
    }

    return none
  }

  next = Way { form: form.stretched(prime), point: Point { x: point.x, y: point.y.mul(prime) } }
  way = next.reduced()
  prove is_step(line.exact(), @exact(), next.exact(), p, 1)
  proof step_gives_lift(line.exact(), @exact(), next.exact(), way.exact(), p)
  prove every t: Taking {
    if is_along(line.exact(), @exact(), t, p, 1) { are_alike(way.exact(), t) }
  } by {
    step_is_alike(line.exact(), @exact(), next.exact(), t, p, 1)
    takings.leads_on(way.exact(), next.exact(), t, 1, 1, 1, 1)
  }

  way
}

fn Way.reduced(self) -> Way {
  claim are_alike(result.exact(), @exact()) and are_alike(@exact(), result.exact())
  claim theory.is_reduced(result.exact().form)

  reduction = reduce(@form)
  spec m = reduction.change.exact()
  way = Way { form: reduction.form, point: @point.after(reduction.change) }
  proof takings.change_is_alike(@exact(), m)
  way
}
