// Finds every reduced primitive form of a discriminant that takes a value, and where it does.
part proofs/survey

import big { Integer }
import ./divisors { divides, is_prime }
import ./euclid { divides_exactly, exact_quotient }
import ./forms { Form }
import ./laws { is_class_of }
import ./lines { Modulus }
import ./points { Point }
import ./takings { Taking }
import ./theory { Quadratic, Vector, is_primitive, precedes }
import ./ways { Way, are_primes, are_the_primitive_ways, divides_conductor }

// A form, and each point at which it takes some value.
pub data Solutions { form: Form, points: List<Point> }

// A reduced form of discriminant `d` that represents `n`. If N's factors are prime, it's
// primitive, and none of its solutions is left out.
pub spec fn is_right(solutions: Solutions, d: Int, n: Int, factors_are_prime: Bool) -> Bool {
  opaque

  (f, found) = (solutions.form.exact(), solutions.points)
  theory.is_reduced(f)
    and theory.discriminant(f) == d
    and found.size > 0
    and points.are_solutions(found, f, n)
    and points.are_in_order(found)
    and if factors_are_prime { is_primitive(f) and points.has_every_solution(found, f, n) }
}

// They're in strict order, so no form is listed twice.
pub spec fn are_in_order(list: [Solutions]) -> Bool {
  every j in 0..list.size {
    every i in 0..j { precedes(list[i].form.exact(), list[j].form.exact()) }
  }
}

pub spec fn lists(list: [Solutions], f: Quadratic) -> Bool {
  any solutions in list { solutions.form.exact() == f }
}

// Returns the forms in order, or none if they have more than `limit` solutions in all. `primes` has
// to have every prime of `n`.
pub fn solve(
  discriminant: Integer,
  n: Integer,
  primes: [Integer],
  limit: Size,
) -> List<Solutions>? {
  spec d = discriminant.value()
  claim if result is some(list) {
    are_in_order(list)
      and list.sum(solutions => solutions.points.size) <= limit
      and every solutions in list { is_right(solutions, d, n.value(), are_primes(primes)) }
  }

  claim if result is some(list) and are_primes(primes) {
    every t: Taking {
      if is_class_of(t.form, d) and t.value() == n.value() { lists(list, t.form) }
    }
  }

  // Each way gives a point and its opposite, at least.
  var found = try primitive_ways(discriminant, n, primes, limit / 2)
  spec unsorted = found
  found.sort_with((one, other) => one.form.comes_before(other.form))
  proof order_is_ignored(unsorted, found, d, n.value(), are_primes(primes))
  list = by_form(found)
  proof groups_are_right(list, found, d, n.value(), are_primes(primes))
  if list.sum(solutions => solutions.points.size) > limit { none } else { list }
}

fn by_form(sorted: [Way]) -> List<Solutions> {
  proved require is_sorted(sorted)
  claim are_groups(result, sorted, sorted.size)

  var list = List<Solutions>(), start = 0
  while start < sorted.size {
    // Each form so far has all of its ways, since the rest come later in the order.
    invariant 0 <= start <= sorted.size and are_groups(list, sorted, start)

    form = sorted[start].form
    var end = start + 1
    while end < sorted.size and not form.comes_before(sorted[end].form) { end += 1 }

    found = ways.all_points(sorted[start..end])
    spec unsorted = found
    solutions = Solutions { form, points: points.in_order(found) }
    proof one_more_group(list, solutions, unsorted, sorted, start, end)
    list.push(solutions)
    start = end
  }

  list
}

// Returns none if there are more ways than `room`. There can be billions, or each can be very
// long, so that's found out before any are made.
fn primitive_ways(discriminant: Integer, n: Integer, primes: [Integer], room: Size) -> List<Way>? {
  spec d = discriminant.value()
  claim if result is some(found) {
    are_the_primitive_ways(found, d, n.value(), are_primes(primes))
  }

  prime = primes.first_where(
    p => divides_exactly(p, n) and divides_conductor(p, discriminant)
  ) else {
    if ways.count_outside_conductor(discriminant, n, primes) > room { return none }
    return ways.ways_outside_conductor(discriminant, n, primes)
  }

  // Each way comes from one of a smaller discriminant, by a line on which that form isn't zero.
  square = prime.mul(prime)
  if not divides_exactly(square, n) {
    proof ways.one_factor_is_too_few([], d, n.value(), prime.value(), are_primes(primes))
    return []
  }

  inner = exact_quotient(discriminant, square)
  zero_lines = Modulus.new(prime, inner).zero_lines(Form.principal(inner))
  inner_room = if prime.add_int(1 - zero_lines.size).to_int() is some(lifts) {
    room / lifts
  } else {
    0
  }

  less = exact_quotient(n, square)
  below = try primitive_ways(inner, less, primes, inner_room)
  found = ways.lifts(below, prime)
  proof ways.lifts_are_all(
    below,
    found,
    inner.value(),
    less.value(),
    d,
    n.value(),
    prime.value(),
    are_primes(primes),
  )
  found
}
