// Finds every reduced primitive form of a discriminant that takes a value, and where it does.
import big { Integer }
import ./euclid { divides_exactly, exact_quotient }
import ./forms { Form }
import ./lines { Modulus }
import ./points
import ./solving { Solutions }
import ./ways { Way, divides_conductor }

// Returns the forms in order, or none if they have more than `limit` solutions in all. `primes` has
// to have every prime of `n`.
pub fn solve(
  discriminant: Integer,
  n: Integer,
  primes: [Integer],
  limit: Size,
) -> List<Solutions>? {
  // Each way gives a point and its opposite, at least.
  var found = try primitive_ways(discriminant, n, primes, limit / 2)
  found.sort_with((one, other) => one.form.comes_before(other.form))

  var list = List<Solutions>(), start = 0
  while start < found.size {
    form = found[start].form
    var end = start + 1
    while end < found.size and found[end].form.has_same_coefficients(form) { end += 1 }
    list.push(Solutions { form, points: points.in_order(ways.all_points(found[start..end])) })

    start = end
  }

  if list.sum(solutions => solutions.points.size) > limit { none } else { list }
}

// Returns none if there are more ways than `room`. There can be billions, so that's found out
// before any are made.
fn primitive_ways(discriminant: Integer, n: Integer, primes: [Integer], room: Size) -> List<Way>? {
  prime = primes.first_where(
    p => divides_exactly(p, n) and divides_conductor(p, discriminant)
  ) else {
    found = ways.coprime_ways(discriminant, n, primes)
    return if found.size > room { none } else { found }
  }

  // Each way comes from one of a smaller discriminant, by a line on which that form isn't zero.
  square = prime.mul(prime)
  if not divides_exactly(square, n) { return [] }
  inner = exact_quotient(discriminant, square)
  zero_lines = Modulus.new(prime, inner).zero_lines(Form.principal(inner))
  inner_room = if prime.add_int(1 - zero_lines.size).to_int() is some(lifts) {
    room / lifts
  } else {
    0
  }

  below = try primitive_ways(inner, exact_quotient(n, square), primes, inner_room)
  if below.is_empty() { return [] }

  all_lines = lines.all(prime.to_int() else panic("a longer prime leaves no room"))
  below.flat_map(way => all_lines.filter_map(line => way.lifted(line, prime)))
}
