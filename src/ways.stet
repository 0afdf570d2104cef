// Finds the ways in which the forms of a discriminant take a value.
//
// A way is a reduced form and a point. Two that a change of variables connects count as the same.
// There's one way to take the value 1, and the others are built from it a prime at a time: on a
// line where p divides a form, that form is p times a neighbor of the same discriminant. Each step
// is reduced, so only the points grow long.
import big { Integer }
import ./changes { Change }
import ./euclid { divides_exactly, exact_quotient }
import ./forms { Form }
import ./lines { Modulus }
import ./points { Point }
import ./reduction { reduce }

pub data Way { form: Form, point: Point }

// Returns each way to take the value `n`. `primes` has to have every prime of `n`, and none of them
// may divide the conductor. The work is least if the smallest is first.
pub fn coprime_ways(discriminant: Integer, n: Integer, primes: [Integer]) -> List<Way> {
  [prime, ..] = primes else {
    if n.to_int() != 1 { panic("a number is a product of its primes") }
    return [Way { form: Form.principal(discriminant), point: Point.of(1, 0) }]
  }

  // Every way is a power of the prime times a way whose point it doesn't divide.
  square = prime.mul(prime)
  var scale = Integer.from_int(1), rest = n
  while divides_exactly(square, rest) {
    (scale, rest) = (scale.mul(prime), exact_quotient(rest, square))
  }

  modulus = Modulus.new(prime, discriminant)
  var layer = if divides_exactly(prime, rest) {
    neighbors(coprime_ways(discriminant, exact_quotient(rest, prime), primes[1..]), modulus)
  } else {
    coprime_ways(discriminant, rest, primes[1..])
  }

  var found = List<Way>()
  while scale.to_int() != 1 {
    found.append(layer.map(way => Way { form: way.form, point: way.point.times(scale) }))
    layer = neighbors(neighbors(layer, modulus), modulus)
    scale = exact_quotient(scale, prime)
  }

  found + layer
}

// Returns all of the form's points that make this same way. Only a multiple of x² + y² or of
// x² + xy + y² has more than two.
pub fn Way.points(self) -> List<Point> {
  (form, x, y) = (@form, @point.x, @point.y)
  var found: List<Point> = [@point]
  if form.a.compare(form.c) == 0 {
    if form.b.is_zero() {
      found.push(Point { x: y.neg(), y: x })
    } else if form.b.compare(form.a) == 0 {
      found.push(Point { x: y.neg(), y: x.add(y) })
      found.push(Point { x: x.add(y), y: x.neg() })
    }
  }

  found + found.map(point => point.opposite())
}

// Multiplies the value by the prime, and leaves out the ways whose points it would divide.
fn neighbors(ways: [Way], modulus: Modulus) -> List<Way> {
  ways.flat_map(way => {
    modulus.zero_lines(way.form).filter_map(line => way.neighbor(line, modulus.prime))
  })
}

fn Way.neighbor(self, line: Change, prime: Integer) -> Way? {
  point = @point.after(line)
  if divides_exactly(prime, point.x) { return none }
  reduced(@form.after(line).neighbor(prime), Point { x: point.x, y: point.y.mul(prime) })
}

// Restricts a primitive form to a line, which multiplies its discriminant and the way's value by
// the prime's square. Returns none if that form isn't primitive.
pub fn Way.lifted(self, line: Change, prime: Integer) -> Way? {
  form = @form.after(line)
  if divides_exactly(prime, form.c) { return none }
  point = @point.after(line)
  reduced(form.stretched(prime), Point { x: point.x, y: point.y.mul(prime) })
}

fn reduced(form: Form, point: Point) -> Way {
  reduction = reduce(form)
  Way { form: reduction.form, point: point.after(reduction.change) }
}
