// Finds every solution of f(x, y) = n for one form.
import big { Integer }
import ./changes { Change }
import ./euclid { divides_exactly, exact_quotient }
import ./forms { Form }
import ./lines { Modulus }
import ./points { Point }
import ./reduction { reduce }
import ./ways

// A form, and each point at which it takes some value.
pub data Solutions { form: Form, points: List<Point> }

// The equation form(X, Y) = n, where (X, Y) stands for the point X first + Y second.
data Equation { form: Form, n: Integer, first: Point, second: Point }

// Returns the solutions in order. `primes` has to have every prime of `n`.
pub fn solve(form: Form, n: Integer, primes: [Integer]) -> List<Point> {
  var equation = Equation { form, n, first: Point.of(1, 0), second: Point.of(0, 1) }.reduced()

  // This keeps the coefficients short from here on, since a reduced form is at least c off the
  // axis.
  if n.compare(equation.form.c) < 0 { return equation.original_points(equation.on_axis()) }

  for prime in primes {
    while equation.narrowed(prime) is some(next) { equation = next }
  }

  coprime = equation.reduced()
  coprime.original_points(coprime.among_ways(primes))
}

// Returns the solutions for a reduced form whose discriminant is coprime to n.
fn Equation.among_ways(self, primes: [Integer]) -> List<Point> {
  found = ways.coprime_ways(@form.discriminant(), @n, primes)
  found.filter(way => way.form.has_same_coefficients(@form)).flat_map(way => way.points())
}

// Returns the solutions that have Y = 0.
fn Equation.on_axis(self) -> List<Point> {
  division = @n.div_rem_floor(@form.a) else panic("a is positive")
  point = Point { x: division.quotient.magnitude.sqrt().to_integer(), y: Integer.from_int(0) }
  if @form.value_at(point.x, point.y) == @n { [point, point.opposite()] } else { [] }
}

// Takes a prime out of n, if it also divides the discriminant, and keeps the same solutions.
// They're all on one line, so there's no search, however many square roots the discriminant has
// modulo n.
fn Equation.narrowed(self, prime: Integer) -> Equation? {
  discriminant = @form.discriminant()
  if not divides_exactly(prime, @n) or not divides_exactly(prime, discriminant) { return none }

  n = exact_quotient(@n, prime)
  if @form.divided(prime) is some(form) { return Equation { ..self, form, n } }

  [line] = Modulus.new(prime, discriminant).zero_lines(@form)
    else panic("a prime of the discriminant gives one line")
  aligned = @after(line)
  Equation {
    form: aligned.form.neighbor(prime),
    n,
    first: aligned.first.times(prime),
    second: aligned.second,
  }
}

fn Equation.reduced(self) -> Equation { @after(reduce(@form).change) }

fn Equation.after(self, change: Change) -> Equation {
  Equation {
    form: @form.after(change),
    n: @n,
    first: @original(change.p, change.r),
    second: @original(change.q, change.s),
  }
}

fn Equation.original(self, x: Integer, y: Integer) -> Point {
  Point { x: @first.x.mul(x).add(@second.x.mul(y)), y: @first.y.mul(x).add(@second.y.mul(y)) }
}

fn Equation.original_points(self, solutions: [Point]) -> List<Point> {
  points.in_order(solutions.map(point => @original(point.x, point.y)))
}
