// Points with integer coordinates of any size.
import big { Integer }
import ./changes { Change }
import ./euclid { gcd_row }
import ./theory { Quadratic, Vector }

pub data Point { x: Integer, y: Integer }

pub spec fn Point.exact(self) -> Vector { Vector { x: @x.value(), y: @y.value() } }

// Points are listed by largest x, and then largest y.
pub spec fn precedes(v: Vector, w: Vector) -> Bool { v.x > w.x or (v.x == w.x and v.y > w.y) }

// They're in strict order, so none is listed twice.
pub spec fn are_in_order(points: [Point]) -> Bool {
  opaque
  every j in 0..points.size {
    every i in 0..j { precedes(points[i].exact(), points[j].exact()) }
  }
}

pub spec fn lists(points: [Point], v: Vector) -> Bool {
  any point in points { point.exact() == v }
}

pub spec fn are_solutions(points: [Point], f: Quadratic, n: Int) -> Bool {
  opaque
  every point in points { theory.solves(f, n, point.exact()) }
}

pub spec fn has_every_solution(points: [Point], f: Quadratic, n: Int) -> Bool {
  opaque
  every v: Vector {
    if theory.solves(f, n, v) { lists(points, v) }
  }
}

pub fn Point.of(x: Int, y: Int) -> Point {
  claim result.exact() == Vector { x, y }

  Point { x: Integer.from_int(x), y: Integer.from_int(y) }
}

pub fn Point.times(self, k: Integer) -> Point {
  claim result.exact() == Vector { x: k.value() * @x.value(), y: k.value() * @y.value() }

  Point { x: @x.mul(k), y: @y.mul(k) }
}

// Returns this point in the variables X and Y of a change.
pub fn Point.after(self, change: Change) -> Point {
  claim result.exact() == theory.image(theory.inverse(change.exact()), @exact())

  Point { x: change.s.mul(@x).sub(change.q.mul(@y)), y: change.p.mul(@y).sub(change.r.mul(@x)) }
}

pub fn Point.opposite(self) -> Point {
  claim result.exact() == Vector { x: -@x.value(), y: -@y.value() }

  Point { x: @x.neg(), y: @y.neg() }
}

fn Point.comes_before(self, other: Point) -> Bool {
  claim result == precedes(@exact(), other.exact())

  order = @x.compare(other.x)
  order > 0 or (order == 0 and @y.compare(other.y) > 0)
}

// Returns true if x and y have no common factor.
pub fn Point.is_proper(self) -> Bool {
  claim result == theory.is_proper(@exact())

  if @x.is_zero() {
    proof theory.proper_on_axis(@exact())
    return @y.abs().to_int() == 1
  }

  gcd = gcd_row(@x.abs(), @y).remainder
  proof theory.proper_by_gcd(@exact(), gcd.value())
  gcd.to_int() == 1
}

// Puts points in order, and drops any repeats.
pub fn in_order(take points: List<Point>) -> List<Point> {
  claim are_in_order(result)
  claim every v: Vector { lists(result, v) == lists(old points, v) }

  var sorted = points
  sorted.sort_with((one, other) => one.comes_before(other))
  sorted.dedup()
  prove every j in 0..sorted.size {
    every i in 0..j { precedes(sorted[i].exact(), sorted[j].exact()) }
  } by {
    sorted[i].x.equals_by_value(sorted[j].x)
    sorted[i].y.equals_by_value(sorted[j].y)
  }

  sorted
}
