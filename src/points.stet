// Points with integer coordinates of any size.
import big { Integer }
import ./changes { Change }
import ./euclid { gcd_row }
import ./theory { Vector }

pub data Point { x: Integer, y: Integer }

pub spec fn Point.exact(self) -> Vector { Vector { x: @x.value(), y: @y.value() } }

pub fn Point.of(x: Int, y: Int) -> Point {
  claim result.exact() == Vector { x, y }

  Point { x: Integer.from_int(x), y: Integer.from_int(y) }
}

pub fn Point.times(self, k: Integer) -> Point {
  claim result.exact() == Vector { x: k.value() * @x.value(), y: k.value() * @y.value() }

  Point { x: @x.mul(k), y: @y.mul(k) }
}

// Returns this point in the variables X and Y of a change.
pub fn Point.after(self, change: Change) -> Point {
  claim result.exact() == theory.image(theory.inverse(change.exact()), @exact())

  Point { x: change.s.mul(@x).sub(change.q.mul(@y)), y: change.p.mul(@y).sub(change.r.mul(@x)) }
}

pub fn Point.opposite(self) -> Point { Point { x: @x.neg(), y: @y.neg() } }

// Points are listed by largest x, and then largest y.
pub fn Point.comes_before(self, other: Point) -> Bool {
  order = @x.compare(other.x)
  order > 0 or (order == 0 and @y.compare(other.y) > 0)
}

// Returns true if x and y have no common factor.
pub fn Point.is_proper(self) -> Bool {
  if @x.is_zero() { return @y.abs().to_int() == 1 }
  gcd_row(@x.abs(), @y).remainder.to_int() == 1
}

// Puts points in order, and drops any repeats.
pub fn in_order(take points: List<Point>) -> List<Point> {
  var sorted = points
  sorted.sort_with((one, other) => one.comes_before(other))
  sorted.dedup()
  sorted
}
