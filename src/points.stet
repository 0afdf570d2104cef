// Points with integer coordinates of any size.
import big { Integer }
import ./changes { Change }

pub data Point { x: Integer, y: Integer }

pub fn Point.of(x: Int, y: Int) -> Point {
  Point { x: Integer.from_int(x), y: Integer.from_int(y) }
}

pub fn Point.times(self, k: Integer) -> Point { Point { x: @x.mul(k), y: @y.mul(k) } }

// Returns this point in the variables X and Y of a change.
pub fn Point.after(self, change: Change) -> Point {
  Point { x: change.s.mul(@x).sub(change.q.mul(@y)), y: change.p.mul(@y).sub(change.r.mul(@x)) }
}
