// Takes points from new variables back to the ones that they stand for.
import big { Integer }
import ./changes { Change }
import ./points { Point, are_in_order }
import ./theory { Matrix, Vector, image }

// (X, Y) stands for the point X first + Y second. Unlike a Change, it can have any determinant.
pub data Basis { first: Point, second: Point }

pub spec fn Basis.exact(self) -> Matrix {
  Matrix { p: @first.x.value(), q: @second.x.value(), r: @first.y.value(), s: @second.y.value() }
}

pub spec fn are_images(images: [Point], sources: [Point], basis: Matrix) -> Bool {
  every v: Vector {
    points.lists(images, v) == any source in sources { image(basis, source.exact()) == v }
  }
}

pub fn Basis.of(change: Change) -> Basis {
  claim result.exact() == change.exact()

  Basis { first: Point { x: change.p, y: change.r }, second: Point { x: change.q, y: change.s } }
}

pub fn Basis.point_at(self, x: Integer, y: Integer) -> Point {
  claim result.exact() == image(@exact(), Vector { x: x.value(), y: y.value() })

  Point { x: @first.x.mul(x).add(@second.x.mul(y)), y: @first.y.mul(x).add(@second.y.mul(y)) }
}

// Returns the points that these stand for, in order and without repeats.
pub fn Basis.images(self, take sources: List<Point>) -> List<Point> {
  claim are_in_order(result) and are_images(result, old sources, @exact())

  var moved = sources
  for edit point in moved { point = @point_at(point.x, point.y) }

  points.in_order(moved)
}
