// Which of its solutions `solve` counts and lists.
import ./points { Point }
import ./theory { Vector }
import ./vectors

// How much of an answer is shown: whether solutions are listed, and which are listed and counted.
pub data View { with_points: Bool, only_proper: Bool }

pub spec fn View.wants(self, v: Vector) -> Bool { not @only_proper or theory.is_proper(v) }

pub spec fn View.counted(self, found: [Vector]) -> [Vector] {
  if @only_proper { vectors.proper_ones(found) } else { found }
}

// The lists are the same as far as an answer shows them.
pub spec fn View.shows_alike(self, one: [Vector], other: [Vector]) -> Bool {
  if @with_points { one == other } else { vectors.have_same_counts(one, other) }
}

pub fn View.keep_counted(self, edit found: List<Point>) {
  claim vectors.of(found) == @counted(vectors.of(old found))

  proof vectors.proper_points_are_exact(found)
  if @only_proper { found.retain(point => point.is_proper()) }
}
