// Which of its solutions `solve` shows.
import ./points { Point }
import ./theory { Vector }

// How much of an answer is shown: whether solutions are listed, and which are listed and counted.
pub data View { with_points: Bool, only_proper: Bool }

pub spec fn View.wants(self, v: Vector) -> Bool { not @only_proper or theory.is_proper(v) }

// There's a solution of the kind that was asked for.
pub spec fn counts_any(found: [Point], view: View) -> Bool {
  if view.only_proper { points.proper_count(found) > 0 } else { found.size > 0 }
}
