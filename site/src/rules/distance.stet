// How far a route is to walk. Plans give this figure, and the nearest rack is chosen by it.
import ./clearance { Pose }

// A flight counts for this much more than its length on the plan.
pub const climb_mm = 3000

// In tenths of a meter, as the page shows it, so that its totals add up.
pub fn walk_dm(poses: [Pose]) -> Int {
  var total = 0.0
  for at in 1..poses.size {
    (from, to) = (poses[at - 1], poses[at])
    total += if from.floor == to.floor { from.at.distance_to(to.at) } else { F64(climb_mm) }
  }

  (total / 100.0).round().to_int_clamped()
}
