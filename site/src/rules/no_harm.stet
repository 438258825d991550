// What "clear" promises the foreman, with no mention of obstacles or sweeps. It joins up the claims
// of plan.stet, obstacles.stet and glass.stet.
import ./clearance { Load, Pose, passes }
import ./fabric { is_in_the_way }
import ./geometry { Point, Rect, is_near_sheet }
import ./glass { stays_out, sweeps_cover_the_glass }
import ./obstacles { Obstacle, stand_for }
import ./parts { Part }
import ./plan { Carry, Plan }

// At no time in a clear carry does the glass come nearer than the room for its crew or its gear to
// a wall, a jamb, a rack or the side of a flight, or to a door or a flight that's too low for it.
pub proof fn clear_glass_touches_nothing(
  plan: Plan,
  carry: Carry,
  step: Int,
  part: Part,
  point: Point,
) {
  require plan.carries.has(carry) and plan.job.parts.has(part)
  require is_near_sheet(point.x) and is_near_sheet(point.y)

  spec height = min(carry.pane.width, carry.pane.height) + plan.job.clearance.above
  claim if carry.outcome is :clear(walk) and walk.route.poses.get(step) is some(to) {
    from = walk.route.poses[max(step - 1, 0)]
    if is_in_the_way(plan.job, part, to.floor, point, height) {
      stays_out(carry.load, from, to, square_round(point, carry.room_needed(plan.job)))
    }
  }

  :clear(walk) = carry.outcome else return
  to = walk.route.poses.get(step) else return
  from = walk.route.poses[max(step - 1, 0)]
  obstacles = plan.course.obstacles
  prove stand_for(obstacles, plan.job, part)
  if obstacles.first_where(it => it.stops(to.floor, point, height)) is some(obstacle) {
    passing_keeps_room(carry.load, from, to, obstacle, point)
  }
}

spec fn square_round(point: Point, room: Int) -> Rect {
  require is_near_sheet(point.x) and is_near_sheet(point.y) and 0 <= room <= 6000

  Rect { left: point.x - room, top: point.y - room, right: point.x + room, bottom: point.y + room }
}

proof fn passing_keeps_room(load: Load, from: Pose, to: Pose, obstacle: Obstacle, point: Point) {
  require passes(load, from, to, obstacle) and obstacle.stops(to.floor, point, load.height)
  claim stays_out(load, from, to, square_round(point, load.beside))

  sweeps_cover_the_glass(load, from, to, obstacle.rect.grown(load.beside))
}
