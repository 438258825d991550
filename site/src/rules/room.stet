// How much room a pane has beside it, all along a clear route.
import ./clearance { Load, Pose }
import ./geometry { Mm, Point, Rect }
import ./obstacles { Obstacle }

// This is further than anything on the largest sheet.
const far = 200_000

// The glass comes this near to an obstacle, or else there's none on its floor.
pub data Room { distance: Mm = far, obstacle: Obstacle? = none }

// The least room at each step. A move can be tighter partway than at either of its ends, as when
// the pane swings past a corner, and that counts for the tighter end. An obstacle counts in a move
// if it does at both of those steps.
pub fn rooms_along(
  obstacles: [Obstacle],
  load: Load,
  poses: [Pose],
  counts_at: fn(Obstacle, Int) -> Bool,
) -> List<Room> {
  standing = List.filled_by(poses.size, step => {
    (pose, tip) = (poses[step], load.tip(poses[step].heading))
    (a, b) = (pose.at.minus(tip), pose.at.plus(tip))
    Room {}.narrowed(obstacles, pose.floor, a, b, it => counts_at(it, step))
  })

  var rooms = copy standing
  for step in 1..poses.size {
    (from, to) = (poses[step - 1], poses[step])
    if from.floor != to.floor { continue }
    tighter = if standing[step - 1].distance < standing[step].distance { step - 1 } else { step }

    // The rest of the swept area's edge is what the pane's two ends follow.
    (front, back) = load.sweeps(from, to)
    for sweep in [front, back] {
      rooms[tighter] = rooms[tighter].narrowed(obstacles, to.floor, sweep.b, sweep.c, it => {
        counts_at(it, step - 1) and counts_at(it, step)
      })
    }
  }

  rooms
}

// The room that's left if the glass also covers the line from `a` to `b`.
fn Room.narrowed(
  self,
  obstacles: [Obstacle],
  floor: Int,
  a: Point,
  b: Point,
  counts: fn(Obstacle) -> Bool,
) -> Room {
  var least = self, within = Rect.between(a, b).grown(@distance)
  for obstacle in obstacles {
    if obstacle.floor != floor or not obstacle.rect.overlaps(within) { continue }
    if not counts(obstacle) { continue }
    distance = gap(a, b, obstacle.rect).floor().to_int_clamped(0, far)
    if distance < least.distance {
      (least, within) = (Room { distance, obstacle }, Rect.between(a, b).grown(distance))
    }
  }

  least
}

// A line and a rectangle that don't cross are nearest at an end of one, or a corner of the other.
fn gap(a: Point, b: Point, rect: Rect) -> F64 {
  var least = min(rect.distance_to(a), rect.distance_to(b))
  for x in [rect.left, rect.right] {
    for y in [rect.top, rect.bottom] { least = min(least, distance_to_line(Point { x, y }, a, b)) }
  }

  least
}

fn distance_to_line(point: Point, a: Point, b: Point) -> F64 {
  (dx, dy) = (F64(b.x - a.x), F64(b.y - a.y))
  (px, py) = (F64(point.x - a.x), F64(point.y - a.y))
  along = ((px * dx + py * dy) / (dx * dx + dy * dy)).clamp(0.0, 1.0)
  (px - along * dx).hypot(py - along * dy)
}
