// Measures a clear route: how long it is, and how much room is left at each door, flight and turn.
import ./clearance { Load, Pose }
import ./geometry { Point, Rect }
import ./job { Job }
import ./obstacles { Obstacle }
import ./parts { Part }

// A flight counts for this much more than its length on the plan.
pub const climb_mm = 3000

// In tenths of a meter, as the page shows it, so that its totals add up.
pub fn walk_dm(poses: [Pose]) -> Int {
  var total = 0.0
  for at in 1..poses.size {
    (from, to) = (poses[at - 1], poses[at])
    total += if from.floor == to.floor { from.at.distance_to(to.at) } else { F64(climb_mm) }
  }

  (total / 100.0).round().to_int_clamped()
}

// A turn is known by the nearest door or stairs, if the floor has any.
pub type Place = through(Part) | turn(Part?)

// The spare room is in millimeters, over and above the load's own clearance.
pub data Pinch { place: Place, step: Int, spare_beside: Int, spare_above: Int? }

pub fn Pinch.spare(self) -> Int { min(@spare_beside, @spare_above else @spare_beside) }

// They're in the order that they're met, and each is at its own tightest step.
pub fn pinches_along(job: Job, obstacles: [Obstacle], load: Load, poses: [Pose]) -> List<Pinch> {
  used = job.parts.filter(part => is_passage(part) and is_walked_through(part, poses))
  var found = List<Pinch>()
  for step, pose in poses {
    var places = used.filter(part => is_inside(load, pose, part)).map(part => Place.through(part))
    if places.is_empty() and is_cornering(load, poses, step) {
      places.push(:turn(nearest_passage(job, pose)))
    }

    for place in places {
      spare_above = if place is :through(part) {
        headroom(obstacles, part).map(it => it - load.height)
      } else {
        none
      }

      note(
        edit found,
        Pinch { place, step, spare_beside: spare(obstacles, load, pose), spare_above },
        poses,
      )
    }
  }

  found.sorted_by(pinch => pinch.step)
}

// Adds a pinch, unless it's at a place that's listed already. Then the tighter of the two stays,
// or the one that's further in if they're equally tight.
fn note(edit found: List<Pinch>, take pinch: Pinch, poses: [Pose]) {
  at = found.find_where(it => it.place == pinch.place) else return found.push(pinch)
  if rank(pinch, poses) < rank(found[at], poses) { found[at] = pinch }
}

fn rank(pinch: Pinch, poses: [Pose]) -> (Int, Int) {
  :through(part) = pinch.place else return (pinch.spare_beside, 0)
  (pinch.spare_beside, poses[pinch.step].at.distance_to(part.at).to_int_clamped())
}

fn is_walked_through(part: Part, poses: [Pose]) -> Bool {
  footprint = part.footprint()
  poses.any(pose => footprint.holds(pose.at) and part.is_on(pose.floor))
}

// A pane is in a doorway while any of it is. A flight is straight, so it's measured halfway up.
fn is_inside(load: Load, pose: Pose, part: Part) -> Bool {
  if not part.is_on(pose.floor) { return false }
  if part.shape is :stairs(_) { return pose.at == part.at }
  (front, back) = load.sweeps(pose, pose)
  doorway = part.footprint()
  not front.misses(doorway) or not back.misses(doorway)
}

// A turn that's just clear of either end is part of lifting the pane off or setting it down.
fn is_cornering(load: Load, poses: [Pose], step: Int) -> Bool {
  handling_mm = F64(load.length / 2 + 500)
  step > 0
    and poses[step].heading != poses[step - 1].heading
    and [poses[0], poses[poses.size - 1]].all(end => {
      end.floor != poses[step].floor or end.at.distance_to(poses[step].at) > handling_mm
    })
}

fn is_passage(part: Part) -> Bool { part.shape is :door(_) | :stairs(_) }

pub fn nearest_passage(job: Job, pose: Pose) -> Part? {
  passages = job.parts.filter(part => is_passage(part) and part.is_on(pose.floor))
  passages.min_by(part => part.footprint().distance_to(pose.at).to_int_clamped())
}

fn headroom(obstacles: [Obstacle], part: Part) -> Int? {
  obstacles.first_where(it => it.part == part.id and it.headroom > 0)?.headroom
}

// How much nearer the glass could be to the nearest thing, and still have its side room.
fn spare(obstacles: [Obstacle], load: Load, pose: Pose) -> Int {
  tip = load.tip(pose.heading)
  (a, b) = (pose.at.minus(tip), pose.at.plus(tip))
  var least = F64.infinity()
  for obstacle in obstacles {
    if obstacle.floor != pose.floor or load.height <= obstacle.headroom { continue }
    if obstacle.rect.distance_to(pose.at) > least + F64(load.length) { continue }
    least = min(least, gap(a, b, obstacle.rect))
  }

  least.floor().to_int_clamped(0, 100_000) - load.beside
}

// A line and a rectangle that don't cross are nearest at an end of one, or a corner of the other.
fn gap(a: Point, b: Point, rect: Rect) -> F64 {
  var least = min(rect.distance_to(a), rect.distance_to(b))
  for x in [rect.left, rect.right] {
    for y in [rect.top, rect.bottom] { least = min(least, distance_to_line(Point { x, y }, a, b)) }
  }

  least
}

fn distance_to_line(point: Point, a: Point, b: Point) -> F64 {
  (dx, dy) = (F64(b.x - a.x), F64(b.y - a.y))
  (px, py) = (F64(point.x - a.x), F64(point.y - a.y))
  along = ((px * dx + py * dy) / (dx * dx + dy * dy)).clamp(0.0, 1.0)
  (px - along * dx).hypot(py - along * dy)
}
