// The clearance model, and the check that decides whether a route is clear.
//
// A pane is carried upright on its long edge, so on the plan it's a line. It slides from one point
// of the grid to the next, turns about its middle, and changes floors halfway up a flight.
import ./fabric { is_on_flight }
import ./geometry { Facing, Point, Rect, grid, is_near_sheet }
import ./job { Job }
import ./obstacles { Obstacle }
import ./pane { Pane }
import ./parts { Part }
import ./sweep { Sweep }

// Half a turn brings a pane back to how it was, so the headings share 180 degrees.
pub const headings = 16

pub type Heading = Int where 0 <= it < headings

pub data Pose { floor: Int, at: Point, heading: Heading }
  where is_near_sheet(at.x) and is_near_sheet(at.y)

pub fn heading_along(facing: Facing) -> Heading {
  if facing.is_east_west() { 0 } else { headings / 2 }
}

pub type LoadSize = Int where 0 <= it <= 6000

// The space that a pane needs while it's being carried, and whether any crew may take it on stairs.
pub data Load { length: LoadSize, height: LoadSize, beside: LoadSize, may_use_stairs: Bool = true }

// The length is rounded up, so that panes of nearly the same size can share a search.
pub fn Load.of(pane: Pane, job: Job) -> Load {
  claim 0 <= result.length - max(pane.width, pane.height) < 100
  claim result.height == min(pane.width, pane.height) + job.clearance.above
  claim result.beside == match job.limits.crew_for(pane, false) {
    :people(_) => job.clearance.beside
    :lifting_gear => max(job.clearance.beside, job.clearance.beside_gear)
  }

  claim result.may_use_stairs == (job.limits.crew_for(pane, true) is :people(_))
  claim if result.may_use_stairs { job.limits.crew_for(pane, false) is :people(_) }

  needs_gear = job.limits.crew_for(pane, false) == :lifting_gear
  Load {
    length: pane.long_edge().round_up(100),
    height: pane.short_edge() + job.clearance.above,
    beside: max(job.clearance.beside, if needs_gear { job.clearance.beside_gear } else { 0 }),
    may_use_stairs: job.limits.crew_for(pane, true) != :lifting_gear,
  }
}

pub fn Load.allowed_on_stairs(self) -> Load { Load { ..self, may_use_stairs: true } }

// The direction of each heading, where 10,000 is a whole. They're 0.6% too long, so that the
// straight line between two of them lies outside the arc that the end of a turning pane follows.
const directions: List<Point> = List.filled_by(headings, heading => {
  angle = (F64(heading) * 180.0 / F64(headings)).to_radians()
  Point {
    x: (angle.cos() * 10_060.0).round().to_int_clamped(-10_060, 10_060),
    y: (angle.sin() * 10_060.0).round().to_int_clamped(-10_060, 10_060),
  }
})

// From the middle of the pane to one of its ends, rounded outward.
pub fn Load.tip(self, heading: Heading) -> Point {
  Point { x, y } = directions[heading]
  Point {
    x: x.sign() * (x.abs() * @length).ceil_div(20_000),
    y: y.sign() * (y.abs() * @length).ceil_div(20_000),
  }
}

// Where the end that was at `tip(from)` is after a turn. Between the last heading and the first,
// the two ends swap names.
pub fn Load.tip_after(self, from: Heading, to: Heading) -> Point {
  tip = @tip(to)
  if (to - from).abs() > 1 { Point { x: -tip.x, y: -tip.y } } else { tip }
}

// The floor that each half of the pane passes over in a step.
pub fn Load.sweeps(self, from: Pose, to: Pose) -> (Sweep, Sweep) {
  (before, after) = (@tip(from.heading), @tip_after(from.heading, to.heading))
  (
    Sweep { a: from.at, b: from.at.plus(before), c: to.at.plus(after), d: to.at },
    Sweep { a: from.at, b: from.at.minus(before), c: to.at.minus(after), d: to.at },
  )
}

// In this step, the load goes under the obstacle or keeps its distance.
pub spec fn passes(load: Load, from: Pose, to: Pose, obstacle: Obstacle) -> Bool {
  (front, back) = load.sweeps(from, to)
  too_near = obstacle.rect.grown(load.beside)
  (obstacle.floor != from.floor and obstacle.floor != to.floor)
    or load.height <= obstacle.headroom
    or (front.misses(too_near) and back.misses(too_near))
}

pub fn Load.first_hit(self, from: Pose, to: Pose, obstacles: [Obstacle]) -> Obstacle? {
  claim (result is none) == (every obstacle in obstacles { passes(self, from, to, obstacle) })

  (front, back) = @sweeps(from, to)
  for obstacle in obstacles {
    if obstacle.floor != from.floor and obstacle.floor != to.floor { continue }
    if @height <= obstacle.headroom { continue }
    too_near = obstacle.rect.grown(@beside)
    if not front.misses(too_near) or not back.misses(too_near) { return obstacle }
  }

  none
}

// What a carry goes through. Each flight is the pose of a pane halfway up it, on the lower floor,
// and `stairs` has them as they're drawn.
pub data Course { obstacles: List<Obstacle>, flights: List<Pose>, stairs: List<Part> = [] }

// A pane is on stairs once its middle is on a flight.
pub fn Course.is_on_stairs(self, pose: Pose) -> Bool {
  claim result == (any part in @stairs { is_on_flight(part, pose.floor, pose.at) })

  middle = Rect.between(pose.at, pose.at)
  @stairs.any(part => {
    part.shape is :stairs(_) and part.is_on(pose.floor) and part.footprint().overlaps(middle)
  })
}

spec fn Course.is_on_the_level(self, pose: Pose, floor: Int) -> Bool {
  pose.floor == floor and every part in @stairs { not is_on_flight(part, floor, pose.at) }
}

spec fn is_slide(from: Pose, to: Pose) -> Bool {
  to == Pose { ..from, at: to.at }
    and -grid <= to.at.x - from.at.x <= grid
    and -grid <= to.at.y - from.at.y <= grid
}

spec fn is_turn(from: Pose, to: Pose) -> Bool {
  to == Pose { ..from, heading: (from.heading + 1) % headings }
    or from == Pose { ..to, heading: (to.heading + 1) % headings }
}

spec fn is_climb(from: Pose, to: Pose, flights: [Pose]) -> Bool {
  flights.has(from)
    and to.floor == from.floor + 1
    and to.at == from.at
    and to.heading == from.heading
}

fn Course.allows_step(self, from: Pose, to: Pose) -> Bool {
  spec changes_floors = is_climb(from, to, @flights) or is_climb(to, from, @flights)
  claim result == (is_slide(from, to) or is_turn(from, to) or changes_floors)

  if from.floor != to.floor {
    (lower, upper) = if from.floor < to.floor { (from, to) } else { (to, from) }
    @flights.has(lower) and upper == Pose { ..lower, floor: lower.floor + 1 }
  } else if from.heading != to.heading {
    from.at == to.at and (to.heading - from.heading).abs() is 1 | 15
  } else {
    (to.at.x - from.at.x).abs() <= grid and (to.at.y - from.at.y).abs() <= grid
  }
}

pub spec fn joins(poses: [Pose], start: Pose, ends: [Pose]) -> Bool {
  poses.size > 0 and poses[0] == start and ends.has(poses[poses.size - 1])
}

// The first step is from the first pose to itself, so a pane that never moves is checked too.
pub spec fn Course.is_clear(self, load: Load, poses: [Pose]) -> Bool {
  every at in 0..poses.size {
    @allows_step(poses[max(at - 1, 0)], poses[at])
      and (load.may_use_stairs or @is_on_the_level(poses[at], poses[0].floor))
      and every obstacle in @obstacles { passes(load, poses[max(at - 1, 0)], poses[at], obstacle) }
  }
}

// A route that's clear in some course. Only `check` can make one, and a Plan claims that each of
// its own is clear in its job's course.
pub type Route { pub readonly poses: List<Pose> }
  claim @poses.size > 0

pub fn check(course: Course, load: Load, poses: [Pose], start: Pose, ends: [Pose]) -> Route? {
  claim (result is not none) == (joins(poses, start, ends) and course.is_clear(load, poses))
  claim if result is some(route) { route.poses == poses }

  if poses.first() != start or not ends.has(try poses.last()) { return none }
  for at, to in poses {
    from = poses[max(at - 1, 0)]
    if not course.allows_step(from, to) { return none }
    if not load.may_use_stairs and (to.floor != start.floor or course.is_on_stairs(to)) {
      return none
    }

    if load.first_hit(from, to, course.obstacles) is not none { return none }
  }

  Route { poses }
}
