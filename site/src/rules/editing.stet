// The changes that can be made to a drawing. Points come from the pointer, so they may be anywhere.
// Each change claims that it leaves the schedule alone, but for the panes of a rack that's removed.
import ./geometry { Facing, Point, Rect, grid }
import ./job { FloorCount, Job }
import ./job_file { fits }
import ./loading { Rack }
import ./pane { Pane }
import ./parts { Door, Part, Shape, Stairs }

// How far from a wall a door or an opening can be put down, and still go into it.
const wall_reach = 900.0

fn grid_point(job: Job, point: Point) -> Point { job.sheet().nearest_to(point).snapped() }

fn replace_part(edit job: Job, take part: Part) {
  if job.parts.find_where(it => it.id == part.id) is some(at) { job.parts[at] = part }
}

pub type Kind = door | opening | stairs | room | rack

// Returns the new part's id, or none if it needs a wall and there's none near. Only a rack belongs
// to the delivery.
pub fn add_part(edit job: Job, kind: Kind, delivery_id: Int, floor: Int, point: Point) -> Int? {
  claim job.panes == old job.panes

  var part = Part {
    id: job.next_part_id(),
    floor,
    at: grid_point(job, point),
    facing: :north,
    shape: new_shape(job, kind, delivery_id, floor),
  }

  if part.needs_wall() { part = try set_in_wall(job, part, point) }
  if not fits(job, part) { return none }
  job.parts.push(part)
  part.id
}

fn new_shape(job: Job, kind: Kind, delivery_id: Int, floor: Int) -> Shape {
  match kind {
    :door => :door(Door { number: job.next_number("D", 1) })
    :opening => :opening(job.next_opening_number(floor))
    :stairs => :stairs(Stairs { number: job.next_number("S", 1) })
    :room => :room("Room")
    :rack => :rack(Rack { letter: next_letter(job, delivery_id), delivery: delivery_id })
  }
}

fn next_letter(job: Job, delivery_id: Int) -> Text {
  drawn = Job { ..job, parts: job.parts_for(delivery_id) }
  for letter in "ABCDEFGHJKLMNPQRSTUVWXYZ".chars {
    if not drawn.has_number("{letter}") { return "{letter}" }
  }

  drawn.next_number("R", 1)
}

// Puts the part in the nearest wall, facing the side that the point is on. Two can't share a spot.
fn set_in_wall(job: Job, part: Part, point: Point) -> Part? {
  wall = try walls_on(job, part.floor).min_by(it => {
    // Where two walls meet, it goes in the one that doesn't turn it.
    would_turn = it.facing.is_east_west() == part.facing.is_east_west()
    (it.footprint().distance_to(point).to_int_clamped(), would_turn)
  })

  at = wall.line().nearest_to(point.snapped())
  if wall.footprint().distance_to(point) > wall_reach { return none }
  if job.parts.any(it => it.id != part.id and it.is_set_in(wall) and it.at == at) { return none }
  side = wall.facing.turned()
  is_on_that_side = (point.x - at.x) * side.dx + (point.y - at.y) * side.dy >= 0
  Part { ..part, at, facing: if is_on_that_side { side } else { side.opposite() } }
}

pub fn move_part(edit job: Job, id: Int, offset: Point) {
  claim job.panes == old job.panes

  part = job.part(id) else return
  to = part.at.plus(offset)
  if part.shape is :wall(_) { return move_wall(edit job, part, grid_point(job, to)) }
  if not part.needs_wall() {
    return replace_part(edit job, Part { ..part, at: grid_point(job, to) })
  }

  moved = set_in_wall(job, part, to) else return
  keeps_facing = moved.facing.is_east_west() == part.facing.is_east_west()
  replace_part(edit job, if keeps_facing { Part { ..moved, facing: part.facing } } else { moved })
}

// A wall moves sideways. It takes along its doors and openings, and the ends of walls that meet it.
fn move_wall(edit job: Job, wall: Part, to: Point) {
  wanted = if wall.facing.is_east_west() {
    Point { ..wall.at, y: to.y }
  } else {
    Point { ..wall.at, x: to.x }
  }

  others = walls_on(job, wall.floor).filter(it => it.id != wall.id)
  pull(edit job, wall.at, wanted, (tried, at) => {
    shift_wall(edit tried, wall, at.minus(wall.at))
    not has_door_through_another(tried, Part { ..wall, at })
  })

  moved = job.part(wall.id) else panic("a move removes nothing")
  rejoin(edit job, wall, others, moved.at.minus(wall.at))
}

// Makes the change with `to`, or else with the nearest point on the way back to `from` where it
// returns true and leaves no door or opening without its wall. Both are on one line of the grid.
fn pull(edit job: Job, from: Point, to: Point, make_change: fn(edit Job, Point) -> Bool) {
  held = Set.of(job.parts.filter(part => is_in_a_wall(job, part)).map(part => part.id))
  step_back = Point { x: (from.x - to.x).sign() * grid, y: (from.y - to.y).sign() * grid }
  var point = to
  while point != from {
    var tried = copy job
    if make_change(edit tried, point)
        and tried.parts.all(part => not held.has(part.id) or is_in_a_wall(tried, part)) {
      job = tried
      return
    }

    point = point.plus(step_back)
  }
}

fn is_in_a_wall(job: Job, part: Part) -> Bool { job.parts.any(wall => part.is_set_in(wall)) }

fn walls_on(job: Job, floor: Int) -> List<Part> {
  job.parts.filter(it => it.floor == floor and it.shape is :wall(_))
}

// A doorway goes through every wall that it lies on, and so would be a way into that wall's room.
fn has_door_through_another(job: Job, wall: Part) -> Bool {
  doors = job.parts.filter(it => it.shape is :door(_) and it.is_set_in(wall))
  walls_on(job, wall.floor).any(other => {
    other.id != wall.id
      and other.facing.is_east_west() == wall.facing.is_east_west()
      and doors.any(door => door.footprint().overlaps(other.footprint()))
  })
}

fn shift_wall(edit job: Job, wall: Part, shift: Point) {
  for edit part in job.parts {
    if part.id == wall.id or part.is_set_in(wall) {
      part.at = part.at.plus(shift)
    } else if ends_on(part, wall) {
      [from, end] = [part.at, part.end()].map(it => if wall.line().holds(it) {
        it.plus(shift)
      } else {
        it
      }) else continue

      if wall_between(part.id, part.floor, from, end) is some(stretched) { part = stretched }
    }
  }
}

// Whether the part is a wall that's square to this one, and has an end on it.
fn ends_on(part: Part, wall: Part) -> Bool {
  part.shape is :wall(_)
    and part.floor == wall.floor
    and part.facing.is_east_west() != wall.facing.is_east_west()
    and (wall.line().holds(part.at) or wall.line().holds(part.end()))
}

// Where two walls meet. That's a point, unless one lies over the other.
fn joint_of(a: Part, b: Part) -> Rect? {
  shared = a.line().shared_with(b.line())
  if shared.width() >= 0 and shared.height() >= 0 { shared } else { none }
}

// Walls that met stay joined, so that no room is left open. The wall and the others on its floor
// are given as they were before the shift.
fn rejoin(edit job: Job, wall: Part, others: [Part], shift: Point) {
  staying = others.filter(it => not ends_on(it, wall))
  for was in others.filter(it => ends_on(it, wall)) {
    for joint in staying.filter_map(it => joint_of(it, was)) { reach(edit job, was.id, joint) }
  }

  // A long joint can be closed anywhere, so it waits to see what the others have closed.
  joints = staying.filter_map(it => joint_of(it, wall))
  for joint in joints.sorted_by(it => it.width() + it.height()) {
    close_joint(edit job, wall, joint, shift)
  }
}

// Lengthens the wall just as far as the joint, which is on its own line, if it falls short.
fn reach(edit job: Job, id: Int, joint: Rect) {
  wall = job.part(id) else return
  point = joint.nearest_to(wall.at)
  if wall.line().holds(point) { return }
  is_past_end = wall.line().nearest_to(point) == wall.end()
  (from, to) = if is_past_end { (wall.at, point) } else { (point, wall.end()) }
  replace_part(edit job, wall_between(id, wall.floor, from, to) else return)
}

// Adds what's missing of a wall from the joint to where the moved wall now is. It goes where the
// least is missing, and at that wall's end if it can, so that none of it is left sticking out.
fn close_joint(edit job: Job, wall: Part, joint: Rect, shift: Point) {
  walls = walls_on(job, wall.floor)
  ends = [wall.at, wall.end()]
  starts = Set.of((ends + walls.map(it => it.at)).map(it => joint.nearest_to(it)))
  start = starts.keys().min_by(it => {
    (gaps_along(walls, it, shift).sum(gap => gap.width() + gap.height()), not ends.has(it))
  }) else panic("a wall has ends")

  for gap in gaps_along(walls, start, shift) {
    add_wall(
      edit job,
      wall.floor,
      Point { x: gap.left, y: gap.top },
      Point { x: gap.right, y: gap.bottom },
    )
  }
}

// The stretches that have no wall, on the way from `start` to where the shift takes it.
fn gaps_along(walls: [Part], start: Point, shift: Point) -> List<Rect> {
  step = Point { x: shift.x.sign() * grid, y: shift.y.sign() * grid }
  var gaps = List<Rect>(), point = start
  while point != start.plus(shift) {
    stretch = Rect.between(point, point.plus(step))
    if not walls.any(it => it.line().covers(stretch)) {
      if edit gaps.last() is some(last) and last.holds(point) {
        last = last.joined(stretch)
      } else {
        gaps.push(stretch)
      }
    }

    point = point.plus(step)
  }

  gaps
}

// Walls are square to the sheet, so this one runs whichever way `to` mostly lies.
fn wall_between(id: Int, floor: Int, from: Point, to: Point) -> Part? {
  Point { x, y } = to.minus(from)
  facing = try Facing.all.max_by(it => it.dx * x + it.dy * y)
  if from == to { return none }
  Part { id, floor, at: from, facing, shape: :wall(max(x.abs(), y.abs())) }
}

pub fn add_wall(edit job: Job, floor: Int, from: Point, to: Point) {
  claim job.panes == old job.panes

  job.parts.push(
    wall_between(job.next_part_id(), floor, grid_point(job, from), grid_point(job, to)) else return
  )
}

// Moves the end of the wall that isn't at `fixed`, along the wall's own line.
pub fn stretch_wall(edit job: Job, id: Int, fixed: Point, to: Point) {
  claim job.panes == old job.panes

  wall = job.part(id) else return
  end = if wall.facing.is_east_west() {
    Point { ..to, y: fixed.y }
  } else {
    Point { ..to, x: fixed.x }
  }

  loose = if wall.at == fixed { wall.end() } else { wall.at }
  pull(edit job, loose, grid_point(job, end), (tried, at) => {
    if wall_between(id, wall.floor, fixed, at) is some(stretched) {
      replace_part(edit tried, stretched)
    }

    true
  })
}

// What's set in a wall can only face its other side.
pub fn turn_part(edit job: Job, id: Int) {
  claim job.panes == old job.panes

  part = job.part(id) else return
  if part.shape is :wall(_) | :room(_) { return }
  facing = if part.needs_wall() { part.facing.opposite() } else { part.facing.turned() }
  replace_part(edit job, Part { ..part, facing })
}

pub fn reshape_part(edit job: Job, id: Int, take shape: Shape) {
  claim job.panes == old job.panes

  part = job.part(id) else return
  replace_part(edit job, Part { ..part, shape })
}

spec fn differ_only_in_racks(now: [Pane], was: [Pane]) -> Bool {
  now.size == was.size and every turn in 0..now.size {
    Pane { ..now[turn], rack: none } == Pane { ..was[turn], rack: none }
  }
}

// A wall's doors and openings go with it, unless another wall has them too. A rack's panes stay,
// and are unplaced.
pub fn remove_part(edit job: Job, id: Int) {
  claim differ_only_in_racks(job.panes, old job.panes)

  part = job.part(id) else return
  job.parts.retain(it => it.id != id)
  job.parts = job.parts.filter(it => not it.is_set_in(part) or is_in_a_wall(job, it))
  :rack(rack) = part.shape else return
  at = job.position_of(rack.delivery) else panic("a rack comes with a delivery")
  for turn in job.deliveries[at].start..job.end_of(at) {
    if job.panes[turn].rack == rack.letter { job.panes[turn].rack = none }
  }
}

// The new floor starts with the walls of the one below.
pub fn add_floor(edit job: Job) {
  claim job.panes == old job.panes

  floor = job.floor_count
  job.floor_count = FloorCount.of(floor + 1) else return
  for wall in walls_on(job, floor - 1) {
    job.parts.push(Part { ..wall, id: job.next_part_id(), floor })
  }
}

pub fn remove_top_floor(edit job: Job) {
  claim differ_only_in_racks(job.panes, old job.panes)

  top = FloorCount.of(job.floor_count - 1) else return
  for part in job.parts.filter(it => it.is_on(top)) { remove_part(edit job, part.id) }
  job.floor_count = top
}
