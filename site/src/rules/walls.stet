// Draws, stretches and moves walls. As in editing.stet, a point may be anywhere, and no change
// touches the schedule.
import ./geometry { Facing, Point, Rect, grid }
import ./job { Job }
import ./parts { Part }

pub fn add_wall(edit job: Job, floor: Int, from: Point, to: Point) {
  claim job.panes == old job.panes

  job.parts.push(
    wall_between(job.next_part_id(), floor, job.grid_point(from), job.grid_point(to)) else return
  )
}

// Walls are square to the sheet, so this one runs whichever way `to` mostly lies.
fn wall_between(id: Int, floor: Int, from: Point, to: Point) -> Part? {
  Point { x, y } = to.minus(from)
  facing = try Facing.all.max_by(it => it.dx * x + it.dy * y)
  if from == to { return none }
  Part { id, floor, at: from, facing, shape: :wall(max(x.abs(), y.abs())) }
}

// Moves the end of the wall that isn't at `fixed`, along the wall's own line. It stops at a door or
// an opening that would be left with no wall.
pub fn stretch_wall(edit job: Job, id: Int, fixed: Point, to: Point) {
  claim job.panes == old job.panes

  wall = job.part(id) else return
  wanted = if wall.facing.is_east_west() {
    Point { ..to, y: fixed.y }
  } else {
    Point { ..to, x: fixed.x }
  }

  loose = if wall.at == fixed { wall.end() } else { wall.at }
  held = ids_in_walls(job)
  ends = way_back(job.grid_point(wanted), loose)
  end = ends.first_where(it => are_in_walls(stretched(copy job, wall, fixed, it), held)) else return
  job = stretched(job, wall, fixed, end)
}

// A wall that would have no length is left as it was.
fn stretched(take job: Job, wall: Part, fixed: Point, end: Point) -> Job {
  if wall_between(wall.id, wall.floor, fixed, end) is some(part) { job.replace_part(part) }
  job
}

// The points to try for something that's wanted at `wanted`, from there back to just short of where
// it is now. Both are on one line of the grid.
fn way_back(wanted: Point, now: Point) -> List<Point> {
  Point { x, y } = now.minus(wanted)
  List.filled_by(max(x.abs(), y.abs()) / grid, squares => {
    wanted.plus(Point { x: x.sign() * squares * grid, y: y.sign() * squares * grid })
  })
}

// The doors and openings that have a wall.
fn ids_in_walls(job: Job) -> Set<Int> {
  Set.of(job.parts.filter(part => job.is_in_a_wall(part)).map(part => part.id))
}

fn are_in_walls(job: Job, ids: Set<Int>) -> Bool {
  job.parts.all(part => not ids.has(part.id) or job.is_in_a_wall(part))
}

// Moves a wall sideways, as far toward `to` as it may go. Walls that met stay joined, so that no
// room is left open.
pub fn move_wall(edit job: Job, wall: Part, to: Point) {
  claim job.panes == old job.panes

  shift = allowed_shift(job, wall, job.grid_point(to)) else return
  others = job.walls_on(wall.floor).filter(it => it.id != wall.id)
  staying = others.filter(it => not ends_on(it, wall))
  job = shifted(job, wall, shift)

  // The shift can break two kinds of joint. A wall whose end it took along may have been cut back
  // from one that stays, and is lengthened again.
  for taken_along in others.filter(it => ends_on(it, wall)) {
    for joint in staying.filter_map(it => joint_of(it, taken_along)) {
      lengthen_to_joint(edit job, taken_along.id, joint)
    }
  }

  // And the moved wall may itself have left one that stays, which takes a new piece of wall. A long
  // joint can be closed anywhere, so it waits to see what the others have closed.
  joints = staying.filter_map(it => joint_of(it, wall))
  for joint in joints.sorted_by(it => it.width() + it.height()) {
    close_joint(edit job, wall, joint, shift)
  }
}

// The furthest shift toward `to` that leaves no door or opening without its wall, and puts none of
// this wall's doors through another. That's judged before any joint is mended.
fn allowed_shift(job: Job, wall: Part, to: Point) -> Point? {
  wanted = if wall.facing.is_east_west() {
    Point { ..wall.at, y: to.y }
  } else {
    Point { ..wall.at, x: to.x }
  }

  held = ids_in_walls(job)
  stop = try way_back(wanted, wall.at).first_where(at => {
    tried = shifted(copy job, wall, at.minus(wall.at))
    not has_door_through_another(tried, Part { ..wall, at }) and are_in_walls(tried, held)
  })

  stop.minus(wall.at)
}

// A doorway goes through every wall that it lies on, and so would be a way into that wall's room.
fn has_door_through_another(job: Job, wall: Part) -> Bool {
  doors = job.parts.filter(it => it.shape is :door(_) and it.is_set_in(wall))
  job.walls_on(wall.floor).any(other => {
    other.id != wall.id
      and other.facing.is_east_west() == wall.facing.is_east_west()
      and doors.any(door => door.footprint().overlaps(other.footprint()))
  })
}

// Shifts the wall with its doors and openings, and with the ends of the walls that end on it. This
// takes no care of their other joints.
fn shifted(take job: Job, wall: Part, shift: Point) -> Job {
  for edit part in job.parts {
    if part.id == wall.id or part.is_set_in(wall) {
      part.at = part.at.plus(shift)
    } else if ends_on(part, wall) {
      [from, end] = [part.at, part.end()].map(it => if wall.line().holds(it) {
        it.plus(shift)
      } else {
        it
      }) else continue

      if wall_between(part.id, part.floor, from, end) is some(resized) { part = resized }
    }
  }

  job
}

// Whether the part is a wall that's square to this one, and has an end on it.
fn ends_on(part: Part, wall: Part) -> Bool {
  part.shape is :wall(_)
    and part.floor == wall.floor
    and part.facing.is_east_west() != wall.facing.is_east_west()
    and (wall.line().holds(part.at) or wall.line().holds(part.end()))
}

// Where two walls meet. That's a point, unless one lies over the other.
fn joint_of(a: Part, b: Part) -> Rect? {
  shared = a.line().shared_with(b.line())
  if shared.width() >= 0 and shared.height() >= 0 { shared } else { none }
}

// Lengthens the wall just as far as the joint, which is on its own line, if it falls short.
fn lengthen_to_joint(edit job: Job, id: Int, joint: Rect) {
  wall = job.part(id) else return
  point = joint.nearest_to(wall.at)
  if wall.line().holds(point) { return }
  is_past_end = wall.line().nearest_to(point) == wall.end()
  (from, to) = if is_past_end { (wall.at, point) } else { (point, wall.end()) }
  job.replace_part(wall_between(id, wall.floor, from, to) else return)
}

// Adds what's missing of a wall from the joint to where the moved wall now is. It goes where the
// least is missing, and at that wall's end if it can, so that none of it is left sticking out.
fn close_joint(edit job: Job, wall: Part, joint: Rect, shift: Point) {
  walls = job.walls_on(wall.floor)
  ends = [wall.at, wall.end()]
  starts = Set.of((ends + walls.map(it => it.at)).map(it => joint.nearest_to(it)))
  start = starts.keys().min_by(it => {
    (gaps_along(walls, it, shift).sum(gap => gap.width() + gap.height()), not ends.has(it))
  }) else panic("a wall has ends")

  for gap in gaps_along(walls, start, shift) {
    add_wall(
      edit job,
      wall.floor,
      Point { x: gap.left, y: gap.top },
      Point { x: gap.right, y: gap.bottom },
    )
  }
}

// The stretches that have no wall, on the way from `start` to where the shift takes it.
fn gaps_along(walls: [Part], start: Point, shift: Point) -> List<Rect> {
  step = Point { x: shift.x.sign() * grid, y: shift.y.sign() * grid }
  var gaps = List<Rect>(), point = start
  while point != start.plus(shift) {
    stretch = Rect.between(point, point.plus(step))
    if not walls.any(it => it.line().covers(stretch)) {
      if edit gaps.last() is some(last) and last.holds(point) {
        last = last.joined(stretch)
      } else {
        gaps.push(stretch)
      }
    }

    point = point.plus(step)
  }

  gaps
}
