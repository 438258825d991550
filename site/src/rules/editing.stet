// The changes that can be made to a drawing, with walls.stet for those that reshape a wall. Points
// come from the pointer, so they may be anywhere. Each change claims that it leaves the schedule
// alone, but for the panes of a rack that's removed.
import ./geometry { Point }
import ./job { FloorCount, Job }
import ./job_file { fits }
import ./loading { Rack }
import ./pane { Pane }
import ./parts { Door, Part, Shape, Stairs }
import ./walls { move_wall }

// How far from a wall a door or an opening can be put down, and still go into it.
const wall_reach = 900.0

pub type Kind = door | opening | stairs | room | rack

// Returns the new part's id, or none if it needs a wall and there's none near. Only a rack belongs
// to the delivery.
pub fn add_part(edit job: Job, kind: Kind, delivery_id: Int, floor: Int, point: Point) -> Int? {
  claim job.panes == old job.panes

  var part = Part {
    id: job.next_part_id(),
    floor,
    at: job.grid_point(point),
    facing: :north,
    shape: new_shape(job, kind, delivery_id, floor),
  }

  if part.needs_wall() { part = try set_in_wall(job, part, point) }
  if not fits(job, part) { return none }
  job.parts.push(part)
  part.id
}

fn new_shape(job: Job, kind: Kind, delivery_id: Int, floor: Int) -> Shape {
  match kind {
    :door => :door(Door { number: job.next_number("D", 1) })
    :opening => :opening(job.next_opening_number(floor))
    :stairs => :stairs(Stairs { number: job.next_number("S", 1) })
    :room => :room("Room")
    :rack => :rack(Rack { letter: next_letter(job, delivery_id), delivery: delivery_id })
  }
}

fn next_letter(job: Job, delivery_id: Int) -> Text {
  drawn = Job { ..job, parts: job.parts_for(delivery_id) }
  for letter in "ABCDEFGHJKLMNPQRSTUVWXYZ".chars {
    if not drawn.has_number("{letter}") { return "{letter}" }
  }

  drawn.next_number("R", 1)
}

// Puts the part in the nearest wall, facing the side that the point is on. Two can't share a spot.
fn set_in_wall(job: Job, part: Part, point: Point) -> Part? {
  wall = try job.walls_on(part.floor).min_by(it => {
    // Where two walls meet, it goes in the one that doesn't turn it.
    would_turn = it.facing.is_east_west() == part.facing.is_east_west()
    (it.footprint().distance_to(point).to_int_clamped(), would_turn)
  })

  at = wall.line().nearest_to(point.snapped())
  if wall.footprint().distance_to(point) > wall_reach { return none }
  if job.parts.any(it => it.id != part.id and it.is_set_in(wall) and it.at == at) { return none }
  side = wall.facing.turned()
  is_on_that_side = (point.x - at.x) * side.dx + (point.y - at.y) * side.dy >= 0
  Part { ..part, at, facing: if is_on_that_side { side } else { side.opposite() } }
}

pub fn move_part(edit job: Job, id: Int, offset: Point) {
  claim job.panes == old job.panes

  part = job.part(id) else return
  to = part.at.plus(offset)
  if part.shape is :wall(_) { return move_wall(edit job, part, to) }
  if not part.needs_wall() {
    return job.replace_part(Part { ..part, at: job.grid_point(to) })
  }

  moved = set_in_wall(job, part, to) else return
  keeps_facing = moved.facing.is_east_west() == part.facing.is_east_west()
  job.replace_part(if keeps_facing { Part { ..moved, facing: part.facing } } else { moved })
}

// What's set in a wall can only face its other side.
pub fn turn_part(edit job: Job, id: Int) {
  claim job.panes == old job.panes

  part = job.part(id) else return
  if part.shape is :wall(_) | :room(_) { return }
  facing = if part.needs_wall() { part.facing.opposite() } else { part.facing.turned() }
  job.replace_part(Part { ..part, facing })
}

pub fn reshape_part(edit job: Job, id: Int, take shape: Shape) {
  claim job.panes == old job.panes

  part = job.part(id) else return
  job.replace_part(Part { ..part, shape })
}

spec fn differ_only_in_racks(now: [Pane], was: [Pane]) -> Bool {
  now.size == was.size and every turn in 0..now.size {
    Pane { ..now[turn], rack: none } == Pane { ..was[turn], rack: none }
  }
}

// A wall's doors and openings go with it, unless another wall has them too. A rack's panes stay,
// and are unplaced.
pub fn remove_part(edit job: Job, id: Int) {
  claim differ_only_in_racks(job.panes, old job.panes)

  part = job.part(id) else return
  job.parts.retain(it => it.id != id)
  job.parts = job.parts.filter(it => not it.is_set_in(part) or job.is_in_a_wall(it))
  :rack(rack) = part.shape else return
  at = job.position_of(rack.delivery) else panic("a rack comes with a delivery")
  for turn in job.deliveries[at].start..job.end_of(at) {
    if job.panes[turn].rack == rack.letter { job.panes[turn].rack = none }
  }
}

// The new floor starts with the walls of the one below.
pub fn add_floor(edit job: Job) {
  claim job.panes == old job.panes

  floor = job.floor_count
  job.floor_count = FloorCount.of(floor + 1) else return
  for wall in job.walls_on(floor - 1) {
    job.parts.push(Part { ..wall, id: job.next_part_id(), floor })
  }
}

pub fn remove_top_floor(edit job: Job) {
  claim differ_only_in_racks(job.panes, old job.panes)

  top = FloorCount.of(job.floor_count - 1) else return
  for part in job.parts.filter(it => it.is_on(top)) { remove_part(edit job, part.id) }
  job.floor_count = top
}
