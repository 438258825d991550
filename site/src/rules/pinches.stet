// Measures how much room a clear route leaves at each door, flight and turn, and at any other place
// that's tighter than all of those.
import ./clearance { Load, Pose }
import ./geometry { Point, Rect }
import ./job { Job }
import ./obstacles { Obstacle }
import ./parts { Part, wall_thickness }
import ./room { Room, rooms_along }

// A turn is known by the nearest door or stairs, if the floor has any. A gap is anywhere else, and
// is known by the part that it's beside, unless that's the drop from an upper floor.
pub type Place = through(Part) | turn(Part?) | gap(Part?, Bearing)

// Where the pane's middle is, from the middle of the nearest door, flight or opening on its floor.
pub data Bearing { floor: Int, landmark: Part, offset: Point }

// The spare room is in millimeters, over and above the load's own clearance.
pub data Pinch {
  place: Place,
  step: Int,
  spare_beside: Int,
  spare_above: Int?,
  // The rack that's nearer here than any part of the building, if one is.
  rack: Part?,
}

pub fn Pinch.spare(self) -> Int { min(@spare_beside, @spare_above else @spare_beside) }

// Of several that are equally tight, it's the first.
pub fn tightest_of(pinches: [Pinch]) -> Pinch? { pinches.min_by(pinch => pinch.spare()) }

// Lifting off and setting down reach this far, plus half of the pane's length, from the ends of the
// route. By then its rack and its opening's wall leave more room than a double door does.
const handling_reach_mm = 750

// A turn counts from a little nearer.
const turning_reach_mm = 500

// The pane is being lifted off before step `first`, and set down after step `last`.
data Handling { rack: Part, opening: Part, first: Int, last: Int }

// A pane has to be close to its own rack and its opening's wall, so those make no gap at its ends.
fn Handling.counts(self, obstacle: Obstacle, step: Int) -> Bool {
  if step < @first and obstacle.part == @rack.id { return false }
  step <= @last or stands_out(obstacle.rect, @opening)
}

// Whether any of the rectangle is in front of the face of the opening's wall.
fn stands_out(rect: Rect, opening: Part) -> Bool {
  face = opening.at.toward(opening.facing, wall_thickness / 2)
  (dx, dy) = (opening.facing.dx, opening.facing.dy)
  max(dx * rect.left, dx * rect.right) + max(dy * rect.top, dy * rect.bottom)
    > dx * face.x + dy * face.y
}

// A route, with the room that the building and the racks each leave at every step of it.
type Survey {
  job: read Job,
  obstacles: [Obstacle],
  load: Load,
  poses: [Pose],
  to_building: List<Room>,
  to_racks: List<Room>,
}

fn Survey.new(
  job: Job,
  obstacles: [Obstacle],
  load: Load,
  poses: [Pose],
  counts_at: fn(Obstacle, Int) -> Bool,
) -> Survey {
  racks = job.parts.filter(part => part.shape is :rack(_)).map(part => some(part.id))
  solid = obstacles.filter(it => it.headroom < load.height)
  Survey {
    job,
    obstacles,
    load,
    poses,
    to_building: rooms_along(solid.filter(it => not racks.has(it.part)), load, poses, counts_at),
    to_racks: rooms_along(solid.filter(it => racks.has(it.part)), load, poses, counts_at),
  }
}

// They're in the order that they're met, and each is at its own tightest step.
pub fn pinches_along(
  job: Job,
  obstacles: [Obstacle],
  load: Load,
  poses: [Pose],
  rack: Part,
  opening: Part,
) -> List<Pinch> {
  var found = Survey(job, obstacles, load, poses, (_, _) => true).doors_and_turns()
  least = found.map(pinch => pinch.spare()).min() else Int.max_value()
  (first, last) = steps_beyond(load, poses, handling_reach_mm)
  handling = Handling { rack, opening, first, last }
  gaps = Survey(job, obstacles, load, poses, (obstacle, step) => handling.counts(obstacle, step))
  if gaps.tightest_below(least, handling) is some(pinch) { found.push(pinch) }
  found.sorted_by(pinch => pinch.step)
}

fn Survey.doors_and_turns(self) -> List<Pinch> {
  used = @job.parts.filter(part => is_passage(part) and is_walked_through(part, @poses))
  (first, last) = steps_beyond(@load, @poses, turning_reach_mm)
  var found = List<Pinch>()
  for step, pose in @poses {
    var places = used.filter(part => is_inside(@load, pose, part)).map(part => Place.through(part))
    is_turn = first <= step <= last and pose.heading != @poses[step - 1].heading
    if places.is_empty() and is_turn { places.push(:turn(nearest_passage(@job, pose))) }
    for place in places { note(edit found, @measure(place, step), @poses) }
  }

  found
}

// The tightest place on the route, if it has less than `limit` to spare. That's the narrowest gap,
// or else a door or a flight that the pane only reaches under.
fn Survey.tightest_below(self, limit: Int, handling: Handling) -> Pinch? {
  steps = List.filled_by(@poses.size, step => Int(step))
  heads = @obstacles.filter(it => 0 <= it.headroom - @load.height < limit)
  var found =
    heads.filter_map(head => @pinch_under(head, steps.filter(it => handling.counts(head, it))))
  found.push(try @narrowest_gap(steps))
  tightest_of(found.filter(pinch => pinch.spare() < limit))
}

fn Survey.pinch_under(self, head: Obstacle, steps: [Int]) -> Pinch? {
  lowered = [Obstacle { ..head, headroom: 0 }]
  under =
    steps.filter(it => @load.first_hit(@poses[max(it - 1, 0)], @poses[it], lowered) is not none)
  step = try under.min_by(it => @middle_to(head, it))
  @measure(:through(try @part_of(head)), step)
}

// Of the steps that are equally narrow, this takes the one where the pane is furthest into the gap.
fn Survey.narrowest_gap(self, steps: [Int]) -> Pinch? {
  least = try steps.map(it => @room_at(it).distance).min()
  narrowest = steps.filter(it => @room_at(it).distance == least)
  obstacle = try @room_at(narrowest[0]).obstacle
  beside_it = narrowest.filter(it => @room_at(it).obstacle == obstacle)
  step = try beside_it.min_by(it => @middle_to(obstacle, it))
  @measure(:gap(@part_of(obstacle), bearing_of(@job, @poses[step])), step)
}

fn Survey.measure(self, place: Place, step: Int) -> Pinch {
  above = if place is :through(part) { headroom(@obstacles, part) } else { none }
  is_by_rack = @to_racks[step].distance < @to_building[step].distance
  Pinch {
    place,
    step,
    spare_beside: @room_at(step).distance - @load.beside,
    spare_above: above.map(it => it - @load.height),
    rack: if is_by_rack and @to_racks[step].obstacle is some(rack) { @part_of(rack) } else { none },
  }
}

// A gap that's as near to a rack as to a wall is known by the rack, which can be moved.
fn Survey.room_at(self, step: Int) -> Room {
  (rack, building) = (@to_racks[step], @to_building[step])
  if rack.distance <= building.distance { rack } else { building }
}

fn Survey.part_of(self, obstacle: Obstacle) -> Part? { @job.part(try obstacle.part) }

fn Survey.middle_to(self, obstacle: Obstacle, step: Int) -> Int {
  obstacle.rect.distance_to(@poses[step].at).to_int_clamped()
}

// The first step that's beyond this reach of the start, and the last that's beyond it of the end.
// So one between them isn't at an end if it only passes near one, as on the far side of a wall.
fn steps_beyond(load: Load, poses: [Pose], reach_mm: Int) -> (Int, Int) {
  (start, end, limit) = (poses[0], poses[poses.size - 1], load.length / 2 + reach_mm)
  (
    poses.find_where(pose => are_apart(pose, start, limit)) else poses.size,
    poses.find_last_where(pose => are_apart(pose, end, limit)) else -1,
  )
}

fn are_apart(a: Pose, b: Pose, limit: Int) -> Bool {
  a.floor != b.floor or a.at.distance_to(b.at) > F64(limit)
}

fn bearing_of(job: Job, pose: Pose) -> Bearing {
  landmarks = job.parts.filter(part => is_passage(part) or part.shape is :opening(_))
  landmark =
    nearest_of(landmarks, pose) else panic("each floor of a route has its stairs or its opening")
  Bearing { floor: pose.floor, landmark, offset: pose.at.minus(landmark.at) }
}

// Adds a pinch, unless it's at a place that's listed already. Then the tighter of the two stays,
// or the one that's further in if they're equally tight.
fn note(edit found: List<Pinch>, take pinch: Pinch, poses: [Pose]) {
  at = found.find_where(it => it.place == pinch.place) else return found.push(pinch)
  if rank(pinch, poses) < rank(found[at], poses) { found[at] = pinch }
}

fn rank(pinch: Pinch, poses: [Pose]) -> (Int, Int) {
  :through(part) = pinch.place else return (pinch.spare_beside, 0)
  (pinch.spare_beside, poses[pinch.step].at.distance_to(part.at).to_int_clamped())
}

fn is_walked_through(part: Part, poses: [Pose]) -> Bool {
  footprint = part.footprint()
  poses.any(pose => footprint.holds(pose.at) and part.is_on(pose.floor))
}

// A pane is in a doorway while any of it is. A flight is straight, so it's measured halfway up.
fn is_inside(load: Load, pose: Pose, part: Part) -> Bool {
  if not part.is_on(pose.floor) { return false }
  if part.shape is :stairs(_) { return pose.at == part.at }
  (front, back) = load.sweeps(pose, pose)
  doorway = part.footprint()
  not front.misses(doorway) or not back.misses(doorway)
}

fn is_passage(part: Part) -> Bool { part.shape is :door(_) | :stairs(_) }

pub fn nearest_passage(job: Job, pose: Pose) -> Part? {
  nearest_of(job.parts.filter(is_passage), pose)
}

fn nearest_of(parts: [Part], pose: Pose) -> Part? {
  on_floor = parts.filter(part => part.is_on(pose.floor))
  on_floor.min_by(part => part.footprint().distance_to(pose.at).to_int_clamped())
}

fn headroom(obstacles: [Obstacle], part: Part) -> Int? {
  obstacles.first_where(it => it.part == part.id and it.headroom > 0)?.headroom
}
