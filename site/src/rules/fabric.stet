// Which points of a floor are in a pane's way, going by the drawing alone. The obstacles are proved
// to cover them all. None of this is built into the page.
import ./geometry { Point }
import ./job { Job }
import ./parts { Door, Part, Stairs, rack_depth, wall_thickness }

// At this point, the part stops a load of this height.
pub spec fn is_in_the_way(job: Job, part: Part, floor: Int, point: Point, height: Int) -> Bool {
  match part.shape {
    :wall(_) => floor == part.floor and is_masonry(job.parts, part, point)
    :door(door) => floor == part.floor and frames_doorway(part, door, point, height)
    :rack(rack) => is_same_place(job.parts, point, part.floor, floor)
      and is_within(part, point, rack.length, rack_depth)
    :stairs(stairs) => (floor == part.floor or floor == part.floor + 1)
      and hems_in_flight(part, stairs, floor, point, height)
    :opening(_) | :room(_) => false
  }
}

spec fn is_within(part: Part, point: Point, width: Int, depth: Int) -> Bool {
  part.aside(point) <= width / 2 and part.ahead(point).abs() <= depth / 2
}

// The part is a flight, and the point is inside its edges, on either floor that it joins.
pub spec fn is_on_flight(part: Part, floor: Int, point: Point) -> Bool {
  part.shape is :stairs(stairs)
    and (floor == part.floor or floor == part.floor + 1)
    and part.aside(point) < stairs.width / 2
    and part.ahead(point).abs() < stairs.length / 2
}

// A flight is drawn on two floors, so what stands on it is in the way on both.
spec fn is_same_place(parts: [Part], point: Point, floor: Int, other: Int) -> Bool {
  floor == other or any part in parts {
    is_on_flight(part, floor, point) and is_on_flight(part, other, point)
  }
}

// The point is in the wall, and none of these parts is a door through it there.
pub spec fn is_masonry(parts: [Part], wall: Part, point: Point) -> Bool {
  half = wall_thickness / 2
  wall.shape is :wall(length)
    and -half <= wall.ahead(point) <= length + half
    and wall.aside(point) <= half
    and every part in parts { not is_doorway(part, wall, point) }
}

spec fn is_doorway(part: Part, wall: Part, point: Point) -> Bool {
  part.shape is :door(door)
    and part.floor == wall.floor
    and (part.facing is :east | :west) != (wall.facing is :east | :west)
    and wall.aside(part.at) < wall_thickness
    and part.aside(point) <= door.width / 2
}

// A door has a head, and a jamb on each side, whether or not there's any wall there.
spec fn frames_doorway(part: Part, door: Door, point: Point, height: Int) -> Bool {
  is_within(part, point, door.width, wall_thickness)
    and (height > door.height or part.aside(point) == door.width / 2)
}

// A flight has a wall along each side. Another closes its head on the lower floor, and its foot on
// the upper one. A load needs a quarter more height on it.
spec fn hems_in_flight(part: Part, stairs: Stairs, floor: Int, point: Point, height: Int) -> Bool {
  (side, end) = (stairs.width / 2, stairs.length / 2)
  aside = part.aside(point)
  ahead = if floor == part.floor { part.ahead(point) } else { -part.ahead(point) }
  (side <= aside <= side + wall_thickness and -end <= ahead <= end)
    or (aside <= side and end <= ahead <= end + wall_thickness)
    or (aside <= side and -end <= ahead <= end and 5 * height > 4 * stairs.headroom)
}
