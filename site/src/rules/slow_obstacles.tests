// A slow model of what stands in a pane's way, written from README.md's words. It reads
// only the drawing, and has its own sizes, so it would still have a wall that the program had lost.
import ./geometry { Point, Rect }
import ./job { Job }
import ./obstacles { Obstacle }
import ./parts { Door, Part, Stairs }

pub fn slow_obstacles_of(job: Job) -> List<Obstacle> {
  var found = List<Obstacle>()
  for part in job.parts {
    match part.shape {
      :wall(length) => found.append(masonry(job, part, length))
      :door(door) => found.append(frame(part, door))
      :stairs(stairs) => found.append(stairwell(part, stairs) + overlaps(job, part, stairs))
      :rack(rack) => {
        stand = slab(part, -300, 300, rack.length)
        found.append([stand] + seen_from_other_floors(job, stand))
      }
      :opening(_) | :room(_) => {}
    }
  }

  for floor in 1..job.floor_count { found.append(thin_air(job, floor)) }
  found
}

// The point that's this far in front of the part's own, and this far to one side.
pub fn point_from(part: Part, ahead: Int, aside: Int = 0) -> Point {
  Point { x, y } = part.at
  match part.facing {
    :east => Point { x: x + ahead, y: y + aside }
    :west => Point { x: x - ahead, y: y + aside }
    :south => Point { x: x + aside, y: y + ahead }
    :north => Point { x: x + aside, y: y - ahead }
  }
}

fn slab(part: Part, from: Int, to: Int, width: Int, aside: Int = 0) -> Obstacle {
  (a, b) = (point_from(part, from, aside - width / 2), point_from(part, to, aside + width / 2))
  Obstacle { floor: part.floor, rect: Rect.between(a, b), part: part.id }
}

// This goes along the wall a millimeter at a time, and leaves out each one that's in a doorway.
fn masonry(job: Job, wall: Part, length: Int) -> List<Obstacle> {
  doorways = job.parts.filter_map(part => match part.shape {
    :door(door)
      if part.floor == wall.floor
        and (part.facing is :east | :west) != (wall.facing is :east | :west) =>
          some(slab(part, 0, 0, door.width).rect)
    else => none
  })

  var found = List<Obstacle>(), start = -75
  for along in -75..=length + 75 {
    (here, next) = (point_from(wall, along), point_from(wall, along + 1))
    if along < length + 75 and not doorways.any(it => it.holds(here) and it.holds(next)) {
      continue
    }

    if start < along { found.push(slab(wall, start, along, 150)) }
    start = along + 1
  }

  found
}

fn frame(part: Part, door: Door) -> List<Obstacle> {
  (whole, side) = (slab(part, -75, 75, door.width), door.width / 2)
  var found: List<Obstacle> = [Obstacle { ..whole, headroom: door.height }]
  for aside in [-side - 1, side] {
    rect = Rect.between(point_from(part, -75, aside), point_from(part, 75, aside + 1))
    found.push(Obstacle { ..whole, rect })
  }

  found
}

fn stairwell(part: Part, stairs: Stairs) -> List<Obstacle> {
  (end, side) = (stairs.length / 2, stairs.width / 2 + 75)
  above = Part { ..part, floor: part.floor + 1 }
  var found: List<Obstacle> = [
    slab(part, end, end + 150, stairs.width),
    slab(above, -end - 150, -end, stairs.width),
  ]

  for level in [part, above] {
    found.push(Obstacle {
      ..slab(level, -end, end, stairs.width),
      headroom: stairs.headroom * 100 / 125,
    })

    for aside in [side, -side] { found.push(slab(level, -end, end, 150, aside)) }
  }

  found
}

// What a flight shares with each one that comes up from the floor below.
fn overlaps(job: Job, part: Part, stairs: Stairs) -> List<Obstacle> {
  flight = slab(part, -stairs.length / 2, stairs.length / 2, stairs.width)
  var found = List<Obstacle>()
  for lower in job.parts.filter(it => it.floor == part.floor - 1) {
    :stairs(well) = lower.shape else continue
    a = flight.rect.nearest_to(point_from(lower, -well.length / 2, -well.width / 2))
    b = flight.rect.nearest_to(point_from(lower, well.length / 2, well.width / 2))
    if a.x != b.x and a.y != b.y { found.push(Obstacle { ..flight, rect: Rect.between(a, b) }) }
  }

  found
}

// As much of a rack as is on a flight, for the floor at that flight's other end.
fn seen_from_other_floors(job: Job, rack: Obstacle) -> List<Obstacle> {
  var found = List<Obstacle>()
  for flight in job.parts.filter(it => rack.floor - it.floor is 0 | 1) {
    :stairs(stairs) = flight.shape else continue
    a = rack.rect.nearest_to(point_from(flight, -stairs.length / 2, -stairs.width / 2))
    b = rack.rect.nearest_to(point_from(flight, stairs.length / 2, stairs.width / 2))
    floor = if flight.floor == rack.floor { rack.floor + 1 } else { rack.floor - 1 }
    if a.x != b.x and a.y != b.y {
      found.push(Obstacle { ..rack, floor, rect: Rect.between(a, b) })
    }
  }

  found
}

// The squares just beyond the sheet, and all that can be reached from them without crossing a wall.
fn thin_air(job: Job, floor: Int) -> List<Obstacle> {
  (columns, rows) = (job.width_m * 4, job.depth_m * 4)
  var walled = Set<Point>(), outside = Set<(Int, Int)>(), waiting: List<(Int, Int)> = [(-1, -1)]
  for part in job.parts {
    if part.floor == floor and part.shape is :wall(length) {
      for along in 125..length by 250 { walled.add(point_from(part, along)) }
    }
  }

  while waiting.pop() is some((column, row)) {
    if not (-1 <= column <= columns and -1 <= row <= rows) or outside.has((column, row)) {
      continue
    }

    outside.add((column, row))
    for (east, south) in [(1, 0), (0, 1), (-1, 0), (0, -1)] {
      edge = Point { x: column * 250 + 125 + east * 125, y: row * 250 + 125 + south * 125 }
      if not walled.has(edge) { waiting.push((column + east, row + south)) }
    }
  }

  var found = List<Obstacle>()
  for row in -1..=rows {
    for column in -1..=columns {
      if not outside.has((column, row)) { continue }
      (left, top) = (column * 250, row * 250)
      if outside.has((column - 1, row)) {
        found[found.size - 1].rect.right += 250
      } else {
        found.push(Obstacle {
          floor,
          rect: Rect { left, top, right: left + 250, bottom: top + 250 },
        })
      }
    }
  }

  found
}
