// Turns the drawing into the rectangles that a carried pane has to miss.
import ./fabric { is_in_the_way, is_masonry }
import ./geometry { Point, Rect, is_near_sheet }
import ./job { Job }
import ./outside
import ./parts { Part, Stairs, wall_thickness }

const jamb_thickness = 1

pub data Obstacle {
  floor: Int,
  rect: Rect,
  // The id of the part that it belongs to. The drop from an upper floor has none.
  part: Int? = none,
  // The tallest load that passes under it, which is 0 if it's solid.
  headroom: Int = 0,
}
  where is_near_sheet(rect.left)
    and is_near_sheet(rect.top)
    and is_near_sheet(rect.right)
    and is_near_sheet(rect.bottom)

pub spec fn Obstacle.stops(self, floor: Int, point: Point, height: Int) -> Bool {
  @floor == floor and @rect.holds(point) and height > @headroom
}

// Wherever the part is in the way of a load, one of the obstacles is.
pub spec fn stand_for(obstacles: [Obstacle], job: Job, part: Part) -> Bool {
  every floor: Int {
    every point: Point {
      every height: Int {
        if height > 0 and is_in_the_way(job, part, floor, point, height) {
          any obstacle in obstacles { obstacle.stops(floor, point, height) }
        }
      }
    }
  }
}

pub fn obstacles_of(job: Job) -> List<Obstacle> {
  claim every part in job.parts { stand_for(result, job, part) }

  var found = job.parts.flat_map(part => obstacles_of_part(job, part))
  for floor in 1..job.floor_count {
    drop = outside.areas(job.sheet(), job.walls_on(floor)) + outside.beyond_sheet(job.sheet())
    found.append(drop.map(rect => Obstacle { floor, rect }))
  }

  found
}

fn obstacles_of_part(job: Job, part: Part) -> List<Obstacle> {
  claim stand_for(result, job, part)

  whole = Obstacle { floor: part.floor, rect: part.footprint(), part: part.id }
  match part.shape {
    :wall(_) => wall_pieces(job.parts, part).map(rect => Obstacle { ..whole, rect })
    :door(door) => [
      Obstacle { ..whole, headroom: door.height },
      // These keep a door to its clear width, even where there's no wall beside it.
      Obstacle { ..whole, rect: whole.rect.border(part.facing.turned(), jamb_thickness) },
      Obstacle {
        ..whole,
        rect: whole.rect.border(part.facing.turned().opposite(), jamb_thickness),
      },
    ]
    :stairs(stairs) => stair_obstacles(part, stairs) + wells_under(job, part)
    :rack(_) => [whole] + across_flights(job, part)
    :opening(_) | :room(_) => []
  }
}

// What's left of a wall between its doorways.
pub fn wall_pieces(parts: [Part], wall: Part) -> List<Rect> {
  claim every point: Point {
    if is_masonry(parts, wall, point) {
      any piece in result { piece.holds(point) }
    }
  }

  var pieces: List<Rect> = [wall.footprint()]
  for part in parts {
    invariant every piece in pieces { is_part_of(piece, wall.footprint()) }

    if part.shape is not :door(_) or part.floor != wall.floor { continue }
    if part.facing.is_east_west() == wall.facing.is_east_west() { continue }
    pieces = cut_all(pieces, part.footprint(), wall.facing.is_east_west())
  }

  pieces
}

spec fn is_part_of(piece: Rect, whole: Rect) -> Bool {
  whole.left <= piece.left < piece.right <= whole.right
    and whole.top <= piece.top < piece.bottom <= whole.bottom
}

spec fn is_level_with(gap: Rect, point: Point, runs_east_west: Bool) -> Bool {
  if runs_east_west { gap.left <= point.x <= gap.right } else { gap.top <= point.y <= gap.bottom }
}

fn cut_all(pieces: [Rect], gap: Rect, runs_east_west: Bool) -> List<Rect> {
  require every piece in pieces { piece.left < piece.right and piece.top < piece.bottom }
  claim every side in result {
    any piece in pieces { is_part_of(side, piece) }
  }

  claim every piece in pieces { keeps_the_rest(result, piece, gap, runs_east_west) }

  pieces.flat_map(piece => cut(piece, gap, runs_east_west))
}

// The sides have all of the piece, but for any stretch that the gap goes through.
spec fn keeps_the_rest(sides: [Rect], piece: Rect, gap: Rect, runs_east_west: Bool) -> Bool {
  every point: Point {
    if piece.holds(point)
        and not (piece.overlaps(gap) and is_level_with(gap, point, runs_east_west)) {
      any side in sides { side.holds(point) }
    }
  }
}

fn cut(piece: Rect, gap: Rect, runs_east_west: Bool) -> List<Rect> {
  require piece.left < piece.right and piece.top < piece.bottom
  claim every side in result { is_part_of(side, piece) }
  claim keeps_the_rest(result, piece, gap, runs_east_west)

  if not piece.overlaps(gap) { return [piece] }
  sides = if runs_east_west {
    [Rect { ..piece, right: gap.left }, Rect { ..piece, left: gap.right }]
  } else {
    [Rect { ..piece, bottom: gap.top }, Rect { ..piece, top: gap.bottom }]
  }

  sides.filter(side => side.width() > 0 and side.height() > 0)
}

// A flight is closed along both sides. It's entered only by its foot on the lower floor, and only
// by its head on the upper one.
fn stair_obstacles(part: Part, stairs: Stairs) -> List<Obstacle> {
  // A pane that's tilted to a pitch of 3 in 4 needs a quarter more height than a level one.
  headroom = stairs.headroom * 4 / 5
  var found = List<Obstacle>()
  for (floor, closed_end) in [(part.floor, part.facing), (part.floor + 1, part.facing.opposite())] {
    flight = part.footprint()
    found.push(Obstacle { floor, rect: flight, part: part.id, headroom })
    for side in [closed_end, closed_end.turned(), closed_end.turned().opposite()] {
      found.push(Obstacle { floor, rect: flight.border(side, wall_thickness), part: part.id })
    }
  }

  found
}

// Two flights that overlap on a floor are at different heights there. If that weren't closed, a
// pane could go from halfway up one to halfway up the other, and miss out the landing.
fn wells_under(job: Job, flight: Part) -> List<Obstacle> {
  job.parts.filter(part => flight.is_over_well_of(part)).map(lower => Obstacle {
    floor: flight.floor,
    rect: lower.footprint().shared_with(flight.footprint()),
    part: flight.id,
  })
}

// A route changes floors halfway up, so a rack on a flight has to stop it on the other floor too.
fn across_flights(job: Job, rack: Part) -> List<Obstacle> {
  flights = job.parts.filter(part => {
    part.shape is :stairs(_)
      and part.is_on(rack.floor)
      and part.footprint().overlaps(rack.footprint())
  })

  flights.map(flight => Obstacle {
    floor: if flight.floor == rack.floor { flight.floor + 1 } else { flight.floor },
    rect: flight.footprint().shared_with(rack.footprint()),
    part: rack.id,
  })
}
