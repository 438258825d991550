// Turns the drawing into the rectangles that a carried pane has to miss.
import ./geometry { Rect, is_near_sheet }
import ./job { Job }
import ./outside
import ./parts { Part, Stairs, wall_thickness }

pub data Obstacle {
  floor: Int,
  rect: Rect,
  // The id of the part that it belongs to. The drop from an upper floor has none.
  part: Int? = none,
  // The tallest load that passes under it, which is 0 if it's solid.
  headroom: Int = 0,
}
  where is_near_sheet(rect.left)
    and is_near_sheet(rect.top)
    and is_near_sheet(rect.right)
    and is_near_sheet(rect.bottom)

pub fn obstacles_of(job: Job) -> List<Obstacle> {
  var found = job.parts.flat_map(part => obstacles_of_part(job, part))
  for floor in 1..job.floor_count {
    drop = outside.areas(job, floor) + outside.beyond_sheet(job)
    found.append(drop.map(rect => Obstacle { floor, rect }))
  }

  found
}

fn obstacles_of_part(job: Job, part: Part) -> List<Obstacle> {
  whole = Obstacle { floor: part.floor, rect: part.footprint(), part: part.id }
  match part.shape {
    :wall(_) => wall_pieces(job, part).map(rect => Obstacle { ..whole, rect })
    :door(door) => [Obstacle { ..whole, headroom: door.height }]
    :stairs(stairs) => stair_obstacles(part, stairs) + wells_under(job, part)
    :rack(_) => [whole]
    :opening(_) | :room(_) => []
  }
}

// What's left of a wall between its doorways.
pub fn wall_pieces(job: Job, wall: Part) -> List<Rect> {
  var pieces: List<Rect> = [wall.footprint()]
  for part in job.parts {
    if part.shape is not :door(_) or part.floor != wall.floor { continue }
    if part.facing.is_east_west() == wall.facing.is_east_west() { continue }
    pieces = pieces.flat_map(piece => cut(piece, part.footprint(), wall.facing.is_east_west()))
  }

  pieces
}

fn cut(piece: Rect, gap: Rect, runs_east_west: Bool) -> List<Rect> {
  if not piece.overlaps(gap) { return [piece] }
  sides = if runs_east_west {
    [Rect { ..piece, right: gap.left }, Rect { ..piece, left: gap.right }]
  } else {
    [Rect { ..piece, bottom: gap.top }, Rect { ..piece, top: gap.bottom }]
  }

  sides.filter(side => side.width() > 0 and side.height() > 0)
}

// A flight is closed along both sides. It's entered only by its foot on the lower floor, and only
// by its head on the upper one.
fn stair_obstacles(part: Part, stairs: Stairs) -> List<Obstacle> {
  // A pane that's tilted to a pitch of 3 in 4 needs a quarter more height than a level one.
  headroom = stairs.headroom * 4 / 5
  var found = List<Obstacle>()
  for (floor, closed_end) in [(part.floor, part.facing), (part.floor + 1, part.facing.opposite())] {
    flight = part.footprint()
    found.push(Obstacle { floor, rect: flight, part: part.id, headroom })
    for side in [closed_end, closed_end.turned(), closed_end.turned().opposite()] {
      found.push(Obstacle { floor, rect: flight.border(side, wall_thickness), part: part.id })
    }
  }

  found
}

// Two flights that overlap on a floor are at different heights there. If that weren't closed, a
// pane could go from halfway up one to halfway up the other, and miss out the landing.
fn wells_under(job: Job, flight: Part) -> List<Obstacle> {
  job.parts.filter(part => flight.is_over_well_of(part)).map(lower => Obstacle {
    floor: flight.floor,
    rect: lower.footprint().shared_with(flight.footprint()),
    part: flight.id,
  })
}
