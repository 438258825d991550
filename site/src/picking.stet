// Which part the pointer is on.
import ./rules/geometry { Point }
import ./rules/parts { Part }

// How far a press may miss a part by, in millimeters. It's more where the drawing is small.
pub fn reach_at(mm_per_pixel: F64, is_finger: Bool) -> F64 {
  max(450.0, mm_per_pixel * (if is_finger { 14.0 } else { 6.0 }))
}

// An opening's number is on the side that it isn't glazed from, clear of the routes.
pub fn bubble_of(opening: Part) -> Point { opening.at.toward(opening.facing, -700) }

// A wall gives way to what's set in it, or stands against it.
pub fn part_at(parts: [Part], point: Point, reach: F64) -> Part? {
  near = parts.filter(part => distance(part, point) <= reach)
  near.min_by(part => (part.shape is :wall(_), distance(part, point).to_int_clamped()))
}

fn distance(part: Part, point: Point) -> F64 {
  to_part = part.footprint().distance_to(point)
  if part.shape is :opening(_) { min(to_part, bubble_of(part).distance_to(point)) } else { to_part }
}
