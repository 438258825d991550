// Which areas of a large floor are printed again, at a size that can be read. The sheets call each
// one "Part 1" and so on, but in the code a part is always something that's drawn.
import ../rules/geometry { Point, Rect }
import ../rules/parts { Part }
import ../rules/plan { Plan }
import ./drawing { label_point }

// On A4, a plan has 186 by 144 mm. Its smallest labels are 380 mm high, which is 5 pt up to here.
const widest_whole = 39_000
const deepest_whole = 30_000

// An area is as large as the sample's drawing, and two fit on a page.
pub const area_width = 36_000
const area_depth = 21_000

// Whatever is no larger than this is whole in one area or the next.
const overlap = 3000

// A point is shown with this much round it, which is enough for a stop sign of 260 mm in radius.
const spot_margin = 300

// A door or a flight is shown if a route comes this near, since a blocked pane may stop short of
// it.
const near_route = 1000

// A label is given a square that holds an opening's bubble, which is 940 mm across. A long one gets
// this much for each letter, which is about 0.7 of the largest label's height of 480 mm.
const label_size = 1000
const letter_width = 340

// They're in reading order, and there are none if the whole plan can be read.
pub fn enlargements(plan: Plan, floor: Int) -> List<Rect> {
  sheet = plan.job.sheet()
  if sheet.width() <= widest_whole and sheet.height() <= deepest_whole { return [] }
  covering(sheet, needed_on(plan, floor))
}

// What the crew have to see: the racks, the routes with their doors and flights, and the openings.
fn needed_on(plan: Plan, floor: Int) -> List<Rect> {
  stops = plan.carries.filter_map(it => if it.outcome is :blocked(blockage) {
    some(blockage.stop)
  } else {
    none
  })

  poses = (plan.carries.flat_map(it => it.poses()) + stops).filter(it => it.floor == floor)
  points = Set.of(poses.map(it => it.at)).keys()
  openings = plan.job.panes.filter_map(it => plan.job.opening_part(it.opening)?.id)
  parts = plan.job.parts.filter(
    part => part.is_on(floor) and match part.shape {
      :rack(_) => true
      :opening(_) => openings.has(part.id)
      :door(_) | :stairs(_) => points.any(it => part.footprint().grown(near_route).holds(it))
      :wall(_) | :room(_) => false
    }
  )

  points.map(spot) + parts.flat_map(label_and_corners)
}

fn spot(point: Point) -> Rect { Rect.between(point, point).grown(spot_margin) }

fn label_and_corners(part: Part) -> List<Rect> {
  Rect { left, top, right, bottom } = part.footprint()
  corners = [(left, top), (right, top), (left, bottom), (right, bottom)]
  label_width = (letter_width * (part.number() else "").char_count()).clamp(label_size, overlap)
  corners.map(((x, y)) => spot(Point { x, y }))
    + [Rect.around(label_point(part), :south, label_width, label_size)]
}

// Lays a grid of areas over all that's needed, and leaves out any that the rest make unnecessary.
fn covering(sheet: Rect, needed: [Rect]) -> List<Rect> {
  var all = needed.first() else return []
  for one in needed { all = all.joined(one) }
  bounds = sheet.joined(all)
  var areas = List<Rect>()
  for (top, bottom) in spans(all.top, all.bottom, area_depth, bounds.top, bounds.bottom) {
    for (left, right) in spans(all.left, all.right, area_width, bounds.left, bounds.right) {
      areas.push(Rect { left, top, right, bottom })
    }
  }

  for area in areas.reversed() {
    rest = areas.filter(it => it != area)
    if needed.all(one => rest.any(it => it.covers(one))) { areas = rest }
  }

  areas
}

// The fewest overlapping spans that reach from `from` to `to`, kept between `low` and `high`.
fn spans(from: Int, to: Int, size: Int, low: Int, high: Int) -> List<(Int, Int)> {
  stride = size - overlap
  count = max((to - from - overlap).ceil_div(stride), 1)
  length = count * stride + overlap
  centered = from - (length - (to - from)) / 2
  first = if count == 1 { max(min(centered, high - size), low) } else { centered }
  List.filled_by(
    count,
    at => (max(first + at * stride, low), min(first + at * stride + size, high)),
  )
}
