// Which parts of a large floor are printed again, at a size that can be read.
import ../rules/geometry { Point, Rect }
import ../rules/parts { Part }
import ../rules/plan { Plan }
import ./drawing { label_point }

// On A4, a plan has 186 by 144 mm. Its smallest labels are 380 mm high, which is 5 pt up to here.
const widest_whole = 39_000
const deepest_whole = 30_000

// A part is as large as the sample's drawing, and two fit on a page.
pub const part_width = 36_000
const part_depth = 21_000

// Whatever is no larger than this is whole in one part or the next.
const overlap = 3000

// They're in reading order, and there are none if the whole plan can be read.
pub fn enlargements(plan: Plan, floor: Int) -> List<Rect> {
  sheet = plan.job.sheet()
  if sheet.width() <= widest_whole and sheet.height() <= deepest_whole { return [] }
  covering(sheet, needed_on(plan, floor))
}

// What the crew have to see: the racks, the routes with their doors and flights, and the openings.
fn needed_on(plan: Plan, floor: Int) -> List<Rect> {
  stops = plan.carries.filter_map(it => if it.outcome is :blocked(blockage) {
    some(blockage.stop)
  } else {
    none
  })

  poses = (plan.carries.flat_map(it => it.poses()) + stops).filter(it => it.floor == floor)
  points = Set.of(poses.map(it => it.at)).keys()
  openings = plan.job.panes.filter_map(it => plan.job.opening_part(it.opening)?.id)
  parts = plan.job.parts.filter(
    part => part.is_on(floor) and match part.shape {
      :rack(_) => true
      :opening(_) => openings.has(part.id)
      :door(_) | :stairs(_) => points.any(it => part.footprint().grown(1000).holds(it))
      :wall(_) | :room(_) => false
    }
  )

  points.map(spot) + parts.flat_map(label_and_corners)
}

fn spot(point: Point) -> Rect { Rect.between(point, point).grown(300) }

fn label_and_corners(part: Part) -> List<Rect> {
  Rect { left, top, right, bottom } = part.footprint()
  corners = [(left, top), (right, top), (left, bottom), (right, bottom)]
  label_width = (340 * (part.number() else "").char_count()).clamp(1000, overlap)
  corners.map(((x, y)) => spot(Point { x, y }))
    + [Rect.around(label_point(part), :south, label_width, 1000)]
}

// Lays a grid of parts over all that's needed, and leaves out any that the rest make unnecessary.
fn covering(sheet: Rect, needed: [Rect]) -> List<Rect> {
  var all = needed.first() else return []
  for one in needed { all = all.joined(one) }
  bounds = sheet.joined(all)
  var parts = List<Rect>()
  for (top, bottom) in spans(all.top, all.bottom, part_depth, bounds.top, bounds.bottom) {
    for (left, right) in spans(all.left, all.right, part_width, bounds.left, bounds.right) {
      parts.push(Rect { left, top, right, bottom })
    }
  }

  for part in parts.reversed() {
    rest = parts.filter(it => it != part)
    if needed.all(one => rest.any(it => it.covers(one))) { parts = rest }
  }

  parts
}

// The fewest overlapping spans that reach from `from` to `to`, kept between `low` and `high`.
fn spans(from: Int, to: Int, size: Int, low: Int, high: Int) -> List<(Int, Int)> {
  stride = size - overlap
  count = max((to - from - overlap).ceil_div(stride), 1)
  length = count * stride + overlap
  centered = from - (length - (to - from)) / 2
  first = if count == 1 { max(min(centered, high - size), low) } else { centered }
  List.filled_by(
    count,
    at => (max(first + at * stride, low), min(first + at * stride + size, high)),
  )
}
