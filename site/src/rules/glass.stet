// Where the glass itself is during a step, and the proof that its sweeps cover all of that. None of
// this is built into the page.
import ./clearance { Heading, Load, Pose, headings }
import ./geometry { Point, Rect }
import ./sweep { Sweep, a_miss_is_a_miss }

// The time in a step, and the way from the pane's middle to either tip, are counted in millionths.
const whole = 1_000_000

spec fn partway(before: Int, after: Int, time: Int) -> Int {
  (whole - time) * before + time * after
}

// At no time in the step is any of the line between the pane's tips inside the rectangle.
pub spec fn stays_out(load: Load, from: Pose, to: Pose, rect: Rect) -> Bool {
  every time in 0..=whole {
    every along in -whole..=whole { not is_inside(load, from, to, rect, time, along) }
  }
}

spec fn is_inside(load: Load, from: Pose, to: Pose, rect: Rect, time: Int, along: Int) -> Bool {
  (before, after) = (load.tip(from.heading), load.tip_after(from.heading, to.heading))
  x = whole * partway(from.at.x, to.at.x, time) + along * partway(before.x, after.x, time)
  y = whole * partway(from.at.y, to.at.y, time) + along * partway(before.y, after.y, time)
  surrounds(rect, x, y)
}

// x and y are in millionths of a millionth of a millimeter.
spec fn surrounds(rect: Rect, x: Int, y: Int) -> Bool {
  scale = whole * whole
  scale * rect.left < x < scale * rect.right and scale * rect.top < y < scale * rect.bottom
}

pub proof fn sweeps_cover_the_glass(load: Load, from: Pose, to: Pose, rect: Rect) {
  require load.sweeps(from, to).0.misses(rect) and load.sweeps(from, to).1.misses(rect)
  claim stays_out(load, from, to, rect)

  prove every time in 0..=whole {
    every along in -whole..=whole { not is_inside(load, from, to, rect, time, along) }
  } by {
    a_point_is_swept(load, from, to, rect, time, along)
  }
}

proof fn a_point_is_swept(load: Load, from: Pose, to: Pose, rect: Rect, time: Int, along: Int) {
  require load.sweeps(from, to).0.misses(rect) and load.sweeps(from, to).1.misses(rect)
  require 0 <= time <= whole and -whole <= along <= whole
  claim not is_inside(load, from, to, rect, time, along)

  (front, back) = load.sweeps(from, to)
  (before, after) = (load.tip(from.heading), load.tip_after(from.heading, to.heading))
  (x, y) = (partway(before.x, after.x, time), partway(before.y, after.y, time))
  if along >= 0 {
    a_half_is_swept(front, rect, x, y, time, along)
  } else {
    a_half_is_swept(back, rect, -x, -y, time, -along)
  }
}

// At this time, (x, y) goes from the pane's middle to the tip of this half.
proof fn a_half_is_swept(sweep: Sweep, rect: Rect, x: Int, y: Int, time: Int, along: Int) {
  require sweep.misses(rect) and 0 <= time <= whole and 0 <= along <= whole
  require x == partway(sweep.b.x - sweep.a.x, sweep.c.x - sweep.d.x, time)
  require y == partway(sweep.b.y - sweep.a.y, sweep.c.y - sweep.d.y, time)
  claim not surrounds(
    rect,
    whole * partway(sweep.a.x, sweep.d.x, time) + along * x,
    whole * partway(sweep.a.y, sweep.d.y, time) + along * y,
  )

  (left, inward) = (whole - time, whole - along)
  a_miss_is_a_miss(sweep, rect, left * inward, left * along, time * along, time * inward)
}

// In a turn, a tip goes straight while the real end follows an arc. This shows that the line
// between the tips is never shorter than the glass, even so.
pub proof fn tips_span_the_glass(load: Load, from: Heading, to: Heading, time: Int) {
  require are_neighbors(from, to) and 0 <= time <= whole

  spec x = partway(load.tip(from).x, load.tip_after(from, to).x, time)
  spec y = partway(load.tip(from).y, load.tip_after(from, to).y, time)
  claim 4 * (x * x + y * y) >= (whole * load.length) * (whole * load.length)

  (dx, dy, size) = bisector(from, to)
  both_tips_reach(load, from, to)
  reaches_partway(load.tip(from), load.tip_after(from, to), dx, dy, size * load.length, time)
  is_no_shorter_than_its_shadow(2 * x, 2 * y, dx, dy, size, whole * load.length)
}

spec fn are_neighbors(from: Heading, to: Heading) -> Bool {
  to == from or to == (from + 1) % headings or from == (to + 1) % headings
}

// An arrow that points halfway between the two headings, and a size that's just over its length.
spec fn bisector(from: Heading, to: Heading) -> (Int, Int, Int) {
  longest = Load { length: 6000, height: 0, beside: 0 }
  (before, after) = (longest.tip(from), longest.tip_after(from, to))
  (before.x + after.x, before.y + after.y, if from == to { 6040 } else { 6010 })
}

// Measured along the bisector, each tip is at least half of the length from the middle.
proof fn both_tips_reach(load: Load, from: Heading, to: Heading) {
  require are_neighbors(from, to)
  claim tips_reach(load, from, to)
}

spec fn tips_reach(load: Load, from: Heading, to: Heading) -> Bool {
  (dx, dy, size) = bisector(from, to)
  (before, after) = (load.tip(from), load.tip_after(from, to))
  dx * dx + dy * dy <= size * size
    and 2 * (dx * before.x + dy * before.y) >= size * load.length
    and 2 * (dx * after.x + dy * after.y) >= size * load.length
}

proof fn reaches_partway(before: Point, after: Point, dx: Int, dy: Int, least: Int, time: Int) {
  require 0 <= time <= whole
  require 2 * (dx * before.x + dy * before.y) >= least
    and 2 * (dx * after.x + dy * after.y) >= least
  claim 2 * (dx * partway(before.x, after.x, time) + dy * partway(before.y, after.y, time))
    >= whole * least
}

proof fn is_no_shorter_than_its_shadow(x: Int, y: Int, dx: Int, dy: Int, size: Int, length: Int) {
  require size > 0 and length >= 0 and dx * dx + dy * dy <= size * size
  require dx * x + dy * y >= size * length
  claim x * x + y * y >= length * length

  (dot, cross) = (dx * x + dy * y, dx * y - dy * x)

  // This is Pythagoras, for the shadow and what's at right angles to it.
  prove dot * dot + cross * cross == (x * x + y * y) * (dx * dx + dy * dy)
  squares_keep_order(size * length, dot)
  prove cross * cross >= 0
  prove (x * x + y * y) * (dx * dx + dy * dy) <= (x * x + y * y) * (size * size)
}

proof fn squares_keep_order(low: Int, high: Int) {
  require 0 <= low <= high
  claim low * low <= high * high
}
