// Whether the floor that a piece of glass passes over stays out of a rectangle. The test is in
// whole numbers, so nothing here is rounded.
import ./geometry { Point, Rect }

// All the floor that lies between four corners.
pub data Sweep { a: Point, b: Point, c: Point, d: Point }

pub fn Sweep.misses(self, rect: Rect) -> Bool {
  not @bounds().overlaps(rect)
    or @is_parted_along(@a, @b, rect)
    or @is_parted_along(@b, @c, rect)
    or @is_parted_along(@c, @d, rect)
}

fn Sweep.bounds(self) -> Rect {
  Rect {
    left: min(min(@a.x, @b.x), min(@c.x, @d.x)),
    top: min(min(@a.y, @b.y), min(@c.y, @d.y)),
    right: max(max(@a.x, @b.x), max(@c.x, @d.x)),
    bottom: max(max(@a.y, @b.y), max(@c.y, @d.y)),
  }
}

type Span = Int where -2_000_000 <= it <= 2_000_000

// Whether some line that's parallel to this edge has the sweep and the rectangle on opposite sides.
fn Sweep.is_parted_along(self, from: Point, to: Point, rect: Rect) -> Bool {
  (dx, dy) = (to.y - from.y, from.x - to.x)
  (dx != 0 or dy != 0) and (@ends_before(rect, dx, dy) or @ends_before(rect, -dx, -dy))
}

// Whether, going in the direction (dx, dy), the sweep has ended before the rectangle begins.
fn Sweep.ends_before(self, rect: Rect, dx: Span, dy: Span) -> Bool {
  begins = min(dx * rect.left, dx * rect.right) + min(dy * rect.top, dy * rect.bottom)
  dx * @a.x + dy * @a.y <= begins
    and dx * @b.x + dy * @b.y <= begins
    and dx * @c.x + dy * @c.y <= begins
    and dx * @d.x + dy * @d.y <= begins
}

// Any point between the corners is their average by some weights, which are `wa` to `wd`.
pub spec fn Sweep.has_point_in(self, rect: Rect, wa: Size, wb: Size, wc: Size, wd: Size) -> Bool {
  total = wa + wb + wc + wd
  x = wa * @a.x + wb * @b.x + wc * @c.x + wd * @d.x
  y = wa * @a.y + wb * @b.y + wc * @c.y + wd * @d.y
  total * rect.left < x < total * rect.right and total * rect.top < y < total * rect.bottom
}

// `misses` looks only at corners. This shows that no point between them is in the rectangle.
pub proof fn a_miss_is_a_miss(sweep: Sweep, rect: Rect, wa: Size, wb: Size, wc: Size, wd: Size) {
  require sweep.misses(rect)
  claim not sweep.has_point_in(rect, wa, wb, wc, wd)

  prove every dx: Span {
    every dy: Span {
      if (dx != 0 or dy != 0) and sweep.ends_before(rect, dx, dy) {
        not sweep.has_point_in(rect, wa, wb, wc, wd)
      }
    }
  } by {
    stays_before(sweep, rect, dx, dy, wa, wb, wc, wd)
  }

  if not sweep.bounds().overlaps(rect) and sweep.has_point_in(rect, wa, wb, wc, wd) {
    prove rect.left < rect.right and rect.top < rect.bottom
    prove sweep.ends_before(rect, 1, 0)
      or sweep.ends_before(rect, -1, 0)
      or sweep.ends_before(rect, 0, 1)
      or sweep.ends_before(rect, 0, -1)
  }
}

// If every corner is on the near side of a line, so is their average, and the rectangle isn't.
proof fn stays_before(
  sweep: Sweep,
  rect: Rect,
  dx: Span,
  dy: Span,
  wa: Size,
  wb: Size,
  wc: Size,
  wd: Size,
) {
  claim if (dx != 0 or dy != 0) and sweep.ends_before(rect, dx, dy) {
    not sweep.has_point_in(rect, wa, wb, wc, wd)
  }

  if (dx != 0 or dy != 0)
      and sweep.ends_before(rect, dx, dy)
      and sweep.has_point_in(rect, wa, wb, wc, wd) {
    Sweep { a, b, c, d } = sweep
    total = wa + wb + wc + wd
    x = wa * a.x + wb * b.x + wc * c.x + wd * d.x
    y = wa * a.y + wb * b.y + wc * c.y + wd * d.y
    is_past_near_side(dx, x, total, rect.left, rect.right)
    is_past_near_side(dy, y, total, rect.top, rect.bottom)
  }
}

proof fn is_past_near_side(direction: Int, sum: Int, total: Int, low: Int, high: Int) {
  require total >= 0 and total * low < sum < total * high
  claim direction * sum >= total * min(direction * low, direction * high)
  claim direction == 0 or direction * sum > total * min(direction * low, direction * high)
}
