import ./geometry { Rect }

const load = Load { length: 2000, height: 1500, beside: 250 }

fn pose(x: Int, y: Int, heading: Heading, floor: Int = 0) -> Pose {
  Pose { floor, at: Point { x, y }, heading }
}

fn post(x: Int, y: Int, headroom: Int = 0) -> Obstacle {
  Obstacle { floor: 0, rect: Rect { left: x, top: y, right: x + 10, bottom: y + 10 }, headroom }
}

fn is_clear(poses: [Pose], take obstacles: List<Obstacle>) -> Bool {
  course = Course { obstacles, flights: [pose(5000, 0, 8)] }
  check(course, load, poses, poses[0], [poses[poses.size - 1]]) is not none
}

test "a pane needs its side room and its headroom, to the millimeter" {
  slide = [pose(0, 0, 0), pose(250, 0, 0)]
  expect is_clear(slide, [post(500, 250)])
  expect not is_clear(slide, [post(500, 249)])
  expect is_clear(slide, [post(500, 0, headroom: 1500)])
  expect not is_clear(slide, [post(500, 0, headroom: 1499)])
}

test "a turn is checked on the side that each end swings to" {
  (clockwise, back) = ([pose(0, 0, 0), pose(0, 0, 1)], [pose(0, 0, 0), pose(0, 0, 15)])
  for obstacle in [post(900, 400), post(-900, -400)] {
    expect not is_clear(clockwise, [obstacle])
    expect is_clear(back, [obstacle])
  }
}

test "a pane can't jump, spin, or change floors away from the stairs" {
  expect not is_clear([pose(0, 0, 0), pose(500, 0, 0)], [])
  expect not is_clear([pose(0, 0, 0), pose(0, 0, 2)], [])
  expect not is_clear([pose(0, 0, 8), pose(0, 0, 8, floor: 1)], [])
  expect not is_clear([pose(5000, 0, 8), pose(5000, 0, 8, floor: 2)], [])
  expect is_clear([pose(5000, 0, 8), pose(5000, 0, 8, floor: 1)], [])
}

test "the sweep of a turn covers the arc that the real glass follows" {
  length = each(1..=50) * 100
  turning = Load { ..load, length }
  for from in 0..headings {
    (b, c) = (turning.tip(from), turning.tip_after(from, (from + 1) % headings))
    nearest_to_middle = F64(b.x * c.y - b.y * c.x) / b.distance_to(c)
    expect F64(length) / 2.0 <= nearest_to_middle <= F64(length) / 2.0 + 5.0
  }
}
