import ./clearance { Heading }
import ./geometry { Point, Rect }
import ./obstacles { Obstacle }

const yard = Job { width_m: 10, depth_m: 10 }

fn pose(x: Int, y: Int, heading: Heading) -> Pose { Pose { floor: 0, at: Point { x, y }, heading } }

fn block(left: Int, top: Int, right: Int, bottom: Int) -> Obstacle {
  Obstacle { floor: 0, rect: Rect { left, top, right, bottom } }
}

fn load(length: Int, height: Int = 1000) -> Load { Load { length, height, beside: 250 } }

test "across an empty yard, the pane is turned end first and walked straight" {
  var finder = Finder(Course { obstacles: [], flights: [] })
  route =
    finder.route(yard, load(2000), pose(5000, 1000, 0), [pose(5000, 9000, 0)]) else panic("open")
  expect route.poses.all(it => it.at.x == 5000)
  expect route.poses.all(it => it.heading == 8 or it.at.y is 1000 | 9000)
  expect route.poses.size == 33 + 8 + 8
}

// The corridors are 1500 wide, which leaves 1000 once the side room is taken off. The longest line
// that goes round such a corner is 2 × √2 × 1000 = 2828, and steps of the grid lose a little.
test "a corner stops a pane that both of its corridors would take" {
  walls: List<Obstacle> = [
    block(0, 0, 10_000, 500), block(0, 0, 500, 10_000), block(2000, 2000, 10_000, 10_000),
  ]
  var finder = Finder(Course { obstacles: walls, flights: [] })
  (start, end) = (pose(7000, 1250, 0), pose(1250, 7000, 8))
  expect finder.route(yard, load(2100), start, [end]) is not none
  expect finder.route(yard, load(2900), start, [end]) is none
}

test "a tall pane doesn't borrow a low one's way under a lintel" {
  lintel = Obstacle { ..block(0, 5000, 10_000, 5150), headroom: 2000 }
  var finder = Finder(Course { obstacles: [lintel], flights: [] })
  (start, end) = (pose(5000, 1000, 0), pose(5000, 9000, 0))
  expect finder.route(yard, load(2000, height: 2001), start, [end]) is none
  expect finder.route(yard, load(2000, height: 2000), start, [end]) is not none
  expect finder.route(yard, load(2000, height: 2001), start, [end]) is none
}

type Position = Int where 2500 <= it <= 7500
type Hundreds = Int where 1 <= it <= 30

test "whatever the search reaches passes the check" (
  posts: List<(Position, Position)>,
  length: Hundreds,
) {
  obstacles = posts.map(((x, y)) => block(2 * x - 5000, y, 2 * x - 4500, y + 150))
  var finder = Finder(Course { obstacles, flights: [] })
  (start, end) = (pose(2000, 1000, 0), pose(8000, 9000, 0))
  is_reached = finder.furthest(yard, load(length * 100), start, [end]) == end
  expect (finder.route(yard, load(length * 100), start, [end]) is not none) == is_reached
}
