// For one size of load, the headings at which it can stand and turn on each point of the grid.
// This only guides the search. It's `clearance.check` that decides whether a route is clear.
import ./clearance { Course, Heading, Load, Pose, headings }
import ./geometry { Mm, Point, Rect, grid }
import ./job { Job }
import ./obstacles { Obstacle }

// A set of headings has a bit for each.
pub type Headings = u16

pub fn only(heading: Heading) -> Headings { u16(1) << heading }

// The points of the grid are numbered row by row, and floor by floor. Each floor has a border of
// closed cells, so an open cell always has eight neighbors.
pub type Cell = Int where -1_000_000 <= it <= 1_000_000

// A step costs this much more if it doesn't have this much room to spare. So a route keeps to the
// middle of a corridor, and is only tight where it has to be.
pub data Margin { spare: Mm, cost: u8 }

pub const margins: List<Margin> = [
  Margin { spare: 110, cost: 160 },
  Margin { spare: 240, cost: 60 },
]

pub type Field {
  sheet: Rect,
  pub readonly row_size: Cell,
  pub readonly floor_size: Cell,
  pub readonly stands: List<Headings>,
  // For each of `margins`, the headings at which it stands with that much to spare.
  roomy: List<List<Headings>>,
  // The headings from which the load's ends can swing to the next one.
  swings: List<Headings>,
  // The headings at which it can go up a flight of stairs.
  climbs: List<Headings>,
}

pub fn Field.new(job: Job, course: Course, load: Load) -> Field {
  var field = Field.open(job), closed = List<Obstacle>()
  for obstacle in course.obstacles {
    if load.height <= obstacle.headroom { continue }

    // Most jambs are inside a wall, and closing round them again would be slow.
    if closed.any(it => it.floor == obstacle.floor and it.rect.covers(obstacle.rect)) { continue }
    closed.push(obstacle)
    field.close_round(obstacle.floor, obstacle.rect.grown(load.beside), load)
  }

  for flight in course.flights {
    if field.cell_of(flight) is some(cell) { field.climbs[cell] |= only(flight.heading) }
  }

  if not load.may_use_stairs {
    for part in course.stairs {
      for floor in [part.floor, part.floor + 1] { field.keep_middle_off(floor, part.footprint()) }
    }
  }

  field
}

fn Field.open(job: Job) -> Field {
  sheet = job.sheet()
  (row_size, rows) = (sheet.right / grid + 3, sheet.bottom / grid + 3)
  closed = List.filled(row_size * rows * job.floor_count, u16(0))
  var stands = copy closed
  area = working_area(job)
  for floor in 0..job.floor_count {
    for row in area.top / grid..=area.bottom / grid {
      start = (floor * rows + row + 1) * row_size + 1
      stands[start + area.left / grid..start + area.right / grid + 1].fill(0xffff)
    }
  }

  Field {
    sheet,
    row_size,
    floor_size: row_size * rows,
    stands,
    roomy: List.filled(margins.size, stands),
    swings: stands,
    climbs: closed,
  }
}

// Even the longest pane can turn this far from the building, so there's no need to search further.
const furthest_detour = 4000

fn working_area(job: Job) -> Rect {
  var area = job.parts.first()?.footprint() else job.sheet()
  for part in job.parts { area = area.joined(part.footprint()) }
  Rect { left, top, right, bottom } = area.grown(furthest_detour)
  sheet = job.sheet()
  Rect.between(
    sheet.nearest_to(Point { x: left, y: top }),
    sheet.nearest_to(Point { x: right, y: bottom }),
  )
}

// A load's lines are drawn from its middle.
const middle = Point { x: 0, y: 0 }

fn Field.keep_middle_off(edit self, floor: Int, rect: Rect) {
  layer = @layer(floor)
  for heading in 0..headings { layer.close(edit @stands, heading, rect, middle, middle) }
}

fn Field.close_round(edit self, floor: Int, rect: Rect, load: Load) {
  layer = @layer(floor)
  for heading in 0..headings {
    (tip, next) = (load.tip(heading), load.tip_after(heading, (heading + 1) % headings))
    layer.close(edit @stands, heading, rect, middle.minus(tip), tip)
    layer.close(edit @swings, heading, rect, tip, next)
    layer.close(edit @swings, heading, rect, middle.minus(tip), middle.minus(next))

    // A slim post can fit between two headings of a long pane, but not into half of that space.
    if tip.distance_to(next) > F64(min(rect.width(), rect.height())) {
      halfway = Point { x: (tip.x + next.x) / 2, y: (tip.y + next.y) / 2 }
      layer.close(edit @swings, heading, rect, middle.minus(halfway), halfway)
    }

    for at, margin in margins {
      layer.close(edit @roomy[at], heading, rect.grown(margin.spare), middle.minus(tip), tip)
    }
  }
}

// Where one floor's cells are.
data Layer { sheet: Rect, origin: Cell, row_size: Cell }

fn Field.layer(self, floor: Int) -> Layer {
  Layer { sheet: @sheet, origin: floor * @floor_size + @row_size + 1, row_size: @row_size }
}

// Takes the heading from each cell where the line from `a` to `b`, drawn from there, enters `rect`.
fn Layer.close(self, edit cells: List<Headings>, heading: Heading, rect: Rect, a: Point, b: Point) {
  (top, bottom) = (min(a.y, b.y), max(a.y, b.y))
  others = ~only(heading)
  for row in line_after(F64(rect.top - bottom))..line_from(F64(rect.bottom - top), @sheet.bottom) {
    // This is the part of the line that's level with the rectangle.
    x1 = if top == bottom { F64(a.x) } else { x_at(a, b, max(top, rect.top - row * grid)) }
    x2 = if top == bottom { F64(b.x) } else { x_at(a, b, min(bottom, rect.bottom - row * grid)) }
    start = @origin + row * @row_size
    first = line_after(F64(rect.left) - max(x1, x2))
    for column in first..line_from(F64(rect.right) - min(x1, x2), @sheet.right) {
      cells[start + column] &= others
    }
  }
}

fn x_at(a: Point, b: Point, y: Int) -> F64 {
  F64(a.x) + F64(b.x - a.x) * F64(y - a.y) / F64(b.y - a.y)
}

// The first line of the grid that's beyond this position.
fn line_after(position: F64) -> Cell {
  ((position / F64(grid)).floor() + 1.0).to_int_clamped(0, 1000)
}

// The first line of the grid that's at or beyond this position, or else the first off the sheet.
fn line_from(position: F64, sheet_size: Int) -> Cell {
  (position / F64(grid)).ceil().to_int_clamped(0, sheet_size / grid + 1)
}

pub fn Field.cell_of(self, pose: Pose) -> Cell? {
  if not @sheet.holds(pose.at) { return none }
  pose.floor * @floor_size + (pose.at.y / grid + 1) * @row_size + pose.at.x / grid + 1
}

pub fn Field.pose_at(self, cell: Cell, heading: Heading) -> Pose {
  (row, column) = (cell % @floor_size / @row_size - 1, cell % @row_size - 1)
  Pose { floor: cell / @floor_size, at: Point { x: column * grid, y: row * grid }, heading }
}

pub fn Field.has_room_for(self, pose: Pose) -> Bool {
  @cell_of(pose) is some(cell) and @stands[cell] & only(pose.heading) != 0
}

// The headings from which the load can turn to the next one, and back.
pub fn Field.turns(self, cell: Cell) -> Headings {
  @swings[cell] & @stands[cell] & @stands[cell].rotate_right(1)
}

// The headings at which the load can go from one cell to its neighbor. With its side room, every
// obstacle is wider than the grid, so none can hide between two cells.
pub fn Field.moves(self, from: Cell, to: Cell) -> Headings {
  (first, second) = (min(from, to), max(from, to))
  at_both_ends = @stands[from] & @stands[to]
  if second - first == @floor_size { return at_both_ends & @climbs[first] }
  if second - first == 1 or second - first == @row_size { return at_both_ends }
  at_both_ends & @stands[first + @row_size] & @stands[second - @row_size]
}

// What it costs to be on this cell, at the roomiest of these headings.
pub fn Field.squeeze(self, cell: Cell, choices: Headings) -> u16 {
  var cost: u16 = 0
  for at, margin in margins {
    if @roomy[at][cell] & choices == 0 { cost += margin.cost }
  }

  cost
}

// The number of headings that are tight or closed on this cell.
pub fn Field.crowding(self, cell: Cell) -> Int {
  headings - @roomy[margins.size - 1][cell].count_ones()
}
