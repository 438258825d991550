// Finds the part of a floor that its walls don't enclose. On the ground that's the yard, and
// upstairs it's thin air. A door counts as wall here, so an upstairs door can't lead out into it.
import ./geometry { Facing, Point, Rect, grid }
import ./parts { Part }

pub fn areas(sheet: Rect, walls: [Part]) -> List<Rect> {
  (columns, rows) = (sheet.right / grid, sheet.bottom / grid)
  is_outside = flood_from_edge(sheet, walls)
  var found = List<Rect>()
  for row in 0..rows {
    var start = 0
    for column in 0..=columns {
      middle = Point { x: column * grid + half, y: row * grid + half }
      if column < columns and is_outside[index_of(sheet, middle)] { continue }
      if start < column {
        top = row * grid
        add_strip(edit found, Rect {
          left: start * grid,
          top,
          right: column * grid,
          bottom: top + grid,
        })
      }

      start = column + 1
    }
  }

  found
}

// A strip all round the sheet, which is what lies outside a door that's at its very edge.
pub fn beyond_sheet(sheet: Rect) -> List<Rect> {
  wider = Rect { ..sheet, left: sheet.left - grid, right: sheet.right + grid }
  Facing.all.map(side => (if side.is_east_west() { sheet } else { wider }).border(side, grid))
}

// The flood goes in half steps, so that it meets the walls, which are on the grid's lines, as well
// as the middles of its squares. It starts in a border just beyond the sheet.
const half = grid / 2

fn index_of(sheet: Rect, point: Point) -> Int {
  (point.y / half + 1) * (sheet.right / half + 3) + point.x / half + 1
}

fn flood_from_edge(sheet: Rect, walls: [Part]) -> List<Bool> {
  bounds = sheet.grown(half)
  var is_done = List.filled(index_of(sheet, Point { x: bounds.right, y: bounds.bottom }) + 1, false)
  for wall in walls {
    :wall(length) = wall.shape else panic("it's given only walls")
    for along in 0..=length by half {
      is_done[index_of(sheet, wall.at.toward(wall.facing, along))] = true
    }
  }

  var waiting: List<Point> = [Point { x: bounds.left, y: bounds.top }]
  while waiting.pop() is some(point) {
    for facing in Facing.all {
      next = point.toward(facing, half)
      if bounds.holds(next) and not is_done[index_of(sheet, next)] {
        is_done[index_of(sheet, next)] = true
        waiting.push(next)
      }
    }
  }

  is_done
}

// Joins a strip to the area just above it, if that's as wide.
fn add_strip(edit found: List<Rect>, strip: Rect) {
  for edit area in found {
    if area.left == strip.left and area.right == strip.right and area.bottom == strip.top {
      area.bottom = strip.bottom
      return
    }
  }

  found.push(strip)
}
