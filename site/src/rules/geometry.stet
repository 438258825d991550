// Points and rectangles on a floor, in whole millimeters. x runs east, and y runs south.
import json { Json }

// Everything is drawn on this grid, and a carried pane moves from one of its points to the next.
pub const grid = 250

// This is ten times the largest sheet. Having a range keeps a page's arithmetic quick.
pub type Mm = Int where -1_000_000 <= it <= 1_000_000

// A position that's within half of that range can have any size added to it.
pub fn is_near_sheet(position: Mm) -> Bool { -500_000 <= position <= 500_000 }

pub data Point is Json { x: Mm, y: Mm }
pub data Rect { left: Mm, top: Mm, right: Mm, bottom: Mm }

pub table Facing | dx: Int | dy: Int {
  east           | 1       | 0
  south          | 0       | 1
  west           | -1      | 0
  north          | 0       | -1
}

pub Facing is Json

// A quarter turn clockwise.
pub fn Facing.turned(self) -> Facing { Facing.all[(Int(self) + 1) % 4] }

pub fn Facing.opposite(self) -> Facing { @turned().turned() }
pub fn Facing.is_east_west(self) -> Bool { @dy == 0 }

pub fn Point.plus(self, other: Point) -> Point { Point { x: @x + other.x, y: @y + other.y } }
pub fn Point.minus(self, other: Point) -> Point { Point { x: @x - other.x, y: @y - other.y } }

pub fn Point.toward(self, facing: Facing, distance: Int) -> Point {
  Point { x: @x + facing.dx * distance, y: @y + facing.dy * distance }
}

pub fn Point.distance_to(self, other: Point) -> F64 { F64(@x - other.x).hypot(F64(@y - other.y)) }

// The nearest point of the grid.
pub fn Point.snapped(self) -> Point {
  Point { x: (@x + grid / 2).round_down(grid), y: (@y + grid / 2).round_down(grid) }
}

pub fn Rect.between(a: Point, b: Point) -> Rect {
  Rect { left: min(a.x, b.x), top: min(a.y, b.y), right: max(a.x, b.x), bottom: max(a.y, b.y) }
}

// A rectangle round `middle`, which is `depth` in the direction that it faces and `width` across.
pub fn Rect.around(middle: Point, facing: Facing, width: Int, depth: Int) -> Rect {
  Rect.between(
    middle.toward(facing, depth / 2).toward(facing.turned(), width / 2),
    middle.toward(facing, -depth / 2).toward(facing.turned(), -width / 2),
  )
}

pub fn Rect.width(self) -> Int { @right - @left }
pub fn Rect.height(self) -> Int { @bottom - @top }

pub fn Rect.grown(self, margin: Mm) -> Rect {
  Rect {
    left: @left - margin,
    top: @top - margin,
    right: @right + margin,
    bottom: @bottom + margin,
  }
}

// The smallest rectangle that holds both.
pub fn Rect.joined(self, other: Rect) -> Rect {
  Rect {
    left: min(@left, other.left),
    top: min(@top, other.top),
    right: max(@right, other.right),
    bottom: max(@bottom, other.bottom),
  }
}

// Two that only touch don't overlap.
pub fn Rect.overlaps(self, other: Rect) -> Bool {
  @left < other.right and other.left < @right and @top < other.bottom and other.top < @bottom
}

pub fn Rect.covers(self, other: Rect) -> Bool {
  @left <= other.left and other.right <= @right and @top <= other.top and other.bottom <= @bottom
}

// The part that two overlapping rectangles share.
pub fn Rect.shared_with(self, other: Rect) -> Rect {
  Rect {
    left: max(@left, other.left),
    top: max(@top, other.top),
    right: min(@right, other.right),
    bottom: min(@bottom, other.bottom),
  }
}

pub fn Rect.holds(self, point: Point) -> Bool {
  @left <= point.x <= @right and @top <= point.y <= @bottom
}

pub fn Rect.nearest_to(self, point: Point) -> Point {
  Point { x: max(@left, min(point.x, @right)), y: max(@top, min(point.y, @bottom)) }
}

pub fn Rect.distance_to(self, point: Point) -> F64 { @nearest_to(point).distance_to(point) }

// The strip that lies along the outside of one side.
pub fn Rect.border(self, side: Facing, thickness: Mm) -> Rect {
  match side {
    :east => Rect { ..self, left: @right, right: @right + thickness }
    :south => Rect { ..self, top: @bottom, bottom: @bottom + thickness }
    :west => Rect { ..self, left: @left - thickness, right: @left }
    :north => Rect { ..self, top: @top - thickness, bottom: @top }
  }
}
