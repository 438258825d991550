// The things that are drawn on a floor.
import json { Json }
import ./geometry { Facing, Point, Rect }
import ./loading { Rack }

pub const wall_thickness = 150
pub const rack_depth = 600

pub type WallLength = Int where 250 <= it <= 100_000
pub type ClearWidth = Int where 500 <= it <= 4000, "Give 500 to 4000 mm."
pub type Headroom = Int where 1000 <= it <= 6000, "Give 1000 to 6000 mm."
pub type FlightLength = Int where 2000 <= it <= 8000, "Give 2000 to 8000 mm."

pub data Door is Json { number: Text, width: ClearWidth = 900, height: Headroom = 2050 }

// One straight flight, up to the floor above.
pub data Stairs is Json {
  number: Text,
  width: ClearWidth = 1200,
  length: FlightLength = 4500,
  headroom: Headroom = 2400,
}

pub type Shape =
  | wall(WallLength)
  | door(Door)
  | stairs(Stairs)
  | opening(Text)
  | room(Text)
  | rack(Rack)

pub Shape is Json

// A wall starts `at` its point and runs the way that it faces. Any other part has its middle there.
// Stairs face uphill, a door faces the way that it swings, an opening faces the side that it's
// glazed from, and a rack faces the side that its panes come off.
pub data Part is Json { key id: Int, floor: Int, at: Point, facing: Facing, shape: Shape }

pub fn Part.title(self) -> Text {
  match @shape {
    :wall(_) => "Wall"
    :door(door) => "Door {door.number}"
    :stairs(stairs) => "Stairs {stairs.number}"
    :opening(number) => "Opening {number}"
    :room(name) => name
    :rack(rack) => "Rack {rack.letter}"
  }
}

// The far end of a wall.
pub fn Part.end(self) -> Point {
  if @shape is :wall(length) { @at.toward(@facing, length) } else { @at }
}

// The middle of a wall, from end to end, with no thickness.
pub fn Part.line(self) -> Rect { Rect.between(@at, @end()) }

// An opening and a room's name take up no floor, so theirs is just the size of their symbol.
pub fn Part.footprint(self) -> Rect {
  match @shape {
    :wall(_) => Rect.between(@at, @end()).grown(wall_thickness / 2)
    :door(door) => Rect.around(@at, @facing, door.width, wall_thickness)
    :stairs(stairs) => Rect.around(@at, @facing, stairs.width, stairs.length)
    :opening(_) => Rect.around(@at, @facing, 1200, wall_thickness)
    :room(_) => Rect.around(@at, :south, 2000, 400)
    :rack(rack) => Rect.around(@at, @facing, rack.length, rack_depth)
  }
}

// How far a point is in front of the part's own point, and how far to either side of it.
pub spec fn Part.ahead(self, point: Point) -> Int {
  (point.x - @at.x) * @facing.dx + (point.y - @at.y) * @facing.dy
}

pub spec fn Part.aside(self, point: Point) -> Int {
  ((point.x - @at.x) * @facing.dy - (point.y - @at.y) * @facing.dx).abs()
}

// Stairs are on both of the floors that they join.
pub fn Part.is_on(self, floor: Int) -> Bool {
  floor == @floor or (@shape is :stairs(_) and floor == @floor + 1)
}

// The building is there for every delivery, and a rack only for its own.
pub fn Part.is_there_for(self, delivery_id: Int) -> Bool {
  if @shape is :rack(rack) { rack.delivery == delivery_id } else { true }
}

// Whether this is a flight that's drawn over one from the floor below.
pub fn Part.is_over_well_of(self, lower: Part) -> Bool {
  @shape is :stairs(_)
    and lower.shape is :stairs(_)
    and lower.floor + 1 == @floor
    and lower.footprint().overlaps(@footprint())
}

pub fn Part.needs_wall(self) -> Bool { @shape is :door(_) | :opening(_) }

pub fn Part.is_set_in(self, wall: Part) -> Bool {
  @needs_wall()
    and wall.shape is :wall(_)
    and wall.floor == @floor
    and wall.facing.is_east_west() != @facing.is_east_west()
    and wall.line().holds(@at)
}

// What a door, a flight, an opening or a rack is known by.
pub fn Part.number(self) -> Text? {
  match @shape {
    :door(door) => door.number
    :stairs(stairs) => stairs.number
    :opening(number) => number
    :rack(rack) => rack.letter
    :wall(_) | :room(_) => none
  }
}
