// A pane of glass, as a line of the schedule gives it. Sizes are in millimeters.
import json { Json }

pub const shortest_edge = 100
pub const longest_edge = 5000

pub type Edge = Int where shortest_edge <= it <= longest_edge, "Give 100 to 5000 mm."

pub type Hundredths = Decimal(2)

// The thickness of the glass alone. For a sealed unit, that's its leaves added together.
pub type Thickness = Hundredths where 2 <= it <= 80, "Give 2 to 80 mm."

pub data Pane is Json {
  key mark: Text,
  opening: Text,
  width: Edge,
  height: Edge,
  thickness: Thickness,
  // The letter of the rack that it's meant for. The loading decides whether it goes on.
  rack: Text? = none,
}

// A pane is racked and carried upright on its long edge, so this is its length on the plan.
pub fn Pane.long_edge(self) -> Edge {
  claim result >= @width and result >= @height and (result == @width or result == @height)

  max(@width, @height)
}

pub fn Pane.short_edge(self) -> Edge { min(@width, @height) }

// Glass weighs a gram for every 400 cubic millimeters, and a thickness counts in hundredths.
pub fn Pane.grams(self) -> Int {
  spec volume = @width * @height * @thickness.units
  claim (result - 1) * 40_000 < volume <= result * 40_000
  claim result > 0

  (@width * @height * @thickness.units).ceil_div(40_000)
}
