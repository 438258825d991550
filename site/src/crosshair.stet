// A pointer that's moved with the keys, so that every tool works without a mouse.
import widgets/shortcuts { Command }
import ./desk
import ./hand
import ./rules/geometry { Facing, Point, grid }

pub type Action = step(Facing) | stride(Facing) | press | back_out

pub const commands: List<Command<Action>> = [
  Command { id: :press, label: "Take hold, or let go", keys: "enter" },
  Command { id: :back_out, label: "Cancel, or stop pointing", keys: "escape" },
  Command { id: :step(:west), label: "Left", keys: "left" },
  Command { id: :step(:east), label: "Right", keys: "right" },
  Command { id: :step(:north), label: "Up", keys: "up" },
  Command { id: :step(:south), label: "Down", keys: "down" },
  Command { id: :stride(:west), label: "Far left", keys: "shift+left" },
  Command { id: :stride(:east), label: "Far right", keys: "shift+right" },
  Command { id: :stride(:north), label: "Far up", keys: "shift+up" },
  Command { id: :stride(:south), label: "Far down", keys: "shift+down" },
]

pub const hint = "The arrows move the crosshair, and further with Shift. Enter takes hold, and then lets go. Escape stops."

const stride_mm = 2000

// No pointer of the browser's has this id.
const pointer = -2

pub var is_shown = false
var aimed: Point? = none

live sheet = desk.latest_job.sheet()
live middle = Point { x: @sheet.right / 2, y: @sheet.bottom / 2 }
pub live at = @sheet.nearest_to(@aimed else @middle)

pub fn show() { @is_shown = true }

pub fn put_away() {
  if @is_shown { hand.cancel() }
  @is_shown = false
}

pub fn run(action: Action) {
  match action {
    :step(way) => move(way, grid)
    :stride(way) => move(way, stride_mm)
    :press if hand.is_busy => hand.release(pointer, @at)
    :press => _ = hand.press(pointer, @at, F64(grid))
    :back_out => if hand.is_busy { hand.cancel() } else { put_away() }
  }
}

fn move(way: Facing, distance: Int) {
  @aimed = @at.toward(way, distance)
  hand.drag(pointer, @at)
}
