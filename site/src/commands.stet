// What the keys and the buttons do to the job.
import widgets/shortcuts { Command }
import ./attention
import ./desk
import ./hand
import ./rules/editing
import ./rules/geometry { Facing, Point, grid }

pub type Action = undo | redo | let_go | turn | remove | nudge(Facing)

pub const anywhere: List<Command<Action>> = [
  Command { id: :undo, label: "Undo", keys: "mod+z" },
  Command { id: :redo, label: "Redo", keys: "mod+shift+z" },
  Command { id: :let_go, label: "Cancel a drag, or put the tool down", keys: "escape" },
]

pub const on_the_drawing: List<Command<Action>> = [
  Command { id: :turn, label: "Turn the selected item", keys: "r" },
  Command { id: :remove, label: "Remove it", keys: "delete" },
  Command { id: :remove, label: "Remove it, without a Delete key", keys: "backspace" },
  Command { id: :nudge(:west), label: "Move it left", keys: "left" },
  Command { id: :nudge(:east), label: "Move it right", keys: "right" },
  Command { id: :nudge(:north), label: "Move it up", keys: "up" },
  Command { id: :nudge(:south), label: "Move it down", keys: "down" },
]

// In the middle of a drag, any of these just abandons it.
pub fn run(action: Action) {
  if hand.is_busy { return hand.cancel() }
  id = attention.part?.id
  match action {
    :undo => desk.undo()
    :redo => desk.redo()
    :let_go => hand.pick_up(:plan)
    :turn => desk.change(job => editing.turn_part(edit job, id else return))
    :remove => desk.change(job => editing.remove_part(edit job, id else return))
    :nudge(way) => desk.change(
      job => editing.move_part(edit job, id else return, Point { x: 0, y: 0 }.toward(way, grid))
    )
  }
}
