// The tool that's in hand, and what the pointer is doing with it.
import widgets/toasts
import ./attention
import ./desk
import ./draft
import ./picking { part_at }
import ./rules/editing { Kind }
import ./rules/geometry { Point }
import ./rules/job { Job }
import ./rules/walls

pub table Tool | label: Str   | adds: Kind? {
  plan         | "Move racks" | none
  rack         | "Add rack"   | :rack
  adjust       | "Adjust"     | none
  wall         | "Wall"       | none
  door         | "Door"       | :door
  opening      | "Opening"    | :opening
  stairs       | "Stairs"     | :stairs
  room         | "Name"       | :room
}

pub table hint_for(tool: Tool) -> Str {
  :plan    => "Drag a rack to move it. Press an opening to trace its pane."
  :rack    => "Press where the rack will stand. Panes come off its pointed side."
  :adjust  => "Drag a wall, a door, an opening or the stairs, or press one to change it."
  :wall    => "Drag from one end of the wall to the other."
  :door    => "Press beside a wall, on the side that the door swings to."
  :opening => "Press beside a wall, on the side that it's glazed from."
  :stairs  => "Press where the middle of the flight goes. It leads to the floor above."
  :room    => "Press where the room's name goes."
}

type Grip =
  | moving(id: Int)
  | stretching(id: Int, fixed: Point, loose: Point)
  | walling
  | adding(Kind)

data Gesture { pointer: Int, grip: Grip, delivery_id: Int, floor: Int, from: Point }

pub var tool = Tool.plan
var gesture: Gesture? = none

pub live is_busy = @gesture is not none

// The wall that's being drawn, so that its length can be shown.
pub live new_wall = if @gesture?.grip is some(:walling) {
  desk.open_job.parts.get(desk.latest_job.parts.size)
} else {
  none
}

pub fn pick_up(chosen: Tool) {
  cancel()
  attention.choose_part(none)
  @tool = chosen
}

// Returns false if the press means nothing here.
pub fn press(pointer: Int, point: Point, reach: F64) -> Bool {
  if @is_busy { return true }
  delivery_id = attention.shown.delivery.id
  here = desk.latest_job.parts_for(delivery_id).filter(part => {
    part.is_on(attention.floor) and (@tool != :plan or part.shape is :rack(_) | :opening(_))
  })

  pressed = part_at(here, point, reach)
  if @tool == :plan and pressed?.shape is some(:opening(number)) {
    attention.choose_next_pane_for(number)
    return true
  }

  @gesture = take_hold(pressed?.id, point, reach)
    .map(grip => Gesture { pointer, grip, delivery_id, floor: attention.floor, from: point })
  drag(pointer, point)
  @is_busy
}

fn take_hold(pressed: Int?, point: Point, reach: F64) -> Grip? {
  if @tool.adds is some(kind) { return :adding(kind) }
  if @tool == :wall { return :walling }
  if attention.part is some(wall) and wall.shape is :wall(_) {
    for (end, other) in [(wall.at, wall.end()), (wall.end(), wall.at)] {
      if end.distance_to(point) <= reach { return :stretching(wall.id, other, end) }
    }
  }

  attention.choose_part(pressed)
  :moving(try pressed)
}

pub fn drag(pointer: Int, point: Point) {
  if @gesture is some(gesture) and gesture.pointer == pointer {
    var job = copy desk.latest_job
    _ = gesture.apply(edit job, point)
    draft.show(job)
  }
}

pub fn release(pointer: Int, point: Point) {
  ended = @gesture else return
  if ended.pointer != pointer { return }
  cancel()

  // A click on a part only selects it, so there's nothing that could be refused.
  if point == ended.from and ended.grip is :moving(_) | :stretching(_, _, _) { return }
  var held: Int? = none
  if not desk.change(job => held = ended.apply(edit job, point)) { return }
  attention.choose_part(held)
  match ended.grip {
    :adding(:stairs) if held is none =>
      toasts.show("Stairs need a floor above. Add one from the Job menu.")
    :adding(_) if held is none => toasts.show("That has to go in a free part of a wall.")
    :adding(:rack) => @tool = :plan
    :adding(:stairs | :room) => @tool = :adjust
    else => {}
  }
}

pub fn cancel() {
  @gesture = none
  draft.drop()
}

// Returns the part that's to be selected afterward.
fn Gesture.apply(self, edit job: Job, to: Point) -> Int? {
  match @grip {
    :moving(id) => {
      editing.move_part(edit job, id, to.minus(@from))
      id
    }
    :stretching(id, fixed, loose) => {
      walls.stretch_wall(edit job, id, fixed, loose.plus(to.minus(@from)))
      id
    }
    :walling => {
      walls.add_wall(edit job, @floor, @from, to)
      none
    }
    :adding(kind) => editing.add_part(edit job, kind, @delivery_id, @floor, to)
  }
}
