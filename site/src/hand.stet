// What the pointer is doing on the floor.
import ./attention
import ./desk
import ./picking { part_at }
import ./rules/editing
import ./rules/geometry { Point }
import ./rules/job { Job }

type Grip = moving(id: Int)
data Gesture { pointer: Int, grip: Grip, from: Point }

var gesture: Gesture? = none

pub live is_busy = @gesture is not none

// Returns false if there's nothing here to take hold of.
pub fn press(pointer: Int, point: Point) -> Bool {
  if @is_busy { return true }
  grip = grip_at(point) else return false
  @gesture = Gesture { pointer, grip, from: point }
  drag(pointer, point)
  true
}

fn grip_at(point: Point) -> Grip? {
  here = desk.saved_job.parts.filter(part => part.is_on(attention.floor))
  part = part_at(here.filter(it => it.shape is :rack(_) | :opening(_)), point)
  if part?.shape is some(:opening(number)) {
    attention.choose_next_pane_for(number)
    return none
  }

  attention.choose_part(part?.id)
  :moving(try part?.id)
}

pub fn drag(pointer: Int, point: Point) {
  if @gesture is some(gesture) and gesture.pointer == pointer {
    var draft = copy desk.saved_job
    gesture.apply(edit draft, point)
    desk.show_draft(draft)
  }
}

pub fn release(pointer: Int, point: Point) {
  if @gesture is some(gesture) and gesture.pointer == pointer {
    cancel()
    desk.change(job => gesture.apply(edit job, point))
  }
}

pub fn cancel() {
  @gesture = none
  desk.drop_draft()
}

fn Gesture.apply(self, edit job: Job, to: Point) {
  match @grip {
    :moving(id) => editing.move_part(edit job, id, to.minus(@from))
  }
}
