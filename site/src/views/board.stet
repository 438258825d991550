// The floor that's being worked on.
import ../attention
import ../desk
import ../rules/job { floor_names }
import ./drawing { FloorDrawing }
import ./routes { AllRoutes, PaneOutline, Trace }

pub view Board() {
  live sheet = desk.open_job.sheet()

  <svg
    id="board"
    viewBox="0 0 {@sheet.right} {@sheet.bottom}"
    role="img"
    aria-label="{floor_names[attention.floor]} plan"
  >
    <FloorDrawing job={desk.open_job} floor={attention.floor}>
      <AllRoutes carries={desk.open_plan.carries} floor={attention.floor}/>
      if attention.carry is some(carry) {
        <Trace carry={carry} floor={attention.floor}/>
        if attention.outline is some(pose) and pose.floor == attention.floor {
          <PaneOutline load={carry.load} pose={pose} is_stopped={carry.is_blocked()}/>
        }
      }
    </FloorDrawing>
  </svg>
}
