// The main screen: a floor on one side, and the panes on the other.
import ../attention
import ../desk
import ../rules/job { floor_names }
import ./board { Board }
import ./carry_card { CarryCard }
import ./fitting_order { FittingOrder }

pub view Planner() {
  <div class="planner">
    <div class="floor">
      <div class="toolbar">
        <FloorChooser/>
      </div>
      <Board/>
    </div>
    <aside>
      <FittingOrder/>
      <CarryCard/>
    </aside>
  </div>
}

view FloorChooser() {
  <div class="segmented" role="group" aria-label="Floor">
    for level in 0..desk.open_job.floor_count {
      <button aria-pressed={level == attention.floor} on.click={attention.show_floor(level)}>
        {floor_names[level]}
      </button>
    }
  </div>
}
