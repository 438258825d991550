// A planner for where racks of glass stand, how each pane is carried, and how the racks are loaded.
import ./rules/job { floor_names }
import ./rules/school { sample_school }
import ./views/drawing { FloorDrawing }

var shown = sample_school()
var floor = 0

view Page() {
  <main class="flow">
    <div class="segmented">
      for level in 0..@shown.floor_count {
        <button aria-pressed={level == @floor} on.click={@floor = level}>
          {floor_names[level]}
        </button>
      }
    </div>
    <svg
      id="board"
      viewBox="0 0 {@shown.sheet().right} {@shown.sheet().bottom}"
      role="img"
      aria-label="Floor plan"
    >
      <FloorDrawing job={@shown} floor={@floor}/>
    </svg>
  </main>
}
