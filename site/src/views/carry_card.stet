// All about the chosen pane's carry.
import ../attention
import ../delivery_changes
import ../desk
import ../rules/clearance { Pose }
import ../rules/plan { Carry }
import ../wording
import ./drawing { FloorDrawing, floor_contents }
import ./rack_choice { RackChoice }
import ./routes { PaneOutline, Trace }

pub view CarryCard() {
  if attention.carry is some(carry) {
    <Card carry={carry}/>
  } else if not desk.open_job.panes.is_empty() {
    <p class="muted">"Choose a pane to trace its carry."</p>
  }
}

view Card(carry: Carry) {
  pane = carry.pane

  <section class="carry" aria-label="Chosen pane">
    <header>
      <h2>"{pane.mark} to opening {pane.opening}"</h2>
      <span class="muted">"{wording.full_size(pane)} mm"</span>
    </header>
    <p class="delivery">
      <span class="muted">{attention.shown.title()}</span>
      if carry.turn > 0 and not attention.shown.delivery.is_sent {
        <button class="link" on.click={delivery_changes.start_from(pane.mark)}>
          "Start a delivery here"
        </button>
      }
    </p>
    <dl>
      <div>
        <dt class="caption">"Rack"</dt>
        <dd><RackChoice pane={pane} racks={attention.shown.plan.job.racks()}/></dd>
      </div>
      <div>
        <dt class="caption">"Weight"</dt><dd class="figure">{wording.kilograms(pane.grams())}</dd>
      </div>
      <div><dt class="caption">"Lift"</dt><dd class="figure">{wording.lift(carry.crew)}</dd></div>
      <div><dt class="caption">"Walk"</dt><dd class="figure">{wording.walk(carry)}</dd></div>
    </dl>
    <Finding carry={carry}/>
    if attention.outline is some(pose) { <CloseUp carry={carry} pose={pose}/> }
    if carry.outcome is :clear(walk) { <Stages last_step={walk.route.poses.size - 1}/> }
  </section>
}

view Finding(carry: Carry) {
  if wording.problem(attention.shown.plan.job, carry) is some(problem) {
    <p class="finding danger">{problem}</p>
  } else if attention.tightest is some(pinch) {
    <p class="finding"><b>"Tightest: "</b>{wording.room_at(pinch)}</p>
  } else {
    <p class="finding">"There's no door or corner on the way."</p>
  }
}

// How many steps before and after the outline are drawn faintly, to show how the pane swings.
const ghost_steps = 12

view CloseUp(carry: Carry, pose: Pose) {
  live job = attention.shown.plan.job
  live contents = floor_contents(@job.sheet(), @job.parts, pose.floor)
  height = max(carry.load.length + 1400, 3400)

  <svg
    class="close-up"
    viewBox="{pose.at.x - height} {pose.at.y - height / 2} {2 * height} {height}"
    role="img"
    aria-label="Close-up of {carry.pane.mark}"
  >
    <FloorDrawing contents={@contents}>
      <Trace carry={carry} floor={pose.floor}/>
      if carry.outcome is :clear(walk) {
        poses = walk.route.poses
        for step in max(attention.step - ghost_steps, 0)..min(
          attention.step + ghost_steps,
          poses.size,
        ) {
          if poses[step].floor == pose.floor {
            <PaneOutline load={carry.load} pose={poses[step]} is_ghost/>
          }
        }
      }
      <PaneOutline load={carry.load} pose={pose} is_stopped={carry.is_blocked()}/>
    </FloorDrawing>
  </svg>
}

view Stages(last_step: Int) {
  <input
    type="range"
    aria-label="Walk the route"
    min="0"
    max={last_step}
    value={attention.step}
    on.input={attention.walk_to(value)}
  />
  <div class="pinches" role="group" aria-label="Doors and turns, with the room to spare">
    for pinch in attention.pinches key (pinch.step, wording.place_name(pinch.place)) {
      <button
        class="small"
        aria-pressed={pinch.step == attention.step}
        on.click={attention.walk_to(pinch.step)}
      >
        "{wording.place_name(pinch.place)} "
        <span class="muted">"+{pinch.spare()}"</span>
      </button>
    }
  </div>
}
