// The job's own limits, beside the rules that use them.
import widgets/toasts
import ../desk
import ../rules/distance { climb_mm }
import ../rules/job { Job }
import ../rules/job_file { is_sound }
import ../rules/lifting { Limits }
import ../wording

pub view SettingsScreen() {
  <div class="settings">
    <Lifting limits={desk.open_job.limits}/>
    <Clearances/>
    <Site/>
  </div>
}

view Lifting(limits: Limits) {
  <section>
    <h2>"Lifting limits"</h2>
    <label>
      "One person alone, kg"
      <input
        inputmode="numeric"
        value={limits.alone_kg}
        on.change={desk.change(it => it.limits.alone_kg = value)}
      />
    </label>
    <label>
      "Each person in a team, kg"
      <input
        inputmode="numeric"
        value={limits.each_in_team_kg}
        on.change={desk.change(it => it.limits.each_in_team_kg = value)}
      />
    </label>
    <label>
      "Share allowed with stairs, %"
      <input
        inputmode="numeric"
        value={limits.on_stairs_percent}
        on.change={desk.change(it => it.limits.on_stairs_percent = value)}
      />
    </label>
    <label>
      "Longest pane for one, mm"
      <input
        inputmode="numeric"
        value={limits.longest_alone}
        on.change={desk.change(it => it.limits.longest_alone = value)}
      />
    </label>
    <label>
      "Largest team"
      <input
        inputmode="numeric"
        value={limits.largest_team}
        on.change={desk.change(it => it.limits.largest_team = value)}
      />
    </label>
    <ul class="crews">
      for count in 1..=limits.largest_team {
        <li>
          <b>"{wording.lift(:people(count))}: "</b>
          "up to {F64(limits.grams_allowed(count, false)) / 1000.0} kg, or {F64(limits.grams_allowed(count, true)) / 1000.0} kg with stairs"
        </li>
      }
    </ul>
    <p class="muted">
      "Anything heavier needs lifting gear, which can't go on stairs. "
      "Glass weighs 2.5 kg a square meter for each millimeter. "
      "The limits that you start with are only examples, so set them from your own risk assessment."
    </p>
  </section>
}

view Clearances() {
  clearance = desk.open_job.clearance

  <section>
    <h2>"Clearance"</h2>
    <label>
      "Room all round the glass, mm"
      <input
        inputmode="numeric"
        value={clearance.beside}
        on.change={desk.change(it => it.clearance.beside = value)}
      />
    </label>
    <label>
      "Room all round with lifting gear, mm"
      <input
        inputmode="numeric"
        value={clearance.beside_gear}
        on.change={desk.change(it => it.clearance.beside_gear = value)}
      />
    </label>
    <label>
      "Extra height when carried, mm"
      <input
        inputmode="numeric"
        value={clearance.above}
        on.change={desk.change(it => it.clearance.above = value)}
      />
    </label>
    <p class="muted">
      "A pane is carried upright on its long edge. A route is clear only if the pane keeps this room from "
      "every wall, jamb, stair and rack, all through each step and turn. Doors are taken to be wedged open. "
      "A pane that needs lifting gear keeps the larger of the two rooms."
    </p>
    <p class="muted">
      "On stairs it needs a quarter more height, and has to fit on the flight. Each flight adds "
      "{climb_mm / 1000} m to the walk."
    </p>
    <p class="muted">
      "The search goes in steps of 250 mm and 11¼°, so it errs toward caution. A pane that it can't "
      "get round a turn may yet go in careful hands."
    </p>
  </section>
}

view Site() {
  <section>
    <h2>"Site"</h2>
    <label class="long">
      "Job name"
      <input
        value={desk.open_job.name}
        on.change={if not value.is_blank() { desk.change(it => it.name = value) }}
      />
    </label>
    <label>
      "Drawing width, m"
      <input
        inputmode="numeric"
        value={desk.open_job.width_m}
        on.change={resize(Job { ..desk.open_job, width_m: value })}
      />
    </label>
    <label>
      "Drawing depth, m"
      <input
        inputmode="numeric"
        value={desk.open_job.depth_m}
        on.change={resize(Job { ..desk.open_job, depth_m: value })}
      />
    </label>
  </section>
}

fn resize(resized: Job) {
  if not is_sound(resized) {
    return toasts.show("That would cut off part of the drawing.", kind: :error)
  }

  desk.change(it => it = resized)
}
