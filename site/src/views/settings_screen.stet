// The job's own limits, beside the rules that use them.
import widgets/toasts
import ../desk
import ../rules/distance { climb_mm }
import ../rules/job { Job }
import ../rules/job_file { is_sound }
import ../rules/lifting { Limits }
import ../wording
import ./number_field { NumberField }

pub view SettingsScreen() {
  <div class="settings">
    <Lifting limits={desk.open_job.limits}/>
    <Clearances/>
    <Site/>
  </div>
}

view Lifting(limits: Limits) {
  <section>
    <h2>"Lifting limits"</h2>
    <NumberField
      label="One person alone, kg"
      value={limits.alone_kg}
      on.change={desk.change(it => it.limits.alone_kg = value)}
    />
    <NumberField
      label="Each person in a team, kg"
      value={limits.each_in_team_kg}
      on.change={desk.change(it => it.limits.each_in_team_kg = value)}
    />
    <NumberField
      label="Share allowed with stairs, %"
      value={limits.on_stairs_percent}
      on.change={desk.change(it => it.limits.on_stairs_percent = value)}
    />
    <NumberField
      label="Longest pane for one, mm"
      value={limits.longest_alone}
      on.change={desk.change(it => it.limits.longest_alone = value)}
    />
    <NumberField
      label="Largest team"
      value={limits.largest_team}
      on.change={desk.change(it => it.limits.largest_team = value)}
    />
    <ul class="crews">
      for count in 1..=limits.largest_team {
        <li>
          <b>"{wording.lift(:people(count))}: "</b>
          "up to {F64(limits.grams_allowed(count, false)) / 1000.0} kg, or {F64(limits.grams_allowed(count, true)) / 1000.0} kg with stairs"
        </li>
      }
    </ul>
    <p class="muted">
      "Anything heavier needs lifting gear, which can't go on stairs. "
      "Glass weighs 2.5 kg a square meter for each millimeter. "
      "The limits that you start with are only examples, so set them from your own risk assessment."
    </p>
  </section>
}

view Clearances() {
  clearance = desk.open_job.clearance

  <section>
    <h2>"Clearance"</h2>
    <NumberField
      label="Room all round the glass, mm"
      value={clearance.beside}
      on.change={desk.change(it => it.clearance.beside = value)}
    />
    <NumberField
      label="Room all round with lifting gear, mm"
      value={clearance.beside_gear}
      on.change={desk.change(it => it.clearance.beside_gear = value)}
    />
    <NumberField
      label="Extra height when carried, mm"
      value={clearance.above}
      on.change={desk.change(it => it.clearance.above = value)}
    />
    <p class="muted">
      "A pane is carried upright on its long edge. A route is clear only if the pane keeps this room from "
      "every wall, jamb, stair and rack, all through each step and turn. Doors are taken to be wedged open. "
      "A pane that needs lifting gear keeps the larger of the two rooms."
    </p>
    <p class="muted">
      "On stairs it needs a quarter more height, and has to fit on the flight. Each flight adds "
      "{climb_mm / 1000} m to the walk."
    </p>
    <p class="muted">
      "The search goes in steps of 250 mm and 11¼°, so it errs toward caution. A pane that it can't "
      "get round a turn may yet go in careful hands."
    </p>
  </section>
}

view Site() {
  <section>
    <h2>"Site"</h2>
    <label class="long">
      "Job name"
      <input
        value={desk.open_job.name}
        on.change={if not value.is_blank() { desk.change(it => it.name = value) }}
      />
    </label>
    <NumberField
      label="Drawing width, m"
      value={desk.open_job.width_m}
      on.change={resize(Job { ..desk.open_job, width_m: value })}
    />
    <NumberField
      label="Drawing depth, m"
      value={desk.open_job.depth_m}
      on.change={resize(Job { ..desk.open_job, depth_m: value })}
    />
  </section>
}

fn resize(resized: Job) {
  if not is_sound(resized) {
    return toasts.show("That would cut off part of the drawing.", kind: :error)
  }

  desk.change(it => it = resized)
}
