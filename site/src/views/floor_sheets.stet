// The crew's sheets, one for each floor.
import ../attention
import ../rules/job { Job, floor_names }
import ../rules/plan { Carry, total_dm }
import ../wording
import ./drawing { FloorDrawing }
import ./routes { AllRoutes }
import ./sheet { Entries, Sheet, entries_of, fixed }

pub view FloorSheets() {
  live homeless = carries_to(none)

  <div class="sheet-tools">
    <p class="muted">
      "Each floor's sheet has its racks and routes, and its panes in fitting order."
    </p>
    <button class="primary" on.click={Window.print()}>"Print"</button>
  </div>
  for floor in 0..attention.shown.plan.job.floor_count {
    <FloorSheet job={attention.shown.plan.job} floor={floor}/>
  }
  if not @homeless.is_empty() {
    <Sheet kind="Floor sheet" title="Not on any floor" summary={@homeless.size.with_noun("pane")}>
      <Carries label="Panes with no opening" carries={@homeless}/>
    </Sheet>
  }
}

fn carries_to(floor: Int?) -> List<Carry> {
  attention.shown.plan.carries.filter(
    it => attention.shown.plan.job.opening_part(it.pane.opening)?.floor == floor
  )
}

view FloorSheet(job: Job, floor: Int) {
  live carries = carries_to(floor)

  <Sheet
    kind="Floor sheet"
    title={floor_names[floor]}
    summary="{@carries.size.with_noun("pane")}, {wording.meters(total_dm(@carries))} of carrying"
  >
    <svg
      viewBox="0 0 {job.sheet().right} {job.sheet().bottom}"
      role="img"
      aria-label="{floor_names[floor]} plan"
    >
      <FloorDrawing job={job} floor={floor}>
        <AllRoutes carries={attention.shown.plan.carries} floor={floor}/>
      </FloorDrawing>
    </svg>
    <p class="notes">
      "A solid line is a clear carry. A dashed one is blocked at its stop sign. "
      "Panes come off the pointed side of a rack. North is up the sheet."
    </p>
    <Carries label="{floor_names[floor]} panes" carries={@carries}/>
    <p class="notes basis">
      "Panes go upright on their long edge, with {job.clearance.beside} mm all round, or "
      "{max(job.clearance.beside, job.clearance.beside_gear)} mm with lifting gear, and "
      "{job.clearance.above} mm of extra height. Spare room is on top of that. Lifts allow "
      "{job.limits.alone_kg} kg alone or {job.limits.each_in_team_kg} kg each in a team, and "
      "{job.limits.on_stairs_percent}% of that with stairs. Check tight places on site."
    </p>
  </Sheet>
}

view Carries(label: Str, carries: [Carry]) {
  <Entries
    label={label}
    entries={entries_of(carries, what_to_watch)}
    columns={[
      fixed("turn", "Fit"),
      fixed("mark", "Pane"),
      fixed("opening", "Opening"),
      fixed("size", "Size, mm"),
      fixed("weight", "Weight"),
      fixed("lift", "Lift"),
      fixed("rack", "Rack"),
      fixed("walk", "Walk"),
      fixed("remark", "Tightest place"),
    ]}
  />
}

fn what_to_watch(carry: Carry) -> Text {
  tightest = attention.shown.plan.pinches(carry).min_by(pinch => pinch.spare())
  wording.problem(attention.shown.plan.job, carry) else tightest.map(wording.room_at) else "None."
}
