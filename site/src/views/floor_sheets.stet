// The crew's sheets, one for each floor of each delivery.
import ../attention
import ../desk
import ../rules/geometry { Rect }
import ../rules/job { floor_names }
import ../rules/job_plan { DeliveryPlan }
import ../rules/pinches { tightest_of }
import ../rules/plan { Carry, Plan, total_dm }
import ../wording
import ./drawing { FloorDrawing, floor_contents, outline_of }
import ./enlargements { enlargements, area_width }
import ./routes { AllRoutes }
import ./sheet { Entries, Sheet, SheetChooser, entries_of, fixed }

pub view FloorSheets() {
  <div class="sheet-tools">
    <p class="muted">
      "Each floor's sheet has its racks and routes, and its panes in fitting order."
    </p>
    <SheetChooser/>
    <button class="primary" on.click={Window.print()}>"Print"</button>
  </div>
  for planned in attention.on_sheets { <DeliverySheets planned={planned}/> }
}

view DeliverySheets(planned: DeliveryPlan) {
  live homeless = planned.plan.carries_to(none)

  for floor in 0..planned.plan.job.floor_count {
    if desk.open_job.deliveries.size == 1 or planned.plan.uses_floor(floor) {
      <FloorSheet planned={planned} floor={floor}/>
    }
  }
  if not @homeless.is_empty() {
    <Sheet
      planned={planned}
      kind="Floor sheet"
      title="Not on any floor"
      summary={@homeless.size.with_noun("pane")}
    >
      <Carries planned={planned} label="Panes with no opening" carries={@homeless}/>
    </Sheet>
  }
}

view FloorSheet(planned: DeliveryPlan, floor: Int) {
  live carries = planned.plan.carries_to(floor)
  live contents = floor_contents(planned.plan.job.sheet(), planned.plan.job.parts, floor)
  live enlarged = enlargements(planned.plan, floor)
  job = planned.plan.job

  <Sheet
    planned={planned}
    kind="Floor sheet"
    title={floor_names[floor]}
    summary="{@carries.size.with_noun("pane")}, {wording.meters(total_dm(@carries))} of carrying"
  >
    <svg
      viewBox="0 0 {job.sheet().right} {job.sheet().bottom}"
      role="img"
      aria-label="{floor_names[floor]} plan"
    >
      <FloorDrawing contents={@contents}>
        <AllRoutes carries={planned.plan.carries} floor={floor}/>
      </FloorDrawing>
      for at, area in @enlarged key at {
        <AreaOutline number={at + 1} area={area} sheet={job.sheet()}/>
      }
    </svg>
    <p class="notes">
      "A solid line is a clear carry. A dashed one is blocked at its stop sign. "
      "Panes come off the pointed side of a rack. North is up the sheet."
      if not @enlarged.is_empty() { " Each part that's marked is enlarged after the table." }
    </p>
    <Carries planned={planned} label="{floor_names[floor]} panes" carries={@carries}/>
    <p class="notes basis">
      "Panes go upright on their long edge, with {job.clearance.beside} mm all round, or "
      "{max(job.clearance.beside, job.clearance.beside_gear)} mm with lifting gear, and "
      "{job.clearance.above} mm of extra height. Spare room is on top of that. Lifts allow "
      "{job.limits.alone_kg} kg alone or {job.limits.each_in_team_kg} kg each in a team, and "
      "{job.limits.on_stairs_percent}% of that with stairs. Check tight places on site."
    </p>
    for at, area in @enlarged key at {
      <Enlargement
        planned={planned}
        floor={floor}
        contents={@contents}
        title="Part {at + 1} of {@enlarged.size}"
        area={area}
      />
    }
  </Sheet>
}

// Shows an enlarged area on the whole plan. Its line and its label grow with the site, so that they
// print at the same size on any.
view AreaOutline(number: Int, area: Rect, sheet: Rect) {
  unit = max(sheet.width() / 130, sheet.height() / 100)
  shown = area.shared_with(sheet)

  <g class="area-outline">
    <path d={outline_of([shown])} stroke-width={unit / 5}/>
    <text
      x={shown.left + unit / 2}
      y={shown.top + unit * 2}
      font-size={unit * 2}
      stroke-width={unit / 2}
    >
      "Part {number}"
    </text>
  </g>
}

// It may be on another page than the title block, so it says whose it is.
view Enlargement(
  planned: DeliveryPlan,
  floor: Int,
  contents: floor_contents,
  title: Str,
  area: Rect,
) {
  <section class="enlargement">
    <h3>
      "{title} · {planned.plan.job.name} · {floor_names[floor]} · "
      "{planned.title()} of {desk.open_job.deliveries.size}"
    </h3>
    <svg
      viewBox="{area.left} {area.top} {area.width()} {area.height()}"
      style.width="{F64(area.width()) * 100.0 / F64(area_width)}%"
      role="img"
      aria-label="{floor_names[floor]} plan, {title.lower_ascii()}"
    >
      <FloorDrawing contents={contents}>
        <AllRoutes carries={planned.plan.carries} floor={floor}/>
      </FloorDrawing>
    </svg>
  </section>
}

view Carries(planned: DeliveryPlan, label: Str, carries: [Carry]) {
  <Entries
    label={label}
    entries={entries_of(planned, carries, carry => what_to_watch(planned.plan, carry))}
    columns={[
      fixed("turn", "Fit"),
      fixed("mark", "Pane"),
      fixed("opening", "Opening"),
      fixed("size", "Size, mm"),
      fixed("weight", "Weight"),
      fixed("lift", "Lift"),
      fixed("rack", "Rack"),
      fixed("walk", "Walk"),
      fixed("remark", "Tightest place"),
    ]}
  />
}

fn what_to_watch(plan: Plan, carry: Carry) -> Text {
  tightest = tightest_of(plan.pinches(carry))
  wording.problem(plan.job, carry) else tightest.map(wording.room_at) else "None."
}
