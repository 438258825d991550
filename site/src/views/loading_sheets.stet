// The supplier's sheets, one for each rack that has panes.
import browser
import ../attention
import ../desk
import ../loading_csv { loading_csv }
import ../rules/geometry { Rect }
import ../rules/job { DeliveryJob, floor_names }
import ../rules/job_plan { DeliveryPlan }
import ../rules/parts { Part }
import ../rules/plan { LoadedRack }
import ../wording
import ./drawing { FloorDrawing, floor_contents, placed }
import ./sheet { Entries, Sheet, SheetChooser, entries_of, fixed }

pub view LoadingSheets() {
  <div class="sheet-tools">
    <p class="muted">
      "Each rack is loaded in reverse, so that the next pane to fit is always at the front."
    </p>
    <SheetChooser/>
    <button on.click={download()}>"Download CSV"</button>
    <button class="primary" on.click={Window.print()}>"Print"</button>
  </div>
  for planned in attention.on_sheets { <DeliverySheets planned={planned}/> }
  if desk.open_job.panes.is_empty() {
    <p class="empty">
      if desk.open_job.racks().is_empty() {
        "There are no racks yet. Add one under Plan."
      } else {
        "There are no panes to load yet. Paste them in under Schedule."
      }
    </p>
  }
}

fn download() {
  name = match attention.on_sheets {
    [planned] if attention.sheets_for is not none => "loading-order-delivery-{planned.number}.csv"
    else => "loading-order.csv"
  }

  Files.download(File([loading_csv(attention.on_sheets)], name))
}

view DeliverySheets(planned: DeliveryPlan) {
  live unplaced = planned.plan.carries.filter(carry => carry.is_unplaced())

  for loaded in planned.plan.racks() key loaded.part.id {
    if not loaded.carries.is_empty() { <RackSheet planned={planned} loaded={loaded}/> }
  }
  if not @unplaced.is_empty() {
    <Sheet
      planned={planned}
      kind="Loading sheet"
      title="Unplaced panes"
      summary="{@unplaced.size.with_noun("pane")} on no rack"
    >
      <Entries
        label="Panes on no rack"
        entries={entries_of(
          planned,
          @unplaced,
          carry => wording.problem(planned.plan.job, carry) else "",
        )}
        columns={[
          fixed("mark", "Pane"), fixed("size", "Size, mm"), fixed("weight", "Weight"),
          fixed("remark", "Why"),
        ]}
      />
    </Sheet>
  }
}

view RackSheet(planned: DeliveryPlan, loaded: LoadedRack) {
  <Sheet
    planned={planned}
    kind="Loading sheet"
    title={loaded.part.title()}
    summary="{wording.holding(loaded)} of {loaded.rack.safe_load_kg} kg"
  >
    <div class="pictures">
      <Stack loaded={loaded}/>
      <Standing job={planned.plan.job} rack={loaded.part}/>
    </div>
    <Entries
      label="Loading order for {loaded.part.title()}"
      entries={entries_of(planned, loaded.carries, carry => if carry.is_blocked() {
        "No clear route yet"
      } else {
        ""
      })}
      columns={[
        fixed("number", "Load"),
        fixed("mark", "Pane"),
        fixed("size", "Size, mm"),
        fixed("weight", "Weight"),
        fixed("opening", "Opening"),
        fixed("turn", "Fit"),
        fixed("remark", "Note"),
      ]}
    />
  </Sheet>
}

// The rack from above, with each pane to scale.
view Stack(loaded: LoadedRack) {
  <figure>
    <p class="caption back">"Back of rack, {loaded.rack.length} mm long: load first"</p>
    <ol>
      for at, carry in loaded.carries key carry.turn {
        <li style.width="{carry.pane.long_edge() * 100 / loaded.rack.length}%">
          "{at + 1}. {carry.pane.mark}"
        </li>
      }
    </ol>
    <p class="caption">"Front: comes off first"</p>
  </figure>
}

// Where the driver is to leave the rack. The others are left off, so that there's no mistaking it.
view Standing(job: DeliveryJob, rack: Part) {
  live parts = job.parts.filter(it => it.shape is not :rack(_) or it == rack)
  live contents = floor_contents(job.sheet(), @parts, rack.floor)
  sheet = job.sheet()

  // The ring grows with the site, so that it can still be seen on a large one.
  radius = max(
    max(sheet.right, sheet.bottom) / 18,
    max(rack.footprint().width(), rack.footprint().height()) * 2 / 3,
  )
  shown = sheet.joined(Rect.between(rack.at, rack.at).grown(radius * 2))

  <div class="standing">
    <svg
      viewBox="{shown.left} {shown.top} {shown.width()} {shown.height()}"
      role="img"
      aria-label="Where {rack.title()} stands"
    >
      <FloorDrawing contents={@contents}></FloorDrawing>
      <g class="pointer" transform="{placed(rack)} scale({F64(radius) / 100.0})">
        <circle r="100"/>
        <path d="M110 -40L180 0L110 40Z"/>
      </g>
    </svg>
    <p>
      "It stands in the ring on the {floor_names[rack.floor].lower_ascii()}, facing {rack.facing.name}. "
      "North is up the sheet."
    </p>
  </div>
}
