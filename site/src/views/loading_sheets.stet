// The supplier's sheets, one for each rack.
import browser
import ../attention
import ../desk
import ../loading_csv { loading_csv }
import ../rules/plan { LoadedRack }
import ../wording
import ./sheet { Entries, Sheet, entries_of, fixed, problem_of }

pub view LoadingSheets() {
  live unplaced = attention.shown.plan.carries.filter(carry => carry.outcome is :unplaced(_))

  <div class="sheet-tools">
    <p class="muted">
      "Each rack is loaded in reverse, so that the next pane to fit is always at the front."
    </p>
    <button
      on.click={Files.download(File([loading_csv(attention.shown.plan)], "loading-order.csv"))}
    >
      "Download CSV"
    </button>
    <button class="primary" on.click={Window.print()}>"Print"</button>
  </div>
  for loaded in attention.shown.plan.racks() key loaded.part.id { <RackSheet loaded={loaded}/> }
  if not @unplaced.is_empty() {
    <Sheet
      kind="Loading sheet"
      title="Unplaced panes"
      summary="{@unplaced.size.with_noun("pane")} on no rack"
    >
      <Entries
        label="Panes on no rack"
        entries={entries_of(@unplaced, problem_of)}
        columns={[
          fixed("mark", "Pane"), fixed("size", "Size, mm"), fixed("weight", "Weight"),
          fixed("remark", "Why"),
        ]}
      />
    </Sheet>
  } else if desk.open_job.racks().is_empty() {
    <p class="empty">"There are no racks yet. Add one under Plan."</p>
  }
}

view RackSheet(loaded: LoadedRack) {
  <Sheet
    kind="Loading sheet"
    title={loaded.part.title()}
    summary="{wording.holding(loaded)} of {loaded.rack.safe_load_kg} kg"
  >
    <Stack loaded={loaded}/>
    <Entries
      label="Loading order for {loaded.part.title()}"
      entries={entries_of(loaded.carries, carry => if carry.is_blocked() {
        "No clear route yet"
      } else {
        ""
      })}
      columns={[
        fixed("number", "Load"),
        fixed("mark", "Pane"),
        fixed("size", "Size, mm"),
        fixed("weight", "Weight"),
        fixed("opening", "Opening"),
        fixed("turn", "Fit"),
        fixed("remark", "Note"),
      ]}
    />
  </Sheet>
}

// The rack from above, with each pane to scale.
view Stack(loaded: LoadedRack) {
  <figure>
    <p class="caption back">"Back of rack, {loaded.rack.length} mm long: load first"</p>
    <ol>
      for at, carry in loaded.carries key carry.turn {
        <li style.width="{carry.pane.long_edge() * 100 / loaded.rack.length}%">
          "{at + 1}. {carry.pane.mark}"
        </li>
      }
    </ol>
    <p class="caption">"Front: comes off first"</p>
  </figure>
}
