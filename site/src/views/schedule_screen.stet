// The pane schedule, as a table to search and change.
import fields
import icons { Icon }
import extra/data_table { DataTable, FilterOption, column }
import ../attention
import ../desk
import ../pane_changes
import ../rules/job { DeliveryJob }
import ../rules/job_plan { DeliveryPlan }
import ../rules/plan { Carry }
import ../wording
import ./pane_dialog { PaneDialog }
import ./paste_dialog { PasteDialog }
import ./rack_choice { RackChoice }

// The table sorts and searches by these, and its cells are drawn from the carry itself.
data Line is fields.Fields {
  turn: Int,
  mark: Text,
  opening: Text,
  size: Text,
  grams: Int,
  lift: Text,
  delivery: Int,
  rack: Text,
  distance: Int?,
  status: Text,
}

fn line_of(planned: DeliveryPlan, carry: Carry) -> Line {
  Line {
    turn: planned.place_of(carry),
    mark: carry.pane.mark,
    opening: carry.pane.opening,
    size: wording.full_size(carry.pane),
    grams: carry.pane.grams(),
    lift: wording.lift(carry.crew),
    delivery: planned.number,
    rack: carry.pane.rack else "None",
    distance: carry.distance_dm(),
    status: if carry.outcome is :clear(_) { "Clear" } else { wording.walk(carry) },
  }
}

pub view ScheduleScreen() {
  var is_pasting = false
  var edited_mark: Text? = none
  live deliveries =
    desk.open_plan.deliveries.map(it => FilterOption { value: "{it.number}", label: it.title() })
  live columns = [
    column("turn", "Fit", searchable: false),
    column("mark", "Pane"),
    column("opening", "Opening"),
    column("size", "Size, mm"),
    column("grams", "Weight", searchable: false),
    column("lift", "Lift"),
    column("delivery", "Delivery", options: @deliveries, searchable: false),
    column("rack", "Rack", filter: true),
    column("distance", "Walk", searchable: false),
    column("status", "Route", filter: true, cell_class: "wrap"),
    data_table.actions_column("Change"),
  ]

  live lines = desk.open_plan.deliveries.flat_map(
    planned => planned.plan.carries.map(it => line_of(planned, it))
  )
  live table = data_table.table(@lines, line => line.mark, @columns)

  <DataTable
    table={@table}
    label="Pane schedule"
    empty="There are no panes yet. Paste your schedule to begin."
  >
    view buttons() {
      <button disabled={desk.open_job.panes.is_empty()} on.click={pane_changes.place_all()}>
        "Use the nearest racks"
      </button>
      <button disabled={desk.open_job.panes.is_empty()} on.click={pane_changes.plan_deliveries()}>
        "Plan the deliveries"
      </button>
      <button class="primary" on.click={@is_pasting = true}>"Paste a schedule"</button>
    }
    view cell(line, field) {
      planned = desk.open_plan.delivery_of(line.mark) else return
      carry = planned.plan.carry(line.mark) else return
      match field {
        "mark" => <button class="link" on.click={attention.show_carry(line.mark)}>
          {line.mark}
        </button>
        "grams" => "{wording.kilograms(line.grams)}"
        "delivery" => "{line.delivery}"
        "rack" => <RackChoice pane={carry.pane} racks={planned.plan.job.racks()}/>
        "distance" => "{line.distance.map(wording.meters) else "–"}"
        "status" => <Status job={planned.plan.job} carry={carry}/>
        "actions" => {
          <button
            class="ghost icon small"
            aria-label="Change {line.mark}"
            on.click={@edited_mark = line.mark}
          >
            <Icon name={icons.pencil}/>
          </button>
        }
        else => "{@table.cell_text(line, field)}"
      }
    }
  </DataTable>
  if @is_pasting { <PasteDialog on.close={@is_pasting = false}/> }
  if @edited_mark is some(mark) and desk.open_job.turn_of(mark) is some(turn) {
    <PaneDialog
      key={mark}
      pane={desk.open_job.panes[turn]}
      turn={turn}
      on.close={@edited_mark = none}
    />
  }
}

view Status(job: DeliveryJob, carry: Carry) {
  if wording.problem(job, carry) is some(problem) {
    <span>
      <b class={if carry.is_blocked() { "danger" } else { "warning" }}>
        "{wording.walk(carry)}. "
      </b>
      {problem}
    </span>
  } else {
    "Clear"
  }
}
