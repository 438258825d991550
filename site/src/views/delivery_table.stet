// Each delivery's note, tick and summary, for booking labor.
import fields
import extra/data_table { Column, Query }
import ../attention
import ../delivery_changes
import ../desk
import ../rules/deliveries
import ../rules/job_plan { JobPlan }
import ../wording

data Line is fields.Fields {
  id: Int,
  title: Text,
  due: Text,
  is_sent: Bool,
  panes: Int,
  blocked: Int,
  unplaced: Int,
  loaded: Text,
  carrying: Text,
  labor: Text,
  can_join: Bool,
}

fn line_of(plan: JobPlan, at: Int) -> Line {
  planned = plan.deliveries[at]
  summary = planned.summary()
  Line {
    id: planned.delivery.id,
    title: planned.title(),
    due: planned.delivery.due,
    is_sent: planned.delivery.is_sent,
    panes: summary.panes,
    blocked: summary.blocked,
    unplaced: summary.unplaced,
    loaded: wording.kilograms(summary.loaded_grams),
    carrying: wording.meters(summary.distance_dm),
    labor: wording.labor(summary),
    can_join: deliveries.can_join(plan.job, at),
  }
}

fn column(field: Str, label: Str) -> Column {
  data_table.column(field, label, sortable: false, numeric: field is "loaded" | "carrying")
}

pub view DeliveryTable() {
  live lines = List.filled_by(desk.open_plan.deliveries.size, at => line_of(desk.open_plan, at))
  live columns = [
    column("title", "Delivery"),
    column("due", "Due"),
    column("is_sent", "Sent"),
    column("panes", "Panes"),
    column("blocked", "Blocked"),
    column("unplaced", "Unplaced"),
    column("loaded", "Loaded"),
    column("carrying", "Carrying"),
    column("labor", "Largest crew"),
    data_table.column("join", "Join", has_data: false),
  ]

  live table = data_table.table(@lines, it => "{it.id}", @columns, Query { page_size: @lines.size })

  <section class="summaries">
    <data_table.Table table={@table} label="Deliveries" cards={false}>
      view cell(line, field) {
        match field {
          "title" => <button
            class="link"
            aria-current={line.id == attention.shown.delivery.id}
            on.click={attention.pick_delivery(line.id)}
          >
            {line.title}
          </button>
          "due" => <input
            aria-label="{line.title} due"
            value={line.due}
            on.change={delivery_changes.set_due(line.id, value)}
          />
          "is_sent" => <input
            type="checkbox"
            aria-label="{line.title} sent"
            checked={line.is_sent}
            on.change={delivery_changes.set_sent(line.id, checked)}
          />
          "blocked" => <span class.danger={line.blocked > 0}>{line.blocked}</span>
          "unplaced" => <span class.warning={line.unplaced > 0}>{line.unplaced}</span>
          "join" => if line.can_join {
            <button class="link" on.click={delivery_changes.join(line.id)}>
              "Join to the one before"
            </button>
          }
          else => "{@table.cell_text(line, field)}"
        }
      }
    </data_table.Table>
  </section>
}
