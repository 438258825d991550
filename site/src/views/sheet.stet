// A sheet of paper with a title block, and the table of panes that goes on one.
import fields
import locale
import extra/data_table { Column, Query }
import ../attention
import ../desk
import ../rules/job_plan { DeliveryPlan }
import ../rules/plan { Carry }
import ../wording

// Says whose sheets are shown, printed and downloaded.
pub view SheetChooser() {
  if desk.open_job.deliveries.size == 1 { return }

  <select
    aria-label="Sheets for"
    value={attention.sheets_for.map(id => "{id}") else "all"}
    on.change={attention.choose_sheets(value.to_int())}
  >
    <option value="all">"All deliveries"</option>
    for planned in desk.open_plan.deliveries key planned.delivery.id {
      <option value={planned.delivery.id}>{planned.title()}</option>
    }
  </select>
}

pub view Sheet(planned: DeliveryPlan, kind: Str, title: Str, summary: Str, children: view()) {
  var today = locale.local_date(Clock.now())
  count = desk.open_job.deliveries.size

  <article
    class="sheet light"
    aria-label={if count == 1 { title } else { "{title}, delivery {planned.number}" }}
  >
    <header>
      <div><p class="caption">{kind}</p><h2>{title}</h2></div>
      <div><p class="caption">"Job"</p><p>{desk.open_job.name}</p></div>
      <div><p class="caption">"In all"</p><p class="summary">{summary}</p></div>
      if @today is some(day) {
        <div><p class="caption">"Date"</p><p>{locale.date(day)}</p></div>
      }
      <div class="delivery">
        <div><p class="caption">"Delivery"</p><p>"{planned.number} of {count}"</p></div>
        if planned.delivery.is_sent {
          <div class="sent"><p class="caption">"Status"</p><p>"Sent"</p></div>
        }
        if not planned.delivery.due.is_blank() {
          <div><p class="caption">"Due"</p><p>{planned.delivery.due}</p></div>
        }
      </div>
    </header>
    children()
  </article>
}

pub data Entry {
  number: Int,
  turn: Int,
  mark: Text,
  opening: Text,
  size: Text,
  weight: Text,
  lift: Text,
  rack: Text,
  walk: Text,
  remark: Text,
}

pub Entry is fields.Fields

pub fn entries_of(
  planned: DeliveryPlan,
  carries: [Carry],
  remark: fn(Carry) -> Text,
) -> List<Entry> {
  List.filled_by(carries.size, at => {
    carry = carries[at]
    Entry {
      number: at + 1,
      turn: planned.place_of(carry),
      mark: carry.pane.mark,
      opening: carry.pane.opening,
      size: wording.full_size(carry.pane),
      weight: wording.kilograms(carry.pane.grams()),
      lift: wording.lift(carry.crew),
      rack: if carry.outcome is :unplaced(_) { "–" } else { carry.pane.rack else "–" },
      walk: wording.walk(carry),
      remark: remark(carry),
    }
  })
}

// A sheet's order is an instruction, so its columns can't be sorted.
pub fn fixed(field: Str, label: Str) -> Column {
  data_table.column(
    field,
    label,
    sortable: false,
    numeric: field is "weight" | "walk",
    cell_class: if field == "remark" { "wrap" } else { none },
  )
}

pub view Entries(label: Str, entries: List<Entry>, columns: List<Column>) {
  // Paper can't be paged through, so every row goes on the table's one page.
  live table =
    data_table.table(entries, it => it.mark, columns, Query { page_size: max(entries.size, 1) })

  <data_table.Table table={@table} label={label} empty="No panes." cards={false}/>
}
