// The panes in the order that they're fitted, each with its walk.
import browser
import extra/sortable
import ../pane_changes
import ../attention
import ../desk
import ../rules/job { Delivery }
import ../rules/pane { Pane }
import ../rules/plan { Carry }
import ../wording

pub view FittingOrder() {
  live lists: List<List<Pane>> = [desk.latest_job.panes]
  live list = sortable.board(
    @lists,
    pane => pane.mark,
    pane => pane.mark,
    on.move: pane_changes.reorder(value),
  )

  // A heading is drawn in the row of its delivery's first pane. While a pane is held, the headings
  // are where they'd be if it were dropped.
  live previewed = if @list.planned is some(move) {
    pane_changes.reordered(desk.latest_job, move)
  } else {
    desk.latest_job
  }

  live firsts = @previewed.deliveries.filter_map(it => @previewed.panes.get(it.start)?.mark)

  // A pane can be chosen on the drawing too, where its row may be out of sight. On a narrow screen
  // the list is under the drawing, and moving the page would scroll that away.
  task reveal_sought {
    restart on attention.sought, attention.carry?.pane.mark

    await next_draw()
    if attention.sought.is_heading {
      scroll_list_to("shown-delivery", :start)
    } else if Window.matches_media("(min-width: 62rem)") {
      Window.scroll_into_view("chosen-pane")
    } else {
      scroll_list_to("chosen-pane", :nearest)
    }
  }

  <section class="order">
    <header>
      <h2 class="caption">"Fitting order"</h2>
      if desk.open_plan.unplaced_count() > 0 {
        <button class="link" on.click={pane_changes.place_unplaced()}>
          "Place unplaced panes"
        </button>
      }
    </header>
    if desk.open_plan.job.panes.is_empty() {
      <p class="muted">"There are no panes yet. Paste them in under Schedule."</p>
    } else {
      <sortable.Column board={@list} index={0} label="Fitting order" by_handle_only>
        view row(pane) {
          if @firsts.find(pane.mark) is some(at) {
            <Heading number={at + 1} delivery={@previewed.deliveries[at]}/>
          }
          planned = desk.open_plan.delivery_of(pane.mark) else return
          if planned.plan.carry(pane.mark) is some(carry) { <PaneButton carry={carry}/> }
        }
      </sortable.Column>
    }
  </section>
}

// The browser scrolls the page along with the list, so this puts the page back.
fn scroll_list_to(id: Str, block: ScrollLogicalPosition) {
  element = document.get_element_by_id(id) else return
  (left, top) = (window.scroll_x, window.scroll_y)
  element.scroll_into_view(block: block)
  window.scroll_to(left, top)
}

view Heading(number: Int, delivery: Delivery) {
  <h3 id={if delivery.id == attention.shown.delivery.id { "shown-delivery" } else { none }}>
    <span class="caption">"Delivery {number}"</span>" "
    if delivery.is_sent { <span class="sent">"Sent"</span>" " }
    <span class="muted">{delivery.due}</span>
  </h3>
}

view PaneButton(carry: Carry) {
  mark = carry.pane.mark
  is_chosen = attention.carry?.pane.mark == mark

  <button
    class="plain pane"
    aria-label="Trace {mark}"
    id={if is_chosen { "chosen-pane" } else { none }}
    aria-pressed={is_chosen}
    on.click={attention.choose_pane(mark)}
  >
    <b>{mark}</b>
    <span>"to {carry.pane.opening}"</span>
    <span class="muted">{wording.size(carry.pane)}</span>
    <span
      class="walk"
      class.danger={carry.is_blocked()}
      class.warning={carry.outcome is :unplaced(_)}
    >
      {wording.walk(carry)}
    </span>
  </button>
}
