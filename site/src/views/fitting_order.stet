// The panes in the order that they're fitted, each with its walk.
import extra/sortable { Sortable }
import ../pane_changes
import ../attention
import ../desk
import ../rules/plan { Carry }
import ../wording

pub view FittingOrder() {
  // A pane can be chosen on the drawing too, where its row may be out of sight. On a narrow screen
  // the list is under the drawing, and showing the row would scroll that away.
  task reveal_chosen {
    restart on attention.carry?.pane.mark

    await next_draw()
    if Window.matches_media("(min-width: 62rem)") { Window.scroll_into_view("chosen-pane") }
  }

  <section class="order">
    <header>
      <h2 class="caption">"Fitting order"</h2>
      if desk.open_plan.unplaced_count() > 0 {
        <button class="link" on.click={pane_changes.place_unplaced()}>
          "Place unplaced panes"
        </button>
      }
    </header>
    if desk.open_plan.job.panes.is_empty() {
      <p class="muted">"There are no panes yet. Paste them in under Schedule."</p>
    } else {
      <Sortable
        items={desk.open_plan.job.panes}
        id={pane => pane.mark}
        name={pane => pane.mark}
        label="Fitting order"
        by_handle_only
        on.move={pane_changes.reorder(value)}
      >
        view row(pane) {
          own = desk.open_plan.delivery_of(pane.mark) else return
          if own.plan.carry(pane.mark) is some(carry) { <PaneButton carry={carry}/> }
        }
      </Sortable>
    }
  </section>
}

view PaneButton(carry: Carry) {
  mark = carry.pane.mark
  is_chosen = attention.carry?.pane.mark == mark

  <button
    class="plain pane"
    aria-label="Trace {mark}"
    id={if is_chosen { "chosen-pane" } else { none }}
    aria-pressed={is_chosen}
    on.click={attention.choose_pane(mark)}
  >
    <b>{mark}</b>
    <span>"to {carry.pane.opening}"</span>
    <span class="muted">{wording.size(carry.pane)}</span>
    <span
      class="walk"
      class.danger={carry.is_blocked()}
      class.warning={carry.outcome is :unplaced(_)}
    >
      {wording.walk(carry)}
    </span>
  </button>
}
