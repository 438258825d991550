// The panes in the order that they're fitted, each with its walk.
import ../attention
import ../desk
import ../rules/plan { Carry }
import ../wording

pub view FittingOrder() {
  <section class="order">
    <h2 class="caption">"Fitting order"</h2>
    <ul>
      for carry in desk.open_plan.carries key carry.turn { <li><PaneButton carry={carry}/></li> }
    </ul>
  </section>
}

view PaneButton(carry: Carry) {
  mark = carry.pane.mark

  <button
    class="plain pane"
    aria-label="Trace {mark}"
    aria-pressed={attention.carry?.pane.mark == mark}
    on.click={attention.choose_pane(mark)}
  >
    <b>{mark}</b>
    <span>"to {carry.pane.opening}"</span>
    <span class="muted">{wording.size(carry.pane)}</span>
    <span
      class="walk"
      class.danger={carry.is_blocked()}
      class.warning={carry.outcome is :unplaced(_)}
    >
      {wording.walk(carry)}
    </span>
  </button>
}
