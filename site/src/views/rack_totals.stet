// What each rack holds, and how far it's all carried. Pressing one selects it on the drawing, which
// is how a rack is reached without a pointer.
import ../attention
import ../hand
import ../rules/parts { Part }
import ../rules/plan { total_dm }
import ../wording

pub view RackTotals() {
  <div class="racks">
    for loaded in attention.shown.plan.racks() key loaded.part.id {
      blocked = loaded.carries.count(carry => carry.is_blocked())
      <button
        class="plain"
        aria-pressed={attention.part?.id == loaded.part.id}
        on.click={select(loaded.part)}
      >
        <b>{loaded.part.title()}</b>
        <span>"{wording.meters(total_dm(loaded.carries))} carried"</span>
        <span class="muted">{wording.holding(loaded)}</span>
        if blocked > 0 { <span class="danger">"{blocked} blocked"</span> }
      </button>
    }
  </div>
}

fn select(rack: Part) {
  hand.pick_up(:plan)
  attention.show_floor(rack.floor)
  attention.choose_part(rack.id)
  Window.focus("board")
}
