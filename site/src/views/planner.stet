// The main screen: a floor on one side, and the panes on the other.
import ../attention
import ../crosshair
import ../desk
import ../hand { Tool }
import ./inspector { Inspector }
import ./rack_totals { RackTotals }
import ../rules/job { floor_names }
import ../wording
import ./board { Board }
import ./carry_card { CarryCard }
import ./delivery_table { DeliveryTable }
import ./fitting_order { FittingOrder }

pub view Planner() {
  var inspected_id = attention.part?.id
  live inspected = desk.open_job.parts.first_where(it => it.id == @inspected_id)

  // A field that's removed with the focus in it loses what was typed. So the inspector follows the
  // selection a moment later, once the focus has gone to the drawing.
  task follow_selection {
    restart on attention.part?.id

    await next_draw()
    @inspected_id = attention.part?.id
  }

  <div class="planner">
    <div class="floor">
      <div class="toolbar">
        <FloorChooser/>
        if desk.open_job.deliveries.size > 1 { <DeliveryChooser/> }
        <Tools label="Racks" tools={Tool.all[..2]}/>
        <Tools label="Building" tools={Tool.all[2..]}/>
      </div>
      <Board/>
      <div class="remarks">
        <Hint/>
        <EffectLine/>
      </div>
      if @inspected is some(part) { <Inspector key={part.id} part={part}/> }
      <RackTotals/>
    </div>
    <aside>
      <FittingOrder/>
      <CarryCard/>
    </aside>
    <DeliveryTable/>
  </div>
}

view FloorChooser() {
  <div class="segmented" role="group" aria-label="Floor">
    for level in 0..desk.open_job.floor_count {
      <button aria-pressed={level == attention.floor} on.click={attention.show_floor(level)}>
        {floor_names[level]}
      </button>
    }
  </div>
}

view DeliveryChooser() {
  <select
    aria-label="Delivery on the drawing"
    value={attention.shown.delivery.id}
    on.change={attention.pick_delivery(value)}
  >
    for planned in desk.open_plan.deliveries key planned.delivery.id {
      <option value={planned.delivery.id}>{planned.title()}</option>
    }
  </select>
}

view Tools(label: Str, tools: [Tool]) {
  <div class="segmented" role="group" aria-label={label}>
    for tool in tools {
      <button aria-pressed={tool == hand.tool} on.click={hand.pick_up(tool)}>{tool.label}</button>
    }
  </div>
}

view Hint() {
  fn point_with_keys() {
    crosshair.show()
    Window.focus("board")
  }

  (for_keys, for_tool) = (crosshair.hint, hand.hint_for(hand.tool))

  // A press elsewhere puts the crosshair away. Room is kept for both hints, or what's being pressed
  // would move.
  <p class="hint muted">
    <span>
      "{if crosshair.is_shown { for_keys } else { for_tool }} "
      <button class="link" on.click={point_with_keys()}>"Point with the keys"</button>
    </span>
    <span class="unseen" aria-hidden="true">
      "{if crosshair.is_shown { for_tool } else { for_keys }} "
      <button class="link" disabled>"Point with the keys"</button>
    </span>
  </p>
}

// What the drag that's under way, or else the latest change, has done to the routes.
view EffectLine() {
  effect = desk.effect

  <p class="effect" role="status">
    if not effect.now_blocked.is_empty() {
      <b class="danger">"Now blocked: {effect.now_blocked.join(", ")}. "</b>
    }
    if not effect.now_unplaced.is_empty() {
      <b class="warning">"Now unplaced: {effect.now_unplaced.join(", ")}. "</b>
    }
    if not effect.now_clear.is_empty() {
      <b class="success">"Now clear: {effect.now_clear.join(", ")}. "</b>
    }
    if effect.extra_dm != 0 {
      <b>
        "{wording.meters(effect.extra_dm.abs())} {if effect.extra_dm > 0 { "more" } else { "less" }} carrying."
      </b>
    }
  </p>
}
