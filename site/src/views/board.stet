// The floor that's being worked on.
import extra/zoomable { Zoom, Zoomable }
import widgets/shortcuts
import ../attention
import ../commands
import ../crosshair
import ../desk
import ../hand
import ../picking { reach_at }
import ../rules/geometry { Point, Rect }
import ../rules/job { floor_names }
import ../rules/parts { Part }
import ./drawing { FloorDrawing, floor_contents, outline_of }
import ./routes { AllRoutes, PaneOutline, Trace }

fn point_under(event: PointerEvent, sheet: Rect) -> Point {
  scale = F64(sheet.right) / event.width
  Point {
    x: (event.x * scale).round().to_int_clamped(0, sheet.right),
    y: (event.y * scale).round().to_int_clamped(0, sheet.bottom),
  }
}

// A press or a key that means nothing to the drawing goes on to the frame, which pans and zooms.
pub view Board() {
  var keys = shortcuts.Listener()
  var zoom = Zoom.new()
  live sheet = desk.open_job.sheet()
  live contents = floor_contents(@sheet, attention.parts, attention.floor)

  task keep_crosshair_in_view {
    run while crosshair.is_shown
    restart on crosshair.at

    Point { x, y } = crosshair.at
    @zoom = Zoom.new(@zoom.scale, F64(x) / F64(@sheet.right), F64(y) / F64(@sheet.bottom))
  }

  fn press(event: PointerEvent) {
    Window.focus("board")
    crosshair.put_away()
    reach = reach_at(F64(@sheet.right) / event.width, event.touch)
    if event.button != 0 or not hand.press(event.id, point_under(event, @sheet), reach) { return }
    event.stop_propagation()
  }

  fn use_key(event: KeyEvent) {
    if crosshair.is_shown and @keys.press(event, crosshair.commands) is some(action) {
      event.stop_propagation()
      return crosshair.run(action)
    }

    if attention.part is none { return }
    commands.run(@keys.press(event, commands.on_the_drawing) else return)
    event.stop_propagation()
  }

  <div class="board" style.--shape="{F64(@sheet.right) / F64(@sheet.bottom)}">
    <Zoomable label="Drawing" zoom={edit @zoom}>
      <svg
        id="board"
        viewBox="0 0 {@sheet.right} {@sheet.bottom}"
        role="img"
        aria-label="{floor_names[attention.floor]} plan"
        tabindex="-1"
        class.is-drawing={hand.tool is not :plan | :adjust}
        on.pointerdown={press(event)}
        on.pointermove={hand.drag(event.id, point_under(event, @sheet))}
        on.pointerup={hand.release(event.id, point_under(event, @sheet))}
        on.pointercancel={hand.cancel()}
        on.keydown={use_key(event)}
        on.blur={crosshair.put_away()}
      >
        <FloorDrawing contents={@contents}>
          if hand.tool != :plan { <MeterGrid sheet={@sheet}/> }
          <AllRoutes carries={attention.shown.plan.carries} floor={attention.floor}/>
          <ChosenCarry/>
        </FloorDrawing>
        if (hand.new_wall else attention.part) is some(part) { <Selection part={part}/> }
        if crosshair.is_shown {
          Point { x, y } = crosshair.at
          <path class="crosshair" d="M0 {y}H{@sheet.right}M{x} 0V{@sheet.bottom}"/>
        }
      </svg>
    </Zoomable>
  </div>
}

view ChosenCarry() {
  carry = attention.carry else return

  <Trace carry={carry} floor={attention.floor}/>
  if attention.outline is some(pose) and pose.floor == attention.floor {
    <PaneOutline load={carry.load} pose={pose} is_stopped={carry.is_blocked()}/>
  }
}

view MeterGrid(sheet: Rect) {
  across = List.filled_by(sheet.bottom / 1000, meter => "M0 {meter * 1000}H{sheet.right}")
  down = List.filled_by(sheet.right / 1000, meter => "M{meter * 1000} 0V{sheet.bottom}")

  <path class="grid" d={(across + down).join("")}/>
}

view Selection(part: Part) {
  <path class="selection" d={outline_of([part.footprint().grown(220)])}/>
  if part.shape is :wall(length) {
    for end in [part.at, part.end()] key (end.x, end.y) {
      <circle class="handle" cx={end.x} cy={end.y} r="220"/>
    }
    <text
      class="length"
      x={(part.at.x + part.end().x) / 2 + 350}
      y={(part.at.y + part.end().y) / 2 - 400}
    >
      "{length} mm"
    </text>
  }
}
