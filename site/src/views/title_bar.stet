// The job's name and totals, with the buttons that apply on every screen.
import icons { Icon }
import ../commands
import ../desk
import ../history
import ../rules/plan { total_dm }
import ../wording

pub view TitleBar() {
  <header>
    <hgroup>
      <p class="caption">"Glass delivery and carry plan"</p>
      <h1>{desk.open_job.name}</h1>
    </hgroup>
    <Totals/>
  </header>
}

view Totals() {
  carries = desk.open_plan.carries()
  blocked = carries.count(carry => carry.is_blocked())
  unplaced = desk.open_plan.unplaced_count()

  <dl class="totals">
    <div><dt class="caption">"Panes"</dt><dd>{carries.size}</dd></div>
    <div>
      <dt class="caption">"Clear"</dt><dd>{carries.count(carry => carry.outcome is :clear(_))}</dd>
    </div>
    <div><dt class="caption">"Blocked"</dt><dd class.danger={blocked > 0}>{blocked}</dd></div>
    <div><dt class="caption">"Unplaced"</dt><dd class.warning={unplaced > 0}>{unplaced}</dd></div>
    <div><dt class="caption">"Carrying"</dt><dd>{wording.meters(total_dm(carries))}</dd></div>
  </dl>
}

pub view UndoButtons() {
  <button class="ghost" disabled={not history.can_undo} on.click={commands.run(:undo)}>
    <Icon name={icons.undo_2}/>"Undo"
  </button>
  <button class="ghost" disabled={not history.can_redo} on.click={commands.run(:redo)}>
    <Icon name={icons.redo_2}/>"Redo"
  </button>
}
