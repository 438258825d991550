// Changes or removes one pane.
import unicode
import widgets/dialog
import ../desk
import ../rules/deliveries
import ../rules/pane { Pane }

// Another tab may have changed the pane since the dialog opened, so only what was altered counts.
fn latest<T: Equal + Copy>(opened: T, entered: T, saved: T) -> T {
  if entered == opened { saved } else { entered }
}

pub view PaneDialog(pane: Pane, turn: Int, on.close) {
  var opened = pane
  var opened_place = turn + 1
  var draft = pane
  var place = turn + 1

  fn save() {
    is_shown = desk.change(job => {
      at = job.turn_of(pane.mark) else return
      saved = job.panes[at]
      job.panes[at] = Pane {
        ..saved,
        opening: latest(@opened.opening, Text(unicode.trim(@draft.opening)), saved.opening),
        width: latest(@opened.width, @draft.width, saved.width),
        height: latest(@opened.height, @draft.height, saved.height),
        thickness: latest(@opened.thickness, @draft.thickness, saved.thickness),
      }

      wanted = latest(@opened_place, @place, at + 1)
      deliveries.move_pane(edit job, at, wanted.clamp(1, job.panes.size) - 1)
    })

    if is_shown { on.close() }
  }

  fn remove() {
    on.close()
    desk.change(job => deliveries.remove_pane(edit job, job.turn_of(pane.mark) else return))
  }

  <dialog.Dialog aria-label="Pane {pane.mark}" on.close={on.close()}>
    <form on.submit={save()}>
      <h2>"Pane {pane.mark}"</h2>
      <label>"Opening number" <input value={edit @draft.opening}/></label>
      <div class="columns" style.--column-width="6rem" style.--gap="0.75rem">
        <label>"Width, mm" <input inputmode="numeric" required value={edit @draft.width}/></label>
        <label>"Height, mm" <input inputmode="numeric" required value={edit @draft.height}/></label>
        <label>
          "Glass, mm" <input inputmode="decimal" required value={edit @draft.thickness}/>
        </label>
      </div>
      <label>
        "Place in the fitting order"
        <input type="number" required min="1" max={desk.open_job.panes.size} value={edit @place}/>
      </label>
      <footer>
        <button type="button" class="ghost danger" on.click={remove()}>"Remove pane"</button>
        <button type="button" on.click={on.close()}>"Cancel"</button>
        <button class="primary" disabled={@draft.opening.is_blank()}>"Save"</button>
      </footer>
    </form>
  </dialog.Dialog>
}
