// Takes a pasted schedule. Nothing goes in until every line reads, so no pane is left out unseen.
import widgets/dialog
import widgets/toasts
import ../desk
import ../rules/allotting
import ../rules/deliveries { without_schedule }
import ../rules/job { Job }
import ../rules/schedule { read_schedule }

// These outlast the dialog, so that a stray Escape doesn't lose a schedule that's being corrected.
var text = ""
var replaces = true
var finds_racks = true

pub view PasteDialog(on.close) {
  live kept = if @replaces { without_schedule(desk.open_job) } else { desk.open_job }

  // The panes join the last delivery, so the racks that they name are its own.
  live found =
    read_schedule(@text, Job { ..@kept.only(@kept.deliveries.size - 1), panes: @kept.panes })
  live is_ready = @found.mistakes.is_empty() and not @found.panes.is_empty()

  fn accept() {
    (next, count, should_place) =
      (Job { ..@kept, panes: @kept.panes + @found.panes }, @found.panes.size, @finds_racks)
    desk.change(job => {
      job = next
      if should_place { allotting.place_unplaced(edit job) }
    })

    toasts.show("Took {count.with_noun("pane")}.", kind: :success)
    finish()
  }

  fn finish() {
    (@text, @replaces, @finds_racks) = ("", true, true)
    on.close()
  }

  <dialog.AlertDialog class="paste" aria-label="New schedule" on.close={on.close()}>
    <form on.submit={if @is_ready { accept() }}>
      <h2>"Paste a pane schedule"</h2>
      <label>
        "One pane on each line, in fitting order"
        <textarea
          autofocus
          spellcheck="false"
          placeholder="P01, 101, 1800, 1200, 6.4, A"
          value={edit @text}
        ></textarea>
      </label>
      <small class="muted">
        "The columns are mark, opening, width, height, thickness, and if you like, rack and quantity. "
        "With a line of headings they can be in any order. Sizes are in millimeters. "
        "For a sealed unit, give the thickness of the glass alone, so 4/16/4 is 8."
      </small>
      <ul class="mistakes danger" aria-live="polite">
        for at, mistake in @found.mistakes key at {
          <li>"Line {mistake.line}: {mistake.message}"</li>
        }
      </ul>
      <div aria-live="polite">
        if not @found.unread.is_empty() {
          <p class="unread alert warning">
            "Columns not read: {@found.unread.map(it => "“{it}”").join(", ")}."
          </p>
        }
      </div>
      <label><input type="checkbox" checked={edit @replaces}/>"Replace the present schedule"</label>
      <div aria-live="polite"><DeliveryNote count={desk.open_job.deliveries.size}/></div>
      <label>
        <input type="checkbox" checked={edit @finds_racks}/>"Put unplaced panes on the nearest rack"
      </label>
      <footer>
        <button type="button" on.click={finish()}>"Cancel"</button>
        <button class="primary" disabled={not @is_ready}>
          "Take {@found.panes.size.with_noun("pane")}"
        </button>
      </footer>
    </form>
  </dialog.AlertDialog>
}

view DeliveryNote(count: Int) {
  if count == 1 { return }
  if @replaces {
    <p class="deliveries alert warning">
      "Replacing it leaves only the first of the {count} deliveries. The racks and notes of the rest will go."
    </p>
  } else {
    <p class="deliveries muted">"These panes will join delivery {count}."</p>
  }
}
