// Takes a pasted schedule. Nothing goes in until every line reads, so no pane is left out unseen.
import widgets/dialog
import widgets/toasts
import ../desk
import ../rules/allotting
import ../rules/deliveries { add_panes, without_schedule }
import ../rules/job { Job }
import ../rules/schedule { read_schedule }
import ../wording

// These outlast the dialog, so that a stray Escape doesn't lose a schedule that's being corrected.
var text = ""
var replaces = true
var finds_racks = true

fn start_afresh() { (@text, @replaces, @finds_racks) = ("", true, true) }

// This waits for the save, so that the text of a paste that's refused is still there to try again.
fn report_taken(count: Int) {
  toasts.show("Took {count.with_noun("pane")}.", kind: :success)
  start_afresh()
}

pub view PasteDialog(on.close) {
  live can_replace = not desk.open_job.has_sent_delivery()
  live is_replacing = @replaces and @can_replace

  // The job that the panes will be added to.
  live base = if @is_replacing { without_schedule(desk.open_job) } else { desk.open_job }

  // The panes join the last delivery or get copies of its racks, so those are the ones they name.
  live racks = @base.only(@base.deliveries.size - 1).racks()
  live found = read_schedule(@text, scheduled: @base.panes, racks: @racks)
  live is_ready = @found.mistakes.is_empty() and not @found.panes.is_empty()

  fn accept() {
    (start, panes, should_place) = (@base, @found.panes, @finds_racks)
    count = panes.size
    is_shown = desk.change(job => {
      job = start
      add_panes(edit job, panes)
      if should_place { allotting.place_unplaced(edit job) }
    }, once_saved: _ => report_taken(count))

    if is_shown { on.close() }
  }

  fn cancel() {
    start_afresh()
    on.close()
  }

  <dialog.AlertDialog class="paste" aria-label="New schedule" on.close={on.close()}>
    <form on.submit={if @is_ready { accept() }}>
      <h2>"Paste a pane schedule"</h2>
      <label>
        "One pane on each line, in fitting order"
        <textarea
          autofocus
          spellcheck="false"
          placeholder="P01, 101, 1800, 1200, 6.4, A"
          value={edit @text}
        ></textarea>
      </label>
      <small class="muted">
        "The columns are mark, opening, width, height, thickness, and if you like, rack and quantity. "
        "With a line of headings they can be in any order. Sizes are in millimeters. "
        "For a sealed unit, give the thickness of the glass alone, so 4/16/4 is 8."
      </small>
      <ul class="mistakes danger" aria-live="polite">
        for at, mistake in @found.mistakes key at {
          <li>"Line {mistake.line}: {mistake.message}"</li>
        }
      </ul>
      <div aria-live="polite">
        if not @found.unread.is_empty() {
          <p class="unread alert warning">
            "Columns not read: {@found.unread.map(it => "“{it}”").join(", ")}."
          </p>
        }
      </div>
      <label>
        <input
          type="checkbox"
          checked={@is_replacing}
          disabled={not @can_replace}
          on.change={@replaces = checked}
        />
        "Replace the present schedule"
      </label>
      <div aria-live="polite"><DeliveryNote job={desk.open_job}/></div>
      <label>
        <input type="checkbox" checked={edit @finds_racks}/>"Put unplaced panes on the nearest rack"
      </label>
      <footer>
        <button type="button" on.click={cancel()}>"Cancel"</button>
        <button class="primary" disabled={not @is_ready}>
          "Take {@found.panes.size.with_noun("pane")}"
        </button>
      </footer>
    </form>
  </dialog.AlertDialog>
}

view DeliveryNote(job: Job) {
  count = job.deliveries.size

  if job.has_sent_delivery() {
    <p class="deliveries muted">
      "{wording.sent_ones(job)} sent, so the schedule can't be replaced. {destination(job)}"
    </p>
  } else if count > 1 and @replaces {
    <p class="deliveries alert warning">
      "Replacing it leaves only the first of the {count} deliveries. The racks and notes of the rest will go."
    </p>
  } else if count > 1 {
    <p class="deliveries muted">{destination(job)}</p>
  }
}

fn destination(job: Job) -> Text {
  count = job.deliveries.size
  if not job.deliveries[count - 1].is_sent { return "These panes will join delivery {count}." }
  if job.panes.is_empty() {
    return "It has no panes, so these will start a new delivery in its place, with no note."
  }

  "These panes will start delivery {count + 1}."
}
