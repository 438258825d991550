// What can be done to the job as a whole. Undo takes back any of it, so nothing here asks first.
import browser
import icons { Icon }
import json
import uploads
import widgets/dialog
import widgets/menus { Menu, MenuItem }
import widgets/shortcuts
import widgets/toasts
import ../attention
import ../commands
import ../desk
import ../hand
import ../replaced_jobs
import ../rules/editing
import ../rules/job { Job, floor_names }
import ../rules/job_file { read_job }
import ../rules/job_versions { JobVersion }
import ../rules/school { sample_school }
import ../saving

const all_commands = commands.anywhere + commands.on_the_drawing

pub view JobMenu() {
  var is_opening = false
  var shows_keys = false

  <Menu class="ghost">
    view label() { "Job" <Icon name={icons.chevron_down}/> }
    <MenuItem disabled={desk.open_job.floor_count == floor_names.size} on.click={add_floor()}>
      "Add a floor"
    </MenuItem>
    <MenuItem
      disabled={desk.open_job.floor_count == 1}
      on.click={desk.change(editing.remove_top_floor)}
    >
      "Remove the top floor"
    </MenuItem>
    <hr/>
    <MenuItem on.click={Files.download(File([json.encode(desk.latest_job)], "glass-plan.json"))}>
      "Save to a file"
    </MenuItem>
    <MenuItem on.click={@is_opening = true}>"Open a file…"</MenuItem>
    <MenuItem on.click={start(Job {})}>"Start a blank job"</MenuItem>
    <MenuItem on.click={start(sample_school())}>"Load the sample school"</MenuItem>
    for at, replaced in replaced_jobs.all.filter(it => it.id != saving.latest.id) key at {
      <MenuItem on.click={reopen(replaced)}>
        "Reopen {replaced.job().name}, with {replaced.job().panes.size.with_noun("pane")}"
      </MenuItem>
    }
    <hr/>
    <MenuItem on.click={@shows_keys = true}>"Keyboard shortcuts"</MenuItem>
  </Menu>
  if @is_opening { <OpenDialog on.close={@is_opening = false}/> }
  if @shows_keys {
    <dialog.Dialog aria-label="Keys" on.close={@shows_keys = false}>
      <h2>"Keyboard shortcuts"</h2>
      <shortcuts.Sheet commands={all_commands}/>
      <footer><button on.click={@shows_keys = false}>"Close"</button></footer>
    </dialog.Dialog>
  }
}

fn add_floor() {
  if desk.change(editing.add_floor) { attention.show_floor(desk.open_job.floor_count - 1) }
}

fn start(next: Job) {
  if desk.start_job(next) { show_opened() }
}

fn reopen(replaced: JobVersion) {
  if desk.reopen(replaced) { show_opened() }
}

action show_opened() {
  overlap if running

  next = desk.latest_job
  hand.pick_up(if next.parts.is_empty() { :wall } else { :plan })
  attention.show_screen(:planner)
  attention.show_floor(0)
  attention.show_delivery(next.deliveries[0].id)
  attention.choose_sheets(none)
  if await saving.is_saved() {
    toasts.show("Opened {next.name}. Undo brings back the job before it.")
  }
}

view OpenDialog(on.close) {
  var has_failed = false

  action open_file(file: File) {
    restart if running

    found = read_job((await Files.read_text(file)) else "")
    @has_failed = found is none
    start(found else return)
    await on.close()
  }

  <dialog.Dialog aria-label="Open a job" on.close={on.close()}>
    <h2>"Open a job"</h2>
    <uploads.DropZone class="empty" on.files={for file in value { open_file(file) }}>
      <p>"Drop a file that was saved from this page."</p>
      <uploads.FileButton
        accept=".json"
        multiple={false}
        on.files={for file in value { open_file(file) }}
      >
        "Choose a file"
      </uploads.FileButton>
    </uploads.DropZone>
    if @has_failed {
      <p class="danger" role="alert">"That isn't a job that this page can read."</p>
    }
    <footer><button on.click={on.close()}>"Cancel"</button></footer>
  </dialog.Dialog>
}
