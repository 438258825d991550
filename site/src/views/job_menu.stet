// What can be done to the job as a whole. Undo takes back any of it, so nothing here asks first.
import browser
import icons { Icon }
import json
import uploads
import widgets/dialog
import widgets/menus { Menu, MenuItem }
import widgets/shortcuts
import ../attention
import ../commands
import ../desk
import ../rules/editing
import ../rules/job { Job, floor_names }
import ../rules/job_file { read_job }
import ../rules/school { sample_school }
import ../switching

const all_commands = commands.anywhere + commands.on_the_drawing

pub view JobMenu() {
  var is_opening = false
  var shows_keys = false

  <Menu class="ghost">
    view label() { "Job" <Icon name={icons.chevron_down}/> }
    <MenuItem disabled={desk.open_job.floor_count == floor_names.size} on.click={add_floor()}>
      "Add a floor"
    </MenuItem>
    <MenuItem
      disabled={desk.open_job.floor_count == 1}
      on.click={desk.change(editing.remove_top_floor)}
    >
      "Remove the top floor"
    </MenuItem>
    <hr/>
    <MenuItem on.click={Files.download(File([json.encode(desk.latest_job)], "glass-plan.json"))}>
      "Save to a file"
    </MenuItem>
    <MenuItem on.click={@is_opening = true}>"Open a file…"</MenuItem>
    <MenuItem on.click={switching.start(Job {})}>"Start a blank job"</MenuItem>
    <MenuItem on.click={switching.start(sample_school())}>"Load the sample school"</MenuItem>
    for at, replaced in switching.offered key at {
      <MenuItem on.click={switching.reopen(replaced)}>
        "Reopen {replaced.job().name}, with {replaced.job().panes.size.with_noun("pane")}"
      </MenuItem>
    }
    <hr/>
    <MenuItem on.click={@shows_keys = true}>"Keyboard shortcuts"</MenuItem>
  </Menu>
  if @is_opening { <OpenDialog on.close={@is_opening = false}/> }
  if @shows_keys {
    <dialog.Dialog aria-label="Keys" on.close={@shows_keys = false}>
      <h2>"Keyboard shortcuts"</h2>
      <shortcuts.Sheet commands={all_commands}/>
      <footer><button on.click={@shows_keys = false}>"Close"</button></footer>
    </dialog.Dialog>
  }
}

fn add_floor() {
  if desk.change(editing.add_floor) { attention.show_floor(desk.open_job.floor_count - 1) }
}

view OpenDialog(on.close) {
  var has_failed = false

  action open_file(file: File) {
    restart if running

    found = read_job((await Files.read_text(file)) else "")
    @has_failed = found is none
    switching.start(found else return)
    await on.close()
  }

  <dialog.Dialog aria-label="Open a job" on.close={on.close()}>
    <h2>"Open a job"</h2>
    <uploads.DropZone class="empty" on.files={for file in value { open_file(file) }}>
      <p>"Drop a file that was saved from this page."</p>
      <uploads.FileButton
        accept=".json"
        multiple={false}
        on.files={for file in value { open_file(file) }}
      >
        "Choose a file"
      </uploads.FileButton>
    </uploads.DropZone>
    if @has_failed {
      <p class="danger" role="alert">"That isn't a job that this page can read."</p>
    }
    <footer><button on.click={on.close()}>"Cancel"</button></footer>
  </dialog.Dialog>
}
