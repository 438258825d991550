// Saves the job in the browser, without overwriting what another tab has saved.
import page
import storage
import widgets/toasts
import ./hearing
import ./history
import ./replaced_jobs
import ./rules/job { Job }
import ./rules/job_versions { JobVersion, read_version }
import ./rules/school { sample_school }

var sample_id = page.uuid()

live stored = storage.slot(
  "job",
  JobVersion(@sample_id, sample_school()),
  from_text: read_version,
  on.outside_change: accept_other_tabs_job(),
)

// The changes that are on show but not yet saved, with the latest last. They wait here only while
// the tab is behind, until it knows that they'd overwrite nothing.
var waiting = List<JobVersion>()
var refusal_count = 0

// The job with all of this tab's changes, whether or not they're saved yet.
pub live latest = @waiting.last() else @stored.value
pub live is_unreadable = @stored.is_unreadable

// Makes this the latest version, and saves it as soon as that's safe. It returns false if it's
// refused at once. Even a version that alters nothing is refused if the job was out of date.
pub fn submit(next: JobVersion) -> Bool {
  @waiting.push(next)
  if not hearing.is_behind() { return save_waiting() }
  save_once_caught_up()
  true
}

// Calls `report` once all that's waiting has been saved, and never if it's refused.
pub action after_saving(version: JobVersion, report: later nonblocking fn(Job)) {
  overlap if running

  count = @refusal_count
  while not @waiting.is_empty() { await sleep(10ms) }
  if @refusal_count == count { report(version.job()) }
}

action save_once_caught_up() {
  restart if running

  await hearing.catch_up()
  save_waiting()
}

task save_on_leaving {
  loop {
    await Window.wait_for(["pagehide"])
    save_waiting()
  }
}

// Every save goes through here. It returns false if another tab got there first.
fn save_waiting() -> ignorable Bool {
  for next in copy @waiting {
    if would_overwrite_other_tab(next) {
      accept_other_tabs_job()
      return false
    }

    store(next)
  }

  @waiting.clear()
  true
}

fn would_overwrite_other_tab(next: JobVersion) -> Bool {
  last_heard = copy @stored.value
  @stored.read_again()
  replaced_jobs.read_again()

  // Undo and Redo can switch jobs too, and their version of the other one may be out of date.
  @stored.value != last_heard
    or (next.id != last_heard.id and replaced_jobs.has_another_version_of(next))
}

fn store(next: JobVersion) {
  before = copy @stored.value
  if next.id != before.id { replaced_jobs.record_switch(before, next) }
  if next != before { @stored.set(next) }
}

// Another tab has changed the job, and an Undo here would erase that. So would what's waiting.
fn accept_other_tabs_job() {
  history.forget()
  if @waiting.is_empty() { return }
  @waiting.clear()
  @refusal_count += 1
  toasts.show(
    "Another tab changed the job, so your change wasn't made. This is the job as it is now.",
    kind: :error,
  )
}
