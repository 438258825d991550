// The job that's open and its plan, and the one way to change them.
import widgets/toasts
import ./draft
import ./history
import ./planning
import ./rules/job { Job }
import ./rules/job_file { is_sound }
import ./rules/job_versions { JobVersion }
import ./rules/sent { first_disturbed }
import ./saving

// The job that a change starts from, which has no drag in it.
pub live latest_job = saving.latest.job()

// What the screens show, which during a drag is its draft.
pub live open_job = draft.job else @latest_job
pub live open_plan = draft.plan else planning.latest
pub live effect = draft.plan?.effect_since(planning.latest) else history.last_effect

// Makes a change as one step for Undo, and returns whether it's on show. If it would alter what a
// sent delivery's racks hold, or another tab has changed the job, this says so instead.
//
// A tab that has been busy may still have to take the change back. So whatever calls it done goes
// in `once_saved`, which is given the job as the change left it.
pub fn change(
  make_change: fn(edit Job),
  once_saved: (later nonblocking fn(Job))? = none,
) -> ignorable Bool {
  var next = copy @latest_job
  make_change(edit next)
  if first_disturbed(@latest_job, next) is some(at) {
    toasts.show(
      "Delivery {at + 1} has been sent, and that would change how its racks are loaded. Untick it first.",
      kind: :error,
    )
    return false
  }

  step_to(JobVersion(saving.latest.id, next), once_saved)
}

// As `change`, but for a version of any job, and with no check on the sent deliveries.
pub fn step_to(next: JobVersion, once_saved: (later nonblocking fn(Job))?) -> Bool {
  if next != saving.latest { history.record(saving.latest) }
  if not show_and_save(next) { return false }
  if once_saved is some(report) { saving.after_saving(next, report) }
  true
}

pub fn undo() { show_and_save(history.step_back(saving.latest)) }

pub fn redo() { show_and_save(history.step_forward(saving.latest)) }

fn show_and_save(next: JobVersion) -> ignorable Bool {
  draft.drop()
  is_different = next != saving.latest

  // Saving a job that couldn't be read back would lose all of it.
  if not is_sound(next.job()) { panic("a change left the job unsound") }
  before = planning.latest
  planning.reuse(before)
  if not saving.submit(next) { return false }
  if is_different {
    history.set_last_effect(planning.latest.effect_since(before))
  }

  true
}
