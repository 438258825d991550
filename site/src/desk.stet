// The job that's open, its plan, and its history. The plan is worked out from the job alone, so
// Undo can't bring back a rack's position without its routes and its loading order.
import page
import storage
import extra/undo { History }
import widgets/toasts
import ./rules/job { Job }
import ./rules/job_file { is_sound }
import ./rules/job_plan { Effect, JobPlan }
import ./rules/kept_jobs { KeptJob, after_switch, is_untouched, read_kept_job, read_kept_jobs }
import ./rules/school { sample_school }
import ./rules/sent { first_disturbed }

var sample_id = page.uuid()

live saved = storage.slot(
  "job",
  KeptJob(@sample_id, sample_school()),
  from_text: read_kept_job,
  on.outside_change: forget_history(),
)

// The jobs that another has taken the place of, with the latest first. Undo doesn't outlast the
// tab.
live replaced = storage.slot("replaced jobs", List<KeptJob>(), from_text: read_kept_jobs)

// The plan from before the latest change, which saves planning the deliveries that it left alone.
var earlier_plan: JobPlan? = none
live saved_plan = JobPlan(@saved_job, @earlier_plan)
var history = History<KeptJob>.new(max_steps: 200)
var last_effect = Effect {}

// A drag shows its result as a draft, which is neither saved nor a step until it's let go.
var draft: Job? = none
var draft_plan: JobPlan? = none

pub live saved_job = @saved.value.job()
pub live open_job = @draft else @saved_job
pub live open_plan = @draft_plan else @saved_plan
pub live effect = @draft_plan?.effect_since(@saved_plan) else @last_effect
pub live can_undo = @history.can_undo()
pub live can_redo = @history.can_redo()
pub live earlier_jobs = @replaced.value.filter(it => it.id != @saved.value.id)
pub live is_unreadable = @saved.is_unreadable

// Routing takes longer than a frame, so it waits for the pointer to pause. A larger job would hold
// up the drag for longer, so it waits for a longer pause.
task plan_draft {
  restart on @draft

  await sleep(60ms + 3ms * @open_job.panes.size)
  @draft_plan = @draft.map(it => JobPlan(it, @saved_plan))
}

pub fn show_draft(take next: Job) { @draft = next }

pub fn drop_draft() { (@draft, @draft_plan) = (none, none) }

// Makes a change as one step for Undo. If it would alter what a sent delivery's racks hold, this
// says so and returns false.
pub fn change(make_change: fn(edit Job)) -> ignorable Bool {
  var next = copy @saved_job
  make_change(edit next)
  if first_disturbed(@saved_job, next) is some(at) {
    toasts.show(
      "Delivery {at + 1} has been sent, and that would change how its racks are loaded. Untick it first.",
      kind: :error,
    )
    return false
  }

  step_to(KeptJob(@saved.value.id, next))
  true
}

fn step_to(next: KeptJob) {
  if next != @saved.value { @history.record(@saved.value) }
  keep(next)
}

// Opens this as another job, even if it's just like one that's kept.
pub fn start_job(next: Job) {
  is_open_already = next == @saved_job and is_untouched(next)
  step_to(KeptJob(if is_open_already { @saved.value.id } else { page.uuid() }, next))
}

pub fn reopen(earlier: KeptJob) { step_to(earlier) }

pub fn step_back() {
  var next = copy @saved.value
  @history.undo(edit next)
  keep(next)
}

pub fn step_forward() {
  var next = copy @saved.value
  @history.redo(edit next)
  keep(next)
}

fn keep(next: KeptJob) {
  drop_draft()
  if next == @saved.value { return }

  // Saving a job that couldn't be read back would lose all of it.
  if not is_sound(next.job()) { panic("a change left the job unsound") }
  before = @saved_plan
  @earlier_plan = before
  save(next)
  @last_effect = @saved_plan.effect_since(before)
}

// Undo and Redo can switch jobs too, so it's here that the one that's left is put by.
fn save(next: KeptJob) {
  left = copy @saved.value
  if next.id != left.id {
    @replaced.change(jobs => jobs = after_switch(jobs, left, next))
  }

  @saved.set(next)
}

// Another tab has changed the job, and an Undo here would erase that.
fn forget_history() {
  @history.clear()
  @last_effect = Effect {}
}
