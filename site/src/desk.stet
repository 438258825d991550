// The job that's open, its plan, and its history. The plan is worked out from the job alone, so
// Undo can't bring back a rack's position without its routes and its loading order.
import json
import storage
import extra/undo { History }
import widgets/toasts
import ./rules/job { Job }
import ./rules/job_file { is_sound, read_job }
import ./rules/job_plan { Effect, JobPlan }
import ./rules/school { sample_school }
import ./rules/sent { first_disturbed }

live saved =
  storage.slot("job", sample_school(), from_text: read_job, on.outside_change: forget_history())

// The jobs that another has taken the place of, with the latest first. Undo doesn't outlast the
// tab.
live replaced = storage.slot("replaced jobs", List<Job>(), from_text: read_jobs)
const most_replaced = 10

// The plan from before the latest change, which saves planning the deliveries that it left alone.
var earlier_plan: JobPlan? = none
live saved_plan = JobPlan(@saved.value, @earlier_plan)
var history = History<Job>.new(max_steps: 200)
var last_effect = Effect {}

// A drag shows its result as a draft, which is neither saved nor a step until it's let go.
var draft: Job? = none
var draft_plan: JobPlan? = none

pub live saved_job = @saved.value
pub live open_job = @draft else @saved.value
pub live open_plan = @draft_plan else @saved_plan
pub live effect = @draft_plan?.effect_since(@saved_plan) else @last_effect
pub live can_undo = @history.can_undo()
pub live can_redo = @history.can_redo()
pub live earlier_jobs = @replaced.value.filter(it => it != @saved.value)
pub live is_unreadable = @saved.is_unreadable

// Routing takes longer than a frame, so it waits for the pointer to pause. A larger job would hold
// up the drag for longer, so it waits for a longer pause.
task plan_draft {
  restart on @draft

  await sleep(60ms + 3ms * @open_job.panes.size)
  @draft_plan = @draft.map(it => JobPlan(it, @saved_plan))
}

pub fn show_draft(take next: Job) { @draft = next }

pub fn drop_draft() { (@draft, @draft_plan) = (none, none) }

// Makes a change as one step for Undo. If it would alter what a sent delivery's racks hold, this
// says so and returns false.
pub fn change(make_change: fn(edit Job)) -> ignorable Bool {
  var next = copy @saved.value
  make_change(edit next)
  if first_disturbed(@saved.value, next) is some(at) {
    toasts.show(
      "Delivery {at + 1} has been sent, and that would change how its racks are loaded. Untick it first.",
      kind: :error,
    )
    return false
  }

  step_to(next)
  true
}

fn step_to(next: Job) {
  if next != @saved.value { @history.record(@saved.value) }
  keep(next)
}

pub fn replace_job(next: Job) {
  leaving = @saved.value
  if leaving != Job {} and leaving != sample_school() {
    @replaced.change(jobs => {
      jobs.retain(it => it != leaving)
      jobs.insert(0, leaving)
      jobs.truncate(most_replaced)
    })
  }

  step_to(next)
}

fn read_jobs(text: Str) -> List<Job>? { json.try_decode<List<Job>>(text)?.filter(is_sound) }

pub fn step_back() {
  var next = copy @saved.value
  @history.undo(edit next)
  keep(next)
}

pub fn step_forward() {
  var next = copy @saved.value
  @history.redo(edit next)
  keep(next)
}

fn keep(next: Job) {
  drop_draft()
  if next == @saved.value { return }

  // Saving a job that couldn't be read back would lose all of it.
  if not is_sound(next) { panic("a change left the job unsound") }
  before = @saved_plan
  @earlier_plan = before
  @saved.set(next)
  @last_effect = @saved_plan.effect_since(before)
}

// Another tab has changed the job, and an Undo here would erase that.
fn forget_history() {
  @history.clear()
  @last_effect = Effect {}
}
