// The job that's open, its plan, and its history. The plan is worked out from the job alone, so
// Undo can't bring back a rack's position without its routes and its loading order.
import page
import storage
import extra/undo { History }
import widgets/toasts
import ./hearing
import ./rules/job { Job }
import ./rules/job_file { is_sound }
import ./rules/job_plan { Effect, JobPlan }
import ./rules/kept_jobs { KeptJob, after_switch, is_untouched, read_kept_job, read_kept_jobs }
import ./rules/school { sample_school }
import ./rules/sent { first_disturbed }

var sample_id = page.uuid()

live saved = storage.slot(
  "job",
  KeptJob(@sample_id, sample_school()),
  from_text: read_kept_job,
  on.outside_change: give_way(),
)

// The jobs that another has taken the place of, with the latest first. Undo doesn't outlast the
// tab.
live replaced = storage.slot("replaced jobs", List<KeptJob>(), from_text: read_kept_jobs)

// The changes that are on show but not yet saved, with the latest last. They wait here only while
// the tab is behind, until it knows that they'd overwrite nothing.
var waiting = List<KeptJob>()
var refusal_count = 0
live latest = @waiting.last() else @saved.value

// The plan from before the latest change, which saves planning the deliveries that it left alone.
var earlier_plan: JobPlan? = none
live saved_plan = JobPlan(@saved_job, @earlier_plan)
var history = History<KeptJob>.new(max_steps: 200)
var last_effect = Effect {}

// A drag shows its result as a draft, which is neither saved nor a step until it's let go.
var draft: Job? = none
var draft_plan: JobPlan? = none

pub live saved_job = @latest.job()
pub live open_job = @draft else @saved_job
pub live open_plan = @draft_plan else @saved_plan
pub live effect = @draft_plan?.effect_since(@saved_plan) else @last_effect
pub live can_undo = @history.can_undo()
pub live can_redo = @history.can_redo()
pub live earlier_jobs = @replaced.value.filter(it => it.id != @latest.id)
pub live is_unreadable = @saved.is_unreadable

// Routing takes longer than a frame, so it waits for the pointer to pause. A larger job would hold
// up the drag for longer, so it waits for a longer pause.
task plan_draft {
  restart on @draft

  await sleep(60ms + 3ms * @open_job.panes.size)
  @draft_plan = @draft.map(it => JobPlan(it, @saved_plan))
}

pub fn show_draft(take next: Job) { @draft = next }

pub fn drop_draft() { (@draft, @draft_plan) = (none, none) }

// Makes a change as one step for Undo. If it would alter what a sent delivery's racks hold, or
// another tab has changed the job, this says so and returns false. See `is_saved` too.
pub fn change(make_change: fn(edit Job)) -> ignorable Bool {
  var next = copy @saved_job
  make_change(edit next)
  if first_disturbed(@saved_job, next) is some(at) {
    toasts.show(
      "Delivery {at + 1} has been sent, and that would change how its racks are loaded. Untick it first.",
      kind: :error,
    )
    return false
  }

  step_to(KeptJob(@latest.id, next))
}

// A change that has been made may yet be refused, so wait for this before calling it done.
pub fn is_saved() -> Bool {
  count = @refusal_count
  while not @waiting.is_empty() { await sleep(10ms) }
  @refusal_count == count
}

fn step_to(next: KeptJob) -> Bool {
  if next != @latest { @history.record(@latest) }
  keep(next)
}

// Opens this as another job, even if it's just like one that's kept.
pub fn start_job(next: Job) -> Bool {
  is_open_already = next == @saved_job and is_untouched(next)
  step_to(KeptJob(if is_open_already { @latest.id } else { page.uuid() }, next))
}

// Another tab may have worked on it since the menu was drawn.
pub fn reopen(earlier: KeptJob) -> Bool {
  @replaced.read_again()
  step_to(@replaced.value.first_where(it => it.id == earlier.id) else earlier)
}

pub fn step_back() {
  var next = copy @latest
  @history.undo(edit next)
  keep(next)
}

pub fn step_forward() {
  var next = copy @latest
  @history.redo(edit next)
  keep(next)
}

// Even a change that alters nothing here is refused if it was meant for a job that's out of date.
fn keep(next: KeptJob) -> ignorable Bool {
  drop_draft()
  is_different = next != @latest

  // Saving a job that couldn't be read back would lose all of it.
  if not is_sound(next.job()) { panic("a change left the job unsound") }
  before = @saved_plan
  @earlier_plan = before
  @waiting.push(next)
  if hearing.is_behind() { save_once_caught_up() } else if not save_waiting() { return false }

  if is_different { @last_effect = @saved_plan.effect_since(before) }
  true
}

action save_once_caught_up() {
  restart if running

  await hearing.catch_up()
  save_waiting()
}

task save_on_leaving {
  loop {
    await Window.wait_for(["pagehide"])
    save_waiting()
  }
}

// Every save goes through here. It returns false if another tab got there first.
fn save_waiting() -> ignorable Bool {
  for next in copy @waiting {
    left = copy @saved.value
    @saved.read_again()
    @replaced.read_again()

    // Undo and Redo can switch jobs too, and their copy of the other one may be out of date.
    is_switch = next.id != left.id
    is_stale = is_switch and @replaced.value.any(it => it.id == next.id and it != next)
    if @saved.value != left or is_stale {
      give_way()
      return false
    }

    if is_switch { put_by(left, next) }
    if next != left { @saved.set(next) }
  }

  @waiting.clear()
  true
}

fn put_by(left: KeptJob, opened: KeptJob) {
  @replaced.change(jobs => jobs = after_switch(jobs, left, opened))
  if @replaced.has_failed and not is_untouched(left.job()) {
    toasts.show(
      "This browser couldn't keep {left.job().name}. Undo, and save it to a file.",
      kind: :error,
      duration: 0s,
    )
  }
}

// Another tab has changed the job, and an Undo here would erase that. So would what's waiting.
fn give_way() {
  @history.clear()
  @last_effect = Effect {}
  if @waiting.is_empty() { return }
  @waiting.clear()
  @refusal_count += 1
  toasts.show(
    "Another tab changed the job, so your change wasn't made. This is the job as it is now.",
    kind: :error,
  )
}
