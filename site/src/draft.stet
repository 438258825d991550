// What a drag would make of the job. It's neither saved nor a step for Undo until it's let go.
import ./planning
import ./rules/job { Job }
import ./rules/job_plan { JobPlan }

pub var job: Job? = none

// This lags behind the job.
pub var plan: JobPlan? = none

pub fn show(take next: Job) { @job = next }

pub fn drop() { (@job, @plan) = (none, none) }

// Routing takes longer than a frame, so it waits for the pointer to pause. A larger job would hold
// up the drag for longer, so it waits for a longer pause.
task plan_after_pause {
  run while @job is some(drafted)

  await sleep(60ms + 3ms * drafted.panes.size)
  @plan = JobPlan(drafted, planning.latest)
}
