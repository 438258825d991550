// The plan of the latest job. It's worked out from the job alone, so Undo can't bring back a rack's
// position without its routes and its loading order.
import ./rules/job_plan { JobPlan }
import ./saving

var reusable: JobPlan? = none

live job = saving.latest.job()
pub live latest = JobPlan(@job, @reusable)

// Given the plan from before a change, this saves planning the deliveries that it leaves alone.
pub fn reuse(plan: JobPlan) { @reusable = plan }
