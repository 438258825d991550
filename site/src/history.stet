// What this tab remembers of its own changes: the steps for Undo and Redo, and what the last did.
import extra/undo { History }
import ./rules/job_plan { Effect }
import ./rules/job_versions { JobVersion }

var steps = History<JobVersion>.new(max_steps: 200)
pub var last_effect = Effect {}

pub live can_undo = @steps.can_undo()
pub live can_redo = @steps.can_redo()

pub fn record(before: JobVersion) { @steps.record(before) }

pub fn step_back(take version: JobVersion) -> JobVersion {
  @steps.undo(edit version)
  version
}

pub fn step_forward(take version: JobVersion) -> JobVersion {
  @steps.redo(edit version)
  version
}

pub fn set_last_effect(take effect: Effect) { @last_effect = effect }

pub fn forget() {
  @steps.clear()
  @last_effect = Effect {}
}
