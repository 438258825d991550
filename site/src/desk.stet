// The job that's open, and its plan.
import storage
import ./rules/job_file { read_job }
import ./rules/plan { Plan }
import ./rules/school { sample_school }

live saved = storage.slot("job", sample_school(), from_text: read_job)

pub live open_job = @saved.value
pub live open_plan = Plan(@saved.value)
