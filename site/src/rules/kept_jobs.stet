// Jobs as the browser keeps them. Each has an id that lasts through its changes, since neither its
// name nor what it holds tells it from another. A file has no id, so opening one makes another job.
import codec
import format { Flat }
import json { Json }
import sha256
import ./job { Job }
import ./job_file { is_sound, read_job }
import ./school { sample_school }

pub const most_replaced = 10

pub data KeptJob is Json { key id: Text = "", contents: Flat<Job> }

pub fn KeptJob.new(id: Str, job: Job) -> KeptJob { KeptJob { id, contents: Flat(job) } }

pub fn KeptJob.job(self) -> read Job { @contents.value }

pub fn read_kept_job(text: Str) -> KeptJob? {
  _ = try read_job(text)
  with_id(try json.try_decode<KeptJob>(text))
}

pub fn read_kept_jobs(text: Str) -> List<KeptJob>? {
  json.try_decode<List<KeptJob>>(text)?.filter(it => is_sound(it.job())).map(with_id)
}

// A job that was saved before there were ids gets the same one in every tab, and so does an exact
// copy of it among the replaced jobs.
fn with_id(kept: KeptJob) -> KeptJob {
  if not kept.id.is_empty() { return kept }
  KeptJob { ..kept, id: codec.hex(sha256.sha256(json.encode(kept.job()))) }
}

// The Job menu can make such a job again, so it isn't kept.
pub fn is_untouched(job: Job) -> Bool { job == Job {} or job == sample_school() }

// The replaced jobs, with the latest first, once one job has been left for another.
pub fn after_switch(replaced: [KeptJob], left: KeptJob, opened: KeptJob) -> List<KeptJob> {
  require left.id != opened.id
  claim result.size <= most_replaced
  claim is_untouched(left.job()) or result.first() == left
  claim every kept in result {
    kept.id != opened.id and (kept.id != left.id or kept == left)
  }

  // No other job is lost while there's room for it.
  claim if result.size < most_replaced {
    every kept in replaced {
      kept.id == left.id or kept.id == opened.id or result.has(kept)
    }
  }

  var jobs = replaced.filter(it => it.id != left.id and it.id != opened.id)
  if not is_untouched(left.job()) { jobs.insert(0, left) }
  jobs.truncate(most_replaced)
  jobs
}
