// A version is a job as it was at one time, which is what the browser stores and Undo brings back.
// A job's versions share an id, since neither its name nor what it holds tells it from another. A
// file has no id, so opening one makes another job.
import codec
import format { Flat }
import json { Json }
import sha256
import ./job { Job }
import ./job_file { is_sound, read_job }
import ./school { sample_school }

pub const most_replaced = 10

pub data JobVersion is Json { key id: Text = "", contents: Flat<Job> }

pub fn JobVersion.new(id: Str, job: Job) -> JobVersion { JobVersion { id, contents: Flat(job) } }

pub fn JobVersion.job(self) -> read Job { @contents.value }

pub fn read_version(text: Str) -> JobVersion? {
  _ = try read_job(text)
  with_id(try json.try_decode<JobVersion>(text))
}

pub fn read_versions(text: Str) -> List<JobVersion>? {
  json.try_decode<List<JobVersion>>(text)?.filter(it => is_sound(it.job())).map(with_id)
}

// A job that was saved before there were ids gets the same one in every tab, and so does an exact
// copy of it among the replaced jobs.
fn with_id(version: JobVersion) -> JobVersion {
  if not version.id.is_empty() { return version }
  JobVersion { ..version, id: codec.hex(sha256.sha256(json.encode(version.job()))) }
}

// The Job menu can make such a job again, so it isn't listed among the replaced jobs.
pub fn is_untouched(job: Job) -> Bool { job == Job {} or job == sample_school() }

// The replaced jobs, with the latest first, once one job has been left for another.
pub fn after_switch(
  replaced: [JobVersion],
  left: JobVersion,
  opened: JobVersion,
) -> List<JobVersion> {
  require left.id != opened.id
  claim result.size <= most_replaced
  claim is_untouched(left.job()) or result.first() == left
  claim every version in result {
    version.id != opened.id and (version.id != left.id or version == left)
  }

  // No other job is lost while there's room for it.
  claim if result.size < most_replaced {
    every version in replaced {
      version.id == left.id or version.id == opened.id or result.has(version)
    }
  }

  var jobs = replaced.filter(it => it.id != left.id and it.id != opened.id)
  if not is_untouched(left.job()) { jobs.insert(0, left) }
  jobs.truncate(most_replaced)
  jobs
}
