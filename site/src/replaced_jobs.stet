// The jobs that another has taken the place of, which the Job menu offers to reopen. Unlike Undo,
// they outlast the tab.
import storage
import widgets/toasts
import ./rules/job_versions { JobVersion, after_switch, is_untouched, read_versions }

live stored = storage.slot("replaced jobs", List<JobVersion>(), from_text: read_versions)

// The one that was left last comes first.
pub live all = @stored.value

pub fn read_again() { @stored.read_again() }

// This job as it was when it was last left, by any tab.
pub fn version_of(id: Str) -> JobVersion? { @all.first_where(it => it.id == id) }

pub fn has_another_version_of(version: JobVersion) -> Bool {
  @all.any(it => it.id == version.id and it != version)
}

pub fn record_switch(left: JobVersion, opened: JobVersion) {
  @stored.change(jobs => jobs = after_switch(jobs, left, opened))
  if @stored.has_failed and not is_untouched(left.job()) {
    toasts.show(
      "This browser couldn't keep {left.job().name}. Undo, and save it to a file.",
      kind: :error,
      duration: 0s,
    )
  }
}
