// Leaves the open job for another. When that's saved, the one that was left joins the replaced
// jobs, as it does if Undo or Redo switches them.
import page
import widgets/toasts
import ./attention
import ./desk
import ./hand
import ./replaced_jobs
import ./rules/job { Job }
import ./rules/job_versions { JobVersion, is_untouched }
import ./saving

pub live offered = replaced_jobs.all.filter(it => it.id != saving.latest.id)

// Opens this as another job, even if it's just like one of the replaced jobs.
pub fn start(next: Job) {
  is_open_already = next == desk.latest_job and is_untouched(next)
  switch_to(JobVersion(if is_open_already { saving.latest.id } else { page.uuid() }, next))
}

// Another tab may have worked on it since the menu was drawn.
pub fn reopen(replaced: JobVersion) {
  replaced_jobs.read_again()
  switch_to(replaced_jobs.version_of(replaced.id) else replaced)
}

fn switch_to(next: JobVersion) {
  if not desk.step_to(next, once_saved: report_opened) { return }
  hand.pick_up(if next.job().parts.is_empty() { :wall } else { :plan })
  attention.show_screen(:planner)
  attention.show_floor(0)
  attention.show_delivery(next.job().deliveries[0].id)
  attention.choose_sheets(none)
}

fn report_opened(job: Job) {
  toasts.show("Opened {job.name}. Undo brings back the job before it.")
}
