// The changes to the deliveries that the page offers. A delivery is known here by its id, since
// another tab may have changed its position since it was drawn.
import ./attention
import ./desk
import ./rules/deliveries

pub fn start_from(mark: Str) {
  desk.change(job => deliveries.start_at(edit job, job.turn_of(mark) else return))
  attention.choose_pane(mark)
}

// If the delivery was on show, the one that it has joined is shown in its place.
pub fn join(id: Int) {
  at = desk.latest_job.position_of(id) else return
  if not deliveries.can_join(desk.latest_job, at) { return }
  if attention.shown.delivery.id == id {
    attention.show_delivery(desk.latest_job.deliveries[at - 1].id)
  }

  desk.change(job => deliveries.join_to_previous(edit job, at))
}

pub fn set_due(id: Int, due: Str) {
  desk.change(job => job.deliveries[job.position_of(id) else return].due = due)
}

pub fn set_sent(id: Int, is_sent: Bool) {
  desk.change(job => job.deliveries[job.position_of(id) else return].is_sent = is_sent)
}
