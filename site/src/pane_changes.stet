// The changes to the schedule that several screens offer.
import extra/sortable { Move }
import widgets/toasts
import ./desk
import ./rules/allotting
import ./rules/deliveries
import ./rules/job { Job }
import ./wording

pub fn set_rack(mark: Str, rack: Text?) {
  desk.change(job => {
    if edit job.panes.first_where(it => it.mark == mark) is some(pane) { pane.rack = rack }
  })
}

pub fn reorder(move: Move<Text>) { desk.change(job => job = reordered(job, move)) }

pub fn reordered(take job: Job, move: Move<Text>) -> Job {
  var moved = copy job.panes
  move.apply(edit moved, pane => pane.mark)
  if job.turn_of(move.id) is some(from) and moved.find(job.panes[from]) is some(to) {
    deliveries.move_pane(edit job, from, to)
  }

  job
}

pub fn place_unplaced() {
  desk.change(allotting.place_unplaced, once_saved: _ => report_placing(""))
}

pub fn place_all() {
  desk.change(allotting.place_all, once_saved: _ => report_placing(""))
}

pub fn plan_deliveries() {
  desk.change(allotting.plan_deliveries, once_saved: job => {
    report_placing("The job has {job.deliveries.size.with_noun("delivery", "deliveries")}. ")
  })
}

fn report_placing(preface: Str) {
  toasts.show(
    preface + wording.placing(desk.open_plan),
    kind: if desk.open_plan.unplaced_count() == 0 { :success } else { :warning },
  )
}
