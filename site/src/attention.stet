// What the person is looking at. None of this is saved, or undone.
import ./desk
import ./rules/clearance { Pose }
import ./rules/job { is_same_name }
import ./rules/job_plan { DeliveryPlan }
import ./rules/pinches { tightest_of }
import ./rules/plan { Carry }

pub table Screen | label: Str {
  planner        | "Plan"
  schedule       | "Schedule"
  loading        | "Loading sheets"
  floors         | "Floor sheets"
  settings       | "Settings"
}

pub var screen = Screen.planner
var chosen_floor = 0

// The id of the delivery that Plan shows, or none if it's to be the chosen pane's.
var chosen_delivery: Int? = 0

// The id of the one delivery whose sheets are wanted.
var chosen_sheets: Int? = none
var chosen_mark: Text = "P10"
var chosen_part: Int? = none
var chosen_step: Int? = none

// What the fitting order is to bring into view. It counts the requests, so that one can be
// repeated.
pub data Sought { is_heading: Bool = false, requests: Int = 0 }
pub var sought = Sought {}

pub live floor = min(@chosen_floor, desk.open_job.floor_count - 1)

live wanted_delivery = @chosen_delivery else desk.open_plan.delivery_of(@chosen_mark)?.delivery.id

pub live shown: DeliveryPlan = desk.open_plan.deliveries.first_where(
  it => it.delivery.id == @wanted_delivery
) else desk.open_plan.deliveries[0]

// The building and that delivery's racks. In a drag, these run ahead of its plan.
pub live parts = desk.open_job.parts_for(@shown.delivery.id)
pub live part = @parts.first_where(it => it.id == @chosen_part and it.is_on(@floor))
pub live carry: Carry? = @shown.plan.carry(@chosen_mark)
pub live pinches = if @carry is some(carry) { @shown.plan.pinches(carry) } else { [] }
pub live tightest = tightest_of(@pinches)

// If that delivery has gone, it's all of them again.
pub live sheets_for: Int? = desk.open_job.deliveries.first_where(it => it.id == @chosen_sheets)?.id

pub live on_sheets =
  desk.open_plan.deliveries.filter(it => @sheets_for is none or it.delivery.id == @sheets_for)

pub live step = @chosen_step else @tightest?.step else 0

// Where the chosen pane's outline is drawn.
pub live outline: Pose? = match @carry?.outcome {
  some(:clear(walk)) => walk.route.poses.get(@step)
  some(:blocked(blockage)) => blockage.stop
  else => none
}

pub fn show_screen(chosen: Screen) { @screen = chosen }

pub fn show_carry(mark: Str) {
  show_screen(:planner)
  choose_pane(mark)
}

pub fn show_floor(level: Int) { @chosen_floor = level }

pub fn show_delivery(id: Int) { (@chosen_delivery, @sought.is_heading) = (id, false) }

// Shows the delivery, and its heading in the fitting order too.
pub fn pick_delivery(id: Int) {
  show_delivery(id)
  @sought = Sought { is_heading: true, requests: @sought.requests + 1 }
}

fn set_pane(mark: Str) {
  (@chosen_mark, @chosen_delivery) = (mark, none)
  @sought = Sought { requests: @sought.requests + 1 }
}

pub fn choose_sheets(id: Int?) { @chosen_sheets = id }

pub fn choose_pane(mark: Str) {
  set_pane(mark)
  @chosen_step = none
  follow_outline()
}

// An opening may take several panes, so each press on it goes on to the next. The first press keeps
// to the delivery that's on show, if that has any.
pub fn choose_next_pane_for(opening: Str) {
  marks = desk.open_job.panes.filter(it => is_same_name(it.opening, opening)).map(it => it.mark)
  if marks.is_empty() { return }
  next = match marks.find_where(it => it == @carry?.pane.mark) {
    some(at) => (at + 1) % marks.size
    none => marks.find_where(it => @shown.plan.carry(it) is not none) else 0
  }

  set_pane(marks[next])
}

pub fn choose_part(id: Int?) { @chosen_part = id }

pub fn walk_to(new_step: Int) {
  @chosen_step = new_step
  follow_outline()
}

fn follow_outline() {
  if @outline is some(pose) { show_floor(pose.floor) }
}

// A step along one route means nothing on another.
task return_to_tightest {
  restart on @carry

  @chosen_step = none
}
