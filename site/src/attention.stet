// What the person is looking at. None of this is saved, or undone.
import ./desk
import ./rules/clearance { Pose }
import ./rules/job { is_same_name }
import ./rules/plan { Carry }

pub table Screen | label: Str {
  planner        | "Plan"
  schedule       | "Schedule"
  loading        | "Loading sheets"
  floors         | "Floor sheets"
  settings       | "Settings"
}

pub var screen = Screen.planner
var chosen_floor = 0
var chosen_mark: Text = "P10"
var chosen_part: Int? = none
var chosen_step: Int? = none

pub live floor = min(@chosen_floor, desk.open_job.floor_count - 1)
pub live part = desk.open_job.parts.first_where(it => it.id == @chosen_part and it.is_on(@floor))
pub live carry: Carry? = desk.open_plan.carry(@chosen_mark)
pub live pinches = if @carry is some(carry) { desk.open_plan.pinches(carry) } else { [] }
pub live tightest = @pinches.min_by(pinch => pinch.spare())

pub live step = @chosen_step else @tightest?.step else 0

// Where the chosen pane's outline is drawn.
pub live outline: Pose? = match @carry?.outcome {
  some(:clear(walk)) => walk.route.poses.get(@step)
  some(:blocked(blockage)) => blockage.stop
  else => none
}

pub fn show_screen(chosen: Screen) { @screen = chosen }

pub fn show_carry(mark: Str) {
  show_screen(:planner)
  choose_pane(mark)
}

pub fn show_floor(level: Int) { @chosen_floor = level }

pub fn choose_pane(mark: Str) {
  @chosen_mark = mark
  @chosen_step = none
  follow_outline()
}

// An opening may take several panes, so each press on it goes on to the next.
pub fn choose_next_pane_for(opening: Str) {
  marks = desk.open_job.panes.filter(it => is_same_name(it.opening, opening)).map(it => it.mark)
  if marks.is_empty() { return }
  @chosen_mark = marks[((marks.find(@chosen_mark) else -1) + 1) % marks.size]
}

pub fn choose_part(id: Int?) { @chosen_part = id }

pub fn walk_to(new_step: Int) {
  @chosen_step = new_step
  follow_outline()
}

fn follow_outline() {
  if @outline is some(pose) { show_floor(pose.floor) }
}

// A step along one route means nothing on another.
task return_to_tightest {
  restart on @carry

  @chosen_step = none
}
