// What the person is looking at. None of this is saved, or undone.
import ./desk
import ./rules/clearance { Pose }
import ./rules/plan { Carry }

var chosen_floor = 0
var chosen_mark: Text = "P10"

pub live floor = min(@chosen_floor, desk.open_job.floor_count - 1)
pub live carry: Carry? = desk.open_plan.carry(@chosen_mark)
pub live pinches = if @carry is some(carry) { desk.open_plan.pinches(carry) } else { [] }
pub live tightest = @pinches.min_by(pinch => pinch.spare())

// Where the chosen pane's outline is drawn.
pub live outline: Pose? = match @carry?.outcome {
  some(:clear(walk)) => walk.route.poses.get(@tightest?.step else 0)
  some(:blocked(blockage)) => blockage.stop
  else => none
}

pub fn show_floor(level: Int) { @chosen_floor = level }

pub fn choose_pane(mark: Str) {
  @chosen_mark = mark
  if @outline is some(pose) { show_floor(pose.floor) }
}
