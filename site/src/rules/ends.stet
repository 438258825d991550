// Where a carry begins and ends.
import ./clearance { Load, Pose, heading_along, headings }
import ./geometry { grid }
import ./parts { Part, rack_depth, wall_thickness }

// The pane's middle is straight in front of the part's, at this distance or less than a step more.
spec fn is_in_front(pose: Pose, part: Part, distance: Int) -> Bool {
  pose.floor == part.floor
    and part.aside(pose.at) == 0
    and distance <= part.ahead(pose.at) < distance + grid
}

spec fn is_alongside(pose: Pose, part: Part) -> Bool {
  pose.heading == (if part.facing is :north | :south { 0 } else { headings / 2 })
}

pub spec fn is_end_on(pose: Pose, part: Part) -> Bool {
  pose.heading == (if part.facing is :east | :west { 0 } else { headings / 2 })
}

// A pane comes straight off the front of its rack, to the first point that gives it its side room.
pub fn lift_off(rack: Part, load: Load) -> Pose {
  claim is_in_front(result, rack, rack_depth / 2 + load.beside) and is_alongside(result, rack)

  alongside(rack, rack_depth / 2 + load.beside)
}

// It's set down alongside its opening, or else end on to it if there's no room for that.
pub fn set_downs(opening: Part, load: Load) -> List<Pose> {
  spec nearest = wall_thickness / 2 + load.beside
  claim result.size == 2
  claim is_alongside(result[0], opening) and is_in_front(result[0], opening, nearest)
  claim is_end_on(result[1], opening) and is_in_front(result[1], opening, nearest + load.tip(0).x)

  gap = wall_thickness / 2 + load.beside
  end_on = Pose {
    ..alongside(opening, gap + load.tip(0).x),
    heading: heading_along(opening.facing),
  }

  [alongside(opening, gap), end_on]
}

fn alongside(part: Part, distance: Int) -> Pose {
  Pose {
    floor: part.floor,
    at: part.at.toward(part.facing, distance.round_up(grid)),
    heading: heading_along(part.facing.turned()),
  }
}
