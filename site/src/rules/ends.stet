// Where a carry begins and ends.
import ./clearance { Load, Pose, heading_along }
import ./geometry { grid }
import ./parts { Part, rack_depth, wall_thickness }

// A pane comes straight off the front of its rack, to the first point that gives it its side room.
pub fn lift_off(rack: Part, load: Load) -> Pose { alongside(rack, rack_depth / 2 + load.beside) }

// It's set down alongside its opening, or else end on to it if there's no room for that.
pub fn set_downs(opening: Part, load: Load) -> List<Pose> {
  gap = wall_thickness / 2 + load.beside
  end_on = Pose {
    ..alongside(opening, gap + load.tip(0).x),
    heading: heading_along(opening.facing),
  }

  [alongside(opening, gap), end_on]
}

fn alongside(part: Part, distance: Int) -> Pose {
  Pose {
    floor: part.floor,
    at: part.at.toward(part.facing, distance.round_up(grid)),
    heading: heading_along(part.facing.turned()),
  }
}
