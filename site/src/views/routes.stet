// Routes and panes, for drawing over a floor.
import ../rules/clearance { Load, Pose, headings }
import ../rules/geometry { Point }
import ../rules/plan { Carry }

// The parts of a route that are on this floor, with a point wherever it changes direction.
pub fn line_of(poses: [Pose], floor: Int) -> Text {
  var legs = List<List<Point>>()
  for step, pose in poses {
    if pose.floor != floor { continue }
    if step == 0 or poses[step - 1].floor != floor { legs.push([pose.at]) }
    extend(edit legs[legs.size - 1], pose.at)
  }

  legs.map(points => "M" + points.map(it => "{it.x} {it.y}").join("L")).join("")
}

fn extend(edit points: List<Point>, next: Point) {
  last = points[points.size - 1]
  if next == last { return }
  if points.size > 1 and bearing(points[points.size - 2], last) == bearing(last, next) {
    points.pop()
  }

  points.push(next)
}

fn bearing(from: Point, to: Point) -> (Int, Int) {
  ((to.x - from.x).sign(), (to.y - from.y).sign())
}

pub view AllRoutes(carries: [Carry], floor: Int) {
  clear = carries.filter(carry => not carry.is_blocked())

  <path class="faint" d={clear.map(carry => line_of(carry.poses(), floor)).join("")}/>
  for carry in carries key carry.turn {
    :blocked(blockage) = carry.outcome else continue
    <path class="blocked" d={line_of(blockage.way, floor)}/>
    if blockage.stop.floor == floor {
      <g class="stop" transform="translate({blockage.stop.at.x} {blockage.stop.at.y})">
        <circle r="260"/>
        <path d="M-150 0H150"/>
      </g>
    }
  }
}

pub view Trace(carry: Carry, floor: Int) {
  <path class="trace" class.stopped={carry.is_blocked()} d={line_of(carry.poses(), floor)}/>
  if carry.poses().last() is some(end) and end.floor == floor {
    <circle class="arrival" class.stopped={carry.is_blocked()} cx={end.at.x} cy={end.at.y} r="150"/>
  }
}

// The glass, with the room that it needs round it.
pub view PaneOutline(load: Load, pose: Pose, is_stopped: Bool = false, is_ghost: Bool = false) {
  half = load.length / 2

  <g
    class={if is_ghost { "ghost" } else { "outline" }}
    class.stopped={is_stopped}
    transform="translate({pose.at.x} {pose.at.y}) rotate({F64(pose.heading) * 180.0 / F64(headings)})"
  >
    <rect
      x={-half - load.beside}
      y={-load.beside}
      width={load.length + 2 * load.beside}
      height={2 * load.beside}
      rx={load.beside}
    />
    <path d="M{-half} 0H{half}"/>
  </g>
}
