import ./geometry { Point }
import ./hut { glass, rack_id }
import ./loading { Rack }
import ./school { sample_school }
import ./sketch { put }

test "the sample has one blocked pane and one unplaced, and the rest are clear" {
  plan = Plan(sample_school())
  expect plan.carries.filter(it => it.is_blocked()).map(it => it.pane.mark) == ["P07"]
  expect plan.carries.filter(it => it.outcome is :unplaced(_)).map(it => it.pane.mark) == ["P16"]
  expect plan.carries.count(it => it.outcome is :clear(_)) == 20
}

test "the same pane takes a second person if its route has stairs" {
  panes: List<Pane> = [
    glass("P1", 1000, 1000),
    glass("P2", 1000, 1000, opening: "2"),
    glass("P3", 1000, 1000, opening: "9"),
  ]
  plan = Plan(Job { ..hut.tall_hut(), panes })
  expect plan.carries[0].crew == :people(1) and plan.carries[1].crew == :people(2)
  expect plan.carries[2].outcome is :no_opening
}

test "a change's effect is the extra walking, and the routes that it blocks or clears" {
  var job = Job { ..hut.hut(), panes: [glass("P1", 1000, 1000), glass("P2", 1000, 1000)] }
  start = Plan(job)
  job.parts[rack_id].at = Point { x: 5000, y: 14_000 }
  expect Plan(job).effect_since(start) == Effect { extra_dm: 20 }
  put(edit job, 0, 5000, 8500, :north, :rack(Rack { letter: "B" }))
  expect Plan(job).effect_since(start) == Effect { now_blocked: ["P1", "P2"] }
  expect start.effect_since(Plan(job)) == Effect { now_clear: ["P1", "P2"] }
}

// This shares nothing with the check but the obstacles. It places the real glass by trigonometry.
test "all along the sample's routes, the glass has its side room" {
  plan = Plan(sample_school())
  carry = plan.carries[each(0, 7, 9, 18)]
  poses = carry.poses()
  expect poses.size > 20
  for step in 1..poses.size {
    solid = plan.obstacles.filter(it => it.floor == poses[step].floor and it.headroom == 0)
    for point in points_of_glass(poses[step - 1], poses[step], carry.pane.long_edge()) {
      expect solid.all(it => it.rect.distance_to(point) >= 149.0)
    }
  }
}

// Points all along the pane, halfway through a step.
fn points_of_glass(from: Pose, to: Pose, length: Int) -> List<Point> {
  turn = (to.heading - from.heading + 24) % 16 - 8
  angle = ((F64(from.heading) + F64(turn) / 2.0) * 11.25).to_radians()
  List.filled_by(11, tenth => {
    along = F64(length * (tenth - 5)) / 10.0
    Point {
      x: (from.at.x + to.at.x) / 2 + (along * angle.cos()).round().to_int_clamped(),
      y: (from.at.y + to.at.y) / 2 + (along * angle.sin()).round().to_int_clamped(),
    }
  })
}

test "the largest sheet, with the most floors, gives the same walks" {
  set_time_limit(120s)
  large = Plan(Job { ..sample_school(), width_m: 100, depth_m: 100, floor_count: 4 })
  expect large.carries.map(it => it.distance_dm())
    == Plan(sample_school()).carries.map(it => it.distance_dm())
}

test "in an alcove, a long pane is set down end on, and a short one alongside" {
  var job = Job { ..hut.hut(), panes: [glass("P1", 2000, 500), glass("P2", 500, 500)] }
  for x in [4250, 5750] { put(edit job, 0, x, 1000, :south, :wall(2000)) }
  expect Plan(job).carries.filter_map(it => it.poses().last()) == [
    Pose { floor: 0, at: Point { x: 5000, y: 2500 }, heading: 8 },
    Pose { floor: 0, at: Point { x: 5000, y: 1500 }, heading: 0 },
  ]
}
