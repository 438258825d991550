import ../wording
import ./clearance { Heading }
import ./distance { walk_dm }
import ./geometry { Facing }
import ./hut { door_id, rack_id }
import ./loading { Rack }
import ./obstacles { obstacles_of }
import ./parts { Door }
import ./router { Router }
import ./sketch { put }

const load = Load { length: 2000, height: 1500, beside: 250 }

fn route_to(job: Job, opening: Str) -> List<Pose> {
  var router = Router(job)
  target = job.opening_part(opening) else panic("the hut has it")
  router.route(load, job.parts[rack_id], target)?.poses else []
}

fn pinches_to(job: Job, opening: Str, poses: [Pose]) -> List<Pinch> {
  target = job.opening_part(opening) else panic("the hut has it")
  pinches_along(job, obstacles_of(job), load, poses, job.parts[rack_id], target)
}

fn summary(job: Job, opening: Str) -> List<Text> {
  poses = route_to(job, opening)
  pinches_to(job, opening, poses).map(pinch => match pinch.place {
    :through(part) => "{part.title()} at {poses[pinch.step].at.y}: {pinch.spare_beside}, {pinch.spare_above else -1}"
    :turn(_) => "turn"
    :gap(_, _) => "gap"
  })
}

test "a walk is its length on the plan, and 3 m more for a flight" {
  expect walk_dm(route_to(hut.hut(), "1")) == 108
  expect walk_dm(route_to(hut.tall_hut(), "2")) == 138
}

// The flight is tighter at its ends than at its sides: 3000 / 2 - 1006 - 250 is 244.
test "a door's and a flight's spare room is what their sizes leave" {
  expect summary(hut.tall_hut(), "2")
    == ["Door D1 at 9000: 200, 550", "Stairs S1 at 6500: 244, 100"]
}

test "a corner is a pinch, but a door that's only passed by isn't" {
  var job = hut.hut()
  job.parts[door_id].shape = :door(Door { number: "D1", width: 1800 })
  put(edit job, 0, 1000, 5000, :east, :wall(8000))
  put(edit job, 0, 11_000, 5000, :east, :door(Door { number: "D2" }))
  found = summary(job, "1")
  expect found[0].starts_with("Door D1") and found.size > 1 and found[1..].all(it => it == "turn")
}

fn tightest(job: Job, poses: [Pose], opening: Str = "1") -> Text? {
  pinches_to(job, opening, poses).min_by(it => it.spare()).map(wording.room_at)
}

fn straight(
  x: Int,
  y: Int,
  facing: Facing,
  mm: Int,
  heading: Heading,
  floor: Int = 0,
) -> List<Pose> {
  List.filled_by(mm / 250 + 1, step => {
    Pose { floor, at: Point { x, y }.toward(facing, 250 * step), heading }
  })
}

// The hut's door leaves 200 mm, and so does a rack that ends 450 mm from the route.
test "a door is named on a tie, and a gap once it's a millimeter tighter" {
  (length, expected) =
    each((2600, "Door D1, with 200 mm to spare."), (2602, "Gap by Rack B, with 199 mm to spare."))
  var job = hut.hut()
  put(edit job, 0, 6750, 5000, :south, :rack(Rack { letter: "B", length }))
  expect tightest(job, route_to(hut.hut(), "1")) == expected
}

test "a rack that narrows a doorway is named with the door" {
  var job = hut.hut()
  put(edit job, 0, 6750, 9000, :south, :rack(Rack { letter: "B", length: 2800 }))
  expect tightest(job, route_to(hut.hut(), "1")) == "Door D1, beside Rack B, with 100 mm to spare."
}

test "headroom counts at a door that the pane only reaches into" {
  var job = hut.hut()
  job.parts[door_id].shape = :door(Door { number: "D1", height: 1530 })
  poses = straight(5000, 4000, :south, 4000, 8) + straight(5000, 7750, :north, 3750, 8)
  expect tightest(job, poses) == "Door D1, with 30 mm to spare overhead."
}

test "a gap counts even while the pane is being set down" {
  (y, meters) = each((2500, "1.5"), (2250, "1.3"))
  var job = hut.hut()
  put(edit job, 0, 1000, y, :east, :wall(3500))
  expect tightest(job, straight(5000, 11_250, :north, 9750, 8))
    == "Gap by the wall {meters} m south of opening 1, with 175 mm to spare."
}

// The pane ends 425 mm from its opening's wall, and 2919 mm from the west one.
test "while it's set down, a wall counts only if it stands out from the opening's" {
  (length, spare) = each((1000, 2669), (1250, 204))
  var job = hut.hut()
  put(edit job, 0, 3500, 0, :south, :wall(length))
  expect tightest(job, straight(5000, 3000, :north, 1500, 0))?.ends_with(" {spare} mm to spare.")
    == true
}

// Setting down reaches 1750 mm back from the end.
test "the opening's wall counts for a pane that runs along it before it's set down" {
  (mm, spare) = each((1750, 2669), (2000, 175))
  found = tightest(hut.hut(), straight(5000 + mm, 1500, :west, mm, 0))
  expect found?.ends_with(" {spare} mm to spare.") == true
}

// Lifting off reaches 1750 mm from the start, and the pane is still beside Rack A at 2000.
test "a pane's own rack counts once it's lifted off, and another rack from the start" {
  var job = hut.hut()
  sidle = straight(5000, 12_250, :east, 2000, 0)
  expect tightest(job, sidle) == "Gap by Rack A, with 200 mm to spare."
  expect tightest(job, sidle[..8])?.starts_with("Gap by the wall") == true
  put(edit job, 0, 2250, 12_250, :north, :rack(Rack { letter: "B", length: 2800 }))
  expect tightest(job, sidle) == "Gap by Rack B, with 94 mm to spare."
}

test "a door's head counts while the pane is lifted off under it" {
  var job = hut.hut()
  job.parts[door_id].shape = :door(Door { number: "D1", height: 1530 })
  expect tightest(job, straight(5000, 10_000, :south, 500, 8))
    == "Door D1, with 30 mm to spare overhead."
}

// The side of the flight is at x = 5750.
test "a gap by the stairs says which floor it's on" {
  poses =
    straight(9000, 6000, :west, 2750, 8, floor: 1) + straight(6250, 5750, :north, 2750, 8, floor: 1)
  expect tightest(hut.tall_hut(), poses, opening: "2")
    == "Gap by Stairs S1, 0.5 m north and 1.3 m east of the middle of S1 on the first floor, with 250 mm to spare."
}
