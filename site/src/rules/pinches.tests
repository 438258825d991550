import ./hut { door_id, rack_id }
import ./obstacles { obstacles_of }
import ./parts { Door }
import ./router { Router }
import ./sketch { put }

const load = Load { length: 2000, height: 1500, beside: 250 }

fn route_to(job: Job, opening: Str) -> List<Pose> {
  var router = Router(job)
  target = job.opening_part(opening) else panic("the hut has it")
  router.route(load, job.parts[rack_id], target)?.poses else []
}

fn summary(job: Job, opening: Str) -> List<Text> {
  poses = route_to(job, opening)
  pinches_along(job, obstacles_of(job), load, poses).map(pinch => match pinch.place {
    :through(part) => "{part.title()} at {poses[pinch.step].at.y}: {pinch.spare_beside}, {pinch.spare_above else -1}"
    :turn(_) => "turn"
  })
}

test "a walk is its length on the plan, and 3 m more for a flight" {
  expect walk_dm(route_to(hut.hut(), "1")) == 108
  expect walk_dm(route_to(hut.tall_hut(), "2")) == 138
}

// The flight is tighter at its ends than at its sides: 3000 / 2 - 1006 - 250 is 244.
test "a door's and a flight's spare room is what their sizes leave" {
  expect summary(hut.tall_hut(), "2")
    == ["Door D1 at 9000: 200, 550", "Stairs S1 at 6500: 244, 100"]
}

test "a corner is a pinch, but a door that's only passed by isn't" {
  var job = hut.hut()
  job.parts[door_id].shape = :door(Door { number: "D1", width: 1800 })
  put(edit job, 0, 1000, 5000, :east, :wall(8000))
  put(edit job, 0, 11_000, 5000, :east, :door(Door { number: "D2" }))
  found = summary(job, "1")
  expect found[0].starts_with("Door D1") and found.size > 1 and found[1..].all(it => it == "turn")
}

test "the gap to a corner is measured square to the glass" {
  corner = Rect { left: 0, top: 500, right: 0, bottom: 900 }
  expect gap(Point { x: -300, y: -400 }, Point { x: 600, y: 800 }, corner).is_near(300.0, 0.001)
}
