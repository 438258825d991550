import ./geometry { Point }
import ./hut { door_id, rack_id }
import ./loading { Rack }
import ./parts { Door }
import ./sketch { put }

fn try_carry(job: Job, length: Int = 2000, height: Int = 1500, opening: Str = "1") -> Text {
  var router = Router(job)
  target = job.opening_part(opening) else panic("the hut has it")
  match router.verdict(Load { length, height, beside: 250 }, job.parts[rack_id], target) {
    :clear(_) => "clear"
    :blocked(blockage) => match blockage.cause {
      :rack_in_the_way(part) => "{part.title()} in the way"
      :too_low(part) => "{part.title()} too low"
      :too_tight => "too tight at y = {blockage.stop.at.y}"
      :no_room_at_rack => "no room at the rack"
      :rack_fouled(part) => "fouls {part?.title() else "the drop"}"
      :no_way => "no way"
    }
  }
}

test "a door has to be wide enough and high enough" {
  var job = hut.hut()
  job.parts[door_id].shape = :door(Door { number: "D1", width: 500, height: 2000 })
  expect try_carry(job, height: 2000) == "clear"
  expect try_carry(job, height: 2001) == "Door D1 too low"
  job.parts[door_id].shape = :room("Bricked up")
  expect try_carry(job) == "no way"
}

test "a lobby behind the door stops a long pane" {
  var job = hut.hut()
  put(edit job, 0, 1000, 7750, :east, :wall(7000))
  expect try_carry(job, length: 800) == "clear"
  expect try_carry(job, length: 2400) == "too tight at y = 9500"
}

test "stairs need headroom for a tilted pane" {
  expect try_carry(hut.tall_hut(), height: 1600, opening: "2") == "clear"
  expect try_carry(hut.tall_hut(), height: 1601, opening: "2") == "Stairs S1 too low"
}

test "the rack that shuts the door is blamed, and not one that can be walked round" {
  var job = hut.hut()
  job.parts[rack_id].at = Point { x: 5000, y: 14_500 }
  put(edit job, 0, 5000, 12_500, :north, :rack(Rack { letter: "B" }))
  expect try_carry(job) == "clear"
  put(edit job, 0, 5000, 8500, :north, :rack(Rack { letter: "C" }))
  expect try_carry(job) == "Rack C in the way"
}

test "a rack can be in the way of its own panes" {
  var job = hut.hut()
  job.parts[rack_id].at = Point { x: 5000, y: 9500 }
  job.parts[rack_id].facing = :south
  expect try_carry(job) == "Rack A in the way"
}

test "no pane is lifted off through a wall" {
  var job = hut.hut()
  job.parts[rack_id].at = Point { x: 8000, y: 9500 }
  expect try_carry(job) == "no room at the rack"
  job.parts[rack_id].at = Point { x: 8000, y: 9250 }
  expect try_carry(job) == "fouls Wall"
}

test "a rack can't stand in thin air" {
  var job = hut.tall_hut()
  job.parts[rack_id].floor = 1
  expect try_carry(job) == "fouls the drop"
}

test "no pane is passed over the side of the stairs" {
  var job = hut.tall_hut()
  job.parts[rack_id].at = Point { x: 3750, y: 6500 }
  job.parts[rack_id].facing = :east
  job.parts[job.parts.size - 1].shape =
    :stairs(parts.Stairs { number: "S1", width: 1600, length: 3000 })
  expect try_carry(job, opening: "2") == "no room at the rack"
}
