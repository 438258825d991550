import random
import ./buildings { random_job }
import ./geometry { Point }
import ./hut { door_id, rack_id }
import ./loading { Rack }
import ./parts { Door }
import ./sketch { put }

fn try_carry(job: Job, length: Int = 2000, height: Int = 1500, opening: Str = "1") -> Text {
  var router = Router(job)
  target = job.opening_part(opening) else panic("the hut has it")
  match router.verdict(Load { length, height, beside: 250 }, job.parts[rack_id], target) {
    :clear(_) => "clear"
    :blocked(blockage) => match blockage.cause {
      :rack_in_the_way(part) => "{part.title()} in the way"
      :too_low(part) => "{part.title()} too low"
      :too_tight => "too tight at y = {blockage.stop.at.y}"
      :too_heavy_for_stairs => "too heavy"
      :no_room_at_rack => "no room at the rack"
      :rack_fouled(part) => "fouls {part?.title() else "the drop"}"
      :no_way => "no way"
    }
  }
}

test "a door has to be wide enough and high enough" {
  var job = hut.hut()
  job.parts[door_id].shape = :door(Door { number: "D1", width: 500, height: 2000 })
  expect try_carry(job, height: 2000) == "clear"
  expect try_carry(job, height: 2001) == "Door D1 too low"
  job.parts[door_id].shape = :room("Bricked up")
  expect try_carry(job) == "no way"
}

test "a lobby behind the door stops a long pane" {
  var job = hut.hut()
  put(edit job, 0, 1000, 7750, :east, :wall(7000))
  expect try_carry(job, length: 800) == "clear"
  expect try_carry(job, length: 2400) == "too tight at y = 9500"
}

test "stairs need headroom for a tilted pane" {
  expect try_carry(hut.tall_hut(), height: 1600, opening: "2") == "clear"
  expect try_carry(hut.tall_hut(), height: 1601, opening: "2") == "Stairs S1 too low"
}

test "the rack that shuts the door is blamed, and not one that can be walked round" {
  var job = hut.hut()
  job.parts[rack_id].at = Point { x: 5000, y: 14_500 }
  put(edit job, 0, 5000, 12_500, :north, :rack(Rack { letter: "B" }))
  expect try_carry(job) == "clear"
  put(edit job, 0, 5000, 8500, :north, :rack(Rack { letter: "C" }))
  expect try_carry(job) == "Rack C in the way"
}

test "a rack can be in the way of its own panes" {
  var job = hut.hut()
  job.parts[rack_id].at = Point { x: 5000, y: 9500 }
  job.parts[rack_id].facing = :south
  expect try_carry(job) == "Rack A in the way"
}

test "no pane is lifted off through a wall" {
  var job = hut.hut()
  job.parts[rack_id].at = Point { x: 8000, y: 9500 }
  expect try_carry(job) == "no room at the rack"
  job.parts[rack_id].at = Point { x: 8000, y: 9250 }
  expect try_carry(job) == "fouls Wall"
}

test "a rack can't stand in thin air" {
  var job = hut.tall_hut()
  job.parts[rack_id].floor = 1
  expect try_carry(job) == "fouls the drop"
}

test "no pane is passed over the side of the stairs" {
  var job = hut.tall_hut()
  job.parts[rack_id].at = Point { x: 3750, y: 6500 }
  job.parts[rack_id].facing = :east
  job.parts[job.parts.size - 1].shape =
    :stairs(parts.Stairs { number: "S1", width: 1600, length: 3000 })
  expect try_carry(job, opening: "2") == "no room at the rack"
}

test "a low door that can be walked round isn't blamed for the two that can't" {
  var job = hut.tall_hut()
  put(edit job, 0, 9000, 9000, :north, :door(Door { number: "D2", width: 1800, height: 2400 }))
  put(edit job, 1, 1000, 2500, :east, :wall(10_000))
  put(edit job, 1, 5000, 2500, :north, :door(Door { number: "D3", width: 1800 }))
  expect try_carry(job, length: 500, height: 2100, opening: "2") == "Stairs S1 too low"
}

// Whether a random job's pane gets through once these racks are taken away, and these doors and
// flights are raised. It changes the drawing itself, and asks the router nothing.
fn is_clear_without(job: Job, hindrances: [Part]) -> Bool {
  var eased = copy job
  eased.parts.retain(part => not (part.shape is :rack(_) and hindrances.has(part)))
  for edit part in eased.parts {
    if not hindrances.has(part) { continue }
    if edit part.shape is :door(door) { door.height = 6000 }
    if edit part.shape is :stairs(stairs) { stairs.headroom = 6000 }
  }

  (load, rack, opening) = errand_of(job)
  var finder = Finder(course_of(eased))
  finder.route(job, load, lift_off(rack, load), set_downs(opening, load)) is not none
}

fn errand_of(job: DeliveryJob) -> (Load, Part, Part) {
  rack = job.rack_part("A") else panic("a random job has it")
  opening = job.opening_part("1") else panic("a random job has it")
  (Load.of(job.panes[0], job), rack, opening)
}

// Whether dealing with `part` clears the pane, once `gone` and some of `others` are dealt with.
fn makes_the_difference(job: Job, part: Part, gone: [Part], others: [Part]) -> Bool {
  if is_clear_without(job, gone) { return false }
  if is_clear_without(job, gone + [part]) { return true }
  for at, other in others {
    if other != part and makes_the_difference(job, part, gone + [other], others[at + 1..]) {
      return true
    }
  }

  false
}

// Whether the load, with its side room, is within one step of the part.
fn is_stopped_at(part: Part, load: Load, stop: Pose) -> Bool {
  within_a_step = Obstacle { floor: stop.floor, rect: part.footprint().grown(250) }
  part.is_on(stop.floor) and load.first_hit(stop, stop, [within_a_step]) is not none
}

test "in any building, what's blamed is what stops the pane, and it's drawn there" (seed: u64) {
  set_time_limit(120s)
  var rng = random.new(seed)
  for _ in 0..8 {
    job = random_job(edit rng)
    (load, rack, opening) = errand_of(job)
    var router = Router(job)
    :blocked(blockage) = router.verdict(load, rack, opening) else continue
    racks = job.parts.filter(part => part.shape is :rack(_))
    passages = job.parts.filter(part => part.shape is :door(_) | :stairs(_))
    match blockage.cause {
      :rack_in_the_way(part) => {
        expect is_clear_without(job, racks)
        expect makes_the_difference(job, part, [], racks)
        expect is_stopped_at(part, load, blockage.stop)
      }
      :too_low(part) => {
        expect makes_the_difference(job, part, racks, passages)
        expect is_stopped_at(part, load, blockage.stop)
      }
      :too_tight | :no_way => expect not is_clear_without(job, racks + passages)
      :too_heavy_for_stairs => expect job.panes[0].grams() > 64_000 and job.floor_count == 2
      :no_room_at_rack | :rack_fouled(_) => {}
    }
  }
}
