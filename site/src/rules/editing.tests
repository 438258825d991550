import random { Rng }
import ./deliveries
import ./hut { door_id, glass, opening_id, rack_id }
import ./job_file { is_sound }
import ./plan { Plan }
import ./sketch { put, put_box }
import ./walls { add_wall, stretch_wall }

fn at(x: Int, y: Int) -> Point { Point { x, y } }

test "an opening goes into the nearest wall, and faces the side that was clicked" {
  var job = hut.hut()
  id = add_part(edit job, :opening, 0, 0, at(10_700, 4090)) else panic("there's a wall")
  expect job.part(id)
    == Part { id, floor: 0, at: at(11_000, 4000), facing: :west, shape: :opening("2") }
  expect add_part(edit job, :opening, 0, 0, at(10_700, 4090)) is none
  expect add_part(edit job, :door, 0, 0, at(5000, 5000)) is none
}

test "a wall takes its door along, and the room stays closed" {
  var job = hut.hut()
  move_part(edit job, 1, at(700, 1010))
  expect job.parts[1].at == at(1000, 10_000) and job.parts[door_id].at == at(5000, 10_000)
  expect job.parts[2].end() == at(1000, 10_000) and job.parts[3].end() == at(11_000, 10_000)
  expect job.parts[opening_id].at == at(5000, 1000)
}

// The pane is too tall for the hut's door.
test "a room isn't made so small that an opening is left out in the yard" {
  var job = Job { ..hut.hut(), panes: [glass("P1", 2400, 2400, opening: "2")] }
  put(edit job, 0, 11_000, 8000, :west, :opening("2"))
  move_part(edit job, 1, at(0, -3000))
  expect Plan(job).carries[0].is_blocked()
  expect job.parts[1].at == at(1000, 8000)
}

test "a wall stops short of putting its door through another room's wall" {
  var job = hut.hut()
  put_box(edit job, 0, 2000, 10_000, 9000, 12_000)
  move_part(edit job, 1, at(0, 1000))
  expect job.parts[door_id].at == at(5000, 9750)
}

test "a wall that's moved past the end of one that it met is joined to it, by one piece" {
  var job = Job {}
  put(edit job, 0, 5000, 1000, :south, :wall(4000))
  put(edit job, 0, 5000, 3000, :east, :wall(3000))
  move_part(edit job, 1, at(0, 3000))
  move_part(edit job, 1, at(0, 250))
  expect job.parts.map(it => (it.at, it.end())) == [
    (at(5000, 1000), at(5000, 5000)),
    (at(5000, 6250), at(8000, 6250)),
    (at(5000, 5000), at(5000, 6250)),
  ]
}

test "a wall that's cut back stops at the last one that it meets" {
  var job = hut.hut()
  put(edit job, 0, 11_000, 8000, :east, :wall(3000))
  move_part(edit job, 1, at(0, -3000))
  expect job.parts[2].end() == at(1000, 6000) and job.parts[3].end() == at(11_000, 8000)
  expect job.parts.size == hut.hut().parts.size + 1
}

test "a room isn't made so small that its door to the next one opens on the yard" {
  var job = hut.hut()
  put_box(edit job, 0, 11_000, 1000, 15_000, 9000)
  put(edit job, 0, 11_000, 7000, :east, :door(Door { number: "D2" }))
  job.parts.retain(it => it.id != 3)
  move_part(edit job, 1, at(0, -4000))
  expect job.parts[1].at == at(1000, 7000)
}

test "a wall is shortened only as far as its door" {
  var job = hut.hut()
  stretch_wall(edit job, 1, at(1000, 9000), at(3000, 9000))
  expect job.parts[1].end() == job.parts[door_id].at
}

test "removing a wall that was drawn over another leaves that one's opening" {
  var job = hut.hut()
  add_wall(edit job, 0, at(3000, 1000), at(7000, 1000))
  remove_part(edit job, job.parts.size - 1)
  expect job == hut.hut()
}

test "an opening that's nudged past a partition is still glazed from the same side" {
  var job = Job {}
  put(edit job, 0, 5000, 1000, :south, :wall(4000))
  put(edit job, 0, 1000, 5000, :east, :wall(8000))
  put(edit job, 0, 4750, 5000, :north, :opening("1"))
  for _ in 0..2 { move_part(edit job, 2, at(250, 0)) }
  expect job.parts[2].at == at(5250, 5000) and job.parts[2].facing == :north
}

test "panes outlast their rack, and their opening's number" {
  var job = Job { ..hut.hut(), panes: [glass("P1", 500, 500)] }
  remove_part(edit job, rack_id)
  reshape_part(edit job, opening_id, :opening("W4"))
  expect job.panes[0].rack is none and job.panes[0].opening == "1"
}

test "removing a floor takes the stairs up to it" {
  var job = hut.tall_hut()
  remove_top_floor(edit job)
  expect job == hut.hut()
}

// P1 comes in one delivery and P2 in the next, whose id is 1. Both are on a Rack A.
fn in_two_deliveries() -> Job {
  var job = Job { ..hut.tall_hut(), panes: [glass("P1", 500, 500), glass("P2", 500, 500)] }
  deliveries.start_at(edit job, 1)
  job
}

test "a change to a rack leaves the other delivery as it was" {
  var job = in_two_deliveries()
  changed = each(0, 1)
  id = job.only(changed).rack_part("A")?.id else panic("each has one")
  match each(0..5) {
    0 => _ = add_part(edit job, :rack, changed, 0, at(15_000, 5000))
    1 => move_part(edit job, id, at(500, 0))
    2 => turn_part(edit job, id)
    3 => reshape_part(edit job, id, :rack(Rack { ..job.only(changed).racks()[0], slots: 1 }))
    else => remove_part(edit job, id)
  }

  expect job.only(changed) != in_two_deliveries().only(changed) and is_sound(job)
  expect job.only(1 - changed) == in_two_deliveries().only(1 - changed)
}

test "each delivery letters its own racks" {
  var job = in_two_deliveries()
  for delivery_id in [1, 1, 0] {
    _ = add_part(edit job, :rack, delivery_id, 0, at(15_000, 5000))
  }

  expect job.each_delivery().map(alone => alone.racks().map(it => it.letter).join(""))
    == ["AB", "ABC"]
}

test "a change to the building is for every delivery" {
  var job = in_two_deliveries()
  _ = add_part(edit job, :rack, 1, 1, at(8000, 4000))
  job.panes[1].rack = "B"
  reshape_part(edit job, opening_id, :opening("W4"))
  remove_top_floor(edit job)
  expect job.panes.map(it => "{it.opening} {it.rack else "-"}") == ["1 A", "1 -"]
  expect job.each_delivery().all(alone => alone.opening_part("W4") is not none)
  expect job.racks().size == 2 and is_sound(job)
}

type Tenths = Int where -20 <= it <= 220
data Spot { x: Tenths, y: Tenths }

type Edit =
  | add(Kind, u8, Spot)
  | draw(u8, Spot, Spot)
  | move(u8, Spot)
  | turn(u8)
  | remove(u8)
  | higher
  | lower

fn Spot.point(self) -> Point { at(@x * 100, @y * 100) }

test "whatever is drawn can be saved, read back and planned" (edits: List<Edit>) {
  set_time_limit(120s)
  var job = Job { ..hut.tall_hut(), panes: [glass("P1", 1500, 900, opening: "2")] }
  for change in edits {
    match change {
      :add(kind, floor, spot) =>
        _ = add_part(edit job, kind, 0, Int(floor) % job.floor_count, spot.point())
      :draw(floor, from, to) =>
        add_wall(edit job, Int(floor) % job.floor_count, from.point(), to.point())
      :move(id, spot) => move_part(edit job, id % 16, spot.point().minus(at(10_000, 10_000)))
      :turn(id) => turn_part(edit job, id % 16)
      :remove(id) => remove_part(edit job, id % 16)
      :higher => add_floor(edit job)
      :lower => remove_top_floor(edit job)
    }

    expect is_sound(job)
  }

  expect Plan(job).carries.size == 1
}

// The walls are drawn close together, so that they often meet, cross and lie over one another.
test "doors and openings stay in a wall, and go only with their last one" (seed: u64) {
  var rng = random.new(seed), job = Job { width_m: 5, depth_m: 5 }
  for _ in 0..60 {
    add_wall(edit job, 0, random_point(edit rng), random_point(edit rng))
    _ = add_part(
      edit job,
      if rng.chance(0.5) { :door } else { :opening },
      0,
      0,
      random_point(edit rng),
    )
    before = copy job.parts
    part = rng.choice(before) else continue
    to = random_point(edit rng)
    match rng.below(3) {
      0 => remove_part(edit job, part.id)
      1 if part.shape is :wall(_) => stretch_wall(edit job, part.id, part.at, to)
      else => move_part(edit job, part.id, to.minus(part.at))
    }

    for was in before.filter(it => it.needs_wall()) {
      match job.part(was.id) {
        none => expect was == part or not job.parts.any(wall => was.is_set_in(wall))
        some(now) => {
          expect job.parts.any(wall => now.is_set_in(wall))
          slid = Part { ..was, at: now.at }
          expect now == slid or not job.parts.any(wall => slid.is_set_in(wall))
        }
      }
    }
  }
}

fn random_point(edit rng: Rng) -> Point { at(500 * rng.below(11), 500 * rng.below(11)) }
