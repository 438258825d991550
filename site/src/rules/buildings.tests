// Draws small jobs at random, for the tests of rules that have to hold in any building.
import random { Rng }
import ./geometry { Facing, grid }
import ./hut { glass }
import ./job { Job }
import ./loading { Rack }
import ./pane { Thickness }
import ./parts { Door, Shape, Stairs }
import ./sketch { put, put_box }
import ./slow_obstacles { point_from }

// Its one pane goes from Rack A in the yard, across a front room, to opening 1. That's in the back
// room, or else upstairs.
pub fn random_job(edit rng: Rng) -> Job {
  var job = Job { width_m: 12, depth_m: 18, floor_count: 1 + rng.below(2) }
  job.clearance.beside = 125 + 25 * rng.below(4)
  job.clearance.beside_gear = 125 + 50 * rng.below(5)
  job.panes.push(glass("P1", 1500 + 50 * rng.below(16), [900, 1550, 1700, 1800][rng.below(4)]))
  job.panes[0].thickness = any_thickness(edit rng)
  for floor in 0..job.floor_count { put_box(edit job, floor, 1000, 1000, 11_000, 11_000) }
  for x in [on_grid(edit rng, 2000, 5000), on_grid(edit rng, 7000, 10_000)] {
    put_door(edit job, edit rng, x, 11_000)
  }

  put_cross_wall(edit job, edit rng)
  if job.floor_count == 2 {
    stairs = Stairs {
      number: "S1",
      width: 900 + 100 * rng.below(10),
      length: 3000 + 500 * rng.below(3),
      headroom: 2400 + 300 * rng.below(3),
    }

    put(edit job, 0, 6000, on_grid(edit rng, 3000, 5000), :east, :stairs(stairs))
  }

  put(edit job, job.floor_count - 1, on_grid(edit rng, 2500, 9500), 1000, :south, :opening("1"))
  put(edit job, 0, on_grid(edit rng, 2000, 10_000), 17_000, :north, :rack(Rack { letter: "A" }))

  // One rack stands in the yard, and the others where they may shut a door or narrow the way.
  for (letter, top, bottom) in [("B", 11_500, 15_000), ("C", 9500, 10_500), ("D", 5500, 6500)] {
    (x, y) = (on_grid(edit rng, 2500, 9500), on_grid(edit rng, top, bottom))
    facing: Facing = if rng.chance(0.8) { :north } else { :east }
    put(edit job, 0, x, y, facing, :rack(Rack { letter }))
  }

  job
}

// At 6 mm, even the largest of these panes may go on stairs. The others can be too heavy for that,
// or for any crew at all.
pub fn any_thickness(edit rng: Rng) -> Thickness {
  choices: List<Thickness> = [6, 6, 6, 6, 10, 20]
  choices[rng.below(choices.size)]
}

fn on_grid(edit rng: Rng, low: Int, high: Int) -> Int {
  low + grid * rng.below((high - low) / grid + 1)
}

fn put_door(edit job: Job, edit rng: Rng, x: Int, y: Int) {
  (width, height) = (700 + 100 * rng.below(12), [2050, 2050, 2800][rng.below(3)])
  put(edit job, 0, x, y, :north, :door(Door { number: job.next_number("D", 1), width, height }))
}

// The way through it is a door, or else a bare gap.
fn put_cross_wall(edit job: Job, edit rng: Rng) {
  x = on_grid(edit rng, 2000, 9000)
  gap = [0, 0, 0, 750, 1000, 1500][rng.below(6)]
  put(edit job, 0, 1000, 7000, :east, :wall(x - 1000))
  put(edit job, 0, x + gap, 7000, :east, :wall(11_000 - x - gap))
  if gap == 0 { put_door(edit job, edit rng, x, 7000) }
}

// A drawing with no sense to it. Its parts face every way, have odd sizes, overlap one another and
// reach the edge of the sheet. Its one pane goes from Rack A to opening 1, on any two floors.
pub fn random_jumble(edit rng: Rng) -> Job {
  var job = Job { width_m: 12, depth_m: 12, floor_count: 1 + rng.below(3) }
  job.clearance.beside = 125 + rng.below(150)
  job.clearance.beside_gear = 125 + rng.below(300)
  job.panes.push(glass("P1", 300 + rng.below(2000), 300 + rng.below(1500)))
  job.panes[0].thickness = any_thickness(edit rng)
  for floor in 0..job.floor_count {
    (near, far) = (on_grid(edit rng, 0, 500), on_grid(edit rng, 11_500, 12_000))
    if rng.chance(0.9) { put_box(edit job, floor, near, near, far, far) }
    for _ in 0..rng.below(5) { put_any_wall(edit job, edit rng, floor) }
    if floor == 0 { continue }
    put_anywhere(edit job, edit rng, floor - 1, :stairs(Stairs {
      number: "S{floor}",
      width: 900 + rng.below(1200),
      length: 2000 + rng.below(3000),
      headroom: 2000 + rng.below(1000),
    }))
  }

  for wall in job.parts.filter(it => it.shape is :wall(_)) {
    :wall(length) = wall.shape else continue
    for _ in 0..rng.below(4) {
      at = point_from(wall, on_grid(edit rng, 0, length))
      facing = if rng.chance(0.5) { wall.facing.turned() } else { wall.facing.turned().opposite() }
      (width, height) = (500 + rng.below(1500), 1500 + rng.below(1000))
      door = Door { number: job.next_number("D", 1), width, height }
      put(edit job, wall.floor, at.x, at.y, facing, :door(door))
    }
  }

  for letter in ["A", "B"] {
    rack = Rack { letter, length: 2300 + rng.below(1000) }
    put_anywhere(edit job, edit rng, rng.below(job.floor_count), :rack(rack))
  }

  put_anywhere(edit job, edit rng, rng.below(job.floor_count), :opening("1"))
  job
}

fn put_anywhere(edit job: Job, edit rng: Rng, floor: Int, take shape: Shape) {
  (x, y) = (on_grid(edit rng, 2000, 10_000), on_grid(edit rng, 2000, 10_000))
  put(edit job, floor, x, y, Facing.all[rng.below(4)], shape)
}

fn put_any_wall(edit job: Job, edit rng: Rng, floor: Int) {
  (x, y) = (on_grid(edit rng, 250, 11_750), on_grid(edit rng, 250, 11_750))
  facing = Facing.all[rng.below(4)]
  to_edge = [12_000 - x, 12_000 - y, x, y][Int(facing)]
  length = if rng.chance(0.5) { to_edge } else { on_grid(edit rng, 250, to_edge) }
  put(edit job, floor, x, y, facing, :wall(length))
}

// Three floors, with a pane for the top one. The first flight goes north, with its middle at
// (6000, 6000), and the second is wherever it's put.
pub fn tower(x: Int, y: Int, facing: Facing) -> Job {
  var job = Job { width_m: 12, depth_m: 12, floor_count: 3, panes: [glass("P1", 1200, 900)] }
  for floor in 1..3 { put_box(edit job, floor, 500, 500, 11_500, 11_500) }
  put(edit job, 0, 6000, 6000, :north, :stairs(Stairs { number: "S1", length: 3000 }))
  put(edit job, 1, x, y, facing, :stairs(Stairs { number: "S2", length: 3000 }))
  put(edit job, 2, 6000, 500, :south, :opening("1"))
  put(edit job, 0, 6000, 11_000, :north, :rack(Rack { letter: "A" }))
  job
}
