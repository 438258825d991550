// Draws small jobs at random, for the tests of rules that have to hold in any building.
import random { Rng }
import ./geometry { Facing, grid }
import ./hut { glass }
import ./job { Job }
import ./loading { Rack }
import ./parts { Door, Stairs }
import ./sketch { put, put_box }

// Its one pane goes from Rack A in the yard, across a front room, to opening 1. That's in the back
// room, or else upstairs.
pub fn random_job(edit rng: Rng) -> Job {
  var job = Job { width_m: 12, depth_m: 18, floor_count: 1 + rng.below(2) }
  job.clearance.beside = 125 + 25 * rng.below(4)
  job.panes.push(glass("P1", 1500 + 50 * rng.below(16), [900, 1550, 1700, 1800][rng.below(4)]))
  for floor in 0..job.floor_count { put_box(edit job, floor, 1000, 1000, 11_000, 11_000) }
  for x in [on_grid(edit rng, 2000, 5000), on_grid(edit rng, 7000, 10_000)] {
    put_door(edit job, edit rng, x, 11_000)
  }

  put_cross_wall(edit job, edit rng)
  if job.floor_count == 2 {
    stairs = Stairs {
      number: "S1",
      width: 900 + 100 * rng.below(10),
      length: 3000 + 500 * rng.below(3),
      headroom: 2400 + 300 * rng.below(3),
    }

    put(edit job, 0, 6000, on_grid(edit rng, 3000, 5000), :east, :stairs(stairs))
  }

  put(edit job, job.floor_count - 1, on_grid(edit rng, 2500, 9500), 1000, :south, :opening("1"))
  put(edit job, 0, on_grid(edit rng, 2000, 10_000), 17_000, :north, :rack(Rack { letter: "A" }))

  // One rack stands in the yard, and the others where they may shut a door or narrow the way.
  for (letter, top, bottom) in [("B", 11_500, 15_000), ("C", 9500, 10_500), ("D", 5500, 6500)] {
    (x, y) = (on_grid(edit rng, 2500, 9500), on_grid(edit rng, top, bottom))
    facing: Facing = if rng.chance(0.8) { :north } else { :east }
    put(edit job, 0, x, y, facing, :rack(Rack { letter }))
  }

  job
}

fn on_grid(edit rng: Rng, low: Int, high: Int) -> Int {
  low + grid * rng.below((high - low) / grid + 1)
}

fn put_door(edit job: Job, edit rng: Rng, x: Int, y: Int) {
  (width, height) = (700 + 100 * rng.below(12), [2050, 2050, 2800][rng.below(3)])
  put(edit job, 0, x, y, :north, :door(Door { number: job.next_number("D", 1), width, height }))
}

// The way through it is a door, or else a bare gap.
fn put_cross_wall(edit job: Job, edit rng: Rng) {
  x = on_grid(edit rng, 2000, 9000)
  gap = [0, 0, 0, 750, 1000, 1500][rng.below(6)]
  put(edit job, 0, 1000, 7000, :east, :wall(x - 1000))
  put(edit job, 0, x + gap, 7000, :east, :wall(11_000 - x - gap))
  if gap == 0 { put_door(edit job, edit rng, x, 7000) }
}
