import random
import ./buildings { any_thickness, random_job }
import ./deliveries
import ./editing
import ./geometry { Point }
import ./hut { glass, rack_id }
import ./loading { Rack }
import ./pane { Pane }
import ./sketch { put }

test "a change's effect is the extra walking, and the routes that it blocks or clears" {
  var job = Job { ..hut.hut(), panes: [glass("P1", 1000, 1000), glass("P2", 1000, 1000)] }
  start = JobPlan(job)
  job.parts[rack_id].at = Point { x: 5000, y: 14_000 }
  expect JobPlan(job).effect_since(start) == Effect { extra_dm: 20 }
  put(edit job, 0, 5000, 8500, :north, :rack(Rack { letter: "B" }))
  expect JobPlan(job).effect_since(start) == Effect { now_blocked: ["P1", "P2"] }
  expect start.effect_since(JobPlan(job)) == Effect { now_clear: ["P1", "P2"] }
}

test "a pane is now unplaced whether it was clear or blocked, but not if it was unplaced already" {
  panes: List<Pane> = [glass("P1", 1000, 1000), glass("P2", 2000, 2000), glass("P3", 3000, 500)]
  var job = Job { ..hut.hut(), panes }
  start = JobPlan(job)
  editing.remove_part(edit job, rack_id)
  expect JobPlan(job).effect_since(start) == Effect { now_unplaced: ["P1", "P2"] }
}

// The door stops P2 and P5, and P3 and P6 are too long for the rack.
test "a summary's weight has the blocked panes, and its crew and gear only the clear ones" {
  var job = Job {
    ..hut.hut(),
    panes: [
      glass("P1", 1200, 1000),
      glass("P2", 2000, 2000),
      glass("P3", 3000, 1000),
      glass("P4", 2400, 1400),
      glass("P5", 1760, 1760),
      glass("P6", 3000, 500),
    ],
  }

  deliveries.start_at(edit job, 3)
  first = Summary {
    panes: 3,
    blocked: 1,
    unplaced: 1,
    loaded_grams: 130_000,
    distance_dm: 108,
    largest_crew: 2,
    needs_gear: false,
  }

  expect JobPlan(job).deliveries.map(it => it.summary())
    == [first, Summary { ..first, loaded_grams: 161_440, largest_crew: none, needs_gear: true }]
}

// The jobs that it's compared with are drawn apart, and are never cut from the whole.
test "each delivery is planned as it would be alone, whatever was planned before" (seed: u64) {
  set_time_limit(120s)
  var rng = random.new(seed)
  var first = random_job(edit rng), second = copy first
  for edit part in second.parts {
    if part.shape is :rack(_) { part.at.x = 2500 + 250 * rng.below(28) }
  }

  panes = List.filled_by(4, turn => {
    pane = glass("P{turn}", 1500, 900)
    Pane { ..pane, thickness: any_thickness(edit rng), rack: ["A", "B", "E"][rng.below(3)] }
  })

  cut = rng.between(1, 3)
  (first.panes, second.panes) = (panes[..cut], panes[cut..])
  var job = Job { ..first, panes }
  deliveries.start_at(edit job, cut)
  earlier = JobPlan(job)
  for edit part in job.parts {
    if part.shape is :rack(rack) and rack.delivery == 1 {
      part.at = second.only(0).rack_part(rack.letter)?.at else panic("it has the same letters")
    }
  }

  found = JobPlan(job, earlier)
  for at, alone in [Plan(first), Plan(second)] {
    plan = found.deliveries[at].plan
    expect plan.loading == alone.loading
    expect plan.carries.map(it => (it.pane, it.crew, it.is_blocked(), it.poses()))
      == alone.carries.map(it => (it.pane, it.crew, it.is_blocked(), it.poses()))
  }

  expect found.carries().map(it => it.pane) == panes
}
