import random { Rng }
import ./deliveries
import ./hut { glass }
import ./job_plan { JobPlan }
import ./loading { Rack }
import ./plan { Plan }
import ./sketch { put }

// Rack B is indoors, so it's the nearer one.
fn with_indoor_rack(take panes: List<Pane>) -> Job {
  var job = Job { ..hut.hut(), panes }
  put(edit job, 0, 8000, 4000, :north, :rack(Rack {
    letter: "B",
    length: 1500,
    slots: 2,
    safe_load_kg: 50,
  }))

  job
}

fn meant_for(rack: Text?, width: Int, height: Int = 500) -> Pane {
  Pane { ..glass("P", width, height), rack }
}

test "a pane gets the nearest rack that has room and a clear route" {
  var job = with_indoor_rack([
    meant_for(none, 2000),
    meant_for(none, 900),
    meant_for(none, 900),
    meant_for("B", 900),
    meant_for(none, 2000, height: 2000),
  ])
  place_unplaced(edit job)
  expect job.panes.map(it => it.rack else "-") == ["A", "B", "A", "B", "-"]
  place_all(edit job)
  expect job.panes.map(it => it.rack else "-") == ["A", "B", "B", "A", "-"]
}

test "no pane loses its place to one that was unplaced" (choices: List<(Bool, Bool)>) {
  set_time_limit(120s)
  var job = with_indoor_rack(choices.map(((is_given, is_heavy)) => {
    meant_for(if is_given { "B" } else { none }, 1400, height: if is_heavy { 1000 } else { 300 })
  }))

  before = load(job.panes, job.racks())
  place_unplaced(edit job)
  after = load(job.panes, job.racks())
  expect before.stacks[1].all(turn => after.stacks[1].has(turn))
}

// Three small racks, indoors or out, and a few panes. Some are too long for a rack, some are too
// tall for the door, and some have no opening.
fn crowded_job(edit rng: Rng) -> Job {
  var job = hut.hut()
  _ = job.parts.remove(hut.rack_id)
  spots = rng.sample([(5000, 13_000), (9000, 12_000), (15_000, 13_000), (8000, 4000)], 3)
  for at, (x, y) in spots {
    put(edit job, 0, x, y, :north, :rack(Rack {
      letter: ["A", "B", "C"][at],
      length: [1500, 2500, 2500][rng.below(3)],
      slots: rng.between(1, 3),
      safe_load_kg: [60, 100, 600][rng.below(3)],
    }))
  }

  job.panes = List.filled_by(rng.between(2, 6), turn => {
    (width, height) = [(1400, 500), (1400, 1200), (2000, 900), (2000, 1800)][rng.below(4)]
    pane = glass("P{turn}", width, height, opening: if rng.chance(0.9) { "1" } else { "9" })
    Pane { ..pane, rack: if rng.chance(0.9) { ["A", "B", "C"][rng.below(3)] } else { none } }
  })

  job
}

// A slow model, from README.md's words. A pane's wishes are the racks that it has a clear route
// from, with the nearest first, and then to stay as it was, whether that's loaded or unplaced.
fn wishes_of(job: Job, turn: Int) -> List<Text?> {
  pane = job.panes[turn]
  offers = job.racks().filter_map(rack => {
    alone = Plan(Job { ..job, panes: [Pane { ..pane, rack: rack.letter }] })
    (try alone.carries[0].distance_dm(), rack.letter)
  })

  was_loaded = load(job.panes, job.racks()).unplaced.all(it => it.turn != turn)
  offers.sorted().map(((_, letter)) => some(letter)) + [if was_loaded { pane.rack } else { none }]
}

// Of all the ways to grant each pane a wish, this is the best for the panes that are fitted first.
fn best_allotment(job: Job, wishes: [List<Text?>], settled: List<Pane>) -> List<Pane>? {
  if load(settled, job.racks()).unplaced.any(it => it.reason != :no_rack) { return none }
  for rack in wishes.get(settled.size) else return settled {
    found = best_allotment(job, wishes, settled + [Pane { ..job.panes[settled.size], rack }])
    if found is not none { return found }
  }

  none
}

test "each pane gets the nearest rack that leaves a place for all that had one" (seed: u64) {
  set_time_limit(120s)
  var rng = random.new(seed)
  var job = crowded_job(edit rng)
  wishes = List.filled_by(job.panes.size, turn => wishes_of(job, turn))
  expected = best_allotment(job, wishes, [])
  place_all(edit job)
  expect job.panes.map(it => it.rack) == expected?.map(it => it.rack)
}

test "choosing racks unloads no pane, and blocks none that was clear" (seed: u64, is_afresh: Bool) {
  set_time_limit(120s)
  var rng = random.new(seed)
  var job = crowded_job(edit rng)
  before = Plan(job)
  if is_afresh { place_all(edit job) } else { place_unplaced(edit job) }
  for turn, carry in Plan(job).carries {
    was = before.carries[turn].outcome
    expect was is :unplaced(_) or carry.outcome is not :unplaced(_)
    expect was is not :clear(_) or carry.outcome is :clear(_)
  }
}

// The same, cut into deliveries at random. Their racks differ in their room.
fn crowded_deliveries(edit rng: Rng) -> Job {
  var job = crowded_job(edit rng)
  for turn in 0..job.panes.size {
    if rng.chance(0.3) { deliveries.start_at(edit job, turn) }
  }

  for edit part in job.parts {
    if edit part.shape is :rack(rack) { rack.slots = rng.between(1, 2) }
  }

  for edit delivery in job.deliveries { delivery.due = "Day {delivery.id}" }
  job
}

test "racks are chosen in every delivery as if it were the whole job" (seed: u64, is_afresh: Bool) {
  set_time_limit(120s)
  var rng = random.new(seed)
  var job = crowded_deliveries(edit rng), apart = job.each_delivery()
  for edit alone in apart {
    if is_afresh { place_all(edit alone) } else { place_unplaced(edit alone) }
  }

  if is_afresh { place_all(edit job) } else { place_unplaced(edit job) }
  expect job.each_delivery() == apart
}

type Button = place_unplaced | place_all | plan_deliveries

fn press(edit job: Job, button: Button) {
  match button {
    :place_unplaced => place_unplaced(edit job)
    :place_all => place_all(edit job)
    :plan_deliveries => plan_deliveries(edit job)
  }
}

fn contents(job: Job) -> List<(Bool, List<Pane>)> {
  job.each_delivery().map(it => (it.deliveries[0].is_sent, it.panes))
}

test "a sent delivery is left alone, and each other fares as it would by itself" (
  seed: u64,
  button: Button,
) {
  set_time_limit(120s)
  var rng = random.new(seed)
  var job = crowded_deliveries(edit rng), expected = List<(Bool, List<Pane>)>()
  for edit delivery in job.deliveries { delivery.is_sent = rng.chance(0.5) }
  for at, delivery in job.deliveries {
    var alone = job.only(at)
    if not delivery.is_sent { press(edit alone, button) }
    expected.append(contents(alone))
  }

  press(edit job, button)
  expect contents(job) == expected
}

// A slow model, from README.md's words. It asks the planner about each rack with the pane on it.
fn letter_with_room(empty: Job, loaded: List<Pane>, pane: Pane) -> Text? {
  may_keep = load([pane], empty.racks()).unplaced.is_empty()
  offers = empty.racks().filter_map(rack => {
    tried = Plan(Job { ..empty, panes: loaded + [Pane { ..pane, rack: rack.letter }] })
    carry = tried.carries[loaded.size]
    if carry.is_unplaced() or (may_keep and pane.rack != rack.letter) { return none }
    (if may_keep { 0 } else { try carry.distance_dm() }, rack.letter)
  })

  offers.sorted().first()?.1
}

// The panes of each delivery that this one becomes.
fn slow_refill(alone: DeliveryJob) -> List<List<Pane>> {
  var done = List<List<Pane>>(), loaded = List<Pane>()
  for pane in alone.panes {
    if letter_with_room(alone, loaded, pane) is some(rack) {
      loaded.push(Pane { ..pane, rack })
    } else if letter_with_room(alone, [], pane) is some(rack) {
      done.push(replace(edit loaded, [Pane { ..pane, rack }]))
    } else {
      loaded.push(pane)
    }
  }

  done + [loaded]
}

test "the deliveries are planned as a slow model plans them, and once is enough" (seed: u64) {
  set_time_limit(120s)
  var rng = random.new(seed)
  var job = crowded_deliveries(edit rng), expected = List<(Text, List<Pane>)>()
  for alone in job.each_delivery() {
    for at, panes in slow_refill(alone) {
      expected.push((if at == 0 { alone.deliveries[0].due } else { "" }, panes))
    }
  }

  plan_deliveries(edit job)
  expect job.each_delivery().map(it => (it.deliveries[0].due, it.panes)) == expected
  planned = copy job
  plan_deliveries(edit job)
  expect job == planned
}

test "planning the deliveries changes no loaded pane's carry, and chooses no blocked rack" (
  seed: u64,
) {
  set_time_limit(120s)
  var rng = random.new(seed)
  var job = crowded_deliveries(edit rng)
  before = JobPlan(job).carries()
  plan_deliveries(edit job)
  for turn, carry in JobPlan(job).carries() {
    was = before[turn]
    if not was.is_unplaced() {
      expect carry.pane == was.pane
        and not carry.is_unplaced()
        and carry.distance_dm() == was.distance_dm()
    }

    expect carry.pane == was.pane or carry.outcome is :clear(_)
  }
}
