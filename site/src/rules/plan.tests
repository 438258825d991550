import random
import ../wording
import ./buildings { any_thickness, random_job, random_jumble, tower }
import ./geometry { Facing, Point }
import ./hut { glass }
import ./loading { Rack }
import ./parts { Door, Stairs }
import ./school { sample_school }
import ./sketch { put, put_box }
import ./slow_obstacles { point_from, slow_obstacles_of }
import ./obstacles { Obstacle }

test "the sample has one blocked pane and one unplaced, and the rest are clear" {
  plan = Plan(sample_school())
  expect plan.carries.filter(it => it.is_blocked()).map(it => it.pane.mark) == ["P07"]
  expect plan.carries.filter(it => it.outcome is :unplaced(_)).map(it => it.pane.mark) == ["P16"]
  expect plan.carries.count(it => it.outcome is :clear(_)) == 20
}

test "the sample's crews and walks, of which only P19's has the gear's room" {
  carries = Plan(sample_school()).carries
  expect carries.map(it => if it.crew is :people(count) { count } else { 0 })
    == [3, 3, 3, 3, 1, 1, 4, 2, 3, 3, 3, 3, 3, 3, 2, 1, 1, 1, 0, 4, 4, 4]
  expect carries.map(it => it.distance_dm() else 0) == [
    438, 425, 368, 355, 339, 343, 0, 361, 431, 296, 284, 226, 214, 235, 234, 0, 283, 295, 165, 153,
    113, 75,
  ]

  expect carries.filter(it => it.load.beside != 150).map(it => "{it.pane.mark} {it.load.beside}")
    == ["P19 300"]
}

test "the same pane takes a second person if its route has stairs" {
  panes: List<Pane> = [
    glass("P1", 1000, 1000),
    glass("P2", 1000, 1000, opening: "2"),
    glass("P3", 1000, 1000, opening: "9"),
  ]
  plan = Plan(Job { ..hut.tall_hut(), panes })
  expect plan.carries[0].crew == :people(1) and plan.carries[1].crew == :people(2)
  expect plan.carries[2].outcome is :no_opening
}

// Panes of one length share their searches, and a blocked one has racks and heads imagined away.
test "in any building, a pane's carry is the same as if it were planned alone" (seed: u64) {
  set_time_limit(120s)
  var rng = random.new(seed)
  var job = random_job(edit rng)
  put(edit job, 0, 1000, 9000, :east, :opening("2"))
  job.panes = List.filled_by(6, turn => {
    (width, height) = (1900 + 50 * rng.below(3), [900, 1700, 1800][rng.below(3)])
    pane = glass("P{turn}", width, height, opening: "{1 + rng.below(2)}")
    Pane {
      ..pane,
      thickness: any_thickness(edit rng),
      rack: if rng.chance(0.7) { "A" } else { "B" },
    }
  })

  // Six thick panes would overload an ordinary rack, which one alone doesn't.
  for edit part in job.parts {
    if edit part.shape is :rack(rack) { rack.safe_load_kg = 5000 }
  }

  for carry in Plan(job).carries {
    expect Plan(Job { ..job, panes: [carry.pane] }).carries == [Carry { ..carry, turn: 0 }]
  }
}

// This shares nothing with the check. It places the real glass by trigonometry.
test "all along the sample's routes, the glass has its side room" {
  plan = Plan(sample_school())
  carry = plan.carries[each(0, 7, 9, 18)]
  (poses, obstacles) = (carry.poses(), slow_obstacles_of(plan.job))
  expect poses.size > 20
  for step in 1..poses.size {
    solid = obstacles.filter(it => it.floor == poses[step].floor and it.headroom == 0)
    for point in points_of_glass(poses[step - 1], poses[step], carry.pane.long_edge()) {
      expect solid.all(it => it.rect.distance_to(point) >= 149.0)
    }
  }
}

// Points all along the pane, halfway through a step.
fn points_of_glass(from: Pose, to: Pose, length: Int) -> List<Point> {
  turn = (to.heading - from.heading + 24) % 16 - 8
  angle = ((F64(from.heading) + F64(turn) / 2.0) * 11.25).to_radians()
  List.filled_by(11, tenth => {
    along = F64(length * (tenth - 5)) / 10.0
    Point {
      x: (from.at.x + to.at.x) / 2 + (along * angle.cos()).round().to_int_clamped(),
      y: (from.at.y + to.at.y) / 2 + (along * angle.sin()).round().to_int_clamped(),
    }
  })
}

test "the largest sheet, with the most floors, gives the same walks" {
  set_time_limit(120s)
  large = Plan(Job { ..sample_school(), width_m: 100, depth_m: 100, floor_count: 4 })
  expect large.carries.map(it => it.distance_dm())
    == Plan(sample_school()).carries.map(it => it.distance_dm())
}

test "in an alcove, a long pane is set down end on, and a short one alongside" {
  var job = Job { ..hut.hut(), panes: [glass("P1", 2000, 500), glass("P2", 500, 500)] }
  for x in [4250, 5750] { put(edit job, 0, x, 1000, :south, :wall(2000)) }
  expect Plan(job).carries.filter_map(it => it.poses().last()) == [
    Pose { floor: 0, at: Point { x: 5000, y: 2500 }, heading: 8 },
    Pose { floor: 0, at: Point { x: 5000, y: 1500 }, heading: 0 },
  ]
}

// The room that the real glass has to spare at an obstacle, in the move to this step. It shares no
// measuring with the code. It places the glass by trigonometry, nine times in the move, and tries a
// point every 25 mm. Headroom counts once the glass is within `under` of what's overhead.
fn sampled_spare(carry: Carry, step: Int, obstacle: Obstacle, under: Int) -> F64 {
  :clear(walk) = carry.outcome else panic("only a clear route is measured")
  (from, to) = (walk.route.poses[max(step - 1, 0)], walk.route.poses[step])
  (half, turn) = (carry.load.length / 2, (to.heading - from.heading + 24) % 16 - 8)
  var least = F64.infinity()
  if obstacle.floor != to.floor or obstacle.rect.distance_to(to.at) > F64(half + 1600) {
    return least
  }

  for eighth in 0..=8 {
    share = F64(eighth) / 8.0
    angle = ((F64(from.heading) + F64(turn) * share) * 11.25).to_radians()
    (dx, dy) = (angle.cos(), angle.sin())
    x = F64(from.at.x) + F64(to.at.x - from.at.x) * share
    y = F64(from.at.y) + F64(to.at.y - from.at.y) * share
    for along in -half..=half by 25 {
      point = Point {
        x: (x + F64(along) * dx).round().to_int_clamped(),
        y: (y + F64(along) * dy).round().to_int_clamped(),
      }

      if obstacle.headroom < carry.load.height {
        least = min(least, obstacle.rect.distance_to(point) - F64(carry.load.beside))
      } else if obstacle.rect.grown(under).holds(point) {
        least = min(least, F64(obstacle.headroom - carry.load.height))
      }
    }
  }

  least
}

// The samples are rounded to the millimeter.
const rounding_mm = 2

// The code's pane is 0.6% too long, and the nearest point can fall between two samples.
const caution_mm = 15

// The samples don't look far enough to check more room than this.
const roomiest_mm = 1000

fn expect_true_tightest(plan: Plan, carry: Carry, obstacles: [Obstacle]) {
  (poses, beside) = (carry.poses(), carry.load.beside)
  found = plan.pinches(carry).min_by(it => it.spare())
  figure = min(found?.spare() else roomiest_mm, roomiest_mm)

  // It has that much room from end to end, but for README.md's two exceptions.
  for obstacle in obstacles {
    (first, last) = steps_that_count(plan.job, carry, obstacle)
    for step in first + 1..=last {
      expect sampled_spare(carry, step, obstacle, beside - rounding_mm) >= F64(figure - rounding_mm)
    }
  }

  // It really is that tight at the outline, and if only racks make it so, one of them is named.
  tightest = found else return
  if figure == roomiest_mm { return }
  moves = [tightest.step, min(tightest.step + 1, poses.size - 1)]
  causes = obstacles.filter(obstacle => {
    (first, last) = steps_that_count(plan.job, carry, obstacle)
    (tightest.place is not :gap(_, _) or first <= tightest.step <= last)
      and moves.any(
        it => sampled_spare(carry, it, obstacle, beside + caution_mm) <= F64(figure + caution_mm)
      )
  })

  expect not causes.is_empty()
  racks = causes.filter_map(it => plan.job.part(try it.part)).filter(it => it.shape is :rack(_))
  names_a_rack = racks.any(rack => wording.room_at(tightest).contains(rack.title()))
  expect names_a_rack or racks.size < causes.size
  expect names_a_rack == wording.room_at(tightest).contains("Rack")
}

// Its own rack counts once it's lifted off. What comes no further than the face of its opening's
// wall counts until it's being set down. Anything else counts all the way.
fn steps_that_count(job: DeliveryJob, carry: Carry, obstacle: Obstacle) -> (Int, Int) {
  poses = carry.poses()
  opening = job.opening_part(carry.pane.opening) else panic("a clear carry has one")
  face = point_from(opening, 75)
  is_behind = obstacle.floor == opening.floor and match opening.facing {
    :east => obstacle.rect.right <= face.x
    :west => obstacle.rect.left >= face.x
    :south => obstacle.rect.bottom <= face.y
    :north => obstacle.rect.top >= face.y
  }

  var first = 0, last = poses.size - 1
  if obstacle.part == job.rack_for(carry.pane)?.id {
    first = poses.find_where(it => is_out_of_reach(carry, it, poses[0])) else poses.size
  }

  if is_behind {
    last = poses.find_last_where(it => is_out_of_reach(carry, it, poses[poses.size - 1])) else -1
  }

  (first, last)
}

fn is_out_of_reach(carry: Carry, pose: Pose, end: Pose) -> Bool {
  pose.floor != end.floor or pose.at.distance_to(end.at) > F64(carry.load.length / 2 + 750)
}

test "in any building, the tightest place has the least room on the route" (seed: u64) {
  set_time_limit(120s)
  var rng = random.new(seed)
  for round in 0..6 {
    plan = Plan(if round < 4 { random_job(edit rng) } else { random_jumble(edit rng) })
    if plan.carries[0].outcome is :clear(_) {
      expect_true_tightest(plan, plan.carries[0], slow_obstacles_of(plan.job))
    }
  }
}

test "in the sample, each tightest place has the least room on its route" {
  set_time_limit(120s)
  plan = Plan(sample_school())
  obstacles = slow_obstacles_of(plan.job)
  for carry in plan.carries {
    if carry.outcome is :clear(_) { expect_true_tightest(plan, carry, obstacles) }
  }
}

// The real glass keeps its room from all that's drawn, and changes floors only along a flight.
fn expect_really_clear(job: Job, carry: Carry, obstacles: [Obstacle]) {
  poses = carry.poses()
  gear = if carry.crew == :lifting_gear { job.clearance.beside_gear } else { 0 }
  expect carry.load.beside == max(job.clearance.beside, gear)
  for step, to in poses {
    too_near = obstacles.filter(it => sampled_spare(carry, step, it, 0) < F64(-rounding_mm))
    expect too_near.is_empty()
    from = poses[max(step - 1, 0)]
    expect from.floor == to.floor or job.parts.any(part => {
      part.shape is :stairs(_)
        and part.floor == min(from.floor, to.floor)
        and part.at == to.at
        and to.heading == (if part.facing is :east | :west { 0 } else { 8 })
    })
  }
}

test "in any drawing, the glass on a clear route passes all that's drawn" (seed: u64) {
  set_time_limit(120s)
  var rng = random.new(seed)
  for job in [random_job(edit rng), random_jumble(edit rng)] {
    carry = Plan(job).carries[0]
    if carry.outcome is :clear(_) { expect_really_clear(job, carry, slow_obstacles_of(job)) }
  }
}

// The head of the stairs faces a door in the outer wall, across a landing that's a meter deep.
test "a pane isn't turned out of an upstairs door, even at the edge of the sheet" {
  top = each(0, 1000)
  var job = Job { floor_count: 2, panes: [glass("P1", 2400, 1000), glass("P2", 600, 600)] }
  put_box(edit job, 1, 1000, top, 11_000, top + 8000)
  put(edit job, 1, 5000, top, :north, :door(Door { number: "D1", width: 2400 }))
  put(edit job, 1, 9000, top + 8000, :north, :opening("1"))
  put(edit job, 0, 5000, top + 2500, :north, :stairs(Stairs { number: "S1", length: 3000 }))
  put(edit job, 0, 5000, top + 12_000, :north, :rack(Rack { letter: "A" }))
  expect Plan(job).carries.map(it => wording.problem(job, it) else "Clear")
    == ["It's too tight near Stairs S1.", "Clear"]
}

test "a flight is closed by one that's drawn over it, but not by one beside it" {
  stacked = tower(6000, 6000, each(:north, :south))
  expect wording.problem(stacked, Plan(stacked).carries[0])
    == "No door or stairs lead there from Rack A, or that floor's outer walls have a gap. "
      + "Flights are closed where they overlap, as S1 and S2 do. Draw them side by side."
  expect Plan(tower(7000, 6000, :south)).carries[0].outcome is :clear(_)
}

test "a wall across the foot of a flight closes it, even to the shortest pane" {
  var job = Job { ..hut.tall_hut(), panes: [glass("P1", 100, 100, opening: "2")] }
  expect Plan(job).carries[0].outcome is :clear(_)
  put(edit job, 0, 4250, 8000, :east, :wall(1500))
  expect Plan(job).carries[0].is_blocked()
}

test "wherever the second flight is, a pane comes to the head of the first" (seed: u64) {
  set_time_limit(120s)
  var rng = random.new(seed)
  (x, y) = (6000 + 250 * (rng.below(13) - 6), 6000 + 250 * (rng.below(25) - 12))
  job = tower(x, y, Facing.all[rng.below(4)])
  carry = Plan(job).carries[0]
  if carry.outcome is :clear(walk) {
    expect walk.route.poses.any(it => it.floor == 1 and it.at.y <= 4500)
    expect_really_clear(job, carry, slow_obstacles_of(job))
  }
}

// The pane weighs 25 kg, which one person may lift on the level, but not on stairs.
test "a pane for a window beside the flight has the crew for stairs" {
  var job = Job { ..hut.tall_hut(), panes: [glass("P1", 1000, 1000, opening: "3")] }
  put(edit job, 0, 4250, 5000, :south, :wall(3000))
  put(edit job, 0, 4250, 6250, :east, :opening("3"))
  carry = Plan(job).carries[0]
  expect carry.outcome is :clear(_) and carry.poses().all(it => it.floor == 0)
  expect carry.crew == :people(2)
}

test "a rack across the flight is in the way, whichever floor it was put on" {
  (floor, y) = each((0, 5250), (1, 7750))
  var job = Job { ..hut.tall_hut(), panes: [glass("P1", 600, 600, opening: "2")] }
  put(edit job, floor, 5000, y, :north, :rack(Rack { letter: "B" }))
  expect wording.problem(job, Plan(job).carries[0]) == "Rack B is in the way."
}

// The pane needs 1000 mm, and each door gives 900.
test "a door is no wider for a gap in the wall beside it, or for a door that overlaps it" {
  var job = Job { ..hut.hut(), panes: [glass("P1", 1000, 1000)] }
  job.clearance.beside = 500
  if each(true, false) {
    job.parts[1].shape = :wall(4000)
    put(edit job, 0, 6000, 9000, :east, :wall(5000))
  } else {
    put(edit job, 0, 5500, 9000, :north, :door(Door { number: "D2" }))
  }

  expect Plan(job).carries[0].is_blocked()
}

test "a long pane gets past a slim post between two doors" {
  var job = Job { width_m: 20, depth_m: 15, panes: [glass("P1", 5000, 900)] }
  job.clearance.beside = 125
  put_box(edit job, 0, 1000, 1000, 11_000, 9000)
  width = each(1490, 1500)
  for x in [4250, 5750] {
    put(edit job, 0, x, 9000, :north, :door(Door { number: "D{x}", width }))
  }

  put(edit job, 0, 5000, 1000, :south, :opening("1"))
  put(edit job, 0, 7750, 11_750, :north, :rack(Rack { letter: "A", length: 5000 }))
  expect wording.problem(job, Plan(job).carries[0]) is none
}

// It weighs 75 kg, which four people may lift on the level, and no crew may on stairs.
fn heavy_glass(width: Int = 1000, opening: Str = "1") -> Pane {
  Pane { ..glass("Heavy", width, 1_000_000 / width, opening), thickness: 30 }
}

const too_heavy = "It's too heavy for any crew on stairs."

// A wall cuts off opening 1, so the way there is up S1 and down S2.
fn bridged_hut() -> Job {
  var job = Job { ..hut.tall_hut(), panes: [glass("Light", 1000, 1000), heavy_glass()] }
  put(edit job, 0, 1000, 5000, :east, :wall(10_000))
  put(edit job, 0, 7500, 2500, :east, :stairs(Stairs { number: "S2", length: 3000 }))
  job
}

// The other way in is by a door in the east wall, round the end of a long fence.
fn with_side_door(take job: Job, fence_mm: Int = 7500) -> Job {
  put(edit job, 0, 11_000, 4000, :west, :door(Door { number: "D2", width: 1400 }))
  put(edit job, 0, 11_000, 9000, :east, :wall(fence_mm))
  job
}

test "a pane that's too heavy for stairs goes the long way round, with the crew for the level" {
  [light, heavy] = Plan(with_side_door(bridged_hut())).carries else panic("it has two panes")
  expect light.poses().any(it => it.floor == 1)
  expect heavy.outcome is :clear(_) and heavy.poses().all(it => it.floor == 0)
  expect heavy.crew == :people(4)
}

test "if only stairs lead there, a heavy pane is stopped at the foot of them" {
  job = bridged_hut()
  [light, heavy] = Plan(job).carries else panic("it has two panes")
  expect light.outcome is :clear(_) and wording.problem(job, heavy) == too_heavy
  expect heavy.outcome is :blocked(blockage) and blockage.stop.at == Point { x: 5000, y: 8000 }
}

test "a rack isn't blamed for shutting stairs that the pane is too heavy for" {
  var job = bridged_hut()
  job.panes.push(Pane { ..heavy_glass(opening: "2"), mark: "Upstairs" })
  put(edit job, 0, 5000, 8500, :north, :rack(Rack { letter: "B" }))
  expect Plan(job).carries.map(it => wording.problem(job, it) else "Clear")
    == ["Rack B is in the way.", too_heavy, too_heavy]
}

test "a heavy pane isn't taken onto a flight, even for a window beside it" {
  var job = Job { ..hut.tall_hut(), panes: [heavy_glass(opening: "3")] }
  put(edit job, 0, 4250, 5000, :south, :wall(3000))
  put(edit job, 0, 4250, 6250, :east, :opening("3"))
  expect wording.problem(job, Plan(job).carries[0]) == too_heavy
}

test "in any drawing, a heavy pane goes as a light one does, unless that's by stairs" (seed: u64) {
  set_time_limit(120s)
  var rng = random.new(seed)
  bridged = with_side_door(bridged_hut(), fence_mm: 1000 * rng.between(1, 9))
  var job = if rng.chance(0.8) { random_jumble(edit rng) } else { bridged }
  pane = heavy_glass(rng.between(1000, 2300))
  job.panes = [Pane { ..pane, mark: "Light", thickness: 4 }, pane]
  [light, heavy] = Plan(job).carries else panic("it has two panes")
  if job.only(0).rack_for(pane)?.floor != job.opening_part("1")?.floor {
    expect wording.problem(job, heavy) == too_heavy
  } else if light.is_blocked() {
    expect heavy.is_blocked()
  } else if not has_stairs(job, course_of(job), pane, light.outcome) {
    expect heavy.outcome == light.outcome and heavy.crew == :people(4)
  } else {
    expect heavy.crew == :people(4)
    expect heavy.outcome is :clear(_) or wording.problem(job, heavy) == too_heavy
  }
}

test "in the sample, the panes for the classrooms are tightest at their doors" {
  plan = Plan(sample_school())
  found = plan.carries[..18].map(carry => {
    pinch = plan.pinches(carry).min_by(it => it.spare()) else return "None"
    "{wording.place_name(pinch.place)} {pinch.spare()}"
  })

  expect found == [
    "Turn by D12 22", "Turn by D12 22", "Turn by D16 22", "Turn by D16 22", "Turn by D14 66",
    "Turn by D17 66", "None", "Door D16 123", "Turn by D12 22", "Turn by D6 22", "Turn by D6 22",
    "Door D7 46", "Door D7 46", "Turn by D8 22", "Door D11 98", "None", "Door D9 98", "Door D9 98",
  ]
}
