// Everything that follows from one delivery's job: the loading, and each pane's carry.
import ./clearance { Course, Load, Pose, Route }
import ./distance { walk_dm }
import ./fabric { is_on_flight }
import ./job { DeliveryJob, Job }
import ./lifting { Crew }
import ./loading { Loading, Rack, Refusal, times_stacked }
import ./parts { Part }
import ./obstacles { stand_for }
import ./pane { Pane }
import ./pinches { Pinch, pinches_along }
import ./router { Blockage, Router, Trip, by_length, course_of }

pub data Walk { route: Route, distance_dm: Int }
pub type Outcome = clear(Walk) | blocked(Blockage) | no_opening | unplaced(Refusal)
pub data Carry { turn: Int, pane: Pane, load: Load, crew: Crew, outcome: Outcome }

// It has the job that it was made from, so that a sheet can't mix one job with another's routes.
pub type Plan {
  pub readonly job: DeliveryJob,
  pub readonly loading: Loading,
  pub readonly carries: List<Carry>,
  pub readonly course: Course,
}
  claim @carries.size == @job.panes.size
  claim every turn in 0..@carries.size {
    @carries[turn].turn == turn and @carries[turn].pane == @job.panes[turn]
  }
  // So all that `load` claims is true of this job's panes and racks.
  claim @loading == loading.load(@job.panes, @job.racks())
  claim every carry in @carries { agrees_with_loading(carry.outcome, carry.turn, @loading) }
  claim every carry in @carries { has_its_crew(carry, @job) }
  claim every carry in @carries { keeps_gear_off_stairs(carry, @job) }
  claim every carry in @carries { has_its_room(carry, @job) }
  claim every carry in @carries { carry.load == Load.of(carry.pane, @job) }
  // A clear carry is clear of the job's own obstacles, with none of them imagined away.
  claim @course == course_of(@job)
  claim every part in @job.parts { stand_for(@course.obstacles, @job, part) }
  claim every carry in @carries { is_true(carry.outcome, carry.pane, @job, @course) }

// The trip that a pane has to make, at its own size, from its own rack to its own opening.
fn trip_of(pane: Pane, job: DeliveryJob) -> Trip? {
  Trip(Load.of(pane, job), try job.rack_for(pane), try job.opening_part(pane.opening))
}

spec fn is_true(outcome: Outcome, pane: Pane, job: DeliveryJob, course: Course) -> Bool {
  match outcome {
    :clear(walk) => trip_of(pane, job) is some(trip)
      and trip.is_clear(course, walk.route.poses)
      and (job.limits.crew_for(pane, true) is :people(_) or not takes_stairs(walk, pane, job))
      and walk.distance_dm == walk_dm(walk.route.poses)
    :no_opening => job.opening_part(pane.opening) is none
    :blocked(_) | :unplaced(_) => true
  }
}

// The page lists the unplaced panes from the carries, and counts them from the loading.
spec fn agrees_with_loading(outcome: Outcome, turn: Int, loaded: Loading) -> Bool {
  match outcome {
    :unplaced(reason) => loaded.unplaced.any(it => it.turn == turn and it.reason == reason)
    else => loaded.unplaced.all(it => it.turn != turn)
  }
}

// So all that `crew_for` claims is true of this pane, by this job's limits.
spec fn has_its_crew(carry: Carry, job: DeliveryJob) -> Bool {
  carry.crew == job.limits.crew_for(carry.pane, uses_stairs(carry, job))
}

spec fn keeps_gear_off_stairs(carry: Carry, job: DeliveryJob) -> Bool {
  if carry.outcome is :clear(_) and uses_stairs(carry, job) { carry.crew is :people(_) }
}

// The side room that's owed to whatever the page says will lift the pane.
pub spec fn Carry.room_needed(self, job: DeliveryJob) -> Int {
  match @crew {
    :people(_) => job.clearance.beside
    :lifting_gear => max(job.clearance.beside, job.clearance.beside_gear)
  }
}

spec fn has_its_room(carry: Carry, job: DeliveryJob) -> Bool {
  if carry.outcome is :clear(_) { carry.load.beside == carry.room_needed(job) }
}

spec fn uses_stairs(carry: Carry, job: DeliveryJob) -> Bool {
  if carry.outcome is :clear(walk) { return takes_stairs(walk, carry.pane, job) }
  start = job.rack_for(carry.pane)?.floor else 0
  job.opening_part(carry.pane.opening) is some(opening) and opening.floor != start
}

spec fn takes_stairs(walk: Walk, pane: Pane, job: DeliveryJob) -> Bool {
  start = job.rack_for(pane)?.floor else 0
  any pose in walk.route.poses {
    pose.floor != start or any part in job.parts { is_on_flight(part, pose.floor, pose.at) }
  }
}

pub fn Plan.new(job: DeliveryJob) -> Plan {
  claim result.job == job

  loaded = loading.load(job.panes, job.racks())
  var router = Router(job), outcomes = List.filled(job.panes.size, Outcome.no_opening)
  spec course = router.course
  order = by_length(job.panes)
  for at, turn in order {
    invariant outcomes.size == job.panes.size
    invariant every done in order[..at] { agrees_with_loading(outcomes[done], done, loaded) }
    invariant router.course == course
    invariant every done in order[..at] { is_true(outcomes[done], job.panes[done], job, course) }

    outcomes[turn] = match loaded.unplaced.first_where(it => it.turn == turn) {
      some(unplaced) => :unplaced(unplaced.reason)
      none => route_pane(edit router, job, job.panes[turn])
    }
  }

  carries = List.filled_by(job.panes.size, turn => {
    (pane, outcome) = (job.panes[turn], outcomes[turn])
    crew = job.limits.crew_for(pane, has_stairs(job, router.course, pane, outcome))
    Carry { turn, pane, load: Load.of(pane, job), crew, outcome }
  })

  Plan { job, loading: loaded, carries, course: router.course }
}

fn route_pane(edit router: Router, job: DeliveryJob, pane: Pane) -> Outcome {
  proved require router.course.stairs == job.parts.filter(part => part.shape is :stairs(_))
  claim router.course == old router.course
  claim result is not :unplaced(_) and is_true(result, pane, job, router.course)

  rack = job.rack_for(pane) else panic("a loaded pane has a rack")
  opening = job.opening_part(pane.opening) else return :no_opening
  match router.verdict(Load.of(pane, job), rack, opening) {
    :clear(route) => :clear(Walk { distance_dm: walk_dm(route.poses), route })
    :blocked(blockage) => :blocked(blockage)
  }
}

// A pane that has no rack yet is taken to start on the ground.
fn has_stairs(job: DeliveryJob, course: Course, pane: Pane, outcome: Outcome) -> Bool {
  start = job.rack_for(pane)?.floor else 0
  if outcome is :clear(walk) {
    return walk.route.poses.any(pose => pose.floor != start or course.is_on_stairs(pose))
  }

  job.opening_part(pane.opening) is some(opening) and opening.floor != start
}

pub fn Carry.distance_dm(self) -> Int? {
  if @outcome is :clear(walk) { walk.distance_dm } else { none }
}

pub fn Carry.is_blocked(self) -> Bool { @outcome is :blocked(_) | :no_opening }

pub fn Carry.is_unplaced(self) -> Bool { @outcome is :unplaced(_) }

// The route if it's clear, or else the way that the pane would have gone.
pub fn Carry.poses(self) -> List<Pose> {
  match @outcome {
    :clear(walk) => walk.route.poses
    :blocked(blockage) => blockage.way
    else => []
  }
}

pub fn Plan.carry(self, mark: Str) -> Carry? { @carries.first_where(it => it.pane.mark == mark) }

// The carries whose openings are on this floor, or else aren't on the drawing.
pub fn Plan.carries_to(self, floor: Int?) -> List<Carry> {
  @carries.filter(it => @job.opening_part(it.pane.opening)?.floor == floor)
}

// Whether any of the racks, the routes or the panes are on this floor.
pub fn Plan.uses_floor(self, floor: Int) -> Bool {
  @job.parts.any(part => part.shape is :rack(_) and part.floor == floor)
    or @carries.any(carry => carry.poses().any(pose => pose.floor == floor))
    or not @carries_to(floor).is_empty()
}

pub fn Plan.pinches(self, carry: Carry) -> List<Pinch> {
  :clear(walk) = carry.outcome else return []
  rack = @job.rack_for(carry.pane) else panic("a clear carry has a rack")
  opening = @job.opening_part(carry.pane.opening) else panic("a clear carry has an opening")
  pinches_along(@job, @course.obstacles, carry.load, walk.route.poses, rack, opening)
}

// Its carries are in the order that the supplier loads them, from the back to the front.
pub data LoadedRack { part: Part, rack: Rack, carries: List<Carry> }

spec fn buries_none(carries: [Carry]) -> Bool {
  every cover in 0..carries.size {
    every covered in 0..cover { carries[cover].turn < carries[covered].turn }
  }
}

spec fn has_its_own_panes(loaded: LoadedRack, carries: [Carry]) -> Bool {
  loaded.part.shape == :rack(loaded.rack) and every carry in loaded.carries {
    carries.get(carry.turn) == carry and carry.pane.rack == loaded.rack.letter
  }
}

spec fn times_on_sheets(sheets: [LoadedRack], turn: Int) -> Int {
  sheets.sum(loaded => loaded.carries.count(it => it.turn == turn))
}

pub fn Plan.racks(self) -> List<LoadedRack> {
  // On the supplier's sheet, no pane is covered by one that's fitted after it.
  claim every loaded in result { buries_none(loaded.carries) }

  // Each of the job's racks has a sheet, which has only that rack's panes.
  claim result.map(it => it.part) == @job.parts.filter(it => it.shape is :rack(_))
  claim every loaded in result { has_its_own_panes(loaded, @carries) }

  // A pane is on the sheets once, unless it's unplaced.
  claim every carry in @carries {
    times_on_sheets(result, carry.turn) == (if carry.outcome is :unplaced(_) { 0 } else { 1 })
  }

  var found = List<LoadedRack>()
  for at, part in @job.parts {
    invariant found.map(it => it.rack) == Job { ..@job, parts: @job.parts[..at] }.racks()
    invariant found.size <= @loading.stacks.size
    invariant every loaded in found { has_its_own_panes(loaded, @carries) }
    invariant every turn in 0..@carries.size {
      times_on_sheets(found, turn) == times_stacked(@loading.stacks[..found.size], turn)
    }

    :rack(rack) = part.shape else continue
    prove @job.racks().get(found.size) == rack
    found.push(LoadedRack { part, rack, carries: @supplier_order(found.size) })
  }

  found
}

fn Plan.supplier_order(self, at: Size) -> List<Carry> {
  proved require at < @loading.stacks.size
  claim buries_none(result)
  claim every carry in result {
    @carries.get(carry.turn) == carry and carry.pane.rack == @job.racks()[at].letter
  }

  claim every turn in 0..@carries.size {
    result.count(it => it.turn == turn) == @loading.stacks[at].count(it => it == turn)
  }

  @loading.supplier_order(at).map(turn => @carries[turn])
}

pub fn total_dm(carries: [Carry]) -> Int { carries.sum(carry => carry.distance_dm() else 0) }
