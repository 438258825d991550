// Routes a load from a rack to an opening, or works out what stops it.
import ./clearance { Course, Load, Pose, Route, heading_along, joins, passes }
import ./ends { is_end_on, lift_off, set_downs }
import ./finder { Finder }
import ./geometry { grid }
import ./job { DeliveryJob, Job }
import ./obstacles { Obstacle, obstacles_of }
import ./pane { Pane }
import ./parts { Part }

pub type Cause =
  | rack_in_the_way(Part)
  | too_low(Part)
  | too_tight
  | too_heavy_for_stairs
  | no_room_at_rack
  // The rack overlaps this part, or else it's off the floor.
  | rack_fouled(Part?)
  | no_way

// `way` is where the load would have gone, and `stop` is where it can get no further.
pub data Blockage { cause: Cause, stop: Pose, way: List<Pose> = [] }
pub type Verdict = clear(Route) | blocked(Blockage)

// Searches take a lot of memory, so a router keeps only those for the latest length of load. Give
// it the panes in the order of `by_length`.
pub type Router {
  job: DeliveryJob,
  pub readonly course: Course,
  real: Finder,
  // There's one for each list of parts that has been imagined away, to see what's to blame.
  imagined: Map<List<Int>, Finder> = Map(),
  latest_length: Int = 0,
}
  claim @course == course_of(@job) and @real.course == @course

// The panes' turns, from the shortest pane to the longest.
pub fn by_length(panes: [Pane]) -> List<Int> {
  claim every turn in result { 0 <= turn < panes.size }
  claim every turn in 0..panes.size { result.has(turn) }

  List.filled_by(panes.size, turn => Int(turn)).sorted_by(turn => panes[turn].long_edge())
}

pub type Trip { load: Load, rack_id: Int, on_rack: Pose, start: Pose, ends: List<Pose> }

pub fn Trip.new(load: Load, rack: Part, opening: Part) -> Trip {
  claim result.load == load and result.rack_id == rack.id
  claim result.start == lift_off(rack, load) and result.ends == set_downs(opening, load)
  claim result.on_rack == Pose { ..result.start, at: rack.at }

  start = lift_off(rack, load)
  on_rack = Pose { ..start, at: rack.at }
  Trip { load, rack_id: rack.id, on_rack, start, ends: set_downs(opening, load) }
}

// The load comes off its rack, for which it needs no side room, and is clear from there to the end.
pub spec fn Trip.is_clear(self, course: Course, poses: [Pose]) -> Bool {
  joins(poses, @start, @ends)
    and course.is_clear(@load, poses)
    and every obstacle in course.obstacles {
      obstacle.part == @rack_id or passes(Load { ..@load, beside: 0 }, @on_rack, @start, obstacle)
    }
}

pub fn Router.new(take job: DeliveryJob) -> Router {
  course = course_of(job)
  Router { job, real: Finder(course), course }
}

spec fn is_halfway_up(pose: Pose, part: Part) -> Bool {
  part.shape is :stairs(_)
    and pose.floor == part.floor
    and pose.at == part.at
    and is_end_on(pose, part)
}

pub fn course_of(job: Job) -> Course {
  claim result.obstacles == obstacles_of(job)
  claim every flight in result.flights {
    any part in job.parts { is_halfway_up(flight, part) }
  }

  claim result.stairs == job.parts.filter(part => part.shape is :stairs(_))

  stairs = job.parts.filter(part => part.shape is :stairs(_))
  flights = stairs.map(part => {
    Pose { floor: part.floor, at: part.at, heading: heading_along(part.facing) }
  })

  Course { obstacles: obstacles_of(job), flights, stairs }
}

pub fn Router.route(edit self, load: Load, rack: Part, opening: Part) -> Route? {
  claim @course == old @course
  claim if result is some(route) { Trip(load, rack, opening).is_clear(@course, route.poses) }

  if load.length != @latest_length {
    (@real, @imagined, @latest_length) = (Finder(@course), Map(), load.length)
  }

  trip = Trip(load, rack, opening)
  if @fouling(rack) is not none or @is_penned_in(trip) { return none }
  @real.route(@job, load, trip.start, trip.ends)
}

pub fn Router.verdict(edit self, load: Load, rack: Part, opening: Part) -> Verdict {
  claim @course == old @course
  claim if result is :clear(route) { Trip(load, rack, opening).is_clear(@course, route.poses) }

  if @route(load, rack, opening) is some(route) { return :clear(route) }
  :blocked(
    if load.may_use_stairs {
      @find_hindrance(Trip(load, rack, opening), rack)
    } else {
      @explain_heavy_load(load, rack, opening)
    }
  )
}

// Why a load that may not use stairs has no route. Its weight comes ahead of any other cause if it
// has to change floors, since then nothing else would help. So it does if stairs would give it a
// clear route, since then nothing else has to change.
fn Router.explain_heavy_load(edit self, load: Load, rack: Part, opening: Part) -> Blockage {
  claim @course == old @course

  trip = Trip(load, rack, opening)
  way = @route(load.allowed_on_stairs(), rack, opening)?.poses else []
  if rack.floor != opening.floor or not way.is_empty() {
    foot = way.find_where(pose => @course.is_on_stairs(pose)) else 0
    return Blockage { cause: :too_heavy_for_stairs, stop: way[..foot].last() else trip.start, way }
  }

  // Its opening is on its own floor, but it may be that only stairs lead there, even on foot.
  hindrance = @find_hindrance(trip, rack)
  if hindrance.cause is not :no_way { return hindrance }
  walk = @walk_on_foot(Trip { ..trip, load: load.allowed_on_stairs() }) else return hindrance
  @stop_along(walk, trip, :too_heavy_for_stairs)
}

// What's in the way of a load that has no route. It looks at the load's own rack, then at the racks
// along the way, then at the headroom, and last at the walls.
fn Router.find_hindrance(edit self, trip: Trip, rack: Part) -> Blockage {
  claim @course == old @course

  if @fouling(rack) is some(obstacle) {
    return Blockage { cause: :rack_fouled(@part_of(obstacle)), stop: trip.start }
  }

  if @is_penned_in(trip) {
    return Blockage { cause: :no_room_at_rack, stop: trip.start }
  }

  // If it's still blocked with every rack gone, only the building can be to blame.
  racks = @rack_ids()
  @blame(racks, trip) else @blame(@too_low_ids(trip.load), trip, gone: racks) else @find_jam(trip)
}

fn Router.rack_ids(self) -> List<Int> {
  @job.parts.filter(part => part.shape is :rack(_)).map(part => part.id)
}

// The doors and flights that the load is too tall for.
fn Router.too_low_ids(self, load: Load) -> List<Int> {
  @course.obstacles.filter(it => 0 < it.headroom < load.height).filter_map(it => it.part)
}

fn Router.part_of(self, obstacle: Obstacle) -> Part? { @job.part(try obstacle.part) }

// A rack may stand in a doorway, but not in anything else.
fn Router.fouling(self, rack: Part) -> Obstacle? {
  footprint = rack.footprint()
  @course.obstacles.first_where(it => {
    it.floor == rack.floor
      and it.part != rack.id
      and it.rect.overlaps(footprint)
      and @part_of(it)?.shape is not some(:door(_))
  })
}

// Whether something stands between the rack and the place where a carry starts.
fn Router.is_penned_in(self, trip: Trip) -> Bool {
  others = @course.obstacles.filter(it => it.part != trip.rack_id)
  Load { ..trip.load, beside: 0 }.first_hit(trip.on_rack, trip.start, others) is not none
}

// To imagine a part away is to take out a rack, or the head of a door or of stairs. Walls stay.
fn Router.is_removed(self, obstacle: Obstacle, ids: [Int]) -> Bool {
  obstacle.part is some(id)
    and ids.has(id)
    and (obstacle.headroom > 0 or @job.part(id)?.shape is some(:rack(_)))
}

fn Router.imagine_away(edit self, ids: List<Int>) {
  if @imagined.has(ids) { return }
  obstacles = @course.obstacles.filter(it => not @is_removed(it, ids))
  @imagined[ids] = Finder(Course { ..@course, obstacles })
}

// The way that the load would go without those parts. It isn't clear, so it isn't given as a Route.
fn Router.way_without(edit self, ids: List<Int>, trip: Trip) -> List<Pose>? {
  @imagine_away(ids)
  @imagined[ids].route(@job, trip.load, trip.start, trip.ends)?.poses
}

// With the parts in `gone` imagined away, this says which of the suspects stops the load, if it
// gets through without them. Its way may cross several that it could have gone round. So the first
// is blamed only if it stops the load single-handed, or if dealing with the rest wouldn't be
// enough.
fn Router.blame(edit self, suspects: [Int], trip: Trip, gone: [Int] = []) -> Blockage? {
  claim @course == old @course

  way = try @way_without(gone + suspects, trip)
  hits = @hits(suspects, trip.load, way)
  ids = hits.keys()
  if ids.size > 1 {
    narrower = @blame(ids[..1], trip, gone) else @blame(ids[1..], trip, gone)
    if narrower is not none { return narrower }
  }

  part = try @job.part(try ids.first())
  cause: Cause = if part.shape is :rack(_) { :rack_in_the_way(part) } else { :too_low(part) }

  // A rack on a flight may be met from the other floor. The load is shown where the rack is drawn.
  met = hits[part.id]
  stop = if part.is_on(met.floor) { met } else { Pose { ..met, floor: part.floor } }
  Blockage { cause, stop, way }
}

// The suspects that the load would run into on this way, each with its pose just before it does.
fn Router.hits(self, suspects: [Int], load: Load, way: [Pose]) -> Map<Int, Pose> {
  var found = Map<Int, Pose>(), unmet = @course.obstacles.filter(it => @is_removed(it, suspects))
  for at, to in way {
    from = way[max(at - 1, 0)]
    while load.first_hit(from, to, unmet)?.part is some(id) {
      found[id] = from
      unmet.retain(it => it.part != id)
    }
  }

  found
}

// The walls themselves stop the load. This follows someone who walks there empty-handed, to see
// how far along their way it can be brought.
fn Router.find_jam(edit self, trip: Trip) -> Blockage {
  match @walk_on_foot(trip) {
    some(walk) => @stop_along(walk, trip, :too_tight)
    none => @stop_along([trip.start], trip, :no_way)
  }
}

// With these imagined away, only the walls are left to stop the load.
fn Router.all_but_walls(self, load: Load) -> List<Int> { @rack_ids() + @too_low_ids(load) }

// Someone on foot is the smallest load that the search can take. A wall has a headroom of 0, so
// with no height at all they'd pass under it. With less side room than half a square of the grid,
// they could step from one side of a thin obstacle to the other.
const walker_height = 1
const walker_side_room = grid / 2

// The way that someone would go between the walls, taking stairs only if the trip's load may.
fn Router.walk_on_foot(edit self, trip: Trip) -> List<Pose>? {
  walker = Load { ..trip.load, length: 0, height: walker_height, beside: walker_side_room }
  @way_without(@all_but_walls(trip.load), Trip { ..trip, load: walker, ends: [trip.ends[0]] })
}

// Stops the load as far along a walker's way as the walls let it be brought.
fn Router.stop_along(edit self, way: List<Pose>, trip: Trip, cause: Cause) -> Blockage {
  ids = @all_but_walls(trip.load)
  @imagine_away(ids)
  match @imagined[ids].furthest(@job, trip.load, trip.start, way) {
    some(stop) => Blockage { cause, stop, way }
    none => Blockage { cause: :no_room_at_rack, stop: trip.start }
  }
}
