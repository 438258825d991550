// Finds clear routes through one course. The search proposes each one, and the check decides.
import ./clearance { Course, Load, Pose, Route, joins }
import ./field { Field }
import ./job { Job }
import ./search { Search }
import ./steering { steer }

// Loads share a field if they have the same outline, and the same things are closed to them.
data FieldKey { length: Int, beside: Int, too_low: Int, may_use_stairs: Bool }
type Explored { field: Field, searches: Map<Pose, Search> = Map() }

pub type Finder { pub readonly course: Course, explored: Map<FieldKey, Explored> = Map() }

pub fn Finder.new(take course: Course) -> Finder { Finder { course } }

// A route to the first of `ends` that the load can get to.
pub fn Finder.route(edit self, job: Job, load: Load, start: Pose, ends: [Pose]) -> Route? {
  claim @course == old @course
  claim if result is some(route) {
    joins(route.poses, start, ends) and @course.is_clear(load, route.poses)
  }

  // A heavy load shares the light ones' search, and needs its own only if that takes it on stairs.
  usual = try @propose(job, load.allowed_on_stairs(), start, ends)
  if clearance.check(@course, load, usual, start, ends) is some(route) { return route }
  detour = try @propose(job, load, start, ends)
  clearance.check(@course, load, detour, start, ends)
}

fn Finder.propose(edit self, job: Job, load: Load, start: Pose, ends: [Pose]) -> List<Pose>? {
  claim @course == old @course

  key = @prepare(job, load, start)
  for end in ends {
    edit explored = @explored[key]
    cells = explored.searches[start].cells_to(explored.field, end) else continue
    return steer(explored.field, cells, start.heading, end.heading)
  }

  none
}

// The last of `places` that the load can be brought to, at the heading that's nearest to its own.
pub fn Finder.furthest(edit self, job: Job, load: Load, start: Pose, places: [Pose]) -> Pose? {
  key = @prepare(job, load, start)
  edit explored = @explored[key]
  edit search = explored.searches[start]
  search.finish(explored.field)
  for place in reverse places {
    for turn in 0..=clearance.headings / 2 {
      for heading in [place.heading + turn, place.heading - turn] {
        pose = Pose { ..place, heading: heading.floor_mod(clearance.headings) }
        if search.has_reached(explored.field, pose) { return pose }
      }
    }
  }

  none
}

fn Finder.prepare(edit self, job: Job, load: Load, start: Pose) -> FieldKey {
  too_low = @course.obstacles.count(obstacle => obstacle.headroom < load.height)
  key = FieldKey {
    length: load.length,
    beside: load.beside,
    too_low,
    may_use_stairs: load.may_use_stairs,
  }

  if not @explored.has(key) {
    @explored[key] = Explored { field: Field(job, @course, load) }
  }

  edit explored = @explored[key]
  if not explored.searches.has(start) { explored.searches[start] = Search(explored.field, start) }
  key
}
