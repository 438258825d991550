// Finds racks for the panes that are unplaced.
import ./clearance { Load }
import ./job { Job }
import ./loading { load }
import ./pane { Pane }
import ./pinches { walk_dm }
import ./router { Router, by_length }

// Only the panes' racks have changed, and every pane that was loaded still is.
spec fn loses_none(before: Job, after: Job) -> Bool {
  Job { ..after, panes: before.panes } == before
    and after.panes.size == before.panes.size
    and every turn in 0..before.panes.size {
      Pane { ..after.panes[turn], rack: before.panes[turn].rack } == before.panes[turn]
        and (is_unplaced(before, turn) or not is_unplaced(after, turn))
    }
}

spec fn is_unplaced(job: Job, turn: Int) -> Bool {
  load(job.panes, job.racks()).unplaced.any(it => it.turn == turn)
}

// Each goes on the rack with the shortest clear carry, of those that have room for it. A pane that
// no rack can serve stays unplaced, and none that's on a rack already is moved or pushed off.
pub fn place_unplaced(edit job: Job) {
  claim loses_none(old job, job)

  racks = job.racks()
  loaded = load(job.panes, racks)
  var router = Router(job), choices = Map<Int, List<Int>>()
  for turn in by_length(job.panes) {
    if not loaded.unplaced.any(it => it.turn == turn) { continue }

    // allow(lost-edit): The router only changes its own store of searches.
    choices[turn] = racks_by_distance(edit router, job, job.panes[turn])
  }

  var stacks = copy loaded.stacks
  for turn in choices.keys().sorted() {
    pane = job.panes[turn]
    nearest = choices[turn].first_where(
      at => racks[at].refusal(stacks[at], job.panes, pane) is none
    ) else continue
    stacks[nearest].push(turn)
    job.panes[turn].rack = racks[nearest].letter
  }
}

// The positions of the racks from which the pane has a clear route, with the nearest first.
fn racks_by_distance(edit router: Router, job: Job, pane: Pane) -> List<Int> {
  opening = job.opening_part(pane.opening) else return []
  var offers = List<(Int, Int)>()
  for at, rack in job.parts.filter(part => part.shape is :rack(_)) {
    route = router.route(Load.of(pane, job), rack, opening) else continue
    offers.push((walk_dm(route.poses), at))
  }

  offers.sorted().map(((_, at)) => at)
}

// Chooses every pane's rack afresh. One that no rack can serve is left unplaced.
pub fn place_all(edit job: Job) {
  claim loses_none(old job, job)

  for edit pane in job.panes { pane.rack = none }
  place_unplaced(edit job)
}
