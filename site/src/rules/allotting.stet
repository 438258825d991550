// Finds racks for the panes that are unplaced.
import ./clearance { Load }
import ./job { Job }
import ./loading { load }
import ./pane { Pane }
import ./pinches { walk_dm }
import ./router { Router }

// Each goes on the rack with the shortest clear carry, of those that have room for it. A pane that
// no rack can serve stays unplaced, and none that's on a rack already is moved or pushed off.
pub fn place_unplaced(edit job: Job) {
  racks = job.racks()
  loaded = load(job.panes, racks)
  var router = Router(job), stacks = copy loaded.stacks
  for unplaced in loaded.unplaced {
    pane = job.panes[unplaced.turn]
    opening = job.opening_part(pane.opening) else continue
    var offers = List<(Int, Int)>()
    for at, rack in racks {
      if rack.refusal(stacks[at], job.panes, pane) is not none { continue }
      start = job.rack_part(rack.letter) else panic("the racks come from the drawing")

      // allow(lost-edit): The router only changes its own store of searches.
      if router.route(Load.of(pane, job.clearance), start, opening) is some(route) {
        offers.push((walk_dm(route.poses), at))
      }
    }

    (_, nearest) = offers.min() else continue
    stacks[nearest].push(unplaced.turn)
    job.panes[unplaced.turn].rack = racks[nearest].letter
  }
}

// Chooses every pane's rack afresh. One that no rack can serve is left unplaced.
pub fn place_all(edit job: Job) {
  for edit pane in job.panes { pane.rack = none }
  place_unplaced(edit job)
}
