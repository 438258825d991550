// Chooses racks for the foreman, either for the panes that are unplaced or for all of them.
import ./clearance { Load }
import ./job { Job }
import ./loading { load }
import ./pane { Pane }
import ./pinches { walk_dm }
import ./router { Router, by_length }
import ./sharing { Yard, rack_of }

// Only the panes' racks have changed, and every pane that was loaded still is.
spec fn loses_none(before: Job, after: Job) -> Bool {
  Job { ..after, panes: before.panes } == before
    and after.panes.size == before.panes.size
    and every turn in 0..before.panes.size {
      Pane { ..after.panes[turn], rack: before.panes[turn].rack } == before.panes[turn]
        and (is_unplaced(before, turn) or not is_unplaced(after, turn))
    }
}

spec fn is_unplaced(job: Job, turn: Int) -> Bool {
  load(job.panes, job.racks()).unplaced.any(it => it.turn == turn)
}

// Each goes on the rack with the shortest clear carry, of those that have room for it. A pane that
// no rack can serve stays unplaced, and none that's on a rack already is moved or pushed off.
pub fn place_unplaced(edit job: Job) {
  claim loses_none(old job, job)

  racks = job.racks()
  loaded = load(job.panes, racks)
  var stacks = copy loaded.stacks, letters = job.panes.map(pane => pane.rack)
  for turn, choices in choices_of(job, turn => rack_of(loaded.stacks, turn) is none) {
    pane = job.panes[turn]
    nearest = choices.first_where(at => racks[at].refusal(stacks[at], job.panes, pane) is none)
      else continue
    stacks[nearest].push(turn)
    letters[turn] = racks[nearest].letter
  }

  assign(edit job, letters)
}

// Chooses every pane's rack afresh. One that's loaded can keep its own, even if it's blocked there.
pub fn place_all(edit job: Job) {
  claim loses_none(old job, job)

  racks = job.racks()
  held = load(job.panes, racks).stacks
  var choices = choices_of(job, _ => true)
  for own, stack in held {
    for turn in stack {
      if not choices[turn].has(own) { choices[turn].push(own) }
    }
  }

  // It's usually enough to hold the places of those that have no other choice. That's quicker, and
  // the search for other places can't then miss one.
  yard = Yard { racks, panes: job.panes, choices }
  var stacks = yard.share_out(held.map(stack => stack.filter(it => yard.choices[it].size == 1)))
  if held.any(stack => stack.any(it => rack_of(stacks, it) is none)) {
    stacks = yard.share_out(held)
  }

  letters =
    List.filled_by(job.panes.size, turn => rack_of(stacks, turn).map(at => racks[at].letter))
  assign(edit job, letters)
}

// Gives each pane its rack. Whatever chose them, it's the loading itself that says none is lost.
fn assign(edit job: Job, letters: [Text?]) {
  claim loses_none(old job, job)

  panes = List.filled_by(job.panes.size, turn => Pane { ..job.panes[turn], rack: letters[turn] })
  (before, after) = (load(job.panes, job.racks()), load(panes, job.racks()))
  if after.unplaced.any(left => before.unplaced.all(it => it.turn != left.turn)) {
    panic("a pane that was loaded has lost its place")
  }

  job.panes = panes
}

// The racks that each pane could go on, if it's one that's to be placed.
fn choices_of(job: Job, is_to_be_placed: fn(Int) -> Bool) -> List<List<Int>> {
  var router = Router(job), choices = List.filled(job.panes.size, List<Int>())
  for turn in by_length(job.panes) {
    if not is_to_be_placed(turn) { continue }

    // allow(lost-edit): The router only changes its own store of searches.
    choices[turn] = racks_by_distance(edit router, job, job.panes[turn])
  }

  choices
}

// The positions of the racks that could take the pane and give it a clear route, nearest first.
fn racks_by_distance(edit router: Router, job: Job, pane: Pane) -> List<Int> {
  opening = job.opening_part(pane.opening) else return []
  var offers = List<(Int, Int)>()
  for at, part in job.parts.filter(it => it.shape is :rack(_)) {
    if part.shape is :rack(rack) and rack.refusal([], [], pane) is not none { continue }
    route = router.route(Load.of(pane, job), part, opening) else continue
    offers.push((walk_dm(route.poses), at))
  }

  offers.sorted().map(((_, at)) => at)
}
