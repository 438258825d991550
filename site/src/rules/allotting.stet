// Chooses racks for the foreman, either for the panes that are unplaced or for all of them, and
// plans the deliveries that they need. A delivery that has been sent is left alone.
import ./clearance { Load }
import ./deliveries
import ./distance { walk_dm }
import ./job { Job }
import ./loading { load }
import ./pane { Pane }
import ./router { Router, by_length }
import ./sharing { Yard, rack_of }

// Only the panes' racks have changed, and every pane that was loaded still is.
spec fn loses_none(before: Job, after: Job) -> Bool {
  Job { ..after, panes: before.panes } == before and keeps_every_pane(before, after)
}

// The panes are in the same order, and differ only in their racks. None has become unplaced.
spec fn keeps_every_pane(before: Job, after: Job) -> Bool {
  after.panes.size == before.panes.size and every turn in 0..before.panes.size {
    Pane { ..after.panes[turn], rack: before.panes[turn].rack } == before.panes[turn]
      and (is_unplaced(before, turn) or not is_unplaced(after, turn))
  }
}

// Its own delivery's racks don't take it.
spec fn is_unplaced(job: Job, turn: Int) -> Bool {
  any at in 0..job.deliveries.size {
    own = job.only(at)
    load(own.panes, own.racks()).unplaced.any(it => job.deliveries[at].start + it.turn == turn)
  }
}

// Each goes on the rack with the shortest clear carry, of those in its delivery that have room for
// it. A pane that no rack can serve stays unplaced, and none that's on a rack already is moved or
// pushed off.
pub fn place_unplaced(edit job: Job) {
  require job.has_unbroken_runs()
  claim loses_none(old job, job)

  assign(edit job, job.each_delivery().flat_map(letters_for_unplaced))
}

fn letters_for_unplaced(job: Job) -> List<Text?> {
  if job.has_sent_delivery() { return job.panes.map(pane => pane.rack) }
  racks = job.racks()
  loaded = load(job.panes, racks)
  var stacks = copy loaded.stacks, letters = job.panes.map(pane => pane.rack)
  for turn, choices in choices_of(job, turn => rack_of(loaded.stacks, turn) is none) {
    pane = job.panes[turn]
    nearest = choices.first_where(at => racks[at].refusal(stacks[at], job.panes, pane) is none)
      else continue
    stacks[nearest].push(turn)
    letters[turn] = racks[nearest].letter
  }

  letters
}

// Chooses every pane's rack afresh, in its own delivery. One that's loaded can keep its own, even
// if it's blocked there.
pub fn place_all(edit job: Job) {
  require job.has_unbroken_runs()
  claim loses_none(old job, job)

  assign(edit job, job.each_delivery().flat_map(nearest_letters))
}

fn nearest_letters(job: Job) -> List<Text?> {
  if job.has_sent_delivery() { return job.panes.map(pane => pane.rack) }
  racks = job.racks()
  held = load(job.panes, racks).stacks
  var choices = choices_of(job, _ => true)
  for own, stack in held {
    for turn in stack {
      if not choices[turn].has(own) { choices[turn].push(own) }
    }
  }

  // It's usually enough to hold the places of those that have no other choice. That's quicker, and
  // the search for other places can't then miss one.
  yard = Yard { racks, panes: job.panes, choices }
  var stacks = yard.share_out(held.map(stack => stack.filter(it => yard.choices[it].size == 1)))
  if held.any(stack => stack.any(it => rack_of(stacks, it) is none)) {
    stacks = yard.share_out(held)
  }

  List.filled_by(job.panes.size, turn => rack_of(stacks, turn).map(at => racks[at].letter))
}

// Refills each delivery's racks in fitting order, and starts another wherever they run out.
pub fn plan_deliveries(edit job: Job) {
  require job.has_unbroken_runs()
  claim job.has_unbroken_runs() and keeps_every_pane(old job, job)
  claim every delivery in old job.deliveries { job.deliveries.has(delivery) }

  berths = job.each_delivery().flat_map(refill)
  var next = with_letters(job, berths.map(it => it.letter))
  for turn in 0..job.panes.size {
    if berths[turn].starts_delivery { deliveries.start_at(edit next, turn) }
  }

  check_none_lost(job, next)
  job = next
}

data Berth { letter: Text?, starts_delivery: Bool = false }

// A new delivery has copies of the racks, so a pane's choices are the same whichever it ends up in.
fn refill(job: Job) -> List<Berth> {
  if job.has_sent_delivery() { return job.panes.map(pane => Berth { letter: pane.rack }) }
  racks = job.racks()
  kept = job.panes.map(pane => {
    racks.find_where(rack => pane.rack == rack.letter and rack.refusal([], [], pane) is none)
  })

  var stacks = List.filled(racks.size, List<Int>()), berths = List<Berth>()
  for turn, nearest in choices_of(job, turn => kept[turn] is none) {
    pane = job.panes[turn]
    choices: List<Int> = if kept[turn] is some(own) { [own] } else { nearest }
    if choices.is_empty() {
      berths.push(Berth { letter: pane.rack })
      continue
    }

    with_room = choices.first_where(at => racks[at].refusal(stacks[at], job.panes, pane) is none)
    if with_room is none { stacks.fill([]) }
    chosen = with_room else choices[0]
    stacks[chosen].push(turn)
    berths.push(Berth { letter: racks[chosen].letter, starts_delivery: with_room is none })
  }

  berths
}

fn assign(edit job: Job, letters: [Text?]) {
  require job.has_unbroken_runs()
  claim loses_none(old job, job)

  next = with_letters(job, letters)
  check_none_lost(job, next)
  job = next
}

fn with_letters(job: Job, letters: [Text?]) -> Job {
  panes = List.filled_by(job.panes.size, turn => Pane { ..job.panes[turn], rack: letters[turn] })
  Job { ..job, panes }
}

// Whatever chose the racks, it's the loading itself that says none is lost.
fn check_none_lost(before: Job, after: Job) {
  require before.has_unbroken_runs() and after.has_unbroken_runs()
  claim every turn: Int { is_unplaced(before, turn) or not is_unplaced(after, turn) }

  were_unplaced = unplaced_turns(before)
  if unplaced_turns(after).any(turn => not were_unplaced.has(turn)) {
    panic("a pane that was loaded has lost its place")
  }
}

fn unplaced_turns(job: Job) -> List<Int> {
  require job.has_unbroken_runs()
  claim every turn: Int { result.has(turn) == is_unplaced(job, turn) }

  var turns = List<Int>()
  for at, delivery in job.deliveries {
    own = job.only(at)
    turns.append(load(own.panes, own.racks()).unplaced.map(it => delivery.start + it.turn))
  }

  turns
}

// The racks that each pane could go on, if it's one that's to be placed.
fn choices_of(job: Job, is_to_be_placed: fn(Int) -> Bool) -> List<List<Int>> {
  var router = Router(job), choices = List.filled(job.panes.size, List<Int>())
  for turn in by_length(job.panes) {
    if not is_to_be_placed(turn) { continue }

    // allow(lost-edit): The router only changes its own store of searches.
    choices[turn] = racks_by_distance(edit router, job, job.panes[turn])
  }

  choices
}

// The positions of the racks that could take the pane and give it a clear route, nearest first.
fn racks_by_distance(edit router: Router, job: Job, pane: Pane) -> List<Int> {
  opening = job.opening_part(pane.opening) else return []
  var offers = List<(Int, Int)>()
  for at, part in job.parts.filter(it => it.shape is :rack(_)) {
    if part.shape is :rack(rack) and rack.refusal([], [], pane) is not none { continue }
    route = router.route(Load.of(pane, job), part, opening) else continue
    offers.push((walk_dm(route.poses), at))
  }

  offers.sorted().map(((_, at)) => at)
}
