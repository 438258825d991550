// Chooses racks for the foreman, either for the panes that are unplaced or for all of them, and
// plans the deliveries that they need. A delivery that has been sent is left alone.
import ./clearance { Load }
import ./deliveries
import ./distance { walk_dm }
import ./job { DeliveryJob, Job }
import ./loading { load }
import ./pane { Pane }
import ./router { Router, by_length }
import ./sharing { Yard, rack_of }

// Only the panes' racks have changed, and every pane that was loaded still is.
spec fn loses_none(before: Job, after: Job) -> Bool {
  Job { ..after, panes: before.panes } == before and keeps_every_pane(before, after)
}

// The panes are in the same order, and differ only in their racks. None has become unplaced.
spec fn keeps_every_pane(before: Job, after: Job) -> Bool {
  after.panes.size == before.panes.size and every turn in 0..before.panes.size {
    Pane { ..after.panes[turn], rack: before.panes[turn].rack } == before.panes[turn]
      and (is_unplaced(before, turn) or not is_unplaced(after, turn))
  }
}

// Its own delivery's racks don't take it.
spec fn is_unplaced(job: Job, turn: Int) -> Bool {
  any at in 0..job.deliveries.size {
    alone = job.only(at)
    load(alone.panes, alone.racks()).unplaced.any(it => job.deliveries[at].start + it.turn == turn)
  }
}

// What's been chosen for a pane.
data Berth { letter: Text?, starts_delivery: Bool = false }

fn present_berths(panes: [Pane]) -> List<Berth> { panes.map(pane => Berth { letter: pane.rack }) }

// A berth for every pane of the job. Each delivery's are chosen apart, unless it's been sent.
fn choose_berths(job: Job, choose: fn(DeliveryJob) -> List<Berth>) -> List<Berth> {
  var berths = List<Berth>()
  for at, delivery in job.deliveries {
    alone = job.only(at)
    berths.append(if delivery.is_sent { present_berths(alone.panes) } else { choose(alone) })
  }

  berths
}

// Each goes on the rack with the shortest clear carry, of those in its delivery that have room for
// it. A pane that no rack can serve stays unplaced, and none that's on a rack already is moved or
// pushed off.
pub fn place_unplaced(edit job: Job) {
  require job.has_unbroken_runs()
  claim loses_none(old job, job)

  assign(edit job, choose_berths(job, berths_for_unplaced))
}

fn berths_for_unplaced(alone: DeliveryJob) -> List<Berth> {
  racks = alone.racks()
  loaded = load(alone.panes, racks)
  var stacks = copy loaded.stacks, berths = present_berths(alone.panes)
  for turn, choices in choices_of(alone, turn => rack_of(loaded.stacks, turn) is none) {
    pane = alone.panes[turn]
    nearest = choices.first_where(at => racks[at].refusal(stacks[at], alone.panes, pane) is none)
      else continue
    stacks[nearest].push(turn)
    berths[turn].letter = racks[nearest].letter
  }

  berths
}

// Chooses every pane's rack afresh, in its own delivery. One that's loaded can keep its own, even
// if it's blocked there.
pub fn place_all(edit job: Job) {
  require job.has_unbroken_runs()
  claim loses_none(old job, job)

  assign(edit job, choose_berths(job, nearest_berths))
}

fn nearest_berths(alone: DeliveryJob) -> List<Berth> {
  racks = alone.racks()
  held = load(alone.panes, racks).stacks
  var choices = choices_of(alone, _ => true)
  for at, stack in held {
    for turn in stack {
      if not choices[turn].has(at) { choices[turn].push(at) }
    }
  }

  // It's usually enough to hold the places of those that have no other choice. That's quicker, and
  // the search for other places can't then miss one.
  yard = Yard { racks, panes: alone.panes, choices }
  var stacks = yard.share_out(held.map(stack => stack.filter(it => yard.choices[it].size == 1)))
  if held.any(stack => stack.any(it => rack_of(stacks, it) is none)) {
    stacks = yard.share_out(held)
  }

  List.filled_by(alone.panes.size, turn => {
    Berth { letter: rack_of(stacks, turn).map(at => racks[at].letter) }
  })
}

// Refills each delivery's racks in fitting order, and starts another wherever they run out.
pub fn plan_deliveries(edit job: Job) {
  require job.has_unbroken_runs()
  claim job.has_unbroken_runs() and keeps_every_pane(old job, job)
  claim every delivery in old job.deliveries { job.deliveries.has(delivery) }

  berths = choose_berths(job, refill)
  var next = with_letters(job, berths)
  for turn in 0..job.panes.size {
    if berths[turn].starts_delivery { deliveries.start_at(edit next, turn) }
  }

  check_none_lost(job, next)
  job = next
}

// A new delivery has copies of the racks, so a pane's choices are the same whichever it ends up in.
fn refill(alone: DeliveryJob) -> List<Berth> {
  racks = alone.racks()
  kept = alone.panes.map(pane => {
    racks.find_where(rack => pane.rack == rack.letter and rack.refusal([], [], pane) is none)
  })

  var stacks = List.filled(racks.size, List<Int>()), berths = List<Berth>()
  for turn, nearest in choices_of(alone, turn => kept[turn] is none) {
    pane = alone.panes[turn]
    choices: List<Int> = if kept[turn] is some(at) { [at] } else { nearest }
    if choices.is_empty() {
      berths.push(Berth { letter: pane.rack })
      continue
    }

    with_room = choices.first_where(at => racks[at].refusal(stacks[at], alone.panes, pane) is none)
    if with_room is none { stacks.fill([]) }
    chosen = with_room else choices[0]
    stacks[chosen].push(turn)
    berths.push(Berth { letter: racks[chosen].letter, starts_delivery: with_room is none })
  }

  berths
}

fn assign(edit job: Job, berths: [Berth]) {
  require job.has_unbroken_runs()
  claim loses_none(old job, job)

  next = with_letters(job, berths)
  check_none_lost(job, next)
  job = next
}

fn with_letters(job: Job, berths: [Berth]) -> Job {
  panes = List.filled_by(job.panes.size, turn => {
    Pane { ..job.panes[turn], rack: berths[turn].letter }
  })

  Job { ..job, panes }
}

// Whatever chose the racks, it's the loading itself that says none is lost.
fn check_none_lost(before: Job, after: Job) {
  require before.has_unbroken_runs() and after.has_unbroken_runs()
  claim every turn: Int { is_unplaced(before, turn) or not is_unplaced(after, turn) }

  were_unplaced = unplaced_turns(before)
  if unplaced_turns(after).any(turn => not were_unplaced.has(turn)) {
    panic("a pane that was loaded has lost its place")
  }
}

fn unplaced_turns(job: Job) -> List<Int> {
  require job.has_unbroken_runs()
  claim every turn: Int { result.has(turn) == is_unplaced(job, turn) }

  var turns = List<Int>()
  for at, delivery in job.deliveries {
    alone = job.only(at)
    turns.append(load(alone.panes, alone.racks()).unplaced.map(it => delivery.start + it.turn))
  }

  turns
}

// The racks that each pane could go on, if it's one that's to be placed.
fn choices_of(alone: DeliveryJob, is_to_be_placed: fn(Int) -> Bool) -> List<List<Int>> {
  var router = Router(alone), choices = List.filled(alone.panes.size, List<Int>())
  for turn in by_length(alone.panes) {
    if not is_to_be_placed(turn) { continue }

    // allow(lost-edit): The router only changes its own store of searches.
    choices[turn] = racks_by_distance(edit router, alone, alone.panes[turn])
  }

  choices
}

// The positions of the racks that could take the pane and give it a clear route, nearest first.
fn racks_by_distance(edit router: Router, alone: DeliveryJob, pane: Pane) -> List<Int> {
  opening = alone.opening_part(pane.opening) else return []
  var offers = List<(Int, Int)>()
  for at, part in alone.parts.filter(it => it.shape is :rack(_)) {
    if part.shape is :rack(rack) and rack.refusal([], [], pane) is not none { continue }
    route = router.route(Load.of(pane, alone), part, opening) else continue
    offers.push((walk_dm(route.poses), at))
  }

  offers.sorted().map(((_, at)) => at)
}
