// Tells whether a change would alter what a sent delivery's racks hold. It goes by the loading
// itself and not by the kind of change, so it covers the roundabout ways too, such as lengthening a
// rack that an unplaced pane was meant for.
import ./job { Job }
import ./loading { load }
import ./pane { Pane }

// The glass on one of a delivery's racks, from the front to the back. There's none if the delivery
// or the rack is missing. Which opening a pane goes to is no part of it.
spec fn glass_on(job: Job, delivery_id: Int, letter: Text) -> [Pane] {
  position = job.position_of(delivery_id) else return []
  own = job.only(position)
  at = own.racks().find_where(it => it.letter == letter) else return []
  load(own.panes, own.racks()).stacks[at].map(turn => Pane { ..own.panes[turn], opening: "" })
}

spec fn holds_the_same(before: Job, after: Job, delivery_id: Int) -> Bool {
  every letter: Text {
    glass_on(after, delivery_id, letter) == glass_on(before, delivery_id, letter)
  }
}

// The position in `before` of a sent delivery whose racks hold something else in `after`.
pub fn first_disturbed(before: Job, after: Job) -> Int? {
  require before.has_unbroken_runs() and after.has_unbroken_runs()
  claim if result is none {
    every delivery in before.deliveries {
      if delivery.is_sent { holds_the_same(before, after, delivery.id) }
    }
  }

  claim if result is some(at) {
    before.deliveries.get(at) is some(delivery)
      and delivery.is_sent
      and not holds_the_same(before, after, delivery.id)
  }

  before.deliveries.find_where(it => it.is_sent and is_disturbed(before, after, it.id))
}

fn is_disturbed(before: Job, after: Job, delivery_id: Int) -> Bool {
  (was, now) = (delivery_alone(before, delivery_id), delivery_alone(after, delivery_id))
  (was.racks() + now.racks()).any(rack => stack_on(was, rack.letter) != stack_on(now, rack.letter))
}

fn delivery_alone(job: Job, delivery_id: Int) -> Job {
  job.only(job.position_of(delivery_id) else return Job {})
}

fn stack_on(own: Job, letter: Text) -> List<Pane> {
  racks = own.racks()
  at = racks.find_where(it => it.letter == letter) else return []
  load(own.panes, racks).stacks[at].map(turn => Pane { ..own.panes[turn], opening: "" })
}
