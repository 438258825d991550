// Tells whether a change would alter what a sent delivery's racks hold. It goes by the loading
// itself and not by the kind of change, so it covers the roundabout ways too, such as lengthening a
// rack that an unplaced pane was meant for.
import ./job { DeliveryJob, Job }
import ./loading { load }
import ./pane { Pane }

// The glass on a rack, from the front to the back. Which opening a pane goes to is no part of it.
spec fn glass_on(alone: DeliveryJob, letter: Text) -> [Pane] {
  at = alone.racks().find_where(it => it.letter == letter) else return []
  load(alone.panes, alone.racks()).stacks[at].map(turn => Pane { ..alone.panes[turn], opening: "" })
}

spec fn holds_the_same(was: DeliveryJob, now: DeliveryJob) -> Bool {
  every letter: Text { glass_on(now, letter) == glass_on(was, letter) }
}

spec fn is_kept(before: Job, after: Job, delivery_id: Int) -> Bool {
  holds_the_same(delivery_job(before, delivery_id), delivery_job(after, delivery_id))
}

// The position in `before` of a sent delivery whose racks hold something else in `after`.
pub fn first_disturbed(before: Job, after: Job) -> Int? {
  require before.has_unbroken_runs() and after.has_unbroken_runs()
  claim if result is none {
    every delivery in before.deliveries {
      if delivery.is_sent { is_kept(before, after, delivery.id) }
    }
  }

  claim if result is some(at) {
    before.deliveries.get(at) is some(delivery)
      and delivery.is_sent
      and not is_kept(before, after, delivery.id)
  }

  before.deliveries.find_where(it => {
    it.is_sent and differs(delivery_job(before, it.id), delivery_job(after, it.id))
  })
}

// A delivery that has gone has no racks, and so holds nothing.
fn delivery_job(job: Job, delivery_id: Int) -> DeliveryJob {
  require job.has_unbroken_runs()
  claim every at, delivery in job.deliveries {
    if delivery.id == delivery_id and job.deliveries[..at].all(it => it.id != delivery_id) {
      result == job.only(at)
    }
  }

  claim if job.deliveries.all(it => it.id != delivery_id) { result.racks().is_empty() }

  job.only(job.position_of(delivery_id) else return Job {})
}

fn differs(was: DeliveryJob, now: DeliveryJob) -> Bool {
  claim result == not holds_the_same(was, now)

  (was.racks() + now.racks()).any(rack => stack_on(was, rack.letter) != stack_on(now, rack.letter))
}

fn stack_on(alone: DeliveryJob, letter: Text) -> List<Pane> {
  claim result == glass_on(alone, letter)

  racks = alone.racks()
  at = racks.find_where(it => it.letter == letter) else return []
  load(alone.panes, racks).stacks[at].map(turn => Pane { ..alone.panes[turn], opening: "" })
}
