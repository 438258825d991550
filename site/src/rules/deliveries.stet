// The changes that make, join and resize deliveries. A delivery is known here by its position, and
// a pane by its turn.
import ./job { Delivery, Job }
import ./loading { Rack }
import ./pane { Pane }
import ./parts { Part }

// Splits a delivery before this pane, unless it's the first there. The new one has copies of the
// racks.
pub fn start_at(edit job: Job, turn: Int) {
  require job.has_unbroken_runs() and 0 <= turn < job.panes.size
  claim job.has_unbroken_runs() and job.panes == old job.panes
  claim every delivery in old job.deliveries { job.deliveries.has(delivery) }

  at = job.delivery_at(turn)
  if job.deliveries[at].start != turn { insert_after(edit job, at, turn) }
}

fn insert_after(edit job: Job, at: Int, start: Int) {
  id = (job.deliveries.map(it => it.id).max() else -1) + 1
  job.parts = with_copied_racks(job, job.deliveries[at].id, id)
  job.deliveries.insert(at + 1, Delivery { id, start })
}

fn with_copied_racks(job: Job, from_id: Int, to_id: Int) -> List<Part> {
  var parts = copy job.parts, id = job.next_part_id()
  for part in job.parts_for(from_id) {
    :rack(rack) = part.shape else continue
    parts.push(Part { ..part, id, shape: :rack(Rack { ..rack, delivery: to_id }) })
    id += 1
  }

  parts
}

// Whether the delivery has one before it, and neither has been sent.
pub fn can_join(job: Job, at: Int) -> Bool {
  at > 0 and not job.deliveries[at - 1].is_sent and not job.deliveries[at].is_sent
}

pub fn join_to_previous(edit job: Job, at: Int) {
  require job.has_unbroken_runs() and 0 < at < job.deliveries.size
  claim job.has_unbroken_runs() and job.panes == old job.panes

  drop(edit job, at)
}

// Its racks and its note go with it, and any panes are left to the one before.
fn drop(edit job: Job, at: Int) {
  gone = job.deliveries.remove(at)
  job.parts.retain(part => not (part.shape is :rack(rack) and rack.delivery == gone.id))
}

// The pane joins the delivery of the one whose place it takes.
pub fn move_pane(edit job: Job, from: Int, to: Int) {
  require job.has_unbroken_runs() and 0 <= from < job.panes.size and 0 <= to < job.panes.size
  claim job.has_unbroken_runs() and is_permutation(job.panes, old job.panes)

  left = job.delivery_at(from)
  pane = job.panes.remove(from)
  job.panes.insert(to, pane)
  job.deliveries = job.deliveries.map(it => {
    shift = if from < it.start <= to { -1 } else if to < it.start <= from { 1 } else { 0 }
    Delivery { ..it, start: it.start + shift }
  })

  drop_if_empty(edit job, left)
}

pub fn remove_pane(edit job: Job, turn: Int) {
  require job.has_unbroken_runs() and 0 <= turn < job.panes.size
  claim job.has_unbroken_runs()

  left = job.delivery_at(turn)
  _ = job.panes.remove(turn)
  job.deliveries = job.deliveries.map(it => {
    Delivery { ..it, start: if it.start > turn { it.start - 1 } else { it.start } }
  })

  drop_if_empty(edit job, left)
}

fn drop_if_empty(edit job: Job, at: Int) {
  if job.deliveries.size > 1 and job.deliveries[at].start == job.end_of(at) { drop(edit job, at) }
}

// The panes join the last delivery, or start another if that's sent. An empty one can't stay beside
// another, so a sent one with no panes gives way.
pub fn add_panes(edit job: Job, panes: [Pane]) {
  require job.has_unbroken_runs() and not panes.is_empty()
  claim job.has_unbroken_runs() and job.panes == old job.panes + panes
  claim not job.deliveries[job.deliveries.size - 1].is_sent

  (last, turn) = (job.deliveries.size - 1, job.panes.size)
  job.panes.extend(panes)
  if not job.deliveries[last].is_sent { return }
  insert_after(edit job, last, turn)
  drop_if_empty(edit job, last)
}

// What a new schedule is added to: the first delivery's racks and note, and no panes.
pub fn without_schedule(job: Job) -> Job {
  claim result.has_unbroken_runs()

  Job { ..job.only(0), panes: [] }
}
