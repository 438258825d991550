import ./hut { glass }
import ./job_file { is_sound }
import ./sketch { put }

// A slow model, from README.md's words, in which each delivery has a list of its own.
data Truck { due: Text, is_sent: Bool, racks: List<Part>, panes: List<Pane> }

// A rack's id and its delivery's mean nothing to the foreman.
fn trucks_of(job: Job) -> List<Truck> {
  job.each_delivery().map(alone => Truck {
    due: alone.deliveries[0].due,
    is_sent: alone.deliveries[0].is_sent,
    racks: alone.parts.filter_map(part => {
      :rack(rack) = part.shape else return none
      Part { ..part, id: 0, shape: :rack(Rack { ..rack, delivery: 0 }) }
    }),
    panes: alone.panes,
  })
}

// The truck that has the pane, and its place there.
fn find(trucks: [Truck], pane: Pane) -> (Int, Int) {
  at = trucks.find_where(it => it.panes.has(pane)) else panic("every pane is on a truck")
  (at, trucks[at].panes.find(pane) else panic("it was just found"))
}

fn successor(earlier: Truck, panes: [Pane]) -> Truck {
  Truck { due: "", is_sent: false, racks: earlier.racks, panes }
}

type Step = start(u8) | join(u8) | move(u8, u8) | remove(u8) | alter(u8) | tick(u8) | paste

fn take_step(edit job: Job, edit trucks: List<Truck>, step: Step) {
  panes = copy job.panes
  match step {
    :start(pick) => {
      (at, place) = find(trucks, panes[Int(pick) % panes.size])
      start_at(edit job, Int(pick) % panes.size)
      if place == 0 { return }
      trucks.insert(at + 1, successor(trucks[at], trucks[at].panes[place..]))
      trucks[at].panes.truncate(place)
    }
    :join(pick) => {
      at = Int(pick) % trucks.size
      if at == 0 { return }
      join_to_previous(edit job, at)
      later = trucks.remove(at)
      trucks[at - 1].panes.append(later.panes)
    }
    :move(first, second) => {
      (from, to) = (Int(first) % panes.size, Int(second) % panes.size)
      move_pane(edit job, from, to)
      if from == to { return }
      for edit truck in trucks { truck.panes.retain(it => it != panes[from]) }
      (at, place) = find(trucks, panes[to])
      trucks[at].panes.insert(if from < to { place + 1 } else { place }, panes[from])
    }
    :remove(pick) => {
      remove_pane(edit job, Int(pick) % panes.size)
      for edit truck in trucks {
        truck.panes.retain(it => it != panes[Int(pick) % panes.size])
      }
    }
    :tick(pick) => {
      at = Int(pick) % trucks.size
      job.deliveries[at].is_sent = not job.deliveries[at].is_sent
      trucks[at].is_sent = not trucks[at].is_sent
    }
    :paste => {
      pane = glass("{panes.map(it => it.mark).max() else ""}x", 500, 500)
      add_panes(edit job, [pane])
      last = trucks.size - 1
      if trucks[last].is_sent {
        trucks.push(successor(trucks[last], [pane]))
      } else {
        trucks[last].panes.push(pane)
      }
    }

    // This makes one delivery's note and racks unlike the others'.
    :alter(pick) => {
      at = Int(pick) % trucks.size
      (job.deliveries[at].due, trucks[at].due) = ("Day {pick}", "Day {pick}")
      rack = job.only(at).rack_part("A") else panic("each has a copy")
      for edit part in job.parts {
        if part.id == rack.id { part.at.x = 250 * (Int(pick) % 80) }
      }

      trucks[at].racks[0].at.x = 250 * (Int(pick) % 80)
    }
  }

  if trucks.size > 1 { trucks.retain(it => not it.panes.is_empty()) }
}

test "any run of changes leaves each delivery with its own panes, racks and note" (
  steps: List<Step>,
) {
  var job = Job { ..hut.hut(), panes: List.filled_by(7, at => glass("P{at}", 500, 500)) }
  put(edit job, 0, 15_000, 13_000, :east, :rack(Rack { letter: "B", slots: 3 }))
  var trucks = trucks_of(job)
  for step in [Step.start(2), :alter(1), :start(3), :alter(2)] + steps {
    if job.panes.is_empty() { break }
    take_step(edit job, edit trucks, step)
    expect trucks_of(job) == trucks and is_sound(job)
    expect job.panes == trucks.flat_map(it => it.panes)
  }

  expect trucks_of(without_schedule(job)) == [Truck { ..trucks[0], panes: [] }]
}

test "the only delivery outlasts its last pane" {
  var job = Job { ..hut.hut(), panes: [glass("P1", 500, 500)] }
  remove_pane(edit job, 0)
  expect job == hut.hut()
}
