import random { Rng }
import ./deliveries
import ./editing
import ./geometry { Point }
import ./hut { glass }
import ./loading { Rack }
import ./plan { Plan }
import ./sketch { put }

fn any_letter(edit rng: Rng) -> Text? {
  if rng.chance(0.1) { none } else { ["A", "A", "B", "B", "C"][rng.below(5)] }
}

fn any_rack(letter: Str, delivery: Int, edit rng: Rng) -> Rack {
  Rack {
    letter,
    length: [1500, 2500][rng.below(2)],
    slots: rng.between(1, 3),
    safe_load_kg: [50, 600][rng.below(2)],
    delivery,
  }
}

// It's small and has no openings, so it's quick to plan. Rack B is upstairs, and there's no Rack C.
fn tight_job(edit rng: Rng) -> Job {
  var job = Job { width_m: 5, depth_m: 5, floor_count: 2 }
  for floor, letter in ["A", "B"] {
    put(edit job, floor, 2000, 2000, :north, :rack(any_rack(letter, 0, edit rng)))
  }

  job.panes = List.filled_by(7, turn => {
    Pane { ..glass("P{turn}", [1000, 2000][rng.below(2)], 900), rack: any_letter(edit rng) }
  })

  for _ in 0..2 { deliveries.start_at(edit job, rng.below(7)) }
  for edit delivery in job.deliveries { delivery.is_sent = rng.chance(0.7) }
  job
}

type Edit =
  | choose_rack
  | resize_pane
  | change_opening
  | move_pane
  | remove_pane
  | add_rack
  | move_rack
  | resize_rack
  | remove_rack
  | remove_floor
  | split
  | join

fn make(edit job: Job, kind: Edit, edit rng: Rng) {
  turn = rng.below(job.panes.size)
  part = rng.choice(copy job.parts) else panic("there are racks")
  :rack(rack) = part.shape else panic("there's nothing else")
  match kind {
    :choose_rack => job.panes[turn].rack = any_letter(edit rng)
    :resize_pane => job.panes[turn].width = [500, 1000, 2000][rng.below(3)]
    :change_opening => job.panes[turn].opening = "2"
    :move_pane => deliveries.move_pane(edit job, turn, rng.below(job.panes.size))
    :remove_pane => deliveries.remove_pane(edit job, turn)
    :add_rack => _ = editing.add_part(edit job, :rack, rack.delivery, 0, Point { x: 2000, y: 4000 })
    :move_rack => editing.move_part(edit job, part.id, Point { x: 1000, y: 0 })
    :resize_rack =>
      editing.reshape_part(edit job, part.id, :rack(any_rack(rack.letter, rack.delivery, edit rng)))
    :remove_rack => editing.remove_part(edit job, part.id)
    :remove_floor => editing.remove_top_floor(edit job)
    :split => deliveries.start_at(edit job, turn)
    :join => if job.deliveries.size > 1 {
      deliveries.join_to_previous(edit job, rng.between(1, job.deliveries.size - 1))
    }
  }
}

// A slow model, which reads the lines that the supplier was given off a whole plan.
fn supplier_lines(job: Job, delivery_id: Int) -> List<Text> {
  alone = job.each_delivery().first_where(it => it.deliveries[0].id == delivery_id) else return []
  Plan(alone).racks().flat_map(loaded => loaded.carries.map(it => {
    "{loaded.rack.letter} {it.pane.mark} {it.pane.width} {it.pane.height} {it.pane.thickness}"
  }))
}

test "a change is refused just when it would rewrite a sheet that the supplier has" (seed: u64) {
  set_time_limit(120s)
  var rng = random.new(seed)
  before = tight_job(edit rng)
  for kind in Edit.all {
    var after = copy before
    make(edit after, kind, edit rng)
    expect first_disturbed(before, after) == before.deliveries.find_where(it => {
      it.is_sent and supplier_lines(before, it.id) != supplier_lines(after, it.id)
    })
  }
}
