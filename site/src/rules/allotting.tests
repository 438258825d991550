import ./hut { glass }
import ./loading { Rack }
import ./sketch { put }

// Rack B is indoors, so it's the nearer one.
fn with_indoor_rack(take panes: List<Pane>) -> Job {
  var job = Job { ..hut.hut(), panes }
  put(edit job, 0, 8000, 4000, :north, :rack(Rack {
    letter: "B",
    length: 1500,
    slots: 2,
    safe_load_kg: 50,
  }))

  job
}

fn meant_for(rack: Text?, width: Int, height: Int = 500) -> Pane {
  Pane { ..glass("P", width, height), rack }
}

test "a pane gets the nearest rack that has room and a clear route" {
  var job = with_indoor_rack([
    meant_for(none, 2000),
    meant_for(none, 900),
    meant_for(none, 900),
    meant_for("B", 900),
    meant_for(none, 2000, height: 2000),
  ])
  place_unplaced(edit job)
  expect job.panes.map(it => it.rack else "-") == ["A", "B", "A", "B", "-"]
  place_all(edit job)
  expect job.panes.map(it => it.rack else "-") == ["A", "B", "B", "A", "-"]
}

test "no pane loses its place to one that was unplaced" (choices: List<(Bool, Bool)>) {
  set_time_limit(120s)
  var job = with_indoor_rack(choices.map(((is_given, is_heavy)) => {
    meant_for(if is_given { "B" } else { none }, 1400, height: if is_heavy { 1000 } else { 300 })
  }))

  before = load(job.panes, job.racks())
  place_unplaced(edit job)
  after = load(job.panes, job.racks())
  expect before.stacks[1].all(turn => after.stacks[1].has(turn))
}
