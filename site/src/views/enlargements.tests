import random
import ../rules/hut { glass }
import ../rules/job { Job }
import ../rules/pane { Pane }
import ../rules/sketch { put }

test "the areas show all that's needed, each has something of its own, and they overlap a little" (
  seed: u64,
) {
  var rng = random.new(seed)
  sheet = Rect {
    left: 0,
    top: 0,
    right: rng.between(5, 100) * 1000,
    bottom: rng.between(5, 100) * 1000,
  }

  needed = List.filled_by(rng.below(30), _ => {
    middle = Point { x: rng.between(0, sheet.right), y: rng.between(0, sheet.bottom) }
    Rect.around(middle, :south, rng.between(600, 3000), rng.between(600, 3000))
  })

  areas = covering(sheet, needed)
  expect needed.all(one => areas.any(it => it.covers(one)))
  for area in areas {
    expect area.width() <= 36_000 and area.height() <= 21_000
    expect needed.any(one => areas.filter(it => it.covers(one)) == [area])
    for other in areas.filter(it => it != area and it.grown(1).overlaps(area)) {
      expect min(area.shared_with(other).width(), area.shared_with(other).height()) == 3000
    }
  }
}

test "an opening is enlarged only if it has a pane, even one that's unplaced" {
  var job = Job { ..hut.hut(), width_m: 100, depth_m: 60, floor_count: 2 }
  put(edit job, 0, 90_000, 50_000, :south, :opening("2"))
  expect enlargements(Plan(job), 0) == [Rect { left: 0, top: 2500, right: 36_000, bottom: 23_500 }]
  expect enlargements(Plan(job), 1).is_empty()
  job.panes = [Pane { ..glass("P1", 500, 500, opening: "2"), rack: none }]
  expect enlargements(Plan(job), 0).map(it => it.holds(Point { x: 90_000, y: 50_000 }))
    == [false, true]
}
