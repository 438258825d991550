import random
import ../rules/hut { glass }
import ../rules/job { Job }
import ../rules/pane { Pane }
import ../rules/sketch { put }

test "the parts show all that's needed, each has something of its own, and they overlap a little" (
  seed: u64,
) {
  var rng = random.new(seed)
  sheet = Rect {
    left: 0,
    top: 0,
    right: rng.between(5, 100) * 1000,
    bottom: rng.between(5, 100) * 1000,
  }

  needed = List.filled_by(rng.below(30), _ => {
    middle = Point { x: rng.between(0, sheet.right), y: rng.between(0, sheet.bottom) }
    Rect.around(middle, :south, rng.between(600, 3000), rng.between(600, 3000))
  })

  parts = covering(sheet, needed)
  expect needed.all(one => parts.any(it => it.covers(one)))
  for part in parts {
    expect part.width() <= 36_000 and part.height() <= 21_000
    expect needed.any(one => parts.filter(it => it.covers(one)) == [part])
    for other in parts.filter(it => it != part and it.grown(1).overlaps(part)) {
      expect min(part.shared_with(other).width(), part.shared_with(other).height()) == 3000
    }
  }
}

test "an opening is enlarged only if it has a pane, even one that's unplaced" {
  var job = Job { ..hut.hut(), width_m: 100, depth_m: 60, floor_count: 2 }
  put(edit job, 0, 90_000, 50_000, :south, :opening("2"))
  expect enlargements(Plan(job), 0) == [Rect { left: 0, top: 2500, right: 36_000, bottom: 23_500 }]
  expect enlargements(Plan(job), 1).is_empty()
  job.panes = [Pane { ..glass("P1", 500, 500, opening: "2"), rack: none }]
  expect enlargements(Plan(job), 0).map(it => it.holds(Point { x: 90_000, y: 50_000 }))
    == [false, true]
}
